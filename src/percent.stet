// A whole percentage, such as the limit on movement or how far flashes may differ.
pub type Percent = Int where 0 <= it <= 100
