// Builds the program's rows from plain lists, for the tests of the code that reads them.
import ./model
import ./samples { Colors, Row }

pub fn row_of(values: [u16], is_wide: Bool = true) -> Row {
  var row = Row.new(values.size, is_wide)
  row.load((edit bytes) => bytes.copy_from(model.packed(values, is_wide)))
  row
}

// The red, green and blue of some of a block's pixels.
pub fn columns(colors: Colors, start: Size, end: Size) -> List<List<u16>> {
  [copy colors.red[start..end], copy colors.green[start..end], copy colors.blue[start..end]]
}
