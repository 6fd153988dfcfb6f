// Two shots are twins if they have all the same samples. A real sensor has noise, so one of them is
// then a copy, and the set lacks a shift.

import ./shifts { Shift }

// Each two of the shots, in the order in which twins are reported.
pub table Pair   | first: Shift | second: Shift {
  home_right     | :home        | :right
  home_down      | :home        | :down
  home_diagonal  | :home        | :diagonal
  right_down     | :right       | :down
  right_diagonal | :right       | :diagonal
  down_diagonal  | :down        | :diagonal
}

// No two shots are left out, and each pair has the earlier one first.
claim every a: Shift {
  every b: Shift {
    (Int(a) < Int(b)) == any pair: Pair { pair.first == a and pair.second == b }
  }
}

pub data CopiedShot { pair: Pair }

pub CopiedShot is Shown {
  fn text(self) -> Text {
    "shot {@pair.first} and shot {@pair.second} have the same samples"
  }
}

// Refuses a set that has any `twins`.
pub fn check_none(twins: [Pair]) {
  claim succeeds == twins.is_empty()

  // It names the first shot that has a twin, and then its first twin.
  claim if fails CopiedShot { pair } {
    twins.has(pair) and every other in twins {
      (Int(pair.first), Int(pair.second)) <= (Int(other.first), Int(other.second))
    }
  }

  if Pair.all.first_where(pair => twins.has(pair)) is some(pair) { fail CopiedShot { pair } }
}
