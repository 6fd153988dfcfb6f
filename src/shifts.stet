// The four positions of the sensor, and the rule that a set of shots has each of them once.

// In a shot with shift (dx, dy), the sensor's pixel (x, y) sees the photo's point (x + dx, y + dy).
pub table Shift | dx: Int | dy: Int {
  home          | 0       | 0
  right         | 1       | 0
  down          | 0       | 1
  diagonal      | 1       | 1
}

pub Shift is Shown {
  fn text(self) -> Text { "{@dx},{@dy}" }
}

pub fn parse(text: Str) -> Shift? { Shift.all.first_where(shift => "{shift}" == text) }

pub type BadSet = repeated(Shift) | missing(Shift)

pub BadSet is Shown {
  fn text(self) -> Text {
    match self {
      :repeated(shift) => "shift {shift} is repeated"
      :missing(shift) => "shift {shift} is missing"
    }
  }
}

// Returns the position in `given` of each shift, in the order of `Shift.all`.
pub fn arrange(given: [Shift]) -> [Int; 4] {
  // A set is accepted if it has each shift exactly once, and refused otherwise.
  claim succeeds == every shift: Shift { given.count(other => other == shift) == 1 }

  // No shot is taken for another shift's.
  claim if succeeds {
    every shift: Shift { given.get(result[Int(shift)]) == shift }
  }

  for shift in Shift.all {
    if given.count(other => other == shift) > 1 { fail BadSet.repeated(shift) }
  }

  var positions = [0; 4]
  for shift in Shift.all {
    positions[Int(shift)] = given.find(shift) else fail BadSet.missing(shift)
  }

  positions
}
