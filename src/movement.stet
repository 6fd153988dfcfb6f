// The limit on how much of a set may have moved.

import ./netpbm { Header }
import ./percent { Percent }

// `moving` of a set's `covered` points were estimated because of movement, which is over its limit.
pub data TooMuchMoved { moving: Int, covered: Int, is_map_saved: Bool }

pub TooMuchMoved is Shown {
  fn text(self) -> Text {
    refusal = "too much moved: {@moving.with_commas()} of {@covered.with_commas()}"
    if @is_map_saved { return refusal }
    "{refusal} (its map wasn't saved, as that would replace an earlier one)"
  }
}

// All four shots see every point but those of the top row and the left column.
pub fn covered_points(header: Header) -> Int { (header.width - 1) * (header.height - 1) }

pub fn is_too_much(moving: Int, header: Header, limit: Percent?) -> Bool {
  claim result
    == (limit is some(percent)
      and 100 * moving > percent * (header.width - 1) * (header.height - 1))

  // A still set is never refused, nor any at 100%. Below that, one that all moved never passes.
  claim if moving == 0 or (limit == 100 and moving <= covered_points(header)) { not result }
  claim if limit is some(0..=99) and moving == covered_points(header) { result }

  limit is some(percent) and 100 * i128(moving) > i128(percent) * covered_points(header)
}
