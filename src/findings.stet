// What reading some rows of a set showed, whether it's combined or measured.

import ./recent { Recent }
import ./rules { Shots }
import ./twins { Pair }

// Combining counts the pixels that were estimated because of movement, and measuring counts points
// in a tally. `twins` are the shots that have the same samples in all of the rows.
pub data Findings<T> { counted: T, twins: List<Pair> = copy Pair.all }

// Whether its twins are just the shots that agree in the rows from `start` up to `end`.
pub spec fn Findings.has_twins_of(self, shots: Shots, start: Int, end: Int) -> Bool {
  opaque
  every pair: Pair {
    @twins.has(pair) == shots.agree(pair.first, pair.second, start, end)
  }
}

// Drops the twins that differ in their own row `y`. Real shots all differ in a band's first row, so
// the rest of it compares nothing.
pub inline fn Findings.compare_row(edit self, rows: Recent, y: Size) {
  claim every shots: Shots {
    every start: Size {
      if start <= y
          and rows.fits(shots.job.header)
          and rows.has_all(shots, y)
          and (old self).has_twins_of(shots, start, y) {
        @has_twins_of(shots, start, y + 1)
      }
    }
  }

  @twins.retain(pair => rows.has_same_row(pair, y))
}
