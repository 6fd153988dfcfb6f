// The latest rows of each shot. Each new row takes the oldest one's place.

import ./netpbm { Header }
import ./rules { Shots }
import ./samples { Row }
import ./shifts { Shift }
import ./twins { Pair }
import ./weave { Pattern, Readings, RowPair }

pub type Recent { home: List<Row>, others: List<List<Row>> }
  claim @home.size == 3 and @others.size == 3 and every rows in @others { rows.size == 2 }

pub fn Recent.new(header: Header) -> Recent {
  Recent { home: blank_rows(3, header), others: List.filled_by(3, _ => blank_rows(2, header)) }
}

fn blank_rows(count: Size, header: Header) -> List<Row> {
  List.filled_by(count, _ => Row.new(header.width, header.is_wide()))
}

pub fn Recent.row(self, shift: Shift, y: Int) -> edit Row {
  if shift == :home { @home[y.floor_mod(3)] } else { @others[Int(shift) - 1][y.floor_mod(2)] }
}

// Whether `row` is row `y` of a shot, with a mirrored column on each side.
pub spec fn is_row_of(row: Row, shots: Shots, shift: Shift, y: Int) -> Bool {
  opaque
  width = shots.job.header.width
  every x in -1..width + 1 { row.at(x) == shots.raw(shift, rules.mirror(x, width), y) }
}

spec fn fits(row: Row, header: Header) -> Bool {
  row.width == header.width and row.is_wide == header.is_wide()
}

pub spec fn Recent.fits(self, header: Header) -> Bool {
  (every row in @home { fits(row, header) }) and every rows in @others {
    every row in rows { fits(row, header) }
  }
}

pub spec fn Recent.has(self, shots: Shots, shift: Shift, y: Int) -> Bool {
  is_row_of(@row(shift, y), shots, shift, y)
}

pub spec fn Recent.has_all(self, shots: Shots, y: Int) -> Bool {
  every shift: Shift { @has(shots, shift, y) }
}

pub spec fn Recent.has_rows(self, shots: Shots, shift: Shift, first: Int, last: Int) -> Bool {
  every y: Size {
    if first <= y <= last { @has(shots, shift, y) }
  }
}

// Every row is read through here, so that claims can say what was read.
inline fn fetch<E>(
  shift: Shift,
  y: Size,
  edit bytes: [u8],
  read_row: fn(Shift, Size, edit [u8]) fails E,
) {
  read_row(shift, y, edit bytes)
}

// Whether each call of `read_row` so far gave the row of `shots` that it was asked for.
pub spec fn were_read(shots: Shots) -> Bool {
  every fetch(shift, y, bytes, _) returned _ { shots.has_row(shift, y, bytes) }
}

fn load_row<E>(edit row: Row, shift: Shift, y: Size, read_row: fn(Shift, Size, edit [u8]) fails E) {
  claim row.is_like(old row)
  claim every shots: Shots {
    if succeeds and were_read(shots) and fits(row, shots.job.header) {
      is_row_of(row, shots, shift, y)
    }
  }

  row.load((edit bytes) => fetch(shift, y, edit bytes, read_row))
}

pub inline fn Recent.load<E>(
  edit self,
  shift: Shift,
  y: Size,
  read_row: fn(Shift, Size, edit [u8]) fails E,
) {
  claim every header: Header {
    if (old self).fits(header) { @fits(header) }
  }

  claim every shots: Shots {
    if succeeds and were_read(shots) and (old self).fits(shots.job.header) { @has(shots, shift, y) }
  }

  // Only the oldest row of that shot is lost.
  claim every other: Shift {
    every at: Int {
      if other != shift or at == y - 1 or (at == y - 2 and shift == :home) {
        identical(@row(other, at), (old self).row(other, at))
      }
    }
  }

  load_row(edit @row(shift, y), shift, y, read_row)
}

// Whether two shots have the same samples in their own row `y`.
pub fn Recent.has_same_row(self, pair: Pair, y: Size) -> Bool {
  claim every shots: Shots {
    if @fits(shots.job.header) and @has_all(shots, y) {
      result == shots.agree_in_row(pair.first, pair.second, y)
    }
  }

  @row(pair.first, y).has_same_samples(@row(pair.second, y))
}

// The shots that were moved down saw a row of the photo with their previous row of pixels.
pub fn Recent.readings(self, pattern: Pattern, y: Size) -> Readings {
  Readings {
    pattern,
    y,
    unlowered: RowPair { straight: @row(:home, y), shifted: @row(:right, y) },
    lowered: RowPair { straight: @row(:down, y - 1), shifted: @row(:diagonal, y - 1) },
  }
}
