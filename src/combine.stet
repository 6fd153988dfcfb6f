// Streams four shots into a photo and a map. It holds three rows at a time, so its memory depends
// only on the width, and the rows stay in the processor's cache from one loop to the next.

import ./fallback { Window }
import ./netpbm { Side }
import ./samples { Colors }
import ./shifts { Shift }
import ./weave { Pattern, RowPair }

pub data Job { width: Side, height: Side, pattern: Pattern, threshold: u16 }

// One row of each shot, and what was woven for the photo's row of the same number.
type Row { shots: List<List<u16>>, colors: Colors, moved: List<Bool> }

fn Row.new(width: Side) -> Row {
  Row {
    shots: Shift.all.map(_ => List.filled(width, u16(0))),
    colors: Colors.black(width),
    moved: List.filled(width, false),
  }
}

fn Row.shot(self, shift: Shift) -> [u16] { @shots[Int(shift)] }

fn Row.load<E>(edit self, read_row: fn(Shift, edit [u16]) fails E) {
  for shift in Shift.all { read_row(shift, edit @shots[Int(shift)]) }
}

// The shots that were moved down saw this row of the photo with their previous row of pixels.
fn Row.weave(edit self, job: Job, y: Size, previous: Row) {
  level = RowPair { straight: @shots[Int(Shift.home)], shifted: @shots[Int(Shift.right)] }
  lowered = RowPair { straight: previous.shot(:down), shifted: previous.shot(:diagonal) }
  weave.separate(job.pattern, y, level, lowered, job.threshold, edit @colors, edit @moved)
}

fn Row.fall_back(edit self, pattern: Pattern, y: Size, above: Row, below: Row, edit map: [u8]) {
  fallback.mark(y, Window { above: above.moved, here: @moved, below: below.moved }, edit map)
  shot = Window {
    above: above.shot(:home),
    here: @shots[Int(Shift.home)],
    below: below.shot(:home),
  }

  fallback.estimate(pattern, y, shot, map, edit @colors)
}

// The rows of the photo from `start` up to `end`.
pub data Band { start: Size, end: Size } where start < end

// Divides the photo into at most `count` bands of about the same height.
pub fn bands(height: Side, count: Int) -> List<Band> {
  require count > 0

  rows = height.ceil_div(count)
  List.filled_by(height.ceil_div(rows), k => Band {
    start: k * rows,
    end: min((k + 1) * rows, height),
  })
}

// Movement in the row above a band shows in its first row, and finding that takes one more row.
pub fn Band.first_row_read(self) -> Size { max(@start - 2, 0) }

// `read_row` fills in a shot's next row, beginning with `band.first_row_read()`. `write_row` is
// given each of the band's rows of the photo and the map.
pub fn run<E>(
  job: Job,
  band: Band,
  read_row: fn(Shift, edit [u16]) fails E,
  write_row: fn(Colors, [u8]) fails E,
) {
  require band.end <= job.height

  var above = Row.new(job.width), here = Row.new(job.width), below = Row.new(job.width)
  var map = List.filled(job.width, fallback.still)

  here.load(read_row)
  for y in band.first_row_read()..band.end {
    is_last = y == job.height - 1
    if not is_last {
      below.load(read_row)
      below.weave(job, y + 1, here)
    }

    if y >= band.start {
      upper = if y == 0 { below } else { above }
      lower = if is_last { above } else { below }
      here.fall_back(job.pattern, y, upper, lower, edit map)
      write_row(here.colors, map)
    }

    // Each row moves up, and the oldest one's memory is used for the next.
    swap(edit above, edit here)
    swap(edit here, edit below)
  }
}
