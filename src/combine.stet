// Streams four shots into a photo and a map. It holds three rows at a time, so its memory depends
// only on the width, and the rows stay in the processor's cache from one loop to the next.

import ./fallback { Window }
import ./netpbm { Side }
import ./samples { Colors }
import ./shifts { Shift }
import ./weave { Pattern, RowPair }

pub data Job { width: Side, height: Side, pattern: Pattern, threshold: u16 }

// One row of each shot, and what was woven for the photo's row of the same number.
type Row { shots: List<List<u16>>, colors: Colors, moved: List<Bool> }

fn Row.new(width: Side) -> Row {
  Row {
    shots: Shift.all.map(_ => List.filled(width, u16(0))),
    colors: Colors.black(width),
    moved: List.filled(width, false),
  }
}

fn Row.shot(self, shift: Shift) -> [u16] { @shots[Int(shift)] }

fn Row.load<E>(edit self, read_row: fn(Shift, edit [u16]) fails E) {
  for shift in Shift.all { read_row(shift, edit @shots[Int(shift)]) }
}

// The shots that were moved down saw this row of the photo with their previous row of pixels.
fn Row.weave(edit self, job: Job, y: Size, previous: Row) {
  level = RowPair { straight: @shots[Int(Shift.home)], shifted: @shots[Int(Shift.right)] }
  lowered = RowPair { straight: previous.shot(:down), shifted: previous.shot(:diagonal) }
  weave.separate(job.pattern, y, level, lowered, job.threshold, edit @colors, edit @moved)
}

fn Row.fall_back(edit self, pattern: Pattern, y: Size, above: Row, below: Row, edit map: [u8]) {
  fallback.mark(y, Window { above: above.moved, here: @moved, below: below.moved }, edit map)
  shot = Window {
    above: above.shot(:home),
    here: @shots[Int(Shift.home)],
    below: below.shot(:home),
  }

  fallback.estimate(pattern, y, shot, map, edit @colors)
}

// `read_row` fills in a shot's next row, and `write_row` is given each row of the photo and the
// map.
pub fn run<E>(
  job: Job,
  read_row: fn(Shift, edit [u16]) fails E,
  write_row: fn(Colors, [u8]) fails E,
) {
  var above = Row.new(job.width), here = Row.new(job.width), below = Row.new(job.width)
  var map = List.filled(job.width, fallback.still)

  here.load(read_row)
  for y in 0..job.height {
    is_last = y == job.height - 1
    if not is_last {
      below.load(read_row)
      below.weave(job, y + 1, here)
    }

    upper = if y == 0 { below } else { above }
    lower = if is_last { above } else { below }
    here.fall_back(job.pattern, y, upper, lower, edit map)
    write_row(here.colors, map)

    // Each row moves up, and the oldest one's memory is used for the next.
    swap(edit above, edit here)
    swap(edit here, edit below)
  }
}
