// Given the right rows, what each step claims of a row is what the rules say of the whole photo.

part of combine

pub spec fn are_readings_of(readings: Readings, shots: Shots) -> Bool {
  Readings { pattern, y, unlowered, lowered } = readings
  pattern == shots.job.pattern
    and 1 <= y < shots.job.header.height
    and recent.is_row_of(unlowered.straight, shots, :home, y)
    and recent.is_row_of(unlowered.shifted, shots, :right, y)
    and recent.is_row_of(lowered.straight, shots, :down, y - 1)
    and recent.is_row_of(lowered.shifted, shots, :diagonal, y - 1)
}

pub proof fn readings_agree(readings: Readings, shots: Shots) {
  require are_readings_of(readings, shots)
  claim every x in 1..shots.job.header.width {
    every shift: Shift {
      readings.reading(shift, x) == shots.reading(shift, x, readings.y)
    }
  }
}

proof fn greens_agree(readings: Readings, shots: Shots) {
  require are_readings_of(readings, shots)
  claim every x in 1..shots.job.header.width {
    readings.greens_differ(x, shots.job.threshold) == shots.has_moved(x, readings.y)
  }

  readings_agree(readings, shots)
}

proof fn measurements_agree(readings: Readings, shots: Shots) {
  require are_readings_of(readings, shots)
  claim every x in 1..shots.job.header.width {
    every color: Filter {
      readings.measured(x, color) == shots.measured(x, readings.y, color)
    }
  }

  readings_agree(readings, shots)
}

proof fn nearness_agrees(moved: MovedRows, shots: Shots, y: Int) {
  spec height = shots.job.header.height

  require 0 <= y < height
  require is_movement_in(moved.above, shots, rules.mirror(y - 1, height))
  require is_movement_in(moved.here, shots, y)
  require is_movement_in(moved.below, shots, rules.mirror(y + 1, height))

  claim every x in 0..shots.job.header.width {
    fallback.is_near_movement(moved, x) == shots.is_near_movement(x, y)
  }
}

proof fn estimates_agree(home: Window, shots: Shots, y: Int) {
  spec height = shots.job.header.height

  require 0 <= y < height
  require recent.is_row_of(home.above, shots, :home, rules.mirror(y - 1, height))
  require recent.is_row_of(home.here, shots, :home, y)
  require recent.is_row_of(home.below, shots, :home, rules.mirror(y + 1, height))

  claim every x in 0..shots.job.header.width {
    every color: Filter {
      fallback.bilinear(shots.job.pattern, y, home, x, color) == shots.estimate(x, y, color)
    }
  }
}

pub proof fn painted_bytes_are_pixels(
  row: PhotoRow,
  shots: Shots,
  y: Int,
  bytes: [u8],
  from: Int,
  count: Int,
) {
  spec size = 3 * samples.sample_size(shots.job.header.is_wide())

  require 0 <= from, 0 <= count, from + count <= shots.job.header.width, count * size <= bytes.size
  require row.shows(shots, y), row.is_painted(bytes, from, count)
  decreases count

  claim bytes[..count * size] == shots.pixels(y, from, from + count)

  if count > 0 {
    painted_bytes_are_pixels(row, shots, y, bytes, from, count - 1)
    prove bytes[(count - 1) * size..count * size] == shots.pixel(from + count - 1, y) by {
      cases shots.job.header.is_wide()
    }
  }
}
