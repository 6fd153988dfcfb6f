// How rows join up into files.

part of images

// Whether the writes so far are just those that filled two sections.
spec fn are_filled(photo: Section, empty_photo: Section, map: Section, empty_map: Section) -> Bool {
  is_filled(photo, empty_photo)
    and is_filled(map, empty_map)
    and every Disk.write_at(file, at, bytes) returned _ {
      photo.has_piece(file, at, bytes) or map.has_piece(file, at, bytes)
    }
}

spec fn is_filled(section: Section, empty: Section) -> Bool {
  identical(section.draft, empty.draft)
    and section.start == empty.start
    and section.draft.has_no_gap(section.start, section.start + section.written.size)
}

proof fn pixels_join(shots: Shots, y: Int, middle: Int, end: Int) {
  require 0 <= middle <= end
  claim shots.pixels(y, 0, end) == shots.pixels(y, 0, middle) + shots.pixels(y, middle, end)

  range_list_join(0, middle, end)
}

proof fn rows_join(shots: Shots, middle: Int, end: Int) {
  require 0 <= middle <= end
  claim shots.photo_rows(0, end) == shots.photo_rows(0, middle) + shots.photo_rows(middle, end)
  claim shots.map_rows(0, end) == shots.map_rows(0, middle) + shots.map_rows(middle, end)
}

proof fn size_of_pixels(shots: Shots, y: Int, count: Int) {
  require count >= 0
  claim shots.pixels(y, 0, count).size
    == if shots.job.header.is_wide() { 6 * count } else { 3 * count }

  if count > 0 { size_of_pixels(shots, y, count - 1) }
}

proof fn size_of_rows(shots: Shots, count: Int) {
  require count >= 0
  claim shots.photo_rows(0, count).size == 3 * count * shots.job.header.row_size()
  claim shots.map_rows(0, count).size == count * shots.job.header.width

  if count > 0 {
    size_of_rows(shots, count - 1)
    size_of_pixels(shots, count - 1, shots.job.header.width)
  }
}

proof fn rows_are_in_the_files(shots: Shots, start: Int, end: Int) {
  require 0 <= start <= end <= shots.job.header.height
  claim shots.photo_rows(0, start).size == 3 * start * shots.job.header.row_size()
  claim shots.map_rows(0, start).size == start * shots.job.header.width
  claim appears_at(shots.photo_file(), shots.photo_rows(start, end), photo_row_at(shots, start))
  claim appears_at(shots.map_file(), shots.map_rows(start, end), map_row_at(shots, start))
  claim photo_row_at(shots, end) == photo_row_at(shots, start) + shots.photo_rows(start, end).size
  claim map_row_at(shots, end) == map_row_at(shots, start) + shots.map_rows(start, end).size

  size_of_rows(shots, start)
  rows_join(shots, start, end)
  rows_join(shots, end, shots.job.header.height)
}
