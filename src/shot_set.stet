// Opens and reads a set of four shots, in the same way whether it's combined or measured. So both
// refuse the same sets, in the order that `open` and then `ShotSet.scan` give.

import io
import ./file_names
import ./findings { Findings }
import ./netpbm { Header }
import ./shot_file { BadShot }
import ./side_by_side { SideBySide }
import ./stored_shot { StoredShot }
import ./twins

// Its rows can be read only by way of `scan`.
pub type ShotSet { files: SideBySide }

// `shots` are in the order of `Shift.all`. `outputs` are the photo and the map, if the run has
// them.
pub fn open(shots: [Path], outputs: [Path] = []) -> ShotSet {
  file_names.check(shots, outputs)
  ShotSet { files: side_by_side.open(shots) }
}

pub fn ShotSet.header(self) -> Header { @files.header }

// Has all of the rows read, and then refuses a shot that has changed or is a copy. If the shots are
// stored in files, `in_bands` reads them. Otherwise `in_order` does, from the top.
pub fn ShotSet.scan<T: Owned>(
  edit self,
  in_bands: fn([StoredShot]) -> Findings<T> fails BadShot | io.Error,
  in_order: fn(edit SideBySide) -> Findings<T> fails BadShot | io.Error,
) -> Findings<T> {
  found = {
    stored = @files.shots.filter_map(shot => stored_shot.of(shot, @files.header))
    if stored.size == @files.shots.size {
      in_bands(stored)
    } else {
      all = in_order(edit @files)
      @files.expect_ends()
      all
    }
  } catch e {
    // A shot that's being overwritten can look damaged or busy.
    @check_unchanged()
    fail e
  }

  @check_unchanged()
  twins.check_none(found.twins)
  found
}

fn ShotSet.check_unchanged(self) {
  for shot in @files.shots { shot.check_unchanged() }
}
