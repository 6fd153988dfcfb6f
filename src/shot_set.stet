// Opens and reads a set of four shots, in the same way whether it's combined or measured. So both
// refuse the same sets, in the order that `open` and then `ShotSet.scan` give.

import io
import ./file_names
import ./findings { Findings }
import ./netpbm { Header }
import ./shot_file { BadShot, ShotFile, ShotFiles }
import ./stored_shot { StoredShot }
import ./twins

pub type ShotSet { pub readonly header: Header, files: ShotFiles }

// `shots` are in the order of `Shift.all`. `outputs` are the photo and the map, if the run has
// them.
pub fn open(shots: [Path], outputs: [Path] = []) -> ShotSet {
  file_names.check(shots, outputs)
  files = shot_file.open(shots)
  ShotSet { header: shared_header(files.all), files }
}

fn shared_header(shots: [ShotFile]) -> Header {
  require shots.size > 0

  header = shots[0].header
  for shot in shots {
    if shot.header != header {
      fail BadShot { name: shot.name(), reason: "it's {shot.header}, but shot 0,0 is {header}" }
    }
  }

  header
}

// Has all of the rows read, and then refuses a shot that has changed or is a copy. If the shots are
// stored in files, `in_bands` reads them. Otherwise `in_order` does, from the top.
pub fn ShotSet.scan<T: Owned>(
  edit self,
  in_bands: fn([StoredShot]) -> Findings<T> fails BadShot | io.Error,
  in_order: fn(edit ShotFiles) -> Findings<T> fails BadShot | io.Error,
) -> Findings<T> {
  found = {
    stored = @files.all.filter_map(shot => stored_shot.of(shot))
    if stored.size == @files.all.size {
      in_bands(stored)
    } else {
      all = in_order(edit @files)
      @files.expect_ends()
      all
    }
  } catch e {
    // A shot that's being overwritten can look damaged or busy.
    @check_unchanged()
    fail e
  }

  @check_unchanged()
  twins.check_none(found.twins)
  found
}

fn ShotSet.check_unchanged(self) {
  for shot in @files.all { shot.check_unchanged() }
}
