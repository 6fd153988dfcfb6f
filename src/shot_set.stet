// Opens a set of four shots, in the same way whether it's combined or measured.

import ./file_names
import ./netpbm { Header }
import ./shot_file { BadShot, ShotFile, ShotFiles }

pub type ShotSet { pub readonly header: Header, pub files: ShotFiles }

// `shots` are in the order of `Shift.all`. `outputs` are the photo and the map, if the run has
// them.
pub fn open(shots: [Path], outputs: [Path] = []) -> ShotSet {
  file_names.check(shots, outputs)
  files = shot_file.open(shots)
  ShotSet { header: shared_header(files.all), files }
}

fn shared_header(shots: [ShotFile]) -> Header {
  require shots.size > 0

  header = shots[0].header
  for shot in shots {
    if shot.header != header {
      fail BadShot { name: shot.name(), reason: "it's {shot.header}, but shot 0,0 is {header}" }
    }
  }

  header
}

pub fn check_unchanged(shots: [ShotFile]) {
  for shot in shots { shot.check_unchanged() }
}
