// The checks on a set of shots' files, which are the same whether it's combined or measured.

import file_trees
import io
import ./netpbm { Header }
import ./shifts { Shift }
import ./shot_file { BadShot, ShotFile }

// Two of the names in a request lead to one file.
pub data SameFile { first: Text, second: Text }

pub SameFile is Shown {
  fn text(self) -> Text { "{@first} and {@second} are the same file" }
}

// A shot or an output has a name of the kind that's kept for drafts.
pub data DraftName { name: Text }

pub DraftName is Shown {
  fn text(self) -> Text {
    "\"{@name}\": it's named like an unfinished save, so rename it"
  }
}

// `paths` are the shots in the order of `Shift.all`, and then a file for each of `later_roles`.
pub fn check_different_files(paths: [Path], later_roles: [Text] = []) {
  roles = Shift.all.map(shift => "shot {shift}") + later_roles
  for later in 1..paths.size {
    for earlier in 0..later {
      if io.is_same_file(paths[earlier], paths[later]) {
        fail SameFile { first: roles[earlier], second: roles[later] }
      }
    }
  }
}

// Saving an output removes any draft of it that a killed run left, and knows one only by its name.
pub fn check_not_a_draft(path: Path) {
  // A pipe or a missing file has no real path, and a folder above the file may be closed to us.
  real = io.real_path(path) catch io.Error { reason: :missing | :denied, .. } { path.display() }
  if file_trees.is_unfinished(real.cut_last('/').1 else real) {
    fail DraftName { name: path.display() }
  }
}

pub fn shared_header(shots: [ShotFile]) -> Header {
  require shots.size > 0

  header = shots[0].header
  for shot in shots {
    if shot.header != header {
      fail BadShot { name: shot.name(), reason: "it's {shot.header}, but shot 0,0 is {header}" }
    }
  }

  header
}

pub fn check_unchanged(shots: [ShotFile]) {
  for shot in shots { shot.check_unchanged() }
}
