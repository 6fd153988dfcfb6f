// The checks on the names in a request, which come before any file is opened.

import file_details
import file_trees
import io
import ./shifts { Shift }

// Two of the names in a request lead to one file.
pub data SameFile { first: Text, second: Text }

pub SameFile is Shown {
  fn text(self) -> Text { "{@first} and {@second} are the same file" }
}

pub const same_outputs = SameFile { first: "the photo", second: "the map" }

// A shot or an output has a name of the kind that's kept for drafts.
pub data DraftName { name: Text }

pub DraftName is Shown {
  fn text(self) -> Text {
    "\"{@name}\": it's named like an unfinished save, so rename it"
  }
}

// One file under two shifts is a repeated shot, and an output or its draft mustn't replace a shot
// or the other output. `shots` are in the order of `Shift.all`. `outputs` are the photo and the
// map, or empty for a run that saves nothing.
pub fn check(shots: [Path], outputs: [Path]) {
  check_different_files(shots + outputs)

  // Unlike `is_same_file`, this sees two names for a file that's yet to be made.
  targets = outputs.map(path => file_details.resolve_link(path))
  if targets is [photo, map] and io.is_within(photo, map) and io.is_within(map, photo) {
    fail same_outputs
  }

  for path in shots + targets { check_not_a_draft(path) }
}

fn check_different_files(paths: [Path]) {
  roles = Shift.all.map(shift => "shot {shift}") + [same_outputs.first, same_outputs.second]
  for later in 1..paths.size {
    for earlier in 0..later {
      if io.is_same_file(paths[earlier], paths[later]) {
        fail SameFile { first: roles[earlier], second: roles[later] }
      }
    }
  }
}

// Saving an output removes any draft of it that a killed run left, and knows one only by its name.
fn check_not_a_draft(path: Path) {
  // A pipe or a missing file has no real path, and a folder above the file may be closed to us.
  real = io.real_path(path) catch io.Error { reason: :missing | :denied, .. } { path.display() }
  if file_trees.is_unfinished(real.cut_last('/').1 else real) {
    fail DraftName { name: path.display() }
  }
}
