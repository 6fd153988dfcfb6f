// Puts the photo and the map in place. The order of the steps here is what protects earlier ones.

import io
import ./draft { Draft }
import ./file_names { same_outputs }

// The drafts of a run's outputs. The map's is opened first and held until both outputs are in
// place, so no other run can come between them.
pub type Outputs { pub readonly photo: Draft, pub readonly map: Draft, paths: Paths }

// The outputs' names, as the user gave them.
data Paths { photo: Path, map: Path }

// A run failed after it had tried to put the photo in place, or the map, or both.
pub data MaybeSaved { cause: Text, photo: Bool, map: Bool } where photo or map

pub MaybeSaved is Shown {
  fn text(self) -> Text {
    var warnings = List<Text>()
    if @photo { warnings.push("the photo may have been saved") }
    if @map { warnings.push("the map may have been saved") }
    "{@cause} ({warnings.join(", and ")})"
  }
}

pub fn Outputs.open(photo: Path, map: Path) -> Outputs {
  map_draft = Draft.open(map)
  Outputs { photo: Draft.open(photo), map: map_draft, paths: Paths { photo, map } }
}

// Replaces the photo, and then the map.
pub fn Outputs.save_both(take self) {
  // Both files have to be on the disk before either replaces an old one, or a full disk could leave
  // a new photo beside an old map.
  claim before Draft.commit(_, _) { Disk.sync(@map.file()) returned :done }

  // Nor may the map be one that can't be replaced.
  claim before Draft.commit(_, _) { Draft.check_replaceable(@map) returned _ }

  Outputs { map, photo, paths } = take self
  map.sync()
  photo.check_replaceable()
  map.check_replaceable()

  var is_photo_tried = false, is_map_tried = false
  {
    photo.commit(edit is_photo_tried)
    drop(photo)
    paths.check_separate()
    map.commit(edit is_map_tried)
  } catch e {
    if not is_photo_tried { fail e }
    fail MaybeSaved { cause: "{e}", photo: true, map: is_map_tried }
  }
}

// For a set that's refused. It gets no photo, and like any refusal, it leaves an earlier map as it
// was. Returns whether its map was saved.
pub fn Outputs.save_map_if_new(take self) -> Bool {
  Outputs { map, photo, paths } = take self
  map.sync()
  drop(photo)

  var is_map_tried = false
  {
    is_saved = map.commit_if_new(edit is_map_tried)
    paths.check_separate()
    is_saved
  } catch e {
    if not is_map_tried { fail e }
    fail MaybeSaved { cause: "{e}", photo: false, map: true }
  }
}

// A disk may take two spellings for one name, which can only be seen once that file exists.
fn Paths.check_separate(self) {
  if io.is_same_file(@photo, @map) { fail same_outputs }
}
