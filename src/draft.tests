import system { FakeDisk }
import unix { FileIdentity, SystemError }

with Fs, Disk, FileInfo, FileControl = FakeDisk.new()

fn Section.add(edit self, bytes: [u8]) {
  @room(bytes.size).copy_from(bytes)
  @advance(bytes.size)
}

fn commit(draft: Draft) {
  var is_tried = false
  draft.commit(edit is_tried)
  expect is_tried
}

fn save(path: Path, bytes: [u8]) {
  draft = Draft.open(path)
  var section = draft.section(0, 4, bytes.size)
  section.add(bytes)
  section.finish()
  commit(draft)
}

test "sections hold what was added, whatever its pieces and the chunks' size" (
  pieces: List<List<u8>>,
  chunk: u8,
) {
  draft = Draft.open("out")
  var later = draft.section(3, chunk % 16 + 1, pieces.map(piece => piece.size).max() else 0)
  var earlier = draft.section(0, chunk % 16 + 1, 3)
  for piece in pieces { later.add(piece) }
  later.finish()
  earlier.add("abc")
  earlier.finish()
  commit(draft)

  expect io.read("out") == concat(["abc", pieces.flatten()])
}

test "every write but a section's last ends at a multiple of the chunk size" {
  draft = Draft.open("out")
  var section = draft.section(5, 8, 6)
  for _ in 0..4 { section.add("abcdef") }
  section.finish()

  expect Disk.write_at.calls.map(call => call.args.at) == [5, 8, 16, 24]
}

test "a draft that isn't committed leaves nothing behind" {
  io.save("out", "old")
  Draft.open("out").write_at(0, "new")
  expect io.read_text("out") == "old" and io.list_names(".") == ["out"]
}

test "a draft can be committed only if its file is new, even through a link" {
  file_details.make_symlink("out", "link")
  path: Path = if each(true, false) { "out" } else { "link" }
  for contents in ["first", "second"] {
    draft = Draft.open(path)
    draft.write_at(0, contents)
    var is_tried = false
    expect draft.commit_if_new(edit is_tried) == (contents == "first")
    expect is_tried == (contents == "first")
    drop(draft)

    expect io.read_text("out") == "first" and io.list_names(".") == ["link", "out"]
  }
}

test "a link stays, and the file that it leads to keeps its permissions" {
  io.make_folders("photos")
  io.save("photos/out", "old")
  file_details.chmod("photos/out", 0o640)
  file_details.make_symlink("photos/out", "link")

  save("link", "newer")
  expect io.read_text("photos/out") == "newer"
  expect file_details.link_target("link") == "photos/out".bytes
  expect file_details.metadata("photos/out", false)?.mode == 0o640
}

test "a new file has the permissions that a save would give it" {
  save("drafted", "new")
  io.save("saved", "new")
  expect file_details.metadata("drafted", false)?.mode
    == file_details.metadata("saved", false)?.mode
}

test "a folder's name is refused" {
  io.make_folders("photos")
  expect save("photos", "new") fails io.Error { path: "photos", reason: :is_folder, .. }
  expect save("new/", "new") fails io.Error { path: "new/", reason: :invalid, .. }
}

test "asking whether a file can be replaced changes nothing" {
  has_file = each(true, false)
  if has_file { io.save("out", "old") }
  Draft.open("out").check_replaceable()
  expect io.list_names(".") == if has_file { ["out"] } else { [] }
  if has_file { expect io.read_text("out") == "old" }
}

test "a protected file can't be replaced, but one in a sandbox that keeps folders can" {
  io.save("out", "old")
  (not_permitted, no_access) = (SystemError { number: 1 }, SystemError { number: 13 })
  draft = Draft.open("out")
  FileControl.remove_folder_in.answer_next(:failed(:denied))
  FileInfo.take_cause.answer_next(not_permitted)
  expect draft.check_replaceable() fails io.Error { path: "out", reason: :denied, .. }

  FileControl.remove_folder_in.answer_next(:failed(:denied))
  FileInfo.take_cause.answer_next(no_access)
  draft.check_replaceable()
}

test "a file that's a mount of its own can't be replaced" {
  io.save("out", "old")
  draft = Draft.open("out")
  for mount in [1, 2] {
    FileInfo.id_of.answer_next(:ok(FileIdentity { mount, created: none }))
  }

  expect draft.check_replaceable() fails io.Error { path: "out", reason: :busy, .. }
}

test "a file has one draft at a time" {
  draft = Draft.open("out")
  expect save("out", "second") fails io.Error { path: "out", reason: :busy, .. }
  draft.write_at(0, "first")
  commit(draft)

  expect io.read_text("out") == "first"
}

test "the draft of a killed run is replaced" {
  Fs.has_flock = each(true, false)
  Fs.files[".p.af63ed4c8602096f.saving~"] = copy "left over".bytes
  save("p", "new")
  expect io.read_text("p") == "new" and io.list_names(".") == ["p"]
}

test "a commit outlasts a power cut" {
  io.save("out", "old")
  save("out", "new")
  Disk.restart(each(0..10))
  expect io.read_text("out") == "new"
}

test "a disk that can't sync a folder, or has no flock, still takes a file" {
  if each(true, false) { Fs.can_sync_folders = false } else { Fs.has_flock = false }
  save("out", "new")
  expect io.read_text("out") == "new"
}

test "a folder that can be written but not read still takes a file" {
  io.make_folders("drop")
  file_details.chmod("drop", 0o300)
  save("drop/out", "new")
  expect io.read_text("drop/out") == "new"
}
