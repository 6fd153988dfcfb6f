// An output that's written out of order, under a hidden name, and then replaces its file whole.

import file_changes
import file_details
import io
import system { FileId, FileName, OpenFile }

// It's removed when it's dropped, unless it has been committed. `name` is the file's name in
// `folder`, and `_file` keeps `id` open.
pub unique type Draft { id: FileId, path: Path, name: FileName, _file: OpenFile, folder: OpenFile }
  cleanup Disk.unlink(id)

pub spec fn Draft.file(self) -> FileId { @id }

// Whether the disk has taken a write of each byte from `start` up to `end`.
pub spec fn Draft.has_no_gap(self, start: Int, end: Int) -> Bool {
  every offset in start..end {
    any Disk.write_at(file, at, bytes) returned :done {
      file == @file() and at <= offset < at + bytes.size
    }
  }
}

type Abandoned {}

// Makes an empty draft for `path`. Links, permissions and refusals are those of `io.save_with`,
// except that a file has only one draft at a time. So this fails with `busy` while another run is
// writing that file.
pub fn Draft.open(path: Path) -> Draft {
  check_savable(path)

  // The user gave this path in full, so its links are the user's own.
  target = file_details.resolve_link(path)
  name = target.name() else fail io.error(target, :invalid)

  // This reaches only that name, so the program's limits needn't list the folder.
  folder = match FileInfo.open_parent(target, :manage) {
    :ok(handle) => handle
    :failed(reason) => fail io.error(target, reason)
  }

  file = match Disk.draft_in_turn(folder, name.bytes, :writable, 0o666) {
    :ok(handle) => handle
    :failed(reason) => fail io.error(target, reason)
  }

  Draft { id: file.id(), path: target, name, _file: file, folder }
}

// Only an ordinary save knows all the places that can't be saved to, so begin one and give it up.
fn check_savable(path: Path) {
  claim Disk.publish never called

  file_changes.save_by_writer(path, (edit _) => fail Abandoned {}) catch Abandoned(_) {}
}

// Sets aside the disk space, which makes the writes quicker. It's only an optimization: on a disk
// that can't do it they still work, and on one that's full they fail.
pub fn Draft.reserve(self, size: Size) {
  require size > 0

  _ = Disk.reserve(@id, 0, size)
}

pub fn Draft.write_at(self, at: Size, bytes: [u8]) {
  if Disk.write_at(@id, at, bytes) is :failed(reason) { fail io.error(@path, reason) }
}

pub fn Draft.sync(self) {
  if Disk.sync(@id, true) is :failed(reason) { fail io.error(@path, reason) }
}

// Fails if the system would now refuse to give the draft its file's name, and changes nothing. A
// file that may be written can't always be replaced, as in a folder where only its owner may.
pub fn Draft.check_replaceable(self) {
  if FileControl.check_write_access_in(@folder, @name.bytes, false) is :failed(reason) {
    fail io.error(@path, reason)
  }

  earlier = io.stat(@path) else return
  if earlier.kind == :folder { fail io.error(@path, :is_folder) }
  if @is_file_protected() { fail io.error(@path, :denied) }
  if @is_file_mounted() { fail io.error(@path, :busy) }
}

// Owners and modes don't settle this, so ask the system to remove the file as a folder. That can't
// succeed, but Linux first applies the same rules as for a rename, and says EPERM if they forbid
// it. Another denial may be a sandbox's, which is only about folders.
fn Draft.is_file_protected(self) -> Bool {
  FileInfo.forget_causes()
  FileControl.remove_folder_in(@folder, @name.bytes) is :failed(:denied)
    and FileInfo.take_cause(:denied)?.name() == "EPERM"
}

// Whether the file is a mount of its own, as one that's lent to a container is.
fn Draft.is_file_mounted(self) -> Bool {
  file = io.open(@path) catch io.Error { reason: :denied | :missing, .. } { return false }
  (FileInfo.id_of(file.handle), FileInfo.id_of(@id)) is (:ok(earlier), :ok(draft))
    and earlier.mount != draft.mount
}

// Syncs the draft, and gives it the file's name. It sets `is_tried` as it gets to that step, since
// from there on the file may have changed even if this fails.
pub fn Draft.commit(self, edit is_tried: Bool) {
  claim before Disk.publish(file, _, _) { Disk.sync(file) returned :done }
  claim is_tried == (old is_tried or Disk.publish called)

  @sync()
  is_tried = true
  match Disk.publish(@id, false, true) {
    :done => io.sync_parent(@path)
    :failed(reason) => fail io.error(@path, reason)
    :timed_out | :canceled | :malformed => fail io.error(@path, :other)
  }
}

// Commits the draft unless its file already exists, and returns whether it did. No other run can
// make that file in between, as a file has only one draft at a time.
pub fn Draft.commit_if_new(self, edit is_tried: Bool) -> Bool {
  claim before Draft.commit(_, _) { io.exists(@path) returned false }
  claim is_tried == (old is_tried or Disk.publish called)
  claim if succeeds {
    result == (Draft.commit returned _) and result == (io.exists(@path) returned false)
  }

  if io.exists(@path) { return false }
  @commit(edit is_tried)
  true
}

// Writes one stretch of a draft, in order. It writes whole chunks that start at multiples of their
// size, which the system caches much faster than pieces that straddle its pages.
pub type Section {
  pub readonly draft: read Draft,
  pub readonly start: ProofOnly<Size>,
  pub readonly written: ProofOnly<List<u8>> = proof_only([]),
  chunk_size: ChunkSize,
  buffer: List<u8>,
  buffer_at: Size,
  used: Size = 0,
}
  claim @buffer_at == @start + @written.size and @used <= @buffer.size

// All that it has been given, whether or not that's written yet.
pub spec fn Section.added(self) -> [u8] { @written + @buffer[..@used] }

// Whether the writes so far took the section on from `earlier`, with each byte in its own place and
// none left out.
pub spec fn Section.continues(self, earlier: Section) -> Bool {
  identical(@draft, earlier.draft)
    and @start == earlier.start
    and earlier.written.is_prefix_of(@written)
    and @draft.has_no_gap(@start + earlier.written.size, @start + @written.size)
    and every Disk.write_at(file, at, bytes) returned _ { @has_piece(file, at, bytes) }
}

pub spec fn Section.has_piece(self, file: FileId, at: Int, bytes: [u8]) -> Bool {
  file == @draft.file() and appears_at(@written, bytes, at - @start)
}

pub type ChunkSize = Int where 0 < it <= 1 << 30

// `largest_piece` is the most room that will be asked for.
pub fn Draft.section(self, at: Size, chunk_size: ChunkSize, largest_piece: Size) -> Section {
  buffer = List.filled(chunk_size + largest_piece, u8(0))
  Section { draft: self, start: proof_only(at), chunk_size, buffer, buffer_at: at }
}

// Returns the place for the next `size` bytes. They count as written once `advance` is called.
pub fn Section.room(self, size: Size) -> edit [u8] { @buffer[@used..@used + size] }

pub fn Section.advance(edit self, size: Size) {
  require @used + size <= @buffer.size
  claim if succeeds {
    @continues(old self) and @added() == (old self).added() + (old self).room(size)
  }

  @used += size
  past_boundary = (@buffer_at + @used) % @chunk_size
  if past_boundary < @used { @write_first(@used - past_boundary) }
}

// Writes what's left. Without this, the end of the section is lost.
pub fn Section.finish(edit self) {
  claim if succeeds { @continues(old self) and @written == (old self).added() }

  if @used > 0 { @write_first(@used) }
}

fn Section.write_first(edit self, size: Size) {
  @draft.write_at(@buffer_at, @buffer[..size])
  @written = proof_only(@written + @buffer[..size])
  @buffer.copy_items(size, 0, @used - size)
  @buffer_at += size
  @used -= size
}
