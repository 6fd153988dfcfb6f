// Reads several inputs that may be pipes from one writer. That writer can't send what's wanted from
// one pipe while it's stuck on another that's full, so a wait for one takes what the others have.

import io
import tasks

// This is enough for shots 16,000 pixels wide, from a writer that holds back 128 KB of each pipe.
// It's bounded so that memory doesn't grow when one pipe is slower than the rest.
const read_ahead = 256 * 1024

// Reading ahead takes an extra copy, so it's left out when the wanted bytes come this soon.
const head_start = 100us

// Like `readers[wanted].fill(size)`.
pub fn fill(edit readers: [io.Reader], wanted: Size, size: Int) -> Int {
  if readers[wanted].buffered().size >= size or not may_wait(readers[wanted]) {
    return readers[wanted].fill(size)
  }

  tasks.each(edit readers, (number, edit reader) => {
    if number == wanted {
      _ = reader.fill(size)
      tasks.cancel_siblings()
    } else if may_wait(reader) and tasks.sleep(head_start) is :woke {
      // A cancel loses nothing, and a reader repeats any other failure when its own turn comes.
      _ = reader.fill(read_ahead) catch _ {}
    }
  })

  readers[wanted].buffered().size
}

fn may_wait(reader: io.Reader) -> Bool { reader.size() is none }
