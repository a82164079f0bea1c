// Tells a whole data folder from one that has lost something. The journal can't: with its files
// missing it opens as a new one, and with its end missing it looks as if it had crashed.
//
// So a marker is made before any other file, and a folder that has the others without it is
// damaged. Its name says how far the desk got:
// - `creating`, until the journal has an entry.
// - `started`, while the desk runs and after a crash.
// - `stopped`, after a clean stop. It then describes the journal's files as they were left.
//
// It only ever changes in place or by a rename, neither of which needs room on the disk.
import fnv
import io
import system

pub const journal_name = "desk"

const journal_files: List<Text> = ["desk.0", "desk.1", "desk.end"]

// The journal keeps what it has cut off its end here, and never reads it.
const torn_file = "desk.torn"

// Why the desk can't start. It holds nothing of what's in the folder's files.
pub type BadFolder = damaged | in_use | unusable(reason: LogLine)

pub BadFolder is Shown {
  fn text(self) -> LogLine {
    match self {
      :damaged => "the data folder is damaged"
      :in_use => "the data folder is in use by another desk"
      :unusable(reason) => "the data folder is unusable: {reason}"
    }
  }
}

// Makes the folder if it's missing. No other desk can use it until the result is dropped.
pub fn lock(folder: Path) -> io.Lock fails BadFolder {
  system.private_file_modes()
  io.make_folders(folder) catch e { fail BadFolder.unusable("{e}") }
  io.lock(folder, 0s) catch e {
    fail if e.reason is :busy { BadFolder.in_use } else { BadFolder.unusable("{e}") }
  }
}

// Call this before the journal is opened, since that may change its files.
pub fn check(folder: Path) fails BadFolder {
  {
    names = io.list_names(folder)
    if names.has("stopped") {
      if not holds("{folder}/stopped", describe_journal(folder)) { fail BadFolder.damaged }
      io.rename("{folder}/stopped", "{folder}/started")
    } else if not names.has("started") and not names.has("creating") {
      if names.any(name => journal_files.has(name) or name == torn_file) { fail BadFolder.damaged }
      io.save("{folder}/creating", "This folder holds a drift desk's state.\n")
    }
  } catch io.Error(e) {
    fail BadFolder.unusable("{e}")
  }
}

// From then on, a journal with no entry is damaged.
pub fn has_started(folder: Path) -> Bool fails BadFolder {
  io.exists("{folder}/started") catch e { fail BadFolder.unusable("{e}") }
}

pub fn mark_started(folder: Path) fails BadFolder {
  io.rename("{folder}/creating", "{folder}/started") catch e { fail BadFolder.unusable("{e}") }
}

// Call this once the journal is closed. If it returns false, the folder is as a crash would leave
// it.
pub fn mark_stopped(folder: Path) -> Bool {
  write_description(folder) catch _ { return false }
  io.rename("{folder}/started", "{folder}/stopped") catch _ { return false }
  true
}

fn write_description(folder: Path) {
  for name in journal_files {
    if io.exists("{folder}/{name}") { io.sync("{folder}/{name}") }
  }

  description = describe_journal(folder)
  marker = io.open_to_write("{folder}/started", create: false)
  marker.write_at(0, description)
  marker.resize(description.size)
  marker.close()
}

// The journal finds other damage by itself, as long as desk.end is intact. All of that file is in
// the bytes that are hashed.
fn describe_journal(folder: Path) -> Text {
  var description = ""
  for name in journal_files {
    if not io.exists("{folder}/{name}") {
      description.add("{name} missing\n")
      continue
    }

    file = io.open("{folder}/{name}")
    size = file.size()
    ending = file.read_exact(max(size - 256, 0), min(size, 256)) else fail file.error(:other)
    description.add("{name} {size} {fnv.hash_64(ending)}\n")
  }

  description
}

fn holds(path: Path, text: Str) -> Bool {
  file = io.open(path)
  file.size() == text.size and file.read_all() == text.bytes
}
