// How much memory the desk has left for changes to the shared state.
//
// shared_state panics, and so hangs up, on a change that adds a row once 75% of the memory limit is
// in lasting use, and at 80% on any that doesn't remove one. So each command stops short of those.
// `load` stops at 70%, which leaves teams some room. Queries stop early enough to leave room for
// reading the longest line, beside every other connection and the 3% of gaps that aren't counted.
import runtime
import serving
import ./desk { Shared }

// This many of the lists' notes don't count as memory in use, so a stalled list that needs no more
// is in nobody's way. A very slow client can look stalled, and isn't cut off for a few changes.
const free_notes = 500
const note_bytes = 200

// About the most that a list takes of its connection's memory.
const list_bytes = 64 << 10

pub type Room = for_new_rows | for_existing_rows | used_up

pub fn can_load(more_bytes: Int = 0) -> Bool { not is_past(percent: 70, more: more_bytes) }

pub fn for_queries() -> Room {
  if not is_past(percent: 73) { return :for_new_rows }
  if is_past(percent: 76, more: uncounted_code()) { :used_up } else { :for_existing_rows }
}

// This goes further than queries do, so that they can't keep an administrator from raising a
// minimum.
pub fn can_edit_row() -> Bool { not is_past(percent: 79) }

fn is_past(percent: Int, more: Int = 0) -> Bool {
  uncounted = min(Shared.notes_since(0), free_notes) * note_bytes
  serving.lasts_past(percent, pages: (kept_back() + more - uncounted) / 4_096)
}

// Near the limit, a connection may use an eighth of what's left, and the longest line takes about
// half a megabyte. With 64 MB the percentages leave enough, and with less they need these bytes
// too.
fn kept_back() -> Int {
  limit = memory_limit() else return 0
  max((64 << 20) - limit, 0) / 16
}

// The program's own code is held against a connection too, where the limit is too small to cover
// it.
fn uncounted_code() -> Int {
  limit = memory_limit() else return 0
  min(max((64 << 20) - limit, 0) / 40, limit / 32)
}

pub fn Room.allows_change(self, adds_row: Bool) -> Bool {
  match self {
    :for_new_rows => true
    :for_existing_rows => not adds_row
    :used_up => false
  }
}

// Whether it's worth some work to get memory back.
pub fn is_short() -> Bool { serving.lasts_past(50, pages: kept_back() / 4_096) }

// Lists take their connections' memory while they're being sent, and many could leave none for
// reading a long line. So beyond the first few, they share the room that queries have left.
pub fn can_begin_list() -> Bool {
  open = Shared.listing_count()
  open < max((memory_limit() else 0) / (4 << 20), 2)
    or not is_past(percent: 76, more: (open + 1) * list_bytes)
}

pub fn can_keep_notes(list_id: Int) -> Bool {
  not is_short() or Shared.notes_since(list_id) <= free_notes
}

fn memory_limit() -> Int? { runtime.read(:memory_limit) }
