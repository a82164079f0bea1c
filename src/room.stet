// How much memory the desk has left. Each kind of work stops once some percentage of the memory
// limit is in lasting use. README.md gives these numbers, and test/memory_used_up.stet tries them.
import runtime
import serving
import ./desk { Shared }

// ## The percentages

// These two are shared_state's. From the first it panics, and so hangs up, on a change that adds a
// row, and from the second on any that doesn't remove one.
const new_rows_panic_at = 75
const edits_panic_at = 80

// `load` and `rename` stop first, which leaves teams some room.
const baselines_stop_at = 70

// A team's first query about a baseline adds a row.
const first_queries_stop_at = 73

// This leaves room for reading the longest line, beside every other connection and the 3% of gaps
// that aren't counted. Lists stop here too.
const all_queries_stop_at = 76

// This is later, so that queries can't keep an administrator from raising a minimum.
const edits_stop_at = 79

// From here, it's worth some work to get memory back.
const short_from = 50

claim short_from < baselines_stop_at < first_queries_stop_at < new_rows_panic_at
claim first_queries_stop_at < all_queries_stop_at < edits_stop_at < edits_panic_at

// ## What there's room for

pub fn can_load() -> Bool { not is_past(baselines_stop_at) }

pub fn can_rename(bytes: Int) -> Bool { not is_past(baselines_stop_at, more: bytes) }

pub fn can_edit_row() -> Bool { not is_past(edits_stop_at) }

pub type QueryRoom = for_new_rows | for_existing_rows | used_up

pub fn for_queries() -> QueryRoom {
  if not is_past(first_queries_stop_at) { return :for_new_rows }
  if is_past(all_queries_stop_at, more: uncounted_code()) { :used_up } else { :for_existing_rows }
}

pub fn QueryRoom.allows_change(self, adds_row: Bool) -> Bool {
  match self {
    :for_new_rows => true
    :for_existing_rows => not adds_row
    :used_up => false
  }
}

// ## Lists

// This many of the lists' notes don't count as memory in use, so a stalled list that needs no more
// is in nobody's way. A very slow client can look stalled, and isn't cut off for a few changes.
const free_notes = 500
const note_bytes = 200

// About the most that a list takes of its connection's memory.
const list_bytes = 64 << 10

// However full the desk is, it may have a list open for each this many bytes of its limit, and at
// least two. That's a 64th of the memory.
const limit_per_free_list = 64 * list_bytes
const min_free_lists = 2

// Lists take their connections' memory while they're being sent, and many could leave none for
// reading a long line. So beyond the first few, they share the room that queries have left.
pub fn can_begin_list() -> Bool {
  open = Shared.listing_count()
  open < max((memory_limit() else 0) / limit_per_free_list, min_free_lists)
    or not is_past(all_queries_stop_at, more: (open + 1) * list_bytes)
}

pub fn can_keep_notes(list_id: Int) -> Bool {
  not is_short() or Shared.notes_since(list_id) <= free_notes
}

// ## Measuring

// Whether that many more bytes would be past the percentage, leaving out the free notes.
fn is_past(percent: Int, more: Int = 0) -> Bool {
  free = min(Shared.notes_since(0), free_notes) * note_bytes
  is_past_with_notes(percent, more - free)
}

// This counts the free notes too, since asking how many there are takes the Shared port, and
// saving.open calls this before there is one.
pub fn is_short() -> Bool { is_past_with_notes(short_from, 0) }

const page_bytes = 4_096

fn is_past_with_notes(percent: Int, more: Int) -> Bool {
  serving.lasts_past(percent, pages: (kept_back() + more) / page_bytes)
}

fn memory_limit() -> Int? { runtime.read(:memory_limit) }

// ## Desks with under 64 MB
//
// The percentages were chosen for this limit. What they leave shrinks with the limit, but a line
// and the program's code don't, so a smaller desk counts the difference as in use.
const ample_limit = 64 << 20

// Near the limit, a connection may use an eighth of what's left, and the longest line takes about
// half a megabyte. So 4 MB has to be left, which is a 16th of the ample limit.
const room_for_longest_line = 8 * (512 << 10)

// The percentages leave a 16th of any limit for the line, and this is the rest of the 4 MB. It's
// 2 MB at 32 MB, and 3 MB at 16 MB.
fn kept_back() -> Int {
  limit = memory_limit() else return 0
  max(ample_limit - limit, 0) / (ample_limit / room_for_longest_line)
}

// The runtime also holds up to about 1.6 MB of the program's code against a connection. That was
// measured, and is a 40th of the ample limit.
const code_divisor = 40

// A 32nd of the limit is just over the 3% between first queries and all queries. With that much
// counted, all queries stop as soon as first ones do, so there's no use in counting more.
const max_code_divisor = 32

// This is the part of that code that a 40th of this limit doesn't cover. It's 0.8 MB at 32 MB.
fn uncounted_code() -> Int {
  limit = memory_limit() else return 0
  min(max(ample_limit - limit, 0) / code_divisor, limit / max_code_divisor)
}
