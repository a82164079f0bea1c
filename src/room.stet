// How much memory the desk has left for changes to the shared state.
//
// shared_state panics, and so hangs up, on a change that adds a row once 75% of the memory limit is
// in lasting use, and at 80% on any that doesn't remove one. So each command stops short of those.
// `load` stops at 70%, which leaves teams some room. Queries stop early enough to leave room for
// reading the longest line.
import runtime
import serving
import server/config

pub type Room = for_new_rows | for_existing_rows | used_up

pub fn can_load() -> Bool { config.has_memory_for_growth(kept_back()) }

pub fn for_queries() -> Room {
  if not is_past(percent: 73) { return :for_new_rows }
  if is_past(percent: 77) { :used_up } else { :for_existing_rows }
}

// This goes further than queries do, so that they can't keep an administrator from raising a
// minimum.
pub fn can_edit_row() -> Bool { not is_past(percent: 79) }

fn is_past(percent: Int) -> Bool { serving.lasts_past(percent, pages: kept_back() / 4_096) }

// Near the limit, a connection may use an eighth of what's left, and the longest line takes about
// half a megabyte. With 64 MB the percentages leave enough, and with less they need these bytes
// too.
fn kept_back() -> Int {
  limit = runtime.read(:memory_limit) else return 0
  max((64 << 20) - limit, 0) / 16
}

pub fn Room.allows_change(self, adds_row: Bool) -> Bool {
  match self {
    :for_new_rows => true
    :for_existing_rows => not adds_row
    :used_up => false
  }
}

// Whether it's worth some work to get memory back.
pub fn is_short() -> Bool { is_past(percent: 50) }
