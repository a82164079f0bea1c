// Work that the desk does in the background.
import tasks
import server/wal
import ./clock { DeskClock }
import ./room
import ./saving
import ./state { State }

pub fn run() { _ = tasks.all(keep_forgetting, keep_noting_time) }

fn keep_forgetting() {
  loop {
    while forget_some() and saving.wait_for_disk() {}
    if tasks.sleep(1s) is not :woke { return }
  }
}

type NothingToForget {}

// Frees the room of some queries that have come back, and returns whether it did. That's saved too,
// or the next start would need room for them.
fn forget_some() -> Bool {
  may_keep_rows = room.can_edit_row()
  saving.change((state, edits) => {
    // Only queries that have come back are forgotten, now or when this is replayed.
    claim before State.forget(_, _, until) {
      last DeskClock.now returned now and until == now - (old state).query_limit.per.micros()
    }

    claim if succeeds {
      edits.last() is some(:forgetting(keys, until))
        and State.forget(_, keys, until) called
        and edits.size == (old edits).size + 1
    }

    cutoff = state.query_limit.cutoff(state.clock.now())
    keys = state.keys_to_forget(cutoff, may_keep_rows)
    if keys.is_empty() { fail NothingToForget {} }

    state.forget(keys, cutoff)
    edits.push(:forgetting(keys, cutoff))
  }) catch _ {
    return false
  }

  true
}

// Each entry of the journal has a reading of the clocks, and the next start counts the time since
// the last one by the wall clock. So an idle desk adds entries too, or all of its idle time would
// be counted that way.
fn keep_noting_time() {
  var noted = saving.note_time(), noted_number = wal.last_seq()
  while tasks.sleep(1s) is :woke {
    // Damage to the journal's last entry would pass for a write that a crash cut short, so no
    // command's entry is left last.
    has_new_entries = wal.last_seq() != noted_number
    if has_new_entries or saving.read_without_waiting(state => state.needs_new_reading(noted)) {
      noted = saving.note_time()
      noted_number = wal.last_seq()
    }
  }
}
