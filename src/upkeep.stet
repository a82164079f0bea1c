// Work that the desk does in the background.
import tasks
import server/wal
import ./saving

// Each entry of the journal has a reading of the clocks, and the next start counts the time since
// the last one by the wall clock. So an idle desk adds entries too, or all of its idle time would
// be counted that way.
pub fn run() {
  var noted = saving.note_time(), noted_number = wal.last_seq()
  while tasks.sleep(1s) is :woke {
    // Damage to the journal's last entry would pass for a write that a crash cut short, so no
    // command's entry is left last.
    has_new_entries = wal.last_seq() != noted_number
    if has_new_entries or saving.peek(state => state.needs_new_reading(noted)) {
      noted = saving.note_time()
      noted_number = wal.last_seq()
    }
  }
}
