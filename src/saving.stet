// Saves each change to the shared state in the desk's folder, and reads them back at a start.
//
// A change is written to the journal in the same step as it's committed, or else it's dropped, so
// the two have the same changes in the same order. It's durable once `wait_for_disk` says so.
import clock { Rerunnable }
import logging
import shared_state
import tasks
import server/wal
import ./allowance { Limit }
import ./clock as desk_clock { Reading }
import ./desk { Desk, Shared }
import ./folder as data_folder { BadFolder }
import ./journal { Edit, Entry }
import ./room
import ./state { State }

// Returns the journal of a folder that the caller has locked, and the state that it holds.
pub fn open(folder: Path, query_limit: Limit) -> (wal.Writer, Desk) fails BadFolder {
  claim if succeeds {
    shared_state.current(result.1.state).query_limit == query_limit
  }

  (writer, desk) = replay(folder, query_limit)
  if not room.is_short() { return (writer, desk) }

  // Rows that were removed or grew during the replay have left gaps in memory that the last run may
  // not have had. A rewritten journal has each row once, and replaying that leaves none.
  with wal.Wal = take writer, Shared = take desk { rewrite_and_close(folder) }
  replay(folder, query_limit)
}

fn replay(folder: Path, query_limit: Limit) -> (wal.Writer, Desk) fails BadFolder {
  data_folder.check(folder)

  var restored = State(query_limit), latest: Reading? = none
  writer = wal.open(folder, data_folder.journal_name, saved => {
    Entry { at, edits } = journal.decode(saved) else return false
    latest = at
    restored = settled(replace(edit restored, State(query_limit)))
    edits.all(row => restored.restore(row))
  }) catch e {
    fail match e.cause {
      :damaged => BadFolder.damaged
      :busy => BadFolder.in_use
      else => BadFolder.unusable("{e}")
    }
  }

  if latest is some(reading) {
    restored.resume(reading)
  } else if data_folder.has_started(folder) {
    fail BadFolder.damaged
  }

  (writer, Desk(restored))
}

// A table keeps its edits apart from its rows until it's shared. If a whole journal's were left
// until then, there'd be no memory to merge them in.
fn settled(take unsettled: State) -> State {
  copy shared_state.current(shared_state.new(unsettled, State.visit_tables))
}

// This leaves the folder as a clean stop does, so it can be opened again.
fn rewrite_and_close(folder: Path) fails BadFolder {
  is_saved = with_writer(() => {
    rewrite(folder)
    save_last_reading()
  })

  record_stop(folder, is_saved)
}

// Runs `serve`, and meanwhile syncs the journal and rewrites it from time to time.
pub fn while_serving(folder: Path, serve: fn() -> Bool) -> Bool fails BadFolder {
  (has_listened, is_saved) = with_writer(() => {
    rewrite(folder)
    served = serve()
    (served, save_last_reading())
  })

  record_stop(folder, is_saved)
  has_listened
}

// The journal is synced or rewritten only while its writer runs. It's closed when `work` ends.
fn with_writer<R>(work: fn() -> R fails BadFolder) -> R fails BadFolder {
  tasks.cancel_when(
    work,
    () => wal.run_writer(
      checkpoint => {
        Shared.dump(checkpoint)
        true
      },
      saved => journal.decode(saved) is not none,
    ),
  )
}

fn rewrite(folder: Path) {
  // Each start rewrites the journal, or a desk that's often restarted would keep its removed
  // baselines on the disk. If there's no room for that, the old journal stays in use.
  is_rewritten = wal.checkpoint_now()
  if data_folder.has_started(folder) { return }

  if not is_rewritten { fail BadFolder.unusable("the journal can't be written") }
  data_folder.mark_started(folder)
}

// Returns whether that reading, and so everything before it, is on the disk.
fn save_last_reading() -> Bool {
  _ = note_time()
  wait_for_disk()
}

// What didn't reach the disk may yet be lost, and that mustn't pass for damage.
fn record_stop(folder: Path, is_saved: Bool) {
  if not (is_saved and data_folder.mark_stopped(folder)) { logging.warn("stop not recorded") }
}

// Returns whether every change so far will now outlast a crash.
pub fn wait_for_disk() -> Bool {
  claim if result {
    last wal.last_seq returned latest and wal.wait_synced(latest) returned true
  }

  wal.wait_synced(wal.last_seq())
}

// The journal refused a change, so it wasn't made.
pub data NotMade<R> { would_have_returned: R }

// Calls `f` with a draft of the state, and a list for the edits that replay what it does. If this
// returns, the change has been made and the journal has taken it.
pub fn change<R: Copy + Owned, E>(
  f: pure fn(edit State, edit List<Edit>) -> R fails E allowing Rerunnable,
) -> R fails E | NotMade<R> {
  claim if succeeds { Shared.commit returned some(_) }
  claim never uses Log except [f, shared_state.change_with, wal.write]
  claim never uses network

  (returned, was_made) = shared_state.change_with(
    request => Shared.handle(request),
    (draft, (value, entry, changed)) => {
      claim if succeeds and result is some((_, true)) { Shared.commit returned some(_) }

      _ = try (Shared.commit(draft, entry, changed) catch _ { return (value, false) })
      (value, true)
    },
    (draft, _) => {
      var edits = List<Edit>()
      value = f(edit draft, edit edits)
      changed = edits.flat_map(made => made.changed_names())
      (value, journal.encode(Entry { at: draft.clock.read(), edits }), changed)
    },
  )
  free_old_rows()
  if not was_made { fail NotMade { would_have_returned: returned } }
  returned
}

type Dropped {}

// The rows that a change removed or replaced are freed only by the next, and a desk that they made
// full would refuse to make one. So this begins a change, and drops it.
fn free_old_rows() {
  shared_state.change_with(
    request => Shared.handle(request),
    (_, _) => (),
    (_, _) => fail Dropped {},
  ) catch _ {}
}

// Adds an entry that has only a reading of the clocks. If it's lost, an older one stands in for it.
pub fn note_time() -> Reading {
  at = read_without_waiting(state => state.clock.read())
  _ = wal.write(journal.encode(Entry { at, edits: [] })) catch _ {}
  at
}

// This may see a change that a crash could still undo.
pub fn read_without_waiting<R: Owned>(f: fn(State) -> R) -> R {
  shared_state.read_with(request => Shared.handle(request), f)
}

// What this saw is on the disk when it returns, unless the disk is failing.
pub fn read_and_wait_for_disk<R: Owned>(f: fn(State) -> R) -> R {
  seen = read_without_waiting(f)
  _ = wait_for_disk()
  seen
}
