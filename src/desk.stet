// What all connections share: the state, and the lists that are being sent from it. One port has
// both, so that a change and the notes that it leaves for those lists are one step.
//
// Change the state only through saving.stet.
import shared_state { Draft, SharedState }
import system
import server/wal
import ./access { Admin }
import ./histogram { Name }
import ./journal { Entry }
import ./listing { Listings, Summary }
import ./state { State }

pub shared port Shared = Desk {
  handle,
  commit,
  dump,
  begin_listing,
  page_after,
  listing_count,
  notes_since,
  end_listing,
}

pub type Desk { pub readonly state: SharedState<State>, listings: Listings = Listings() }

pub fn Desk.new(take state: State) -> Desk {
  Desk { state: shared_state.new(state, State.visit_tables) }
}

// ## The state

fn Desk.handle(edit self, request: shared_state.Request) -> shared_state.Response<State> {
  @state.handle(request)
}

// Returns the entry's number, or none if the draft is out of date.
fn Desk.commit(edit self, take draft: Draft<State>, entry: [u8], changed: [Name]) -> Int?
    fails system.FsError {
  claim if succeeds and result is some(number) { wal.write(entry) returned number }

  for name in changed { @listings.note(name, shared_state.current(@state).baselines) }
  shared_state.commit_with(edit @state, draft, () => wal.write(entry))
}

// This is one step, so no change falls inside it. It holds a copy of just one row at a time.
fn Desk.dump(self, checkpoint: wal.Checkpoint) {
  claim never uses Log except [wal.Checkpoint.put]
  claim never uses network

  current = shared_state.current(@state)
  at = current.clock.read()
  checkpoint.put(journal.encode(Entry { at, edits: [] }))  // A journal is never left empty.
  current.each_row(row => checkpoint.put(journal.encode(Entry { at, edits: [row] })))
}

// ## The lists

// A list that's being sent. Until it's dropped, its pages have the baselines of when it began.
pub unique type Listing { pub readonly id: Int, pub readonly size: Size }
  cleanup Shared.end_listing(id)

fn Desk.begin_listing(edit self, _admin: Admin) -> Listing {
  Listing { id: @listings.begin(), size: shared_state.current(@state).baselines.size() }
}

fn Desk.page_after(self, id: Int, previous: Str) -> List<Summary> {
  @listings.page_after(id, previous, shared_state.current(@state).baselines)
}

fn Desk.listing_count(self) -> Size { @listings.count() }

fn Desk.notes_since(self, id: Int) -> Int { @listings.notes_since(id) }

fn Desk.end_listing(edit self, id: Int) { @listings.end(id) }
