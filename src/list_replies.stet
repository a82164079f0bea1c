// Sends the replies to `baselines` and `queries`. They can be long, so a client that doesn't read
// one mustn't keep memory that others need. listing.stet says what a list of baselines shows.
import runtime
import tasks
import server/listener
import ./access { Admin }
import ./desk { Listing, Shared }
import ./histogram { Name }
import ./room
import ./saving
import ./state { State }
import ./wording

// A client that has taken none of its list for this long has stalled.
const max_stall = 4s

// The connection may keep a copy of what it's given, so a list is given to it in pieces this large.
const piece_size = 8 << 10

pub spec fn piece_count(text: Str) -> Int { text.size.ceil_div(piece_size) }

pub fn send_listing(edit connection: listener.Connection, admin: Admin) {
  claim never uses Log except [listener.Connection.send]
  claim never uses saving.change

  listing = begin_list(admin)
  _ = saving.wait_for_disk()
  var text = "ok {listing.size}\n", previous = ""
  loop {
    page = Shared.page_after(listing.id, previous)
    for row in page {
      text.add("{row.name} {row.details.minimum} {row.details.bin_count}\n")
    }

    send_part(edit connection, listing, text)
    previous = (page.last() else return).name
    text.clear()
  }
}

pub fn send_queries(edit connection: listener.Connection, admin: Admin, team: Name) {
  claim before send_part(_, _, sent) {
    last State.recent_queries(_, _, team) returned kept and sent == wording.list_text(kept)
  }

  claim if succeeds { send_part.calls.size == 1 }
  claim never uses listener.Connection.send except [send_part]
  claim never uses Log except [listener.Connection.send]
  claim never uses saving.change

  // No page of this list of baselines is read. It's held so that this reply counts among the open
  // lists: it waits for room as they do, takes its part of that room, and is cut off as they are.
  listing = begin_list(admin)
  text =
    saving.read_and_wait_for_disk(state => wording.list_text(state.recent_queries(admin, team)))
  send_part(edit connection, listing, text)
}

// The connection is closed if its client stalls and the list is in the way.
fn send_part(edit connection: listener.Connection, listing: Listing, text: Str) {
  // The text is sent whole and as it is: each piece is the next one, and none is left out.
  claim before listener.Connection.send(_, piece) {
    start = listener.Connection.send.calls.size * piece_size
    start < text.size and piece == text.bytes[start..min(start + piece_size, text.size)]
  }

  claim if succeeds { listener.Connection.send.calls.size == piece_count(text) }

  tasks.cancel_when(
    () => for number in 0..text.size.ceil_div(piece_size) {
      start = number * piece_size
      connection.send(text.bytes[start..min(start + piece_size, text.size)])
      connection.flush()
    },
    () => wait_until_in_the_way(listing.id),
  )
}

fn wait_until_in_the_way(id: Int) {
  began = Clock.monotonic()
  while tasks.sleep(250ms) is :woke {
    // A part may wait for long behind earlier ones that a slow client is still taking.
    since_sent = runtime.read(:since_sent_ms).map(ms => Duration.from_ms(ms)) else forever
    has_stalled = min(Clock.monotonic() - began, since_sent) >= max_stall
    if has_stalled and (not room.can_begin_list() or not room.can_keep_notes(id)) { return }
  }
}

fn begin_list(admin: Admin) -> Listing {
  while not room.can_begin_list() and tasks.sleep(100ms) is :woke {}
  Shared.begin_listing(admin)
}
