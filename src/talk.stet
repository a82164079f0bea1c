// Handles one connection: it reads each line, runs its command, and sends the reply.
import logging
import net
import runtime
import tasks
import server/listener
import server/slots
import ./access { Accounts, Admin, Caller, Team }
import ./baseline { Baseline }
import ./clock { DeskClock }
import ./desk { Listing, Shared }
import ./histogram { Count, Histogram, Name }
import ./history { Outcome, Query }
import ./journal { Edit }
import ./login
import ./pacing
import ./protocol { BadLine }
import ./refusal { Refusal }
import ./room
import ./saving { NotMade }
import ./state { State }
import ./wording

// A client that has taken none of its list for this long has stalled.
const max_stall = 4s

// The connection may keep a copy of what it's given, so a list is given to it in pieces this large.
const piece_size = 8 << 10

pub const options: listener.Options = listener.Options {
  idle_timeout: 10m,
  request_read_timeout: 30s,
  shutdown_timeout: 4s,
  files_per_connection: 0,
  memory_per_connection: 2 * protocol.max_line_size,
  limits: tasks.Limits { cpu: :per_slice(10s), memory: 16 << 20 },
}

pub fn handle_connection(
  edit connection: listener.Connection,
  accounts: Accounts,
  logins: slots.Limit,
) {
  // A session is for whoever logged in.
  claim before run_session(_, who, _) { last login.log_in returned some(caller) and who == caller }
  claim never uses respond except [run_session]

  caller = login.log_in(edit connection, accounts) else return
  session =
    slots.try_run(logins, caller.account(), () => run_session(edit connection, caller, accounts))
  if session is none { login.refuse_extra(edit connection, caller) }
}

fn run_session(edit connection: listener.Connection, caller: Caller, accounts: Accounts) {
  // Each line is run for this caller, and nothing is sent but its reply.
  claim before respond(who, line, _) {
    who == caller and last listener.Connection.read_line returned read and line == read
  }

  claim before send_reply(_, _, sent) {
    not listener.Connection.read_line called
      or (last respond returned none and sent is :text(text) and text == "ok")
      or (last respond returned some(reply) and identical(sent, reply))
  }

  claim never uses listener.Connection.send except [send_reply]

  // No line is read until the one before it has been run and has had its reply.
  claim before listener.Connection.read_line(_, _) {
    respond.calls.size == listener.Connection.read_line.calls.size
      and send_reply.calls.size == respond.calls.size + 1
  }

  // A line may have counts in it, and only functions that aren't given it can log.
  claim never uses Log except [
    query,
    load,
    set_minimum,
    rename,
    remove,
    wording.report_bad_line,
    wording.report_refusal,
    wording.report_not_saved,
    pacing.wait_for_turn,
    listener.Connection.send,
  ]

  send_reply(edit connection, caller, :text("ok {caller.name()}"))
  loop {
    connection.mark_idle()  // A shutdown doesn't wait for a connection that is between requests.

    // The line and its bins are freed before the wait for the disk, which many connections may be
    // in.
    reply = {
      line = connection.read_line(protocol.max_line_size)
      if caller is :team(team) { pacing.wait_for_turn(edit connection, team) }
      respond(caller, line, accounts)
    }

    send_reply(edit connection, caller, reply else break)
  }

  send_reply(edit connection, caller, :text("ok"))
}

type Reply =
  | text(Text)
  | once_saved(text: Text, baseline: Name)  // It's sent only when its command is on the disk.
  | listing(Admin)                          // These two are read from the state as they're sent.
  | queries(Admin, team: Name)

fn send_reply(edit connection: listener.Connection, caller: Caller, reply: Reply) {
  // A text is sent once and as it is, unless it had to be saved first and wasn't.
  claim before listener.Connection.send(_, sent) {
    match reply {
      :text(text) => sent == text + "\n"
      :once_saved(text, _) => (last saving.wait_for_disk returned true and sent == text + "\n")
        or (last saving.wait_for_disk returned false and sent == wording.not_saved + "\n")
      :listing(_) | :queries(_, _) => true
    }
  }

  claim if succeeds and reply is :text(_) | :once_saved(_, _) {
    listener.Connection.send.calls.size == 1
  }

  claim before send_queries(_, _, listed) { reply is :queries(_, team) and listed == team }
  claim if succeeds and reply is :queries(_, _) {
    send_queries.calls.size == 1 and any send_part(_, _, text) returned _ {
      listener.Connection.send.calls.size == text.size.ceil_div(piece_size)
    }
  }

  match reply {
    :text(text) => connection.send("{text}\n")
    :once_saved(text, baseline) => {
      line = if saving.wait_for_disk() {
        text
      } else {
        wording.report_not_saved(caller.name(), baseline)
      }

      connection.send("{line}\n")
    }
    :listing(admin) => send_listing(edit connection, admin)
    :queries(admin, team) => send_queries(edit connection, admin, team)
  }

  connection.flush()  // The next line may have to wait for the disk.
}

fn send_listing(edit connection: listener.Connection, admin: Admin) {
  claim never uses Log except [listener.Connection.send]
  claim never uses saving.change

  listing = begin_list(admin)
  _ = saving.wait_for_disk()
  var text = "ok {listing.size}\n", previous = ""
  loop {
    page = Shared.page_after(listing.id, previous)
    for row in page {
      text.add("{row.name} {row.details.minimum} {row.details.bin_count}\n")
    }

    send_part(edit connection, listing, text)
    previous = (page.last() else return).name
    text.clear()
  }
}

fn send_queries(edit connection: listener.Connection, admin: Admin, team: Name) {
  claim before send_part(_, _, sent) {
    last State.recent_queries(_, _, team) returned kept and sent == wording.list_text(kept)
  }

  claim if succeeds { send_part.calls.size == 1 }
  claim never uses listener.Connection.send except [send_part]
  claim never uses Log except [listener.Connection.send]
  claim never uses saving.change

  listing = begin_list(admin)
  text =
    saving.read_and_wait_for_disk(state => wording.list_text(state.recent_queries(admin, team)))
  send_part(edit connection, listing, text)
}

// The connection is closed if its client stalls and the list is in the way.
fn send_part(edit connection: listener.Connection, listing: Listing, text: Str) {
  // The text is sent whole and as it is: each piece is the next one, and none is left out.
  claim before listener.Connection.send(_, piece) {
    start = listener.Connection.send.calls.size * piece_size
    start < text.size and piece == text.bytes[start..min(start + piece_size, text.size)]
  }

  claim if succeeds {
    listener.Connection.send.calls.size == text.size.ceil_div(piece_size)
  }

  tasks.cancel_when(
    () => for number in 0..text.size.ceil_div(piece_size) {
      start = number * piece_size
      connection.send(text.bytes[start..min(start + piece_size, text.size)])
      connection.flush()
    },
    () => wait_until_in_the_way(listing.id),
  )
}

fn wait_until_in_the_way(id: Int) {
  began = Clock.monotonic()
  while tasks.sleep(250ms) is :woke {
    // A part may wait for long behind earlier ones that a slow client is still taking.
    since_sent = runtime.read(:since_sent_ms).map(ms => Duration.from_ms(ms)) else forever
    has_stalled = min(Clock.monotonic() - began, since_sent) >= max_stall
    if has_stalled and (not room.can_begin_list() or not room.can_keep_notes(id)) { return }
  }
}

fn begin_list(admin: Admin) -> Listing {
  while not room.can_begin_list() and tasks.sleep(100ms) is :woke {}
  Shared.begin_listing(admin)
}

// Returns the reply to a line, or none if the caller has quit.
fn respond(caller: Caller, line: [u8], accounts: Accounts) -> Reply? {
  // Each command is run as it was parsed, and for this caller.
  claim before query(team, name, batch) {
    caller == :team(team)
      and last protocol.parse_command(line) returned :query(n, b)
      and (n, b) == (name, batch)
  }

  claim before load(admin, name, baseline) {
    caller == :admin(admin)
      and last protocol.parse_command(line) returned :load(n, b)
      and n == name
      and identical(b, baseline)
  }

  claim before set_minimum(admin, name, minimum) {
    caller == :admin(admin)
      and last protocol.parse_command(line) returned :set_minimum(n, m)
      and (n, m) == (name, minimum)
  }

  claim before rename(admin, old_name, new_name) {
    caller == :admin(admin)
      and last protocol.parse_command(line) returned :rename(o, n)
      and (o, n) == (old_name, new_name)
  }

  claim before remove(admin, name) {
    caller == :admin(admin) and last protocol.parse_command(line) returned :remove(n) and n == name
  }

  claim before list_baselines(admin) {
    caller == :admin(admin) and last protocol.parse_command(line) returned :list_baselines
  }

  claim before list_queries(admin, team, _) {
    caller == :admin(admin)
      and last protocol.parse_command(line) returned :list_queries(t)
      and t == team
  }

  // No command is skipped, unless the line is bad or the caller has the wrong role. A query is made
  // just once.
  claim if succeeds and result is some(reply) {
    any query returned made { identical(made, reply) }
      or any load returned made { identical(made, reply) }
      or any set_minimum returned made { identical(made, reply) }
      or any rename returned made { identical(made, reply) }
      or any remove returned made { identical(made, reply) }
      or any list_baselines returned made { identical(made, reply) }
      or any list_queries returned made { identical(made, reply) }
      or (reply is :text(text) and was_reported(text))
  }

  claim if succeeds and result is none { protocol.parse_command returned :quit }
  claim query.calls.size <= 1
  claim every query returned made { succeeds and identical(result, some(made)) }
  claim every list_queries returned made { succeeds and identical(result, some(made)) }

  {
    match protocol.parse_command(line) {
      :query(name, batch) => query(caller.as_team(), name, batch)
      :load(name, baseline) => load(caller.as_admin(), name, baseline)
      :set_minimum(name, minimum) => set_minimum(caller.as_admin(), name, minimum)
      :rename(old_name, new_name) => rename(caller.as_admin(), old_name, new_name)
      :remove(name) => remove(caller.as_admin(), name)
      :list_baselines => list_baselines(caller.as_admin())
      :list_queries(team) => list_queries(caller.as_admin(), team, accounts)
      :quit => return none
    }
  } catch e {
    :text(match e {
      BadLine(reason) => wording.report_bad_line("{caller.name()}", reason)
      Refusal(reason) => wording.report_refusal("{caller.name()}", reason)
      NotSaved(unsaved) => wording.report_not_saved(caller.name(), unsaved.baseline)
    })
  }
}

spec fn was_reported(text: Text) -> Bool {
  (protocol.parse_command failed _ and wording.report_bad_line returned text)
    or (was_refused()
      and (wording.report_refusal returned text or wording.report_not_saved returned text))
}

spec fn was_refused() -> Bool {
  Caller.as_team failed _
    or Caller.as_admin failed _
    or query failed _
    or load failed _
    or set_minimum failed _
    or rename failed _
    or remove failed _
    or list_queries failed _
}

// The journal refused a command about this baseline.
type NotSaved { baseline: Name }

// Drops a change that there's no room to commit, and keeps its query's refusal for the reply.
type Unrecorded { outcome: Outcome }

fn query(team: Team, name: Name, batch: Histogram) -> Reply fails NotSaved {
  // The state is asked just what the team asked, at the time on the desk's clock.
  claim before State.query(_, asker, asked, sent, now, given_room) {
    (asker, asked, sent) == (team, name, batch)
      and last DeskClock.now returned now
      and last room.for_queries returned given_room
  }

  // The reply, the log and the team's history each get the outcome, and no more of the state.
  claim if succeeds {
    last State.query returned decided and match result {
      :once_saved(text, _) => text == wording.outcome_text(decided)
      :text(text) => text == wording.outcome_text(decided) and not decided.is_counted()
      :listing(_) | :queries(_, _) => false
    }
  }

  claim before wording.log_query(asker, asked, logged) {
    (asker, asked) == (team, name) and last State.query returned logged
  }

  claim before State.record(_, asker, recorded) {
    (asker, recorded.baseline) == (team, name)
      and last State.query returned decided
      and recorded.outcome == decided
  }

  claim if succeeds {
    wording.log_query.calls.size == 1 and (State.record called or State.can_record returned false)
  }

  claim never uses Log except [wording.log_query, saving.change]
  claim saving.read_without_waiting never called and saving.change.calls.size <= 1

  // A query that uses one up isn't replied to as made unless the journal took it.
  claim if Shared.commit failed _ and last State.query returned decided and decided.is_counted() {
    fails NotSaved(_)
  }

  room_left = room.for_queries()
  outcome = saving.change((state, edits) => {
    // What's committed has the answer counted against the allowance.
    claim if succeeds and result is :answered(_) {
      last DeskClock.now returned now
        and state.queries_left(team.name, name, now)
          == (old state).queries_left(team.name, name, now) - 1
    }

    // What's dropped is a refusal that uses up no query, so no answer goes uncounted or unlisted.
    claim if fails Unrecorded(dropped) {
      dropped.outcome is :refused(:no_such_baseline | :full_for_query | :over_allowance(_))
    }

    // It's what `query` and then `record` made of the state, and nothing else.
    claim before State.query(asked, _, _, _, _, _) { identical(asked, old state) }
    claim before State.record(given, _, _) {
      any State.query(after, _, _, _, _, _) returned _ { identical(given, after) }
    }

    claim if succeeds {
      any State.record(after, _, _) returned _ { identical(state, after) }
    }

    // What's saved is that record, with the allowance as the query left it if it was counted.
    claim if succeeds {
      added = edits[(old edits).size..]
      added.first() is some(:query(asker, saved))
        and asker == team.name
        and State.record(_, _, saved) called
        and if result.is_counted() {
          added is [_, :allowance(user, used, left)]
            and (user, used, left) == (team.name, name, state.allowance(team.name, name))
        } else {
          added.size == 1
        }
    }

    decided = state.query(team, name, batch, state.clock.now(), room_left)
    if not state.can_record(team.name, room_left) { fail Unrecorded { outcome: decided } }

    made = Query { at: Clock.now(), baseline: name, outcome: decided }
    state.record(team, made)
    edits.push(:query(team.name, made))
    if decided.is_counted() {
      edits.push(:allowance(team.name, name, state.allowance(team.name, name)))
    }

    decided
  }) catch e {
    // A refusal that uses up no query is given even if it couldn't be recorded.
    dropped = match e {
      Unrecorded(unrecorded) => unrecorded.outcome
      NotMade(refused) => refused.would_have_returned
    }

    if dropped.is_counted() { fail NotSaved { baseline: name } }
    dropped
  }

  wording.log_query(team, name, outcome)
  text = wording.outcome_text(outcome)
  if outcome.is_counted() { :once_saved(text, name) } else { :text(text) }
}

fn list_queries(admin: Admin, team: Name, accounts: Accounts) -> Reply {
  claim if succeeds { result is :queries(_, listed) and listed == team }

  if not accounts.has_team(team) { fail Refusal.no_such_team }
  :queries(admin, team)
}

fn load(admin: Admin, name: Name, baseline: Baseline) -> Reply {
  claim before State.load(_, _, loaded, given) { loaded == name and identical(given, baseline) }
  claim if succeeds { State.load returned _ and result is :once_saved("ok", _) }
  claim saving.change.calls.size <= 1
  claim if Shared.commit failed _ { fails NotSaved(_) }

  if not room.can_load() { fail Refusal.full }
  saving.change((state, edits) => {
    // What's committed is what `load` made of the state, and nothing else.
    claim before State.load(given, _, _, _) { identical(given, old state) }
    claim if succeeds {
      any State.load(after, _, _, _) returned _ { identical(state, after) }
    }

    claim if succeeds {
      identical(edits, old edits + [Edit.baseline(name, baseline)])
    }

    state.load(admin, name, baseline)
    edits.push(:baseline(name, baseline))
  }) catch NotMade(_) {
    fail NotSaved { baseline: name }
  }

  logging.info("baseline loaded", [("admin", "{admin.name}"), ("baseline", "{name}")])
  :once_saved("ok", name)
}

// The minimum isn't logged, since it may have been chosen to match a reference count.
fn set_minimum(admin: Admin, name: Name, minimum: Count) -> Reply {
  claim before State.set_minimum(_, _, changed, given) { changed == name and given == minimum }
  claim if succeeds {
    State.set_minimum returned _ and result is :once_saved("ok", _)
  }

  claim saving.change.calls.size <= 1
  claim if Shared.commit failed _ { fails NotSaved(_) }

  if not room.can_edit_row() { fail Refusal.full_for_minimum }
  saving.change((state, edits) => {
    // What's committed is what `set_minimum` made of the state, and nothing else.
    claim before State.set_minimum(given, _, _, _) { identical(given, old state) }
    claim if succeeds {
      any State.set_minimum(after, _, _, _) returned _ { identical(state, after) }
    }

    claim if succeeds { identical(edits, old edits + [Edit.minimum(name, minimum)]) }

    state.set_minimum(admin, name, minimum)
    edits.push(:minimum(name, minimum))
  }) catch NotMade(_) {
    fail NotSaved { baseline: name }
  }

  logging.info("minimum set", [("admin", "{admin.name}"), ("baseline", "{name}")])
  :once_saved("ok", name)
}

fn rename(admin: Admin, old_name: Name, new_name: Name) -> Reply {
  claim before State.rename(_, _, from, to, given_room) {
    (from, to) == (old_name, new_name) and last room.can_load returned given_room
  }

  claim if succeeds {
    result is :once_saved(text, _)
      and ((State.rename returned _ and text == "ok")
        or (State.rename failed _ and wording.report_refusal returned text))
  }

  claim saving.change.calls.size <= 1
  claim if Shared.commit failed _ { fails NotSaved(_) }

  has_room =
    room.can_load(saving.read_without_waiting(state => state.bytes_to_rename(old_name, new_name)))
  saving.change((state, edits) => {
    // What's committed is what `rename` made of the state, and nothing else.
    claim before State.rename(given, _, _, _, _) { identical(given, old state) }
    claim if succeeds {
      any State.rename(after, _, _, _, _) returned moved {
        identical(state, after)
          and identical(edits, old edits + [Edit.renaming(old_name, new_name, moved)])
      }
    }

    teams = state.rename(admin, old_name, new_name, has_room)
    edits.push(:renaming(old_name, new_name, teams))
  }) catch e {
    Refusal(reason) = e else fail NotSaved { baseline: old_name }

    // A name may be missing or taken only through an earlier change that a crash could still undo.
    return :once_saved(wording.report_refusal("{admin.name}", reason), old_name)
  }

  logging.info("baseline renamed", [
    ("admin", "{admin.name}"),
    ("baseline", "{old_name}"),
    ("new_name", "{new_name}"),
  ])
  :once_saved("ok", old_name)
}

fn remove(admin: Admin, name: Name) -> Reply {
  claim before State.remove(_, _, removed) { removed == name }
  claim if succeeds {
    result is :once_saved(text, _)
      and ((State.remove returned _ and text == "ok")
        or (State.remove failed _ and wording.report_refusal returned text))
  }

  claim saving.change.calls.size <= 1
  claim if Shared.commit failed _ { fails NotSaved(_) }

  saving.change((state, edits) => {
    // What's committed is what `remove` made of the state, and nothing else.
    claim before State.remove(given, _, _) { identical(given, old state) }
    claim if succeeds {
      any State.remove(after, _, _) returned _ { identical(state, after) }
    }

    claim if succeeds { identical(edits, old edits + [Edit.removal(name)]) }

    state.remove(admin, name)
    edits.push(:removal(name))
  }) catch e {
    Refusal(reason) = e else fail NotSaved { baseline: name }

    // It may be missing only through an earlier removal that a crash could still undo.
    return :once_saved(wording.report_refusal("{admin.name}", reason), name)
  }

  logging.info("baseline removed", [("admin", "{admin.name}"), ("baseline", "{name}")])
  :once_saved("ok", name)
}

fn list_baselines(admin: Admin) -> Reply { :listing(admin) }

pub fn send_goodbye(socket: net.Conn, reason: listener.EndReason) {
  match reason {
    :full => _ = Net.write(socket, "error busy: the desk has too many connections\n")
    :too_long => _ = Net.write(socket, "error too_long: that line is too long\n")
    :draining | :idle | :stopped(_) | :closed | :aborted => {}
  }
}
