// Runs the command on a line, and says what to reply.
import ./access { Accounts, Admin, Caller, Team }
import ./changes { NotSaved }
import ./clock { DeskClock }
import ./desk { Shared }
import ./histogram { Histogram, Name }
import ./history { Outcome, Query }
import ./protocol { BadLine }
import ./refusal { Refusal }
import ./replies { Reply }
import ./room
import ./saving { NotMade }
import ./state { State }
import ./wording

// Returns the reply to a line, or none if the caller has quit.
pub fn respond(caller: Caller, line: [u8], accounts: Accounts) -> Reply? {
  // Each command is run as it was parsed, and for this caller.
  claim before query(team, name, batch) {
    caller == :team(team)
      and last protocol.parse_command(line) returned :query(n, b)
      and (n, b) == (name, batch)
  }

  claim before changes.load(admin, name, baseline) {
    caller == :admin(admin)
      and last protocol.parse_command(line) returned :load(n, b)
      and n == name
      and identical(b, baseline)
  }

  claim before changes.set_minimum(admin, name, minimum) {
    caller == :admin(admin)
      and last protocol.parse_command(line) returned :set_minimum(n, m)
      and (n, m) == (name, minimum)
  }

  claim before changes.rename(admin, old_name, new_name) {
    caller == :admin(admin)
      and last protocol.parse_command(line) returned :rename(o, n)
      and (o, n) == (old_name, new_name)
  }

  claim before changes.remove(admin, name) {
    caller == :admin(admin) and last protocol.parse_command(line) returned :remove(n) and n == name
  }

  claim if succeeds and result is some(:listing(admin)) {
    caller == :admin(admin) and last protocol.parse_command(line) returned :list_baselines
  }

  claim before list_queries(admin, team, _) {
    caller == :admin(admin)
      and last protocol.parse_command(line) returned :list_queries(t)
      and t == team
  }

  // No command is skipped, unless the line is bad or the caller has the wrong role. A query is made
  // just once.
  claim if succeeds and result is some(reply) {
    any query returned made { identical(made, reply) }
      or any changes.load returned made { identical(made, reply) }
      or any changes.set_minimum returned made { identical(made, reply) }
      or any changes.rename returned made { identical(made, reply) }
      or any changes.remove returned made { identical(made, reply) }
      or any list_queries returned made { identical(made, reply) }
      or reply is :listing(_)
      or (reply is :text(text) and was_reported(text))
  }

  claim if succeeds and result is none { protocol.parse_command returned :quit }
  claim query.calls.size <= 1
  claim every query returned made { succeeds and identical(result, some(made)) }
  claim every list_queries returned made { succeeds and identical(result, some(made)) }

  {
    match protocol.parse_command(line) {
      :query(name, batch) => query(caller.as_team(), name, batch)
      :load(name, baseline) => changes.load(caller.as_admin(), name, baseline)
      :set_minimum(name, minimum) => changes.set_minimum(caller.as_admin(), name, minimum)
      :rename(old_name, new_name) => changes.rename(caller.as_admin(), old_name, new_name)
      :remove(name) => changes.remove(caller.as_admin(), name)
      :list_baselines => Reply.listing(caller.as_admin())
      :list_queries(team) => list_queries(caller.as_admin(), team, accounts)
      :quit => return none
    }
  } catch e {
    :text(match e {
      BadLine(reason) => wording.report_bad_line("{caller.name()}", reason)
      Refusal(reason) => wording.report_refusal("{caller.name()}", reason)
      NotSaved(unsaved) => wording.report_not_saved(caller.name(), unsaved.baseline)
    })
  }
}

spec fn was_reported(text: Text) -> Bool {
  (protocol.parse_command failed _ and wording.report_bad_line returned text)
    or (was_refused()
      and (wording.report_refusal returned text or wording.report_not_saved returned text))
}

spec fn was_refused() -> Bool {
  Caller.as_team failed _
    or Caller.as_admin failed _
    or query failed _
    or changes.load failed _
    or changes.set_minimum failed _
    or changes.rename failed _
    or changes.remove failed _
    or list_queries failed _
}

// Drops a change that there's no room to commit, and keeps its query's refusal for the reply.
type Unrecorded { outcome: Outcome }

fn query(team: Team, name: Name, batch: Histogram) -> Reply fails NotSaved {
  // The state is asked just what the team asked, at the time on the desk's clock.
  claim before State.query(_, asker, asked, sent, now, given_room) {
    (asker, asked, sent) == (team, name, batch)
      and last DeskClock.now returned now
      and last room.for_queries returned given_room
  }

  // The reply, the log and the team's history each get the outcome, and no more of the state.
  claim if succeeds {
    last State.query returned decided and match result {
      :once_saved(text, _) => text == wording.outcome_text(decided)
      :text(text) => text == wording.outcome_text(decided) and not decided.is_counted()
      :listing(_) | :queries(_, _) => false
    }
  }

  claim before wording.log_query(asker, asked, logged) {
    (asker, asked) == (team, name) and last State.query returned logged
  }

  claim before State.record(_, asker, recorded) {
    (asker, recorded.baseline) == (team, name)
      and last State.query returned decided
      and recorded.outcome == decided
  }

  claim if succeeds {
    wording.log_query.calls.size == 1 and (State.record called or State.can_record returned false)
  }

  claim never uses Log except [wording.log_query, saving.change]
  claim saving.read_without_waiting never called and saving.change.calls.size <= 1

  // A query that uses one up isn't replied to as made unless the journal took it.
  claim if succeeds and result is :once_saved(_, _) { saving.change returned _ }
  claim if Shared.commit failed _ and last State.query returned decided and decided.is_counted() {
    fails NotSaved(_)
  }

  room_left = room.for_queries()
  outcome = saving.change((state, edits) => {
    // What's committed has the answer counted against the allowance.
    claim if succeeds and result is :answered(_) {
      last DeskClock.now returned now
        and state.queries_left(team.name, name, now)
          == (old state).queries_left(team.name, name, now) - 1
    }

    // What's dropped is a refusal that uses up no query, so no answer goes uncounted or unlisted.
    claim if fails Unrecorded(dropped) {
      dropped.outcome is :refused(:no_such_baseline | :full_for_query | :over_allowance(_))
    }

    // It's what `query` and then `record` made of the state, and nothing else.
    claim before State.query(asked, _, _, _, _, _) { identical(asked, old state) }
    claim before State.record(given, _, _) {
      any State.query(after, _, _, _, _, _) returned _ { identical(given, after) }
    }

    claim if succeeds {
      any State.record(after, _, _) returned _ { identical(state, after) }
    }

    // What's saved is that record, with the allowance as the query left it if it was counted.
    claim if succeeds {
      added = edits[(old edits).size..]
      added.first() is some(:query(asker, saved))
        and asker == team.name
        and State.record(_, _, saved) called
        and if result.is_counted() {
          added is [_, :allowance(user, used, left)]
            and (user, used, left) == (team.name, name, state.allowance(team.name, name))
        } else {
          added.size == 1
        }
    }

    decided = state.query(team, name, batch, state.clock.now(), room_left)
    if not state.can_record(team.name, room_left) { fail Unrecorded { outcome: decided } }

    made = Query { at: Clock.now(), baseline: name, outcome: decided }
    state.record(team, made)
    edits.push(:query(team.name, made))
    if decided.is_counted() {
      edits.push(:allowance(team.name, name, state.allowance(team.name, name)))
    }

    decided
  }) catch e {
    // A refusal that uses up no query is given even if it couldn't be recorded.
    dropped = match e {
      Unrecorded(unrecorded) => unrecorded.outcome
      NotMade(refused) => refused.would_have_returned
    }

    if dropped.is_counted() { fail NotSaved { baseline: name } }
    dropped
  }

  wording.log_query(team, name, outcome)
  text = wording.outcome_text(outcome)
  if outcome.is_counted() { :once_saved(text, name) } else { :text(text) }
}

fn list_queries(admin: Admin, team: Name, accounts: Accounts) -> Reply {
  claim if succeeds { result is :queries(_, listed) and listed == team }

  if not accounts.has_team(team) { fail Refusal.no_such_team }
  :queries(admin, team)
}
