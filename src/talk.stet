// Handles one connection: it reads each line, runs its command, and sends the reply.
import logging
import net
import shared_state
import tasks
import server/config
import server/listener
import ./access { Accounts, Admin, Caller, Team }
import ./baseline { Baseline }
import ./histogram { Count, Histogram, Name }
import ./protocol { BadLine }
import ./refusal { Refusal }
import ./state { Shared }

pub const options: listener.Options = listener.Options {
  idle_timeout: 10m,
  request_read_timeout: 30s,
  shutdown_timeout: 4s,
  files_per_connection: 0,
  memory_per_connection: 2 * protocol.max_line_size,
  limits: tasks.Limits { cpu: :per_slice(10s), memory: 16 << 20 },
}

pub fn handle_connection(edit connection: listener.Connection, accounts: Accounts) {
  caller = log_in(edit connection, accounts) else return
  loop {
    connection.mark_idle()  // A shutdown doesn't wait for a connection that is between requests.
    line = connection.read_line(protocol.max_line_size)
    reply = respond(caller, line) else return connection.send("ok\n")
    connection.send("{reply}\n")
  }
}

// A client gets one try, since one that doesn't log in may be speaking some other protocol.
fn log_in(edit connection: listener.Connection, accounts: Accounts) -> Caller? {
  connection.mark_idle()
  line = connection.read_line(protocol.max_login_size)
  caller = {
    login = protocol.parse_login(line)
    accounts.log_in(connection.socket, login.role, login.token)
  } catch e {
    reply = match e {
      BadLine(reason) => report_bad_line("(not logged in)", reason)
      Refusal(reason) => report_refusal("(not logged in)", reason)
    }

    connection.send("{reply}\n")
    return none
  }

  connection.send("ok {caller.name()}\n")
  caller
}

// Returns the reply to a line, or none if the caller has quit.
fn respond(caller: Caller, line: [u8]) -> Text? {
  {
    match protocol.parse_command(line) {
      :query(name, batch) => query(caller.as_team(), name, batch)
      :load(name, baseline) => load(caller.as_admin(), name, baseline)
      :set_minimum(name, minimum) => set_minimum(caller.as_admin(), name, minimum)
      :quit => return none
    }
  } catch e {
    match e {
      BadLine(reason) => report_bad_line("{caller.name()}", reason)
      Refusal(reason) => report_refusal("{caller.name()}", reason)
    }
  }
}

fn query(team: Team, name: Name, batch: Histogram) -> Text {
  outcome =
    shared_state.change(Shared, (state, _) => state.query(team, name, batch, Clock.monotonic()))
  match outcome {
    :answered(drift) => "ok {drift.band.name} {drift.moved.join(" ")}"
    :refused(reason) => fail reason
    :over_allowance(wait) =>
      "refused over_allowance: try again in {wait.micros().ceil_div(1_000_000)} s"
  }
}

fn load(admin: Admin, name: Name, baseline: Baseline) -> Text {
  if not config.has_memory_for_growth() { fail Refusal.full }
  shared_state.change(Shared, (state, _) => state.load(admin, name, baseline))
  logging.info("baseline loaded", [("admin", "{admin.name}"), ("baseline", "{name}")])
  "ok"
}

// The minimum isn't logged, since it may have been chosen to match a reference count.
fn set_minimum(admin: Admin, name: Name, minimum: Count) -> Text {
  shared_state.change(Shared, (state, _) => state.set_minimum(admin, name, minimum))
  logging.info("minimum set", [("admin", "{admin.name}"), ("baseline", "{name}")])
  "ok"
}

// Logs why a line wasn't understood, and returns the reply.
fn report_bad_line(caller: LogLine, reason: BadLine) -> Text {
  logging.info("bad line", [("caller", caller), ("reason", "{reason.name}")])
  "error {reason.name}: {reason.explanation}"
}

// Logs why a request was refused, and returns the reply.
fn report_refusal(caller: LogLine, reason: Refusal) -> Text {
  logging.warn("request refused", [("caller", caller), ("reason", "{reason.name}")])
  "refused {reason.name}: {reason.explanation}"
}

pub fn send_goodbye(socket: net.Conn, reason: listener.EndReason) {
  match reason {
    :full => _ = Net.write(socket, "error busy: the desk has too many connections\n")
    :too_long => _ = Net.write(socket, "error too_long: that line is too long\n")
    :draining | :idle | :stopped(_) | :closed | :aborted => {}
  }
}
