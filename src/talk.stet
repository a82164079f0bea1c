// Handles one connection: it logs the client in, and then reads each line, has its command run and
// has the reply sent.
import net
import tasks
import server/listener
import server/slots
import ./access { Accounts, Caller }
import ./changes
import ./commands
import ./login
import ./pacing
import ./protocol
import ./replies
import ./wording

pub const options: listener.Options = listener.Options {
  idle_timeout: 10m,
  request_read_timeout: 30s,
  shutdown_timeout: 4s,
  files_per_connection: 0,
  memory_per_connection: 2 * protocol.max_line_size,
  limits: tasks.Limits { cpu: :per_slice(10s), memory: 16 << 20 },
}

pub fn handle_connection(
  edit connection: listener.Connection,
  accounts: Accounts,
  logins: slots.Limit,
) {
  // A session is for whoever logged in.
  claim before run_session(_, who, _) { last login.log_in returned some(caller) and who == caller }
  claim never uses commands.respond except [run_session]

  caller = login.log_in(edit connection, accounts) else return
  session =
    slots.try_run(logins, caller.account(), () => run_session(edit connection, caller, accounts))
  if session is none { login.refuse_extra(edit connection, caller) }
}

fn run_session(edit connection: listener.Connection, caller: Caller, accounts: Accounts) {
  // Each line is run for this caller, and nothing is sent but its reply.
  claim before commands.respond(who, line, _) {
    who == caller and last listener.Connection.read_line returned read and line == read
  }

  claim before replies.send_reply(_, _, sent) {
    not listener.Connection.read_line called
      or (last commands.respond returned none and sent is :text(text) and text == "ok")
      or (last commands.respond returned some(reply) and identical(sent, reply))
  }

  claim never uses listener.Connection.send except [replies.send_reply]

  // No line is read until the one before it has been run and has had its reply.
  claim before listener.Connection.read_line(_, _) {
    commands.respond.calls.size == listener.Connection.read_line.calls.size
      and replies.send_reply.calls.size == commands.respond.calls.size + 1
  }

  // A line may have counts in it, and only functions that aren't given it can log.
  claim never uses Log except [
    commands.query,
    changes.load,
    changes.set_minimum,
    changes.rename,
    changes.remove,
    wording.report_bad_line,
    wording.report_refusal,
    wording.report_not_saved,
    pacing.wait_for_turn,
    listener.Connection.send,
  ]

  replies.send_reply(edit connection, caller, :text("ok {caller.name()}"))
  loop {
    connection.mark_idle()  // A shutdown doesn't wait for a connection that is between requests.

    // The line and its bins are freed before the wait for the disk, which many connections may be
    // in.
    reply = {
      line = connection.read_line(protocol.max_line_size)
      if caller is :team(team) { pacing.wait_for_turn(edit connection, team) }
      commands.respond(caller, line, accounts)
    }

    replies.send_reply(edit connection, caller, reply else break)
  }

  replies.send_reply(edit connection, caller, :text("ok"))
}

pub fn send_goodbye(socket: net.Conn, reason: listener.EndReason) {
  match reason {
    :full => _ = Net.write(socket, "error busy: the desk has too many connections\n")
    :too_long => _ = Net.write(socket, "error too_long: that line is too long\n")
    :draining | :idle | :stopped(_) | :closed | :aborted => {}
  }
}
