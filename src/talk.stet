// Handles one connection: it reads each line, runs its command, and sends the reply.
import logging
import net
import shared_state
import tasks
import server/config
import server/listener
import ./protocol { BadLine, Command }
import ./refusal { Refusal }
import ./state { Shared }

pub const options: listener.Options = listener.Options {
  idle_timeout: 10m,
  request_read_timeout: 30s,
  shutdown_timeout: 4s,
  files_per_connection: 0,
  memory_per_connection: 2 * protocol.max_line_size,
  limits: tasks.Limits { cpu: :per_slice(10s), memory: 16 << 20 },
}

pub fn handle_connection(edit connection: listener.Connection) {
  loop {
    connection.mark_idle()  // A shutdown doesn't wait for a connection that is between requests.
    line = connection.read_line(protocol.max_line_size)
    reply = run(protocol.parse_command(line)) catch e {
      match e {
        BadLine(reason) => "error {reason.name}: {reason.explanation}"
        Refusal(reason) => "refused {reason.name}: {reason.explanation}"
      }
    }

    connection.send("{reply}\n")
  }
}

fn run(command: Command) -> Text {
  match command {
    :load(name, baseline) => {
      if not config.has_memory_for_growth() { fail Refusal.full }
      shared_state.change(Shared, (state, _) => state.load(name, baseline))
      logging.info("baseline loaded", [("baseline", "{name}")])
      "ok"
    }
  }
}

pub fn send_goodbye(socket: net.Conn, reason: listener.EndReason) {
  match reason {
    :full => _ = Net.write(socket, "error busy: the desk has too many connections\n")
    :too_long => _ = Net.write(socket, "error too_long: that line is too long\n")
    :draining | :idle | :stopped(_) | :closed | :aborted => {}
  }
}
