// drift-desk --listen HOST:PORT
//
// Tells teams how far their batches have drifted from baselines that they never see. README.md
// lists the commands. TEAM_TOKENS and ADMIN_TOKENS each hold `name:token` pairs, with commas
// between.
import cli
import net
import tasks
import server/listener
import ./access { Accounts }
import ./state { Shared }
import ./talk

data Options is cli.Cli {
  listen: net.Address,  // where clients connect
}

// The exit code is 2 for a bad option or setting, and 1 for any other failure.
fn main() {
  Options { listen: address } = cli.read<Options>("drift-desk")
  accounts = Accounts.from_env()
  with Shared = state.new() {
    has_listened = listener.serve(
      address.host,
      address.port,
      talk.options,
      port => Console.line("listening on {address.line_with_port(port)}"),
      connection => talk.handle_connection(edit connection, accounts),
      talk.send_goodbye,
    )
    if not has_listened { tasks.quit(1) }
  }
}
