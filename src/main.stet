// drift-desk --listen HOST:PORT [--data FOLDER] [--allowance N] [--period DURATION]
//
// Tells teams how far their batches have drifted from baselines that they never see. README.md
// lists the commands. TEAM_TOKENS and ADMIN_TOKENS each hold `name:token` pairs, with commas
// between.
import cli
import net
import tasks
import server/listener
import server/wal
import ./access { Accounts }
import ./allowance { Limit, Period, QueryCount }
import ./baseline { Baseline }
import ./changes
import ./commands
import ./desk { Desk, Shared }
import ./folder as data_folder
import ./journal
import ./list_replies
import ./login
import ./privacy
import ./probing
import ./saving
import ./state { State }
import ./talk
import ./upkeep

// There's one way from a team to a reference, and the claims along it cover every query.
claim never uses Baseline.revealed except [
  Baseline.assess,
  Baseline.bin_count,
  journal.encode,
  journal.decode,
]

claim never uses Baseline.bin_count except [Desk.commit, Desk.page_after]
claim never uses Shared.page_after except [list_replies.send_listing]
claim never uses Baseline.assess except [State.query]
claim never uses State.query except [commands.query]

claim never uses Shared except [
  commands.query,
  changes.load,
  changes.set_minimum,
  changes.rename,
  changes.remove,
  list_replies.send_listing,
  list_replies.send_queries,
  saving.rewrite_and_close,
  saving.while_serving,
  upkeep.run,
]

// A baseline is changed only by the command that asks for that.
claim never uses State.load except [changes.load]
claim never uses State.set_minimum except [changes.set_minimum]
claim never uses State.rename except [changes.rename]
claim never uses State.move_baseline except [State.rename, State.restore]
claim never uses State.remove except [changes.remove]

// Queries are forgotten only when they've come back, and the journal is replayed only at startup.
claim never uses State.forget except [upkeep.forget_some, State.restore]
claim never uses State.restore except [saving.open]
claim never uses State.resume except [saving.open]

// The counts leave the seal as bytes only on their way to the journal.
claim never uses journal.encode except [saving.change, saving.note_time, Desk.dump]

data Options is cli.Cli {
  listen: net.Address,  // where clients connect
  data: cli.File?,  // the folder where the desk keeps its state, which is `data` by default
  allowance: QueryCount = 5,  // how many queries a team may make about a baseline in any period
  period: Period = 24h,  // how long a query counts against the allowance
}

// The exit code is 2 for a bad option or setting, and 1 for any other failure.
fn main() {
  // There's one state for the whole run, and its limit is the one in the options.
  claim saving.open.calls.size <= 1
  claim before State.new(limit) {
    any cli.read<Options>(_, _, _, _, _) returned options {
      limit == Limit { n: options.allowance, per: options.period }
    }
  }

  Options { listen: address, data, allowance, period } = cli.read<Options>("drift-desk")
  accounts = Accounts.from_env()
  logins = login.login_limit(talk.options.effective_max_connections(), accounts.count())
  folder: Path = if data is some(given) { given.path() } else { "data" }
  _lock = data_folder.lock(folder)
  (writer, desk) = saving.open(folder, Limit { n: allowance, per: period })
  with wal.Wal = take writer, Shared = take desk {
    has_listened = saving.while_serving(
      folder,
      () => listener.serve(
        address.host,
        address.port,
        talk.options,
        port => Console.line("listening on {address.line_with_port(port)}"),
        connection => talk.handle_connection(edit connection, accounts, logins),
        talk.send_goodbye,
        background: upkeep.run,
      ),
    )
    if not has_listened { tasks.quit(1) }
  }
}
