// What the scripts share: starting the built server, talking to it, and filling it. The scripts
// try what a simulation can't show, such as real sockets and memory. Tests of behavior and races
// are in src/main.tests.
import exec
import net
import system { Setting }
import tasks

// ## Accounts

pub const team_token: Literal = "red-secret-test-token"
pub const admin_token: Literal = "ada-secret-test-token"
pub const spare_token: Literal = "spare-secret-test-token"
pub const blue_token: Literal = "blue-secret-test-token"

// This administrator has the same name as a team.
pub const red_admin_token: Literal = "red-admin-secret-test-token"

pub const usual_teams = "red:{team_token},red:{spare_token},blue:{blue_token}"

pub fn numbered_token(number: Int) -> Text { "team-{number}-secret-test-token" }

pub fn numbered_teams(count: Size) -> Text {
  List.filled_by(count, i => "team-{i}:{numbered_token(i)}").join(",")
}

// ## Starting and stopping the server

pub fn memory(limit: Setting) -> exec.EnvVar { exec.EnvVar { name: "STET_MEMORY", value: limit } }

// Each desk has a folder of its own, inside the empty one that this script starts in.
pub fn start_server(
  port: net.Port,
  folder: Str,
  more_settings: [exec.EnvVar],
  log: exec.Stdio = :discard,
  teams: Str = usual_teams,
  period: Str = "24h",
  allowance: Int = 60,
) -> exec.Child {
  server = launch(port, folder, more_settings, log, teams, period, allowance)
  if Exec.stream(server, :output)?.next() is none { panic("the server didn't start") }
  server
}

pub fn launch(
  port: net.Port,
  folder: Str,
  more_settings: [exec.EnvVar],
  log: exec.Stdio,
  teams: Str,
  period: Str,
  allowance: Int,
) -> exec.Child {
  program = Env.get("PROGRAM") else panic("PROGRAM isn't set")
  command = exec.any_program(program, [
    "--listen",
    "127.0.0.1:{port}",
    "--data",
    folder,
    "--allowance",
    "{allowance}",
    "--period",
    period,
  ])
  tokens: List<exec.EnvVar> = [
    exec.any_env("TEAM_TOKENS", teams),
    exec.EnvVar { name: "ADMIN_TOKENS", value: "ada:{admin_token},red:{red_admin_token}" },
  ]
  start = exec.Start { output: :pipe, error: log, settings: tokens + more_settings }

  :started(server) = exec.start(command, start) else panic("the server didn't start")
  server
}

pub fn stop_server(server: exec.Child) {
  if exec.stop(server, :term, 10s) is not :exited(0) { panic("the server didn't stop cleanly") }
}

pub fn kill_server(server: exec.Child) { _ = exec.stop(server, :kill, 10s) }

// ## Talking to it

pub fn read_reply(client: net.Conn) -> Text {
  var reply = List<u8>()
  while not reply.ends_with("\n") {
    more = tasks.limit_waits(40s, () => client.next())
    reply.extend(more else panic("the server hung up"))
  }

  reply.utf8_lossy().trim_end()
}

pub fn ask(client: net.Conn, line: Str) -> Text {
  client.add("{line}\n".bytes)
  read_reply(client)
}

// Sends the lines together, and returns their replies.
pub fn ask_all(client: net.Conn, lines: [Text]) -> List<Text> {
  client.add("{lines.join("\n")}\n".bytes)
  var replies = read_reply(client)
  while replies.lines().size < lines.size { replies.add("\n{read_reply(client)}") }
  replies.lines().map(reply => Text(reply))
}

pub fn expect_reply(client: net.Conn, line: Str, start: Str) {
  reply = ask(client, line)
  if not reply.starts_with(start) { panic("expected {start}, but got {reply}") }
}

pub fn log_in(port: net.Port, role: Str, token: Str) -> net.Conn {
  client = net.connect("127.0.0.1", port)
  expect_reply(client, "login {role} {token}", "ok")
  client
}

// Sends a numbered team's lines on a connection of their own, and returns their replies.
pub fn visit(port: net.Port, team: Int, lines: [Text]) -> List<Text> {
  client = log_in(port, "team", numbered_token(team))
  replies = ask_all(client, lines)
  expect_reply(client, "quit", "ok")
  replies
}

pub fn list_baselines(admin: net.Conn) -> List<Text> {
  var reply = ask(admin, "baselines")
  size = reply.lines()[0].strip_prefix("ok ")?.to_int() else panic("got {reply}")
  while reply.lines().size <= size { reply.add("\n{read_reply(admin)}") }
  reply.lines()[1..].map(line => Text(line))
}

// ## Names and bins

// Returns a name of the greatest length.
pub fn long_name(number: Int) -> Text { number.zero_pad(64) }

pub fn even_bins(count: Size) -> Text { List.filled_by(count, i => "b{i}=500").join(" ") }

fn long_named_bins(counts: [Int]) -> Text {
  List.filled_by(counts.size, i => "{long_name(i)}={counts[i]}").join(" ")
}

// An answer about these takes the most room to record.
pub fn three_long_bins() -> Text { long_named_bins([5, 5, 5]) }

// These take as much memory as the largest bins, in a shorter line.
pub fn large_bins() -> Text { long_named_bins(List.filled(1_000, 1_000)) }

// Returns 1,000 bins that each have the largest count, apart from any last ones that are given.
pub fn largest_bins(last_counts: [Int] = []) -> Text {
  long_named_bins(List.filled(1_000 - last_counts.size, 1_000_000_000_000) + last_counts)
}

// ## Filling its memory

pub const no_room = "refused full: the desk has no room to count this query"

// Sends a line for each number in turn until one is refused as full, and returns how many got ok.
pub fn send_until_full(admin: net.Conn, most: Size, line: fn(Int) -> Text) -> Size {
  for i in 0..most {
    reply = ask(admin, line(i))
    if reply.starts_with("refused full:") { return i }
    if reply != "ok" { panic("expected ok, but got {reply}") }
  }

  most
}

// Loads the largest baselines, named `long_name(0)` and so on, and returns how many got in.
pub fn load_until_full(admin: net.Conn) -> Size {
  bins = largest_bins()
  loaded = send_until_full(admin, 9_000, i => "load {long_name(i)} 1 {bins}")
  if loaded == 9_000 { panic("the memory never filled") }
  loaded
}

// Loads 1,000 small baselines and then as many large ones as fit, and returns how many that is.
pub fn fill_with_baselines(admin: net.Conn) -> Int {
  for i in 0..1_000 { expect_reply(admin, "load small-{i} 1 a=5 b=5", "ok") }
  load_until_full(admin)
}

// Each team asks once about each small baseline. Returns the first that's refused, and its line.
pub fn ask_until_full(port: net.Port, team_count: Size) -> (Int, Text) {
  lines = List.filled_by(1_000, i => "check small-{i} a=5 b=5")
  for team in 0..team_count {
    for at, reply in ask_all(log_in(port, "team", numbered_token(team)), lines) {
      if reply == no_room { return (team, lines[at]) }
      if reply != "ok stable a b" { panic("got {reply}") }
    }
  }

  panic("the queries never filled the memory")
}
