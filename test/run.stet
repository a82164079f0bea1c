// Tries the built server for what a simulation can't show: real sockets, the largest lines, a full
// desk and many clients. Tests of behavior and races are in src/main.tests.
import exec
import file_details
import io
import net
import settings
import system { Setting }
import tasks
import ./desk {
  admin_token, ask, ask_all, blue_token, expect_reply, largest_bins, launch, list_baselines,
  load_until_full, log_in, long_name, memory, no_room, numbered_teams, numbered_token, read_reply,
  red_admin_token, send_until_full, spare_token, start_server, stop_server, team_token,
  three_long_bins, usual_teams,
}

// 100 connections of one team each send the largest batch, and they share an allowance of 60.
fn check_largest_batches(port: net.Port, admin: net.Conn) {
  reference = largest_bins()
  for i in 0..300 {
    expect_reply(admin, "load {long_name(i)} 1 {reference}", "ok")
  }

  var clients = List<net.Conn>()
  for _ in 0..100 { clients.push(log_in(port, "team", team_token)) }
  line = "check {long_name(0)} {largest_bins([1_000, 1, 1_000_000])}\n"
  for client in clients { client.add(line.bytes) }

  replies = clients.map(client => read_reply(client))
  answer = "ok stable {long_name(998)} {long_name(997)} {long_name(999)}"
  if replies.count(reply => reply == answer) != 60 { panic("wrong number of answers") }
  if replies.count(reply => reply.starts_with("refused over_allowance")) != 40 {
    panic("wrong number of refusals")
  }
}

// The desk holds 10,000 baselines, and one of those can still be replaced. Removing one frees its
// place.
fn check_full_desk(admin: net.Conn) {
  for i in 300..10_000 { expect_reply(admin, "load {long_name(i)} 1 a=1", "ok") }
  expect_reply(admin, "load one-more 1 a=1", "refused full")
  expect_reply(admin, "load {long_name(0)} 1 a=1", "ok")
  expect_reply(admin, "remove {long_name(1)}", "ok")
  expect_reply(admin, "load one-more 1 a=1", "ok")
  expect_reply(admin, "load two-more 1 a=1", "refused full")
}

fn check_rename_needs_no_place(port: net.Port) {
  server = start_server(port, "renamed", [])
  admin = log_in(port, "admin", admin_token)
  for lines in List.filled_by(10_000, i => "load n{i} 1 a=5 b=5").chunks(100) {
    _ = ask_all(admin, lines)
  }

  expect_reply(admin, "rename n0 first", "ok")
  expect_reply(admin, "load n0 1 a=5 b=5", "refused full:")
  listed = list_baselines(admin)
  if listed.size != 10_000 or listed[0] != "first 1 2" { panic("the new name wasn't listed") }
  stop_server(server)
}

// Returns the connections that were let in, out of 200.
fn log_in_all(port: net.Port, role: Str, token: Str) -> List<net.Conn> {
  var clients = List<net.Conn>()
  for _ in 0..200 {
    client = net.connect("127.0.0.1", port)
    if not ask(client, "login {role} {token}").starts_with("ok") { break }
    clients.push(client)
  }

  clients
}

// With 64 MB, the desk has room for 128 connections. Each of its four accounts in turn takes all
// that it can, and each has a go at being first. The spare token is the team red's too.
fn check_crowded_desk(port: net.Port) {
  server = start_server(port, "crowded", [memory("64M")])
  accounts: List<(Str, Str)> = [
    ("team", team_token),
    ("admin", admin_token),
    ("team", blue_token),
    ("admin", red_admin_token),
  ]
  for first in 0..accounts.size {
    var held = List<net.Conn>()
    for (role, token) in accounts[first..] + accounts[..first] {
      clients = log_in_all(port, role, token)
      if clients.size != 32 {
        panic("an account got {clients.size} connections, and not 32")
      }

      held.append(clients)
      if token == team_token and not log_in_all(port, role, spare_token).is_empty() {
        panic("a second token got the team more connections")
      }
    }

    // However a connection ends, the account gets it back for the next round.
    for i, client in held {
      if i % 3 == 0 { expect_reply(client, "quit", "ok") }
      if i % 3 == 1 { expect_reply(client, "x".repeat(140_000), "error too_long") }
    }

    held.clear()
    _ = tasks.sleep(1s)
  }

  stop_server(server)
}

// This asks about the first baseline that `load_until_full` loads.
fn longest_check() -> Text { "check {long_name(0)} {largest_bins()}".pad_end(128 << 10) }

// Baselines take all the memory that `load` allows, and then 100 teams ask about 1,000 of them.
fn check_desk_short_of_memory(port: net.Port) {
  tokens = List.filled_by(101, numbered_token)
  accounts = numbered_teams(101)
  server = start_server(port, "short", [memory("64M")], teams: accounts)
  admin = log_in(port, "admin", admin_token)
  for i in 0..1_000 { expect_reply(admin, "load small-{i} 1 a=5 b=5", "ok") }
  expect_reply(admin, "load {long_name(9_999)} 1 {three_long_bins()}", "ok")
  _ = load_until_full(admin)

  var teams = List<net.Conn>()
  for token in tokens[..100] { teams.push(log_in(port, "team", token)) }
  for team in teams {
    expect_reply(team, "check small-0 a=5 b=5", "ok stable a b")
    expect_reply(team, "check {long_name(9_999)} {three_long_bins()}", "ok stable")
    expect_reply(team, longest_check(), "ok stable")
  }

  for team in teams {
    replies = ask_all(team, List.filled_by(999, i => "check small-{i + 1} a=5 b=5"))
    if replies.any(reply => reply != "ok stable a b" and reply != no_room) {
      panic("a query was neither answered nor refused as full")
    }
  }

  latecomer = log_in(port, "team", tokens[100])
  expect_reply(latecomer, "check small-0 a=5 b=5", no_room)
  expect_reply(latecomer, "quit", "ok")

  // It takes no new allowance to count this one.
  expect_reply(teams[0], "check small-0 a=5 b=5", "ok stable a b")
  check_memory_used_up(teams, admin)
  stop_server(server)

  // It starts again, and new connections can still send the longest line.
  restarted = start_server(port, "short", [memory("64M")], teams: accounts)
  teams = tokens[..100].map(token => log_in(port, "team", token))
  for team in teams {
    reply = ask(team, longest_check())
    if reply != no_room and not reply.starts_with("ok stable") { panic("got {reply}") }
  }

  stop_server(restarted)
}

// The teams have allowances for these baselines, and their recent queries take what memory is left.
// Meanwhile they send the longest line that there can be.
fn check_memory_used_up(teams: [net.Conn], admin: net.Conn) {
  lines = List.filled(10, "check {long_name(9_999)} {three_long_bins()}") + [longest_check()]
  var refused = 0
  for _ in 0..5 {
    for team in teams {
      for reply in ask_all(team, lines) {
        if reply == no_room {
          refused += 1
        } else if not reply.starts_with("ok stable") {
          panic("got {reply}")
        }
      }
    }
  }

  if refused == 0 { panic("the memory wasn't used up") }
  expect_reply(admin, "minimum small-0 2", "ok")
}

// Each team asks once about each small baseline. Returns the first that's refused, and its line.
fn ask_until_full(port: net.Port, team_count: Size) -> (Int, Text) {
  lines = List.filled_by(1_000, i => "check small-{i} a=5 b=5")
  for team in 0..team_count {
    for at, reply in ask_all(log_in(port, "team", numbered_token(team)), lines) {
      if reply == no_room { return (team, lines[at]) }
      if reply != "ok stable a b" { panic("got {reply}") }
    }
  }

  panic("the queries never filled the memory")
}

// Loads 1,000 small baselines and then as many large ones as fit, and returns how many that is.
fn fill_with_baselines(admin: net.Conn) -> Int {
  for i in 0..1_000 { expect_reply(admin, "load small-{i} 1 a=5 b=5", "ok") }
  load_until_full(admin)
}

fn check_full_desk_restarts(port: net.Port) {
  server = start_server(port, "full", [memory("64M")], teams: numbered_teams(30))
  large_count = fill_with_baselines(log_in(port, "admin", admin_token))
  (team, refused_query) = ask_until_full(port, 30)
  stop_server(server)

  restarted = start_server(port, "full", [memory("64M")], teams: numbered_teams(30))
  admin = log_in(port, "admin", admin_token)
  loaded = List.filled_by(1_000, i => "small-{i} 1 2")
    + List.filled_by(large_count, i => "{long_name(i)} 1 1000")
  if list_baselines(admin) != loaded.sorted() { panic("the baselines weren't listed as loaded") }

  for i in 0..large_count { expect_reply(admin, "remove {long_name(i)}", "ok") }
  expect_reply(log_in(port, "team", numbered_token(team)), refused_query, "ok stable a b")
  bins = largest_bins()
  expect_reply(admin, "load {long_name(large_count)} 1 {bins}", "ok")
  stop_server(restarted)
}

// Each rename gives 60 teams' used queries another name, until they take what room is left.
fn check_renames_fill_desk(port: net.Port) {
  teams = numbered_teams(60)
  server = start_server(port, "renames", [memory("32M")], teams: teams)
  admin = log_in(port, "admin", admin_token)
  large_count = load_until_full(admin)
  for i in 1..=20 { expect_reply(admin, "remove {long_name(i)}", "ok") }
  for team in 0..60 {
    _ = ask_all(
      log_in(port, "team", numbered_token(team)),
      List.filled(60, "check {long_name(0)} a=1"),
    )
  }

  var name = long_name(0)
  for i in large_count..large_count + 1_000 {
    reply = ask(admin, "rename {name} {long_name(i)}")
    if reply.starts_with("refused full:") { break }
    if reply != "ok" { panic("expected ok, but got {reply}") }
    name = long_name(i)
  }

  if name == long_name(0) { panic("there was no room for even one rename") }
  if send_until_full(admin, 5, i => "load more-{i} 1 {largest_bins([1, 1, 1])}") == 5 {
    panic("a rename was refused though there was room")
  }

  stop_server(server)

  restarted = start_server(port, "renames", [memory("32M")], teams: teams)
  for team in 0..60 {
    client = log_in(port, "team", numbered_token(team))
    expect_reply(client, "check {name} a=1", "refused over_allowance")
  }

  stop_server(restarted)
}

// The short period begins once the desk is full, so a slow disk can't keep it from filling.
fn check_queries_come_back(port: net.Port) {
  teams = numbered_teams(30)
  server = start_server(port, "back", [memory("32M")], teams: teams)
  _ = fill_with_baselines(log_in(port, "admin", admin_token))
  (team, _) = ask_until_full(port, 30)
  stop_server(server)

  restarted = start_server(port, "back", [memory("32M")], teams: teams, period: "4s")
  _ = tasks.sleep(7s)
  lines = List.filled_by(500, i => "check small-{i} a=5 b=5")
  replies = ask_all(log_in(port, "team", numbered_token(team + 1)), lines)
  if replies.any(reply => reply != "ok stable a b") { panic("the old queries still took room") }
  stop_server(restarted)
}

// The list is several times what one connection may hold on this desk.
fn check_longest_list(port: net.Port) {
  server = start_server(port, "list", [memory("16M")])
  admin = log_in(port, "admin", admin_token)
  names = List.filled_by(9_900, i => long_name(10_000 + i))
  _ = names.chunks(100).map(some_names => {
    ask_all(admin, some_names.map(name => "load {name} 1000000000000 a=1"))
  })

  size = names.size + load_until_full(admin)
  if list_baselines(admin).size != size { panic("some baselines weren't listed") }

  for i in 0..3 { expect_reply(admin, "remove {long_name(i)}", "ok") }
  expect_reply(admin, "load again 1 a=1", "ok")
  stop_server(server)
}

// The less memory a desk has, the larger the part of it that one line takes.
fn check_small_desk(port: net.Port, limit: Setting) {
  server = start_server(port, "small-{limit}", [memory(limit)])
  _ = load_until_full(log_in(port, "admin", admin_token))
  expect_reply(log_in(port, "team", team_token), longest_check(), "ok stable")
  stop_server(server)
}

// The server keeps 1 MB of log lines for a reader that has fallen behind, and then drops them.
// Red's refusals would come to 2 MB, and the log isn't read until blue has had its answer.
fn check_flooded_log(port: net.Port) {
  server = start_server(port, "flooded", [], log: :pipe)
  expect_reply(log_in(port, "admin", admin_token), "load ages 1 a=1", "ok")
  var floods = List<net.Conn>()
  for _ in 0..10 { floods.push(log_in(port, "team", team_token)) }
  for flood in floods { flood.add("check x a=1\n".repeat(3_000).bytes) }
  _ = tasks.sleep(1s)
  expect_reply(log_in(port, "team", blue_token), "check ages a=1", "ok")
  floods.clear()

  var log = List<u8>()
  _ = tasks.within(10s, () => {
    while not log.contains("query answered") {
      more = Exec.stream(server, :error)?.next() catch _ { none }
      log.extend(more else panic("blue's query wasn't logged"))
    }
  })

  stop_server(server)
}

fn check_folder(port: net.Port) {
  server = start_server(port, "own/desk", [])
  admin = log_in(port, "admin", admin_token)
  expect_reply(admin, "load ages 10 young=4000 old=2000", "ok")
  if file_details.metadata("own/desk", follow: false) is not some(found) or found.mode != 0o700 {
    panic("others can read the folder")
  }

  expect_no_start(port + 1, "own/desk", "error: the data folder is in use by another desk\n")
  expect_reply(log_in(port, "team", team_token), "check ages young=40 old=20", "ok stable")
  stop_server(server)

  for file in io.list("own/desk") {
    io.save("own/desk/{file.name}", Random.bytes(file.stat.size))
  }

  expect_no_start(port, "own/desk", "error: the data folder is damaged\n")
}

fn expect_no_start(port: net.Port, folder: Str, message: Str) {
  server = launch(port, folder, [], :pipe, usual_teams, "24h", 60)
  if Exec.stream(server, :output)?.next() is not none { panic("the server listened") }
  said = Exec.stream(server, :error)?.next() else panic("the server didn't say why it stopped")

  // A development build follows the message with a call stack.
  if not said.starts_with(message) { panic("expected {message}, but got {said.utf8_lossy()}") }
  if Exec.wait(server) is not :exited(1) { panic("the server didn't exit with 1") }
}

fn main() {
  port = settings.port("PORT") else panic("PORT isn't set")
  server = start_server(port, "largest", [])
  admin = log_in(port, "admin", admin_token)
  check_largest_batches(port, admin)
  expect_reply(admin, "load x 1{" a=1".repeat(32_000)}", "error too_many_bins")
  check_full_desk(admin)
  stop_server(server)

  check_folder(port)
  check_rename_needs_no_place(port)
  check_crowded_desk(port + 1)
  check_flooded_log(port + 2)
  check_desk_short_of_memory(port + 3)
  check_full_desk_restarts(port)
  check_renames_fill_desk(port)
  check_queries_come_back(port)
  check_longest_list(port)
  limits: List<Setting> = ["16M", "20M", "32M", "48M"]
  for limit in limits { check_small_desk(port + 4, limit) }
}
