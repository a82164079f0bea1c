// A desk that's as full as it can be made still replies to every line that has arrived, and gets
// its room back when the queries come back.
import net
import settings
import system { Setting }
import tasks
import ./desk {
  admin_token, ask, ask_all, ask_until_full, expect_reply, fill_with_baselines, largest_bins,
  load_until_full, log_in, long_name, memory, no_room, numbered_teams, numbered_token, read_reply,
  send_until_full, start_server, stop_server, team_token, three_long_bins, visit,
}

// With 40 MB there's room for 80 connections.
const client_count = 75

// Teams' first queries take nearly all of the memory, and recent queries then take the rest.
fn use_up_memory(port: net.Port, admin: net.Conn) {
  bins = three_long_bins()
  expect_reply(admin, "load {long_name(0)} 1 {bins}", "ok")
  _ = send_until_full(admin, 900, i => "load n{i} 1 a=5")
  repeated = List.filled(100, "check {long_name(0)} {bins}")
  first = List.filled_by(900, i => "check n{i} a=5")
  _ = tasks.map_index(100, max_tasks: 16, team => visit(port, team, repeated[..1]))
  _ = tasks.map_index(170, max_tasks: 16, team => visit(port, 100 + team, first))
  replies = tasks.map_index(100, max_tasks: 16, team => visit(port, team, repeated))
  if not replies.any(one => one.has(no_room)) { panic("the memory wasn't used up") }
}

// Each line is as long as a line may be, with words of one size.
fn check_longest_lines(port: net.Port) {
  var clients = List<net.Conn>()
  for team in 0..client_count { clients.push(log_in(port, "team", numbered_token(team))) }
  for (words, reply) in [
    (largest_bins([1, 1, 1]), "refused full:"),
    ("a=1 ".repeat(32_000), "error too_many_bins:"),
    ("a=1 ".repeat(31_000) + "a", "error bad_bin:"),
    ("a ".repeat(65_000), "error bad_bin:"),
    ("{long_name(0)}=1 ".repeat(1_900), "error too_many_bins:"),
    ("a".repeat(130_000), "error bad_name:"),
  ] {
    line = "check n899 {words}".pad_end(128 << 10)
    for client in clients { client.add("{line}\n".bytes) }
    for client in clients {
      got = read_reply(client)
      if not got.starts_with(reply) { panic("expected {reply}, but got {got}") }
    }
  }
}

fn check_fullest_desk(port: net.Port) {
  server =
    start_server(port, "fullest", [memory("40M")], teams: numbered_teams(270), allowance: 200)
  admin = log_in(port, "admin", admin_token)
  use_up_memory(port, admin)
  check_longest_lines(port)
  expect_reply(admin, "rename n0 other", "refused full:")
  expect_reply(admin, "remove n0", "ok")
  stop_server(server)
}

// This asks about the first baseline that `load_until_full` loads.
fn longest_check() -> Text { "check {long_name(0)} {largest_bins()}".pad_end(128 << 10) }

// The teams have allowances for these baselines, and their recent queries take what memory is left.
// Meanwhile they send the longest line that there can be.
fn check_memory_used_up(teams: [net.Conn], admin: net.Conn) {
  lines = List.filled(10, "check {long_name(9_999)} {three_long_bins()}") + [longest_check()]
  var refused = 0
  for _ in 0..5 {
    for team in teams {
      for reply in ask_all(team, lines) {
        if reply == no_room {
          refused += 1
        } else if not reply.starts_with("ok stable") {
          panic("got {reply}")
        }
      }
    }
  }

  if refused == 0 { panic("the memory wasn't used up") }
  expect_reply(admin, "minimum small-0 2", "ok")
}

// Baselines take all the memory that `load` allows, and then 100 teams ask about 1,000 of them.
fn check_desk_short_of_memory(port: net.Port) {
  tokens = List.filled_by(101, numbered_token)
  accounts = numbered_teams(101)
  server = start_server(port, "short", [memory("64M")], teams: accounts)
  admin = log_in(port, "admin", admin_token)
  for i in 0..1_000 { expect_reply(admin, "load small-{i} 1 a=5 b=5", "ok") }
  expect_reply(admin, "load {long_name(9_999)} 1 {three_long_bins()}", "ok")
  _ = load_until_full(admin)

  var teams = List<net.Conn>()
  for token in tokens[..100] { teams.push(log_in(port, "team", token)) }
  for team in teams {
    expect_reply(team, "check small-0 a=5 b=5", "ok stable a b")
    expect_reply(team, "check {long_name(9_999)} {three_long_bins()}", "ok stable")
    expect_reply(team, longest_check(), "ok stable")
  }

  for team in teams {
    replies = ask_all(team, List.filled_by(999, i => "check small-{i + 1} a=5 b=5"))
    if replies.any(reply => reply != "ok stable a b" and reply != no_room) {
      panic("a query was neither answered nor refused as full")
    }
  }

  latecomer = log_in(port, "team", tokens[100])
  expect_reply(latecomer, "check small-0 a=5 b=5", no_room)
  expect_reply(latecomer, "quit", "ok")

  // It takes no new allowance to count this one.
  expect_reply(teams[0], "check small-0 a=5 b=5", "ok stable a b")
  check_memory_used_up(teams, admin)
  stop_server(server)

  // It starts again, and new connections can still send the longest line.
  restarted = start_server(port, "short", [memory("64M")], teams: accounts)
  teams = tokens[..100].map(token => log_in(port, "team", token))
  for team in teams {
    reply = ask(team, longest_check())
    if reply != no_room and not reply.starts_with("ok stable") { panic("got {reply}") }
  }

  stop_server(restarted)
}

// The less memory a desk has, the larger the part of it that one line takes.
fn check_small_desk(port: net.Port, limit: Setting) {
  server = start_server(port, "small-{limit}", [memory(limit)])
  _ = load_until_full(log_in(port, "admin", admin_token))
  expect_reply(log_in(port, "team", team_token), longest_check(), "ok stable")
  stop_server(server)
}

// The short period begins once the desk is full, so a slow disk can't keep it from filling.
fn check_queries_come_back(port: net.Port) {
  teams = numbered_teams(30)
  server = start_server(port, "back", [memory("32M")], teams: teams)
  _ = fill_with_baselines(log_in(port, "admin", admin_token))
  (team, _) = ask_until_full(port, 30)
  stop_server(server)

  restarted = start_server(port, "back", [memory("32M")], teams: teams, period: "4s")
  _ = tasks.sleep(7s)
  lines = List.filled_by(500, i => "check small-{i} a=5 b=5")
  replies = ask_all(log_in(port, "team", numbered_token(team + 1)), lines)
  if replies.any(reply => reply != "ok stable a b") { panic("the old queries still took room") }
  stop_server(restarted)
}

fn main() {
  port = settings.port("PORT") else panic("PORT isn't set")
  check_fullest_desk(port)
  check_desk_short_of_memory(port + 1)
  limits: List<Setting> = ["16M", "20M", "32M", "48M"]
  for limit in limits { check_small_desk(port + 2, limit) }
  check_queries_come_back(port)
}
