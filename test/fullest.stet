// A desk that's as full as it can be made still replies to every line that has arrived.
import net
import settings
import tasks
import ./desk {
  admin_token, expect_reply, largest_bins, log_in, long_name, memory, no_room, numbered_teams,
  numbered_token, read_reply, send_until_full, start_server, stop_server, three_long_bins, visit,
}

// With 40 MB there's room for 80 connections.
const client_count = 75

// Teams' first queries take nearly all of the memory, and recent queries then take the rest.
fn use_up_memory(port: net.Port, admin: net.Conn) {
  bins = three_long_bins()
  expect_reply(admin, "load {long_name(0)} 1 {bins}", "ok")
  _ = send_until_full(admin, 900, i => "load n{i} 1 a=5")
  repeated = List.filled(100, "check {long_name(0)} {bins}")
  first = List.filled_by(900, i => "check n{i} a=5")
  _ = tasks.map_index(100, max_tasks: 16, team => visit(port, team, repeated[..1]))
  _ = tasks.map_index(170, max_tasks: 16, team => visit(port, 100 + team, first))
  replies = tasks.map_index(100, max_tasks: 16, team => visit(port, team, repeated))
  if not replies.any(one => one.has(no_room)) { panic("the memory wasn't used up") }
}

// Each line is as long as a line may be, with words of one size.
fn check_longest_lines(port: net.Port) {
  var clients = List<net.Conn>()
  for team in 0..client_count { clients.push(log_in(port, "team", numbered_token(team))) }
  for (words, reply) in [
    (largest_bins([1, 1, 1]), "refused full:"),
    ("a=1 ".repeat(32_000), "error too_many_bins:"),
    ("a=1 ".repeat(31_000) + "a", "error bad_bin:"),
    ("a ".repeat(65_000), "error bad_bin:"),
    ("{long_name(0)}=1 ".repeat(1_900), "error too_many_bins:"),
    ("a".repeat(130_000), "error bad_name:"),
  ] {
    line = "check n899 {words}".pad_end(128 << 10)
    for client in clients { client.add("{line}\n".bytes) }
    for client in clients {
      got = read_reply(client)
      if not got.starts_with(reply) { panic("expected {reply}, but got {got}") }
    }
  }
}

fn main() {
  port = settings.port("PORT") else panic("PORT isn't set")
  server =
    start_server(port, "fullest", [memory("40M")], teams: numbered_teams(270), allowance: 200)
  admin = log_in(port, "admin", admin_token)
  use_up_memory(port, admin)
  check_longest_lines(port)
  expect_reply(admin, "rename n0 other", "refused full:")
  expect_reply(admin, "remove n0", "ok")
  stop_server(server)
}
