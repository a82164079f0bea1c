// No account can take another's connections, or flood its queries out of the log.
import exec
import net
import settings
import tasks
import ./desk {
  admin_token, ask, blue_token, expect_reply, log_in, memory, red_admin_token, spare_token,
  start_server, stop_server, team_token,
}

// Returns the connections that were let in, out of 200.
fn log_in_all(port: net.Port, role: Str, token: Str) -> List<net.Conn> {
  var clients = List<net.Conn>()
  for _ in 0..200 {
    client = net.connect("127.0.0.1", port)
    if not ask(client, "login {role} {token}").starts_with("ok") { break }
    clients.push(client)
  }

  clients
}

// With 64 MB, the desk has room for 128 connections. Each of its four accounts in turn takes all
// that it can, and each has a go at being first. The spare token is the team red's too.
fn check_crowded_desk(port: net.Port) {
  server = start_server(port, "crowded", [memory("64M")])
  accounts: List<(Str, Str)> = [
    ("team", team_token),
    ("admin", admin_token),
    ("team", blue_token),
    ("admin", red_admin_token),
  ]
  for first in 0..accounts.size {
    var held = List<net.Conn>()
    for (role, token) in accounts[first..] + accounts[..first] {
      clients = log_in_all(port, role, token)
      if clients.size != 32 {
        panic("an account got {clients.size} connections, and not 32")
      }

      held.append(clients)
      if token == team_token and not log_in_all(port, role, spare_token).is_empty() {
        panic("a second token got the team more connections")
      }
    }

    // However a connection ends, the account gets it back for the next round.
    for i, client in held {
      if i % 3 == 0 { expect_reply(client, "quit", "ok") }
      if i % 3 == 1 { expect_reply(client, "x".repeat(140_000), "error too_long") }
    }

    held.clear()
    _ = tasks.sleep(1s)
  }

  stop_server(server)
}

fn expect_closed(client: net.Conn) {
  if tasks.limit_waits(10s, () => client.next()) is not none { panic("the connection is open") }
}

// There are four accounts here too, so each may have 32 connections.
fn check_one_login_too_many(port: net.Port) {
  server = start_server(port, "logins", [memory("64M")])
  var held = List<net.Conn>()
  for _ in 0..32 { held.push(log_in(port, "team", team_token)) }

  extra = net.connect("127.0.0.1", port)
  refusal = "refused too_many_logins: you already have as many connections open as you may"
  if ask(extra, "login team {team_token}") != refusal { panic("the 33rd login wasn't refused") }
  expect_closed(extra)
  expect_reply(net.connect("127.0.0.1", port), "login team {blue_token}", "ok blue")

  expect_reply(held[0], "quit", "ok")
  expect_closed(held[0])
  expect_reply(net.connect("127.0.0.1", port), "login team {team_token}", "ok red")
  stop_server(server)
}

// The server keeps 1 MB of log lines for a reader that has fallen behind, and then drops them.
// Red's refusals would come to 2 MB, and the log isn't read until blue has had its answer.
fn check_flooded_log(port: net.Port) {
  server = start_server(port, "flooded", [], log: :pipe)
  expect_reply(log_in(port, "admin", admin_token), "load ages 1 a=1", "ok")
  var floods = List<net.Conn>()
  for _ in 0..10 { floods.push(log_in(port, "team", team_token)) }
  for flood in floods { flood.add("check x a=1\n".repeat(3_000).bytes) }
  _ = tasks.sleep(1s)
  expect_reply(log_in(port, "team", blue_token), "check ages a=1", "ok")
  floods.clear()

  var log = List<u8>()
  _ = tasks.within(10s, () => {
    while not log.contains("query answered") {
      more = Exec.stream(server, :error)?.next() catch _ { none }
      log.extend(more else panic("blue's query wasn't logged"))
    }
  })

  stop_server(server)
}

fn main() {
  port = settings.port("PORT") else panic("PORT isn't set")
  check_crowded_desk(port)
  check_one_login_too_many(port + 1)
  check_flooded_log(port + 2)
}
