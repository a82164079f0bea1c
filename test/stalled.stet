// Clients that don't read their lists, on a desk that's full.
import net
import settings
import sockets { Sockets }
import tasks
import ./desk {
  admin_token, ask, blue_token, expect_reply, list_baselines, log_in, long_name, memory,
  send_until_full, start_server, stop_server, team_token,
}

const small_count = 9_500

fn large_bins() -> Text { List.filled_by(1_000, i => "{long_name(i)}=1000").join(" ") }

// Returns how many large baselines fit after the small ones.
fn fill(admin: net.Conn) -> Size {
  _ = send_until_full(admin, small_count, i => "load {long_name(i)} 1 a=5 b=5")
  bins = large_bins()
  send_until_full(admin, 500, i => "load large-{i} 10 {bins}")
}

// Logs in an administrator who has a small receive buffer, and sends the lines.
fn stall(port: net.Port, lines: Str) -> net.Conn {
  :ok(client) = Sockets.open(:ipv4) else panic("there's no socket")
  _ = Sockets.set_option(client, :receive_buffer, :number(4_096))
  if Sockets.connect(client, "127.0.0.1", port) is not :connected { panic("it couldn't connect") }
  expect_reply(client, "login admin {admin_token}", "ok")
  client.add(lines.bytes)
  client
}

fn check_removed_room_is_free(port: net.Port) {
  server = start_server(port, "removed", [memory("64M")])
  admin = log_in(port, "admin", admin_token)
  large_count = fill(admin)
  _stalled = stall(port, "baselines\n")
  _ = tasks.sleep(200ms)
  for i in 0..large_count { expect_reply(admin, "remove large-{i}", "ok") }
  _ = tasks.sleep(5s)
  expect_reply(admin, "load new 1 a=5 b=5", "ok")
  stop_server(server)
}

fn expect_ok_or_full(client: net.Conn, line: Str) {
  reply = ask(client, line)
  if not reply.starts_with("ok") and not reply.starts_with("refused full:") { panic("got {reply}") }
}

fn check_teams_are_served(port: net.Port) {
  server = start_server(port, "teams", [memory("64M")])
  admin = log_in(port, "admin", admin_token)
  large_count = fill(admin)
  red = log_in(port, "team", team_token)
  var stalled = List<net.Conn>()
  for i in 0..14 {
    stalled.push(stall(port, "baselines\n".repeat(10)))
    _ = tasks.sleep(500ms)
    expect_ok_or_full(admin, "minimum {long_name(i)} 2")
    expect_ok_or_full(red, "check large-{i} {large_bins()}")
  }

  _ = tasks.sleep(5s)
  answer = "ok stable {long_name(0)} {long_name(1)} {long_name(2)}"
  expect_reply(log_in(port, "team", blue_token), "check large-20 {large_bins()}", answer)
  if list_baselines(admin).size != small_count + large_count { panic("some weren't listed") }
  stop_server(server)
}

fn main() {
  port = settings.port("PORT") else panic("PORT isn't set")
  _ = tasks.all(() => check_removed_room_is_free(port), () => check_teams_are_served(port + 1))
}
