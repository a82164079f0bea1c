// The largest lines, many of them at once, and the most baselines that a desk may hold.
import net
import settings
import ./desk {
  admin_token, expect_reply, largest_bins, log_in, long_name, read_reply, start_server, stop_server,
  team_token,
}

// 100 connections of one team each send the largest batch, and they share an allowance of 60.
fn check_largest_batches(port: net.Port, admin: net.Conn) {
  reference = largest_bins()
  for i in 0..300 {
    expect_reply(admin, "load {long_name(i)} 1 {reference}", "ok")
  }

  var clients = List<net.Conn>()
  for _ in 0..100 { clients.push(log_in(port, "team", team_token)) }
  line = "check {long_name(0)} {largest_bins([1_000, 1, 1_000_000])}\n"
  for client in clients { client.add(line.bytes) }

  replies = clients.map(client => read_reply(client))
  answer = "ok stable {long_name(998)} {long_name(997)} {long_name(999)}"
  if replies.count(reply => reply == answer) != 60 { panic("wrong number of answers") }
  if replies.count(reply => reply.starts_with("refused over_allowance")) != 40 {
    panic("wrong number of refusals")
  }
}

// The desk holds 10,000 baselines, and one of those can still be replaced. Removing one frees its
// place.
fn check_full_desk(admin: net.Conn) {
  for i in 300..10_000 { expect_reply(admin, "load {long_name(i)} 1 a=1", "ok") }
  expect_reply(admin, "load one-more 1 a=1", "refused full")
  expect_reply(admin, "load {long_name(0)} 1 a=1", "ok")
  expect_reply(admin, "remove {long_name(1)}", "ok")
  expect_reply(admin, "load one-more 1 a=1", "ok")
  expect_reply(admin, "load two-more 1 a=1", "refused full")
}

fn main() {
  port = settings.port("PORT") else panic("PORT isn't set")
  server = start_server(port, "largest", [])
  admin = log_in(port, "admin", admin_token)
  check_largest_batches(port, admin)
  expect_reply(admin, "load x 1{" a=1".repeat(32_000)}", "error too_many_bins")
  check_full_desk(admin)
  stop_server(server)
}
