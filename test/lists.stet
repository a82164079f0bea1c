// Long lists on a desk that's full, for clients that read them, read them slowly or stall.
import io
import net
import random
import settings
import sockets { Sockets }
import tasks
import ./desk {
  admin_token, ask, ask_all, blue_token, expect_reply, large_bins, list_baselines, load_until_full,
  log_in, long_name, memory, numbered_teams, red_admin_token, send_until_full, start_server,
  stop_server, team_token, three_long_bins, visit,
}

const small_count = 9_500

// Returns how many large baselines fit after the small ones.
fn fill(admin: net.Conn) -> Size {
  _ = send_until_full(admin, small_count, i => "load {long_name(i)} 1 a=5 b=5")
  bins = large_bins()
  send_until_full(admin, 500, i => "load large-{i} 10 {bins}")
}

// Logs in an administrator who has a small receive buffer.
fn log_in_slow(port: net.Port, token: Str) -> net.Conn {
  :ok(client) = Sockets.open(:ipv4) else panic("there's no socket")
  _ = Sockets.set_option(client, :receive_buffer, :number(4_096))
  if Sockets.connect(client, "127.0.0.1", port) is not :connected { panic("it couldn't connect") }
  expect_reply(client, "login admin {token}", "ok")
  client
}

fn stall(port: net.Port, lines: Str) -> net.Conn {
  client = log_in_slow(port, admin_token)
  client.add(lines.bytes)
  client
}

fn check_removed_room_is_free(port: net.Port) {
  server = start_server(port, "removed", [memory("64M")])
  admin = log_in(port, "admin", admin_token)
  large_count = fill(admin)
  _stalled = stall(port, "baselines\n")
  _ = tasks.sleep(200ms)
  for i in 0..large_count { expect_reply(admin, "remove large-{i}", "ok") }
  _ = tasks.sleep(5s)
  expect_reply(admin, "load new 1 a=5 b=5", "ok")
  stop_server(server)
}

fn expect_ok_or_full(client: net.Conn, line: Str) {
  reply = ask(client, line)
  if not reply.starts_with("ok") and not reply.starts_with("refused full:") { panic("got {reply}") }
}

fn check_teams_are_served(port: net.Port) {
  server = start_server(port, "teams", [memory("64M")])
  admin = log_in(port, "admin", admin_token)
  large_count = fill(admin)
  red = log_in(port, "team", team_token)
  var stalled = List<net.Conn>()
  for i in 0..14 {
    stalled.push(stall(port, "baselines\n".repeat(10)))
    _ = tasks.sleep(500ms)
    expect_ok_or_full(admin, "minimum {long_name(i)} 2")
    expect_ok_or_full(red, "check large-{i} {large_bins()}")
  }

  _ = tasks.sleep(5s)
  answer = "ok stable {long_name(0)} {long_name(1)} {long_name(2)}"
  expect_reply(log_in(port, "team", blue_token), "check large-20 {large_bins()}", answer)
  if list_baselines(admin).size != small_count + large_count { panic("some weren't listed") }
  stop_server(server)
}

// Changes that many of the small baselines in drawn ways, none of which leaves the desk any fuller.
fn change_some(admin: net.Conn, edit rng: random.Rng, count: Size) {
  for _ in 0..count {
    name = long_name(rng.below(small_count))
    _ = ask_all(admin, match rng.below(3) {
      0 => ["minimum {name} {rng.below(5)}"]
      1 => ["load {name} 3 a=5 c=5"]
      else => ["rename {name} x", "rename x {name}"]
    })
  }
}

const only_red = "red:{team_token}"

// This is nearly every connection that the two administrators may have, beside one team.
fn log_in_crowd(port: net.Port) -> List<net.Conn> {
  var crowd = List<net.Conn>()
  for i in 0..80 {
    crowd.push(log_in_slow(port, if i % 2 == 0 { admin_token } else { red_admin_token }))
  }

  crowd
}

// Lists stall one after another while the baselines change, and afterwards there's the room that
// there was. The allocator keeps some of what's freed, so that's to within 2% of the memory.
fn check_room_comes_back(port: net.Port) {
  server = start_server(port, "room", [memory("64M")], teams: only_red)
  (admin, crowd) = (log_in(port, "admin", admin_token), log_in_crowd(port))
  large_count = fill(admin)
  for i in 0..30 {
    expect_reply(admin, "remove large-{large_count - 1 - i}", "ok")
  }

  var rng = random.new(1)
  for client in crowd {
    client.add("baselines\n".bytes)
    change_some(admin, edit rng, 100)
  }

  _ = tasks.sleep(5s)
  large = large_bins()
  fitted = send_until_full(admin, 30, i => "load again-{i} 10 {large}")
  if fitted < 17 { panic("only {fitted} of the 30 baselines fit again") }
  stop_server(server)
}

// The desk is as full as queries can make it, and either kind of list is as long as it can be.
fn check_every_check_gets_a_reply(port: net.Port) {
  teams = "{only_red},{numbered_teams(150)}"
  server = start_server(port, "crowd", [memory("64M")], teams: teams, allowance: 200)
  bins = three_long_bins()
  (answered, refused) = ("check {long_name(20_000)} {bins}", "check {long_name(20_001)} a=1")
  lines = List.filled(100, answered) + List.filled(100, refused)
  admin = log_in(port, "admin", admin_token)
  expect_reply(admin, "load {long_name(20_000)} 1 {bins}", "ok")
  _ = fill(admin)
  _ = ask_all(log_in(port, "team", team_token), lines)
  for sent in [lines[..1], lines] {
    _ = tasks.map_index(150, max_tasks: 8, i => visit(port, i, sent))
  }

  stop_server(server)

  restarted = start_server(port, "crowd", [memory("64M")], teams: only_red, allowance: 200)
  longest = "check large-0 {large_bins()}".pad_end(128 << 10)
  for command in ["queries red", "baselines"] {
    crowd = log_in_crowd(port)
    for client in crowd {
      client.add("{command}\n".repeat(20).bytes)
      expect_ok_or_full(log_in(port, "team", team_token), longest)
    }

    _ = take crowd
    _ = tasks.sleep(2s)
  }

  stop_server(restarted)
}

// It reads for longer than a stalled client is waited for, and never pauses for long.
fn check_slow_reader(port: net.Port) {
  server = start_server(port, "slow", [memory("64M")])
  admin = log_in(port, "admin", admin_token)
  _ = fill(admin)
  listed = list_baselines(admin)
  expected = "ok {listed.size}\n{listed.join("\n")}\n"

  reader = stall(port, "baselines\n")
  var received = List<u8>(), rng = random.new(3)
  began = Clock.monotonic()
  for i in 0..small_count {
    if received.size == expected.size { break }
    received.extend(reader.next() else panic("the reader was cut off"))
    if Clock.monotonic() - began < 8s {
      expect_reply(admin, "remove {long_name(small_count - 1 - i)}", "ok")
      change_some(admin, edit rng, 50)
      _ = tasks.sleep(250ms)
    }
  }

  if received != expected.bytes { panic("the list wasn't the one that was asked for") }
  stop_server(server)
}

// The journal has two files, and one has only a header except while it's being rewritten.
fn wait_for_rewrite(folder: Path) {
  for _ in 0..500 {
    files = io.list(folder).filter(file => file.name == "desk.0" or file.name == "desk.1")
    if files.any(file => file.stat.size < 1_000) { return }
    _ = tasks.sleep(20ms)
  }

  panic("the journal's rewrite didn't end")
}

// The list is several times what one connection may hold on this desk.
fn check_longest_list(port: net.Port) {
  server = start_server(port, "list", [memory("16M")])
  admin = log_in(port, "admin", admin_token)
  names = List.filled_by(9_900, i => long_name(10_000 + i))
  _ = names.chunks(100).map(some_names => {
    ask_all(admin, some_names.map(name => "load {name} 1000000000000 a=1"))
  })

  size = names.size + load_until_full(admin)
  if list_baselines(admin).size != size { panic("some baselines weren't listed") }

  // The last loads set off a rewrite, which takes some of the room until it ends. See NOTES.md.
  wait_for_rewrite("list")
  for i in 0..3 { expect_reply(admin, "remove {long_name(i)}", "ok") }
  expect_reply(admin, "load again 1 a=1", "ok")
  stop_server(server)
}

fn main() {
  port = settings.port("PORT") else panic("PORT isn't set")
  check_longest_list(port)
  _ = tasks.all(
    () => check_removed_room_is_free(port),
    () => check_teams_are_served(port + 1),
    () => check_slow_reader(port + 2),
  )
  _ = tasks.all(() => check_room_comes_back(port), () => check_every_check_gets_a_reply(port + 1))
}
