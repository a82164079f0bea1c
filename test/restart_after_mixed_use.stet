// However a desk was filled, it needs no more memory after a restart than before it.
//
// Each desk is filled in some ways, and then topped up with baselines until `load` is refused. That
// leaves teams 3% of the memory, so a restart that takes more shows as a refused check.
import net
import random
import settings
import tasks
import ./desk {
  admin_token, ask, even_bins, expect_reply, kill_server, largest_bins, list_baselines, log_in,
  memory, numbered_teams, numbered_token, send_until_full, start_server, stop_server, visit,
}

const team_count = 1_000

// Each takes about that many megabytes of the desk's 32, unless it fills up first.
type Filling =
  | baselines(megabytes: Size, bin_count: Size)
  | half_removed(megabytes: Size, bin_count: Size)
  | first_queries(megabytes: Size)
  | repeated_queries(megabytes: Size, repeats: Size)
  | renames(megabytes: Size)

fn draw_filling(edit rng: random.Rng) -> Filling {
  megabytes = rng.between(2, 12)
  match rng.below(5) {
    0 => :baselines(megabytes, rng.between(50, 1_000))
    1 => :half_removed(megabytes, rng.between(50, 1_000))
    2 => :first_queries(megabytes)
    3 => :repeated_queries(megabytes, rng.between(2, 60))
    else => :renames(megabytes)
  }
}

// Names that begin with the prefix belong to this filling.
fn fill(port: net.Port, admin: net.Conn, prefix: Str, filling: Filling) {
  match filling {
    :baselines(megabytes, bin_count) => {
      bins = even_bins(bin_count)
      _ = send_until_full(admin, megabytes * 20_000 / bin_count, i => "load {prefix}{i} 1 {bins}")
    }
    :half_removed(megabytes, bin_count) => {
      load_and_remove_half(admin, prefix, megabytes * 20_000 / bin_count, even_bins(bin_count))
    }
    :first_queries(megabytes) => query(port, admin, prefix, 900, repeats: 1, teams: megabytes * 6)
    :repeated_queries(megabytes, repeats) => {
      query(port, admin, prefix, 130 / repeats, repeats, teams: megabytes * 40)
    }
    :renames(megabytes) => {
      query(port, admin, prefix, 1, repeats: 3, teams: 100)
      if ask(admin, "minimum {prefix}0 1") != "ok" { return }  // There was no room to load it.
      _ = send_until_full(admin, megabytes * 50, i => "rename {prefix}{i} {prefix}{i + 1}")
    }
  }
}

// The half that's removed lies together in memory, though it alternates in the journal's order.
fn load_and_remove_half(admin: net.Conn, prefix: Str, count: Size, bins: Str) {
  half = send_until_full(admin, count * 2, i => "load {prefix}{i} 1 a=1") / 2
  for parity in 0..2 {
    _ = send_until_full(admin, half, i => "load {prefix}{2 * i + parity} 1 {bins}")
  }

  // The journal is rewritten once it has grown by 4 MiB, or by the size of the state.
  for _ in 0..80 { _ = ask(admin, "load reserve-0 1 {largest_bins([1, 1, 1])}") }
  for i in 0..half { expect_reply(admin, "remove {prefix}{2 * i}", "ok") }
}

fn query(port: net.Port, admin: net.Conn, prefix: Str, count: Size, repeats: Size, teams: Size) {
  _ = send_until_full(admin, count, i => "load {prefix}{i} 1 a=5 b=5 c=5")
  lines = List.filled_by(count * repeats, i => "check {prefix}{i / repeats} a=5 b=5 c=5")
  first = Int(prefix[0] - 'a') * 160  // A team that has sent 1,000 lines is slowed.
  _ = tasks.map_index(teams, max_tasks: 16, team => visit(port, first + team, lines))
}

fn check_restart(port: net.Port, folder: Str, fillings: [Filling], is_killed: Bool) {
  Log.line("filling a desk with {fillings}")
  teams = numbered_teams(team_count)
  server = start_server(port, folder, [memory("32M")], teams: teams)
  admin = log_in(port, "admin", admin_token)
  largest = largest_bins([1, 1, 1])

  // Queries may take more memory than `load` can, so these are removed afterwards to make up.
  _ = send_until_full(admin, 45, i => "load reserve-{i} 1 {largest}")
  for at, filling in fillings { fill(port, admin, "{Char('a' + u8(at))}", filling) }
  for i in 1..45 { expect_reply(admin, "remove reserve-{i}", "ok") }
  bins = even_bins(777)
  _ = send_until_full(admin, 10_000, i => "load top-{i} 1 {bins}")

  check = "check reserve-0 {largest}"
  expect_reply(log_in(port, "team", numbered_token(team_count - 1)), check, "ok stable")
  listed = list_baselines(admin)
  if is_killed { kill_server(server) } else { stop_server(server) }

  restarted = start_server(port, folder, [memory("32M")], teams: teams)
  expect_reply(log_in(port, "team", numbered_token(team_count - 2)), check, "ok stable")
  again = log_in(port, "admin", admin_token)
  if list_baselines(again) != listed { panic("the baselines weren't listed as before") }
  for i in 0..20 { expect_reply(again, "remove top-{i}", "ok") }
  expect_reply(again, "rename reserve-0 renamed", "ok")
  stop_server(restarted)
}

fn main() {
  port = settings.port("PORT") else panic("PORT isn't set")

  // A restart doesn't add the rows in the order that they came.
  check_restart(port, "order", [:baselines(11, 1_000), :first_queries(7)], is_killed: false)
  check_restart(port, "holes", [:half_removed(8, 100)], is_killed: true)

  var rng = random.new(1)
  for round in 0..6 {
    fillings = List.filled_by(3, _ => draw_filling(edit rng))
    check_restart(port, "drawn-{round}", fillings, is_killed: round % 2 == 1)
  }
}
