// A desk that's full of baselines or of teams' queries holds as much as it should, and works when
// it's started again with the same memory limit. restart_after_mixed_use.stet tries mixtures.
import net
import settings
import tasks
import ./desk {
  admin_token, ask_until_full, blue_token, even_bins, expect_reply, fill_with_baselines,
  kill_server, largest_bins, list_baselines, log_in, long_name, memory, numbered_teams,
  numbered_token, send_until_full, start_server, stop_server, team_token, visit,
}

// It loads at most `most` baselines, and at least `least` have to fit.
fn check_baselines(port: net.Port, bin_count: Size, most: Size, least: Size, is_killed: Bool) {
  folder = "baselines-{bin_count}-{most}-{is_killed}"
  server = start_server(port, folder, [memory("64M")])
  bins = even_bins(bin_count)
  loaded = send_until_full(log_in(port, "admin", admin_token), most, i => "load n{i} 10 {bins}")
  if loaded < least { panic("only {loaded} baselines of {bin_count} bins fit") }
  expect_reply(log_in(port, "team", team_token), "check n0 {bins}", "ok stable b0 b1 b10")
  if is_killed { kill_server(server) } else { stop_server(server) }

  restarted = start_server(port, folder, [memory("64M")])
  expect_reply(log_in(port, "team", team_token), "check n0 {bins}", "ok stable b0 b1 b10")
  expect_reply(log_in(port, "team", blue_token), "check n1 {bins}", "ok stable b0 b1 b10")
  admin = log_in(port, "admin", admin_token)
  if list_baselines(admin) != List.filled_by(loaded, i => "n{i} 10 {bin_count}").sorted() {
    panic("the baselines weren't listed as loaded")
  }

  for line in ["minimum n0 5", "remove n2"] { expect_reply(admin, line, "ok") }
  stop_server(restarted)
}

fn check_many_teams(port: net.Port) {
  teams = numbered_teams(2_000)
  server = start_server(port, "teams", [memory("64M")], teams: teams, allowance: 5)
  _ = send_until_full(log_in(port, "admin", admin_token), 13, i => "load n{i} 1 a=5 b=5 c=5")
  lines = List.filled_by(130, i => "check n{i / 10} a=5 b=5 c=5")
  _ = tasks.map_index(2_000, max_tasks: 16, team => visit(port, team, lines))
  stop_server(server)

  restarted = start_server(port, "teams", [memory("64M")], teams: teams, allowance: 5)
  admin = log_in(port, "admin", admin_token)
  if list_baselines(admin).size != 13 { panic("some baselines weren't listed") }
  expect_reply(log_in(port, "team", numbered_token(0)), lines[0], "refused over_allowance:")
  expect_reply(admin, "remove n12", "ok")
  stop_server(restarted)
}

fn check_full_desk_restarts(port: net.Port) {
  server = start_server(port, "full", [memory("64M")], teams: numbered_teams(30))
  large_count = fill_with_baselines(log_in(port, "admin", admin_token))
  (team, refused_query) = ask_until_full(port, 30)
  stop_server(server)

  restarted = start_server(port, "full", [memory("64M")], teams: numbered_teams(30))
  admin = log_in(port, "admin", admin_token)
  loaded = List.filled_by(1_000, i => "small-{i} 1 2")
    + List.filled_by(large_count, i => "{long_name(i)} 1 1000")
  if list_baselines(admin) != loaded.sorted() { panic("the baselines weren't listed as loaded") }

  for i in 0..large_count { expect_reply(admin, "remove {long_name(i)}", "ok") }
  expect_reply(log_in(port, "team", numbered_token(team)), refused_query, "ok stable a b")
  bins = largest_bins()
  expect_reply(admin, "load {long_name(large_count)} 1 {bins}", "ok")
  stop_server(restarted)
}

fn main() {
  port = settings.port("PORT") else panic("PORT isn't set")
  for (bin_count, most, least) in [
    (600, 10_000, 1_500),
    (600, 1_200, 1_200),
    (70, 10_000, 10_000),
    (100, 10_000, 8_400),
    (129, 10_000, 6_900),
    (300, 10_000, 2_850),
    (365, 10_000, 2_350),
  ] {
    for is_killed in [false, true] { check_baselines(port, bin_count, most, least, is_killed) }
  }

  check_many_teams(port)
  check_full_desk_restarts(port)
}
