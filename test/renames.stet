// Renames on a desk that's full or nearly so, whether of baselines or of teams' used queries.
import net
import random
import settings
import tasks
import ./desk {
  admin_token, ask, ask_all, expect_reply, large_bins, largest_bins, list_baselines,
  load_until_full, log_in, long_name, memory, numbered_teams, numbered_token, send_until_full,
  start_server, stop_server, visit,
}

fn rename_once_there_is_room(admin: net.Conn, large_count: Size) {
  for i in 0..large_count {
    expect_reply(admin, "remove large-{i}", "ok")
    reply = ask(admin, "rename x y")
    if reply == "ok" { return }
    if i == 130 { break }  // These took 12 MB, which is twice what any rename here has to copy.
    if not reply.starts_with("refused full:") { panic("got {reply}") }
    expect_reply(admin, "rename x x", "refused name_taken:")
  }

  panic("removing up to {large_count} baselines made no room for the rename")
}

// The last team doesn't ask until the end. If `is_merged`, the new name has used queries too.
fn check_rename(port: net.Port, team_count: Size, queries: Size, is_merged: Bool = false) {
  Log.line("{team_count} teams with {queries} queries each")
  teams = numbered_teams(team_count + 1)
  folder = "{team_count}-{queries}"
  server = start_server(port, folder, [memory("64M")], teams: teams, allowance: queries)
  admin = log_in(port, "admin", admin_token)
  names: List<Text> = if is_merged { ["y", "x"] } else { ["x"] }
  for name in names {
    expect_reply(admin, "load {name} 1 a=5 b=5", "ok")
    lines = List.filled(queries, "check {name} a=5 b=5")
    _ = tasks.map_index(team_count, max_tasks: 16, team => visit(port, team, lines))
    if name == "y" { expect_reply(admin, "remove y", "ok") }
  }

  bins = large_bins()
  large_count = send_until_full(admin, 1_000, i => "load large-{i} 10 {bins}")

  rename_once_there_is_room(admin, large_count)
  for team in [0, team_count / 2, team_count - 1] {
    if not visit(port, team, ["check y a=5 b=5"])[0].starts_with("refused over_allowance:") {
      panic("a team's used queries weren't brought along")
    }
  }

  // Like `load`, a rename leaves the teams their room.
  if visit(port, team_count, ["check y a=5 b=5"]) != ["ok stable a b"] {
    panic("the rename took the teams' room")
  }

  stop_server(server)
}

fn check_rename_needs_no_place(port: net.Port) {
  server = start_server(port, "renamed", [])
  admin = log_in(port, "admin", admin_token)
  for lines in List.filled_by(10_000, i => "load n{i} 1 a=5 b=5").chunks(100) {
    _ = ask_all(admin, lines)
  }

  expect_reply(admin, "rename n0 first", "ok")
  expect_reply(admin, "load n0 1 a=5 b=5", "refused full:")
  listed = list_baselines(admin)
  if listed.size != 10_000 or listed[0] != "first 1 2" { panic("the new name wasn't listed") }
  stop_server(server)
}

// Each rename gives 60 teams' used queries another name, until they take what room is left.
fn check_renames_fill_desk(port: net.Port) {
  teams = numbered_teams(60)
  server = start_server(port, "renames", [memory("32M")], teams: teams)
  admin = log_in(port, "admin", admin_token)
  large_count = load_until_full(admin)
  for i in 1..=20 { expect_reply(admin, "remove {long_name(i)}", "ok") }
  for team in 0..60 {
    _ = ask_all(
      log_in(port, "team", numbered_token(team)),
      List.filled(60, "check {long_name(0)} a=1"),
    )
  }

  var name = long_name(0)
  for i in large_count..large_count + 1_000 {
    reply = ask(admin, "rename {name} {long_name(i)}")
    if reply.starts_with("refused full:") { break }
    if reply != "ok" { panic("expected ok, but got {reply}") }
    name = long_name(i)
  }

  if name == long_name(0) { panic("there was no room for even one rename") }
  if send_until_full(admin, 5, i => "load more-{i} 1 {largest_bins([1, 1, 1])}") == 5 {
    panic("a rename was refused though there was room")
  }

  stop_server(server)

  restarted = start_server(port, "renames", [memory("32M")], teams: teams)
  for team in 0..60 {
    client = log_in(port, "team", numbered_token(team))
    expect_reply(client, "check {name} a=1", "refused over_allowance")
  }

  stop_server(restarted)
}

fn main() {
  port = settings.port("PORT") else panic("PORT isn't set")
  check_rename_needs_no_place(port)
  check_renames_fill_desk(port)
  check_rename(port, 1_000, 64)
  check_rename(port, 2_400, 64)

  var rng = random.new(1)
  for round in 0..4 {
    check_rename(port, rng.between(1, 2_400), rng.between(1, 40), is_merged: round % 2 == 0)
  }
}
