// Renames a baseline that many teams have asked about, on a desk that's nearly full.
import net
import random
import settings
import tasks
import ./desk {
  admin_token, ask, expect_reply, large_bins, log_in, memory, numbered_teams, send_until_full,
  start_server, stop_server, visit,
}

// The last team doesn't ask until the end. If `is_merged`, the new name has used queries too.
fn check_rename(port: net.Port, team_count: Size, queries: Size, is_merged: Bool = false) {
  Log.line("{team_count} teams with {queries} queries each")
  teams = numbered_teams(team_count + 1)
  folder = "{team_count}-{queries}"
  server = start_server(port, folder, [memory("64M")], teams: teams, allowance: queries)
  admin = log_in(port, "admin", admin_token)
  names: List<Text> = if is_merged { ["y", "x"] } else { ["x"] }
  for name in names {
    expect_reply(admin, "load {name} 1 a=5 b=5", "ok")
    lines = List.filled(queries, "check {name} a=5 b=5")
    _ = tasks.map_index(team_count, max_tasks: 16, team => visit(port, team, lines))
    if name == "y" { expect_reply(admin, "remove y", "ok") }
  }

  bins = large_bins()
  large_count = send_until_full(admin, 1_000, i => "load large-{i} 10 {bins}")

  rename_once_there_is_room(admin, large_count)
  for team in [0, team_count / 2, team_count - 1] {
    if not visit(port, team, ["check y a=5 b=5"])[0].starts_with("refused over_allowance:") {
      panic("a team's used queries weren't brought along")
    }
  }

  // Like `load`, a rename leaves the teams their room.
  if visit(port, team_count, ["check y a=5 b=5"]) != ["ok stable a b"] {
    panic("the rename took the teams' room")
  }

  stop_server(server)
}

fn rename_once_there_is_room(admin: net.Conn, large_count: Size) {
  for i in 0..large_count {
    expect_reply(admin, "remove large-{i}", "ok")
    reply = ask(admin, "rename x y")
    if reply == "ok" { return }
    if i == 130 { break }  // These took 12 MB, which is twice what any rename here has to copy.
    if not reply.starts_with("refused full:") { panic("got {reply}") }
    expect_reply(admin, "rename x x", "refused name_taken:")
  }

  panic("removing up to {large_count} baselines made no room for the rename")
}

fn main() {
  port = settings.port("PORT") else panic("PORT isn't set")
  check_rename(port, 1_000, 64)
  check_rename(port, 2_400, 64)

  var rng = random.new(1)
  for round in 0..4 {
    check_rename(port, rng.between(1, 2_400), rng.between(1, 40), is_merged: round % 2 == 0)
  }
}
