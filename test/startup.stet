// What keeps the built server from starting, and the folder that it makes when it does start.
import exec
import file_details
import io
import net
import settings
import ./desk {
  admin_token, expect_reply, launch, list_baselines, log_in, start_server, stop_server, team_token,
  usual_teams,
}

// Returns the first thing that the server logged.
fn expect_exit(server: exec.Child, code: Int) -> List<u8> {
  if Exec.stream(server, :output)?.next() is not none { panic("the server listened") }
  said = Exec.stream(server, :error)?.next() else panic("the server didn't say why it stopped")
  if Exec.wait(server) is not :exited(given) or given != code {
    panic("the server didn't exit with {code}")
  }

  said
}

fn expect_no_start(port: net.Port, folder: Str, message: Str) {
  said = expect_exit(launch(port, folder, [], :pipe, usual_teams, "24h", 60), 1)

  // A development build follows the message with a call stack.
  if not said.starts_with(message) { panic("expected {message}, but got {said.utf8_lossy()}") }
}

fn check_folder(port: net.Port) {
  server = start_server(port, "own/desk", [])
  admin = log_in(port, "admin", admin_token)
  expect_reply(admin, "load ages 10 young=4000 old=2000", "ok")
  if file_details.metadata("own/desk", follow: false) is not some(found) or found.mode != 0o700 {
    panic("others can read the folder")
  }

  expect_no_start(port + 1, "own/desk", "error: the data folder is in use by another desk\n")
  expect_reply(log_in(port, "team", team_token), "check ages young=40 old=20", "ok stable")
  stop_server(server)

  for file in io.list("own/desk") {
    io.save("own/desk/{file.name}", Random.bytes(file.stat.size))
  }

  expect_no_start(port, "own/desk", "error: the data folder is damaged\n")
}

fn check_limits_of_options(port: net.Port) {
  for (allowance, period) in [(0, "24h"), (2_147_483_648, "24h"), (5, "0s"), (5, "8785h")] {
    _ = expect_exit(launch(port, "options", [], :pipe, usual_teams, period, allowance), 2)
    if io.exists("options") { panic("a desk with a bad option made its folder") }
  }

  stop_server(start_server(port, "options", [], allowance: 2_147_483_647))
  stop_server(start_server(port, "options", [], period: "8784h"))
}

fn check_port_in_use(port: net.Port) {
  server = start_server(port, "moved", [])
  expect_reply(log_in(port, "admin", admin_token), "load x 1 a=5 b=5", "ok")
  stop_server(server)

  other = start_server(port, "other", [])
  _ = expect_exit(launch(port, "moved", [], :pipe, usual_teams, "24h", 60), 1)
  stop_server(other)

  restarted = start_server(port + 1, "moved", [])
  if list_baselines(log_in(port + 1, "admin", admin_token)) != ["x 1 2"] {
    panic("a start that couldn't listen changed the baselines")
  }

  stop_server(restarted)
}

fn main() {
  port = settings.port("PORT") else panic("PORT isn't set")
  check_folder(port)
  check_limits_of_options(port)
  check_port_in_use(port)
}
