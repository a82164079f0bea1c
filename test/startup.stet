// What keeps the built server from starting, and the folder that it makes when it does start.
import exec
import file_details
import io
import net
import settings
import ./desk {
  admin_token, expect_reply, launch, log_in, start_server, stop_server, team_token, usual_teams,
}

fn expect_no_start(port: net.Port, folder: Str, message: Str) {
  server = launch(port, folder, [], :pipe, usual_teams, "24h", 60)
  if Exec.stream(server, :output)?.next() is not none { panic("the server listened") }
  said = Exec.stream(server, :error)?.next() else panic("the server didn't say why it stopped")

  // A development build follows the message with a call stack.
  if not said.starts_with(message) { panic("expected {message}, but got {said.utf8_lossy()}") }
  if Exec.wait(server) is not :exited(1) { panic("the server didn't exit with 1") }
}

fn check_folder(port: net.Port) {
  server = start_server(port, "own/desk", [])
  admin = log_in(port, "admin", admin_token)
  expect_reply(admin, "load ages 10 young=4000 old=2000", "ok")
  if file_details.metadata("own/desk", follow: false) is not some(found) or found.mode != 0o700 {
    panic("others can read the folder")
  }

  expect_no_start(port + 1, "own/desk", "error: the data folder is in use by another desk\n")
  expect_reply(log_in(port, "team", team_token), "check ages young=40 old=20", "ok stable")
  stop_server(server)

  for file in io.list("own/desk") {
    io.save("own/desk/{file.name}", Random.bytes(file.stat.size))
  }

  expect_no_start(port, "own/desk", "error: the data folder is damaged\n")
}

fn main() {
  port = settings.port("PORT") else panic("PORT isn't set")
  check_folder(port)
}
