// These tests run the real main on a simulated network and clock.
import server/scenarios { checkpoint, send_sigterm, start, write_bytes }

with scenarios

fn token_of(name: Str) -> Text { "{name}-secret-test-token" }

// Starts the server, with the teams red and blue, and logs in the administrator ada.
fn with_server(scenario: fn()) {
  teams = "TEAM_TOKENS=red:{token_of("red")},blue:{token_of("blue")}"
  admins = "ADMIN_TOKENS=ada:{token_of("ada")}"
  scenarios.run(main, settings: ["--listen", "127.0.0.1:8090", teams, admins], () => {
    expect send("ada", "login admin {token_of("ada")}") == "ok ada"
    scenario()
  })
}

fn log_in_team(connection: Str, team: Str) {
  expect send(connection, "login team {token_of(team)}") == "ok {team}"
}

// Sends a line on the named connection, which stays open, and returns the reply.
fn send(connection: Str, line: Str) -> Text {
  write_bytes(connection, "{line}\n", 1s).bytes().utf8_lossy().trim_end()
}

// Returns a reply without its explanation, as in "refused full".
fn code(reply: Str) -> Text { reply.cut(':').0 }

// ## Logging in

test "a client that doesn't log in is cut off, and its later lines aren't run" {
  (first_line, reason) = each(
    ("load ages 5 young=500", "error log_in_first"),
    ("login root {token_of("ada")}", "error log_in_first"),
    ("login admin wrong", "refused bad_token"),
    ("login admin {token_of("red")}", "refused bad_token"),
    ("login team {token_of("ada")}", "refused bad_token"),
  )
  with_server(() => {
    since = checkpoint()
    reply = write_bytes("stranger", "{first_line}\nlogin admin {token_of("ada")}\n", 1s)
    expect reply.bytes().utf8_lossy().lines().map(line => code(line)) == [reason]
    expect reply.is_closed()
    expect since.was_logged(reason.cut(' ').1 else panic("a reason has two words"))
    expect not since.was_logged("secret-test-token")
  })
}

test "a team can't do an administrator's work" {
  with_server(() => {
    log_in_team("red", "red")
    expect code(send("red", "load ages 0 young=1 old=1")) == "refused admins_only"
  })
}

test "the server won't start with a token in both roles, or a name that a command can't give" {
  setting = each("TEAM_TOKENS=red:{token_of("ada")}", "TEAM_TOKENS=red team:{token_of("red")}")
  with_server(() => {
    send_sigterm()
    since = checkpoint()
    start([setting])
    expect since.exit_codes() == [2]
  })
}

// ## Connections

test "quit closes the connection" {
  with_server(() => {
    reply = write_bytes("ada", "quit\n", 1s)
    expect reply.bytes() == "ok\n" and reply.is_closed()
  })
}

test "a mistake in a baseline is explained, and the client can try again" {
  with_server(() => {
    expect send("ada", "load ages 5 young=500 old") == "error bad_bin: write each bin as NAME=COUNT"
    expect send("ada", "load ages 5 young=500 old=200\r") == "ok"
  })
}

test "a line that's too long closes the connection" {
  with_server(() => {
    expect code(send("ada", "x".repeat(200_000))) == "error too_long"
  })
}

test "a shutdown doesn't wait for an idle client" {
  with_server(() => {
    expect send("ada", "load ages 5 young=500 old=200") == "ok"
    since = checkpoint()
    send_sigterm()
    expect since.exit_codes() == [0]
    expect checkpoint().at - since.at < 1000
  })
}
