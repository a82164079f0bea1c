// These tests run the real main on a simulated network and clock.
import server/scenarios { checkpoint, send_sigterm, write_bytes }

with scenarios

fn with_server(scenario: fn()) {
  scenarios.run(main, settings: ["--listen", "127.0.0.1:8090"], scenario)
}

// Sends a line on the named connection, which stays open, and returns the reply.
fn send(connection: Str, line: Str) -> Text {
  write_bytes(connection, "{line}\n", 1s).bytes().utf8_lossy().trim_end()
}

// Returns a reply without its explanation, as in "refused full".
fn code(reply: Str) -> Text { reply.cut(':').0 }

test "a mistake in a baseline is explained, and the client can try again" {
  with_server(() => {
    expect send("ada", "load ages 5 young=500 old") == "error bad_bin: write each bin as NAME=COUNT"
    expect send("ada", "load ages 5 young=500 old=200\r") == "ok"
  })
}

test "a line that's too long closes the connection" {
  with_server(() => {
    expect code(send("ada", "x".repeat(200_000))) == "error too_long"
  })
}

test "a shutdown doesn't wait for an idle client" {
  with_server(() => {
    expect send("ada", "load ages 5 young=500 old=200") == "ok"
    since = checkpoint()
    send_sigterm()
    expect since.exit_codes() == [0]
    expect checkpoint().at - since.at < 1000
  })
}
