// These tests run the real main on a simulated network and clock. The helpers that several sections
// share come first. Each later section begins with `// ##` and is about one subject, and a helper
// that only it needs comes before the first test to use it.
import runtime
import tasks
import time
import server/scenarios {
  DiskFault, checkpoint, close, count_files_containing, count_writes_containing, kill, move_clock,
  power_loss, read_file_bytes, remove_file, send_sigterm, set_disk_fault, start, wait, write_bytes,
  write_bytes_until, write_file,
}
import ./protocol { BadLine }

with scenarios

// ## Helpers for talking to the desk

// Sends a line on the named connection, which stays open, and returns the reply.
fn send(connection: Str, line: Str) -> Text {
  write_bytes(connection, "{line}\n", 1s).bytes().utf8_lossy().trim_end()
}

// Like `send`, but waits for as long as the desk may wait for its disk.
fn send_slowly(connection: Str, line: Str) -> Text {
  write_bytes(connection, "{line}\n", 40s).bytes().utf8_lossy().trim_end()
}

// Returns a reply without its explanation, as in "refused full".
fn code(reply: Str) -> Text { reply.cut(':').0 }

fn token_of(name: Str) -> Text { "{name}-secret-test-token" }

// Ada is the administrator.
fn log_in_ada(connection: Str = "ada") {
  expect send(connection, "login admin {token_of("ada")}") == "ok ada"
}

fn log_in_team(connection: Str, team: Str) {
  expect send(connection, "login team {token_of(team)}") == "ok {team}"
}

// ## Helpers for the usual baselines

const load_ages = "load ages 10 young=4000 middle=3000 old=2000 unknown=1000"
const check_ages = "check ages young=250 middle=330 old=220 unknown=200"
const ages_answer = "ok shifting young unknown middle"

// Returns the line that checks the usual batch of ages against this baseline.
fn check_of(name: Str) -> Text { check_ages.replace("ages", name) }

const even_batch = "check t a=15 b=15 c=15 d=15"

fn use_up_allowance() {
  for _ in 0..5 { expect send("red", check_ages) == ages_answer }
}

fn expect_answers_left(team: Str, left: Int, baseline: Str = "ages") {
  for _ in 0..left { expect send(team, check_of(baseline)) == ages_answer }
  expect code(send(team, check_of(baseline))) == "refused over_allowance"
}

// Sends queries that end in each kind of way.
fn make_assorted_queries() {
  _ = send("red", "check heights short=10 tall=10")
  _ = send("red", "check ages young=1 middle=1 old=1 unknown=1")
  for _ in 0..5 { _ = send("red", check_ages) }
}

// ## Helpers for starting and stopping the desk

// Options are written as on the command line. Both of these allow five queries in a period.
const default_options = ""
const one_minute_period = "--period 1m"

fn arguments(options: Str) -> List<Text> {
  "--listen 127.0.0.1:8090 {options}".words().map(word => Text(word))
}

// Starts the server, with the teams red and blue, and logs in ada. Red has a spare token.
fn with_options(options: Str, scenario: fn()) {
  teams = "TEAM_TOKENS=red:{token_of("red")},blue:{token_of("blue")},red:{token_of("spare")}"
  admins = "ADMIN_TOKENS=ada:{token_of("ada")}"
  settings = arguments(options) + [teams, admins]
  scenarios.run(main, settings: settings.map(setting => setting[..]), () => {
    log_in_ada()
    scenario()
  })
}

// A team may make five queries about a baseline in a minute.
fn with_server(scenario: fn()) { with_options(one_minute_period, scenario) }

// Like `with_server`, and also loads the baseline ages and logs in the team red.
fn with_baseline(scenario: fn()) {
  with_server(() => {
    expect send("ada", load_ages) == "ok"
    log_in_team("red", "red")
    scenario()
  })
}

type Stop = sigterm | kill | power_cut

fn stop(how: Stop) {
  match how {
    :sigterm => send_sigterm()
    :kill => kill()
    :power_cut => power_loss()
  }
}

// Starts the desk again with just these options, and logs in ada and red.
fn start_with(options: Str) {
  start(arguments(options))
  for connection in ["ada", "red"] { close(connection) }
  log_in_ada()
  log_in_team("red", "red")
}

fn restart(how: Stop, options: Str) {
  stop(how)
  start_with(options)
}

const journal_files: List<Text> = ["data/desk.0", "data/desk.1"]

// ## Checking a batch

test "a team gets the band and the bins that moved most, in whatever order it sends them" {
  with_baseline(() => {
    expect send("red", check_ages) == ages_answer
    expect send("red", "check ages unknown=200 old=220 young=250 middle=330") == ages_answer
    expect send("red", "check ages young=410 middle=295 old=198 unknown=97")
      == "ok stable young unknown middle"
    expect send("red", "check ages young=100 middle=200 old=300 unknown=400")
      == "ok drifted unknown young middle"
  })
}

// In the first two, a and b add exactly the same. In the third, b adds a little more.
test "bins that add the same to the index are listed in order of name" {
  (baseline, batch, reply) = each(
    ("10 a=300 b=100 c=600", "a=150 b=25 c=825", "ok drifted a b c"),
    ("1 a=10 b=60 c=330 d=600", "a=40 b=120 c=640 d=200", "ok drifted d c a"),
    ("1 a=10000 b=60000 c=930000", "a=40000 b=120001 c=839999", "ok stable b a c"),
  )
  with_baseline(() => {
    expect send("ada", "load m {baseline}") == "ok"
    expect send("red", "check m {batch}") == reply
  })
}

test "a bin that emptied ties with one that filled by as much" {
  (baseline, batch, reply) = each(
    ("a=0 b=100 c=900", "a=100 b=0 c=900", "ok drifted a b c"),
    ("a=100 b=0 c=900", "a=0 b=100 c=900", "ok drifted a b c"),
    ("a=0 b=0 c=1 d=999999", "a=0 b=1 c=0 d=999999", "ok stable b c a"),
  )
  with_baseline(() => {
    expect send("ada", "load e 0 {baseline}") == "ok"
    expect send("red", "check e {batch}") == reply
  })
}

test "a batch must name a baseline, and have exactly its bins" {
  with_baseline(() => {
    expect code(send("red", "check heights short=10 tall=10")) == "refused no_such_baseline"
    for last_bins in ["", "Unknown=10", "unknown=10 other=10"] {
      expect code(send("red", "check ages young=10 middle=10 old=10 {last_bins}"))
        == "refused wrong_bins"
    }
  })
}

test "a bin on either side may be at the minimum, but not below it" {
  with_baseline(() => {
    expect send("red", "check ages young=40 middle=30 old=20 unknown=10").starts_with("ok stable")
    expect code(send("red", "check ages young=40 middle=30 old=20 unknown=9"))
      == "refused thin_batch"

    large_batch = "check ages young=40000 middle=30000 old=20000 unknown=10000"
    expect send("ada", "minimum ages 1000") == "ok"
    expect send("red", large_batch).starts_with("ok stable")
    expect send("ada", "minimum ages 1001") == "ok"
    expect code(send("red", large_batch)) == "refused thin_reference"
  })
}

// Every refusal applies to the first query, and each later one is rid of one more.
test "of the refusals that apply, the first is given" {
  with_baseline(() => {
    expect send("ada", "minimum ages 2000") == "ok"
    for _ in 0..5 { _ = send("red", check_ages) }
    expect code(send("red", "check heights young=1")) == "refused no_such_baseline"
    expect code(send("red", "check ages young=1")) == "refused over_allowance"

    wait(1m)
    expect code(send("red", "check ages young=1")) == "refused wrong_bins"
    expect code(send("red", check_ages)) == "refused thin_batch"
    expect code(send("red", "check ages young=2000 middle=2000 old=2000 unknown=2000"))
      == "refused thin_reference"
  })
}

test "each baseline has its own minimum, and a minimum of 0 lets in empty bins" {
  with_baseline(() => {
    expect send("ada", "load pets 1 cat=50 dog=50 newt=0") == "ok"
    expect code(send("red", "check pets cat=5 dog=5 newt=5")) == "refused thin_reference"
    expect send("ada", "minimum pets 0") == "ok"
    expect send("red", "check pets cat=5 dog=5 newt=0") == "ok stable cat dog newt"
    expect send("red", "check pets cat=0 dog=5 newt=9") == "ok drifted newt cat dog"

    expect code(send("red", "check ages young=4 middle=3 old=2 unknown=0")) == "refused thin_batch"
    expect code(send("ada", "minimum heights 5")) == "refused no_such_baseline"
  })
}

test "the largest minimum is kept exactly, whichever command sets it" {
  is_set_later = each(false, true)
  with_baseline(() => {
    minimum = if is_set_later { 1 } else { 1_000_000_000_000 }
    expect send("ada", "load large {minimum} a=1000000000000") == "ok"
    if is_set_later { expect send("ada", "minimum large 1000000000000") == "ok" }
    expect code(send("red", "check large a=999999999999")) == "refused thin_batch"
    expect send("red", "check large a=1000000000000") == "ok stable a"
    expect send("red", check_ages) == ages_answer
  })
}

test "loading a baseline again replaces it, unless the line is bad or cut short" {
  with_baseline(() => {
    expect code(send("ada", "load ages 1 young=1 young=2")) == "error repeated_bin"
    _ = write_bytes("ada", "load ages 1 young=40", 1s)
    close("ada")
    expect send("red", check_ages) == ages_answer

    log_in_ada()
    expect send("ada", "load ages 1 young=1 old=1") == "ok"
    expect code(send("red", check_ages)) == "refused wrong_bins"
    expect send("red", "check ages young=3 old=3") == "ok stable old young"
  })
}

// ## Listing and removing baselines

test "baselines are listed in order of name, each with its minimum and its number of bins" {
  with_server(() => {
    expect send("ada", "baselines") == "ok 0"
    for line in [
      "load t 10 a=15 b=15",
      "load é 7 a=9",
      load_ages,
      "load Z 0 a=5",
      "load t! 2 a=5",
    ] {
      expect send("ada", line) == "ok"
    }

    expect send("ada", "minimum t 1") == "ok"
    expect send("ada", "baselines") == "ok 5\nZ 0 1\nages 10 4\nt 1 2\nt! 2 1\né 7 1"
  })
}

test "a removed baseline is gone, but the queries about it stay listed and counted" {
  with_baseline(() => {
    use_up_allowance()
    expect send("ada", "load pets 1 cat=5 dog=5") == "ok"
    listed = send("ada", "queries red")

    since = checkpoint()
    expect send("ada", "remove ages") == "ok"
    expect since.log_lines() == [`info: baseline removed admin="ada" baseline="ages"`]
    expect send("ada", "baselines") == "ok 1\npets 1 2"
    expect send("ada", "queries red") == listed
    expect code(send("ada", "remove ages")) == "refused no_such_baseline"
    expect code(send("ada", "minimum ages 5")) == "refused no_such_baseline"
    expect code(send("red", check_ages)) == "refused no_such_baseline"

    expect send("ada", load_ages) == "ok"
    expect code(send("red", check_ages)) == "refused over_allowance"
  })
}

test "of several removals at once, just one gets ok" {
  with_baseline(() => {
    for i in 0..3 { log_in_ada("ada-{i}") }

    replies =
      simulate(only: [], () => tasks.map_index(3, i => code(send("ada-{i}", "remove ages"))))
    expect replies.sorted() == ["ok", "refused no_such_baseline", "refused no_such_baseline"]
  })
}

// ## Renaming a baseline

// Runs on a desk that has two renamed baselines, ages and Z. Z rounds to a=20 b=10 c=20 d=10.
fn with_renamed_baselines(scenario: fn()) {
  with_options(default_options, () => {
    for line in [
      load_ages.replace("ages", "agse"),
      "rename agse ages",
      "load t 10 d=15 c=15 b=15 a=15",
      "rename t Z",
    ] {
      expect send("ada", line) == "ok"
    }

    log_in_team("red", "red")
    scenario()
  })
}

test "a renamed baseline answers under its new name, and no command finds its old one" {
  with_options(default_options, () => {
    expect send("ada", load_ages.replace("ages", "agse")) == "ok"
    since = checkpoint()
    expect send("ada", "rename agse ages") == "ok"
    expect since.log_lines()
      == [`info: baseline renamed admin="ada" baseline="agse" new_name="ages"`]

    log_in_team("red", "red")
    expect send("red", check_ages) == ages_answer
    expect code(send("red", check_of("agse"))) == "refused no_such_baseline"
    for line in ["minimum agse 5", "remove agse"] {
      expect code(send("ada", line)) == "refused no_such_baseline"
    }

    expect send("ada", "baselines") == "ok 1\nages 10 4"
  })
}

test "a renamed baseline keeps its minimum and its counts as loaded, even through a kill" {
  with_renamed_baselines(() => {
    restart(:kill, default_options)
    expect send("ada", "baselines") == "ok 2\nZ 10 4\nages 10 4"
    expect send("red", "check Z a=15 b=15 c=15 d=15") == "ok shifting b d a"
    expect send("ada", "minimum Z 1") == "ok"
    expect send("red", "check Z a=15 b=15 c=15 d=15") == "ok stable a b c"
  })
}

test "a rename that can't be made gets the first reason that applies, and changes nothing" {
  with_renamed_baselines(() => {
    expect send("ada", "minimum Z 1") == "ok"
    for (connection, line, reply) in [
      ("ada", "rename Z ages", "refused name_taken"),
      ("ada", "rename Z Z", "refused name_taken"),
      ("ada", "rename t ages", "refused no_such_baseline"),
      ("ada", "rename t t", "refused no_such_baseline"),
      ("red", "rename Z y", "refused admins_only"),
      ("red", "rename t y", "refused admins_only"),
      ("ada", "rename Z", "error bad_command"),
      ("ada", "rename Z y x", "error bad_command"),
      ("ada", "rename Z a=b", "error bad_name"),
      ("ada", "rename a=b y", "error bad_name"),
    ] {
      expect code(send(connection, line)) == reply
    }

    expect code(send("ada", "rename Z {"x".repeat(65)}")) == "error bad_name"
    expect send("ada", "rename").contains("`rename OLD NEW`")
    expect send("ada", "baselines") == "ok 2\nZ 1 4\nages 10 4"
  })
}

test "recent queries keep the name that they were asked under" {
  with_renamed_baselines(() => {
    for line in [check_ages, check_of("agse")] { _ = send("red", line) }
    restart(:kill, default_options)
    for minimum in [10, 1] {
      expect send("ada", "minimum Z {minimum}") == "ok"
      _ = send("red", "check Z a=15 b=15 c=15 d=15")
    }

    expect send("ada", "rename Z z") == "ok"
    listed = send("ada", "queries red")
    expect listed.lines()[0] == "ok 4"
    expect listed.lines()[1..].map(line => line.cut(' ').1 else "") == [
      "ages shifting young unknown middle",
      "agse refused no_such_baseline",
      "Z shifting b d a",
      "Z stable a b c",
    ]
  })
}

test "a name that a rename freed can be loaded again, and a restart keeps both baselines" {
  with_renamed_baselines(() => {
    restart(:kill, default_options)
    for line in ["minimum Z 1", "rename Z z", "load agse 1 a=5 b=5"] {
      expect send("ada", line) == "ok"
    }

    restart(:sigterm, default_options)
    log_in_team("blue", "blue")
    expect send("blue", "check agse a=5 b=5") == "ok stable a b"
    expect send("blue", check_ages) == ages_answer
    expect send("ada", "baselines") == "ok 3\nages 10 4\nagse 1 2\nz 1 4"
  })
}

test "a rename brings each team's used queries with it, and any stop keeps them" {
  (how, restarts) = (each(Stop.all), each(0..3))
  with_baseline(() => {
    for _ in 0..3 { expect send("red", check_ages) == ages_answer }
    log_in_team("blue", "blue")
    expect send("blue", check_ages) == ages_answer
    close("blue")
    for line in ["rename ages x", "rename x years"] { expect send("ada", line) == "ok" }

    // The first start replays the renames, and the second reads the journal that it rewrote.
    for _ in 0..restarts { restart(how, one_minute_period) }
    log_in_team("blue", "blue")
    expect_answers_left("red", 2, "years")
    expect_answers_left("blue", 4, "years")
  })
}

test "renaming a baseline and back neither refills a query nor counts one twice" {
  with_baseline(() => {
    for _ in 0..2 { expect send("red", check_ages) == ages_answer }
    wait(30s)
    expect send("ada", "rename ages years") == "ok"
    expect send("red", check_of("years")) == ages_answer
    expect send("ada", "rename years ages") == "ok"
    expect_answers_left("red", 2)

    // The first two come back when they would have.
    wait(29s)
    expect_answers_left("red", 0)
    wait(1s)
    expect_answers_left("red", 2)
  })
}

test "a rename doesn't refill a name that's loaded again, or that another baseline is given" {
  (leaving, is_renamed_in) = (each("remove ages", "rename ages years"), each(false, true))
  with_baseline(() => {
    for _ in 0..3 { expect send("red", check_ages) == ages_answer }
    expect send("ada", leaving) == "ok"
    if is_renamed_in {
      expect send("ada", load_ages.replace("ages", "fresh")) == "ok"
      expect send("red", check_of("fresh")) == ages_answer
      expect send("ada", "rename fresh ages") == "ok"
    } else {
      expect send("ada", load_ages) == "ok"
    }

    expect_answers_left("red", 2)
  })
}

test "of several renames at once, from one name or to one name, just one gets ok" {
  (lines, refusal) = each(
    (["rename ages x", "rename ages y"], "refused no_such_baseline"),
    (["rename ages x", "rename pets x"], "refused name_taken"),
  )
  with_baseline(() => {
    expect send("ada", "load pets 1 cat=5 dog=5") == "ok"
    for i in 0..2 { log_in_ada("ada-{i}") }

    replies = simulate(only: [], () => tasks.map_index(2, i => code(send("ada-{i}", lines[i]))))
    expect replies.sorted() == ["ok", refusal]
    expect send("ada", "baselines").starts_with("ok 2\n")
  })
}

test "queries under both names during a rename share one allowance" {
  with_baseline(() => {
    for i in 0..8 { log_in_team("red-{i}", "red") }
    (replies, renamed) = simulate(
      only: [],
      () => tasks.all(
        () => tasks.map_index(
          8,
          i => send("red-{i}", if i < 4 { check_ages } else { check_of("x") }),
        ),
        () => send("ada", "rename ages x"),
      ),
    )
    expect renamed == "ok"
    answers = replies.count(reply => reply == ages_answer)
    expect answers <= 5
    expect_answers_left("red", 5 - answers, "x")
  })
}

test "with no room to load, a rename is refused as full, unless another refusal applies" {
  with_baseline(() => {
    runtime.simulate_memory_shortage(true)
    expect code(send("red", "rename ages years")) == "refused admins_only"
    expect code(send("ada", "rename heights ages")) == "refused no_such_baseline"
    expect code(send("ada", "rename ages ages")) == "refused name_taken"
    expect code(send("ada", "rename ages years")) == "refused full"
    expect send("ada", "baselines") == "ok 1\nages 10 4"
  })
}

// ## Rounding the reference

// The reference rounds to a=20 b=10 c=20 d=10.
test "the reference is rounded in order of name, and the batch isn't rounded" {
  with_baseline(() => {
    expect send("ada", "load t 10 d=15 c=15 b=15 a=15") == "ok"
    expect send("red", "check t a=20 b=10 c=20 d=10") == "ok stable a b c"
    expect send("red", even_batch) == "ok shifting b d a"
  })
}

test "a new minimum rounds the counts as they were loaded" {
  with_baseline(() => {
    expect send("ada", "load t 10 d=15 c=15 b=15 a=15") == "ok"
    expect send("ada", "minimum t 1") == "ok"
    expect send("red", even_batch) == "ok stable a b c"
    expect send("ada", "minimum t 10") == "ok"
    expect send("red", even_batch) == "ok shifting b d a"
  })
}

test "a reference bin is thin even if it would round up to the minimum" {
  with_baseline(() => {
    expect send("ada", "load u 10 a=9 b=991") == "ok"
    expect code(send("red", "check u a=10 b=990")) == "refused thin_reference"
  })
}

test "a batch is compared with a rounded count that's past the largest count" {
  with_baseline(() => {
    expect send("ada", "load big 600000000000 a=1000000000000 b=1000000000000") == "ok"
    expect send("red", "check big a=1000000000000 b=1000000000000") == "ok shifting b a"
  })
}

// ## Allowances

test "a query comes back a period after it was made, however often the team asks meanwhile" {
  with_baseline(() => {
    expect send("red", check_ages) == ages_answer
    wait(30s)
    for _ in 0..4 { expect send("red", check_ages) == ages_answer }
    expect send("red", check_ages) == "refused over_allowance: try again in 30 s"

    wait(29s)
    expect send("red", check_ages) == "refused over_allowance: try again in 1 s"
    wait(1s)
    expect send("red", check_ages) == ages_answer
    expect code(send("red", check_ages)) == "refused over_allowance"
  })
}

test "the allowance is five queries in 24 hours, unless the options say otherwise" {
  (options, allowance, period) = each(
    (default_options, 5, 24h),
    ("--allowance 70", 70, 24h),
    ("--allowance 2 --period 3h", 2, 3h),
  )
  with_options(options, () => {
    expect send("ada", load_ages) == "ok"
    log_in_team("red", "red")

    // The lines go together, so that the queries are all made at one time.
    lines = List.filled(allowance + 1, check_ages).join("\n")
    refusal = "refused over_allowance: try again in {period.seconds()} s"
    expect send("red", lines).lines() == List.filled(allowance, ages_answer) + [refusal]
  })
}

test "two tokens of one team share its allowance and its list of queries" {
  with_baseline(() => {
    expect send("spare", "login team {token_of("spare")}") == "ok red"
    for connection in ["red", "spare", "red", "spare", "red"] {
      expect send(connection, check_ages) == ages_answer
    }

    for connection in ["red", "spare"] {
      expect code(send(connection, check_ages)) == "refused over_allowance"
    }

    expect send("ada", "queries red").starts_with("ok 7\n")
  })
}

test "a team that fills its list of recent queries gets no more answers for it" {
  with_baseline(() => {
    // Each round has five answers and six refusals, so the list reaches its limit of 200.
    lines = List.filled(11, check_ages).join("\n")
    for _ in 0..22 {
      expect send("red", lines).lines().map(reply => code(reply))
        == List<Text>.filled(5, ages_answer) + List<Text>.filled(6, "refused over_allowance")
      wait(1m)
    }

    // Ada's first connection has been closed for its silence.
    log_in_ada("later")
    expect send("later", "queries red").starts_with("ok 200\n")
  })
}

test "each team has an allowance for each baseline" {
  with_baseline(() => {
    use_up_allowance()
    log_in_team("blue", "blue")
    expect send("blue", check_ages) == ages_answer

    expect send("ada", "load pets 1 cat=5 dog=5") == "ok"
    expect send("red", "check pets cat=1 dog=1") == "ok stable cat dog"
  })
}

test "reconnecting, reloading, a new minimum and a new date don't refill an allowance" {
  with_baseline(() => {
    use_up_allowance()
    close("red")
    log_in_team("red", "red")
    expect send("ada", load_ages) == "ok"
    expect send("ada", "minimum ages 5") == "ok"
    move_clock(48h)
    expect code(send("red", check_ages)) == "refused over_allowance"
  })
}

test "a refused batch uses up a query too" {
  (batch, reason) = each(
    ("young=5000", "wrong_bins"),
    ("young=1 middle=1 old=1 unknown=1", "thin_batch"),
    ("young=5000 middle=5000 old=5000 unknown=5000", "thin_reference"),
  )
  with_baseline(() => {
    expect send("ada", "minimum ages 2000") == "ok"
    for _ in 0..5 {
      expect code(send("red", "check ages {batch}")) == "refused {reason}"
    }

    expect code(send("red", "check ages {batch}")) == "refused over_allowance"
  })
}

test "a team's connections share its allowance, even when they ask at once" {
  with_baseline(() => {
    for i in 0..8 { log_in_team("red-{i}", "red") }
    replies = simulate(only: [], () => tasks.map_index(8, i => code(send("red-{i}", check_ages))))
    expect replies.count(reply => reply == ages_answer) == 5
    expect replies.count(reply => reply == "refused over_allowance") == 3
  })
}

// The new reference is thin by its own minimum, but wouldn't be by the old one.
test "a query during a reload meets the old baseline or the new one, and never a mix" {
  with_baseline(() => {
    (reply, _) = simulate(
      only: [],
      () => tasks.all(
        () => send("red", check_ages),
        () => send("ada", "load ages 100 young=50 middle=50 old=50 unknown=5000"),
      ),
    )
    expect reply == ages_answer or code(reply) == "refused thin_reference"
  })
}

// ## A desk that's short of memory

// Red has asked before, and blue hasn't.
test "with no room left, each check gets the first refusal that applies, and is logged" {
  with_baseline(() => {
    expect send("ada", "load pets 1 cat=5 dog=5") == "ok"
    use_up_allowance()
    log_in_team("blue", "blue")
    runtime.simulate_memory_shortage(true)

    for (team, baseline, bins, reason) in [
      ("red", "heights", "tall=1", "no_such_baseline"),
      ("blue", "heights", "tall=1", "no_such_baseline"),
      ("red", "ages", "young=1", "over_allowance"),
      ("red", "pets", "cat=1 dog=1", "full"),
      ("blue", "pets", "cat=1 dog=1", "full"),
      ("blue", "pets", "cat=1", "full"),
      ("blue", "pets", "cat=1 dog=0", "full"),
    ] {
      since = checkpoint()
      expect code(send(team, "check {baseline} {bins}")) == "refused {reason}"
      expect since.log_lines()
        == ["warn: query refused team=\"{team}\" baseline=\"{baseline}\" reason=\"{reason}\""]
    }

    expect send("blue", "quit") == "ok"
  })
}

test "queries that are refused as full use up nothing, even when they come at once" {
  with_baseline(() => {
    for i in 0..8 { log_in_team("red-{i}", "red") }
    runtime.simulate_memory_shortage(true)
    expect tasks.map_index(8, i => send("red-{i}", check_ages))
      == List<Text>.filled(8, "refused full: the desk has no room to count this query")

    runtime.simulate_memory_shortage(false)
    use_up_allowance()
    expect code(send("red", check_ages)) == "refused over_allowance"
  })
}

fn send_all(lines: [Text]) {
  oks = "ok\n".repeat(lines.size)
  reply =
    write_bytes_until("ada", "{lines.join("\n")}\n", 1m, so_far => so_far.bytes().size >= oks.size)
  expect reply.bytes() == oks.bytes
}

// The list is over the 64 KB that the simulated network holds for a client that isn't reading.
test "a stalled list is cut off only if it holds memory that's short, and is otherwise unchanged" {
  (is_short, changes) = (each(false, true), each(500, 501))
  with_server(() => {
    names = List.filled_by(1_500, i => i.zero_pad(64))
    send_all(names.map(name => "load {name} 1 a=5"))
    log_in_ada("slow")
    runtime.simulate_memory_shortage(is_short)

    first = write_bytes("slow", "baselines\n", 0s).bytes()
    send_all(names.last_items(changes).map(name => "remove {name}"))
    wait(4500ms)
    rest = write_bytes("slow", "", 1s)
    expect rest.is_closed() == (is_short and changes > 500)
    if not rest.is_closed() {
      expect (first + rest.bytes()).utf8_lossy()
        == "ok 1500\n{names.map(name => "{name} 1 1\n").join("")}"
    }
  })
}

// ## Recent queries and the log

test "an administrator sees each team's queries, with when they were made and how they ended" {
  with_baseline(() => {
    began = Clock.now()
    make_assorted_queries()

    lines = send("ada", "queries red").lines().map(line => Text(line))
    expect lines[0] == "ok 7"
    expect lines[1..].map(line => line.split(' ').list()[1..].join(" ")) == [
      "heights refused no_such_baseline",
      "ages refused thin_batch",
      "ages shifting young unknown middle",
      "ages shifting young unknown middle",
      "ages shifting young unknown middle",
      "ages shifting young unknown middle",
      "ages refused over_allowance",
    ]
    expect time.parse(lines[1].cut(' ').0) is some(at) and began <= at <= Clock.now()

    expect send("ada", "queries blue") == "ok 0"
    expect code(send("ada", "queries green")) == "refused no_such_team"
  })
}

// The list is about 41 KB, so it goes out in several pieces.
test "a long list of queries is sent whole, and nothing follows it" {
  [name, a, b, c] = ["n", "a", "b", "c"].map(letter => letter.repeat(64)) else panic("it's four")
  bins = "{a}=5 {b}=5 {c}=5"
  with_options("--allowance 100", () => {
    expect send("ada", "load {name} 1 {bins}") == "ok"
    log_in_team("red", "red")
    for _ in 0..200 { _ = send("red", "check {name} {bins}") }

    listed = send("ada", "queries red")
    expect listed.lines()[0] == "ok 200"
    expect listed.lines()[1..].map(line => Text(line.cut(' ').1 else ""))
      == List<Text>.filled(100, "{name} stable {a} {b} {c}")
        + List<Text>.filled(100, "{name} refused over_allowance")
    expect write_bytes("ada", "quit\n", 1s).bytes() == "ok\n"
  })
}

test "each of an administrator's changes, refusals and bad lines logs just one line" {
  (line, logged) = each(
    ("minimum x 7", `info: minimum set admin="ada" baseline="x"`),
    ("minimum y 7", `warn: request refused caller="ada" reason="no_such_baseline"`),
    ("rename y z", `warn: request refused caller="ada" reason="no_such_baseline"`),
    ("remove y", `warn: request refused caller="ada" reason="no_such_baseline"`),
    ("rename x x", `warn: request refused caller="ada" reason="name_taken"`),
    ("load x 1 a", `info: bad line caller="ada" reason="bad_bin"`),
  )
  with_options(default_options, () => {
    expect send("ada", "load x 10 a=50 b=50") == "ok"
    since = checkpoint()
    _ = send("ada", line)
    expect since.log_lines() == [logged]
  })
}

test "each query and refusal is logged" {
  with_baseline(() => {
    since = checkpoint()
    make_assorted_queries()
    _ = send("red", "queries blue")

    answered = `info: query answered team="red" baseline="ages" band="shifting"`
    expect since.log_lines() == [
      `warn: query refused team="red" baseline="heights" reason="no_such_baseline"`,
      `warn: query refused team="red" baseline="ages" reason="thin_batch"`,
      answered,
      answered,
      answered,
      answered,
      `warn: query refused team="red" baseline="ages" reason="over_allowance"`,
      `warn: request refused caller="red" reason="admins_only"`,
    ]
  })
}

// The allowance is large enough that it doesn't slow the answers. The lines are sent at once, on
// connections with both of the team's tokens.
test "whatever a team sends, it adds 1,000 lines to the log and then 100 a second" {
  line = each("", "queries red", "check heights a=1", "check ages a=1", check_ages)
  with_options("--allowance 10000", () => {
    expect send("ada", load_ages) == "ok"
    log_in_team("blue", "blue")
    connections = List.filled_by(10, i => "red-{i}")
    for i, connection in connections {
      token = token_of(if i % 2 == 0 { "red" } else { "spare" })
      expect send(connection, "login team {token}") == "ok red"
    }

    (since, began) = (checkpoint(), Clock.monotonic())
    _ = tasks.map(connections, connection => write_bytes(connection, "{line}\n".repeat(200), 1s))
    expect 1_000 <= since.log_lines().size <= 1_000 + (Clock.monotonic() - began).ms() / 10

    // Nobody else has to wait, and all of the team's lines are run and logged in the end.
    expect send("blue", check_ages) == ages_answer
    expect send("ada", "minimum ages 10") == "ok"
    wait(11s)
    expect since.log_lines().size == 2_002
  })
}

test "logins that fail add 100 lines a minute to the log, and each still gets its reply" {
  (line, reply) = each(("", "error log_in_first"), ("login team wrong", "refused bad_token"))
  with_server(() => {
    for round in 0..2 {
      since = checkpoint()
      for i in 0..120 { expect code(send("stranger-{round}-{i}", line)) == reply }
      expect since.log_lines().size == 100
      wait(2m)
    }
  })
}

// ## Keeping the reference private

test "no reply or log line has a digit in it, whatever is done with a reference's counts" {
  counts = "a=7311 b=5822 c=9433"
  with_baseline(() => {
    since = checkpoint()
    var replies = List<Text>()
    for line in [
      "load x 10 {counts}",
      "lode x 10 {counts}",
      "load x {counts}",
      "load {counts}",
      "load x 10 {counts} a=7311",
      "load x 10 {counts} 7311",
      "load x 10 {counts},",
      "check x {counts}",
      "minimum x 5822",
    ] {
      replies.push(send("ada", line))
    }

    for line in [
      "check x {counts}",
      "check x a=7311",
      "check x a=1 b=1 c=1",
      "load x 10 {counts}",
    ] {
      replies.push(send("red", line))
    }

    replies.push(send("ada", "minimum x 5823"))
    replies.push(send("red", "check x a=9000 b=9000 c=9000"))
    replies.push(send("stranger", "load x 10 {counts}"))

    // These two explanations give the protocol's fixed limits.
    limits = [BadLine.bad_name.explanation, BadLine.bad_count.explanation]
    expect since.log_lines().size == replies.size
    for text in replies + since.log_lines() + [since.output()] {
      expect not text.trim_suffix(limits[0]).trim_suffix(limits[1]).bytes.any(c => c.is_digit())
    }
  })
}

// Writes the counts as the bins b0, b1 and so on.
fn bins_text(counts: [Int]) -> Text {
  List.filled_by(counts.size, i => "b{i}={counts[i]}").join(" ")
}

test "a load's reply and log line are the same however many bins it has" {
  with_server(() => {
    lines: List<Text> = ["load week 10 a=4137 b=20 c=20 d=20 e=20 f=20 g=20"]
    others = List.filled_by(40, i => "load week 10 {bins_text(List.filled(i + 1, 4_137))}")
    for line in lines + others {
      since = checkpoint()
      expect send("ada", line) == "ok"
      expect since.log_lines() == [`info: baseline loaded admin="ada" baseline="week"`]
    }
  })
}

// Returns every reply and log line when red tries some batches on a reference.
fn seen_with(minimum: Int, reference: [Int], batches: [List<Int>]) -> List<Text> {
  var seen = List<Text>()
  with_options("--allowance 1000", () => {
    since = checkpoint()
    log_in_team("red", "red")
    seen.push(send("ada", "load x {minimum} {bins_text(reference)}"))
    for batch in batches { seen.push(send("red", "check x {bins_text(batch)}")) }

    // This leaves out the time that each line begins with.
    for line in send("ada", "queries red").lines() { seen.push(line.cut(' ').1 else "") }
    seen.append(since.log_lines())
    seen.push(since.output())
  })

  seen
}

// Tripling a reference keeps its shares, and so its answers. The batches have up to eight bins, and
// guess each count of either reference, and its total, in the first bin or in all of them.
test "guessing a count gets the same replies and log lines, whether it's right or wrong" {
  lowest = each(2, 70)
  reference = [500, lowest, 1_300]
  tripled = reference.map(count => 3 * count)
  var batches = List<List<Int>>()
  for guess in reference + tripled + [reference.sum(), tripled.sum()] {
    for size in 1..=8 {
      batches.push(List.filled(size, guess))
      batches.push([guess] + List.filled(size - 1, 40))
    }
  }

  batches.append([reference, tripled])
  seen = seen_with(10, reference, batches)
  expect seen == seen_with(10, tripled, batches)
  expect seen.any(
    text => text.starts_with(if lowest < 10 { "refused thin_ref" } else { "ok drifted" })
  )
}

// Both references round to a=3140 b=6860, and the band changes between these two batches.
test "where the band changes doesn't give away the last digit of a count" {
  reference = each("a=3135 b=6865", "a=3144 b=6856")
  with_baseline(() => {
    expect send("ada", "load x 10 {reference}") == "ok"
    expect send("red", "check x a=4675 b=5325") == "ok stable a b"
    expect send("red", "check x a=4676 b=5324") == "ok shifting a b"
  })
}

// One bin of a rounded reference, in multiples of the minimum. A reference that rounds to it may
// have its running total anywhere within half a minimum, and `offset` picks the place.
type Multiples = Int where 2 <= it <= 50
data RoundedBin { multiples: Multiples, offset: u16 }
type RoundedBins = List<RoundedBin> where 1 <= it.size <= 8
type Coarseness = Int where 2 <= it <= 1_000
type Scale = Int where 1 <= it <= 3

fn counts_that_round_to(bins: [RoundedBin], minimum: Int) -> List<Int> {
  var counts = List<Int>()
  for at, bin in bins {
    rounded_total = minimum * bins[..=at].sum(each => each.multiples)
    counts.push(rounded_total - minimum / 2 + Int(bin.offset) % minimum - counts.sum())
  }

  counts
}

// The team guesses at both references exactly, which would leave every bin tied, and one row off.
test "references with the same rounded shares give the same replies and log lines" (
  bins: RoundedBins,
  minimum: Coarseness,
  scale: Scale,
) {
  uneven = counts_that_round_to(bins, minimum)
  round = bins.map(bin => scale * bin.multiples * minimum)
  var batches = List<List<Int>>()
  for guess in [uneven, round] {
    batches.push(guess)
    for at in 0..bins.size {
      batches.push(List.filled_by(bins.size, i => if i == at { guess[i] + 1 } else { guess[i] }))
    }
  }

  seen = seen_with(minimum, uneven, batches)
  expect seen == seen_with(minimum, round, batches)
  expect seen.any(text => text.starts_with("ok stable"))
}

test "a refusal doesn't say which reference bin is thin, or by how much" {
  with_baseline(() => {
    for counts in ["a=9 b=500 c=500", "a=500 b=0 c=500", "a=3 b=2 c=1"] {
      expect send("ada", "load x 10 {counts}") == "ok"
      expect send("red", "check x a=10 b=10 c=10")
        == "refused thin_reference: the baseline is too thin to answer about"
    }
  })
}

// ## The whole desk, against a plain model

// There are few of each, so that steps often meet.
type TeamToken = red | spare | blue
type BaselineName = x | y
type Minimum = Int where 0 <= it <= 3
type Repeats = Int where 0 <= it <= 2

table Shape | bins: Str  | bin_count: Int | lowest: Int | a: Int | total: Int {
  even      | "a=3 b=3"  | 2              | 3           | 3      | 6
  thin_even | "b=1 a=1"  | 2              | 1           | 1      | 2
  mostly_a  | "a=18 b=2" | 2              | 2           | 18     | 20
  only_a    | "a=2"      | 1              | 2           | 2      | 2
}

fn nearest_multiple(total: Int, minimum: Int) -> F64 {
  if minimum <= 1 { F64(total) } else { (F64(total) / F64(minimum)).round() * F64(minimum) }
}

type Step =
  | check(TeamToken, BaselineName, Shape, repeats: Repeats)
  | load(BaselineName, Minimum, Shape)
  | set_minimum(BaselineName, Minimum)
  | rename(from: BaselineName, to: BaselineName)
  | remove(BaselineName)
  | pause
  | restart(Stop)
  | set_shortage(Bool)

data ModelBaseline { shape: Shape, minimum: Int }
data ModelQuery { team: Text, baseline: BaselineName, minute: Int }

// A team may make two queries about a baseline in 90 s, so one counts in its minute and the next.
type Model {
  baselines: Map<BaselineName, ModelBaseline> = Map(),
  spent: List<ModelQuery> = [],
  minute: Int = 0,
  is_short_of_memory: Bool = false,
}

fn Model.check(edit self, team: Str, baseline: BaselineName, batch: Shape) -> Text {
  ModelBaseline { shape, minimum } = @baselines.get(baseline) else return "refused no_such_baseline"
  recent = @spent.count(
    past => past.team == team and past.baseline == baseline and past.minute >= @minute - 1
  )
  if recent >= 2 { return "refused over_allowance" }
  if @is_short_of_memory { return "refused full" }

  @spent.push(ModelQuery { team, baseline, minute: @minute })
  if batch.bin_count != shape.bin_count { return "refused wrong_bins" }
  if batch.lowest < minimum { return "refused thin_batch" }
  if shape.lowest < minimum { return "refused thin_reference" }
  if batch.bin_count == 1 { return "ok stable a" }

  // These are the shares of a. In no shape is b the larger bin, so it moves more if either moves.
  expected = nearest_multiple(shape.a, minimum) / nearest_multiple(shape.total, minimum)
  actual = F64(batch.a) / F64(batch.total)
  if actual == expected { return "ok stable a b" }
  index = (actual - expected) * (actual / expected * (1.0 - expected) / (1.0 - actual)).ln()
  if index >= 0.25 {
    "ok drifted b a"
  } else if index >= 0.1 {
    "ok shifting b a"
  } else {
    "ok stable b a"
  }
}

// Each team's latest query under the new name is the later of its latest under the two names, and
// so on back.
fn Model.rename(edit self, from: BaselineName, to: BaselineName) -> Text {
  if not @baselines.has(from) { return "refused no_such_baseline" }
  if @baselines.has(to) { return "refused name_taken" }
  if @is_short_of_memory { return "refused full" }

  @baselines[to] = @baselines.swap_remove(from) else panic("it was just found")
  for team in ["red", "blue"] {
    (brought, found) = (@minutes(team, from), @minutes(team, to))
    @spent.retain(past => past.team != team or past.baseline != to)
    for i in 0..max(brought.size, found.size) {
      minute = max(brought.get(i) else 0, found.get(i) else 0)
      @spent.push(ModelQuery { team, baseline: to, minute })
    }
  }

  "ok"
}

// The latest is first.
fn Model.minutes(self, team: Str, baseline: BaselineName) -> List<Int> {
  asked = @spent.filter(past => past.team == team and past.baseline == baseline)
  asked.map(past => past.minute).sorted().reversed()
}

fn Model.listing(self) -> Text {
  lines = @baselines.map((name, kept) => "\n{name.name} {kept.minimum} {kept.shape.bin_count}")
  "ok {lines.size}{lines.sorted().join("")}"
}

fn log_in_tokens(tokens: [TeamToken]) {
  for token in tokens { _ = send(token.name, "login team {token_of(token.name)}") }
}

// Nine steps can't leave a connection silent for the ten minutes that would close it.
type Steps = List<Step> where it.size <= 9

test "the desk agrees with a plain model" (first: Shape, minimum: Minimum, steps: Steps) {
  with_options("--allowance 2 --period 90s", () => {
    log_in_tokens(TeamToken.all)

    var model = Model {}
    for step in [Step.load(:x, minimum, first)] + steps {
      match step {
        :check(token, name, batch, repeats) => for _ in 0..=repeats {
          team = if token is :blue { "blue" } else { "red" }
          expect code(send(token.name, "check {name.name} {batch.bins}"))
            == model.check(team, name, batch)
        }
        :load(name, lowest, shape) if model.is_short_of_memory => {
          expect code(send("ada", "load {name.name} {lowest} {shape.bins}")) == "refused full"
        }
        :load(name, lowest, shape) => {
          expect send("ada", "load {name.name} {lowest} {shape.bins}") == "ok"
          model.baselines[name] = ModelBaseline { shape, minimum: lowest }
        }
        :set_minimum(name, lowest) => {
          reply = code(send("ada", "minimum {name.name} {lowest}"))
          expect reply == if model.baselines.has(name) { "ok" } else { "refused no_such_baseline" }
          if edit model.baselines.get(name) is some(baseline) { baseline.minimum = lowest }
        }
        :rename(from, to) => {
          expect code(send("ada", "rename {from.name} {to.name}")) == model.rename(from, to)
        }
        :remove(name) => {
          reply = code(send("ada", "remove {name.name}"))
          expect reply == if model.baselines.has(name) { "ok" } else { "refused no_such_baseline" }
          _ = model.baselines.swap_remove(name)
        }
        :pause => {
          wait(1m)
          model.minute += 1
        }
        :restart(how) => {
          restart(how, "--allowance 2 --period 90s")
          for token in ["spare", "blue"] { close(token) }
          log_in_tokens([:spare, :blue])
          runtime.simulate_memory_shortage(model.is_short_of_memory)
        }
        :set_shortage(is_on) => {
          runtime.simulate_memory_shortage(is_on)
          model.is_short_of_memory = is_on
        }
      }
    }

    expect send("ada", "baselines") == model.listing()
  })
}

// ## Restarts

test "baselines, minimums, removals, used queries and recent queries outlast any stop" {
  how = each(Stop.all)
  with_baseline(() => {
    make_assorted_queries()
    for line in ["load t 10 d=15 c=15 b=15 a=15", "minimum t 1", "load x 1 a=1", "remove x"] {
      expect send("ada", line) == "ok"
    }

    listed = send("ada", "queries red")

    // The first start replays the changes, and the second reads the journal that it rewrote.
    for _ in 0..2 {
      restart(how, one_minute_period)
      expect send("ada", "baselines") == "ok 2\nages 10 4\nt 1 4"
      expect send("ada", "queries red") == listed
    }

    expect send("red", even_batch) == "ok stable a b c"
    expect code(send("red", check_ages)) == "refused over_allowance"
  })
}

test "the state is kept in the folder that --data names, which is data by default" {
  with_baseline(() => {
    restart(:sigterm, "--data other/desk")
    expect send("ada", "baselines") == "ok 0"
    restart(:sigterm, "--data data")
    expect send("ada", "baselines") == "ok 1\nages 10 4"
  })
}

// Runs on a desk where red has had three answers about ages, and blue one.
fn with_used_queries(scenario: fn()) {
  with_options(default_options, () => {
    expect send("ada", "baselines") == "ok 0"
    expect send("ada", load_ages) == "ok"
    for team in ["red", "blue"] { log_in_team(team, team) }
    for team in ["red", "red", "red", "blue"] { expect send(team, check_ages) == ages_answer }
    close("blue")
    scenario()
  })
}

fn tokens_for(teams: [Str]) -> Text {
  "TEAM_TOKENS={teams.map(team => "{team}:{token_of(team)}").join(",")}"
}

test "a team's used and recent queries go by its name, whatever its token is" {
  with_used_queries(() => {
    before = send("ada", "queries red")
    start(["TEAM_TOKENS=red:{token_of("new")}"])
    close("ada")
    log_in_ada()
    expect send("new", "login team {token_of("new")}") == "ok red"
    expect_answers_left("new", 2)
    after = send("ada", "queries red")
    expect after.lines()[0] == "ok 6" and after.lines()[1..4] == before.lines()[1..]

    start_with(tokens_for(["red"]))
    expect_answers_left("red", 0)
  })
}

test "a team that has no token can't be asked about, but its queries are kept for its return" {
  with_used_queries(() => {
    listed = send("ada", "queries blue")
    restart(:sigterm, tokens_for(["red"]))
    expect code(send("ada", "queries blue")) == "refused no_such_team"

    restart(:sigterm, tokens_for(["red", "blue"]))
    expect send("ada", "queries blue") == listed
    log_in_team("blue", "blue")
    expect_answers_left("blue", 4)
  })
}

test "a kill straight after a load, a new minimum or a refused batch undoes none of them" {
  with_used_queries(() => {
    expect send("ada", "load t 10 d=15 c=15 b=15 a=15") == "ok"
    restart(:kill, default_options)
    expect send("red", even_batch) == "ok shifting b d a"
    expect send("ada", "minimum t 1") == "ok"
    restart(:kill, default_options)
    expect send("red", even_batch) == "ok stable a b c"
    for _ in 0..3 {
      expect code(send("red", "check t a=15")) == "refused wrong_bins"
      restart(:kill, default_options)
    }

    expect code(send("red", even_batch)) == "refused over_allowance"
  })
}

test "a removed baseline stays gone after a restart, and its queries stay listed and counted" {
  with_used_queries(() => {
    expect_answers_left("red", 2)
    for line in ["load t 1 d=15 c=15 b=15 a=15", "load Z 0 a=5 b=5"] {
      expect send("ada", line) == "ok"
    }

    expect send("ada", "baselines") == "ok 3\nZ 0 2\nages 10 4\nt 1 4"
    for line in ["baselines", "remove t"] {
      expect code(send("red", line)) == "refused admins_only"
    }

    expect send("ada", "remove ages") == "ok"
    expect code(send("ada", "remove ages")) == "refused no_such_baseline"

    restart(:sigterm, default_options)
    expect send("ada", "baselines") == "ok 2\nZ 0 2\nt 1 4"
    expect code(send("red", check_ages)) == "refused no_such_baseline"
    listed = send("ada", "queries blue")
    expect listed.starts_with("ok 1\n") and listed.ends_with(" ages shifting young unknown middle")
    expect send("ada", load_ages) == "ok"
    expect_answers_left("red", 0)
  })
}

test "a new allowance applies to the queries already used" {
  with_used_queries(() => {
    expect_answers_left("red", 2)
    for line in ["remove ages", load_ages] { expect send("ada", line) == "ok" }
    restart(:sigterm, "--allowance 7")
    expect_answers_left("red", 2)

    restart(:sigterm, "--allowance 1 {tokens_for(["red", "blue", "green"])}")
    for team in ["blue", "green"] { log_in_team(team, team) }
    expect_answers_left("blue", 0)
    expect_answers_left("green", 1)
  })
}

test "time spent stopped counts towards a period" {
  options = "--allowance 1 --period 5s"
  with_options(options, () => {
    expect send("ada", load_ages) == "ok"
    log_in_team("red", "red")
    expect send("red", check_ages) == ages_answer
    restart(:sigterm, options)
    reply = send("red", check_ages)
    expect any seconds in 1..=5 { reply == "refused over_allowance: try again in {seconds} s" }

    send_sigterm()
    wait(6s)
    start_with(options)
    expect send("red", check_ages) == ages_answer
  })
}

fn expect_wait(seconds: Int) {
  reply = send("red", check_ages)
  expect any near in seconds - 2..=seconds {
    reply == "refused over_allowance: try again in {near} s"
  }
}

test "a wall clock that's set while the desk runs makes no difference at the next start" {
  (how, jump) = (each(Stop.all), each(48h, -48h))
  with_baseline(() => {
    use_up_allowance()
    wait(10s)
    move_clock(jump)
    wait(10s)
    stop(how)
    wait(10s)
    start_with(one_minute_period)
    expect_wait(30)
  })
}

test "time spent stopped is never less than zero, and the time before the stop still counts" {
  (how, seconds) = each((Stop.sigterm, 210), (Stop.kill, 240))
  with_options("--period 5m", () => {
    expect send("ada", load_ages) == "ok"
    log_in_team("red", "red")
    use_up_allowance()
    wait(90s)  // A kill loses the part of this that came after the last reading, a minute in.
    stop(how)
    move_clock(-48h)
    start_with("--period 5m")
    expect_wait(seconds)

    // The clock's new setting is the one that the next stop is measured by.
    restart(:sigterm, "--period 5m")
    expect_wait(seconds)
    stop(how)
    wait(4m)
    start_with("--period 5m")
    expect_answers_left("red", 5)
  })
}

test "a new period applies to the queries already used" {
  with_baseline(() => {
    use_up_allowance()
    restart(:sigterm, "--period 5m")
    wait(2m)
    expect_answers_left("red", 0)
    restart(:sigterm, "--period 2m")
    expect_answers_left("red", 5)
  })
}

fn journal_contains(part: [u8]) -> Bool {
  journal_files.any(file => read_file_bytes(file) is some(saved) and saved.contains(part))
}

test "tokens and batches' counts are never saved" {
  with_baseline(() => {
    expect send("red", "check ages young=250 middle=330 old=220 unknown=987654321")
      .starts_with("ok")
    expect code(send("red", "check ages stray=987654321")) == "refused wrong_bins"
    restart(:kill, one_minute_period)

    // The last two lines show that the searches would find them.
    count = u32(987_654_321).le_bytes()
    expect not journal_contains(count)
    for text in ["secret-test-token", "987654321", "stray"] {
      expect count_writes_containing(text) == 0
    }

    expect send("ada", "load x 1 stray=987654321") == "ok"
    expect journal_contains(count) and count_writes_containing("stray") > 0
  })
}

test "queries that have come back are dropped, and later ones still count after a restart" {
  how = each(Stop.all)
  with_baseline(() => {
    for _ in 0..3 { expect send("red", check_ages) == ages_answer }
    wait(30s)
    for _ in 0..2 { expect send("red", check_ages) == ages_answer }
    wait(32s)

    // The longer period would count the first three again, had they been kept.
    restart(how, "--period 1h")
    expect_answers_left("red", 3)
  })
}

test "a removed or replaced baseline leaves the folder within the hour, or at the next start" {
  (line, is_restarted) = (each("remove ages", "load ages 1 a=1"), each(false, true))
  with_baseline(() => {
    restart(:sigterm, one_minute_period)
    expect send("ada", line) == "ok"
    expect count_files_containing("young") == 1
    if is_restarted { restart(each(Stop.all), one_minute_period) } else { wait(61m) }
    expect count_files_containing("young") == 0
  })
}

// ## A disk that fails

test "a command that can't be saved gets not_saved, and shows nothing of an answer" {
  fault = each(DiskFault.full, DiskFault.error)
  (connection, line) = each(
    ("red", check_ages),
    ("red", "check ages young=1"),
    ("ada", "load ages 5 a=5 b=5"),
    ("ada", "minimum ages 5"),
    ("ada", "rename ages years"),
    ("ada", "remove ages"),
  )
  with_baseline(() => {
    since = checkpoint()
    set_disk_fault(fault)
    expect send_slowly(connection, line)
      == "error not_saved: the desk couldn't save that, though it may still have taken effect"
    expect since.was_logged("request not saved caller=\"{connection}\" baseline=\"ages\"")

    // A change that the journal took is made, and logged, even if its sync then fails.
    expect since.log_lines().count(logged => logged.contains(`baseline="ages"`))
      == if fault is :full { 1 } else { 2 }

    set_disk_fault(:ok)
    wait(10s)
    expect send("ada", "load pets 1 cat=5 dog=5") == "ok"
    expect send("red", "check pets cat=1 dog=1") == "ok stable cat dog"

    // Whatever took effect has been saved by now.
    seen = [send("ada", "baselines"), send("ada", "queries red")]
    restart(:power_cut, one_minute_period)
    expect [send("ada", "baselines"), send("ada", "queries red")] == seen
  })
}

test "a failing disk doesn't stop the listings, or a refusal that uses up no query" {
  fault = each(DiskFault.full, DiskFault.error)
  with_baseline(() => {
    use_up_allowance()
    set_disk_fault(fault)
    expect code(send("red", check_ages)) == "refused over_allowance"
    expect code(send("red", "check heights a=1")) == "refused no_such_baseline"
    expect send_slowly("ada", "baselines") == "ok 1\nages 10 4"
    expect send_slowly("ada", "queries red").starts_with("ok ")
    set_disk_fault(:ok)
  })
}

test "a removal or a rename that wasn't saved doesn't pass for done when it's sent again" {
  line = each("remove ages", "rename ages years")
  with_baseline(() => {
    set_disk_fault(:error)
    for _ in 0..2 { expect code(send_slowly("ada", line)) == "error not_saved" }

    set_disk_fault(:ok)
  })
}

test "whatever fails, what got ok is kept, and no team gets more than its allowance" {
  with_options("--allowance 2", () => {
    for line in [load_ages, "load t 10 a=15 b=15", "load x 1 a=1"] {
      expect send("ada", line) == "ok"
    }

    for i in 0..3 { log_in_team("red-{i}", "red") }
    (changes, checks) = simulate(
      () => tasks.all(
        () => ["load new 3 a=5", "minimum t 1", "remove x"].map(line => send("ada", line)),
        () => tasks.map_index(3, i => send("red-{i}", check_ages)),
      )
    )

    wait(10s)
    log_in_team("red", "red")
    expect send("red", "check t a=15 b=15").starts_with("ok")
    restart(:power_cut, "--allowance 2")
    listed = send("ada", "baselines").lines().map(line => Text(line))
    expect listed.has("ages 10 4")
    expect changes[0] != "ok" or listed.has("new 3 1")
    expect listed.has("t 1 2") or (changes[1] != "ok" and listed.has("t 10 2"))
    expect changes[2] != "ok" or not listed.has("x 1 1")

    // A query is either both counted and recorded, or neither.
    recorded = send("ada", "queries red").count(" ages shifting")
    expect checks.count(reply => reply == ages_answer) <= recorded <= 2
    expect_answers_left("red", 2 - recorded)
  })
}

test "whatever fails, a renamed baseline has just one name, and the new one if it got ok" {
  with_options(default_options, () => {
    expect send("ada", load_ages) == "ok"
    log_in_team("red", "red")
    for _ in 0..3 { expect send("red", check_ages) == ages_answer }
    reply = simulate(() => send("ada", "rename ages years"))

    restart(:power_cut, default_options)
    listed = send("ada", "baselines")
    name = if listed.contains("years") { "years" } else { "ages" }
    expect listed == "ok 1\n{name} 10 4"
    expect reply != "ok" or name == "years"
    expect_answers_left("red", 2, name)
  })
}

// ## A folder that can't be used

fn expect_no_start(folder: Str, problem: Str) {
  // The first try mustn't leave a folder that the second takes for a new one.
  for _ in 0..2 {
    since = checkpoint()
    start(arguments("--data {folder}"))
    expect since.exit_codes() == [1] and since.output() == ""
    expect since.was_logged("the data folder is {problem}")
    for secret in ["young", "4000", "3000"] { expect not since.was_logged(secret) }
  }
}

type Damage = scrambled | zeroed | emptied | deleted | one_count_changed

test "a damaged folder stops the desk, which never starts empty instead" {
  (how, damage) = (each(Stop.all), each(Damage.all))
  with_baseline(() => {
    expect send("red", check_ages) == ages_answer
    stop(how)
    for file in journal_files + ["data/desk.end"] {
      saved = read_file_bytes(file) else continue
      match damage {
        :scrambled => write_file(file, Random.bytes(saved.size))
        :zeroed => write_file(file, List.filled(saved.size, u8(0)))
        :emptied => write_file(file, "")
        :deleted => remove_file(file)
        :one_count_changed => {
          write_file(file, saved.replace(u16(4_000).le_bytes(), u16(4_001).le_bytes()))
        }
      }
    }

    expect_no_start("data", "damaged")
  })
}

fn load_twenty_and_use_up_one() {
  for i in 0..20 { expect send("ada", "load n{i} 1 a=5 b=5") == "ok" }
  log_in_team("red", "red")
  for _ in 0..6 { _ = send("red", "check n0 a=5 b=5") }
}

fn expect_twenty_with_one_used_up() {
  expect send("ada", "baselines").starts_with("ok 20\n")
  expect code(send("red", "check n0 a=5 b=5")) == "refused over_allowance"
}

test "after a clean stop, a journal that's cut short is found even if the note of its end is lost" {
  note = each<List<u8>?>(none, some([]), some(List.filled_by(40, i => u8.wrap(i * 151))))
  with_options(default_options, () => {
    load_twenty_and_use_up_one()
    send_sigterm()
    write_file(
      "data/desk.1",
      (read_file_bytes("data/desk.1") else panic("it's the journal"))[..500],
    )
    if note is some(bytes) {
      write_file("data/desk.end", bytes)
    } else {
      remove_file("data/desk.end")
    }

    expect_no_start("data", "damaged")
  })
}

// These are all the files that a desk keeps there, at one time or another.
const folder_files: List<Text> = journal_files
  + ["data/desk.end", "data/desk.torn", "data/creating", "data/started", "data/stopped"]

test "a folder that has lost all but one of its files isn't taken for a new one" {
  kept = each("data/desk.end", "data/desk.0")
  with_options(default_options, () => {
    load_twenty_and_use_up_one()
    send_sigterm()
    for file in folder_files {
      if file != kept and read_file_bytes(file) is not none { remove_file(file) }
    }

    expect_no_start("data", "damaged")
  })
}

type Loss = nothing_lost | removed | emptied | halved | nearly_whole

// Each file has each loss, with each loss of the others. A restart changes which file is which.
test "after a clean stop, whatever files are lost or cut, the desk has everything or won't start" {
  set_time_limit(240s)
  is_restarted = each(false, true)
  with_options(default_options, () => {
    log_in_team("red", "red")
    if is_restarted { restart(:sigterm, default_options) }
    for i in 0..3 {
      expect send("ada", load_ages.replace("ages", "n{i}")) == "ok"
    }

    expect_answers_left("red", 5, "n0")
    seen = [send("ada", "baselines"), send("ada", "queries red")]
    send_sigterm()

    for file in folder_files {
      saved = read_file_bytes(file) else continue
      match each(Loss.all) {
        :nothing_lost => {}
        :removed => remove_file(file)
        :emptied => write_file(file, "")
        :halved => write_file(file, saved[..saved.size / 2])
        :nearly_whole => write_file(file, saved[..saved.size * 4 / 5])
      }
    }

    // README.md gives this limit.
    if folder_files.all(file => read_file_bytes(file) is none) { return }

    since = checkpoint()
    start([])
    if since.output() == "" {
      expect since.exit_codes() == [1] and since.was_logged("the data folder is damaged")
      return
    }

    start_with(default_options)
    expect [send("ada", "baselines"), send("ada", "queries red")] == seen
    expect_answers_left("red", 0, "n0")
  })
}

// Earlier builds left just this marker, however they stopped.
test "a folder from before clean stops were recorded still opens" {
  with_options(default_options, () => {
    load_twenty_and_use_up_one()
    send_sigterm()
    remove_file("data/stopped")
    write_file("data/started", "This folder holds a drift desk's state.\n")
    start_with(default_options)
    expect_twenty_with_one_used_up()
  })
}

test "whatever fails as a desk is created, stopped or started, its folder isn't taken for damaged" {
  step = each("create", "stop", "start")
  with_baseline(() => {
    if step != "stop" { send_sigterm() }
    options = if step == "create" { "--data other" } else { default_options }
    since = checkpoint()
    simulate(() => if step == "stop" { send_sigterm() } else { start(arguments(options)) })

    expect not since.was_logged("damaged")
    restart(:power_cut, options)
    expect send("ada", "baselines") == if step == "create" { "ok 0" } else { "ok 1\nages 10 4" }
  })
}

test "a desk stops and starts on a full disk" {
  with_baseline(() => {
    send_sigterm()
    set_disk_fault(:full)
    start_with(default_options)
    since = checkpoint()
    restart(:sigterm, default_options)
    expect since.was_logged("stop not recorded")
    expect send_slowly("ada", "baselines") == "ok 1\nages 10 4"
    set_disk_fault(:ok)
  })
}

test "a folder that's left alone starts with everything, however the desk stopped" {
  how = each(Stop.all)
  with_options(default_options, () => {
    load_twenty_and_use_up_one()
    restart(how, default_options)
    expect_twenty_with_one_used_up()
  })
}

test "damage to the last command's entry is found, once the desk has outlived it by a second" {
  with_server(() => {
    expect send("ada", load_ages) == "ok"
    wait(1s)
    kill()
    for file in journal_files {
      if read_file_bytes(file) is some(saved) { write_file(file, saved.replace("young", "Young")) }
    }

    expect_no_start("data", "damaged")
  })
}

test "a write that a crash cut short isn't damage" {
  with_baseline(() => {
    expect send("ada", "load pets 1 cat=5 dog=5") == "ok"
    kill()
    for file in journal_files {
      saved = read_file_bytes(file) else continue
      if saved.find_bytes("cat") is some(at) { write_file(file, saved[..at]) }
    }

    start_with(default_options)
    expect send("ada", "baselines") == "ok 1\nages 10 4"
  })
}

test "a folder that can't be made or written stops the desk" {
  is_a_file = each(false, true)
  with_server(() => {
    send_sigterm()
    if is_a_file { write_file("other", "text") } else { set_disk_fault(:full) }
    expect_no_start("other", "unusable")
    set_disk_fault(:ok)
  })
}

// ## Logging in

test "a client that doesn't log in is cut off, and its later lines aren't run" {
  (first_line, reason) = each(
    ("load ages 5 young=500", "error log_in_first"),
    ("login root {token_of("ada")}", "error log_in_first"),
    ("login admin wrong", "refused bad_token"),
    ("login admin {token_of("red")}", "refused bad_token"),
    ("login team {token_of("ada")}", "refused bad_token"),
  )
  with_server(() => {
    since = checkpoint()
    reply = write_bytes("stranger", "{first_line}\nlogin admin {token_of("ada")}\n", 1s)
    expect reply.bytes().utf8_lossy().lines().map(line => code(line)) == [reason]
    expect reply.is_closed()
    expect since.was_logged(reason.cut(' ').1 else panic("a reason has two words"))
    expect not since.was_logged("secret-test-token")
  })
}

test "a team can't do an administrator's work" {
  with_server(() => {
    log_in_team("red", "red")
    expect code(send("red", "load ages 0 young=1 old=1")) == "refused admins_only"
    expect code(send("red", "minimum ages 0")) == "refused admins_only"
    expect code(send("red", "rename ages years")) == "refused admins_only"
    expect code(send("red", "remove ages")) == "refused admins_only"
    expect code(send("red", "baselines")) == "refused admins_only"
    expect code(send("red", "queries blue")) == "refused admins_only"
  })
}

test "an administrator can't check a batch" {
  with_baseline(() => { expect code(send("ada", check_ages)) == "refused teams_only" })
}

test "a line's errors come before the caller's role, and the role before what the line names" {
  with_options(default_options, () => {
    log_in_team("red", "red")
    for (connection, line, reply) in [
      ("red", "load x 1 a=5 a=6", "error repeated_bin"),
      ("red", "rename x", "error bad_command"),
      ("red", "queries nobody", "refused admins_only"),
      ("ada", "check x a=0", "error no_counts"),
      ("ada", "check x a=1", "refused teams_only"),
      ("ada", "queries ada", "refused no_such_team"),
    ] {
      expect code(send(connection, line)) == reply
    }
  })
}

test "the server won't start with a token in both roles, or a name that a command can't give" {
  setting = each(
    "TEAM_TOKENS=red:{token_of("ada")}",
    "TEAM_TOKENS=red team:{token_of("red")}",
    "ADMIN_TOKENS=ada b:{token_of("ada")}",
  )
  with_server(() => {
    send_sigterm()
    since = checkpoint()
    start([setting])
    expect since.exit_codes() == [2]
  })
}

// ## Connections

test "quit closes the connection" {
  with_server(() => {
    reply = write_bytes("ada", "quit\n", 1s)
    expect reply.bytes() == "ok\n" and reply.is_closed()
  })
}

test "a line that isn't a command is answered with the list of commands" {
  with_server(() => {
    expect send("ada", "help").starts_with("error bad_command: the commands are `check BASELINE")
  })
}

test "a mistake in a baseline is explained, and the client can try again" {
  with_server(() => {
    expect send("ada", "load ages 5 young=500 old") == "error bad_bin: write each bin as NAME=COUNT"
    expect send("ada", "load ages 5 young=500 old=200\r") == "ok"
  })
}

test "a line that's too long closes the connection" {
  with_server(() => {
    expect code(send("ada", "x".repeat(200_000))) == "error too_long"
  })
}

test "a login may have 1 KiB and a later line 128 KiB, and no more" {
  with_server(() => {
    login = "login team {token_of("red")}"
    expect send("red", login.pad_end(1_024)) == "ok red"
    expect code(send("stranger", login.pad_end(1_025))) == "error too_long"

    expect send("ada", load_ages.pad_end(131_072)) == "ok"
    reply = write_bytes("ada", "{load_ages.pad_end(131_073)}\n", 1s)
    expect reply.bytes().starts_with("error too_long") and reply.is_closed()
  })
}

test "a connection is closed after 10 minutes of silence, or 30 seconds of one line" {
  (sent, limit) = each(("", 10m), ("queries r", 30s))
  with_server(() => {
    expect not write_bytes("ada", sent, limit - 2s).is_closed()
    expect write_bytes("ada", "", 4s).is_closed()
  })
}

test "a line that's an error uses up no query, and isn't listed" {
  with_baseline(() => {
    for _ in 0..5 {
      expect code(send("red", "check ages young=0")) == "error no_counts"
    }

    expect send("ada", "queries red") == "ok 0"
    use_up_allowance()
  })
}

test "a shutdown doesn't wait for an idle client" {
  with_server(() => {
    expect send("ada", "load ages 5 young=500 old=200") == "ok"
    since = checkpoint()
    send_sigterm()
    expect since.exit_codes() == [0]
    expect checkpoint().at - since.at < 1000
  })
}

test "a shutdown doesn't wait for a team that's being slowed" {
  with_baseline(() => {
    _ = write_bytes("red", "check heights a=1\n".repeat(3_000), 1s)
    since = checkpoint()
    send_sigterm()
    expect since.exit_codes() == [0]
    expect checkpoint().at - since.at < 2000
  })
}
