// Keeps anyone from flooding the log.
//
// A log that falls behind drops lines, so a flood could hide queries. Each line from a team is
// logged, and so a team is slowed. Logins can't be slowed, so only some that fail are logged.
import tasks
import server/listener
import server/rate
import ./access { Team }

const team_pace = rate.Rate { name: "team lines", n: 100, per: 1s, burst: 1_000 }
const logged_failed_logins = rate.Rate { name: "failed logins", n: 100, per: 1m }

pub fn wait_for_turn(edit connection: listener.Connection, team: Team) {
  while not rate.spend(team_pace, team.name, 1) {
    connection.flush()
    if listener.is_draining() or tasks.sleep(1s) is not :woke { fail listener.EndReason.draining }
  }
}

pub fn may_log_failed_login() -> Bool { rate.spend(logged_failed_logins, "anyone", 1) }
