// The wording of replies and log lines. Nothing here is given a line, a batch or a baseline.
import logging
import ./access { Admin, Team }
import ./histogram { Name }
import ./history { Outcome, Query }
import ./protocol { BadLine }
import ./psi { Drift }
import ./refusal { Refusal }

// ## Replies

pub const not_saved: Text =
  "error not_saved: the desk couldn't save that, though it may still have taken effect"

pub fn outcome_text(outcome: Outcome) -> Text {
  match outcome {
    :answered(drift) => "ok {drift_text(drift)}"
    :refused(reason) => refusal_text(reason)
  }
}

pub fn list_text(queries: [Query]) -> Text {
  var reply = "ok {queries.size}\n"
  for past in queries {
    ending = match past.outcome {
      :answered(drift) => drift_text(drift)
      :refused(reason) => "refused {reason.code}"
    }

    reply.add("{past.at} {past.baseline} {ending}\n")
  }

  reply.shrink_to_fit()
  reply
}

fn refusal_text(reason: Refusal) -> Text {
  text = "refused {reason.code}: {reason.explanation}"
  :over_allowance(wait) = reason else return text
  "{text} in {wait.micros().ceil_div(1_000_000)} s"
}

fn drift_text(drift: Drift) -> Text { "{drift.band.name} {drift.moved.join(" ")}" }

// ## Log lines, and the replies that go with them

pub fn log_query(team: Team, name: Name, outcome: Outcome) uses Log {
  asked: List<(LogLine, LogLine)> = [("team", "{team.name}"), ("baseline", "{name}")]
  match outcome {
    :answered(drift) => logging.info("query answered", asked + [("band", "{drift.band.name}")])
    :refused(reason) => logging.warn("query refused", asked + [("reason", "{reason.code}")])
  }
}

// What an administrator did to a baseline.
pub type Done = loaded | minimum_set | renamed(new_name: Name) | removed

// A minimum isn't logged, since it may have been chosen to match a reference count.
pub fn log_change(admin: Admin, name: Name, done: Done) uses Log {
  fields: List<(LogLine, LogLine)> = [("admin", "{admin.name}"), ("baseline", "{name}")]
  match done {
    :loaded => logging.info("baseline loaded", fields)
    :minimum_set => logging.info("minimum set", fields)
    :renamed(new_name) => logging.info("baseline renamed", fields + [("new_name", "{new_name}")])
    :removed => logging.info("baseline removed", fields)
  }
}

// Logs why a line wasn't understood, and returns the reply.
pub fn report_bad_line(caller: LogLine, reason: BadLine, is_logged: Bool = true) -> Text {
  if is_logged {
    logging.info("bad line", [("caller", caller), ("reason", "{reason.name}")])
  }

  "error {reason.name}: {reason.explanation}"
}

// Logs why a request was refused, and returns the reply.
pub fn report_refusal(caller: LogLine, reason: Refusal, is_logged: Bool = true) -> Text {
  if is_logged {
    logging.warn("request refused", [("caller", caller), ("reason", "{reason.code}")])
  }

  refusal_text(reason)
}

pub fn report_not_saved(caller: Name, baseline: Name) -> Text {
  logging.error("request not saved", [("caller", "{caller}"), ("baseline", "{baseline}")])
  not_saved
}
