const answer: Outcome = :answered(Drift { band: :stable, moved: ["a"] })

// Each query's time is its place in `outcomes`, in seconds. Returns the times that were kept.
fn kept_after(outcomes: [Outcome]) -> List<Int> {
  var history = History()
  for i, outcome in outcomes {
    history.record(Query { at: Moment.from_seconds(i), baseline: "ages", outcome })
  }

  history.queries.map(query => query.at.seconds())
}

test "the latest 100 answers are kept, oldest first" {
  expect kept_after(List.filled(130, answer)) == List.filled_by(100, i => 30 + i)
}

test "refusals push out older refusals, and never an answer" {
  refusal = each(Outcome.refused(:no_such_baseline), Outcome.refused(:over_allowance(1s)))
  outcomes = List.filled_by(500, i => if i == 7 { answer } else { refusal })
  expect kept_after(outcomes) == [7] + List.filled_by(100, i => 400 + i)
}
