import codec
import ./history { Outcome }
import ./psi { Drift }

// Folders hold these bytes, so don't change them to suit the code.
test "each way that a query can end is saved as it always was" {
  (outcome, ending) = each(
    (
      Outcome.answered(Drift { band: :shifting, moved: ["b", "a"] }),
      "dee882411ed32d6241624161c00781",
    ),
    (Outcome.refused(:over_allowance(90s)), "ec721b804a5d05"),
    (Outcome.refused(:no_such_baseline), "4fb1c0273b"),
    (Outcome.refused(:wrong_bins), "4fb1c08c42"),
    (Outcome.refused(:thin_batch), "4fb1c03710"),
    (Outcome.refused(:thin_reference), "4fb1c02344"),
    (Outcome.refused(:full_for_query), "4fb1c0a216"),
  )
  before = "82333dad4261c22d8d4372656483ad42ba7508811e008098281765064178c1"
  after = "82338ad8c61e0080982817650605"
  saved = codec.from_hex("{before}{ending}{after}") else panic("it's hex")

  at = Moment.from_seconds(1_800_000_000)
  query = Query { at, baseline: "x", outcome }
  expect encode(Entry { at: Reading { time: 5, wall: at }, edits: [:query("red", query)] }) == saved
  expect decode(saved) is some(entry) and entry.edits is [:query(_, read)] and read == query
}
