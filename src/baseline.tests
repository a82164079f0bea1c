const source: Str = embed "baseline.stet"

// These are the bytes that can't be in a name.
const between_words = ascii_set_where(c => not (c.is_letter() or c.is_digit() or c == '_'))

// No claim can say where `reveal` is written, so this reads the source, comments and all. A claim
// in main.stet says who may call the one function that has it.
test "the seal is opened in just one place" {
  expect source.lines().filter(line => line.split_in(between_words).has("reveal"))
    == [`fn Baseline.revealed(self) -> read Histogram { reveal @reference.histogram }`]

  // Another file could open it too, if it were a part of this module.
  expect not source.lines().any(line => line.split_in(between_words).first() == "part")
}
