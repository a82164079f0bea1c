test "a line that isn't a command says what's wrong with it" {
  expect parse_command("") fails BadLine.bad_command
  expect parse_command("load ages") fails BadLine.bad_command
  expect parse_command("remove") fails BadLine.bad_command
  expect parse_command("remove ages pets") fails BadLine.bad_command
  expect parse_command("baselines ages") fails BadLine.bad_command
  expect parse_command([0xff]) fails BadLine.not_text
  expect parse_command("load a=1 5 b=2") fails BadLine.bad_name
  expect parse_command("load ages 5 young") fails BadLine.bad_bin
  expect parse_command("load ages 5 a=1 b=2 a=3") fails BadLine.repeated_bin
  expect parse_command("load ages 5") fails BadLine.no_counts
  expect parse_command("load ages 0 a=0 b=0") fails BadLine.no_counts
}

test "a count is a whole number, up to the limit" {
  expect parse_count("0") == 0
  expect parse_count("1000000000000") == max_count

  word = each("", "-1", "+1", "1.5", "1e3", "1000000000001", "99999999999999999999999")
  expect parse_count(word) fails BadLine.bad_count
}

test "a name is a short word that's safe to print" {
  for word in ["18-25", "[0,1)", "München", "x".repeat(64)] { expect parse_name(word) == word }
  for word in ["", "a=b", "a\u{1b}[2J", "a\u{202e}b", "x".repeat(65)] {
    expect parse_name(word) fails BadLine.bad_name
  }
}

test "bins are put in order of name, and keep their counts" {
  bins = parse_histogram(["b=1", "c=0", "a=7"]).bins
  expect bins.map(bin => "{bin.name}={bin.count}") == ["a=7", "b=1", "c=0"]
}

test "there can be 1,000 bins and no more" {
  words = List.filled_by(1_001, i => "bin{i}=1").join(" ")
  expect parse_histogram(words.words().list()[..1_000]).bins.size == 1_000
  expect parse_histogram(words.words().list()) fails BadLine.too_many_bins
}

test "a line gets the same error however many bins it has" {
  bins = List.filled_by(each(1_001, 1_002, 5_000), i => "bin{i}=1").join(" ")
  for start in ["check x", "load x 5"] {
    expect parse_command("{start} {bins}") fails BadLine.too_many_bins
    expect parse_command("{start} {bins} last") fails BadLine.bad_bin
    expect parse_command("{start} first=x {bins}") fails BadLine.bad_count
    expect parse_command("{start.replace("x", "=")} {bins}") fails BadLine.bad_name
  }

  expect parse_command("remove {bins}") fails BadLine.bad_command
}

// The claims say what a command holds, but would let every line be turned away.
test "any names and counts can be sent" (name: Name, minimum: Count, bins: List<Bin>) {
  expect parse_command("minimum {name} {minimum}") is :set_minimum(_, _)
  expect parse_command("rename {name} {name}") is :rename(_, _)
  expect parse_command("remove {name}") is :remove(_)
  expect parse_command("queries {name}") is :list_queries(_)

  histogram = Histogram(bins) catch _ { return }
  words = bins.map(bin => "{bin.name}={bin.count}").join(" ")
  expect parse_command("check {name} {words}") is :query(_, batch) and batch == histogram
  expect parse_command("load {name} {minimum} {words}") is :load(_, _)
}
