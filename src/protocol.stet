// Parses a line into a command.
import ./access { Role }
import ./baseline { Baseline }
import ./histogram { Bin, Count, Histogram, Name, max_bins, max_count, max_name_size }

// This has room for the most bins, each with the longest name and count.
pub const max_line_size = 128 << 10

pub const max_login_size = 1 << 10

const usage = "`check BASELINE BIN=COUNT ...`, `load BASELINE MINIMUM BIN=COUNT ...`, "
  + "`minimum BASELINE MINIMUM`, `rename OLD NEW`, `remove BASELINE`, `baselines`, "
  + "`queries TEAM` and `quit`"

// The first line of a connection.
pub data Login { role: Role, token: Text }

pub type Command =
  | query(name: Name, batch: Histogram)
  | load(name: Name, baseline: Baseline)
  | set_minimum(name: Name, minimum: Count)
  | rename(old_name: Name, new_name: Name)
  | remove(name: Name)
  | list_baselines
  | list_queries(team: Name)
  | quit

// Why a line isn't a command. It holds nothing of the line, which may have reference counts in it.
pub table BadLine | explanation: Text {
  not_text        | "a line must be UTF-8 text"
  log_in_first    | "begin with `login team TOKEN` or `login admin TOKEN`"
  bad_command     | "the commands are {usage}"
  bad_name        | "a name is 1 to {max_name_size} bytes, with no = or control characters"
  bad_bin         | "write each bin as NAME=COUNT"
  bad_count       | "a count or a minimum is a whole number from 0 to {max_count}"
  too_many_bins   | "there can be at most {max_bins} bins"
  repeated_bin    | "each bin may be given only once"
  no_counts       | "at least one bin must have a count above 0"
}

pub fn parse_login(line: [u8]) -> Login {
  ["login", role, token] = split_words(line) else fail BadLine.log_in_first
  Login { role: Role.from_name(role) else fail BadLine.log_in_first, token }
}

// This uses no port, so it can't log or send a reference's counts before they're sealed.
pub fn parse_command(line: [u8]) -> Command uses nothing {
  // A command holds the names and numbers that are written in the line.
  claim if succeeds {
    split_words(line) returns written and spells(written, result)
  }

  reject_too_many_words(line)
  words = split_words(line)
  match words {
    ["check", name, ..] => :query(parse_name(name), parse_histogram(words[2..]))
    ["load", name, minimum, ..] => {
      :load(parse_name(name), Baseline(parse_histogram(words[3..]), parse_count(minimum)))
    }
    ["minimum", name, minimum] => :set_minimum(parse_name(name), parse_count(minimum))
    ["rename", old_name, new_name] => :rename(parse_name(old_name), parse_name(new_name))
    ["remove", name] => :remove(parse_name(name))
    ["baselines"] => :list_baselines
    ["queries", team] => :list_queries(parse_name(team))
    ["quit"] => :quit
    else => fail BadLine.bad_command
  }
}

fn as_text(line: [u8]) -> Str { line.utf8() else fail BadLine.not_text }

fn split_words(line: [u8]) -> List<Str> { as_text(line).words().list() }

// Finds what's wrong with a line that has more words than any command, and keeps none of them. A
// list of them could take more memory than a connection may use on a full desk.
fn reject_too_many_words(line: [u8]) {
  text = as_text(line)
  if text.words().count() <= max_bins + 3 { return }

  first_bin = match text.words().first() {
    some("check") => 2
    some("load") => 3
    else => fail BadLine.bad_command
  }

  for at, word in text.words() {
    if at == 1 { _ = parse_name(word) }
    if at >= first_bin { _ = parse_bin(word) }
  }

  fail BadLine.too_many_bins
}

fn parse_histogram(words: [Str]) -> Histogram {
  claim if succeeds { spells_bins(words, result) }

  bins = words.map(word => parse_bin(word))
  Histogram(bins) catch reason {
    match reason {
      :too_many_bins => fail BadLine.too_many_bins
      :repeated_bin => fail BadLine.repeated_bin
      :no_counts => fail BadLine.no_counts
    }
  }
}

fn parse_bin(word: Str) -> Bin {
  claim if succeeds { spells_bin(word, result) }

  (name, count) = word.cut_last('=')
  Bin { name: parse_name(name), count: parse_count(count else fail BadLine.bad_bin) }
}

fn parse_name(word: Str) -> Name { Name.of(word) else fail BadLine.bad_name }

fn parse_count(word: Str) -> Count {
  claim if succeeds { spells_count(word, result) }

  number = word.parse_digits(10) else fail BadLine.bad_count
  Count.of(number) else fail BadLine.bad_count
}

// ## What a line says, for the claims

spec fn spells(words: [Str], command: Command) -> Bool {
  match command {
    :query(name, batch) => words.size >= 2
      and words[0] == "check"
      and words[1] == name
      and spells_bins(words[2..], batch)
    :load(name, baseline) => words.size >= 3
      and words[0] == "load"
      and words[1] == name
      and spells_count(words[2], baseline.minimum)
      and spells_bins(words[3..], baseline.counts())
    :set_minimum(name, minimum) => words.size == 3
      and words[0] == "minimum"
      and words[1] == name
      and spells_count(words[2], minimum)
    :rename(old_name, new_name) =>
      words.size == 3 and words[0] == "rename" and words[1] == old_name and words[2] == new_name
    :remove(name) => words.size == 2 and words[0] == "remove" and words[1] == name
    :list_baselines => words.size == 1 and words[0] == "baselines"
    :list_queries(team) => words.size == 2 and words[0] == "queries" and words[1] == team
    :quit => words.size == 1 and words[0] == "quit"
  }
}

spec fn spells_bins(words: [Str], histogram: Histogram) -> Bool {
  words.size == histogram.bins.size and every bin in histogram.bins {
    any word in words { spells_bin(word, bin) }
  }
}

spec fn spells_bin(word: Str, bin: Bin) -> Bool {
  (name, count) = word.cut_last('=')
  name == bin.name and count is some(digits) and spells_count(digits, bin.count)
}

spec fn spells_count(word: [u8], count: Int) -> Bool {
  word.parse_digits(10) is some(n) and n == count
}
