import ./allowance { Limit }

// There are few of each, so that keys often meet, and so do their buckets.
type Letter = a | b | c
type FewBuckets = Int where 1 <= it <= 5
type Step = spend(Letter, Letter) | remove(Letter, Letter)

fn key_of(team: Letter, baseline: Letter) -> Key { (Name(team.name), Name(baseline.name)) }

test "a ledger agrees with a plain map" (bucket_count: FewBuckets, steps: List<Step>) {
  limit = Limit { n: 1_000_000, per: 1h }
  var ledger = Ledger { bucket_count }, plain = Map<Key, Allowance>()
  for now, step in steps {
    match step {
      :spend(team, baseline) => {
        edit allowance = plain.get_or_insert(key_of(team, baseline), Allowance())
        if allowance.wait(limit, now) is none { allowance.spend(limit, now) }
        ledger.put(key_of(team, baseline), allowance)
      }
      :remove(team, baseline) => {
        _ = plain.swap_remove(key_of(team, baseline))
        ledger.remove(key_of(team, baseline))
      }
    }
  }

  var visited = List<(Key, Allowance)>()
  ledger.each((key, allowance) => visited.push((key, allowance)))
  expect visited.size == plain.size and Map.of_pairs(visited) == plain
  expect ledger.is_empty() == plain.is_empty()

  // These are the allowances that have had no query since the fourth step.
  idle = plain.keys().filter(other => not plain[other].has_any_after(3))
  expect ledger.some_keys(9, false, allowance => not allowance.has_any_after(3)).sorted()
    == idle.sorted()

  var emptied = copy ledger
  whole = ledger.some_keys(9, true, allowance => not allowance.has_any_after(3))
  for other in whole { emptied.remove(other) }
  expect whole.all(other => idle.has(other) and not emptied.buckets.has(emptied.bucket_of(other)))
  expect idle.size < plain.size or emptied.is_empty()

  key = key_of(each(Letter.all), each(Letter.all))
  expect ledger.get(key) == plain.get(key)
  expect ledger.teams_that_used(key.1).sorted()
    == plain.keys().filter(other => other.1 == key.1).map(other => other.0).sorted()
}
