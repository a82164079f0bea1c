// Every team's allowance for every baseline, in a form whose size depends only on what it holds.
//
// One table of them all could be most of the desk's memory, and have as much again in spare places,
// depending on the order that it was filled in. A restart fills it in another order. So the table
// has a bounded number of buckets, and each is a list with no spare places.
import fnv
import runtime
import shared_state { Table, Visitor }
import ./allowance { Allowance }
import ./histogram { Name }

// The team and the baseline.
pub type Key = (Name, Name)

// The desk's memory limit has a bucket for each this many bytes. So the table takes about 1% of it,
// and a change, which copies each bucket that it edits, copies only a few pointers.
const bytes_per_bucket = 4_096

type BucketCount = Int where it >= 1

data Row { key: Key, allowance: Allowance }

// A list of the rows themselves would leave gaps in memory as it grew through each size.
type Bucket = List<Frozen<Row>>

pub type Ledger { bucket_count: BucketCount, buckets: Table<Int, Bucket> = Table() }

pub fn Ledger.new() -> Ledger {
  claim every key: Key { not result.has(key) }

  Ledger { bucket_count: max((runtime.read(:memory_limit) else 0) / bytes_per_bucket, 1) }
}

pub fn Ledger.visit(edit self, edit visitor: Visitor) { @buckets.visit(edit visitor) }

fn Ledger.bucket_of(self, key: Key) -> Int {
  Int(fnv.hash_32(key.1, earlier: fnv.hash_32(key.0))) % @bucket_count
}

pub fn Ledger.get(self, key: Key) -> read Allowance? {
  bucket = try @buckets.get(@bucket_of(key))
  (try bucket.first_where(row => row.key == key)).allowance
}

pub fn Ledger.has(self, key: Key) -> Bool { @get(key) is not none }

pub fn Ledger.is_empty(self) -> Bool { @buckets.is_empty() }

pub fn Ledger.put(edit self, key: Key, allowance: Allowance) {
  claim @get(key) == some(allowance)
  claim every other: Key { other == key or @get(other) == (old self).get(other) }

  edit bucket = @buckets.get_or_insert(@bucket_of(key), [])
  bucket.retain(row => row.key != key)
  bucket.reserve_exact(1)
  bucket.push(Frozen.of(Row { key, allowance }))
}

pub fn Ledger.remove(edit self, key: Key) {
  claim not @has(key)
  claim every other: Key { other == key or @get(other) == (old self).get(other) }

  number = @bucket_of(key)
  edit bucket = @buckets.get_to_edit(number) else return
  bucket.retain(row => row.key != key)
  bucket.shrink_to_fit()
  if bucket.is_empty() { @buckets.remove(number) }
}

// Returns at most that many keys whose allowances match. With `whole_buckets`, removing them takes
// rows out of the table, which is the one change that's allowed however short memory is.
pub fn Ledger.some_keys(
  self,
  most: Size,
  whole_buckets: Bool,
  matches: fn(Allowance) -> Bool,
) -> List<Key> {
  var keys = List<Key>()
  _ = @buckets.any((_, bucket) => {
    if not whole_buckets or bucket.all(row => matches(row.allowance)) {
      for row in bucket {
        if keys.size < most and matches(row.allowance) { keys.push(row.key) }
      }
    }

    keys.size == most
  })

  keys
}

pub fn Ledger.each(self, visit: fn(Key, Allowance)) {
  @buckets.each((_, bucket) => for row in bucket { visit(row.key, row.allowance) })
}

pub fn Ledger.teams_that_used(self, baseline: Name) -> List<Name> {
  claim every team: Name { result.has(team) or not @has((team, baseline)) }

  keys = @keys_about(baseline)
  keys.map(key => key.0)
}

fn Ledger.keys_about(self, baseline: Name) -> List<Key> {
  claim every key: Key { result.has(key) or key.1 != baseline or not @has(key) }

  numbers = @buckets.keys_where((_, bucket) => has_row_about(bucket, baseline))
  prove every number: Int {
    if @buckets.get(number) is some(bucket) and has_row_about(bucket, baseline) {
      numbers.has(number)
    }
  }

  var keys = List<Key>()
  for at, number in numbers {
    invariant every key: Key {
      keys.has(key) or key.1 != baseline or not @has(key) or not numbers[..at].has(@bucket_of(key))
    }

    keys.append(@buckets.at(number).map(row => row.key).filter(key => key.1 == baseline))
  }

  keys
}

fn has_row_about(bucket: Bucket, baseline: Name) -> Bool {
  bucket.any(row => row.key.1 == baseline)
}
