import ./histogram { Bin, Histogram }

fn with_minimum(minimum: Count) -> Baseline {
  Baseline(Histogram([Bin { name: "a", count: 1 }]), minimum) catch _ { panic("it's a histogram") }
}

fn summary_of(name: Name, minimum: Count) -> Summary {
  Summary { name, details: Details { minimum, bin_count: 1 } }
}

fn read_all(listings: Listings, id: Int, baselines: Table<Name, Baseline>) -> List<Summary> {
  var listed = List<Summary>()
  loop {
    page = listings.page_after(id, listed.last()?.name else "", baselines)
    if page.is_empty() { return listed }
    listed.extend(page)
  }
}

// The baselines are added out of order, and the sizes are on each side of a page's.
test "the pages have every baseline once, in order of name" {
  size = each(0, 1, 99, 100, 101, 400, 650)
  var baselines = Table<Name, Baseline>(), expected = List<Summary>(), listings = Listings()
  for i in 0..size {
    name = Name.of("{i * 337 % 1_009}") else panic("a number is a name")
    baselines.put(name, with_minimum(i))
    expected.push(summary_of(name, i))
  }

  // These come too late to show.
  id = listings.begin()
  for summary in expected.first_items(each(1, 300)) {
    listings.note(summary.name, baselines)
    baselines.remove(summary.name)
  }

  expect read_all(listings, id, baselines) == expected.sorted_by(summary => summary.name[..])
}

// There are few names, so that changes often meet.
type Letter = a | b | c
type Step = put(Letter, u8) | remove(Letter) | begin | end(which: u8)

test "each list has the baselines of when it began, whatever other lists do" (steps: List<Step>) {
  var baselines = Table<Name, Baseline>(), listings = Listings()
  var open = List<(Int, List<Summary>)>()
  for step in steps {
    match step {
      :put(letter, minimum) => {
        listings.note(Name(letter.name), baselines)
        baselines.put(Name(letter.name), with_minimum(minimum))
      }
      :remove(letter) => {
        listings.note(Name(letter.name), baselines)
        baselines.remove(Name(letter.name))
      }
      :begin => {
        now = baselines.keys().sorted().map(name => summary_of(name, baselines.at(name).minimum))
        open.push((listings.begin(), now))
      }
      :end(which) => if not open.is_empty() { listings.end(open.remove(Int(which) % open.size).0) }
    }
  }

  for (id, expected) in open { expect read_all(listings, id, baselines) == expected }
  for (id, _) in open { listings.end(id) }
  expect listings.notes_since(0) == 0
}
