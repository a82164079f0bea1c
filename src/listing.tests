import ./histogram { Bin, Histogram }

// The baselines are added out of order, and the sizes are on each side of a page's.
test "the pages have every baseline once, in order of name" {
  size = each(0, 1, 99, 100, 101, 400, 650)
  var baselines = Table<Name, Baseline>(), expected = List<Summary>()
  for i in 0..size {
    name = Name.of("{i * 337 % 1_009}") else panic("a number is a name")
    baselines.put(name, Baseline(Histogram([Bin { name: "a", count: 1 }]), i))
    expected.push(Summary { name, minimum: i, bin_count: 1 })
  }

  listing = Listing(baselines)
  baselines.remove("0")  // This comes too late to show.

  var listed = List<Summary>()
  listing.each_page(page => listed.extend(page))
  expect listing.size() == size and listed == expected.sorted_by(summary => summary.name[..])
}
