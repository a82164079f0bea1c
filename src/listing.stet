// The baselines at one moment, as an administrator is shown them. The whole list can take more
// memory than a connection may use on a full desk, so it's read a page at a time.
import shared_state { Table }
import ./baseline { Baseline }
import ./histogram { Count, Name }

const page_size = 100

pub data Summary { name: Name, minimum: Count, bin_count: Size }

// A copy of a table shares its rows, so this takes no memory unless the baselines change meanwhile.
pub type Listing { baselines: Table<Name, Baseline> }

pub fn Listing.new(baselines: Table<Name, Baseline>) -> Listing {
  Listing { baselines: copy baselines }
}

pub fn Listing.size(self) -> Size { @baselines.size() }

// Calls `visit` with each page, in order of name.
pub fn Listing.each_page<E>(self, visit: fn([Summary]) fails E) {
  var page = @page_after("")
  while page.last() is some(last) {
    visit(page)
    page = @page_after(last.name)
  }
}

fn Listing.page_after(self, previous: Str) -> List<Summary> {
  var page = List<Summary>()
  @baselines.each((name, baseline) => {
    if name <= previous { return }
    if page.size == page_size {
      if name > page[page_size - 1].name { return }
      _ = page.pop()
    }

    summary = Summary { name, minimum: baseline.minimum, bin_count: baseline.bin_count() }
    page.insert(page.partition_point(other => other.name < name), summary)
  })

  page
}
