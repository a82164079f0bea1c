// The lists of baselines that are being sent to administrators. Each shows the baselines as they
// were when it began, however slowly it's read.
//
// A list holds no baseline and no copy of their table. It's read from the current table a page at
// a time, and a baseline that changes meanwhile leaves one small note, which the lists share.
import shared_state { Table }
import ./baseline { Baseline }
import ./histogram { Count, Name }

const page_size = 100

pub data Details { minimum: Count, bin_count: Size }
pub data Summary { name: Name, details: Details }

// The notes say what each name had when this list began, if it changed before the next list began.
// So a list needs its own notes and those of the later ones.
type OpenList { id: Int, notes: Map<Name, Details?> = Map() }

// The oldest list is first.
pub type Listings { lists: List<OpenList> = [], next_id: Int = 0 }

pub fn Listings.new() -> Listings { Listings {} }

// Returns the new list's id.
pub fn Listings.begin(edit self) -> Int {
  @lists.push(OpenList { id: @next_id })
  @next_id += 1
  @next_id - 1
}

// Does nothing if the list has already ended.
pub fn Listings.end(edit self, id: Int) {
  at = @lists.find_where(list => list.id == id) else return
  ended = @lists.remove(at)
  if at == 0 { return }
  for name, details in ended.notes { _ = @lists[at - 1].notes.get_or_insert(name, details) }
}

// Call this before the name's baseline is added, changed or removed.
pub fn Listings.note(edit self, name: Name, baselines: Table<Name, Baseline>) {
  if @lists.is_empty() { return }
  _ = @lists[@lists.size - 1].notes.get_or_insert(name, details_in(baselines, name))
}

fn details_in(baselines: Table<Name, Baseline>, name: Name) -> Details? {
  baseline = try baselines.get(name)
  Details { minimum: baseline.minimum, bin_count: baseline.bin_count() }
}

pub fn Listings.count(self) -> Size { @lists.size }

// How many notes are kept for the list with this id and the later ones.
pub fn Listings.notes_since(self, id: Int) -> Int {
  @lists.sum(list => if list.id >= id { list.notes.size } else { 0 })
}

// Returns the list's next baselines in order of name, or none of them once it's at its end.
pub fn Listings.page_after(
  self,
  id: Int,
  previous: Str,
  baselines: Table<Name, Baseline>,
) -> List<Summary> {
  needed = @lists[(@lists.find_where(list => list.id == id) else panic("the list is open"))..]
  var page = List<Summary>()
  baselines.each((name, _) => offer(edit page, previous, name, needed, baselines))
  for list in needed {
    for name, _ in list.notes { offer(edit page, previous, name, needed, baselines) }
  }

  page
}

// Adds the name to the page if it belongs there, and had a baseline when the first list began.
fn offer(
  edit page: List<Summary>,
  previous: Str,
  name: Name,
  lists: [OpenList],
  baselines: Table<Name, Baseline>,
) {
  if name <= previous or (page.size == page_size and name >= page[page_size - 1].name) { return }

  at = page.partition_point(other => other.name < name)
  if page.get(at) is some(next) and next.name == name { return }

  noted = lists.find_where(list => list.notes.has(name))
  details = if noted is some(i) { lists[i].notes[name] } else { details_in(baselines, name) }
  page.insert(at, Summary { name, details: details else return })
  page.truncate(page_size)
}
