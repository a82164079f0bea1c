// What the desk's folder holds: a list of entries, which rebuild the state when they're replayed.
// There's no place in one for a token or a batch's counts.
import bytes { Bytes }
import ./allowance { Allowance }
import ./baseline { Baseline }
import ./clock { Reading }
import ./histogram { Count, Name }
import ./history { Query }

pub type Edit =
  | baseline(name: Name, baseline: Baseline)
  | minimum(name: Name, minimum: Count)
  | removal(name: Name)
  | allowance(team: Name, baseline: Name, allowance: Allowance)
  | forgetting(keys: List<(Name, Name)>, cutoff: Int)
  | query(team: Name, query: Query)
  | renaming(old_name: Name, new_name: Name, teams: List<Name>)  // Those with used queries.

// An entry is saved whole or not at all, so each command has just one.
pub data Entry { at: Reading, edits: List<Edit> }
Entry is Bytes

// The bytes may have a baseline's exact counts in them.
pub fn encode(entry: Entry) -> List<u8> uses nothing { bytes.encode(entry) }

pub fn decode(saved: [u8]) -> Entry? uses nothing { bytes.try_decode<Entry>(saved) }

// The names whose baselines the edit adds, changes or removes.
pub fn Edit.changed_names(self) -> List<Name> {
  match self {
    :baseline(name, _) | :minimum(name, _) | :removal(name) => [name]
    :renaming(old_name, new_name, _) => [old_name, new_name]
    :allowance(_, _, _) | :forgetting(_, _) | :query(_, _) => []
  }
}
