// Proves that a query gives away no more of a reference than it has to. Nothing calls this code.
import ./access { Admin, Team }
import ./baseline { Baseline }
import ./clock { DeskTime }
import ./histogram { Histogram, Name }
import ./psi
import ./room { QueryRoom }
import ./state { State }

// Loads each of two baselines in a copy of the state, and makes the same query of both copies. A
// query about another baseline ends in the same way. So does one about this baseline, if the two
// look alike, except that its answers may differ if their rounded shares do. The query leaves both
// copies with the same allowances, so this holds again for the next one, however many are made.
pub fn counts_change_no_outcome(
  state: State,
  admin: Admin,
  loaded: Name,
  one: Baseline,
  other: Baseline,
  team: Team,
  asked: Name,
  batch: Histogram,
  now: DeskTime,
  room: QueryRoom,
) -> ProofOnly<Bool> fails nothing {
  claim result

  var first = copy state, second = copy state
  first.load(admin, loaded, one) catch _ {}
  second.load(admin, loaded, other) catch _ {}
  first_outcome = first.query(team, asked, batch, now, room)
  second_outcome = second.query(team, asked, batch, now, room)

  spec are_same = first_outcome == second_outcome
  spec are_both_answered = first_outcome is :answered(_) and second_outcome is :answered(_)
  prove (first_outcome is :refused(:over_allowance(_)))
    == (second_outcome is :refused(:over_allowance(_)))
  prove if first_outcome is :refused(:over_allowance(_)) { are_same }
  spec round_alike = psi.have_same_shares(one.rounded_counts(), other.rounded_counts())
  prove if round_alike and are_both_answered { are_same } by {
    if asked == loaded and one.can_answer(batch) {
      // The batch has the reference's bins, so the two answers come from `psi.compare`.
      prove one.counts().has_same_bins(batch)

      // That sees a reference only through its shares.
      psi.only_shares_matter(one.rounded_counts(), other.rounded_counts(), batch)
    }
  }

  proof_only(
    first.has_same_allowances(second)
      and if asked != loaded {
        are_same
      } else {
        not one.looks_like(other) or are_same or (are_both_answered and not round_alike)
      }
  )
}
