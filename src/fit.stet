// Fits one filer's reports into their return. The search proposes an answer, and this module only
// accepts one that proves itself: a placement, and groups whose excess is all that it leaves
// uncovered.
import ./money { Amount }
import ./permitted { Table }
import ./placement { Filing, Placement, Share, is_balanced, is_permitted, place }
import ./search { Proposal, propose }
import ./shortfall {
  Group, cents_uncovered, excess_is_unavoidable, group_of, is_accurate, are_apart, has_overlap,
}

// `shortfalls` is empty if everything was placed.
pub data Fit { placement: Placement, uncovered: Amount, shortfalls: List<Group> }

// The reports have to add up to no more than an Amount can hold.
pub fn best_fit(office: Table, filing: Filing) -> Fit {
  claim is_sound(office, filing, result)

  // Nobody is flagged for a cent that another placement would explain.
  claim every other: List<Share> {
    if is_permitted(office, filing, other) {
      result.uncovered.units <= cents_uncovered(filing, other)
    }
  }

  verified(office, filing, propose(office, filing)) else panic("the search found no best placement")
}

pub spec fn is_sound(office: Table, filing: Filing, fit: Fit) -> Bool {
  is_permitted(office, filing, fit.placement.shares)
    and is_balanced(filing, fit.placement)
    and fit.uncovered.units == cents_uncovered(filing, fit.placement.shares)
    and fit.uncovered.units
      == fit.shortfalls.sum(group => group.reported.units - group.declared.units)
    and are_apart(fit.shortfalls)
    and every group in fit.shortfalls {
      is_accurate(office, filing, group) and group.reported > group.declared
    }
}

fn verified(office: Table, filing: Filing, proposal: Proposal) -> Fit? {
  claim if result is some(fit) { is_sound(office, filing, fit) }
  claim if result is some(fit) {
    every other: List<Share> {
      if is_permitted(office, filing, other) {
        fit.uncovered.units <= cents_uncovered(filing, other)
      }
    }
  }

  placement = try place(office, filing, proposal.shares)
  uncovered = placement.uncovered.sum()

  shortfalls = proposal.blocked.map(reports => group_of(office, filing, reports))
  if shortfalls.any(group => group.excess() <= 0) or has_overlap(shortfalls) { return none }
  if shortfalls.sum(group => group.excess()) != uncovered { return none }

  // No placement can leave less uncovered than the excess of all the blocked reports together.
  all_blocked = group_of(office, filing, proposal.blocked.flat_map(reports => reports).sorted())
  if all_blocked.excess() != uncovered { return none }
  prove every other: List<Share> {
    if is_permitted(office, filing, other) { uncovered.units <= cents_uncovered(filing, other) }
  } by {
    excess_is_unavoidable(office, filing, all_blocked, other)
  }

  Fit { placement, uncovered, shortfalls }
}
