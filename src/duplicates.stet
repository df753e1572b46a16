// Removes documented double reporting. Reports that merely look alike are never merged.
import ./keepers
import ./links { has_circle }
import ./money { Amount, show }
import ./records { Duplicate, Report, Reports, is_keyed_by_id }

pub spec fn cents_removed(duplicates: [Duplicate], id: Str) -> Int {
  duplicates.sum(duplicate => if duplicate.report == id { duplicate.amount.units } else { 0 })
}

pub spec fn cents_left(standing: Reports, duplicates: [Duplicate], id: Str) -> Int {
  if standing.get(id) is some(report) {
    report.amount.units - cents_removed(duplicates, id)
  } else {
    0
  }
}

// The rows that are accepted. None removes more than its report has, and `also_in` keeps enough
// for all the payments that stay in it.
pub spec fn are_valid(standing: Reports, duplicates: [Duplicate]) -> Bool {
  are_valid_pairs(standing, duplicates)
    and ((every duplicate in duplicates { duplicate.payment is not none })
      or not has_circle(duplicates))
    and every duplicate in duplicates {
      cents_left(standing, duplicates, duplicate.report) >= 0
        and cents_left(standing, duplicates, duplicate.also_in)
          >= keepers.cents_held(duplicates, duplicate.also_in)
    }
}

// Each named payment stays in one report, and is taken once out of each other that its rows name.
pub spec fn named_payments_count_once(standing: Reports, duplicates: [Duplicate]) -> Bool {
  every at, one in duplicates {
    every other_at, other in duplicates {
      if name_same_payment(standing, one, other) {
        one.also_in == other.also_in
          and one.report != other.also_in
          and (one.report != other.report or at == other_at)
      }
    }
  }
}

// Rule 6. Where payments aren't named, each document is one payment.
pub spec fn documents_are_taken_out_once(duplicates: [Duplicate]) -> Bool {
  every at, one in duplicates {
    every other_at, other in duplicates {
      if one.payment is none and other.payment is none and one.document == other.document {
        one.report != other.report or at == other_at
      }
    }
  }
}

pub spec fn name_same_payment(standing: Reports, one: Duplicate, other: Duplicate) -> Bool {
  one.payment is not none
    and one.payment == other.payment
    and standing.get(one.report)?.return_id == standing.get(other.report)?.return_id
}

// Returns what's left of each standing report, by its id.
pub fn effective_amounts(standing: Reports, duplicates: [Duplicate]) -> Map<Text, Amount> {
  proved require is_keyed_by_id(standing)
  claim succeeds == are_valid(standing, duplicates)
  claim if succeeds {
    every id, report in standing {
      result.get(id) is some(left)
        and left.units == report.amount.units - cents_removed(duplicates, id)
    }
  }

  // A payment that was reported twice still counts, in another report of the same return.
  claim if succeeds {
    every duplicate in duplicates {
      is_valid_pair(standing, duplicate)
        and result.get(duplicate.also_in) is some(kept)
        and kept >= duplicate.amount
    }
  }

  // So do all the payments that stay in one report, taken together.
  claim if succeeds {
    every id, _ in standing {
      keepers.has_room(duplicates, id, cents_left(standing, duplicates, id))
    }
  }

  claim if succeeds { named_payments_count_once(standing, duplicates) }
  claim if succeeds { documents_are_taken_out_once(duplicates) }

  check_pairs(standing, duplicates)

  var amounts = Map<Text, Amount>()
  for id, report in standing { amounts[id] = report.amount }
  for at, duplicate in duplicates {
    invariant every id, report in standing {
      amounts.get(id) is some(left)
        and left.units == report.amount.units - cents_removed(duplicates[..at], id)
    }

    prove cents_removed(duplicates[..at], duplicate.report) + duplicate.amount.units
      <= cents_removed(duplicates, duplicate.report)
    left = amounts[duplicate.report]
    amounts[duplicate.report] = Amount.of(left - duplicate.amount)
      else fail duplicate.refusal("{duplicate.report} has only {show(left)} left to remove")
  }

  // This comes after every removal, since a later row may take the money out of `also_in` too.
  keepers.check_room(duplicates, amounts)
  prove every id, _ in standing {
    keepers.has_room(duplicates, id, cents_left(standing, duplicates, id))
  } by {
    keepers.held_is_enough(duplicates, id)
  }

  // A named payment has one `also_in`, so its rows can't make a circle.
  if duplicates.any(duplicate => duplicate.payment is none) { links.check_no_circle(duplicates) }
  amounts
}

pub spec fn is_valid_pair(standing: Reports, duplicate: Duplicate) -> Bool {
  duplicate.report != duplicate.also_in
    and standing.get(duplicate.report) is some(one)
    and standing.get(duplicate.also_in) is some(other)
    and one.return_id == other.return_id
}

pub spec fn are_valid_pairs(standing: Reports, duplicates: [Duplicate]) -> Bool {
  every at, duplicate in duplicates {
    is_valid_pair(standing, duplicate)
      and every earlier in duplicates[..at] { not contradicts(standing, duplicate, earlier) }
  }
}

// Unless payments are named, a pair has one row, or an overlap that both payers documented would be
// removed twice. A report then has one row for each document, too.
pub spec fn contradicts(standing: Reports, duplicate: Duplicate, earlier: Duplicate) -> Bool {
  if duplicate.payment is none {
    earlier.payment is none
      and (is_between(earlier, duplicate.report, duplicate.also_in)
        or (earlier.report == duplicate.report and earlier.document == duplicate.document))
  } else {
    name_same_payment(standing, duplicate, earlier)
      and (earlier.also_in != duplicate.also_in or earlier.report == duplicate.report)
  }
}

pub spec fn is_between(duplicate: Duplicate, one: Str, other: Str) -> Bool {
  (duplicate.report == one and duplicate.also_in == other)
    or (duplicate.report == other and duplicate.also_in == one)
}

fn check_pairs(standing: Reports, duplicates: [Duplicate]) {
  proved require is_keyed_by_id(standing)
  claim succeeds == are_valid_pairs(standing, duplicates)

  var pairs = Set<(Text, Text)>()
  var stays_in = Map<(Text, Text), Text>()  // By return and payment.
  var taken_out = Set<(Text, Text)>()       // Each is a report and a payment.
  var cited = Set<(Text, Text)>()           // Each is a report and a document.
  for at, duplicate in duplicates {
    invariant every earlier in duplicates[..at] {
      if earlier.payment is some(payment) {
        standing.get(earlier.report) is some(report)
          and stays_in.get((report.return_id, payment)) == earlier.also_in
          and taken_out.has((earlier.report, payment))
      } else {
        pairs.has((earlier.report, earlier.also_in))
          and cited.has((earlier.report, earlier.document))
      }
    }

    invariant every pair in pairs {
      any earlier in duplicates[..at] {
        earlier.payment is none and earlier.report == pair.0 and earlier.also_in == pair.1
      }
    }

    invariant every key, _ in stays_in {
      any earlier in duplicates[..at] {
        standing.get(earlier.report)?.return_id == key.0 and earlier.payment == key.1
      }
    }

    invariant every key in taken_out {
      any earlier in duplicates[..at] { earlier.report == key.0 and earlier.payment == key.1 }
    }

    invariant every key in cited {
      any earlier in duplicates[..at] {
        earlier.payment is none and earlier.report == key.0 and earlier.document == key.1
      }
    }

    one = named_report(standing, duplicate, duplicate.report)
    other = named_report(standing, duplicate, duplicate.also_in)
    if duplicate.report == duplicate.also_in {
      fail duplicate.refusal("{one.id} can't repeat itself")
    }

    if one.return_id != other.return_id {
      fail duplicate.refusal("{one.id} and {other.id} belong to different returns")
    }

    if duplicate.payment is some(payment) {
      keeper = stays_in.get_or_insert((one.return_id, payment), other.id)
      if keeper != other.id {
        fail duplicate.refusal(
          "the payment {payment} already stays in {keeper}, and all its rows need the same also_in"
        )
      }

      if not taken_out.add((one.id, payment)) {
        fail duplicate.refusal("the payment {payment} is already taken out of {one.id}")
      }
    } else {
      if pairs.has((one.id, other.id)) or pairs.has((other.id, one.id)) {
        fail duplicate.refusal("{one.id} and {other.id} already have a row")
      }

      pairs.add((one.id, other.id))
      if not cited.add((one.id, duplicate.document)) {
        fail duplicate.refusal(
          "this document's payment is already taken out of {one.id}."
            + " Rows about different payments need different documents"
        )
      }
    }
  }
}

// Whether a correction has already taken the repeated money out is for the office to say.
fn named_report(standing: Reports, duplicate: Duplicate, id: Str) -> read Report {
  standing.get(id)
    else fail duplicate.refusal("there's no report {id}, or a correction replaced it")
}
