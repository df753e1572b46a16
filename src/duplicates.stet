// Removes documented double reporting. Reports that merely look alike are never merged.
import ./input { Duplicate, Report, Reports }
import ./links { has_circle }
import ./money { Amount, show }

pub spec fn cents_removed(duplicates: [Duplicate], id: Str) -> Int {
  duplicates.sum(duplicate => if duplicate.report == id { duplicate.amount.units } else { 0 })
}

// Returns what's left of each standing report, by its id.
pub fn effective_amounts(standing: Reports, duplicates: [Duplicate]) -> Map<Text, Amount> {
  claim if succeeds {
    every id, report in standing {
      result.get(id) is some(left)
        and left.units == report.amount.units - cents_removed(duplicates, id)
    }
  }

  // A payment that was reported twice still counts, in another report of the same return.
  claim if succeeds {
    every duplicate in duplicates {
      is_valid_pair(standing, duplicate)
        and result.get(duplicate.also_in) is some(kept)
        and kept >= duplicate.amount
    }
  }

  claim if succeeds { not has_circle(duplicates) }

  check_pairs(standing, duplicates)

  var amounts = Map<Text, Amount>()
  for id, report in standing { amounts[id] = report.amount }
  for at, duplicate in duplicates {
    invariant every id, report in standing {
      amounts.get(id) is some(left)
        and left.units == report.amount.units - cents_removed(duplicates[..at], id)
    }

    left = amounts[duplicate.report]
    amounts[duplicate.report] = Amount.of(left - duplicate.amount)
      else fail duplicate.refusal("{duplicate.report} has only {show(left)} left to remove")
  }

  // This comes after every removal, since a later row may take the money out of `also_in` too.
  for duplicate in duplicates {
    kept = amounts[duplicate.also_in]
    if kept < duplicate.amount {
      fail duplicate.refusal(
        "{duplicate.also_in} keeps only {show(kept)}, so it can't hold this payment"
      )
    }
  }

  links.check_no_circle(duplicates)
  amounts
}

pub spec fn is_valid_pair(standing: Reports, duplicate: Duplicate) -> Bool {
  duplicate.report != duplicate.also_in
    and standing.get(duplicate.report) is some(one)
    and standing.get(duplicate.also_in) is some(other)
    and one.return_id == other.return_id
}

// A pair has one row, or an overlap that both payers documented would be removed twice.
fn check_pairs(standing: Reports, duplicates: [Duplicate]) {
  claim if succeeds {
    every duplicate in duplicates { is_valid_pair(standing, duplicate) }
  }

  var pairs = Set<(Text, Text)>()
  for duplicate in duplicates {
    one = named_report(standing, duplicate, duplicate.report)
    other = named_report(standing, duplicate, duplicate.also_in)
    if duplicate.report == duplicate.also_in {
      fail duplicate.refusal("{one.id} can't repeat itself")
    }

    if one.return_id != other.return_id {
      fail duplicate.refusal("{one.id} and {other.id} belong to different returns")
    }

    if pairs.has((one.id, other.id)) or pairs.has((other.id, one.id)) {
      fail duplicate.refusal("{one.id} and {other.id} already have a row")
    }

    pairs.add((one.id, other.id))
  }
}

// Whether a correction has already taken the repeated money out is for the office to say.
fn named_report(standing: Reports, duplicate: Duplicate, id: Str) -> read Report {
  standing.get(id)
    else fail duplicate.refusal("there's no report {id}, or a correction replaced it")
}
