// A corrected report completely replaces its original, and may be corrected in its turn.
import ./input { Reports }

pub spec fn is_corrected(reports: Reports, id: Str) -> Bool {
  any _, report in reports { report.corrects is some(original) and original == id }
}

// Returns the reports that nothing corrects.
pub fn standing(reports: Reports) -> Reports {
  claim if succeeds {
    every id: Text {
      if is_corrected(reports, id) { not result.has(id) } else { result.get(id) == reports.get(id) }
    }
  }

  corrected = corrected_ids(reports)
  var kept = reports
  kept.retain((id, _) => not corrected.has(id))
  check_no_circle(reports, kept)
  kept
}

// Two corrections of one report are refused, since both would stand and count the money twice.
fn corrected_ids(reports: Reports) -> Set<Text> {
  claim if succeeds {
    every id: Text { result.has(id) == is_corrected(reports, id) }
  }

  var corrected = Set<Text>()
  for _, report in reports {
    original = report.corrects else continue
    if not reports.has(original) {
      fail report.refusal("there's no report {original} to correct")
    }

    if corrected.has(original) {
      fail report.refusal(
        "{original} has two corrections, so have the later one correct the earlier"
      )
    }

    corrected.add(original)
  }

  corrected
}

// Reports that correct each other in a circle would all vanish. Any other report is found by
// following the corrections back from one that stands.
fn check_no_circle(reports: Reports, kept: Reports) {
  var superseded = Set<Text>()
  for _, report in kept {
    var earlier = report.corrects
    while earlier is some(id) {
      superseded.add(id)
      earlier = reports[id].corrects
    }
  }

  for id, report in reports {
    if not kept.has(id) and not superseded.has(id) {
      fail report.refusal("the corrections of {id} lead back to {id}")
    }
  }
}
