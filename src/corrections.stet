// A corrected report completely replaces its original, and may be corrected in its turn.
import ./records { Reports }

pub spec fn is_corrected(reports: Reports, id: Str) -> Bool {
  any _, report in reports { report.corrects is some(original) and original == id }
}

// Each correction has an original of its own return or payer, which no other report corrects.
pub spec fn has_own_originals(reports: Reports) -> Bool {
  every id, report in reports {
    if report.corrects is some(original) {
      reports.get(original) is some(named)
        and (named.return_id == report.return_id or named.payer == report.payer)
        and every other_id, other in reports { other.corrects != original or other_id == id }
    }
  }
}

// Each of these reports is corrected by one of them, so they'd all vanish and leave nothing
// standing.
pub spec fn is_circle(reports: Reports, ids: [Text]) -> Bool {
  ids.size > 0 and every id in ids {
    any later in ids { reports.get(later) is some(report) and report.corrects == id }
  }
}

// Returns the reports that nothing corrects.
pub fn standing(reports: Reports) -> Reports {
  claim succeeds
    == (has_own_originals(reports) and not any ids: List<Text> { is_circle(reports, ids) })
  claim if succeeds {
    every id: Text {
      if is_corrected(reports, id) { not result.has(id) } else { result.get(id) == reports.get(id) }
    }
  }

  corrected = corrected_ids(reports)
  var kept = reports
  kept.retain((id, _) => not corrected.has(id))
  check_no_circle(reports, kept)
  kept
}

// Two corrections of one report are refused, since both would stand and count the money twice.
fn corrected_ids(reports: Reports) -> Set<Text> {
  claim succeeds == has_own_originals(reports)
  claim if succeeds {
    every id: Text { result.has(id) == is_corrected(reports, id) }
  }

  var corrected = Set<Text>()
  for _, report in reports {
    invariant every id: Text {
      corrected.has(id)
        == any done, earlier in reports { not _rest.has(done) and earlier.corrects == id }
    }

    invariant every id, earlier in reports {
      if not _rest.has(id) and earlier.corrects is some(original) {
        reports.get(original) is some(named)
          and (named.return_id == earlier.return_id or named.payer == earlier.payer)
          and every other_id, other in reports {
            _rest.has(other_id) or other.corrects != original or other_id == id
          }
      }
    }

    original = report.corrects else continue
    named =
      reports.get(original) else fail report.refusal("there's no report {original} to correct")
    if named.return_id != report.return_id and named.payer != report.payer {
      whose = "{original} is {named.payer}'s report for {named.return_id}"
      fail report.refusal("{whose}, and one correction can't change both payer and return")
    }

    if corrected.has(original) {
      fail report.refusal(
        "{original} has two corrections, so have the later one correct the earlier"
      )
    }

    corrected.add(original)
  }

  corrected
}

// Reports that correct each other in a circle would all vanish. Any other report is found by
// following the corrections back from one that stands.
fn check_no_circle(reports: Reports, kept: Reports) {
  proved require has_own_originals(reports)
  proved require every id: Text {
    if is_corrected(reports, id) { not kept.has(id) } else { kept.get(id) == reports.get(id) }
  }

  claim fails == any ids: List<Text> { is_circle(reports, ids) }

  superseded = superseded_ids(reports, kept)
  spec lost = reports.keys().filter(id => not kept.has(id) and not superseded.has(id))
  prove lost.size == 0 or is_circle(reports, lost)
  for id, report in reports {
    if not kept.has(id) and not superseded.has(id) {
      fail report.refusal("the corrections of {id} lead back to {id}")
    }
  }
}

spec fn is_in_no_circle(reports: Reports, id: Str) -> Bool {
  every ids: List<Text> { not (is_circle(reports, ids) and ids.has(id)) }
}

// Returns the reports that a standing one replaces, directly or through earlier corrections.
fn superseded_ids(reports: Reports, kept: Reports) -> Set<Text> {
  proved require has_own_originals(reports)
  proved require every id, report in kept {
    not is_corrected(reports, id) and reports.get(id) == report
  }

  claim every id in result { is_in_no_circle(reports, id) }
  claim every id, report in reports {
    if (kept.has(id) or result.has(id)) and report.corrects is some(original) {
      result.has(original)
    }
  }

  var superseded = Set<Text>()
  for _, report in kept {
    invariant every id, later in reports {
      if ((kept.has(id) and not _rest.has(id)) or superseded.has(id))
          and later.corrects is some(original) {
        superseded.has(original)
      }
    }

    var earlier = report.corrects
    spec before = superseded
    while earlier is some(id) {
      invariant if earlier is some(next) { is_in_no_circle(reports, next) }
      invariant every done in before { superseded.has(done) }
      invariant if report.corrects is some(original) {
        superseded.has(original) or earlier == original
      }

      invariant every done, later in reports {
        if superseded.has(done) and later.corrects is some(original) {
          superseded.has(original) or earlier == original
        }
      }

      superseded.add(id)
      earlier = reports[id].corrects
    }
  }

  superseded
}
