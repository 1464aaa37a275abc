// Says why a batch wasn't adopted. Reasons aren't stored, so they can't go out of date.
import json { Json }
import ./state { State }
import ./verdicts { Verdict }
import ./vocabulary { BatchId, BatchNumber, Field, SpecimenId }
import ./weighing { Dispute }

// A batch may have thousands of rivals. The rest come up as these are dealt with.
pub const max_reasons = 20

pub data Outcome is Json { batch: BatchId, verdict: Verdict, reasons: List<Reason> }

// `why` is "withdrawn", "ruled_out", "untrusted", "locked", "base_changed", "builds_on" or the name
// of a contests.Clash, and `other` is the batch that stands in the way.
pub data Reason {
  why: Text,
  other: BatchId? = none,
  specimen: SpecimenId? = none,
  field: Field? = none,
}

pub fn outcome(state: State, number: BatchNumber) -> Outcome {
  claim state.saved_verdict(number) == some(result.verdict)
  claim state.archive().batch(number)?.id == some(result.batch)

  verdict = state.verdict_of(number)
  reasons = if verdict is :adopted { [] } else { reasons_for(state, number, verdict) }
  Outcome { batch: state.id_of(number), verdict, reasons: copy reasons.first_items(max_reasons) }
}

// Each reason would be enough for this verdict by itself.
fn reasons_for(state: State, number: BatchNumber, verdict: Verdict) -> List<Reason> {
  assessment = weighing.assess(state, number)
  var reasons = List<Reason>()
  if assessment.has_nothing_left { reasons.push(Reason { why: "withdrawn" }) }
  if assessment.is_ruled_out { reasons.push(Reason { why: "ruled_out" }) }
  if assessment.untrusted is some(cell) {
    reasons.push(Reason { why: "untrusted", specimen: cell.specimen, field: cell.field })
  }

  if assessment.locked is some(cell) {
    reasons.push(Reason { why: "locked", specimen: cell.specimen, field: cell.field })
  }

  if verdict is :held {
    for base in assessment.changed_bases {
      reasons.push(Reason { why: "base_changed", other: state.id_of(base) })
    }
  }

  for base in assessment.bases {
    if state.verdict_of(base) == verdict {
      reasons.push(Reason { why: "builds_on", other: state.id_of(base) })
    }
  }

  threatened = Set.of(assessment.disputes.filter(it => it.clash.threatens).map(it => it.other))
  for dispute in assessment.disputes {
    if allowed_by(state, dispute, threatened.has(dispute.other)) != verdict { continue }
    reasons.push(Reason {
      why: dispute.clash.name,
      other: state.id_of(dispute.other),
      specimen: dispute.cell.specimen,
      field: dispute.cell.field,
    })
  }

  reasons
}

// The best verdict that this dispute leaves open. `is_mutual` says whether the batch threatens the
// other too, at this cell or any other.
fn allowed_by(state: State, dispute: Dispute, is_mutual: Bool) -> Verdict {
  if dispute.clash is :upsets_accepted and state.verdict_of(dispute.other) is not :rejected {
    return :held
  }

  if not dispute.clash.is_threatened { return dispute.clash.at_best }
  match state.verdict_of(dispute.other) {
    // A tie is never why a batch is rejected. Its rival went ahead because it was already out.
    :adopted => if is_mutual { :held } else { :rejected }
    :held => :held
    :rejected => :adopted
  }
}
