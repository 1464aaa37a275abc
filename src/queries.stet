// The requests that only read, and their replies.
import json { Json }
import ./intake
import ./protocol { Correction }
import ./state { State }
import ./verdicts { Verdict }
import ./vocabulary { BatchId, Family, SpecimenId, Value }

pub data SpecimenReply is Json {
  specimen: SpecimenId,
  family: Family,
  name: SourcedValue?,
  place: SourcedValue?,
  date: SourcedValue?,
}

// `from` is "label" for what the curator catalogued.
pub data SourcedValue { value: Value, from: Text }

pub fn specimen(state: State, id: SpecimenId) -> SpecimenReply {
  held = state.specimen(id)
  SpecimenReply {
    specimen: id,
    family: held.family,
    name: from_label(held.name),
    place: from_label(held.place),
    date: from_label(held.date),
  }
}

fn from_label(value: Value?) -> SourcedValue? { SourcedValue { value: try value, from: "label" } }

pub data BatchReply is Json {
  batch: BatchId,
  verdict: Verdict,
  received: Moment,
  builds_on: List<BatchId>,
  corrections: List<Correction>,
}

pub fn batch(state: State, id: BatchId) -> BatchReply {
  number = state.number_of(id)
  BatchReply {
    batch: id,
    verdict: state.verdict_of(number),
    received: state.batch(number).received,
    builds_on: state.bases_of(number).map(base => state.id_of(base)),
    corrections: intake.corrections_of(state, number),
  }
}
