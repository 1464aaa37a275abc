// The requests that only read, and their replies.
import format
import json { Json }
import ./access { Curator }
import ./intake
import ./protocol { Correction, Ranking }
import ./reasons { Outcome }
import ./state { Ruling, State }
import ./verdicts { Verdict }
import ./vocabulary { BatchId, Cell, Family, SpecimenId, Value }

const held_per_page = 50

// ## Specimens

pub data SpecimenReply is Json {
  specimen: SpecimenId,
  family: Family,
  name: SourcedValue?,
  place: SourcedValue?,
  date: SourcedValue?,
}

// `from` is the id of a batch, or "label" for what the curator catalogued.
pub data SourcedValue { value: Value, from: Text }

pub fn specimen(state: State, id: SpecimenId) -> SpecimenReply {
  SpecimenReply {
    specimen: id,
    family: state.specimen(id).family,
    name: current_value(state, Cell { specimen: id, field: :name }),
    place: current_value(state, Cell { specimen: id, field: :place }),
    date: current_value(state, Cell { specimen: id, field: :date }),
  }
}

// A value is never stored apart from its batch, so a batch can't be half applied. Adopted
// corrections either agree or build on one another, so the last to arrive is the one that stands.
pub fn current_value(state: State, cell: Cell) -> SourcedValue? {
  label = state.specimen(cell.specimen).label(cell.field)
  proposals = state.proposals_for(cell)
  if proposals.last_where(it => state.is_adopted(it.batch)) is some(latest) {
    return SourcedValue { value: latest.value, from: state.id_of(latest.batch) }
  }

  SourcedValue { value: try label, from: "label" }
}

pub data TraceReply is Json { current: SourcedValue?, label: Value?, history: List<TraceEntry> }

pub data TraceEntry {
  batch: BatchId,
  value: Value,
  verdict: Verdict,
  received: Moment,
  revises: List<BatchId>,
}

// Everything that has been said about one field, oldest first.
pub fn provenance(state: State, cell: Cell) -> TraceReply {
  TraceReply {
    current: current_value(state, cell),
    label: state.specimen(cell.specimen).label(cell.field),
    history: state.proposals_for(cell).map(proposal => TraceEntry {
      batch: state.id_of(proposal.batch),
      value: proposal.value,
      verdict: state.verdict_of(proposal.batch),
      received: state.batch(proposal.batch).received,
      revises: proposal.revises.map(earlier => state.id_of(earlier)),
    }),
  }
}

// ## Batches

pub data BatchReply is Json {
  outcome: format.Flat<Outcome>,
  ruling: Ruling?,
  received: Moment,
  builds_on: List<BatchId>,
  corrections: List<Correction>,
}

pub fn batch(state: State, id: BatchId) -> BatchReply {
  number = state.number_of(id)
  BatchReply {
    outcome: format.Flat(reasons.outcome(state, number)),
    ruling: state.ruling_on(number),
    received: state.batch(number).received,
    builds_on: state.bases_of(number).map(base => state.id_of(base)),
    corrections: intake.corrections_of(state, number),
  }
}

// ## For the curator

// If there's a `next`, it's the `after` for the following page.
pub data HeldReply is Json { held: List<Outcome>, next: BatchId? }

pub fn held(state: State, _by: Curator, after: BatchId?) -> HeldReply {
  start = if after is some(id) { some(state.number_of(id)) } else { none }
  numbers = state.held_after(start, held_per_page + 1)
  page = numbers.first_items(held_per_page).map(number => reasons.outcome(state, number))
  HeldReply { next: if numbers.size > page.size { page.last()?.batch } else { none }, held: page }
}

pub data RankingsReply is Json { rankings: List<Ranking> }

pub fn rankings(state: State, _by: Curator) -> RankingsReply {
  RankingsReply {
    rankings: state.all_rankings()
      .map(((source, family, rank)) => Ranking { source, family, rank }),
  }
}
