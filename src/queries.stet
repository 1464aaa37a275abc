// The requests that only read, and their replies.
import format
import json { Json }
import ./access { Curator }
import ./contests { Proposal }
import ./guarantees
import ./lineage
import ./policy { is_valid }
import ./protocol { Ranking }
import ./reasons { Outcome }
import ./state { Ruling, State }
import ./vocabulary { BatchId, BatchNumber, Cell, Correction, Family, Field, SpecimenId, Value }

const held_per_page = 50

// ## Specimens

pub data SpecimenReply is Json {
  specimen: SpecimenId,
  family: Family,
  name: SourcedValue?,
  place: SourcedValue?,
  date: SourcedValue?,
  locked: List<Field>?,  // It's left out if no field is locked.
}

// `from` is the id of a batch, or "label" for what the curator catalogued.
pub data SourcedValue { value: Value, from: Text }

// **Every value can be traced.** It's the one that the credited batch gave this field. That batch
// is adopted, and no adopted batch has replaced its correction. Of all such batches, it's from the
// most trusted source, and among equals the first to arrive. If there are none, it's the label's.
spec fn is_shown(state: State, cell: Cell, shown: SourcedValue?) -> Bool {
  if every number: BatchNumber { not is_applied(state, cell, number) } {
    shown?.value == label_at(state, cell) and if shown is some(it) { it.from == "label" }
  } else {
    shown is some(it) and any number: BatchNumber { is_credited(state, cell, it, number) }
  }
}

spec fn is_applied(state: State, cell: Cell, number: BatchNumber) -> Bool {
  state.archive().proposal(cell, number) is not none
    and state.saved_verdict(number) == some(:adopted)
}

spec fn stands(state: State, cell: Cell, number: BatchNumber) -> Bool {
  is_applied(state, cell, number) and every later: BatchNumber {
    not (is_applied(state, cell, later) and lineage.follows(state.archive(), cell, later, number))
  }
}

spec fn is_credited(state: State, cell: Cell, shown: SourcedValue, number: BatchNumber) -> Bool {
  stands(state, cell, number)
    and state.archive().proposal(cell, number)?.value == some(shown.value)
    and state.archive().batch(number) is some(batch)
    and batch.id == shown.from
    and every other: BatchNumber {
      if stands(state, cell, other) { is_preferred(state, cell, number, other) }
    }
}

spec fn is_preferred(state: State, cell: Cell, number: BatchNumber, other: BatchNumber) -> Bool {
  (mine, theirs) = (guarantees.rank(state, number, cell), guarantees.rank(state, other, cell))
  mine > theirs or (mine == theirs and number <= other)
}

spec fn label_at(state: State, cell: Cell) -> Value? {
  catalogued = state.specimens.row(cell.specimen) else return none
  match cell.field {
    :name => catalogued.name
    :place => catalogued.place
    :date => catalogued.date
  }
}

// **A batch is applied whole.** Each field that an adopted batch corrects shows its value, unless
// an adopted batch that builds on it has replaced that.
pub proof fn an_adopted_batch_is_applied_whole(
  state: State,
  number: BatchNumber,
  cell: Cell,
  shown: SourcedValue?,
) {
  require is_valid(state), is_shown(state, cell, shown)
  require state.saved_verdict(number) == some(:adopted),
    state.archive().batch(number) is some(batch) and batch.cells.has(cell)
  claim shown is some(it)
    and (state.archive().proposal(cell, number)?.value == some(it.value) or any later: BatchNumber {
      is_credited(state, cell, it, later) and lineage.builds_on(state.archive(), later, number)
    })

  prove every later: BatchNumber {
    if stands(state, cell, later)
        and lineage.differ(state.archive(), cell, later, number)
        and not lineage.builds_on(state.archive(), later, number) {
      not is_applied(state, cell, later)
    }
  } by {
    guarantees.rivals_are_never_both_adopted(state, cell, later, number)
  }
}

// **A withdrawn correction never gives a field its value.**
pub proof fn a_withdrawn_correction_is_never_shown(
  state: State,
  cell: Cell,
  number: BatchNumber,
  shown: SourcedValue,
) {
  require is_valid(state), state.archive().is_withdrawn(cell, number)
  claim not is_applied(state, cell, number) and not is_credited(state, cell, shown, number)
}

// **A locked field shows its label's value,** or nothing if the label has none.
pub proof fn a_locked_field_shows_its_label(state: State, cell: Cell, shown: SourcedValue?) {
  require is_valid(state), state.facts().is_locked(cell), is_shown(state, cell, shown)
  claim shown?.value == label_at(state, cell)

  prove every number: BatchNumber {
    if is_applied(state, cell, number) {
      state.archive().proposal(cell, number)?.value == label_at(state, cell)
    }
  } by {
    if state.archive().proposal(cell, number)?.value != label_at(state, cell) {
      guarantees.a_locked_out_batch_is_rejected(state, number, cell)
    }
  }
}

pub fn specimen(state: State, id: SpecimenId) -> SpecimenReply {
  claim succeeds == (state.specimens.row(id) is not none)
  claim if succeeds and is_valid(state) {
    result.specimen == id
      and state.facts().family(id) == some(result.family)
      and is_shown(state, Cell { specimen: id, field: :name }, result.name)
      and is_shown(state, Cell { specimen: id, field: :place }, result.place)
      and is_shown(state, Cell { specimen: id, field: :date }, result.date)
  }

  claim if succeeds {
    every field: Field {
      (result.locked is some(fields) and fields.has(field))
        == state.facts().is_locked(Cell { specimen: id, field })
    }
  }

  locked = Field.all.filter(field => state.is_locked(Cell { specimen: id, field }))
  SpecimenReply {
    specimen: id,
    family: state.specimen(id).family,
    name: current_value(state, Cell { specimen: id, field: :name }),
    place: current_value(state, Cell { specimen: id, field: :place }),
    date: current_value(state, Cell { specimen: id, field: :date }),
    locked: if locked.is_empty() { none } else { locked },
  }
}

// A value is never stored apart from its batch, so a batch can't be half applied. Adopted
// corrections either agree or build on one another, so all of those that still stand agree.
pub fn current_value(state: State, cell: Cell) -> SourcedValue? {
  claim succeeds == (state.specimens.row(cell.specimen) is not none)
  claim if succeeds and is_valid(state) { is_shown(state, cell, result) }

  specimen = state.specimen(cell.specimen)
  standing = standing_at(state, cell)
  if standing.min_by(it => (-state.rank_of(it.source, specimen.family), it.batch)) is some(best) {
    prove if is_valid(state) {
      every it in standing { is_preferred(state, cell, best.batch, it.batch) }
    }

    prove if is_valid(state) {
      is_credited(
        state,
        cell,
        SourcedValue { value: best.value, from: state.id_of(best.batch) },
        best.batch,
      )
    }

    return SourcedValue { value: best.value, from: state.id_of(best.batch) }
  }

  SourcedValue { value: try specimen.label(cell.field), from: "label" }
}

// The adopted corrections to a field that no adopted one has replaced.
fn standing_at(state: State, cell: Cell) -> List<Proposal> {
  spec is_sound = lineage.is_in_order(state.archive())
  claim if is_sound {
    every it in result {
      state.archive().proposal(cell, it.batch) == some(it) and stands(state, cell, it.batch)
    }
  }

  claim if is_sound {
    every number: BatchNumber {
      if stands(state, cell, number) {
        any it in result { it.batch == number }
      }
    }
  }

  claim if is_sound and result.is_empty() {
    every number: BatchNumber { not is_applied(state, cell, number) }
  }

  adopted = state.proposals_for(cell).filter(it => state.is_adopted(it.batch))
  replaced = Set.of(adopted.flat_map(it => it.follows))
  prove if is_sound {
    every number: BatchNumber {
      replaced.has(number) == any later: BatchNumber {
        is_applied(state, cell, later) and lineage.follows(state.archive(), cell, later, number)
      }
    }
  }

  // Nothing can have replaced the last to arrive.
  spec last = adopted.map(it => it.batch).max()
  prove if is_sound {
    every later: BatchNumber {
      if is_applied(state, cell, later) { last is some(number) and later <= number }
    }
  }

  prove if is_sound and last is some(number) { stands(state, cell, number) }
  prove if is_sound {
    every number: BatchNumber {
      if is_applied(state, cell, number) {
        any it in adopted { it.batch == number }
      }
    }
  }

  adopted.filter(it => not replaced.has(it.batch))
}

pub data TraceReply is Json { current: SourcedValue?, label: Value?, history: List<TraceEntry> }

pub data TraceEntry {
  batch: BatchId,
  value: Value,
  verdict: Text,  // Its batch's, or "withdrawn".
  received: Moment,
  revises: List<BatchId>,
  withdrawn: Moment? = none,
}

// Everything that has been said about one field, oldest first.
pub fn trace(state: State, cell: Cell) -> TraceReply {
  claim if succeeds and is_valid(state) {
    is_shown(state, cell, result.current) and result.label == label_at(state, cell)
  }

  TraceReply {
    current: current_value(state, cell),
    label: state.specimen(cell.specimen).label(cell.field),
    history: history_of(state, cell),
  }
}

fn history_of(state: State, cell: Cell) -> List<TraceEntry> {
  var entries = Map<BatchNumber, TraceEntry>()
  for it in state.proposals_for(cell) {
    entries[it.batch] = TraceEntry {
      batch: state.id_of(it.batch),
      value: it.value,
      verdict: state.verdict_of(it.batch).name,
      received: state.batch(it.batch).received,
      revises: it.revises.map(earlier => state.id_of(earlier)),
    }
  }

  for it in state.withdrawn_for(cell) {
    entries[it.batch] = TraceEntry {
      batch: state.id_of(it.batch),
      value: it.value,
      verdict: "withdrawn",
      received: state.batch(it.batch).received,
      revises: [],
      withdrawn: it.at,
    }
  }

  entries.entry_list().sorted_by(it => it.key).map(it => it.value)
}

// ## Batches

pub data BatchReply is Json {
  outcome: format.Flat<Outcome>,
  ruling: Ruling?,
  received: Moment,
  builds_on: List<BatchId>,
  corrections: List<ListedCorrection>,
}

pub data ListedCorrection { sent: format.Flat<Correction>, withdrawn: Moment? }

pub fn batch(state: State, id: BatchId) -> BatchReply {
  number = state.number_of(id)
  BatchReply {
    outcome: format.Flat(reasons.outcome(state, number)),
    ruling: state.ruling_on(number),
    received: state.batch(number).received,
    builds_on: state.bases_of(number).map(base => state.id_of(base)),
    corrections: state.corrections_as_sent(number).map(it => ListedCorrection {
      sent: format.Flat(it),
      withdrawn: state.withdrawn_from(Cell { specimen: it.specimen, field: it.field }, number)?.at,
    }),
  }
}

// ## For the curator

// If there's a `next`, it's the `after` for the following page.
pub data HeldReply is Json { held: List<Outcome>, next: BatchId? }

pub fn held(state: State, _by: Curator, after: BatchId?) -> HeldReply {
  start = if after is some(id) { some(state.number_of(id)) } else { none }
  numbers = state.held_after(start, held_per_page + 1)
  page = numbers.first_items(held_per_page).map(number => reasons.outcome(state, number))
  HeldReply { next: if numbers.size > page.size { page.last()?.batch } else { none }, held: page }
}

pub data RankingsReply is Json { rankings: List<Ranking> }

pub fn rankings(state: State, _by: Curator) -> RankingsReply {
  RankingsReply {
    rankings: state.all_rankings()
      .map(((source, family, rank)) => Ranking { source, family, rank }),
  }
}
