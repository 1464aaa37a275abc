// A curator's rejection holds the batches in which its source says the same, but spares those that
// the rejected batch builds on. Its chain may be long, so they're found once, as it's rejected.
import ./contests { Proposal }
import ./intake
import ./lineage { builds_on }
import ./state { Archive, Facts, State }
import ./vocabulary { BatchNumber, Cell }

// Both batches are from one source, and give the cell the same value.
pub spec fn say_the_same(
  archive: Archive,
  cell: Cell,
  one: BatchNumber,
  other: BatchNumber,
) -> Bool {
  archive.proposal(cell, one) is some(mine)
    and archive.proposal(cell, other) is some(theirs)
    and mine.source == theirs.source
    and mine.value == theirs.value
}

pub spec fn has_true_spares_at(facts: Facts, cell: Cell, number: BatchNumber) -> Bool {
  every other: BatchNumber {
    if say_the_same(facts.archive, cell, number, other) {
      facts.spared_by(cell, number).has(other) == builds_on(facts.archive, number, other)
    }
  }
}

// Stores which batches a rejection of this one spares.
pub fn find_spared(edit state: State, number: BatchNumber) {
  batch = state.batch(number)
  alike = batch.cells.map(cell => saying_the_same(state, cell, number))
  chain = intake.find_chain(state, batch.bases, intake.oldest_of(alike))
  for at, cell in batch.cells {
    state.set_spared(cell, number, alike[at].map(it => it.batch).filter(it => chain.has(it)))
  }
}

fn saying_the_same(state: State, cell: Cell, number: BatchNumber) -> List<Proposal> {
  mine = state.proposal(cell, number)
  state.proposals_for(cell).filter(it => it.source == mine.source and it.value == mine.value)
}
