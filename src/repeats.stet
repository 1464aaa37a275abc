// A curator's rejection holds the batches in which its source says the same, but spares those that
// the rejected batch builds on. Its chain may be long, so they're found once, as it's rejected.
import ./chains
import ./contests { Proposal }
import ./lineage { builds_on, is_complete }
import ./state { Archive, Facts, State }
import ./vocabulary { BatchNumber, Cell }

// Both batches are from one source, and give the cell the same value.
pub spec fn say_the_same(
  archive: Archive,
  cell: Cell,
  one: BatchNumber,
  other: BatchNumber,
) -> Bool {
  archive.proposal(cell, one) is some(mine)
    and archive.proposal(cell, other) is some(theirs)
    and mine.source == theirs.source
    and mine.value == theirs.value
}

// The list may also have a batch that has since withdrawn its correction.
pub spec fn has_true_spares_at(facts: Facts, cell: Cell, number: BatchNumber) -> Bool {
  every other: BatchNumber {
    facts.archive.proposal(cell, number) is none
      or facts.archive.is_withdrawn(cell, other)
      or facts.spared_by(cell, number).has(other)
        == (say_the_same(facts.archive, cell, number, other)
          and builds_on(facts.archive, number, other))
  }
}

pub spec fn has_true_spares(facts: Facts, number: BatchNumber) -> Bool {
  opaque
  every cell: Cell { has_true_spares_at(facts, cell, number) }
}

pub spec fn are_found_but_for(facts: Facts, ruled: [BatchNumber]) -> Bool {
  every number: BatchNumber {
    facts.decision(number) != some(:rejected) or ruled.has(number) or has_true_spares(facts, number)
  }
}

pub spec fn are_all_found(facts: Facts) -> Bool { are_found_but_for(facts, []) }

// Call this after the rulings on these batches have changed.
pub fn update(edit state: State, ruled: [BatchNumber]) {
  spec was = (old state).facts()
  spec is_sound = is_complete(was.archive) and are_found_but_for(was, ruled)
  claim if is_sound { are_all_found(state.facts()) }
  claim every cell: Cell {
    every other: BatchNumber {
      ruled.has(other)
        or identical(state.facts().spared_by(cell, other), was.spared_by(cell, other))
    }
  }

  for at, number in ruled {
    invariant if is_sound { are_found_but_for(state.facts(), ruled[at..]) }

    if state.decision_on(number) == :rejected { find_spared(edit state, number) }
  }
}

// Stores which batches a rejection of this one spares.
fn find_spared(edit state: State, number: BatchNumber) {
  spec was = (old state).facts()
  spec is_sound = is_complete(was.archive)
  claim if is_sound { has_true_spares(state.facts(), number) }
  claim every cell: Cell {
    every other: BatchNumber {
      other == number or identical(state.facts().spared_by(cell, other), was.spared_by(cell, other))
    }
  }

  batch = state.batch(number)
  alike = batch.cells.map(cell => saying_the_same(state, cell, number))
  oldest = oldest_of(alike) else return  // It has no corrections left.
  chain = chains.find_back_to(state, batch.bases, oldest)
  for at, cell in batch.cells {
    invariant if is_sound {
      every i in 0..at { has_true_spares_at(state.facts(), batch.cells[i], number) }
    }

    invariant every any_cell: Cell {
      every other: BatchNumber {
        other == number
          or identical(state.facts().spared_by(any_cell, other), was.spared_by(any_cell, other))
      }
    }

    spared = alike[at].map(it => it.batch).filter(it => chain.has(it))
    prove if is_sound {
      every it in alike[at] {
        chain.has(it.batch) == builds_on(was.archive, number, it.batch)
      }
    }

    prove if is_sound {
      every other: BatchNumber {
        spared.has(other)
          == (say_the_same(was.archive, cell, number, other)
            and builds_on(was.archive, number, other))
      }
    }

    state.set_spared(cell, number, spared)
  }
}

fn oldest_of(groups: [List<Proposal>]) -> BatchNumber? {
  claim every group in groups {
    every it in group { result is some(oldest) and oldest <= it.batch }
  }

  groups.filter_map(group => group.min_by(it => it.batch)?.batch).min()
}

fn saying_the_same(state: State, cell: Cell, number: BatchNumber) -> List<Proposal> {
  claim if is_complete(state.archive()) {
    every other: BatchNumber {
      say_the_same(state.archive(), cell, number, other) == any it in result { it.batch == other }
    }
  }

  mine = state.proposal(cell, number)
  state.proposals_for(cell).filter(it => it.source == mine.source and it.value == mine.value)
}

// ## Lemmas

pub proof fn rulings_are_local(was: Facts, now: Facts, ruled: [BatchNumber]) {
  require are_all_found(was), identical(now.archive, was.archive)
  require every number: BatchNumber {
    ruled.has(number) or now.decision(number) == was.decision(number)
  }

  require every cell: Cell {
    every number: BatchNumber {
      identical(now.spared_by(cell, number), was.spared_by(cell, number))
    }
  }

  claim are_found_but_for(now, ruled)
}

// A new batch isn't in any older one's chain.
pub proof fn arrival_keeps_spares(
  was: Facts,
  now: Facts,
  arrival: BatchNumber,
  number: BatchNumber,
) {
  require has_true_spares(was, number), now.is_same_but_for(was, [:batches]), number < arrival
  require every other: BatchNumber {
    other == arrival or identical(now.archive.batch(other), was.archive.batch(other))
  }

  require every cell: Cell {
    every other: BatchNumber {
      other == arrival
        or identical(now.archive.proposal(cell, other), was.archive.proposal(cell, other))
    }
  }

  claim has_true_spares(now, number)

  prove every other: BatchNumber {
    builds_on(now.archive, number, other) == builds_on(was.archive, number, other)
  }
}
