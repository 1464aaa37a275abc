// The curator's rulings on batches, which come before any ranking.
import json { Json }
import ./access { Curator }
import ./backing
import ./policy { is_valid }
import ./reasons
import ./refusal { Refusal }
import ./repeats
import ./state { Ruling, State }
import ./vocabulary { BatchId, BatchNumber, Cell }
import ./weighing

pub data Acceptance is Json { accepted: List<BatchId> }

// Accepts a batch, and whatever it builds on that isn't adopted or would fall even when backed.
// If that wouldn't get it adopted, this fails, and the draft of the State must be discarded.
pub fn accept(edit state: State, by: Curator, id: BatchId, now: Moment) -> Acceptance {
  claim if is_valid(old state) { is_valid(state) }
  claim state.facts().is_same_but_for((old state).facts(), [:rulings])

  // If it isn't refused, the batch is accepted and adopted.
  claim if succeeds {
    any number: BatchNumber {
      state.archive().batch(number)?.id == some(id)
        and state.facts().decision(number) == some(:accepted)
        and state.saved_verdict(number) == some(:adopted)
    }
  }

  number = state.number_of(id)
  ruling = Ruling { decision: :accepted, curator: by.name, at: now }

  // Beating a rival lets in the batches that it kept out, and those may bring down more bases.
  var accepted = Set<BatchNumber>()
  loop {
    invariant every link in accepted { state.facts().decision(link) == some(:accepted) }

    due = chain_to_accept(state, number).filter(link => not accepted.has(link))
    if due.is_empty() { break }
    rule_on(edit state, due, ruling)
    accepted.extend(due)
  }

  chain = accepted.keys().sorted()
  prove accepted.has(number) and chain.has(number)
  if chain.first_where(link => not state.is_adopted(link)) is some(stuck) {
    fail blocked(state, stuck)
  }

  Acceptance { accepted: chain.map(link => state.id_of(link)) }
}

spec fn rules_only_on(before: State, after: State, id: BatchId) -> Bool {
  every number: BatchNumber {
    before.archive().batch(number)?.id == some(id)
      or after.facts().decision(number) == before.facts().decision(number)
  }
}

// Rejects a batch, and so all that builds on it.
pub fn reject(edit state: State, by: Curator, id: BatchId, now: Moment) {
  claim if is_valid(old state) { is_valid(state) }
  claim state.facts().is_same_but_for((old state).facts(), [:rulings])
  claim rules_only_on(old state, state, id)
  claim if succeeds {
    any number: BatchNumber {
      state.archive().batch(number)?.id == some(id)
        and state.facts().decision(number) == some(:rejected)
    }
  }

  rule_on(edit state, [state.number_of(id)], Ruling {
    decision: :rejected,
    curator: by.name,
    at: now,
  })
}

// Takes back the ruling on a batch, which leaves it to the rankings again.
pub fn reopen(edit state: State, _by: Curator, id: BatchId) {
  claim if is_valid(old state) { is_valid(state) }
  claim state.facts().is_same_but_for((old state).facts(), [:rulings])
  claim rules_only_on(old state, state, id)
  claim if succeeds {
    any number: BatchNumber {
      state.archive().batch(number)?.id == some(id) and state.facts().decision(number) is none
    }
  }

  rule_on(edit state, [state.number_of(id)], none)
}

fn rule_on(edit state: State, batches: [BatchNumber], ruling: Ruling?) {
  spec was = old state
  claim if is_valid(was) { is_valid(state) }
  claim state.facts().is_same_but_for(was.facts(), [:rulings])
  claim every number: BatchNumber {
    state.facts().decision(number)
      == if batches.has(number) { ruling?.decision } else { was.facts().decision(number) }
  }

  for at, number in batches {
    invariant every other: BatchNumber {
      state.facts().decision(other)
        == if batches[..at].has(other) { ruling?.decision } else { was.facts().decision(other) }
    }

    state.set_ruling(number, ruling)
  }

  proof if is_valid(was) {
    repeats.rulings_are_local(was.facts(), state.facts(), batches)
  }

  repeats.update(edit state, batches)
  spec found = state.facts()
  proof if is_valid(was) { backing.rulings_are_local(was.facts(), found, batches) }
  touched = backing.update(edit state, batches) + batches
  proof if is_valid(was) { repeats.rulings_are_local(found, state.facts(), []) }
  cells = cells_of_batches(state, touched)
  proof if is_valid(was) { policy.change_is_local(was, state, cells) }
  weighing.reweigh_cells(edit state, cells)
}

fn cells_of_batches(state: State, batches: [BatchNumber]) -> List<Cell> {
  claim every number in batches {
    state.archive().batch(number) is some(batch) and every cell in batch.cells { result.has(cell) }
  }

  batches.flat_map(number => state.batch(number).cells)
}

// Oldest first. The adopted part of the chain is left out, so that there's no ruling on batches
// that the curator had no cause to look at. Those are only backed.
fn chain_to_accept(state: State, number: BatchNumber) -> List<BatchNumber> {
  claim if succeeds { result.has(number) }

  var chain = Set.of([number]), due = state.bases_of(number)
  while due.pop() is some(base) {
    if state.is_adopted(base) or not chain.add(base) { continue }
    if state.decision_on(base) == :rejected {
      fail Refusal(:blocked, "it builds on {state.id_of(base)}, which a curator rejected")
    }

    due.extend(state.bases_of(base))
  }

  numbers = chain.keys().sorted()
  if numbers.first_where(link => state.has_nothing_left(link)) is some(empty) {
    fail Refusal(:blocked, "{state.id_of(empty)} was withdrawn by its source")
  }

  numbers
}

fn blocked(state: State, stuck: BatchNumber) -> Refusal {
  outcome = reasons.outcome(state, stuck)
  if weighing.assess(state, stuck).locked is some(cell) {
    return Refusal(
      :blocked,
      "{outcome.batch} changes the {cell.field.name} of {cell.specimen}, which is locked",
    )
  }

  other = outcome.reasons.first()?.other else panic("only a lock or a batch stops an accepted one")
  Refusal(:blocked, "{outcome.batch} still couldn't be adopted, because of {other}")
}
