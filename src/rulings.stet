// The curator's rulings on batches, which come before any ranking.
import json { Json }
import ./access { Curator }
import ./reasons
import ./refusal { Refusal }
import ./state { Ruling, State }
import ./vocabulary { BatchId, BatchNumber }
import ./weighing

pub data Acceptance is Json { accepted: List<BatchId> }

// Accepts a batch, and whatever it builds on that isn't adopted. If that wouldn't get it adopted,
// this fails, and the draft of the State must be discarded.
pub fn accept(edit state: State, by: Curator, id: BatchId, now: Moment) -> Acceptance {
  number = state.number_of(id)
  chain = chain_to_accept(state, number)
  rule_on(edit state, chain, Ruling { decision: :accepted, curator: by.name, at: now })
  if chain.first_where(link => not state.is_adopted(link)) is some(stuck) {
    fail blocked(state, stuck)
  }

  Acceptance { accepted: chain.map(link => state.id_of(link)) }
}

// Rejects a batch, and so all that builds on it.
pub fn reject(edit state: State, by: Curator, id: BatchId, now: Moment) {
  rule_on(edit state, [state.number_of(id)], Ruling {
    decision: :rejected,
    curator: by.name,
    at: now,
  })
}

// Takes back the ruling on a batch, which leaves it to the rankings again.
pub fn reopen(edit state: State, _by: Curator, id: BatchId) {
  rule_on(edit state, [state.number_of(id)], none)
}

fn rule_on(edit state: State, batches: [BatchNumber], ruling: Ruling?) {
  for number in batches { state.set_ruling(number, ruling) }
  weighing.reweigh_cells(edit state, batches.flat_map(number => state.batch(number).cells))
}

// Oldest first. The adopted part of the chain is left out, so that a ruling doesn't shield batches
// that the curator had no cause to look at.
fn chain_to_accept(state: State, number: BatchNumber) -> List<BatchNumber> {
  var chain = Set.of([number]), due = state.bases_of(number)
  while due.pop() is some(base) {
    if state.is_adopted(base) or not chain.add(base) { continue }
    if state.decision_on(base) == :rejected {
      fail Refusal(:blocked, "it builds on {state.id_of(base)}, which a curator rejected")
    }

    due.extend(state.bases_of(base))
  }

  chain.keys().sorted()
}

fn blocked(state: State, stuck: BatchNumber) -> Refusal {
  outcome = reasons.outcome(state, stuck)
  other = outcome.reasons.first()?.other else panic("only another batch can stop an accepted one")
  Refusal(:blocked, "{outcome.batch} still couldn't be adopted, because of {other}")
}
