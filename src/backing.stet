// A batch is backed if it isn't accepted itself, and an accepted batch builds on it, however far
// back. Weighing asks that of every correction, so it's stored, and kept in step with the rulings.
import sorted { SortedMap }
import ./lineage { builds_on, is_complete }
import ./policy { is_base }
import ./state { Facts, State }
import ./vocabulary { BatchNumber }

pub spec fn is_upheld(facts: Facts, number: BatchNumber) -> Bool {
  facts.decision(number) == some(:accepted) or facts.is_backed(number)
}

// What's stored for this batch is right, if it's right for those that name it as a base.
pub spec fn is_in_step_at(facts: Facts, number: BatchNumber) -> Bool {
  facts.is_backed(number)
    == (facts.decision(number) != some(:accepted)
      and any later: BatchNumber { is_base(facts, number, later) and is_upheld(facts, later) })
}

pub spec fn is_in_step(facts: Facts) -> Bool {
  every number: BatchNumber { is_in_step_at(facts, number) }
}

// Call this after the rulings on these batches have changed. Returns the batches that have gained
// or lost their backing.
pub fn update(edit state: State, ruled: [BatchNumber]) -> List<BatchNumber> {
  var due = SortedMap<BatchNumber, ()>(), changed = List<BatchNumber>()
  for number in ruled {
    _ = due.put(number, ())
    for base in state.bases_of(number) { _ = due.put(base, ()) }
  }

  // Newest first, so that each is looked at once, after all that builds on it.
  while due.pop_last() is some(entry) {
    number = entry.key
    is_backed = has_backing(state, number)
    if is_backed == state.is_backed(number) { continue }
    state.set_backed(number, is_backed)
    changed.push(number)
    for base in state.bases_of(number) { _ = due.put(base, ()) }
  }

  changed
}

fn has_backing(state: State, number: BatchNumber) -> Bool {
  state.decision_on(number) != :accepted
    and state.dependents_of(number)
      .any(later => state.decision_on(later) == :accepted or state.is_backed(later))
}
