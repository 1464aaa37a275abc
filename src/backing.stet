// A batch is backed if it isn't accepted itself, and an accepted batch builds on it, however far
// back. Weighing asks that of every correction, so it's stored, and kept in step with the rulings.
import sorted { SortedMap }
import ./lineage { builds_on, is_complete }
import ./policy { is_base }
import ./state { Facts, State }
import ./vocabulary { BatchNumber }

pub spec fn is_upheld(facts: Facts, number: BatchNumber) -> Bool {
  facts.decision(number) == some(:accepted) or facts.is_backed(number)
}

// What's stored for this batch is right, if it's right for those that name it as a base.
pub spec fn is_in_step_at(facts: Facts, number: BatchNumber) -> Bool {
  facts.is_backed(number)
    == (facts.decision(number) != some(:accepted)
      and any later: BatchNumber { is_base(facts, number, later) and is_upheld(facts, later) })
}

pub spec fn is_in_step(facts: Facts) -> Bool {
  opaque
  every number: BatchNumber { is_in_step_at(facts, number) }
}

// Only the rulings on these batches may have put it out of step.
pub spec fn is_in_step_but_for(facts: Facts, ruled: [BatchNumber]) -> Bool {
  every number: BatchNumber {
    is_in_step_at(facts, number)
      or ruled.has(number)
      or any later in ruled { is_base(facts, number, later) }
  }
}

// Call this after the rulings on these batches have changed. Returns the batches that have gained
// or lost their backing.
pub fn update(edit state: State, ruled: [BatchNumber]) -> List<BatchNumber> {
  spec was = (old state).facts()
  spec is_sound = is_in_step_but_for(was, ruled)
  claim if is_sound { is_in_step(state.facts()) }
  claim every number: BatchNumber {
    result.has(number) or state.facts().is_backed(number) == was.is_backed(number)
  }

  var due = SortedMap<BatchNumber, ()>(), changed = List<BatchNumber>()
  add_all(edit due, ruled)
  add_all(edit due, ruled.flat_map(number => state.bases_of(number)))

  // Newest first, so that each is looked at once, after all that builds on it.
  while due.pop_last() is some(entry) {
    invariant due.is_valid()
    invariant if is_sound {
      every it: BatchNumber { due.has(it) or is_in_step_at(state.facts(), it) }
    }

    number = entry.key
    is_backed = has_backing(state, number)
    if is_backed == state.is_backed(number) { continue }
    state.set_backed(number, is_backed)
    changed.push(number)
    add_all(edit due, state.bases_of(number))
  }

  changed
}

fn add_all(edit due: SortedMap<BatchNumber, ()>, numbers: [BatchNumber]) {
  proved require due.is_valid()
  claim due.is_valid()
  claim every it: BatchNumber { due.has(it) == ((old due).has(it) or numbers.has(it)) }

  for number in numbers { _ = due.put(number, ()) }
}

fn has_backing(state: State, number: BatchNumber) -> Bool {
  claim (result == state.facts().is_backed(number)) == is_in_step_at(state.facts(), number)

  state.decision_on(number) != :accepted
    and state.dependents_of(number).any(later => upholds(state, later))
}

// Whether the batch is accepted or backed.
pub fn upholds(state: State, number: BatchNumber) -> Bool {
  claim result == is_upheld(state.facts(), number)

  state.decision_on(number) == :accepted or state.is_backed(number)
}

// ## Lemmas

// **What's stored is just what README.md calls backed.**
pub proof fn is_as_defined(facts: Facts, number: BatchNumber) {
  require is_complete(facts.archive), is_in_step(facts)
  claim facts.is_backed(number)
    == (facts.decision(number) != some(:accepted) and any later: BatchNumber {
      facts.decision(later) == some(:accepted) and builds_on(facts.archive, later, number)
    })

  if facts.is_backed(number) { comes_from_an_accept(facts, number) }
  prove every later: BatchNumber {
    if is_upheld(facts, later) and builds_on(facts.archive, later, number) {
      is_upheld(facts, number)
    }
  } by {
    reaches_the_whole_chain(facts, later, number)
  }
}

pub proof fn rulings_are_local(was: Facts, now: Facts, ruled: [BatchNumber]) {
  require is_in_step(was), identical(now.archive, was.archive)
  require every number: BatchNumber {
    now.is_backed(number) == was.is_backed(number)
      and (ruled.has(number) or now.decision(number) == was.decision(number))
  }

  claim is_in_step_but_for(now, ruled)
}

// A new batch has no ruling, and nothing builds on it.
pub proof fn arrival_keeps_step(was: Facts, now: Facts, arrival: BatchNumber) {
  require is_in_step(was), is_complete(was.archive), now.is_same_but_for(was, [:batches])
  require was.archive.batch(arrival) is none, was.decision(arrival) is none
  require every other: BatchNumber {
    other == arrival or identical(now.archive.batch(other), was.archive.batch(other))
  }

  claim is_in_step(now) and not is_upheld(now, arrival)

  prove is_in_step_at(was, arrival) and not is_upheld(now, arrival)
}

pub proof fn reaches_the_whole_chain(facts: Facts, later: BatchNumber, earlier: BatchNumber) {
  require is_in_step(facts), is_upheld(facts, later), builds_on(facts.archive, later, earlier)
  decreases max(Int(later), 0)
  claim is_upheld(facts, earlier)

  if facts.archive.batch(later) is some(batch) {
    prove every base in batch.bases {
      if 0 < Int(base) < Int(later) and builds_on(facts.archive, base, earlier) {
        is_upheld(facts, earlier)
      }
    } by {
      reaches_the_whole_chain(facts, base, earlier)
    }
  }
}

proof fn comes_from_an_accept(facts: Facts, number: BatchNumber) {
  spec archive = facts.archive

  require is_complete(archive), is_in_step(facts), facts.is_backed(number)
  decreases max(archive.size() - Int(number), 0)

  claim any later: BatchNumber {
    facts.decision(later) == some(:accepted) and builds_on(archive, later, number)
  }

  prove every next: BatchNumber {
    if is_base(facts, number, next) and facts.is_backed(next) {
      any later: BatchNumber {
        facts.decision(later) == some(:accepted) and builds_on(archive, later, number)
      }
    }
  } by {
    comes_from_an_accept(facts, next)
    prove every later: BatchNumber {
      if builds_on(archive, later, next) { builds_on(archive, later, number) }
    } by {
      lineage.building_is_transitive(archive, later, next, number)
    }
  }
}
