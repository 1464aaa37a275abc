// Walks along the links between batches, back to what they build on or on to what builds on them.
import ./lineage { builds_on, is_complete, is_in_chain }
import ./state { State }
import ./vocabulary { BatchNumber }

// Returns this batch and all that it builds on, however far back.
pub fn find_whole(state: State, number: BatchNumber) -> Set<BatchNumber> {
  spec archive = state.archive()
  claim if is_complete(archive) {
    every link in result { link == number or builds_on(archive, number, link) }
  }

  claim every link: BatchNumber {
    if Int(link) > 0 and (link == number or builds_on(archive, number, link)) { result.has(link) }
  }

  first_to_arrive = BatchNumber(1)
  find_back_to(state, [number], first_to_arrive)
}

// Returns these bases and all that they build on, leaving out any that arrived before `oldest`.
// That part of a long chain isn't walked, and so costs nothing.
pub fn find_back_to(state: State, bases: [BatchNumber], oldest: BatchNumber) -> Set<BatchNumber> {
  spec archive = state.archive()
  claim if is_complete(archive) {
    every number in result { is_in_chain(archive, bases, number) }
  }

  claim every number: BatchNumber {
    if number >= oldest and is_in_chain(archive, bases, number) { result.has(number) }
  }

  var chain = Set<BatchNumber>(), due = copy bases
  while due.pop() is some(number) {
    invariant if is_complete(archive) {
      every it in due { is_in_chain(archive, bases, it) }
    }

    invariant every base in bases { base < oldest or chain.has(base) or due.has(base) }
    invariant every it in chain {
      if archive.batch(it) is some(batch) {
        every base in batch.bases { base < oldest or chain.has(base) or due.has(base) }
      }
    }

    prove every last in bases {
      every first: BatchNumber {
        if builds_on(archive, last, number) and builds_on(archive, number, first) {
          builds_on(archive, last, first)
        }
      }
    } by {
      lineage.building_is_transitive(archive, last, number, first)
    }

    if number >= oldest and chain.add(number) { due.extend(state.bases_of(number)) }
  }

  prove every base in bases {
    every number: BatchNumber {
      if number >= oldest and builds_on(archive, base, number) { chain.has(number) }
    }
  } by {
    lineage.closed_set_has_chain(archive, chain, oldest, base, number)
  }

  chain
}

// Returns all that builds on this batch, however far back.
pub fn find_dependents(state: State, number: BatchNumber) -> Set<BatchNumber> {
  spec archive = state.archive()
  claim if is_complete(archive) {
    every later: BatchNumber { result.has(later) == builds_on(archive, later, number) }
  }

  var found = Set<BatchNumber>(), due = state.dependents_of(number)
  while due.pop() is some(later) {
    invariant if is_complete(archive) {
      every it: BatchNumber {
        if found.has(it) or due.has(it) { builds_on(archive, it, number) }
      }
    }

    invariant every it: BatchNumber {
      if archive.batch(it) is some(batch) {
        every base in batch.bases {
          if base == number or found.has(base) { found.has(it) or due.has(it) }
        }
      }
    }

    if found.add(later) { due.extend(state.dependents_of(later)) }
  }

  prove every later: BatchNumber {
    if builds_on(archive, later, number) { found.has(later) }
  } by {
    lineage.closed_set_has_dependents(archive, found, later, number)
  }

  found
}
