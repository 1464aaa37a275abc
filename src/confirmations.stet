// Those who built on a batch relied on it as it was. So a withdrawal holds what other sources had
// built on its batch, until they confirm it.
import ./access { Peer }
import ./intake
import ./reasons { max_reasons }
import ./state { State }
import ./vocabulary { BatchNumber, LocalId }
import ./weighing

// Holds each batch from another source that builds on this one, and returns those.
pub fn hold_dependents(edit state: State, changed: BatchNumber) -> List<BatchNumber> {
  source = state.source_of(changed)
  held = find_dependents(state, changed).keys().filter(later => state.source_of(later) != source)
  for later in held {
    bases = state.changed_bases_of(later)
    if bases.has(changed) { continue }

    // One confirmation lifts them all, so any more than can be given as reasons would only take up
    // room, which would grow with the square of a chain's length.
    state.set_changed_bases(later, copy (bases + [changed]).sorted().first_items(max_reasons))
  }

  held
}

// Returns all that builds on this batch, however far back.
fn find_dependents(state: State, number: BatchNumber) -> Set<BatchNumber> {
  var found = Set<BatchNumber>(), due = state.dependents_of(number)
  while due.pop() is some(later) {
    if found.add(later) { due.extend(state.dependents_of(later)) }
  }

  found
}

// Lifts the holds on the peer's batch, and on its own batches that this builds on. Returns the
// batch's number.
pub fn confirm(edit state: State, peer: Peer, id: LocalId) -> BatchNumber {
  number = state.number_of(peer.batch_id(id))
  lifted = intake.find_chain(state, [number], BatchNumber(1)).keys().filter(link => {
    state.source_of(link) == peer.source and not state.changed_bases_of(link).is_empty()
  })

  for link in lifted { state.set_changed_bases(link, []) }
  weighing.reweigh_for_peer(edit state, lifted)
  number
}
