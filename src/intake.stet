// Records a peer's batch, whole or not at all, and has it weighed.
import ./access { Peer }
import ./contests { Proposal }
import ./protocol { Correction, Submission }
import ./refusal { Refusal }
import ./state { Batch, State }
import ./vocabulary { BatchId, BatchNumber, Cell }
import ./weighing

// Weighing a field takes time for each pair of its corrections, so no one peer may pile them up.
const max_corrections_per_cell = 20

// Returns the batch's number. Sending the same batch again changes nothing. A source's corrections
// and links to other batches may add up to `quota`.
pub fn record(
  edit state: State,
  peer: Peer,
  sent: Submission,
  now: Moment,
  quota: Int,
) -> BatchNumber {
  // allow(slow-guard): an id is under 100 bytes.
  id: BatchId = "{peer.source}/{sent.id}"
  bases = Set.of(sent.builds_on.map(base => state.number_of(base))).keys().sorted()
  corrections = sent.corrections.sorted_by(it => (it.specimen[..], it.field.name))
  if state.find_batch(id) is some(number) {
    if state.batch(number).bases == bases and corrections_of(state, number) == corrections {
      return number
    }

    fail Refusal(:id_in_use, "{id} was already sent, with other contents")
  }

  used = state.usage_of(peer.source) + corrections.size + bases.size
  if used > quota {
    fail Refusal(:over_quota, "{peer.source} would be over its quota of {quota}")
  }

  cells = corrections.map(it => Cell { specimen: it.specimen, field: it.field })
  earlier = cells.map(cell => proposals_with_room(state, peer, cell))
  chain = find_chain(state, bases, earlier.filter_map(it => it.first()?.batch).min())
  number = state.next_batch_number()
  proposals = List.filled_by(cells.size, at => {
    Proposal(
      number,
      peer.source,
      corrections[at].value,
      earlier[at].filter(it => chain.has(it.batch)),
    )
  })

  state.add_batch(Batch { id, source: peer.source, bases, cells, received: now }, proposals)
  weighing.weigh_arrival(edit state, number)
  number
}

// A batch's corrections, in order of specimen and then field.
pub fn corrections_of(state: State, number: BatchNumber) -> List<Correction> {
  state.batch(number).cells.map(cell => Correction {
    specimen: cell.specimen,
    field: cell.field,
    value: state.proposal(cell, number).value,
  })
}

// Returns a field's earlier corrections, if this peer may add another.
fn proposals_with_room(state: State, peer: Peer, cell: Cell) -> List<Proposal> {
  _ = state.specimen(cell.specimen)
  earlier = state.proposals_for(cell)
  if earlier.count(it => it.source == peer.source) >= max_corrections_per_cell {
    fail Refusal(
      :over_quota,
      "{peer.source} has corrected the {cell.field.name} of {cell.specimen} too often",
    )
  }

  earlier
}

// Returns these bases and all that they build on, but only as far back as `oldest`, so that a long
// chain costs nothing when its new batch corrects fresh fields.
fn find_chain(state: State, bases: [BatchNumber], oldest: BatchNumber?) -> Set<BatchNumber> {
  var chain = Set<BatchNumber>(), due = copy bases
  limit = oldest else return chain
  while due.pop() is some(number) {
    if number >= limit and chain.add(number) { due.extend(state.bases_of(number)) }
  }

  chain
}
