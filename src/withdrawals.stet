// Lets a peer take corrections out of its own batch, which is then weighed as if it had been sent
// without them.
import ./access { Peer }
import ./confirmations
import ./contests { Proposal }
import ./protocol { Withdrawal }
import ./refusal { Refusal }
import ./revisions
import ./state { State }
import ./vocabulary { BatchNumber, Cell }
import ./weighing

// Returns the batch's number. Corrections that are already withdrawn are passed over.
pub fn withdraw(edit state: State, peer: Peer, sent: Withdrawal, now: Moment) -> BatchNumber {
  number = state.number_of(peer.batch_id(sent.id))
  cells = cells_to_withdraw(state, number, sent)
  if cells.is_empty() { return number }
  if state.decision_on(number) is not none or state.is_backed(number) {
    fail Refusal(:blocked, "a curator must first reopen {state.id_of(number)}, or what backs it")
  }

  left = proposals_left(state, number, cells)
  state.withdraw(number, cells, left, now)
  held = confirmations.hold_dependents(edit state, number)
  neighbors = left.flat_map(proposals => proposals.map(it => it.batch))
  weighing.reweigh_for_peer(edit state, [number] + held + neighbors)
  number
}

// Those that are named and that the batch still has, once each.
fn cells_to_withdraw(state: State, number: BatchNumber, sent: Withdrawal) -> List<Cell> {
  batch = state.batch(number)
  named = sent.corrections else return batch.cells
  if named.first_where(cell => not batch.cells.has(cell) and not batch.withdrawn.has(cell))
      is some(cell) {
    fail Refusal(
      :unknown_correction,
      "{batch.id} never corrected the {cell.field.name} of {cell.specimen}",
    )
  }

  batch.cells.filter(cell => named.has(cell))
}

// Each cell's other proposals, as they'd be if the batch had never corrected it.
fn proposals_left(state: State, number: BatchNumber, cells: [Cell]) -> List<List<Proposal>> {
  revises_any = cells.any(cell => not state.proposal(cell, number).revises.is_empty())
  bases = if revises_any { all_bases(state) } else { [] }
  cells.map(
    cell => revisions.without(state.proposal(cell, number), state.proposals_for(cell), bases)
  )
}

// Each batch's bases, under its number.
fn all_bases(state: State) -> List<List<BatchNumber>> {
  List.filled_by(Int(state.next_batch_number()), at => {
    if at == 0 { List<BatchNumber>() } else { state.bases_of(BatchNumber(at)) }
  })
}
