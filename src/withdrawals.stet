// Lets a peer take corrections out of its own batch, which is then weighed as if it had been sent
// without them.
part proofs/withdrawals

import ./access { Peer }
import ./backing { is_upheld }
import ./confirmations { relies_on }
import ./contests { Proposal }
import ./lineage { builds_on, follows, is_complete, is_in_order }
import ./policy { clash_at, is_valid }
import ./protocol { Withdrawal }
import ./refusal { Refusal }
import ./repeats
import ./after_withdrawal
import ./state { Archive, peers_parts, State }
import ./vocabulary { BatchNumber, Cell }
import ./weighing

// The batch still has this correction, and the request covers it.
spec fn is_asked_for(archive: Archive, number: BatchNumber, sent: Withdrawal, cell: Cell) -> Bool {
  archive.batch(number) is some(batch)
    and batch.cells.has(cell)
    and if sent.corrections is some(named) { named.has(cell) }
}

// Returns the batch's number. Corrections that are already withdrawn are passed over.
pub fn withdraw(edit state: State, peer: Peer, sent: Withdrawal, now: Moment) -> BatchNumber {
  spec before = old state
  spec was = before.facts()
  claim if is_valid(before) { is_valid(state) }
  claim if fails { identical(state, before) }

  // **A peer can't do the curator's work, or overturn it.**
  claim state.facts().is_same_but_for(was, peers_parts)
  claim if is_valid(before) { weighing.keeps_upheld_verdicts(before, state) }

  // **Only its own source withdraws a correction.** Just those that it names go, and none returns.
  claim if succeeds {
    was.archive.batch(result)?.id == some(peer.batch_id(sent.id))
  }

  claim if succeeds {
    every cell: Cell {
      every number: BatchNumber {
        state.archive().is_withdrawn(cell, number)
          == (was.archive.is_withdrawn(cell, number)
            or (number == result and is_asked_for(was.archive, number, sent, cell)))
      }
    }
  }

  // Every other correction keeps its source and its value.
  claim if succeeds and is_valid(before) {
    every cell: Cell {
      every number: BatchNumber {
        state.archive().is_withdrawn(cell, number)
          or is_kept(state.archive(), was.archive, cell, number)
      }
    }
  }

  // With nothing new to withdraw, nothing changes. Otherwise **all who relied on the batch must
  // confirm,** and no ruling stood on it.
  claim if succeeds and is_valid(before) {
    if any cell: Cell { is_asked_for(was.archive, result, sent, cell) } {
      was.decision(result) is none and not was.is_backed(result) and every later: BatchNumber {
        state.facts().is_unconfirmed(later)
          == (was.is_unconfirmed(later) or relies_on(was.archive, later, result))
      }
    } else {
      identical(state, before)
    }
  }

  number = state.number_of(peer.batch_id(sent.id))
  cells = cells_to_withdraw(state, number, sent)
  if cells.is_empty() { return number }
  if state.decision_on(number) is not none or state.is_backed(number) {
    fail Refusal(:blocked, "a curator must first reopen {state.id_of(number)}, or what backs it")
  }

  prove is_asked_for(was.archive, number, sent, cells[0])
  take_out(edit state, number, cells, now)
  number
}

// Those that are named and that the batch still has, once each.
fn cells_to_withdraw(state: State, number: BatchNumber, sent: Withdrawal) -> List<Cell> {
  claim if succeeds {
    every cell: Cell {
      result.has(cell) == is_asked_for(state.archive(), number, sent, cell)
    }
  }

  batch = state.batch(number)
  named = sent.corrections else return batch.cells
  if named.first_where(cell => not batch.cells.has(cell) and not batch.withdrawn.has(cell))
      is some(cell) {
    fail Refusal(
      :unknown_correction,
      "{batch.id} never corrected the {cell.field.name} of {cell.specimen}",
    )
  }

  batch.cells.filter(cell => named.has(cell))
}

// Withdraws the batch's corrections to these cells, holds those who relied on it, and has all that
// this could upset weighed again.
fn take_out(edit state: State, number: BatchNumber, cells: [Cell], now: Moment) {
  spec before = old state
  spec was = before.facts()
  spec is_sound = is_valid(before) and not is_upheld(was, number)
  claim state.archive().withdraws(was.archive, number, cells)
    and state.facts().is_same_but_for(was, peers_parts)
  claim if is_sound {
    is_valid(state) and weighing.keeps_upheld_verdicts(before, state)
  }

  claim if is_sound { loses_only(state.archive(), was.archive, number, cells) }
  claim if is_sound {
    every later: BatchNumber {
      state.facts().is_unconfirmed(later)
        == (was.is_unconfirmed(later) or relies_on(was.archive, later, number))
    }
  }

  left = proposals_left(state, number, cells)
  state.withdraw(number, cells, left, now)
  prove if is_sound {
    every cell in cells { is_without_at(state.archive(), was.archive, number, cell) }
  }

  proof if is_sound {
    withdrawing_keeps_order(state.archive(), was.archive, number, cells)
  }

  held = confirmations.hold_dependents(edit state, number)
  prove if is_sound {
    every later: BatchNumber { held.has(later) == relies_on(was.archive, later, number) }
  }

  neighbors = batches_in(left)
  prove if is_sound {
    every cell in cells {
      every other: BatchNumber {
        other == number or was.archive.proposal(cell, other) is none or neighbors.has(other)
      }
    }
  }

  touched = [number] + held + neighbors
  proof if is_sound { withdrawing_is_local(state, before, number, cells, touched) }
  weighing.reweigh_for_peer(edit state, touched)
}

fn batches_in(groups: [List<Proposal>]) -> List<BatchNumber> {
  claim every group in groups {
    every it in group { result.has(it.batch) }
  }

  groups.flat_map(group => group.map(it => it.batch))
}

// Each cell's other proposals, as they'd be if the batch had never corrected it.
fn proposals_left(state: State, number: BatchNumber, cells: [Cell]) -> List<List<Proposal>> {
  claim result.size == cells.size
  claim if is_in_order(state.archive()) {
    every at, left in result { are_left(state.archive(), cells[at], number, left) }
  }

  revises_any = cells.any(cell => not state.proposal(cell, number).revises.is_empty())
  bases = if revises_any { all_bases(state) } else { [] }
  cells.map(cell => left_at(state, number, cell, bases))
}

fn left_at(
  state: State,
  number: BatchNumber,
  cell: Cell,
  bases: [List<BatchNumber>],
) -> List<Proposal> {
  spec archive = state.archive()
  spec is_sound = is_in_order(archive)
    and (archive.proposal(cell, number)?.revises.size == some(0) or are_bases(archive, bases))
  claim if is_sound { are_left(archive, cell, number, result) }

  (gone, proposals) = (state.proposal(cell, number), state.proposals_for(cell))
  left = after_withdrawal.without(gone, proposals, bases)
  prove every now in left {
    every was in proposals {
      if is_sound and after_withdrawal.is_mended(gone, proposals, bases, was, now) {
        is_left(archive, cell, number, now)
      }
    }
  } by {
    mended_is_left(archive, cell, gone, proposals, bases, was, now)
  }

  left
}

// Each batch's bases, under its number.
fn all_bases(state: State) -> List<List<BatchNumber>> {
  claim if is_complete(state.archive()) { are_bases(state.archive(), result) }

  var bases: List<List<BatchNumber>> = [[]]
  for at in 1..Int(state.next_batch_number()) { bases.push(state.bases_of(BatchNumber(at))) }
  bases
}
