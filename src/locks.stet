// The curator's locks, each of which keeps one field to what its label says.
import ./access { Curator }
import ./policy { is_valid }
import ./state { State }
import ./vocabulary { Cell }
import ./weighing

// Locks a field to its label or unlocks it, which applies to the batches that have already arrived
// too.
pub fn set(edit state: State, _by: Curator, cell: Cell, is_locked: Bool) {
  spec was = old state
  claim if is_valid(was) { is_valid(state) }
  claim if fails { identical(state, was) }

  // **A lock leaves no mark** on the catalog, a ranking, a ruling or anything that a peer sent.
  claim state.facts().is_same_but_for(was.facts(), [:locks])

  // It covers just that one field.
  claim if succeeds {
    every other: Cell {
      state.facts().is_locked(other)
        == if other == cell { is_locked } else { was.facts().is_locked(other) }
    }
  }

  _ = state.specimen(cell.specimen)
  if state.is_locked(cell) == is_locked { return }
  state.set_locked(cell, is_locked)
  proof if is_valid(was) { policy.change_is_local(was, state, [cell]) }
  weighing.reweigh_cells(edit state, [cell])
}
