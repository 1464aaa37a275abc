// How far the curator trusts each source, in general or for one family.
import ./access { Curator }
import ./policy { is_valid }
import ./state { State }
import ./vocabulary { Cell, Family, Rank, Source }
import ./weighing

// Sets or removes a ranking, which applies to the batches that have already arrived too.
pub fn set(edit state: State, _by: Curator, source: Source, family: Family?, rank: Rank?) {
  spec was = old state
  claim if is_valid(was) { is_valid(state) }
  claim state.facts().is_same_but_for(was.facts(), [:rankings])
  claim rank
    == if family is some(named) {
      state.facts().family_ranking(source, named)
    } else {
      state.facts().general_ranking(source)
    }

  state.set_rank(source, family, rank)
  corrected = state.cells_corrected_by(source)
  cells = if family is some(named) { cells_in_family(state, corrected, named) } else { corrected }

  proof if is_valid(was) { policy.change_is_local(was, state, cells) }
  weighing.reweigh_cells(edit state, cells)
}

fn cells_in_family(state: State, take cells: List<Cell>, family: Family) -> List<Cell> {
  claim every cell in old cells {
    if state.facts().family(cell.specimen) == some(family) { result.has(cell) }
  }

  var found = List<Cell>()
  for cell in take cells {
    if state.family_of(cell) == family { found.push(cell) }
  }

  found
}
