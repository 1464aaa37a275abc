// The curator's requests that write. Each edits a draft of the State, which is discarded if the
// request is refused.
import ./access { Curator }
import ./protocol
import ./state { Specimen, State }
import ./vocabulary { Cell, Family, Field, Rank, Source }
import ./weighing

// Adds specimens, or replaces their families and labels.
pub fn catalog(edit state: State, _by: Curator, entries: [protocol.CatalogEntry]) {
  var refiled = List<Cell>()
  for entry in entries {
    if state.specimens.get(entry.id) is some(before) and before.family != entry.family {
      for field in Field.all { refiled.push(Cell { specimen: entry.id, field }) }
    }

    state.specimens.put(entry.id, Specimen {
      family: entry.family,
      name: entry.name,
      place: entry.place,
      date: entry.date,
    })
  }

  weighing.reweigh_cells(edit state, refiled)
}

// Sets or removes a ranking, which applies to the batches that have already arrived too.
pub fn rank(edit state: State, _by: Curator, source: Source, family: Family?, rank: Rank?) {
  state.set_rank(source, family, rank)
  cells = state.cells_corrected_by(source)
    .filter(cell => family is none or family == state.family_of(cell))
  weighing.reweigh_cells(edit state, cells)
}
