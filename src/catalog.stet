// The curator's catalog, which gives each specimen its family and its label.
import ./access { Curator }
import ./policy { is_valid }
import ./protocol
import ./refusal { Refusal }
import ./state { Specimen, State }
import ./vocabulary { Cell, Field, SpecimenId }
import ./weighing

// Each of these specimens has the family and the label of its last entry.
spec fn has_entries(state: State, entries: [protocol.CatalogEntry]) -> Bool {
  every at, entry in entries {
    (any later in at + 1..entries.size { entries[later].id == entry.id })
      or (state.specimens.row(entry.id) is some(it)
        and it.family == entry.family
        and it.name == entry.name
        and it.place == entry.place
        and it.date == entry.date)
  }
}

// The field is locked and has a value, and its specimen's last entry gives it none.
spec fn would_empty(state: State, entries: [protocol.CatalogEntry], cell: Cell) -> Bool {
  state.facts().is_locked(cell)
    and state.facts().label(cell) is not none
    and any at, entry in entries {
      entry.id == cell.specimen
        and (every later in at + 1..entries.size { entries[later].id != entry.id })
        and match cell.field {
          :name => entry.name is none
          :place => entry.place is none
          :date => entry.date is none
        }
    }
}

// Adds specimens, or replaces their families and labels. A lock then guards the new label.
pub fn put(edit state: State, _by: Curator, entries: [protocol.CatalogEntry]) {
  spec was = old state
  claim if is_valid(was) { is_valid(state) }
  claim state.facts().is_same_but_for(was.facts(), [:catalog])
  claim if succeeds { has_entries(state, entries) } else { identical(state, was) }
  claim fails == any cell: Cell { would_empty(was, entries, cell) }
  claim state.facts().keeps_locked_values(was.facts())

  if first_emptied(state, entries) is some(cell) {
    fail Refusal(
      :blocked,
      "the {cell.field.name} of {cell.specimen} is locked, so give it a value or unlock it",
    )
  }

  var refiled = List<Cell>()
  for at, entry in entries {
    // A locked value that's gone for now is put back by a later entry.
    invariant every cell: Cell {
      if was.facts().is_locked(cell) and was.facts().label(cell) is not none {
        state.facts().label(cell) is not none
          or any later in at..entries.size { entries[later].id == cell.specimen }
      }
    }

    invariant every cell: Cell {
      was.facts().family(cell.specimen) is none
        or (state.facts().family(cell.specimen) == was.facts().family(cell.specimen)
          and (not was.facts().is_locked(cell)
            or state.facts().label(cell) == was.facts().label(cell)))
        or refiled.has(cell)
    }

    specimen = specimen_in(entry)
    refiled.extend(cells_upset_by(state, entry.id, specimen))
    state.specimens.put(entry.id, specimen)
  }

  proof if is_valid(was) { policy.change_is_local(was, state, refiled) }
  weighing.reweigh_cells(edit state, refiled)
}

fn specimen_in(entry: protocol.CatalogEntry) -> Specimen {
  Specimen { family: entry.family, name: entry.name, place: entry.place, date: entry.date }
}

// The first locked field whose value these entries would take away. Only a specimen's last entry
// counts.
fn first_emptied(state: State, entries: [protocol.CatalogEntry]) -> Cell? {
  claim if result is some(cell) { would_empty(state, entries, cell) }
  claim if result is none {
    every cell: Cell { not would_empty(state, entries, cell) }
  }

  for at, entry in entries {
    emptied = cells_of_specimen(entry.id).first_where(it => {
      state.is_locked(it)
        and state.label_of(it) is not none
        and specimen_in(entry).label(it.field) is none
    })

    if emptied is some(cell) and entries[at + 1..].all(later => later.id != entry.id) {
      return cell
    }
  }

  none
}

// The cells whose batches have to be weighed again if the specimen is catalogued like this.
fn cells_upset_by(state: State, id: SpecimenId, after: Specimen) -> List<Cell> {
  spec facts = state.facts()
  claim every cell: Cell {
    if cell.specimen == id and facts.family(id) is some(family) {
      result.has(cell)
        == (family != after.family
          or (facts.is_locked(cell) and facts.label(cell) != after.label(cell.field)))
    }
  }

  before = state.specimens.get(id) else return []
  if before.family != after.family { return cells_of_specimen(id) }
  cells_of_specimen(id)
    .filter(it => before.label(it.field) != after.label(it.field) and state.is_locked(it))
}

fn cells_of_specimen(specimen: SpecimenId) -> List<Cell> {
  claim every cell: Cell { result.has(cell) == (cell.specimen == specimen) }

  Field.all.map(field => Cell { specimen, field })
}
