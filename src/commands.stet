// The requests that write. Each edits a draft of the State, which is discarded if it's refused.
import ./access { Curator }
import ./protocol
import ./state { Specimen, State }

// Adds specimens, or replaces their families and labels.
pub fn catalog(edit state: State, _by: Curator, entries: [protocol.CatalogEntry]) {
  for entry in entries {
    state.specimens.put(entry.id, Specimen {
      family: entry.family,
      name: entry.name,
      place: entry.place,
      date: entry.date,
    })
  }
}
