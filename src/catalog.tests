import ./access { curator }
import ./herbarium { five_specimens, lock, shown, submit, unlock, verdicts_in }
import ./vocabulary { Value }

// Catalogs s1 again in the same family, once for each name.
fn relabel(edit state: State, names: [Str]) {
  entries = names.map(name => protocol.CatalogEntry {
    id: "s1",
    family: "Poaceae",
    name: Value.read(name),
    place: none,
    date: none,
  })

  put(edit state, curator(), entries)
}

test "the label's own value is credited as usual, and a lock guards whatever the label now says" {
  var state = five_specimens()
  lock(edit state, "s1", :name)
  submit(edit state, "kew/1", "s1.name=k")
  submit(edit state, "paris/1", "s1.name=unnamed")
  expect verdicts_in(state) == "rejected adopted"
  expect shown(state, "s1", :name) == "unnamed from paris/1"

  relabel(edit state, if each(true, false) { ["k"] } else { ["z", "k", "k"] })
  expect state.is_locked(Cell { specimen: "s1", field: :name })
  expect verdicts_in(state) == "adopted rejected" and shown(state, "s1", :name) == "k from kew/1"

  expect relabel(edit state, [""]) fails Refusal { error: :blocked, .. }
  expect verdicts_in(state) == "adopted rejected" and shown(state, "s1", :name) == "k from kew/1"

  unlock(edit state, "s1", :name)
  relabel(edit state, [""])
  lock(edit state, "s1", :name)
  expect verdicts_in(state) == "rejected rejected" and shown(state, "s1", :name) == "nothing"
}

test "a refused catalog names the first field that it would empty, going by the last entries" {
  var state = five_specimens()
  year = Value.read("1783")
  entries = ["s1", "s2", "s1"].map(id => protocol.CatalogEntry {
    id,
    family: "Poaceae",
    name: year,
    place: year,
    date: year,
  })

  put(edit state, curator(), entries)
  for id in ["s1", "s2"] {
    for field in [Field.date, Field.place] { lock(edit state, id, field) }
  }

  bare = entries.map(it => protocol.CatalogEntry { ..it, name: none, place: none, date: none })
  expect put(edit state, curator(), bare) fails Refusal {
    error: :blocked,
    message: "the place of s2 is locked, so give it a value or unlock it",
  }
}
