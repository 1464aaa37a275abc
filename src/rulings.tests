import ./herbarium { rank, ranked_herbarium, shown, submit, verdicts_in, why }
import ./news

// Paris and Madrid tie, and each has built on its own batch.
fn tied_chains() -> State {
  var state = ranked_herbarium()
  submit(edit state, "paris/1", "orchid.name=a")
  submit(edit state, "paris/2", "orchid.place=a", ["paris/1"])
  submit(edit state, "madrid/1", "orchid.name=b")
  submit(edit state, "madrid/2", "coffee.place=b", ["madrid/1"])
  state
}

test "accepting either end of a chain adopts it, and rejects its rival's" {
  var state = tied_chains()
  if each(true, false) {
    expect herbarium.accept(edit state, "paris/1") == ["paris/1"]
  } else {
    expect herbarium.accept(edit state, "paris/2") == ["paris/1", "paris/2"]
  }

  expect verdicts_in(state) == "adopted adopted rejected rejected"
}

test "rejecting a batch rejects its chain, which accepting a later batch doesn't undo" {
  var state = tied_chains()
  herbarium.reject(edit state, "paris/1")
  expect verdicts_in(state) == "rejected rejected adopted adopted"
  expect herbarium.accept(edit state, "paris/2") fails Refusal { error: :blocked, .. }
  expect herbarium.accept(edit state, "paris/1") == ["paris/1"]
  expect verdicts_in(state) == "adopted adopted rejected rejected"
}

test "no rank overturns an accepted batch, and revising it waits for the curator" {
  var state = ranked_herbarium()
  submit(edit state, "quito/1", "orchid.name=a")
  _ = herbarium.accept(edit state, "quito/1")
  submit(edit state, "kew/1", "orchid.name=b")
  submit(edit state, "kew/2", "orchid.name=b", ["quito/1"])
  rank(edit state, "kew", 100)
  expect verdicts_in(state) == "adopted rejected held"

  _ = herbarium.accept(edit state, "kew/2")
  expect verdicts_in(state) == "adopted rejected adopted"
}

test "not even the curator can adopt both sides of a contradiction" {
  var state = tied_chains()
  submit(edit state, "kew/1", "vanilla.name=c", ["paris/2", "madrid/2"])
  expect herbarium.accept(edit state, "kew/1") fails Refusal { error: :blocked, .. }

  _ = herbarium.accept(edit state, "paris/1")
  expect herbarium.accept(edit state, "madrid/2") fails Refusal {
    error: :blocked,
    message: "madrid/1 still couldn't be adopted, because of paris/1",
  }
}

test "an accept doesn't rule on a base that backing keeps up" {
  var state = ranked_herbarium()
  submit(edit state, "paris/1", "orchid.name=a")
  submit(edit state, "madrid/1", "orchid.name=b coffee.name=b")
  submit(edit state, "kew/1", "coffee.name=c")
  submit(edit state, "lima/1", "coffee.name=b", ["paris/1"])
  expect verdicts_in(state) == "adopted rejected adopted rejected"

  // Paris is adopted only while Kew keeps Madrid out, and Lima is about to beat Kew.
  expect herbarium.accept(edit state, "lima/1") == ["lima/1"]
  expect verdicts_in(state) == "adopted held rejected adopted"
}

test "an accept covers a base that it would otherwise bring down, even when backed" {
  var state = ranked_herbarium()
  submit(edit state, "madrid/1", "orchid.name=b coffee.name=b")
  submit(edit state, "madrid/2", "vanilla.name=b", ["madrid/1"])
  _ = herbarium.accept(edit state, "madrid/2")

  // Kew's first batch is left backed, and so beats Madrid's by rank.
  submit(edit state, "kew/1", "coffee.name=c")
  submit(edit state, "kew/2", "vanilla.place=c", ["kew/1"])
  _ = herbarium.accept(edit state, "kew/2")
  herbarium.reopen(edit state, "kew/1")
  submit(edit state, "paris/1", "orchid.name=a")
  submit(edit state, "lima/1", "coffee.name=b", ["paris/1"])
  expect verdicts_in(state) == "rejected rejected adopted adopted adopted rejected"

  // Beating Kew lets Madrid's first batch back in, and that's backed too.
  expect herbarium.accept(edit state, "lima/1") == ["paris/1", "lima/1"]
  expect verdicts_in(state) == "rejected rejected rejected rejected adopted adopted"
}

// ## Backing

// The curator has accepted Paris's second batch over Madrid's, and Kew then disputes its base.
fn disputed_base() -> State {
  var state = ranked_herbarium()
  submit(edit state, "paris/1", "orchid.name=a")
  submit(edit state, "paris/2", "vanilla.name=b", ["paris/1"])
  submit(edit state, "madrid/1", "vanilla.name=c")
  expect herbarium.accept(edit state, "paris/2") == ["paris/2"]
  submit(edit state, "kew/1", "orchid.name=k")
  state
}

test "a better source that disputes a backed batch is held, until the curator gives way" {
  var state = disputed_base()
  expect verdicts_in(state) == "adopted adopted rejected held"
  seen = state.latest_news
  match each(0..3) {
    0 => _ = herbarium.accept(edit state, "kew/1")
    1 => herbarium.reopen(edit state, "paris/2")
    else => herbarium.reject(edit state, "paris/1")
  }

  expect verdicts_in(state) == "rejected rejected adopted adopted"
  expect news.page(state, seen).news.map(it => it.batch)
    == ["paris/1", "paris/2", "madrid/1", "kew/1"]
  expect shown(state, "orchid", :name) == "k from kew/1"
  expect shown(state, "vanilla", :name) == "c from madrid/1"
}

test "a source can't bring down an accepted revision by contradicting itself" {
  var state = ranked_herbarium()
  submit(edit state, "lima/1", "orchid.name=a")
  submit(edit state, "kew/1", "orchid.name=k", ["lima/1"])
  _ = herbarium.accept(edit state, "kew/1")
  submit(edit state, "lima/2", "orchid.name=z")
  expect verdicts_in(state) == "adopted adopted rejected"
  expect why(state, "lima/2") == ["outranked kew/1 orchid"]
  expect shown(state, "orchid", :name) == "k from kew/1"
}

test "a backed batch beats a lesser rival, and holds off an equal" {
  var state = ranked_herbarium()
  submit(edit state, "paris/1", "orchid.name=a")
  submit(edit state, "madrid/1", "vanilla.name=b", ["paris/1"])
  _ = herbarium.accept(edit state, "madrid/1")
  submit(edit state, "lima/1", "orchid.name=z")
  submit(edit state, "madrid/2", "orchid.name=m")
  expect verdicts_in(state) == "adopted adopted rejected held"
  expect why(state, "lima/1") == ["outranked paris/1 orchid"]
  expect why(state, "madrid/2") == ["upsets_accepted paris/1 orchid"]
  expect shown(state, "orchid", :name) == "a from paris/1"
}

test "backing reaches however far back, and lasts while any accept that gives it stands" {
  var state = ranked_herbarium()
  submit(edit state, "paris/1", "orchid.name=a")
  submit(edit state, "paris/2", "orchid.place=a", ["paris/1"])
  for id in ["quito/1", "quito/2"] {
    submit(edit state, id, "coffee.name=a", ["paris/2"])
    expect herbarium.accept(edit state, id) == [id]
  }

  submit(edit state, "kew/1", "orchid.name=b")
  herbarium.reopen(edit state, "quito/1")
  expect verdicts_in(state) == "adopted adopted rejected adopted held"
  herbarium.reject(edit state, "quito/2")
  expect verdicts_in(state) == "rejected rejected rejected rejected adopted"
}

test "a rival goes ahead once the backed batch falls with a base of its own" {
  var state = ranked_herbarium()
  submit(edit state, "lima/1", "coffee.name=a")
  submit(edit state, "paris/1", "orchid.name=a", ["lima/1"])
  submit(edit state, "paris/2", "vanilla.name=a", ["paris/1"])
  _ = herbarium.accept(edit state, "paris/2")
  submit(edit state, "kew/1", "orchid.name=b")
  rank(edit state, "lima", 0)
  expect verdicts_in(state) == "rejected rejected rejected adopted"
  rank(edit state, "lima", 1)
  expect verdicts_in(state) == "adopted adopted adopted held"
}

test "a better source may still revise a backed batch" {
  var state = disputed_base()
  herbarium.reject(edit state, "kew/1")
  submit(edit state, "kew/2", "orchid.name=r", ["paris/1"])
  expect verdicts_in(state) == "adopted adopted rejected rejected adopted"
}
