import ./access { curator }
import ./herbarium { rank, ranked_herbarium, submit, verdicts_in }

// As in the server, a refusal changes nothing.
fn accepts(edit state: State, id: BatchId) -> List<BatchId> {
  var draft = copy state
  acceptance = accept(edit draft, curator(), id, Moment.epoch())
  state = draft
  acceptance.accepted
}

// Paris and Madrid tie, and each has built on its own batch.
fn tied_chains() -> State {
  var state = ranked_herbarium()
  submit(edit state, "paris/1", "orchid.name=a")
  submit(edit state, "paris/2", "orchid.place=a", ["paris/1"])
  submit(edit state, "madrid/1", "orchid.name=b")
  submit(edit state, "madrid/2", "coffee.place=b", ["madrid/1"])
  state
}

test "accepting either end of a chain adopts it, and rejects its rival's" {
  var state = tied_chains()
  if each(true, false) {
    expect accepts(edit state, "paris/1") == ["paris/1"]
  } else {
    expect accepts(edit state, "paris/2") == ["paris/1", "paris/2"]
  }

  expect verdicts_in(state) == "adopted adopted rejected rejected"
}

test "rejecting a batch rejects its chain, which accepting a later batch doesn't undo" {
  var state = tied_chains()
  reject(edit state, curator(), "paris/1", Moment.epoch())
  expect verdicts_in(state) == "rejected rejected adopted adopted"
  expect accepts(edit state, "paris/2") fails Refusal { error: :blocked, .. }
  expect accepts(edit state, "paris/1") == ["paris/1"]
  expect verdicts_in(state) == "adopted adopted rejected rejected"
}

test "no rank overturns an accepted batch, and revising it waits for the curator" {
  var state = ranked_herbarium()
  submit(edit state, "quito/1", "orchid.name=a")
  _ = accepts(edit state, "quito/1")
  submit(edit state, "kew/1", "orchid.name=b")
  submit(edit state, "kew/2", "orchid.name=b", ["quito/1"])
  rank(edit state, "kew", 100)
  expect verdicts_in(state) == "adopted rejected held"

  _ = accepts(edit state, "kew/2")
  expect verdicts_in(state) == "adopted rejected adopted"
}

test "an accepted batch still falls with a base that the curator didn't rule on" {
  var state = ranked_herbarium()
  submit(edit state, "paris/1", "orchid.name=a")
  submit(edit state, "quito/1", "coffee.name=a", ["paris/1"])
  expect accepts(edit state, "quito/1") == ["quito/1"]
  submit(edit state, "kew/1", "orchid.name=b")
  expect verdicts_in(state) == "rejected rejected adopted"
}

test "not even the curator can adopt both sides of a contradiction" {
  var state = tied_chains()
  submit(edit state, "kew/1", "vanilla.name=c", ["paris/2", "madrid/2"])
  expect accepts(edit state, "kew/1") fails Refusal { error: :blocked, .. }

  _ = accepts(edit state, "paris/1")
  expect accepts(edit state, "madrid/2") fails Refusal {
    error: :blocked,
    message: "madrid/1 still couldn't be adopted, because of paris/1",
  }
}

test "an accept covers a base that it would otherwise bring down" {
  var state = ranked_herbarium()
  submit(edit state, "paris/1", "orchid.name=a")
  submit(edit state, "madrid/1", "orchid.name=b coffee.name=b")
  submit(edit state, "kew/1", "coffee.name=c")
  submit(edit state, "lima/1", "coffee.name=b", ["paris/1"])
  expect verdicts_in(state) == "adopted rejected adopted rejected"

  // Paris is adopted only while Kew keeps Madrid out, and Lima is about to beat Kew.
  expect accepts(edit state, "lima/1") == ["paris/1", "lima/1"]
  expect verdicts_in(state) == "adopted rejected rejected adopted"
}
