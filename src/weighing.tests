import ./herbarium { file_under, rank, ranked_herbarium, submit, verdicts_in }

test "a more trusted rival brings down a whole chain, however late it comes" {
  var state = ranked_herbarium()
  submit(edit state, "paris/1", "orchid.name=a coffee.place=b")
  submit(edit state, "madrid/1", "vanilla.name=c", ["paris/1"])
  expect verdicts_in(state) == "adopted adopted"

  submit(edit state, "kew/1", "orchid.name=z")
  expect verdicts_in(state) == "rejected rejected adopted"
}

test "a tie holds both batches and all that depends on them, and nothing else" {
  var state = ranked_herbarium()
  submit(edit state, "paris/1", "orchid.name=a")
  submit(edit state, "kew/1", "vanilla.name=c", ["paris/1"])
  submit(edit state, "paris/2", "orchid.place=d")
  submit(edit state, "madrid/1", "orchid.name=b")
  submit(edit state, "lima/1", "coffee.name=e", ["madrid/1"])
  expect verdicts_in(state) == "held held adopted held held"
}

test "a batch comes back when the one that beat it is beaten" {
  var state = ranked_herbarium()
  submit(edit state, "lima/1", "orchid.name=a")
  submit(edit state, "paris/1", "orchid.name=b coffee.name=c")
  expect verdicts_in(state) == "rejected adopted"

  submit(edit state, "kew/1", "coffee.name=d")
  expect verdicts_in(state) == "adopted rejected adopted"
}

test "a ranking for a family overrides the source's other one, until it's removed" {
  var state = ranked_herbarium()
  submit(edit state, "lima/1", "orchid.name=a")
  submit(edit state, "kew/1", "orchid.name=b")
  submit(edit state, "lima/2", "coffee.name=a")
  submit(edit state, "kew/2", "coffee.name=b")
  rank(edit state, "lima", 10, "Orchidaceae")
  expect verdicts_in(state) == "adopted rejected rejected adopted"

  file_under(edit state, "coffee", "Orchidaceae")
  expect verdicts_in(state) == "adopted rejected adopted rejected"

  rank(edit state, "lima", none, "Orchidaceae")
  expect verdicts_in(state) == "rejected adopted rejected adopted"
}

test "two batches that each win in one family are both held" {
  var state = ranked_herbarium()
  rank(edit state, "lima", 10, "Orchidaceae")
  submit(edit state, "lima/1", "orchid.name=a coffee.name=a")
  submit(edit state, "kew/1", "orchid.name=b coffee.name=b")
  expect verdicts_in(state) == "held held"
}

test "one untrusted correction keeps a whole batch out, until its source is ranked" {
  var state = ranked_herbarium()
  rank(edit state, "quito", 10, "Orchidaceae")
  submit(edit state, "kew/1", "orchid.name=a")
  submit(edit state, "quito/1", "orchid.name=b coffee.name=c")
  expect verdicts_in(state) == "adopted rejected"

  rank(edit state, "quito", 1)
  expect verdicts_in(state) == "rejected adopted"
}

test "building on a batch doesn't let a source overwrite its equals or its betters" {
  var state = ranked_herbarium()
  submit(edit state, "paris/1", "orchid.name=a orchid.place=a orchid.date=1940 coffee.name=a")
  submit(edit state, "lima/1", "orchid.name=b", ["paris/1"])
  submit(edit state, "madrid/1", "orchid.place=b", ["paris/1"])
  submit(edit state, "kew/1", "orchid.date=1941", ["paris/1"])
  submit(edit state, "paris/2", "coffee.name=b", ["paris/1"])
  expect verdicts_in(state) == "adopted rejected held adopted adopted"
}

test "a batch that builds on both sides of a contradiction is never adopted" {
  var state = ranked_herbarium()
  submit(edit state, "paris/1", "orchid.name=a")
  submit(edit state, "madrid/1", "orchid.name=b")
  submit(edit state, "kew/1", "orchid.name=c", ["paris/1", "madrid/1"])
  expect verdicts_in(state) == "held held held"

  rank(edit state, "paris", 6)
  expect verdicts_in(state) == "adopted rejected rejected"
}

test "a change of family turns a dispute over any field" {
  field = each("name", "place", "date")
  var state = ranked_herbarium()
  rank(edit state, "lima", 10, "Orchidaceae")
  submit(edit state, "lima/1", "coffee.{field}=1940")
  submit(edit state, "kew/1", "coffee.{field}=1941")
  expect verdicts_in(state) == "rejected adopted"

  file_under(edit state, "coffee", "Orchidaceae")
  expect verdicts_in(state) == "adopted rejected"
}
