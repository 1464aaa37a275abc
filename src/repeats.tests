import ./herbarium { accept, ranked_herbarium, reject, reopen, shown, submit, verdicts_in, why }

test "a rejection holds its source's repeats, and no other value or source" {
  var state = ranked_herbarium()
  submit(edit state, "paris/1", "orchid.name=a vanilla.name=b")
  reject(edit state, "paris/1")
  submit(edit state, "paris/2", "orchid.name=a")
  submit(edit state, "paris/3", "vanilla.name=c")
  submit(edit state, "lima/1", "orchid.name=a")
  expect verdicts_in(state) == "rejected held adopted adopted"
  expect why(state, "paris/2") == ["repeats_ruled_out paris/1 orchid"]
  expect shown(state, "orchid", :name) == "a from lima/1"

  _ = accept(edit state, "paris/2")
  expect shown(state, "orchid", :name) == "a from paris/2"
}

test "a rejection spares what its batch builds on, and holds nothing once it's reopened" {
  var state = ranked_herbarium()
  submit(edit state, "paris/1", "orchid.name=a")
  submit(edit state, "paris/2", "orchid.name=a vanilla.name=b", ["paris/1"])
  submit(edit state, "paris/3", "vanilla.name=b")
  reject(edit state, "paris/2")
  expect verdicts_in(state) == "adopted rejected held"
  expect why(state, "paris/3") == ["repeats_ruled_out paris/2 vanilla"]
  expect shown(state, "vanilla", :name) == "unnamed from label"

  reopen(edit state, "paris/2")
  expect verdicts_in(state) == "adopted adopted adopted"
}

test "an earlier batch is held too, unless the rejected one builds on it however far back" {
  var state = ranked_herbarium()
  submit(edit state, "paris/1", "orchid.name=a")
  submit(edit state, "paris/2", "orchid.name=a")
  submit(edit state, "kew/1", "coffee.name=a", ["paris/1"])
  submit(edit state, "paris/3", "orchid.name=a", ["kew/1"])
  reject(edit state, "paris/3")
  expect verdicts_in(state) == "adopted held adopted rejected"
}

test "a backed repeat isn't held, for as long as it's backed" {
  var state = ranked_herbarium()
  submit(edit state, "paris/1", "orchid.name=a")
  submit(edit state, "paris/2", "orchid.name=a")
  submit(edit state, "kew/1", "coffee.name=a", ["paris/2"])
  expect accept(edit state, "kew/1") == ["kew/1"]
  reject(edit state, "paris/1")
  expect verdicts_in(state) == "rejected adopted adopted"

  reopen(edit state, "kew/1")
  expect verdicts_in(state) == "rejected held held"
}

test "a batch that's rejected with no ruling of its own holds nothing" {
  var state = ranked_herbarium()
  submit(edit state, "paris/1", "orchid.name=a")
  submit(edit state, "paris/2", "coffee.name=b", ["paris/1"])
  reject(edit state, "paris/1")
  submit(edit state, "paris/3", "coffee.name=b")
  expect verdicts_in(state) == "rejected rejected adopted"
}

test "a held repeat still threatens its rivals" {
  var state = ranked_herbarium()
  submit(edit state, "paris/1", "orchid.name=a")
  reject(edit state, "paris/1")
  submit(edit state, "lima/1", "orchid.name=b")
  submit(edit state, "paris/2", "orchid.name=a")
  expect verdicts_in(state) == "rejected held held"
  expect why(state, "lima/1") == ["outranked paris/2 orchid"]
}
