import ./herbarium {
  accept, file_under, five_specimens, reopen, submit, verdicts_in, why, withdraw,
}

// Madrid has built two batches on Paris's, and Paris has then withdrawn from that.
fn changed_base() -> State {
  var state = five_specimens()
  submit(edit state, "paris/1", "s1.name=a s2.name=b s3.name=c")
  submit(edit state, "madrid/1", "s4.name=d", ["paris/1"])
  submit(edit state, "madrid/2", "s5.name=e", ["madrid/1"])
  withdraw(edit state, "paris/1", "s1.name")
  state
}

test "each new withdrawal holds what others had built by then, until they confirm it" {
  var state = changed_base()
  expect why(state, "madrid/1") == ["base_changed paris/1 -"]
  expect why(state, "madrid/2") == ["base_changed paris/1 -", "builds_on madrid/1 -"]
  submit(edit state, "lima/1", "s1.name=z", ["paris/1"])
  expect verdicts_in(state) == "adopted held held adopted"

  herbarium.confirm(edit state, "madrid/2")
  expect verdicts_in(state) == "adopted adopted adopted adopted"
  withdraw(edit state, "paris/1", "s1.name")
  expect verdicts_in(state) == "adopted adopted adopted adopted"

  withdraw(edit state, "paris/1", "s2.name")
  expect verdicts_in(state) == "adopted held held held"
  herbarium.confirm(edit state, "madrid/1")
  expect verdicts_in(state) == "adopted adopted held held"
}

test "an accept or backing suspends the hold, and only a confirmation ends it" {
  var state = changed_base()
  expect accept(edit state, "madrid/2") == ["madrid/1", "madrid/2"]
  reopen(edit state, "madrid/1")
  expect verdicts_in(state) == "adopted adopted adopted"

  is_confirmed = each(false, true)
  if is_confirmed { herbarium.confirm(edit state, "madrid/2") }
  reopen(edit state, "madrid/2")
  expect verdicts_in(state)
    == if is_confirmed { "adopted adopted adopted" } else { "adopted held held" }
}

test "a confirmation reaches through another source's batch, and doesn't speak for it" {
  var state = five_specimens()
  submit(edit state, "paris/1", "s1.name=a s2.name=b")
  submit(edit state, "madrid/1", "s3.name=c", ["paris/1"])
  submit(edit state, "lima/1", "s4.name=d", ["madrid/1"])
  submit(edit state, "madrid/2", "s5.name=e", ["lima/1"])
  submit(edit state, "paris/2", "s5.place=f", ["madrid/2"])
  withdraw(edit state, "paris/1", "s1.name")
  herbarium.confirm(edit state, "paris/2")
  expect verdicts_in(state) == "adopted held held held held"

  herbarium.confirm(edit state, "madrid/2")
  expect verdicts_in(state) == "adopted adopted held held held"
  herbarium.confirm(edit state, "lima/1")
  expect verdicts_in(state) == "adopted adopted adopted adopted adopted"
}

test "a batch that's held for its base still threatens its rivals" {
  var state = changed_base()
  submit(edit state, "lima/1", "s4.name=z")
  expect verdicts_in(state) == "adopted held held held"
  expect why(state, "lima/1") == ["outranked madrid/1 s4"]
}

test "the oldest 20 changed bases are given as reasons, and one confirmation lifts all" {
  var state = five_specimens()
  for id in 0..25 {
    file_under(edit state, "t{id}", "Poaceae")
    submit(edit state, "paris/{id}", "t{id}.name=a t{id}.place=b")
  }

  ids = List.filled_by(25, id => Text("paris/{id}"))
  submit(edit state, "madrid/1", "s1.name=a", ids.map(id => id[..]))
  for id in 0..25 {
    withdraw(edit state, ids[id * 7 % 25], "t{id * 7 % 25}.name")
  }

  expect why(state, "madrid/1") == ids[..20].map(id => "base_changed {id} -")

  herbarium.confirm(edit state, "madrid/1")
  expect state.is_adopted(state.number_of("madrid/1"))
}
