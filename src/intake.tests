import ./herbarium { small_herbarium, submit }

test "a batch can be sent again, in any order, but not with other contents" {
  var state = small_herbarium()
  submit(edit state, "kew/1", "coffee.date=1940")
  submit(edit state, "kew/2", "orchid.name=a orchid.place=b", ["kew/1"])
  submit(edit state, "kew/2", "orchid.place=b orchid.name=a", ["kew/1", "kew/1"])
  expect state.next_batch_number() == BatchNumber(3) and state.usage_of("kew") == 4

  expect submit(edit state, "kew/2", "orchid.name=a orchid.place=c", ["kew/1"]) fails Refusal {
    error: :id_in_use,
    ..,
  }

  expect submit(edit state, "kew/2", "orchid.name=a orchid.place=b") fails Refusal {
    error: :id_in_use,
    ..,
  }
}

test "nothing is kept of a batch with an unknown specimen or base" {
  var state = small_herbarium()
  expect submit(edit state, "kew/1", "orchid.name=a palm.name=b") fails Refusal {
    error: :unknown_specimen,
    ..,
  }

  expect submit(edit state, "kew/1", "orchid.name=a", [each("paris/1", "kew/1")]) fails Refusal {
    error: :unknown_batch,
    ..,
  }

  expect state.find_batch("kew/1") is none
  expect state.proposals_for(Cell { specimen: "orchid", field: :name }).is_empty()
}

test "a correction follows an earlier one through batches that are about something else" {
  var state = small_herbarium()
  submit(edit state, "kew/1", "orchid.name=a")
  submit(edit state, "lima/1", "orchid.name=b")
  submit(edit state, "kew/2", "coffee.name=c", ["kew/1"])
  submit(edit state, "kew/3", "orchid.name=d", ["kew/2"])
  expect state.proposal(Cell { specimen: "orchid", field: :name }, BatchNumber(4)).follows
    == [BatchNumber(1)]
}

test "a source can fill its own quota, and nobody else's" {
  var state = small_herbarium()
  submit(edit state, "kew/1", "orchid.name=a", quota: 3)
  submit(edit state, "kew/2", "coffee.name=a", ["kew/1"], quota: 3)
  submit(edit state, "kew/2", "coffee.name=a", ["kew/1"], quota: 3)
  expect submit(edit state, "kew/3", "vanilla.name=a", quota: 3) fails Refusal {
    error: :over_quota,
    ..,
  }

  submit(edit state, "lima/1", "vanilla.name=a", quota: 3)
}

test "a source can correct one field 20 times" {
  var state = small_herbarium()
  for id in 0..20 { submit(edit state, "kew/{id}", "orchid.name=a{id}") }
  expect submit(edit state, "kew/20", "orchid.name=b") fails Refusal { error: :over_quota, .. }
  submit(edit state, "kew/20", "orchid.place=b")
  submit(edit state, "lima/1", "orchid.name=b")
}
