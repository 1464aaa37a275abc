import ./herbarium { rank, ranked_herbarium, submit, why }

test "a batch is told what stands in its way, and not what has been cleared" {
  var state = ranked_herbarium()
  submit(edit state, "lima/1", "orchid.name=a")
  submit(edit state, "paris/1", "orchid.name=b coffee.name=b")
  submit(edit state, "madrid/1", "orchid.name=c")
  submit(edit state, "kew/1", "vanilla.name=d", ["paris/1"])
  expect why(state, "lima/1") == ["outranked paris/1 orchid", "outranked madrid/1 orchid"]
  expect why(state, "paris/1") == ["tied madrid/1 orchid"]
  expect why(state, "kew/1") == ["builds_on paris/1 -"]

  submit(edit state, "kew/2", "coffee.name=e")
  expect why(state, "lima/1") == ["outranked madrid/1 orchid"]
  expect why(state, "paris/1") == ["outranked kew/2 coffee"]
  expect why(state, "madrid/1") == []
}

test "a rival that wins in only one of two families is never why a batch is rejected" {
  var state = ranked_herbarium()
  rank(edit state, "lima", 10, "Orchidaceae")
  submit(edit state, "lima/1", "orchid.name=a coffee.name=a vanilla.name=a")
  submit(edit state, "paris/1", "orchid.name=b coffee.name=b")
  expect why(state, "lima/1") == ["outranked paris/1 coffee"]

  // Paris goes ahead only because Lima's batch is out, so outranking Paris wouldn't bring it back.
  rank(edit state, "kew", 11)
  submit(edit state, "kew/1", "vanilla.name=c")
  expect why(state, "paris/1") == []
  expect why(state, "lima/1") == ["outranked kew/1 vanilla"]
}

test "a revision or an untrusted source is told so" {
  var state = ranked_herbarium()
  submit(edit state, "paris/1", "orchid.name=a coffee.name=a")
  submit(edit state, "lima/1", "orchid.name=b", ["paris/1"])
  submit(edit state, "madrid/1", "coffee.name=b", ["paris/1"])
  submit(edit state, "quito/1", "vanilla.name=b")
  expect why(state, "lima/1") == ["revises_more_trusted paris/1 orchid"]
  expect why(state, "madrid/1") == ["revises_equally_trusted paris/1 coffee"]
  expect why(state, "quito/1") == ["untrusted - vanilla"]
}

test "at most 20 reasons are given" {
  var state = ranked_herbarium()
  for id in 0..11 {
    for source in ["paris", "madrid"] {
      submit(edit state, "{source}/{id}", "orchid.name={source}{id}")
    }
  }

  expect why(state, "paris/0").size == 20
}
