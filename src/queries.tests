import ./access { curator }
import ./herbarium { accept, file_under, rank, ranked_herbarium, shown, submit, withdraw }

test "all of a beaten batch's values go, even those that nobody disputed" {
  var state = ranked_herbarium()
  submit(edit state, "paris/1", "orchid.name=a coffee.name=b coffee.place=c")
  expect shown(state, "coffee", :name) == "b from paris/1"
  expect shown(state, "coffee", :place) == "c from paris/1"

  submit(edit state, "kew/1", "orchid.name=z")
  expect shown(state, "orchid", :name) == "z from kew/1"
  expect shown(state, "coffee", :name) == "unnamed from label"
  expect shown(state, "coffee", :place) == "nothing"
}

test "the end of a chain stands, and the value before it returns if that is held" {
  var state = ranked_herbarium()
  submit(edit state, "paris/1", "orchid.name=a")
  submit(edit state, "kew/1", "orchid.name=b", ["paris/1"])
  expect shown(state, "orchid", :name) == "b from kew/1"

  rank(edit state, "kew", 5)
  expect shown(state, "orchid", :name) == "a from paris/1"
}

test "credit goes to the most trusted source whose correction stands, and then to the first" {
  var state = ranked_herbarium()
  ids: List<Str> = ["paris/1", "kew/1", "madrid/1", "lima/1"]
  for id in ids { submit(edit state, id, "orchid.name=a") }
  expect shown(state, "orchid", :name) == "a from kew/1"
  rank(edit state, "kew", 5)
  expect shown(state, "orchid", :name) == "a from paris/1"

  rank(edit state, "kew", 9)
  submit(edit state, "kew/2", "orchid.name=b", ids)
  expect shown(state, "orchid", :name) == "b from kew/2"

  // Kew's first correction was replaced, so it gets no credit when its value comes back.
  submit(edit state, "lima/2", "orchid.name=a", ["kew/2"])
  _ = accept(edit state, "lima/2")
  expect shown(state, "orchid", :name) == "a from lima/2"
}

test "building on a batch to repeat it takes no credit, unless the family's ranks say so" {
  var state = ranked_herbarium()
  rank(edit state, "lima", 10, "Orchidaceae")
  submit(edit state, "kew/1", "coffee.name=a")
  submit(edit state, "lima/1", "coffee.name=a", ["kew/1"])
  expect shown(state, "coffee", :name) == "a from kew/1"
  file_under(edit state, "coffee", "Orchidaceae")
  expect shown(state, "coffee", :name) == "a from lima/1"
}

test "a trace has every correction to a field, with its source and its fate" {
  var state = ranked_herbarium()
  submit(edit state, "paris/1", "orchid.name=a orchid.place=x")
  submit(edit state, "lima/1", "orchid.name=b")
  submit(edit state, "kew/1", "orchid.name=c", ["paris/1"])
  reply = trace(state, Cell { specimen: "orchid", field: :name })
  expect reply.label?.written == "unnamed" and reply.current?.from == "kew/1"
  expect reply.history.map(it => "{it.batch} {it.value} {it.verdict} {it.revises.join(",")}")
    == ["paris/1 a adopted ", "lima/1 b rejected ", "kew/1 c adopted paris/1"]
}

test "a withdrawn correction keeps its place in its batch and its trace, and its first time" {
  var state = ranked_herbarium()
  submit(edit state, "paris/1", "orchid.name=a")
  submit(edit state, "kew/1", "coffee.name=b orchid.name=k vanilla.name=c", ["paris/1"])
  submit(edit state, "lima/1", "orchid.name=z", ["kew/1"])
  withdraw(edit state, "kew/1", "orchid.name", Moment.from_seconds(1))
  withdraw(edit state, "kew/1", "orchid.name coffee.name", Moment.from_seconds(2))
  reply = json.parse(json.encode(batch(state, "kew/1")))
  expect reply.at("corrections").items().map(it => it.json()) == [
    `{"specimen":"coffee","field":"name","value":"b","withdrawn":"1970-01-01T00:00:02.000Z"}`,
    `{"specimen":"orchid","field":"name","value":"k","withdrawn":"1970-01-01T00:00:01.000Z"}`,
    `{"specimen":"vanilla","field":"name","value":"c"}`,
  ]

  history = trace(state, Cell { specimen: "orchid", field: :name }).history
  expect history.map(it => "{it.batch} {it.value} {it.verdict} {it.revises.join(",")}")
    == ["paris/1 a adopted ", "kew/1 k withdrawn ", "lima/1 z rejected paris/1"]
  expect history.map(it => it.withdrawn) == [none, Moment.from_seconds(1), none]
}

test "held batches are listed oldest first, 50 at a time" {
  var state = ranked_herbarium()
  submit(edit state, "kew/0", "coffee.name=a")
  fields = ["name", "place", "date"]
  for id in 1..=50 {
    submit(edit state, "paris/{id}", "orchid.{fields[id % 3]}={1900 + id}")
  }

  expect held(state, curator(), none).next is none

  submit(edit state, "madrid/1", "orchid.name=b")
  first = held(state, curator(), none)
  expect first.held.map(it => it.batch) == List.filled_by(50, at => BatchId("paris/{at + 1}"))
  second = held(state, curator(), first.next)
  expect second.held.map(it => it.batch) == ["madrid/1"] and second.next is none
}
