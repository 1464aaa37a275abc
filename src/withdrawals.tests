import ./herbarium {
  accept, confirm, five_specimens, reject, reopen, shown, submit, verdicts_in, why,
}
import ./queries

fn names(state: State, specimens: Str) -> List<Text> {
  specimens.words().map(specimen => shown(state, specimen, :name))
}

test "giving way on one field lets in the rest of a chain, and its rival" {
  var state = five_specimens()
  submit(edit state, "paris/1", "s1.name=a s2.name=b")
  submit(edit state, "paris/2", "s3.name=c", ["paris/1"])
  submit(edit state, "madrid/1", "s1.name=m")
  expect verdicts_in(state) == "held held held"

  herbarium.withdraw(edit state, "paris/1", each("s1.name", "s1.name s1.name"))
  expect verdicts_in(state) == "adopted adopted adopted"
  expect names(state, "s1 s2 s3") == ["m from madrid/1", "b from paris/1", "c from paris/2"]

  submit(edit state, "paris/1", "s2.name=b s1.name=a")
  expect verdicts_in(state) == "adopted adopted adopted"
  expect submit(edit state, "paris/1", "s2.name=b") fails Refusal { error: :id_in_use, .. }
}

test "a batch with nothing left is rejected with its chain, and no accept brings either back" {
  var state = five_specimens()
  submit(edit state, "paris/1", "s1.name=a s2.name=b")
  submit(edit state, "paris/2", "s3.name=c", ["paris/1"])
  submit(edit state, "lima/1", "s1.name=z")
  herbarium.withdraw(edit state, "paris/1", "s2.name")
  expect verdicts_in(state) == "adopted adopted rejected"
  expect names(state, "s1 s2") == ["a from paris/1", "unnamed from label"]

  herbarium.withdraw(edit state, "paris/1")
  expect verdicts_in(state) == "rejected rejected adopted"
  expect why(state, "paris/1") == ["withdrawn - -"]
  expect why(state, "paris/2") == ["builds_on paris/1 -"]
  expect names(state, "s1") == ["z from lima/1"]
  expect accept(edit state, each("paris/1", "paris/2")) fails Refusal { error: :blocked, .. }

  reject(edit state, "paris/1")
  reopen(edit state, "paris/1")
  herbarium.withdraw(edit state, "paris/1")
  expect verdicts_in(state) == "rejected rejected adopted"
}

test "what a withdrawn correction revised is then revised by the next in its chain" {
  var state = five_specimens()
  submit(edit state, "paris/1", "s1.name=a")
  submit(edit state, "kew/1", "s1.name=k s2.name=b", ["paris/1"])
  submit(edit state, "lima/1", "s1.name=k", ["kew/1"])
  expect verdicts_in(state) == "adopted adopted adopted"

  herbarium.withdraw(edit state, "kew/1", "s1.name")
  expect verdicts_in(state) == "adopted adopted rejected"
  expect names(state, "s1") == ["a from paris/1"]
  expect why(state, "lima/1") == ["revises_more_trusted paris/1 s1"]
  history = queries.trace(state, Cell { specimen: "s1", field: :name }).history
  expect history.map(it => it.revises.join(",")) == ["", "", "paris/1"]

  confirm(edit state, "lima/1")
  expect verdicts_in(state) == "adopted adopted rejected"
}

test "nothing new can be withdrawn from a batch that's accepted or backed" {
  var state = five_specimens()
  submit(edit state, "paris/1", "s1.name=a s2.name=b")
  submit(edit state, "paris/2", "s3.name=c", ["paris/1"])
  _ = accept(edit state, "paris/2")
  expect herbarium.withdraw(edit state, "paris/1", "s1.name") fails Refusal { error: :blocked, .. }
  expect herbarium.withdraw(edit state, "paris/2") fails Refusal { error: :blocked, .. }
  expect herbarium.withdraw(edit state, "paris/2", "s1.name") fails Refusal {
    error: :unknown_correction,
    ..,
  }

  reopen(edit state, "paris/2")
  herbarium.withdraw(edit state, "paris/1", "s1.name")
  _ = accept(edit state, "paris/1")
  herbarium.withdraw(edit state, "paris/1", "s1.name")
  expect verdicts_in(state) == "adopted adopted" and names(state, "s1") == ["unnamed from label"]
}

test "a repeat can be withdrawn, but not the correction that was ruled out" {
  var state = five_specimens()
  submit(edit state, "paris/1", "s1.name=a s2.name=b")
  reject(edit state, "paris/1")
  submit(edit state, "paris/2", "s1.name=a s3.name=c")
  expect herbarium.withdraw(edit state, "paris/1", "s1.name") fails Refusal { error: :blocked, .. }
  expect why(state, "paris/2") == ["repeats_ruled_out paris/1 s1"]

  herbarium.withdraw(edit state, "paris/2", "s1.name")
  expect verdicts_in(state) == "rejected adopted"
  expect names(state, "s1 s3") == ["unnamed from label", "c from paris/2"]
}

test "a withdrawn correction may be made again, but frees neither quota" {
  var state = five_specimens()
  for id in 0..20 {
    submit(edit state, "paris/{id}", "s1.name=a")
    expect names(state, "s1") == ["a from paris/{id}"]
    herbarium.withdraw(edit state, "paris/{id}")
  }

  expect submit(edit state, "paris/20", "s1.name=a") fails Refusal { error: :over_quota, .. }
  expect submit(edit state, "paris/20", "s2.name=a", quota: 20) fails Refusal {
    error: :over_quota,
    ..,
  }

  expect submit(edit state, "madrid/1", "s1.name=a") succeeds
}
