// In these tests, every label has the name "unnamed", and no place or date.
import ./access { curator }
import ./herbarium {
  accept, five_specimens, lock, shown, submit, unlock, verdicts_in, why, withdraw,
}
import ./news
import ./queries
import ./reasons { Reason }
import ./refusal { Refusal }
import ./vocabulary { Field }

test "a lock rejects both sides of a tie, which are held again once it's lifted" {
  var state = five_specimens()
  submit(edit state, "paris/1", "s1.name=a")
  submit(edit state, "madrid/1", "s1.name=m")
  seen = state.latest_news
  lock(edit state, "s1", :name)
  expect news.page(state, seen).news.map(it => "{it.batch} {it.verdict.name}")
    == ["paris/1 rejected", "madrid/1 rejected"]
  expect queries.held(state, curator(), none).held == []

  unlock(edit state, "s1", :name)
  expect verdicts_in(state) == "held held"
  expect why(state, "paris/1") == ["tied madrid/1 s1"]
  expect why(state, "madrid/1") == ["tied paris/1 s1"]
}

test "a lock overrides an accept, which stays on record and comes back" {
  var state = five_specimens()
  submit(edit state, "paris/1", "s1.name=a")
  _ = accept(edit state, "paris/1")
  lock(edit state, "s1", :name)
  expect verdicts_in(state) == "rejected" and why(state, "paris/1") == ["locked - s1"]
  expect queries.batch(state, "paris/1").ruling?.decision == :accepted
  expect shown(state, "s1", :name) == "unnamed from label"
  expect accept(edit state, "paris/1") fails Refusal { error: :blocked, .. }
  expect withdraw(edit state, "paris/1") fails Refusal { error: :blocked, .. }

  unlock(edit state, "s1", :name)
  expect verdicts_in(state) == "adopted" and shown(state, "s1", :name) == "a from paris/1"
}

test "a locked field with no label stays empty, and the lock bars no withdrawal" {
  var state = five_specimens()
  lock(edit state, "s2", :place)
  submit(edit state, "paris/1", "s2.place=Honda")
  expect verdicts_in(state) == "rejected" and why(state, "paris/1") == ["locked - s2"]
  expect shown(state, "s2", :place) == "nothing"

  withdraw(edit state, "paris/1")
  expect why(state, "paris/1") == ["withdrawn - -"]
  unlock(edit state, "s2", :place)
  expect shown(state, "s2", :place) == "nothing"
}

test "a batch that's locked out falls whole and with its chain, until it gives way on that field" {
  var state = five_specimens()
  submit(edit state, "kew/1", "s1.name=k s1.place=Honda")
  submit(edit state, "kew/2", "s1.name=unnamed s2.name=b", ["kew/1"])
  submit(edit state, "lima/1", "s1.place=Mariquita")
  lock(edit state, "s1", :name)
  expect verdicts_in(state) == "rejected rejected adopted"
  expect why(state, "kew/2") == ["builds_on kew/1 -"]
  expect shown(state, "s1", :place) == "Mariquita from lima/1"
  expect accept(edit state, each("kew/1", "kew/2")) fails Refusal {
    error: :blocked,
    message: "kew/1 changes the name of s1, which is locked",
  }

  withdraw(edit state, "kew/1", "s1.name")
  expect verdicts_in(state) == "adopted adopted rejected"
  expect shown(state, "s1", :name) == "unnamed from kew/2"
}

test "backing doesn't get a batch past a lock, and outlasts one on the accepted batch" {
  var state = five_specimens()
  submit(edit state, "paris/1", "s1.name=a")
  submit(edit state, "paris/2", "s2.name=b", ["paris/1"])
  _ = accept(edit state, "paris/2")
  submit(edit state, "kew/1", "s1.name=unnamed")
  lock(edit state, "s2", :name)
  expect verdicts_in(state) == "adopted rejected held"
  lock(edit state, "s1", :name)
  expect verdicts_in(state) == "rejected rejected adopted"
}

test "a batch is told of the first locked field that it contradicts, however many rivals it has" {
  var state = five_specimens()
  for id in 0..20 { submit(edit state, "kew/{id}", "s1.name=unnamed") }
  for field in Field.all { lock(edit state, "s2", field) }
  submit(edit state, "lima/1", "s2.place=b s2.name=b s1.name=z")
  given = reasons.outcome(state, state.number_of("lima/1")).reasons
  expect given[0] == Reason { why: "locked", specimen: "s2", field: :name }
  expect given[1..].map(it => it.why).all(it => it == "outranked")
}

test "a lock makes nothing a repeat" {
  var state = five_specimens()
  lock(edit state, "s1", :name)
  submit(edit state, "paris/1", "s1.name=a s2.name=b")
  submit(edit state, "paris/2", "s2.name=b")
  expect verdicts_in(state) == "rejected adopted"
}

test "an accept that was made during a lock stands, and may then tie with an earlier one" {
  var state = five_specimens()
  submit(edit state, "paris/1", "s1.name=a")
  _ = accept(edit state, "paris/1")
  lock(edit state, "s1", :name)
  submit(edit state, "madrid/1", "s1.name=unnamed")
  _ = accept(edit state, "madrid/1")
  unlock(edit state, "s1", :name)
  expect verdicts_in(state) == "held held" and why(state, "paris/1") == ["tied madrid/1 s1"]
}
