// These tests break each rule in `State.rules` on purpose, which the requests never do.
import ./herbarium { ranked_herbarium, submit, value, withdraw }

// Returns the rule that this edit breaks. Before it, batches 1 and 2 are an adopted chain, and 3
// and 4 are a chain that lost to it.
fn broken_by(make_edit: fn(edit State) fails Refusal) -> Text {
  var before = ranked_herbarium()
  submit(edit before, "kew/1", "orchid.name=a")
  submit(edit before, "kew/2", "orchid.name=b", ["kew/1"])
  submit(edit before, "lima/1", "orchid.name=c")
  submit(edit before, "lima/2", "coffee.name=d", ["lima/1"])

  var after = copy before, tx = saved_state.fake_tx("", Moment.epoch())
  make_edit(edit after)
  saved_state.run_rules(before, after, edit tx)
  broken = tx.broken_rule else return "none"
  "{broken.text()}"
}

test "an ordinary change breaks no rule" {
  expect broken_by(state => submit(edit state, "kew/3", "orchid.name=e")) == "none"
  expect broken_by(state => withdraw(edit state, "kew/1")) == "none"
}

test "a chain can't be broken from either end" {
  expect broken_by(state => state.set_verdict(BatchNumber(1), :held)).contains("builds on")
  expect broken_by(state => state.set_verdict(BatchNumber(4), :adopted)).contains("builds on")
}

test "a rival can't be adopted beside the winner" {
  expect broken_by(state => state.set_verdict(BatchNumber(3), :adopted)).contains("rivals")
}

test "nor can an older one, or two at once" {
  var before = ranked_herbarium()
  submit(edit before, "paris/1", "orchid.name=a coffee.name=a")
  submit(edit before, "madrid/1", "orchid.name=b")
  var after = copy before, tx = saved_state.fake_tx("", Moment.epoch())
  after.set_verdict(BatchNumber(2), :adopted)
  if each(true, false) { before = copy after }
  after.set_verdict(BatchNumber(1), :adopted)
  saved_state.run_rules(before, after, edit tx)
  expect tx.broken_rule is some(broken) and "{broken.text()}".contains("rivals")
}

test "a batch can't be credited to another source" {
  expect broken_by(state => {
    _ = state.batches.update(BatchNumber(1), it => { it.source = "lima" })
  }).contains("never changed")

  expect broken_by(state => state.proposals.remove(("orchid", "name", BatchNumber(1))))
    .contains("never changed")
}

test "nor can it lose a cell, or have a value changed" {
  expect broken_by(state => {
    _ = state.batches.update(BatchNumber(1), it => { it.cells = [] })
  }).contains("never changed")

  expect broken_by(state => {
    _ = state.proposals.update(("orchid", "name", BatchNumber(1)), it => { it.value = value("z") })
  }).contains("never changed")
}

test "a withdrawn correction can't come back, or lose its record" {
  var before = ranked_herbarium()
  submit(edit before, "kew/1", "orchid.name=a")
  key: CorrectionKey = ("orchid", "name", BatchNumber(1))
  proposal = before.proposals.get(key) else panic("it was just sent")
  withdraw(edit before, "kew/1")

  var after = copy before, tx = saved_state.fake_tx("", Moment.epoch())
  if each(true, false) { after.proposals.put(key, proposal) } else { after.withdrawn.remove(key) }
  saved_state.run_rules(before, after, edit tx)
  expect tx.broken_rule is some(broken) and "{broken.text()}".contains("final")
}

test "a batch can't go without a verdict" {
  unweighed = Batch { id: "kew/3", source: "kew", bases: [], cells: [], received: Moment.epoch() }
  expect broken_by(state => state.add_batch(unweighed, [])).contains("has a verdict")
}

test "a verdict can't change without being in the news" {
  expect broken_by(state => {
    _ = state.standings.update(BatchNumber(4), it => { it.verdict = :held })
  }).contains("in the news")

  expect broken_by(state => {
    state.set_verdict(BatchNumber(4), :held)
    state.latest_news -= 1
  }).contains("in the news")

  expect broken_by(state => { state.latest_news = 0 }).contains("in the news")
}
