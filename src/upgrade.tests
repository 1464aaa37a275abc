import ./herbarium { ranked_herbarium, submit, verdicts_in }
import ./news
import ./state { Decision, Ruling }
import ./vocabulary { BatchId }

// Records a ruling, and leaves every verdict as it was.
fn rule(edit state: State, id: BatchId, decision: Decision) {
  state.set_ruling(state.number_of(id), Ruling { decision, curator: "ana", at: Moment.epoch() })
}

test "old verdicts follow the new rules, and just those that change are in the news" {
  var state = ranked_herbarium()
  submit(edit state, "paris/1", "orchid.name=a")
  submit(edit state, "paris/2", "vanilla.name=b", ["paris/1"])
  submit(edit state, "madrid/1", "vanilla.name=c")
  submit(edit state, "kew/1", "orchid.name=k")
  rule(edit state, "paris/2", :accepted)

  submit(edit state, "lima/1", "coffee.name=a")
  submit(edit state, "lima/2", "coffee.name=a", ["lima/1"])
  submit(edit state, "lima/3", "coffee.name=a")
  rule(edit state, "lima/2", :rejected)
  state.set_verdict(state.number_of("lima/2"), :rejected)
  expect verdicts_in(state) == "rejected rejected adopted adopted adopted rejected adopted"

  seen = state.latest_news
  weigh_afresh(edit state)
  expect verdicts_in(state) == "adopted adopted rejected held adopted rejected held"
  expect news.page(state, seen).news.map(it => it.batch)
    == ["paris/1", "paris/2", "madrid/1", "kew/1", "lima/3"]
}
