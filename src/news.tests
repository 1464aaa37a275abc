import ./herbarium { file_under, rank, ranked_herbarium, submit, withdraw }

fn headlines(state: State, after: Size) -> List<Text> {
  page(state, after).news.map(item => "{item.batch} {item.verdict.name}")
}

test "a peer hears of each verdict that has changed since it last asked, and of no other" {
  var state = ranked_herbarium()
  submit(edit state, "paris/1", "orchid.name=a")
  submit(edit state, "paris/2", "coffee.name=a")
  seen = page(state, 0).next
  rank(edit state, "paris", 6)
  expect headlines(state, seen) == []

  submit(edit state, "kew/1", "orchid.name=b")
  expect headlines(state, seen) == ["paris/1 rejected", "kew/1 adopted"]
  expect headlines(state, 0) == ["paris/2 adopted", "paris/1 rejected", "kew/1 adopted"]
  expect page(state, 5) fails Refusal { error: :bad_request, .. }
}

test "a batch that loses a correction is in the news, and from then on says how many it has lost" {
  var state = ranked_herbarium()
  submit(edit state, "paris/1", "orchid.name=a vanilla.name=b")
  submit(edit state, "paris/2", "coffee.name=c", ["paris/1"])
  var seen = state.latest_news
  withdraw(edit state, "paris/1", "vanilla.name")
  expect json.encode(page(state, seen))
    == `{"news":[{"batch":"paris/1","verdict":"adopted","withdrawn":1}],"next":3,"more":false}`

  seen = state.latest_news
  withdraw(edit state, "paris/1", "vanilla.name")
  expect headlines(state, seen) == []

  submit(edit state, "madrid/1", "orchid.name=m")
  expect page(state, seen).news.map(it => it.withdrawn) == [1, none, none]

  seen = state.latest_news
  withdraw(edit state, "paris/1")
  expect headlines(state, seen) == ["paris/1 rejected", "paris/2 rejected", "madrid/1 adopted"]
  expect page(state, seen).news.map(it => it.withdrawn) == [2, none, none]
}

test "the news comes 1,000 verdicts at a time" {
  var state = ranked_herbarium()
  for id in 0..1_001 {
    file_under(edit state, "s{id}", "Poaceae")
    submit(edit state, "kew/{id}", "s{id}.name=a", quota: 2_000)
  }

  first = page(state, 0)
  expect first.news.size == 1_000 and first.more
  expect headlines(state, first.next) == ["kew/1000 adopted"] and not page(state, first.next).more
}
