test "a clear winner is adopted with its chain, and the loser is rejected with its own" {
  cases = [Case { threats: [2] }, Case { bases: [0] }, Case {}, Case { bases: [2] }]
  expect decide(cases) == [:rejected, :rejected, :adopted, :adopted]
}

test "a tie holds both sides, what builds on them and what they threaten" {
  cases = [Case { threats: [1] }, Case { threats: [0] }, Case { bases: [1] }, Case { threats: [0] }]
  expect decide(cases) == [:held, :held, :held, :held]
}

test "a tie ends when one side is out for another reason" {
  cases = [Case { threats: [1] }, Case { threats: [0, 2] }, Case {}]
  expect decide(cases) == [:adopted, :rejected, :adopted]
}

test "a circle of winners has no clear one" {
  cases = [Case { threats: [1] }, Case { threats: [2] }, Case { threats: [0] }]
  expect decide(cases) == [:held, :held, :held]
}

test "a batch that has to wait can still lose" {
  cases = [Case { at_best: :held }, Case { at_best: :held, threats: [2] }, Case {}]
  expect decide(cases) == [:held, :rejected, :adopted]
}

test "a batch that awaits a rival never loses to it, and goes ahead only if that is rejected" {
  expect decide([Case { awaits: [1] }, Case {}]) == [:held, :adopted]
  expect decide([Case { awaits: [1] }, Case { at_best: :held }]) == [:held, :held]
  expect decide([Case { awaits: [1] }, Case { threats: [2] }, Case {}])
    == [:adopted, :rejected, :adopted]
}

test "a long line of defeats is decided from its far end" {
  cases = List.filled_by(20_000, at => Case { threats: if at < 19_999 { [at + 1] } else { [] } })
  expect decide(cases)
    == List.filled_by<Verdict>(20_000, at => if at % 2 == 1 { :adopted } else { :rejected })
}
