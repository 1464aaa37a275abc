fn propose(batch: Int, source: Source, text: Str, chain: [Proposal] = []) -> Proposal {
  Proposal(BatchNumber(batch), source, Value.read(text) else panic("not a value"), chain)
}

fn ranked(proposal: Proposal, rank: Rank) -> Entrant {
  Entrant {
    proposal,
    rank,
    is_accepted: false,
    is_backed: false,
    is_ruled_out: false,
    spares: [],
    is_locked_out: false,
  }
}

fn accepted(proposal: Proposal) -> Entrant { Entrant { ..ranked(proposal, 0), is_accepted: true } }

test "corrections that agree don't clash" {
  expect clash(ranked(propose(1, "kew", "a"), 5), ranked(propose(2, "paris", "a"), each(4, 5, 6)))
    is none
}

test "a source that contradicts itself without building on its first word ties with it" {
  expect clash(ranked(propose(1, "kew", "a"), 5), ranked(propose(2, "kew", "b"), 5)) == :tied
}

test "a revision of another source's value is weighed by rank, and leaves the first alone" {
  first = propose(1, "kew", "a")
  second = propose(2, "paris", "b", [first])
  expect clash(ranked(second, 6), ranked(first, 5)) is none
  expect clash(ranked(second, 5), ranked(first, 5)) == :revises_equally_trusted
  expect clash(ranked(second, 4), ranked(first, 5)) == :revises_more_trusted
  expect clash(ranked(second, 100), accepted(first)) == :revises_accepted
  expect clash(accepted(second), ranked(first, 100)) is none
  expect clash(ranked(first, 5), ranked(second, each(4, 5, 6))) is none
}

test "a value that the chain has already replaced isn't revised again" {
  first = propose(1, "kew", "a")
  second = propose(2, "paris", "b", [first])
  expect propose(3, "lima", "b", [first, second]).revises == []
  expect propose(3, "lima", "c", [first, second]).revises == [BatchNumber(2)]
}

test "repeating a trusted value doesn't make it one's own to revise" {
  trusted = propose(1, "kew", "a")
  repeated = propose(2, "lima", "a", [trusted])
  changed = propose(3, "lima", "b", [trusted, repeated])
  expect clash(ranked(changed, 1), ranked(trusted, 9)) == :revises_more_trusted
}
