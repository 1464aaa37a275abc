// The trust policy: how two corrections to one field of one specimen stand to each other.
import ./verdicts { Verdict }
import ./vocabulary { BatchNumber, Rank, Source, Value }

// One batch's correction to a field. Once it has arrived, only its lists can change, and only when
// another correction to the field is withdrawn.
pub data Proposal {
  batch: BatchNumber,
  source: Source,
  value: Value,
  follows: List<BatchNumber> = [],  // The batches that it builds on, however far back, that differ.
  revises: List<BatchNumber> = [],  // Those of them that its chain hadn't replaced already.
}

// Places a new correction after the ones that its chain has made to the same field.
pub fn Proposal.new(
  batch: BatchNumber,
  source: Source,
  value: Value,
  chain: [Proposal],
) -> Proposal {
  claim result.batch == batch and result.source == source and result.value == value

  // It follows just those that it differs from.
  claim every number: BatchNumber {
    result.follows.has(number)
      == any earlier in chain { earlier.batch == number and earlier.value != value }
  }

  // It revises each of those, unless another in the chain follows it already.
  claim every number: BatchNumber {
    result.revises.has(number)
      == (result.follows.has(number) and every later in chain { not later.follows.has(number) })
  }

  replaced = Set.of(chain.flat_map(earlier => earlier.follows))
  follows = chain.filter(earlier => earlier.value != value).map(earlier => earlier.batch)
  Proposal { batch, source, value, follows, revises: follows.filter(it => not replaced.has(it)) }
}

// Two corrections are rivals if they differ, and neither builds on the other.
pub fn are_rivals(one: Proposal, other: Proposal) -> Bool {
  one.value != other.value and not one.follows.has(other.batch) and not other.follows.has(one.batch)
}

// A Proposal with what the curator thinks of it today.
pub data Entrant {
  proposal: Proposal,
  rank: Rank,                 // Its source's, for the specimen's family.
  is_accepted: Bool,          // Whether the curator has accepted its batch.
  is_backed: Bool,            // Whether the curator has instead accepted a batch that builds on it.
  is_ruled_out: Bool,         // Whether the curator has rejected its batch.
  spares: List<BatchNumber>,  // If so, the batches that it repeats and builds on.
  is_locked_out: Bool,        // Whether the field is locked, and its label doesn't have this value.
}

// What one correction is, from its own side, to another, and what that means for their batches.
// A revision is weighed against what it revises, but never unseats it.
// One that upsets a backed batch waits for that to be rejected, and neither threatens the other.
pub table Clash           | threatens: Bool | is_threatened: Bool | at_best: Verdict {
  outranks                | true            | false               | :adopted
  tied                    | true            | true                | :adopted
  outranked               | false           | true                | :adopted
  holds_off               | false           | false               | :adopted
  upsets_accepted         | false           | false               | :adopted
  revises_more_trusted    | false           | false               | :rejected
  revises_equally_trusted | false           | false               | :held
  revises_accepted        | false           | false               | :held
  repeats_ruled_out       | false           | false               | :held
}

// Whether the other batch's verdict rests on this one's.
pub fn Clash.bears_on_other(self) -> Bool { @threatens or self is :holds_off }

// Returns none if neither stands in the other's way, or if `other` is the one that revises.
pub fn clash(mine: Entrant, other: Entrant) -> Clash? {
  spec is_rivalry = mine.proposal.value != other.proposal.value
    and not mine.proposal.follows.has(other.proposal.batch)
    and not other.proposal.follows.has(mine.proposal.batch)
  spec is_revision = not is_rivalry and mine.proposal.revises.has(other.proposal.batch)
  spec is_ruled = mine.is_accepted or other.is_accepted

  // Apart from rivals and revisions, the only clash is a source's repeat of what was ruled out.
  claim if not is_rivalry and not is_revision { result is none | some(:repeats_ruled_out) }
  claim if not is_revision {
    (result == some(:repeats_ruled_out))
      == (other.is_ruled_out
        and mine.proposal.source == other.proposal.source
        and mine.proposal.value == other.proposal.value
        and mine.proposal.batch != other.proposal.batch
        and not (mine.is_accepted or mine.is_backed or other.spares.has(mine.proposal.batch)))
  }

  // Between rivals the higher rank wins, and equal ranks tie.
  claim if is_rivalry and not is_ruled and mine.is_backed == other.is_backed {
    (result == some(:outranks)) == (mine.rank > other.rank)
      and (result == some(:tied)) == (mine.rank == other.rank)
      and (result == some(:outranked)) == (mine.rank < other.rank)
  }

  // A backed batch beats a lesser rival that isn't backed, and holds off any other.
  claim if is_rivalry and not is_ruled and mine.is_backed and not other.is_backed {
    result == some(if mine.rank > other.rank { :outranks } else { :holds_off })
  }

  claim if is_rivalry and not is_ruled and other.is_backed and not mine.is_backed {
    result == some(if other.rank > mine.rank { :outranked } else { :upsets_accepted })
  }

  // The curator's choice beats any rank.
  claim if is_rivalry and mine.is_accepted != other.is_accepted {
    result == some(if mine.is_accepted { :outranks } else { :outranked })
  }

  claim if is_rivalry and mine.is_accepted and other.is_accepted { result == some(:tied) }

  // Revising an equal waits for the curator, and revising a better source is rejected.
  claim if is_revision and not is_ruled and mine.proposal.source != other.proposal.source {
    (result == some(:revises_equally_trusted)) == (mine.rank == other.rank)
      and (result == some(:revises_more_trusted)) == (mine.rank < other.rank)
  }

  // An accepted batch may revise anything, and revising one waits for the curator.
  claim if is_revision and is_ruled {
    if mine.is_accepted { result is none } else { result == some(:revises_accepted) }
  }

  // **Citing isn't trust.** Building on another source's value is no way to overwrite it without a
  // higher rank, and nothing but the curator overwrites what the curator accepted.
  claim if is_revision and not mine.is_accepted {
    (result is none)
      == (not other.is_accepted
        and (mine.proposal.source == other.proposal.source or mine.rank > other.rank))
  }

  if are_rivals(mine.proposal, other.proposal) { return rivalry(mine, other) }
  if mine.proposal.revises.has(other.proposal.batch) { return revision(mine, other) }
  if mine.repeats_ruled_out(other) { return :repeats_ruled_out }
  none
}

// Building on a batch costs nothing, so it mustn't be a way past the rankings.
pub proof fn citing_a_better_source_gets_nowhere(mine: Entrant, other: Entrant) {
  require mine.proposal.follows.has(other.proposal.batch),
    mine.proposal.revises.has(other.proposal.batch)
  require mine.proposal.source != other.proposal.source,
    mine.rank <= other.rank,
    not mine.is_accepted
  claim clash(mine, other) is some(it) and it.at_best is not :adopted and not it.threatens
}

// **Agreement costs nothing,** whether or not the other correction is in this one's chain, unless
// it's from the same source and the curator has rejected it.
pub proof fn corrections_that_agree_never_clash(
  mine: Entrant,
  other: Entrant,
  chain: List<Proposal>,
) {
  require mine.proposal
    == Proposal(mine.proposal.batch, mine.proposal.source, other.proposal.value, chain)
  require every earlier in chain {
    earlier.batch != other.proposal.batch or earlier == other.proposal
  }

  require not other.is_ruled_out or other.proposal.source != mine.proposal.source
  claim clash(mine, other) is none
}

// **Revising an equal is held, and revising a better source is rejected.** Neither unseats the
// batch that's revised.
pub proof fn a_revision_is_weighed_by_rank(mine: Entrant, other: Entrant) {
  require mine.proposal.follows.has(other.proposal.batch),
    mine.proposal.revises.has(other.proposal.batch)
  require mine.proposal.source != other.proposal.source, not mine.is_accepted

  spec at_best = clash(mine, other)?.at_best else :adopted
  claim (at_best is :held) == (other.is_accepted or mine.rank == other.rank)
  claim (at_best is :rejected) == (not other.is_accepted and mine.rank < other.rank)
  claim if clash(mine, other) is some(it) { not it.threatens and not it.is_threatened }
}

// **No rivalry goes unnoticed.** Both sides see it, and they never both think that they've won.
pub proof fn rivals_agree_on_who_wins(one: Entrant, other: Entrant) {
  require one.proposal.value != other.proposal.value
  require not one.proposal.follows.has(other.proposal.batch)
  require not other.proposal.follows.has(one.proposal.batch)
  claim (clash(one, other), clash(other, one)) is (some(:outranks), some(:outranked))
    | (some(:outranked), some(:outranks))
    | (some(:tied), some(:tied))
    | (some(:holds_off), some(:upsets_accepted))
    | (some(:upsets_accepted), some(:holds_off))

  // A rivalry is settled by who threatens whom, and doesn't bar or hold either side by itself.
  claim clash(one, other)?.at_best == some(:adopted)

  // A rival is a threat exactly when it's at least as trusted, unless one side's backing rules that
  // out, and both sides see that alike.
  claim if clash(one, other) is some(mine) and clash(other, one) is some(theirs) {
    mine.is_threatened == theirs.threatens
      and mine.is_threatened
        == (other.is_accepted
          or (not one.is_accepted
            and if one.is_backed == other.is_backed {
              other.rank >= one.rank
            } else {
              other.is_backed and other.rank > one.rank
            }))
  }
}

fn rivalry(mine: Entrant, other: Entrant) -> Clash {
  if mine.holds_off(other) {
    :holds_off
  } else if other.holds_off(mine) {
    :upsets_accepted
  } else if mine.weight() > other.weight() {
    :outranks
  } else if mine.weight() == other.weight() {
    :tied
  } else {
    :outranked
  }
}

// Whether its backing is all that keeps this rival from being a threat.
fn Entrant.holds_off(self, rival: Entrant) -> Bool {
  @is_backed and not rival.is_backed and not rival.is_accepted and rival.rank >= @weight()
}

// All of the curator's choices weigh the same, and more than any rank.
fn Entrant.weight(self) -> Int {
  if @is_accepted { vocabulary.max_rank + 1 } else { @rank }
}

fn revision(mine: Entrant, earlier: Entrant) -> Clash? {
  if mine.is_accepted { return none }
  if earlier.is_accepted { return :revises_accepted }
  if mine.proposal.source == earlier.proposal.source or mine.rank > earlier.rank { return none }
  if mine.rank == earlier.rank { :revises_equally_trusted } else { :revises_more_trusted }
}

fn Entrant.repeats_ruled_out(self, other: Entrant) -> Bool {
  other.is_ruled_out
    and not (@is_accepted or @is_backed)
    and other.proposal.batch != @proposal.batch
    and other.proposal.source == @proposal.source
    and other.proposal.value == @proposal.value
    and not other.spares.has(@proposal.batch)
}
