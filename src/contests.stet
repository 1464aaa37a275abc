// The trust policy: how two corrections to one field of one specimen stand to each other.
import ./verdicts { Verdict }
import ./vocabulary { BatchNumber, Rank, Source, Value }

// One batch's correction to a field, which doesn't change once it has arrived.
pub data Proposal {
  batch: BatchNumber,
  source: Source,
  value: Value,
  follows: List<BatchNumber> = [],  // The batches that it builds on, however far back, that differ.
  revises: List<BatchNumber> = [],  // Those of them that its chain hadn't replaced already.
}

// Places a new correction after the ones that its chain has made to the same field.
pub fn Proposal.new(
  batch: BatchNumber,
  source: Source,
  value: Value,
  chain: [Proposal],
) -> Proposal {
  replaced = Set.of(chain.flat_map(earlier => earlier.follows))
  follows = chain.filter(earlier => earlier.value != value).map(earlier => earlier.batch)
  Proposal { batch, source, value, follows, revises: follows.filter(it => not replaced.has(it)) }
}

// Two corrections are rivals if they differ, and neither builds on the other.
pub fn are_rivals(one: Proposal, other: Proposal) -> Bool {
  one.value != other.value and not one.follows.has(other.batch) and not other.follows.has(one.batch)
}

// A Proposal with what the curator thinks of it today.
pub data Entrant {
  proposal: Proposal,
  rank: Rank,         // Its source's, for the specimen's family.
  is_accepted: Bool,  // Whether the curator has accepted its batch.
}

// What one correction is, from its own side, to another, and what that means for their batches.
// A revision is weighed against what it revises, but never unseats it.
pub table Clash           | threatens: Bool | is_threatened: Bool | at_best: Verdict {
  outranks                | true            | false               | :adopted
  tied                    | true            | true                | :adopted
  outranked               | false           | true                | :adopted
  revises_more_trusted    | false           | false               | :rejected
  revises_equally_trusted | false           | false               | :held
  revises_accepted        | false           | false               | :held
}

// Returns none if neither stands in the other's way, or if `other` is the one that revises.
pub fn clash(mine: Entrant, other: Entrant) -> Clash? {
  spec is_rivalry = are_rivals(mine.proposal, other.proposal)
  spec is_revision = not is_rivalry and mine.proposal.revises.has(other.proposal.batch)
  spec is_ruled = mine.is_accepted or other.is_accepted

  // Between rivals the higher rank wins, and equal ranks tie.
  claim if is_rivalry and not is_ruled {
    (result == some(:outranks)) == (mine.rank > other.rank)
      and (result == some(:tied)) == (mine.rank == other.rank)
      and (result == some(:outranked)) == (mine.rank < other.rank)
  }

  // The curator's choice beats any rank.
  claim if is_rivalry and mine.is_accepted != other.is_accepted {
    result == some(if mine.is_accepted { :outranks } else { :outranked })
  }

  // **Citing isn't trust.** Building on another source's value is no way to overwrite it without a
  // higher rank, and nothing but the curator overwrites what the curator accepted.
  claim if is_revision and not mine.is_accepted {
    (result is none)
      == (not other.is_accepted
        and (mine.proposal.source == other.proposal.source or mine.rank > other.rank))
  }

  if are_rivals(mine.proposal, other.proposal) { return rivalry(mine, other) }
  if mine.proposal.revises.has(other.proposal.batch) { return revision(mine, other) }
  none
}

// Building on a batch costs nothing, so it mustn't be a way past the rankings.
pub proof fn citing_a_better_source_gets_nowhere(mine: Entrant, other: Entrant) {
  require mine.proposal.follows.has(other.proposal.batch),
    mine.proposal.revises.has(other.proposal.batch)
  require mine.proposal.source != other.proposal.source,
    mine.rank <= other.rank,
    not mine.is_accepted
  claim clash(mine, other) is some(it) and it.at_best is not :adopted and not it.threatens
}

// **No rivalry goes unnoticed.** Both sides see it, and they never both think that they've won.
pub proof fn rivals_agree_on_who_wins(one: Entrant, other: Entrant) {
  require one.proposal.value != other.proposal.value
  require not one.proposal.follows.has(other.proposal.batch)
  require not other.proposal.follows.has(one.proposal.batch)
  claim (clash(one, other), clash(other, one)) is (some(:outranks), some(:outranked))
    | (some(:outranked), some(:outranks))
    | (some(:tied), some(:tied))

  // A rival is a threat exactly when it's at least as trusted, and both sides see that alike.
  claim if clash(one, other) is some(mine) and clash(other, one) is some(theirs) {
    mine.is_threatened == theirs.threatens
      and mine.is_threatened
        == (other.is_accepted or (not one.is_accepted and other.rank >= one.rank))
  }
}

fn rivalry(mine: Entrant, other: Entrant) -> Clash {
  if mine.weight() > other.weight() {
    :outranks
  } else if mine.weight() == other.weight() {
    :tied
  } else {
    :outranked
  }
}

// All of the curator's choices weigh the same, and more than any rank.
fn Entrant.weight(self) -> Int {
  if @is_accepted { vocabulary.max_rank + 1 } else { @rank }
}

fn revision(mine: Entrant, earlier: Entrant) -> Clash? {
  if mine.is_accepted { return none }
  if earlier.is_accepted { return :revises_accepted }
  if mine.proposal.source == earlier.proposal.source or mine.rank > earlier.rank { return none }
  if mine.rank == earlier.rank { :revises_equally_trusted } else { :revises_more_trusted }
}
