// NOTES.md's rules 2 to 4, as the harm that must never happen. They're proved of every valid State,
// and so of every one that's saved. They're worded in bases, values, ranks and rulings, so a
// mistake in `follows`, `clash` or policy.stet can't hide in them too.
import ./lineage { builds_on, differ }
import ./policy { clash_at, is_valid, is_weighed, threatens }
import ./state { State }
import ./verdicts { Verdict }
import ./vocabulary { BatchNumber, Cell }

spec fn has_verdict(state: State, number: BatchNumber, verdict: Verdict) -> Bool {
  state.saved_verdict(number) == some(verdict)
}

spec fn is_accepted(state: State, number: BatchNumber) -> Bool {
  state.facts().decision(number) == some(:accepted)
}

// Its source's rank for this cell's family.
pub spec fn rank(state: State, number: BatchNumber, cell: Cell) -> Int {
  batch = state.archive().batch(number) else return 0
  policy.rank_at(state.facts(), batch.source, cell)
}

spec fn are_rivals(state: State, cell: Cell, one: BatchNumber, other: BatchNumber) -> Bool {
  archive = state.archive()
  differ(archive, cell, one, other)
    and not builds_on(archive, one, other)
    and not builds_on(archive, other, one)
}

// It's barred, or builds on a rejected batch, or has lost to a third one.
spec fn is_out_anyway(state: State, number: BatchNumber, rival: BatchNumber) -> Bool {
  policy.is_unsound(state, number) or any third: BatchNumber {
    third != rival
      and threatens(state.facts(), third, number)
      and has_verdict(state, third, :adopted)
  }
}

// **A batch is never adopted without all that it builds on,** however far back. So whatever depends
// on a held batch waits too, or is rejected.
pub proof fn chains_are_whole(state: State, later: BatchNumber, earlier: BatchNumber) {
  require is_valid(state), builds_on(state.archive(), later, earlier)
  decreases max(Int(later), 0)
  claim if has_verdict(state, later, :adopted) { has_verdict(state, earlier, :adopted) }
  claim if has_verdict(state, earlier, :rejected) { has_verdict(state, later, :rejected) }

  prove is_weighed(state, later)

  if state.archive().batch(later) is some(batch) {
    prove every base in batch.bases {
      if 0 < Int(base) < Int(later) and builds_on(state.archive(), base, earlier) {
        (if has_verdict(state, base, :adopted) { has_verdict(state, earlier, :adopted) })
          and (if has_verdict(state, earlier, :rejected) { has_verdict(state, base, :rejected) })
      }
    } by {
      chains_are_whole(state, base, earlier)
    }
  }
}

// **The curator's no is obeyed,** for as long as it stands.
pub proof fn a_ruled_out_batch_is_rejected(state: State, number: BatchNumber) {
  require is_valid(state), state.archive().batch(number) is not none
  require state.facts().decision(number) == some(:rejected)
  claim has_verdict(state, number, :rejected)
}

// **So is a rank of 0,** on any one correction, unless the curator has accepted the batch.
pub proof fn an_untrusted_batch_is_rejected(state: State, number: BatchNumber, cell: Cell) {
  require is_valid(state), state.archive().proposal(cell, number) is not none
  require rank(state, number, cell) == 0, not is_accepted(state, number)
  claim has_verdict(state, number, :rejected)

  prove is_weighed(state, number) and policy.is_untrusted_at(state.facts(), cell, number)
}

// A threat is just what README.md says that it is.
pub proof fn threats_follow_the_ranks(state: State, rival: BatchNumber, number: BatchNumber) {
  require is_valid(state)
  claim threatens(state.facts(), rival, number)
    == any cell: Cell { threatens_at(state, cell, rival, number) }
}

spec fn threatens_at(state: State, cell: Cell, rival: BatchNumber, number: BatchNumber) -> Bool {
  are_rivals(state, cell, rival, number)
    and (is_accepted(state, rival)
      or (not is_accepted(state, number) and rank(state, rival, cell) >= rank(state, number, cell)))
}

// **No contradiction is applied.** If two adopted batches differ, one builds on the other.
pub proof fn rivals_are_never_both_adopted(
  state: State,
  cell: Cell,
  one: BatchNumber,
  other: BatchNumber,
) {
  require is_valid(state), are_rivals(state, cell, one, other)
  claim not (has_verdict(state, one, :adopted) and has_verdict(state, other, :adopted))

  threats_follow_the_ranks(state, one, other)
  threats_follow_the_ranks(state, other, one)
}

// **Nobody wins against an equal or a better,** unless the curator says so or that one is out
// anyway.
pub proof fn a_win_takes_more_trust(
  state: State,
  cell: Cell,
  winner: BatchNumber,
  loser: BatchNumber,
) {
  require is_valid(state), are_rivals(state, cell, winner, loser)
  require has_verdict(state, winner, :adopted), not is_accepted(state, winner)
  claim rank(state, winner, cell) > rank(state, loser, cell) or is_out_anyway(state, loser, winner)

  threats_follow_the_ranks(state, loser, winner)
  prove is_weighed(state, winner) and is_weighed(state, loser)
}

// **Equally trusted contradictions wait for the curator,** unless one is out anyway.
pub proof fn a_tie_waits(state: State, cell: Cell, one: BatchNumber, other: BatchNumber) {
  require is_valid(state), are_rivals(state, cell, one, other)
  require rank(state, one, cell) == rank(state, other, cell),
    not is_accepted(state, one),
    not is_accepted(state, other)
  require not is_out_anyway(state, one, other), not is_out_anyway(state, other, one)
  claim has_verdict(state, one, :held) and has_verdict(state, other, :held)

  threats_follow_the_ranks(state, one, other)
  threats_follow_the_ranks(state, other, one)
  prove threatens_at(state, cell, one, other) and threatens_at(state, cell, other, one)
  prove is_weighed(state, one) and is_weighed(state, other)
}

// **Citing isn't trust.** Revising another source's value takes a higher rank, or the curator.
pub proof fn a_revision_takes_more_trust(
  state: State,
  cell: Cell,
  later: BatchNumber,
  earlier: BatchNumber,
) {
  require is_valid(state), lineage.revises(state.archive(), cell, later, earlier)
  require has_verdict(state, later, :adopted), not is_accepted(state, later)
  claim not is_accepted(state, earlier)
  claim state.archive().batch(later)?.source == state.archive().batch(earlier)?.source
    or rank(state, later, cell) > rank(state, earlier, cell)

  prove is_weighed(state, later)
  prove not policy.is_capped(state.facts(), later, :held)
    and not policy.is_capped(state.facts(), later, :rejected)
  prove clash_at(state.facts(), cell, later, earlier) is none
}

// Revising a better source doesn't even wait for the curator.
pub proof fn revising_a_better_source_is_rejected(
  state: State,
  cell: Cell,
  later: BatchNumber,
  earlier: BatchNumber,
) {
  require is_valid(state), lineage.revises(state.archive(), cell, later, earlier)
  require not is_accepted(state, later), not is_accepted(state, earlier)
  require rank(state, later, cell) < rank(state, earlier, cell)
  claim has_verdict(state, later, :rejected)

  prove is_weighed(state, later)
  prove clash_at(state.facts(), cell, later, earlier) == some(:revises_more_trusted)
}

// **A clear winner is adopted,** so a server that held or rejected everything wouldn't pass. This
// is a batch on adopted bases that outranks every correction that it differs from.
pub proof fn a_clear_winner_is_adopted(state: State, number: BatchNumber) {
  require is_valid(state), state.facts().decision(number) is none
  require state.archive().batch(number) is some(batch)
    and (every base in batch.bases { has_verdict(state, base, :adopted) })
    and every cell in batch.cells { rank(state, number, cell) > 0 }
  require every cell: Cell {
    every other: BatchNumber {
      if differ(state.archive(), cell, number, other) {
        rank(state, number, cell) > rank(state, other, cell) and not is_accepted(state, other)
      }
    }
  }

  claim has_verdict(state, number, :adopted)

  prove is_weighed(state, number)
  prove every cell: Cell {
    every other: BatchNumber {
      clash_at(state.facts(), cell, number, other) is none | some(:outranks)
    }
  }

  prove every cell: Cell { not policy.is_untrusted_at(state.facts(), cell, number) }
  prove policy.at_best(state.facts(), number) is :adopted
}
