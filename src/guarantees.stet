// NOTES.md's rules 2, 3 and 7 to 10, as the harm that must never happen. They're proved of
// every valid State, and so of every one that's saved. They're worded in bases, values, ranks and
// rulings, so a mistake in `follows`, `clash` or policy.stet can't hide in them too.
import ./backing
import ./lineage { builds_on, differ }
import ./policy { awaits, clash_at, is_valid, is_weighed, threatens }
import ./repeats
import ./state { State }
import ./verdicts { Verdict }
import ./vocabulary { BatchNumber, Cell }

spec fn has_verdict(state: State, number: BatchNumber, verdict: Verdict) -> Bool {
  state.saved_verdict(number) == some(verdict)
}

spec fn is_accepted(state: State, number: BatchNumber) -> Bool {
  state.facts().decision(number) == some(:accepted)
}

spec fn is_backed(state: State, number: BatchNumber) -> Bool {
  not is_accepted(state, number) and any later: BatchNumber {
    is_accepted(state, later) and builds_on(state.archive(), later, number)
  }
}

// It's backed, and the rival is neither accepted nor backed.
spec fn is_backed_against(state: State, number: BatchNumber, rival: BatchNumber) -> Bool {
  is_backed(state, number) and not is_accepted(state, rival) and not is_backed(state, rival)
}

// Its source said the same of this cell in a batch that the curator has rejected, and that doesn't
// build on this one.
spec fn repeats_ruled_out(
  state: State,
  cell: Cell,
  number: BatchNumber,
  other: BatchNumber,
) -> Bool {
  state.facts().decision(other) == some(:rejected)
    and repeats.say_the_same(state.archive(), cell, other, number)
    and not builds_on(state.archive(), other, number)
}

// It gives a locked field anything but the label's value.
spec fn contradicts_lock(state: State, cell: Cell, number: BatchNumber) -> Bool {
  state.facts().is_locked(cell)
    and state.archive().proposal(cell, number) is some(it)
    and state.facts().label(cell) != some(it.value)
}

// Its source's rank for this cell's family.
pub spec fn rank(state: State, number: BatchNumber, cell: Cell) -> Int {
  batch = state.archive().batch(number) else return 0
  policy.rank_at(state.facts(), batch.source, cell)
}

spec fn are_rivals(state: State, cell: Cell, one: BatchNumber, other: BatchNumber) -> Bool {
  archive = state.archive()
  differ(archive, cell, one, other)
    and not builds_on(archive, one, other)
    and not builds_on(archive, other, one)
}

// It's barred, or builds on a rejected batch, or has lost to a third one.
spec fn is_out_anyway(state: State, number: BatchNumber, rival: BatchNumber) -> Bool {
  policy.is_unsound(state, number) or any third: BatchNumber {
    third != rival
      and threatens(state.facts(), third, number)
      and has_verdict(state, third, :adopted)
  }
}

// **A batch is never adopted without all that it builds on,** however far back. So whatever depends
// on a held batch waits too, or is rejected.
pub proof fn chains_are_whole(state: State, later: BatchNumber, earlier: BatchNumber) {
  require is_valid(state), builds_on(state.archive(), later, earlier)
  decreases max(Int(later), 0)
  claim if has_verdict(state, later, :adopted) { has_verdict(state, earlier, :adopted) }
  claim if has_verdict(state, earlier, :rejected) { has_verdict(state, later, :rejected) }

  prove is_weighed(state, later)

  if state.archive().batch(later) is some(batch) {
    prove every base in batch.bases {
      if 0 < Int(base) < Int(later) and builds_on(state.archive(), base, earlier) {
        (if has_verdict(state, base, :adopted) { has_verdict(state, earlier, :adopted) })
          and (if has_verdict(state, earlier, :rejected) { has_verdict(state, base, :rejected) })
      }
    } by {
      chains_are_whole(state, base, earlier)
    }
  }
}

// **The curator's no is obeyed,** for as long as it stands.
pub proof fn a_ruled_out_batch_is_rejected(state: State, number: BatchNumber) {
  require is_valid(state), state.archive().batch(number) is not none
  require state.facts().decision(number) == some(:rejected)
  claim has_verdict(state, number, :rejected)
}

// **Only the curator lets a ruled-out correction in again,** by accepting the batch that repeats it
// or one that builds on that.
pub proof fn a_repeat_needs_the_curator(
  state: State,
  cell: Cell,
  number: BatchNumber,
  ruled_out: BatchNumber,
) {
  require is_valid(state), repeats_ruled_out(state, cell, number, ruled_out)
  require has_verdict(state, number, :adopted)
  claim is_accepted(state, number) or is_backed(state, number)

  backing.is_as_defined(state.facts(), number)
  prove is_weighed(state, number) and repeats.has_true_spares_at(state.facts(), cell, ruled_out)
  prove not policy.is_capped(state.facts(), number, :held)
  prove clash_at(state.facts(), cell, number, ruled_out) != some(:repeats_ruled_out)
}

// **A withdrawn correction disputes nothing,** and nothing revises it, nor it anything. That it's
// never shown is in queries.stet.
pub proof fn a_withdrawn_correction_is_gone(
  state: State,
  cell: Cell,
  number: BatchNumber,
  other: BatchNumber,
) {
  require is_valid(state), state.archive().is_withdrawn(cell, number)
  claim not differ(state.archive(), cell, number, other)
  claim clash_at(state.facts(), cell, number, other) is none
    and clash_at(state.facts(), cell, other, number) is none
  claim if state.archive().proposal(cell, other) is some(it) { not it.revises.has(number) }
}

// **A batch with nothing left is rejected,** whatever the curator says of it.
pub proof fn an_empty_batch_is_rejected(state: State, number: BatchNumber) {
  require is_valid(state), state.archive().batch(number) is some(batch) and batch.cells.size == 0
  claim has_verdict(state, number, :rejected)

  prove is_weighed(state, number)
}

// **Only the curator lets in a batch that its source has yet to confirm.** withdrawals.withdraw and
// confirmations.confirm claim just when a batch is unconfirmed.
pub proof fn a_changed_base_needs_a_say(state: State, number: BatchNumber) {
  require is_valid(state), state.archive().batch(number) is not none
  require state.facts().is_unconfirmed(number), has_verdict(state, number, :adopted)
  claim is_accepted(state, number) or is_backed(state, number)

  backing.is_as_defined(state.facts(), number)
  prove is_weighed(state, number)
}

// **A rank of 0 is obeyed too,** on any one correction, unless the curator has accepted the batch.
pub proof fn an_untrusted_batch_is_rejected(state: State, number: BatchNumber, cell: Cell) {
  require is_valid(state), state.archive().proposal(cell, number) is not none
  require rank(state, number, cell) == 0, not is_accepted(state, number)
  claim has_verdict(state, number, :rejected)

  prove is_weighed(state, number) and policy.is_untrusted_at(state.facts(), cell, number)
}

// **A lock is obeyed,** whatever the curator has said of the batch. That the field then shows its
// label is in queries.stet.
pub proof fn a_locked_out_batch_is_rejected(state: State, number: BatchNumber, cell: Cell) {
  require is_valid(state), contradicts_lock(state, cell, number)
  claim has_verdict(state, number, :rejected)

  prove is_weighed(state, number) and policy.is_locked_out_at(state.facts(), cell, number)
}

// A threat is just what README.md says that it is.
pub proof fn threats_follow_the_ranks(state: State, rival: BatchNumber, number: BatchNumber) {
  require is_valid(state)
  claim threatens(state.facts(), rival, number)
    == any cell: Cell { threatens_at(state, cell, rival, number) }

  backing.is_as_defined(state.facts(), rival)
  backing.is_as_defined(state.facts(), number)
}

spec fn threatens_at(state: State, cell: Cell, rival: BatchNumber, number: BatchNumber) -> Bool {
  are_rivals(state, cell, rival, number)
    and not upsets(state, cell, rival, number)
    and not upsets(state, cell, number, rival)
    and (is_accepted(state, rival)
      or (not is_accepted(state, number) and rank(state, rival, cell) >= rank(state, number, cell)))
}

spec fn upsets(state: State, cell: Cell, rival: BatchNumber, backed: BatchNumber) -> Bool {
  is_backed_against(state, backed, rival) and rank(state, rival, cell) >= rank(state, backed, cell)
}

// **No rank gets past a backed batch,** unless that is rejected anyway.
pub proof fn backing_holds_off_a_rival(
  state: State,
  cell: Cell,
  backed: BatchNumber,
  rival: BatchNumber,
) {
  require is_valid(state), are_rivals(state, cell, backed, rival)
  require is_backed_against(state, backed, rival), has_verdict(state, rival, :adopted)
  claim has_verdict(state, backed, :rejected)

  backing.is_as_defined(state.facts(), backed)
  backing.is_as_defined(state.facts(), rival)
  prove clash_at(state.facts(), cell, rival, backed) is some(:outranked) | some(:upsets_accepted)
  prove is_weighed(state, rival)
}

// **No contradiction is applied.** If two adopted batches differ, one builds on the other.
pub proof fn rivals_are_never_both_adopted(
  state: State,
  cell: Cell,
  one: BatchNumber,
  other: BatchNumber,
) {
  require is_valid(state), are_rivals(state, cell, one, other)
  claim not (has_verdict(state, one, :adopted) and has_verdict(state, other, :adopted))

  threats_follow_the_ranks(state, one, other)
  threats_follow_the_ranks(state, other, one)
  if has_verdict(state, one, :adopted) and has_verdict(state, other, :adopted) {
    if is_backed_against(state, one, other) { backing_holds_off_a_rival(state, cell, one, other) }
    if is_backed_against(state, other, one) { backing_holds_off_a_rival(state, cell, other, one) }
    prove is_weighed(state, one) and is_weighed(state, other)
  }
}

// **Nobody wins against an equal or a better,** unless the curator says so, by an accept or by
// backing, or that one is out anyway.
pub proof fn a_win_takes_more_trust(
  state: State,
  cell: Cell,
  winner: BatchNumber,
  loser: BatchNumber,
) {
  require is_valid(state), are_rivals(state, cell, winner, loser)
  require has_verdict(state, winner, :adopted), not is_accepted(state, winner)
  require not is_backed_against(state, winner, loser)
  claim rank(state, winner, cell) > rank(state, loser, cell) or is_out_anyway(state, loser, winner)

  threats_follow_the_ranks(state, loser, winner)
  threats_follow_the_ranks(state, winner, loser)
  if is_backed_against(state, loser, winner) {
    backing_holds_off_a_rival(state, cell, loser, winner)
  }

  prove is_weighed(state, winner) and is_weighed(state, loser)
}

// **Equally trusted contradictions wait for the curator,** unless one is out anyway, or just one is
// backed.
pub proof fn a_tie_waits(state: State, cell: Cell, one: BatchNumber, other: BatchNumber) {
  require is_valid(state), are_rivals(state, cell, one, other)
  require rank(state, one, cell) == rank(state, other, cell),
    not is_accepted(state, one),
    not is_accepted(state, other)
  require is_backed(state, one) == is_backed(state, other)
  require not is_out_anyway(state, one, other), not is_out_anyway(state, other, one)
  claim has_verdict(state, one, :held) and has_verdict(state, other, :held)

  threats_follow_the_ranks(state, one, other)
  threats_follow_the_ranks(state, other, one)
  prove threatens_at(state, cell, one, other) and threatens_at(state, cell, other, one)
  prove is_weighed(state, one) and is_weighed(state, other)
}

// **Citing isn't trust.** Revising another source's value takes a higher rank, or the curator.
pub proof fn a_revision_takes_more_trust(
  state: State,
  cell: Cell,
  later: BatchNumber,
  earlier: BatchNumber,
) {
  require is_valid(state), lineage.revises(state.archive(), cell, later, earlier)
  require has_verdict(state, later, :adopted), not is_accepted(state, later)
  claim not is_accepted(state, earlier)
  claim state.archive().batch(later)?.source == state.archive().batch(earlier)?.source
    or rank(state, later, cell) > rank(state, earlier, cell)

  prove is_weighed(state, later)
  prove not policy.is_capped(state.facts(), later, :held)
    and not policy.is_capped(state.facts(), later, :rejected)
  prove clash_at(state.facts(), cell, later, earlier) is none
}

// Revising a better source doesn't even wait for the curator.
pub proof fn revising_a_better_source_is_rejected(
  state: State,
  cell: Cell,
  later: BatchNumber,
  earlier: BatchNumber,
) {
  require is_valid(state), lineage.revises(state.archive(), cell, later, earlier)
  require not is_accepted(state, later), not is_accepted(state, earlier)
  require rank(state, later, cell) < rank(state, earlier, cell)
  claim has_verdict(state, later, :rejected)

  prove is_weighed(state, later)
  prove clash_at(state.facts(), cell, later, earlier) == some(:revises_more_trusted)
}

// **A clear winner is adopted,** so a server that held or rejected everything wouldn't pass. This
// is a batch on adopted bases that outranks every correction that it differs from, and that no
// ruling or lock stands against. It has something left, and isn't waiting to be confirmed.
pub proof fn a_clear_winner_is_adopted(state: State, number: BatchNumber) {
  require is_valid(state), state.facts().decision(number) is none
  require not policy.is_held_for_base(state.facts(), number)
  require state.archive().batch(number) is some(batch)
    and batch.cells.size > 0
    and (every base in batch.bases { has_verdict(state, base, :adopted) })
    and every cell in batch.cells {
      rank(state, number, cell) > 0 and not contradicts_lock(state, cell, number)
    }

  require every cell: Cell {
    every other: BatchNumber {
      if differ(state.archive(), cell, number, other) {
        rank(state, number, cell) > rank(state, other, cell)
          and not is_accepted(state, other)
          and not (are_rivals(state, cell, number, other)
            and is_backed_against(state, other, number))
      }
    }
  }

  require is_backed(state, number) or every cell: Cell {
    every other: BatchNumber { not repeats_ruled_out(state, cell, number, other) }
  }

  claim has_verdict(state, number, :adopted)

  prove is_weighed(state, number)
  prove every other: BatchNumber { state.facts().is_backed(other) == is_backed(state, other) } by {
    backing.is_as_defined(state.facts(), other)
  }

  prove every cell: Cell {
    every other: BatchNumber {
      if state.facts().decision(other) == some(:rejected) {
        repeats.has_true_spares_at(state.facts(), cell, other)
      }
    }
  }

  prove every cell: Cell {
    every other: BatchNumber {
      clash_at(state.facts(), cell, number, other) is none | some(:outranks) | some(:holds_off)
    }
  }

  prove every cell: Cell { not policy.is_untrusted_at(state.facts(), cell, number) }
  prove every cell: Cell { not policy.is_locked_out_at(state.facts(), cell, number) }
  prove policy.at_best(state.facts(), number) is :adopted
}
