// What the verdicts have to be, given today's ranks, rulings and locks. None of this runs. It's
// README.md's "How batches are weighed", with no caches and no choice of which batches to look at.
import ./backing
import ./contests { Clash, Entrant }
import ./lineage
import ./repeats
import ./state { curators_parts, Facts, peers_parts, State }
import ./verdicts { Verdict }
import ./vocabulary { BatchNumber, Cell, Rank, Source }

// The source's rank for the specimen's family, or else its general one, or else 0.
pub spec fn rank_at(facts: Facts, source: Source, cell: Cell) -> Rank {
  family = facts.family(cell.specimen) else return 0
  (facts.family_ranking(source, family) else facts.general_ranking(source)) else 0
}

pub spec fn entrant_at(facts: Facts, cell: Cell, number: BatchNumber) -> Entrant? {
  proposal = facts.archive.proposal(cell, number) else return none
  is_ruled_out = facts.decision(number) == some(:rejected)
  Entrant {
    proposal,
    rank: rank_at(facts, proposal.source, cell),
    is_accepted: facts.decision(number) == some(:accepted),
    is_backed: facts.is_backed(number),
    is_ruled_out,
    spares: if is_ruled_out { facts.spared_by(cell, number) } else { [] },
    is_locked_out: facts.is_locked(cell) and facts.label(cell) != some(proposal.value),
  }
}

pub spec fn clash_at(facts: Facts, cell: Cell, number: BatchNumber, other: BatchNumber) -> Clash? {
  opaque
  mine = entrant_at(facts, cell, number) else return none
  theirs = entrant_at(facts, cell, other) else return none
  contests.clash(mine, theirs)
}

pub spec fn is_untrusted_at(facts: Facts, cell: Cell, number: BatchNumber) -> Bool {
  entrant_at(facts, cell, number) is some(mine) and mine.rank == 0 and not mine.is_accepted
}

pub spec fn is_locked_out_at(facts: Facts, cell: Cell, number: BatchNumber) -> Bool {
  entrant_at(facts, cell, number) is some(mine) and mine.is_locked_out
}

// ## Whole batches

pub spec fn threatens(facts: Facts, rival: BatchNumber, number: BatchNumber) -> Bool {
  opaque
  any cell: Cell {
    clash_at(facts, cell, number, rival) is some(clash) and clash.is_threatened
  }
}

// It can't be adopted unless this backed rival is rejected.
pub spec fn awaits(facts: Facts, number: BatchNumber, rival: BatchNumber) -> Bool {
  opaque
  any cell: Cell {
    clash_at(facts, cell, number, rival) == some(:upsets_accepted)
  }
}

// One of its clashes allows it this verdict at best.
pub spec fn is_capped(facts: Facts, number: BatchNumber, verdict: Verdict) -> Bool {
  opaque
  any cell: Cell {
    any other: BatchNumber {
      clash_at(facts, cell, number, other) is some(clash) and clash.at_best == verdict
    }
  }
}

pub spec fn has_nothing_left(facts: Facts, number: BatchNumber) -> Bool {
  facts.archive.batch(number) is some(batch) and batch.cells.size == 0
}

// Another source has changed one of its bases, and neither its own source nor the curator has had
// a say since.
pub spec fn is_held_for_base(facts: Facts, number: BatchNumber) -> Bool {
  facts.is_unconfirmed(number) and not backing.is_upheld(facts, number)
}

// Its verdict if no other batch stands in its way.
pub spec fn at_best(facts: Facts, number: BatchNumber) -> Verdict {
  opaque
  if facts.decision(number) == some(:rejected)
      or has_nothing_left(facts, number)
      or (any cell: Cell { is_untrusted_at(facts, cell, number) })
      or (any cell: Cell { is_locked_out_at(facts, cell, number) })
      or is_capped(facts, number, :rejected) {
    :rejected
  } else if is_capped(facts, number, :held) or is_held_for_base(facts, number) {
    :held
  } else {
    :adopted
  }
}

pub spec fn is_base(facts: Facts, base: BatchNumber, number: BatchNumber) -> Bool {
  facts.archive.batch(number) is some(batch) and batch.bases.has(base)
}

pub spec fn is_clear(state: State, number: BatchNumber) -> Bool {
  facts = state.facts()
  at_best(facts, number) is :adopted
    and (every base: BatchNumber {
      if is_base(facts, base, number) { state.saved_verdict(base) == some(:adopted) }
    })
    and every rival: BatchNumber {
      if threatens(facts, rival, number) or awaits(facts, number, rival) {
        state.saved_verdict(rival) == some(:rejected)
      }
    }
}

pub spec fn is_unsound(state: State, number: BatchNumber) -> Bool {
  facts = state.facts()
  at_best(facts, number) is :rejected or any base: BatchNumber {
    is_base(facts, base, number) and state.saved_verdict(base) == some(:rejected)
  }
}

pub spec fn is_beaten(state: State, number: BatchNumber) -> Bool {
  any rival: BatchNumber {
    threatens(state.facts(), rival, number) and state.saved_verdict(rival) == some(:adopted)
  }
}

pub spec fn is_clearly_beaten(state: State, number: BatchNumber) -> Bool {
  facts = state.facts()
  any rival: BatchNumber {
    threatens(facts, rival, number)
      and not threatens(facts, number, rival)
      and state.saved_verdict(rival) == some(:adopted)
  }
}

// Its stored verdict is the one that today's ranks and rulings, and the other verdicts, call for.
pub spec fn is_weighed(state: State, number: BatchNumber) -> Bool {
  opaque
  state.saved_verdict(number) is some(verdict)
    and (verdict is :adopted) == is_clear(state, number)
    and (verdict is :rejected) == (is_unsound(state, number) or is_beaten(state, number))
    and if verdict is :rejected {
      is_unsound(state, number) or is_clearly_beaten(state, number)
    }
}

pub spec fn is_all_weighed(state: State) -> Bool {
  every number: BatchNumber {
    state.archive().batch(number) is none or is_weighed(state, number)
  }
}

// Every batch that corrects none of these cells is rightly weighed.
pub spec fn is_weighed_outside(state: State, cells: [Cell]) -> Bool {
  every number: BatchNumber {
    state.archive().batch(number) is none
      or is_weighed(state, number)
      or any cell in cells { state.archive().proposal(cell, number) is not none }
  }
}

// Every batch is rightly weighed, apart from any of these that's neither accepted nor backed.
pub spec fn is_weighed_but_for_peer(state: State, numbers: [BatchNumber]) -> Bool {
  every number: BatchNumber {
    state.archive().batch(number) is none
      or is_weighed(state, number)
      or (numbers.has(number) and not backing.is_upheld(state.facts(), number))
  }
}

pub spec fn is_catalogued(facts: Facts) -> Bool {
  every cell: Cell {
    every number: BatchNumber {
      facts.archive.proposal(cell, number) is none or facts.family(cell.specimen) is not none
    }
  }
}

// There's no ruling on a batch that hasn't arrived.
pub spec fn has_no_stray_rulings(facts: Facts) -> Bool {
  every number: BatchNumber {
    facts.decision(number) is none or facts.archive.batch(number) is not none
  }
}

// What the peers and the curator have said is in order.
pub spec fn is_well_formed(facts: Facts) -> Bool {
  lineage.is_in_order(facts.archive)
    and lineage.has_none_withdrawn(facts.archive)
    and is_catalogued(facts)
    and has_no_stray_rulings(facts)
}

// A new server is like this, and `State.rules` has every change prove that it stays so.
pub spec fn is_valid(state: State) -> Bool {
  facts = state.facts()
  is_well_formed(facts)
    and backing.is_in_step(facts)
    and repeats.are_all_found(facts)
    and is_all_weighed(state)
}

pub proof fn a_new_state_is_valid() { claim is_valid(State.new()) }

// ## Lemmas

// A verdict stays right if nothing that it rests on has changed.
pub proof fn stays_weighed(before: State, after: State, number: BatchNumber) {
  spec was = before.facts()
  spec now = after.facts()

  require is_weighed(before, number), after.saved_verdict(number) == before.saved_verdict(number)
  require at_best(now, number) == at_best(was, number)
  require every base: BatchNumber { is_base(now, base, number) == is_base(was, base, number) }
  require every rival: BatchNumber {
    threatens(now, rival, number) == threatens(was, rival, number)
      and awaits(now, number, rival) == awaits(was, number, rival)
  }

  require every rival: BatchNumber {
    if threatens(was, rival, number) {
      threatens(now, number, rival) == threatens(was, number, rival)
    }
  }

  require every other: BatchNumber {
    if is_base(was, other, number) or threatens(was, other, number) or awaits(was, number, other) {
      after.saved_verdict(other) == before.saved_verdict(other)
    }
  }

  claim is_weighed(after, number)
}

// If the curator's change shows only at these cells, it leaves all other batches rightly weighed.
pub proof fn change_is_local(before: State, after: State, cells: [Cell]) {
  spec was = before.facts()
  spec now = after.facts()

  require is_valid(before), now.is_same_but_for(was, curators_parts)
  require every number: BatchNumber { after.saved_verdict(number) == before.saved_verdict(number) }
  require every cell: Cell {
    every number: BatchNumber {
      cells.has(cell)
        or was.archive.proposal(cell, number) is none
        or (identical(entrant_at(now, cell, number), entrant_at(was, cell, number))
          and now.decision(number) == was.decision(number))
    }
  }

  claim is_weighed_outside(after, cells)

  prove every number: BatchNumber {
    if was.archive.batch(number) is not none
        and every cell in cells { was.archive.proposal(cell, number) is none } {
      is_weighed(after, number)
    }
  } by {
    prove was.archive.batch(number) is some(batch)
      and (batch.cells.size == 0 or was.archive.proposal(batch.cells[0], number) is not none)
    prove has_nothing_left(was, number)
      or (now.decision(number) == was.decision(number)
        and now.is_backed(number) == was.is_backed(number))
    prove every cell: Cell {
      every other: BatchNumber {
        clash_at(now, cell, number, other) == clash_at(was, cell, number, other)
          and clash_at(now, cell, other, number) == clash_at(was, cell, other, number)
      }
    }

    prove every cell: Cell {
      is_untrusted_at(now, cell, number) == is_untrusted_at(was, cell, number)
        and is_locked_out_at(now, cell, number) == is_locked_out_at(was, cell, number)
    }

    prove every verdict: Verdict {
      is_capped(now, number, verdict) == is_capped(was, number, verdict)
    }

    stays_weighed(before, after, number)
  }
}

// A peer's change leaves a batch rightly weighed, if it shows neither there nor at any of its
// cells.
pub proof fn untouched_stays_weighed(before: State, after: State, number: BatchNumber) {
  spec was = before.facts()
  spec now = after.facts()

  require is_weighed(before, number), now.is_same_but_for(was, peers_parts)
  require every other: BatchNumber { after.saved_verdict(other) == before.saved_verdict(other) }
  require identical(now.archive.batch(number), was.archive.batch(number))
  require is_held_for_base(now, number) == is_held_for_base(was, number)
  require every cell: Cell {
    every other: BatchNumber {
      (was.archive.proposal(cell, number) is none and now.archive.proposal(cell, number) is none)
        or identical(now.archive.proposal(cell, other), was.archive.proposal(cell, other))
    }
  }

  claim is_weighed(after, number)

  prove every cell: Cell {
    every other: BatchNumber {
      clash_at(now, cell, number, other) == clash_at(was, cell, number, other)
        and clash_at(now, cell, other, number) == clash_at(was, cell, other, number)
    }
  }

  prove every cell: Cell {
    is_untrusted_at(now, cell, number) == is_untrusted_at(was, cell, number)
      and is_locked_out_at(now, cell, number) == is_locked_out_at(was, cell, number)
  }

  prove every verdict: Verdict {
    is_capped(now, number, verdict) == is_capped(was, number, verdict)
  }

  stays_weighed(before, after, number)
}

// A new batch leaves the older ones rightly weighed, apart from those that it threatens.
pub proof fn arrival_is_local(
  before: State,
  after: State,
  arrival: BatchNumber,
  number: BatchNumber,
) {
  spec was = before.facts()
  spec now = after.facts()

  require is_valid(before), was.archive.batch(arrival) is none, number < arrival
  require was.archive.batch(number) is not none,
    identical(now.archive.batch(number), was.archive.batch(number))
  require lineage.is_complete(now.archive)
  require every other: BatchNumber { after.saved_verdict(other) == before.saved_verdict(other) }
  require now.is_same_but_for(was, [:batches])
  require every cell: Cell {
    every other: BatchNumber {
      other == arrival or identical(entrant_at(now, cell, other), entrant_at(was, cell, other))
    }
  }

  require now.decision(arrival) is none, not now.is_backed(arrival)
  require not threatens(now, arrival, number)

  claim is_weighed(after, number)

  prove every cell: Cell {
    every one: BatchNumber {
      every other: BatchNumber {
        one == arrival
          or other == arrival
          or clash_at(now, cell, one, other) == clash_at(was, cell, one, other)
      }
    }
  }

  prove every cell: Cell { clash_at(was, cell, number, arrival) is none }

  prove every cell: Cell {
    if clash_at(now, cell, number, arrival) is some(clash) {
      clash.at_best is :adopted and clash is not :upsets_accepted
    }
  }

  prove is_capped(now, number, :rejected) == is_capped(was, number, :rejected)
  prove is_capped(now, number, :held) == is_capped(was, number, :held)
  stays_weighed(before, after, number)
}
