// Keeps every batch's verdict up to date. A verdict depends only on the batches that it builds on
// and the rivals that threaten it or hold it off, so a change is followed along those links and no
// further.
part proofs/weighing

import ./backing { is_upheld }
import ./contests { Clash, Entrant }
import ./lineage { is_complete }
import ./policy {
  awaits, clash_at, entrant_at, is_all_weighed, is_base, is_locked_out_at, is_untrusted_at,
  is_weighed, threatens,
}
import ./state { Facts, State }
import ./verdicts { Case, Verdict }
import ./vocabulary { BatchNumber, Cell }

// How a batch stands to another, and the first cell where it does.
pub data Dispute { other: BatchNumber, clash: Clash, cell: Cell }

// What there is to say about a batch before any verdict is known.
pub data Assessment {
  bases: List<BatchNumber>,
  is_ruled_out: Bool,  // Whether the curator has rejected it.
  has_nothing_left: Bool,  // Whether its source has withdrawn all of it.
  changed_bases: List<BatchNumber>,  // Those that it's held for, until its source confirms it.
  untrusted: Cell? = none,  // The first cell for whose family its source isn't trusted at all.
  locked: Cell? = none,  // The first locked cell to which it gives anything but the label's value.
  disputes: List<Dispute> = [],
}

// What a batch's verdict rests on. One change may revisit every batch, each with scores of rivals,
// so this is all that's kept of its Assessment meanwhile.
data Grounds {
  at_best: Verdict,
  bases: List<BatchNumber>,
  threats: List<BatchNumber>,
  awaits: List<BatchNumber>,
}

// Gives a batch that has just arrived its verdict, and revisits those that it upsets.
pub fn weigh_arrival(edit state: State, number: BatchNumber) {
  spec before = old state
  claim identical(state.facts(), before.facts())
  claim if is_complete(before.archive()) and every other: BatchNumber {
    other == number
      or before.archive().batch(other) is none
      or is_weighed(before, other)
      or threatens(before.facts(), number, other)
  } {
    is_all_weighed(state)
  }

  claim if is_complete(before.archive())
      and backing.is_in_step(before.facts())
      and not is_upheld(before.facts(), number) {
    keeps_upheld_verdicts(before, state)
  }

  reweigh(edit state, Set.of([number]))
}

// Revisits every batch that corrects one of these cells, after the ranks, rulings or locks there
// have changed.
pub fn reweigh_cells(edit state: State, cells: [Cell]) {
  spec before = old state
  claim identical(state.facts(), before.facts())
  claim if is_complete(before.archive()) and policy.is_weighed_outside(before, cells) {
    is_all_weighed(state)
  }

  var batches = Set<BatchNumber>()
  distinct_cells = Set.of(cells)
  for cell in distinct_cells {
    invariant if is_complete(before.archive()) {
      every done in cells {
        every number: BatchNumber {
          _rest.has(done) or before.archive().proposal(done, number) is none or batches.has(number)
        }
      }
    }

    batches.extend(state.proposals_for(cell).map(it => it.batch))
  }

  reweigh(edit state, batches)
}

// Revisits these batches after a peer has changed one of its own. That can't upset any that's
// accepted or backed, so those are passed over.
pub fn reweigh_for_peer(edit state: State, numbers: [BatchNumber]) {
  spec before = old state
  spec is_sound = is_complete(before.archive()) and backing.is_in_step(before.facts())
  claim identical(state.facts(), before.facts())
  claim if is_sound { keeps_upheld_verdicts(before, state) }
  claim if is_sound and policy.is_weighed_but_for_peer(before, numbers) { is_all_weighed(state) }

  reweigh(edit state, Set.of(numbers.filter(number => not backing.upholds(state, number))))
}

// Revisits every batch, whatever its verdict was.
pub fn reweigh_all(edit state: State) {
  claim identical(state.facts(), (old state).facts())
  claim if is_complete(state.archive()) { is_all_weighed(state) }

  reweigh(edit state, Set.of(state.all_batches()))
}

fn reweigh(edit state: State, changed: Set<BatchNumber>) {
  spec before = old state
  spec facts = before.facts()
  spec is_sound = is_complete(before.archive())
  claim identical(state.facts(), facts)
  claim if is_sound and is_weighed_but_for(before, changed) { is_all_weighed(state) }
  claim if is_sound and has_none_upheld(facts, changed) { keeps_upheld_verdicts(before, state) }

  affected = assess_affected(state, changed)
  numbers = affected.keys().sorted()
  prove every j in 0..numbers.size {
    every i in 0..j { numbers[i] != numbers[j] }
  }

  positions = positions_of(numbers)
  prove every number: BatchNumber { positions.has(number) == affected.has(number) }
  cases = cases_for(state, numbers, positions, affected)
  decided = verdicts.decide(cases)
  prove every verdict: Verdict { decided[stand_in_for(verdict)] == verdict } by { cases verdict }
  for at, number in numbers {
    invariant identical(state.facts(), facts)
    invariant every other: BatchNumber {
      state.saved_verdict(other)
        == if positions.get(other) is some(position) and position < stand_ins + at {
          decided.get(position)
        } else {
          before.saved_verdict(other)
        }
    }

    state.set_verdict(number, decided[stand_ins + at])
  }

  prove every other: BatchNumber {
    decided.get(position_in(before, positions, other)) == state.saved_verdict(other)
  }

  // The affected batches have just been decided.
  prove every number, at in positions {
    if is_sound { is_weighed(state, number) }
  } by {
    decided_is_weighed(before, state, positions, cases, decided, number, at)
  }

  // The others rest on nothing that has changed.
  prove every number: BatchNumber {
    if is_sound and not positions.has(number) and is_weighed(before, number) {
      is_weighed(state, number)
    }
  } by {
    policy.stays_weighed(before, state, number)
  }
}

// The first cases are one for each verdict, and stand in for the batches that aren't affected.
const stand_ins = Verdict.all.size

// They're laid out as `Verdict.all` is, whatever order that has.
fn stand_in_for(verdict: Verdict) -> Size { Size(Int(verdict)) }

// Returns where each of these batches is among the cases.
fn positions_of(numbers: [BatchNumber]) -> Map<BatchNumber, Size> {
  proved require every j in 0..numbers.size {
    every i in 0..j { numbers[i] != numbers[j] }
  }

  claim are_positions(result, numbers)

  var positions = Map<BatchNumber, Size>()
  for at, number in numbers { positions[number] = stand_ins + at }
  positions
}

fn cases_for(
  state: State,
  numbers: [BatchNumber],
  positions: Map<BatchNumber, Size>,
  take affected: Map<BatchNumber, Grounds>,
) -> List<Case> {
  proved require are_positions(positions, numbers)
  spec is_sound = every number, grounds in old affected { grounds.are_true(state.facts(), number) }

  claim result.size == stand_ins + numbers.size and has_stand_ins(result)
  claim if is_sound {
    every number, at in positions { is_case_of(state, positions, number, result[at]) }
  }

  var cases = Verdict.all.map(verdict => Case { at_best: verdict })
  for at, number in numbers {
    invariant if is_sound {
      every i in 0..at {
        is_case_of(state, positions, numbers[i], cases[stand_ins + i])
      }
    }

    grounds = affected.get(number) else panic("the numbers are its keys")
    case = grounds.case(state, positions)
    prove if is_sound { is_case_of(state, positions, number, case) } by {
      grounds_make_case(state, positions, number, grounds, case)
    }

    cases.push(case)
  }

  cases
}

// Assesses these batches, and all whose verdicts depend on theirs.
fn assess_affected(state: State, changed: Set<BatchNumber>) -> Map<BatchNumber, Grounds> {
  spec facts = state.facts()
  spec is_sound = is_complete(state.archive())
  claim every number in changed { result.has(number) }
  spec stays_clear = is_sound and has_none_upheld(facts, changed)
  claim if is_sound { is_whole(facts, result) }
  claim if stays_clear {
    every number, _ in result { not is_upheld(facts, number) }
  }

  var affected = Map<BatchNumber, Grounds>(), assessor = Assessor {}, due = changed.keys()
  while due.pop() is some(number) {
    invariant every it in changed { affected.has(it) or due.has(it) }
    invariant if is_sound { assessor.is_fresh(facts) }
    invariant if is_sound {
      every it, grounds in affected { grounds.are_true(facts, it) }
    }

    invariant if is_sound {
      every it, _ in affected {
        every other: BatchNumber {
          if depends_on(facts, other, it) { affected.has(other) or due.has(other) }
        }
      }
    }

    invariant if stays_clear {
      every it: BatchNumber {
        if affected.has(it) or due.has(it) { not is_upheld(facts, it) }
      }
    }

    if affected.has(number) { continue }
    prove every other: BatchNumber {
      if stays_clear and depends_on(facts, other, number) and is_upheld(facts, other) {
        is_upheld(facts, number)
      }
    } by {
      upheld_rests_on_upheld(facts, other, number)
    }

    assessment = assessor.assess(state, number)
    due.extend(upset_by(state, number, assessment))
    grounds = assessment.grounds()
    prove if is_sound { grounds.are_true(facts, number) } by {
      assessment_has_grounds(facts, number, assessment, grounds)
    }

    affected[number] = grounds
  }

  affected
}

// The batches that build on this one, and those that it threatens or holds off.
fn upset_by(state: State, number: BatchNumber, assessment: Assessment) -> List<BatchNumber> {
  spec facts = state.facts()
  claim if assessment.describes(facts, number) {
    every other: BatchNumber { depends_on(facts, other, number) == result.has(other) }
  }

  var upset = state.dependents_of(number)
  for at, dispute in assessment.disputes {
    invariant every i in 0..at {
      if assessment.disputes[i].clash.bears_on_other() { upset.has(assessment.disputes[i].other) }
    }

    invariant every other in upset {
      is_base(facts, number, other)
        or any it in assessment.disputes { it.other == other and it.clash.bears_on_other() }
    }

    if dispute.clash.bears_on_other() { upset.push(dispute.other) }
  }

  proof if assessment.describes(facts, number) { assessment_has_targets(facts, number, assessment) }
  upset
}

fn Assessment.grounds(self) -> Grounds {
  claim @is_boiled_down_to(result)

  var grounds = Grounds { at_best: :adopted, bases: @bases, threats: [], awaits: [] }
  if not @changed_bases.is_empty() { grounds.at_best = :held }
  if @is_ruled_out or @has_nothing_left or @untrusted is not none or @locked is not none {
    grounds.at_best = :rejected
  }

  for dispute in @disputes {
    grounds.at_best = verdicts.worse_of(grounds.at_best, dispute.clash.at_best)
    if dispute.clash.is_threatened {
      grounds.threats.push(dispute.other)
    } else if dispute.clash is :upsets_accepted {
      grounds.awaits.push(dispute.other)
    }
  }

  grounds
}

fn Grounds.case(self, state: State, positions: Map<BatchNumber, Size>) -> Case {
  claim @are_placed_in(state, positions, result)

  Case {
    at_best: @at_best,
    bases: @bases.map(it => position_of(state, positions, it)),
    threats: @threats.map(it => position_of(state, positions, it)),
    awaits: @awaits.map(it => position_of(state, positions, it)),
  }
}

fn position_of(state: State, positions: Map<BatchNumber, Size>, number: BatchNumber) -> Size {
  claim result == position_in(state, positions, number)

  positions.get(number) else stand_in_for(state.verdict_of(number))
}

pub fn assess(state: State, number: BatchNumber) -> Assessment {
  claim if is_complete(state.archive()) { result.describes(state.facts(), number) }

  var assessor = Assessor {}
  assessor.assess(state, number)
}

// Remembers each cell's entrants until all of the batches that meet there have been assessed.
// Keeping them any longer could take as much memory again as the stored values do.
type Assessor { by_cell: Map<Cell, Contest> = Map() }

data Contest { entrants: List<Entrant>, assessed: Size = 0 }

fn Assessor.assess(edit self, state: State, number: BatchNumber) -> Assessment {
  spec facts = state.facts()
  spec is_sound = is_complete(state.archive()) and (old self).is_fresh(facts)
  claim if is_sound { @is_fresh(facts) and result.describes(facts, number) }

  batch = state.batch(number)
  spec cells = batch.cells
  var assessment = Assessment {
    bases: batch.bases,
    is_ruled_out: state.decision_on(number) == :rejected,
    has_nothing_left: batch.cells.is_empty(),
    changed_bases: holding_bases(state, number),
  }

  var seen = Set<(BatchNumber, Clash)>()
  for at, cell in batch.cells {
    invariant if is_sound { @is_fresh(facts) and assessment.is_true(facts, number) }
    invariant if is_sound {
      every i in 0..at { assessment.covers(facts, number, cells[i]) }
    }

    edit contest =
      @by_cell.get_or_insert_by(cell, () => Contest { entrants: entrants_for(state, cell) })
    assessment.add_cell(proof_only(facts), number, cell, contest.entrants, edit seen)
    contest.assessed += 1
    if contest.assessed == contest.entrants.size { _ = @by_cell.swap_remove(cell) }
  }

  prove if is_sound {
    every cell: Cell { cells.has(cell) or entrant_at(facts, cell, number) is none }
  }

  prove if is_sound {
    every cell: Cell {
      every other: BatchNumber {
        cells.has(cell) or clash_at(facts, cell, number, other) is none
      }
    }
  }

  assessment
}

// A change to its bases doesn't hold a batch while it's accepted or backed.
fn holding_bases(state: State, number: BatchNumber) -> List<BatchNumber> {
  changed = state.changed_bases_of(number)
  if changed.is_empty() or backing.upholds(state, number) { [] } else { changed }
}

// Adds what one cell has to say. `seen` has each kind of dispute that's noted already.
fn Assessment.add_cell(
  edit self,
  facts: ProofOnly<Facts>,
  number: BatchNumber,
  cell: Cell,
  entrants: [Entrant],
  edit seen: Set<(BatchNumber, Clash)>,
) {
  proved require every (other, clash) in seen { @has(other, clash) }
  spec is_sound = are_entrants(facts, cell, entrants) and (old self).is_true(facts, number)
  claim every (other, clash) in seen { @has(other, clash) }
  claim (old @disputes).is_prefix_of(@disputes)
    and (old @untrusted is none or @untrusted is not none)
    and (old @locked is none or @locked is not none)
  claim if is_sound { @is_true(facts, number) and @covers(facts, number, cell) }

  mine = entrants.first_where(it => it.proposal.batch == number)
    else panic("a batch has a proposal for each of its cells")
  if mine.rank == 0 and not mine.is_accepted and @untrusted is none { @untrusted = cell }
  if mine.is_locked_out and @locked is none { @locked = cell }
  prove if is_sound {
    every it in entrants {
      clash_at(facts, cell, number, it.proposal.batch) == contests.clash(mine, it)
    }
  }

  for at, other in entrants {
    invariant every (batch, clash) in seen { @has(batch, clash) }
    invariant (old @disputes).is_prefix_of(@disputes)
    invariant if is_sound { @is_true(facts, number) }
    invariant if is_sound {
      every i in 0..at {
        if clash_at(facts, cell, number, entrants[i].proposal.batch) is some(clash) {
          seen.has((entrants[i].proposal.batch, clash))
        }
      }
    }

    clash = contests.clash(mine, other) else continue
    if seen.add((other.proposal.batch, clash)) {
      @disputes.push(Dispute { other: other.proposal.batch, clash, cell })
    }
  }

  prove every other: BatchNumber {
    clash_at(facts, cell, number, other) is none or entrant_at(facts, cell, other) is not none
  }
}

fn entrants_for(state: State, cell: Cell) -> List<Entrant> {
  claim if is_complete(state.archive()) { are_entrants(state.facts(), cell, result) }

  family = state.family_of(cell)
  is_locked = state.is_locked(cell)
  state.proposals_for(cell).map(proposal => {
    decision = state.decision_on(proposal.batch)
    Entrant {
      proposal,
      rank: state.rank_of(proposal.source, family),
      is_accepted: decision == :accepted,
      is_backed: state.is_backed(proposal.batch),
      is_ruled_out: decision == :rejected,
      spares: if decision == :rejected { state.spared_by(cell, proposal.batch) } else { [] },
      is_locked_out: is_locked and state.label_of(cell) != proposal.value,
    }
  })
}
