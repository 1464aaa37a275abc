// Keeps every batch's verdict up to date. A verdict depends only on the batches that it builds on
// and the rivals that threaten it, so a change is followed along those links and no further.
part proofs/weighing

import ./contests { Clash, Entrant }
import ./lineage { is_complete }
import ./policy { clash_at, entrant_at, is_untrusted_at }
import ./state { Facts, State }
import ./verdicts { Case, Verdict }
import ./vocabulary { BatchNumber, Cell }

// How a batch stands to another, and the first cell where it does.
pub data Dispute { other: BatchNumber, clash: Clash, cell: Cell }

// What there is to say about a batch before any verdict is known.
pub data Assessment {
  bases: List<BatchNumber>,
  is_ruled_out: Bool,       // Whether the curator has rejected it.
  untrusted: Cell? = none,  // The first cell for whose family its source isn't trusted at all.
  disputes: List<Dispute> = [],
}

// Gives a batch that has just arrived its verdict, and revisits those that it upsets.
pub fn weigh_arrival(edit state: State, number: BatchNumber) {
  reweigh(edit state, Set.of([number]))
}

// Revisits every batch that corrects one of these cells, after the ranks or rulings there have
// changed.
pub fn reweigh_cells(edit state: State, cells: [Cell]) {
  var batches = Set<BatchNumber>()
  for cell in Set.of(cells) {
    batches.extend(state.proposals_for(cell).map(it => it.batch))
  }

  reweigh(edit state, batches)
}

fn reweigh(edit state: State, changed: Set<BatchNumber>) {
  affected = assess_affected(state, changed)
  numbers = affected.keys().sorted()

  // The first cases are one for each verdict, and stand in for the batches that aren't affected.
  var cases = Verdict.all.map(verdict => Case { at_best: verdict })
  first = cases.size
  positions = Map.of_pairs(List.filled_by(numbers.size, at => (numbers[at], Size(first + at))))
  for number in numbers {
    assessment = affected.get(number) else panic("the numbers are its keys")
    cases.push(
      assessment.case(other => positions.get(other) else Size(Int(state.verdict_of(other))))
    )
  }

  decided = verdicts.decide(cases)
  for at, number in numbers { state.set_verdict(number, decided[first + at]) }
}

// Assesses these batches, and all whose verdicts depend on theirs.
fn assess_affected(state: State, changed: Set<BatchNumber>) -> Map<BatchNumber, Assessment> {
  var affected = Map<BatchNumber, Assessment>(), assessor = Assessor {}, due = changed.keys()
  while due.pop() is some(number) {
    if affected.has(number) { continue }
    assessment = assessor.assess(state, number)
    due.extend(state.dependents_of(number))
    for dispute in assessment.disputes {
      if dispute.clash.threatens { due.push(dispute.other) }
    }

    affected[number] = assessment
  }

  affected
}

fn Assessment.case(self, position_of: fn(BatchNumber) -> Size) -> Case {
  var case = Case { bases: @bases.map(position_of) }
  if @is_ruled_out or @untrusted is not none { case.at_best = :rejected }
  for dispute in @disputes {
    if Int(dispute.clash.at_best) < Int(case.at_best) { case.at_best = dispute.clash.at_best }
    if dispute.clash.is_threatened { case.threats.push(position_of(dispute.other)) }
  }

  case
}

pub fn assess(state: State, number: BatchNumber) -> Assessment {
  claim if is_complete(state.archive()) { result.describes(state.facts(), number) }

  var assessor = Assessor {}
  assessor.assess(state, number)
}

// Remembers each cell's entrants, since all of the batches that meet there need them.
type Assessor { entrants: Map<Cell, List<Entrant>> = Map() }

fn Assessor.assess(edit self, state: State, number: BatchNumber) -> Assessment {
  spec facts = state.facts()
  spec is_sound = is_complete(state.archive()) and (old self).is_fresh(facts)
  claim if is_sound { @is_fresh(facts) and result.describes(facts, number) }

  batch = state.batch(number)
  spec cells = batch.cells
  var assessment = Assessment {
    bases: batch.bases,
    is_ruled_out: state.decision_on(number) == :rejected,
  }

  var seen = Set<(BatchNumber, Clash)>()
  for at, cell in batch.cells {
    invariant every (other, clash) in seen { assessment.has(other, clash) }
    invariant if is_sound { @is_fresh(facts) and assessment.is_true(facts, number) }
    invariant if is_sound {
      every i in 0..at { assessment.covers(facts, number, cells[i]) }
    }

    entrants = @entrants.get_or_insert_by(cell, () => entrants_for(state, cell))
    prove if is_sound { are_entrants(facts, cell, entrants) }
    assessment.add_cell(proof_only(facts), number, cell, entrants, edit seen)
  }

  prove if is_sound {
    every cell: Cell { cells.has(cell) or entrant_at(facts, cell, number) is none }
  }

  prove if is_sound {
    every cell: Cell {
      every other: BatchNumber {
        cells.has(cell) or clash_at(facts, cell, number, other) is none
      }
    }
  }

  assessment
}

// Adds what one cell has to say. `seen` has each kind of dispute that's noted already.
fn Assessment.add_cell(
  edit self,
  facts: ProofOnly<Facts>,
  number: BatchNumber,
  cell: Cell,
  entrants: [Entrant],
  edit seen: Set<(BatchNumber, Clash)>,
) {
  proved require every (other, clash) in seen { @has(other, clash) }
  spec is_sound = are_entrants(facts, cell, entrants) and (old self).is_true(facts, number)
  claim every (other, clash) in seen { @has(other, clash) }
  claim (old @disputes).is_prefix_of(@disputes)
    and (old @untrusted is none or @untrusted is not none)
  claim if is_sound { @is_true(facts, number) and @covers(facts, number, cell) }

  mine = entrants.first_where(it => it.proposal.batch == number)
    else panic("a batch has a proposal for each of its cells")
  if mine.rank == 0 and not mine.is_accepted and @untrusted is none { @untrusted = cell }
  prove if is_sound {
    every it in entrants {
      clash_at(facts, cell, number, it.proposal.batch) == contests.clash(mine, it)
    }
  }

  for at, other in entrants {
    invariant every (batch, clash) in seen { @has(batch, clash) }
    invariant (old @disputes).is_prefix_of(@disputes)
    invariant if is_sound { @is_true(facts, number) }
    invariant if is_sound {
      every i in 0..at {
        if clash_at(facts, cell, number, entrants[i].proposal.batch) is some(clash) {
          seen.has((entrants[i].proposal.batch, clash))
        }
      }
    }

    clash = contests.clash(mine, other) else continue
    if seen.add((other.proposal.batch, clash)) {
      @disputes.push(Dispute { other: other.proposal.batch, clash, cell })
    }
  }

  prove every other: BatchNumber {
    clash_at(facts, cell, number, other) is none or entrant_at(facts, cell, other) is not none
  }
}

fn entrants_for(state: State, cell: Cell) -> List<Entrant> {
  claim if is_complete(state.archive()) { are_entrants(state.facts(), cell, result) }

  family = state.family_of(cell)
  state.proposals_for(cell).map(proposal => Entrant {
    proposal,
    rank: state.rank_of(proposal.source, family),
    is_accepted: state.decision_on(proposal.batch) == :accepted,
  })
}
