// Keeps every batch's verdict up to date. A verdict depends only on the batches that it builds on
// and the rivals that threaten it, so a change is followed along those links and no further.
import ./contests { Clash, Entrant }
import ./state { State }
import ./verdicts { Case, Verdict }
import ./vocabulary { BatchNumber, Cell }

// How a batch stands to another, and the first cell where it does.
pub data Dispute { other: BatchNumber, clash: Clash, cell: Cell }

// What there is to say about a batch before any verdict is known.
pub data Assessment {
  bases: List<BatchNumber>,
  is_ruled_out: Bool,       // Whether the curator has rejected it.
  untrusted: Cell? = none,  // The first cell for whose family its source isn't trusted at all.
  disputes: List<Dispute> = [],
}

// Gives a batch that has just arrived its verdict, and revisits those that it upsets.
pub fn weigh_arrival(edit state: State, number: BatchNumber) {
  reweigh(edit state, Set.of([number]))
}

// Revisits every batch that corrects one of these cells, after the ranks or rulings there have
// changed.
pub fn reweigh_cells(edit state: State, cells: [Cell]) {
  var batches = Set<BatchNumber>()
  for cell in Set.of(cells) {
    batches.extend(state.proposals_for(cell).map(it => it.batch))
  }

  reweigh(edit state, batches)
}

fn reweigh(edit state: State, changed: Set<BatchNumber>) {
  affected = assess_affected(state, changed)
  numbers = affected.keys().sorted()

  // The first cases are one for each verdict, and stand in for the batches that aren't affected.
  var cases = Verdict.all.map(verdict => Case { at_best: verdict })
  first = cases.size
  positions = Map.of_pairs(List.filled_by(numbers.size, at => (numbers[at], Size(first + at))))
  for number in numbers {
    assessment = affected.get(number) else panic("the numbers are its keys")
    cases.push(
      assessment.case(other => positions.get(other) else Size(Int(state.verdict_of(other))))
    )
  }

  decided = verdicts.decide(cases)
  for at, number in numbers { state.set_verdict(number, decided[first + at]) }
}

// Assesses these batches, and all whose verdicts depend on theirs.
fn assess_affected(state: State, changed: Set<BatchNumber>) -> Map<BatchNumber, Assessment> {
  var affected = Map<BatchNumber, Assessment>(), assessor = Assessor {}, due = changed.keys()
  while due.pop() is some(number) {
    if affected.has(number) { continue }
    assessment = assessor.assess(state, number)
    due.extend(state.dependents_of(number))
    for dispute in assessment.disputes {
      if dispute.clash.threatens { due.push(dispute.other) }
    }

    affected[number] = assessment
  }

  affected
}

fn Assessment.case(self, position_of: fn(BatchNumber) -> Size) -> Case {
  var case = Case { bases: @bases.map(position_of) }
  if @is_ruled_out or @untrusted is not none { case.at_best = :rejected }
  for dispute in @disputes {
    if Int(dispute.clash.at_best) < Int(case.at_best) { case.at_best = dispute.clash.at_best }
    if dispute.clash.is_threatened { case.threats.push(position_of(dispute.other)) }
  }

  case
}

pub fn assess(state: State, number: BatchNumber) -> Assessment {
  var assessor = Assessor {}
  assessor.assess(state, number)
}

// Remembers each cell's entrants, since all of the batches that meet there need them.
type Assessor { entrants: Map<Cell, List<Entrant>> = Map() }

fn Assessor.assess(edit self, state: State, number: BatchNumber) -> Assessment {
  batch = state.batch(number)
  var assessment = Assessment {
    bases: batch.bases,
    is_ruled_out: state.decision_on(number) == :rejected,
  }

  var seen = Set<(BatchNumber, Clash)>()
  for cell in batch.cells {
    entrants = @entrants.get_or_insert_by(cell, () => entrants_for(state, cell))
    mine = entrants.first_where(it => it.proposal.batch == number)
      else panic("a batch has a proposal for each of its cells")
    if mine.rank == 0 and not mine.is_accepted and assessment.untrusted is none {
      assessment.untrusted = cell
    }

    for other in entrants {
      clash = contests.clash(mine, other) else continue
      if seen.add((other.proposal.batch, clash)) {
        assessment.disputes.push(Dispute { other: other.proposal.batch, clash, cell })
      }
    }
  }

  assessment
}

fn entrants_for(state: State, cell: Cell) -> List<Entrant> {
  family = state.family_of(cell)
  state.proposals_for(cell).map(proposal => Entrant {
    proposal,
    rank: state.rank_of(proposal.source, family),
    is_accepted: state.decision_on(proposal.batch) == :accepted,
  })
}
