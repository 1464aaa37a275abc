// What the verdicts have to be, given today's ranks and rulings. None of this runs. It's
// README.md's "How batches are weighed", with no caches and no choice of which batches to look at.
import ./contests { Clash, Entrant }
import ./lineage
import ./state { Facts }
import ./verdicts { Verdict }
import ./vocabulary { BatchNumber, Cell, Rank, Source }

// The source's rank for the specimen's family, or else its general one, or else 0.
pub spec fn rank_at(facts: Facts, source: Source, cell: Cell) -> Rank {
  family = facts.family(cell.specimen) else return 0
  (facts.family_ranking(source, family) else facts.general_ranking(source)) else 0
}

pub spec fn entrant_at(facts: Facts, cell: Cell, number: BatchNumber) -> Entrant? {
  proposal = facts.archive.proposal(cell, number) else return none
  Entrant {
    proposal,
    rank: rank_at(facts, proposal.source, cell),
    is_accepted: facts.decision(number) == some(:accepted),
  }
}

pub spec fn clash_at(facts: Facts, cell: Cell, number: BatchNumber, other: BatchNumber) -> Clash? {
  opaque
  mine = entrant_at(facts, cell, number) else return none
  theirs = entrant_at(facts, cell, other) else return none
  contests.clash(mine, theirs)
}

pub spec fn is_untrusted_at(facts: Facts, cell: Cell, number: BatchNumber) -> Bool {
  entrant_at(facts, cell, number) is some(mine) and mine.rank == 0 and not mine.is_accepted
}
