// The terms and lemmas that weighing's proofs use.
part of weighing

// ## Assessments

// It has all that there is to say about the batch, and all of that is true.
pub spec fn Assessment.describes(self, facts: Facts, number: BatchNumber) -> Bool {
  facts.archive.batch(number)?.bases == some(@bases)
    and @is_ruled_out == (facts.decision(number) == some(:rejected))
    and @is_true(facts, number)
    and every cell: Cell { @covers(facts, number, cell) }
}

spec fn Assessment.is_true(self, facts: Facts, number: BatchNumber) -> Bool {
  (if @untrusted is some(cell) { is_untrusted_at(facts, cell, number) })
    and every it in @disputes { clash_at(facts, it.cell, number, it.other) == some(it.clash) }
}

spec fn Assessment.covers(self, facts: Facts, number: BatchNumber, cell: Cell) -> Bool {
  (if is_untrusted_at(facts, cell, number) { @untrusted is not none })
    and every other: BatchNumber {
      if clash_at(facts, cell, number, other) is some(clash) { @has(other, clash) }
    }
}

spec fn Assessment.has(self, other: BatchNumber, clash: Clash) -> Bool {
  any it in @disputes { it.other == other and it.clash == clash }
}

// What it remembers is what it would work out again.
spec fn Assessor.is_fresh(self, facts: Facts) -> Bool {
  every cell, list in @entrants { are_entrants(facts, cell, list) }
}

// These are all of the cell's entrants and no others.
spec fn are_entrants(facts: Facts, cell: Cell, entrants: [Entrant]) -> Bool {
  (every it in entrants { entrant_at(facts, cell, it.proposal.batch) == some(it) })
    and every number: BatchNumber {
      if entrant_at(facts, cell, number) is some(it) {
        it.proposal.batch == number and entrants.has(it)
      }
    }
}
