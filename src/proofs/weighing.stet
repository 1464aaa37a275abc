// The terms and lemmas that weighing's proofs use.
part of weighing

// ## Assessments

// It has all that there is to say about the batch, and all of that is true.
pub spec fn Assessment.describes(self, facts: Facts, number: BatchNumber) -> Bool {
  facts.archive.batch(number)?.bases == some(@bases)
    and @is_ruled_out == (facts.decision(number) == some(:rejected))
    and @has_nothing_left == policy.has_nothing_left(facts, number)
    and (@changed_bases.size > 0) == policy.is_held_for_base(facts, number)
    and @is_true(facts, number)
    and every cell: Cell { @covers(facts, number, cell) }
}

spec fn Assessment.is_true(self, facts: Facts, number: BatchNumber) -> Bool {
  (if @untrusted is some(cell) { is_untrusted_at(facts, cell, number) })
    and (if @locked is some(cell) { is_locked_out_at(facts, cell, number) })
    and every it in @disputes { clash_at(facts, it.cell, number, it.other) == some(it.clash) }
}

spec fn Assessment.covers(self, facts: Facts, number: BatchNumber, cell: Cell) -> Bool {
  (if is_untrusted_at(facts, cell, number) { @untrusted is not none })
    and (if is_locked_out_at(facts, cell, number) { @locked is not none })
    and every other: BatchNumber {
      if clash_at(facts, cell, number, other) is some(clash) { @has(other, clash) }
    }
}

spec fn Assessment.has(self, other: BatchNumber, clash: Clash) -> Bool {
  any it in @disputes { it.other == other and it.clash == clash }
}

// They're all that the batch's verdict rests on, and nothing else.
spec fn Grounds.are_true(self, facts: Facts, number: BatchNumber) -> Bool {
  @at_best == policy.at_best(facts, number) and every other: BatchNumber {
    @bases.has(other) == is_base(facts, other, number)
      and @threats.has(other) == threatens(facts, other, number)
      and @awaits.has(other) == awaits(facts, number, other)
  }
}

// What it remembers is what it would work out again.
spec fn Assessor.is_fresh(self, facts: Facts) -> Bool {
  every cell, contest in @by_cell { are_entrants(facts, cell, contest.entrants) }
}

// These are all of the cell's entrants and no others.
spec fn are_entrants(facts: Facts, cell: Cell, entrants: [Entrant]) -> Bool {
  (every it in entrants { entrant_at(facts, cell, it.proposal.batch) == some(it) })
    and every number: BatchNumber {
      if entrant_at(facts, cell, number) is some(it) {
        it.proposal.batch == number and entrants.has(it)
      }
    }
}

// ## Which batches are affected

// Its verdict rests directly on the other's.
spec fn depends_on(facts: Facts, number: BatchNumber, other: BatchNumber) -> Bool {
  is_base(facts, other, number) or threatens(facts, other, number) or awaits(facts, number, other)
}

// The verdict on an accepted or backed batch rests only on others like it.
proof fn upheld_rests_on_upheld(facts: Facts, number: BatchNumber, other: BatchNumber) {
  require backing.is_in_step(facts), is_upheld(facts, number), depends_on(facts, number, other)
  claim is_upheld(facts, other)
}

// Each is described truly, and whatever depends on one is affected too.
spec fn is_whole(facts: Facts, affected: Map<BatchNumber, Grounds>) -> Bool {
  (every number, grounds in affected { grounds.are_true(facts, number) })
    and every number, _ in affected {
      every other: BatchNumber {
        if depends_on(facts, other, number) { affected.has(other) }
      }
    }
}

// Every batch is rightly weighed, apart from these and the ones that they threaten.
spec fn is_weighed_but_for(state: State, changed: Set<BatchNumber>) -> Bool {
  every number: BatchNumber {
    state.archive().batch(number) is none
      or is_weighed(state, number)
      or changed.has(number)
      or any rival in changed { threatens(state.facts(), rival, number) }
  }
}

// None of these batches is accepted or backed.
spec fn has_none_upheld(facts: Facts, numbers: Set<BatchNumber>) -> Bool {
  backing.is_in_step(facts) and every number in numbers { not is_upheld(facts, number) }
}

pub spec fn keeps_upheld_verdicts(before: State, after: State) -> Bool {
  every number: BatchNumber {
    if is_upheld(before.facts(), number) {
      after.saved_verdict(number) == before.saved_verdict(number)
    }
  }
}

proof fn assessment_has_targets(facts: Facts, number: BatchNumber, assessment: Assessment) {
  require assessment.describes(facts, number)
  claim every other: BatchNumber {
    if threatens(facts, number, other) or awaits(facts, other, number) {
      any it in assessment.disputes { it.other == other and it.clash.bears_on_other() }
    }
  }

  claim every it in assessment.disputes {
    if it.clash.bears_on_other() { depends_on(facts, it.other, number) }
  }
}

spec fn Assessment.at_best(self) -> Verdict {
  if @is_ruled_out
      or @has_nothing_left
      or @untrusted is not none
      or @locked is not none
      or any it in @disputes { it.clash.at_best is :rejected } {
    :rejected
  } else if @changed_bases.size > 0 or any it in @disputes { it.clash.at_best is :held } {
    :held
  } else {
    :adopted
  }
}

spec fn Assessment.is_boiled_down_to(self, grounds: Grounds) -> Bool {
  grounds.at_best == @at_best()
    and grounds.bases == @bases
    and (every it in @disputes {
      (if it.clash.is_threatened { grounds.threats.has(it.other) })
        and if it.clash is :upsets_accepted { grounds.awaits.has(it.other) }
    })
    and (every rival in grounds.threats {
      any it in @disputes { it.clash.is_threatened and it.other == rival }
    })
    and every rival in grounds.awaits {
      any it in @disputes { it.clash is :upsets_accepted and it.other == rival }
    }
}

proof fn assessment_has_grounds(
  facts: Facts,
  number: BatchNumber,
  assessment: Assessment,
  grounds: Grounds,
) {
  require assessment.describes(facts, number), assessment.is_boiled_down_to(grounds)
  claim grounds.are_true(facts, number)
}

// ## From batches to cases, and back

spec fn are_positions(positions: Map<BatchNumber, Size>, numbers: [BatchNumber]) -> Bool {
  (every at, number in numbers {
    positions.get(number) is some(position) and position == stand_ins + at
  }) and every number, position in positions { numbers.get(position - stand_ins) == some(number) }
}

spec fn has_stand_ins(cases: [Case]) -> Bool {
  cases.size >= stand_ins and every at in 0..stand_ins {
    Int(cases[at].at_best) == at
      and cases[at].bases.size == 0
      and cases[at].threats.size == 0
      and cases[at].awaits.size == 0
  }
}

// Where a batch's verdict is among the cases: in its own, or else in a stand-in.
spec fn position_in(state: State, positions: Map<BatchNumber, Size>, number: BatchNumber) -> Int {
  opaque
  if positions.get(number) is some(at) { return at }
  if state.saved_verdict(number) is some(verdict) { Int(verdict) } else { -1 }
}

// The case says what the facts do about this batch.
spec fn is_case_of(
  state: State,
  positions: Map<BatchNumber, Size>,
  number: BatchNumber,
  case: Case,
) -> Bool {
  opaque
  facts = state.facts()
  case.at_best == policy.at_best(facts, number)
    and (every base: BatchNumber {
      if is_base(facts, base, number) {
        any at in case.bases { at == position_in(state, positions, base) }
      }
    })
    and (every at in case.bases {
      any base: BatchNumber {
        is_base(facts, base, number) and at == position_in(state, positions, base)
      }
    })
    and (every rival: BatchNumber {
      if threatens(facts, rival, number) {
        any at in case.threats { at == position_in(state, positions, rival) }
      }
    })
    and (every at in case.threats {
      any rival: BatchNumber {
        threatens(facts, rival, number) and at == position_in(state, positions, rival)
      }
    })
    and (every rival: BatchNumber {
      if awaits(facts, number, rival) {
        any at in case.awaits { at == position_in(state, positions, rival) }
      }
    })
    and (every at in case.awaits {
      any rival: BatchNumber {
        awaits(facts, number, rival) and at == position_in(state, positions, rival)
      }
    })
}

spec fn Grounds.are_placed_in(
  self,
  state: State,
  positions: Map<BatchNumber, Size>,
  case: Case,
) -> Bool {
  case.at_best == @at_best
    and are_placed(state, positions, @bases, case.bases)
    and are_placed(state, positions, @threats, case.threats)
    and are_placed(state, positions, @awaits, case.awaits)
}

spec fn are_placed(
  state: State,
  positions: Map<BatchNumber, Size>,
  numbers: [BatchNumber],
  places: [Size],
) -> Bool {
  places.size == numbers.size
    and every at, number in numbers { places[at] == position_in(state, positions, number) }
}

proof fn grounds_make_case(
  state: State,
  positions: Map<BatchNumber, Size>,
  number: BatchNumber,
  grounds: Grounds,
  case: Case,
) {
  require grounds.are_true(state.facts(), number), grounds.are_placed_in(state, positions, case)
  claim is_case_of(state, positions, number, case)
}

// An affected batch is rightly weighed, once the verdicts on the cases are stored.
proof fn decided_is_weighed(
  before: State,
  after: State,
  positions: Map<BatchNumber, Size>,
  cases: [Case],
  decided: [Verdict],
  number: BatchNumber,
  at: Size,
) {
  spec facts = before.facts()

  require identical(after.facts(), facts), positions.get(number) == some(at)
  require decided.size == cases.size, at < cases.size
  require (decided[at] is :adopted) == verdicts.is_clear(cases[at], decided)
  require (decided[at] is :rejected)
    == (verdicts.is_unsound(cases[at], decided) or verdicts.is_beaten(cases[at], decided))
  require if decided[at] is :rejected {
    verdicts.is_unsound(cases[at], decided) or verdicts.is_clearly_beaten(cases, decided, at)
  }

  require every other, position in positions {
    position < cases.size and is_case_of(before, positions, other, cases[position])
  }

  require every other: BatchNumber {
    decided.get(position_in(before, positions, other)) == after.saved_verdict(other)
  }

  require every other: BatchNumber {
    if threatens(facts, number, other) { positions.has(other) }
  }

  claim is_weighed(after, number)

  spec case = cases[at]
  prove is_case_of(before, positions, number, case)
  prove every rival: BatchNumber {
    if threatens(facts, number, rival) {
      0 <= position_in(before, positions, rival) < cases.size
        and cases[position_in(before, positions, rival)].threats.has(at)
    }
  }

  prove if verdicts.is_clearly_beaten(cases, decided, at) {
    policy.is_clearly_beaten(after, number)
  }
}
