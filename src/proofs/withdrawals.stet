// The terms and lemmas that withdrawals' proofs use.
part of withdrawals

// ## What's left at a field

// Each batch's bases are under its number.
spec fn are_bases(archive: Archive, bases: [List<BatchNumber>]) -> Bool {
  every number: BatchNumber {
    if archive.batch(number) is some(batch) {
      0 <= Int(number) < bases.size and identical(batch.bases, bases[Int(number)])
    }
  }
}

proof fn reaching_is_building(
  archive: Archive,
  bases: [List<BatchNumber>],
  later: BatchNumber,
  earlier: BatchNumber,
) {
  require is_complete(archive), are_bases(archive, bases), archive.batch(later) is not none
  decreases max(Int(later), 0)
  claim after_withdrawal.reaches(bases, later, earlier) == builds_on(archive, later, earlier)

  if archive.batch(later) is some(batch) {
    prove every base in batch.bases {
      after_withdrawal.reaches(bases, base, earlier) == builds_on(archive, base, earlier)
    } by {
      reaching_is_building(archive, bases, base, earlier)
    }
  }
}

// This is one of the cell's proposals, as it would be if `gone` had never corrected that.
spec fn is_left(archive: Archive, cell: Cell, gone: BatchNumber, it: Proposal) -> Bool {
  opaque
  it.batch != gone
    and archive.proposal(cell, it.batch) is some(was)
    and it.source == was.source
    and it.value == was.value
    and every earlier: BatchNumber {
      it.follows.has(earlier) == (earlier != gone and follows(archive, cell, it.batch, earlier))
        and it.revises.has(earlier)
          == (it.follows.has(earlier) and every between: BatchNumber {
            between == gone
              or not (builds_on(archive, it.batch, between)
                and follows(archive, cell, between, earlier))
          })
    }
}

// These are all of the cell's other proposals and no more.
spec fn are_left(archive: Archive, cell: Cell, gone: BatchNumber, left: [Proposal]) -> Bool {
  (every it in left { is_left(archive, cell, gone, it) }) and every other: BatchNumber {
    other == gone or archive.proposal(cell, other) is none or any it in left { it.batch == other }
  }
}

// Only what `gone` revised can fall to another. Whatever else it follows was replaced earlier in
// its chain, and so in the chain of all that builds on it.
proof fn mended_is_left(
  archive: Archive,
  cell: Cell,
  gone: Proposal,
  proposals: [Proposal],
  bases: [List<BatchNumber>],
  was: Proposal,
  now: Proposal,
) {
  require is_in_order(archive), archive.lists(cell, proposals), proposals.has(was)
  require archive.proposal(cell, gone.batch) == some(gone)
  require gone.revises.size == 0 or are_bases(archive, bases)
  require after_withdrawal.is_mended(gone, proposals, bases, was, now)
  claim is_left(archive, cell, gone.batch, now)

  prove archive.proposal(cell, was.batch) == some(was)
  prove every between: BatchNumber {
    if gone.revises.size > 0 {
      after_withdrawal.reaches(bases, was.batch, between) == builds_on(archive, was.batch, between)
    }
  } by {
    reaching_is_building(archive, bases, was.batch, between)
  }

  prove every between: BatchNumber {
    if builds_on(archive, was.batch, gone.batch) and builds_on(archive, gone.batch, between) {
      builds_on(archive, was.batch, between)
    }
  } by {
    lineage.building_is_transitive(archive, was.batch, gone.batch, between)
  }

  prove every earlier: BatchNumber {
    now.follows.has(earlier)
      == (earlier != gone.batch and follows(archive, cell, was.batch, earlier))
  }

  prove every earlier: BatchNumber {
    every between: BatchNumber {
      if now.revises.has(earlier)
          and between != gone.batch
          and builds_on(archive, was.batch, between) {
        not follows(archive, cell, between, earlier)
      }
    }
  }

  prove every earlier: BatchNumber {
    if now.follows.has(earlier) and not now.revises.has(earlier) {
      any between: BatchNumber {
        between != gone.batch
          and builds_on(archive, was.batch, between)
          and follows(archive, cell, between, earlier)
      }
    }
  }
}

// ## The archive afterward

// `after` is `before` as if the batch had been sent without these cells.
spec fn is_without(after: Archive, before: Archive, number: BatchNumber, cells: [Cell]) -> Bool {
  after.withdraws(before, number, cells)
    and after.is_filed()
    and every cell in cells { is_without_at(after, before, number, cell) }
}

spec fn is_without_at(after: Archive, before: Archive, number: BatchNumber, cell: Cell) -> Bool {
  before.proposal(cell, number) is not none and every other: BatchNumber {
    if after.proposal(cell, other) is some(it) {
      it.batch == other and is_left(before, cell, number, it)
    } else {
      other == number or before.proposal(cell, other) is none
    }
  }
}

spec fn is_kept(after: Archive, before: Archive, cell: Cell, number: BatchNumber) -> Bool {
  after.proposal(cell, number)?.value == before.proposal(cell, number)?.value
    and after.proposal(cell, number)?.source == before.proposal(cell, number)?.source
}

spec fn loses_only(after: Archive, before: Archive, number: BatchNumber, cells: [Cell]) -> Bool {
  every cell: Cell {
    every other: BatchNumber {
      if other == number and cells.has(cell) {
        after.proposal(cell, other) is none
      } else {
        is_kept(after, before, cell, other)
      }
    }
  }
}

spec fn has_same_chains(after: Archive, before: Archive) -> Bool {
  every later: BatchNumber {
    every earlier: BatchNumber {
      builds_on(after, later, earlier) == builds_on(before, later, earlier)
    }
  }
}

proof fn withdrawing_keeps_order(
  after: Archive,
  before: Archive,
  number: BatchNumber,
  cells: [Cell],
) {
  require is_in_order(before), is_without(after, before, number, cells)
  claim is_in_order(after)
    and has_same_chains(after, before)
    and loses_only(after, before, number, cells)

  prove loses_only(after, before, number, cells)
  prove is_complete(after)
  prove every later: BatchNumber {
    every earlier: BatchNumber {
      builds_on(after, later, earlier) == builds_on(before, later, earlier)
    }
  } by {
    lineage.old_chains_stay(before, after, later, earlier)
  }

  prove every cell: Cell {
    every later: BatchNumber {
      every earlier: BatchNumber {
        follows(after, cell, later, earlier)
          == (follows(before, cell, later, earlier)
            and not (cells.has(cell) and (later == number or earlier == number)))
      }
    }
  }

  prove every cell: Cell {
    every later: BatchNumber {
      every earlier: BatchNumber {
        if after.proposal(cell, later) is some(it) {
          it.follows.has(earlier) == follows(after, cell, later, earlier)
            and it.revises.has(earlier) == lineage.revises(after, cell, later, earlier)
        }
      }
    }
  } by {
    cases cells.has(cell)
  }
}

// ## The verdicts afterward

// What `State.withdraw` and the holds have done between them, before anything is weighed again.
spec fn is_withdrawal(after: State, before: State, number: BatchNumber, cells: [Cell]) -> Bool {
  (was, now) = (before.facts(), after.facts())
  is_valid(before)
    and not is_upheld(was, number)
    and now.is_same_but_for(was, peers_parts)
    and now.archive.withdraws(was.archive, number, cells)
    and is_in_order(now.archive)
    and has_same_chains(now.archive, was.archive)
    and loses_only(now.archive, was.archive, number, cells)
    and every other: BatchNumber {
      after.saved_verdict(other) == before.saved_verdict(other)
        and (builds_on(was.archive, other, number)
          or now.is_unconfirmed(other) == was.is_unconfirmed(other))
    }
}

proof fn withdrawing_keeps_facts(after: State, before: State, number: BatchNumber, cells: [Cell]) {
  spec was = before.facts()
  spec now = after.facts()

  require is_withdrawal(after, before, number, cells)

  claim policy.is_well_formed(now) and backing.is_in_step(now) and repeats.are_all_found(now)

  prove every other: BatchNumber {
    every base: BatchNumber {
      policy.is_base(now, base, other) == policy.is_base(was, base, other)
    }
  }

  prove every other: BatchNumber {
    backing.is_in_step_at(was, other) and backing.is_in_step_at(now, other)
  }

  prove every other: BatchNumber {
    every cell: Cell {
      if was.decision(other) == some(:rejected) {
        repeats.has_true_spares_at(was, cell, other)
          and repeats.has_true_spares_at(now, cell, other)
      }
    }
  }
}

// An accepted or backed batch doesn't build on this one, and can't be threatened by it.
proof fn upheld_stays_weighed(
  after: State,
  before: State,
  number: BatchNumber,
  cells: [Cell],
  upheld: BatchNumber,
) {
  spec was = before.facts()
  spec now = after.facts()

  require is_withdrawal(after, before, number, cells)
  require is_upheld(was, upheld), was.archive.batch(upheld) is not none

  claim policy.is_weighed(after, upheld)

  if builds_on(was.archive, upheld, number) { backing.reaches_the_whole_chain(was, upheld, number) }
  prove every cell: Cell {
    every other: BatchNumber {
      lineage.revises(now.archive, cell, upheld, other)
        == lineage.revises(was.archive, cell, upheld, other)
    }
  }

  prove every cell: Cell {
    every other: BatchNumber {
      other == number or clash_at(now, cell, upheld, other) == clash_at(was, cell, upheld, other)
    }
  }

  prove every cell: Cell {
    clash_at(was, cell, upheld, number) is none | some(:outranks) | some(:holds_off)
      and clash_at(now, cell, upheld, number) is none | some(:outranks) | some(:holds_off)
  }

  prove every cell: Cell {
    every other: BatchNumber {
      other == number
        or (clash_at(now, cell, other, upheld)?.is_threatened else false)
          == (clash_at(was, cell, other, upheld)?.is_threatened else false)
    }
  }

  prove every cell: Cell {
    policy.is_untrusted_at(now, cell, upheld) == policy.is_untrusted_at(was, cell, upheld)
      and policy.is_locked_out_at(now, cell, upheld) == policy.is_locked_out_at(was, cell, upheld)
  }

  prove policy.is_capped(now, upheld, :rejected) == policy.is_capped(was, upheld, :rejected)
  prove policy.is_capped(now, upheld, :held) == policy.is_capped(was, upheld, :held)
  prove not policy.threatens(was, number, upheld)
  policy.stays_weighed(before, after, upheld)
}

// Only these batches may need another verdict, and only if they're neither accepted nor backed.
proof fn withdrawing_is_local(
  after: State,
  before: State,
  number: BatchNumber,
  cells: [Cell],
  touched: [BatchNumber],
) {
  spec was = before.facts()
  spec now = after.facts()

  require is_withdrawal(after, before, number, cells), touched.has(number)
  require every other: BatchNumber {
    touched.has(other)
      or (now.is_unconfirmed(other) == was.is_unconfirmed(other)
        and every cell in cells { was.archive.proposal(cell, other) is none })
  }

  claim policy.is_well_formed(now) and backing.is_in_step(now) and repeats.are_all_found(now)
  claim policy.is_weighed_but_for_peer(after, touched)

  withdrawing_keeps_facts(after, before, number, cells)
  prove every other: BatchNumber {
    if was.archive.batch(other) is not none and is_upheld(was, other) {
      policy.is_weighed(after, other)
    }
  } by {
    upheld_stays_weighed(after, before, number, cells, other)
  }

  prove every other: BatchNumber {
    if was.archive.batch(other) is not none and not touched.has(other) {
      policy.is_weighed(after, other)
    }
  } by {
    policy.untouched_stays_weighed(before, after, other)
  }
}
