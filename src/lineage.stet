// What it means for the stored batches to be in order, which is proved of every change. None of
// this runs. A proposal's `follows` and `revises` are worked out as it arrives, and after a
// withdrawal at its field, and all of the weighing believes them. So here they're defined afresh,
// from the bases that the peers named.
import ./contests { Proposal }
import ./state { Archive, Batch }
import ./vocabulary { BatchNumber, Cell, Value }

// However far back.
pub spec fn builds_on(archive: Archive, later: BatchNumber, earlier: BatchNumber) -> Bool {
  decreases max(Int(later), 0)
  claim if result { earlier < later }

  archive.batch(later) is some(batch) and any base in batch.bases {
    0 < Int(base) < Int(later) and (base == earlier or builds_on(archive, base, earlier))
  }
}

// Both batches correct the cell, and to different values.
pub spec fn differ(archive: Archive, cell: Cell, one: BatchNumber, other: BatchNumber) -> Bool {
  archive.proposal(cell, one) is some(mine)
    and archive.proposal(cell, other) is some(theirs)
    and mine.value != theirs.value
}

pub spec fn follows(
  archive: Archive,
  cell: Cell,
  later: BatchNumber,
  earlier: BatchNumber,
) -> Bool {
  builds_on(archive, later, earlier) and differ(archive, cell, later, earlier)
}

// It changes a value that its chain hadn't changed already.
pub spec fn revises(
  archive: Archive,
  cell: Cell,
  later: BatchNumber,
  earlier: BatchNumber,
) -> Bool {
  follows(archive, cell, later, earlier) and every between: BatchNumber {
    not (builds_on(archive, later, between) and follows(archive, cell, between, earlier))
  }
}

pub spec fn is_in_order(archive: Archive) -> Bool {
  is_complete(archive) and has_true_lineage(archive)
}

// Each batch builds on older ones, and has a proposal from its own source for each of its cells.
// There are no other proposals.
pub spec fn is_complete(archive: Archive) -> Bool {
  archive.is_filed()
    and (every number: BatchNumber {
      if archive.batch(number) is some(batch) {
        0 < Int(number) <= archive.size()
          and (every base in batch.bases { base < number and archive.batch(base) is not none })
          and every cell in batch.cells { archive.proposal(cell, number) is not none }
      }
    })
    and every cell: Cell {
      every number: BatchNumber {
        if archive.proposal(cell, number) is some(it) {
          it.batch == number
            and archive.batch(number) is some(batch)
            and batch.cells.has(cell)
            and batch.source == it.source
        }
      }
    }
}

pub spec fn has_true_lineage(archive: Archive) -> Bool {
  every cell: Cell {
    every number: BatchNumber {
      if archive.proposal(cell, number) is some(it) {
        every other: BatchNumber {
          it.follows.has(other) == follows(archive, cell, number, other)
            and it.revises.has(other) == revises(archive, cell, number, other)
        }
      }
    }
  }
}

// A withdrawn correction is from a batch that has arrived, and is no longer among the proposals.
pub spec fn has_none_withdrawn(archive: Archive) -> Bool {
  every cell: Cell {
    every number: BatchNumber {
      if archive.is_withdrawn(cell, number) {
        archive.batch(number) is not none and archive.proposal(cell, number) is none
      }
    }
  }
}

// ## A batch that hasn't been stored yet

// It's one of these bases, or they build on it.
pub spec fn is_in_chain(archive: Archive, bases: [BatchNumber], number: BatchNumber) -> Bool {
  any base in bases { base == number or builds_on(archive, base, number) }
}

// These are the cell's proposals from that chain, and no others. They may leave out any that's
// older than all that differ from `value`.
pub spec fn are_in_chain(
  archive: Archive,
  bases: [BatchNumber],
  cell: Cell,
  value: Value,
  proposals: [Proposal],
) -> Bool {
  (every it in proposals {
    archive.proposal(cell, it.batch) == some(it) and is_in_chain(archive, bases, it.batch)
  })
    and every number: BatchNumber {
      if archive.proposal(cell, number) is some(it) and is_in_chain(archive, bases, number) {
        proposals.has(it) or every other: BatchNumber {
          if other <= number and archive.proposal(cell, other) is some(older) {
            older.value == value
          }
        }
      }
    }
}

// What `follows` and `revises` have to be, for a new proposal whose batch has these bases.
pub spec fn is_placed(
  archive: Archive,
  bases: [BatchNumber],
  cell: Cell,
  proposal: Proposal,
) -> Bool {
  (every other: BatchNumber {
    proposal.follows.has(other)
      == (is_in_chain(archive, bases, other)
        and archive.proposal(cell, other) is some(it)
        and it.value != proposal.value)
  })
    and every other: BatchNumber {
      proposal.revises.has(other)
        == (proposal.follows.has(other) and every between: BatchNumber {
          not (is_in_chain(archive, bases, between) and follows(archive, cell, between, other))
        })
    }
}

// The batch can be stored under this number.
pub spec fn fits(
  archive: Archive,
  number: BatchNumber,
  batch: Batch,
  proposals: [Proposal],
) -> Bool {
  proposals.size == batch.cells.size
    and (every base in batch.bases { archive.batch(base) is not none })
    and every at, it in proposals {
      it.batch == number
        and it.source == batch.source
        and is_placed(archive, batch.bases, batch.cells[at], it)
    }
}

pub proof fn building_is_transitive(
  archive: Archive,
  last: BatchNumber,
  middle: BatchNumber,
  first: BatchNumber,
) {
  require builds_on(archive, last, middle), builds_on(archive, middle, first)
  decreases max(Int(last), 0)
  claim builds_on(archive, last, first)

  if archive.batch(last) is some(batch) {
    prove every base in batch.bases {
      if 0 < Int(base) < Int(last) and builds_on(archive, base, middle) {
        builds_on(archive, base, first)
      }
    } by {
      building_is_transitive(archive, base, middle, first)
    }
  }
}

// A set that has the bases of each of its batches has their whole chains, as far back as `limit`.
pub proof fn closed_set_has_chain(
  archive: Archive,
  chain: Set<BatchNumber>,
  limit: BatchNumber,
  later: BatchNumber,
  earlier: BatchNumber,
) {
  require every number in chain {
    if archive.batch(number) is some(batch) {
      every base in batch.bases { base < limit or chain.has(base) }
    }
  }

  require chain.has(later), builds_on(archive, later, earlier), earlier >= limit
  decreases max(Int(later), 0)
  claim chain.has(earlier)

  if archive.batch(later) is some(batch) {
    prove every base in batch.bases {
      if 0 < Int(base) < Int(later) and builds_on(archive, base, earlier) { chain.has(earlier) }
    } by {
      closed_set_has_chain(archive, chain, limit, base, earlier)
    }
  }
}

// A set that has whatever names `earlier` or one of its own as a base has all that builds on that.
pub proof fn closed_set_has_dependents(
  archive: Archive,
  found: Set<BatchNumber>,
  later: BatchNumber,
  earlier: BatchNumber,
) {
  require every number: BatchNumber {
    if archive.batch(number) is some(batch) {
      every base in batch.bases {
        if base == earlier or found.has(base) { found.has(number) }
      }
    }
  }

  require builds_on(archive, later, earlier)
  decreases max(Int(later), 0)
  claim found.has(later)

  if archive.batch(later) is some(batch) {
    prove every base in batch.bases {
      if 0 < Int(base) < Int(later) and builds_on(archive, base, earlier) { found.has(base) }
    } by {
      closed_set_has_dependents(archive, found, base, earlier)
    }
  }
}

// Neither a new batch nor a withdrawal changes what the older ones build on.
pub proof fn old_chains_stay(
  before: Archive,
  after: Archive,
  later: BatchNumber,
  earlier: BatchNumber,
) {
  require every number: BatchNumber {
    number > later or identical(after.batch(number)?.bases, before.batch(number)?.bases)
  }

  decreases max(Int(later), 0)
  claim builds_on(after, later, earlier) == builds_on(before, later, earlier)

  if before.batch(later) is some(batch) {
    prove every base in batch.bases {
      if 0 < Int(base) < Int(later) {
        builds_on(after, base, earlier) == builds_on(before, base, earlier)
      }
    } by {
      old_chains_stay(before, after, base, earlier)
    }
  }
}

pub proof fn adding_keeps_order(
  before: Archive,
  after: Archive,
  number: BatchNumber,
  batch: Batch,
  proposals: [Proposal],
) {
  require is_in_order(before), fits(before, number, batch, proposals)
  require after.adds(before, number, batch, proposals), after.is_filed()
  claim is_in_order(after)

  prove is_complete(after)
  prove every later: BatchNumber {
    every earlier: BatchNumber {
      if later < number {
        builds_on(after, later, earlier) == builds_on(before, later, earlier)
      }
    }
  } by {
    old_chains_stay(before, after, later, earlier)
  }

  prove every earlier: BatchNumber {
    builds_on(after, number, earlier) == is_in_chain(before, batch.bases, earlier)
  }

  prove every cell: Cell {
    every later: BatchNumber {
      every earlier: BatchNumber {
        if later < number {
          follows(after, cell, later, earlier) == follows(before, cell, later, earlier)
        }
      }
    }
  }

  prove every cell: Cell {
    every later: BatchNumber {
      every earlier: BatchNumber {
        if later < number {
          revises(after, cell, later, earlier) == revises(before, cell, later, earlier)
        }
      }
    }
  }

  prove every at, it in proposals {
    every earlier: BatchNumber {
      it.follows.has(earlier) == follows(after, batch.cells[at], number, earlier)
    }
  }

  prove every at, it in proposals {
    every earlier: BatchNumber {
      it.revises.has(earlier) == revises(after, batch.cells[at], number, earlier)
    }
  }
}
