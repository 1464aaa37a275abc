// What claims can know of a State. None of this runs.
part of state

// This doesn't call `correction_key`, so that a slip there would fail the proofs.
spec fn key_at(cell: Cell, number: BatchNumber) -> CorrectionKey {
  (cell.specimen, cell.field.name, number)
}

// All that the peers have sent.
pub spec type Archive {
  batches: store.Table<BatchNumber, Batch, store.InMemory, BatchIndexes>,
  proposals: store.Table<CorrectionKey, Proposal>,
  withdrawn: store.Table<CorrectionKey, Withdrawn>,
}

pub spec fn State.archive(self) -> Archive {
  Archive { batches: @batches, proposals: @proposals, withdrawn: @withdrawn }
}

pub spec fn Archive.size(self) -> Int { @batches.count_in(:all) }

pub spec fn Archive.batch(self, number: BatchNumber) -> Batch? { @batches.row(number) }

pub spec fn Archive.proposal(self, cell: Cell, number: BatchNumber) -> Proposal? {
  @proposals.row(key_at(cell, number))
}

pub spec fn Archive.is_withdrawn(self, cell: Cell, number: BatchNumber) -> Bool {
  @withdrawn.row(key_at(cell, number)) is not none
}

// Each proposal is kept under its own batch's number.
pub spec fn Archive.is_filed(self) -> Bool {
  every key: CorrectionKey {
    if @proposals.row(key) is some(it) { it.batch == key.2 }
  }
}

// These are all of the cell's proposals and no others.
pub spec fn Archive.lists(self, cell: Cell, proposals: [Proposal]) -> Bool {
  (every number: BatchNumber {
    if @proposal(cell, number) is some(it) { proposals.has(it) }
  }) and (every it in proposals { @proposal(cell, it.batch) == some(it) })
}

// This is `before` with one more batch, under the next number, and nothing else is different.
pub spec fn Archive.adds(
  self,
  before: Archive,
  number: BatchNumber,
  batch: Batch,
  proposals: [Proposal],
) -> Bool {
  Int(number) == @size()
    and @size() == before.size() + 1
    and before.size() >= 0
    and identical(@withdrawn, before.withdrawn)
    and identical(@batch(number), some(batch))
    and proposals.size == batch.cells.size
    and (every at, cell in batch.cells { identical(@proposal(cell, number), some(proposals[at])) })
    and (every other: BatchNumber {
      other == number or identical(@batch(other), before.batch(other))
    })
    and every cell: Cell {
      every other: BatchNumber {
        (other == number and batch.cells.has(cell))
          or identical(@proposal(cell, other), before.proposal(cell, other))
      }
    }
}

// This cell's proposals are those of `before`, but for the batch's, and as `left` has them.
pub spec fn Archive.leaves(
  self,
  before: Archive,
  cell: Cell,
  number: BatchNumber,
  left: [Proposal],
) -> Bool {
  before.proposal(cell, number) is not none
    and @proposal(cell, number) is none
    and every other: BatchNumber {
      if other != number {
        if any it in left { it.batch == other } {
          @proposal(cell, other) is some(it) and it.batch == other and left.has(it)
        } else {
          identical(@proposal(cell, other), before.proposal(cell, other))
        }
      }
    }
}

// This is `before` once the batch has lost these cells. It doesn't say what's left at those.
pub spec fn Archive.withdraws(self, before: Archive, number: BatchNumber, cells: [Cell]) -> Bool {
  @size() == before.size()
    and before.batch(number) is some(was)
    and @batch(number) is some(now)
    and now.id == was.id
    and now.source == was.source
    and identical(now.bases, was.bases)
    and (every cell: Cell {
      now.cells.has(cell) == (was.cells.has(cell) and not cells.has(cell))
    })
    and (every other: BatchNumber {
      other == number or identical(@batch(other), before.batch(other))
    })
    and every cell: Cell {
      every other: BatchNumber {
        (cells.has(cell) or identical(@proposal(cell, other), before.proposal(cell, other)))
          and @is_withdrawn(cell, other)
            == (before.is_withdrawn(cell, other) or (other == number and cells.has(cell)))
      }
    }
}

// All that the verdicts may depend on: the batches, which of them await confirmation, and what the
// curator says today.
pub spec type Facts {
  pub archive: Archive,
  specimens: store.Table<SpecimenId, Specimen>,
  rankings: store.Table<(Source, Text), GivenRank>,
  rulings: store.Table<BatchNumber, Ruling>,
  backings: store.Table<BatchNumber, Backing>,
  spared: store.Table<CorrectionKey, Spared>,
  changed_bases: store.Table<BatchNumber, ChangedBases>,
  locks: store.Table<CellKey, Lock>,
}

pub spec fn State.facts(self) -> Facts {
  Facts {
    archive: @archive(),
    specimens: @specimens,
    rankings: @rankings,
    rulings: @rulings,
    backings: @backings,
    spared: @spared,
    changed_bases: @changed_bases,
    locks: @locks,
  }
}

// The parts of the Facts that a request may change. Each table is in exactly one.
pub type Part =
  | batches        // The batches and their proposals.
  | withdrawals    // The record of what's withdrawn.
  | changed_bases  // Which batches await confirmation.
  | catalog
  | rankings
  | rulings  // With what's stored because of them: which batches are backed or spared.
  | locks

pub const peers_parts: List<Part> = [:batches, :withdrawals, :changed_bases]
pub const curators_parts: List<Part> = [:catalog, :rankings, :rulings, :locks]

// Everything outside of these parts is as it was.
pub spec fn Facts.is_same_but_for(self, before: Facts, parts: [Part]) -> Bool {
  (parts.has(:batches)
      or (identical(@archive.batches, before.archive.batches)
        and identical(@archive.proposals, before.archive.proposals)))
    and (parts.has(:withdrawals) or identical(@archive.withdrawn, before.archive.withdrawn))
    and (parts.has(:changed_bases) or identical(@changed_bases, before.changed_bases))
    and (parts.has(:catalog) or identical(@specimens, before.specimens))
    and (parts.has(:rankings) or identical(@rankings, before.rankings))
    and (parts.has(:rulings)
      or (identical(@rulings, before.rulings)
        and identical(@backings, before.backings)
        and identical(@spared, before.spared)))
    and (parts.has(:locks) or identical(@locks, before.locks))
}

pub spec fn Facts.family(self, id: SpecimenId) -> Family? { @specimens.row(id)?.family }

pub spec fn Facts.label(self, cell: Cell) -> Value? {
  catalogued = @specimens.row(cell.specimen) else return none
  match cell.field {
    :name => catalogued.name
    :place => catalogued.place
    :date => catalogued.date
  }
}

pub spec fn Facts.is_locked(self, cell: Cell) -> Bool {
  @locks.row((cell.specimen, cell.field.name)) is not none
}

pub spec fn Facts.family_ranking(self, source: Source, family: Family) -> Rank? {
  @rankings.row((source, family))?.rank
}

pub spec fn Facts.general_ranking(self, source: Source) -> Rank? {
  @rankings.row((source, other_families))?.rank
}

pub spec fn Facts.decision(self, number: BatchNumber) -> Decision? {
  @rulings.row(number)?.decision
}

pub spec fn Facts.is_backed(self, number: BatchNumber) -> Bool { @backings.row(number) is not none }

pub spec fn Facts.spared_by(self, cell: Cell, number: BatchNumber) -> List<BatchNumber> {
  @spared.row(key_at(cell, number))?.batches else []
}

pub spec fn Facts.is_unconfirmed(self, number: BatchNumber) -> Bool {
  @changed_bases.row(number) is some(it) and it.batches.size > 0
}

// **A locked field never loses its value,** which is its label's.
pub spec fn Facts.keeps_locked_values(self, before: Facts) -> Bool {
  every cell: Cell {
    if before.is_locked(cell) and before.label(cell) is not none { @label(cell) is not none }
  }
}

pub spec fn State.saved_verdict(self, number: BatchNumber) -> Verdict? {
  @standings.row(number)?.verdict
}
