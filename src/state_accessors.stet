// How the other modules read and write a State's tables.
part of state

// ## The catalog

pub fn State.specimen(self, id: SpecimenId) -> Specimen {
  @specimens.get(id) else fail Refusal(:unknown_specimen, "{id} isn't in the catalog")
}

pub fn State.family_of(self, cell: Cell) -> Family {
  @specimens.read(cell.specimen, it => it.family) else panic("a specimen is never removed")
}

pub fn State.label_of(self, cell: Cell) -> Value? {
  (@specimens.get(cell.specimen) else panic("a specimen is never removed")).label(cell.field)
}

// ## Locks

pub fn State.is_locked(self, cell: Cell) -> Bool { @locks.has(cell_key(cell)) }

pub fn State.set_locked(edit self, cell: Cell, is_locked: Bool) {
  claim every other: Cell {
    @facts().is_locked(other)
      == if other == cell { is_locked } else { (old self).facts().is_locked(other) }
  }

  key = cell_key(cell)
  if is_locked { @locks.put(key, Lock {}) } else { @locks.remove(key) }
}

// ## Trust

// A source that the curator hasn't ranked isn't trusted.
pub fn State.rank_of(self, source: Source, family: Family) -> Rank {
  (@rankings.get((source, family)) else @rankings.get((source, other_families)))?.rank else 0
}

// With no family, this is the source's rank for all others. With no rank, it removes the ranking.
pub fn State.set_rank(edit self, source: Source, family: Family?, rank: Rank?) {
  spec was = (old self).facts()
  claim every other: Source {
    every named: Family {
      @facts().family_ranking(other, named)
        == if other == source and family == some(named) {
          rank
        } else {
          was.family_ranking(other, named)
        }
    }
  }

  claim every other: Source {
    @facts().general_ranking(other)
      == if other == source and family is none { rank } else { was.general_ranking(other) }
  }

  key: (Source, Text) = (source, if family is some(named) { named } else { other_families })
  if rank is some(given) {
    @rankings.put(key, GivenRank { rank: given })
  } else {
    @rankings.remove(key)
  }
}

// A ranking's family is none if it's for all others.
pub fn State.all_rankings(self) -> List<(Source, Family?, Rank)> {
  @rankings.all()
    .to_list()
    .map((((source, family), ranking)) => (source, Family.of(family), ranking.rank))
}

// ## Batches

pub fn State.find_batch(self, id: BatchId) -> BatchNumber? {
  claim if result is some(number) { @archive().batch(number)?.id == some(id) }

  @batches.all_with_key(it => it.id, id).keys().first()
}

pub fn State.all_batches(self) -> List<BatchNumber> {
  claim every number: BatchNumber { result.has(number) == (@archive().batch(number) is not none) }

  @batches.all().keys()
}

pub fn State.number_of(self, id: BatchId) -> BatchNumber {
  @find_batch(id) else fail Refusal(:unknown_batch, "{id} hasn't arrived here")
}

pub fn State.batch(self, number: BatchNumber) -> Batch {
  @batches.get(number) else panic("a batch is never removed")
}

// This and the next two don't copy the batch's cells, as `batch` does.
pub fn State.id_of(self, number: BatchNumber) -> BatchId {
  @batches.read(number, batch => batch.id) else panic("a batch is never removed")
}

pub fn State.source_of(self, number: BatchNumber) -> Source {
  @batches.read(number, batch => batch.source) else panic("a batch is never removed")
}

pub fn State.bases_of(self, number: BatchNumber) -> List<BatchNumber> {
  @batches.read(number, batch => batch.bases) else panic("a batch is never removed")
}

// The batches that name this one as a base.
pub fn State.dependents_of(self, number: BatchNumber) -> List<BatchNumber> {
  claim every other: BatchNumber {
    result.has(other) == (@archive().batch(other) is some(batch) and batch.bases.has(number))
  }

  @batches.all_with_key(it => it.base, number).keys()
}

pub fn State.cells_corrected_by(self, source: Source) -> List<Cell> {
  claim every number: BatchNumber {
    if @archive().batch(number) is some(batch) and batch.source == source {
      every cell in batch.cells { result.has(cell) }
    }
  }

  @batches.all_with_key(it => it.source, source).values().flat_map(batch => batch.cells)
}

pub fn State.proposal(self, cell: Cell, number: BatchNumber) -> Proposal {
  @proposals.get(correction_key(cell, number))
    else panic("a batch has a proposal for each of its cells")
}

// Oldest first.
pub fn State.proposals_for(self, cell: Cell) -> List<Proposal> {
  claim if @archive().is_filed() { @archive().lists(cell, result) }

  walk = @proposals.all().under(cell_key(cell))
  spec rows = walk.plan.rows
  prove every key: CorrectionKey {
    if rows.get(key) is some(it) {
      key.0 == cell.specimen and key.1 == cell.field.name and @proposals.row(key) == some(it)
    }
  }

  prove if @archive().is_filed() {
    every key: CorrectionKey {
      if rows.get(key) is some(it) { @archive().proposal(cell, it.batch) == some(it) }
    }
  }

  walk.values()
}

// Including any that are withdrawn, in order of specimen and then field.
pub fn State.corrections_as_sent(self, number: BatchNumber) -> List<Correction> {
  @batch(number).cells_as_sent().map(cell => Correction {
    specimen: cell.specimen,
    field: cell.field,
    value: @withdrawn_from(cell, number)?.value else @proposal(cell, number).value,
  })
}

pub fn State.usage_of(self, source: Source) -> Size { @usage.get(source)?.entries else 0 }

pub fn State.next_batch_number(self) -> BatchNumber { BatchNumber(@batches.size() + 1) }

pub fn State.add_batch(edit self, take batch: Batch, proposals: [Proposal]) {
  require proposals.size == batch.cells.size
  claim (old self).archive().batch((old self).next_batch_number()) is none
  claim @archive().adds((old self).archive(), (old self).next_batch_number(), old batch, proposals)
  claim if (old self).archive().is_filed()
      and every it in proposals { it.batch == (old self).next_batch_number() } {
    @archive().is_filed()
  }

  number = @next_batch_number()
  for at, cell in batch.cells {
    invariant every i in 0..at {
      identical(@archive().proposal(batch.cells[i], number), some(proposals[i]))
    }

    invariant every other: Cell {
      every earlier: BatchNumber {
        (earlier == number and batch.cells[..at].has(other))
          or identical(
            @archive().proposal(other, earlier),
            (old self).archive().proposal(other, earlier),
          )
      }
    }

    invariant if (old self).archive().is_filed() and every it in proposals { it.batch == number } {
      @archive().is_filed()
    }

    @proposals.insert(correction_key(cell, number), proposals[at])
  }

  entries = @usage_of(batch.source) + batch.cells.size + batch.bases.size
  @usage.put(batch.source, Usage { entries })
  @batches.insert(number, batch)
}

// ## Withdrawals

pub fn State.has_nothing_left(self, number: BatchNumber) -> Bool {
  @batches.read(number, batch => batch.cells.is_empty()) else panic("a batch is never removed")
}

// How many corrections the batch has lost.
pub fn State.withdrawn_count(self, number: BatchNumber) -> Size {
  @batches.read(number, batch => batch.withdrawn.size) else panic("a batch is never removed")
}

pub fn State.withdrawn_from(self, cell: Cell, number: BatchNumber) -> Withdrawn? {
  @withdrawn.get(correction_key(cell, number))
}

// Oldest batch first.
pub fn State.withdrawn_for(self, cell: Cell) -> List<Withdrawn> {
  @withdrawn.all().under(cell_key(cell)).values()
}

// Moves the batch's corrections to these cells into the record of withdrawals, and puts it in the
// news. `left` has each cell's other proposals, as they are without that one.
pub fn State.withdraw(
  edit self,
  number: BatchNumber,
  cells: [Cell],
  left: [List<Proposal>],
  now: Moment,
) {
  require left.size == cells.size
  spec before = (old self).archive()
  claim @archive().withdraws(before, number, cells)
  claim every at, cell in cells { @archive().leaves(before, cell, number, left[at]) }
  claim if before.is_filed() { @archive().is_filed() }
  claim every other: BatchNumber { @saved_verdict(other) == (old self).saved_verdict(other) }

  for at, cell in cells {
    invariant every i in 0..at { @archive().leaves(before, cells[i], number, left[i]) }
    invariant every any_cell: Cell {
      every other: BatchNumber {
        (cells[..at].has(any_cell)
            or identical(@archive().proposal(any_cell, other), before.proposal(any_cell, other)))
          and @archive().is_withdrawn(any_cell, other)
            == (before.is_withdrawn(any_cell, other)
              or (other == number and cells[..at].has(any_cell)))
      }
    }

    @withdraw_at(cell, number, left[at], now)
  }

  was = @batch(number)
  kept = was.cells.filter(cell => not cells.has(cell))
  @batches.put(number, Batch { ..was, cells: kept, withdrawn: was.withdrawn + cells })
  @announce(number, @verdict_of(number))
}

fn State.withdraw_at(edit self, cell: Cell, number: BatchNumber, left: [Proposal], now: Moment) {
  spec before = (old self).archive()
  claim @archive().leaves(before, cell, number, left)
  claim if before.is_filed() { @archive().is_filed() }
  claim every any_cell: Cell {
    every other: BatchNumber {
      (any_cell == cell
          or identical(@archive().proposal(any_cell, other), before.proposal(any_cell, other)))
        and @archive().is_withdrawn(any_cell, other)
          == (before.is_withdrawn(any_cell, other) or (other == number and any_cell == cell))
    }
  }

  gone = @proposal(cell, number)
  for at, it in left {
    // Each batch that's done has its proposal from `left`.
    invariant every i in 0..at {
      @archive().proposal(cell, left[i].batch) is some(put)
        and put.batch == left[i].batch
        and left.has(put)
    }

    invariant every any_cell: Cell {
      every other: BatchNumber {
        (any_cell == cell and any put in left { put.batch == other })
          or identical(@archive().proposal(any_cell, other), before.proposal(any_cell, other))
      }
    }

    if it != @proposal(cell, it.batch) { @proposals.put(correction_key(cell, it.batch), it) }
  }

  key = correction_key(cell, number)
  @proposals.remove(key)
  @withdrawn.insert(key, Withdrawn {
    batch: number,
    source: gone.source,
    value: gone.value,
    at: now,
  })
}

pub fn State.changed_bases_of(self, number: BatchNumber) -> List<BatchNumber> {
  claim result.is_empty() != @facts().is_unconfirmed(number)

  @changed_bases.read(number, it => it.batches) else []
}

pub fn State.set_changed_bases(edit self, number: BatchNumber, take batches: List<BatchNumber>) {
  claim every other: BatchNumber {
    @facts().is_unconfirmed(other)
      == if other == number {
        (old batches).size > 0
      } else {
        (old self).facts().is_unconfirmed(other)
      }
  }

  if batches.is_empty() {
    @changed_bases.remove(number)
  } else {
    @changed_bases.put(number, ChangedBases { batches })
  }
}

// ## Rulings

pub fn State.ruling_on(self, number: BatchNumber) -> Ruling? { @rulings.get(number) }

pub fn State.decision_on(self, number: BatchNumber) -> Decision? {
  @rulings.read(number, it => it.decision)
}

pub fn State.set_ruling(edit self, number: BatchNumber, ruling: Ruling?) {
  if ruling is some(made) { @rulings.put(number, made) } else { @rulings.remove(number) }
}

pub fn State.is_backed(self, number: BatchNumber) -> Bool { @backings.has(number) }

pub fn State.set_backed(edit self, number: BatchNumber, is_backed: Bool) {
  if is_backed { @backings.put(number, Backing {}) } else { @backings.remove(number) }
}

pub fn State.spared_by(self, cell: Cell, number: BatchNumber) -> List<BatchNumber> {
  @spared.read(correction_key(cell, number), it => it.batches) else []
}

pub fn State.set_spared(
  edit self,
  cell: Cell,
  number: BatchNumber,
  take batches: List<BatchNumber>,
) {
  claim every at: Cell {
    every other: BatchNumber {
      @facts().spared_by(at, other)
        == if at == cell and other == number {
          old batches
        } else {
          (old self).facts().spared_by(at, other)
        }
    }
  }

  key = correction_key(cell, number)
  if batches.is_empty() { @spared.remove(key) } else { @spared.put(key, Spared { batches }) }
}

// ## Verdicts

pub fn State.verdict_of(self, number: BatchNumber) -> Verdict {
  @standings.get(number)?.verdict else panic("a batch is weighed as it arrives")
}

pub fn State.is_adopted(self, number: BatchNumber) -> Bool { @verdict_of(number) is :adopted }

// Oldest first.
pub fn State.held_after(self, after: BatchNumber?, limit: Int) -> List<BatchNumber> {
  @standings.all_with_key(it => it.verdict, Verdict.held.name).after(after).limit(limit).keys()
}

pub fn State.news_after(self, position: Size, limit: Int) -> List<(BatchNumber, Standing)> {
  @standings.all_by(it => it.position).after(position).limit(limit).to_list()
}

pub fn State.set_verdict(edit self, number: BatchNumber, verdict: Verdict) {
  claim @saved_verdict(number) == some(verdict) and identical(@facts(), (old self).facts())
  claim every other: BatchNumber {
    other == number or @saved_verdict(other) == (old self).saved_verdict(other)
  }

  if @standings.get(number)?.verdict != verdict { @announce(number, verdict) }
}

fn State.announce(edit self, number: BatchNumber, verdict: Verdict) {
  @latest_news += 1
  @standings.put(number, Standing { verdict, position: @latest_news })
}
