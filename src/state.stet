// What's stored. The parts have the ways to read and write it, the checks on each save, and what
// claims can know of it.
part state_accessors, state_checks, state_facts

import json { Json }
import server/saved_state
import server/store
import ./contests { Proposal }
import ./policy
import ./refusal { Refusal }
import ./verdicts { Verdict }
import ./vocabulary {
  BatchId, BatchNumber, Cell, Correction, Family, Field, Rank, Source, SpecimenId, Value,
}

// A specimen as the curator catalogued it, with what its own label says.
pub data Specimen { family: Family, name: Value?, place: Value?, date: Value? }

pub fn Specimen.label(self, field: Field) -> Value? {
  match field {
    :name => @name
    :place => @place
    :date => @date
  }
}

// A batch as it arrived, less what its source has withdrawn. Its values are in `State.proposals`,
// one for each of its cells.
pub data Batch {
  id: BatchId,
  source: Source,
  bases: List<BatchNumber>,
  cells: List<Cell>,
  received: Moment,
  withdrawn: List<Cell> = [],  // The cells that it has lost, whose values are in `State.withdrawn`.
}

// The record of a correction that its source withdrew. Weighing never reads these.
pub data Withdrawn { batch: BatchNumber, source: Source, value: Value, at: Moment }

// In order of specimen and then field.
fn Batch.cells_as_sent(self) -> List<Cell> {
  (@cells + @withdrawn).sorted_by(it => (it.specimen[..], it.field.name))
}

data BatchIndexes {
  id: store.Index<Text>,
  source: store.Index<Text>,
  base: store.Index<BatchNumber>,
}

BatchIndexes is store.Indexes<BatchNumber, Batch> {
  fn add_keys(edit self, _number: BatchNumber, batch: Batch) {
    claim every id: Text { @id.has(id) == ((old @id).has(id) or id == batch.id) }
    claim every source: Text {
      @source.has(source) == ((old @source).has(source) or source == batch.source)
    }

    claim every base: BatchNumber {
      @base.has(base) == ((old @base).has(base) or batch.bases.has(base))
    }

    @id.add_unique(batch.id)
    @source.add(batch.source)
    for base in batch.bases { @base.add(base) }
  }
}

// There's one verdict for a whole batch, and no other record of what's applied.
pub data Standing {
  verdict: Verdict,
  position: Size,  // in the news
}

data StandingIndexes { verdict: store.Index<Text>, position: store.Index<Int> }

StandingIndexes is store.Indexes<BatchNumber, Standing> {
  fn add_keys(edit self, _number: BatchNumber, standing: Standing) {
    @verdict.add(standing.verdict.name)
    @position.add_unique(standing.position)
  }
}

pub type Decision = accepted | rejected
pub data Ruling { decision: Decision, curator: Text, at: Moment }

pub Ruling is Json  // Peers are shown all of it, as part of where a value came from.

// A batch has one of these while it's backed (src/backing.stet).
data Backing {}

// The batches that a rejected correction repeats and builds on, if it has any (src/repeats.stet).
// Chains never change, so the row may outlast the rejection, or a withdrawal by one of those.
data Spared { batches: List<BatchNumber> }

// A batch has one of these from when another source withdraws from one that it builds on, until
// it's confirmed (src/confirmations.stet). These are the oldest that were withdrawn from.
data ChangedBases { batches: List<BatchNumber> }

// A field has one of these while it's locked. It's apart from the Specimen, which cataloguing
// replaces.
data Lock {}

data GivenRank { rank: Rank }

// In a ranking's key, this stands for every family that the source has no other ranking for.
const other_families = "*"

// How much of its quota a source has used.
data Usage { entries: Size }

// In both keys, the text is the field's name. So a cell's corrections are together under its own
// key, oldest first.
type CellKey = (SpecimenId, Text)
type CorrectionKey = (SpecimenId, Text, BatchNumber)

fn cell_key(cell: Cell) -> CellKey { (cell.specimen, cell.field.name) }

fn correction_key(cell: Cell, number: BatchNumber) -> CorrectionKey {
  (cell.specimen, cell.field.name, number)
}

pub type State {
  pub specimens: store.Table<SpecimenId, Specimen> = store.Table(),
  batches: store.Table<BatchNumber, Batch, store.InMemory, BatchIndexes> = store.Table(),
  proposals: store.Table<CorrectionKey, Proposal> = store.Table(),
  withdrawn: store.Table<CorrectionKey, Withdrawn> = store.Table(),
  usage: store.Table<Source, Usage> = store.Table(),
  standings: store.Table<BatchNumber, Standing, store.InMemory, StandingIndexes> = store.Table(),
  rankings: store.Table<(Source, Text), GivenRank> = store.Table(),
  rulings: store.Table<BatchNumber, Ruling> = store.Table(),
  backings: store.Table<BatchNumber, Backing> = store.Table(),
  spared: store.Table<CorrectionKey, Spared> = store.Table(),
  changed_bases: store.Table<BatchNumber, ChangedBases> = store.Table(),
  locks: store.Table<CellKey, Lock> = store.Table(),
  pub readonly latest_news: Size = 0,
  pub is_upgraded_for_backing: Bool = false,  // Whether src/upgrade.stet has been run.
}

pub State is store.Tables { is_upgraded_for_backing as "is_upgraded" }

pub const database = saved_state.Database<State>.new()

pub fn State.new() -> State { State {} }
