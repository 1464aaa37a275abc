// Helpers for tests that work on a State, with no server around it.
import ./access
import ./catalog
import ./confirmations
import ./intake
import ./locks
import ./protocol { CatalogEntry, Submission, Withdrawal }
import ./queries
import ./rankings
import ./reasons
import ./rulings
import ./state { State }
import ./vocabulary {
  BatchNumber, BatchId, Cell, Correction, Family, Field, Rank, Source, SpecimenId, Value,
}
import ./withdrawals

pub fn value(text: Str) -> Value { Value.read(text) else panic("not a value") }

pub fn file_under(edit state: State, id: SpecimenId, family: Family) {
  entry = CatalogEntry { id, family, name: value("unnamed"), place: none, date: none }
  catalog.put(edit state, access.curator(), [entry])
}

// A herbarium with two orchids and a coffee plant.
pub fn small_herbarium() -> State {
  var state = State.new()
  file_under(edit state, "orchid", "Orchidaceae")
  file_under(edit state, "vanilla", "Orchidaceae")
  file_under(edit state, "coffee", "Rubiaceae")
  state
}

pub fn rank(edit state: State, source: Source, rank: Rank?, family: Family? = none) {
  rankings.set(edit state, access.curator(), source, family, rank)
}

pub fn lock(edit state: State, specimen: SpecimenId, field: Field) {
  locks.set(edit state, access.curator(), Cell { specimen, field }, true)
}

pub fn unlock(edit state: State, specimen: SpecimenId, field: Field) {
  locks.set(edit state, access.curator(), Cell { specimen, field }, false)
}

// A small herbarium where Kew is trusted most, Paris and Madrid equally, and Lima least.
pub fn ranked_herbarium() -> State {
  var state = small_herbarium()
  rank(edit state, "kew", 9)
  rank(edit state, "paris", 5)
  rank(edit state, "madrid", 5)
  rank(edit state, "lima", 1)
  state
}

// The same, with five grasses that are called s1 to s5.
pub fn five_specimens() -> State {
  var state = ranked_herbarium()
  for at in 1..=5 { file_under(edit state, "s{at}", "Poaceae") }
  state
}

// Every batch's verdict, in order of arrival, as in "adopted held".
pub fn verdicts_in(state: State) -> Text {
  count = Int(state.next_batch_number()) - 1
  List.filled_by(count, at => state.verdict_of(BatchNumber(at + 1)).name).join(" ")
}

// A batch's reasons, as in "tied madrid/1 orchid".
pub fn why(state: State, id: BatchId) -> List<Text> {
  reasons.outcome(state, state.number_of(id)).reasons
    .map(it => "{it.why} {it.other else "-"} {it.specimen else "-"}")
}

pub fn shown(state: State, specimen: SpecimenId, field: Field) -> Text {
  current = queries.current_value(state, Cell { specimen, field }) else return "nothing"
  "{current.value} from {current.from}"
}

// Sends a batch whose corrections are written as in "orchid.name=Cattleya coffee.date=1940".
pub fn submit(edit state: State, id: Str, changes: Str, builds_on: [Str] = [], quota: Int = 1_000) {
  [source, local] = id.split('/').list() else panic("not a batch id")
  corrections = changes.words().map(word => {
    [specimen, field, text] =
      word.replace("=", ".").split('.').list() else panic("not a correction")
    Correction {
      specimen,
      field: Field.from_name(field) else panic("not a field"),
      value: value(text),
    }
  })

  sent = Submission { id: local, builds_on: builds_on.map(base => BatchId(base)), corrections }
  _ = intake.record(edit state, access.peer(source), sent, Moment.epoch(), quota)
}

// Withdraws the corrections that are written as in "orchid.name coffee.date", or else all of them.
pub fn withdraw(edit state: State, id: Str, fields: Str = "", now: Moment = Moment.epoch()) {
  [source, local] = id.split('/').list() else panic("not a batch id")
  cells = fields.words().map(word => {
    [specimen, field] = word.split('.').list() else panic("not a field")
    Cell { specimen, field: Field.from_name(field) else panic("not a field") }
  })

  sent = Withdrawal { id: local, corrections: if cells.is_empty() { none } else { cells } }
  _ = withdrawals.withdraw(edit state, access.peer(source), sent, now)
}

pub fn confirm(edit state: State, id: Str) {
  [source, local] = id.split('/').list() else panic("not a batch id")
  _ = confirmations.confirm(edit state, access.peer(source), local)
}

// Returns the batches that were accepted. It works on a draft, as the server does, since a refused
// accept would otherwise leave its rulings behind.
pub fn accept(edit state: State, id: BatchId) -> List<BatchId> {
  var draft = copy state
  acceptance = rulings.accept(edit draft, access.curator(), id, Moment.epoch())
  state = draft
  acceptance.accepted
}

pub fn reject(edit state: State, id: BatchId) {
  rulings.reject(edit state, access.curator(), id, Moment.epoch())
}

pub fn reopen(edit state: State, id: BatchId) { rulings.reopen(edit state, access.curator(), id) }
