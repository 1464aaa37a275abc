// Compares the herbarium with a slow, plain model that's written from README.md's words. The model
// works everything out afresh after each step, and calls none of the program's code.
import random
import server/saved_state
import ./access { curator }
import ./catalog
import ./herbarium {
  accept, confirm, lock, rank, reject, reopen, small_herbarium, submit, unlock, value, withdraw,
}
import ./news
import ./protocol { CatalogEntry }
import ./queries
import ./reasons
import ./refusal { Refusal }
import ./state { State }
import ./upgrade
import ./verdicts { Verdict }
import ./vocabulary { BatchId, Cell, Family, Field, Rank, Source, SpecimenId }

const sources: List<Source> = ["kew", "paris", "lima"]
const families: List<Family> = ["Orchidaceae", "Rubiaceae"]
const specimens: List<SpecimenId> = ["orchid", "vanilla", "coffee"]

fn all_cells() -> List<Cell> {
  specimens.flat_map(specimen => Field.all.map(field => Cell { specimen, field }))
}

type Fate = adopted | rejected | held

data Sent {
  id: BatchId,
  source: Source,
  bases: List<Int>,  // Positions in Model.batches.
  values: Map<Cell, Text>,
  withdrawn: Map<Cell, Text> = Map(),
  changed_at: Int = 0,  // The Model's clock just after it last lost a correction.
  vouched_at: Int = 0,  // The clock when it was sent, or last confirmed.
}

type Model {
  cells: List<Cell>,  // The few that this history corrects, so that its batches often meet.
  labels: Map<Cell, Text> =
    Map.of(specimens, specimen => (Cell { specimen, field: :name }, Text("unnamed"))),
  batches: List<Sent> = [],
  families: Map<SpecimenId, Family> =
    Map.of_pairs([("orchid", "Orchidaceae"), ("vanilla", "Orchidaceae"), ("coffee", "Rubiaceae")]),
  ranks: Map<(Source, Family?), Rank> = Map(),
  rulings: Map<Int, Fate> = Map(),
  locks: Set<Cell> = Set(),
  clock: Int = 0,  // Counts the withdrawals that took something.
}

fn Model.all(self) -> List<Int> { List.filled_by(@batches.size, at => at) }

fn Model.builds_on(self, later: Int, earlier: Int) -> Bool {
  @batches[later].bases.any(base => base == earlier or @builds_on(base, earlier))
}

fn Model.differ(self, one: Int, other: Int, cell: Cell) -> Bool {
  @batches[one].values.get(cell) is some(mine)
    and @batches[other].values.get(cell) is some(theirs)
    and mine != theirs
}

fn Model.rank(self, at: Int, cell: Cell) -> Int {
  source = @batches[at].source
  (@ranks.get((source, @families.get(cell.specimen))) else @ranks.get((source, none))) else 0
}

fn Model.is_accepted(self, at: Int) -> Bool { @rulings.get(at) == some(:adopted) }

fn Model.is_backed(self, at: Int) -> Bool {
  not @is_accepted(at) and @all().any(later => @is_accepted(later) and @builds_on(later, at))
}

fn Model.dispute(self, one: Int, other: Int, cell: Cell) -> Bool {
  @differ(one, other, cell) and not @builds_on(one, other) and not @builds_on(other, one)
}

// It's neither accepted nor backed, and disputes the field with a backed batch that ranks no
// higher.
fn Model.upsets(self, at: Int, backed: Int, cell: Cell) -> Bool {
  @dispute(at, backed, cell)
    and @is_backed(backed)
    and not (@is_accepted(at) or @is_backed(at))
    and not (@rank(at, cell) < @rank(backed, cell))
}

fn Model.threatens(self, rival: Int, at: Int) -> Bool {
  @cells.any(cell => {
    @dispute(rival, at, cell)
      and not (@upsets(rival, at, cell) or @upsets(at, rival, cell))
      and (@is_accepted(rival) or (not @is_accepted(at) and @rank(rival, cell) >= @rank(at, cell)))
  })
}

fn Model.revises(self, at: Int, earlier: Int, cell: Cell) -> Bool {
  @builds_on(at, earlier) and @differ(at, earlier, cell) and not @all().any(between => {
    @builds_on(at, between) and @builds_on(between, earlier) and @differ(between, earlier, cell)
  })
}

fn Model.repeats(self, at: Int, rejected: Int, cell: Cell) -> Bool {
  @rulings.get(rejected) == some(:rejected)
    and @batches[at].source == @batches[rejected].source
    and @batches[at].values.get(cell) == @batches[rejected].values.get(cell)
    and not (@is_accepted(at) or @is_backed(at) or @builds_on(rejected, at))
}

fn Model.waits_on_change(self, at: Int, base: Int) -> Bool {
  @batches[base].changed_at > @batches[at].vouched_at
    and @batches[base].source != @batches[at].source
    and @builds_on(at, base)
    and not (@is_accepted(at) or @is_backed(at))
}

// It gives a locked field anything but the label's value.
fn Model.breaks_lock(self, at: Int, cell: Cell) -> Bool {
  @locks.has(cell) and @batches[at].values.get(cell) is some(text) and @labels.get(cell) != text
}

// The best that a batch can hope for, whatever becomes of the others.
fn Model.ceiling(self, at: Int) -> Fate {
  if @batches[at].values.is_empty() { return :rejected }
  if @cells.any(cell => @breaks_lock(at, cell)) { return :rejected }
  if @rulings.get(at) is some(ruled) { return ruled }
  var fate = Fate.adopted
  if @all().any(base => @waits_on_change(at, base)) { fate = :held }
  for cell, _ in @batches[at].values {
    if @rank(at, cell) == 0 { return :rejected }
    if @all().any(rejected => @repeats(at, rejected, cell)) { fate = :held }
    for earlier in @all().filter(earlier => @revises(at, earlier, cell)) {
      if @is_accepted(earlier) {
        fate = :held
      } else if @rank(earlier, cell) > @rank(at, cell) {
        return :rejected
      } else if @rank(earlier, cell) == @rank(at, cell)
          and @batches[earlier].source != @batches[at].source {
        fate = :held
      }
    }
  }

  fate
}

fn Model.fates(self) -> List<Fate> {
  ceilings = @all().map(at => @ceiling(at))
  threats = @all().map(at => @all().filter(rival => @threatens(rival, at)))
  upset = @all().map(at => @all().filter(backed => @cells.any(cell => @upsets(at, backed, cell))))
  var fates = List.filled(@batches.size, Fate.held)
  for _ in @all() {
    for at, sent in @batches {
      if ceilings[at] is :rejected
          or sent.bases.any(base => fates[base] is :rejected)
          or threats[at].any(rival => fates[rival] is :adopted) {
        fates[at] = :rejected
      } else if sent.bases.all(base => fates[base] is :adopted)
          and threats[at].all(rival => fates[rival] is :rejected) {
        is_free = upset[at].all(backed => fates[backed] is :rejected)
        fates[at] = if is_free { ceilings[at] } else { :held }
      }
    }
  }

  fates
}

// Returns false, and changes nothing, if the batch wouldn't be adopted.
fn Model.accept(edit self, at: Int) -> Bool {
  bases = @all().filter(base => @builds_on(at, base))
  if bases.any(base => @rulings.get(base) == some(:rejected)) { return false }

  var draft = copy self, fates = @fates()
  for _ in 0..=bases.size {
    for link in bases.filter(base => fates[base] is not :adopted) + [at] {
      draft.rulings[link] = :adopted
    }

    fates = draft.fates()
  }

  if fates[at] is not :adopted { return false }
  self = draft
  true
}

// Returns false, and changes nothing, if the curator would have to reopen first.
fn Model.withdraw(edit self, at: Int, cells: [Cell]) -> Bool {
  if not cells.any(cell => @batches[at].values.has(cell)) { return true }
  if @rulings.has(at) or @is_backed(at) { return false }
  @clock += 1
  @batches[at].changed_at = @clock
  for cell in cells {
    if @batches[at].values.swap_remove(cell) is some(text) { @batches[at].withdrawn[cell] = text }
  }

  true
}

fn Model.confirm(edit self, at: Int) {
  for link in @all().filter(base => @builds_on(at, base)) + [at] {
    if @batches[link].source == @batches[at].source { @batches[link].vouched_at = @clock }
  }
}

// ## Reasons

// Everything that's enough by itself to give a batch its fate, each at the first field where it
// applies.
fn Model.reasons(self, at: Int, fates: [Fate]) -> List<Text> {
  fate = fates[at]
  var found = List<Text>()
  if fate is :adopted { return found }
  if @batches[at].values.is_empty() { found.push("withdrawn - - -") }
  if @rulings.get(at) == some(:rejected) { found.push("ruled_out - - -") }

  cells = @batches[at].values.keys().sorted_by(cell => (cell.specimen[..], cell.field.name))
  if not @is_accepted(at) and cells.first_where(cell => @rank(at, cell) == 0) is some(cell) {
    found.push("untrusted - {cell.specimen} {cell.field.name}")
  }

  if cells.first_where(cell => @breaks_lock(at, cell)) is some(cell) {
    found.push("locked - {cell.specimen} {cell.field.name}")
  }

  for other, sent in @batches {
    if @batches[at].bases.has(other) and fates[other] == fate {
      found.push("builds_on {sent.id} - -")
    }

    if fate is :held and @waits_on_change(at, other) { found.push("base_changed {sent.id} - -") }

    var given = Set<Text>()
    for cell in cells {
      (why, leads_to) = @objection(at, other, cell, fates[other]) else continue
      if leads_to == fate and given.add(why) {
        found.push("{why} {sent.id} {cell.specimen} {cell.field.name}")
      }
    }
  }

  found
}

// How another batch stands in this one's way at a cell, and what that alone would do to it.
fn Model.objection(self, at: Int, other: Int, cell: Cell, its_fate: Fate) -> (Text, Fate)? {
  if @repeats(at, other, cell) { return ("repeats_ruled_out", :held) }
  if not @differ(at, other, cell) or @builds_on(other, at) { return none }
  (mine, theirs) = (@rank(at, cell), @rank(other, cell))
  if @builds_on(at, other) {
    if @is_accepted(at) or not @revises(at, other, cell) { return none }
    if @is_accepted(other) { return ("revises_accepted", :held) }
    if theirs > mine { return ("revises_more_trusted", :rejected) }
    if theirs < mine or @batches[at].source == @batches[other].source { return none }
    return ("revises_equally_trusted", :held)
  }

  if its_fate is :rejected or @upsets(other, at, cell) { return none }
  if @upsets(at, other, cell) { return ("upsets_accepted", :held) }
  if @is_accepted(at) {
    return if @is_accepted(other) { ("tied", :held) } else { none }
  }

  if not @is_accepted(other) and theirs < mine { return none }
  if not @is_accepted(other) and theirs == mine { return ("tied", :held) }

  // Two batches that threaten each other are both held, until something else rejects one.
  ("outranked", if its_fate is :adopted and not @threatens(at, other) { :rejected } else { :held })
}

// ## Random histories

fn pick<T: Copy + Owned>(edit rng: random.Rng, choices: [T]) -> T {
  choices[rng.below(choices.size)]
}

fn send(edit state: State, model: Model, at: Int) {
  sent = model.batches[at]
  changes = [sent.values, sent.withdrawn].flat_map(values => {
    values.map((cell, text) => "{cell.specimen}.{cell.field.name}={text}")
  })

  submit(edit state, sent.id, changes.join(" "), sent.bases.map(base => model.batches[base].id[..]))
}

// Each of these can be a name, a place or a date.
fn random_value(edit rng: random.Rng) -> Text { "194{rng.below(3)}" }

// A history is about every specimen's name, every field of one specimen, or any four fields.
fn random_cells(edit rng: random.Rng) -> List<Cell> {
  var cells = all_cells()
  rng.shuffle(edit cells)
  match rng.below(4) {
    0 => cells.filter(cell => cell.field is :name)
    1 => cells.filter(cell => cell.specimen == cells[0].specimen)
    else => copy cells.first_items(4)
  }
}

fn random_batch(edit rng: random.Rng, model: Model) -> Sent {
  earlier = model.batches.size
  source = pick(edit rng, sources)
  var sent = Sent {
    id: "{source}/{earlier}",
    source,
    bases: [],
    values: Map(),
    vouched_at: model.clock,
  }

  for _ in 0..pick(edit rng, [1, 1, 2, 2, 3]) {
    sent.values[pick(edit rng, model.cells)] = random_value(edit rng)
  }

  for _ in 0..min(rng.below(3), earlier) { sent.bases.push(rng.below(earlier)) }
  sent
}

// Catalogs one or two specimens again, or one twice, each with any family and label. That's
// refused if a locked field would lose its value.
fn refile(edit state: State, edit model: Model, edit rng: random.Rng) {
  var entries = List<CatalogEntry>(), draft = copy model
  for _ in 0..=rng.below(2) {
    (id, family) = (pick(edit rng, model.cells).specimen, pick(edit rng, families))
    draft.families[id] = family
    draft.labels.retain((cell, _) => cell.specimen != id)
    for field in Field.all {
      if rng.below(2) == 0 {
        draft.labels[Cell { specimen: id, field }] = random_value(edit rng)
      }
    }

    entries.push(CatalogEntry {
      id,
      family,
      name: draft.labels.get(Cell { specimen: id, field: :name }).map(it => value(it)),
      place: draft.labels.get(Cell { specimen: id, field: :place }).map(it => value(it)),
      date: draft.labels.get(Cell { specimen: id, field: :date }).map(it => value(it)),
    })
  }

  emptied = entries
    .flat_map(entry => Field.all.map(field => Cell { specimen: entry.id, field }))
    .filter(cell => model.locks.has(cell) and model.labels.has(cell) and not draft.labels.has(cell))
  if emptied.first() is some(cell) {
    expect catalog.put(edit state, curator(), entries) fails Refusal {
      error: :blocked,
      message: "the {cell.field.name} of {cell.specimen} is locked, so give it a value or unlock it",
    }
  } else {
    catalog.put(edit state, curator(), entries)
    model = draft
  }
}

// The source of any batch sends it again, confirms it, or withdraws one, two or all of its
// corrections, which may be gone already.
fn amend(edit state: State, edit model: Model, edit rng: random.Rng) {
  at = rng.below(model.batches.size)
  sent = model.batches[at]
  kind = rng.below(8)
  if kind == 0 { return send(edit state, model, at) }
  if kind < 3 {
    model.confirm(at)
    return confirm(edit state, sent.id)
  }

  all = sent.values.keys() + sent.withdrawn.keys()
  named = List.filled_by(pick(edit rng, [0, 1, 1, 1, 1, 2]), _ => pick(edit rng, all))
  fields = named.map(cell => "{cell.specimen}.{cell.field.name}").join(" ")
  if model.withdraw(at, if named.is_empty() { all } else { named }) {
    withdraw(edit state, sent.id, fields)
  } else {
    expect withdraw(edit state, sent.id, fields) fails Refusal { error: :blocked, .. }
  }
}

// Lifts a lock, or else locks a field, which may be locked already. Half of the time that comes
// with new labels, since no correction agrees with the first ones.
fn change_lock(edit state: State, edit model: Model, edit rng: random.Rng) {
  if not model.locks.is_empty() and rng.below(3) > 0 {
    cell = pick(edit rng, model.locks.keys())
    model.locks.swap_remove(cell)
    return unlock(edit state, cell.specimen, cell.field)
  }

  cell = pick(edit rng, model.cells)
  model.locks.add(cell)
  lock(edit state, cell.specimen, cell.field)
  if rng.below(2) == 0 { refile(edit state, edit model, edit rng) }
}

fn take_step(edit state: State, edit model: Model, edit rng: random.Rng) {
  kind = rng.below(18)
  if kind < 6 or model.batches.is_empty() {
    model.batches.push(random_batch(edit rng, model))
    return send(edit state, model, model.batches.size - 1)
  }

  at = rng.below(model.batches.size)
  id = model.batches[at].id
  match kind {
    6 | 7 => {
      source = pick(edit rng, sources)
      family = families.get(rng.below(3)).map(it => copy it)
      given = Rank.of(rng.below(5) - 1)
      rank(edit state, source, given, family)
      if given is some(number) {
        model.ranks[(source, family)] = number
      } else {
        _ = model.ranks.swap_remove((source, family))
      }
    }
    8 => refile(edit state, edit model, edit rng)
    9 => {
      if model.accept(at) {
        _ = accept(edit state, id)
      } else {
        expect accept(edit state, id) fails Refusal { error: :blocked, .. }
      }
    }
    10 => {
      reject(edit state, id)
      model.rulings[at] = :rejected
    }
    11 => {
      reopen(edit state, id)
      _ = model.rulings.swap_remove(at)
    }
    12 | 13 => change_lock(edit state, edit model, edit rng)
    else => amend(edit state, edit model, edit rng)
  }
}

fn random_rankings(edit state: State, edit model: Model, edit rng: random.Rng) {
  for source in sources {
    given: Rank = 1 + rng.below(2)
    rank(edit state, source, given)
    model.ranks[(source, none)] = given

    // With these, a change of family can turn a dispute from the start.
    if rng.below(2) == 0 {
      family = pick(edit rng, families)
      rank(edit state, source, 3 - given, family)
      model.ranks[(source, family)] = 3 - given
    }
  }
}

// A field's value is the one that all of the adopted chains end on, and is credited to the most
// trusted correction that hasn't been replaced, or the first to arrive of those. If there's no such
// chain, it's the label's.
fn expect_same_values(state: State, model: Model, fates: [Fate], arrivals: [Int]) {
  for cell in all_cells() {
    reply = queries.specimen(state, cell.specimen)
    shown = match cell.field {
      :name => reply.name
      :place => reply.place
      :date => reply.date
    }

    locked = Field.all.filter(field => model.locks.has(Cell { ..cell, field }))
    expect reply.locked == if locked.is_empty() { none } else { some(locked) }
    if model.locks.has(cell) { expect shown?.value.written == model.labels.get(cell) }

    giving = arrivals.filter(at => fates[at] is :adopted and model.batches[at].values.has(cell))
    ends = giving.filter(at => not giving.any(later => model.builds_on(later, at)))
    expect ends.all(at => model.batches[at].values.get(cell) == shown?.value.written)
    left = giving.filter(at => {
      not giving.any(later => model.builds_on(later, at) and model.differ(later, at, cell))
    })

    best = left.first_where(at => left.all(it => model.rank(it, cell) <= model.rank(at, cell)))
    if best is some(at) {
      expect shown?.from == Text(model.batches[at].id)
      expect shown?.value.written == model.batches[at].values.get(cell)
    } else {
      expect shown?.value.written == model.labels.get(cell)
      expect (shown?.from else "label") == "label"
    }
  }
}

// A trace has every correction to the field, oldest first, with its batch, fate and revisions.
fn expect_same_traces(state: State, model: Model, fates: [Fate]) {
  for cell in model.cells {
    expected = model.all().filter_map(at => {
      sent = model.batches[at]
      if sent.withdrawn.get(cell) is some(gone) { return some("{sent.id} {gone} withdrawn []") }
      text = try sent.values.get(cell)
      revised =
        model.all().filter(it => model.revises(at, it, cell)).map(it => model.batches[it].id)
      some("{sent.id} {text} {fates[at].name} {revised}")
    })

    reply = queries.trace(state, cell)
    expect reply.history.map(it => "{it.batch} {it.value} {it.verdict} {it.revises}") == expected
    expect reply.label?.written == model.labels.get(cell)
    expect reply.current == queries.current_value(state, cell)
  }
}

// Every reason is true, none is given twice, and none is left out unless there are over 20.
fn expect_same_reasons(outcome: reasons.Outcome, expected: [Text]) {
  given = outcome.reasons.map(it => {
    "{it.why} {it.other else "-"} {it.specimen else "-"} {it.field?.name else "-"}"
  })

  expect given.filter(it => not expected.has(it)) == []
  expect Set.of(given).size == given.size and given.size == min(expected.size, 20)
}

// The checks on save would refuse a fair request if they were too strict.
fn expect_can_be_saved(before: State, after: State) {
  var tx = saved_state.fake_tx("", Moment.epoch())
  saved_state.run_rules(before, after, edit tx)
  expect tx.broken_rule is none
}

test "verdicts, reasons, values and news agree with the model after every step" (seed: u64) {
  var rng = random.new(seed)
  var state = small_herbarium()
  var model = Model { cells: random_cells(edit rng) }
  var heard = Map<BatchId, Text>(), position: Size = 0
  random_rankings(edit state, edit model, edit rng)
  for _ in 0..29 {
    before = copy state
    take_step(edit state, edit model, edit rng)
    expect_can_be_saved(before, state)
    page = news.page(state, position)
    position = page.next
    for item in page.news {
      heard[item.batch] = "{item.verdict.name} {item.withdrawn else 0}"
    }

    fates = model.fates()
    expect_same_values(state, model, fates, model.all())
    expect_same_traces(state, model, fates)
    for at, sent in model.batches {
      outcome = reasons.outcome(state, state.number_of(sent.id))
      expect outcome.verdict.name == fates[at].name
      expect outcome.reasons.is_empty() == (fates[at] is :adopted)
      expect_same_reasons(outcome, model.reasons(at, fates))
      expect heard.get(sent.id) == Text("{fates[at].name} {sent.withdrawn.size}")
      expect state.decision_on(state.number_of(sent.id))?.name
        == model.rulings.get(at).map(it => if it is :adopted { "accepted" } else { "rejected" })
    }
  }
}

test "the order of arrival makes no difference" (seed: u64) {
  var rng = random.new(seed)
  var in_order = small_herbarium()
  var model = Model { cells: random_cells(edit rng) }
  random_rankings(edit in_order, edit model, edit rng)
  var shuffled = copy in_order
  for at in 0..8 {
    model.batches.push(random_batch(edit rng, model))
    send(edit in_order, model, at)
  }

  var unsent = model.all(), arrivals = List<Int>()
  while not unsent.is_empty() {
    next =
      pick(edit rng, unsent.filter(at => not model.batches[at].bases.any(base => unsent.has(base))))
    send(edit shuffled, model, next)
    arrivals.push(next)
    unsent.retain(at => at != next)
  }

  for sent in model.batches {
    expect shuffled.verdict_of(shuffled.number_of(sent.id))
      == in_order.verdict_of(in_order.number_of(sent.id))
  }

  expect_same_values(shuffled, model, model.fates(), arrivals)
}

test "an upgrade gives the model's verdicts, whatever the old ones were" (seed: u64) {
  var rng = random.new(seed)
  var state = small_herbarium()
  var model = Model { cells: random_cells(edit rng) }
  random_rankings(edit state, edit model, edit rng)
  for _ in 0..29 { take_step(edit state, edit model, edit rng) }
  for number in state.all_batches() {
    state.set_verdict(number, pick(edit rng, Verdict.all))
    state.set_backed(number, false)
    for cell in model.cells { state.set_spared(cell, number, []) }
  }

  before = copy state
  upgrade.weigh_afresh(edit state)
  expect_can_be_saved(before, state)
  fates = model.fates()
  told = news.page(state, before.latest_news).news.map(it => it.batch)
  for at, sent in model.batches {
    number = state.number_of(sent.id)
    expect state.verdict_of(number).name == fates[at].name
    expect told.has(sent.id) == (state.verdict_of(number) != before.verdict_of(number))
  }
}

// ## The curator's last word

// Whether something other than a ranking opposes the batch or its chain: the chain itself, a
// withdrawal, a lock or an earlier ruling. This doesn't look at any verdict, or at how `accept`
// picks its bases.
fn Model.is_opposed(self, at: Int) -> Bool {
  bases = @all().filter(base => @builds_on(at, base))
  chain = bases + [at]
  firm = chain + @all().filter(other => @is_accepted(other))
  bases.any(base => @rulings.get(base) == some(:rejected)) or chain.any(link => {
    @batches[link].values.is_empty()
      or @cells.any(cell => @breaks_lock(link, cell))
      or firm.any(other => @cells.any(cell => @dispute(link, other, cell)))
  })
}

test "no ranking can stop an accept, which rules on its own chain and nothing else" (seed: u64) {
  var rng = random.new(seed)
  var state = small_herbarium()

  // With many fields and three ranks, a batch is often adopted only while one keeps another out.
  var model = Model { cells: all_cells() }
  for at, source in sources {
    rank(edit state, source, at + 1)
    model.ranks[(source, none)] = at + 1
  }

  for _ in 0..36 {
    take_step(edit state, edit model, edit rng)
    for at, sent in model.batches {
      if model.is_opposed(at) { continue }
      var draft = copy state
      accepted = accept(edit draft, sent.id)
      expect draft.is_adopted(draft.number_of(sent.id))
      for other, it in model.batches {
        number = state.number_of(it.id)
        if accepted.has(it.id) {
          expect other == at or model.builds_on(at, other)
          expect draft.decision_on(number) == :accepted
        } else {
          expect draft.decision_on(number) == state.decision_on(number)
        }
      }
    }
  }
}

test "no request from a peer changes the verdict on an accepted one" (seed: u64) {
  var rng = random.new(seed)
  var state = small_herbarium()
  var model = Model { cells: all_cells() }
  random_rankings(edit state, edit model, edit rng)
  for _ in 0..24 {
    take_step(edit state, edit model, edit rng)
    at = rng.below(model.batches.size)
    if rng.below(3) == 0 and model.accept(at) { _ = accept(edit state, model.batches[at].id) }

    accepted = model.all().filter(it => model.is_accepted(it))
    numbers = accepted.map(it => state.number_of(model.batches[it].id))
    var (draft, more) = (copy state, copy model)
    for _ in 0..4 {
      more.batches.push(random_batch(edit rng, more))
      send(edit draft, more, more.batches.size - 1)
      expect numbers.all(it => draft.verdict_of(it) == state.verdict_of(it))
      amend(edit draft, edit more, edit rng)
      expect numbers.all(it => draft.verdict_of(it) == state.verdict_of(it))
    }
  }
}

test "nothing that a source sends lets in a correction of its own that was ruled out" (seed: u64) {
  var rng = random.new(seed)
  var state = small_herbarium()
  var model = Model { cells: random_cells(edit rng) }
  random_rankings(edit state, edit model, edit rng)
  for _ in 0..12 { take_step(edit state, edit model, edit rng) }
  target = rng.below(model.batches.size)
  ruled_out = model.batches[target]
  if ruled_out.values.is_empty() { return }  // It has no correction to repeat.
  reject(edit state, ruled_out.id)
  model.rulings[target] = :rejected

  var again = List<BatchId>()
  for at in 0..10 {
    var sent = random_batch(edit rng, model)
    if rng.below(2) == 0 {
      (cell, text) = pick(edit rng, ruled_out.values.map((cell, text) => (copy cell, copy text)))
      sent = Sent { ..sent, id: "{ruled_out.source}/again-{at}", source: ruled_out.source }
      sent.values[cell] = text
      again.push(sent.id)
    }

    model.batches.push(sent)
    send(edit state, model, model.batches.size - 1)
    expect again.all(id => not state.is_adopted(state.number_of(id)))
  }

  // A repeat gets in only by withdrawing what it repeats.
  for _ in 0..10 {
    amend(edit state, edit model, edit rng)
    expect state.verdict_of(state.number_of(ruled_out.id)) is :rejected
    for sent in model.batches {
      if again.has(sent.id) and state.is_adopted(state.number_of(sent.id)) {
        expect not sent.values.any((cell, text) => ruled_out.values.get(cell) == text)
      }
    }
  }
}
