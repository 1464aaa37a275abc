// Compares the herbarium with a slow, plain model that's written from README.md's words. The model
// works everything out afresh after each step, and calls none of the program's code.
import random
import ./access { curator }
import ./herbarium { file_under, rank, small_herbarium, submit }
import ./news
import ./queries
import ./reasons
import ./refusal { Refusal }
import ./rulings
import ./state { State }
import ./vocabulary { BatchId, Cell, Family, Rank, Source, SpecimenId }

const sources: List<Source> = ["kew", "paris", "lima"]
const families: List<Family> = ["Orchidaceae", "Rubiaceae"]
const specimens: List<SpecimenId> = ["orchid", "vanilla", "coffee"]

type Fate = adopted | rejected | held

data Sent {
  id: BatchId,
  source: Source,
  bases: List<Int>,              // Positions in Model.batches.
  names: Map<SpecimenId, Text>,  // The name that it gives each specimen.
}

type Model {
  batches: List<Sent> = [],
  families: Map<SpecimenId, Family> =
    Map.of_pairs([("orchid", "Orchidaceae"), ("vanilla", "Orchidaceae"), ("coffee", "Rubiaceae")]),
  ranks: Map<(Source, Family?), Rank> = Map(),
  rulings: Map<Int, Fate> = Map(),
}

fn Model.all(self) -> List<Int> { List.filled_by(@batches.size, at => at) }

fn Model.builds_on(self, later: Int, earlier: Int) -> Bool {
  @batches[later].bases.any(base => base == earlier or @builds_on(base, earlier))
}

fn Model.differ(self, one: Int, other: Int, specimen: SpecimenId) -> Bool {
  @batches[one].names.get(specimen) is some(name)
    and @batches[other].names.get(specimen) is some(other_name)
    and name != other_name
}

fn Model.rank(self, at: Int, specimen: SpecimenId) -> Int {
  source = @batches[at].source
  (@ranks.get((source, @families.get(specimen))) else @ranks.get((source, none))) else 0
}

fn Model.is_accepted(self, at: Int) -> Bool { @rulings.get(at) == some(:adopted) }

fn Model.threatens(self, rival: Int, at: Int) -> Bool {
  if @builds_on(rival, at) or @builds_on(at, rival) { return false }
  specimens.any(specimen => {
    @differ(rival, at, specimen)
      and (@is_accepted(rival)
        or (not @is_accepted(at) and @rank(rival, specimen) >= @rank(at, specimen)))
  })
}

fn Model.revises(self, at: Int, earlier: Int, specimen: SpecimenId) -> Bool {
  @builds_on(at, earlier) and @differ(at, earlier, specimen) and not @all().any(between => {
    @builds_on(at, between) and @builds_on(between, earlier) and @differ(between, earlier, specimen)
  })
}

// The best that a batch can hope for, whatever becomes of the others.
fn Model.ceiling(self, at: Int) -> Fate {
  if @rulings.get(at) is some(ruled) { return ruled }
  var fate = Fate.adopted
  for specimen, _ in @batches[at].names {
    if @rank(at, specimen) == 0 { return :rejected }
    for earlier in @all().filter(earlier => @revises(at, earlier, specimen)) {
      if @is_accepted(earlier) {
        fate = :held
      } else if @rank(earlier, specimen) > @rank(at, specimen) {
        return :rejected
      } else if @rank(earlier, specimen) == @rank(at, specimen)
          and @batches[earlier].source != @batches[at].source {
        fate = :held
      }
    }
  }

  fate
}

fn Model.fates(self) -> List<Fate> {
  ceilings = @all().map(at => @ceiling(at))
  threats = @all().map(at => @all().filter(rival => @threatens(rival, at)))
  var fates = List.filled(@batches.size, Fate.held)
  for _ in @all() {
    for at, sent in @batches {
      if ceilings[at] is :rejected
          or sent.bases.any(base => fates[base] is :rejected)
          or threats[at].any(rival => fates[rival] is :adopted) {
        fates[at] = :rejected
      } else if sent.bases.all(base => fates[base] is :adopted)
          and threats[at].all(rival => fates[rival] is :rejected) {
        fates[at] = ceilings[at]
      }
    }
  }

  fates
}

// Returns false, and changes nothing, if the batch wouldn't be adopted.
fn Model.accept(edit self, at: Int) -> Bool {
  fates = @fates()
  bases = @all().filter(base => @builds_on(at, base) and fates[base] is not :adopted)
  if bases.any(base => @rulings.get(base) == some(:rejected)) { return false }

  var draft = copy self
  for link in bases + [at] { draft.rulings[link] = :adopted }
  if draft.fates()[at] is not :adopted { return false }
  self = draft
  true
}

// ## Random histories

fn pick<T: Copy + Owned>(edit rng: random.Rng, choices: [T]) -> T {
  choices[rng.below(choices.size)]
}

fn send(edit state: State, model: Model, at: Int) {
  sent = model.batches[at]
  changes = sent.names.map((specimen, name) => "{specimen}.name={name}").join(" ")
  submit(edit state, sent.id, changes, sent.bases.map(base => model.batches[base].id[..]))
}

fn random_batch(edit rng: random.Rng, earlier: Size) -> Sent {
  source = pick(edit rng, sources)
  var sent = Sent { id: "{source}/{earlier}", source, bases: [], names: Map() }
  for _ in 0..=rng.below(2) { sent.names[pick(edit rng, specimens)] = "n{rng.below(3)}" }
  for _ in 0..min(rng.below(3), earlier) { sent.bases.push(rng.below(earlier)) }
  sent
}

fn take_step(edit state: State, edit model: Model, edit rng: random.Rng) {
  kind = rng.below(12)
  if kind < 6 or model.batches.is_empty() {
    model.batches.push(random_batch(edit rng, model.batches.size))
    return send(edit state, model, model.batches.size - 1)
  }

  at = rng.below(model.batches.size)
  id = model.batches[at].id
  match kind {
    6 | 7 => {
      source = pick(edit rng, sources)
      family = families.get(rng.below(3)).map(it => copy it)
      given = Rank.of(rng.below(5) - 1)
      rank(edit state, source, given, family)
      if given is some(number) {
        model.ranks[(source, family)] = number
      } else {
        _ = model.ranks.swap_remove((source, family))
      }
    }
    8 => {
      (specimen, family) = (pick(edit rng, specimens), pick(edit rng, families))
      file_under(edit state, specimen, family)
      model.families[specimen] = family
    }
    9 => {
      var draft = copy state
      if model.accept(at) {
        _ = rulings.accept(edit state, curator(), id, Moment.epoch())
      } else {
        expect rulings.accept(edit draft, curator(), id, Moment.epoch()) fails Refusal {
          error: :blocked,
          ..,
        }
      }
    }
    10 => {
      rulings.reject(edit state, curator(), id, Moment.epoch())
      model.rulings[at] = :rejected
    }
    else => {
      rulings.reopen(edit state, curator(), id)
      _ = model.rulings.swap_remove(at)
    }
  }
}

fn random_rankings(edit state: State, edit model: Model, edit rng: random.Rng) {
  for source in sources {
    given: Rank = 1 + rng.below(2)
    rank(edit state, source, given)
    model.ranks[(source, none)] = given
  }
}

// A specimen's name is the one that all of the adopted chains end on, and is credited to one of
// them.
fn expect_same_names(state: State, model: Model, fates: [Fate]) {
  for specimen in specimens {
    naming =
      model.all().filter(at => fates[at] is :adopted and model.batches[at].names.has(specimen))
    ends = naming.filter(at => not naming.any(later => model.builds_on(later, at)))
    shown =
      queries.current_value(state, Cell { specimen, field: :name }) else panic("it has a label")
    expect ends.all(at => model.batches[at].names.get(specimen) == shown.value.written)
    expect if ends.is_empty() {
      shown.from == "label"
    } else {
      ends.any(at => model.batches[at].id == shown.from)
    }
  }
}

test "verdicts, values and news agree with the model after every step" (seed: u64) {
  var rng = random.new(seed), state = small_herbarium(), model = Model {}
  var heard = Map<BatchId, Text>(), position: Size = 0
  random_rankings(edit state, edit model, edit rng)
  for _ in 0..20 {
    take_step(edit state, edit model, edit rng)
    page = news.page(state, position)
    position = page.next
    for item in page.news { heard[item.batch] = item.verdict.name }

    fates = model.fates()
    expect_same_names(state, model, fates)
    for at, sent in model.batches {
      outcome = reasons.outcome(state, state.number_of(sent.id))
      expect outcome.verdict.name == fates[at].name
      expect outcome.reasons.is_empty() == (fates[at] is :adopted)
      expect heard.get(sent.id) == Text(fates[at].name)
    }
  }
}

test "the order of arrival makes no difference" (seed: u64) {
  var rng = random.new(seed), in_order = small_herbarium(), model = Model {}
  random_rankings(edit in_order, edit model, edit rng)
  var shuffled = copy in_order
  for at in 0..8 {
    model.batches.push(random_batch(edit rng, at))
    send(edit in_order, model, at)
  }

  var unsent = model.all()
  while not unsent.is_empty() {
    next =
      pick(edit rng, unsent.filter(at => not model.batches[at].bases.any(base => unsent.has(base))))
    send(edit shuffled, model, next)
    unsent.retain(at => at != next)
  }

  for sent in model.batches {
    expect shuffled.verdict_of(shuffled.number_of(sent.id))
      == in_order.verdict_of(in_order.number_of(sent.id))
  }

  expect_same_names(shuffled, model, model.fates())
}
