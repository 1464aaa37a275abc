import random
import sim
import ./herbarium { file_under, ranked_herbarium, small_herbarium, submit, withdraw }

test "a batch can be sent again, in any order, but not with other contents" {
  var state = small_herbarium()
  submit(edit state, "kew/1", "coffee.date=1940")
  submit(edit state, "kew/2", "orchid.name=a orchid.place=b", ["kew/1"])
  submit(edit state, "kew/2", "orchid.place=b orchid.name=a", ["kew/1", "kew/1"])
  expect state.next_batch_number() == BatchNumber(3) and state.usage_of("kew") == 4

  expect submit(edit state, "kew/2", "orchid.name=a orchid.place=c", ["kew/1"]) fails Refusal {
    error: :id_in_use,
    ..,
  }

  expect submit(edit state, "kew/2", "orchid.name=a orchid.place=b") fails Refusal {
    error: :id_in_use,
    ..,
  }
}

test "nothing is kept of a batch with an unknown specimen or base" {
  var state = small_herbarium()
  expect submit(edit state, "kew/1", "orchid.name=a palm.name=b") fails Refusal {
    error: :unknown_specimen,
    ..,
  }

  expect submit(edit state, "kew/1", "orchid.name=a", [each("paris/1", "kew/1")]) fails Refusal {
    error: :unknown_batch,
    ..,
  }

  expect state.find_batch("kew/1") is none
  expect state.proposals_for(Cell { specimen: "orchid", field: :name }).is_empty()
}

test "a correction follows an earlier one through batches that are about something else" {
  var state = small_herbarium()
  submit(edit state, "kew/1", "orchid.name=a")
  submit(edit state, "lima/1", "orchid.name=b")
  submit(edit state, "kew/2", "coffee.name=c", ["kew/1"])
  submit(edit state, "kew/3", "orchid.name=d", ["kew/2"])
  expect state.proposal(Cell { specimen: "orchid", field: :name }, BatchNumber(4)).follows
    == [BatchNumber(1)]
}

test "a source can fill its own quota, and nobody else's" {
  var state = small_herbarium()
  submit(edit state, "kew/1", "orchid.name=a", quota: 3)
  submit(edit state, "kew/2", "coffee.name=a", ["kew/1"], quota: 3)
  submit(edit state, "kew/2", "coffee.name=a", ["kew/1"], quota: 3)
  expect submit(edit state, "kew/3", "vanilla.name=a", quota: 3) fails Refusal {
    error: :over_quota,
    ..,
  }

  submit(edit state, "lima/1", "vanilla.name=a", quota: 3)
}

test "a source can correct one field 20 times" {
  var state = small_herbarium()
  for id in 0..20 { submit(edit state, "kew/{id}", "orchid.name=a{id}") }
  expect submit(edit state, "kew/20", "orchid.name=b") fails Refusal { error: :over_quota, .. }
  submit(edit state, "kew/20", "orchid.place=b")
  submit(edit state, "lima/1", "orchid.name=b")
}

// Before Kew's chain starts, its names are given by any source, in batches of any size, which may
// be a chain too. Kew's may build on those, and they may have withdrawn another value.
test "a link that nothing differs from costs no more at the end of a long chain" (seed: u64) {
  var rng = random.new(seed)
  var state = ranked_herbarium()
  length = 200
  for at in 0..length { file_under(edit state, "s{at}", "Poaceae") }

  source = ["kew", "paris", "quito"][rng.below(3)]
  (size, is_linked, had_another) = (1 + rng.below(20), rng.below(2) == 0, rng.below(2) == 0)
  var last = List<Text>()
  for first in 0..length by size {
    names = List.filled_by(min(size, length - first), at => "s{first + at}.name=a").join(" ")
    if had_another {
      submit(edit state, "{source}/typo-{first}", names.replace("=a", "=b"))
      withdraw(edit state, "{source}/typo-{first}")
    }

    submit(
      edit state,
      "{source}/early-{first}",
      names,
      if is_linked { last.map(it => it[..]) } else { [] },
    )
    last = ["{source}/early-{first}"]
  }

  if rng.below(2) == 0 { last = [] }
  var costs = List<Int>()
  for at in 0..length {
    costs.push(sim.bytes_allocated(() => {
      submit(edit state, "kew/{at}", "s{at}.name=a", last.map(it => it[..]), quota: 2_000)
    }))

    last = ["kew/{at}"]
  }

  // These are medians, since a link now and then pays for the growth of one of the store's tables.
  expect costs.last_items(21).sorted()[10] <= 5 * costs.first_items(21).sorted()[10] / 4
}
