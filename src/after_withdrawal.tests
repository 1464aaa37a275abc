import random
import ./herbarium { value }

// Places each batch's value as it would be on arrival. Both lists start at batch 0, which is
// unused.
fn placed(bases: [List<BatchNumber>], values: [Text?]) -> List<Proposal> {
  var chains = List<Set<BatchNumber>>(), proposals = List<Proposal>()
  for at, its_bases in bases {
    var chain = Set.of(its_bases)
    for base in its_bases { chain.add_all(chains[Int(base)]) }
    if values[at] is some(text) {
      ancestors = proposals.filter(it => chain.has(it.batch))
      proposals.push(Proposal(BatchNumber(at), "kew", value(text), ancestors))
    }

    chains.push(chain)
  }

  proposals
}

fn expect_as_if_never_sent(number: Int, bases: [List<BatchNumber>], values: [Text?]) {
  proposals = placed(bases, values)
  gone = proposals.first_where(it => Int(it.batch) == number) else return
  var others = copy values
  others[number] = none
  expect without(gone, proposals, bases) == placed(bases, others)
}

test "the rest are placed as if the withdrawn correction had never been sent" (seed: u64) {
  var rng = random.new(seed)
  var bases: List<List<BatchNumber>> = [[]], values: List<Text?> = [none]
  for at in 1..=12 {
    bases.push(List.filled_by(min(rng.below(4), at - 1), _ => BatchNumber(1 + rng.below(at - 1))))
    values.push(if rng.below(4) == 0 { none } else { some("v{rng.below(3)}") })
  }

  for number in 1..=12 { expect_as_if_never_sent(number, bases, values) }
}

test "that holds when it revised more corrections than a mask has bits" {
  count = each(63, 64, 65, 130)
  all = List.filled_by(count, at => BatchNumber(at + 1))
  var bases = List.filled(count + 1, List<BatchNumber>())
  var values: List<Text?> = [none]
  values.grow_by(count, "a")

  // One batch revises all of those, and one every third. Then two more agree with both.
  (gone, partial, next) = (BatchNumber(count + 1), BatchNumber(count + 2), BatchNumber(count + 3))
  bases.append([all, all.filter(it => Int(it) % 3 == 0), [gone, partial], [next]])
  values.grow_by(4, "b")
  expect_as_if_never_sent(Int(gone), bases, values)
}
