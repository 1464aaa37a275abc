// Works out what a field's corrections follow and revise once one of them is withdrawn. What that
// one revised falls to the corrections that follow it too, unless their chains have replaced it.
import ./contests { Proposal }
import ./vocabulary { BatchNumber }

// Walking a chain for each correction could take hours, so one pass over all of the batches settles
// this many revisions, with a bit for each.
const mask_bits = 64

// Returns the field's other proposals, as they'd be if `gone` had never been sent. `bases` has each
// batch's bases under its number, and isn't read unless `gone` revises something.
pub fn without(
  gone: Proposal,
  proposals: [Proposal],
  bases: [List<BatchNumber>],
) -> List<Proposal> {
  rest = proposals.filter(it => it.batch != gone.batch)
  var inherited = Set<(BatchNumber, BatchNumber)>()
  for freed in gone.revises.chunks(mask_bits) {
    inherited.extend(first_to_follow(freed, rest, bases))
  }

  rest.map(it => {
    follows = it.follows.filter(earlier => earlier != gone.batch)
    revises =
      follows.filter(earlier => it.revises.has(earlier) or inherited.has((it.batch, earlier)))
    Proposal { ..it, follows, revises }
  })
}

// Pairs each of these proposals' batches with those of `freed` that it follows, and that no other
// in its chain does.
fn first_to_follow(
  freed: [BatchNumber],
  proposals: [Proposal],
  bases: [List<BatchNumber>],
) -> List<(BatchNumber, BatchNumber)> {
  var follows = List.filled(bases.size, u64(0))
  for it in proposals { follows[Int(it.batch)] = mask_of(freed, it.follows) }
  replaced = gather_along_chains(follows, bases)

  var pairs = List<(BatchNumber, BatchNumber)>()
  for it in proposals {
    for bit, earlier in freed {
      if it.follows.has(earlier) and not is_set(replaced[Int(it.batch)], bit) {
        pairs.push((it.batch, earlier))
      }
    }
  }

  pairs
}

// Has a bit for each of `freed`, which is set if it's among `numbers`.
fn mask_of(freed: [BatchNumber], numbers: [BatchNumber]) -> u64 {
  var mask: u64 = 0
  for bit, number in freed {
    mask |= if numbers.has(number) { u64(1) <<% bit } else { 0 }
  }

  mask
}

fn is_set(mask: u64, bit: Int) -> Bool { ((mask >> bit) & 1) == 1 }

// Gives each batch the bits of all that it builds on, however far back.
fn gather_along_chains(masks: [u64], bases: [List<BatchNumber>]) -> List<u64> {
  var gathered = List<u64>()
  for its_bases in bases {
    var mask: u64 = 0
    for base in its_bases { mask |= masks[Int(base)] | gathered[Int(base)] }
    gathered.push(mask)
  }

  gathered
}
