// Works out what a field's corrections follow and revise once one of them is withdrawn. What that
// one revised falls to the corrections that follow it too, unless their chains have replaced it.
import ./contests { Proposal }
import ./vocabulary { BatchNumber }

// Walking a chain for each correction could take hours, so one pass over all of the batches settles
// this many revisions, with a bit for each.
const mask_bits = 64

// The later batch builds on the earlier, however far back.
pub spec fn reaches(bases: [List<BatchNumber>], later: BatchNumber, earlier: BatchNumber) -> Bool {
  decreases max(Int(later), 0)

  0 <= Int(later) < bases.size and any base in bases[Int(later)] {
    0 <= Int(base) < Int(later) and (base == earlier or reaches(bases, base, earlier))
  }
}

// One of these proposals is in the later batch's chain, and follows the earlier one.
spec fn is_replaced(
  bases: [List<BatchNumber>],
  proposals: [Proposal],
  later: BatchNumber,
  earlier: BatchNumber,
) -> Bool {
  any between in proposals {
    reaches(bases, later, between.batch) and between.follows.has(earlier)
  }
}

// `now` is what becomes of `was`.
pub spec fn is_mended(
  gone: Proposal,
  proposals: [Proposal],
  bases: [List<BatchNumber>],
  was: Proposal,
  now: Proposal,
) -> Bool {
  opaque
  was.batch != gone.batch
    and now.batch == was.batch
    and now.source == was.source
    and now.value == was.value
    and every earlier: BatchNumber {
      now.follows.has(earlier) == (earlier != gone.batch and was.follows.has(earlier))
        and now.revises.has(earlier)
          == (now.follows.has(earlier)
            and (was.revises.has(earlier)
              or (gone.revises.has(earlier) and every between in proposals {
                between.batch == gone.batch
                  or not (reaches(bases, was.batch, between.batch) and between.follows.has(earlier))
              })))
    }
}

// Returns the field's other proposals, as they'd be if `gone` had never been sent. `bases` has each
// batch's bases under its number, and isn't read unless `gone` revises something.
pub fn without(
  gone: Proposal,
  proposals: [Proposal],
  bases: [List<BatchNumber>],
) -> List<Proposal> {
  claim every was in proposals {
    was.batch == gone.batch or any now in result { now.batch == was.batch }
  }

  claim every now in result {
    any was in proposals { is_mended(gone, proposals, bases, was, now) }
  }

  rest = proposals.filter(it => it.batch != gone.batch)
  var inherited = Set<(BatchNumber, BatchNumber)>(), done: Size = 0
  while done < gone.revises.size {
    invariant done <= gone.revises.size
    invariant every it in rest {
      every earlier in it.follows {
        inherited.has((it.batch, earlier))
          == (gone.revises[..done].has(earlier) and not is_replaced(bases, rest, it.batch, earlier))
      }
    }

    freed = gone.revises[done..].first_items(mask_bits)
    inherited.extend(first_to_follow(freed, rest, bases))
    done += freed.size
  }

  left = rest.map(it => mended(it, gone.batch, inherited))
  prove every at, now in left { is_mended(gone, proposals, bases, rest[at], now) }
  left
}

fn mended(
  was: Proposal,
  gone: BatchNumber,
  inherited: Set<(BatchNumber, BatchNumber)>,
) -> Proposal {
  claim result.batch == was.batch and result.source == was.source and result.value == was.value
  claim every earlier: BatchNumber {
    result.follows.has(earlier) == (earlier != gone and was.follows.has(earlier))
      and result.revises.has(earlier)
        == (result.follows.has(earlier)
          and (was.revises.has(earlier) or inherited.has((was.batch, earlier))))
  }

  follows = was.follows.filter(earlier => earlier != gone)
  revises =
    follows.filter(earlier => was.revises.has(earlier) or inherited.has((was.batch, earlier)))
  Proposal { ..was, follows, revises }
}

// Pairs each of these proposals' batches with those of `freed` that it follows, and that no other
// in its chain does.
fn first_to_follow(
  freed: [BatchNumber],
  proposals: [Proposal],
  bases: [List<BatchNumber>],
) -> List<(BatchNumber, BatchNumber)> {
  require freed.size <= mask_bits
  claim every it in proposals {
    every earlier in it.follows {
      result.has((it.batch, earlier))
        == (freed.has(earlier) and not is_replaced(bases, proposals, it.batch, earlier))
    }
  }

  replaced = find_replaced(freed, proposals, bases)
  var pairs = List<(BatchNumber, BatchNumber)>()
  for at, it in proposals {
    invariant every (later, earlier) in pairs {
      freed.has(earlier) and not is_replaced(bases, proposals, later, earlier)
    }

    invariant every i in 0..at {
      every earlier in proposals[i].follows {
        if freed.has(earlier) and not is_replaced(bases, proposals, proposals[i].batch, earlier) {
          pairs.has((proposals[i].batch, earlier))
        }
      }
    }

    first = it.follows.filter(
      earlier => freed.find(earlier) is some(bit) and not is_set(replaced[Int(it.batch)], bit)
    )

    pairs.extend(first.map(earlier => (it.batch, earlier)))
  }

  pairs
}

// Gives each batch a bit for each of `freed`, which is set if a proposal in its chain follows that.
fn find_replaced(
  freed: [BatchNumber],
  proposals: [Proposal],
  bases: [List<BatchNumber>],
) -> List<u64> {
  proved require freed.size <= mask_bits
  claim every it in proposals {
    0 <= Int(it.batch) < result.size and every bit in 0..freed.size {
      has_bit(result[Int(it.batch)], bit) == is_replaced(bases, proposals, it.batch, freed[bit])
    }
  }

  var follows = List.filled(bases.size, u64(0))
  for at, it in proposals {
    invariant every i in 0..at { 0 <= Int(proposals[i].batch) < bases.size }
    invariant every number in 0..bases.size {
      every bit in 0..freed.size {
        has_bit(follows[number], bit) == any i in 0..at {
          Int(proposals[i].batch) == number and proposals[i].follows.has(freed[bit])
        }
      }
    }

    follows[Int(it.batch)] = either(follows[Int(it.batch)], mask_of(freed, it.follows))
  }

  gather_along_chains(follows, bases)
}

// Has a bit for each of `freed`, which is set if it's among `numbers`.
fn mask_of(freed: [BatchNumber], numbers: [BatchNumber]) -> u64 {
  proved require freed.size <= mask_bits
  claim every bit in 0..freed.size { has_bit(result, bit) == numbers.has(freed[bit]) }

  var mask: u64 = 0
  for bit, number in freed {
    mask |= if numbers.has(number) { u64(1) <<% bit } else { 0 }
  }

  mask
}

fn is_set(mask: u64, bit: Int) -> Bool {
  require 0 <= bit < mask_bits
  claim result == has_bit(mask, bit)

  ((mask >> bit) & 1) == 1
}

fn either(one: u64, other: u64) -> u64 {
  claim every bit in 0..64 {
    has_bit(result, bit) == (has_bit(one, bit) or has_bit(other, bit))
  }

  one | other
}

// Gives each batch the bits of all that it builds on, however far back.
fn gather_along_chains(masks: [u64], bases: [List<BatchNumber>]) -> List<u64> {
  claim result.size == bases.size
  claim every later, mask in result {
    every bit in 0..mask_bits {
      has_bit(mask, bit) == chain_has_bit(masks, bases, BatchNumber(later), bit)
    }
  }

  var gathered = List<u64>()
  for at, its_bases in bases {
    invariant gathered.size == at
    invariant every later, mask in gathered {
      every bit in 0..mask_bits {
        has_bit(mask, bit) == chain_has_bit(masks, bases, BatchNumber(later), bit)
      }
    }

    var mask: u64 = 0
    for done, base in its_bases {
      invariant every i in 0..done { 0 <= Int(its_bases[i]) < min(at, masks.size) }
      invariant every bit in 0..mask_bits {
        has_bit(mask, bit) == any i in 0..done {
          has_bit(masks[Int(its_bases[i])], bit) or chain_has_bit(masks, bases, its_bases[i], bit)
        }
      }

      mask = either(mask, either(masks[Int(base)], gathered[Int(base)]))
    }

    gathered.push(mask)
  }

  gathered
}

// Some batch that this one builds on has the bit.
spec fn chain_has_bit(
  masks: [u64],
  bases: [List<BatchNumber>],
  later: BatchNumber,
  bit: Int,
) -> Bool {
  any earlier: BatchNumber {
    reaches(bases, later, earlier)
      and 0 <= Int(earlier) < masks.size
      and has_bit(masks[Int(earlier)], bit)
  }
}
