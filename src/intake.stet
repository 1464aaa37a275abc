// Records a peer's batch, whole or not at all, and has it weighed.
import ./access { Peer }
import ./backing
import ./chains
import ./contests { Proposal }
import ./lineage { is_in_order }
import ./policy { is_valid }
import ./protocol { Submission }
import ./refusal { Refusal }
import ./repeats
import ./state { Archive, Batch, State }
import ./vocabulary { BatchId, BatchNumber, Cell, Correction }
import ./weighing

// Weighing a field takes time for each pair of its corrections, so no one peer may pile them up.
const max_corrections_per_cell = 20

spec fn is_stored_as_sent(
  archive: Archive,
  number: BatchNumber,
  peer: Peer,
  sent: Submission,
) -> Bool {
  archive.batch(number) is some(batch)
    and batch.source == peer.source
    and batch.id == "{peer.source}/{sent.id}"
    and (every base in batch.bases {
      archive.batch(base) is some(it) and sent.builds_on.has(it.id)
    })
    and (every id in sent.builds_on {
      any base in batch.bases { archive.batch(base)?.id == some(id) }
    })
    and batch.cells.size == sent.corrections.size
    and every it in sent.corrections {
      archive.proposal(Cell { specimen: it.specimen, field: it.field }, number)?.value
        == some(it.value)
    }
}

// Returns the batch's number. Sending the same batch again changes nothing. A source's corrections
// and links to other batches may add up to `quota`.
pub fn record(
  edit state: State,
  peer: Peer,
  sent: Submission,
  now: Moment,
  quota: Int,
) -> BatchNumber {
  spec before = (old state).archive()
  claim if is_valid(old state) { is_valid(state) }
  claim if fails { identical(state, old state) }

  // **A peer can't do the curator's work.**
  claim state.facts().is_same_but_for((old state).facts(), [:batches])

  // **Nor can it overturn an accept.**
  claim if is_valid(old state) {
    every number: BatchNumber {
      if (old state).facts().decision(number) == some(:accepted) {
        state.saved_verdict(number) == (old state).saved_verdict(number)
      }
    }
  }

  // **Nobody speaks for another source,** and a batch is stored whole, as it was sent.
  claim if succeeds and before.batch(result) is none {
    is_stored_as_sent(state.archive(), result, peer, sent)
  }

  // An older batch is only ever given back to its own source, under its own id.
  claim if succeeds and before.batch(result) is some(again) {
    again.id == "{peer.source}/{sent.id}" and identical(state, old state)
  }

  id = peer.batch_id(sent.id)
  bases = find_bases(state, sent.builds_on)
  corrections = sent.corrections.sorted_by(it => (it.specimen[..], it.field.name))
  if state.find_batch(id) is some(number) {
    if state.batch(number).bases == bases and state.corrections_as_sent(number) == corrections {
      return number
    }

    fail Refusal(:id_in_use, "{id} was already sent, with other contents")
  }

  used = state.usage_of(peer.source) + corrections.size + bases.size
  if used > quota {
    fail Refusal(:over_quota, "{peer.source} would be over its quota of {quota}")
  }

  cells = corrections.map(it => Cell { specimen: it.specimen, field: it.field })
  number = state.next_batch_number()
  proposals = propose(state, peer, bases, cells, corrections)
  batch = Batch { id, source: peer.source, bases, cells, received: now }

  // Each proposal's `follows` and `revises` are what the batch's bases say that they are.
  prove if is_in_order(before) { lineage.fits(before, number, batch, proposals) }
  add(edit state, batch, proposals)
  number
}

// Stores a batch under the next number, and has it weighed.
fn add(edit state: State, take batch: Batch, proposals: [Proposal]) {
  spec was = old state
  spec added = old batch
  spec can_be_added = is_valid(was)
    and lineage.fits(was.archive(), was.next_batch_number(), added, proposals)
    and every cell in added.cells { was.facts().family(cell.specimen) is not none }
  claim was.archive().batch(was.next_batch_number()) is none
  claim state.archive().adds(was.archive(), was.next_batch_number(), added, proposals)
  claim if can_be_added {
    is_valid(state) and weighing.keeps_upheld_verdicts(was, state)
  }

  claim state.facts().is_same_but_for(was.facts(), [:batches])

  number = state.next_batch_number()
  state.add_batch(batch, proposals)
  proof if can_be_added {
    lineage.adding_keeps_order(was.archive(), state.archive(), number, added, proposals)
  }

  prove if can_be_added { policy.is_catalogued(state.facts()) }
  proof if can_be_added {
    backing.arrival_keeps_step(was.facts(), state.facts(), number)
  }

  prove every other: BatchNumber {
    if can_be_added and was.facts().decision(other) == some(:rejected) {
      repeats.has_true_spares(state.facts(), other)
    }
  } by {
    repeats.arrival_keeps_spares(was.facts(), state.facts(), number, other)
  }

  prove every other: BatchNumber {
    if can_be_added
        and was.archive().batch(other) is not none
        and not policy.threatens(state.facts(), number, other) {
      policy.is_weighed(state, other)
    }
  } by {
    policy.arrival_is_local(was, state, number, other)
  }

  weighing.weigh_arrival(edit state, number)
}

// Returns the numbers of these batches, in order and once each.
fn find_bases(state: State, ids: [BatchId]) -> List<BatchNumber> {
  spec archive = state.archive()
  claim if succeeds {
    every base in result { archive.batch(base) is some(batch) and ids.has(batch.id) }
  }

  claim if succeeds {
    every id in ids {
      any base in result { archive.batch(base)?.id == some(id) }
    }
  }

  var bases = Set<BatchNumber>()
  for at, id in ids {
    invariant every base in bases { archive.batch(base) is some(batch) and ids.has(batch.id) }
    invariant every i in 0..at {
      any base in bases { archive.batch(base)?.id == some(ids[i]) }
    }

    bases.add(state.number_of(id))
  }

  bases.keys().sorted()
}

// Returns a proposal for each of a new batch's cells, placed after those of its chain.
fn propose(
  state: State,
  peer: Peer,
  bases: [BatchNumber],
  cells: [Cell],
  corrections: [Correction],
) -> List<Proposal> {
  require cells.size == corrections.size
  spec archive = state.archive()
  claim if succeeds { result.size == cells.size }
  claim if succeeds {
    every cell in cells { state.facts().family(cell.specimen) is not none }
  }

  claim if succeeds {
    every at, it in result {
      it.batch == state.next_batch_number()
        and it.source == peer.source
        and it.value == corrections[at].value
    }
  }

  claim if succeeds and is_in_order(archive) {
    every at, it in result { lineage.is_placed(archive, bases, cells[at], it) }
  }

  earlier = cells.map(cell => proposals_with_room(state, peer, cell))
  chain = if oldest_differing(earlier, corrections) is some(oldest) {
    chains.find_back_to(state, bases, oldest)
  } else {
    Set<BatchNumber>()
  }

  number = state.next_batch_number()
  var proposals = List<Proposal>()
  for at, cell in cells {
    invariant proposals.size == at
    invariant every i, it in proposals {
      it.batch == number and it.source == peer.source and it.value == corrections[i].value
    }

    invariant if is_in_order(archive) {
      every i, it in proposals { lineage.is_placed(archive, bases, cells[i], it) }
    }

    ancestors = earlier[at].filter(it => chain.has(it.batch))
    prove if is_in_order(archive) { archive.lists(cell, earlier[at]) }
    prove if is_in_order(archive) {
      lineage.are_in_chain(archive, bases, cell, corrections[at].value, ancestors)
    }

    proposal = Proposal(number, peer.source, corrections[at].value, ancestors)
    prove if is_in_order(archive) { lineage.is_placed(archive, bases, cell, proposal) }
    proposals.push(proposal)
  }

  proposals
}

// The oldest batch that gave any of these fields another value. Nothing before it can be followed,
// or can have replaced what is, so the chain needn't be searched any further back.
fn oldest_differing(earlier: [List<Proposal>], corrections: [Correction]) -> BatchNumber? {
  require earlier.size == corrections.size
  claim every at, group in earlier {
    every it in group {
      it.value == corrections[at].value or (result is some(oldest) and oldest <= it.batch)
    }
  }

  var differing = List<BatchNumber>()
  for at, group in earlier {
    invariant every i in 0..at {
      every it in earlier[i] { it.value == corrections[i].value or differing.has(it.batch) }
    }

    value = corrections[at].value
    differing.extend(group.filter_map(it => if it.value != value { it.batch } else { none }))
  }

  differing.min()
}

// Returns a field's earlier corrections, if this peer may add another.
fn proposals_with_room(state: State, peer: Peer, cell: Cell) -> List<Proposal> {
  claim if succeeds and state.archive().is_filed() { state.archive().lists(cell, result) }
  claim if succeeds { state.facts().family(cell.specimen) is not none }

  _ = state.specimen(cell.specimen)
  earlier = state.proposals_for(cell)
  withdrawn = state.withdrawn_for(cell).count(it => it.source == peer.source)
  if earlier.count(it => it.source == peer.source) + withdrawn >= max_corrections_per_cell {
    fail Refusal(
      :over_quota,
      "{peer.source} has corrected the {cell.field.name} of {cell.specimen} too often",
    )
  }

  earlier
}
