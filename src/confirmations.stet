// Those who built on a batch relied on it as it was. So a withdrawal holds what other sources had
// built on its batch, until they confirm it.
import ./access { Peer }
import ./backing
import ./chains
import ./lineage { builds_on, is_complete }
import ./policy { is_valid }
import ./reasons { max_reasons }
import ./repeats
import ./state { Archive, State }
import ./vocabulary { BatchNumber, LocalId }
import ./weighing

// The later batch is from another source, and builds on the earlier one however far back.
pub spec fn relies_on(archive: Archive, later: BatchNumber, earlier: BatchNumber) -> Bool {
  builds_on(archive, later, earlier)
    and archive.batch(later)?.source != archive.batch(earlier)?.source
}

// Holds each batch from another source that builds on this one, and returns those.
pub fn hold_dependents(edit state: State, changed: BatchNumber) -> List<BatchNumber> {
  spec was = (old state).facts()
  claim if is_complete(was.archive) {
    every later: BatchNumber { result.has(later) == relies_on(was.archive, later, changed) }
  }

  claim every later: BatchNumber {
    state.facts().is_unconfirmed(later) == (was.is_unconfirmed(later) or result.has(later))
  }

  held = find_relying(state, changed)
  for at, later in held {
    invariant every other: BatchNumber {
      state.facts().is_unconfirmed(other) == (was.is_unconfirmed(other) or held[..at].has(other))
    }

    bases = state.changed_bases_of(later)
    if bases.has(changed) { continue }

    // One confirmation lifts them all, so any more than can be given as reasons would only take up
    // room, which would grow with the square of a chain's length.
    state.set_changed_bases(later, copy (bases + [changed]).sorted().first_items(max_reasons))
  }

  held
}

fn find_relying(state: State, number: BatchNumber) -> List<BatchNumber> {
  claim if is_complete(state.archive()) {
    every later: BatchNumber {
      result.has(later) == relies_on(state.archive(), later, number)
    }
  }

  source = state.source_of(number)
  var relying = List<BatchNumber>()
  dependents = chains.find_dependents(state, number)
  for later in dependents {
    invariant every it: BatchNumber {
      relying.has(it)
        == (dependents.has(it)
          and not _rest.has(it)
          and state.archive().batch(it)?.source != some(source))
    }

    if state.source_of(later) != source { relying.push(later) }
  }

  relying
}

// Lifts the holds on the peer's batch, and on its own batches that this builds on. Returns the
// batch's number.
pub fn confirm(edit state: State, peer: Peer, id: LocalId) -> BatchNumber {
  spec before = old state
  spec was = before.facts()
  claim if is_valid(before) { is_valid(state) }
  claim if fails { identical(state, before) }

  // **It changes nothing that was sent or ruled,** nor the verdict on an accepted batch.
  claim state.facts().is_same_but_for(was, [:changed_bases])
  claim if is_valid(before) { weighing.keeps_upheld_verdicts(before, state) }

  // **A peer confirms only its own batches,** and all of those in the chain that it names.
  claim if succeeds { was.archive.batch(result)?.id == some(peer.batch_id(id)) }
  claim if succeeds and is_valid(before) {
    every link: BatchNumber {
      state.facts().is_unconfirmed(link)
        == (was.is_unconfirmed(link)
          and not (was.archive.batch(link)?.source == some(peer.source)
            and (link == result or builds_on(was.archive, result, link))))
    }
  }

  number = state.number_of(peer.batch_id(id))
  lifted = unconfirmed_chain(state, peer, number)
  for at, link in lifted {
    invariant every other: BatchNumber {
      state.facts().is_unconfirmed(other)
        == (was.is_unconfirmed(other) and not lifted[..at].has(other))
    }

    state.set_changed_bases(link, [])
  }

  proof if is_valid(before) { lifting_is_local(before, state, lifted) }
  weighing.reweigh_for_peer(edit state, lifted)
  number
}

// The peer's own batches that await confirmation, out of this one and all that it builds on.
fn unconfirmed_chain(state: State, peer: Peer, number: BatchNumber) -> List<BatchNumber> {
  spec archive = state.archive()
  claim if is_complete(archive) {
    every link: BatchNumber {
      result.has(link)
        == (state.facts().is_unconfirmed(link)
          and archive.batch(link)?.source == some(peer.source)
          and (link == number or builds_on(archive, number, link)))
    }
  }

  var unconfirmed = List<BatchNumber>()
  chain = chains.find_whole(state, number)
  for link in chain {
    invariant every it: BatchNumber {
      unconfirmed.has(it)
        == (chain.has(it)
          and not _rest.has(it)
          and state.facts().is_unconfirmed(it)
          and archive.batch(it)?.source == some(peer.source))
    }

    if state.source_of(link) == peer.source and not state.changed_bases_of(link).is_empty() {
      unconfirmed.push(link)
    }
  }

  unconfirmed
}

proof fn lifting_is_local(before: State, after: State, lifted: [BatchNumber]) {
  spec was = before.facts()
  spec now = after.facts()

  require is_valid(before), now.is_same_but_for(was, [:changed_bases])
  require every number: BatchNumber {
    after.saved_verdict(number) == before.saved_verdict(number)
      and (lifted.has(number) or now.is_unconfirmed(number) == was.is_unconfirmed(number))
  }

  claim policy.is_well_formed(now) and backing.is_in_step(now) and repeats.are_all_found(now)
  claim policy.is_weighed_but_for_peer(after, lifted)

  backing.rulings_are_local(was, now, [])
  repeats.rulings_are_local(was, now, [])
  prove every number: BatchNumber {
    if was.archive.batch(number) is not none
        and (backing.is_upheld(was, number) or not lifted.has(number)) {
      policy.is_weighed(after, number)
    }
  } by {
    policy.untouched_stays_weighed(before, after, number)
  }
}
