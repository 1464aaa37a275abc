// What every change has to keep true before it's saved.
part of state

pub State is saved_state.Stored {
  // This runs after every change, and nothing is saved if a rule is broken.
  fn rules(before: State, after: State, edit tx: saved_state.Tx) {
    history_is_fixed = after.keeps_batches(before) and after.keeps_corrections(before)
    tx.guard_rule("what a peer sent is never changed or removed", history_is_fixed)

    withdrawals_are_final = after.withdrawn.all_old_rows(before.withdrawn, _ => false)
      and after.proposals.all_changes(before.proposals, (key, _, now) => {
        now is none or not after.withdrawn.has(key)
      })

    tx.guard_rule("a withdrawal is final", withdrawals_are_final)

    all_are_weighed =
      after.batches.all_changes(before.batches, (number, _, _) => after.standings.has(number))
    tx.guard_rule("every batch has a verdict", all_are_weighed)

    chains_are_whole = after.standings.all_changes(
      before.standings,
      (number, _, _) => after.keeps_chain_whole(number),
    )
    tx.guard_rule("a batch is never adopted without the batches it builds on", chains_are_whole)

    nothing_contradicts = not after.adoptions_since(before)
      .any((cell, numbers) => after.has_adopted_rival(cell, numbers))
    tx.guard_rule("two rivals are never both adopted", nothing_contradicts)

    // A peer that has read the news so far would never hear of a verdict at an earlier position.
    all_are_told = before.latest_news <= after.latest_news
      and after.standings.all_changes(before.standings, (_, _, standing) => {
        standing is some(it) and before.latest_news < it.position <= after.latest_news
      })

    tx.guard_rule("every change of verdict is in the news", all_are_told)

    // These never run. They're proved of every request, including any that's added later.
    if not tx.skips_proof {
      proved require if policy.is_valid(before) { policy.is_valid(after) }
      proved require after.facts().keeps_locked_values(before.facts())
    }
  }
}

// A batch may only have some of its cells marked as withdrawn.
fn State.keeps_batches(self, before: State) -> Bool {
  @batches.all_changes(before.batches, (_, old_batch, new_batch) => {
    was = old_batch else return true
    now = new_batch else return false
    now == Batch { ..was, cells: now.cells, withdrawn: now.withdrawn }
      and now.cells_as_sent() == was.cells_as_sent()
  })
}

// A correction keeps its source and its value, even once it's withdrawn.
fn State.keeps_corrections(self, before: State) -> Bool {
  @proposals.all_changes(before.proposals, (key, old_proposal, new_proposal) => {
    was = old_proposal else return true
    if new_proposal is some(now) {
      now.batch == was.batch and now.source == was.source and now.value == was.value
    } else {
      @withdrawn.get(key) is some(it) and it.source == was.source and it.value == was.value
    }
  })
}

fn State.keeps_chain_whole(self, number: BatchNumber) -> Bool {
  if @is_adopted(number) {
    @bases_of(number).all(base => @is_adopted(base))
  } else {
    not @dependents_of(number).any(dependent => @is_adopted(dependent))
  }
}

// The batches that this change adopted, by cell, so that a crowded cell is read only once.
fn State.adoptions_since(self, before: State) -> Map<Cell, List<BatchNumber>> {
  var adoptions = Map<Cell, List<BatchNumber>>()
  _ = @standings.all_changes(before.standings, (number, _, _) => {
    if @is_adopted(number) {
      for cell in @batch(number).cells { adoptions.get_or_insert(cell, []).push(number) }
    }

    true
  })

  adoptions
}

// Whether any of these adopted batches has an adopted rival at this cell.
fn State.has_adopted_rival(self, cell: Cell, numbers: [BatchNumber]) -> Bool {
  adopted = @proposals_for(cell).filter(it => @is_adopted(it.batch))
  is_new = adopted.map(it => numbers.has(it.batch))
  for later in 0..adopted.size {
    for earlier in 0..later {
      if (is_new[later] or is_new[earlier])
          and contests.are_rivals(adopted[later], adopted[earlier]) {
        return true
      }
    }
  }

  false
}
