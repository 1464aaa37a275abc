// Brings data that was saved before there was backing, or any hold on repeats, under today's rules.
import ./backing
import ./policy
import ./repeats
import ./state { State }
import ./vocabulary { BatchNumber }
import ./weighing

// Each verdict that this changes is in the news, like any other.
pub fn weigh_afresh(edit state: State) {
  spec was = (old state).facts()

  // This asks nothing of the old verdicts.
  claim if policy.is_well_formed(was) and every number: BatchNumber { not was.is_backed(number) } {
    policy.is_valid(state)
  }

  claim if policy.is_valid(old state) { policy.is_valid(state) }
  claim state.facts().is_same_but_for(was, [:rulings])

  numbers = state.all_batches()
  repeats.update(edit state, numbers)
  _ = backing.update(edit state, numbers)
  weighing.reweigh_all(edit state)
  state.is_upgraded_for_backing = true
}
