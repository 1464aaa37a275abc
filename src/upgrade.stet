// Brings data that was saved before there was backing, or any hold on repeats, under today's rules.
import ./backing
import ./repeats
import ./state { State }
import ./weighing

// Each verdict that this changes is in the news, like any other.
pub fn weigh_afresh(edit state: State) {
  numbers = state.all_batches()
  for number in numbers {
    if state.decision_on(number) == :rejected { repeats.find_spared(edit state, number) }
  }

  _ = backing.update(edit state, numbers)
  weighing.reweigh_all(edit state)
  state.is_upgraded = true
}
