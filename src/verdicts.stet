// Reaches a verdict on each of a set of batches, given what each builds on and what threatens it.
// It knows nothing of specimens or rankings, which its caller boils down to a Case.
//
// Every batch starts out held, and leaves that state only when the others' verdicts force it to.
// So two batches that threaten each other both stay held, and the order of the work doesn't matter.

pub type Verdict = rejected | held | adopted

pub table worse_of(one: Verdict, other: Verdict) -> Verdict {
  :rejected | _         => :rejected
  _         | :rejected => :rejected
  :held     | _         => :held
  _         | :held     => :held
  :adopted  | :adopted  => :adopted
}

// One batch. The numbers are positions in the list of cases.
pub data Case {
  at_best: Verdict = :adopted,  // Its verdict if no other case stands in its way.
  bases: List<Size> = [],  // The batches that it builds on.
  threats: List<Size> = [],  // Its rivals that are at least as trusted on something disputed.
  awaits: List<Size> = [],  // Rivals that hold it back until they're rejected, and never beat it.
}

// No case refers to one outside the list.
fn is_closed(cases: [Case]) -> Bool {
  cases.all(case => {
    case.bases.all(base => base < cases.size)
      and case.threats.all(threat => threat < cases.size)
      and case.awaits.all(rival => rival < cases.size)
  })
}

pub spec fn is_clear(case: Case, verdicts: [Verdict]) -> Bool {
  case.at_best is :adopted
    and (every base in case.bases { verdicts.get(base) == some(:adopted) })
    and (every threat in case.threats { verdicts.get(threat) == some(:rejected) })
    and (every rival in case.awaits { verdicts.get(rival) == some(:rejected) })
}

pub spec fn is_unsound(case: Case, verdicts: [Verdict]) -> Bool {
  case.at_best is :rejected or any base in case.bases { verdicts.get(base) == some(:rejected) }
}

pub spec fn is_beaten(case: Case, verdicts: [Verdict]) -> Bool {
  any threat in case.threats { verdicts.get(threat) == some(:adopted) }
}

pub spec fn is_clearly_beaten(cases: [Case], verdicts: [Verdict], at: Int) -> Bool {
  any winner in cases[at].threats {
    verdicts.get(winner) == some(:adopted)
      and every threat in cases[winner].threats { threat != at }
  }
}

// These verdicts leave no batch held or turned the other way that the rest call for adopting or
// rejecting. Several lists may do that, as when either side of a tie is adopted.
spec fn is_consistent(cases: [Case], verdicts: [Verdict]) -> Bool {
  verdicts.size == cases.size and every at, case in cases {
    (if is_clear(case, verdicts) { verdicts[at] is :adopted })
      and (if is_unsound(case, verdicts) or is_beaten(case, verdicts) { verdicts[at] is :rejected })
  }
}

// Whatever `verdicts` has decided, `other` decides alike.
spec fn agrees_with(verdicts: [Verdict], other: [Verdict]) -> Bool {
  every at, verdict in verdicts { verdict is :held or other.get(at) == some(verdict) }
}

// Returns a verdict for each case.
pub fn decide(cases: [Case]) -> List<Verdict> {
  require is_closed(cases)
  claim result.size == cases.size

  // A batch is adopted exactly when all that it builds on is adopted, and all that threatens it or
  // that it awaits is rejected.
  claim every at, case in cases { (result[at] is :adopted) == is_clear(case, result) }

  // It's rejected exactly when it's barred, builds on a rejected batch or loses to an adopted one.
  claim every at, case in cases {
    (result[at] is :rejected) == (is_unsound(case, result) or is_beaten(case, result))
  }

  // **No tie is broken.** A sound batch is rejected only for a winner that it doesn't threaten
  // back.
  claim every at, case in cases {
    if result[at] is :rejected {
      is_unsound(case, result) or is_clearly_beaten(cases, result, at)
    }
  }

  // **No verdict is its own grounds.** A batch is held unless every consistent way of deciding the
  // cases gives it the same verdict. So only one result is right, however the work is ordered.
  claim every other: List<Verdict> {
    if is_consistent(cases, other) { agrees_with(result, other) }
  }

  watchers = find_watchers(cases)
  var verdicts = List.filled(cases.size, Verdict.held)
  var due = Set.of(List.filled_by(cases.size, at => Size(at)))
  while not due.is_empty() {
    invariant verdicts.size == cases.size
    invariant every at in due { at < cases.size }
    invariant every at in 0..cases.size { is_justified(cases, verdicts, at) }
    invariant every at in 0..cases.size { due.has(at) or is_settled(cases, verdicts, at) }
    invariant every other: List<Verdict> {
      if is_consistent(cases, other) { agrees_with(verdicts, other) }
    }

    round = due.keys()
    for at in round {
      invariant verdicts.size == cases.size
      invariant every other in due { other < cases.size }
      invariant every other in 0..cases.size { is_justified(cases, verdicts, other) }
      invariant every other in 0..cases.size {
        due.has(other) or is_settled(cases, verdicts, other)
      }

      invariant every other: List<Verdict> {
        if is_consistent(cases, other) { agrees_with(verdicts, other) }
      }

      due.swap_remove(at)
      if verdicts[at] is not :held { continue }
      verdict = cases[at].verdict_among(verdicts)
      if verdict is :held { continue }
      verdicts[at] = verdict
      due.extend(watchers[at])
    }
  }

  verdicts
}

// **No contradiction is applied.** Of two rivals, at least one threatens the other.
pub proof fn rivals_are_never_both_adopted(cases: List<Case>, one: Size, other: Size) {
  require is_closed(cases), one < cases.size, cases[one].threats.has(other)
  claim if decide(cases) returns verdicts {
    verdicts[one] is not :adopted or verdicts[other] is not :adopted
  }
}

// **A tie waits.** If two sound batches have no threat but each other, both are held.
pub proof fn a_tie_is_held(cases: List<Case>, one: Size, other: Size) {
  require is_closed(cases), one < cases.size, other < cases.size
  require cases[one].threats == [other], cases[other].threats == [one]
  claim if decide(cases) returns verdicts {
    if not is_unsound(cases[one], verdicts) and not is_unsound(cases[other], verdicts) {
      verdicts[one] is :held and verdicts[other] is :held
    }
  }
}

// A verdict that has been reached has grounds, which no later verdict takes away.
spec fn is_justified(cases: [Case], verdicts: [Verdict], at: Int) -> Bool {
  match verdicts[at] {
    :adopted => is_clear(cases[at], verdicts)
    :rejected => is_unsound(cases[at], verdicts) or is_clearly_beaten(cases, verdicts, at)
    :held => true
  }
}

// A batch that's still held has no grounds for anything else.
spec fn is_settled(cases: [Case], verdicts: [Verdict], at: Int) -> Bool {
  case = cases[at]
  verdicts[at] is not :held
    or not (is_clear(case, verdicts) or is_unsound(case, verdicts) or is_beaten(case, verdicts))
}

fn Case.verdict_among(self, verdicts: [Verdict]) -> Verdict {
  claim (result is :adopted) == is_clear(self, verdicts)
  claim (result is :rejected) == (is_unsound(self, verdicts) or is_beaten(self, verdicts))

  if @at_best is :rejected
      or @bases.any(base => verdicts[base] is :rejected)
      or @threats.any(threat => verdicts[threat] is :adopted) {
    :rejected
  } else if @bases.all(base => verdicts[base] is :adopted)
      and @threats.all(threat => verdicts[threat] is :rejected)
      and @awaits.all(rival => verdicts[rival] is :rejected) {
    @at_best
  } else {
    :held
  }
}

// Returns, for each case, the cases that have to be looked at again once it's decided.
fn find_watchers(cases: [Case]) -> List<List<Size>> {
  proved require is_closed(cases)
  claim result.size == cases.size
  claim every list in result {
    every at in list { at < cases.size }
  }

  claim every at, case in cases {
    (every base in case.bases { result[base].has(at) })
      and (every threat in case.threats { result[threat].has(at) })
      and (every rival in case.awaits { result[rival].has(at) })
  }

  var watchers = List.filled(cases.size, List<Size>())
  for at, case in cases {
    for base in case.bases { watchers[base].push(at) }
    for threat in case.threats { watchers[threat].push(at) }
    for rival in case.awaits { watchers[rival].push(at) }
  }

  watchers
}
