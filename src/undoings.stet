// A device that obeys a command late can undo the success of a later task. A misheard command is in
// the task that he meant, but it counts at the device that it was taken for.
import ./reports { Goal }
import ./struggles { Attempt }

// The reports by which one device obeyed his commands. A position of 0 undoes nothing.
data Obeyed {
  last: Size = 0,        // the position of the last one
  state: Text = "",      // the state that it gave
  last_other: Size = 0,  // the position of the last one for any other state
}

fn Obeyed.last_against(self, state: Str) -> Size {
  if state == @state { @last_other } else { @last }
}

fn Obeyed.add(edit self, state: Text, position: Size) {
  if position > @last {
    self = Obeyed { last: position, state, last_other: @last_against(state) }
  } else if state != @state {
    @last_other = max(@last_other, position)
  }
}

// The position of the report by which the device obeyed `attempt`, if that was a command for
// another state than `goal`.
pub spec fn undoing(attempt: Attempt, goal: Goal?) -> Size? {
  (some(command), some(wanted)) = (attempt.command, goal) else return none
  :confirmed(position, _) = command.outcome else return none
  is_against = command.goal.target == wanted.target and command.goal.state != wanted.state
  if is_against { position } else { none }
}

// Whether `last` is the greatest undoing by one of the first `count` attempts, or 0 if there's
// none.
spec fn is_last_undoing(last: Size, attempts: [Attempt], count: Int, goal: Goal?) -> Bool {
  count <= attempts.size
    and (every j in 0..count { (undoing(attempts[j], goal) else 0) <= last })
    and (last == 0 or any j in 0..count { undoing(attempts[j], goal) == last })
}

// Tells each command when its device last obeyed an earlier one for another state.
pub fn apply(edit attempts: List<Attempt>) {
  proved require every attempt in attempts { attempt.earlier_undoing == 0 }
  claim attempts.size == old attempts.size and every i, attempt in attempts {
    attempt == Attempt { ..(old attempts)[i], earlier_undoing: attempt.earlier_undoing }
  }

  claim every i, attempt in attempts {
    is_last_undoing(attempt.earlier_undoing, old attempts, i, attempt.taken_as())
  }

  var by_target = Map<Text, Obeyed>()
  for i in 0..attempts.size {
    invariant every goal: Goal {
      is_last_undoing(last_against(by_target, goal), old attempts, i, goal)
    }

    invariant every _, obeyed in by_target { obeyed.last_other <= obeyed.last }

    goal = attempts[i].taken_as() else continue
    attempts[i].earlier_undoing = last_against(by_target, goal)
    if attempts[i].command?.outcome is some(:confirmed(position, _)) {
      by_target.get_or_insert(goal.target, Obeyed {}).add(goal.state, position)
    }
  }
}

fn last_against(by_target: Map<Text, Obeyed>, goal: Goal) -> Size {
  by_target.get(goal.target)?.last_against(goal.state) else 0
}
