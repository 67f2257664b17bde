// A misheard command is in the task that he meant, but it went to the device that it was taken for.
// If that obeys it late, it undoes the success of another task.
import ./struggles { Attempt }

// The reports by which one device obeyed misheard commands. A position of 0 undoes nothing.
data Obeyed {
  last: Size = 0,        // the position of the last one
  state: Text = "",      // the state that it gave
  last_other: Size = 0,  // the position of the last one for any other state
}

fn Obeyed.last_against(self, state: Str) -> Size {
  if state == @state { @last_other } else { @last }
}

fn Obeyed.add(edit self, state: Text, position: Size) {
  if position > @last {
    self = Obeyed { last: position, state, last_other: @last_against(state) }
  } else if state != @state {
    @last_other = max(@last_other, position)
  }
}

// Tells each command when its device last obeyed an earlier misheard one for another state.
pub fn apply(edit attempts: List<Attempt>) {
  var by_target = Map<Text, Obeyed>()
  for i in 0..attempts.size {
    goal = attempts[i].taken_as() else continue
    attempts[i].misheard_undoing = by_target.get(goal.target)?.last_against(goal.state) else 0
    if attempts[i].mishearing is not none
        and attempts[i].command?.outcome is some(:confirmed(position, _)) {
      by_target.get_or_insert(goal.target, Obeyed {}).add(goal.state, position)
    }
  }
}
