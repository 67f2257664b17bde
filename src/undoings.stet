// A success doesn't finish a task if it was undone. That's when its device afterward obeys any of
// these for another state:
// - one of the task's tries, even a misheard one
// - the hub's wrong order for such a try
// - a command from any task, that was spoken before this task's last command
//
// A misheard try is in the task that he meant, but it counts at the device that it was taken for.
// An *undoing* is the position of the report by which the device obeyed, or none if there's no such
// report. It undoes each success at an earlier position.
import ./commands { Command }
import ./reports { Goal, Report }
import ./struggles { Attempt, Task, last_wish, time_until, wish }

// The report by which the device obeyed the attempt's command, and so left `goal`.
pub spec fn undoing_by_command(attempt: Attempt, goal: Goal?) -> Size? {
  (some(command), some(wanted)) = (attempt.command, goal) else return none
  :confirmed(position, _) = command.outcome else return none
  is_against = command.goal.target == wanted.target and command.goal.state != wanted.state
  if is_against { position } else { none }
}

// The last report by which it obeyed the hub's wrong order for the attempt, and so left `goal`.
spec fn undoing_by_wrong_order(attempt: Attempt, goal: Goal?) -> Size? {
  (some(command), some(wanted)) = (attempt.command, goal) else return none
  order = try command.wrong_order
  is_against = command.goal.target == wanted.target and order.state != wanted.state
  if is_against { order.last_confirmation } else { none }
}

pub spec fn undoes(undoing: Size?, success: Size) -> Bool {
  undoing is some(position) and position > success
}

// Whether the attempt at `i`, of these that make up a task, was a success that was then undone.
pub spec fn was_undone(attempts: [Attempt], i: Int) -> Bool {
  attempts.get(i) is some(attempt)
    and attempt.outcome() is :confirmed(success, _)
    and ((any other in attempts { undoes(undoing_by_command(other, attempt.goal()), success) })
      or (any other in attempts {
        undoes(undoing_by_wrong_order(other, attempt.goal()), success)
      })
      or (attempts.last_where(other => wish(other) is not none) is some(last)
        and undoes(last.earlier_undoing, success)))
}

// Returns the last undoing of `goal`, for the task that has these attempts.
pub fn last_undoing(attempts: [Attempt], goal: Goal) -> Size? {
  claim every i, attempt in attempts {
    if attempt.goal() == goal and attempt.outcome() is :confirmed(success, _) {
      was_undone(attempts, i) == undoes(result, success)
    }
  }

  var last = attempts.last_where(attempt => attempt.is_wish())?.earlier_undoing
  spec by_earlier = last
  for i, attempt in attempts {
    invariant covers(last, by_earlier) and every done in attempts[..i] {
      covers(last, undoing_by_command(done, goal))
        and covers(last, undoing_by_wrong_order(done, goal))
    }

    invariant last == by_earlier or any done in attempts[..i] {
      last == undoing_by_command(done, goal) or last == undoing_by_wrong_order(done, goal)
    }

    command = attempt.command else continue
    if command.goal.target != goal.target { continue }
    if command.outcome is :confirmed(position, _) and command.goal.state != goal.state {
      last = later_of(last, position)
    }

    if command.wrong_order is some(order) and order.state != goal.state {
      last = later_of(last, order.last_confirmation)
    }
  }

  last
}

// Whether the success at that position still stands, given the task's last undoing.
pub fn outlasts(success: Size, undoing: Size?) -> Bool {
  position = undoing else return true
  success >= position
}

fn later_of(first: Size?, second: Size?) -> Size? {
  if first is some(a) and second is some(b) { max(a, b) } else { first else second }
}

// Whether `last` is at `undoing` or after it, if there's an undoing at all.
pub spec fn covers(last: Size?, undoing: Size?) -> Bool {
  position = undoing else return true
  last is some(own) and own >= position
}

// Whether `last` is the last undoing by the command of one of the first `count` attempts.
spec fn is_last_undoing(last: Size?, attempts: [Attempt], count: Int, goal: Goal?) -> Bool {
  count <= attempts.size
    and (every j in 0..count { covers(last, undoing_by_command(attempts[j], goal)) })
    and (last is none or any j in 0..count { undoing_by_command(attempts[j], goal) == last })
}

// Gives each attempt its `earlier_undoing`. A task only has its own attempts, so this goes through
// all of them before they're grouped.
pub fn mark_earlier_undoings(edit attempts: List<Attempt>) {
  proved require every attempt in attempts { attempt.earlier_undoing is none }
  claim attempts.size == old attempts.size and every i, attempt in attempts {
    attempt == Attempt { ..(old attempts)[i], earlier_undoing: attempt.earlier_undoing }
  }

  claim every i, attempt in attempts {
    is_last_undoing(attempt.earlier_undoing, old attempts, i, attempt.taken_as())
  }

  var by_target = Map<Text, Confirmations>()
  for i in 0..attempts.size {
    invariant every goal: Goal {
      is_last_undoing(last_against(by_target, goal), old attempts, i, goal)
    }

    invariant every _, known in by_target { covers(known.last, known.last_other) }

    goal = attempts[i].taken_as() else continue
    attempts[i].earlier_undoing = last_against(by_target, goal)
    if attempts[i].command?.outcome is some(:confirmed(position, _)) {
      by_target.get_or_insert(goal.target, Confirmations {}).add(goal.state, position)
    }
  }
}

// The reports by which one device obeyed his commands.
data Confirmations {
  last: Size? = none,        // the position of the last one
  state: Text = "",          // the state that it gave
  last_other: Size? = none,  // the position of the last one for any other state
}

fn Confirmations.last_against(self, state: Str) -> Size? {
  if state == @state { @last_other } else { @last }
}

fn Confirmations.add(edit self, state: Text, position: Size) {
  if @last is some(last) and position <= last {
    if state != @state { @last_other = later_of(@last_other, position) }
  } else {
    self = Confirmations { last: position, state, last_other: @last_against(state) }
  }
}

fn last_against(by_target: Map<Text, Confirmations>, goal: Goal) -> Size? {
  by_target.get(goal.target)?.last_against(goal.state)
}

// Whether a command that was spoken before `last` undid the success at that position. This looks
// through all the tasks itself, and takes no attempt's word for it.
spec fn was_undone_by_earlier(success: Size, last: Command, tasks: [Task]) -> Bool {
  any task in tasks, attempt in task.attempts {
    attempt.command is some(earlier)
      and earlier.at < last.at
      and earlier.goal.target == last.goal.target
      and earlier.goal.state != last.goal.state
      and earlier.outcome is :confirmed(later, _)
      and later > success
  }
}

spec fn rests_on_lasting_success(task: Task, took: Duration, tasks: [Task]) -> Bool {
  last_wish(task.attempts) is some(last) and any attempt in task.attempts {
    wish(attempt) is some(command)
      and command.goal == last.goal
      and command.outcome is :confirmed(success, at)
      and took == time_until(task.attempts, at)
      and not was_undone_by_earlier(success, last, tasks)
      and every other in task.attempts {
        not undoes(undoing_by_wrong_order(other, last.goal), success)
      }
  }
}

// **Not undone by his own words.** The success that a task is called done on is one that no earlier
// command then undid, whichever task that's in, and nor did the wrong order for one of its tries.
pub proof fn no_task_is_done_on_an_undone_success(
  reports: [Report],
  linked: [Command],
  gap: Duration,
  index: Size,
) {
  claim if struggles.find_tasks(reports, linked, gap) returns tasks
      and tasks.get(index) is some(task)
      and task.ending() returns :done(took) {
    rests_on_lasting_success(task, took, tasks)
  }

  if struggles.find_tasks(reports, linked, gap) returns tasks
      and tasks.get(index) is some(task)
      and task.ending() returns :done(_)
      and task.attempts.last_where(attempt => wish(attempt) is not none) is some(last)
      and last.command is some(command) {
    prove task.attempts.has(last) and last.at == command.at
    prove every other in tasks, earlier in other.attempts {
      if earlier.command is some(given) and given.at < command.at {
        covers(last.earlier_undoing, undoing_by_command(earlier, command.goal))
      }
    }

    prove every success: Size {
      if was_undone_by_earlier(success, command, tasks) { undoes(last.earlier_undoing, success) }
    }
  }
}
