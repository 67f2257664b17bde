// Groups what the resident said into tasks. A task is one struggle to get something done.
import ./commands { Command, Outcome }
import ./matching
import ./reports { Goal, Report }

pub const default_retry_gap = 30s

// One thing that he said. It has no command if it wasn't understood.
pub data Attempt {
  at: Moment,
  phrase: Text,
  command: Command?,
  target: Text?,  // For a phrase that wasn't understood, this is a guess.
}

pub fn Attempt.goal(self) -> Goal? { @command?.goal }

pub fn Attempt.outcome(self) -> Outcome { @command?.outcome else :failed(:not_understood) }

pub fn Attempt.is_ambiguous(self) -> Bool { @command?.is_ambiguous else (@target is not none) }

fn Attempt.confirmed_at(self) -> Moment? {
  if @outcome() is :confirmed(_, at) { at } else { none }
}

pub data Task { attempts: List<Attempt> } where attempts.size > 0

pub type Ending = done(took: Duration) | waiting | already_so | not_done

pub fn Task.began(self) -> Moment { @attempts[0].at }

// What he wanted is what he asked for last, since a reversal corrects what came before it.
pub fn Task.goal(self) -> Goal? { @attempts.filter_map(attempt => attempt.goal()).last() }

pub fn Task.name(self) -> Text { @goal().map(goal => goal.text()) else "unknown command" }

pub fn Task.is_ambiguous(self) -> Bool { @attempts.any(attempt => attempt.is_ambiguous()) }

// A task takes from his first word until the device reports what he finally asked for.
pub fn Task.ending(self) -> Ending {
  // A task is never done unless a device confirmed what he finally asked for.
  claim if result is :done(_) {
    any attempt in @attempts {
      attempt.outcome() is :confirmed(_, _) and attempt.goal() == @goal()
    }
  }

  understood = @attempts.filter(attempt => attempt.command is not none)
  last = understood.last() else return :not_done
  reversal = understood.find_last_where(attempt => attempt.goal() != last.goal())
  confirmations = understood[(reversal else -1) + 1..].filter_map(attempt => attempt.confirmed_at())

  // If he asked again after a confirmation, it only stands if the device was still in that state.
  timely = confirmations.filter(at => at >= last.at - matching.max_overtake).min()
  standing = if last.outcome() is :already_so { confirmations.max() } else { none }
  if (timely else standing) is some(at) {
    return :done(max(at - @began(), 0s))  // The device's report may have overtaken his words.
  }

  match last.outcome() {
    :waiting => :waiting
    :already_so => :already_so
    :confirmed(_, _) => panic("a confirmation of the last attempt is timely")
    :failed(_) => :not_done
  }
}

// `linked` has the commands in these reports. The tasks are in the order that they began.
pub fn find_tasks(reports: [Report], linked: [Command], gap: Duration) -> List<Task> {
  var attempts = list_attempts(reports, linked)
  guess_targets(edit attempts, gap)
  firsts = first_attempts(attempts, gap)
  var by_first = Map<Size, List<Attempt>>()
  for i, attempt in take attempts { by_first.get_or_insert(firsts[i], []).push(attempt) }
  by_first.map((_, members) => Task { attempts: members })
}

fn list_attempts(reports: [Report], linked: [Command]) -> List<Attempt> {
  claim in_order(result)

  var attempts = List<Attempt>()
  for report in reports {
    if report.event is :garbled(phrase) {
      attempts.push(Attempt { at: report.at, phrase, command: none, target: none })
    }
  }

  for command in linked {
    phrase = command.phrase else continue
    attempts.push(Attempt { at: command.at, phrase, command, target: command.goal.target })
  }

  attempts.sort_by(attempt => attempt.at)
  attempts
}

// A phrase that wasn't understood was probably a try at the command that quickly followed it, or
// else another try at one that hadn't worked.
fn guess_targets(edit attempts: List<Attempt>, gap: Duration) {
  claim attempts.size == old attempts.size
  claim every i in 0..attempts.size { attempts[i].at == (old attempts)[i].at }

  for i in reverse 1..attempts.size {
    if attempts[i - 1].target is none and attempts[i].at - attempts[i - 1].at <= gap {
      attempts[i - 1].target = attempts[i].target
    }
  }

  for i in 1..attempts.size {
    is_retry = attempts[i].at - attempts[i - 1].at <= gap and attempts[i - 1].confirmed_at() is none
    if attempts[i].target is none and is_retry { attempts[i].target = attempts[i - 1].target }
  }
}

spec fn in_order(attempts: [Attempt]) -> Bool {
  every i in 0..attempts.size, j in i..attempts.size { attempts[i].at <= attempts[j].at }
}

spec fn quickly_follows(later: Attempt, earlier: Attempt, gap: Duration) -> Bool {
  later.target == earlier.target and later.at - earlier.at <= gap
}

// An attempt is in the same task as each one for the same target that it quickly follows. If there
// is no such attempt, it begins a task of its own.
spec fn is_grouped(attempts: [Attempt], firsts: [Size], gap: Duration) -> Bool {
  firsts.size <= attempts.size
    and (every i in 0..firsts.size, j in 0..i {
      if quickly_follows(attempts[i], attempts[j], gap) { firsts[i] == firsts[j] }
    })
    and (every i in 0..firsts.size {
      firsts[i] <= i
        and attempts[firsts[i]].target == attempts[i].target
        and (firsts[i] == i or any j in 0..i { quickly_follows(attempts[i], attempts[j], gap) })
    })
}

// For each attempt, returns the position of the one that began its task.
fn first_attempts(attempts: [Attempt], gap: Duration) -> List<Size> {
  proved require in_order(attempts)
  claim is_grouped(attempts, result, gap) and result.size == attempts.size

  var firsts = List<Size>()
  for i in 0..attempts.size {
    firsts.push(if previous_try(attempts, i, gap) is some(previous) { firsts[previous] } else { i })
  }

  firsts
}

// Finds the attempt that the one at `i` quickly repeats or reverses.
fn previous_try(attempts: [Attempt], i: Size, gap: Duration) -> Size? {
  proved require in_order(attempts) and i < attempts.size
  claim if result is some(j) { j < i and quickly_follows(attempts[i], attempts[j], gap) }
  claim every j in 0..i {
    if quickly_follows(attempts[i], attempts[j], gap) { result is some(latest) and j <= latest }
  }

  for earlier in reverse 0..i {
    if attempts[i].at - attempts[earlier].at > gap { break }
    if attempts[earlier].target == attempts[i].target { return earlier }
  }

  none
}
