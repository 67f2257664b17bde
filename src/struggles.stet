// Groups what the resident said into tasks. A task is one struggle to get something done.
import ./commands { Command, Outcome, Waits }
import ./corrections { Mishearing }
import ./matching
import ./reports { Goal, Report }
import ./undoings { covers, undoes, undoing_by_command, was_undone }

pub const default_retry_gap = 30s

// One thing that he said. It has no command if it wasn't understood.
pub data Attempt {
  at: Moment,
  phrase: Text,
  command: Command?,
  target: Text?,                           // For a phrase that wasn't understood, this is a guess.
  mishearing: Frozen<Mishearing>? = none,  // Few have one, so it's kept out of line.

  // The last undoing of what it was taken as, by a command that was spoken before it.
  earlier_undoing: Size? = none,
}

pub fn Attempt.taken_as(self) -> Goal? { @command?.goal }

// What he meant by it.
pub fn Attempt.goal(self) -> Goal? { @mishearing?.meant else @taken_as() }

// Whether it was understood, and he let that stand.
pub fn Attempt.is_wish(self) -> Bool { @command is not none and @mishearing is none }

pub fn Attempt.is_correction(self) -> Bool { @command?.is_correction == true }

// A misheard command keeps its own outcome, which is what its device answers for.
pub fn Attempt.outcome(self) -> Outcome {
  if @mishearing is not none { return :failed(:misheard) }
  @command?.outcome else :failed(:not_understood)
}

pub fn Attempt.is_ambiguous(self) -> Bool {
  command = @command else return @target is not none
  command.is_ambiguous or @mishearing?.is_ambiguous == true
}

fn Attempt.confirmed_at(self) -> Moment? {
  if @outcome() is :confirmed(_, at) { at } else { none }
}

pub data Task { attempts: List<Attempt> } where attempts.size > 0

pub type Ending = done(took: Duration) | waiting | already_so | not_done

pub fn Task.began(self) -> Moment { @attempts[0].at }

// What he wanted is what he asked for last, since a reversal takes back what came before it.
pub fn Task.goal(self) -> Goal? {
  claim result == last_wish(@attempts)?.goal

  @attempts.last_where(attempt => attempt.is_wish())?.taken_as()
}

pub fn Task.name(self) -> Text { @goal().map(goal => goal.text()) else "unknown command" }

pub fn Task.is_ambiguous(self) -> Bool { @attempts.any(attempt => attempt.is_ambiguous()) }

// The attempt's command, unless that was misheard.
pub spec fn wish(attempt: Attempt) -> Command? {
  if attempt.mishearing is none { attempt.command } else { none }
}

// The last command that was understood, and not misheard.
pub spec fn last_wish(attempts: [Attempt]) -> Command? {
  attempts.last_where(attempt => wish(attempt) is not none)?.command
}

// When the attempt at `i` was confirmed, if it was, and he asked for nothing different after it.
spec fn unreversed_success(attempts: [Attempt], i: Int) -> Moment? {
  command = try wish(try attempts.get(i))
  :confirmed(_, at) = command.outcome else return none
  is_reversed = any later in i + 1..attempts.size {
    wish(attempts[later]) is some(other) and other.goal != command.goal
  }

  if is_reversed { none } else { at }
}

spec fn lasting_success(attempts: [Attempt], i: Int) -> Moment? {
  if was_undone(attempts, i) { none } else { unreversed_success(attempts, i) }
}

// Whether a success at that time can be the answer to his last wish, and not what came before it.
spec fn is_fresh(attempts: [Attempt], at: Moment) -> Bool {
  attempts.last_where(attempt => wish(attempt) is not none) is some(last) and at >= last.at - 500ms
}

pub spec fn time_until(attempts: [Attempt], at: Moment) -> Duration {
  if attempts.first() is some(first) and at > first.at { at - first.at } else { 0s }
}

// A task takes from his first word until the device reports what he finally asked for.
pub fn Task.ending(self) -> Ending {
  // **Not left in the dark.** In a task that's done, the last try that the device obeyed asked for
  // what he wanted.
  claim if result is :done(_) {
    every attempt in @attempts {
      if undoing_by_command(attempt, @goal()) is some(position) {
        any other in @attempts {
          other.goal() == @goal() and other.outcome() is :confirmed(later, _) and later >= position
        }
      }
    }
  }

  // **Really done.** A device confirmed what he finally asked for, in a try that wasn't misheard,
  // and that success wasn't reversed or undone. If he asked again later, the device was still in
  // that state. The task took from his first word until that success.
  claim if result is :done(took) {
    any i in 0..@attempts.size {
      lasting_success(@attempts, i) is some(at)
        and (is_fresh(@attempts, at) or last_wish(@attempts)?.outcome == some(:already_so))
        and took == time_until(@attempts, at)
    }
  }

  // **Done is said.** Any such success finishes the task. Of those that answer his last wish, the
  // first one sets the time.
  claim every i in 0..@attempts.size {
    if lasting_success(@attempts, i) is some(at) {
      if is_fresh(@attempts, at) {
        result is :done(took) and took <= time_until(@attempts, at)
      } else if last_wish(@attempts)?.outcome == some(:already_so) {
        result is :done(took) and took >= time_until(@attempts, at)
      }
    }
  }

  // A task that isn't done ends as his last wish did, so it hasn't failed while that has time. But
  // if its success was undone, it's not done, once no try at that wish has time left.
  spec had_success = any i in 0..@attempts.size { unreversed_success(@attempts, i) is not none }
  spec has_time = any attempt in @attempts {
    attempt.goal() == @goal() and attempt.outcome() is :waiting
  }

  claim result is :done(_) or match last_wish(@attempts)?.outcome {
    some(:waiting) => result is :waiting
    some(:already_so) if not had_success => result is :already_so
    some(:failed(_) | :replaced) | none => result is :not_done
    else => if has_time { result is :waiting } else { result is :not_done }
  }

  last = @attempts.last_where(attempt => attempt.is_wish()) else return :not_done
  goal = last.goal() else panic("a wish has a goal")
  confirmations = @confirmations_since_reversal(goal, undoings.last_undoing(@attempts, goal))
  prove every i, attempt in @attempts {
    if unreversed_success(@attempts, i) is not none { attempt.goal() == goal }
  }

  prove every at in confirmations {
    any i in 0..@attempts.size { lasting_success(@attempts, i) == at }
  }

  prove every i in 0..@attempts.size {
    if lasting_success(@attempts, i) is some(at) { confirmations.has(at) }
  }

  // If he asked again after a confirmation, it only stands if the device was still in that state.
  timely = confirmations.filter(at => at >= last.at - matching.max_overtake).min()
  standing = if last.outcome() is :already_so { confirmations.max() } else { none }
  if (timely else standing) is some(at) {
    return :done(max(at - @began(), 0s))  // The device's report may have overtaken his words.
  }

  match last.outcome() {
    :waiting => :waiting
    :already_so if @confirmations_since_reversal(goal).is_empty() => :already_so
    :failed(_) | :replaced => :not_done

    // A success was undone, though a try that still has time may yet bring another.
    :confirmed(_, _) | :already_so => if @awaits(goal) { :waiting } else { :not_done }
  }
}

fn Task.awaits(self, goal: Goal) -> Bool {
  @attempts.any(attempt => attempt.outcome() is :waiting and attempt.goal() == goal)
}

// This leaves out the successes that `undoing` undoes.
fn Task.confirmations_since_reversal(self, goal: Goal, undoing: Size? = none) -> List<Moment> {
  proved require goal == last_wish(@attempts)?.goal
  claim every at in result {
    any i in 0..@attempts.size {
      unreversed_success(@attempts, i) == at
        and @attempts[i].outcome() is :confirmed(position, _)
        and not undoes(undoing, position)
    }
  }

  claim every i, attempt in @attempts {
    if unreversed_success(@attempts, i) is some(at)
        and attempt.outcome() is :confirmed(position, _)
        and not undoes(undoing, position) {
      result.has(at)
    }
  }

  var confirmations = List<Moment>()
  for attempt in reverse @attempts {
    if attempt.is_wish() and attempt.goal() != goal { break }
    :confirmed(success, at) = attempt.outcome() else continue
    if undoings.outlasts(success, undoing) { confirmations.push(at) }
  }

  confirmations
}

// Whether the attempt is what the recognizer reported.
spec fn was_said_as(attempt: Attempt, report: Report) -> Bool {
  attempt.at == report.at and match (report.event, attempt.command) {
    (:garbled(phrase), none) => attempt.phrase == phrase
    (:heard(phrase, goal) | :correction(phrase, goal), some(command)) => attempt.phrase == phrase
      and command.goal == goal
      and command.is_correction == (report.event is :correction(_, _))
    else => false
  }
}

// How many attempts a report should give, if `linked` has the commands.
spec fn attempts_due(said: Report, reports: [Report], linked: [Command]) -> Int {
  if said.event is :garbled(_) {
    reports.count_of(said)
  } else {
    linked.count(command => commands.was_spoken_as(command, said))
  }
}

spec fn attempt_count(tasks: [Task], said: Report) -> Int {
  tasks.sum(task => task.attempts.count(attempt => was_said_as(attempt, said)))
}

// Whether an attempt that was understood has one of the linked commands, with its time, and is
// a try at the device that he meant.
spec fn is_faithful(attempt: Attempt, linked: [Command]) -> Bool {
  command = attempt.command else return true
  linked.has(command)
    and command.phrase == attempt.phrase
    and command.at == attempt.at
    and attempt.target == (attempt.mishearing?.meant else command.goal).target
}

spec fn quickly_follows(later: Attempt, earlier: Attempt, gap: Duration) -> Bool {
  later.target == earlier.target and earlier.at <= later.at and later.at - earlier.at <= gap
}

spec fn is_corrected(attempt: Attempt, attempts: [Attempt], gap: Duration) -> Bool {
  attempt.command is some(command)
    and attempt.mishearing is some(mishearing)
    and command.goal != mishearing.meant
    and any other in attempts {
      other.command is some(correction)
        and correction.is_correction
        and (other.mishearing?.meant else correction.goal) == mishearing.meant
        and quickly_follows(other, attempt, gap)
    }
}

spec fn is_one_struggle(attempts: [Attempt], gap: Duration) -> Bool {
  every i in 1..attempts.size { quickly_follows(attempts[i], attempts[i - 1], gap) }
}

spec fn are_apart(some_tries: [Attempt], other_tries: [Attempt], gap: Duration) -> Bool {
  every a in some_tries, b in other_tries {
    not quickly_follows(a, b, gap) and not quickly_follows(b, a, gap)
  }
}

// **Every try, once.** From the reports to the tasks, each phrase becomes exactly one attempt.
pub proof fn no_try_is_lost_or_doubled(
  reports: [Report],
  waits: Waits,
  now: Moment,
  gap: Duration,
  said: Report,
) {
  require matching.in_order(reports), said.event is :garbled(_) | :heard(_, _) | :correction(_, _)
  claim if commands.link(reports, waits, now) returns linked
      and find_tasks(reports, linked, gap) returns tasks {
    attempt_count(tasks, said) == reports.count_of(said)
  }
}

// `linked` has the commands in these reports. The tasks are in the order that they began.
pub fn find_tasks(reports: [Report], linked: [Command], gap: Duration) -> List<Task> {
  claim every said: Report {
    attempt_count(result, said) == attempts_due(said, reports, linked)
  }

  claim every task in result, attempt in task.attempts { is_faithful(attempt, linked) }

  // **Never accused unasked.** An attempt is only misheard if he soon corrected it, in the same
  // task, to something that it wasn't taken as.
  claim every task in result, attempt in task.attempts {
    if attempt.mishearing is not none { is_corrected(attempt, task.attempts, gap) }
  }

  // **Every earlier command is known.** An attempt knows of each command from before it that its
  // device obeyed, in whatever task, and of none that's made up or from after it.
  claim every task in result, attempt in task.attempts, other in result, earlier in other.attempts {
    if earlier.at < attempt.at {
      covers(attempt.earlier_undoing, undoing_by_command(earlier, attempt.taken_as()))
    }
  }

  claim every task in result, attempt in task.attempts {
    attempt.earlier_undoing is none or any other in result, earlier in other.attempts {
      earlier.at <= attempt.at
        and undoing_by_command(earlier, attempt.taken_as()) == attempt.earlier_undoing
    }
  }

  // **One struggle, one task.** Quick tries at the same device are never in different tasks.
  claim every i in 0..result.size, j in 0..i {
    are_apart(result[i].attempts, result[j].attempts, gap)
  }

  // **One task, one struggle.** Each try in a task quickly follows the last, at the same device.
  claim every task in result { is_one_struggle(task.attempts, gap) }
  claim every i in 1..result.size { result[i - 1].attempts[0].at <= result[i].attempts[0].at }

  // So of a task's tries, only a misheard one can have been taken for another device.
  claim every task in result, attempt in task.attempts {
    if wish(attempt) is some(command) { task.attempts[0].target == command.goal.target }
  }

  var attempts = list_attempts(reports, linked)
  corrections.apply(edit attempts, gap)
  guess_targets(edit attempts, gap)
  spec before = attempts
  prove every attempt in before {
    if attempt.mishearing is not none { is_corrected(attempt, before, gap) }
  }

  undoings.mark_earlier_undoings(edit attempts)
  prove every i in 0..attempts.size, goal: Goal? {
    undoing_by_command(attempts[i], goal) == undoing_by_command(before[i], goal)
  }

  prove every i, attempt in attempts {
    if attempt.mishearing is not none {
      is_corrected(before[i], before, gap) and is_corrected(attempt, attempts, gap)
    }
  }

  spec all = attempts
  tasks = group(attempts, gap)
  proof corrections_stay_with_mistakes(all, tasks, gap)
  tasks
}

proof fn corrections_stay_with_mistakes(all: [Attempt], tasks: [Task], gap: Duration) {
  require every attempt in all {
    if attempt.mishearing is not none { is_corrected(attempt, all, gap) }
  }

  require every task in tasks, attempt in task.attempts { all.has(attempt) }
  require every attempt in all {
    any task in tasks { task.attempts.has(attempt) }
  }

  require every i in 0..tasks.size, j in 0..i {
    are_apart(tasks[i].attempts, tasks[j].attempts, gap)
  }

  claim every task in tasks, attempt in task.attempts {
    if attempt.mishearing is not none { is_corrected(attempt, task.attempts, gap) }
  }
}

// Puts each attempt with the one that began its task.
fn group(take attempts: List<Attempt>, gap: Duration) -> List<Task> {
  proved require in_order(attempts)
  claim every said: Report {
    attempt_count(result, said) == (old attempts).count(attempt => was_said_as(attempt, said))
  }

  claim every task in result, attempt in task.attempts { (old attempts).has(attempt) }
  claim every attempt in old attempts {
    any task in result { task.attempts.has(attempt) }
  }

  claim every i in 0..result.size, j in 0..i {
    are_apart(result[i].attempts, result[j].attempts, gap)
  }

  claim every task in result { is_one_struggle(task.attempts, gap) }
  claim every task in result, attempt in task.attempts { attempt.target == task.attempts[0].target }
  claim every i in 1..result.size { result[i - 1].attempts[0].at <= result[i].attempts[0].at }

  spec all = attempts
  firsts = first_attempts(attempts, gap)
  var by_first = Map<Size, List<Attempt>>()
  for i, attempt in take attempts {
    invariant every said: Report {
      by_first.entry_list().sum(entry => entry.value.count(member => was_said_as(member, said)))
        == all[..i].count(member => was_said_as(member, said))
    }

    invariant every first, members in by_first {
      first < i and members.size > 0 and members[0] == all[first] and is_one_struggle(members, gap)
    }

    invariant every first, members in by_first {
      every member in members {
        any k in 0..i { firsts[k] == first and all[k] == member }
      }
    }

    invariant every k in 0..i {
      by_first.get(firsts[k]) is some(members)
        and members.last() is some(last)
        and all[k].at <= last.at
        and members.has(all[k])
    }

    invariant every k in 1..by_first.size {
      by_first.entry_list()[k - 1].key < by_first.entry_list()[k].key
    }

    by_first.get_or_insert(firsts[i], []).push(attempt)
  }

  spec groups = by_first.entry_list()
  prove every i in 0..groups.size, j in 0..i { groups[j].key < groups[i].key }
  prove every i in 0..groups.size, j in 0..i { are_apart(groups[i].value, groups[j].value, gap) }

  var tasks = List<Task>()
  for _, members in take by_first { tasks.push(Task { attempts: members }) }

  tasks
}

spec fn is_unmarked(attempt: Attempt) -> Bool {
  attempt.mishearing is none and attempt.earlier_undoing is none
}

fn list_attempts(reports: [Report], linked: [Command]) -> List<Attempt> {
  claim in_order(result)
  claim every attempt in result { is_faithful(attempt, linked) and is_unmarked(attempt) }
  claim every said: Report {
    result.count(attempt => was_said_as(attempt, said)) == attempts_due(said, reports, linked)
  }

  var attempts = List<Attempt>()
  for position, report in reports {
    invariant every said: Report {
      attempts.count(attempt => was_said_as(attempt, said))
        == attempts_due(said, reports[..position], [])
    }

    if report.event is :garbled(phrase) {
      attempts.push(Attempt { at: report.at, phrase, command: none, target: none })
    }
  }

  for command in linked {
    invariant every attempt in attempts { is_faithful(attempt, linked) and is_unmarked(attempt) }

    phrase = command.phrase else continue
    attempts.push(Attempt { at: command.at, phrase, command, target: command.goal.target })
  }

  attempts.sort_by(attempt => attempt.at)
  attempts
}

// A phrase that wasn't understood was probably a try at the command that quickly followed it, or
// else another try at one that hadn't worked when he spoke.
fn guess_targets(edit attempts: List<Attempt>, gap: Duration) {
  claim attempts.size == old attempts.size
  claim every i in 0..attempts.size {
    was = (old attempts)[i]
    attempts[i] == Attempt { ..was, target: was.target else attempts[i].target }
  }

  for i in reverse 1..attempts.size {
    if attempts[i - 1].target is none and attempts[i].at - attempts[i - 1].at <= gap {
      attempts[i - 1].target = attempts[i].target
    }
  }

  var confirmed: Moment? = none  // when the command before this phrase was confirmed
  for i in 1..attempts.size {
    if attempts[i - 1].command is not none { confirmed = attempts[i - 1].confirmed_at() }
    had_worked = confirmed is some(at) and at <= attempts[i].at
    is_retry = attempts[i].at - attempts[i - 1].at <= gap and not had_worked
    if attempts[i].target is none and is_retry { attempts[i].target = attempts[i - 1].target }
  }
}

pub spec fn in_order(attempts: [Attempt]) -> Bool {
  every i in 0..attempts.size, j in i..attempts.size { attempts[i].at <= attempts[j].at }
}

// An attempt is in the same task as each one for the same target that it quickly follows. If there
// is no such attempt, it begins a task of its own.
spec fn is_grouped(attempts: [Attempt], firsts: [Size], gap: Duration) -> Bool {
  firsts.size <= attempts.size
    and (every i in 0..firsts.size, j in 0..i {
      if quickly_follows(attempts[i], attempts[j], gap) { firsts[i] == firsts[j] }
    })
    and (every i in 0..firsts.size {
      firsts[i] <= i
        and attempts[firsts[i]].target == attempts[i].target
        and (firsts[i] == i or any j in 0..i { quickly_follows(attempts[i], attempts[j], gap) })
    })
}

// For each attempt, returns the position of the one that began its task.
fn first_attempts(attempts: [Attempt], gap: Duration) -> List<Size> {
  proved require in_order(attempts)
  claim is_grouped(attempts, result, gap) and result.size == attempts.size

  var firsts = List<Size>()
  for i in 0..attempts.size {
    firsts.push(if previous_try(attempts, i, gap) is some(previous) { firsts[previous] } else { i })
  }

  firsts
}

// Finds the attempt that the one at `i` quickly repeats or reverses.
fn previous_try(attempts: [Attempt], i: Size, gap: Duration) -> Size? {
  proved require in_order(attempts) and i < attempts.size
  claim if result is some(j) { j < i and quickly_follows(attempts[i], attempts[j], gap) }
  claim every j in 0..i {
    if quickly_follows(attempts[i], attempts[j], gap) { result is some(latest) and j <= latest }
  }

  for earlier in reverse 0..i {
    if attempts[i].at - attempts[earlier].at > gap { break }
    if attempts[earlier].target == attempts[i].target { return earlier }
  }

  none
}
