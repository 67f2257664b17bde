import ./stories { Pause, Step, commands_of, endings, reports_of, second, story, tasks_of }

fn phrases(text: Str) -> Text {
  tasks_of(story(text))
    .map(task => task.attempts.map(attempt => attempt.phrase).join(", "))
    .join(" | ")
}

test "three tries at the same thing are one task with three attempts" {
  text = "0 heard lamp on; 25 heard lamp on; 50 heard lamp on; 50 sent lamp on; 51 state lamp on"
  expect phrases(text) == "lamp on, lamp on, lamp on"
  expect endings(text) == [:done(51s)]
}

test "a try after a longer pause begins a new task" {
  expect phrases("0 heard lamp on; 30 heard lamp on; 60.5 heard lamp on")
    == "lamp on, lamp on | lamp on"
}

test "a command for another device doesn't interrupt a task" {
  expect phrases("0 heard lamp on; 5 heard fan on; 10 heard lamp on") == "lamp on, lamp on | fan on"
}

test "a reversal is part of the task, which is done when the last wish is met" {
  misheard = "0 heard lamp off; 1 state lamp off; 5 heard lamp on"
  expect phrases(misheard) == "lamp off, lamp on"
  expect endings(misheard) == [:not_done]
  expect endings("{misheard}; 6 state lamp on") == [:done(6s)]
}

test "a success that was reversed doesn't finish the task" {
  expect endings(
    "0 heard lamp on; 1 state lamp on; 5 heard lamp off; 6 state lamp off; 9 heard lamp on"
  ) == [:not_done]
}

test "a success still counts after he asks again, unless the device has changed since" {
  expect endings("0 heard lamp on; 1 state lamp on; 5 heard lamp on") == [:done(1s)]
  expect endings("0 heard lamp on; 1 state lamp on; 2 state lamp off; 5 heard lamp on")
    == [:not_done]
}

test "a task isn't done if he asks again to overrule a timer, and the timer wins" {
  timer = "0 heard lamp on; 1 state lamp on; 4 sent lamp off"
  expect endings("{timer}; 5 heard lamp on; 5 sent lamp on; 6 state lamp off") == [:not_done]
}

test "a task is done when a slow device first reports" {
  expect endings("0 heard bed up; 4 heard bed up; 9 state bed up; 13 state bed up") == [:done(9s)]
}

test "a task may be waiting, or have nothing to do" {
  expect endings("0 heard lamp on", now: second(3.0)) == [:waiting]
  expect endings("0 state lamp on; 9 heard lamp on") == [:already_so]
}

test "phrases that weren't understood join the command that follows, as a labeled guess" {
  text = "0 garbled lamb; 20 garbled ramp; 40 heard lamp on; 41 state lamp on"
  expect phrases(text) == "lamb, ramp, lamp on"
  expect endings(text) == [:done(41s)]
  expect tasks_of(story(text))[0].attempts.map(attempt => attempt.is_ambiguous())
    == [true, true, false]
}

test "a phrase that wasn't understood continues a failure, and not a success" {
  expect phrases("0 heard lamp on; 25 garbled lamb; 50 garbled ramp") == "lamp on, lamb, ramp"
  expect phrases("0 heard lamp on; 1 state lamp on; 25 garbled lamb") == "lamp on | lamb"
}

test "a phrase that wasn't understood joins a command up to the retry gap away, and no further" {
  expect phrases("0 garbled lamb; 30 heard lamp on") == "lamb, lamp on"
  expect phrases("0 garbled lamb; 30.5 heard lamp on") == "lamb | lamp on"
  expect phrases("0 heard lamp on; 30 garbled lamb") == "lamp on, lamb"
  expect phrases("0 heard lamp on; 30.5 garbled lamb") == "lamp on | lamb"
}

test "a phrase that wasn't understood, between two commands, joins the one that follows" {
  expect phrases("0 heard fan on; 1 garbled lamb; 20 heard lamp on") == "fan on | lamb, lamp on"
}

// A plain model of the device that the attempt at `i` is a try at.
fn plain_target(all: [Attempt], i: Int) -> Text? {
  if all[i].goal() is some(goal) { return goal.target }
  for next in i + 1..all.size {
    if all[next].at - all[next - 1].at > 30s { break }
    if all[next].goal() is some(goal) { return goal.target }
  }

  for before in reverse 0..i {
    if all[before + 1].at - all[before].at > 30s { break }
    goal = all[before].goal() else continue
    had_worked = all[before].outcome() is :confirmed(_, at) and at <= all[i].at
    return if had_worked { none } else { goal.target }
  }

  none
}

fn expect_plain_guesses(steps: [Step]) {
  all = tasks_of(reports_of(steps))
    .flat_map(task => task.attempts)
    .sorted_by(attempt => (attempt.at, attempt.command is not none, attempt.phrase.to_int() else 0))
  for i, attempt in all { expect attempt.target == plain_target(all, i) }
}

test "whatever is reported, a phrase that wasn't understood goes where a plain model puts it" (
  steps: List<Step>,
) {
  expect_plain_guesses(steps)
}

// Generated reports seldom confirm a command in the middle of such phrases.
test "any three phrases that weren't understood go where a plain model puts them, after a command" {
  heard = Step { pause: :tie, kind: :heard, is_lamp: true, is_on: true, is_correction: false }
  report = each(0..4)
  for first in Pause.all {
    for next in Pause.all {
      for third in Pause.all {
        for pause in Pause.all {
          var run = [first, next, third].map(gap => Step { ..heard, pause: gap, kind: :garbled })
          run.insert(report, Step { ..heard, pause, kind: :reported })
          expect_plain_guesses([heard] + run)
        }
      }
    }
  }
}

test "three tries that were never understood are one task too" {
  text = "0 garbled a; 5 garbled b; 10 garbled c; 99 garbled d"
  expect phrases(text) == "a, b, c | d"
  expect endings(text) == [:not_done, :not_done]
}

test "an order that nobody spoke isn't a task" {
  expect phrases("0 sent lamp on; 1 state lamp on") == ""
}

test "whatever is reported, each phrase is in one task, and a done task has its evidence" (
  steps: List<Step>,
) {
  reports = reports_of(steps)
  linked = commands_of(reports)
  found = tasks_of(reports)

  var spoken = List<Text>()
  for i, step in steps {
    if step.kind is :garbled | :heard { spoken.push("{i}") }
  }

  expect found.flat_map(task => task.attempts.map(attempt => attempt.phrase)).sorted()
    == spoken.sorted()
  expect linked.sum(command => Int(command.ordered is not none) + command.repeats.size)
    == steps.count(step => step.kind is :sent)
  for task in found {
    :done(took) = task.ending() else continue
    goal = task.goal() else panic("a task that's done has a goal")
    expect reports.any(report => {
      report.event == :reported(goal) and max(report.at, task.began()) == task.began() + took
    })
  }
}

test "a misheard attempt is a try at the device that he meant, and no longer at the other" {
  expect phrases("0 heard lamp on; 25 heard fan on; 50 correction lamp on")
    == "lamp on, fan on, no i said lamp on"
  expect phrases("0 heard fan on; 20 heard fan on; 21 correction lamp on; 40 heard fan on")
    == "fan on | fan on, no i said lamp on | fan on"
}

test "a misheard attempt's confirmation finishes no task, even if he then asks for the same" {
  misheard = "0 heard lamp off; 1 state lamp off; 2 correction lamp on"
  expect endings(misheard) == [:not_done]
  expect endings("{misheard}; 4 heard lamp off") == [:already_so]
}

test "a misheard attempt isn't a reversal" {
  mistake = each("lamp off", "fan on")
  expect endings("0 heard lamp on; 1 state lamp on; 4 heard {mistake}; 6 correction lamp on")
    == [:done(1s)]
}
