import time
import zone { Zone }
import ./asking { answer_about, ask, on_day, try_line }
import ./mishearings
import ./questions { Topic }
import ./stories { Step, commands_of, reports_of, second, soon_after, story, struggle, tasks_of }

test "the summary counts tasks and stages, and says what's ambiguous" {
  expect ask(:summary, "{struggle} 100 heard fan on; 200 heard lamp on") == [
    "3 tasks, with 5 attempts.",
    "Done after more tries: 1 task (1 ambiguous).",
    "Not done: 1 task.",
    "Not confirmed, but already in that state: 1 task.",
    "Failed at the recognizer: 1 attempt.",
    "Failed at the hub: 1 attempt.",
    "Failed at the device: 1 attempt (1 ambiguous).",
  ]
}

test "a task that crosses midnight is whole, on the local day that it began" {
  paris = zone.parse_posix("CET-1") else panic("not a zone")
  text = "82790 heard lamp on; 82815 heard lamp on; 82816 state lamp on"
  expect answer_about(:diary, story(text), on_day(1), local: paris)[0]
    == "1970-01-01 23:59:50, lamp on: done in 26.0 seconds, 2 attempts."
  expect answer_about(:diary, story(text), on_day(2), local: paris) == ["Nothing to report."]
}

test "what begins at the stroke of midnight belongs to the new day alone" {
  text = "86400 heard lamp on; 86400 sent lamp on; 86401 state lamp on"
  expect ask(each(Topic.all), text, day: 1) == ["Nothing to report."]
  expect ask(:summary, text, day: 2)[0] == "1 task, with 1 attempt."
  expect ask(:devices, text, day: 2) == ["lamp: obeyed 1 order of 1, typically in 1.0 seconds."]
}

test "an answer begins with the days that it covers" {
  first = time.Date { year: 1970, month: 1, day: 1 }
  expect heading(Period { first, last: first }) == "On 1970-01-01:"
  expect heading(Period { first, last: time.Date { year: 1970, month: 1, day: 7 } })
    == "From 1970-01-01 to 1970-01-07:"
}

test "a command that still has time is blamed in no answer" {
  (text, now) = ("0 heard lamp on; 1 sent lamp on", second(9.0))
  expect ask(:diary, text, now: now) == [
    "1970-01-01 00:00:00, lamp on: still waiting, 1 attempt.",
    try_line(1, "lamp on", "still waiting."),
  ]
  expect ask(:summary, text, now: now) == ["1 task, with 1 attempt.", "Still waiting: 1 task."]
  expect ask(:failures, text, now: now) == ["Nothing to report."]
  expect ask(:times, text, now: now)
    == ["lamp on: 0 tasks done of 1, in 1 attempt. Still waiting: 1 task."]
  expect ask(:devices, text, now: now)
    == ["lamp: obeyed 0 orders of 1.", "  1 time, it was already in that state or still has time."]
}

test "a report that overtakes its command takes no time, and not less" {
  expect ask(:devices, "0 heard lamp on; 1 state lamp on; 1.25 sent lamp on")
    == ["lamp: obeyed 1 order of 1, typically in 0.0 seconds."]
  expect ask(:diary, "0 state lamp on; 0.25 heard lamp on")[0]
    == "1970-01-01 00:00:00, lamp on: done in 0.0 seconds, 1 attempt."
}

// The first whole number in each of the lines that has `marker`, added up.
fn total(lines: [Text], marker: Str) -> Int {
  lines.filter(line => line.contains(marker)).sum(line => {
    line.words().filter_map(word => word.replace(",", "").to_int()).first() else panic("no number")
  })
}

// The numbers in all the labels such as "(2 ambiguous)", added up.
fn total_ambiguous(lines: [Text]) -> Int {
  total(lines.flat_map(line => line.split('(').map(piece => "{piece}")), " ambiguous)")
}

// The proofs end at the commands and the tasks, so this follows them into the sentences.
test "whatever is reported, the answers tell of each try, failure and doubt once" (
  steps: List<Step>,
  seconds_later: u8,
) {
  reports = reports_of(steps)
  now = soon_after(reports, seconds_later)
  period = Period { ..on_day(1), last: time.Date { year: 1970, month: 12, day: 1 } }
  [summary_lines, failures, phrases, devices, times, told] =
    Topic.all.map(topic => answer_about(topic, reports, period, now)) else panic("a new topic")

  linked = commands_of(reports, now: now)
  misheard = mishearings.find(reports)
  spoken = linked.filter(command => {
    command.phrase is some(phrase) and misheard.all(mistake => mistake.phrase != phrase)
  })

  at_recognizer = steps.count(step => step.kind is :garbled) + misheard.size
  expect told.count(line => line.starts_with("  ")) == spoken.size + at_recognizer
  for command in spoken {
    line =
      told.first_where(line => line.contains("\"{command.phrase else ""}\"")) else panic("lost")
    expect line.contains(": confirmed") == (command.outcome is :confirmed(_, _))
    expect line.contains(": still waiting") == (command.outcome is :waiting)
    expect line.contains(": replaced by") == (command.outcome is :replaced)
    expect line.ends_with(" Ambiguous match.") == command.is_ambiguous
  }

  for mistake in misheard {
    is_ambiguous = mistake.has_rival
      or linked.any(command => command.phrase == mistake.phrase and command.is_ambiguous)
    (label, tally) = if is_ambiguous { (" Ambiguous match.", " (1 ambiguous)") } else { ("", "") }
    (quoted, taken_as) = ("\"{mistake.phrase}\"", "taken as {mistake.taken_as.text()}")
    expect told.any(line => line.ends_with("{quoted}, {taken_as}: the recognizer misheard.{label}"))
    expect phrases.filter(line => line.contains(quoted))
      == ["{quoted} was {taken_as}, but you meant {mistake.meant.text()}, 1 time{tally}."]
  }

  expect total(failures, ", the recognizer misheard") == misheard.size
  at_hub = spoken.count(command => command.outcome is :failed(:not_sent | :wrong_order(_)))
  at_device = spoken.count(command => command.outcome is :failed(:no_response | :wrong_state(_)))
  expect total(summary_lines, "Failed at the recognizer") == at_recognizer
  expect total(summary_lines, "Failed at the hub") == at_hub
  expect total(summary_lines, "Failed at the device") == at_device
  expect total(failures, " failed.") == at_recognizer + at_hub + at_device

  expect total(summary_lines, ", with ") == told.count(line => line.starts_with("1970"))
  expect total(summary_lines[1..], " task") == total(summary_lines, ", with ")
  expect total(summary_lines, "Done ") == told.count(line => line.contains(": done in "))
  expect total(summary_lines, "Done ") == total(times, " done of ")

  orders = linked.filter(command => command.ordered is not none)
  expect total(devices, "obeyed") == orders.count(order => order.outcome is :confirmed(_, _))
  expect total(devices, ", replaced by") == orders.count(order => order.outcome is :replaced)
  expect total(devices, ", the device ") == orders.count(order => order.outcome is :failed(_))
}

test "whatever is reported, each answer that counts says how much is in doubt or waiting" (
  steps: List<Step>,
  seconds_later: u8,
) {
  reports = reports_of(steps)
  now = soon_after(reports, seconds_later)
  linked = commands_of(reports, now: now)
  tasks = tasks_of(reports, now: now)

  orders = linked.filter(command => command.ordered is not none)
  expect total_ambiguous(rankings.devices(orders, Map()))
    == orders.count(order => order.is_ambiguous)

  failed = tasks.flat_map(task => task.attempts).filter(attempt => attempt.outcome() is :failed(_))
  expect total_ambiguous(rankings.failures(tasks))
    == failed.count(attempt => attempt.is_ambiguous())

  for lines in [summary(tasks).filter(line => line.contains(" task")), rankings.times(tasks)] {
    expect total_ambiguous(lines) == tasks.count(task => task.is_ambiguous())
    sentences = lines.flat_map(line => line.split('.').map(sentence => "{sentence}"))
    expect total(sentences, "Still waiting") == tasks.count(task => task.ending() is :waiting)
  }
}
