import time
import zone { Zone }
import ./asking {
  answer_about, ask, doubtful_silence, doubtful_success, entries_for, guess_line, lamp_on_once,
  on_day, success, try_line, was_already_so, was_replaced,
}
import ./mishearings
import ./questions { Topic }
import ./reports { Report }
import ./stories {
  Step, commands_of, obeyed, ordered, reports_of, second, soon_after, story, struggle, tasks_of,
}

test "the summary counts tasks and stages, and says what's ambiguous" {
  expect ask(:summary, "{struggle} 100 heard fan on; 200 heard lamp on") == [
    "3 tasks, with 5 attempts.",
    "Done after more tries: 1 task (1 ambiguous).",
    "Not done: 1 task.",
    "Not confirmed, but already in that state: 1 task.",
    "Failed at the recognizer: 1 attempt.",
    "Failed at the hub: 1 attempt.",
    "Failed at the device: 1 attempt (1 ambiguous).",
  ]
}

test "the diary tells each attempt's story, and labels the ambiguous ones" {
  expect ask(:diary, "{struggle} 100 heard fan on; 101 state fan on; 200 garbled hm") == [
    "1970-01-01 00:00:00, lamp on: done in 12.5 seconds, 3 attempts.",
    `  1. "lamb on": the recognizer didn't understand. Ambiguous: only timing puts it in this task.`,
    `  2. "lamp on", taken as lamp on: the device didn't respond. Ambiguous match.`,
    `  3. "lamp on", taken as lamp on: confirmed. Ambiguous match.`,
    "1970-01-01 00:01:40, fan on: done in 1.0 seconds, 1 attempt.",
    `  1. "fan on", taken as fan on: confirmed, though the hub reported no order.`,
    "1970-01-01 00:03:20, unknown command: not done, 1 attempt.",
    `  1. "hm": the recognizer didn't understand.`,
  ]
}

test "a task that crosses midnight is whole, on the local day that it began" {
  paris = zone.parse_posix("CET-1") else panic("not a zone")
  text = "82790 heard lamp on; 82815 heard lamp on; 82816 state lamp on"
  expect answer_about(:diary, story(text), on_day(1), local: paris)[0]
    == "1970-01-01 23:59:50, lamp on: done in 26.0 seconds, 2 attempts."
  expect answer_about(:diary, story(text), on_day(2), local: paris) == ["Nothing to report."]
}

test "what begins at the stroke of midnight belongs to the new day alone" {
  text = "86400 heard lamp on; 86400 sent lamp on; 86401 state lamp on"
  expect ask(each(Topic.all), text, day: 1) == ["Nothing to report."]
  expect ask(:summary, text, day: 2)[0] == "1 task, with 1 attempt."
  expect ask(:devices, text, day: 2) == ["lamp: obeyed 1 order of 1, typically in 1.0 seconds."]
}

test "an answer begins with the days that it covers" {
  first = time.Date { year: 1970, month: 1, day: 1 }
  expect heading(Period { first, last: first }) == "On 1970-01-01:"
  expect heading(Period { first, last: time.Date { year: 1970, month: 1, day: 7 } })
    == "From 1970-01-01 to 1970-01-07:"
}

test "a command that still has time is blamed in no answer" {
  (text, now) = ("0 heard lamp on; 1 sent lamp on", second(9.0))
  expect ask(:diary, text, now: now) == [
    "1970-01-01 00:00:00, lamp on: still waiting, 1 attempt.",
    try_line(1, "lamp on", "still waiting."),
  ]
  expect ask(:summary, text, now: now) == ["1 task, with 1 attempt.", "Still waiting: 1 task."]
  expect ask(:failures, text, now: now) == ["Nothing to report."]
  expect ask(:times, text, now: now)
    == ["lamp on: 0 tasks done of 1, in 1 attempt. Still waiting: 1 task."]
  expect ask(:devices, text, now: now)
    == ["lamp: obeyed 0 orders of 1.", "  1 time, it was already in that state or still has time."]
}

test "a report that overtakes its command takes no time, and not less" {
  expect ask(:devices, "0 heard lamp on; 1 state lamp on; 1.25 sent lamp on")
    == ["lamp: obeyed 1 order of 1, typically in 0.0 seconds."]
  expect ask(:diary, "0 state lamp on; 0.25 heard lamp on")[0]
    == "1970-01-01 00:00:00, lamp on: done in 0.0 seconds, 1 attempt."
}

test "commands are ranked by their failures, and one that never failed is left out" {
  text = """
    {struggle} 100 heard fan on; 101 sent fan off; 200 garbled hm;
    300 heard door open; 301 state door open
    """
  expect ask(:failures, text) == [
    "lamp on: 2 of 3 attempts failed.",
    "  1 time (1 ambiguous), the recognizer didn't understand.",
    "  1 time (1 ambiguous), the device didn't respond.",
    "fan on: 1 of 1 attempt failed.",
    "  1 time, the hub sent off instead.",
    "unknown command: 1 of 1 attempt failed.",
    "  1 time, the recognizer didn't understand.",
  ]
}

test "devices are ranked by the orders that they failed, spoken or not" {
  text = """
    {struggle} 100 sent blinds up; 101 state blinds stuck; 200 sent blinds up; 300 sent blinds up;
    400 heard lamp off; 401 sent lamp off; 403 state lamp off; 500 sent lamp off; 600 heard fan on
    """
  expect ask(:devices, text) == [
    "blinds: obeyed 0 orders of 3.",
    "  2 times, the device didn't respond.",
    "  1 time, the device reported stuck instead.",
    "lamp: obeyed 2 orders (1 ambiguous) of 4, typically in 2.0 seconds.",
    "  1 time (1 ambiguous), the device didn't respond.",
    "  1 time, it was already in that state or still has time.",
  ]
}

test "tasks are ranked by how long they take, from the first try" {
  text = """
    {struggle} 100 heard lamp off; 101 state lamp off; 200 heard lamp on; 202 state lamp on;
    300 heard fan on; 400 heard lamp on; 403 state lamp on
    """
  expect ask(:times, text) == [
    "fan on: 0 tasks done of 1, in 1 attempt. Not done: 1 task.",
    "lamp on: 3 tasks (1 ambiguous) done of 3, in 5 attempts. Typically 3.0 seconds, and at worst 12.5 seconds.",
    "lamp off: 1 task done of 1, in 1 attempt. Typically 1.0 seconds, and at worst 1.0 seconds.",
  ]
}

test "of two times in the middle, the longer is typical" {
  text = "{obeyed(0, "lamp on")} 50 state lamp off; {ordered(100, "lamp on")} 103 state lamp on"
  expect ask(:times, text) == [
    "lamp on: 2 tasks done of 2, in 2 attempts. Typically 3.0 seconds, and at worst 3.0 seconds.",
  ]
  expect ask(:devices, text) == ["lamp: obeyed 2 orders of 2, typically in 2.9 seconds."]
}

test "commands that tie are ranked by name" {
  lines =
    ask(each(Topic.failures, Topic.times), "0 heard tv on; 100 heard lamp on; 200 heard fan on")
  expect lines.filter(line => not line.starts_with(" ")).map(line => line.cut(':').0)
    == ["fan on", "lamp on", "tv on"]
}

test "a command's commonest failure comes first" {
  expect ask(:failures, "{ordered(0, "lamp on")} 100 heard lamp on; 200 heard lamp on") == [
    "lamp on: 3 of 3 attempts failed.",
    "  2 times, the hub sent no order.",
    "  1 time, the device didn't respond.",
  ]
}

test "a task that lost its report to a rival is labeled in the times" {
  expect ask(:times, "0 sent lamp on; 2 heard lamp on; 3 state lamp on")
    == ["lamp on: 0 tasks done of 1, in 1 attempt. Not done: 1 task (1 ambiguous)."]
}

test "a task that hasn't failed isn't ranked as the slowest" {
  (text, now) = ("0 heard fan on; 9 state fan on; 90 heard lamp on", second(99.0))
  expect ask(:times, text, now: now).map(line => line.cut(':').0) == ["fan on", "lamp on"]
}

test "an order that the hub repeats counts once, and is his" {
  (rest, took) =
    each(("1.1 sent lamp on; 2 state lamp on", "2.0"), ("1 state lamp on; 1.1 sent lamp on", "1.0"))
  text = "{ordered(0, "lamp on")} {rest}"
  expect entries_for(text) == lamp_on_once("done in {took} seconds", doubtful_success)
  expect ask(:devices, text) == ["lamp: obeyed 1 order (1 ambiguous) of 1."]
  expect ask(:failures, text) == ["Nothing to report."]
}

test "an order that the hub sends late is his, and the device's time runs from it" {
  text = "0 heard lamp on; 8 sent lamp on"
  reported = each(9, 26)
  expect entries_for("{text}; {reported} state lamp on") == lamp_on_once(
    "done in {reported}.0 seconds",
    "confirmed, though the hub was late. Ambiguous match.",
  )
  expect entries_for(text) == lamp_on_once("not done", doubtful_silence)
}

test "an order that comes after the wait for the device is a timer's" {
  expect entries_for("0 heard lamp on; 25 sent lamp on; 26 state lamp on")
    == lamp_on_once("not done", "the hub sent no order.")
}

const taken_back = ordered(0, "bed up") + ordered(2, "bed down")

test "a device isn't blamed for an order that a later one replaced" {
  text = "{taken_back} 6 state bed down"
  expect entries_for(text) == [
    "bed down: done in 6.0 seconds, 2 attempts.",
    try_line(1, "bed up", was_replaced),
    try_line(2, "bed down", success),
  ]
  expect ask(:failures, text) == ["Nothing to report."]
  expect ask(:summary, text) == ["1 task, with 2 attempts.", "Done after more tries: 1 task."]
  expect ask(:devices, text) == [
    "bed: obeyed 1 order of 2, typically in 3.9 seconds.",
    "  1 time, replaced by a later order.",
  ]
}

test "a device that obeys neither order is blamed for both" {
  expect entries_for(taken_back)[1..] == [
    try_line(1, "bed up", "the device didn't respond."),
    try_line(2, "bed down", "the device didn't respond."),
  ]
}

test "a task isn't done if a timer's order replaces his last try" {
  expect entries_for("{ordered(0, "lamp on")} 9 sent lamp off; 10 state lamp off")
    == lamp_on_once("not done", was_replaced)
}

test "a device isn't blamed for an order that a repeat of an earlier one replaced" {
  text = "{ordered(0, "bed down")} {ordered(2, "bed up")} 3 sent bed down; 6 state bed down"
  expect entries_for(text) == [
    "bed up: not done, 2 attempts.",
    try_line(1, "bed down", doubtful_success),
    try_line(2, "bed up", was_replaced),
  ]
  expect ask(:failures, text) == ["Nothing to report."]
}

test "a success names the wrong order that the hub sent, and is ambiguous" {
  expect entries_for("0 heard lamp on; 0.1 sent lamp off; 10 state lamp on") == lamp_on_once(
    "done in 10.0 seconds",
    "confirmed, though the hub sent off instead. Ambiguous match.",
  )
  expect entries_for("0 heard lamp on; 10 state lamp on")
    == lamp_on_once("done in 10.0 seconds", "confirmed, though the hub reported no order.")
}

// The first whole number in each of the lines that has `marker`, added up.
fn total(lines: [Text], marker: Str) -> Int {
  lines.filter(line => line.contains(marker)).sum(line => {
    line.words().filter_map(word => word.replace(",", "").to_int()).first() else panic("no number")
  })
}

// The numbers in all the labels such as "(2 ambiguous)", added up.
fn total_ambiguous(lines: [Text]) -> Int {
  total(lines.flat_map(line => line.split('(').map(piece => "{piece}")), " ambiguous)")
}

// The proofs end at the commands and the tasks, so this follows them into the sentences.
test "whatever is reported, the answers tell of each try, failure and doubt once" (
  steps: List<Step>,
  seconds_later: u8,
) {
  reports = reports_of(steps)
  now = soon_after(reports, seconds_later)
  period = Period { ..on_day(1), last: time.Date { year: 1970, month: 12, day: 1 } }
  [summary_lines, failures, phrases, devices, times, told] =
    Topic.all.map(topic => answer_about(topic, reports, period, now)) else panic("a new topic")

  linked = commands_of(reports, now: now)
  misheard = mishearings.find(reports)
  spoken = linked.filter(command => {
    command.phrase is some(phrase) and misheard.all(mistake => mistake.phrase != phrase)
  })

  at_recognizer = steps.count(step => step.kind is :garbled) + misheard.size
  expect told.count(line => line.starts_with("  ")) == spoken.size + at_recognizer
  for command in spoken {
    line =
      told.first_where(line => line.contains("\"{command.phrase else ""}\"")) else panic("lost")
    expect line.contains(": confirmed") == (command.outcome is :confirmed(_, _))
    expect line.contains(": still waiting") == (command.outcome is :waiting)
    expect line.contains(": replaced by") == (command.outcome is :replaced)
    expect line.ends_with(" Ambiguous match.") == command.is_ambiguous
  }

  for mistake in misheard {
    is_ambiguous = mistake.has_rival
      or linked.any(command => command.phrase == mistake.phrase and command.is_ambiguous)
    (label, tally) = if is_ambiguous { (" Ambiguous match.", " (1 ambiguous)") } else { ("", "") }
    (quoted, taken_as) = ("\"{mistake.phrase}\"", "taken as {mistake.taken_as.text()}")
    expect told.any(line => line.ends_with("{quoted}, {taken_as}: the recognizer misheard.{label}"))
    expect phrases.filter(line => line.contains(quoted))
      == ["{quoted} was {taken_as}, but you meant {mistake.meant.text()}, 1 time{tally}."]
  }

  expect total(failures, ", the recognizer misheard") == misheard.size
  at_hub = spoken.count(command => command.outcome is :failed(:not_sent | :wrong_order(_)))
  at_device = spoken.count(command => command.outcome is :failed(:no_response | :wrong_state(_)))
  expect total(summary_lines, "Failed at the recognizer") == at_recognizer
  expect total(summary_lines, "Failed at the hub") == at_hub
  expect total(summary_lines, "Failed at the device") == at_device
  expect total(failures, " failed.") == at_recognizer + at_hub + at_device

  expect total(summary_lines, ", with ") == told.count(line => line.starts_with("1970"))
  expect total(summary_lines[1..], " task") == total(summary_lines, ", with ")
  expect total(summary_lines, "Done ") == told.count(line => line.contains(": done in "))
  expect total(summary_lines, "Done ") == total(times, " done of ")

  orders = linked.filter(command => command.ordered is not none)
  expect total(devices, "obeyed") == orders.count(order => order.outcome is :confirmed(_, _))
  expect total(devices, ", replaced by") == orders.count(order => order.outcome is :replaced)
  expect total(devices, ", the device ") == orders.count(order => order.outcome is :failed(_))
}

test "whatever is reported, each answer that counts says how much is in doubt or waiting" (
  steps: List<Step>,
  seconds_later: u8,
) {
  reports = reports_of(steps)
  now = soon_after(reports, seconds_later)
  linked = commands_of(reports, now: now)
  tasks = tasks_of(reports, now: now)

  orders = linked.filter(command => command.ordered is not none)
  expect total_ambiguous(rankings.devices(orders, Map()))
    == orders.count(order => order.is_ambiguous)

  failed = tasks.flat_map(task => task.attempts).filter(attempt => attempt.outcome() is :failed(_))
  expect total_ambiguous(rankings.failures(tasks))
    == failed.count(attempt => attempt.is_ambiguous())

  for lines in [summary(tasks).filter(line => line.contains(" task")), rankings.times(tasks)] {
    expect total_ambiguous(lines) == tasks.count(task => task.is_ambiguous())
    sentences = lines.flat_map(line => line.split('.').map(sentence => "{sentence}"))
    expect total(sentences, "Still waiting") == tasks.count(task => task.ending() is :waiting)
  }
}

// An order that belongs to no phrase is a command of its own, so those are the hub's wrong orders.
test "whatever is reported, a success says truly what the hub did" (steps: List<Step>) {
  reports = reports_of(steps)
  linked = commands_of(reports)
  told = tasks_of(reports).flat_map(task => entries.describe(task, Zone.new_utc()))
  misheard = mishearings.find(reports)
  for command in linked {
    phrase = command.phrase else continue
    is_misheard = misheard.any(mistake => mistake.phrase == phrase)
    if is_misheard or command.outcome is not :confirmed(_, _) { continue }

    wrong = linked.last_where(other => {
      other.phrase is none
        and other.goal.target == command.goal.target
        and command.at - 500ms <= other.at <= command.at + 5s
    })

    line = told.first_where(line => line.contains("\"{phrase}\"")) else panic("lost")
    doubt = if command.is_ambiguous { " Ambiguous match." } else { "" }
    expect line.cut_text(": confirmed").1 == match (command.ordered, wrong) {
      (some(at), _) if at <= command.at + 5s => ".{doubt}"
      (some(_), _) => ", though the hub was late. Ambiguous match."
      (none, some(order)) => ", though the hub sent {order.goal.state} instead. Ambiguous match."
      (none, none) => ", though the hub reported no order.{doubt}"
    }
  }
}

test "a device's entry ends with its signal, and no other answer changes" {
  text = obeyed(0, "lamp on", signal: -60)
    + obeyed(60, "lamp off", signal: -88)
    + obeyed(120, "lamp on", signal: -71)
  expect ask(:devices, text) == [
    "lamp: obeyed 3 orders of 3, typically in 0.9 seconds.",
    "  Signal: typically -71 dBm, and at worst -88 dBm, from 3 readings.",
  ]

  plain = obeyed(0, "lamp on") + obeyed(60, "lamp off") + obeyed(120, "lamp on")
  for topic in Topic.all {
    if topic is not :devices { expect ask(topic, text) == ask(topic, plain) }
  }
}

test "a reading that confirms nothing counts, and of two in the middle the weaker is typical" {
  text = "{ordered(0, "lamp on")} 60 state lamp off with -79"
  ignored: List<Text> = ["lamp: obeyed 0 orders of 1.", "  1 time, the device didn't respond."]
  expect ask(:devices, "{text}; 120 state lamp dim with -80")
    == ignored
      + ["  Signal: typically -80 dBm, and at worst -80 dBm, from 2 readings. That's weak."]
  expect ask(:devices, text)
    == ignored + ["  Signal: typically -79 dBm, and at worst -79 dBm, from 1 reading."]
}

test "a device with no reading has no line for its signal, and one with no order isn't listed" {
  text =
    "{obeyed(0, "fan on")} {obeyed(60, "blinds open", signal: -55)} 120 state door open with -90"
  expect ask(:devices, text) == [
    "blinds: obeyed 1 order of 1, typically in 0.9 seconds.",
    "  Signal: typically -55 dBm, and at worst -55 dBm, from 1 reading.",
    "fan: obeyed 1 order of 1, typically in 0.9 seconds.",
  ]
}

test "a reading belongs to the day of its report, and not that of its order" {
  text = """
    86399.5 heard lamp on; 86399.6 sent lamp on; 86400.5 state lamp on with -85;
    86459.5 heard lamp off; 86459.6 sent lamp off; 86460.5 state lamp off with -65
    """
  entry = "lamp: obeyed 1 order of 1, typically in 0.9 seconds."
  expect ask(:devices, text, day: 1) == [entry]
  expect ask(:devices, text, day: 2)
    == [entry, "  Signal: typically -85 dBm, and at worst -85 dBm, from 2 readings. That's weak."]
}

test "a reading at the stroke of midnight belongs to the new day alone" {
  text =
    "0 sent lamp on; 0 state lamp on with 0; 86400 sent lamp off; 86400 state lamp off with -120"
  expect ask(:devices, text, day: 1)[1..]
    == ["  Signal: typically 0 dBm, and at worst 0 dBm, from 1 reading."]
  expect ask(:devices, text, day: 2)[1..]
    == ["  Signal: typically -120 dBm, and at worst -120 dBm, from 1 reading. That's weak."]
}

// A plain model of a device's line, if it has one. It counts, where the program sorts.
fn signal_lines(target: Str, reports: [Report]) -> List<Text> {
  all = reports
    .filter(report => report.event is :reported(goal) and goal.target == target)
    .filter_map(report => report.signal)
  worst = all.min() else return []
  typical = all.filter(signal => 2 * all.count(other => other <= signal) >= all.size).min()
    else panic("no median")
  count = if all.size == 1 { "1 reading" } else { "{all.size} readings" }
  warning = if typical < -79 { " That's weak." } else { "" }
  ["  Signal: typically {typical} dBm, and at worst {worst} dBm, from {count}.{warning}"]
}

test "whatever is reported around midnight, signals only add each listed device's line for that day" (
  steps: List<Step>,
  seconds_before: u8,
) {
  offset = 24h - Duration.from_seconds(seconds_before % 64)
  reports = reports_of(steps).map(report => Report { ..report, at: report.at + offset })
  plain = reports.map(report => Report { ..report, signal: none })
  for period in [on_day(1), on_day(2)] {
    own = reports.filter(report => Zone.new_utc().to_local(report.at).date == period.first)
    for topic in Topic.all {
      var expected = List<Text>(), ending = List<Text>()
      for line in answer_about(topic, plain, period) {
        if topic is :devices and line.cut_text(": obeyed") is (target, some(_)) {
          expected.append(ending)
          ending = signal_lines(target, own)
        }

        expected.push(line)
      }

      expect answer_about(topic, reports, period) == expected + ending
    }
  }
}

test "slow blinds that obey each try in turn aren't blamed" {
  tries = ordered(0, "blinds open") + ordered(5, "blinds shut") + ordered(10, "blinds open")
  text = "{tries} 12 state blinds open; 17 state blinds shut; 22 state blinds open"
  expect entries_for(text) == [
    "blinds open: done in 22.0 seconds, 3 attempts.",
    try_line(1, "blinds open", doubtful_success),
    try_line(2, "blinds shut", success),
    try_line(3, "blinds open", doubtful_success),
  ]
  expect ask(:failures, text) == ["Nothing to report."]
  expect ask(:devices, text)
    == ["blinds: obeyed 3 orders (2 ambiguous) of 3, typically in 11.9 seconds."]
}

test "a repeated try only goes without a report if there are too few" {
  twice = ordered(0, "blinds open") + ordered(10, "blinds open")
  expect entries_for("{twice} 15 state blinds open; 25 state blinds open") == [
    "blinds open: done in 15.0 seconds, 2 attempts.",
    try_line(1, "blinds open", doubtful_success),
    try_line(2, "blinds open", doubtful_success),
  ]
  expect entries_for("{twice} 15 state blinds open")[1..]
    == [try_line(1, "blinds open", doubtful_silence), try_line(2, "blinds open", doubtful_success)]

  thrice = twice + ordered(18, "blinds open")
  expect entries_for("{thrice} 19 state blinds open; 35 state blinds open") == [
    "blinds open: done in 19.0 seconds, 3 attempts.",
    try_line(1, "blinds open", doubtful_silence),
    try_line(2, "blinds open", doubtful_success),
    try_line(3, "blinds open", doubtful_success),
  ]
}

test "a repeat that's taken for the next try's order can get a slow device blamed, with a label" {
  text = """
    {ordered(0, "blinds open")} 5.9 sent blinds open; 6 heard blinds open; 10.5 sent blinds open;
    19 state blinds open; 29.5 state blinds open
    """
  expect entries_for(text) == [
    "blinds open: done in 19.0 seconds, 2 attempts.",
    try_line(1, "blinds open", doubtful_silence),
    try_line(2, "blinds open", doubtful_success),
  ]
  expect ask(:devices, text)[0] == "blinds: obeyed 1 order (1 ambiguous) of 2."
}

test "a slow hub that sends each try in turn isn't blamed" {
  text = """
    0 heard lamp on; 3 heard lamp on;
    4 sent lamp on; 4.5 state lamp on; 7 sent lamp on; 7.5 state lamp on
    """
  expect entries_for(text) == [
    "lamp on: done in 4.5 seconds, 2 attempts.",
    try_line(1, "lamp on", doubtful_success),
    try_line(2, "lamp on", doubtful_success),
  ]
}

test "retries that weren't understood stay in the task of a slow device" {
  text =
    "{ordered(0, "blinds open")} 5 garbled blind soap; 10 garbled blind soap; 15 state blinds open"
  task: List<Text> = [
    "blinds open: done in 15.0 seconds, 3 attempts.",
    try_line(1, "blinds open", success),
    guess_line(2, "blind soap"),
    guess_line(3, "blind soap"),
  ]
  expect entries_for(text) == task
  expect ask(:failures, text)[0] == "blinds open: 2 of 3 attempts failed."
  expect entries_for("{text}; 20 garbled thank you")
    == task + [
      "1970-01-01 00:00:20, unknown command: not done, 1 attempt.",
      `  1. "thank you": the recognizer didn't understand.`,
    ]
}

// What became of "lamp on", which he said at 100.
fn fate_of_lamp_on(before: Str, after: Str) -> Text {
  line = ask(:diary, "{before}; {ordered(100, "lamp on")} {after}")
      .first_where(line => line.contains(`"lamp on"`))
    else panic("lost")
  "{line.cut_text("taken as lamp on: ").1 else panic("no fate")}"
}

test "a device that repeats its state isn't blamed for an order that he took back" {
  repeats = "104 state lamp off; 110 state lamp off"
  after = "{ordered(103, "lamp off")} {repeats}"
  expect fate_of_lamp_on("", "{after}; 116 state lamp off") == was_replaced
  expect ask(:failures, "{ordered(100, "lamp on")} {after}; 116 state lamp off")
    == ["Nothing to report."]
  expect fate_of_lamp_on("0 state lamp on", "{after}; 116 state lamp off") == was_already_so
  expect fate_of_lamp_on("", "{after}; 116 state lamp dim") == "the device reported dim instead."
  expect fate_of_lamp_on("", "{repeats}; 116 state lamp off") == "the device reported off instead."
}

test "a device may repeat the state of a timer's order, or of a repeated one, without blame" {
  (before, later) = each(("", "103 sent lamp off"), (ordered(98, "lamp off"), "101 sent lamp off"))
  expect fate_of_lamp_on(before, "{later}; 104 state lamp off; 110 state lamp off") == was_replaced
}

test "a repeated state counts against an order after another state, or if it's an earlier order's" {
  off_instead = "the device reported off instead."
  expect fate_of_lamp_on(
    each("", "0 state lamp on"),
    "{ordered(103, "lamp off")} 104 state lamp off; 107 state lamp dim; 110 state lamp off",
  ) == off_instead
  expect fate_of_lamp_on(ordered(98, "lamp off"), "104 state lamp off; 110 state lamp off")
    == off_instead
}

test "a repeated state doesn't hide a wrong state from before the order that it obeys" {
  after = "102 state lamp dim; {ordered(103, "lamp off")} 104 state lamp off; 110 state lamp off"
  expect fate_of_lamp_on("", after) == "the device reported dim instead."
}

test "if the hub didn't report a later order, a repeat of its state leaves only the excuse standing" {
  after = "103 heard lamp off; 104 state lamp off; 110 state lamp off"
  expect fate_of_lamp_on("0 state lamp on", after) == was_already_so
  expect fate_of_lamp_on("", after) == "the device reported off instead."
}
