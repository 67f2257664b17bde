import ./asking {
  ask, doubtful_silence, doubtful_success, entries_for, guess_line, lamp_on_once, success, try_line,
  was_already_so, was_replaced,
}
import ./mishearings
import ./stories { Step, commands_of, ordered, reports_of, struggle, tasks_of }

const taken_back = ordered(0, "bed up") + ordered(2, "bed down")

// What became of "lamp on", which he said at 100.
fn fate_of_lamp_on(before: Str, after: Str) -> Text {
  line = ask(:diary, "{before}; {ordered(100, "lamp on")} {after}")
      .first_where(line => line.contains(`"lamp on"`))
    else panic("lost")
  "{line.cut_text("taken as lamp on: ").1 else panic("no fate")}"
}

test "the diary tells each attempt's story, and labels the ambiguous ones" {
  expect ask(:diary, "{struggle} 100 heard fan on; 101 state fan on; 200 garbled hm") == [
    "1970-01-01 00:00:00, lamp on: done in 12.5 seconds, 3 attempts.",
    `  1. "lamb on": the recognizer didn't understand. Ambiguous: only timing puts it in this task.`,
    `  2. "lamp on", taken as lamp on: the device didn't respond. Ambiguous match.`,
    `  3. "lamp on", taken as lamp on: confirmed. Ambiguous match.`,
    "1970-01-01 00:01:40, fan on: done in 1.0 seconds, 1 attempt.",
    `  1. "fan on", taken as fan on: confirmed, though the hub reported no order.`,
    "1970-01-01 00:03:20, unknown command: not done, 1 attempt.",
    `  1. "hm": the recognizer didn't understand.`,
  ]
}

test "retries that weren't understood stay in the task of a slow device" {
  text =
    "{ordered(0, "blinds open")} 5 garbled blind soap; 10 garbled blind soap; 15 state blinds open"
  task: List<Text> = [
    "blinds open: done in 15.0 seconds, 3 attempts.",
    try_line(1, "blinds open", success),
    guess_line(2, "blind soap"),
    guess_line(3, "blind soap"),
  ]
  expect entries_for(text) == task
  expect ask(:failures, text)[0] == "blinds open: 2 of 3 attempts failed."
  expect entries_for("{text}; 20 garbled thank you")
    == task + [
      "1970-01-01 00:00:20, unknown command: not done, 1 attempt.",
      `  1. "thank you": the recognizer didn't understand.`,
    ]
}

// What the hub did.

test "an order that the hub repeats counts once, and is his" {
  (rest, took) =
    each(("1.1 sent lamp on; 2 state lamp on", "2.0"), ("1 state lamp on; 1.1 sent lamp on", "1.0"))
  text = "{ordered(0, "lamp on")} {rest}"
  expect entries_for(text) == lamp_on_once("done in {took} seconds", doubtful_success)
  expect ask(:devices, text) == ["lamp: obeyed 1 order (1 ambiguous) of 1."]
  expect ask(:failures, text) == ["Nothing to report."]
}

test "an order that the hub sends late is his, and the device's time runs from it" {
  text = "0 heard lamp on; 8 sent lamp on"
  reported = each(9, 26)
  expect entries_for("{text}; {reported} state lamp on") == lamp_on_once(
    "done in {reported}.0 seconds",
    "confirmed, though the hub was late. Ambiguous match.",
  )
  expect entries_for(text) == lamp_on_once("not done", doubtful_silence)
}

test "an order that comes after the wait for the device is a timer's" {
  expect entries_for("0 heard lamp on; 25 sent lamp on; 26 state lamp on")
    == lamp_on_once("not done", "the hub sent no order.")
}

test "a success names the wrong order that the hub sent, and is ambiguous" {
  expect entries_for("0 heard lamp on; 0.1 sent lamp off; 10 state lamp on") == lamp_on_once(
    "done in 10.0 seconds",
    "confirmed, though the hub sent off instead. Ambiguous match.",
  )
  expect entries_for("0 heard lamp on; 10 state lamp on")
    == lamp_on_once("done in 10.0 seconds", "confirmed, though the hub reported no order.")
}

// An order that belongs to no phrase is a command of its own, so those are the hub's wrong orders.
test "whatever is reported, a success says truly what the hub did" (steps: List<Step>) {
  reports = reports_of(steps)
  linked = commands_of(reports)
  told = tasks_of(reports).flat_map(task => describe(task, Zone.new_utc()))
  misheard = mishearings.find(reports)
  for command in linked {
    phrase = command.phrase else continue
    is_misheard = misheard.any(mistake => mistake.phrase == phrase)
    if is_misheard or command.outcome is not :confirmed(_, _) { continue }

    wrong = linked.last_where(other => {
      other.phrase is none
        and other.goal.target == command.goal.target
        and command.at - 500ms <= other.at <= command.at + 5s
    })

    line = told.first_where(line => line.contains("\"{phrase}\"")) else panic("lost")
    doubt = if command.is_ambiguous { " Ambiguous match." } else { "" }
    expect line.cut_text(": confirmed").1 == match (command.ordered, wrong) {
      (some(at), _) if at <= command.at + 5s => ".{doubt}"
      (some(_), _) => ", though the hub was late. Ambiguous match."
      (none, some(order)) => ", though the hub sent {order.goal.state} instead. Ambiguous match."
      (none, none) => ", though the hub reported no order.{doubt}"
    }
  }
}

// Orders that a later one replaced.

test "a device isn't blamed for an order that a later one replaced" {
  text = "{taken_back} 6 state bed down"
  expect entries_for(text) == [
    "bed down: done in 6.0 seconds, 2 attempts.",
    try_line(1, "bed up", was_replaced),
    try_line(2, "bed down", success),
  ]
  expect ask(:failures, text) == ["Nothing to report."]
  expect ask(:summary, text) == ["1 task, with 2 attempts.", "Done after more tries: 1 task."]
  expect ask(:devices, text) == [
    "bed: obeyed 1 order of 2, typically in 3.9 seconds.",
    "  1 time, replaced by a later order.",
  ]
}

test "a device that obeys neither order is blamed for both" {
  expect entries_for(taken_back)[1..] == [
    try_line(1, "bed up", "the device didn't respond."),
    try_line(2, "bed down", "the device didn't respond."),
  ]
}

test "a task isn't done if a timer's order replaces his last try" {
  expect entries_for("{ordered(0, "lamp on")} 9 sent lamp off; 10 state lamp off")
    == lamp_on_once("not done", was_replaced)
}

test "a device isn't blamed for an order that a repeat of an earlier one replaced" {
  text = "{ordered(0, "bed down")} {ordered(2, "bed up")} 3 sent bed down; 6 state bed down"
  expect entries_for(text) == [
    "bed up: not done, 2 attempts.",
    try_line(1, "bed down", doubtful_success),
    try_line(2, "bed up", was_replaced),
  ]
  expect ask(:failures, text) == ["Nothing to report."]
}

test "a device that repeats its state isn't blamed for an order that he took back" {
  repeats = "104 state lamp off; 110 state lamp off"
  after = "{ordered(103, "lamp off")} {repeats}"
  expect fate_of_lamp_on("", "{after}; 116 state lamp off") == was_replaced
  expect ask(:failures, "{ordered(100, "lamp on")} {after}; 116 state lamp off")
    == ["Nothing to report."]
  expect fate_of_lamp_on("0 state lamp on", "{after}; 116 state lamp off") == was_already_so
  expect fate_of_lamp_on("", "{after}; 116 state lamp dim") == "the device reported dim instead."
  expect fate_of_lamp_on("", "{repeats}; 116 state lamp off") == "the device reported off instead."
}

test "a device may repeat the state of a timer's order, or of a repeated one, without blame" {
  (before, later) = each(("", "103 sent lamp off"), (ordered(98, "lamp off"), "101 sent lamp off"))
  expect fate_of_lamp_on(before, "{later}; 104 state lamp off; 110 state lamp off") == was_replaced
}

test "a repeated state counts against an order after another state, or if it's an earlier order's" {
  off_instead = "the device reported off instead."
  expect fate_of_lamp_on(
    each("", "0 state lamp on"),
    "{ordered(103, "lamp off")} 104 state lamp off; 107 state lamp dim; 110 state lamp off",
  ) == off_instead
  expect fate_of_lamp_on(ordered(98, "lamp off"), "104 state lamp off; 110 state lamp off")
    == off_instead
}

test "a repeated state doesn't hide a wrong state from before the order that it obeys" {
  after = "102 state lamp dim; {ordered(103, "lamp off")} 104 state lamp off; 110 state lamp off"
  expect fate_of_lamp_on("", after) == "the device reported dim instead."
}

test "if the hub didn't report a later order, a repeat of its state leaves only the excuse standing" {
  after = "103 heard lamp off; 104 state lamp off; 110 state lamp off"
  expect fate_of_lamp_on("0 state lamp on", after) == was_already_so
  expect fate_of_lamp_on("", after) == "the device reported off instead."
}

// Slow devices and hubs.

test "slow blinds that obey each try in turn aren't blamed" {
  tries = ordered(0, "blinds open") + ordered(5, "blinds shut") + ordered(10, "blinds open")
  text = "{tries} 12 state blinds open; 17 state blinds shut; 22 state blinds open"
  expect entries_for(text) == [
    "blinds open: done in 22.0 seconds, 3 attempts.",
    try_line(1, "blinds open", doubtful_success),
    try_line(2, "blinds shut", success),
    try_line(3, "blinds open", doubtful_success),
  ]
  expect ask(:failures, text) == ["Nothing to report."]
  expect ask(:devices, text)
    == ["blinds: obeyed 3 orders (2 ambiguous) of 3, typically in 11.9 seconds."]
}

test "a repeated try only goes without a report if there are too few" {
  twice = ordered(0, "blinds open") + ordered(10, "blinds open")
  expect entries_for("{twice} 15 state blinds open; 25 state blinds open") == [
    "blinds open: done in 15.0 seconds, 2 attempts.",
    try_line(1, "blinds open", doubtful_success),
    try_line(2, "blinds open", doubtful_success),
  ]
  expect entries_for("{twice} 15 state blinds open")[1..]
    == [try_line(1, "blinds open", doubtful_silence), try_line(2, "blinds open", doubtful_success)]

  thrice = twice + ordered(18, "blinds open")
  expect entries_for("{thrice} 19 state blinds open; 35 state blinds open") == [
    "blinds open: done in 19.0 seconds, 3 attempts.",
    try_line(1, "blinds open", doubtful_silence),
    try_line(2, "blinds open", doubtful_success),
    try_line(3, "blinds open", doubtful_success),
  ]
}

test "a repeat that's taken for the next try's order can get a slow device blamed, with a label" {
  text = """
    {ordered(0, "blinds open")} 5.9 sent blinds open; 6 heard blinds open; 10.5 sent blinds open;
    19 state blinds open; 29.5 state blinds open
    """
  expect entries_for(text) == [
    "blinds open: done in 19.0 seconds, 2 attempts.",
    try_line(1, "blinds open", doubtful_silence),
    try_line(2, "blinds open", doubtful_success),
  ]
  expect ask(:devices, text)[0] == "blinds: obeyed 1 order (1 ambiguous) of 2."
}

test "a slow hub that sends each try in turn isn't blamed" {
  text = """
    0 heard lamp on; 3 heard lamp on;
    4 sent lamp on; 4.5 state lamp on; 7 sent lamp on; 7.5 state lamp on
    """
  expect entries_for(text) == [
    "lamp on: done in 4.5 seconds, 2 attempts.",
    try_line(1, "lamp on", doubtful_success),
    try_line(2, "lamp on", doubtful_success),
  ]
}
