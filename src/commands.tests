import ./stories {
  Step, after_every_wait, commands_of, reports_of, second, selections, soon_after, story,
}

fn linked(text: Str, now: Moment = after_every_wait) -> List<Command> {
  commands_of(story(text), now: now)
}

fn outcomes(text: Str, now: Moment = after_every_wait) -> List<Outcome> {
  linked(text, now).map(command => command.outcome)
}

fn labels(text: Str) -> List<Bool> { linked(text).map(command => command.is_ambiguous) }

test "three reports become one command" {
  expect linked("0 heard lamp on; 1 sent lamp on; 2 state lamp on") == [
    Command {
      at: second(0.0),
      goal: Goal { target: "lamp", state: "on" },
      phrase: "lamp on",
      ordered: second(1.0),
      order: 1,
      outcome: :confirmed(2, second(2.0)),
    },
  ]
}

test "a failure is put down to the stage where the trail ends" {
  expect outcomes("0 heard lamp on") == [:failed(:not_sent)]
  expect outcomes("0 heard lamp on; 1 sent lamp on") == [:failed(:no_response)]
  expect outcomes("0 heard lamp on; 1 sent lamp on; 2 state fan on") == [:failed(:no_response)]
  expect outcomes(
    "0 heard blinds up; 1 sent blinds up; 2 state blinds moving; 9 state blinds stuck"
  ) == [:failed(:wrong_state("stuck"))]
}

test "if the hub sends the wrong order, the device that obeys it isn't blamed" {
  expect outcomes("0 heard lamp on; 1 sent lamp off; 2 state lamp off")
    == [:failed(:wrong_order("off")), :confirmed(2, second(2.0))]
}

test "a report for a later command isn't taken for a wrong state" {
  expect outcomes("0 heard fan on; 0 sent fan on; 5 heard fan low; 5 sent fan low; 6 state fan low")
    == [:replaced, :confirmed(4, second(6.0))]
}

test "the device's word is enough if the hub's report was lost" {
  expect outcomes("0 heard lamp on; 2 state lamp on") == [:confirmed(1, second(2.0))]
}

test "the device's time runs from the hub's order" {
  expect outcomes("0 heard lamp on; 5 sent lamp on; 25 state lamp on")
    == [:confirmed(2, second(25.0))]
  expect outcomes("0 heard lamp on; 5 sent lamp on; 25.5 state lamp on") == [:failed(:no_response)]
}

test "nothing is blamed while there's still time" {
  expect outcomes("0 heard lamp on; 1 sent lamp on", now: second(21.0)) == [:waiting]
  expect outcomes("0 heard lamp on; 1 sent lamp on", now: second(21.5)) == [:failed(:no_response)]
  expect outcomes("0 heard lamp on; 1 sent lamp off", now: second(20.0)) == [:waiting, :waiting]
}

test "the hub has its time even if that's longer than a device's" {
  reports = story("0 heard lamp on")
  expect link(reports, Waits { hub: 1m }, second(60.0))[0].outcome == :waiting
  expect link(reports, Waits { hub: 1m }, second(60.5))[0].outcome == :failed(:not_sent)
}

test "a device that was in the requested state within the hour neither succeeds nor is blamed" {
  expect outcomes("0 state lamp on; 3600 heard lamp on; 3600 sent lamp on") == [:already_so]
  expect outcomes("0 state lamp on; 3601 heard lamp on; 3601 sent lamp on")
    == [:failed(:no_response)]
  expect outcomes("0 state lamp on; 1 state lamp off; 9 heard lamp on; 9 sent lamp on")
    == [:failed(:no_response)]
}

test "a wrong order comes before the excuse, and the excuse before a missing or replaced order" {
  text = "0 state lamp on; 10 heard lamp on"
  expect outcomes("{text}; 10 sent lamp off")[0] == :failed(:wrong_order("off"))
  expect outcomes(text) == [:already_so]
  expect outcomes("{text}; 10 sent lamp on; 12 sent lamp off; 13 state lamp off")[0] == :already_so
}

test "a device has no excuse if an earlier command then takes it out of the requested state" {
  misheard = "0 state lamp on; 10 heard lamp off"
  expect outcomes(
    "{misheard}; 10 sent lamp off; 12 heard lamp on; 12 sent lamp on; 13 state lamp off"
  )[1] == :failed(:no_response)
  expect outcomes("{misheard}; 11 heard lamp on; 12 sent lamp off; 13 state lamp off")[1]
    == :failed(:not_sent)
}

test "a device has no excuse if it left the requested state before its order was sent" {
  cause = each("heard", "sent")
  text = "0 state fan on; 10 heard fan on; 11 {cause} fan off; 12 state fan off; 13 sent fan on"
  expect outcomes(text)[0] == :failed(:no_response)
}

test "a device keeps its excuse if it only left the requested state to obey a later command" {
  misheard = "0 state lamp on; 10 heard lamp on; 10 sent lamp on"
  expect outcomes("{misheard}; 12 heard lamp off; 12 sent lamp off; 13 state lamp off")
    == [:already_so, :confirmed(5, second(13.0))]
}

test "the hub's report may overtake the recognizer's" {
  text = "0 sent lamp on; 0.25 heard lamp on; 1 state lamp on"
  expect outcomes(text) == [:confirmed(2, second(1.0))] and labels(text) == [false]
}

test "a state that's reported before its command is an ambiguous match" {
  expect labels("0 state lamp on; 0.25 heard lamp on; 0.5 sent lamp on") == [true]
  expect labels("0 heard lamp on; 1 state lamp on; 3 sent lamp on") == [true]
  expect labels("0 heard lamp on; 1 state lamp on; 1.25 sent lamp on") == [false]
}

test "a timer's order competes with a spoken one for the device's report" {
  text = "0 sent lamp on; 10 heard lamp on; 10 sent lamp on; 11 state lamp on"
  expect outcomes(text) == [:failed(:no_response), :confirmed(3, second(11.0))]
  expect labels(text) == [true, true]
}

test "a try that the hub sent is preferred to a later one that it didn't" {
  text = "0 heard lamp on; 0 sent lamp on; 8 heard lamp on; 9 state lamp on"
  expect outcomes(text) == [:confirmed(3, second(9.0)), :failed(:not_sent)]
  expect labels(text) == [true, true]
}

test "one order for two quick tries is ambiguous" {
  expect labels("0 heard lamp on; 3 heard lamp on; 4 sent lamp on") == [true, true]
}

test "one wrong state that's held against two tries is ambiguous" {
  text = "0 heard bed up; 0 sent bed up; 3 heard bed up; 3 sent bed up; 5 state bed stuck"
  expect outcomes(text) == [:failed(:wrong_state("stuck")), :failed(:wrong_state("stuck"))]
  expect labels(text) == [true, true]
}

test "one wrong order that's held against two tries is ambiguous" {
  text = "0 heard lamp on; 1 heard lamp on; 2 sent lamp off"
  expect outcomes(text)[..2] == [:failed(:wrong_order("off")), :failed(:wrong_order("off"))]
  expect labels(text) == [true, true, false]
}

test "a wrong state is ambiguous if it may be a step toward a later command's" {
  text = "0 sent bed up; 3 sent bed down; 4 state bed moving; 9 state bed down"
  expect outcomes(text) == [:failed(:wrong_state("moving")), :confirmed(3, second(9.0))]
  expect labels(text) == [true, false]
}

test "a wrong state that's reported before its command is an ambiguous match" {
  expect labels("0 state lamp off; 0.25 heard lamp on; 0.25 sent lamp on") == [true]
  expect labels("0 heard lamp on; 1 state lamp off; 4 sent lamp on") == [true]
  expect labels("0 heard lamp on; 1 state lamp off; 1.5 sent lamp on") == [false]
  expect labels("0 heard lamp on; 1 state lamp off; 4 sent lamp on; 5 state lamp off") == [false]
}

test "a wrong state or order is sure if nothing else was waiting to hear of that device" {
  expect labels("0 sent bed up; 3 sent fan on; 5 state bed stuck") == [false, false]
  expect labels("0 sent bed up; 1 state bed up; 3 sent bed down; 5 state bed stuck")
    == [false, false]
  expect labels("0 heard lamp on; 1 heard fan on; 2 sent lamp off") == [false, false, false]
}

// For each command, whose it is and the positions of its orders, as in "his 1 2; timer 4".
fn orders_in(text: Str) -> Text {
  linked(text)
    .map(command => {
      positions = [command.order].filter_map(order => order) + command.repeats
      whose = if command.phrase is none { "timer" } else { "his" }
      whose + positions.map(position => " {position}").join("")
    })
    .join("; ")
}

test "an order is his until the wait for the device ends, which a repeat doesn't put off" {
  expect orders_in("0 heard lamp on; 20 sent lamp on") == "his 1"
  expect orders_in("0 heard lamp on; 20.001 sent lamp on") == "his; timer 1"
  expect orders_in("0 heard lamp on; 1 sent lamp on; 21 sent lamp on; 21.001 sent lamp on")
    == "his 1 2; timer 3"
  expect orders_in("0 heard lamp on; 8 sent lamp on; 28 sent lamp on; 28.001 sent lamp on")
    == "his 1 2; timer 3"
  expect orders_in("0 heard lamp on; 8 sent {each("lamp off", "fan on")}") == "his; timer 1"
}

test "an order is a timer's from half a second after the device first reports that state" {
  obeyed = "0 heard lamp on; 7 state lamp on; 7.25 state lamp on"
  expect orders_in("{obeyed}; 7.5 sent lamp on; 7.501 sent lamp on") == "his 3; timer 4"
  expect orders_in("0 heard lamp on; 1 state {each("lamp off", "fan on")}; 8 sent lamp on")
    == "his 2"
  expect orders_in("0 state lamp on; 1 heard lamp on; 8 sent lamp on") == "his 2"
}

test "an order that a phrase accounts for isn't a repeat or a late one" {
  text = "0 heard lamp on; 0 sent lamp on; 2 heard lamp on; 9 heard lamp on; 9 sent lamp on"
  expect orders_in(text) == "his 1; his; his 4" and labels(text) == [false, false, false]
}

test "the latest command gets a late or repeated order, and one that lacked it is labeled too" {
  late = "0 heard lamp on; 2 heard lamp on; 9 sent lamp on"
  expect orders_in(late) == "his; his 2" and labels(late) == [true, true]
  repeated = "0 heard lamp on; 0 sent lamp on; 2 heard lamp on; 2 sent lamp on; 3 sent lamp on"
  expect orders_in(repeated) == "his 1; his 3 4" and labels(repeated) == [false, true]
}

test "a repeat of one command's order isn't a wrong order for the next" {
  expect outcomes("0 heard lamp on; 0 sent lamp on; 1 heard lamp off; 2 sent lamp on")
    == [:failed(:no_response), :failed(:not_sent)]
}

test "an order is replaced by one that's sent up to the end of its wait, and obeyed" {
  expect outcomes("0 sent bed up; 20 sent bed down; 39 state bed down")[0] == :replaced
  expect outcomes("0 sent bed up; 20.001 sent bed down; 21 state bed down")[0]
    == :failed(:no_response)
  expect outcomes("0 sent bed up; 2 sent bed down; 6 state bed down", now: second(20.0))[0]
    == :waiting
}

test "an order isn't replaced by an earlier one, another device's, or one that wasn't reported" {
  expect outcomes("0 sent bed down; 2 sent bed up; 6 state bed down")[1] == :failed(:no_response)
  expect outcomes("0 sent bed up; 2 sent fan down; 6 state fan down")[0] == :failed(:no_response)
  expect outcomes("0 sent bed up; 2 heard bed down; 6 state bed down")[0] == :failed(:no_response)
}

test "a replaced order keeps its label of doubt" {
  text = "0 heard bed up; 0 sent bed up; 1 sent bed up; 2 sent bed down; 6 state bed down"
  expect outcomes(text)[0] == :replaced and labels(text) == [true, false]
}

test "a repeat replaces an order if it's sent during that order's wait, and obeyed" {
  (down, up) = ("0 heard bed down; 5 sent bed down", "sent bed up")
  expect outcomes("{down}; 6 {up}; 7 sent bed down; 9 state bed down")[1] == :replaced
  expect outcomes("{down}; 6 sent bed down; 7 {up}; 9 state bed down")[1] == :failed(:no_response)
  expect outcomes("{down}; 6 {up}; 7 sent bed down")[1] == :failed(:no_response)
}

test "a device that obeys a repeat of an earlier order loses its excuse, but isn't blamed" {
  earlier = "0 state lamp on; 8 heard lamp off; 8 sent lamp off"
  rest = "10 heard lamp on; 10 sent lamp on; 11 sent lamp off; 14 state lamp off"
  expect outcomes("{earlier}; {rest}; 16 state lamp off")[1] == :replaced
}

test "whatever is reported, marking commands as corrections changes no link" (
  steps: List<Step>,
  seconds_later: u8,
) {
  marked = reports_of(steps)
  plain = reports_of(steps.map(step => Step { ..step, is_correction: false }))
  now = soon_after(plain, seconds_later)
  expect link(marked, Waits {}, now).map(command => Command { ..command, is_correction: false })
    == link(plain, Waits {}, now)
}

// A command's wait for one stage's report, and the time of the report that it got.
data Wait { expected: Event, start: Moment, end: Moment, was_sent: Bool = true, answer: Moment? }

// Each can have a report of its own unless some stretch of time has more like waits than reports.
fn can_all_be_answered(waits: [Wait], reports: [Report]) -> Bool {
  waits.all(first => waits.all(last => {
    within = waits.count(wait => {
      wait.expected == first.expected and first.start <= wait.start and wait.end <= last.end
    })

    within <= reports.count(report => {
      report.event == first.expected and first.start <= report.at <= last.end
    })
  }))
}

// A plain model. Those that were sent come first, and then the latest, and each gets a report
// unless that would leave one of those before it without.
fn expect_fair_shares(waits: [Wait], reports: [Report]) {
  var answered = List<Wait>()
  for wait in waits.reversed().sorted_by(wait => not wait.was_sent) {
    has_room = can_all_be_answered(answered + [wait], reports)
    expect (wait.answer is not none) == has_room
    if has_room { answered.push(wait) }
  }

  // Like tries are answered in order, unless the later one couldn't have waited that long.
  for i, earlier in waits {
    for later in waits[i + 1..].filter(later => later.expected == earlier.expected) {
      (some(first), some(next)) = (earlier.answer, later.answer) else continue
      expect first <= next or first > later.end
    }
  }
}

fn expect_fair_links(reports: [Report]) {
  all = commands_of(reports)
  for_hub = all.filter(command => command.phrase is not none).map(command => Wait {
    expected: :sent(command.goal),
    start: command.at - 500ms,
    end: command.at + 5s,
    answer: if command.is_late { none } else { command.ordered },
  })

  for_device = all.map(command => Wait {
    expected: :reported(command.goal),
    start: command.at - 500ms,
    end: (command.ordered else command.at) + 20s,
    was_sent: command.ordered is not none,
    answer: if command.outcome is :confirmed(_, at) { at } else { none },
  })

  // The matcher relies on this.
  for i, wait in for_device {
    if wait.was_sent { continue }
    expect for_device[..i].all(
      earlier => earlier.expected != wait.expected or earlier.end <= wait.end
    )
  }

  expect_fair_shares(for_hub, reports)
  expect_fair_shares(for_device, reports)
}

type ShortStory = List<Step> where it.size <= 30

test "whatever is reported, as many like tries as possible get a report, in order" (
  steps: ShortStory,
) {
  expect_fair_links(reports_of(steps))
  expect_fair_links(reports_of(steps.map(step => Step { ..step, is_lamp: true, is_on: true })))
}

// An order that overtakes its words, or comes late, can put one wait wholly inside another.
test "as many like tries as possible get a report, even where waits end out of order" {
  lines: List<Text> = [
    "0.6 sent", "1 heard", "1.05 heard", "2 heard", "8 state", "12 heard", "15 state", "20.7 state",
    "20.8 sent", "21.5 heard", "21.8 state", "35 state",
  ]
  for chosen in selections(lines.map(line => "{line} lamp on")) { expect_fair_links(story(chosen)) }
}

data Try { seconds_later: u8, is_on: Bool, hub_ms: u16, device_ms: u16 }

test "if the hub and the device obey each try in time and in turn, each is confirmed" (
  tries: List<Try>,
) {
  var reports = List<Report>(), heard = Moment.epoch(), sent = heard, obeyed = heard
  for one in tries {
    goal = Goal { target: "lamp", state: if one.is_on { "on" } else { "off" } }
    heard += Duration.from_seconds(one.seconds_later % 16)
    sent = max(sent, heard + Duration.from_ms(5_000 - one.hub_ms % 5_001))
    obeyed = max(obeyed, sent + Duration.from_ms(20_000 - one.device_ms % 20_001))
    reports.push(Report { at: heard, event: :heard("", goal) })
    reports.push(Report { at: sent, event: :sent(goal) })
    reports.push(Report { at: obeyed, event: :reported(goal) })
  }

  all = link(reports.sorted_by(report => report.at), Waits {}, obeyed + 1m)
  expect all.size == tries.size
  for command in all {
    expect command.outcome is :confirmed(_, _) and command.ordered is not none
    expect not command.is_late and command.repeats.is_empty()
  }
}

fn confirmed_by(command: Command) -> Size? {
  if command.outcome is :confirmed(position, _) { position } else { none }
}

// A plain model of whether the report at `position` only repeats the state by which its device
// obeyed something later than `command`.
fn is_mere_repeat(position: Int, command: Command, all: [Command], reports: [Report]) -> Bool {
  all.any(other => {
    is_later = match (other.order, command.order) {
      (some(order), some(own)) => order > own or other.repeats.any(repeat => repeat > own)
      else => other.at > command.at
    }

    is_later
      and confirmed_by(other) is some(first)
      and first < position
      and reports[first..position + 1].all(report => {
        :reported(goal) = report.event else return true
        goal == other.goal or goal.target != other.goal.target
      })
      and reports[position].event == :reported(other.goal)
  })
}

fn expect_harmless_repeats(reports: [Report]) {
  all = commands_of(reports)
  positions = List.filled_by(reports.size, position => position)
  for i, command in all {
    strays = positions.filter(position => {
      reports[position].event is :reported(goal)
        and goal.target == command.goal.target
        and goal != command.goal
        and command.at <= reports[position].at <= (command.ordered else command.at) + 20s
        and all.all(other => confirmed_by(other) != position)
    })

    repeats = strays.filter(position => is_mere_repeat(position, command, all, reports))
    if command.outcome is :replaced | :already_so { expect strays == repeats }
    if repeats.is_empty() { continue }

    rest = positions.filter(position => not repeats.has(position)).map(kept => reports[kept])
    without = commands_of(rest)[i]
    if without.outcome is :replaced | :already_so or command.outcome is :replaced | :already_so {
      expect command.outcome == without.outcome and command.is_ambiguous == without.is_ambiguous
    }
  }
}

test "whatever is reported, an order is excused or replaced as it would be without mere repeats" (
  steps: ShortStory,
) {
  expect_harmless_repeats(reports_of(steps))
  expect_harmless_repeats(reports_of(steps.map(step => Step { ..step, is_lamp: true })))
}

// Generated reports seldom repeat a state while an earlier order waits.
test "mere repeats cost an order nothing, for any choice of the reports around it" {
  lines: List<Text> = [
    "0 state lamp on", "8 heard lamp off", "9 state lamp off", "10 heard lamp on",
    "10 sent lamp on", "12 heard lamp off", "12 sent lamp off", "14 state lamp off",
    "15 state lamp dim", "16 heard lamp off", "17 state lamp off", "19 state lamp off",
  ]
  for chosen in selections(lines) { expect_harmless_repeats(story(chosen)) }
}
