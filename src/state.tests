import ./reports { Goal }
import ./wire

fn State.add(edit self, sender: Str, sequence: Int, seconds: Int, state: Str = "on") {
  event = Event.reported(Goal { target: "lamp", state })
  @record(Origin { sender, sequence }, Report { at: Moment.from_seconds(seconds), event })
}

fn State.times(self, start: Int = 0, end: Int = 9_999) -> List<Int> {
  reports = @reports_between(Moment.from_seconds(start), Moment.from_seconds(end), 99)
  (reports else panic("too many")).map(report => report.at.seconds())
}

test "a copy of a report isn't saved, whether it's timed earlier or later" {
  var state = State {}
  state.add("lamp", 1, 1_000)
  state.add("lamp", 1, each(700, 1_000, 1_300))
  expect state.times() == [1_000]
}

test "a report with another sender, number or content isn't a copy" {
  var state = State {}
  state.add("lamp", 1, 10)
  state.add("plug", 1, 10)
  state.add("lamp", 2, 10)
  state.add("lamp", 1, 10, "off")
  expect state.times() == [10, 10, 10, 10]
}

test "a sender that gives no boot may use a number again after five minutes" {
  var state = State {}
  state.add("lamp", 1, 10)
  state.add("lamp", 1, 311)
  expect state.times() == [10, 311]
}

test "reports are read in order of time, from the start and up to the end" {
  var state = State {}
  for seconds in [30, 10, 40, 20] { state.add("lamp", seconds, seconds) }
  expect state.times(start: 20, end: 40) == [20, 30]
}

// One sender's name begins with the other's, and the times are at the edges of each other's
// windows.
table Sender | text: Str {
  lamp       | "lamp"
  lamp_2     | "lamp 2"
}

table Number | value: Int {
  zero       | 0
  one        | 1
  largest    | 9_223_372_036_854_775_807
}

table Boot | field: Str {
  missing  | ""
  zero     | `"boot":0,`
  one      | `"boot":1,`
  largest  | `"boot":9223372036854775807,`
}

table Time    | offset: Duration {
  start       | 0s
  just_after  | 1us
  inside      | 4m
  edge        | 5m
  past_edge   | 5m + 1us
  second_edge | 10m
  next_day    | 24h
}

type Content = garbled | heard | correction | other_phrase | sent | on | off | other_target

data Delivery {
  sender: Sender,
  boot: Boot,
  number: Number,
  time: Time,
  content: Content,
  signal: Signal? = none,
}

fn Delivery.origin(self) -> Origin {
  fields = "\"from\":\"{@sender.text}\",{@boot.field}\"seq\":{@number.value}"
  wire.parse("\{{fields},\"kind\":\"heard\",\"phrase\":\"\"}", Moment.epoch()).0
}

fn Delivery.report(self) -> Report {
  lamp_on = Goal { target: "lamp", state: "on" }
  event: Event = match @content {
    :garbled => :garbled("lamp on")
    :heard => :heard("lamp on", lamp_on)
    :correction => :correction("lamp on", lamp_on)
    :other_phrase => :heard("light", lamp_on)
    :sent => :sent(lamp_on)
    :on => :reported(lamp_on)
    :off => :reported(Goal { ..lamp_on, state: "off" })
    :other_target => :reported(Goal { ..lamp_on, target: "fan" })
  }

  signal = if event is :reported(_) { @signal } else { none }
  Report { at: Moment.epoch() + @time.offset, event, signal }
}

// A delivery may repeat an earlier one with another time, boot or signal, which few would do by
// chance.
type Step = fresh(Delivery) | again(earlier: u8, time: Time, boot: Boot?, signal: Signal?)

fn deliveries_of(steps: [Step]) -> List<Delivery> {
  var deliveries = List<Delivery>()
  for step in steps {
    match step {
      :fresh(delivery) => deliveries.push(delivery)
      :again(earlier, time, boot, signal) => if not deliveries.is_empty() {
        original = deliveries[Int(earlier) % deliveries.size]
        deliveries.push(Delivery { ..original, time, boot: boot else original.boot, signal })
      }
    }
  }

  deliveries
}

fn expect_plain_list(deliveries: [Delivery]) {
  var state = State {}, kept = List<Delivery>()
  for delivery in deliveries {
    state.record(delivery.origin(), delivery.report())
    is_repeat = kept.any(saved => {
      is_near = saved.time.offset - 5m <= delivery.time.offset <= saved.time.offset + 5m
      saved == Delivery { ..delivery, time: saved.time, signal: saved.signal }
        and (is_near or saved.boot is not :missing)
    })

    if not is_repeat { kept.push(delivery) }
  }

  expect state.reports_between(Moment.epoch(), Moment.epoch() + 48h, 9_999)
    == kept.map(delivery => delivery.report()).sorted_by(report => report.at)
}

test "whatever is delivered, the saved reports are those of a plain list without copies" (
  steps: List<Step>,
) {
  expect_plain_list(deliveries_of(steps))
}

test "a copy is found behind another report with the same number, at any three times" {
  boot = each(Boot.missing, Boot.one)
  first = Delivery { sender: :lamp, boot, number: :one, time: each(Time.all), content: :on }
  other = Delivery { ..first, time: each(Time.all), content: :off }
  expect_plain_list([first, other, Delivery { ..first, time: each(Time.all) }])
}

test "two reports that differ at most in boot and time are saved as the plain list says" {
  first = Delivery { sender: :lamp, boot: each(Boot.all), number: :one, time: :start, content: :on }
  expect_plain_list([first, Delivery { ..first, boot: each(Boot.all), time: each(Time.all) }])
}

test "a command isn't a copy of one that differs only in being a correction" {
  boot = each(Boot.missing, Boot.one)
  plain = Delivery { sender: :lamp, boot, number: :one, time: :start, content: :heard }
  marked = Delivery { ..plain, content: :correction }
  expect_plain_list([plain, marked, plain, marked])
}

test "a report that's resent with another signal is a copy, and keeps the first" {
  boot = each(Boot.missing, Boot.one)
  signals: List<Signal?> = [none, -60, -88]
  plain = Delivery { sender: :lamp, boot, number: :one, time: :start, content: :on }
  first = Delivery { ..plain, signal: each(signals) }
  expect_plain_list([first, Delivery { ..plain, time: :inside, signal: each(signals) }])
}

test "reports are read up to the limit, and none if there are more" {
  var state = State {}
  for seconds in [30, 10, 20] { state.add("lamp", seconds, seconds) }
  expect state.reports_between(Moment.epoch(), Moment.from_seconds(99), 3)?.size == 3
  expect state.reports_between(Moment.epoch(), Moment.from_seconds(99), 2) is none
}

// Makes an edit to a state that has the lamp's first report, and returns the rule that refuses it.
fn refusal(make_edit: fn(edit State, Key, Row)) -> Text {
  var before = State {}
  before.add("lamp", 1, 1_000)
  (key, row) = before.reports.all().to_list()[0]
  var after = copy before, tx = saved_state.fake_tx("", Moment.epoch())
  make_edit(edit after, key, row)
  saved_state.run_rules(before, after, edit tx)
  tx.broken_rule.map(rule => "{rule}") else ""
}

test "the store takes a report that isn't a copy" {
  expect refusal((edit state, _, _) => state.add("lamp", 1, each(699, 1_301))) == ""
  expect refusal((edit state, _, _) => state.add("lamp", 1, 1_000, "off")) == ""
  expect refusal((edit state, _, _) => state.add("lamp", 2, 1_000)) == ""
}

test "the store refuses to change or remove a report" {
  rule = "a report is never changed or removed"
  expect refusal((edit state, key, _) => state.reports.remove(key)) == rule
  expect refusal((edit state, key, row) => state.reports.put(key, Row {
    ..row,
    event: :garbled(""),
  })) == rule
}
