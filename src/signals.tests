import zone { Zone }
import ./asking { answer_about, ask, on_day }
import ./questions { Topic }
import ./stories { Step, obeyed, ordered, reports_of }

test "a device's entry ends with its signal, and no other answer changes" {
  text = obeyed(0, "lamp on", signal: -60)
    + obeyed(60, "lamp off", signal: -88)
    + obeyed(120, "lamp on", signal: -71)
  expect ask(:devices, text) == [
    "lamp: obeyed 3 orders of 3, typically in 0.9 seconds.",
    "  Signal: typically -71 dBm, and at worst -88 dBm, from 3 readings.",
  ]

  plain = obeyed(0, "lamp on") + obeyed(60, "lamp off") + obeyed(120, "lamp on")
  for topic in Topic.all {
    if topic is not :devices { expect ask(topic, text) == ask(topic, plain) }
  }
}

test "a reading that confirms nothing counts, and of two in the middle the weaker is typical" {
  text = "{ordered(0, "lamp on")} 60 state lamp off with -79"
  ignored: List<Text> = ["lamp: obeyed 0 orders of 1.", "  1 time, the device didn't respond."]
  expect ask(:devices, "{text}; 120 state lamp dim with -80")
    == ignored
      + ["  Signal: typically -80 dBm, and at worst -80 dBm, from 2 readings. That's weak."]
  expect ask(:devices, text)
    == ignored + ["  Signal: typically -79 dBm, and at worst -79 dBm, from 1 reading."]
}

test "a device with no reading has no line for its signal, and one with no order isn't listed" {
  text =
    "{obeyed(0, "fan on")} {obeyed(60, "blinds open", signal: -55)} 120 state door open with -90"
  expect ask(:devices, text) == [
    "blinds: obeyed 1 order of 1, typically in 0.9 seconds.",
    "  Signal: typically -55 dBm, and at worst -55 dBm, from 1 reading.",
    "fan: obeyed 1 order of 1, typically in 0.9 seconds.",
  ]
}

test "a reading belongs to the day of its report, and not that of its order" {
  text = """
    86399.5 heard lamp on; 86399.6 sent lamp on; 86400.5 state lamp on with -85;
    86459.5 heard lamp off; 86459.6 sent lamp off; 86460.5 state lamp off with -65
    """
  entry = "lamp: obeyed 1 order of 1, typically in 0.9 seconds."
  expect ask(:devices, text, day: 1) == [entry]
  expect ask(:devices, text, day: 2)
    == [entry, "  Signal: typically -85 dBm, and at worst -85 dBm, from 2 readings. That's weak."]
}

test "a reading at the stroke of midnight belongs to the new day alone" {
  text =
    "0 sent lamp on; 0 state lamp on with 0; 86400 sent lamp off; 86400 state lamp off with -120"
  expect ask(:devices, text, day: 1)[1..]
    == ["  Signal: typically 0 dBm, and at worst 0 dBm, from 1 reading."]
  expect ask(:devices, text, day: 2)[1..]
    == ["  Signal: typically -120 dBm, and at worst -120 dBm, from 1 reading. That's weak."]
}

// A plain model of a device's line, if it has one. It counts, where the program sorts.
fn signal_lines(target: Str, reports: [Report]) -> List<Text> {
  all = reports
    .filter(report => report.event is :reported(goal) and goal.target == target)
    .filter_map(report => report.signal)
  worst = all.min() else return []
  typical = all.filter(signal => 2 * all.count(other => other <= signal) >= all.size).min()
    else panic("no median")
  count = if all.size == 1 { "1 reading" } else { "{all.size} readings" }
  warning = if typical < -79 { " That's weak." } else { "" }
  ["  Signal: typically {typical} dBm, and at worst {worst} dBm, from {count}.{warning}"]
}

test "whatever is reported around midnight, signals only add each listed device's line for that day" (
  steps: List<Step>,
  seconds_before: u8,
) {
  offset = 24h - Duration.from_seconds(seconds_before % 64)
  reports = reports_of(steps).map(report => Report { ..report, at: report.at + offset })
  plain = reports.map(report => Report { ..report, signal: none })
  for period in [on_day(1), on_day(2)] {
    own = reports.filter(report => Zone.new_utc().to_local(report.at).date == period.first)
    for topic in Topic.all {
      var expected = List<Text>(), ending = List<Text>()
      for line in answer_about(topic, plain, period) {
        if topic is :devices and line.cut_text(": obeyed") is (target, some(_)) {
          expected.append(ending)
          ending = signal_lines(target, own)
        }

        expected.push(line)
      }

      expect answer_about(topic, reports, period) == expected + ending
    }
  }
}
