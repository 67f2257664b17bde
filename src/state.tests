import ./reports { Goal }

fn State.add(edit self, sender: Str, sequence: Int, seconds: Int, state: Str = "on") {
  event = Event.reported(Goal { target: "lamp", state })
  @record(Origin { sender, sequence }, Report { at: Moment.from_seconds(seconds), event })
}

fn State.times(self, start: Int = 0, end: Int = 9_999) -> List<Int> {
  @reports_between(Moment.from_seconds(start), Moment.from_seconds(end), 99)
    .map(report => report.at.seconds())
}

test "a copy of a report isn't saved, whether it's timed earlier or later" {
  var state = State {}
  state.add("lamp", 1, 1_000)
  state.add("lamp", 1, each(700, 1_000, 1_300))
  expect state.times() == [1_000]
}

test "a report with another sender, number or content isn't a copy" {
  var state = State {}
  state.add("lamp", 1, 10)
  state.add("plug", 1, 10)
  state.add("lamp", 2, 10)
  state.add("lamp", 1, 10, "off")
  expect state.times() == [10, 10, 10, 10]
}

test "a sender may use a number again after five minutes" {
  var state = State {}
  state.add("lamp", 1, 10)
  state.add("lamp", 1, 311)
  expect state.times() == [10, 311]
}

test "reports are read in order of time, from the start and up to the end" {
  var state = State {}
  for seconds in [30, 10, 40, 20] { state.add("lamp", seconds, seconds) }
  expect state.times(start: 20, end: 40) == [20, 30]
}
