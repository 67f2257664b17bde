import ./reports { Goal }

fn lamp_is(state: Str) -> Event { :reported(Goal { target: "lamp", state }) }

fn ask_at(ms: Int, state: Str = "on") -> Ask {
  Ask { expected: lamp_is(state), at: Moment.from_ms(ms), deadline: Moment.from_ms(ms) + 20s }
}

fn report_at(ms: Int, state: Str = "on") -> Report {
  Report { at: Moment.from_ms(ms), event: lamp_is(state) }
}

// Shows each ask's answer, or a dash, and a question mark if it's ambiguous.
fn paired(asks: [Ask], reports: [Report]) -> Text {
  matching = pair(asks, reports)
  List
    .filled_by(asks.size, i => {
      answer = matching.answers[i].map(position => "{position}") else "-"
      if matching.is_ambiguous[i] { "{answer}?" } else { answer }
    })
    .join(" ")
}

test "a report answers an ask only if it says the right thing in time" {
  expect paired([ask_at(1_000)], [report_at(each(500, 1_000, 21_000))]) == "0"
  expect paired([ask_at(1_000)], [report_at(each(499, 21_001))]) == "-"
  expect paired([ask_at(1_000)], [report_at(2_000, "off")]) == "-"
  expect paired([ask_at(1_000)], []) == "-"
  expect paired([], [report_at(0)]) == ""
}

test "one report goes to the latest of three tries, and all are ambiguous" {
  expect paired([ask_at(0), ask_at(4_000), ask_at(8_000)], [report_at(8_500)]) == "-? -? 0?"
}

test "a try that had run out of time is no rival" {
  expect paired([ask_at(0), ask_at(25_000)], [report_at(25_500)]) == "- 0"
}

test "a try that was already answered is no rival" {
  asks = [ask_at(0), ask_at(3_000, "off"), ask_at(6_000)]
  expect paired(asks, [report_at(500), report_at(3_500, "off"), report_at(6_500)]) == "0 1 2"
}

test "a slow device answers in order" {
  expect paired([ask_at(0), ask_at(2_000)], [report_at(3_000), report_at(5_000)]) == "0? 1?"
}

test "a device that repeats itself is answered by its first report" {
  expect paired([ask_at(0)], [report_at(500), report_at(600)]) == "0"
}

test "an ask without priority gives way to an earlier one" {
  asks = [ask_at(0), Ask { ..ask_at(2_000), has_priority: false }]
  expect paired(asks, [report_at(3_000)]) == "0? -?"
}

test "two asks at the same instant don't share a report" {
  expect paired([ask_at(0), ask_at(0)], [report_at(0)]) == "-? 0?"
}
