// Pairs requests with the reports that answer them, by content, timing and order. It serves both
// stages, since a phrase waits for the hub's order as an order waits for the device's state.
import ./reports { Event, Report }

// Reports come from different machines, so an answer can overtake its request by this much.
pub const max_overtake = 500ms

// A request that's waiting for a report.
pub data Ask {
  expected: Event,
  at: Moment,
  deadline: Moment,
  has_priority: Bool = true,  // Without it, the ask only gets a report that no other needs.
}

// What each ask was given, in the order of the asks. An answer is a position in the reports.
pub data Matching { answers: List<Size?>, is_ambiguous: List<Bool>, is_taken: List<Bool> }

// The asks and the reports are both in order of time.
pub fn pair(asks: [Ask], reports: [Report]) -> Matching {
  // When reports are too few, the latest tries get them, since he tried again for want of an
  // effect.
  latest_first = List.filled_by(asks.size, i => asks.size - 1 - i)
  winners = assign(asks, reports, latest_first.sorted_by(i => not asks[i].has_priority))

  // The winners then choose again from the earliest on, since like orders are obeyed in turn.
  earliest_first = List.filled_by(asks.size, i => i)
  answers = assign(asks, reports, earliest_first.sorted_by(i => winners[i] is none))

  var is_taken = List.filled(reports.size, false)
  for answer in answers {
    if answer is some(position) { is_taken[position] = true }
  }

  Matching { answers, is_ambiguous: find_ambiguous(asks, reports, answers), is_taken }
}

// Gives each ask, in its turn, the first report that fits it and is still free.
fn assign(asks: [Ask], reports: [Report], turns: [Int]) -> List<Size?> {
  var answers = List<Size?>.filled(asks.size, none), is_taken = List.filled(reports.size, false)
  for turn in turns {
    ask = asks[turn]
    (start, end) = ask.window(reports)
    for position in start..end {
      if not is_taken[position] and reports[position].event == ask.expected {
        answers[turn] = position
        is_taken[position] = true
        break
      }
    }
  }

  answers
}

// If a report that went to one ask came while another was waiting for the same, both are ambiguous.
fn find_ambiguous(asks: [Ask], reports: [Report], answers: [Size?]) -> List<Bool> {
  var is_ambiguous = List.filled(asks.size, false), is_missed = List.filled(reports.size, false)
  for i, ask in asks {
    (start, end) = ask.window(reports)
    for position in start..(answers[i] else end) {
      if reports[position].event == ask.expected {
        is_ambiguous[i] = true
        is_missed[position] = true
      }
    }
  }

  for i, answer in answers {
    if answer is some(position) and is_missed[position] { is_ambiguous[i] = true }
  }

  is_ambiguous
}

// Returns the range of positions of the reports that came in time.
pub fn Ask.window(self, reports: [Report]) -> (Size, Size) {
  start = reports.partition_point(report => report.at < @at - max_overtake)
  end = reports.partition_point(report => report.at <= @deadline)
  (start, end)
}

// For an ask that got no answer, returns the last state that the same stage gave for the same
// target in its place, leaving out the reports that answered other asks.
pub fn Matching.spare(self, ask: Ask, reports: [Report]) -> Text? {
  (start, end) = ask.window(reports)
  for position in reverse start..end {
    if @is_taken[position] { continue }
    match (ask.expected, reports[position].event) {
      (:sent(wanted), :sent(given)) | (:reported(wanted), :reported(given)) => if given.target
          == wanted.target {
        return given.state
      }
      else => {}
    }
  }

  none
}
