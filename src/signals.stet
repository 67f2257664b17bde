// How strong each device's radio signal is, by its own reports.
import ./counting { count_within }
import ./reports { Report, Signal }

// A device whose typical signal is this or less may only need a nearer access point.
const weak: Signal = -80

// Each device's readings, by its name.
pub type Readings = Map<Text, List<Signal>>

// The signal that the report gives for that device, if it's from `start` up to `end`.
pub spec fn reading_in(report: Report, target: Str, start: Moment, end: Moment) -> Signal? {
  if report.event is :reported(goal) and goal.target == target and start <= report.at < end {
    report.signal
  } else {
    none
  }
}

// Returns the readings from `start` up to `end`. Each belongs to its report's target, whoever sent
// it.
pub fn readings_between(reports: [Report], start: Moment, end: Moment) -> Readings {
  // **Every reading, once,** and for its own device.
  claim every target: Text {
    (result.get(target) else [])
      == reports.filter_map(report => reading_in(report, target, start, end))
  }

  var readings = Readings()
  for report in reports {
    if report.signal is some(signal)
        and report.event is :reported(goal)
        and start <= report.at < end {
      readings.get_or_insert(goal.target, []).push(signal)
    }
  }

  readings
}

pub data Strength { typical: Signal, worst: Signal, count: Size }

// Of two in the middle, the typical one is the weaker, so that it was really measured.
pub fn strength_of(target: Str, readings: Readings) -> Strength? {
  spec all = readings.get(target) else []
  claim (result is none) == all.is_empty()
  claim if result is some(shown) {
    shown.count == all.size
      and all.has(shown.worst)
      and every signal in all { shown.worst <= signal }
  }

  // Under half are weaker than the typical one, and at most half are stronger.
  claim if result is some(shown) {
    all.has(shown.typical)
      and 2 * all.count(signal => signal < shown.typical) < all.size
      and 2 * all.count(signal => signal > shown.typical) <= all.size
  }

  sorted = (try readings.get(target)).sorted()
  worst = try sorted.first()
  middle = (sorted.size - 1) / 2
  typical = sorted[middle]
  proof count_within(sorted, 0, middle, signal => signal < typical)
  proof count_within(sorted, middle + 1, sorted.size, signal => signal > typical)
  Strength { typical, worst, count: sorted.size }
}

pub fn Strength.describe(self) -> Text {
  count = @count.with_noun("reading", "readings")
  warning = if @typical <= weak { " That's weak." } else { "" }
  "Signal: typically {@typical} dBm, and at worst {@worst} dBm, from {count}.{warning}"
}
