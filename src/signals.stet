// How strong each device's radio signal is, by its own reports.
import ./reports { Report, Signal }

// A device whose typical signal is this or less may only need a nearer access point.
const weak: Signal = -80

// Each device's readings, by its name.
pub type Readings = Map<Text, List<Signal>>

// Returns the readings from `start` up to `end`. Each belongs to its report's target, whoever sent
// it.
pub fn readings_between(reports: [Report], start: Moment, end: Moment) -> Readings {
  var readings = Readings()
  for report in reports {
    if report.signal is some(signal)
        and report.event is :reported(goal)
        and start <= report.at < end {
      readings.get_or_insert(goal.target, []).push(signal)
    }
  }

  readings
}

pub data Strength { typical: Signal, worst: Signal, count: Size }

// Of two in the middle, the typical one is the weaker, so that it was really measured.
pub fn strength_of(target: Str, readings: Readings) -> Strength? {
  sorted = (try readings.get(target)).sorted()
  worst = try sorted.first()
  Strength { typical: sorted[(sorted.size - 1) / 2], worst, count: sorted.size }
}

pub fn Strength.describe(self) -> Text {
  count = @count.with_noun("reading", "readings")
  warning = if @typical <= weak { " That's weak." } else { "" }
  "Signal: typically {@typical} dBm, and at worst {@worst} dBm, from {count}.{warning}"
}
