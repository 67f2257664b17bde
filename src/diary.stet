// What happened in a period, worked out afresh from the saved reports.
import zone { Zone }
import ./commands { Command, Waits }
import ./questions { Period }
import ./reports { Report }
import ./signals { Readings }
import ./struggles { Task }

// A command and its rivals have all had their reports by this long after the words.
pub const settling_time = 1h

// Reports from this long before and after a period are read too, so that what happens around
// midnight is linked as it would be at any other time.
pub const margin = commands.state_memory + settling_time

pub data Settings { waits: Waits, retry_gap: Duration, zone: Zone }

// A task or an order belongs to the period in which it began, and a reading to that of its report.
pub data Diary {
  tasks: List<Task>,
  orders: List<Command>,
  readings: Readings,
  later_tasks: List<Task>,  // `phrases` guesses from the first of these what he meant before it.
}

// Returns the period's first moment, and the first one after it.
pub fn bounds(period: Period, local: Zone) -> (Moment, Moment) {
  end = match period.last.plus_days(1) {
    some(next) => local.start_of_day(next)
    none => local.start_of_day(period.last) + 24h  // The calendar ends with the year 9999.
  }

  (local.start_of_day(period.first), end)
}

// Follows the phrases after `start` until a pause of over `gap`, and returns when that began.
pub fn last_word_from(start: Moment, reports: [Report], gap: Duration) -> Moment {
  var last = start
  for report in reports {
    is_phrase = report.event is :garbled(_) | :heard(_, _) | :correction(_, _)
    if is_phrase and last < report.at <= last + gap { last = report.at }
  }

  last
}

pub fn Diary.new(reports: [Report], period: Period, settings: Settings, now: Moment) -> Diary {
  claim if bounds(period, settings.zone) returns (first, after) {
    every target: Text {
      (result.readings.get(target) else [])
        == reports.filter_map(report => signals.reading_in(report, target, first, after))
    }
  }

  (start, end) = bounds(period, settings.zone)
  var linked = commands.link(reports, settings.waits, now)
  var tasks = struggles.find_tasks(reports, linked, settings.retry_gap)
  later_tasks = tasks.split_off(tasks.partition_point(task => task.began() < end))
  tasks.retain(task => task.began() >= start)
  linked.retain(command => command.ordered is not none and start <= command.at < end)
  readings = signals.readings_between(reports, start, end)
  Diary { tasks, orders: linked, readings, later_tasks }
}

// **Really reported.** The signals that are shown for a device were reported for that device, in
// the period that he asked about.
pub proof fn shown_signals_were_reported(
  reports: [Report],
  period: Period,
  settings: Settings,
  now: Moment,
  target: Text,
) {
  claim if bounds(period, settings.zone) returns (start, end)
      and Diary(reports, period, settings, now) returns diary
      and signals.strength_of(target, diary.readings) returns some(shown) {
    every signal in [shown.typical, shown.worst] {
      any report in reports {
        report.event is :reported(goal)
          and goal.target == target
          and report.signal == signal
          and start <= report.at < end
      }
    }
  }
}
