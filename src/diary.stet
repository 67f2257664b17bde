// What happened in a period, worked out afresh from the saved reports.
import zone { Zone }
import ./commands { Command, Waits }
import ./questions { Period }
import ./reports { Report }
import ./struggles { Task }

// Reports from this long before and after a period are read too, so that what happens around
// midnight is linked as it would be at any other time.
pub const margin = commands.state_memory + 1h

pub data Settings { waits: Waits, retry_gap: Duration, zone: Zone }

// A task or an order belongs to the period in which it began.
pub data Diary { tasks: List<Task>, orders: List<Command> }

// Returns the period's first moment, and the first one after it.
pub fn bounds(period: Period, local: Zone) -> (Moment, Moment) {
  end = match period.last.plus_days(1) {
    some(next) => local.start_of_day(next)
    none => local.start_of_day(period.last) + 24h  // The calendar ends with the year 9999.
  }

  (local.start_of_day(period.first), end)
}

pub fn Diary.new(reports: [Report], period: Period, settings: Settings, now: Moment) -> Diary {
  (start, end) = bounds(period, settings.zone)
  var linked = commands.link(reports, settings.waits, now)
  var tasks = struggles.find_tasks(reports, linked, settings.retry_gap)
  tasks.retain(task => start <= task.began() < end)
  linked.retain(command => command.ordered is not none and start <= command.at < end)
  Diary { tasks, orders: linked }
}
