// The saved reports. Only this evidence is stored, and never a conclusion, so a report that comes
// late still finds its place.
import server/saved_state
import server/store
import ./reports { Event, Origin, Report }

data Row { origin: Origin, event: Event }

// A report's time, and then its place among all that were saved, which breaks ties.
type Key = (Moment, Int)

pub type State {
  reports: store.Table<Key, Row, store.OnDisk> = store.Table(),
  saved_count: Int = 0,
}

pub State is store.Tables

pub const database = saved_state.Database<State>.new()

pub State is saved_state.Stored {
  fn rules(before: State, after: State, edit tx: saved_state.Tx) {
    reports_are_fixed = after.reports.all_old_rows(before.reports, _ => false)
    tx.guard_rule("a report is never changed or removed", reports_are_fixed)
  }
}

pub fn State.record(edit self, origin: Origin, report: Report) {
  @reports.insert((report.at, @saved_count), Row { origin, event: report.event })
  @saved_count += 1
}
