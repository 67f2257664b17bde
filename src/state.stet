// The saved reports. Only this evidence is stored, and never a conclusion, so a report that comes
// late still finds its place.
import server/saved_state
import server/store
import ./reports { Event, Origin, Report }

// Senders may number from the start again after a reboot, so a copy has to be this near in time.
const copy_window = 5m

data Row { origin: Origin, event: Event }

// A report's time, and then its place among all that were saved, which breaks ties.
type Key = (Moment, Int)

data Indexes { origin: store.Index<(Text, Int, Moment)> }

Indexes is store.Indexes<Key, Row> {
  fn add_keys(edit self, key: Key, row: Row) {
    @origin.add((row.origin.sender, row.origin.sequence, key.0))
  }
}

pub type State {
  reports: store.Table<Key, Row, store.OnDisk, Indexes> = store.Table(),
  saved_count: Int = 0,
}

pub State is store.Tables

pub const database = saved_state.Database<State>.new()

pub State is saved_state.Stored {
  fn rules(before: State, after: State, edit tx: saved_state.Tx) {
    reports_are_fixed = after.reports.all_old_rows(before.reports, _ => false)
    tx.guard_rule("a report is never changed or removed", reports_are_fixed)

    saved_once = after.reports.all_changes(before.reports, (key, _, new_row) => {
      if new_row is some(row) { after.is_unique(key, row) } else { true }
    })

    tx.guard_rule("a report is saved only once", saved_once)
  }
}

// Whether no other row is a copy of the one at `key`. This checks `has_copy`, so it doesn't use it.
fn State.is_unique(self, key: Key, row: Row) -> Bool {
  @reports
    .all_by(it => it.origin)
    .from((row.origin.sender, row.origin.sequence, key.0 - 5m))
    .through((row.origin.sender, row.origin.sequence, key.0 + 5m))
    .keys()
    .all(other => other == key or @reports.get(other) != row)
}

// The network or a retry can deliver a report twice. Saving both would let it confirm two commands.
pub fn State.record(edit self, origin: Origin, report: Report) {
  if @has_copy(origin, report) { return }
  @reports.insert((report.at, @saved_count), Row { origin, event: report.event })
  @saved_count += 1
}

fn State.has_copy(self, origin: Origin, report: Report) -> Bool {
  @reports
    .all_by(it => it.origin)
    .from((origin.sender, origin.sequence, report.at - copy_window))
    .through((origin.sender, origin.sequence, report.at + copy_window))
    .any(row => row.value().event == report.event)
}

// Returns the reports from `start` up to `end`, in order of time, and at most `limit` of them.
pub fn State.reports_between(self, start: Moment, end: Moment, limit: Int) -> List<Report> {
  @reports.all()
    .from(start)
    .before(end)
    .limit(limit)
    .map(row => Report { at: row.key().0, event: row.value().event })
}
