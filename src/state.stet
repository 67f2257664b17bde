// The saved reports. Only this evidence is stored, and never a conclusion, so a report that comes
// late still finds its place.
import server/saved_state
import server/store
import ./matching
import ./reports { Event, Origin, Report, Signal }

// A sender that gives no boot may use its numbers again, so a copy has to be this near in time.
const copy_window = 5m

data Row { origin: Origin, event: Event, signal: Signal? = none }

// The signal isn't compared, since a device measures it again when it resends a report.
fn Row.is_repeated_by(self, origin: Origin, report: Report) -> Bool {
  @origin == origin and @event == report.event
}

// A report's time, and then its place among all that were saved, which breaks ties.
type Key = (Moment, Int)

data Indexes {
  origin: store.Index<(Text, Int, Moment)>,  // the reports with no boot, by sender, number and time
  boot: store.Index<(Text, Int, Int)>,       // the others, by sender, boot and number
}

Indexes is store.Indexes<Key, Row> {
  fn add_keys(edit self, key: Key, row: Row) {
    match row.origin.boot {
      some(boot) => @boot.add((row.origin.sender, boot, row.origin.sequence))
      none => @origin.add((row.origin.sender, row.origin.sequence, key.0))
    }
  }
}

pub type State {
  reports: store.Table<Key, Row, store.OnDisk, Indexes> = store.Table(),
  saved_count: Int = 0,
}

pub State is store.Tables

pub const database = saved_state.Database<State>.new()

pub State is saved_state.Stored {
  fn rules(before: State, after: State, edit tx: saved_state.Tx) {
    reports_are_fixed = after.reports.all_old_rows(before.reports, _ => false)
    kept_fixed = tx.keeps_rule("a report is never changed or removed", reports_are_fixed)
    proved require kept_fixed
  }
}

// Whether the row at `key` is this report: the same sender, boot, number and event, and if it has
// no boot, within 5 minutes.
spec fn State.has_at(self, key: Key, origin: Origin, report: Report) -> Bool {
  @reports.row(key) is some(row)
    and row.origin == origin
    and row.event == report.event
    and (origin.boot is not none or report.at - 5m <= key.0 <= report.at + 5m)
}

// Whether the row at `key` gives just this report, with its time and its signal.
spec fn State.holds(self, key: Key, report: Report) -> Bool {
  @reports.row(key) is some(row)
    and key.0 == report.at
    and row.event == report.event
    and row.signal == report.signal
}

// The network or a retry can deliver a report twice. Saving both would let it confirm two commands.
pub fn State.record(edit self, origin: Origin, report: Report) {
  // **Nothing dropped.** A report is only left out if that same report is there already.
  claim any key: Key { @has_at(key, origin, report) }

  // **Nothing doubled.** It's saved once at most, and only after a search that found no copy.
  // - That the search misses no copy is only tested.
  claim if State.has_copy(origin: origin, report: report) returned false {
    @reports.differs_only_at(old @reports, (report.at, old @saved_count))
      and @holds((report.at, old @saved_count), report)
  } else {
    State.has_copy(origin: origin, report: report) returned true and identical(self, old self)
  }

  if @has_copy(origin, report) { return }
  row = Row { origin, event: report.event, signal: report.signal }
  @reports.insert((report.at, @saved_count), row)
  @saved_count += 1
}

// A proof doesn't know which rows an index on disk gives, so each one is tested in full.
fn State.has_copy(self, origin: Origin, report: Report) -> Bool {
  if origin.boot is some(boot) {
    return @reports
      .all_with_key(it => it.boot, (origin.sender, boot, origin.sequence))
      .to_list()
      .any(((_, row)) => row.is_repeated_by(origin, report))
  }

  (earliest, latest) = (report.at - copy_window, report.at + copy_window)
  @reports
    .all_by(it => it.origin)
    .from((origin.sender, origin.sequence, earliest))
    .through((origin.sender, origin.sequence, latest))
    .to_list()
    .any(((key, row)) => row.is_repeated_by(origin, report) and earliest <= key.0 <= latest)
}

// Whether the report at `key`, if there is one, is among `found`.
spec fn State.is_among(self, key: Key, found: [Report]) -> Bool {
  @reports.row(key) is none or any report in found { @holds(key, report) }
}

// Returns the reports from `start` up to `end`, in order of time, or none if there are over
// `limit`.
pub fn State.reports_between(self, start: Moment, end: Moment, limit: Size) -> List<Report>? {
  spec count = @reports.count_in(:between(start, end))
  claim (result is none) == (count > limit)

  // **Nothing overlooked.** Every saved report of that time is read, and there are no more.
  claim if result is some(found) {
    found.size == count and matching.in_order(found) and every key: Key {
      if start <= key.0 < end { @is_among(key, found) }
    }
  }

  // **Nothing made up.** Each report is read as it was saved.
  claim if result is some(found) {
    every report in found {
      any key: Key { @holds(key, report) }
    }
  }

  var found = List<Report>()
  for row in @reports.all().from(start).before(end) {
    invariant found.size <= limit and matching.in_order(found)
    invariant every key: Key {
      if _rest.rows_left().has(key) {
        every report in found { report.at <= key.0 }
      } else if start <= key.0 < end {
        @is_among(key, found)
      }
    }

    invariant every report in found {
      any key: Key { @holds(key, report) }
    }

    invariant found.size + _rest.rows_left().size() == count

    if found.size == limit { return none }
    saved = row.value()
    found.push(Report { at: row.key().0, event: saved.event, signal: saved.signal })
  }

  found
}
