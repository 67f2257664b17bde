// Serves the diary over TCP. Each line is a question, and each answer ends with an empty line.
import cores
import net
import server/listener
import server/store
import ./answers
import ./diary { Diary, Settings }
import ./questions { Period, Question }
import ./reports { Report }
import ./state { State, database }

const max_line_size = 256
const max_reports = 1_000_000  // in one question's period

// Dictating the next question can take a while.
pub const options: listener.Options = listener.Options { idle_timeout: 30m, shutdown_timeout: 4s }

// A line that isn't a question doesn't close the connection, since it was probably misheard, and
// no question changes anything.
pub fn handle_connection(edit connection: listener.Connection, settings: Settings) {
  loop {
    connection.mark_idle()  // A shutdown doesn't wait for a connection that is between requests.
    line = connection.read_line(max_line_size).utf8_lossy() catch :too_long {
      connection.skip_line()
      ""  // No question is that long.
    }

    now = Clock.now()
    lines = match questions.parse(line, settings.zone.to_local(now).date) {
      some(question) => look_up(question, settings, now)
      none => questions.help()
    }

    connection.send("{lines.join("\n")}\n\n")
  }
}

// The protocol has no message for the end of a connection.
pub fn send_goodbye(_socket: net.Conn, _reason: listener.EndReason) {}

fn look_up(question: Question, settings: Settings, now: Moment) -> List<Text> {
  found = store.read_state(database.state(), state => {
    read_reports(state, question.period, settings)
  }) catch e {
    Log.line("can't read the reports: {e}")
    return ["Sorry, the saved reports can't be read."]
  }

  reports = found else return ["Sorry, that's too many reports. Ask for fewer days."]

  // Reports are timed as they're received, so this work mustn't hold up the collector's core.
  cores.compute(
    () => answers.answer(question, Diary(reports, question.period, settings, now), settings)
  ) else ["Sorry, the server is busy or stopping."]
}

// Returns the reports that bear on a period, or none if there are too many. A struggle belongs to
// the day that it began, so this reads on for as long as one may have lasted.
fn read_reports(state: State, period: Period, settings: Settings) -> List<Report>? {
  (start, end) = diary.bounds(period, settings.zone)
  var beyond = diary.margin
  loop {
    reports = try state.reports_between(start - diary.margin, end + beyond, max_reports)
    last_word = diary.last_word_from(end, reports, settings.retry_gap)
    if last_word + diary.settling_time <= end + beyond { return reports }
    beyond *= 2
  }
}
