// Writes a test's reports as a story, such as "0 heard lamp on; 0.1 sent lamp on; 1 state lamp on".
// Each begins with its time in seconds. The phrase for a command is its target and its state.
// "4 correction lamp on" is a correction, whose phrase is "no i said lamp on".
// "1 state lamp on with -71" has a signal.
import ./commands { Command, Waits }
import ./reports { Event, Goal, Report, Signal }
import ./struggles { Ending, Task }

// No story comes near this time, so by then nothing is still waiting.
pub const after_every_wait = Moment.epoch() + 24h * 365

pub fn second(seconds: F64) -> Moment {
  Moment.epoch() + (Duration.from_float_seconds(seconds) else panic("not a time"))
}

pub fn story(text: Str) -> List<Report> {
  text.split(';').filter(line => not line.is_blank()).map(line => {
    (time, rest) = line.trim().cut(' ')
    (what, given) = (rest else "").cut_text(" with ")
    at = second(time.to_float() else panic("no time"))
    Report { at, event: event(what), signal: given.map(number => parse_signal(number)) }
  })
}

// A command, and its order a tenth of a second later.
pub fn ordered(at: Int, goal: Str, kind: Str = "heard") -> Text {
  "{at} {kind} {goal}; {at}.1 sent {goal};"
}

// As `ordered`, and the device's report a second after the words.
pub fn obeyed(at: Int, goal: Str, kind: Str = "heard", signal: Signal? = none) -> Text {
  reading = signal.map(dbm => " with {dbm}") else ""
  "{ordered(at, goal, kind)} {at + 1} state {goal}{reading};"
}

// A correction that's obeyed.
pub fn corrected(at: Int, goal: Str) -> Text { obeyed(at, goal, "correction") }

// A phrase that isn't understood, an order that's ignored, and then one that's obeyed.
pub const struggle = """
  0 garbled lamb on;
  5 heard lamp on; 5 sent lamp on;
  12 heard lamp on; 12 sent lamp on; 12.5 state lamp on;
  """

pub fn commands_of(
  reports: [Report],
  waits: Waits = Waits {},
  now: Moment = after_every_wait,
) -> List<Command> {
  commands.link(reports, waits, now)
}

pub fn tasks_of(
  reports: [Report],
  waits: Waits = Waits {},
  now: Moment = after_every_wait,
) -> List<Task> {
  struggles.find_tasks(reports, commands_of(reports, waits, now), struggles.default_retry_gap)
}

// How each of the story's tasks ended.
pub fn endings(text: Str, now: Moment = after_every_wait) -> List<Ending> {
  tasks_of(story(text), now: now).map(task => task.ending())
}

// A time after the last report, at which some commands may still be waiting.
pub fn soon_after(reports: [Report], seconds: u8) -> Moment {
  (reports.last()?.at else Moment.epoch()) + Duration.from_seconds(seconds % 32)
}

// Every story that can be made by leaving out some of these lines.
pub fn selections(lines: [Text]) -> List<Text> {
  var texts: List<Text> = [""]
  for line in lines { texts += texts.map(text => "{text}{line};") }
  texts
}

fn parse_signal(text: Str) -> Signal { text.to_int() else panic("not a signal") }

fn event(text: Str) -> Event {
  match text.words().list() {
    ["garbled", ..] => :garbled(text.trim_prefix("garbled").trim())
    ["heard", target, state] => :heard("{target} {state}", Goal { target, state })
    ["correction", target, state] =>
      :correction("no i said {target} {state}", Goal { target, state })
    ["sent", target, state] => :sent(Goal { target, state })
    ["state", target, state] => :reported(Goal { target, state })
    else => panic("not an event")
  }
}

// With few devices, states and pauses, the reports often compete.
pub type Kind = garbled | heard | sent | reported

pub table Pause | time: Duration {
  tie           | 0s
  tiny          | 400ms
  short         | 3s
  long          | 18s
  quiet         | 31s
}

pub data Step {
  pause: Pause,
  kind: Kind,
  is_lamp: Bool,
  is_on: Bool,
  is_correction: Bool,
  signal: Signal? = none,
}

pub fn reports_of(steps: [Step]) -> List<Report> {
  var reports = List<Report>(), at = Moment.epoch()
  for i, step in steps {
    at += step.pause.time
    goal = Goal {
      target: if step.is_lamp { "lamp" } else { "fan" },
      state: if step.is_on { "on" } else { "off" },
    }

    reports.push(Report {
      at,
      event: match step.kind {
        :garbled => :garbled("{i}")
        :heard if step.is_correction => :correction("{i}", goal)
        :heard => :heard("{i}", goal)
        :sent => :sent(goal)
        :reported => :reported(goal)
      },
      signal: if step.kind is :reported { step.signal } else { none },
    })
  }

  reports
}
