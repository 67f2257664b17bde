// Asks the diary about a story, whose time 0 is midnight on 1970-01-01.
import time
import zone { Zone }
import ./answers
import ./commands { Waits }
import ./diary { Diary, Settings }
import ./questions { Period, Question, Topic }
import ./reports { Report }
import ./stories { after_every_wait, story }
import ./struggles

// That day of January 1970.
pub fn on_day(day: time.Day) -> Period {
  date = time.Date { year: 1970, month: 1, day }
  Period { first: date, last: date }
}

// The answer's lines, without its heading.
pub fn answer_about(
  topic: Topic,
  reports: [Report],
  period: Period = on_day(1),
  now: Moment = after_every_wait,
  waits: Waits = Waits {},
  local: Zone = Zone.new_utc(),
) -> List<Text> {
  settings = Settings { waits, retry_gap: struggles.default_retry_gap, zone: local }
  copy answers.answer(
    Question { topic, period },
    Diary(reports, period, settings, now),
    settings,
  )[1..]
}

pub fn ask(
  topic: Topic,
  text: Str,
  day: time.Day = 1,
  now: Moment = after_every_wait,
) -> List<Text> {
  answer_about(topic, story(text), on_day(day), now)
}

// The first day's diary, without the time of a task that began at 0.
pub fn entries_for(text: Str, waits: Waits = Waits {}) -> List<Text> {
  answer_about(:diary, story(text), waits: waits)
    .map(line => line.replace("1970-01-01 00:00:00, ", ""))
}

// The diary's line for an attempt whose phrase is its goal.
pub fn try_line(number: Int, goal: Str, fate: Str) -> Text {
  "  {number}. \"{goal}\", taken as {goal}: {fate}"
}

pub fn correction_line(number: Int, goal: Str, fate: Str) -> Text {
  "  {number}. \"no i said {goal}\", taken as {goal}: {fate}"
}

// The line for a phrase that wasn't understood, and was put in a task with a command.
pub fn guess_line(number: Int, phrase: Str) -> Text {
  doubt = "Ambiguous: only timing puts it in this task."
  "  {number}. \"{phrase}\": the recognizer didn't understand. {doubt}"
}

// The entry for a task of just one try.
pub fn lamp_on_once(ending: Str, fate: Str) -> List<Text> {
  ["lamp on: {ending}, 1 attempt.", try_line(1, "lamp on", fate)]
}

// The fates that are expected most often.
pub const success = "confirmed."
pub const doubtful_success = "confirmed. Ambiguous match."
pub const doubtful_silence = "the device didn't respond. Ambiguous match."
pub const was_misheard = "the recognizer misheard."
pub const was_replaced = "replaced by a later order."
pub const was_already_so = "not confirmed, but it was already in that state."
