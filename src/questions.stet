// Reads the resident's questions. They're short and forgiving, so that he can dictate them.
import time

// The days from `first` through `last`, in the machine's time zone.
pub data Period { first: time.Date, last: time.Date }

pub table Topic | help: Str {
  summary       | "how many tasks were done, and at what stage attempts failed"
  failures      | "which commands fail, and how"
  phrases       | "which phrases get confused"
  devices       | "which devices ignore orders"
  times         | "how long each task really takes"
  diary         | "every task, and what became of each attempt"
}

pub data Question { topic: Topic, period: Period }

// Dictation adds capitals and a final stop, so those are ignored.
pub fn parse(line: Str, today: time.Date) -> Question? {
  text = line.lower_ascii()
  words = text.trim().trim_chars(ascii_set(".?!")).words().list()
  topic = try Topic.from_name(try words.first())
  Question { topic, period: try parse_period(words[1..], today) }
}

fn parse_period(words: [Str], today: time.Date) -> Period? {
  match words {
    [] | ["week"] => last_days(7, today)
    ["month"] => last_days(30, today)
    ["year"] => last_days(365, today)
    [count, "day" | "days"] => last_days(try count.to_int(), today)
    ["today"] => one_day(today)
    ["yesterday"] => one_day(try today.plus_days(-1))
    [date] => one_day(try time.Date.parse(date))
    else => none
  }
}

fn one_day(day: time.Date) -> Period { Period { first: day, last: day } }

fn last_days(count: Int, today: time.Date) -> Period? {
  if count < 1 { return none }
  Period { first: try today.plus_days(1 - count), last: today }
}

pub fn help() -> List<Text> {
  Topic.all.map(topic => "Say {topic.name} for {topic.help}.") + [
    "Then add today, yesterday, week, month, year, a number of days, or a date such as 2027-01-06.",
    "Without one, you get the last week.",
  ]
}
