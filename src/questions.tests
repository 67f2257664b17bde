const today = time.Date { year: 2027, month: 1, day: 6 }

fn days(line: Str) -> Text? {
  period = (try parse(line, today)).period
  "{period.first} {period.last}"
}

test "a question names its days" {
  expect days(each("summary", "summary week", "summary 7 days")) == "2026-12-31 2027-01-06"
  expect days(each("summary today", "summary 1 day", " Summary  Today. "))
    == "2027-01-06 2027-01-06"
  expect days("summary yesterday") == "2027-01-05 2027-01-05"
  expect days("summary month") == "2026-12-08 2027-01-06"
  expect days("summary year") == "2026-01-07 2027-01-06"
  expect days("summary 2026-02-28") == "2026-02-28 2026-02-28"
}

test "a line with no topic, or with days that can't be read, isn't a question" {
  line =
    each("", "hello", "summary 0 days", "summary 2026-02-30", "summary 9223372036854775807 days")
  expect days(line) is none
  expect days("summary last week") is none
}
