import time

fn day_length(year: time.Year, month: time.Month, day: time.Day, local: Zone) -> Duration {
  date = time.Date { year, month, day }
  (start, end) = bounds(Period { first: date, last: date }, local)
  end - start
}

test "a day runs from midnight to midnight, even when the clocks change" {
  paris = zone.parse_posix("CET-1CEST,M3.5.0,M10.5.0/3") else panic("not a zone")
  expect day_length(2027, 3, 28, paris) == 23h
  expect day_length(2027, 10, 31, paris) == 25h
  expect day_length(9999, 12, 31, paris) == 24h
}
