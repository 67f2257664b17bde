import ./asking { ask }
import ./questions { Topic }
import ./stories { obeyed, ordered, second, struggle }

test "commands are ranked by their failures, and one that never failed is left out" {
  text = """
    {struggle} 100 heard fan on; 101 sent fan off; 200 garbled hm;
    300 heard door open; 301 state door open
    """
  expect ask(:failures, text) == [
    "lamp on: 2 of 3 attempts failed.",
    "  1 time (1 ambiguous), the recognizer didn't understand.",
    "  1 time (1 ambiguous), the device didn't respond.",
    "fan on: 1 of 1 attempt failed.",
    "  1 time, the hub sent off instead.",
    "unknown command: 1 of 1 attempt failed.",
    "  1 time, the recognizer didn't understand.",
  ]
}

test "a command's commonest failure comes first" {
  expect ask(:failures, "{ordered(0, "lamp on")} 100 heard lamp on; 200 heard lamp on") == [
    "lamp on: 3 of 3 attempts failed.",
    "  2 times, the hub sent no order.",
    "  1 time, the device didn't respond.",
  ]
}

test "commands that tie are ranked by name" {
  lines =
    ask(each(Topic.failures, Topic.times), "0 heard tv on; 100 heard lamp on; 200 heard fan on")
  expect lines.filter(line => not line.starts_with(" ")).map(line => line.cut(':').0)
    == ["fan on", "lamp on", "tv on"]
}

test "devices are ranked by the orders that they failed, spoken or not" {
  text = """
    {struggle} 100 sent blinds up; 101 state blinds stuck; 200 sent blinds up; 300 sent blinds up;
    400 heard lamp off; 401 sent lamp off; 403 state lamp off; 500 sent lamp off; 600 heard fan on
    """
  expect ask(:devices, text) == [
    "blinds: obeyed 0 orders of 3.",
    "  2 times, the device didn't respond.",
    "  1 time, the device reported stuck instead.",
    "lamp: obeyed 2 orders (1 ambiguous) of 4, typically in 2.0 seconds.",
    "  1 time (1 ambiguous), the device didn't respond.",
    "  1 time, it was already in that state or still has time.",
  ]
}

test "tasks are ranked by how long they take, from the first try" {
  text = """
    {struggle} 100 heard lamp off; 101 state lamp off; 200 heard lamp on; 202 state lamp on;
    300 heard fan on; 400 heard lamp on; 403 state lamp on
    """
  expect ask(:times, text) == [
    "fan on: 0 tasks done of 1, in 1 attempt. Not done: 1 task.",
    "lamp on: 3 tasks (1 ambiguous) done of 3, in 5 attempts. Typically 3.0 seconds, and at worst 12.5 seconds.",
    "lamp off: 1 task done of 1, in 1 attempt. Typically 1.0 seconds, and at worst 1.0 seconds.",
  ]
}

test "a task that hasn't failed isn't ranked as the slowest" {
  (text, now) = ("0 heard fan on; 9 state fan on; 90 heard lamp on", second(99.0))
  expect ask(:times, text, now: now).map(line => line.cut(':').0) == ["fan on", "lamp on"]
}

test "a task that lost its report to a rival is labeled in the times" {
  expect ask(:times, "0 sent lamp on; 2 heard lamp on; 3 state lamp on")
    == ["lamp on: 0 tasks done of 1, in 1 attempt. Not done: 1 task (1 ambiguous)."]
}

test "of two times in the middle, the longer is typical" {
  text = "{obeyed(0, "lamp on")} 50 state lamp off; {ordered(100, "lamp on")} 103 state lamp on"
  expect ask(:times, text) == [
    "lamp on: 2 tasks done of 2, in 2 attempts. Typically 3.0 seconds, and at worst 3.0 seconds.",
  ]
  expect ask(:devices, text) == ["lamp: obeyed 2 orders of 2, typically in 2.9 seconds."]
}
