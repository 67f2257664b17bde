import ./asking {
  ask, correction_line, doubtful_success, entries_for, lamp_on_once, success, try_line,
  was_misheard,
}
import ./commands { Outcome, Waits }
import ./corrections { Mishearing }
import ./mishearings
import ./stories {
  Step, after_every_wait, commands_of, corrected, endings, obeyed, ordered, reports_of, second,
  selections, story, tasks_of,
}

// Undoing by one of the task's own tries.

const slow_lamp = """
  {ordered(0, "lamp on")} {ordered(2, "lamp off")}
  {ordered(4, "lamp on")} 6 state lamp on; 8 state lamp off;
  """

test "a task isn't done if one of its own tries undoes its success" {
  expect entries_for(slow_lamp)[0] == "lamp on: not done, 3 attempts."
  expect ask(:summary, slow_lamp).has("Not done: 1 task (1 ambiguous).")
}

test "a later success finishes a task whose first success was undone" {
  expect entries_for("{slow_lamp} 10 state lamp on")[0]
    == "lamp on: done in 10.0 seconds, 3 attempts."
}

test "a success is undone by the task's own try, even one from before it or at the same moment" {
  tries = "0 heard lamp off; 2 heard lamp on; 4 state lamp on"
  expect endings("{tries}; {each(4, 6)} state lamp off") == [:not_done]
  expect endings("0 heard lamp off; 2 heard lamp on; 4 state lamp off; 4 state lamp on")
    == [:done(4s)]
}

test "a success isn't undone by a change that none of the task's tries asked for" {
  switched_off = "1 state lamp on; 2 sent lamp off; 3 state lamp off"
  expect endings("0 heard lamp on; 0 sent lamp on; {switched_off}") == [:done(1s)]
  expect endings("0 heard lamp on; {switched_off}") == [:not_done]  // That's its wrong order.
  expect endings("0 heard lamp off; 2 heard lamp on; 4 state lamp on; 6 state lamp dim")
    == [:done(4s)]
}

test "an undone success doesn't count when he later finds the device in that state" {
  undone = "0 heard lamp off; 2 heard lamp on; 4 state lamp on; 6 state lamp off"
  expect endings("{undone}; 10 state lamp on; 15 heard lamp on") == [:not_done]
}

test "a task whose success was undone waits while another try at it has time" {
  text = "0 heard lamp on; 2 heard lamp off; 4 heard lamp on; 6 state lamp on; 8 state lamp off"
  expect endings(text, now: second(20.0)) == [:waiting]
  expect endings(text, now: second(20.5)) == [:not_done]
}

test "a misheard attempt only undoes a success if the task's own device obeys it afterward" {
  rest = "2 correction lamp on; 4 state lamp on"
  expect endings("0 heard lamp off; {rest}; 6 state lamp off") == [:not_done]
  expect endings("0 heard fan off; {rest}; 6 state fan off") == [:done(4s)]
}

test "a misheard attempt doesn't keep a task waiting" {
  undone =
    "0 heard lamp off; 1 heard fan on; 2 correction lamp on; 4 state lamp on; 6 state lamp off"
  expect endings(undone, now: second(7.0)) == [:not_done]
}

test "a try that the diary's very first report confirmed doesn't undo a later success" {
  text = "0 state lamp off; 0.2 heard lamp off; 0.3 sent lamp off; {obeyed(2, "lamp on")}"
  expect entries_for(text) == [
    "lamp on: done in 2.8 seconds, 2 attempts.",
    try_line(1, "lamp off", doubtful_success),
    try_line(2, "lamp on", success),
  ]
}

// Undoing by the hub's wrong order.

const wrong_order = "0 heard lamp on; 0.1 sent lamp off;"

test "a task isn't done if the device then obeys the hub's wrong order" {
  text = "{wrong_order} {obeyed(6, "lamp on")} 9 state lamp off"
  expect entries_for(text) == [
    "lamp on: not done, 2 attempts.",
    try_line(1, "lamp on", "the hub sent off instead. Ambiguous match."),
    try_line(2, "lamp on", doubtful_success),
  ]
  expect entries_for("{text}; {obeyed(12, "lamp on")}")[0]
    == "lamp on: done in 13.0 seconds, 3 attempts."
}

test "a task stays done if the hub's wrong order lands first, whatever a timer does then" {
  text = "{wrong_order} 1 state lamp off; {obeyed(6, "lamp on")}"
  expect entries_for("{text} 12 sent lamp off; 13 state lamp off")[0]
    == "lamp on: done in 7.0 seconds, 2 attempts."
}

test "a success that names a wrong order is undone if the device then obeys that order" {
  expect entries_for("{wrong_order} 2 state lamp on; 9 state lamp off")
    == lamp_on_once("not done", "confirmed, though the hub sent off instead. Ambiguous match.")
}

test "of several wrong orders for one try, only the last can undo a success" {
  (early, late, ending) = each(("off", "dim", "not done"), ("dim", "off", "done in 7.0 seconds"))
  text = """
    {wrong_order} 0.2 sent lamp dim; 1 state lamp {early};
    {obeyed(6, "lamp on")} 9 state lamp {late}
    """
  expect entries_for(text)[..2] == [
    "lamp on: {ending}, 2 attempts.",
    try_line(1, "lamp on", "the hub sent dim instead. Ambiguous match."),
  ]
}

test "a wrong order undoes a success even while its own try has time" {
  text = "0 heard lamp on; 0 sent lamp off; 6 heard lamp on; 7 state lamp on; 9 state lamp off"
  expect endings(text, now: second(20.0)) == [:waiting]
  expect endings(text, now: second(20.5)) == [:not_done]
}

test "a wrong order that the hub sent twice undoes a success, whichever the device obeyed" {
  text = "0 heard lamp on; 0 sent lamp off; 1 heard lamp on; 1 sent lamp on; 2 state lamp on"
  rest = each("3 state lamp off; 4 sent lamp off", "3 sent lamp off; 4 state lamp off")
  expect endings("{text}; {rest}") == [:not_done]
}

test "a wrong order undoes nothing if it's for what he finally asked" {
  text = "0 heard lamp off; 0 sent lamp on; 6 heard lamp on; 6 sent lamp on; 7 state lamp on"
  expect endings("{text}; 9 state lamp on") == [:done(9s)]
  expect endings("{text}; 9 state lamp on; 12 heard lamp on") == [:done(9s)]
}

test "a wrong order for a misheard try only undoes a success at the task's own device" {
  rest = "6 correction lamp on; 7 state lamp on"
  expect endings("0 heard lamp dim; 0 sent lamp off; {rest}; 9 state lamp off") == [:not_done]
  expect endings("0 heard fan on; 0 sent fan off; {rest}; 9 state fan off") == [:done(7s)]
}

// Undoing by a command from another task.

test "a task isn't done if the device then obeys a command from an earlier task" {
  tries = ordered(0, "blinds open") + ordered(35, "blinds shut")
  expect entries_for("{tries} 40 state blinds shut; 50 state blinds open", Waits { device: 60s })
    == [
      "blinds open: done in 50.0 seconds, 1 attempt.",
      try_line(1, "blinds open", success),
      "1970-01-01 00:00:35, blinds shut: not done, 1 attempt.",
      try_line(1, "blinds shut", success),
    ]
  expect entries_for("{tries} 40 state blinds open; 50 state blinds shut", Waits { device: 60s })
    == [
      "blinds open: done in 40.0 seconds, 1 attempt.",
      try_line(1, "blinds open", success),
      "1970-01-01 00:00:35, blinds shut: done in 15.0 seconds, 1 attempt.",
      try_line(1, "blinds shut", success),
    ]
}

test "a command from the day before can undo a success" {
  text = """
    86390 heard blinds open; 86408 sent blinds open; {obeyed(86_421, "blinds shut")}
    86425 state blinds open
    """
  expect ask(:diary, text, day: 2)[0] == "1970-01-02 00:00:21, blinds shut: not done, 1 attempt."
}

test "a task that took a mistake back isn't done if the device obeys the mistake last" {
  text = "{ordered(0, "fan on")} {obeyed(2, "fan off")} 6 state fan on; {corrected(7, "lamp on")}"
  lamp: List<Text> = [
    "lamp on: done in 8.0 seconds, 2 attempts.",
    try_line(1, "fan on", "{was_misheard} Ambiguous match."),
    correction_line(2, "lamp on", success),
  ]
  expect entries_for(text)
    == lamp
      + ["1970-01-01 00:00:02, fan off: not done, 1 attempt.", try_line(1, "fan off", success)]
  expect ask(:summary, text).has("Not done: 1 task.")
  expect entries_for(text + obeyed(10, "fan off"))[..4]
    == lamp + ["1970-01-01 00:00:02, fan off: done in 9.0 seconds, 2 attempts."]
}

// "fan on" is misheard at `at`, and lands after he has corrected it and switched the fan off.
fn slow_mistake(at: Int) -> Text {
  commands = corrected(at + 2, "lamp on") + obeyed(at + 4, "fan off")
  "{ordered(at, "fan on")} {commands} {at + 8} state fan on"
}

test "a task that took a mistake back after its correction isn't done if the mistake lands last" {
  expect entries_for(slow_mistake(0)) == [
    "lamp on: done in 3.0 seconds, 2 attempts.",
    try_line(1, "fan on", was_misheard),
    correction_line(2, "lamp on", success),
    "1970-01-01 00:00:04, fan off: not done, 1 attempt.",
    try_line(1, "fan off", success),
  ]
}

test "a mistake from before midnight undoes a success after it" {
  expect ask(:diary, slow_mistake(86_397), day: 2)
    == ["1970-01-02 00:00:01, fan off: not done, 1 attempt.", try_line(1, "fan off", success)]
}

test "a task stays done after a command that was misheard later" {
  text = obeyed(0, "fan off") + obeyed(40, "fan on") + corrected(44, "lamp on")
  expect entries_for(text)[0] == "fan off: done in 1.0 seconds, 1 attempt."
}

// "fan on" is misheard, so it's in the lamp's task, which comes first.
const fan_for_lamp = "0 heard fan on; 2 correction lamp on; 3 state lamp on"

test "an earlier misheard command undoes another task's success, if it's obeyed afterward" {
  text = "{fan_for_lamp}; 4 heard fan off"
  expect endings("{text}; 5 state fan off; {each(5, 8)} state fan on") == [:done(3s), :not_done]
  expect endings("{text}; 5 state fan on; 5 state fan off") == [:done(3s), :done(1s)]
}

test "an earlier command undoes nothing if it's for the same state or another device, or isn't obeyed" {
  expect endings("{fan_for_lamp}; 4 heard fan on; 5 state fan on; 8 state fan on")[1] is :done(_)
  expect endings("{fan_for_lamp}; 4 heard tv off; 5 state tv off; 8 state fan on")[1] == :done(1s)
  expect endings("{fan_for_lamp}; 4 heard fan off; 5 state fan off; 21 state fan on")[1]
    == :done(1s)
}

test "a command that undoes a success only has to be spoken before the task's last command" {
  text = "0 heard fan off; 1 state fan off; 2 garbled hm; 3 heard fan on; 4 correction lamp on"
  expect endings("{text}; 6 state fan on")[0] == :done(1s)
  expect endings("{text}; 6 state fan on; 7 state fan off; 9 heard fan off")[0] == :not_done
  expect endings("{text}; 7 state fan off; 9 heard fan off")[0] == :done(1s)
}

test "of commands at the same moment, only the one that was saved first can undo the other" {
  (wish, mistake) = ("0 heard fan off", "0 heard fan on; 0 correction lamp on")
  rest = "1 state fan off; 2 state fan on"
  expect endings("{mistake}; {wish}; {rest}") == [:not_done, :not_done]
  expect endings("{wish}; 0 heard tv on; {mistake}; {rest}")[0] == :done(1s)
}

test "a task that an earlier command undid waits while another try at it has time" {
  text = "{fan_for_lamp}; 4 heard fan off; 6 heard fan off; 7 state fan off; 8 state fan on"
  expect endings(text, now: second(24.0))[1] == :waiting
  expect endings(text, now: second(24.5))[1] == :not_done
}

test "a misheard command undoes a success, though one for the task's own state lands later still" {
  text = "{fan_for_lamp}; 4 heard fan off; 5 state fan off; 6 heard fan off; 7 correction tv on"
  rest = "9 state fan off; 11 heard fan off"
  expect endings("{text}; 8 state fan on; {rest}")[1] == :not_done
  expect endings("{text}; {rest}")[1] == :done(1s)
}

// All three, against plain models.

// The orders for that device that nobody spoke, in the hub's time for a command that had none. The
// diary names the last one's state, so only those for that state count.
fn wrong_orders_for(command: Command, linked: [Command]) -> List<Command> {
  if command.ordered is not none { return [] }
  strays = linked.filter(order => {
    order.phrase is none
      and order.goal.target == command.goal.target
      and command.at - 500ms <= order.at <= command.at + 5s
  })

  strays.filter(order => order.goal == strays.last()?.goal)
}

// A plain model, which looks through all the commands. These are the task's successes that no
// command from before its last one, no try of its own and no wrong order for such a try undid.
fn lasting_successes(task: Task, linked: [Command], misheard: [Text?]) -> List<Moment> {
  own = linked.filter(command => task.attempts.any(attempt => attempt.command == command))
  wishes = own.filter(command => not misheard.has(command.phrase))
  last = wishes.last() else return []
  earlier = linked[..linked.find(last) else panic("not linked")]
  wrong_orders = own.flat_map(command => wrong_orders_for(command, linked))
  rivals = (own + wrong_orders + earlier.filter(command => command.phrase is not none)).filter(
    command => command.goal.target == last.goal.target and command.goal != last.goal
  )
  unreversed = wishes.reversed().find_where(wish => wish.goal != last.goal) else wishes.size
  wishes[wishes.size - unreversed..].filter_map(wish => {
    :confirmed(position, at) = wish.outcome else return none
    is_undone = rivals.any(rival => rival.outcome is :confirmed(later, _) and later > position)
    is_answer = at >= last.at - 500ms or last.outcome is :already_so
    if is_answer and not is_undone { at } else { none }
  })
}

// Each phrase has to be unlike the others.
fn expect_plain_model(reports: [Report], waits: Waits = Waits {}, now: Moment = after_every_wait) {
  linked = commands_of(reports, waits, now)
  misheard = mishearings.find(reports).map(mistake => some(mistake.phrase))
  for task in tasks_of(reports, waits, now) {
    times = lasting_successes(task, linked, misheard).map(at => max(at - task.began(), 0s))
    if task.ending() is :done(took) { expect times.has(took) } else { expect times.is_empty() }
  }
}

test "whatever is reported, the tasks that are done are those of a plain model" (
  steps: List<Step>,
) {
  expect_plain_model(reports_of(steps))
  expect_plain_model(reports_of(steps), Waits { device: 60s })
}

// Generated reports seldom have a wrong order or an earlier task's command that's obeyed late.
test "done tasks match a plain model when wrong orders and earlier commands are obeyed late" {
  lines: List<Text> = [
    "0 heard lamp off",
    "35 heard lamp on",
    "36 sent lamp off",
    "37 sent lamp dim",
    "41 heard lamp on",
    "42 correction lamp dim",
    "43 state lamp on",
    "44 state lamp dim",
    "45 state lamp off",
    "46 heard lamp on",
    "47 state lamp on",
  ]
  now = each(second(48.0), after_every_wait)
  for chosen in selections(lines) {
    expect_plain_model(numbered(story(chosen)), Waits { device: 60s }, now)
  }
}

// Generated reports seldom have several mistakes that wait for one device.
test "done tasks match a plain model for two mistakes and a wish, spoken and obeyed in any order" {
  states: List<Text> = ["on", "off", "dim"]
  var triples = List<List<Text>>()
  for first in states {
    for next in states {
      for third in states { triples.push([first, next, third]) }
    }
  }

  wish = each(0, 1, 2)
  for spoken in triples {
    for obeyed in triples {
      var text = ""
      for i, state in spoken {
        text += "{2 * i} heard fan {state};"
        text += if i == wish {
          "{2 * i + 1} heard tv on;"
        } else {
          "{2 * i + 1} correction lamp on;"
        }
      }

      for state in obeyed { text += "9 state fan {state};" }
      expect_plain_model(numbered(story(text)))
    }
  }
}

fn numbered(reports: [Report]) -> List<Report> {
  List.filled_by(reports.size, i => match reports[i].event {
    :heard(_, goal) => Report { at: reports[i].at, event: :heard("{i}", goal) }
    :correction(_, goal) => Report { at: reports[i].at, event: :correction("{i}", goal) }
    else => reports[i]
  })
}

type Position = Size where it < 8

type State = on | off | dim

data Try { is_lamp: Bool, state: State, is_misheard: Bool, obeyed: Position? }

fn Try.attempt(self) -> Attempt {
  goal = Goal { target: if @is_lamp { "lamp" } else { "fan" }, state: "{@state}" }
  outcome: Outcome = if @obeyed is some(position) {
    :confirmed(position, second(0.0))
  } else {
    :waiting
  }

  command = Command { at: second(0.0), goal, phrase: "", outcome }
  mishearing =
    Frozen.of(Mishearing { meant: Goal { target: "tv", state: "on" }, is_ambiguous: false })
  attempt = Attempt { at: command.at, phrase: "", command, target: goal.target }
  if @is_misheard { Attempt { ..attempt, mishearing } } else { attempt }
}

test "in whatever order commands are obeyed, each learns of the last that goes against it" (
  tries: List<Try>,
) {
  var attempts = tries.map(one => one.attempt())
  mark_earlier_undoings(edit attempts)
  for i, own in tries {
    against = tries[..i].filter(other => other.is_lamp == own.is_lamp and other.state != own.state)
    expect attempts[i].earlier_undoing == against.filter_map(other => other.obeyed).max()
  }
}
