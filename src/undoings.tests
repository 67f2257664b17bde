import ./commands { Command, Outcome, Waits }
import ./corrections { Mishearing }
import ./mishearings
import ./reports { Goal, Report }
import ./stories {
  Step, after_every_wait, commands_of, reports_of, second, selections, story, tasks_of,
}
import ./struggles { Task }

// The orders for that device that nobody spoke, in the hub's time for a command that had none. The
// diary names the last one's state, so only those for that state count.
fn wrong_orders_for(command: Command, linked: [Command]) -> List<Command> {
  if command.ordered is not none { return [] }
  strays = linked.filter(order => {
    order.phrase is none
      and order.goal.target == command.goal.target
      and command.at - 500ms <= order.at <= command.at + 5s
  })

  strays.filter(order => order.goal == strays.last()?.goal)
}

// A plain model, which looks through all the commands. These are the task's successes that no
// command from before its last one, no try of its own and no wrong order for such a try undid.
fn lasting_successes(task: Task, linked: [Command], misheard: [Text?]) -> List<Moment> {
  own = linked.filter(command => task.attempts.any(attempt => attempt.command == command))
  wishes = own.filter(command => not misheard.has(command.phrase))
  last = wishes.last() else return []
  earlier = linked[..linked.find(last) else panic("not linked")]
  wrong_orders = own.flat_map(command => wrong_orders_for(command, linked))
  rivals = (own + wrong_orders + earlier.filter(command => command.phrase is not none)).filter(
    command => command.goal.target == last.goal.target and command.goal != last.goal
  )
  unreversed = wishes.reversed().find_where(wish => wish.goal != last.goal) else wishes.size
  wishes[wishes.size - unreversed..].filter_map(wish => {
    :confirmed(position, at) = wish.outcome else return none
    is_undone = rivals.any(rival => rival.outcome is :confirmed(later, _) and later > position)
    is_answer = at >= last.at - 500ms or last.outcome is :already_so
    if is_answer and not is_undone { at } else { none }
  })
}

// Each phrase has to be unlike the others.
fn expect_plain_model(reports: [Report], waits: Waits = Waits {}, now: Moment = after_every_wait) {
  linked = commands_of(reports, waits, now)
  misheard = mishearings.find(reports).map(mistake => some(mistake.phrase))
  for task in tasks_of(reports, waits, now) {
    times = lasting_successes(task, linked, misheard).map(at => max(at - task.began(), 0s))
    if task.ending() is :done(took) { expect times.has(took) } else { expect times.is_empty() }
  }
}

test "whatever is reported, the tasks that are done are those of a plain model" (
  steps: List<Step>,
) {
  expect_plain_model(reports_of(steps))
  expect_plain_model(reports_of(steps), Waits { device: 60s })
}

// Generated reports seldom have a wrong order or an earlier task's command that's obeyed late.
test "done tasks match a plain model when wrong orders and earlier commands are obeyed late" {
  lines: List<Text> = [
    "0 heard lamp off",
    "35 heard lamp on",
    "36 sent lamp off",
    "37 sent lamp dim",
    "41 heard lamp on",
    "42 correction lamp dim",
    "43 state lamp on",
    "44 state lamp dim",
    "45 state lamp off",
    "46 heard lamp on",
    "47 state lamp on",
  ]
  now = each(second(48.0), after_every_wait)
  for chosen in selections(lines) {
    expect_plain_model(numbered(story(chosen)), Waits { device: 60s }, now)
  }
}

// Generated reports seldom have several mistakes that wait for one device.
test "done tasks match a plain model for two mistakes and a wish, spoken and obeyed in any order" {
  states: List<Text> = ["on", "off", "dim"]
  var triples = List<List<Text>>()
  for first in states {
    for next in states {
      for third in states { triples.push([first, next, third]) }
    }
  }

  wish = each(0, 1, 2)
  for spoken in triples {
    for obeyed in triples {
      var text = ""
      for i, state in spoken {
        text += "{2 * i} heard fan {state};"
        text += if i == wish {
          "{2 * i + 1} heard tv on;"
        } else {
          "{2 * i + 1} correction lamp on;"
        }
      }

      for state in obeyed { text += "9 state fan {state};" }
      expect_plain_model(numbered(story(text)))
    }
  }
}

fn numbered(reports: [Report]) -> List<Report> {
  List.filled_by(reports.size, i => match reports[i].event {
    :heard(_, goal) => Report { at: reports[i].at, event: :heard("{i}", goal) }
    :correction(_, goal) => Report { at: reports[i].at, event: :correction("{i}", goal) }
    else => reports[i]
  })
}

type Position = Size where it < 8
type State = on | off | dim

data Try { is_lamp: Bool, state: State, is_misheard: Bool, obeyed: Position? }

fn Try.attempt(self) -> Attempt {
  goal = Goal { target: if @is_lamp { "lamp" } else { "fan" }, state: "{@state}" }
  outcome: Outcome = if @obeyed is some(position) {
    :confirmed(position, second(0.0))
  } else {
    :waiting
  }

  command = Command { at: second(0.0), goal, phrase: "", outcome }
  mishearing =
    Frozen.of(Mishearing { meant: Goal { target: "tv", state: "on" }, is_ambiguous: false })
  attempt = Attempt { at: command.at, phrase: "", command, target: goal.target }
  if @is_misheard { Attempt { ..attempt, mishearing } } else { attempt }
}

test "in whatever order commands are obeyed, each learns of the last that goes against it" (
  tries: List<Try>,
) {
  var attempts = tries.map(one => one.attempt())
  mark_earlier_undoings(edit attempts)
  for i, own in tries {
    against = tries[..i].filter(other => other.is_lamp == own.is_lamp and other.state != own.state)
    expect attempts[i].earlier_undoing == against.filter_map(other => other.obeyed).max()
  }
}
