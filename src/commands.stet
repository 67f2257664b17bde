// Follows each command from the recognizer through the hub to the device, and says how it ended.
import ./matching { Ask, Matching }
import ./reports { Event, Goal, Report }

// How long a device is taken to stay in the state that it last reported.
pub const state_memory = 1h

// How long each stage gets.
pub data Waits { hub: Duration = 5s, device: Duration = 20s }

pub type Failure =
  | not_understood
  | not_sent
  | wrong_order(state: Text)
  | no_response
  | wrong_state(state: Text)

pub type Stage = recognizer | hub | device

pub fn Failure.stage(self) -> Stage {
  match self {
    :not_understood => :recognizer
    :not_sent | :wrong_order(_) => :hub
    :no_response | :wrong_state(_) => :device
  }
}

pub type Outcome =
  | confirmed(position: Size, at: Moment)  // by the report at this position
  | waiting
  | already_so  // The device had nothing to change, and said nothing.
  | failed(Failure)

pub data Command {
  at: Moment,
  goal: Goal,
  phrase: Text? = none,     // This is none for an order that nobody was heard to give.
  ordered: Moment? = none,  // when the hub sent it
  outcome: Outcome = :waiting,
  is_ambiguous: Bool = false,
}

// The reports are in order of time, and so are the commands that this returns.
pub fn link(reports: [Report], waits: Waits, now: Moment) -> List<Command> {
  require matching.is_in_order(reports)

  var commands = link_orders(reports, waits)
  asks = commands.map(command => command.ask_of_device(waits))
  states = matching.pair(asks, reports)
  var known = KnownStates {}
  for i, edit command in commands {
    known.catch_up(reports, command.at)
    if states.is_ambiguous[i] { command.is_ambiguous = true }
    if states.answers[i] is some(position) {
      command.outcome = :confirmed(position, reports[position].at)
      if command.came_after(reports[position]) { command.is_ambiguous = true }
    } else if command.has_time_left(waits, now) {
      command.outcome = :waiting
    } else if command.outcome is :waiting {
      command.outcome = command.explain_silence(states.spare(asks[i], reports), known)
    }
  }

  commands
}

// Returns a command for each phrase that was understood, and for each order that follows none.
// An order of that kind, as from a timer, may be what a device's report is about.
fn link_orders(reports: [Report], waits: Waits) -> List<Command> {
  proved require matching.in_order(reports)

  var commands = List<Command>()
  for report in reports {
    if report.event is :heard(phrase, goal) {
      commands.push(Command { at: report.at, goal, phrase })
    }
  }

  asks = commands.map(command => command.ask_of_hub(waits))
  orders = matching.pair(asks, reports)
  for i, edit command in commands {
    command.is_ambiguous = orders.is_ambiguous[i]
    if orders.answers[i] is some(position) {
      command.ordered = reports[position].at
    } else if orders.spare(asks[i], reports) is some(state) {
      command.outcome = :failed(:wrong_order(state))
    }
  }

  for position, report in reports {
    if report.event is :sent(goal) and orders.owners[position] is none {
      commands.push(Command { at: report.at, goal, ordered: report.at })
    }
  }

  commands.sort_by(command => command.at)
  commands
}

fn Command.ask_of_hub(self, waits: Waits) -> Ask {
  Ask { expected: :sent(@goal), at: @at, deadline: @at + waits.hub }
}

// A command with no order still asks, since the network may have lost only the hub's report.
fn Command.ask_of_device(self, waits: Waits) -> Ask {
  Ask {
    expected: :reported(@goal),
    at: @at,
    deadline: (@ordered else @at) + waits.device,
    has_priority: @ordered is not none,
  }
}

fn Command.has_time_left(self, waits: Waits, now: Moment) -> Bool {
  now <= @at + waits.hub or now <= (@ordered else @at) + waits.device
}

// Such a report may have overtaken the command on the network, or may have had another cause.
fn Command.came_after(self, report: Report) -> Bool {
  report.at < @at or (@ordered is some(ordered) and report.at < ordered - matching.max_overtake)
}

// `other_state` is what the device reported in place of the state that was asked for.
fn Command.explain_silence(self, other_state: Text?, known: KnownStates) -> Outcome {
  if other_state is none and known.holds(@goal, @at) { return :already_so }
  if @ordered is none { return :failed(:not_sent) }
  if other_state is some(state) { :failed(:wrong_state(state)) } else { :failed(:no_response) }
}

// Each device's latest state, among the reports before `next`.
type KnownStates { latest: Map<Text, (Text, Moment)> = Map(), next: Size = 0 }

fn KnownStates.catch_up(edit self, reports: [Report], until: Moment) {
  while @next < reports.size and reports[@next].at < until {
    report = reports[@next]
    if report.event is :reported(goal) { @latest[goal.target] = (goal.state, report.at) }
    @next += 1
  }
}

fn KnownStates.holds(self, goal: Goal, at: Moment) -> Bool {
  (state, since) = @latest.get(goal.target) else return false
  state == goal.state and at - since <= state_memory
}
