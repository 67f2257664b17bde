// What the proofs of `link` keep track of on the way. Its claims use none of this.
part of commands

// The command that a request is, before its device is heard from.
spec fn Request.command(self) -> Command {
  Command {
    at: @at,
    goal: @goal,
    phrase: @phrase,
    ordered: @ordered,
    order: @order,
    is_late: @is_late,
    repeats: @repeats,
    outcome: :waiting,
  }
}

spec fn Request.became(self, command: Command) -> Bool {
  @at == command.at
    and @goal == command.goal
    and @phrase == command.phrase
    and @ordered == command.ordered
    and @order == command.order
    and @is_late == command.is_late
    and @repeats == command.repeats
}

spec fn phrase_count(requests: [Request], said: Report) -> Int {
  requests.count(request => was_spoken_as(request.command(), said))
}

spec fn order_count(requests: [Request], position: Int) -> Int {
  requests.count(request => request.order == position)
}

spec fn has_each_phrase(requests: [Request], reports: [Report]) -> Bool {
  every said: Report {
    if said.event is :heard(_, _) { phrase_count(requests, said) == reports.count_of(said) }
  }
}

spec fn hub_claimants(requests: [Request], reports: [Report], position: Int, waits: Waits) -> Int {
  requests.count(request => could_own(request.command(), reports, position, waits))
}

spec fn hub_watchers(requests: [Request], reports: [Report], position: Int, waits: Waits) -> Int {
  requests.count(request => was_watching(request.command(), reports, position, waits))
}

// Whether the request's labels are right, given all the requests that compete for the hub's orders.
spec fn Request.is_judged(self, all: [Request], reports: [Report], waits: Waits) -> Bool {
  @is_ambiguous == (any position in 0..reports.size {
    reports[position].event is :sent(_)
      and could_own(@command(), reports, position, waits)
      and hub_claimants(all, reports, position, waits) > 1
  })
    and (every position in 0..reports.size {
      if reports[position].event is :sent(_) and could_own(@command(), reports, position, waits) {
        @order == position or hub_claimants(all, reports, position, waits) > 1
      }
    })
    and if @wrong_order is some(stray) {
      @order is none
        and was_watching(@command(), reports, stray.position, waits)
        and reports[stray.position].event is :sent(given)
        and given.state == stray.state
        and given.state != @goal.state
        and stray.is_ambiguous == (hub_watchers(all, reports, stray.position, waits) > 1)
    } else {
      true
    }
}

// Whether two lists have as many requests waiting for each of the hub's orders.
spec fn compete_alike(a: [Request], b: [Request], reports: [Report], waits: Waits) -> Bool {
  every position in 0..reports.size {
    if reports[position].event is :sent(_) {
      hub_claimants(a, reports, position, waits) == hub_claimants(b, reports, position, waits)
        and hub_watchers(a, reports, position, waits) == hub_watchers(b, reports, position, waits)
    }
  }
}

// The requests that are waiting for each of the hub's orders are those that the matcher counted.
proof fn requests_compete_as_asks(
  requests: [Request],
  asks: [Ask],
  orders: Matching,
  reports: [Report],
  waits: Waits,
) {
  require asks.size == requests.size,
    matching.is_sound(asks, reports, orders.answers, orders.owners)
  require every i, request in requests {
    request.phrase is not none
      and request.order == orders.answers[i]
      and asks[i] == request.ask_of_hub(waits)
  }

  claim every i in 0..requests.size, position in 0..reports.size {
    if reports[position].event is :sent(_) {
      could_own(requests[i].command(), reports, position, waits)
          == matching.is_taker(asks, orders.answers, i, reports, position)
        and was_watching(requests[i].command(), reports, position, waits)
          == matching.is_watcher(asks, orders.answers, i, reports, position)
    }
  }

  claim every position in 0..reports.size {
    if reports[position].event is :sent(_) {
      hub_claimants(requests, reports, position, waits)
          == matching.taker_count(asks, orders.answers, reports, position)
        and hub_watchers(requests, reports, position, waits)
          == matching.watcher_count(asks, orders.answers, reports, position)
    }
  }
}

// Whether a command has the labels that the two stages gave it, and no other.
spec fn is_labeled(
  command: Command,
  request: Request,
  states: Matching,
  i: Size,
  reports: [Report],
  waits: Waits,
) -> Bool {
  has_rival = request.is_in_doubt() or states.is_ambiguous.get(i) == true
  match command.outcome {
    :failed(:wrong_order(state)) => request.wrong_order is some(stray)
      and stray.state == state
      and command.is_ambiguous == (has_rival or stray.is_ambiguous)
    :failed(:wrong_state(_)) => any position in 0..reports.size {
      is_blamed_on(command, reports, position, waits)
        and position < min(states.owners.size, states.watchers.size)
        and states.owners[position] is none
        and command.is_ambiguous
          == (has_rival
            or states.watchers[position] > 1
            or is_early_state(reports[position], command))
    }
    else => command.is_ambiguous == (has_rival or was_confirmed_early(command))
  }
}

// Whether a command says what the matcher found for its ask.
spec fn is_settled(
  command: Command,
  ask: Ask,
  answer: Size?,
  is_ambiguous: Bool,
  reports: [Report],
  waits: Waits,
  now: Moment,
) -> Bool {
  ask.expected == :reported(command.goal)
    and ask.at == command.at
    and ask.deadline == deadline(command, waits)
    and confirmation(command) == answer
    and (command.is_ambiguous or not is_ambiguous)
    and match command.outcome {
      :confirmed(position, at) => position < reports.size and at == reports[position].at
      :failed(_) => now > command.at + waits.hub and now > ask.deadline
      :waiting | :already_so => true
    }
}

// The commands that are waiting for each report are those that its stage counted.
proof fn commands_compete_as_asks(
  commands: [Command],
  requests: [Request],
  asks: [Ask],
  states: Matching,
  reports: [Report],
  waits: Waits,
) {
  require requests.size == commands.size,
    asks.size == commands.size,
    matching.is_sound(asks, reports, states.answers, states.owners)
  require every i, command in commands {
    requests[i].became(command)
      and confirmation(command) == states.answers[i]
      and asks[i] == requests[i].ask_of_device(waits)
  }

  claim every i in 0..commands.size, position in 0..reports.size {
    if reports[position].event is :sent(_) {
      could_own(commands[i], reports, position, waits)
          == could_own(requests[i].command(), reports, position, waits)
        and was_watching(commands[i], reports, position, waits)
          == was_watching(requests[i].command(), reports, position, waits)
    } else {
      could_own(commands[i], reports, position, waits)
          == matching.is_taker(asks, states.answers, i, reports, position)
        and was_watching(commands[i], reports, position, waits)
          == matching.is_watcher(asks, states.answers, i, reports, position)
    }
  }

  claim every position in 0..reports.size {
    if reports[position].event is :sent(_) {
      claimant_count(commands, reports, position, waits)
          == hub_claimants(requests, reports, position, waits)
        and watcher_count(commands, reports, position, waits)
          == hub_watchers(requests, reports, position, waits)
    }
  }

  claim every position in 0..reports.size {
    if reports[position].event is not :sent(_) {
      claimant_count(commands, reports, position, waits)
          == matching.taker_count(asks, states.answers, reports, position)
        and watcher_count(commands, reports, position, waits)
          == matching.watcher_count(asks, states.answers, reports, position)
    }
  }
}

// Whether each other state that the device reported in the request's wait answers a later request.
spec fn Request.keeps_state(
  self,
  requests: [Request],
  owners: [Size?],
  reports: [Report],
  waits: Waits,
) -> Bool {
  every position in 0..reports.size {
    if contradicts(reports[position], @command(), waits) {
      not is_early(reports[position].at, @command())
        and position < owners.size
        and owners[position] is some(owner)
        and owner < requests.size
        and was_given_after(requests[owner].command(), @command())
    }
  }
}

// The later request that a state answers is the command that it confirmed.
proof fn later_requests_are_commands(
  commands: [Command],
  requests: [Request],
  owners: [Size?],
  reports: [Report],
  waits: Waits,
) {
  require requests.size == commands.size
  require every i, command in commands {
    requests[i].became(command)
      and if command.outcome is :already_so {
        requests[i].keeps_state(requests, owners, reports, waits)
      } else {
        true
      }
  }

  require every position, owner in owners {
    if owner is some(i) { i < commands.size and confirmation(commands[i]) == position }
  }

  claim every command in commands, position in 0..reports.size {
    if command.outcome is :already_so and contradicts(reports[position], command, waits) {
      not is_early(reports[position].at, command) and any other in commands {
        confirmation(other) == position and was_given_after(other, command)
      }
    }
  }
}

// Whether each state that's known is its device's last one, among the reports that were read.
spec fn KnownStates.has_read(self, reports: [Report]) -> Bool {
  @next <= reports.size and every target: Text {
    if @latest.get(target) is some((state, since)) {
      any position in 0..@next {
        reports[position].event is :reported(goal)
          and goal.target == target
          and goal.state == state
          and reports[position].at == since
          and every later in position + 1..@next {
            if reports[later].event is :reported(other) { other.target != target }
          }
      }
    }
  }
}
