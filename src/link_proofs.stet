// What the proofs of `link` keep track of on the way. Its claims use none of this.
part of commands

// The command that a request is, before its device is heard from.
spec fn Request.command(self) -> Command {
  Command {
    at: @at,
    goal: @goal,
    phrase: @phrase,
    is_correction: @is_correction,
    ordered: @ordered,
    order: @order,
    is_late: @is_late,
    repeats: @repeats,
    outcome: :waiting,
  }
}

spec fn Request.became(self, command: Command) -> Bool {
  @at == command.at
    and @goal == command.goal
    and @phrase == command.phrase
    and @is_correction == command.is_correction
    and @ordered == command.ordered
    and @order == command.order
    and @is_late == command.is_late
    and @repeats == command.repeats
}

spec fn phrase_count(requests: [Request], said: Report) -> Int {
  requests.count(request => was_spoken_as(request.command(), said))
}

spec fn order_count(requests: [Request], position: Int) -> Int {
  requests.count(request => has_order(request.command(), position))
}

spec fn has_each_phrase(requests: [Request], reports: [Report]) -> Bool {
  every said: Report {
    if said.event is :heard(_, _) | :correction(_, _) {
      phrase_count(requests, said) == reports.count_of(said)
    }
  }
}

spec fn hub_claimants(requests: [Request], reports: [Report], position: Int, waits: Waits) -> Int {
  requests.count(request => could_own(request.command(), reports, position, waits))
}

spec fn hub_watchers(requests: [Request], reports: [Report], position: Int, waits: Waits) -> Int {
  requests.count(request => was_watching(request.command(), reports, position, waits))
}

// Whether the request's labels are right, given all the requests that compete for the hub's orders.
spec fn Request.is_judged(self, all: [Request], reports: [Report], waits: Waits) -> Bool {
  @had_rival == (any position in 0..reports.size {
    reports[position].event is :sent(_)
      and could_own(@command(), reports, position, waits)
      and hub_claimants(all, reports, position, waits) > 1
  })
    and (every position in 0..reports.size {
      if reports[position].event is :sent(_) and could_own(@command(), reports, position, waits) {
        @order == position or hub_claimants(all, reports, position, waits) > 1
      }
    })
    and if @stray_order is some(stray) {
      @order is none
        and was_watching(@command(), reports, stray.position, waits)
        and reports[stray.position].event is :sent(given)
        and given.state == stray.state
        and given.state != @goal.state
        and stray.is_ambiguous == (hub_watchers(all, reports, stray.position, waits) > 1)
    } else {
      true
    }
}

// Whether two lists have as many requests waiting for each of the hub's orders.
spec fn compete_alike(a: [Request], b: [Request], reports: [Report], waits: Waits) -> Bool {
  every position in 0..reports.size {
    if reports[position].event is :sent(_) {
      hub_claimants(a, reports, position, waits) == hub_claimants(b, reports, position, waits)
        and hub_watchers(a, reports, position, waits) == hub_watchers(b, reports, position, waits)
    }
  }
}

// The requests that are waiting for each of the hub's orders are those that the matcher counted.
proof fn requests_compete_as_asks(
  requests: [Request],
  asks: [Ask],
  orders: Matching,
  reports: [Report],
  waits: Waits,
) {
  require matching.in_order(reports),
    asks.size == requests.size,
    matching.is_sound(asks, reports, orders.answers, orders.owners)
  require every i, request in requests {
    request.phrase is not none
      and request.timely_order() == orders.answers[i]
      and has_real_order(request.command(), reports, waits)
      and asks[i] == request.ask_of_hub(waits)
  }

  claim every i in 0..requests.size, position in 0..reports.size {
    if reports[position].event is :sent(_) {
      could_own(requests[i].command(), reports, position, waits)
          == matching.is_taker(asks, orders.answers, i, reports, position)
        and was_watching(requests[i].command(), reports, position, waits)
          == matching.is_watcher(asks, orders.answers, i, reports, position)
    }
  }

  claim every position in 0..reports.size {
    if reports[position].event is :sent(_) {
      hub_claimants(requests, reports, position, waits)
          == matching.taker_count(asks, orders.answers, reports, position)
        and hub_watchers(requests, reports, position, waits)
          == matching.watcher_count(asks, orders.answers, reports, position)
    }
  }
}

// Whether these are phrases in order of time, with nothing from the hub yet.
spec fn are_unanswered(requests: [Request]) -> Bool {
  (every i in 0..requests.size, j in i..requests.size { requests[i].at <= requests[j].at })
    and every request in requests {
      request.phrase is not none
        and request.order is none
        and request.ordered is none
        and request.stray_order is none
        and not request.has_doubtful_order()
    }
}

spec fn Request.timely_order(self) -> Size? {
  if @is_late { none } else { @order }
}

// Whether the request has adopted nothing yet, and left no order free that came in the hub's time.
spec fn Request.may_adopt(self, timely: [Size?], reports: [Report], waits: Waits) -> Bool {
  @phrase is not none
    and not has_adopted_any(@command())
    and not @lost_order
    and has_real_order(@command(), reports, waits)
    and timely.size == reports.size
    and every position in 0..reports.size {
      if reports[position].event is :sent(_) and could_own(@command(), reports, position, waits) {
        timely[position] is not none
      }
    }
}

// Whether the request is `before`, but for what it has adopted or lost.
spec fn Request.extends(self, before: Request, reports: [Report], waits: Waits) -> Bool {
  @at == before.at
    and @goal == before.goal
    and @phrase == before.phrase
    and @is_correction == before.is_correction
    and @stray_order == before.stray_order
    and @had_rival == before.had_rival
    and @timely_order() == before.order
    and has_real_order(@command(), reports, waits)
}

// Whether the request has taken just the orders before `end` that fit it and were free in `before`.
spec fn Request.took_orders(
  self,
  end: Int,
  index: Size,
  owners: [Size?],
  before: [Size?],
  timely: [Size?],
  reports: [Report],
  waits: Waits,
) -> Bool {
  owners.size == reports.size
    and before.size == reports.size
    and timely.size == reports.size
    and (every position in 0..reports.size {
      has_adopted(@command(), position)
        == (position < end
          and timely[position] is none
          and before[position] is none
          and could_adopt(@command(), reports, position, waits))
    })
    and (every position in 0..reports.size {
      owners[position]
        == if has_adopted(@command(), position) { some(index) } else { before[position] }
    })
    and @lost_order == any position in 0..reports.size {
      position < end
        and timely[position] is none
        and lacked_order(@command(), reports, position, waits)
    }
}

// Whether `owners` is `timely`, with some free reports given to requests from `first` up to `end`.
spec fn adds_owners(owners: [Size?], timely: [Size?], first: Int, end: Int) -> Bool {
  owners.size == timely.size and every position in 0..owners.size {
    owners[position] == timely[position]
      or (timely[position] is none and owners[position] is some(owner) and first <= owner < end)
  }
}

// Whether each order that fits the request at `index`, and had no owner in `timely`, is that
// request's or a later one's.
spec fn Request.has_its_share(
  self,
  index: Int,
  owners: [Size?],
  timely: [Size?],
  reports: [Report],
  waits: Waits,
) -> Bool {
  owners.size == reports.size
    and timely.size == reports.size
    and (every position in 0..reports.size {
      has_adopted(@command(), position) == (timely[position] is none and owners[position] == index)
    })
    and (every position in 0..reports.size {
      if timely[position] is none and could_adopt(@command(), reports, position, waits) {
        owners[position] is some(owner) and owner >= index
      }
    })
    and @lost_order == any position in 0..reports.size {
      timely[position] is none and lacked_order(@command(), reports, position, waits)
    }
}

// Whether no order that fits the request went to a timer or was adopted by an earlier request, and
// it knows if it lost one.
spec fn Request.adopted_fairly(self, all: [Request], reports: [Report], waits: Waits) -> Bool {
  (every other in all, position in 0..reports.size {
    if could_adopt(@command(), reports, position, waits) {
      (other.phrase is not none or other.order != position)
        and (@at <= other.at or not has_adopted(other.command(), position))
    }
  })
    and @lost_order == any position in 0..reports.size {
      lacked_order(@command(), reports, position, waits)
        and any other in all { has_adopted(other.command(), position) }
    }
}

// If each request has its share, then each order with an owner is one request's, and fairly so.
proof fn shares_are_fair(
  requests: [Request],
  owners: [Size?],
  timely: [Size?],
  reports: [Report],
  waits: Waits,
) {
  require timely.size == reports.size, adds_owners(owners, timely, 0, requests.size)
  require every i in 0..requests.size, j in i..requests.size { requests[i].at <= requests[j].at }
  require every i, request in requests {
    request.phrase is not none and request.has_its_share(i, owners, timely, reports, waits)
  }

  require every i in 0..requests.size, position in 0..reports.size {
    (requests[i].timely_order() == position) == (timely[position] == i)
  }

  require every owner in timely {
    if owner is some(i) { i < requests.size }
  }

  claim every request in requests { request.adopted_fairly(requests, reports, waits) }
  claim every position in 0..reports.size {
    order_count(requests, position) == Int(owners[position] is not none)
  } by {
    if owners[position] is some(owner) {
      count_one(requests, owner, request => has_order(request.command(), position))
    }
  }

  prove every i in 0..requests.size, position in 0..reports.size {
    if lacked_order(requests[i].command(), reports, position, waits) {
      (timely[position] is none) == any other in requests { has_adopted(other.command(), position) }
    }
  } by {
    if timely[position] is none and owners[position] is some(owner) {
      prove owner < requests.size and has_adopted(requests[owner].command(), position)
    }
  }
}

// Whether `all` is the spoken requests, and timers' orders that have no owner.
spec fn adds_timers(all: [Request], spoken: [Request], owners: [Size?]) -> Bool {
  (every request in spoken { all.has(request) }) and every request in all {
    spoken.has(request)
      or (request.phrase is none
        and not request.has_doubtful_order()
        and request.order is some(position)
        and position < owners.size
        and owners[position] is none)
  }
}

proof fn timers_adopt_nothing(
  all: [Request],
  spoken: [Request],
  owners: [Size?],
  reports: [Report],
  waits: Waits,
) {
  require owners.size == reports.size, adds_timers(all, spoken, owners)
  require every request in spoken { request.adopted_fairly(spoken, reports, waits) }
  require every request in spoken, position in 0..reports.size {
    if could_adopt(request.command(), reports, position, waits) { owners[position] is not none }
  }

  claim every request in all { request.adopted_fairly(all, reports, waits) }
}

// The commands have the phrases that their requests had.
proof fn commands_keep_phrases(commands: [Command], requests: [Request]) {
  require requests.size == commands.size
  require every i, command in commands { requests[i].became(command) }
  claim every said: Report {
    commands.count(command => was_spoken_as(command, said)) == phrase_count(requests, said)
  } by {
    // The prover finds this by itself, but takes most of a minute.
    count_alike(
      commands,
      command => was_spoken_as(command, said),
      requests,
      request => was_spoken_as(request.command(), said),
    )
  }
}

// The commands have the orders that their requests had.
proof fn commands_keep_orders(
  commands: [Command],
  requests: [Request],
  reports: [Report],
  waits: Waits,
) {
  require requests.size == commands.size
  require every i, command in commands { requests[i].became(command) }
  require every request in requests { request.adopted_fairly(requests, reports, waits) }
  claim every position in 0..reports.size {
    commands.count(command => has_order(command, position)) == order_count(requests, position)
  }

  claim every other in commands, command in commands, position in 0..reports.size {
    if could_adopt(command, reports, position, waits) {
      (other.phrase is not none or other.order != position)
        and (command.at <= other.at or not has_adopted(other, position))
    }
  }

  claim every i, command in commands {
    requests[i].lost_order == lost_late_order(command, commands, reports, waits)
  }
}

// Whether these are the responses to those requests, and the requests are as `link_orders` left
// them.
spec fn Responses.are_about(self, requests: [Request], reports: [Report], waits: Waits) -> Bool {
  matching.in_order(reports)
    and (every i in 0..requests.size, j in i..requests.size { requests[i].at <= requests[j].at })
    and (every request in requests { has_real_order(request.command(), reports, waits) })
    and (every request in requests { request.stray_order is none or request.order is none })
    and @asks.size == requests.size
    and (every i, request in requests { @asks[i] == request.ask_of_device(waits) })
    and matching.is_sound(@asks, reports, @states.answers, @states.owners)
    and @states.is_ambiguous.size == requests.size
    and @states.watchers.size == reports.size
    and @obeyed_flags.size == reports.size
    and @in_effect.size == reports.size
    and every i in 0..requests.size, position in 0..reports.size {
      if matching.was_awaited(@asks[i], @states.answers[i], reports, position) {
        @states.owners[position] is not none
      }
    }
}

// Whether the command is what the request at `i` turned out to be. That's stated in terms of the
// other requests, since the later commands aren't built yet.
spec fn is_concluded(
  command: Command,
  i: Size,
  requests: [Request],
  responses: Responses,
  reports: [Report],
  waits: Waits,
  now: Moment,
) -> Bool {
  states = responses.states
  (some(request), some(ask), some(answer), some(had_rival)) = (
    requests.get(i),
    responses.asks.get(i),
    states.answers.get(i),
    states.is_ambiguous.get(i),
  ) else return false
  request.became(command)
    and is_labeled(command, request, states, i, reports, waits)
    and is_settled(command, ask, answer, had_rival, reports, waits, now)
    and has_fitting_outcome(command, waits, now)
    and request.passed_on_wrong_order(command, requests, states.answers, waits)
    and match command.outcome {
      :already_so => request.keeps_excuse(requests, responses.in_effect, reports, waits)
        and any position in 0..reports.size {
          is_latest_state(reports, position, command.goal, command.at)
            and command.at - reports[position].at <= 1h
        }
      :failed(:no_response) | :replaced =>
        (command.outcome is :replaced) == request.gave_way(responses.obeyed_flags, reports, waits)
      else => true
    }
}

// Whether a command has the labels that the two stages gave it, and no other.
spec fn is_labeled(
  command: Command,
  request: Request,
  states: Matching,
  i: Size,
  reports: [Report],
  waits: Waits,
) -> Bool {
  has_rival = request.has_doubtful_order() or states.is_ambiguous.get(i) == true
  match command.outcome {
    :failed(:wrong_order(state)) => request.stray_order is some(stray)
      and stray.state == state
      and command.is_ambiguous == (has_rival or stray.is_ambiguous)
    :failed(:wrong_state(_)) => any position in 0..reports.size {
      is_blamed_on(command, reports, position, waits)
        and position < min(states.owners.size, states.watchers.size)
        and states.owners[position] is none
        and command.is_ambiguous
          == (has_rival
            or states.watchers[position] > 1
            or is_early_state(reports[position], command))
    }
    else => command.is_ambiguous
      == (has_rival or was_confirmed_early(command) or succeeded_despite_hub(command))
  }
}

// Whether a command says what the matcher found for its ask.
spec fn is_settled(
  command: Command,
  ask: Ask,
  answer: Size?,
  is_ambiguous: Bool,
  reports: [Report],
  waits: Waits,
  now: Moment,
) -> Bool {
  ask.expected == :reported(command.goal)
    and ask.at == command.at
    and ask.deadline == deadline(command, waits)
    and confirmation(command) == answer
    and (command.is_ambiguous or not is_ambiguous)
    and match command.outcome {
      :confirmed(position, at) => position < reports.size and at == reports[position].at
      :failed(_) => now > command.at + waits.hub and now > ask.deadline
      :waiting | :already_so | :replaced => true
    }
}

// A report confirms the one command that the matcher gave it to, and any other that awaited it is
// that command's rival.
proof fn confirmations_are_answers(
  commands: [Command],
  asks: [Ask],
  states: Matching,
  reports: [Report],
  waits: Waits,
  now: Moment,
) {
  require asks.size == commands.size,
    states.is_ambiguous.size == commands.size,
    matching.is_sound(asks, reports, states.answers, states.owners)
  require every i, command in commands {
    is_settled(command, asks[i], states.answers[i], states.is_ambiguous[i], reports, waits, now)
  }

  require every i in 0..asks.size, position in 0..reports.size {
    if matching.was_awaited(asks[i], states.answers[i], reports, position) {
      states.is_ambiguous[i]
        and states.owners[position] is some(rival)
        and states.is_ambiguous[rival]
    }
  }

  claim every i in 0..commands.size, j in 0..i {
    confirmation(commands[i]) is none or confirmation(commands[i]) != confirmation(commands[j])
  }

  claim every i in 0..commands.size, position in 0..reports.size {
    if was_awaited(commands[i], reports, position, waits) {
      matching.was_awaited(asks[i], states.answers[i], reports, position)
        and states.owners[position] is some(rival)
        and rival < commands.size
        and confirmation(commands[rival]) == position
        and commands[rival].is_ambiguous
    }
  }
}

// The commands that are waiting for each report are those that its stage counted.
proof fn commands_compete_as_asks(
  commands: [Command],
  requests: [Request],
  asks: [Ask],
  states: Matching,
  reports: [Report],
  waits: Waits,
) {
  require requests.size == commands.size,
    asks.size == commands.size,
    matching.is_sound(asks, reports, states.answers, states.owners)
  require every i, command in commands {
    requests[i].became(command)
      and confirmation(command) == states.answers[i]
      and asks[i] == requests[i].ask_of_device(waits)
  }

  claim every i in 0..commands.size, position in 0..reports.size {
    if reports[position].event is :sent(_) {
      could_own(commands[i], reports, position, waits)
          == could_own(requests[i].command(), reports, position, waits)
        and was_watching(commands[i], reports, position, waits)
          == was_watching(requests[i].command(), reports, position, waits)
    } else {
      could_own(commands[i], reports, position, waits)
          == matching.is_taker(asks, states.answers, i, reports, position)
        and was_watching(commands[i], reports, position, waits)
          == matching.is_watcher(asks, states.answers, i, reports, position)
    }
  }

  claim every position in 0..reports.size {
    if reports[position].event is :sent(_) {
      claimant_count(commands, reports, position, waits)
          == hub_claimants(requests, reports, position, waits)
        and watcher_count(commands, reports, position, waits)
          == hub_watchers(requests, reports, position, waits)
    }
  }

  claim every position in 0..reports.size {
    if reports[position].event is not :sent(_) {
      claimant_count(commands, reports, position, waits)
          == matching.taker_count(asks, states.answers, reports, position)
        and watcher_count(commands, reports, position, waits)
          == matching.watcher_count(asks, states.answers, reports, position)
    }
  }
}

// A rival in either stage is another command that could own a report, and a wrong order or state
// is in doubt unless it can only be about that command.
proof fn labels_have_reasons(
  commands: [Command],
  requests: [Request],
  asks: [Ask],
  states: Matching,
  reports: [Report],
  waits: Waits,
) {
  require requests.size == commands.size,
    asks.size == commands.size,
    states.is_ambiguous.size == commands.size,
    states.watchers.size == reports.size,
    matching.is_sound(asks, reports, states.answers, states.owners)
  require every i, command in commands {
    requests[i].became(command)
      and confirmation(command) == states.answers[i]
      and asks[i] == requests[i].ask_of_device(waits)
      and requests[i].is_judged(requests, reports, waits)
      and is_labeled(command, requests[i], states, i, reports, waits)
  }

  require every i in 0..asks.size {
    states.is_ambiguous[i] == any position in 0..reports.size {
      matching.could_take(asks[i], states.answers[i], reports, position)
        and matching.taker_count(asks, states.answers, reports, position) > 1
    }
  }

  require every position in 0..reports.size {
    if states.owners[position] is none {
      states.watchers[position] == matching.watcher_count(asks, states.answers, reports, position)
    }
  }

  claim every i, command in commands {
    if requests[i].had_rival or states.is_ambiguous[i] {
      any position in 0..reports.size {
        could_own(command, reports, position, waits)
          and claimant_count(commands, reports, position, waits) > 1
      }
    }
  }

  claim every i, command in commands {
    if command.outcome is :failed(:wrong_order(_) | :wrong_state(_)) {
      has_rival = requests[i].has_doubtful_order() or states.is_ambiguous[i]
      any position in 0..reports.size {
        is_blamed_on(command, reports, position, waits)
          and command.is_ambiguous
            == (has_rival or not is_sure_blame(command, commands, reports, position, waits))
      }
    }
  }

  commands_compete_as_asks(commands, requests, asks, states, reports, waits)
}

// Orders that were obeyed in turn are asks that were answered in turn.
proof fn turns_are_the_asks(commands: [Command], asks: [Ask], reports: [Report], waits: Waits) {
  require asks.size == commands.size
  require every i, command in commands {
    asks[i].expected == :reported(command.goal)
      and asks[i].at == command.at
      and asks[i].deadline == deadline(command, waits)
      and asks[i].has_priority == (command.ordered is not none)
  }

  claim every turns: List<Size?> {
    if were_obeyed_in_turn(turns, commands, reports, waits) {
      matching.are_in_turn(turns, asks, reports)
    }
  }
}

// Whether the report at `last` is that device's last state.
spec fn is_last_state(reports: [Report], last: Int, target: Text) -> Bool {
  0 <= last < reports.size
    and reports[last].event is :reported(goal)
    and goal.target == target
    and every later in last + 1..reports.size {
      if reports[later].event is :reported(other) { other.target != target }
    }
}

// Whether each request in `in_effect` owns that report, or one that it only repeats.
spec fn traces_obedience(in_effect: [Size?], owners: [Size?], reports: [Report]) -> Bool {
  in_effect.size <= owners.size and every position in 0..in_effect.size {
    if in_effect[position] is some(request) and owners[position] != request {
      owners[position] is none and any first in 0..position {
        owners[first] == request and keeps_to(reports, first, position)
      }
    }
  }
}

// Whether each other state that the device reported in the request's wait obeys a later request.
spec fn Request.keeps_excuse(
  self,
  requests: [Request],
  in_effect: [Size?],
  reports: [Report],
  waits: Waits,
) -> Bool {
  every position in 0..reports.size {
    if contradicts(reports[position], @command(), waits) {
      not is_early(reports[position].at, @command())
        and position < in_effect.size
        and in_effect[position] is some(other)
        and other < requests.size
        and was_given_after(requests[other].command(), @command())
    }
  }
}

// The later request that a state obeys is a command that it confirmed, or had confirmed before.
proof fn later_requests_are_commands(
  commands: [Command],
  requests: [Request],
  owners: [Size?],
  in_effect: [Size?],
  reports: [Report],
  waits: Waits,
) {
  require requests.size == commands.size, traces_obedience(in_effect, owners, reports)
  require every i, command in commands {
    requests[i].became(command)
      and if command.outcome is :already_so {
        requests[i].keeps_excuse(requests, in_effect, reports, waits)
      } else {
        true
      }
  }

  require every position, owner in owners, i in 0..commands.size {
    (owner == i) == (confirmation(commands[i]) == position)
  }

  claim every command in commands, position in 0..reports.size {
    if command.outcome is :already_so and contradicts(reports[position], command, waits) {
      not is_early(reports[position].at, command) and any other in commands {
        shows_obedience(other, commands, reports, position) and was_given_after(other, command)
      }
    }
  }
}

// Whether `obeyed_flags` marks just the orders of the requests that were answered.
spec fn flags_obeyed(
  obeyed_flags: [Bool],
  requests: [Request],
  answers: [Size?],
  reports: [Report],
) -> Bool {
  obeyed_flags.size == reports.size
    and requests.size <= answers.size
    and every position in 0..reports.size {
      obeyed_flags[position] == any i in 0..requests.size {
        answers[i] is not none and has_order(requests[i].command(), position)
      }
    }
}

// Whether a marked order for another state was sent in the request's wait.
spec fn Request.gave_way(self, obeyed_flags: [Bool], reports: [Report], waits: Waits) -> Bool {
  @order is some(own) and any position in 0..min(reports.size, obeyed_flags.size) {
    position > own
      and obeyed_flags[position]
      and reports[position].at <= deadline(@command(), waits)
      and reports[position].event is :sent(goal)
      and goal.target == @goal.target
      and goal.state != @goal.state
  }
}

// The marked orders are those of the commands that were confirmed.
proof fn obeyed_orders_are_commands(
  commands: [Command],
  requests: [Request],
  answers: [Size?],
  obeyed_flags: [Bool],
  reports: [Report],
  waits: Waits,
) {
  require requests.size == commands.size, flags_obeyed(obeyed_flags, requests, answers, reports)
  require every i, command in commands {
    requests[i].became(command)
      and confirmation(command) == answers[i]
      and has_real_order(command, reports, waits)
  }

  claim every i, command in commands {
    requests[i].gave_way(obeyed_flags, reports, waits)
      == was_replaced(command, commands, reports, waits)
  }
}

// Whether `last` is the last answer to an order that was sent in place of this request.
spec fn Request.is_wrong_order_confirmation(
  self,
  last: Size?,
  state: Text,
  requests: [Request],
  answers: [Size?],
  waits: Waits,
) -> Bool {
  answers.size == requests.size
    and (every i in 0..requests.size {
      if was_sent_instead(requests[i].command(), state, @command(), waits)
          and answers[i] is some(position) {
        last is some(own) and position <= own
      }
    })
    and (last is none or any i in 0..requests.size {
      was_sent_instead(requests[i].command(), state, @command(), waits) and answers[i] == last
    })
}

spec fn Request.passed_on_wrong_order(
  self,
  command: Command,
  requests: [Request],
  answers: [Size?],
  waits: Waits,
) -> Bool {
  stray = @stray_order else return command.wrong_order is none
  command.wrong_order is some(wrong)
    and wrong.state == stray.state
    and @is_wrong_order_confirmation(wrong.last_confirmation, wrong.state, requests, answers, waits)
}

// The answers to those orders are the confirmations of their commands.
proof fn wrong_orders_are_commands(
  commands: [Command],
  requests: [Request],
  answers: [Size?],
  waits: Waits,
) {
  require requests.size == commands.size, answers.size == commands.size
  require every i, command in commands {
    requests[i].became(command)
      and confirmation(command) == answers[i]
      and requests[i].passed_on_wrong_order(command, requests, answers, waits)
  }

  claim every command in commands {
    if command.wrong_order is some(wrong) { has_last_confirmation(wrong, command, commands, waits) }
  }
}

// Whether just the reports before `until` were read.
spec fn KnownStates.is_as_of(self, until: Moment, reports: [Report]) -> Bool {
  @has_read(reports)
    and (@next == 0 or reports[@next - 1].at < until)
    and (@next == reports.size or reports[@next].at >= until)
}

// Whether each state that's known is its device's last one, among the reports that were read.
spec fn KnownStates.has_read(self, reports: [Report]) -> Bool {
  @next <= reports.size and every target: Text {
    if @latest.get(target) is some((state, since)) {
      any position in 0..@next {
        reports[position].event is :reported(goal)
          and goal.target == target
          and goal.state == state
          and reports[position].at == since
          and every later in position + 1..@next {
            if reports[later].event is :reported(other) { other.target != target }
          }
      }
    }
  }
}
