// The first stage of linking, which follows each phrase as far as the hub's order.
part of commands

// A command that has been followed as far as the hub.
data Request {
  at: Moment,
  goal: Goal,
  phrase: Text? = none,
  ordered: Moment? = none,
  order: Size? = none,
  wrong_order: Stray? = none,  // what the hub sent in place of this one
  is_ambiguous: Bool = false,
}

// The command that a request is, before its device is heard from.
spec fn Request.command(self) -> Command {
  Command {
    at: @at,
    goal: @goal,
    phrase: @phrase,
    ordered: @ordered,
    order: @order,
    outcome: :waiting,
  }
}

spec fn Request.became(self, command: Command) -> Bool {
  @at == command.at
    and @goal == command.goal
    and @phrase == command.phrase
    and @ordered == command.ordered
    and @order == command.order
}

spec fn phrase_count(requests: [Request], said: Report) -> Int {
  requests.count(request => was_spoken_as(request.command(), said))
}

spec fn order_count(requests: [Request], position: Int) -> Int {
  requests.count(request => request.order == position)
}

spec fn has_each_phrase(requests: [Request], reports: [Report]) -> Bool {
  every said: Report {
    if said.event is :heard(_, _) { phrase_count(requests, said) == reports.count_of(said) }
  }
}

// Returns a request for each phrase that was understood, and for each order that follows none.
// An order of that kind, as from a timer, may be what a device's report is about.
fn link_orders(reports: [Report], waits: Waits) -> List<Request> {
  proved require matching.in_order(reports)
  claim has_each_phrase(result, reports)
  claim every request in result { has_real_order(request.command(), reports, waits) }
  claim every position, report in reports {
    if report.event is :sent(_) { order_count(result, position) == 1 }
  }

  var requests = spoken_requests(reports)
  asks = requests.map(request => request.ask_of_hub(waits))
  orders = matching.pair(asks, reports)
  spec spoken = requests
  for i, edit request in requests {
    request.is_ambiguous = orders.is_ambiguous[i]
    if orders.answers[i] is some(position) {
      request.ordered = reports[position].at
      request.order = position
    } else {
      request.wrong_order = orders.spare(asks[i], reports)
    }
  }

  prove every i in 0..requests.size {
    requests[i].at == spoken[i].at
      and requests[i].goal == spoken[i].goal
      and requests[i].phrase == spoken[i].phrase
      and requests[i].order == orders.answers[i]
      and has_real_order(requests[i].command(), reports, waits)
  }

  prove every said: Report { phrase_count(requests, said) == phrase_count(spoken, said) } by {
    count_alike(
      requests,
      request => was_spoken_as(request.command(), said),
      spoken,
      request => was_spoken_as(request.command(), said),
    )
  }

  prove every position in 0..reports.size {
    order_count(requests, position) == Int(orders.owners[position] is not none)
  } by {
    if orders.owners[position] is some(owner) {
      count_one(requests, owner, request => request.order == position)
    }
  }

  for position, report in reports {
    invariant has_each_phrase(requests, reports)
    invariant every request in requests { has_real_order(request.command(), reports, waits) }
    invariant every other in 0..reports.size {
      order_count(requests, other) == Int(
        orders.owners[other] is not none or (other < position and reports[other].event is :sent(_))
      )
    }

    if report.event is :sent(goal) and orders.owners[position] is none {
      requests.push(Request { at: report.at, goal, ordered: report.at, order: position })
    }
  }

  requests.sort_by(request => request.at)
  requests
}

fn spoken_requests(reports: [Report]) -> List<Request> {
  claim has_each_phrase(result, reports)
  claim every request in result {
    request.phrase is not none
      and request.order is none
      and request.ordered is none
      and request.wrong_order is none
  }

  var requests = List<Request>()
  for position, report in reports {
    invariant has_each_phrase(requests, reports[..position])

    if report.event is :heard(phrase, goal) {
      requests.push(Request { at: report.at, goal, phrase })
    }
  }

  requests
}

fn Request.ask_of_hub(self, waits: Waits) -> Ask {
  Ask { expected: :sent(@goal), at: @at, deadline: @at + waits.hub }
}
