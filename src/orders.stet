// The first stage of linking, which follows each phrase as far as the hub's order.
part of commands

// A command that has been followed as far as the hub.
data Request {
  at: Moment,
  goal: Goal,
  phrase: Text? = none,
  ordered: Moment? = none,
  order: Size? = none,
  wrong_order: Stray? = none,  // what the hub sent in place of this one
  is_ambiguous: Bool = false,
}

// The command that a request is, before its device is heard from.
spec fn Request.command(self) -> Command {
  Command {
    at: @at,
    goal: @goal,
    phrase: @phrase,
    ordered: @ordered,
    order: @order,
    outcome: :waiting,
  }
}

spec fn Request.became(self, command: Command) -> Bool {
  @at == command.at
    and @goal == command.goal
    and @phrase == command.phrase
    and @ordered == command.ordered
    and @order == command.order
}

spec fn phrase_count(requests: [Request], said: Report) -> Int {
  requests.count(request => was_spoken_as(request.command(), said))
}

spec fn order_count(requests: [Request], position: Int) -> Int {
  requests.count(request => request.order == position)
}

spec fn has_each_phrase(requests: [Request], reports: [Report]) -> Bool {
  every said: Report {
    if said.event is :heard(_, _) { phrase_count(requests, said) == reports.count_of(said) }
  }
}

spec fn hub_claimants(requests: [Request], reports: [Report], position: Int, waits: Waits) -> Int {
  requests.count(request => could_own(request.command(), reports, position, waits))
}

spec fn hub_watchers(requests: [Request], reports: [Report], position: Int, waits: Waits) -> Int {
  requests.count(request => was_watching(request.command(), reports, position, waits))
}

// Whether the request's labels are right, given all the requests that compete for the hub's orders.
spec fn Request.is_judged(self, all: [Request], reports: [Report], waits: Waits) -> Bool {
  @is_ambiguous == (any position in 0..reports.size {
    reports[position].event is :sent(_)
      and could_own(@command(), reports, position, waits)
      and hub_claimants(all, reports, position, waits) > 1
  })
    and (every position in 0..reports.size {
      if reports[position].event is :sent(_) and could_own(@command(), reports, position, waits) {
        @order == position or hub_claimants(all, reports, position, waits) > 1
      }
    })
    and if @wrong_order is some(stray) {
      @order is none
        and was_watching(@command(), reports, stray.position, waits)
        and reports[stray.position].event is :sent(given)
        and given.state == stray.state
        and given.state != @goal.state
        and stray.is_ambiguous == (hub_watchers(all, reports, stray.position, waits) > 1)
    } else {
      true
    }
}

// Whether two lists have as many requests waiting for each of the hub's orders.
spec fn compete_alike(a: [Request], b: [Request], reports: [Report], waits: Waits) -> Bool {
  every position in 0..reports.size {
    if reports[position].event is :sent(_) {
      hub_claimants(a, reports, position, waits) == hub_claimants(b, reports, position, waits)
        and hub_watchers(a, reports, position, waits) == hub_watchers(b, reports, position, waits)
    }
  }
}

// Returns a request for each phrase that was understood, and for each order that follows none.
// An order of that kind, as from a timer, may be what a device's report is about.
fn link_orders(reports: [Report], waits: Waits) -> List<Request> {
  proved require matching.in_order(reports)
  claim every i in 0..result.size, j in i..result.size { result[i].at <= result[j].at }
  claim has_each_phrase(result, reports)
  claim every request in result { has_real_order(request.command(), reports, waits) }
  claim every position, report in reports {
    if report.event is :sent(_) { order_count(result, position) == 1 }
  }

  claim every request in result { request.is_judged(result, reports, waits) }

  var requests = spoken_requests(reports)
  asks = requests.map(request => request.ask_of_hub(waits))
  orders = matching.pair(asks, reports)
  spec spoken = requests
  for i, edit request in requests {
    request.is_ambiguous = orders.is_ambiguous[i]
    if orders.answers[i] is some(position) {
      request.ordered = reports[position].at
      request.order = position
    } else {
      request.wrong_order = orders.spare(asks[i], reports)
    }
  }

  prove every i in 0..requests.size {
    requests[i].at == spoken[i].at
      and requests[i].goal == spoken[i].goal
      and requests[i].phrase == spoken[i].phrase
      and requests[i].order == orders.answers[i]
      and has_real_order(requests[i].command(), reports, waits)
  }

  prove every said: Report { phrase_count(requests, said) == phrase_count(spoken, said) } by {
    count_alike(
      requests,
      request => was_spoken_as(request.command(), said),
      spoken,
      request => was_spoken_as(request.command(), said),
    )
  }

  prove every position in 0..reports.size {
    order_count(requests, position) == Int(orders.owners[position] is not none)
  } by {
    if orders.owners[position] is some(owner) {
      count_one(requests, owner, request => request.order == position)
    }
  }

  prove every i in 0..requests.size, position in 0..reports.size {
    if reports[position].event is :sent(_) {
      could_own(requests[i].command(), reports, position, waits)
          == matching.is_taker(asks, orders.answers, i, reports, position)
        and was_watching(requests[i].command(), reports, position, waits)
          == matching.is_watcher(asks, orders.answers, i, reports, position)
    }
  }

  prove every position in 0..reports.size {
    if reports[position].event is :sent(_) {
      hub_claimants(requests, reports, position, waits)
          == matching.taker_count(asks, orders.answers, reports, position)
        and hub_watchers(requests, reports, position, waits)
          == matching.watcher_count(asks, orders.answers, reports, position)
    }
  } by {
    everyone = range_list(0, asks.size)
    count_alike(
      requests,
      request => could_own(request.command(), reports, position, waits),
      everyone,
      i => matching.is_taker(asks, orders.answers, i, reports, position),
    )
    count_alike(
      requests,
      request => was_watching(request.command(), reports, position, waits),
      everyone,
      i => matching.is_watcher(asks, orders.answers, i, reports, position),
    )
  }

  spec judged = requests
  prove every request in requests { request.is_judged(judged, reports, waits) }

  for position, report in reports {
    invariant compete_alike(requests, judged, reports, waits)
    invariant every request in requests { request.is_judged(judged, reports, waits) }
    invariant has_each_phrase(requests, reports)
    invariant every request in requests { has_real_order(request.command(), reports, waits) }
    invariant every other in 0..reports.size {
      order_count(requests, other) == Int(
        orders.owners[other] is not none or (other < position and reports[other].event is :sent(_))
      )
    }

    if report.event is :sent(goal) and orders.owners[position] is none {
      requests.push(Request { at: report.at, goal, ordered: report.at, order: position })
    }
  }

  requests.sort_by(request => request.at)
  prove compete_alike(requests, judged, reports, waits)
  prove every request in requests { request.is_judged(judged, reports, waits) }
  requests
}

fn spoken_requests(reports: [Report]) -> List<Request> {
  claim has_each_phrase(result, reports)
  claim every request in result {
    request.phrase is not none
      and request.order is none
      and request.ordered is none
      and request.wrong_order is none
  }

  var requests = List<Request>()
  for report in reports {
    if report.event is :heard(phrase, goal) {
      requests.push(Request { at: report.at, goal, phrase })
    }
  }

  requests
}

fn Request.ask_of_hub(self, waits: Waits) -> Ask {
  Ask { expected: :sent(@goal), at: @at, deadline: @at + waits.hub }
}
