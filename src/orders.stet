// The first stage of linking, which follows each phrase as far as the hub's order.
part of commands

// A command that has been followed as far as the hub.
data Request {
  at: Moment,
  goal: Goal,
  phrase: Text? = none,
  is_correction: Bool = false,
  ordered: Moment? = none,
  order: Size? = none,
  is_late: Bool = false,
  repeats: List<Size> = [],
  stray_order: Stray? = none,  // what the hub sent in place of this one
  had_rival: Bool = false,     // whether another request could have had the same timely order
  lost_order: Bool = false,    // whether a later request adopted an order that this one lacked
}

// Whether the hub's stage gives a reason to label the command. A late or repeated order is one,
// since it might have been a timer's.
fn Request.has_doubtful_order(self) -> Bool {
  @had_rival or @lost_order or @is_late or not @repeats.is_empty()
}

// Returns a request for each phrase that was understood, and for each order that follows none.
// An order of that kind, as from a timer, may be what a device's report is about.
fn link_orders(reports: [Report], waits: Waits) -> List<Request> {
  proved require matching.in_order(reports)
  claim every i in 0..result.size, j in i..result.size { result[i].at <= result[j].at }
  claim has_each_phrase(result, reports)
  claim every request in result { has_real_order(request.command(), reports, waits) }
  claim every position, report in reports {
    if report.event is :sent(_) { order_count(result, position) == 1 }
  }

  claim every request in result { request.is_judged(result, reports, waits) }
  claim every request in result { request.adopted_fairly(result, reports, waits) }

  var requests = spoken_requests(reports)
  owners = give_orders(edit requests, reports, waits)
  spec judged = requests
  for position, report in reports {
    invariant compete_alike(requests, judged, reports, waits)
    invariant every request in requests { request.is_judged(judged, reports, waits) }
    invariant adds_timers(requests, judged, owners)
    invariant has_each_phrase(requests, reports)
    invariant every request in requests { has_real_order(request.command(), reports, waits) }
    invariant every other in 0..reports.size {
      order_count(requests, other)
        == Int(owners[other] is not none or (other < position and reports[other].event is :sent(_)))
    }

    if report.event is :sent(goal) and owners[position] is none {
      requests.push(Request { at: report.at, goal, ordered: report.at, order: position })
    }
  }

  requests.sort_by(request => request.at)
  prove compete_alike(requests, judged, reports, waits)
  prove every request in requests { request.is_judged(judged, reports, waits) }
  proof timers_adopt_nothing(requests, judged, owners, reports, waits)
  requests
}

// Whether the report is an order for what he asked, sent in the hub's time.
spec fn is_timely_order(report: Report, request: Request, waits: Waits) -> Bool {
  report.event == :sent(request.goal) and request.at - 500ms <= report.at <= request.at + waits.hub
}

// Whether `turns` tells a way in which the hub sent some of the requests in time and in turn. Each
// of those has an order that fits it, and any later request that this order fits has a later one.
spec fn were_sent_in_turn(
  turns: [Size?],
  requests: [Request],
  reports: [Report],
  waits: Waits,
) -> Bool {
  turns.size == requests.size and every i in 0..requests.size {
    if turns[i] is some(position) {
      position < reports.size
        and is_timely_order(reports[position], requests[i], waits)
        and every later in i + 1..requests.size {
          if is_timely_order(reports[position], requests[later], waits) {
            turns[later] is some(next) and next > position
          }
        }
    }
  }
}

// Gives the hub's orders to the phrases that they follow, and returns each report's owner.
fn give_orders(edit requests: List<Request>, reports: [Report], waits: Waits) -> List<Size?> {
  proved require matching.in_order(reports) and are_unanswered(requests)
  claim every said: Report {
    phrase_count(requests, said) == phrase_count(old requests, said)
  }

  claim result.size == reports.size and every position in 0..reports.size {
    order_count(requests, position) == Int(result[position] is not none)
  }

  claim every request in requests { has_real_order(request.command(), reports, waits) }
  claim every request in requests { request.is_judged(requests, reports, waits) }
  claim every request in requests {
    request.phrase is not none and request.adopted_fairly(requests, reports, waits)
  }

  claim every request in requests, position in 0..reports.size {
    if could_adopt(request.command(), reports, position, waits) { result[position] is not none }
  }

  // **Slow isn't broken.** Phrases that the hub sent in time and in turn all have a timely order.
  claim every turns: List<Size?> {
    if were_sent_in_turn(turns, old requests, reports, waits) {
      requests.size == turns.size
        and every i in 0..turns.size { turns[i] is none or requests[i].timely_order() is not none }
    }
  }

  asks = requests.map(request => request.ask_of_hub(waits))
  timely = matching.pair(asks, reports)
  for i, edit request in requests {
    request.had_rival = timely.is_ambiguous[i]
    if timely.answers[i] is some(position) {
      request.ordered = reports[position].at
      request.order = position
    }
  }

  spec matched = timely

  // An order that one request has adopted isn't a wrong order for another.
  orders = Matching { ..timely, owners: adopt_orders(edit requests, timely.owners, reports, waits) }
  spec adopters = requests
  for i, edit request in requests {
    if request.order is none {
      request.stray_order = orders.last_stray(asks[i], reports, _ => false)
    }
  }

  prove every i in 0..requests.size {
    requests[i] == Request { ..adopters[i], stray_order: requests[i].stray_order }
  }

  prove every i in 0..requests.size {
    requests[i].at == (old requests)[i].at
      and requests[i].goal == (old requests)[i].goal
      and requests[i].phrase == (old requests)[i].phrase
      and requests[i].is_correction == (old requests)[i].is_correction
      and requests[i].timely_order() == matched.answers[i]
      and has_real_order(requests[i].command(), reports, waits)
  }

  prove every said: Report {
    phrase_count(requests, said) == phrase_count(old requests, said)
  } by {
    count_alike(
      requests,
      request => was_spoken_as(request.command(), said),
      old requests,
      request => was_spoken_as(request.command(), said),
    )
  }

  proof shares_are_fair(requests, orders.owners, matched.owners, reports, waits)
  proof requests_compete_as_asks(requests, asks, matched, reports, waits)
  orders.owners
}

// Gives each order that has no owner in `timely` to the latest request that it fits, and returns
// all the owners.
fn adopt_orders(
  edit requests: List<Request>,
  timely: [Size?],
  reports: [Report],
  waits: Waits,
) -> List<Size?> {
  proved require matching.in_order(reports) and timely.size == reports.size
  proved require every request in requests { request.may_adopt(timely, reports, waits) }
  claim requests.size == old requests.size and every i in 0..requests.size {
    requests[i].extends((old requests)[i], reports, waits)
      and requests[i].has_its_share(i, result, timely, reports, waits)
  }

  claim adds_owners(result, timely, 0, requests.size)

  var owners = copy timely
  for i in reverse 0..requests.size {
    invariant requests.size == old requests.size and adds_owners(owners, timely, i, requests.size)

    invariant every later in i..requests.size {
      requests[later].has_its_share(later, owners, timely, reports, waits)
    }

    requests[i].adopt(i, edit owners, timely, reports, waits)
  }

  owners
}

// Takes the free orders for this goal until the device has reported it, or its time is up. A late
// order gives the device more time.
fn Request.adopt(
  edit self,
  index: Size,
  edit owners: List<Size?>,
  timely: [Size?],
  reports: [Report],
  waits: Waits,
) {
  proved require matching.in_order(reports) and owners.size == reports.size
  proved require @may_adopt(timely, reports, waits)
  claim @extends(old self, reports, waits)
  claim @took_orders(reports.size, index, owners, old owners, timely, reports, waits)

  (start, _) = @ask_of_device(waits).window(reports)
  var first_reported: Moment? = none
  for position in start..reports.size {
    invariant @extends(old self, reports, waits)
    invariant @took_orders(position, index, owners, old owners, timely, reports, waits)
    invariant every earlier in start..position {
      if reports[earlier].event == :reported(@goal) {
        first_reported is some(at) and at <= reports[earlier].at
      }
    }

    invariant if first_reported is some(at) {
      any earlier in start..position {
        reports[earlier].event == :reported(@goal) and at == reports[earlier].at
      }
    }

    report = reports[position]
    if report.at > @deadline(waits) { break }
    if first_reported is some(at) and report.at > at + matching.max_overtake { break }
    if first_reported is none and report.event is :reported(goal) and goal == @goal {
      first_reported = report.at
    }

    is_spare = timely[position] is none and report.event is :sent(goal) and goal == @goal
    if not is_spare { continue }

    if owners[position] is none {
      owners[position] = index
      @add_order(position, report.at)
    } else if @order is none {
      @lost_order = true
    }
  }
}

fn Request.add_order(edit self, position: Size, at: Moment) {
  if @order is none {
    @order = position
    @ordered = at
    @is_late = true
  } else {
    @repeats.push(position)
  }
}

fn spoken_requests(reports: [Report]) -> List<Request> {
  proved require matching.in_order(reports)
  claim has_each_phrase(result, reports) and are_unanswered(result)

  var requests = List<Request>()
  for report in reports {
    if report.event is :heard(phrase, goal) | :correction(phrase, goal) {
      is_correction = report.event is :correction(_, _)
      requests.push(Request { at: report.at, goal, phrase, is_correction })
    }
  }

  requests
}

fn Request.ask_of_hub(self, waits: Waits) -> Ask {
  Ask { expected: :sent(@goal), at: @at, deadline: @at + waits.hub }
}
