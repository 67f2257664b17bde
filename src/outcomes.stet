// The second stage of linking, which follows each request as far as its device's report.
part of commands

// A command with no order still asks, since the network may have lost only the hub's report.
fn Request.ask_of_device(self, waits: Waits) -> Ask {
  Ask {
    expected: :reported(@goal),
    at: @at,
    deadline: @deadline(waits),
    has_priority: @ordered is not none,
  }
}

fn Request.deadline(self, waits: Waits) -> Moment { (@ordered else @at) + waits.device }

fn Request.has_time_left(self, waits: Waits, now: Moment) -> Bool {
  now <= @at + waits.hub or now <= @deadline(waits)
}

// Such a report may have overtaken the command on the network, or may have had another cause.
fn Request.came_after(self, reported: Moment) -> Bool {
  reported < @at or (@ordered is some(ordered) and reported < ordered - matching.max_overtake)
}

// For each report of a state, the index of the request that's in effect. That's the one that its
// device last obeyed, if it has reported no other state since.
fn requests_in_effect(owners: [Size?], reports: [Report]) -> List<Size?> {
  proved require owners.size == reports.size
  claim result.size == reports.size and traces_obedience(result, owners, reports)

  var in_effect = List<Size?>(), latest = Map<Text, Size>()
  for position, report in reports {
    invariant every target: Text {
      if latest.get(target) is some(last) { is_last_state(reports[..position], last, target) }
    }

    var request = owners[position]
    if report.event is :reported(goal) {
      if request is none
          and latest.get(goal.target) is some(last)
          and reports[last].event == report.event {
        request = in_effect[last]
      }

      latest[goal.target] = position
    }

    in_effect.push(request)
  }

  in_effect
}

// Whether the device can't be excused as "already in that state". That's so if it reported another
// state while this waited, except to obey a later command or to repeat that.
fn Request.loses_excuse(
  self,
  requests: [Request],
  in_effect: [Size?],
  reports: [Report],
  waits: Waits,
) -> Bool {
  proved require matching.in_order(reports)
  claim result == not @keeps_excuse(requests, in_effect, reports, waits)

  (start, end) = @ask_of_device(waits).window(reports)
  for position in start..end {
    report = reports[position]
    :reported(goal) = report.event else continue
    if report.at < @at or goal.target != @goal.target or goal.state == @goal.state { continue }
    obeys_later = in_effect[position] is some(other) and requests[other].follows(self)
    if not obeys_later or @came_after(report.at) { return true }
  }

  false
}

fn Request.follows(self, other: Request) -> Bool {
  if @order is some(own) and other.order is some(theirs) { own > theirs } else { @at > other.at }
}

// Whether this followed the other, or its order was repeated after the other's.
fn Request.supersedes(self, other: Request) -> Bool {
  @follows(other) or (@repeats.last() is some(own) and other.order is some(theirs) and own > theirs)
}

// For each report, whether it's an order that its device confirmed, or a repeat of one.
fn flag_obeyed_orders(requests: [Request], answers: [Size?], reports: [Report]) -> List<Bool> {
  claim flags_obeyed(result, requests, answers, reports)

  var obeyed_flags = List.filled(reports.size, false)
  for i, request in requests {
    if answers[i] is none { continue }
    if request.order is some(position) { obeyed_flags[position] = true }
    spec before = obeyed_flags
    for done, position in request.repeats {
      invariant obeyed_flags.size == before.size and every other in 0..obeyed_flags.size {
        obeyed_flags[other] == (before[other] or any k in 0..done { request.repeats[k] == other })
      }

      obeyed_flags[position] = true
    }
  }

  obeyed_flags
}

// The position of the last report by which the device obeyed this request's wrong order. The hub
// may have sent that more than once, and each time counts as an order that nobody spoke.
fn Request.wrong_order_confirmation(
  self,
  state: Text,
  requests: [Request],
  answers: [Size?],
  waits: Waits,
) -> Size? {
  proved require answers.size == requests.size
  proved require every i in 0..requests.size, j in i..requests.size {
    requests[i].at <= requests[j].at
  }

  claim @is_wrong_order_confirmation(result, state, requests, answers, waits)

  start = requests.partition_point(other => other.at < @at - matching.max_overtake)
  end = requests.partition_point(other => other.at <= @at + waits.hub)
  var last: Size? = none
  for i in start..end {
    order = requests[i]
    if order.phrase is none
        and order.goal.target == @goal.target
        and order.goal.state == state
        and answers[i] is some(position) {
      last = max(last else position, position)
    }
  }

  last
}

// Whether the device obeyed an order for another state that was sent in this one's wait.
fn Request.is_replaced(self, obeyed_flags: [Bool], reports: [Report], waits: Waits) -> Bool {
  proved require matching.in_order(reports) and obeyed_flags.size == reports.size
  proved require has_real_order(@command(), reports, waits)
  claim result == @gave_way(obeyed_flags, reports, waits)

  own = @order else return false
  (_, end) = @ask_of_device(waits).window(reports)
  for position in own + 1..end {
    if obeyed_flags[position] and reports[position].event is :sent(goal) {
      if goal.target == @goal.target and goal.state != @goal.state { return true }
    }
  }

  false
}

// `other_state` is what the device reported in place of the state that was asked for. This also
// returns whether the outcome rests on a report that might not have been about this command.
fn Request.explain_silence(self, other_state: Stray?, has_excuse: Bool) -> (Outcome, Bool) {
  if @stray_order is some(order) {
    return (:failed(:wrong_order(order.state)), order.is_ambiguous)
  }

  if has_excuse { return (:already_so, false) }
  if @ordered is none { return (:failed(:not_sent), false) }
  other = other_state else return (:failed(:no_response), false)
  (:failed(:wrong_state(other.state)), other.is_ambiguous or @came_after(other.at))
}

// Each device's latest state, among the reports before `next`.
type KnownStates { latest: Map<Text, (Text, Moment)> = Map(), next: Size = 0 }

fn KnownStates.catch_up(edit self, reports: [Report], until: Moment) {
  proved require @has_read(reports) and (@next == 0 or reports[@next - 1].at < until)
  claim @has_read(reports) and (@next == 0 or reports[@next - 1].at < until)
  claim @next == reports.size or reports[@next].at >= until

  while @next < reports.size and reports[@next].at < until {
    report = reports[@next]
    if report.event is :reported(goal) { @latest[goal.target] = (goal.state, report.at) }
    @next += 1
  }
}

fn KnownStates.holds(self, goal: Goal, at: Moment) -> Bool {
  (state, since) = @latest.get(goal.target) else return false
  state == goal.state and at - since <= state_memory
}
