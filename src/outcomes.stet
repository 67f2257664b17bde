// The second stage of linking, which follows each request as far as its device's report, and says
// how it ended.
part of commands

// What the devices' reports say about all the requests.
data Responses {
  asks: List<Ask>,           // for each request
  states: Matching,          // of those asks with the reports
  obeyed_flags: List<Bool>,  // as `flag_obeyed_orders` returns them
  in_effect: List<Size?>,    // as `requests_in_effect` returns them
}

fn match_responses(requests: [Request], reports: [Report], waits: Waits) -> Responses {
  proved require matching.in_order(reports)
  proved require every i in 0..requests.size, j in i..requests.size {
    requests[i].at <= requests[j].at
  }

  asks = requests.map(request => request.ask_of_device(waits))
  states = matching.pair(asks, reports)
  obeyed_flags = flag_obeyed_orders(requests, states.answers, reports)
  in_effect = requests_in_effect(states.owners, reports)
  Responses { asks, states, obeyed_flags, in_effect }
}

// Returns the command that each request turned out to be.
fn conclude_all(
  requests: [Request],
  responses: Responses,
  reports: [Report],
  waits: Waits,
  now: Moment,
) -> List<Command> {
  proved require responses.are_about(requests, reports, waits)
  claim result.size == requests.size and every i, command in result {
    is_concluded(command, i, requests, responses, reports, waits, now)
  }

  var commands = List<Command>(), known = KnownStates {}
  for i, request in requests {
    known.catch_up(reports, request.at)
    commands.push(conclude(i, requests, responses, known, reports, waits, now))
  }

  commands
}

// Returns the command for the request at `i`. It's labeled if either stage matched it in doubt, or
// if its verdict is in doubt.
fn conclude(
  i: Size,
  requests: [Request],
  responses: Responses,
  known: KnownStates,
  reports: [Report],
  waits: Waits,
  now: Moment,
) -> Command {
  proved require responses.are_about(requests, reports, waits) and i < requests.size
  proved require known.is_as_of(requests[i].at, reports)
  claim is_concluded(result, i, requests, responses, reports, waits, now)

  request = requests[i]
  states = responses.states
  verdict = judge(i, requests, responses, known, reports, waits, now)
  Command {
    at: request.at,
    goal: request.goal,
    phrase: request.phrase,
    is_correction: request.is_correction,
    ordered: request.ordered,
    order: request.order,
    is_late: request.is_late,
    repeats: request.repeats,
    wrong_order: request.stray_order.map(stray => Frozen.of(WrongOrder {
      state: stray.state,
      last_confirmation: request.wrong_order_confirmation(
        stray.state, requests, states.answers, waits,
      ),
    })),
    outcome: verdict.outcome,
    is_ambiguous: request.has_doubtful_order() or states.is_ambiguous[i] or verdict.is_in_doubt,
  }
}

// An outcome is in doubt if it rests on a report that might not have been about this command.
data Verdict { outcome: Outcome, is_in_doubt: Bool = false }

// Says how the request at `i` ended. The first of these verdicts that applies is the one.
fn judge(
  i: Size,
  requests: [Request],
  responses: Responses,
  known: KnownStates,
  reports: [Report],
  waits: Waits,
  now: Moment,
) -> Verdict {
  proved require responses.are_about(requests, reports, waits) and i < requests.size

  request = requests[i]
  if responses.states.answers[i] is some(position) {
    at = reports[position].at
    is_in_doubt = request.came_after(at) or request.stray_order is not none
    return Verdict { outcome: :confirmed(position, at), is_in_doubt }
  }

  if request.has_time_left(waits, now) { return Verdict { outcome: :waiting } }
  if request.stray_order is some(stray) {
    return Verdict { outcome: :failed(:wrong_order(stray.state)), is_in_doubt: stray.is_ambiguous }
  }

  if known.holds(request.goal, request.at)
      and not request.loses_excuse(requests, responses.in_effect, reports, waits) {
    return Verdict { outcome: :already_so }
  }

  if request.ordered is none { return Verdict { outcome: :failed(:not_sent) } }

  // A device that obeyed a later order instead may go on saying so, and that's no wrong state.
  is_replaced = request.is_replaced(responses.obeyed_flags, reports, waits)
  stray_state = responses.states.last_stray(responses.asks[i], reports, position => {
    is_replaced
      and responses.in_effect[position] is some(other)
      and requests[other].supersedes(request)
  })

  if stray_state is some(stray) {
    is_in_doubt = stray.is_ambiguous or request.came_after(stray.at)
    return Verdict { outcome: :failed(:wrong_state(stray.state)), is_in_doubt }
  }

  if is_replaced { return Verdict { outcome: :replaced } }
  Verdict { outcome: :failed(:no_response) }
}

// A command with no order still asks, since the network may have lost only the hub's report.
//
// Its deadline is never before that of an earlier, like request, as `matching.pair` needs. That
// one's deadline could only be later if its order was sent after these words. But such an order
// would fit this request too, and whether it's timely or late, the latest request is served first.
// So this one wouldn't be without an order.
fn Request.ask_of_device(self, waits: Waits) -> Ask {
  Ask {
    expected: :reported(@goal),
    at: @at,
    deadline: @deadline(waits),
    has_priority: @ordered is not none,
  }
}

fn Request.deadline(self, waits: Waits) -> Moment { (@ordered else @at) + waits.device }

fn Request.has_time_left(self, waits: Waits, now: Moment) -> Bool {
  now <= @at + waits.hub or now <= @deadline(waits)
}

// Such a report may have overtaken the command on the network, or may have had another cause.
fn Request.came_after(self, reported: Moment) -> Bool {
  reported < @at or (@ordered is some(ordered) and reported < ordered - matching.max_overtake)
}

// For each report of a state, the index of the request that's in effect. That's the one that its
// device last obeyed, if it has reported no other state since.
fn requests_in_effect(owners: [Size?], reports: [Report]) -> List<Size?> {
  proved require owners.size == reports.size
  claim result.size == reports.size and traces_obedience(result, owners, reports)

  var in_effect = List<Size?>(), latest = Map<Text, Size>()
  for position, report in reports {
    invariant every target: Text {
      if latest.get(target) is some(last) { is_last_state(reports[..position], last, target) }
    }

    var request = owners[position]
    if report.event is :reported(goal) {
      if request is none
          and latest.get(goal.target) is some(last)
          and reports[last].event == report.event {
        request = in_effect[last]
      }

      latest[goal.target] = position
    }

    in_effect.push(request)
  }

  in_effect
}

// Whether the device can't be excused as "already in that state". That's so if it reported another
// state while this waited, except to obey a later command or to repeat that.
fn Request.loses_excuse(
  self,
  requests: [Request],
  in_effect: [Size?],
  reports: [Report],
  waits: Waits,
) -> Bool {
  proved require matching.in_order(reports)
  claim result == not @keeps_excuse(requests, in_effect, reports, waits)

  (start, end) = @ask_of_device(waits).window(reports)
  for position in start..end {
    report = reports[position]
    :reported(goal) = report.event else continue
    if report.at < @at or goal.target != @goal.target or goal.state == @goal.state { continue }
    obeys_later = in_effect[position] is some(other) and requests[other].follows(self)
    if not obeys_later or @came_after(report.at) { return true }
  }

  false
}

// Whether this was first given after the other. The excuse goes by this, and so passes over
// repeats. An earlier order was already on its way when the other was given, however often it's
// repeated. So if the device obeys it, the other may have had something to change after all.
fn Request.follows(self, other: Request) -> Bool {
  if @order is some(own) and other.order is some(theirs) { own > theirs } else { @at > other.at }
}

// Whether this followed the other, or its order was repeated after the other's. "Replaced" goes by
// this, since it only asks whether the device obeyed something that it was told later. To a device,
// a repeat is as new as any order.
fn Request.supersedes(self, other: Request) -> Bool {
  @follows(other) or (@repeats.last() is some(own) and other.order is some(theirs) and own > theirs)
}

// For each report, whether it's an order that its device confirmed, or a repeat of one.
fn flag_obeyed_orders(requests: [Request], answers: [Size?], reports: [Report]) -> List<Bool> {
  claim flags_obeyed(result, requests, answers, reports)

  var obeyed_flags = List.filled(reports.size, false)
  for i, request in requests {
    if answers[i] is none { continue }
    if request.order is some(position) { obeyed_flags[position] = true }
    spec before = obeyed_flags
    for done, position in request.repeats {
      invariant obeyed_flags.size == before.size and every other in 0..obeyed_flags.size {
        obeyed_flags[other] == (before[other] or any k in 0..done { request.repeats[k] == other })
      }

      obeyed_flags[position] = true
    }
  }

  obeyed_flags
}

// The position of the last report by which the device obeyed this request's wrong order. The hub
// may have sent that more than once, and each time counts as an order that nobody spoke.
fn Request.wrong_order_confirmation(
  self,
  state: Text,
  requests: [Request],
  answers: [Size?],
  waits: Waits,
) -> Size? {
  proved require answers.size == requests.size
  proved require every i in 0..requests.size, j in i..requests.size {
    requests[i].at <= requests[j].at
  }

  claim @is_wrong_order_confirmation(result, state, requests, answers, waits)

  start = requests.partition_point(other => other.at < @at - matching.max_overtake)
  end = requests.partition_point(other => other.at <= @at + waits.hub)
  var last: Size? = none
  for i in start..end {
    order = requests[i]
    if order.phrase is none
        and order.goal.target == @goal.target
        and order.goal.state == state
        and answers[i] is some(position) {
      last = max(last else position, position)
    }
  }

  last
}

// Whether the device obeyed an order for another state that was sent in this one's wait.
fn Request.is_replaced(self, obeyed_flags: [Bool], reports: [Report], waits: Waits) -> Bool {
  proved require matching.in_order(reports) and obeyed_flags.size == reports.size
  proved require has_real_order(@command(), reports, waits)
  claim result == @gave_way(obeyed_flags, reports, waits)

  own = @order else return false
  (_, end) = @ask_of_device(waits).window(reports)
  for position in own + 1..end {
    if obeyed_flags[position] and reports[position].event is :sent(goal) {
      if goal.target == @goal.target and goal.state != @goal.state { return true }
    }
  }

  false
}

// Each device's latest state, among the reports before `next`.
type KnownStates { latest: Map<Text, (Text, Moment)> = Map(), next: Size = 0 }

fn KnownStates.catch_up(edit self, reports: [Report], until: Moment) {
  proved require @has_read(reports) and (@next == 0 or reports[@next - 1].at < until)
  claim @is_as_of(until, reports)

  while @next < reports.size and reports[@next].at < until {
    report = reports[@next]
    if report.event is :reported(goal) { @latest[goal.target] = (goal.state, report.at) }
    @next += 1
  }
}

fn KnownStates.holds(self, goal: Goal, at: Moment) -> Bool {
  (state, since) = @latest.get(goal.target) else return false
  state == goal.state and at - since <= state_memory
}
