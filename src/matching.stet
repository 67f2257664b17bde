// Pairs requests with the reports that answer them, by content, timing and order. It serves both
// stages, since a phrase waits for the hub's order as an order waits for the device's state.
import ./counting { count_two }
import ./reports { Event, Report }

// Reports come from different machines, so an answer can overtake its request by this much.
pub const max_overtake = 500ms

// A request that's waiting for a report.
pub data Ask {
  expected: Event,
  at: Moment,
  deadline: Moment,
  has_priority: Bool = true,  // Without it, the ask only gets a report that no other needs.
}

// An answer is a position in the reports, and an owner is a position in the asks.
pub data Matching {
  answers: List<Size?>,      // for each ask
  is_ambiguous: List<Bool>,  // for each ask
  owners: List<Size?>,       // for each report
  watchers: List<Size>,      // for each report with no owner, how many asks it might be about
}

// A state that was given in place of the one that was asked for.
pub data Stray { position: Size, at: Moment, state: Text, is_ambiguous: Bool }

pub spec fn in_order(reports: [Report]) -> Bool {
  every i in 0..reports.size, j in i..reports.size { reports[i].at <= reports[j].at }
}

pub fn is_in_order(reports: [Report]) -> Bool {
  claim result == in_order(reports)

  for next in 1..reports.size {
    if reports[next - 1].at > reports[next].at { return false }
  }

  true
}

pub spec fn is_in_time(ask: Ask, report: Report) -> Bool {
  ask.at - 500ms <= report.at <= ask.deadline
}

pub spec fn fits(ask: Ask, report: Report) -> Bool {
  report.event == ask.expected and is_in_time(ask, report)
}

// Whether the report at `position` fits an ask that had no answer yet when it came.
pub spec fn was_awaited(ask: Ask, answer: Size?, reports: [Report], position: Int) -> Bool {
  0 <= position < reports.size
    and fits(ask, reports[position])
    and if answer is some(own) { position < own } else { true }
}

// Whether the report at `position` is the ask's answer, or might have been.
pub spec fn could_take(ask: Ask, answer: Size?, reports: [Report], position: Int) -> Bool {
  answer == position or was_awaited(ask, answer, reports, position)
}

pub spec fn is_taker(
  asks: [Ask],
  answers: [Size?],
  i: Int,
  reports: [Report],
  position: Int,
) -> Bool {
  0 <= i < min(asks.size, answers.size) and could_take(asks[i], answers[i], reports, position)
}

pub spec fn taker_count(asks: [Ask], answers: [Size?], reports: [Report], position: Int) -> Int {
  range_list(0, asks.size).count(i => is_taker(asks, answers, i, reports, position))
}

// Whether the report is from the stage and about the target that the ask awaits, in any state.
pub spec fn is_about(ask: Ask, report: Report) -> Bool {
  match (ask.expected, report.event) {
    (:sent(wanted), :sent(given)) | (:reported(wanted), :reported(given)) =>
      given.target == wanted.target
    else => false
  }
}

pub spec fn is_watcher(
  asks: [Ask],
  answers: [Size?],
  i: Int,
  reports: [Report],
  position: Int,
) -> Bool {
  0 <= i < min(asks.size, answers.size)
    and 0 <= position < reports.size
    and is_about(asks[i], reports[position])
    and is_in_time(asks[i], reports[position])
    and position <= (answers[i] else position)
}

pub spec fn watcher_count(asks: [Ask], answers: [Size?], reports: [Report], position: Int) -> Int {
  range_list(0, asks.size).count(i => is_watcher(asks, answers, i, reports, position))
}

// Whether the ask at `i` and another wanted the same report, which one of them got.
spec fn has_rival(
  asks: [Ask],
  reports: [Report],
  answers: [Size?],
  owners: [Size?],
  i: Int,
) -> Bool {
  any waiter in 0..asks.size, position in 0..reports.size {
    was_awaited(asks[waiter], answers[waiter], reports, position)
      and owners[position] is some(owner)
      and (i == waiter or i == owner)
  }
}

// Each answer fits its ask, and each report answers its one owner and no other ask.
pub spec fn is_sound(asks: [Ask], reports: [Report], answers: [Size?], owners: [Size?]) -> Bool {
  answers.size == asks.size
    and owners.size == reports.size
    and (every i in 0..asks.size {
      if answers[i] is some(position) {
        position < reports.size and fits(asks[i], reports[position]) and owners[position] == i
      }
    })
    and (every position in 0..reports.size {
      if owners[position] is some(i) { i < asks.size and answers[i] == position }
    })
}

// Whether `turns` tells a way in which some of the asks were answered in time and in turn. Each of
// those has priority and a report that fits it, and any later ask with priority that this report
// fits has a later one.
pub spec fn are_in_turn(turns: [Size?], asks: [Ask], reports: [Report]) -> Bool {
  turns.size == asks.size and every i in 0..asks.size {
    if turns[i] is some(position) {
      position < reports.size
        and asks[i].has_priority
        and fits(asks[i], reports[position])
        and every later in i + 1..asks.size {
          if asks[later].has_priority and fits(asks[later], reports[position]) {
            turns[later] is some(next) and next > position
          }
        }
    }
  }
}

pub spec fn asks_in_order(asks: [Ask]) -> Bool {
  every i in 0..asks.size, j in i..asks.size { asks[i].at <= asks[j].at }
}

// Answers as many asks as it can. That relies on there being no ask without priority whose deadline
// is before that of an earlier, like one. Every ask of the hub has priority, and
// `Request.ask_of_device` says why that holds for the asks of a device.
pub fn pair(asks: [Ask], reports: [Report]) -> Matching {
  proved require in_order(reports) and asks_in_order(asks)
  claim is_sound(asks, reports, result.answers, result.owners)
  claim result.is_ambiguous.size == asks.size

  // Asks that could all have been answered in turn are all answered.
  claim every turns: List<Size?> {
    if are_in_turn(turns, asks, reports) {
      every i in 0..asks.size { turns[i] is none or result.answers[i] is not none }
    }
  }

  // An ask only goes without a report that it awaited if another has it, and then both are labeled.
  claim every i in 0..asks.size, position in 0..reports.size {
    if was_awaited(asks[i], result.answers[i], reports, position) {
      result.is_ambiguous[i]
        and result.owners[position] is some(rival)
        and result.is_ambiguous[rival]
        and taker_count(asks, result.answers, reports, position) > 1
    }
  }

  // An ask is labeled exactly if a report that it could take could have gone to another.
  claim every i in 0..asks.size {
    result.is_ambiguous[i] == any position in 0..reports.size {
      could_take(asks[i], result.answers[i], reports, position)
        and taker_count(asks, result.answers, reports, position) > 1
    }
  }

  claim result.watchers.size == reports.size
  claim every position in 0..reports.size {
    if result.owners[position] is none {
      result.watchers[position] == watcher_count(asks, result.answers, reports, position)
    }
  }

  // Each ask first takes the last report that it can, which leaves the most for the earlier ones.
  // So when reports are too few, the latest tries get them, since he tried again for want of an
  // effect. Each then moves up to the first that it can, since like orders are obeyed in turn.
  var pairs = Pairs(asks, reports)
  pairs.choose_last(asks, reports, needs_priority: true)
  pairs.choose_first(asks, reports, needs_priority: true)

  // The others get what room is left. An ask that has a report may move, but never loses it.
  if asks.any(ask => not ask.has_priority) {
    pairs.choose_last(asks, reports, needs_priority: false)
    pairs.choose_first(asks, reports, needs_priority: false)
  }

  Pairs { answers, owners } = take pairs
  is_ambiguous = find_ambiguous(asks, reports, answers, owners)
  prove every position in 0..reports.size {
    (taker_count(asks, answers, reports, position) > 1)
      == any i in 0..asks.size { was_awaited(asks[i], answers[i], reports, position) }
  } by {
    takers_are_rivals(asks, reports, answers, owners, position)
  }

  Matching {
    is_ambiguous,
    watchers: count_watchers(asks, reports, answers, owners),
    answers,
    owners,
  }
}

// A report has several takers exactly if an ask had to go without it.
proof fn takers_are_rivals(
  asks: [Ask],
  reports: [Report],
  answers: [Size?],
  owners: [Size?],
  position: Int,
) {
  require is_sound(asks, reports, answers, owners), 0 <= position < reports.size
  require every i in 0..asks.size {
    if was_awaited(asks[i], answers[i], reports, position) { owners[position] is not none }
  }

  claim (taker_count(asks, answers, reports, position) > 1)
    == any i in 0..asks.size { was_awaited(asks[i], answers[i], reports, position) }

  everyone = range_list(0, asks.size)
  if owners[position] is some(owner) {
    if everyone.find_where(i => i != owner and is_taker(asks, answers, i, reports, position))
        is some(waiter) {
      count_two(everyone, owner, waiter, i => is_taker(asks, answers, i, reports, position))
    }
  }
}

// The answers and the owners, while they're being chosen.
data Pairs { answers: List<Size?>, owners: List<Size?> }

fn Pairs.new(asks: [Ask], reports: [Report]) -> Pairs {
  Pairs {
    answers: List<Size?>.filled(asks.size, none),
    owners: List<Size?>.filled(reports.size, none),
  }
}

fn Pairs.release(edit self, i: Size) {
  if @answers[i].take() is some(position) { @owners[position] = none }
}

fn Pairs.give(edit self, i: Size, position: Size) {
  @answers[i] = position
  @owners[position] = i
}

// From the latest ask back, each takes the last report that fits it and that no other has.
fn Pairs.choose_last(edit self, asks: [Ask], reports: [Report], needs_priority: Bool) {
  proved require in_order(reports) and is_sound(asks, reports, @answers, @owners)
  claim is_sound(asks, reports, @answers, @owners)
  claim every i in 0..asks.size { (old @answers)[i] is none or @answers[i] is not none }
  claim if needs_priority and (every answer in old @answers { answer is none }) {
    every turns: List<Size?> {
      if are_in_turn(turns, asks, reports) {
        every i in 0..asks.size { turns[i] is none or @answers[i] is not none }
      }
    }
  }

  for i in reverse 0..asks.size {
    invariant is_sound(asks, reports, @answers, @owners)

    // No ask takes a report from before its turn, so each earlier ask's turn is still free.
    invariant if needs_priority and (every answer in old @answers { answer is none }) {
      (every k in 0..asks.size { @answers[k] is none or (k >= i and asks[k].has_priority) })
        and every turns: List<Size?> {
          if are_in_turn(turns, asks, reports) {
            every k in i..asks.size {
              if turns[k] is some(turn) { @answers[k] is some(own) and own >= turn }
            }
          }
        }
    }

    if needs_priority and not asks[i].has_priority { continue }
    @release(i)
    if last_free(asks[i], reports, @owners) is some(position) { @give(i, position) }
  }
}

// From the earliest ask on, each takes the first report that fits it and that no other has.
fn Pairs.choose_first(edit self, asks: [Ask], reports: [Report], needs_priority: Bool) {
  proved require in_order(reports) and asks_in_order(asks)
  proved require is_sound(asks, reports, @answers, @owners)
  claim is_sound(asks, reports, @answers, @owners)
  claim every i in 0..asks.size { (old @answers)[i] is none or @answers[i] is not none }
  claim every i in 0..asks.size, position in 0..reports.size {
    has_chosen = asks[i].has_priority or not needs_priority
    if has_chosen and was_awaited(asks[i], @answers[i], reports, position) {
      @owners[position] is not none
    }
  }

  for i in 0..asks.size {
    // An ask only gives up a report for an earlier one. No ask before it awaits the one that it
    // gave up, since that ask would have taken the earlier one.
    invariant every k in 0..i, position in 0..reports.size {
      has_chosen = asks[k].has_priority or not needs_priority
      if has_chosen and was_awaited(asks[k], @answers[k], reports, position) {
        @owners[position] is not none
      }
    }

    if needs_priority and not asks[i].has_priority { continue }
    @release(i)
    if first_free(asks[i], reports, @owners) is some(position) { @give(i, position) }
  }
}

fn last_free(ask: Ask, reports: [Report], owners: [Size?]) -> Size? {
  proved require in_order(reports) and owners.size == reports.size
  claim if result is some(position) {
    position < reports.size and fits(ask, reports[position]) and owners[position] is none
  }

  claim every position in 0..reports.size {
    if fits(ask, reports[position]) and owners[position] is none {
      result is some(last) and last >= position
    }
  }

  (start, end) = ask.window(reports)
  for position in reverse start..end {
    if owners[position] is none and reports[position].event == ask.expected { return position }
  }

  none
}

fn first_free(ask: Ask, reports: [Report], owners: [Size?]) -> Size? {
  proved require in_order(reports) and owners.size == reports.size
  claim if result is some(position) {
    position < reports.size and fits(ask, reports[position]) and owners[position] is none
  }

  claim every position in 0..reports.size {
    if was_awaited(ask, result, reports, position) { owners[position] is not none }
  }

  (start, end) = ask.window(reports)
  for position in start..end {
    if owners[position] is none and reports[position].event == ask.expected { return position }
  }

  none
}

// If a report that went to one ask came while another was waiting for the same, both are ambiguous.
fn find_ambiguous(asks: [Ask], reports: [Report], answers: [Size?], owners: [Size?]) -> List<Bool> {
  proved require in_order(reports) and is_sound(asks, reports, answers, owners)
  claim result.size == asks.size
  claim every i in 0..asks.size, position in 0..reports.size {
    if was_awaited(asks[i], answers[i], reports, position) and owners[position] is some(rival) {
      result[i] and result[rival]
    }
  }

  claim every i in 0..asks.size {
    if result[i] { has_rival(asks, reports, answers, owners, i) }
  }

  var labels = List.filled(asks.size, false)
  for waiter, ask in asks {
    label_rivals(edit labels, waiter, ask, answers[waiter], reports, owners)
  }

  labels
}

fn label_rivals(
  edit labels: List<Bool>,
  waiter: Size,
  ask: Ask,
  answer: Size?,
  reports: [Report],
  owners: [Size?],
) {
  proved require in_order(reports) and owners.size == reports.size
  proved require if answer is some(own) { own < reports.size and fits(ask, reports[own]) }
  claim labels.size == old labels.size
  claim every i in 0..labels.size {
    if (old labels)[i] { labels[i] }
  }

  claim every position in 0..reports.size {
    if was_awaited(ask, answer, reports, position) and owners[position] is some(rival) {
      waiter < labels.size and rival < labels.size and labels[waiter] and labels[rival]
    }
  }

  claim every i in 0..labels.size {
    if labels[i] and not (old labels)[i] {
      any position in 0..reports.size {
        was_awaited(ask, answer, reports, position)
          and owners[position] is some(rival)
          and (i == waiter or i == rival)
      }
    }
  }

  (start, end) = ask.window(reports)
  for next in start..(answer else end) {
    if owners[next] is some(rival) and reports[next].event == ask.expected {
      labels[waiter] = true
      labels[rival] = true
    }
  }
}

// A report that answers nobody might be about any ask that was waiting to hear of its target.
fn count_watchers(asks: [Ask], reports: [Report], answers: [Size?], owners: [Size?]) -> List<Size> {
  proved require in_order(reports) and is_sound(asks, reports, answers, owners)
  claim result.size == reports.size
  claim every position in 0..reports.size {
    if owners[position] is none {
      result[position] == watcher_count(asks, answers, reports, position)
    }
  }

  var counts = List<Size>.filled(reports.size, 0)
  for i, ask in asks {
    invariant every position in 0..reports.size {
      if owners[position] is none {
        counts[position]
          == range_list(0, i).count(done => is_watcher(asks, answers, done, reports, position))
      }
    }

    (start, end) = ask.window(reports)
    for next in start..(answers[i] else end) {
      if owners[next] is none and ask.state_in(reports[next]) is not none { counts[next] += 1 }
    }
  }

  counts
}

// The state that a report gives, if it's from the stage and about the target that the ask awaits.
fn Ask.state_in(self, report: Report) -> Str? {
  match (@expected, report.event) {
    (:sent(wanted), :sent(given)) | (:reported(wanted), :reported(given)) => {
      if given.target == wanted.target { given.state } else { none }
    }
    else => none
  }
}

// Returns the range of positions of the reports that came in time.
pub fn Ask.window(self, reports: [Report]) -> (Size, Size) {
  claim result.1 <= reports.size
  claim if in_order(reports) {
    every position in 0..reports.size {
      (result.0 <= position < result.1) == is_in_time(self, reports[position])
    }
  }

  start = reports.partition_point(report => report.at < @at - max_overtake)
  end = reports.partition_point(report => report.at <= @deadline)
  (start, end)
}

// For an ask that got no answer, returns the last state that the same stage gave for the same
// target in its place, leaving out the reports that answered other asks or are harmless.
pub fn Matching.last_stray(
  self,
  ask: Ask,
  reports: [Report],
  is_harmless: fn(Size) -> Bool,
) -> Stray? {
  proved require in_order(reports)
    and @owners.size == reports.size
    and @watchers.size == reports.size
  claim if result is some(stray) {
    stray.position < reports.size
      and stray.at == reports[stray.position].at
      and @owners[stray.position] is none
      and is_about(ask, reports[stray.position])
      and is_in_time(ask, reports[stray.position])
      and reports[stray.position].event is :sent(goal) | :reported(goal)
      and goal.state == stray.state
      and stray.is_ambiguous == (@watchers[stray.position] > 1)
  }

  (start, end) = ask.window(reports)
  for position in reverse start..end {
    if @owners[position] is none and ask.state_in(reports[position]) is some(state) {
      if is_harmless(position) { continue }
      return Stray {
        position,
        at: reports[position].at,
        state,
        is_ambiguous: @watchers[position] > 1,
      }
    }
  }

  none
}
