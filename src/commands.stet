// Follows each command from the recognizer through the hub to the device, and says how it ended.
part orders, outcomes, link_proofs

import ./counting { count_alike, count_one }
import ./matching { Ask, Matching, Stray }
import ./reports { Event, Goal, Report }

// How long a device is taken to stay in the state that it last reported.
pub const state_memory = 1h

// How long each stage gets.
pub data Waits { hub: Duration = 5s, device: Duration = 20s } where hub >= 0s and device >= 0s

pub type Failure =
  | not_understood
  | misheard
  | not_sent
  | wrong_order(state: Text)
  | no_response
  | wrong_state(state: Text)

pub type Stage = recognizer | hub | device

pub fn Failure.stage(self) -> Stage {
  match self {
    :not_understood | :misheard => :recognizer
    :not_sent | :wrong_order(_) => :hub
    :no_response | :wrong_state(_) => :device
  }
}

pub type Outcome =
  | confirmed(position: Size, at: Moment)  // by the report at this position
  | waiting
  | already_so  // The device had nothing to change, and said nothing.
  | replaced    // The device obeyed a later order instead.
  | failed(Failure)

// An order for another state, which the hub sent in place of a command's own.
pub data WrongOrder {
  state: Text,
  last_confirmation: Size?,  // the position of the last report by which the device obeyed it
}

pub data Command {
  at: Moment,
  goal: Goal,
  phrase: Text? = none,         // This is none for an order that nobody was heard to give.
  is_correction: Bool = false,  // Linking only passes this on.
  ordered: Moment? = none,      // when the hub sent it
  order: Size? = none,          // the position of the hub's report
  is_late: Bool = false,        // whether that came after the hub's time
  repeats: List<Size> = [],     // the positions of its reports of sending it again
  outcome: Outcome,
  is_ambiguous: Bool = false,

  // Few have one, so it's kept out of line.
  wrong_order: Frozen<WrongOrder>? = none,
}

// The position of the report that confirmed a command.
spec fn confirmation(command: Command) -> Size? {
  if command.outcome is :confirmed(position, _) { position } else { none }
}

spec fn deadline(command: Command, waits: Waits) -> Moment {
  (command.ordered else command.at) + waits.device
}

// Whether the report says that the command's device is in the state that it asked for, in time.
spec fn could_confirm(report: Report, command: Command, waits: Waits) -> Bool {
  report.event is :reported(goal)
    and goal == command.goal
    and command.at - 500ms <= report.at <= deadline(command, waits)
}

// Whether the report at `position` could confirm a command that nothing had confirmed before it.
spec fn was_awaited(command: Command, reports: [Report], position: Int, waits: Waits) -> Bool {
  0 <= position < reports.size
    and could_confirm(reports[position], command, waits)
    and if confirmation(command) is some(own) { position < own } else { true }
}

// Whether the report is the phrase that gave this command.
pub spec fn was_spoken_as(command: Command, report: Report) -> Bool {
  report.event is :heard(phrase, goal) | :correction(phrase, goal)
    and command.is_correction == (report.event is :correction(_, _))
    and command.phrase == phrase
    and command.goal == goal
    and command.at == report.at
}

// Whether the report at `position` is an order for what he asked, sent while his command waited for
// the device, and at most half a second after the device's first report of that state.
spec fn could_adopt(command: Command, reports: [Report], position: Int, waits: Waits) -> Bool {
  order = reports.get(position) else return false
  command.phrase is not none
    and order.event == :sent(command.goal)
    and command.at - 500ms <= order.at <= deadline(command, waits)
    and every report in reports {
      if report.event == :reported(command.goal) and report.at >= command.at - 500ms {
        order.at <= report.at + 500ms
      }
    }
}

// Whether the command's order, if it has one, is the hub's report of that same goal, in time, and
// so is each repeat. A command that nobody spoke is nothing but its order.
spec fn has_real_order(command: Command, reports: [Report], waits: Waits) -> Bool {
  position = command.order
    else return command.ordered is none
      and command.phrase is not none
      and not has_adopted_any(command)

  position < reports.size
    and reports[position].event == :sent(command.goal)
    and command.ordered == reports[position].at
    and (every repeat in command.repeats {
      repeat > position and could_adopt(command, reports, repeat, waits)
    })
    and if command.is_late {
      command.at + waits.hub < reports[position].at <= command.at + waits.device
        and could_adopt(command, reports, position, waits)
    } else if command.phrase is none {
      command.at == reports[position].at
    } else {
      command.at - 500ms <= reports[position].at <= command.at + waits.hub
    }
}

spec fn has_order(command: Command, position: Int) -> Bool {
  command.order == position or has_adopted(command, position)
}

// Whether the report at `position` is the command's late order, or a repeat of its order.
spec fn has_adopted(command: Command, position: Int) -> Bool {
  (command.is_late and command.order == position)
    or any repeat in command.repeats { repeat == position }
}

spec fn has_adopted_any(command: Command) -> Bool { command.is_late or command.repeats.size > 0 }

// Whether the command could have adopted the order at `position`, and had no order before it.
spec fn lacked_order(command: Command, reports: [Report], position: Int, waits: Waits) -> Bool {
  could_adopt(command, reports, position, waits)
    and if command.order is some(own) { position < own } else { true }
}

// Whether another command adopted an order that this one lacked.
spec fn lost_late_order(
  command: Command,
  commands: [Command],
  reports: [Report],
  waits: Waits,
) -> Bool {
  any position in 0..reports.size {
    lacked_order(command, reports, position, waits)
      and any other in commands { has_adopted(other, position) }
  }
}

// Whether the report at `position` is about the command's device, and came while the command was
// waiting for that stage. The report that ends the wait counts too.
spec fn was_watching(command: Command, reports: [Report], position: Int, waits: Waits) -> Bool {
  report = reports.get(position) else return false
  command.at - 500ms <= report.at and match report.event {
    :sent(goal) => goal.target == command.goal.target
      and command.phrase is not none
      and report.at <= command.at + waits.hub
      and position <= (command.order else position)
    :reported(goal) => goal.target == command.goal.target
      and report.at <= deadline(command, waits)
      and position <= (confirmation(command) else position)
    else => false
  }
}

// Whether the report at `position` is the command's order or confirmation, or might have been.
spec fn could_own(command: Command, reports: [Report], position: Int, waits: Waits) -> Bool {
  was_watching(command, reports, position, waits)
    and (reports[position].event == :sent(command.goal)
      or reports[position].event == :reported(command.goal))
}

// Whether the report at `position` is the wrong order or the wrong state that the command failed
// by.
spec fn is_blamed_on(command: Command, reports: [Report], position: Int, waits: Waits) -> Bool {
  was_watching(command, reports, position, waits)
    and match (command.outcome, reports[position].event) {
      (:failed(:wrong_order(state)), :sent(given))
        | (:failed(:wrong_state(state)), :reported(given)) =>
          given.state == state and state != command.goal.state
      else => false
    }
}

spec fn claimant_count(commands: [Command], reports: [Report], position: Int, waits: Waits) -> Int {
  commands.count(command => could_own(command, reports, position, waits))
}

spec fn watcher_count(commands: [Command], reports: [Report], position: Int, waits: Waits) -> Int {
  commands.count(command => was_watching(command, reports, position, waits))
}

// Whether that time is before the words, or over half a second before the order.
spec fn is_early(at: Moment, command: Command) -> Bool {
  at < command.at or at < (command.ordered else at) - 500ms
}

spec fn was_confirmed_early(command: Command) -> Bool {
  command.outcome is :confirmed(_, at) and is_early(at, command)
}

spec fn succeeded_despite_hub(command: Command) -> Bool {
  command.outcome is :confirmed(_, _) and command.wrong_order is not none
}

// Whether `order` is one that nobody spoke, for that state of the command's device, in the hub's
// time for the command.
spec fn was_sent_instead(order: Command, state: Text, command: Command, waits: Waits) -> Bool {
  order.phrase is none
    and order.goal.target == command.goal.target
    and order.goal.state == state
    and command.at - 500ms <= order.at <= command.at + waits.hub
}

// Whether `wrong` has the last confirmation of any such order.
spec fn has_last_confirmation(
  wrong: WrongOrder,
  command: Command,
  commands: [Command],
  waits: Waits,
) -> Bool {
  (every order in commands {
    if was_sent_instead(order, wrong.state, command, waits)
        and confirmation(order) is some(position) {
      wrong.last_confirmation is some(last) and position <= last
    }
  })
    and (wrong.last_confirmation is none or any order in commands {
      was_sent_instead(order, wrong.state, command, waits)
        and confirmation(order) == wrong.last_confirmation
    })
}

// Whether the report is a state that came too early to be surely about the command.
spec fn is_early_state(report: Report, command: Command) -> Bool {
  report.event is :reported(_) and is_early(report.at, command)
}

// Whether the wrong order or state at `position` can only be about this command.
spec fn is_sure_blame(
  command: Command,
  commands: [Command],
  reports: [Report],
  position: Int,
  waits: Waits,
) -> Bool {
  reports.get(position) is some(report)
    and not is_early_state(report, command)
    and watcher_count(commands, reports, position, waits) <= 1
}

// Whether the outcome suits how far the command got, and whether it still has time.
spec fn has_fitting_outcome(command: Command, waits: Waits, now: Moment) -> Bool {
  has_time = now <= command.at + waits.hub or now <= deadline(command, waits)
  match command.outcome {
    :confirmed(_, _) => true
    :waiting => has_time
    :already_so | :replaced => not has_time
    :failed(:not_sent | :wrong_order(_)) => command.ordered is none
    :failed(:no_response | :wrong_state(_)) => command.ordered is not none
    :failed(:not_understood | :misheard) => false
  }
}

// Whether the report at `position` gives this state, and is that device's last one before `until`.
spec fn is_latest_state(reports: [Report], position: Int, goal: Goal, until: Moment) -> Bool {
  0 <= position < reports.size
    and reports[position].event == :reported(goal)
    and reports[position].at < until
    and every later in position + 1..reports.size {
      if reports[later].event is :reported(other) and other.target == goal.target {
        reports[later].at >= until
      }
    }
}

// Whether the report gives the command's device another state, between the words and the deadline.
spec fn contradicts(report: Report, command: Command, waits: Waits) -> Bool {
  report.event is :reported(goal)
    and goal.target == command.goal.target
    and goal.state != command.goal.state
    and command.at <= report.at <= deadline(command, waits)
}

// Whether the report at `position` is the state at `first`, or repeats it with no other in between.
spec fn keeps_to(reports: [Report], first: Int, position: Int) -> Bool {
  0 <= first <= position < reports.size
    and reports[first].event == reports[position].event
    and reports[position].event is :reported(goal)
    and every between in first..position {
      if reports[between].event is :reported(other) and other.target == goal.target {
        other == goal
      }
    }
}

// Whether the report at `position` confirmed the command, or only repeats the one that did.
spec fn shows_obedience(
  command: Command,
  commands: [Command],
  reports: [Report],
  position: Int,
) -> Bool {
  confirmation(command) is some(first)
    and keeps_to(reports, first, position)
    and (first == position or every other in commands { confirmation(other) != position })
}

// A device gets its orders as the hub sends them. Where one is missing, only the words can tell.
spec fn was_given_after(later: Command, earlier: Command) -> Bool {
  match (later.order, earlier.order) {
    (some(second), some(first)) => second > first
    else => later.at > earlier.at
  }
}

// Whether `later` has an order for another state of the same device, sent or repeated in the
// command's wait.
spec fn overrules(later: Command, command: Command, reports: [Report], waits: Waits) -> Bool {
  later.goal.target == command.goal.target
    and later.goal.state != command.goal.state
    and command.order is some(first)
    and any second in 0..reports.size {
      has_order(later, second) and second > first and reports[second].at <= deadline(command, waits)
    }
}

spec fn was_replaced(
  command: Command,
  commands: [Command],
  reports: [Report],
  waits: Waits,
) -> Bool {
  any later in commands {
    overrules(later, command, reports, waits) and confirmation(later) is not none
  }
}

// Whether `turns` tells a way in which the devices obeyed some of the orders in time and in turn.
// Each of those has a report that could confirm it, and any later order that this report could
// confirm has a later one.
spec fn were_obeyed_in_turn(
  turns: [Size?],
  commands: [Command],
  reports: [Report],
  waits: Waits,
) -> Bool {
  turns.size == commands.size and every i in 0..commands.size {
    if turns[i] is some(position) {
      position < reports.size
        and commands[i].ordered is not none
        and could_confirm(reports[position], commands[i], waits)
        and every later in i + 1..commands.size {
          if commands[later].ordered is not none
              and could_confirm(reports[position], commands[later], waits) {
            turns[later] is some(next) and next > position
          }
        }
    }
  }
}

// The reports are in order of time, and so are the commands that this returns.
pub fn link(reports: [Report], waits: Waits, now: Moment) -> List<Command> {
  require matching.is_in_order(reports)

  // **Every phrase, once.** Each phrase that was understood is one command, and none is made up.
  claim every said: Report {
    if said.event is :heard(_, _) | :correction(_, _) {
      result.count(command => was_spoken_as(command, said)) == reports.count_of(said)
    }
  }

  // **Every order, once.** Each order that the hub sent belongs to one command, which asked for it.
  claim every command in result { has_real_order(command, reports, waits) }
  claim every position, report in reports {
    if report.event is :sent(_) { result.count(command => has_order(command, position)) == 1 }
  }

  // **His order stays his.** An order is only a timer's if it fits none of his commands.
  claim every timer in result, command in result {
    if timer.phrase is none and timer.order is some(position) {
      not could_adopt(command, reports, position, waits)
    }
  }

  // A late or repeated order goes to the latest command that it fits.
  claim every owner in result, command in result, position in 0..reports.size {
    if has_adopted(owner, position) and could_adopt(command, reports, position, waits) {
      command.at <= owner.at
    }
  }

  // **Success.** A command succeeds only when its device reports the requested state in time.
  claim every i in 0..result.size {
    if result[i].outcome is :confirmed(position, at) {
      position < reports.size
        and could_confirm(reports[position], result[i], waits)
        and at == reports[position].at
    }
  }

  // **One report, one command.** No report confirms two commands.
  claim every i in 0..result.size, j in 0..i {
    confirmation(result[i]) is none or confirmation(result[i]) != confirmation(result[j])
  }

  // **Slow isn't broken.** Orders that a device obeyed in time and in turn are all confirmed.
  claim every turns: List<Size?> {
    if were_obeyed_in_turn(turns, result, reports, waits) {
      every i in 0..result.size { turns[i] is none or confirmation(result[i]) is not none }
    }
  }

  // **No false blame.** A command only goes without a report that it awaited if that report
  // confirmed another, and then both are labeled ambiguous.
  claim every i in 0..result.size, position in 0..reports.size {
    if was_awaited(result[i], reports, position, waits) {
      result[i].is_ambiguous and any j in 0..result.size {
        confirmation(result[j]) == position and result[j].is_ambiguous
      }
    }
  }

  // Likewise, a phrase only goes without an order that fits it if another phrase could claim that.
  claim every command in result, position in 0..reports.size {
    if reports[position].event is :sent(_) and could_own(command, reports, position, waits) {
      command.order == position or claimant_count(result, reports, position, waits) > 1
    }
  }

  // **Doubt is labeled.** A command is ambiguous if an order or a state that could be its own could
  // also be another's, or if its confirmation came too early.
  claim every command in result, position in 0..reports.size {
    if could_own(command, reports, position, waits)
        and claimant_count(result, reports, position, waits) > 1 {
      command.is_ambiguous
    }
  }

  claim every command in result {
    if was_confirmed_early(command) { command.is_ambiguous }
  }

  // A late or repeated order might have been a timer's, or that of another command that lacked one.
  claim every command in result {
    if has_adopted_any(command) or lost_late_order(command, result, reports, waits) {
      command.is_ambiguous
    }
  }

  // **No blame on a guess.** A wrong order or state was really reported, and the command is
  // ambiguous unless it alone was waiting to hear of that device, and the state wasn't too early.
  claim every command in result {
    if command.outcome is :failed(:wrong_order(_) | :wrong_state(_)) {
      any position in 0..reports.size {
        is_blamed_on(command, reports, position, waits)
          and (command.is_ambiguous or is_sure_blame(command, result, reports, position, waits))
      }
    }
  }

  // A command with a wrong order had none of its own, and is ambiguous if it succeeded. The hub
  // really sent that.
  claim every command in result {
    if command.wrong_order is some(wrong) {
      command.order is none
        and (command.is_ambiguous or not succeeded_despite_hub(command))
        and wrong.state != command.goal.state
        and any position in 0..reports.size {
          was_watching(command, reports, position, waits)
            and reports[position].event is :sent(given)
            and given.state == wrong.state
        }
    }
  }

  // It's the order that a failure names, and the command knows when the device last obeyed it.
  claim every command in result {
    if command.outcome is :failed(:wrong_order(state)) { command.wrong_order?.state == state }
  }

  claim every command in result {
    if command.wrong_order is some(wrong) { has_last_confirmation(wrong, command, result, waits) }
  }

  // **A sure match isn't labeled.** A command is only ambiguous for one of those reasons.
  claim every command in result {
    if command.is_ambiguous
        and not was_confirmed_early(command)
        and not has_adopted_any(command)
        and not succeeded_despite_hub(command) {
      lost_late_order(command, result, reports, waits) or any position in 0..reports.size {
        (could_own(command, reports, position, waits)
            and claimant_count(result, reports, position, waits) > 1)
          or (is_blamed_on(command, reports, position, waits)
            and not is_sure_blame(command, result, reports, position, waits))
      }
    }
  }

  // **No early blame.** A command hasn't failed while the hub or the device still has time.
  claim every i in 0..result.size {
    if result[i].outcome is :failed(_) {
      now > result[i].at + waits.hub and now > deadline(result[i], waits)
    }
  }

  // **The right stage.** The hub is only blamed for a command that it didn't send, and a device
  // for one that it did. A command only waits while there's time.
  claim every command in result { has_fitting_outcome(command, waits, now) }

  // **No blame for obeying.** A device that obeyed a later order instead didn't ignore this one,
  // and no other order is called replaced.
  claim every command in result {
    if command.outcome is :failed(:no_response) | :replaced {
      (command.outcome is :replaced) == was_replaced(command, result, reports, waits)
    }
  }

  // **No false excuse.** A device is only "already in that state" if it said so in the hour before
  // the command, and had said nothing else since.
  claim every command in result {
    if command.outcome is :already_so {
      any position in 0..reports.size {
        is_latest_state(reports, position, command.goal, command.at)
          and command.at - reports[position].at <= 1h
      }
    }
  }

  // Nor did it leave that state while the command waited, except afterward, to obey a later one,
  // which it may have said more than once.
  claim every command in result, position in 0..reports.size {
    if command.outcome is :already_so and contradicts(reports[position], command, waits) {
      not is_early(reports[position].at, command) and any other in result {
        shows_obedience(other, result, reports, position) and was_given_after(other, command)
      }
    }
  }

  claim every i in 0..result.size, j in i..result.size { result[i].at <= result[j].at }

  requests = link_orders(reports, waits)
  responses = match_responses(requests, reports, waits)
  commands = conclude_all(requests, responses, reports, waits, now)

  // These carry what each stage knows of its requests over to the commands.
  spec states = responses.states
  proof commands_keep_phrases(commands, requests)
  proof commands_keep_orders(commands, requests, reports, waits)
  proof turns_are_the_asks(commands, responses.asks, reports, waits)
  proof confirmations_are_answers(commands, responses.asks, states, reports, waits, now)
  proof obeyed_orders_are_commands(
    commands, requests, states.answers, responses.obeyed_flags, reports, waits,
  )
  proof wrong_orders_are_commands(commands, requests, states.answers, waits)
  proof later_requests_are_commands(
    commands, requests, states.owners, responses.in_effect, reports, waits,
  )
  proof commands_compete_as_asks(commands, requests, responses.asks, states, reports, waits)
  proof labels_have_reasons(commands, requests, responses.asks, states, reports, waits)
  commands
}
