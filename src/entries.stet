// Words one task's entry in the diary.
import zone { Zone }
import ./commands { Command, Failure }
import ./struggles { Attempt, Task }

pub const replaced = "replaced by a later order"

// Returns a line for the task, and then one for each attempt.
pub fn describe(task: Task, local: Zone) -> List<Text> {
  began = local.format("%Y-%m-%d %H:%M:%S", task.began())
  ending = match task.ending() {
    :done(took) => "done in {seconds(took)}"
    :waiting => "still waiting"
    :already_so => "not confirmed"
    :not_done => "not done"
  }

  var lines: List<Text> = [
    "{began}, {task.name()}: {ending}, {task.attempts.size.with_noun("attempt", "attempts")}.",
  ]
  for i, attempt in task.attempts {
    lines.push("  {i + 1}. \"{attempt.phrase}\"{fate(attempt)}.{doubt(attempt)}")
  }

  lines
}

pub fn seconds(time: Duration) -> Text { "{time.float_seconds().to_fixed(1)} seconds" }

fn fate(attempt: Attempt) -> Text {
  meaning = attempt.taken_as().map(goal => ", taken as {goal.text()}") else ""
  outcome = match attempt.outcome() {
    :confirmed(_, _) => describe_success(attempt.command else panic("a success has a command"))
    :waiting => "still waiting"
    :already_so => "not confirmed, but it was already in that state"
    :replaced => replaced
    :failed(failure) => describe_failure(failure)
  }

  "{meaning}: {outcome}"
}

fn describe_success(command: Command) -> Text {
  if command.wrong_order is some(order) {
    return "confirmed, though {describe_failure(:wrong_order(order.state))}"
  }

  if command.ordered is none { return "confirmed, though the hub reported no order" }
  if command.is_late { "confirmed, though the hub was late" } else { "confirmed" }
}

pub fn describe_failure(failure: Failure) -> Text {
  match failure {
    :not_understood => "the recognizer didn't understand"
    :misheard => "the recognizer misheard"
    :not_sent => "the hub sent no order"
    :wrong_order(state) => "the hub sent {state} instead"
    :no_response => "the device didn't respond"
    :wrong_state(state) => "the device reported {state} instead"
  }
}

fn doubt(attempt: Attempt) -> Str {
  if not attempt.is_ambiguous() { return "" }
  if attempt.command is none {
    " Ambiguous: only timing puts it in this task."
  } else {
    " Ambiguous match."
  }
}
