// The answers that rank commands and devices, with the worst first. Ties go by name.
import ./commands { Command, Failure }
import ./entries { describe_failure, seconds }
import ./results { TaskResult, result_of }
import ./signals { Readings }
import ./struggles { Task }
import ./tally { Tally }

// How many attempts or orders there were, and how they failed.
data Record { total: Int = 0, failures: Map<Failure, Tally> = Map() }

fn Record.add_failure(edit self, failure: Failure, is_ambiguous: Bool) {
  @failures.get_or_insert(failure, Tally {}).add(is_ambiguous)
}

fn Record.failed(self) -> Int { @failures.values().sum(tally => tally.count) }

fn Record.details(self) -> List<Text> {
  @failures.entry_list().sorted_by(entry => -entry.value.count).map(entry => {
    "  {entry.value.text("time", "times")}, {describe_failure(entry.key)}."
  })
}

// Which commands fail, and how. An attempt counts against what he meant by it, and a phrase that
// wasn't understood against its task's goal.
pub fn failures(tasks: [Task]) -> List<Text> {
  var records = Map<Text, Record>()
  for task in tasks {
    task_name = task.name()
    for attempt in task.attempts {
      name = attempt.goal().map(goal => goal.text()) else task_name
      edit record = records.get_or_insert(name, Record {})
      record.total += 1
      if attempt.outcome() is :failed(failure) {
        record.add_failure(failure, attempt.is_ambiguous())
      }
    }
  }

  records.retain((_, record) => record.failed() > 0)
  records.entry_list()
    .sorted_by(entry => (-entry.value.failed(), entry.key[..]))
    .flat_map(entry => {
      attempts = entry.value.total.with_noun("attempt", "attempts")
      ["{entry.key}: {entry.value.failed().with_commas()} of {attempts} failed."]
        + entry.value.details()
    })
}

data Device {
  record: Record = Record {},
  obeyed: Tally = Tally {},
  replaced: Tally = Tally {},
  undecided: Tally = Tally {},
  delays: List<Duration> = [],  // only from the matches that are sure
}

// Which devices ignore orders. A device only answers for the orders that the hub sent it.
pub fn devices(orders: [Command], readings: Readings) -> List<Text> {
  var by_target = Map<Text, Device>()
  for order in orders {
    ordered = order.ordered else panic("an order was sent")
    edit device = by_target.get_or_insert(order.goal.target, Device {})
    device.record.total += 1
    match order.outcome {
      :confirmed(_, at) => {
        device.obeyed.add(order.is_ambiguous)

        // The device's report may have overtaken the hub's.
        if not order.is_ambiguous { device.delays.push(max(at - ordered, 0s)) }
      }
      :failed(failure) => device.record.add_failure(failure, order.is_ambiguous)
      :replaced => device.replaced.add(order.is_ambiguous)
      :waiting | :already_so => device.undecided.add(order.is_ambiguous)
    }
  }

  by_target.entry_list()
    .sorted_by(entry => (-entry.value.record.failed(), entry.key[..]))
    .flat_map(entry => entry.value.describe(entry.key, readings))
}

fn Device.describe(self, name: Str, readings: Readings) -> List<Text> {
  speed = median(@delays).map(delay => ", typically in {seconds(delay)}") else ""
  var lines: List<Text> = [
    "{name}: obeyed {@obeyed.text("order", "orders")} of {@record.total.with_commas()}{speed}.",
  ]
  lines.append(@record.details())
  if @replaced.count > 0 {
    lines.push("  {@replaced.text("time", "times")}, {entries.replaced}.")
  }

  if @undecided.count > 0 {
    lines.push(
      "  {@undecided.text("time", "times")}, it was already in that state or still has time."
    )
  }

  if signals.strength_of(name, readings) is some(strength) { lines.push("  {strength.describe()}") }
  lines
}

data Effort {
  done: Tally = Tally {},
  others: Map<TaskResult, Tally> = Map(),
  times: List<Duration> = [],
  tasks: Int = 0,
  attempts: Int = 0,
}

// How long each task takes, counting every try. The slowest come first.
pub fn times(tasks: [Task]) -> List<Text> {
  var by_name = Map<Text, Effort>()
  for task in tasks {
    edit effort = by_name.get_or_insert(task.name(), Effort {})
    effort.tasks += 1
    effort.attempts += task.attempts.size
    if task.ending() is :done(took) {
      effort.done.add(task.is_ambiguous())
      effort.times.push(took)
    } else {
      effort.others.get_or_insert(result_of(task), Tally {}).add(task.is_ambiguous())
    }
  }

  by_name.entry_list()
    .map(entry => (-entry.value.slowness(), entry.value.describe(entry.key)))
    .sorted()
    .map(((_, line)) => line)
}

// A task that was never done is the slowest of all, but only if it has failed.
fn Effort.slowness(self) -> Duration {
  median(@times) else if @others.has(:not_done) { forever } else { 0s }
}

fn Effort.describe(self, name: Str) -> Text {
  durations = match (median(@times), @times.max()) {
    (some(typical), some(worst)) => " Typically {seconds(typical)}, and at worst {seconds(worst)}."
    else => ""
  }

  others =
    TaskResult.all.filter_map(result => " {result.sentence(try @others.get(result))}").join("")
  attempts = @attempts.with_noun("attempt", "attempts")
  done = @done.text("task", "tasks")
  "{name}: {done} done of {@tasks.with_commas()}, in {attempts}.{durations}{others}"
}

// Of two in the middle, this takes the longer, so that it's a time that was really measured.
fn median(times: [Duration]) -> Duration? { times.sorted().get(times.size / 2) }
