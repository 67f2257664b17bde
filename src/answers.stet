// Words the answers. They're sentences and not tables, so that a screen reader can speak them.
import ./commands { Stage }
import ./confusions
import ./diary { Diary, Settings }
import ./entries
import ./questions { Period, Question }
import ./rankings
import ./results { TaskResult, result_of }
import ./struggles { Attempt, Task }
import ./tally { Tally }

pub fn answer(question: Question, diary: Diary, settings: Settings) -> List<Text> {
  lines = match question.topic {
    :summary => summary(diary.tasks)
    :failures => rankings.failures(diary.tasks)
    :phrases => confusions.describe(diary, settings.retry_gap)
    :devices => rankings.devices(diary.orders, diary.readings)
    :times => rankings.times(diary.tasks)
    :diary => diary.tasks.flat_map(task => entries.describe(task, settings.zone))
  }

  [heading(question.period)] + if lines.is_empty() { ["Nothing to report."] } else { lines }
}

fn heading(period: Period) -> Text {
  if period.first == period.last {
    "On {period.first}:"
  } else {
    "From {period.first} to {period.last}:"
  }
}

fn summary(tasks: [Task]) -> List<Text> {
  if tasks.is_empty() { return [] }
  attempts = tasks.flat_map(task => task.attempts)
  var lines: List<Text> = [
    "{tasks.size.with_noun("task", "tasks")}, with {attempts.size.with_noun("attempt", "attempts")}.",
  ]

  for result in TaskResult.all {
    tally = count_tasks(tasks, task => result_of(task) == result)
    if tally.count > 0 { lines.push(result.sentence(tally)) }
  }

  for stage in Stage.all {
    tally = count_attempts(attempts, attempt => failed_at(attempt, stage))
    if tally.count > 0 {
      lines.push("Failed at the {stage.name}: {tally.text("attempt", "attempts")}.")
    }
  }

  lines
}

fn failed_at(attempt: Attempt, stage: Stage) -> Bool {
  attempt.outcome() is :failed(failure) and failure.stage() == stage
}

fn count_tasks(tasks: [Task], counts: fn(Task) -> Bool) -> Tally {
  var tally = Tally {}
  for task in tasks {
    if counts(task) { tally.add(task.is_ambiguous()) }
  }

  tally
}

// A guess about which task a phrase belongs to casts no doubt on whether it was understood.
fn count_attempts(attempts: [Attempt], counts: fn(Attempt) -> Bool) -> Tally {
  var tally = Tally {}
  for attempt in attempts {
    if counts(attempt) {
      tally.add(attempt.command is not none and attempt.is_ambiguous())
    }
  }

  tally
}
