// Finds the phrases that get confused. Unless he corrects one, nobody reports what he really said,
// so the evidence is what he said next.
import ./diary { Diary }
import ./reports { Goal }
import ./struggles { Task }
import ./tally { Tally }

data Confusion {
  phrase: Text,
  taken_as: Goal?,  // This is none if the phrase wasn't understood.
  meant: Text?,     // the phrase that he went on to say
}

// A phrase that he corrected, so that there's no need to guess what he meant.
data Mistake { phrase: Text, taken_as: Goal, meant: Goal }

// The most frequent come first.
pub fn describe(diary: Diary, retry_gap: Duration) -> List<Text> {
  var counts = Map<Confusion, Int>()
  for i, task in diary.tasks {
    next_task = diary.tasks.get(i + 1) else diary.later_tasks.first()
    for confusion in confusions_in(task, next_task, retry_gap) { counts.increment(confusion) }
  }

  guessed = counts.map((confusion, count) => (-count, confusion.sentence(count)))
  known = mistakes_in(diary.tasks).map((mistake, tally) => (-tally.count, mistake.sentence(tally)))
  (guessed + known).sorted().map(((_, line)) => line)
}

fn mistakes_in(tasks: [Task]) -> Map<Mistake, Tally> {
  var tallies = Map<Mistake, Tally>()
  for task in tasks {
    for attempt in task.attempts {
      meant = attempt.mishearing?.meant else continue
      taken_as = attempt.taken_as() else panic("only a command is misheard")
      mistake = Mistake { phrase: attempt.phrase, taken_as, meant }
      tallies.get_or_insert(mistake, Tally {}).add(attempt.is_ambiguous())
    }
  }

  tallies
}

fn confusions_in(task: Task, next_task: read Task?, retry_gap: Duration) -> List<Confusion> {
  var found = List<Confusion>(), next_phrase: Text? = none, next_goal: Goal? = none
  for attempt in reverse task.attempts {
    if attempt.mishearing is not none { continue }
    goal = attempt.goal() else {
      found.push(Confusion { phrase: attempt.phrase, taken_as: none, meant: next_phrase })
      continue
    }

    if next_goal is some(later) and later != goal {
      meant = for_another_device(goal, task, next_task, retry_gap) else next_phrase
      found.push(Confusion { phrase: attempt.phrase, taken_as: goal, meant })
    }

    next_phrase = attempt.phrase
    next_goal = goal
  }

  found
}

// If he takes back "fan on" and at once says "lamp on", it was the device's name that was misheard.
fn for_another_device(
  mistake: Goal,
  task: Task,
  next_task: read Task?,
  retry_gap: Duration,
) -> Text? {
  next = try next_task
  retry = try next.attempts.first_where(attempt => attempt.is_wish())
  goal = try retry.goal()
  is_quick = next.began() - task.attempts[task.attempts.size - 1].at <= retry_gap
  was_taken_back = task.goal() != mistake
  if is_quick and was_taken_back and goal.state == mistake.state { retry.phrase } else { none }
}

fn Confusion.sentence(self, count: Int) -> Text {
  trouble = match @taken_as {
    some(goal) => "was taken as {goal.text()} and quickly changed"
    none => "wasn't understood"
  }

  guess = @meant.map(phrase => " You may have meant \"{phrase}\".") else ""
  "\"{@phrase}\" {trouble}, {count.with_noun("time", "times")}.{guess}"
}

fn Mistake.sentence(self, tally: Tally) -> Text {
  trouble = "was taken as {@taken_as.text()}, but you meant {@meant.text()}"
  "\"{@phrase}\" {trouble}, {tally.text("time", "times")}."
}
