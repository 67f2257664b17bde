// How a task turned out, for the answers that count tasks.
import ./struggles { Task }
import ./tally { Tally }

pub table TaskResult | label: Str {
  first_try          | "Done at the first try"
  struggle           | "Done after more tries"
  not_done           | "Not done"
  already_so         | "Not confirmed, but already in that state"
  waiting            | "Still waiting"
}

pub fn result_of(task: Task) -> TaskResult {
  match task.ending() {
    :done(_) => if task.attempts.size == 1 { :first_try } else { :struggle }
    :not_done => :not_done
    :already_so => :already_so
    :waiting => :waiting
  }
}

pub fn TaskResult.sentence(self, tally: Tally) -> Text {
  "{@label}: {tally.text("task", "tasks")}."
}
