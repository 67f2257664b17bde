// Finds the attempts that were misheard. Only he knows, so the evidence is that he corrected them.
import ./reports { Goal }
import ./struggles { Attempt }

pub data Mishearing { meant: Goal }

// Marks each attempt that he corrected, and makes it a try at the device that he meant.
pub fn apply(edit attempts: List<Attempt>, gap: Duration) {
  // The latest comes first, since a correction may have been misheard too.
  for correction in reverse 0..attempts.size {
    if not attempts[correction].is_correction() { continue }
    meant = attempts[correction].goal() else panic("a correction has a goal")
    mistake = find_mistake(attempts, correction, meant, gap) else continue
    attempts[mistake].target = meant.target
    attempts[mistake].mishearing = Mishearing { meant }
  }
}

// The position of the attempt that the one at `correction` corrects.
fn find_mistake(attempts: [Attempt], correction: Size, meant: Goal, gap: Duration) -> Size? {
  last = try taken_in_gap(attempts, correction - 1, correction, gap)
  if last == meant { none } else { correction - 1 }
}

// What the attempt at `i` was taken as, if it's a command within the gap before the correction.
fn taken_in_gap(attempts: [Attempt], i: Int, correction: Size, gap: Duration) -> Goal? {
  attempt = try attempts.get(i)
  if attempts[correction].at - attempt.at <= gap { attempt.taken_as() } else { none }
}
