// Finds the attempts that were misheard. Only he knows, so the evidence is that he corrected them.
import ./reports { Goal }
import ./struggles { Attempt }

pub data Mishearing {
  meant: Goal,
  is_ambiguous: Bool,  // whether he might have been correcting another command
}

// The position of an attempt's correction, and what he finally meant by that.
data Correction { position: Size, meant: Goal }

// Marks each attempt that he corrected, and makes it a try at the device that he meant.
pub fn apply(edit attempts: List<Attempt>, gap: Duration) {
  found = find_corrections(attempts, gap)
  for i, correction in found {
    Correction { position, meant } = correction else continue
    is_ambiguous = has_rival(attempts, found, position, meant, gap)
    attempts[i].target = meant.target
    attempts[i].mishearing = Mishearing { meant, is_ambiguous }
  }
}

// For each attempt, its correction if it has one.
fn find_corrections(attempts: [Attempt], gap: Duration) -> List<Correction?> {
  var found = List<Correction?>.filled(attempts.size, none)

  // The latest comes first, since a correction may have been misheard too.
  for position in reverse 0..attempts.size {
    command = attempts[position].command else continue
    if not command.is_correction { continue }
    meant = found[position]?.meant else command.goal
    mistake = find_mistake(attempts, position, meant, gap) else continue
    found[mistake] = Correction { position, meant }
  }

  found
}

// The position of the attempt that the one at `correction` corrects.
fn find_mistake(attempts: [Attempt], correction: Size, meant: Goal, gap: Duration) -> Size? {
  last = try taken_in_gap(attempts, correction - 1, correction, gap)
  if last == meant { return none }

  takes_back = not attempts[correction - 1].is_correction()
    and last.target != meant.target
    and taken_in_gap(attempts, correction - 2, correction, gap) is some(earlier)
    and earlier.target == last.target
    and earlier.state != last.state
  if takes_back { correction - 2 } else { correction - 1 }
}

// What the attempt at `i` was taken as, if it's a command within the gap before the correction.
fn taken_in_gap(attempts: [Attempt], i: Int, correction: Size, gap: Duration) -> Goal? {
  attempt = try attempts.get(i)
  if attempts[correction].at - attempt.at <= gap { attempt.taken_as() } else { none }
}

// Whether a command in the gap before the correction, not itself misheard, asked for something
// other than he meant.
fn has_rival(
  attempts: [Attempt],
  found: [Correction?],
  correction: Size,
  meant: Goal,
  gap: Duration,
) -> Bool {
  for i in reverse 0..correction {
    if attempts[correction].at - attempts[i].at > gap { break }
    if found[i] is none and attempts[i].command is some(command) and command.goal != meant {
      return true
    }
  }

  false
}
