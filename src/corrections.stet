// Finds the attempts that were misheard. Only he knows, so the evidence is that he corrected them.
import ./reports { Goal }
import ./struggles { Attempt }

pub data Mishearing {
  meant: Goal,
  is_ambiguous: Bool,  // whether he might have been correcting another command
}

// The position of an attempt's correction, and what he finally meant by that.
data Correction { position: Size, meant: Goal }

// What the attempt at `i` was taken as, if it's a command within the gap before the one at `later`.
spec fn recent_goal(attempts: [Attempt], i: Int, later: Int, gap: Duration) -> Goal? {
  (some(first), some(second)) = (attempts.get(i), attempts.get(later)) else return none
  if i < later and second.at - first.at <= gap { first.command?.goal } else { none }
}

// Whether the attempt at `later` is a correction, and is about the one at `i` if it means `meant`.
spec fn corrects(attempts: [Attempt], later: Int, i: Int, meant: Goal, gap: Duration) -> Bool {
  last = recent_goal(attempts, later - 1, later, gap) else return false
  was_taken_back = attempts.get(later - 1)?.command?.is_correction == false
    and last.target != meant.target
    and recent_goal(attempts, later - 2, later, gap) is some(earlier)
    and earlier.target == last.target
    and earlier.state != last.state
  attempts.get(later)?.command?.is_correction == true
    and if was_taken_back { i == later - 2 } else { i == later - 1 and last != meant }
}

// Whether another command in the gap before `later`, not misheard, asked for something else.
spec fn is_doubtful(attempts: [Attempt], later: Int, meant: Goal, gap: Duration) -> Bool {
  any i, other in attempts {
    other.mishearing is none
      and recent_goal(attempts, i, later, gap) is some(goal)
      and goal != meant
  }
}

// Marks each attempt that he corrected, and makes it a try at the device that he meant.
pub fn apply(edit attempts: List<Attempt>, gap: Duration) {
  proved require struggles.in_order(attempts)
  proved require every attempt in attempts { attempt.mishearing is none }
  claim attempts.size == old attempts.size and every i, attempt in attempts {
    was = (old attempts)[i]
    target = attempt.mishearing?.meant.target else was.target
    attempt == Attempt { ..was, target, mishearing: attempt.mishearing }
  }

  // **Only if corrected.** A misheard attempt means what its correction finally meant, and is
  // labeled exactly if that might have been about another command.
  claim every i, attempt in attempts {
    if attempt.mishearing is some(mishearing) {
      any later, correction in attempts {
        corrects(old attempts, later, i, mishearing.meant, gap)
          and correction.goal() == mishearing.meant
          and mishearing.is_ambiguous == is_doubtful(attempts, later, mishearing.meant, gap)
      }
    }
  }

  // **Always if corrected.**
  claim every i in 0..attempts.size, later in 0..attempts.size {
    if attempts[later].goal() is some(meant) and corrects(old attempts, later, i, meant, gap) {
      attempts[i].mishearing?.meant == meant
    }
  }

  found = find_corrections(attempts, gap)
  for i, correction in found {
    invariant attempts.size == found.size and every k in 0..found.size {
      was = (old attempts)[k]
      if k < i and found[k] is some(done) {
        is_ambiguous = is_rivaled(old attempts, found, done.position, done.meant, gap)
        mishearing = Frozen.of(Mishearing { meant: done.meant, is_ambiguous })
        attempts[k] == Attempt { ..was, target: done.meant.target, mishearing }
      } else {
        attempts[k] == was
      }
    }

    Correction { position, meant } = correction else continue
    is_ambiguous = has_rival(attempts, found, position, meant, gap)
    attempts[i].target = meant.target
    attempts[i].mishearing = Frozen.of(Mishearing { meant, is_ambiguous })
  }

  prove every i in 0..found.size { attempts[i].goal() == meaning(old attempts, found, i) }
  prove every later in 0..found.size, meant: Goal {
    is_doubtful(attempts, later, meant, gap) == is_rivaled(old attempts, found, later, meant, gap)
  }
}

spec fn meaning(attempts: [Attempt], found: [Correction?], i: Int) -> Goal? {
  if found.get(i) is some(some(correction)) {
    correction.meant
  } else {
    attempts.get(i)?.command?.goal
  }
}

// Whether `found` has just the corrections from the position `first` on.
spec fn has_corrections(
  found: [Correction?],
  first: Int,
  attempts: [Attempt],
  gap: Duration,
) -> Bool {
  found.size == attempts.size
    and (every i in 0..found.size {
      if found[i] is some(correction) {
        first <= correction.position < found.size
          and corrects(attempts, correction.position, i, correction.meant, gap)
          and meaning(attempts, found, correction.position) == correction.meant
      }
    })
    and every i in 0..found.size, later in first..found.size {
      if meaning(attempts, found, later) is some(meant)
          and corrects(attempts, later, i, meant, gap) {
        found[i] is some(correction) and correction.position == later and correction.meant == meant
      }
    }
}

// For each attempt, its correction if it has one.
fn find_corrections(attempts: [Attempt], gap: Duration) -> List<Correction?> {
  claim has_corrections(result, 0, attempts, gap)

  var found = List<Correction?>.filled(attempts.size, none)

  // The latest comes first, since a correction may have been misheard too.
  for position in reverse 0..attempts.size {
    invariant has_corrections(found, position, attempts, gap)

    command = attempts[position].command else continue
    if not command.is_correction { continue }
    meant = found[position]?.meant else command.goal
    mistake = find_mistake(attempts, position, meant, gap) else continue
    found[mistake] = Correction { position, meant }
  }

  found
}

// The position of the attempt that the one at `correction` corrects.
fn find_mistake(attempts: [Attempt], correction: Size, meant: Goal, gap: Duration) -> Size? {
  proved require correction < attempts.size and attempts[correction].is_correction()
  claim every i: Int {
    (result is some(mistake) and mistake == i) == corrects(attempts, correction, i, meant, gap)
  }

  last = try taken_in_gap(attempts, correction - 1, correction, gap)
  if last == meant { return none }

  takes_back = not attempts[correction - 1].is_correction()
    and last.target != meant.target
    and taken_in_gap(attempts, correction - 2, correction, gap) is some(earlier)
    and earlier.target == last.target
    and earlier.state != last.state
  if takes_back { correction - 2 } else { correction - 1 }
}

// What the attempt at `i` was taken as, if it's a command within the gap before the correction.
fn taken_in_gap(attempts: [Attempt], i: Int, correction: Size, gap: Duration) -> Goal? {
  attempt = try attempts.get(i)
  if attempts[correction].at - attempt.at <= gap { attempt.taken_as() } else { none }
}

spec fn is_rivaled(
  attempts: [Attempt],
  found: [Correction?],
  later: Int,
  meant: Goal,
  gap: Duration,
) -> Bool {
  any i in 0..found.size {
    found[i] is none and recent_goal(attempts, i, later, gap) is some(goal) and goal != meant
  }
}

// Whether a command in the gap before the correction, not itself misheard, asked for something
// other than he meant.
fn has_rival(
  attempts: [Attempt],
  found: [Correction?],
  correction: Size,
  meant: Goal,
  gap: Duration,
) -> Bool {
  proved require struggles.in_order(attempts)
    and correction < attempts.size
    and found.size == attempts.size
  claim result == is_rivaled(attempts, found, correction, meant, gap)

  for i in reverse 0..correction {
    if attempts[correction].at - attempts[i].at > gap { break }
    if found[i] is none and attempts[i].command is some(command) and command.goal != meant {
      return true
    }
  }

  false
}
