// A slow, plain model of which phrases were misheard, with the default gap. It reads only reports.
import ./reports { Goal, Report }

pub data Misheard { phrase: Text, taken_as: Goal, meant: Goal, has_rival: Bool }

data Said { at: Moment, phrase: Text, goal: Goal?, is_correction: Bool = false }

pub fn find(reports: [Report]) -> List<Misheard> {
  all = reports
    .filter_map(report => match report.event {
      :garbled(phrase) => some(Said { at: report.at, phrase, goal: none })
      :heard(phrase, goal) => Said { at: report.at, phrase, goal }
      :correction(phrase, goal) => Said { at: report.at, phrase, goal, is_correction: true }
      else => none
    })
    .sorted_by(said => (said.at, said.goal is not none))

  correctors = List.filled_by(all.size, i => corrector(all, i))
  List.filled_by(all.size, i => i).filter_map(i => {
    (correction, meant) = try correctors[i]
    has_rival = in_gap(all, correction).any(other => {
      correctors[other] is none and all[other].goal is some(goal) and goal != meant
    })

    Misheard { phrase: all[i].phrase, taken_as: understood(all[i]), meant, has_rival }
  })
}

fn understood(said: Said) -> Goal { said.goal else panic("not a command") }

fn in_gap(all: [Said], correction: Int) -> List<Int> {
  List.filled_by(correction, i => Int(i)).filter(i => all[i].at >= all[correction].at - 30s)
}

// The position of a phrase's correction, and what he finally meant. Only the first correction after
// a phrase can be about it.
fn corrector(all: [Said], i: Int) -> (Int, Goal)? {
  correction = i + 1 + (try all[i + 1..].find_where(said => said.is_correction))
  meant = corrector(all, correction)?.1 else understood(all[correction])
  if corrected(all, correction, meant) == i { (correction, meant) } else { none }
}

fn corrected(all: [Said], correction: Int, meant: Goal) -> Int? {
  before = in_gap(all, correction).reversed()
  last = try before.get(0)
  goal = try all[last].goal
  if not all[last].is_correction
      and goal.target != meant.target
      and before.get(1) is some(earlier) {
    if all[earlier].goal is some(other) and other.target == goal.target and other != goal {
      return earlier
    }
  }

  if goal != meant { last } else { none }
}
