import ./mishearings
import ./stories { Kind, Step, reports_of, story, tasks_of }

// Each misheard phrase and what he meant, in order of time, with a "?" if it's ambiguous.
fn misheard(text: Str) -> List<Text> {
  tasks_of(story(text))
    .flat_map(task => task.attempts)
    .sorted_by(attempt => attempt.at)
    .filter_map(attempt => {
      meant = try attempt.mishearing?.meant
      "{attempt.phrase}: {meant.text()}{if attempt.is_ambiguous() { "?" } else { "" }}"
    })
}

test "nothing is corrected if he said nothing before, or was understood as he meant" {
  expect misheard("0 correction lamp on") == []
  expect misheard("0 sent fan on; 4 correction lamp on") == []
  expect misheard("0 heard fan on; 2 heard lamp on; 4 correction lamp on") == []
}

test "a mistake that he took back has to be within the gap too" {
  expect misheard("0 heard fan on; 4 heard fan off; 30 correction lamp on") == ["fan on: lamp on?"]
  expect misheard("0 heard fan on; 4 heard fan off; 30.001 correction lamp on")
    == ["fan off: lamp on"]
}

test "only another state, straight afterward, takes a command back" {
  expect misheard("0 heard fan off; 4 heard fan off; 8 correction lamp on") == ["fan off: lamp on?"]
  expect misheard("0 heard fan on; 2 garbled hm; 4 heard fan off; 8 correction lamp on")
    == ["fan off: lamp on?"]
}

test "a command for the device that he meant takes nothing back" {
  expect misheard("0 heard lamp on; 4 heard lamp off; 8 correction lamp on")
    == ["lamp off: lamp on"]
}

test "a correction takes nothing back, but it can be taken back" {
  expect misheard("0 heard fan on; 4 correction fan off; 8 correction lamp on")
    == ["fan on: lamp on", "no i said fan off: lamp on"]
  expect misheard("0 heard fan on; 2 correction tv on; 4 heard tv off; 8 correction lamp on")
    == ["fan on: lamp on", "no i said tv on: lamp on?"]
}

test "a chain of corrections may be longer than the gap" {
  expect misheard("0 heard fan on; 30 correction tv on; 60 correction lamp on")
    == ["fan on: lamp on", "no i said tv on: lamp on"]
}

test "only his commands in the gap before the correction cast doubt on it" {
  mistake = "20 heard fan on; 31 correction lamp on"
  expect misheard("1 heard door open; {mistake}") == ["fan on: lamp on?"]
  other = each("0.999 heard door open", "1 sent door open", "1 garbled hm", "1 heard lamp on")
  expect misheard("{other}; {mistake}; 31 heard tv on") == ["fan on: lamp on"]
}

test "a misheard attempt keeps the label that its link has" {
  expect misheard("0 heard fan on; 0 sent fan on; 1 sent fan on; 4 correction lamp on")
    == ["fan on: lamp on?"]
}

test "phrases at the same moment count in the diary's order" {
  expect misheard("0 heard fan on; 0 correction lamp on") == ["fan on: lamp on"]
  expect misheard("0 correction lamp on; 0 heard fan on") == []
  expect misheard("0 heard fan on; 0 garbled hm; 4 correction lamp on") == ["fan on: lamp on"]
}

fn expect_plain_model(steps: [Step]) {
  reports = reports_of(steps)
  expected = mishearings.find(reports)
  for task in tasks_of(reports) {
    for attempt in task.attempts {
      mistake = expected.first_where(mistake => mistake.phrase == attempt.phrase) else {
        expect attempt.mishearing is none
        continue
      }

      expect attempt.mishearing
        == Frozen.of(Mishearing { meant: mistake.meant, is_ambiguous: mistake.has_rival })
      expect task.goal()?.target == mistake.meant.target
    }
  }
}

test "whatever is reported, the attempts that were misheard are those of a plain model" (
  steps: List<Step>,
) {
  expect_plain_model(steps)
}

// Generated reports seldom have so many quick phrases in a row.
test "misheard attempts match a plain model for any three phrases and a correction" {
  var phrases = List<Step>()
  for (kind, is_correction) in [(Kind.garbled, false), (Kind.heard, false), (Kind.heard, true)] {
    for is_lamp in [true, false] {
      for is_on in [true, false] {
        phrases.push(Step { pause: :short, kind, is_lamp, is_on, is_correction })
      }
    }
  }

  last = Step { pause: :short, kind: :heard, is_lamp: true, is_on: true, is_correction: true }
  for first in phrases {
    for next in phrases {
      for third in phrases { expect_plain_model([first, next, third, last]) }
    }
  }
}
