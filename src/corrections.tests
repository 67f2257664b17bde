import ./asking {
  answer_about, ask, correction_line, doubtful_silence, doubtful_success, entries_for, guess_line,
  success, try_line, was_misheard,
}
import ./mishearings
import ./stories {
  Kind, Step, corrected, obeyed, ordered, reports_of, second, soon_after, story, tasks_of,
}

// Each misheard phrase and what he meant, in order of time, with a "?" if it's ambiguous.
fn misheard(text: Str) -> List<Text> {
  tasks_of(story(text))
    .flat_map(task => task.attempts)
    .sorted_by(attempt => attempt.at)
    .filter_map(attempt => {
      meant = try attempt.mishearing?.meant
      "{attempt.phrase}: {meant.text()}{if attempt.is_ambiguous() { "?" } else { "" }}"
    })
}

const fan_for_lamp = `"fan on" was taken as fan on, but you meant lamp on`

const fan_taken_back = obeyed(0, "fan on") + obeyed(4, "fan off") + corrected(8, "lamp on")

// Which attempt a correction is about.

test "nothing is corrected if he said nothing before, or was understood as he meant" {
  expect misheard("0 correction lamp on") == []
  expect misheard("0 sent fan on; 4 correction lamp on") == []
  expect misheard("0 heard fan on; 2 heard lamp on; 4 correction lamp on") == []
}

test "a mistake that he took back has to be within the gap too" {
  expect misheard("0 heard fan on; 4 heard fan off; 30 correction lamp on") == ["fan on: lamp on?"]
  expect misheard("0 heard fan on; 4 heard fan off; 30.001 correction lamp on")
    == ["fan off: lamp on"]
}

test "only another state, straight afterward, takes a command back" {
  expect misheard("0 heard fan off; 4 heard fan off; 8 correction lamp on") == ["fan off: lamp on?"]
  expect misheard("0 heard fan on; 2 garbled hm; 4 heard fan off; 8 correction lamp on")
    == ["fan off: lamp on?"]
}

test "a command for the device that he meant takes nothing back" {
  expect misheard("0 heard lamp on; 4 heard lamp off; 8 correction lamp on")
    == ["lamp off: lamp on"]
}

test "a correction takes nothing back, but it can be taken back" {
  expect misheard("0 heard fan on; 4 correction fan off; 8 correction lamp on")
    == ["fan on: lamp on", "no i said fan off: lamp on"]
  expect misheard("0 heard fan on; 2 correction tv on; 4 heard tv off; 8 correction lamp on")
    == ["fan on: lamp on", "no i said tv on: lamp on?"]
}

test "a chain of corrections may be longer than the gap" {
  expect misheard("0 heard fan on; 30 correction tv on; 60 correction lamp on")
    == ["fan on: lamp on", "no i said tv on: lamp on"]
}

test "only his commands in the gap before the correction cast doubt on it" {
  mistake = "20 heard fan on; 31 correction lamp on"
  expect misheard("1 heard door open; {mistake}") == ["fan on: lamp on?"]
  other = each("0.999 heard door open", "1 sent door open", "1 garbled hm", "1 heard lamp on")
  expect misheard("{other}; {mistake}; 31 heard tv on") == ["fan on: lamp on"]
}

test "a misheard attempt keeps the label that its link has" {
  expect misheard("0 heard fan on; 0 sent fan on; 1 sent fan on; 4 correction lamp on")
    == ["fan on: lamp on?"]
}

test "phrases at the same moment count in the diary's order" {
  expect misheard("0 heard fan on; 0 correction lamp on") == ["fan on: lamp on"]
  expect misheard("0 correction lamp on; 0 heard fan on") == []
  expect misheard("0 heard fan on; 0 garbled hm; 4 correction lamp on") == ["fan on: lamp on"]
}

fn expect_plain_model(steps: [Step]) {
  reports = reports_of(steps)
  expected = mishearings.find(reports)
  for task in tasks_of(reports) {
    for attempt in task.attempts {
      mistake = expected.first_where(mistake => mistake.phrase == attempt.phrase) else {
        expect attempt.mishearing is none
        continue
      }

      expect attempt.mishearing
        == Frozen.of(Mishearing { meant: mistake.meant, is_ambiguous: mistake.has_rival })
      expect task.goal()?.target == mistake.meant.target
    }
  }
}

test "whatever is reported, the attempts that were misheard are those of a plain model" (
  steps: List<Step>,
) {
  expect_plain_model(steps)
}

// Generated reports seldom have so many quick phrases in a row.
test "misheard attempts match a plain model for any three phrases and a correction" {
  var phrases = List<Step>()
  for (kind, is_correction) in [(Kind.garbled, false), (Kind.heard, false), (Kind.heard, true)] {
    for is_lamp in [true, false] {
      for is_on in [true, false] {
        phrases.push(Step { pause: :short, kind, is_lamp, is_on, is_correction })
      }
    }
  }

  last = Step { pause: :short, kind: :heard, is_lamp: true, is_on: true, is_correction: true }
  for first in phrases {
    for next in phrases {
      for third in phrases { expect_plain_model([first, next, third, last]) }
    }
  }
}

// What the answers say of it.

test "a command that he corrects failed at the recognizer, whatever its device did" {
  (early, late, fan) = each(
    ("1 state fan on", "", "fan: obeyed 1 order of 1, typically in 0.9 seconds."),
    ("", "7 state fan on", "fan: obeyed 1 order of 1, typically in 6.9 seconds."),
    ("", "", "fan: obeyed 0 orders of 1.\n  1 time, the device didn't respond."),
  )

  text = "{ordered(0, "fan on")} {early}; {corrected(4, "lamp on")} {late}"
  expect entries_for(text) == [
    "lamp on: done in 5.0 seconds, 2 attempts.",
    try_line(1, "fan on", was_misheard),
    correction_line(2, "lamp on", success),
  ]
  expect ask(:summary, text) == [
    "1 task, with 2 attempts.",
    "Done after more tries: 1 task.",
    "Failed at the recognizer: 1 attempt.",
  ]
  expect ask(:failures, text)
    == ["lamp on: 1 of 2 attempts failed.", "  1 time, the recognizer misheard."]
  expect ask(:phrases, text) == ["{fan_for_lamp}, 1 time."]
  expect ask(:devices, text).join("\n")
    == "{fan}\nlamp: obeyed 1 order of 1, typically in 0.9 seconds."
}

test "a command that he corrects is called misheard at once, though its device still has time" {
  (text, now) = (ordered(0, "fan on") + corrected(4, "lamp on"), second(6.0))
  expect ask(:diary, text, now: now) == [
    "1970-01-01 00:00:00, lamp on: done in 5.0 seconds, 2 attempts.",
    try_line(1, "fan on", was_misheard),
    correction_line(2, "lamp on", success),
  ]
}

test "a misheard attempt counts against what he meant, even if he then asks for something else" {
  text = "0 heard fan on; {corrected(4, "lamp on")} {obeyed(8, "lamp off")}"
  expect ask(:failures, text)
    == ["lamp on: 1 of 2 attempts failed.", "  1 time, the recognizer misheard."]
}

test "a correction that's misheard and corrected means what he finally meant" {
  corrections = corrected(4, "tv on") + corrected(8, "lamp on")
  tv_misheard = correction_line(2, "tv on", was_misheard)
  expect entries_for(obeyed(0, "fan on") + corrections) == [
    "lamp on: done in 9.0 seconds, 3 attempts.",
    try_line(1, "fan on", was_misheard),
    tv_misheard,
    correction_line(3, "lamp on", success),
  ]
  expect entries_for("{ordered(0, "lamp on")} {corrections}") == [
    "lamp on: done in 9.0 seconds, 3 attempts.",
    try_line(1, "lamp on", doubtful_silence),
    tv_misheard,
    correction_line(3, "lamp on", doubtful_success),
  ]

  tv_for_lamp = `"no i said tv on" was taken as tv on, but you meant lamp on, 1 time.`
  expect ask(:phrases, obeyed(0, "fan on") + corrections)
    == ["{fan_for_lamp}, 1 time.", tv_for_lamp]
  expect ask(:phrases, "{ordered(0, "lamp on")} {corrections}") == [tv_for_lamp]
}

test "a misheard state is corrected, unless the device obeys the mistake last" {
  attempts: List<Text> = [
    try_line(1, "lamp off", was_misheard),
    correction_line(2, "lamp on", success),
  ]
  expect entries_for(obeyed(0, "lamp off") + corrected(2, "lamp on"))
    == ["lamp on: done in 3.0 seconds, 2 attempts."] + attempts

  slow = """
    {ordered(0, "lamp off")} {ordered(2, "lamp on", "correction")}
    4 state lamp on; 6 state lamp off
    """
  expect entries_for(slow) == ["lamp on: not done, 2 attempts."] + attempts
}

test "a correction reaches back as far as the retry gap, and no further" {
  fan = obeyed(0, "fan on")
  expect entries_for(fan + corrected(30, "lamp on")) == [
    "lamp on: done in 31.0 seconds, 2 attempts.",
    try_line(1, "fan on", was_misheard),
    correction_line(2, "lamp on", success),
  ]
  expect ask(:summary, fan + corrected(31, "lamp on"))
    == ["2 tasks, with 2 attempts.", "Done at the first try: 2 tasks."]
}

test "nothing is corrected if the phrase before the correction wasn't understood" {
  text = "{obeyed(0, "fan on")} 2 garbled lamb; {corrected(4, "lamp on")}"
  expect entries_for(text) == [
    "fan on: done in 1.0 seconds, 1 attempt.",
    try_line(1, "fan on", success),
    "1970-01-01 00:00:02, lamp on: done in 3.0 seconds, 2 attempts.",
    guess_line(1, "lamb"),
    correction_line(2, "lamp on", success),
  ]
}

test "a phrase that wasn't understood goes with the misheard attempt after it" {
  text = "0 garbled lamb; {obeyed(2, "fan on")} {corrected(4, "lamp on")}"
  expect entries_for(text) == [
    "lamp on: done in 5.0 seconds, 3 attempts.",
    guess_line(1, "lamb"),
    try_line(2, "fan on", was_misheard),
    correction_line(3, "lamp on", success),
  ]
}

test "a misheard attempt sets its task's day" {
  text = obeyed(86_398, "fan on") + corrected(86_402, "lamp on")
  expect ask(:diary, text)[0] == "1970-01-01 23:59:58, lamp on: done in 5.0 seconds, 2 attempts."
  expect ask(:diary, text, day: 2) == ["Nothing to report."]
  expect ask(:devices, text, day: 2) == ["lamp: obeyed 1 order of 1, typically in 0.9 seconds."]
}

test "he may take the mistake back before he corrects it" {
  expect entries_for(fan_taken_back) == [
    "lamp on: done in 9.0 seconds, 2 attempts.",
    try_line(1, "fan on", "{was_misheard} Ambiguous match."),
    correction_line(2, "lamp on", success),
    "1970-01-01 00:00:04, fan off: done in 1.0 seconds, 1 attempt.",
    try_line(1, "fan off", success),
  ]
  expect ask(:phrases, fan_taken_back) == ["{fan_for_lamp}, 1 time (1 ambiguous)."]
  expect ask(:summary, fan_taken_back).has("Failed at the recognizer: 1 attempt (1 ambiguous).")
  expect ask(:failures, fan_taken_back)[1] == "  1 time (1 ambiguous), the recognizer misheard."
}

test "a misheard attempt is ambiguous if he might have been correcting an earlier command" {
  text = obeyed(0, "door open") + obeyed(4, "fan on")
  expect entries_for(text + corrected(8, "lamp on")) == [
    "door open: done in 1.0 seconds, 1 attempt.",
    try_line(1, "door open", success),
    "1970-01-01 00:00:04, lamp on: done in 5.0 seconds, 2 attempts.",
    try_line(1, "fan on", "{was_misheard} Ambiguous match."),
    correction_line(2, "lamp on", success),
  ]
}

test "each mistake has a line for what he meant, ranked with the guesses" {
  text = """
    {fan_taken_back} 100 heard fan on; 104 correction lamp on; 200 heard fan on; 204 correction lamp on;
    300 heard fan on; 304 correction tv on; 400 garbled hm; 500 garbled hm
    """
  expect ask(:phrases, text) == [
    "{fan_for_lamp}, 3 times (1 ambiguous).",
    `"hm" wasn't understood, 2 times.`,
    `"fan on" was taken as fan on, but you meant tv on, 1 time.`,
  ]
}

test "a misheard attempt is never quickly changed, and never makes another so" {
  expect ask(:phrases, "0 heard lamp on; 2 heard lamp off; 4 correction lamp on")
    == [`"lamp off" was taken as lamp off, but you meant lamp on, 1 time.`]
  expect ask(:phrases, "0 heard fan on; 2 correction lamp on; 4 heard lamp off") == [
    "{fan_for_lamp}, 1 time.",
    `"no i said lamp on" was taken as lamp on and quickly changed, 1 time. You may have meant "lamp off".`,
  ]
}

test "a misheard attempt is never offered as what he may have meant" {
  (before, trouble) = each(
    ("0 garbled lamb", `"lamb" wasn't understood`),
    ("0 heard lamp off", `"lamp off" was taken as lamp off and quickly changed`),
    ("0 heard tv on; 2 heard tv off", `"tv on" was taken as tv on and quickly changed`),
  )

  expect ask(:phrases, "{before}; 20 heard fan on; 40 correction lamp on")
    == ["{fan_for_lamp}, 1 time.", trouble + `, 1 time. You may have meant "no i said lamp on".`]
}

test "whatever is reported, `devices` says the same without the marks of correction" (
  steps: List<Step>,
  seconds_later: u8,
) {
  marked = reports_of(steps)
  plain = reports_of(steps.map(step => Step { ..step, is_correction: false }))
  now = soon_after(plain, seconds_later)
  expect answer_about(:devices, marked, now: now) == answer_about(:devices, plain, now: now)
}
