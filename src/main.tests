// These tests run the real main on a simulated network, disk and clock.
import tasks
import time
import server/scenarios {
  checkpoint, close, move_clock, power_loss, run_command, send_sigterm, set_disk_fault, start,
  udp_connect_to, wait, write_bytes,
}

with scenarios

fn with_server(flags: [Str] = [], scenario: fn()) {
  settings: List<Str> = ["--reports", "127.0.0.1:8091", "--port", "8090"]
  scenarios.run(main, settings: settings + flags, scenario)
}

// Returns the reply, which is empty if there wasn't one.
fn send(sender: Str, datagram: Str) -> Text {
  udp_connect_to(sender, 8091)
  write_bytes(sender, datagram, 5s).bytes().utf8_lossy().trim_end()
}

fn report(sender: Str, sequence: Int, fields: Str) -> Text {
  send(sender, "\{\"from\":\"{sender}\",\"seq\":{sequence},{fields}}")
}

const heard = `"kind":"heard","phrase":"Lamp on","target":"lamp","state":"on"`
const sent = `"kind":"sent","target":"lamp","state":"on"`
const lamp_is_on = `"kind":"state","target":"lamp","state":"on"`
const confirmed = `  1. "lamp on", taken as lamp on: confirmed.`

// Returns the answer's lines, without its heading or the empty line that ends it.
fn ask(question: Str) -> List<Text> {
  text = write_bytes("reader", "{question}\n", 10s).bytes().utf8_lossy()
  close("reader")
  expect text.ends_with("\n\n")
  text.trim_end().lines()[1..].map(line => "{line}")
}

test "three tries are one task, and each failure has its stage" {
  with_server(scenario: () => {
    expect report("mic", 1, heard) == "ok 1"
    wait(25s)
    expect report("mic", 2, heard) == "ok 2" and report("hub", 1, sent) == "ok 1"
    wait(25s)
    expect report("mic", 3, heard) == "ok 3" and report("hub", 2, sent) == "ok 2"
    expect report("lamp", 1, lamp_is_on) == "ok 1"
    expect ask("summary") == [
      "1 task, with 3 attempts.",
      "Done after more tries: 1 task.",
      "Failed at the hub: 1 attempt.",
      "Failed at the device: 1 attempt.",
    ]
  })
}

test "a command waits as long as the flag says, and a late report can still confirm it" {
  with_server(["--device-wait", "1m"], () => {
    expect report("mic", 1, heard) == "ok 1" and report("hub", 1, sent) == "ok 1"
    wait(50s)
    expect ask("summary")[1..] == ["Still waiting: 1 task."]
    wait(20s)
    expect ask("summary")[1..] == ["Not done: 1 task.", "Failed at the device: 1 attempt."]
    expect report("lamp", 1, "{lamp_is_on},\"age_ms\":65000") == "ok 1"
    expect ask("summary")[1..] == ["Done at the first try: 1 task."]
  })
}

test "the hub gets as long as its flag says, and 5 seconds without one" {
  (flags, limit) = each(("", 5s), ("--hub-wait 2s", 2s), ("--hub-wait 15s", 15s))
  is_in_time = each(true, false)
  with_server(flags.words().list(), () => {
    expect report("mic", 1, heard) == "ok 1"
    wait(if is_in_time { limit - 500ms } else { limit + 500ms })
    expect report("hub", 1, sent) == "ok 1"
    wait(30s)
    label = if is_in_time { "" } else { " (1 ambiguous)" }
    expect ask("summary")[2..] == ["Failed at the device: 1 attempt{label}."]
    expect report("lamp", 1, "{lamp_is_on},\"age_ms\":29000") == "ok 1"
    fate = if is_in_time {
      "confirmed"
    } else {
      "confirmed, though the hub was late. Ambiguous match"
    }

    expect ask("diary")[1..] == ["  1. \"lamp on\", taken as lamp on: {fate}."]
  })
}

test "tries are one task up to the pause that its flag says, and 30 seconds without one" {
  (flags, limit) = each(("", 30s), ("--retry-gap 8s", 8s), ("--retry-gap 1m", 1m))
  with_server(flags.words().list(), () => {
    expect report("mic", 1, heard) == "ok 1"
    wait(limit - 500ms)
    expect report("mic", 2, heard) == "ok 2"
    expect ask("summary")[0] == "1 task, with 2 attempts."
    wait(limit + 500ms)
    expect report("mic", 3, heard) == "ok 3"
    expect ask("summary")[0] == "2 tasks, with 3 attempts."
  })
}

test "the retry gap's flag also limits the guess that a name was misheard" {
  with_server(["--retry-gap", "1m"], () => {
    for i, state in ["on", "off"] {
      fields =
        "\"kind\":\"heard\",\"phrase\":\"fan {state}\",\"target\":\"fan\",\"state\":\"{state}\""
      expect report("mic", i, fields) == "ok {i}"
    }

    wait(50s)
    expect report("mic", 2, heard) == "ok 2"
    expect ask("phrases")[0].ends_with(`You may have meant "lamp on".`)
  })
}

// The longer ones might not fit in the margin that's read around a period.
test "a wait of nothing, or of over ten minutes, is refused" {
  flag = each("--hub-wait", "--device-wait", "--retry-gap")
  with_server(scenario: () => {
    for value in ["0s", "601s"] {
      refusal = run_command("--reports 127.0.0.1:8093 --port 8092 {flag} {value}")
      expect refusal.exit_code == 2 and refusal.stderr.contains("10m at most")
    }
  })
}

// Moves the clock to a time in UTC, which is the scene's zone. A move isn't exact, so this aims for
// the middle of that second.
fn set_clock(day_and_time: Str) {
  move_clock((time.parse("{day_and_time}.5Z") else panic("not a time")) - Clock.now())
}

test "a struggle that crosses midnight is one task, on the day that it began" {
  with_server(scenario: () => {
    set_clock("2027-03-01T23:59:50")
    expect report("mic", 1, heard) == "ok 1"
    set_clock("2027-03-02T00:00:15")
    expect report("mic", 2, heard) == "ok 2" and report("lamp", 1, lamp_is_on) == "ok 1"
    expect ask("summary yesterday")[..2]
      == ["1 task, with 2 attempts.", "Done after more tries: 1 task."]
    expect ask("summary today") == ["Nothing to report."]
  })
}

test "a struggle that runs for hours past midnight loses no try" {
  with_server(["--retry-gap", "10m"], () => {
    set_clock("2027-03-01T23:55:00")
    for number in 0..30 {
      expect report("mic", number, `"kind":"heard","phrase":"television"`) == "ok {number}"
      move_clock(9m)
    }

    expect report("mic", 30, heard) == "ok 30" and report("lamp", 1, lamp_is_on) == "ok 1"
    expect ask("summary today") == ["Nothing to report."]
    expect ask("summary yesterday")[..2]
      == ["1 task, with 31 attempts.", "Done after more tries: 1 task (1 ambiguous)."]
  })
}

fn command(target: Str, is_correction: Bool) -> Text {
  goal = "\"target\":\"{target}\",\"state\":\"on\""
  "\"kind\":\"heard\",\"phrase\":\"{target}\",{goal},\"correction\":{is_correction}"
}

test "a correction after midnight counts once, in whatever order and however often it arrives" {
  is_first = each(true, false)
  with_server(scenario: () => {
    mistake = "{command("fan", false)},\"age_ms\":4000"
    set_clock("2027-03-02T00:00:02")
    if not is_first { expect report("mic", 1, mistake) == "ok 1" }
    expect report("mic", 2, command("lamp", true)) == "ok 2" and report("hub", 1, sent) == "ok 1"
    if is_first { expect report("mic", 1, mistake) == "ok 1" }
    wait(1s)
    expect report("lamp", 1, lamp_is_on) == "ok 1"

    diary: List<Text> = [
      "2027-03-01 23:59:58, lamp on: done in 5.0 seconds, 2 attempts.",
      `  1. "fan", taken as fan on: the recognizer misheard.`,
      `  2. "lamp", taken as lamp on: confirmed.`,
    ]
    expect ask("diary yesterday") == diary

    power_loss()
    start([])
    expect report("mic", 2, command("lamp", true)) == "ok 2"
    wait(30s)
    expect ask("diary yesterday") == diary and ask("diary today") == ["Nothing to report."]
    expect ask("devices today") == ["lamp: obeyed 1 order of 1, typically in 1.0 seconds."]
  })
}

test "corrections that run for hours past midnight all mean what he finally meant" {
  with_server(["--retry-gap", "10m"], () => {
    set_clock("2027-03-01T23:55:00")
    for number in 0..30 {
      expect report("mic", number, command("fan", number > 0)) == "ok {number}"
      move_clock(9m)
    }

    expect report("mic", 30, command("lamp", true)) == "ok 30"
    expect ask("summary today") == ["Nothing to report."]
    expect ask("phrases yesterday")
      == [`"fan" was taken as fan on, but you meant lamp on, 30 times.`]
  })
}

// Each of these is heard `times` times, with `pause` before each.
table Sound         | target: Str | state: Str | times: Int | pause: Duration {
  fan_on            | "fan"       | "on"       | 1          | 1m
  fan_off           | "fan"       | "off"      | 1          | 1m
  lamp_on           | "lamp"      | "on"       | 1          | 1m
  lamp_on_later     | "lamp"      | "on"       | 1          | 11m
  lamp_on_for_hours | "lamp"      | "on"       | 15         | 9m
  no_lamp_on        | "lamp"      | "on"       | 1          | 1m
  no_fan_for_hours  | "fan"       | "on"       | 15         | 9m
  noise_for_hours   | ""          | ""         | 15         | 9m
}

type Sounds = List<Sound> where 1 <= it.size <= 3

fn Sound.fields(self, phrase: Str) -> Text {
  is_correction = self is :no_lamp_on | :no_fan_for_hours
  goal = if @target.is_empty() { "" } else { ",\"target\":\"{@target}\",\"state\":\"{@state}\"" }
  "\"kind\":\"heard\",\"phrase\":\"{phrase}\"{goal},\"correction\":{is_correction}"
}

test "whatever is heard around midnight, two days say the same apart as together" (
  evening: Sounds,
  night: Sounds,
) {
  with_server(["--retry-gap", "10m"], () => {
    set_clock("2027-03-01T23:59:30")
    for sound in evening { move_clock(-sound.pause * sound.times) }
    var number = 0
    for sound in evening + night {
      for _ in 0..sound.times {
        move_clock(sound.pause)
        number += 1
        expect report("mic", number, sound.fields("{number}")) == "ok {number}"
      }
    }

    move_clock(1m)
    for topic in ["diary", "phrases"] {
      apart = ask("{topic} yesterday") + ask("{topic} today")
      expect findings(apart) == findings(ask("{topic} 2 days"))
    }
  })
}

fn findings(lines: [Text]) -> List<Text> {
  lines.filter(line => line != "Nothing to report.").sorted()
}

test "a command just before midnight keeps its confirmation, even with the longest waits" {
  with_server(["--hub-wait", "10m", "--device-wait", "10m"], () => {
    set_clock("2027-03-01T23:59:59")
    expect report("mic", 1, heard) == "ok 1"
    set_clock("2027-03-02T00:09:58")
    expect report("hub", 1, sent) == "ok 1"
    set_clock("2027-03-02T00:19:57")
    expect report("lamp", 1, lamp_is_on) == "ok 1"
    expect ask("diary yesterday")
      == ["2027-03-01 23:59:59, lamp on: done in 1198.0 seconds, 1 attempt.", confirmed]
    expect ask("devices yesterday") == ["lamp: obeyed 1 order of 1, typically in 599.0 seconds."]
    expect ask("devices today") == ["Nothing to report."]
  })
}

test "a device isn't blamed after midnight for a state that it reported in the hour before" {
  with_server(scenario: () => {
    set_clock("2027-03-01T23:00:01")
    expect report("lamp", 1, lamp_is_on) == "ok 1"
    set_clock("2027-03-02T00:00:00")
    expect report("mic", 1, heard) == "ok 1" and report("hub", 1, sent) == "ok 1"
    wait(30s)
    expect ask("diary today") == [
      "2027-03-02 00:00:00, lamp on: not confirmed, 1 attempt.",
      `  1. "lamp on", taken as lamp on: not confirmed, but it was already in that state.`,
    ]
    expect ask("diary yesterday") == ["Nothing to report."]
  })
}

test "a report just after midnight doesn't confirm a command on each day" {
  with_server(scenario: () => {
    set_clock("2027-03-01T23:59:55")
    expect report("hub", 1, sent) == "ok 1"
    set_clock("2027-03-02T00:00:05")
    expect report("hub", 2, sent) == "ok 2" and report("lamp", 1, lamp_is_on) == "ok 1"
    wait(30s)
    expect ask("devices yesterday")
      == ["lamp: obeyed 0 orders of 1.", "  1 time (1 ambiguous), the device didn't respond."]
    expect ask("devices today") == ["lamp: obeyed 1 order (1 ambiguous) of 1."]
  })
}

test "a line that isn't a question gets help, and he can try again" {
  with_server(scenario: () => {
    text = write_bytes("reader", "summer he\nSummary.\n", 10s).bytes().utf8_lossy()
    expect text.starts_with("Say summary for") and text.ends_with("Nothing to report.\n\n")
  })
}

test "a dictated question may have capitals, and end as a question or an exclamation" {
  (question, day) = each(("Failures today?", "2027-03-02"), ("TIMES YESTERDAY!", "2027-03-01"))
  with_server(scenario: () => {
    set_clock("2027-03-02T12:00:00")
    expect write_bytes("reader", "{question}\n", 10s).bytes().utf8_lossy()
      == "On {day}:\nNothing to report.\n\n"
  })
}

test "the help names each topic, and ends with the usual period" {
  with_server(scenario: () => {
    text = write_bytes("reader", "hello\n", 10s).bytes().utf8_lossy()
    lines = text.trim_end().lines()
    expect lines.size == 8 and lines[7] == "Without one, you get the last week."
    for i, topic in ["summary", "failures", "phrases", "devices", "times", "diary"] {
      expect lines[i].starts_with("Say {topic} for ")
    }
  })
}

test "a line of any length gets help, and he can try again" {
  ramble = "a".repeat(each(256, 257, 20_000))
  with_server(scenario: () => {
    text = write_bytes("reader", "{ramble}\nsummary\n", 10s).bytes().utf8_lossy()
    expect text.count("Say summary for") == 1 and text.ends_with("Nothing to report.\n\n")
  })
}

test "the calendar's first and last days can be asked about" {
  with_server(scenario: () => {
    expect report("mic", 1, heard) == "ok 1"
    for day in ["0000-01-01", "9999-12-31"] { expect ask("diary {day}") == ["Nothing to report."] }
    expect ask("summary 700000 days")[0] == "1 task, with 1 attempt."
  })
}

test "an acknowledged report survives a power failure" {
  with_server(scenario: () => {
    expect report("mic", 7, heard) == "ok 7"
    power_loss()
    start([])
    expect ask("summary")[0] == "1 task, with 1 attempt."
  })
}

test "a report that can't be saved isn't acknowledged" {
  with_server(scenario: () => {
    set_disk_fault(:full)
    expect report("mic", 1, heard) == "retry 1"
    expect ask("summary") == ["Nothing to report."]
    set_disk_fault(:ok)
    expect report("mic", 1, heard) == "ok 1"
    expect ask("summary")[0] == "1 task, with 1 attempt."
  })
}

test "a malformed report is told why, in no more bytes than it had" {
  with_server(scenario: () => {
    expect report("mic", 1, `"kind":"heard","phrase":"x","target":"lamp"`)
      == `bad "state": is missing`
    expect send("mic", `{"a"`) == "bad"
    expect send("mic", "ok 1") == ""
    expect ask("summary") == ["Nothing to report."]
  })
}

test "a report with an unsafe, missing or blank text is told which, and isn't saved" {
  with_server(scenario: () => {
    expect report("mic", 1, heard.replace("Lamp on", "lamp \u{202e}on"))
      == `bad "phrase": has a control character`
    expect report("mic", 2, `"kind":"heard","target":"lamp","state":"on"`)
      == `bad "phrase": is missing`
    expect send("mic", "\{\"from\":\" \",\"seq\":3,{heard}}") == `bad "from": can't be blank`
    expect ask("summary") == ["Nothing to report."]
  })
}

test "a report that's delivered twice at once, and again after a restart, confirms one command" {
  with_server(scenario: () => {
    for number in [1, 2] {
      _ = (report("mic", number, heard), report("hub", number, sent))
    }

    datagram = "\{\"from\":\"lamp\",\"seq\":1,{lamp_is_on}}"
    replies = simulate(only: [], () => tasks.map_index(2, i => send("route-{i}", datagram)))
    expect replies == ["ok 1", "ok 1"]

    power_loss()
    start([])
    expect send("lamp", datagram) == "ok 1"
    wait(30s)
    expect ask("devices") == [
      "lamp: obeyed 1 order (1 ambiguous) of 2.",
      "  1 time (1 ambiguous), the device didn't respond.",
    ]
  })
}

const lamp_is_off = `"kind":"state","target":"lamp","state":"off"`

// The lamp obeys a command with the first report of its boot 7, and is switched off at 50 seconds.
// The server restarts, and he asks again at `again`. A second later, this returns.
fn ask_twice_for_the_lamp(again: Duration) {
  set_clock("2027-03-01T12:00:00")
  expect report("mic", 1, heard) == "ok 1" and report("hub", 1, sent) == "ok 1"
  wait(1s)
  expect report("lamp", 1, "\"boot\":7,{lamp_is_on}") == "ok 1"
  wait(49s)
  expect report("lamp", 2, "\"boot\":7,{lamp_is_off}") == "ok 2"
  power_loss()
  start([])
  move_clock(again - 50s)
  expect report("mic", 2, heard) == "ok 2" and report("hub", 2, sent) == "ok 2"
  wait(1s)
}

// The diary's lines once every wait is over, without the times that the tasks began.
fn settled_diary() -> List<Text> {
  wait(30s)
  ask("diary").map(line => if line.starts_with("2027") { line[21..] } else { line })
}

test "a copy with a boot number confirms no second command, however late it comes" {
  with_server(scenario: () => {
    ask_twice_for_the_lamp(each(310s, 100h))
    expect report("lamp", 1, "\"boot\":7,{lamp_is_on}") == "ok 1"
    expect settled_diary() == [
      "lamp on: done in 1.0 seconds, 1 attempt.",
      confirmed,
      "lamp on: not done, 1 attempt.",
      `  1. "lamp on", taken as lamp on: the device didn't respond.`,
    ]
  })
}

test "a device that reboots may use a number again at once" {
  with_server(scenario: () => {
    ask_twice_for_the_lamp(100s)
    expect report("lamp", 1, "\"boot\":8,{lamp_is_on}") == "ok 1"
    done = "lamp on: done in 1.0 seconds, 1 attempt."
    expect settled_diary() == [done, confirmed, done, confirmed]
  })
}

test "a report whose boot isn't a whole number from 0 up is refused, and isn't saved" {
  with_server(scenario: () => {
    for boot in ["-1", `"seven"`, `"7"`, "7.5", "9223372036854775808", "null", "true", "[7]"] {
      expect report("mic", 1, "\"boot\":{boot},{heard}").starts_with("bad ")
    }

    expect ask("summary") == ["Nothing to report."]
  })
}

test "a report with a mark of correction that it can't have is refused, and isn't saved" {
  with_server(scenario: () => {
    for mark in [`"yes"`, "1", "null"] {
      expect report("mic", 1, "\"correction\":{mark},{heard}").starts_with("bad ")
    }

    for fields in [sent, lamp_is_on, `"kind":"heard","phrase":"lamb"`] {
      expect report("mic", 1, "\"correction\":true,{fields}").starts_with("bad ")
    }

    expect ask("summary") == ["Nothing to report."] and ask("devices") == ["Nothing to report."]
    expect report("mic", 1, "\"correction\":true,{heard}") == "ok 1"
    expect ask("diary")[1..] == [`  1. "lamp on", taken as lamp on: still waiting.`]
  })
}

test "a device's report is refused for a signal that it can't have, and no other report is" {
  with_server(scenario: () => {
    expect report("mic", 1, "\"signal\":-50,{heard}") == "ok 1"
    expect report("hub", 1, "\"signal\":\"poor\",{sent}") == "ok 1"
    for signal in ["-121", "1", "-71.5", `"-71"`, "null"] {
      expect report("lamp", 1, "\"signal\":{signal},{lamp_is_on}").starts_with("bad ")
    }

    wait(30s)
    expect ask("devices") == ["lamp: obeyed 0 orders of 1.", "  1 time, the device didn't respond."]
    expect report("lamp", 1, "\"signal\":-120,{lamp_is_on}") == "ok 1"
    expect report("lamp", 2, "\"signal\":0,{lamp_is_on}") == "ok 2"
  })
}

test "a signal is its target's, whoever sent it, and counts once, even resent after a restart" {
  boot = each("", `"boot":7,`)
  with_server(scenario: () => {
    expect report("mic", 1, "\"signal\":-50,{heard}") == "ok 1"
    expect report("hub", 1, "\"signal\":-50,{sent}") == "ok 1"
    wait(1s)
    expect report("bridge", 1, "{boot}\"signal\":-60,{lamp_is_on}") == "ok 1"
    expect report("lamp", 1, "{boot}\"signal\":-88,{lamp_is_on}") == "ok 1"
    expect report("lamp", 2, "{boot}\"signal\":-71,{lamp_is_on}") == "ok 2"
    devices: List<Text> = [
      "lamp: obeyed 1 order of 1, typically in 1.0 seconds.",
      "  Signal: typically -71 dBm, and at worst -88 dBm, from 3 readings.",
    ]
    expect ask("devices") == devices

    power_loss()
    start([])
    expect report("lamp", 2, "{boot}\"signal\":-99,{lamp_is_on}") == "ok 2"
    expect ask("devices") == devices
  })
}

test "case and spacing don't matter in a report's kind, and don't hide a copy" {
  with_server(scenario: () => {
    expect report("mic", 1, heard.replace(`"heard"`, `"HEARD"`)) == "ok 1"
    expect report("hub", 1, sent.replace(`"sent"`, `" Sent "`)) == "ok 1"
    expect report("lamp", 1, lamp_is_on.replace(`:"state"`, `:"STATE"`)) == "ok 1"
    expect ask("diary")[1..] == [confirmed]

    wait(1m)
    expect report("mic", 2, heard) == "ok 2" and report("hub", 2, sent) == "ok 2"
    expect report("lamp", 1, lamp_is_on) == "ok 1"
    expect report("lamp", 2, lamp_is_on.replace(`:"state"`, `:"stated"`)).starts_with("bad ")
    wait(1m)
    expect ask("summary")[1..]
      == ["Done at the first try: 1 task.", "Not confirmed, but already in that state: 1 task."]
  })
}

test "a report that's delivered three times at once is saved once" {
  boot = each("", `"boot":7,`)
  with_server(scenario: () => {
    datagram = "\{\"from\":\"mic\",\"seq\":1,{boot}{heard}}"
    replies = simulate(only: [], () => tasks.map_index(3, i => send("route-{i}", datagram)))
    expect replies == ["ok 1", "ok 1", "ok 1"]
    expect ask("summary")[0] == "1 task, with 1 attempt."
  })
}

test "a command's three reports are linked in whatever order they're saved" {
  with_server(scenario: () => {
    senders = [("lamp", lamp_is_on), ("hub", sent), ("mic", heard)]
    replies =
      simulate(only: [], () => tasks.map(senders, ((name, fields)) => report(name, 1, fields)))
    expect replies == ["ok 1", "ok 1", "ok 1"]
    expect ask("diary")[1].starts_with(`  1. "lamp on", taken as lamp on: confirmed.`)
  })
}

test "a slow disk doesn't make a device look slow" {
  with_server(scenario: () => {
    set_disk_fault(:slow(1s))
    _ = tasks.all(
      () => report("mic", 1, heard),
      () => {
        wait(300ms)
        report("lamp", 1, lamp_is_on)
      },
    )
    expect ask("diary")[0].ends_with("done in 0.3 seconds, 1 attempt.")
  })
}

test "a copy isn't acknowledged while the first is still on its way to the disk" {
  with_server(scenario: () => {
    set_disk_fault(:slow(1s))
    datagram = "\{\"from\":\"mic\",\"seq\":1,{heard}}"
    udp_connect_to("first", 8091)
    expect write_bytes("first", datagram, 100ms).bytes().is_empty()
    expect send("second", datagram) == "ok 1"
    power_loss()
    set_disk_fault(:ok)
    start([])
    expect ask("summary")[0] == "1 task, with 1 attempt."
  })
}

test "a shutdown waits for a report that's being saved" {
  with_server(scenario: () => {
    since = checkpoint()
    set_disk_fault(:slow(1s))
    (reply, _) = tasks.all(
      () => report("mic", 1, heard),
      () => {
        wait(100ms)
        send_sigterm()
      },
    )
    expect reply == "ok 1" and since.exit_codes() == [0]
  })
}

// This runs many times, with a crash, a power loss or a bad disk at each write and sync in turn.
test "whatever fails, an acknowledged report is kept, and one that's sent again counts once" {
  with_server(scenario: () => {
    if simulate(() => report("mic", 1, heard)) != "ok 1" {
      expect report("mic", 1, heard) == "ok 1"
    }

    power_loss()
    start([])
    expect ask("summary")[0] == "1 task, with 1 attempt."
  })
}
