# Voice Command Reliability Diary

This server is for a quadriplegic man who runs his apartment by voice, and wants evidence of what needs fixing. "He", here and in the code, is that resident.

When he speaks, a *recognizer* turns his words into a command, a *hub* passes that on, and a *device* such as a lamp obeys it. Each of the three sends the server a *report* of what it did, but the reports share no request number. The server saves them, and links them by device, order and timing. It can then tell him which commands fail and at what stage, which phrases get confused, which devices ignore orders, and how long things really take.

These words are used throughout:
- An **attempt**, or a try, is one phrase that he said, whether or not it was understood.
- A **command** is an attempt that was understood, as a device and a state, such as "lamp on".
- An **order** is what the hub sends to a device. An order that he didn't ask for is called a *timer's*.
- A command is **confirmed**, or is a success, when its device reports the requested state in time.
- A **task** is one struggle to get something done. Three quick tries at the lamp are one task with three attempts.
- A match is **ambiguous** if the reports could be read another way, as when one report fits two tries. The answers label those.

## Run it

    stet build
    tmp/main --reports 127.0.0.1:7400 --port 7401 --data data

The server takes reports over UDP at the address in `--reports`, saves them in the folder `--data`, and answers questions over TCP on `--port`, to this machine only. To hear from other machines, give `--reports` an address on the home network.

In another terminal, with bash, report a struggle with the lamp, and ask about it:

    report() { echo "$1" > /dev/udp/127.0.0.1/7400; }
    report '{"from":"mic","seq":1,"kind":"heard","phrase":"lamb on","age_ms":12000}'
    report '{"from":"mic","seq":2,"kind":"heard","phrase":"lamp on","target":"lamp","state":"on","age_ms":8000}'
    report '{"from":"hub","seq":1,"kind":"sent","target":"lamp","state":"on","age_ms":7900}'
    report '{"from":"mic","seq":3,"kind":"heard","phrase":"lamp on","target":"lamp","state":"on","age_ms":600}'
    report '{"from":"hub","seq":2,"kind":"sent","target":"lamp","state":"on","age_ms":500}'
    report '{"from":"lamp","seq":1,"kind":"state","target":"lamp","state":"on"}'
    sleep 15
    ask() { { echo "$*" >&3; sed '/^$/q' <&3; } 3<> /dev/tcp/127.0.0.1/7401; }
    ask diary today

The answer is in sentences, so that a screen reader can speak it. Yours will have today's date and time.

    On 2027-01-06:
    2027-01-06 07:30:05, lamp on: done in 12.0 seconds, 3 attempts.
      1. "lamb on": the recognizer didn't understand. Ambiguous: only timing puts it in this task.
      2. "lamp on", taken as lamp on: the device didn't respond. Ambiguous match.
      3. "lamp on", taken as lamp on: confirmed. Ambiguous match.

If "lamp on" is heard as "fan on", the fan obeys, and only he knows that it was wrong. He can say "no, I said lamp on", which the recognizer reports as a **correction**. In the same terminal, try that:

    sleep 30
    report '{"from":"mic","seq":4,"kind":"heard","phrase":"fan on","target":"fan","state":"on","age_ms":5000}'
    report '{"from":"mic","seq":5,"kind":"heard","phrase":"no I said lamp on","target":"lamp","state":"on","correction":true,"age_ms":1000}'
    report '{"from":"hub","seq":3,"kind":"sent","target":"lamp","state":"on","age_ms":900}'
    report '{"from":"lamp","seq":2,"kind":"state","target":"lamp","state":"on"}'
    sleep 1
    ask diary today

The diary now ends with:

    2027-01-06 07:31:05, lamp on: done in 5.0 seconds, 2 attempts.
      1. "fan on", taken as fan on: the recognizer misheard.
      2. "no i said lamp on", taken as lamp on: confirmed.

## Asking questions

A question is one line, and its answer ends with an empty line. Capitals and a final stop are ignored, so it can be dictated. Any other line gets help.

| Say | To learn |
|-|-|
| `summary` | how many tasks were done, and at what stage attempts failed |
| `failures` | which commands fail, and how |
| `phrases` | which phrases get confused, and what he meant or may have meant |
| `devices` | which devices ignore orders, how fast they obey, and how strong their signal is |
| `times` | how long each task takes, from the first try to the device's report |
| `diary` | every task, and what became of each attempt |

Add `today`, `yesterday`, `week` (the default), `month`, `year`, `10 days` or a date such as `2027-01-06`. Days are in the machine's time zone.

If a device gave its radio signal in those days, its entry in `devices` ends with a line that helps to tell a broken device from one that needs a nearer access point:

    lamp: obeyed 3 orders of 3, typically in 0.9 seconds.
      Signal: typically -71 dBm, and at worst -88 dBm, from 3 readings.

In every answer, "typically" is the median. Of two in the middle, it's the longer time or the weaker signal. If the typical signal is -80 or weaker, the line goes on: "That's weak." A reading belongs to its report's target, whoever sent it, and to the day of that report, whether or not it confirmed anything. A device that was sent no order isn't listed.

## Sending reports

A datagram holds one JSON object, of 2,048 bytes at most. Case and spacing in its texts don't matter, even in `kind`.

| Field | |
|-|-|
| `from`, `seq` | The sender's name, and its own number for this report, from 0 up. |
| `boot` | Optional, but recommended: a whole number in the same range as `seq`, which the sender changes whenever its numbers start again. |
| `kind` | `heard` from the recognizer, `sent` from the hub, or `state` from a device. |
| `phrase` | What the recognizer heard. |
| `target`, `state` | The device and its state, as texts. The recognizer leaves out both if it didn't understand. |
| `correction` | Optional: `true` if he said that he was misheard, as in "no, I said lamp on". Only a `heard` report with a target and state may have it. `false` is the same as leaving it out. |
| `signal` | Optional, on a `state` report: the device's radio signal, as a whole number of dBm from -120 to 0. Any other value gets `bad`. On other kinds of report it's ignored. |
| `age_ms` | Optional: how long ago it happened, up to a week. Otherwise it's timed by its arrival. |

The reply is `ok SEQ` once the report is on disk, `retry SEQ` if it couldn't be saved, or `bad REASON`. A lost report looks like a failure, so a sender should resend until it gets `ok`, with the same `boot` and `seq` and a fresh `age_ms`.

A copy gets `ok` too, but isn't saved again. Reports with the same sender, boot, number and content are copies however far apart they are, even if the server has restarted. Reports whose boots differ, or of which only one has a boot, are never copies. The `signal` isn't part of the content, since a device measures it again for each resend. Only the one that was saved first is a reading.

Without a `boot`, reports with the same sender, number and content are copies only if they're within five minutes of each other. That can go wrong (see [Limits](#limits)), so **have every sender give a `boot`.**

## How the diary is worked out

Only the reports are saved, and each answer is worked out from them afresh. So a new value for one of these flags applies to the past too. Each may be up to 10m.

| Flag | Default | What it sets |
|-|-|-|
| `--hub-wait` | 5s | How long the hub has to send an order. |
| `--device-wait` | 20s | How long a device has to report, from the order, or from the words if there's none. Raise it for slow blinds or a bed. |
| `--retry-gap` | 30s | The longest pause between two tries at one task. |

### Which report goes with which command

One report never confirms two commands. Reports come from different machines, so one may come up to half a second before the one that caused it.

As many like tries as possible get a report in time, in order, from the hub as from the device. So slow blinds that obey every try aren't blamed. If the reports are too few, the tries that the hub sent get them first, and then the latest.

An order that's left over is still his if it asks for the same thing as a command that's waiting for its device, at most half a second after the device's first report of that state. It goes to the latest such command. If that had no order, this one is *late*, and the device's wait starts afresh. Otherwise it's a *repeat*, which counts as one order with the first, and is timed from the first.

Any other order is a timer's. It isn't a task, but it counts for its device and competes for its reports. If it was sent to a command's device in the hub's time, and that command has no order, it's also that command's *wrong order*.

### What became of an attempt

An attempt fails at the recognizer if it wasn't understood, or if he corrected it. Any other gets the first of these verdicts that applies:

1. It's **confirmed** if the device reported that state in time. That holds even if the hub's report is missing, since UDP may have lost it. The diary says if the hub was late, reported no order or sent a wrong one.
2. It's **still waiting** if the hub or the device still has time.
3. **The hub sent another state instead** if the command has a wrong order.
4. The device was **already in that state** if its last report before the command said so, within the hour. It loses that excuse if it reports another state while the command waits, except to obey a later command, or to say so again. This is neither a success nor a failure.
5. **The hub sent no order** if the command has none.
6. **The device reported another state instead** if it did so during the wait, in a report that confirmed nothing. Repeating the state of an order that replaced this one doesn't count.
7. It was **replaced by a later order** if the device confirmed an order for another state, that was sent or repeated during this one's wait. This is neither a success nor a failure.
8. Otherwise, **the device didn't respond.**

A command is labeled ambiguous for these reasons, and no others:
- An order or a confirmation that could be its own could also be another command's.
- Its order was late or repeated, or it had none yet when such an order that fit it went to another command.
- Its confirmation, or the wrong state that it fails by, came before the words or over half a second before the order.
- It fails by a wrong order or state that came while another command was also waiting to hear of that device.
- It succeeded although the hub sent a wrong order.
- It's called misheard, and he might have been correcting another command.

### Corrections

A correction is about the phrase just before it, if that was within the retry gap and was understood as something other than he meant. If he first takes the mistake back, as with "fan off", it's about the command before that. A correction that's misheard can be corrected too, and then all of them mean what he finally meant. The mark is in doubt if another command in that gap, not itself misheard, asked for something other than he meant.

A misheard attempt is a try at the device that he meant. It can begin a task, but it never sets the task's goal, finishes it, or counts as something that he asked for. In the example, `failures` counts it against lamp on, and `phrases` says `"fan on" was taken as fan on, but you meant lamp on, 1 time.` The fan still answers in `devices` for any order that it was sent.

### Tasks

Tries at the same device are one task while each comes within the retry gap of the last. The task's goal is what he asked for last. A phrase that wasn't understood joins the command that quickly follows it, or else the one just before it, if that was still unconfirmed when he spoke. That's a guess, so it's labeled ambiguous.

A task is **done** if it has a success for which all of these hold:
- He asked for nothing different later in the task.
- It came in time for his last command, which means after it or at most half a second before. Or else that command found the device already in that state.
- It wasn't undone.

A success is **undone** if its device afterward obeys any of these for another state:
- one of the task's tries, even a misheard one
- the hub's wrong order for such a try
- a command from any task, that was spoken before this task's last command

So if a slow fan goes off for "fan off", and then on for the misheard "fan on" that came before it, the task "fan off" isn't done, unless a later try succeeds.

A task's time runs from his first word to the first such success that came in time for his last command, or if none did, to the latest one before it.

A task that isn't done ends as his last command did. It's **still waiting** if that is, **not confirmed** if the device was already in that state, and otherwise **not done**. But if that command was confirmed, or found the device already in that state, and the success was undone, the task waits while another try at its goal has time, and is then not done.

## Limits

**The reports can mislead it.**
- A lost report looks like a failure. While reports can't be saved, senders get `retry` and the log says why, but the answers give no warning.
- A report is timed when the server reads it, by the server's clock. So a pause of the server can be blamed on a device, and setting the clock can spoil the links around that moment.
- Without a `boot`, a copy that comes after five minutes, with no fresh `age_ms`, could confirm a second command. And if a device reboots within five minutes and sends the same number and state again, its report is dropped as a copy, and it may be blamed for not responding.
- A device that repeats its state can confirm a try that it ignored, since nothing tells a repeat from a slow answer. A helper's use of the switch can likewise confirm an order that he took back, with no label.
- The hub's repeat of one try's order can be taken for the next try's. The device's wait then starts early, so a slow device may still be blamed, with a label.
- Each resend of a timer's order counts as another order for its device. An order to the wrong device is never named, and the diary only says that the hub sent no order.

**"Done" doesn't say how the device ended up.**
- After a task is done, the device may have obeyed a timer, a later command, or an earlier command or a wrong order whose wait was over. A wrong order that's sent after the hub's time undoes nothing, and nor does one that the hub followed with another wrong state for that try.
- A task whose success was undone stays not done if the device goes back to that state with no try to confirm.

**Timing can't always tell what he meant.**
- A correction can blame the wrong phrase, as when he says something else first, or needs two tries to take the mistake back. That's labeled, unless the real mistake was before the retry gap or its report was lost.
- Nothing is corrected if the phrase just before the correction wasn't understood. If he's misheard twice before he corrects it, the first mistake stays a success.
- Phrases that weren't understood join the next command, even if an earlier one is nearer. So steady background talk can make a quick task look very long in `times`.
- Questions have to be worded as above. "Summary, today." and "summary last week" only get help.

**Size and safety.**
- A question may cover a million reports, which takes 2 to 5 seconds and up to 800 MB if they're spread out. The time grows with the square of a burst, so 60,000 orders within a few seconds take about 40 seconds. Reports are still collected meanwhile.
- Reports are kept forever, and no sender has a quota, since that would drop evidence. So a flood makes the questions about its day slow or too large for good, and each malformed report adds a line to the log. A sender with a `boot` whose `seq` is stuck makes saving ever slower.
- Reports aren't authenticated. Anyone who can reach the UDP port can report, so don't expose it beyond the home network.

## Running the proofs and the tests

    stet prove --thorough
    stet test --thorough --scripts

The first proves the claims in the code, for every input. The second runs the tests in src/, and then test/run.py, which gives the built server 50,000 reports each of retries, of corrections and of mistakes that are obeyed late. To run that with a million each, which takes a few minutes:

    stet build
    slow/million.sh "$PWD/tmp/main" 17400

### What's proved

The proofs are about what the server saves and concludes, and not about how an answer counts or words that. They cover the calls that return, so they don't rule out a panic, or running out of memory or time.

**Saving,** if the store does what it says with its tables and its disk:
- A report isn't acknowledged until it has been recorded and the store has said that it's on disk. A reply goes to its sender, and is never longer than the datagram.
- An acknowledged report is left out only if it's a copy of a saved one. It's saved, with its own time and signal, only after a search for a copy has found none.
- A saved report is never changed or removed. That's checked on every save too.
- A read of a stretch of time gives every report that's saved for it, in order and as it was saved, or is refused if there are over the limit.

**Linking,** for any reports that are linked together:
- Each phrase that was understood is exactly one command. Each of the hub's orders belongs to exactly one command that asked for that state in time, or else is a timer's. It's only a timer's if it fits none of his commands, and a late or repeated one goes to the latest that it fits.
- A command succeeds only if a report says that its device is in the requested state, in time. One saved report never confirms two commands.
- If the hub sent each of a run of like tries in time and in turn, each is given an order in the hub's time. If the device obeyed each of a run of like orders in time and in turn, each is confirmed. A run has to include any later one that its reports fit, even a timer's order.
- A command only goes without an order or a confirmation that fits it if another command was waiting for that too.
- Linking labels a command ambiguous exactly for the first five reasons above.
- Linking calls no command a failure while the hub or the device still has time, and leaves none waiting after that.
- The hub is only blamed for a command that has no order, and a device for one that has. A wrong order or state that's named was really reported.
- A device isn't said not to have responded if it confirmed an order for another state that was sent or repeated after this one, during its wait. No other order is called replaced.
- A device is only "already in that state" if its last report before the command said so, within the hour, and any other state that it reported while the command waited confirmed a later command, or only repeated such a report.

**Corrections,** for any attempts in order of time:
- An attempt is marked as misheard exactly if a correction is about it, and it means what that correction finally meant. The mark is in doubt exactly as described above.
- A misheard attempt is a try at the device that he meant, and was taken as something other than he meant. Its task has a correction with that meaning, within the retry gap after it.

**Tasks:**
- Each phrase, understood or not, is exactly one attempt in one task.
- Quick tries at the same device are in the same task, and each try in a task quickly follows the one before, at the same device.
- A misheard attempt never sets a task's goal, and its confirmation is never the success that finishes one.
- A task is done exactly if it has a success as described above, and nothing else undoes one. Otherwise it ends as described above.
- A task's time is as described above, except for one case in the next list.

**Signals,** for the reports that are read for a period:
- A device's readings are exactly the signals of the `state` reports with that target, from the period's first moment up to its end, each once.
- Its typical signal is their median, or the weaker of two in the middle, and its worst is the weakest. So both were really reported for that device, in that period.

### What's only tested

Many of these are compared with a slow, plain model on generated reports.

**Saving:**
- Tests check how datagrams are read, that a valid report is accepted, and that an `ok` has the right number.
- They check that the search finds every copy, with a boot or without, at once and after a restart. A proof can't see into an index on disk.
- They check that what's saved survives crashes, power cuts and a bad disk, and that a diary from before there were boots, corrections or signals still opens.
- They check that other users can't read the data folder, that a second server can't use it, and that questions are only answered on 127.0.0.1.

**Linking:**
- Tests check that the two stages together confirm every try that's obeyed in time and in turn. They check that as few tries as possible go without a report, which ones do, and that the rest get theirs in order.
- They check that a device gets the excuse "already in that state" when it should, and that repeating a later order's state costs it neither that nor "replaced by a later order", and changes no label.
- They check which verdict comes first where several apply, whether a failure is named as silence or as a wrong order or state, and which one if there were several. They also check that a command has a wrong order whenever the hub sent one.

**Corrections:**
- Tests check that a mark reaches the answers as a verdict and a label, that it counts once against what he meant, and that the guesses in `phrases` pass over it.
- They check that marking a command as a correction changes no link, and nothing that `devices` says.

**Tasks:**
- Tests check which device a phrase that wasn't understood is taken to be for, and which of two commands at the very same moment was spoken first.
- They check that a command from before midnight can undo a success after it.
- Which success sets a task's time isn't proved if it has one in time for his last command and one before, and that command found the device already in that state. Tests only check that it's one of them.

**Answers:**
- Tests check how questions and flags are read, the time zone, and which reports and tasks belong to a period. On generated nights, two days have to say the same apart as together.
- They check the confused phrases, totals, typical times, rankings and wording.
- They check that signals add a line to the right entry in `devices`, when "That's weak." is added, and that signals change nothing else in any answer.
