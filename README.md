# Voice Command Reliability Diary

A server for someone who runs their apartment by voice. It collects the separate UDP reports of the recognizer, the hub and the appliances, and links them by target, order and timing. It then says which commands fail and at what stage, which phrases get confused, which devices ignore orders, and how long each task really takes.

## Run it

    stet build
    tmp/main --reports 127.0.0.1:7400 --port 7401 --data data

To hear from other machines, give `--reports` an address on the home network. Reports aren't authenticated, so don't expose it further. Questions are answered on `--port`, to this machine only.

In another terminal, with bash, report a struggle with the lamp, and ask about it:

    report() { echo "$1" > /dev/udp/127.0.0.1/7400; }
    report '{"from":"mic","seq":1,"kind":"heard","phrase":"lamb on","age_ms":12000}'
    report '{"from":"mic","seq":2,"kind":"heard","phrase":"lamp on","target":"lamp","state":"on","age_ms":8000}'
    report '{"from":"hub","seq":1,"kind":"sent","target":"lamp","state":"on","age_ms":7900}'
    report '{"from":"mic","seq":3,"kind":"heard","phrase":"lamp on","target":"lamp","state":"on","age_ms":600}'
    report '{"from":"hub","seq":2,"kind":"sent","target":"lamp","state":"on","age_ms":500}'
    report '{"from":"lamp","seq":1,"kind":"state","target":"lamp","state":"on"}'
    sleep 15
    ask() { { echo "$*" >&3; sed '/^$/q' <&3; } 3<> /dev/tcp/127.0.0.1/7401; }
    ask diary today

The answer is in sentences, so that a screen reader can speak it:

    On 2027-01-06:
    2027-01-06 07:30:05, lamp on: done in 12.0 seconds, 3 attempts.
      1. "lamb on": the recognizer didn't understand. Ambiguous: only timing puts it in this task.
      2. "lamp on", taken as lamp on: the device didn't respond. Ambiguous match.
      3. "lamp on", taken as lamp on: confirmed. Ambiguous match.

## Correcting a misheard command

If "lamp on" is heard as "fan on", the fan obeys, and only he knows that it was wrong. He can say "no, I said lamp on", which the recognizer reports with `"correction":true`. Half a minute after the example above:

    report '{"from":"mic","seq":4,"kind":"heard","phrase":"fan on","target":"fan","state":"on","age_ms":5000}'
    report '{"from":"mic","seq":5,"kind":"heard","phrase":"no I said lamp on","target":"lamp","state":"on","correction":true,"age_ms":1000}'
    report '{"from":"hub","seq":3,"kind":"sent","target":"lamp","state":"on","age_ms":900}'
    report '{"from":"lamp","seq":2,"kind":"state","target":"lamp","state":"on"}'
    sleep 1
    ask diary today

The diary now ends with:

    2027-01-06 07:31:05, lamp on: done in 5.0 seconds, 2 attempts.
      1. "fan on", taken as fan on: the recognizer misheard.
      2. "no i said lamp on", taken as lamp on: confirmed.

`failures` counts that against lamp on, and `phrases` says `"fan on" was taken as fan on, but you meant lamp on, 1 time.` The fan still answers in `devices` for any order that it was sent.

A correction is about the phrase just before it, if that was within the retry gap and was understood as something else. If he first takes the mistake back, as with "fan off", it's about the command before that. A correction that's misheard can be corrected too.

A slow device may obey the mistake last. If the fan goes off for "fan off" and then on for the misheard "fan on", the task "fan off" isn't done, unless a later try succeeds. That holds for any command, misheard or not, that was spoken before the task's last command. One that's spoken after it leaves the task done.

**Timing can't always tell which phrase he's correcting.** If "door open" was the mistake, and he says "fan on" before he corrects it, "fan on" is called misheard. So the attempt is labeled ambiguous whenever another command in that gap, not itself misheard, asked for something other than he meant. But there's no label if the real mistake was before the gap, or its report was lost. And nothing is corrected if the phrase just before the correction wasn't understood.

## Questions (TCP)

A question is one line, and its answer ends with an empty line. Capitals and a final stop are ignored, so it can be dictated. Any other line gets help.

| Say | To learn |
|-|-|
| `summary` | how many tasks were done, and at what stage attempts failed |
| `failures` | which commands fail, and how |
| `phrases` | which phrases get confused, and what he meant or may have meant |
| `devices` | which devices ignore orders, how fast they obey, and how strong their signal is |
| `times` | how long each task takes, from the first try to the device's report |
| `diary` | every task, and what became of each attempt |

Add `today`, `yesterday`, `week` (the default), `month`, `year`, `10 days` or a date such as `2027-01-06`. Days are in the machine's time zone. A question may cover a million reports, which takes about 2 seconds and 600 MB if they're spread out. The time grows with the square of a burst, so 60,000 orders within a few seconds take about 40 seconds. Reports are still collected meanwhile.

If a device gave its signal in those days, its entry in `devices` ends with a line that helps to tell a broken device from one that needs a nearer access point:

    lamp: obeyed 3 orders of 3, typically in 0.9 seconds.
      Signal: typically -71 dBm, and at worst -88 dBm, from 3 readings.

"Typically" is the median, or the weaker of two in the middle. If that's -80 or weaker, the line goes on: "That's weak." A reading belongs to its report's target, whoever sent it, and to the day of that report, whether or not it confirmed anything. A device that was sent no order isn't listed.

## Reports (UDP)

A datagram holds one JSON object, of 2,048 bytes at most. Case and spacing in its texts don't matter, even in `kind`.

| Field | |
|-|-|
| `from`, `seq` | The sender's name, and its own number for this report, from 0 up. |
| `boot` | Optional, but recommended: a whole number in the same range as `seq`, which the sender changes whenever its numbers start again. |
| `kind` | `heard` from the recognizer, `sent` from the hub, or `state` from a device. |
| `phrase` | What the recognizer heard. |
| `target`, `state` | The device and its state, as texts. The recognizer leaves out both if it didn't understand. |
| `correction` | Optional: `true` if he said that he was misheard, as in "no, I said lamp on". Only a `heard` report with a target and state may have it. `false` is the same as leaving it out. |
| `signal` | Optional, on a `state` report: the device's radio signal, as a whole number of dBm from -120 to 0. Any other value gets `bad`. On other kinds of report it's ignored. |
| `age_ms` | Optional: how long ago it happened, up to a week. Otherwise it's timed by its arrival. |

The reply is `ok SEQ` once the report is on disk, `retry SEQ` if it couldn't be saved, or `bad REASON`. A lost report looks like a failure, so a sender should resend until it gets `ok`, with the same `boot` and `seq` and a fresh `age_ms`.

A copy gets `ok` too, but isn't saved again. Reports with the same sender, boot, number and content are copies however far apart they are, even if the server has restarted. Reports whose boots differ, or of which only one has a boot, are never copies. The `signal` isn't part of the content, since a device measures it again for each resend. Only the one that was saved first is a reading.

**Have every sender give a `boot`.** Without it, reports with the same sender, number and content are copies only if they're within five minutes of each other. That can go wrong in two ways:
- A copy that comes later than that, with no fresh `age_ms`, looks like a new report, and could confirm a second command.
- If a device reboots within five minutes and sends the same number and state again, its report is dropped as a copy, and it may be blamed for not responding.

## Timing

| Flag | Default | |
|-|-|-|
| `--hub-wait` | 5s | How long the hub has to send an order. One that comes later, while the command still waits for the device, is called late. |
| `--device-wait` | 20s | How long a device has to report. Raise it for slow blinds or a bed. |
| `--retry-gap` | 30s | The longest pause between two tries at one task. |

Each may be up to 10m. Only the reports are saved, so a new value applies to the past too.

As many like tries as possible get a report in time, in order, from the hub as from the device. So slow blinds that obey every try aren't blamed. If the reports are too few, the tries that the hub sent get them first, and then the latest. **A device that repeats its state can thus confirm a try that it ignored,** since nothing tells a repeat from a slow answer.

## What's proved

The proofs are about what the server saves and concludes. How that's counted and worded in an answer is only tested, and so is where a day begins and ends.

**Saving**
- A report isn't acknowledged until it has been recorded and the store has said that it's on disk. That the `ok` has the right number is only tested. A reply goes to its sender, and is never longer than the datagram.
- An acknowledged report is left out only if it's a copy of a saved one, as described above. It's saved, with its own time and signal, only after a search for a copy has found none. That the search misses no copy is only tested.
- A saved report is never changed or removed. That's checked on every save too.
- A read of a stretch of time gives every report that's saved for it, in order and as it was saved, or is refused if there are over the limit.

These take the store's word for what it does with its tables and its disk.

**Linking,** for any reports that are linked together:
- Each phrase that was understood is exactly one command. Each of the hub's orders belongs to exactly one command that asked for that state in time, or else is taken for a timer's.
- An order is only a timer's if it fits none of his commands. One fits if it asks for the same thing during that command's wait for the device, at most half a second after the device's first report of that state. A late or repeated order goes to the latest command that it fits, which is labeled ambiguous, as is any other that it fits and that had no order yet.
- A command succeeds only if a report says that its device is in the requested state, in time.
- One saved report never confirms two commands.
- If the hub sent each of a run of like tries in time and in turn, each is given an order in the hub's time. If the device obeyed each of a run of like orders in time and in turn, each is confirmed. A run has to include any later one that its reports fit, even a timer's order. That the two stages work together so is only tested.
- A command only goes without an order or a confirmation that fits it if another command was waiting for that too. Then both are labeled ambiguous. That as few as possible go without, which ones do, and that the rest get their reports in order, is compared with a plain model on generated reports.
- A command is also labeled if its confirmation, or the wrong state that it fails by, came before the words or over half a second before the order. So is one that fails by a wrong order or state, unless that was reported while it alone was waiting to hear of that device. So is a success that names a wrong order. A command is only ever labeled for one of the reasons in this list, or for a doubtful correction.
- A command isn't called a failure while the hub or the device still has time, and isn't left waiting after that. The exception is a misheard one, which fails as soon as he corrects it.
- The hub is only blamed for a command that has no order, and a device for one that has. A wrong order or state that's named was really reported.
- A device isn't said not to have responded if it confirmed an order for another state that was sent or repeated after this one, during its wait. No other order is called replaced.
- A device is only "already in that state" if its last report before the command said so, within the hour, and any other state that it reported while the command waited confirmed a later command, or confirmed nothing and only repeated such a report. That it then gets this excuse is only tested.

**Corrections,** for any attempts in order of time:
- An attempt is marked as misheard exactly if a correction is about it, as described above, and it means what that correction finally meant. The mark is in doubt exactly if another command in that gap, not itself misheard, asked for something else. That the marks reach the answers, as a verdict and a label, is only tested.
- A misheard attempt is a try at the device that he meant, and was taken as something other than he meant. Its task has a correction with that meaning, within the retry gap after it.

**Tasks**
- Each phrase, understood or not, is exactly one attempt in one task.
- Quick tries at the same device are in the same task, and each try in a task quickly follows the one before, at the same device. For a phrase that wasn't understood the device is a guess, which is only compared with a plain model.
- A misheard attempt never sets a task's goal, and its confirmation is never the success that finishes one. Below, it doesn't count as something that he asked for, or as his last command.
- A task is done exactly if it has a success for which all of these hold:
  - He asked for nothing different later in the task.
  - It wasn't undone.
  - It came in time for his last command, which means after it or at most half a second before. Or else that command found the device already in that state.
- A success is undone if its device afterward confirms any of these for another state: one of the task's tries, even a misheard one, the hub's wrong order for such a try, or a command from any task that was spoken before this task's last command. That a try has a wrong order whenever the hub sent one is only tested. Which of two commands at the very same moment was spoken first is only tested.
- Nothing else undoes a success, so "done" doesn't mean that the device stayed that way. It may then have obeyed a timer, a later command, or an earlier command or a wrong order whose wait was over. A wrong order that's sent after the hub's time is taken for a timer's, and so is one that the hub followed with another wrong state for that try.
- A task's time runs from his first word to the first such success that came in time for his last command, or if none did, to the latest one before it. Which is used isn't proved if a task has both kinds, and its last command found the device already in that state.
- A task that isn't done is waiting, not confirmed or not done, as his last command was, and a replaced one leaves it not done. But if that command was confirmed, or found the device already in that state, and the success was undone, the task waits while another try at its goal has time, and is then not done.

**Signals,** for the reports that are read for a period:
- A device's readings are exactly the signals of the `state` reports with that target, from the period's first moment up to its end, each once.
- Its typical signal is their median, or the weaker of two in the middle, and its worst is the weakest. So both were really reported for that device, in that period. That they're printed in its own entry, and when "That's weak." is added, is only tested.

The proofs are about calls that return. They don't rule out a panic, or running out of memory or time.

## What's only tested

- Reading datagrams and questions, and that a valid report is accepted.
- Finding every copy, with a boot or without, since a proof can't see into an index on disk. It's compared with a plain list on generated deliveries, and tried with copies that come at once and after a restart.
- That a diary from before there were boots, corrections or signals still opens.
- That marking a command as a correction changes no link, and nothing that `devices` says. Generated reports are linked with the marks and without.
- That a misheard attempt counts once, at the recognizer, against what he meant, and that the guesses in `phrases` pass over it. Which attempts the answers call misheard is compared with a plain model on generated reports.
- That a device which repeats the state of a later order costs the earlier one neither "replaced by a later order" nor "already in that state", and changes no label. Generated reports are linked with those repeats and without.
- That a command from before midnight can undo a success after it.
- That what the store has saved survives crashes, power cuts and a bad disk.
- The flags, the time zone, which reports are read for a period, and which tasks belong to it, around midnight too. On generated nights, two days have to say the same apart as together.
- Whether a failure is named as silence or as a wrong order or state, and which one if there were several. Likewise that a success names the hub's wrong order whenever there was one. Which tasks are done is compared with a plain model that looks for wrong orders itself.
- That signals add a line to `devices`, and change nothing else in any answer. Generated reports around midnight are answered with them and without.
- Confused phrases, totals, typical times, rankings and wording. The diary's lines, the main totals and their labels of doubt are compared with the linked commands on generated reports.
- That other users can't read the data folder, and that questions are only answered on 127.0.0.1.

test/run.py runs the built server with 50,000 reports each of retries, of corrections and of mistakes that are obeyed late, and slow/million.sh with a million.
