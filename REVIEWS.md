# Reviews

## 2027-01-07, at b924d8b

Times are in seconds, with the default waits unless it says otherwise. All of this was seen in the built server.

### Bug: retries that weren't understood leave their task when a slow device obeys

**Input.** "blinds open" is heard at 0 and sent at 0.1. Nothing happens yet, so he says it again at 5 and at 10, and both times the recognizer reports "blind soap" with no target or state. The blinds report open at 15.

**Right answer.** One task, "blinds open: done in 15.0 seconds, 3 attempts", with the last two labeled as guesses. SPEC.md says that three tries at the same thing are one task with three attempts, and so does rule 4 in NOTES.md. NOTES.md also says that a phrase that wasn't understood joins "an unconfirmed one just before it", and the command was unconfirmed when he spoke both times. That line could be read as "never confirmed", but a report that came after he spoke is no evidence that he was asking for something else.

**What it did.** It made two tasks, and labeled nothing:

    blinds open: done in 15.0 seconds, 1 attempt.
    unknown command: not done, 2 attempts.

`summary` says "Done at the first try: 1 task." and "Not done: 1 task.", so the struggle is hidden, and a failed task is made up. `failures` puts the two failures under "unknown command", which also comes first in `times`. Asked before the blinds report, or if they never do, the diary does show one task with three attempts.

### For the owner to decide

These follow README.md or NOTES.md, or neither rules them out, but each could mislead him.

1. **A task can be "done" though his own earlier words then undid it.** Only a command that's linked to the report can undo a success.
   - The hub sends off for "lamp on" at 0. He tries again at 6, and the lamp reports on at 7 and off at 9. The diary names the wrong order, and `devices` counts it as obeyed, but the task is "done in 7.0 seconds".
   - With `--device-wait 60s`, as README.md suggests for blinds, "blinds open" at 0 and "blinds shut" at 35 are two tasks. The blinds report shut at 40 and open at 50. Both are done, with no label.
   - In the ticket's case 6, if the fan obeys the misheard "fan on" at 21, just after its wait, "fan off" is done, with no label.
2. **A task can be "not done" though the device ends up as he wanted.** In that same case, if the fan reports on at 6 and then off again at 8, "fan off" stays not done.
3. **Taking a mistake back in two tries blames the wrong phrase.** He's misheard as "fan on", says "fan off" twice, or once after a try that wasn't understood, and then corrects it to lamp on. "fan off" is called misheard, with a label, and "fan on" isn't.
4. **A correction that takes two tries corrects nothing.** If the first "no, I said lamp on" isn't understood, the misheard "fan on" stays a task that's done, with no label.
5. **Background talk joins the next command, without limit.** A phrase that isn't understood every 25 s, 100 times, and then "lamp on", obeyed in a second, is "done in 2501.0 seconds, 101 attempts". It's labeled, but counts in `times`.
6. **Answers give no warning while reports can't be saved.** With the data folder replaced under the server, every report got `retry`, and the log said why. But `diary` went on answering, and blamed the hub for a command whose confirmation had been refused.
7. **Copies, as README.md warns.** Without a `boot`, a lamp that reboots and repeats its number within five minutes is blamed for not responding, and a copy that comes after 400 s confirms a second command. A resend's weaker signal isn't a reading.
8. **A burst is slow.** After 60,000 orders within 3 s, `devices` took 47 s. Reports were still acknowledged at once.

### Tried, with no bug found

- Empty, huge and malformed datagrams, repeated fields, odd values of `signal`, `boot` and `age_ms`, text in several scripts, and odd questions and dates.
- About 35 stories by hand, with reversals, corrections, late and wrong orders, and signals.
- 6,000 random reports across midnight, under each of three sets of waits. Nothing panicked, each phrase was one attempt, and the days apart said the same as together. Also a zone with a 45-minute offset, and clocks that change at midnight.
- Six senders with the same reports at once, and a kill among them. Nothing that was acknowledged was lost or doubled.
- A second server on the same data, the data through a link, and each file cut short or removed. A journal that's lost reports is refused after a clean stop. After a kill it's read up to the cut, and only the log says so.
- 990,000 reports. A question took about 2 s, and reports were acknowledged within 0.1 s meanwhile, even with four questions at once.
