# Reviews

## 2027-01-07, at b924d8b

Times are in seconds, with the default waits unless it says otherwise. All of this was seen in the built server.

### Bug: retries that weren't understood leave their task when a slow device obeys

**Input.** "blinds open" is heard at 0 and sent at 0.1. Nothing happens yet, so he says it again at 5 and at 10, and both times the recognizer reports "blind soap" with no target or state. The blinds report open at 15.

**Right answer.** One task, "blinds open: done in 15.0 seconds, 3 attempts", with the last two labeled as guesses. SPEC.md says that three tries at the same thing are one task with three attempts, and so does rule 4 in NOTES.md. NOTES.md also says that a phrase that wasn't understood joins "an unconfirmed one just before it", and the command was unconfirmed when he spoke both times. That line could be read as "never confirmed", but a report that came after he spoke is no evidence that he was asking for something else.

**What it did.** It made two tasks, and labeled nothing:

    blinds open: done in 15.0 seconds, 1 attempt.
    unknown command: not done, 2 attempts.

`summary` says "Done at the first try: 1 task." and "Not done: 1 task.", so the struggle is hidden, and a failed task is made up. `failures` puts the two failures under "unknown command", which also comes first in `times`. Asked before the blinds report, or if they never do, the diary does show one task with three attempts.

### For the owner to decide

These follow README.md or NOTES.md, or neither rules them out, but each could mislead him.

1. **A task can be "done" though his own earlier words then undid it.** Only a command that's linked to the report can undo a success.
   - The hub sends off for "lamp on" at 0. He tries again at 6, and the lamp reports on at 7 and off at 9. The diary names the wrong order, and `devices` counts it as obeyed, but the task is "done in 7.0 seconds".
   - With `--device-wait 60s`, as README.md suggests for blinds, "blinds open" at 0 and "blinds shut" at 35 are two tasks. The blinds report shut at 40 and open at 50. Both are done, with no label.
   - In the ticket's case 6, if the fan obeys the misheard "fan on" at 21, just after its wait, "fan off" is done, with no label.
2. **A task can be "not done" though the device ends up as he wanted.** In that same case, if the fan reports on at 6 and then off again at 8, "fan off" stays not done.
3. **Taking a mistake back in two tries blames the wrong phrase.** He's misheard as "fan on", says "fan off" twice, or once after a try that wasn't understood, and then corrects it to lamp on. "fan off" is called misheard, with a label, and "fan on" isn't.
4. **A correction that takes two tries corrects nothing.** If the first "no, I said lamp on" isn't understood, the misheard "fan on" stays a task that's done, with no label.
5. **Background talk joins the next command, without limit.** A phrase that isn't understood every 25 s, 100 times, and then "lamp on", obeyed in a second, is "done in 2501.0 seconds, 101 attempts". It's labeled, but counts in `times`.
6. **Answers give no warning while reports can't be saved.** With the data folder replaced under the server, every report got `retry`, and the log said why. But `diary` went on answering, and blamed the hub for a command whose confirmation had been refused.
7. **Copies, as README.md warns.** Without a `boot`, a lamp that reboots and repeats its number within five minutes is blamed for not responding, and a copy that comes after 400 s confirms a second command. A resend's weaker signal isn't a reading.
8. **A burst is slow.** After 60,000 orders within 3 s, `devices` took 47 s. Reports were still acknowledged at once.

### Tried, with no bug found

- Empty, huge and malformed datagrams, repeated fields, odd values of `signal`, `boot` and `age_ms`, text in several scripts, and odd questions and dates.
- About 35 stories by hand, with reversals, corrections, late and wrong orders, and signals.
- 6,000 random reports across midnight, under each of three sets of waits. Nothing panicked, each phrase was one attempt, and the days apart said the same as together. Also a zone with a 45-minute offset, and clocks that change at midnight.
- Six senders with the same reports at once, and a kill among them. Nothing that was acknowledged was lost or doubled.
- A second server on the same data, the data through a link, and each file cut short or removed. A journal that's lost reports is refused after a clean stop. After a kill it's read up to the cut, and only the log says so.
- 990,000 reports. A question took about 2 s, and reports were acknowledged within 0.1 s meanwhile, even with four questions at once.

## 2027-01-07, a second review, at 5040bf1

This looks where the review above didn't. The code hasn't changed since, so its findings still stand. Times are in seconds, with the default waits, and all of this was seen in the built server.

### Bug: a slow device or hub that obeys every try is blamed, and a task that got done is "not done"

**Input.** The blinds take 12 s over each order, well inside their wait of 20 s. "blinds open" is heard at 0, "blinds shut" at 5 and "blinds open" at 10, and each is sent 0.1 later. The blinds report open at 12, shut at 17 and open at 22.

**Right answer.** "blinds open: done in 22.0 seconds, 3 attempts", with all three confirmed, and 3 orders of 3 obeyed. Each order has a report of its own, in time and in order, and the blinds end up as he asked. NOTES.md says "When there are reports enough, like tries get them in order." It also gives a report that fits several tries to the latest, but that can't be meant here, since it leaves the first try with nothing and the last report unused. If the last report comes at 20, the program does confirm all three.

**What it did.**

    blinds open: not done, 3 attempts.
      1. "blinds open", taken as blinds open: replaced by a later order. Ambiguous match.
      2. "blinds shut", taken as blinds shut: confirmed.
      3. "blinds open", taken as blinds open: confirmed. Ambiguous match.

`devices` says that the blinds obeyed 2 orders of 3. The labels warn of doubt, but the verdict is wrong. Plain repeats go wrong too:

- **The device.** "blinds open" is heard at 0 and 10, and sent 0.1 later. The blinds report open at 15 and 25. Both should be confirmed, but the first gets "the device didn't respond", and the blinds "obeyed 1 order (1 ambiguous) of 2".
- **The hub.** "lamp on" is heard at 0 and 3, and sent at 4 and 7, each inside the hub's 5 s. The lamp reports on at 4.5 and 7.5. Both should be confirmed, but the first gets "the hub sent no order", while `devices` says that the lamp obeyed two orders.

It isn't rare. I made 300 tasks of one to four commands, 2 to 12 s apart, in which all 750 commands were sent and obeyed in turn:

| The hub takes | The device takes | Tasks "not done" | Attempts "failed" |
|-|-|-|-|
| 0.1 | 0.9, 3 or 6 | 0 | 0 |
| 0.1 | 9 | 2 | 16 |
| 0.1 | 12 | 15 | 85 |
| 0.1 | 15 | 23 | 111 |
| 4 | 0.9 | 0 | 39 |

### For the owner to decide

These follow README.md or NOTES.md, or neither rules them out, but each could mislead him. The numbers go on from the list above.

9. **A device that repeats its state is blamed for an order that he took back.** "lamp on" at 0 and "lamp off" at 3 are both sent, and the lamp reports off at 4. The first is "replaced by a later order". But if the lamp reports off again at 10, as one that reports its signal regularly would, it's "the device reported off instead", with no label. The same takes away the excuse of a device that was already in that state.
10. **A helper's switch can confirm an order that he took back.** The lamp is off. He says "lamp off" at 0 and "lamp on" at 3, both are sent, and it reports on at 4. Someone switches it off at 15. That confirms the first try, so "lamp on" is not done, and the lamp obeys "typically in 14.9 seconds". Nothing is labeled.
11. **A pause of the server is blamed on a device.** A report is timed when the server reads it. I stopped the process for 23 s just after an order. The lamp answered in 1 s, and resent with a fresh `age_ms`, but "the device didn't respond", with no label.
12. **If he tries again before he corrects a mistake, the mistake stays a success.** "lamp on" is misheard as "fan on" at 0 and at 4, and corrected at 8. The first "fan on" is a task that's done, with no label. If the try at 4 is heard rightly but ignored, nothing is called misheard, and `phrases` has nothing to report.
13. **A misheard command can take a real one's confirmation.** He asks for "fan on" at 0, is misheard as "fan on" at 5, and corrects that at 8. The fan reports on at 10, and his real task is not done. It's labeled.
14. **Words that weren't understood go to the next command, even when an earlier one is nearer.** "lamp on" is ignored at 0, "lamb on" isn't understood at 5 and 10, and "tv on" is obeyed at 35. The tv's task takes 31 s, and `phrases` suggests that "lamb on" meant "tv on". The diary labels the guess.
15. **An order to the wrong device is never named.** If the hub sends fan on for "lamp on", the diary only says "the hub sent no order".
16. **A timer's resends count against the device.** Three like orders a second apart, and one report, are "obeyed 1 order (1 ambiguous) of 3". For a spoken command they'd count as one order.
17. **Some dictated questions only get help,** such as "Summary, today.", "summary ten days" and "summary last week". A last question with no line ending gets no answer.
18. **A sender whose `seq` is stuck makes saving ever slower,** if it gives a `boot` and its content varies. Its first 2,000 reports took 4 s, and its fourth 2,000 took 31 s.

### Tried, with no bug found

- Writes that fail and then work again. Reports got `retry`, then `ok`, and each was there once after a restart.
- Eight copies of the data folder, made while reports came in. Each opened.
- Each of the three old diaries in test/, with a report added, a kill, and that report again.
- With 120,000 reports: a reader that waits 20 s before it reads, 60 questions that were abandoned, 500 idle connections, and a stop in the middle of an answer.
- Several questions in one packet, IPv6, a log that nobody reads, control codes aimed at the log, and a `null` target, state, `correction` or `age_ms`.
- The night when the clocks go back, a hub's wait that's longer than the device's, and two separate corrections within the retry gap.
