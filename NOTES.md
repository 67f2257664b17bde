# Notes

## Open questions
There are none.

## Settled questions
SPEC.md is a brief, and the owner has settled these.
- **How quick is "quick"?** A repetition or reversal within 30 s of the last try is the same task. The hub gets 5 s to send an order, and a device 20 s to report.
- **Which try gets a report that fits several?** As many like tries as possible get a report in time, in order, from the hub as from the device. If some must go without, the latest get them, since he tried again because nothing had happened. All that were waiting for it are labeled ambiguous.
- **Is a repeated or late order still his?** Yes, if no phrase accounts for it, and it asks for the same thing during his command's wait for the device, at most half a second after the device's first report of that state in that wait. It goes to the latest command that it fits, as an ambiguous match. A repeat counts as one order with the first, and is timed from the first. A late order starts the device's wait afresh. Any other such order is a timer's.
- **Did a device ignore an order that he took back?** No. If it would be blamed for not responding, but it confirmed an order for another state that was sent during this one's wait, this one was "replaced by a later order". That's neither a success nor a failure, and as his last try it leaves the task not done.
- **Is a device blamed for saying so again?** No. Once it has obeyed a later order, reports that confirm nothing and only repeat that state, with no other state in between, take neither "replaced by a later order" nor "already in that state" from the earlier order, and don't change its label.
- **Can a repeat replace an order?** Yes. A repeat that's sent during another order's wait can replace that order, as any later order can. That changes no label.
- **Does a command succeed if the hub's report is missing?** Yes, if the device reports the requested state, because UDP may have lost the hub's report. If the hub reported a wrong order, as when a helper then uses the switch, it's still a success, but the diary names that order, and the match is ambiguous.
- **What if the device was already in that state, and says nothing?** That isn't a success, as the spec says, but the device isn't accused of ignoring the order.
- **How late can a copy be?** Any time, if the report has a `boot`. Without one the input can't settle it, so the limit is five minutes. README.md says how that can go wrong.
- **Does a resent report's new signal count?** No. A resend is a copy whatever its signal, and only the signal that was saved first is a reading. If that one had none, there's no reading.
- **Should a runaway sender be cut off?** It isn't, since that would drop evidence. But a flood makes the questions about its day slow or too large for good (see README.md), and each malformed report adds a line to the log. There's no quota.
- **Who may write and read?** Anyone who can reach the UDP port can report. The diary holds what he says at home, so it's only served to this machine.

## Rules that must always hold
1. My command counts as a success only if that device reported the state that I asked for, in time.
2. One device report never confirms two of my commands, even if the network delivers it twice. If it carries a boot number, that holds however late it's delivered again, and otherwise for five minutes.
3. If a report could have belonged to more than one command, I'm told that the match is ambiguous.
4. Three quick tries at the same thing are one task with three attempts, and no try is lost or counted twice.
5. Nothing is blamed for a command while there's still time for it to work. One that was misheard can't work, so the recognizer is blamed as soon as I correct it.
6. A report that the server has acknowledged is still in my diary after a crash or a power cut.
7. My task is never called done on a success that was undone. A success is undone if its device afterward obeys any of these for another state, and by nothing else:
   - One of the task's tries, even a misheard one.
   - The hub's wrong order for such a try, even while that try waits, or if it was misheard.
   - A command that I spoke before the task's last command, misheard or not, in whichever task or day.
8. A command is only called misheard if I corrected it. It then counts once, as a failure of the recognizer, in the task that I meant.
9. A misheard command's confirmation never makes my task done.
10. Marking a command as a correction never changes which report confirms which command, or what `devices` says.
11. The signal that I'm shown for a device was really reported for that device, in the days that I asked about.
12. If the hub and the device obeyed each of my tries in time and in turn, neither is blamed.

## Other rules
- Any other state for the same device within the retry gap is a reversal, even if he meant it. The task's goal is what he asked for last.
- Undoing changes no link or label. Unless a later success finishes the task, it's still waiting while another try at its goal has time. After that it's not done, even if a last try found the device already in that state. A misheard attempt undoes a success at the device that it was taken for, and not at the one that he meant.
- If the hub sent several wrong states for one try, only the last is that try's wrong order. If it sent that one more than once in its time, the device's obeying any of those counts.
- A task that's done stays done after a change that doesn't undo it, unless he asks again within the retry gap.
- A phrase that wasn't understood joins the command that quickly follows it, or else the one just before it, if that was still unconfirmed when he spoke. That goes for each phrase of a run, and a report at that very moment has already confirmed the command. It's a guess, and is labeled ambiguous.
- A report may come up to half a second before the one that caused it. A device's report that comes before the words, or over half a second before the order, is an ambiguous match.
- A failure that rests on a wrong order or a wrong state is ambiguous if another command was also waiting to hear of that device.
- When a device's reports are too few, a try that the hub sent gets one before a try that it didn't.
- Like tries only get their reports out of order if the later try's wait ends first, before the report that the earlier one gets.
- A try that has no order is ambiguous if a late one that fits it goes to a later try.
- An order that's his, even a late or repeated one, isn't held against the hub as a wrong order for another command.
- An order can be replaced by a timer's too. The hub has to have reported the later order. Until the device confirms that one, an order whose own time is up counts as ignored.
- An order that nobody spoke, as from a timer, isn't a task, but it counts for its device and competes for its reports.
- A device is "already in that state" if its latest report says so, and is at most an hour old. It loses that excuse if it reports another state while the command waits, unless that's to obey a later command or only repeats that. The hub needn't have reported that command's order.
- If a later order would have replaced an order but for a wrong state, the diary names that state, and not a repeat of the later one's. If it wouldn't have, as when the hub didn't report it, a repeat counts as a wrong state.
- A task or an order belongs to the day that it began, however long it lasts. Linking looks two hours beyond a period, and further while phrases keep coming within the retry gap.
- A week, a month and a year are the last 7, 30 and 365 days, including today.
- "Typically" is the median. A device's speed leaves out ambiguous matches, but its signal counts every reading.
- A reading belongs to the day of its own report, even if the order that it confirms belongs to the day before.
- In `times`, a task that was never done comes first if it has failed, and otherwise last.
- A command that he took back is put down to a misheard name only if the very next task asks another device for that state.
- A correction is a command like any other. It only looks at the phrases within the retry gap before it, in the diary's order. Of phrases at the very same moment, those that weren't understood come first.
- The phrase just before a correction was misheard, if it was understood as something other than he meant. Otherwise nothing is corrected.
- But if that phrase isn't a correction, is for another device than he meant, and directly follows a command for another state of its own device, it took the mistake back. It's an ordinary command, and the earlier one was misheard.
- A correction that's misheard and corrected counts as meaning what he finally meant.
- A misheard attempt is ambiguous if another command in the gap before its correction, not itself misheard, asked for something other than he meant, or if its link to the reports is.
- A misheard attempt is a try at the device that he meant, and `failures` counts it against what he meant. It can begin a task, but never sets its goal, finishes it or reverses another try.
- Of commands at the very same moment, the one that was saved first was spoken before the other. A phrase that wasn't understood is never a task's last command.
- `phrases` has a line for each misheard phrase, what it was taken as and what he meant. Its guesses pass over misheard attempts, though one can begin "the very next task", and so make that quick enough.
- A `boot` of `null`, or a `state` report's `signal` of `null`, is refused, like any other that isn't a whole number in range.
- A report is refused if one of its texts has a control character or a mark that changes the direction of text.
- Reports are timed by the server's clock, so setting it can spoil the links around that moment.
- A reply to a datagram is cut to that datagram's size, and one that doesn't begin with `{` gets none.
- Reports are kept forever.
