# Notes

## Open questions
There are none.

## Rules that must always hold
These are in the resident's own words.
1. My command counts as a success only if that device reported the state that I asked for, in time.
2. One device report never confirms two of my commands, even if the network delivers it twice. If it carries a boot number, that holds however late it's delivered again, and otherwise for five minutes.
3. If a report could have belonged to more than one command, I'm told that the match is ambiguous.
4. Three quick tries at the same thing are one task with three attempts, and no try is lost or counted twice.
5. Nothing is blamed for a command while there's still time for it to work. One that was misheard can't work, so the recognizer is blamed as soon as I correct it.
6. A report that the server has acknowledged is still in my diary after a crash or a power cut.
7. My task is never called done on a success that was undone. That's when its device afterward obeys any of these for another state:
   - one of the task's tries, even a misheard one
   - the hub's wrong order for such a try, even while that try waits, or if it was misheard
   - a command that I spoke before the task's last command, misheard or not, in whichever task or day
8. A command is only called misheard if I corrected it. It then counts once, as a failure of the recognizer, in the task that I meant, and its confirmation never makes that task done.
9. Marking a command as a correction never changes which report confirms which command, or what `devices` says.
10. The signal that I'm shown for a device was really reported for that device, in the days that I asked about.
11. If the hub and the device obeyed each of my tries in time and in turn, neither is blamed.

## Other rules
README.md has the main rules. These are the rest.

**Reports**
- A report is refused if one of its texts has a control character or a mark that changes the direction of text, or if its sender, target or state is blank.
- A `boot` of `null`, or a `state` report's `signal` of `null`, is refused, like any other that isn't a whole number in range.
- A reply to a datagram is cut to that datagram's size, and one that doesn't begin with `{` gets none.
- A second server on the same data folder ends with exit code 3, and the first carries on.

**Linking**
- Like tries only get their reports out of order if the later try's wait ends first, before the report that the earlier one gets.
- An order that's his, even a late or repeated one, is never another command's wrong order.
- If the hub sent several wrong states for one try, the last is its wrong order. If it sent that one more than once in its time, the device's obeying any of those counts.
- An order can be replaced by a timer's too, and keeps its label. The hub has to have reported the later order. Until the device confirms that one, an order whose own time is up counts as ignored.
- A device keeps its excuse of "already in that state" for a later command even if the hub didn't report that command's order. It loses it for a repeat of an earlier command's order.
- Once a device has obeyed a later order, a report that confirms nothing and only repeats that state, with no other in between, costs the earlier order neither its excuse nor "replaced by a later order", and doesn't change its label. If the device also reported a wrong state, the diary names that one. But if the later order replaces nothing, as when the hub didn't report it, the repeat counts as a wrong state.

**Tasks and corrections**
- Any other state for the same device within the retry gap is a reversal, even if he meant it.
- A task that's done stays done after a change that doesn't undo it, unless he asks again within the retry gap.
- A misheard attempt undoes a success at the device that it was taken for, and not at the one that he meant. A phrase that wasn't understood is never a task's last command.
- Of phrases at the very same moment, those that weren't understood come first, and then the commands in the order that they were saved.
- Each of a run of phrases that weren't understood is placed by the rule for one. A report at the very moment of such a phrase has already confirmed the command before it.
- The phrase just before a correction took the mistake back if it isn't a correction, is for another device than he meant, and directly follows a command for another state of its own device, within the retry gap before the correction. It stays an ordinary command.
- A misheard attempt keeps any label that its link to the reports has.

**Answers**
- A task or an order belongs to the day that it began, however long it lasts. Linking looks two hours beyond a period, and further while phrases keep coming within the retry gap.
- A week, a month and a year are the last 7, 30 and 365 days, including today.
- The rankings put the worst first, and ties go by name. In `times`, a task that was never done comes first if it has failed, and otherwise last.
- A device's speed leaves out ambiguous matches.
- `phrases` has a line for each misheard phrase, what it was taken as and what he meant.
- `phrases` only guesses that a command which he took back was a misheard name if the very next task asks another device for that state. Its guesses pass over misheard attempts, though one can begin that next task, and so make it quick enough.
