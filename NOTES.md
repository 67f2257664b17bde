# Notes

## Open questions
SPEC.md is a brief, so these are decisions for the owner to confirm.
- **How quick is "quick"?** A repetition or reversal within 30 s of the last try is the same task. The hub gets 5 s to send an order, and a device 20 s to report.
- **Which try gets a report that fits several?** The latest, since he tried again because nothing had happened. All that were waiting for it are labeled ambiguous.
- **Does a command succeed if the hub's report is missing?** Yes, if the device reports the requested state, because UDP may have lost the hub's report.
- **What if the device was already in that state, and says nothing?** That isn't a success, as the spec says, but the device isn't accused of ignoring the order.
- **Who may write and read?** Anyone who can reach the UDP port can report. The diary holds what he says at home, so it's only served to this machine.

## Rules that must always hold
1. My command counts as a success only if that device reported the state that I asked for, in time.
2. One device report never confirms two of my commands, even if the network delivers it twice.
3. If a report could have belonged to more than one command, I'm told that the match is ambiguous.
4. Three quick tries at the same thing are one task with three attempts, and no try is lost or counted twice.
5. Nothing is blamed for a command while there's still time for it to work.
6. A report that the server has acknowledged is still in my diary after a crash or a power cut.
