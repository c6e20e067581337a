# Notes

## Open questions
1. Does "existing programs build unchanged" allow for these two? A `match` that lists every case of `Error` or `DesignError`, with no `else`, needs arms for the limits' reasons. A pattern that takes a `Design` or an `Input` apart, with no `..`, needs one. Stet demands that of any new case or field, and the ticket asks for both, so for now they're added. Programs that build designs, make calls and catch the reasons that they care about need no change.

## Rules that must always hold
1. Feedback never changes a rule that wasn't active one response delay before it.
2. A locked rule never changes at all. Once I've locked one, no later call on that controller changes its output.
3. Whatever the feedback or the result, a rule's output stays within the range that I declared for it.
4. When my readings are accepted and no rule applies, I get my fallback, and the gap is counted once.
5. A command never goes beyond what the rules that apply ask for, and their contributions add up to it.
6. A call that's refused changes nothing.
7. All that I've learned can be saved, and a new controller of the same design takes it all back, even for a rule that I've since locked.
8. A result never changes a rule that wasn't active one response delay before some moment of its measurement, whatever was called in between.
9. A spot sample that's measured now does just what ordinary feedback does, whatever the longest wait.
10. The receipt tells the truth: every output that changed is on it, with its real values before and after.
11. Locking changes no output and locks no other rule, so the same readings give the same command just before and just after it.
12. An error beyond my largest never changes anything.
13. A reading outside its input's range never gives a command, and never changes anything.
14. A design that declares neither of those limits refuses no finite error or reading for its size.

## Other rules
**Designs**
- A controller gives one command for each set of readings. For two actuators, make two controllers, which can share their inputs' terms.
- Names are case-sensitive. Those of inputs and terms can't have the words "is", "and" or "then".
- If an input has a term such as "not hot", a rule with those words means that term, and not the opposite of "hot".
- A rule can't be declared twice, however it's spaced, and even with its conditions in another order or repeated. The refusal names the later one, and locked rules come last.
- A rule that can never apply, such as "if room is hot and room is cold", is accepted.
- A negative longest wait is refused with its own reason.

**Decisions**
- Only the rules that apply are listed in a decision's contributions. The rest contributed nothing.
- When no rule applies, every reading is uncovered, and that's a gap. Otherwise each reading that meets no condition of any rule is uncovered, and that isn't a gap.
- A reading that's missing, NaN or infinite is refused. It isn't a gap, and doesn't pause the controller.
- If several readings are bad, the refusal names the first in the order of the design's inputs, whatever is wrong with it. A name that isn't an input's comes before that, and a time that goes back before all.
- An input's range holds even if no rule mentions that input.
- A reading that's exactly on a term's sharp edge fits it fully.
- A locked rule doesn't overrule the others. It's blended with them, and they can learn to pull against it.
- A decision never expires. It stays in force until the next decision or pause, even while a dead sensor's readings are being refused. Of two at the same time, the later call counts.
- A wrong time can't be taken back. After one `now` that's far in the future, every call with the true time is refused. The way out is a new controller and `restore`.

**Feedback and results**
- Time in a gap, in a pause or before the first decision is credited to nobody. That isn't a failure. Neither that part nor a locked rule's share is passed on to the other rules.
- Later calls can't go back before an accepted result's `now`, even if it was credited to nobody.
- Landing exactly on a limit isn't being cut short, and a locked rule is never cut short.
- A controller keeps only the decisions that feedback or a result could still reach. A long wait doesn't slow decisions or ordinary feedback, and a result doesn't search through every decision that's kept.

**Saving**
- `learned` gives every rule that the design left free, even one that was locked before it had learned anything.
- A sentence, as it's written, is its rule's name. So rewording, respacing or locking a rule, in the design or by `lock`, makes `restore` refuse its saved output until the caller drops or renames that entry. Moving a term to another range goes unnoticed.
- `restore` sets all of the outputs that it's given or none, and refuses one that's out of range, or for a locked rule even at its present output.
- The gap count and recent decisions aren't saved. After a restart, the time before the first new decision is credited to nobody.
- `restore` leaves the gap count and recent decisions as they are, so errors and results that are still on their way nudge the restored outputs.
