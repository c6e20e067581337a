# Notes

## Rules that must always hold
1. Feedback or a result never changes a rule that wasn't active one response delay before some moment of its measurement, whatever was called in between. Ordinary feedback is measured when it's given, and does just what a spot sample that's measured then does, whatever the longest wait.
2. A locked rule never changes at all, whether the design locked it or I did. Locking changes no output and locks no other rule, so the same readings give the same command just before and just after it.
3. Whatever the feedback or the result, a rule's output stays within the range that I declared for it.
4. When my readings are accepted and no rule applies, I get my fallback, and the gap is counted once.
5. A command never goes beyond what the rules that apply ask for, and their contributions add up to it.
6. A call that's refused changes nothing. An error beyond my largest, or a reading outside its input's range, is always refused, and no other finite error or reading is refused for its size.
7. All that I've learned can be saved, and a new controller of the same design takes it all back, even for a rule that I've since locked.
8. The receipt tells the truth: every output that changed is on it, with its real values before and after.

## Other rules
**Designs**
- A controller gives one command for each set of readings. For two actuators, make two controllers, which can share their inputs' terms.
- Names are case-sensitive. Those of inputs and terms can't have the words "is", "and" or "then".
- A rule is declared twice even if its conditions are in another order or repeated. The refusal names the later one, and locked rules come last.
- A rule that's declared twice is refused before a bad fallback, and both come before a sentence that's malformed or has an unknown name.
- A rule that can never apply, such as "if room is hot and room is cold", is accepted.
- A negative longest wait is refused with its own reason.

**Decisions**
- A reading that's exactly on a term's sharp edge fits it fully.
- If several readings are bad, the refusal names the first in the order of the design's inputs, whatever is wrong with it. A name that isn't an input's comes before that, and a time that goes back before all. A repeated reading is refused as that, whatever its values.
- An input's range holds even if no rule mentions that input.
- Of two decisions or pauses at the same time, the later call counts.
- A wrong time can't be taken back. After one `now` that's far in the future, every call with the true time is refused. The way out is a new controller and `restore`.

**Feedback and results**
- Later calls can't go back before an accepted result's `now`, even if it was credited to nobody.
- Landing exactly on a limit isn't being cut short, and a locked rule is never cut short.

**Saving**
- A sentence, as it's written, is its rule's name. So rewording, respacing or locking a rule in the design makes `restore` refuse its saved output until the caller drops or renames that entry. Moving a term to another range goes unnoticed.
- `restore` refuses an output for a locked rule even if it's that rule's present output.
- The gap count and recent decisions aren't saved. After a restart, the time before the first new decision is credited to nobody.
- Errors and results that are still on their way nudge the outputs that `restore` has set.
