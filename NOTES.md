# Notes

## Open questions
- **Does "commands" mean several actuators?** The spec has one fallback and one response delay, so a controller gives one command for each set of readings. For two actuators, make two controllers, which can share their inputs' terms.
- **Are "inputs that no rule covers" single readings, or combinations?** Both are returned. When no rule applies, that's every reading. Otherwise it's each reading that meets no condition of any rule. Only the first kind counts as a gap.
- **Is a dead sensor a gap?** No. A reading that's missing, NaN or infinite is refused, since carrying on without it would silently turn off the rules that watch it.
- **Should a decision expire?** It doesn't. If `decide` keeps refusing a dead sensor and the caller doesn't `pause`, every later error goes to the last decision's rules, and can drive them to the ends of their ranges. A refused reading could pause by itself, but then a refused call would change something.
- **Should a locked rule overrule the others?** It doesn't. A locked "stop" at 0 beside a free rule at 50 gives 25, and 50 once the free rule has learned its way to 100. Overruling would make a locked rule a safety cut-off, but the command would jump where it starts to apply.
- **Which edits to a design should saved outputs survive?** A rule is known only by its sentence as written. So respacing or locking one rule makes `restore` refuse the whole Map, while moving a term to another range goes unnoticed, and its rules get back outputs that were learned for the old one. `restore` could ignore spacing, or the terms could be saved too.
- **Should a rule that can never apply be refused?** "if room is hot and room is cold" is accepted even where those terms don't overlap, and shows up only as gaps.
- **Should a wrong time be recoverable?** After one `now` that's far in the future, every `decide`, `learn` and `pause` with the true time is refused. The way out is a new controller and `restore`, which starts the gap count again.

## Rules that must always hold
1. Feedback never changes a rule that wasn't active one response delay before it.
2. A locked rule never changes at all.
3. Whatever the feedback, a rule's output stays within the range that I declared for it.
4. When no rule applies, I get my fallback, and the gap is counted once.
5. A command never goes beyond what the rules that apply ask for, and their contributions add up to it.
6. A call that's refused changes nothing.
7. All that I've learned can be saved, and a new controller of the same design takes it all back.

## Other rules
- Only the rules that apply are listed in a decision's contributions. The rest contributed nothing.
- A decision stays in force until the next decision or pause, however long that is. Of two at the same time, the later call counts.
- An error is credited to nobody if one delay earlier there was a gap, a pause or no decision yet. That isn't a failure.
- A locked rule's share of an error isn't passed on to the other rules.
- A reading that's exactly on a term's sharp edge fits it fully.
- Names are case-sensitive. Those of inputs and terms can't have the words "is", "and" or "then".
- If an input has a term such as "not hot", a rule with those words means that term, and not the opposite of "hot".
- A rule can't be declared twice, however it's spaced, and even with its conditions in another order or repeated. The refusal names the later one, and locked rules come last.
- A sentence, as it's written, is its rule's name. So rewording or respacing a rule makes `restore` refuse its saved output until the caller drops or renames that entry.
- `restore` sets all of the outputs that it's given or none, and refuses one that's for a locked rule or out of range. The gap count and recent decisions aren't saved, and `restore` leaves them as they are.
