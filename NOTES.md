# Notes

## Open questions
- **Does "commands" mean several actuators?** The spec has one fallback and one response delay, so a controller gives one command for each set of readings. For two actuators, make two controllers, which can share their inputs' terms.
- **Are "inputs that no rule covers" single readings, or combinations?** Both are returned. When no rule applies, that's every reading. Otherwise it's each reading that meets no condition of any rule. Only the first kind counts as a gap.
- **Is a dead sensor a gap?** No. A reading that's missing, NaN or infinite is refused, since carrying on without it would silently turn off the rules that watch it.

## Rules that must always hold
1. Feedback never changes a rule that wasn't active one response delay before it.
2. A locked rule never changes at all.
3. Whatever the feedback, a rule's output stays within the range that I declared for it.
4. When no rule applies, I get my fallback, and the gap is counted once.
5. A command never goes beyond what the rules that apply ask for, and their contributions add up to it.
6. A call that's refused changes nothing.
