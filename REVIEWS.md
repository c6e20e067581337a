# Reviews

## 2027-01-09, at 388739f
**No bug found.**

### What I tried
All of it went through a separate program that added the package, as a user's would.
- 4,000 random designs and 480,000 calls of every kind, beside a model in exact fractions that forgets nothing. They had odd names and spacing, sharp edges, calls at the same time, times, delays and waits at both ends of Duration's range, errors of ±1e308, and restarts through JSON. Every command, receipt, output, gap count and choice to refuse agreed.
- 15 malformed or repeated sentences, which were all refused, and outputs at both ends of F64's range. A caller that writes to an output, a range or the gap count doesn't compile.
- README.md's three examples and the demo, which print what it says. Its timings hold too.
- With 16,807 rules and a day of decisions, one a second: a sample of the whole day takes 16 ms, locking every rule 1 s, and a `restore` of one entry 1.4 ms. With 1,000 inputs and 7,000 rules, a decision takes 11 ms.

I only tried native builds.

### For the owner to decide
README.md or NOTES.md gives each of these, so none is a bug, but each could hurt a user. The examples use the design in the locking ticket: thin and thick start at 50 and range from 0 to 100, the delay is 10 minutes, and the rate is 2.

1. **Free rules can undo a locked one.** Lock lumpy's rule at 0, as a "stop". At feed 15 the command starts at 25. Ten errors of 10 take thick to 100, and the command to 50. Should there be a kind of rule that overrules the others?
2. **A dead sensor leaves the last decision in force.** Decide at feed 5, and then give a NaN reading and an error of 1 each minute. Every decision is refused, but within the hour thin and thick have both gone from 50 to 100, unless the caller remembers to `pause`. Should a refused reading pause the controller, or a decision expire?
3. **One wrong time stops the controller.** After one `now` that's years ahead, `decide`, `pause` and `report` all refuse the true time, so there's no command, not even the fallback. A new controller can take the outputs, but not the decisions that results are due for. Should a design be able to limit a jump in time?
4. **A restart drops a lock without warning.** Lock thin at 54, save, and restore into a new controller. The next error of 4 takes it to 58. The saved Map doesn't say which rules to lock again. Moving the sentence to `locked_rules` locks it at 50 instead, and `restore` refuses the 54. Should a lock be saved? NOTES.md's two open questions touch on this.
5. **A restart wastes the results that are on their way.** They're accepted, and the receipt gives all of the credit to nobody. Should recent decisions be saved?
6. **A result that's sent twice counts twice.** The same sample, with an error of 8, takes thin from 50 to 58 and then to 66. A caller whose lab may resend has to drop the repeats.
7. **A saved output survives a change in its term's meaning.** Move thin from around 0 to around 10, and `restore` accepts the 90 that was learned for the old range. Feed 10 then gives 90.
8. **Two slips in a design are accepted silently.** "if feed is thin and feed is lumpy then dose" can never apply. And adding a term named "not thin" changes the meaning of every rule that already says "is not thin".
