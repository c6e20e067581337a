# Reviews

## 2027-01-09, at 388739f
**No bug found.**

### What I tried
All of it went through a separate program that added the package, as a user's would.
- 4,000 random designs and 480,000 calls of every kind, beside a model in exact fractions that forgets nothing. They had odd names and spacing, sharp edges, calls at the same time, times, delays and waits at both ends of Duration's range, errors of ±1e308, and restarts through JSON. Every command, receipt, output, gap count and choice to refuse agreed.
- 15 malformed or repeated sentences, which were all refused, and outputs at both ends of F64's range. A caller that writes to an output, a range or the gap count doesn't compile.
- README.md's three examples and the demo, which print what it says. Its timings hold too.
- With 16,807 rules and a day of decisions, one a second: a sample of the whole day takes 16 ms, locking every rule 1 s, and a `restore` of one entry 1.4 ms. With 1,000 inputs and 7,000 rules, a decision takes 11 ms.

I only tried native builds.

### For the owner to decide
README.md or NOTES.md gives each of these, so none is a bug, but each could hurt a user. The examples use the design in the locking ticket: thin and thick start at 50 and range from 0 to 100, the delay is 10 minutes, and the rate is 2.

1. **Free rules can undo a locked one.** Lock lumpy's rule at 0, as a "stop". At feed 15 the command starts at 25. Ten errors of 10 take thick to 100, and the command to 50. Should there be a kind of rule that overrules the others?
2. **A dead sensor leaves the last decision in force.** Decide at feed 5, and then give a NaN reading and an error of 1 each minute. Every decision is refused, but within the hour thin and thick have both gone from 50 to 100, unless the caller remembers to `pause`. Should a refused reading pause the controller, or a decision expire?
3. **One wrong time stops the controller.** After one `now` that's years ahead, `decide`, `pause` and `report` all refuse the true time, so there's no command, not even the fallback. A new controller can take the outputs, but not the decisions that results are due for. Should a design be able to limit a jump in time?
4. **A restart drops a lock without warning.** Lock thin at 54, save, and restore into a new controller. The next error of 4 takes it to 58. The saved Map doesn't say which rules to lock again. Moving the sentence to `locked_rules` locks it at 50 instead, and `restore` refuses the 54. Should a lock be saved? NOTES.md's two open questions touch on this.
5. **A restart wastes the results that are on their way.** They're accepted, and the receipt gives all of the credit to nobody. Should recent decisions be saved?
6. **A result that's sent twice counts twice.** The same sample, with an error of 8, takes thin from 50 to 58 and then to 66. A caller whose lab may resend has to drop the repeats.
7. **A saved output survives a change in its term's meaning.** Move thin from around 0 to around 10, and `restore` accepts the 90 that was learned for the old range. Feed 10 then gives 90.
8. **Two slips in a design are accepted silently.** "if feed is thin and feed is lumpy then dose" can never apply. And adding a term named "not thin" changes the meaning of every rule that already says "is not thin".

## 2027-01-09, at c11b419
**No bug found.** The code is the same as in the review above, so I looked where that one didn't.

### What I tried
- JavaScript and Wasm. All 99 tests pass in both, and in an optimized build. The demo prints the same in each, and so does a run of 400,000 results, down to a hash of its shares and outputs. With 16,807 rules, a step takes under 1 ms in both.
- Known answers. From late spot and blended results, 20 controllers each found 16 hidden outputs to within 1e-9. Shuffling the rules, scaling the readings, shifting the clock by 18,000 years and splitting a sample in two changed nothing but rounding. The names were "if", "not", "then and is" and words that aren't ASCII.
- The demo's room for a year at four rates, and a loop whose clock jitters around the response delay.
- Rules as people type or paste them: "or", "If", a comma, two actions, two rules in one text, a no-break space and a byte order mark are refused, and tabs and CR LF are accepted. A design with nothing in it gives the fallback.
- A program in which 21 tasks share a controller, and one locks a rule while the others report. Nothing is lost, and that program passes `stet prove deps` and `stet release`. Ten more ways to get at a rule, such as reordering `rules`, `..` and decoding one, don't compile. Using a copy of a controller leaves the original alone.
- A design with 100,000 terms, and one with a sentence of 100,000 conditions, are each read in under 0.1 s. With 16,807 rules that all apply at once, a step takes 2 ms.

I didn't try a browser, or a caller in another language.

### For the owner to decide
These are besides the eight above, and use the same design. Each follows from README.md or NOTES.md, so none is a bug.

9. **A slow lab makes a safe rate swing.** Set the rate to 0.5, hold the feed at 0 where the right dose is 55, and sample every 10 minutes. If results take 20 minutes, the command settles at 55. If they take 30, it's still swinging from 0 to 100 after ten days, since each result corrects an error that those before it have already corrected. README.md only warns of a rate that's too high "for the delay". Should it name the lab's wait too, or should a result allow for what's been learned since its measurement?
10. **Any decision ends a pause.** Pause for manual control, but go on calling `decide` to show the operator a suggestion. At feed 5, an hour's errors of 1 take thin and thick from 50 to 100, for commands that nobody followed. Likewise, asking about feed 10 just after deciding at feed 0 gives thick all of thin's credit. Deciding on a `copy` is safe, but README.md doesn't say so. Should there be a call that only asks?
11. **One wild error wipes out what was learned, and can't be taken back.** At feed 5, a mistyped result of 80 takes thin and thick from 50 to 100. Reporting -80 to cancel it leaves them at 20, because the first move was cut short. Only the receipt's `before`, or a saved Map, gets the 50 back, and `learn` has no receipt. Should a design be able to limit one nudge?
12. **A rule that barely applies acts and learns in full, if it's alone.** At feed -9.999, thin fits by 0.0001. The command is its whole 50, with no gap and nothing uncovered, and at -10 it's the fallback of 25. One error of 10 there takes thin to 70, which is then the command at feed 0 too. Should a design be able to set a least fit?
13. **The demo's own rules end at their limits.** README.md warns that a rule which only sees errors of one sign will creep. But with terms on either side of a target, that's most rules. By day 30, three of the demo's four free rules are at a limit, and they're still there after a year. The room stays within 0.6 degrees of its target, but those outputs are the author's limits and not learned values. Should README.md say that this is the usual outcome?
14. **An impossible reading can count as covered.** With "if feed is not thick then dose", a broken sensor's 9999 fits fully, and gives 50 with no gap and nothing uncovered. Should an input be able to declare its range?
15. **The fallback has no range.** A slip of 2500 for 25.00 is accepted, though every action ends at 100, and it's the command in the first gap. Should a fallback outside every action's range be refused?
16. **A long wait's memory grows with the rules that apply.** With five inputs, 243 rules and 32 of them applying, a week of decisions, one a second, takes 540 MB. README.md only says that it "takes memory". Should it give a figure, which is about 28 bytes for each rule that applies in each decision?
