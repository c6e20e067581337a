# fuzzy

A Stet package for controllers that are written as overlapping rules in your own terms, and tuned by feedback within limits that you set. It blends the rules by how well each applies. When you report an error, it nudges the rules that were in force one response delay earlier, even if a lab only tells you the error hours later. It uses no clock, files or network.

Add it to a program with `stet add PATH/TO/THIS/FOLDER local/fuzzy`.

```stet
import local/fuzzy { Action, Controller, Design, Input, Term }

fn main() {
  var heater = Controller(Design {
    inputs: [
      Input {
        name: "room",
        terms: [
          Term { name: "rather cold", shape: :trapezoid(10.0, 12.0, 16.0, 20.0) },
          Term { name: "fine", shape: :triangle(16.0, 20.0, 24.0) },
          Term { name: "hot", shape: :high(20.0, 24.0) },
        ],
      },
      Input { name: "trend", terms: [Term { name: "cooling", shape: :low(-1.0, 0.0) }] },
    ],
    actions: [
      Action { name: "heat a lot", start: 80.0, low: 60.0, high: 100.0 },
      Action { name: "heat a little", start: 40.0, low: 10.0, high: 60.0 },
      Action { name: "stop", start: 0.0, low: 0.0, high: 0.0 },
    ],
    rules: [
      "if room is rather cold and trend is cooling then heat a lot",
      "if room is fine then heat a little",
    ],
    locked_rules: ["if room is hot then stop"],
    fallback: 25.0,
    response_delay: 10m,
    learning_rate: 2.0,
  })

  decision = heater.decide([("room", 17.0), ("trend", -2.0)], now: 0m)
  Console.print("{decision.command}")  // 70, of which one rule gave 60 and the other 10.
  for part in decision.contributions { Console.print("{part.amount} from: {part.rule}") }

  // Ten minutes later the room is 4 degrees too cold, so those two rules asked for too little.
  heater.learn(error: 4.0, now: 10m)
  Console.print("{heater.rules.map(rule => rule.output)}")  // [86, 42, 0]

  // Nobody wrote a rule for a cold room that's warming up.
  gap = heater.decide([("room", 14.0), ("trend", 0.5)], now: 10m)
  Console.print("{gap.command}, after {heater.gap_count} gap")  // 25, after 1 gap
  for each in gap.uncovered { Console.print("{each.input} = {each.reading} {each.terms}") }
}
```

The demo tunes a simulated room from 2 degrees off its target to 0.3. Build it with `stet build demo/main.stet -o tmp/demo`, and run `tmp/demo`.

## Writing rules
- **A term** is a range with soft edges: `:low(full, gone)`, `:high(from, full)`, `:triangle(from, peak, to)` or `:trapezoid(from, first_full, last_full, to)`. A reading fits it by 0 to 1.
- **A rule** is `if INPUT is [not] TERM and … then ACTION`, and fits as well as its weakest condition. For "or", write two rules.
- **An action** says where a rule's output starts, and the range that it may learn within. Rules that name the same action each learn their own output.
- **A command** is the mean of the rules' outputs, weighted by their fits. A locked rule is blended too, so it isn't a safety cut-off unless the other rules' terms have ended where it applies. The free rules that overlap it can learn to pull against it.

## Running it
| Call | What it does |
|-|-|
| `Controller(design)` | Checks the design, and fails with a `DesignError` that names the mistake. |
| `decide(readings, now)` | Returns the `command`, the `contributions` of the rules that apply, and the readings that are `uncovered`. If no rule applies, the command is the fallback, `is_gap()` is true and `gap_count` goes up. |
| `learn(error, now)` | Finds the last decision at or before `now - response_delay`, and moves each of its rules by `learning_rate * share * error`, as far as its range allows. |
| `report(error, began, ended, now)` | Does that for an error that was measured earlier, at one time or over a stretch, and returns a receipt. See below. |
| `pause(now)` | Says that commands aren't being followed until the next decision, so that no rule is blamed for that stretch. Call it for manual control (see below), or when `decide` refuses a dead sensor's reading. |
| `lock(sentence)` | Keeps one rule at its present output from now on. See below. |
| `learned()`, `restore(outputs)` | Give and take a Map from sentence to output, for each rule that the design left free. You can save it as JSON. |

`now` is the time since any fixed start, such as `Clock.monotonic() - started`, and can't go back. An error is positive when the command should have been higher, which is target minus measured for a heater, and the reverse for a cooler.

Each call of `learn` is one nudge, so if you call it twice as often, halve the rate. Start with a low one, since a rate that's too high for the delay and the lab's wait makes the loop swing (see "Choosing a rate"). A rule that only ever sees errors of one sign will creep to the end of its range, so choose ends that you could live with.

A controller keeps the decisions of one response delay plus the longest wait. With 16,807 rules over five inputs, a decision and its feedback take about 0.5 ms. A decision's time grows with the square of the number of inputs, and is about 4 ms with 1,000.

## Refusing numbers that can't be true
One mistyped error can wipe out what was learned, and reporting its opposite doesn't undo that. A broken sensor's reading can fit a `not`, a `:low` or a `:high` fully. So a design can declare its `largest_error`, and each input its `range`. Both are optional, and without them any finite number is believed.

```stet
import local/fuzzy { Action, Controller, Design, Input, Range, Term }

fn main() {
  var doser = Controller(Design {
    inputs: [
      Input {
        name: "feed",
        terms: [
          Term { name: "thin", shape: :triangle(-10.0, 0.0, 10.0) },
          Term { name: "thick", shape: :triangle(0.0, 10.0, 20.0) },
        ],
        range: Range { low: -10.0, high: 40.0 },
      },
    ],
    actions: [Action { name: "dose", start: 50.0, low: 0.0, high: 100.0 }],
    rules: ["if feed is thin then dose", "if feed is thick then dose"],
    fallback: 25.0,
    response_delay: 10m,
    learning_rate: 2.0,
    largest_error: 20.0,
  })

  _ = doser.decide([("feed", 5.0)], now: 0m)
  doser.learn(error: 80.0, now: 10m) catch e {
    Console.print("{e}")  // the error is larger than the design's largest error
  }

  _ = doser.decide([("feed", 9999.0)], now: 10m) catch e {
    Console.print("{e}")  // the reading of 'feed' is outside its range
    doser.pause(now: 10m)  // Otherwise errors would go on training the last decision's rules.
  }

  Console.print("{doser.rules.map(rule => rule.output)}")  // [50, 50]
}
```

- **An error** that's larger than `largest_error`, of either sign, is refused by `learn` and `report` as `:error_too_large`, even if it would be credited to nobody. One of exactly that size is accepted.
- **A reading** outside its input's range is refused as `:reading_out_of_range`, which names the input. One that's exactly at either end is accepted, and terms may reach beyond the range. As with a reading that isn't finite, the refusal isn't a gap and doesn't pause the controller.
- **A design** is refused as `:bad_largest_error` unless that's finite and above zero, and as `:bad_input_range` unless both ends are finite and `low <= high`.
- **A wrong number inside the limits is still believed.** Above, an error of 18 that should have been 1.8 is learned in full, and a sensor that's stuck at 5 still gives commands.

## Suggestions under manual control
Any decision ends a pause. So if you pause once and go on deciding to show the operator a suggestion, errors train the rules on commands that nobody followed. Pause again after each of those decisions, with the very same `now`:

```stet
fn suggest(edit doser: Controller, reading: F64, now: Duration) -> F64 {
  suggestion = doser.decide([("feed", reading)], now)
  doser.pause(now)
  suggestion.command
}
```

Still call `pause` when manual control begins, and don't read the clock again between the two calls, or the suggestion is in force for that moment. Errors and results can go on coming in, and those that are due to that stretch go to nobody. A suggestion that no rule covers still adds to `gap_count`.

## Results that come back late
If errors come from a lab, declare a `longest_wait`, which is how long after a measurement begins its result can still be reported. Then give `report` the times when each measurement began and ended. Results may come in any order, overlap or repeat, and mix with `learn`. Each is one nudge.

```stet
import local/fuzzy { Action, Controller, Design, Input, Term }

fn main() {
  var doser = Controller(Design {
    inputs: [
      Input {
        name: "feed",
        terms: [
          Term { name: "thin", shape: :triangle(-10.0, 0.0, 10.0) },
          Term { name: "thick", shape: :triangle(0.0, 10.0, 20.0) },
        ],
      },
    ],
    actions: [Action { name: "dose", start: 50.0, low: 0.0, high: 100.0 }],
    rules: ["if feed is thin then dose", "if feed is thick then dose"],
    fallback: 25.0,
    response_delay: 10m,
    learning_rate: 2.0,
    longest_wait: 6h,
  })

  _ = doser.decide([("feed", 0.0)], now: 0m)
  _ = doser.decide([("feed", 10.0)], now: 30m)
  doser.pause(now: 45m)

  // A sample that was blended over an hour comes back hours later, and is 8 too weak.
  receipt = doser.report(error: 8.0, began: 10m, ended: 70m, now: 4h)
  for each in receipt.credits {
    // Thin has 0.5 and goes from 50 to 58. Thick has 0.25 and goes from 50 to 54.
    Console.print("{each.rule} has {each.share} and goes from {each.before} to {each.after}")
  }

  Console.print("{receipt.uncredited} goes to nobody")  // 0.25, for the pause

  // A spot sample begins and ends at one time.
  _ = doser.report(error: -1.0, began: 20m, ended: 20m, now: 5h)
  Console.print("{doser.rules.map(rule => rule.output)}")  // [56, 54]
}
```

- **A spot sample** is credited to the decision in force one response delay before it, by that decision's shares.
- **A blended sample** is credited to the stretch from one delay before it began up to, but not including, one delay before it ended. A rule's share is its mean over that whole stretch, weighted by time.
- **The receipt** has `credits` for the rules that were active, once each, in the controller's order. Each gives the `rule`, its `share`, its output `before` and `after`, `is_locked` and `is_cut_short`. The part in a gap, in a pause or before the first decision is `uncredited`. That and the shares add up to 1, apart from rounding.
- **A refusal** is the first that applies of `:time_went_back`, `:error_not_finite`, `:error_too_large`, `:ends_before_it_begins`, `:ends_after_now` and `:too_old`. The longest wait is zero unless it's declared, so without one, anything that began before `now` is too old.

A long wait takes memory, but doesn't slow `decide` or `learn`. A result finds its place by a binary search, and a blended one then takes time for each decision in its stretch, and for each rule in the design. A week of decisions, one a second, and 100,000 spot samples take about 0.25 s with three rules.

## Choosing a rate
Until a nudge shows in the errors, each error that comes in corrects the same mistake again. So a rate that suits the response delay can swing with a slow lab. This guide is tested, and not proved. Multiply these three, and **keep the product at or below 1:**
- the learning rate
- the change in error that one unit of command makes
- the number of errors that come in during one response delay plus the lab's wait, which counts as at least one

Say that one more unit of dose takes 1 off the error, the delay is 10 minutes, and a sample is taken every 10 minutes and reported 30 minutes later. Four errors come in during those 40 minutes, so the rate can be at most 1 / (1 × 4), which is 0.25. At that rate a dose that starts at 50 and should be 55 never goes above 57, and is within 0.001 of 55 all through the second day. At 0.5 the product is 2, and the dose still swings from 0 to 100 after ten days.

The lab's wait is how long results really take, and not the design's `longest_wait`. Count it up to the first decision that can use the result, so if you report just after deciding, add the time until the next decision.

## Locking a rule while it runs
Once a rule has learned a good output, `lock` keeps it there. Give it the rule's sentence, exactly as the design wrote it. Any other is refused as `:unknown_rule`, and locking a locked rule changes nothing.

```stet
import local/fuzzy { Action, Controller, Design, Input, Term }

fn main() {
  design = Design {
    inputs: [
      Input {
        name: "feed",
        terms: [
          Term { name: "thin", shape: :triangle(-10.0, 0.0, 10.0) },
          Term { name: "thick", shape: :triangle(0.0, 10.0, 20.0) },
        ],
      },
    ],
    actions: [Action { name: "dose", start: 50.0, low: 0.0, high: 100.0 }],
    rules: ["if feed is thin then dose", "if feed is thick then dose"],
    fallback: 25.0,
    response_delay: 10m,
    learning_rate: 2.0,
    longest_wait: 2h,
  }

  var doser = Controller(design)
  _ = doser.decide([("feed", 5.0)], now: 0m)
  doser.learn(error: 4.0, now: 10m)  // Both rules go from 50 to 54.
  doser.lock("if feed is thin then dose")

  // This result is for a decision from before the lock, and still moves only the free rule.
  _ = doser.report(error: 8.0, began: 10m, ended: 10m, now: 1h)
  Console.print("{doser.rules.map(rule => rule.output)}")  // [54, 62]

  // The output is saved, but the lock isn't. After a restart, restore first and then lock again.
  var restarted = Controller(design)
  restarted.restore(doser.learned())
  restarted.lock("if feed is thin then dose")
  Console.print("{restarted.rules.map(rule => rule.output)}")  // [54, 62]
}
```

- **It's then like any other locked rule.** It's still blended, its share isn't passed on, receipts and `rules` show `is_locked`, and `restore` refuses an output for it. It keeps its place in the controller's order.
- **But `learned` still gives its output,** so that a new controller can take it back. To `restore` a saved Map into the controller that has the lock, drop that rule's entry first.
- **There's no unlocking.** A lock lasts as long as its controller. Moving the sentence to `locked_rules` isn't the same, since that locks it at its action's `start`.

`lock` searches the rules in order, which takes about 0.05 ms with 16,807.

## What's proved
**Designs**
- In a design that's accepted, no sentence is there twice, however it's spaced, and each rule has just the conditions and the action that its sentence spells.
- In a design that's accepted, any largest error is finite and above zero, and each input's range has finite ends that are in order.

**Decisions**
- A term fits fully at its top, not at all outside its range, and by a straight line along each slope. A `not` fits by 1 minus that, and a rule fits as well as its weakest condition.
- When no rule applies, the command is the fallback and the gap count goes up by one. Nothing else changes that count.
- Otherwise the contributions name just the rules that apply, once each, and the command lies between their lowest and highest outputs. Each contribution's `share` is its rule's fit over the total fit, and its `amount` is that share of the rule's output.
- The amounts add up to the command, and the shares add up to 1, apart from rounding (see below).
- In a gap, every reading is listed as uncovered. Otherwise a reading is listed just when it meets no condition of any rule.

**Learning**
- `learn` changes only the rules that applied in the decision that was in force one response delay earlier, whatever was called in between.
- Unless it's locked, each of those moves by `learning_rate * share * error`, as far as its range allows, and never against the error. The share is the one that the decision returned.
- A rule that the design locks keeps its starting output for ever.
- Every output stays within its action's range, and is never NaN, whatever is learned, reported or restored.
- If there's a largest error, no call but `restore` moves an output further than the learning rate times that error, apart from the rounding of that product and its sum with the output.
- A controller forgets each decision or pause once no feedback or result could reach it, and keeps only the last of those made at the same time.

**Late results**
- A receipt lists just the rules that applied one response delay before some moment of the measurement, whatever was called in between. They come once each, in the controller's order, and no other rule changes.
- The receipt gives each listed rule's real output before and after, whether it's locked, and whether its range cut the move short.
- Each listed rule moves once, as it would for `learn`, but by the share on the receipt.
- A spot sample's shares are those of the decision that was in force one response delay before it. Its uncredited part is 1 if no rule is listed, and otherwise 0.
- A blended sample's shares and its uncredited part each lie from 0 to 1. That they're the right means over time, and add up to 1, is only tested.
- A spot sample that's measured now is refused just when `learn` would be, and leaves the very same outputs, time and remembered decisions, whatever the longest wait.

**Locking**
- Once you've locked a rule, it stays locked and keeps its output, whatever is called on that controller afterward.
- `lock` locks just the rule that it names, and changes no output, nor the rules' order, the time, the gap count or the remembered decisions. The same readings give the same command just before and just after it.
- Locking a locked rule changes nothing. No other call locks or unlocks a rule, and a new controller has only the design's locks.

**Saving**
- `learned` returns the output of every rule that the design left free, even if it's been locked since, and nothing else.
- `restore` sets the outputs that it's given, and changes nothing else.
- After any calls at all, a new controller of the same design accepts what `learned` returns, and then has the very same outputs. It doesn't get the locks that `lock` added. Taking that Map through JSON is only tested.

**Refusals**
- `decide`, `learn` and `pause` refuse a time that goes back. Beyond that, `decide` refuses just a reading that's missing, repeated, not finite, outside its input's range or for an unknown input.
- If a range is the only thing wrong, `decide` gives `:reading_out_of_range`. That reason always names an input whose reading is finite and outside its range.
- `learn` refuses for just the first that applies of `:time_went_back`, `:error_not_finite` and `:error_too_large`.
- The limits are the design's for as long as the controller lasts. One that isn't declared refuses nothing.
- `restore` refuses just an output that's out of range, or is for a rule that's unknown or locked.
- `lock` refuses just a sentence that isn't one of the rules, as `:unknown_rule`.
- `report` refuses for just the six reasons under "Results that come back late", and gives the first that applies.
- A call that's refused changes nothing.

**Rounding**
- The command is exactly the sum of the amounts, unless rounding takes that sum past the highest or the lowest output. Then it's that output.
- When n rules apply, the sum and the command differ by at most n × 1e-13 times the largest output's size, or times 1e-30 if that's more. The shares' sum is within n × 4e-15 of 1.
- Those bounds are proved while no output is beyond ±1e30, some rule fits by at least 1e-30, and at most a billion rules apply. Beyond that, only a few cases are tested. At the very ends of F64's range, the amounts can add up to 0 or infinity, though the command still lies between the outputs.

## What isn't proved
**Only tested**, besides blended shares and saving through JSON:
- That a sound design is accepted, and that other mistakes are refused, such as the same rule twice with its conditions in another order.
- That your own term "not hot" comes before the opposite of "hot".
- Which mistake a refusal names, apart from `learn`'s, `report`'s, `lock`'s and `:reading_out_of_range`.
- That suggestions train no rule, when they're made as shown above.
- The order of the uncovered readings, and their `terms`.

Besides examples, the tests run generated designs of four inputs beside a plain model, through every kind of call, with limits and without, and check that designs with odd names, shapes and numbers are accepted. Scripts check that many names don't make a design slow to read, and what a long wait costs in time and memory.

**Checked at run time:** that the 64-bit gap count doesn't overflow.

**Not shown at all:** that learning will settle on your plant. The tests show that it helps on three simulated problems. They try the guide to rates only on a plant whose error follows one rule's command in a straight line, with spot samples and no noise.
