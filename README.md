# fuzzy

This is a Stet package for controllers that are written as overlapping rules in your own terms, such as "if room is rather cold and trend is cooling then heat a lot". It blends the rules by how well each applies. When you report an error, it nudges the rules that were in force one response delay earlier, within limits that you set, even if a lab only tells you the error hours later. It uses no clock, files or network.

## A first controller
Add the package to a program with `stet add PATH/TO/THIS/FOLDER local/fuzzy`. Then write a design, ask for a command with `decide`, and give feedback with `learn`. This program prints the numbers in its comments.

```stet
import local/fuzzy { Action, Controller, Design, Input, Term }

fn main() {
  var heater = Controller(Design {
    inputs: [
      Input {
        name: "room",
        terms: [
          Term { name: "rather cold", shape: :trapezoid(10.0, 12.0, 16.0, 20.0) },
          Term { name: "fine", shape: :triangle(16.0, 20.0, 24.0) },
          Term { name: "hot", shape: :high(20.0, 24.0) },
        ],
      },
      Input { name: "trend", terms: [Term { name: "cooling", shape: :low(-1.0, 0.0) }] },
    ],
    actions: [
      Action { name: "heat a lot", start: 80.0, low: 60.0, high: 100.0 },
      Action { name: "heat a little", start: 40.0, low: 10.0, high: 60.0 },
      Action { name: "stop", start: 0.0, low: 0.0, high: 0.0 },
    ],
    rules: [
      "if room is rather cold and trend is cooling then heat a lot",
      "if room is fine then heat a little",
    ],
    locked_rules: ["if room is hot then stop"],
    fallback: 25.0,
    response_delay: 10m,
    learning_rate: 2.0,
  })

  decision = heater.decide([("room", 17.0), ("trend", -2.0)], now: 0m)
  Console.print("{decision.command}")  // 70, of which one rule gave 60 and the other 10.
  for part in decision.contributions { Console.print("{part.amount} from: {part.rule}") }

  // Ten minutes later the room is 4 degrees too cold, so those two rules asked for too little.
  heater.learn(error: 4.0, now: 10m)
  Console.print("{heater.rules.map(rule => rule.output)}")  // [86, 42, 0]

  // Nobody wrote a rule for a cold room that's warming up.
  gap = heater.decide([("room", 14.0), ("trend", 0.5)], now: 10m)
  Console.print("{gap.command}, after {heater.gap_count} gap")  // 25, after 1 gap
  for each in gap.uncovered { Console.print("{each.input} = {each.reading} {each.terms}") }
}
```

The demo tunes a simulated room from 2 degrees off its target to 0.3. Build it with `stet build demo/main.stet -o tmp/demo`, and run `tmp/demo`.

## Writing a design
- **A term** is a range with soft edges, which a reading fits by 0 to 1. Its shape is `:low(full, gone)`, `:high(from, full)`, `:triangle(from, peak, to)` or `:trapezoid(from, first_full, last_full, to)`.
- **A rule** has the form `if INPUT is [not] TERM and … then ACTION`, and fits as well as its weakest condition. For "or", write two rules. If you name a term "not hot", those words mean your term, and not the opposite of "hot".
- **An action** says where a rule's output starts, and the range that it may learn within. Rules that name the same action each learn their own output. A rule that only sees errors of one sign will creep to the end of its range, so choose ends that you could live with.
- **A locked rule** never learns, but it's blended like any other, and the free rules that overlap it can learn to pull against it. So it's only a safety cut-off where no other rule applies.

`Controller(design)` fails with a `DesignError` if the design has a mistake, and names it.

## Deciding and learning
`decide(readings, now)` needs one finite reading for each input. Its `command` is the mean of the outputs of the rules that apply, weighted by their fits, and its `contributions` list those rules. If no rule applies, that's a gap: the command is the fallback, `is_gap()` is true and `gap_count` goes up. The decision lists as `uncovered` every reading in a gap, and otherwise each one that meets no condition of any rule.

`learn(error, now)` finds the decision that was in force at `now - response_delay`, and moves each of its free rules by `learning_rate * share * error`, as far as its range allows. An error is positive when the command should have been higher, which is target minus measured for a heater, and the reverse for a cooler. Each call is one nudge, so if you call it twice as often, halve the rate.

A decision stays in force until the next decision or pause, even while readings are being refused. So call `pause(now)` when commands aren't being followed, as under manual control or with a dead sensor. An error that's due to a pause, a gap or the time before the first decision is accepted, and credited to nobody. Neither that part nor a locked rule's share is passed on to other rules.

`now` is the time since any fixed start, such as `Clock.monotonic() - started`, and can't go back. A call that's refused fails with an `Error`, and changes nothing.

## Results that come back late
If errors come from a lab, declare a `longest_wait`, which is how long after a measurement begins its result can still be reported. Then give `report` the times when each measurement began and ended. Results may come in any order, overlap or repeat, and mix with `learn`. Each is one nudge. This program also uses the limits, the lock and the saving that the next two sections describe.

```stet
import local/fuzzy { Action, Controller, Design, Input, Range, Term }

fn main() {
  design = Design {
    inputs: [
      Input {
        name: "feed",
        terms: [
          Term { name: "thin", shape: :triangle(-10.0, 0.0, 10.0) },
          Term { name: "thick", shape: :triangle(0.0, 10.0, 20.0) },
        ],
        range: Range { low: -10.0, high: 40.0 },
      },
    ],
    actions: [Action { name: "dose", start: 50.0, low: 0.0, high: 100.0 }],
    rules: ["if feed is thin then dose", "if feed is thick then dose"],
    fallback: 25.0,
    response_delay: 10m,
    learning_rate: 2.0,
    longest_wait: 6h,
    largest_error: 20.0,
  }

  var doser = Controller(design)
  _ = doser.decide([("feed", 0.0)], now: 0m)
  _ = doser.decide([("feed", 10.0)], now: 30m)
  _ = doser.decide([("feed", 9999.0)], now: 45m) catch e {
    Console.print("{e}")  // the reading of 'feed' is outside its range
    doser.pause(now: 45m)  // Otherwise errors would go on training the last decision's rules.
  }

  // A sample that was blended over an hour comes back hours later, and is 8 too weak.
  receipt = doser.report(error: 8.0, began: 10m, ended: 70m, now: 4h)
  for each in receipt.credits {
    // Thin has 0.5 and goes from 50 to 58. Thick has 0.25 and goes from 50 to 54.
    Console.print("{each.rule} has {each.share} and goes from {each.before} to {each.after}")
  }

  Console.print("{receipt.uncredited} goes to nobody")  // 0.25, for the pause

  // A spot sample begins and ends at one time. This one is due to thin, which is locked by now.
  doser.lock("if feed is thin then dose")
  _ = doser.report(error: -1.0, began: 20m, ended: 20m, now: 5h)

  // The outputs are saved, but the lock isn't. After a restart, restore first and then lock again.
  var restarted = Controller(design)
  restarted.restore(doser.learned())
  restarted.lock("if feed is thin then dose")
  Console.print("{restarted.rules.map(rule => rule.output)}")  // [58, 54]
}
```

- **A spot sample** is credited to the decision in force one response delay before it, by that decision's shares.
- **A blended sample** is credited to the stretch from one delay before it began up to, but not including, one delay before it ended. A rule's share is its mean over that whole stretch, weighted by time.
- **The receipt** has `credits` for the rules that were active. Each gives the `rule`, its `share`, its output `before` and `after`, `is_locked` and `is_cut_short`. The part that goes to nobody is `uncredited`, and that and the shares add up to 1, apart from rounding.
- **A refusal** is the first that applies of `:time_went_back`, `:error_not_finite`, `:error_too_large`, `:ends_before_it_begins`, `:ends_after_now` and `:too_old`. The longest wait is zero unless it's declared, so without one, anything that began before `now` is too old.

## Refusing numbers that can't be true
One mistyped error can wipe out what was learned, and reporting its opposite doesn't undo that. A broken sensor's reading can fit a `not`, a `:low` or a `:high` fully. So a design can declare its `largest_error`, and each input its `range`. Any finite number inside the limits that you declare is believed, even if it's wrong.

- **An error** that's larger than `largest_error`, of either sign, is refused as `:error_too_large`, even if it would be credited to nobody. One of exactly that size is accepted.
- **A reading** outside its input's range is refused as `:reading_out_of_range`. One at either end is accepted, and terms may reach beyond the range. A refused reading is neither a gap nor a pause.
- **A design** is refused as `:bad_largest_error` unless that's finite and above zero, and as `:bad_input_range` unless both ends are finite and `low <= high`.

## Saving and locking
`learned()` returns a Map from sentence to output for each rule that the design left free, which you can save as JSON. `restore(outputs)` sets all of the outputs that it's given, or else none, if any is out of range or is for a rule that's unknown or locked.

Once a rule has learned a good output, `lock(sentence)` keeps it there for as long as the controller lasts, even against results that are still on their way. Give the sentence exactly as the design wrote it, since any other is refused as `:unknown_rule`. The rule keeps its place, and is then like any other locked rule, except that `learned` still gives its output. So drop its entry before you restore a saved Map into the controller that has the lock. Moving the sentence to `locked_rules` isn't the same, since that locks it at its action's `start`.

## Suggestions under manual control
Any decision ends a pause. So if you pause once and go on deciding to show the operator a suggestion, errors train the rules on commands that nobody followed. Pause again after each of those decisions, with the very same `now`:

```stet
fn suggest(edit doser: Controller, reading: F64, now: Duration) -> F64 {
  suggestion = doser.decide([("feed", reading)], now)
  doser.pause(now)
  suggestion.command
}
```

Still call `pause` when manual control begins, and don't read the clock again between the two calls, or the suggestion is in force for that moment. Errors and results can go on coming in, and those that are due to that stretch go to nobody. A suggestion that no rule covers still adds to `gap_count`.

## Choosing a rate
Until a nudge shows in the errors, each error that comes in corrects the same mistake again. So start with a low rate, and remember that one that suits the response delay can swing with a slow lab. This guide is tested, and not proved. Multiply these three, and **keep the product at or below 1:**
- the learning rate
- the change in error that one unit of command makes
- the number of errors that come in during one response delay plus the lab's wait, which counts as at least one

Say that one more unit of dose takes 1 off the error, the delay is 10 minutes, and a sample is taken every 10 minutes and reported 30 minutes later. Four errors come in during those 40 minutes, so the rate can be at most 1 / (1 × 4), which is 0.25. At that rate a dose that starts at 50 and should be 55 never goes above 57, and is within 0.001 of 55 all through the second day. At 0.5 the product is 2, and the dose still swings from 0 to 100 after ten days.

The lab's wait is how long results really take, and not the design's `longest_wait`. Count it up to the first decision that can use the result, so if you report just after deciding, add the time until the next decision.

## Speed and memory
With 16,807 rules over five inputs, a decision and its feedback take about 0.5 ms, and a lock about 0.05 ms. A decision's time grows with the square of the number of inputs, and is about 4 ms with 1,000.

A controller keeps the decisions of one response delay plus the longest wait. A long wait takes memory, but doesn't slow `decide` or `learn`. A result finds its place by a binary search, and a blended one then takes time for each decision in its stretch and each rule in the design. With three rules, a week of decisions, one a second, and 100,000 spot samples take about 0.25 s.

## What's proved
- **Designs.** In a design that's accepted, no sentence is there twice, however it's spaced, each rule has just the conditions and the action that its sentence spells, any largest error is finite and above zero, and each input's range has finite ends that are in order.
- **Fits.** A term fits fully at its top, not at all outside its range, and by a straight line along each slope. A `not` fits by 1 minus that, and a rule fits as well as its weakest condition.
- **Gaps.** When no rule applies, the command is the fallback and the gap count goes up by one. Nothing else changes that count. The uncovered readings are just those described above.
- **Commands.** Otherwise the contributions name just the rules that apply, once each, and the command lies between their lowest and highest outputs. Each `share` is its rule's fit over the total fit, and each `amount` is that share of the rule's output.
- **Sums.** The command is the sum of the amounts, or else the highest or lowest output if rounding takes the sum past it. For n rules, the two differ by at most n × 1e-13 times the largest output's size (or times 1e-30, if that's more), and the shares' sum is within n × 4e-15 of 1. Those bounds hold while no output is beyond ±1e30, some rule fits by at least 1e-30, and at most a billion rules apply.
- **Feedback.** `learn` moves only the free rules of the decision that was in force one response delay earlier, whatever was called in between. It moves them as described above, by the shares that the decision returned, and never against the error.
- **Results.** A receipt lists just the rules that applied one response delay before some moment of the measurement, whatever was called in between. They come once each, in the controller's order, and no other rule changes. Each moves as it would for `learn`, by the share that's listed, and its credit gives its real outputs, and whether it's locked or was cut short. A spot sample has its decision's shares, or else goes wholly to nobody. One that's measured now does just what `learn` does, whatever the longest wait.
- **Limits.** Every output stays within its action's range, and is never NaN. If there's a largest error, no call but `restore` moves an output further than the learning rate times that error, apart from rounding. No call changes the design's limits.
- **Locks.** A locked rule stays locked and keeps its output, whatever is called, so one that the design locks keeps its start. Only the design and `lock` can lock a rule. `lock` changes nothing but that one rule's lock, so the same readings give the same command just before and just after it.
- **Saving.** `learned` and `restore` give and set just the outputs described above, and `restore` changes nothing else. After any calls at all, a new controller of the same design accepts what `learned` returns, and then has the very same outputs, with only the design's locks.
- **Memory.** A controller forgets each decision or pause once no error could reach it, and keeps only the last of those made at the same time.
- **Refusals.** A call that's refused changes nothing. `decide` refuses just a time that goes back, or a reading that's missing, repeated, not finite, out of range or for an unknown input. If a range is the only thing wrong, it gives `:reading_out_of_range`, which always names an input whose reading is finite and outside its range. `report` gives the first of its six reasons that applies, and `learn` the first of the first three. `pause` refuses just a time that goes back, and `restore` and `lock` just what's described above.

## What's only tested
- A sound design is accepted, and other mistakes are refused, such as the same rule twice with its conditions in another order. Your own term "not hot" comes before the opposite of "hot".
- A refusal names the right mistake. That's only proved for `learn`, `report`, `lock` and `:reading_out_of_range`.
- A blended sample's shares are the right means over time, and with its uncredited part add up to 1. It's only proved that each lies from 0 to 1.
- The uncovered readings come in the order of the inputs, and have the `terms` that fit them.
- Saved outputs come back unchanged through JSON.
- Suggestions train no rule when they're made as shown above.
- Contributions add up in a few cases beyond the bounds above. At the very ends of F64's range, the amounts can add up to 0 or infinity, though the command still lies between the outputs.

Besides examples, the tests in tests/ run generated designs beside a plain model, through every kind of call, and try designs with odd names, shapes and numbers. The scripts in test/ measure time and memory at large sizes. That the 64-bit gap count doesn't overflow is checked at run time.

Nothing shows that learning will settle on your plant. The tests show that it helps on three simulated problems. They try the guide to rates only on a plant whose error follows one rule's command in a straight line, with spot samples and no noise.
