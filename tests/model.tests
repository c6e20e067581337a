// Runs generated designs beside a plain model, which forgets nothing and calls none of the package.

import fuzzy { Action, Controller, Design, Input, Term }

// The inputs x and y have the same terms, and none of those fits a reading of 7 or 8.
type Axis = x | y
type Word = small | medium | large
type Reading = Int where 0 <= it <= 12

// The ranges are narrow enough for a few errors to reach their ends.
table Aim | start: F64 | low: F64 | high: F64 {
  down    | -4.0       | -6.0     | -1.0
  up      | 3.0        | 0.0      | 9.0
}

type Few = Int where 0 <= it <= 3
type Mistake = Int where -8 <= it <= 8

data Clause { axis: Axis, is_negated: Bool, word: Word }
data Written { first: Clause, second: Clause?, aim: Aim, is_locked: Bool }

type Call = decide(Reading, Reading) | learn(Mistake) | pause
data Step { seconds_later: Few, call: Call }

const fallback = 100.0
const rate = 0.5

fn Clause.words(self) -> Text {
  "{@axis.name} is {if @is_negated { "not " } else { "" }}{@word.name}"
}

fn Written.sentence(self) -> Text {
  more = if @second is some(second) { " and {second.words()}" } else { "" }
  "if {@first.words()}{more} then {@aim.name}"
}

fn design_of(rules: [Written], delay: Few) -> Design {
  terms: List<Term> = [
    Term { name: "small", shape: :low(1.0, 5.0) },
    Term { name: "medium", shape: :triangle(1.0, 3.0, 7.0) },
    Term { name: "large", shape: :high(8.0, 12.0) },
  ]

  Design {
    inputs: [Input { name: "x", terms }, Input { name: "y", terms }],
    actions: Aim.all.map(aim => Action {
      name: aim.name,
      start: aim.start,
      low: aim.low,
      high: aim.high,
    }),
    rules: rules.filter(rule => not rule.is_locked).map(rule => rule.sentence()),
    locked_rules: rules.filter(rule => rule.is_locked).map(rule => rule.sentence()),
    fallback,
    response_delay: delay * 1s,
    learning_rate: rate,
  }
}

// How many quarters each reading fits the word by, worked out by hand.
table quarters(word: Word) -> [Int; 13] {
  :small  => [4, 4, 3, 2, 1, 0, 0, 0, 0, 0, 0, 0, 0]
  :medium => [0, 0, 2, 4, 3, 2, 1, 0, 0, 0, 0, 0, 0]
  :large  => [0, 0, 0, 0, 0, 0, 0, 0, 0, 1, 2, 3, 4]
}

fn Clause.fit(self, x: Reading, y: Reading) -> Int {
  fit = quarters(@word)[if @axis is :x { x } else { y }]
  if @is_negated { 4 - fit } else { fit }
}

fn Written.clauses(self) -> List<Clause> { [@first, @second else @first] }

fn shares_of(rules: [Written], x: Reading, y: Reading) -> List<F64> {
  fits = rules.map(rule => min(rule.clauses()[0].fit(x, y), rule.clauses()[1].fit(x, y)))
  fits.map(fit => if fit == 0 { 0.0 } else { F64(fit) / F64(fits.sum()) })
}

fn is_covered(axis: Axis, rules: [Written], x: Reading, y: Reading) -> Bool {
  rules.any(rule => rule.clauses().any(clause => clause.axis == axis and clause.fit(x, y) > 0))
}

// Drops repeats, which a design refuses, and puts the locked rules last, as a controller does.
fn in_order(drawn: [Written]) -> List<Written> {
  var rules = List<Written>()
  for rule in drawn {
    if not rules.any(other => other.sentence() == rule.sentence()) { rules.push(rule) }
  }

  rules.sorted_by(rule => rule.is_locked)
}

type Model {
  rules: List<Written>,
  delay: Few,
  outputs: List<F64>,
  shares_by_second: List<(Int, List<F64>)> = [],
  gap_count: Int = 0,
}

fn Model.check_decision(edit self, decision: fuzzy.Decision, x: Reading, y: Reading, now: Int) {
  shares = shares_of(@rules, x, y)
  @shares_by_second.push((now, shares))

  var command = 0.0, active = List<(Text, F64, F64)>()
  for position, share in shares {
    command += share * @outputs[position]
    if share > 0.0 {
      active.push((@rules[position].sentence(), share, @outputs[position]))
    }
  }

  expect decision.contributions.map(part => (part.rule, part.share, part.output)) == active
  if active.is_empty() {
    @gap_count += 1
    expect decision.command == fallback
  } else {
    expect decision.command.is_near(command, 1e-12)
    expect decision.command.is_near(decision.contributions.sum(part => part.amount), 1e-12)
  }

  uncovered = Axis.all.filter(axis => active.is_empty() or not is_covered(axis, @rules, x, y))
  expect decision.uncovered.map(each => each.input) == uncovered.map(axis => "{axis.name}")
}

fn Model.learn(edit self, error: F64, now: Int) {
  (_, shares) = @shares_by_second.last_where(((second, _)) => second + @delay <= now) else return
  for position, share in shares {
    rule = @rules[position]
    if share > 0.0 and not rule.is_locked {
      @outputs[position] =
        max(rule.aim.low, min(rule.aim.high, @outputs[position] + rate * share * error))
    }
  }
}

test "a controller agrees with the model" (drawn: List<Written>, delay: Few, steps: List<Step>) {
  rules = in_order(drawn)
  var controller = Controller(design_of(rules, delay)), now = 0
  var model = Model { rules, delay, outputs: rules.map(rule => rule.aim.start) }
  for step in steps {
    now += step.seconds_later
    match step.call {
      :decide(x, y) => {
        decision = controller.decide([("x", F64(x)), ("y", F64(y))], now * 1s)
        model.check_decision(decision, x, y, now)
      }
      :learn(error) => {
        controller.learn(F64(error), now * 1s)
        model.learn(F64(error), now)
      }
      :pause => {
        controller.pause(now * 1s)
        model.shares_by_second.push((now, []))
      }
    }

    expect controller.rules.map(rule => rule.output) == model.outputs
    expect controller.gap_count == model.gap_count
  }
}
