// Generates designs that are sound but odd, since the proofs would allow refusing any design.

import fuzzy { Action, Controller, Design, Input, Shape, Term }
import json

// These look like the words that divide a rule, differ only in case, or need escaping in JSON.
const words: List<Text> = [
  "not",
  "if",
  "or",
  "IS",
  "hot",
  "Hot",
  "island",
  "thence",
  "tiède",
  "熱い",
  "\"a\\b\"",
  "\u{1}",
]

type Word = Int where 0 <= it < 12
type Name = List<Word> where 1 <= it.size <= 3

fn spell(name: Name) -> Text { name.map(word => words[word]).join(" ") }

// With so few points, many edges are sharp.
type Point = Int where -2 <= it <= 2
type Form = low | high | triangle | trapezoid
data Drawn { name: Name, form: Form, points: [Point; 4] }

// Returns the shape, and a reading that fits it fully.
fn Drawn.shape(self) -> (Shape, F64) {
  [a, b, c, d] = @points.map(point => F64(point)).sorted() else panic("there are four points")
  match @form {
    :low => (:low(b, c), b)
    :high => (:high(a, b), b)
    :triangle => (:triangle(a, b, c), b)
    :trapezoid => (:trapezoid(a, b, c, d), b)
  }
}

type Finite = F64 where it.is_finite()

// There's one rule for each term.
fn design_of(input: Name, terms: [Drawn], action: Action) -> Design {
  Design {
    inputs: [
      Input {
        name: spell(input),
        terms: terms.map(term => Term { name: spell(term.name), shape: term.shape().0 }),
      },
    ],
    actions: [action],
    rules: terms.map(term => "if {spell(input)} is {spell(term.name)} then {action.name}"),
    fallback: 0.0,
    response_delay: 1s,
    learning_rate: 1.0,
  }
}

test "any sound names and shapes are accepted, and each rule means its own term" (
  input: Name,
  drawn: List<Drawn>,
  action: Name,
) {
  terms = Map.of(drawn, term => (spell(term.name), term)).values()
  design = design_of(input, terms, Action { name: spell(action), start: 1.0, low: 0.0, high: 2.0 })
  var controller = Controller(design)
  for position, term in terms {
    decision = controller.decide([(spell(input), term.shape().1)], 0s)
    expect decision.contributions.any(part => {
      part.rule == design.rules[position] and part.fit == 1.0
    })
  }
}

test "any sound numbers are accepted, and any output comes back through JSON" (
  term: Drawn,
  numbers: [Finite; 3],
  fallback: Finite,
  rate: Finite,
  delay: Duration,
) {
  [low, start, high] = numbers.sorted() else panic("there are three numbers")
  design = Design {
    ..design_of(term.name, [term], Action { name: "go", start, low, high }),
    fallback,
    response_delay: delay.abs(),
    learning_rate: rate.abs(),
  }

  saved = json.encode(Controller(design).learned())
  var restarted =
    Controller(Design { ..design, actions: [Action { name: "go", start: low, low, high }] })
  restarted.restore(json.decode<Map<Text, F64>>(saved))
  expect restarted.rules[0].output == start
}
