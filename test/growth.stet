// Checks that a design with a name for each rule is read about as fast as one whose rules share
// their names. The two are timed side by side, so the machine's speed doesn't matter.

import fuzzy { Action, Controller, Design, Input, Term }

const side = 200
const rule_count = side * side

// Looking a name up by a search of the list takes about 30 times as long.
const most_times_slower = 10

fn term(number: Int) -> Term {
  Term { name: "term {number.zero_pad(5)}", shape: :high(0.0, 1.0) }
}

fn action(number: Int) -> Action {
  Action { name: "action {number.zero_pad(5)}", start: 0.0, low: 0.0, high: 1.0 }
}

fn design_of(term_count: Int, action_count: Int) -> Design {
  terms = List.filled_by(term_count, term)
  actions = List.filled_by(action_count, action)
  Design {
    inputs: [Input { name: "x", terms }],
    actions,
    rules: List.filled_by(rule_count, at => {
      "if x is {terms[at % term_count].name} then {actions[at * action_count / rule_count].name}"
    }),
    fallback: 0.0,
    response_delay: 1s,
    learning_rate: 1.0,
  }
}

// Takes the best of three, in case the machine is busy.
fn time_to_read(design: Design) -> Duration {
  var best = 1h
  for _ in 0..3 {
    started = Clock.monotonic()
    _ = Controller(design)
    best = min(best, Clock.monotonic() - started)
  }

  best
}

data TooSlow { design: Text }

fn main() {
  shared_names = time_to_read(design_of(side, side))
  own_actions = time_to_read(design_of(side, rule_count))
  Console.print("shared names: {shared_names}, an action for each rule: {own_actions}")
  if own_actions > shared_names * most_times_slower {
    fail TooSlow { design: "an action for each rule" }
  }
}
