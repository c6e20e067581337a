// Checks that a design with a name for each rule is read about as fast as one whose rules share
// their names. The two are timed side by side, so the machine's speed doesn't matter.

import fuzzy { Action, Controller, Design, Input, Term }

const side = 200
const rule_count = side * side

// Looking a name up by a search of the list takes about 30 times as long.
const most_times_slower = 10

// Each kind of name that a rule looks up.
type Kind = input | term | action

fn name(number: Int) -> Text { "name {number.zero_pad(5)}" }

// The rules are all different, and between them use `count` names of one kind. They use `side`
// actions, or `side` terms if it's the actions that vary.
fn design_of(kind: Kind, count: Int) -> Design {
  (input_count, term_count, action_count) = match kind {
    :input => (count, 1, side)
    :term => (1, count, side)
    :action => (1, side, count)
  }

  terms = List.filled_by(term_count, at => Term { name: name(at), shape: :high(0.0, 1.0) })
  Design {
    inputs: List.filled_by(input_count, at => Input { name: name(at), terms }),
    actions: List.filled_by(action_count, at => Action {
      name: name(at),
      start: 0.0,
      low: 0.0,
      high: 1.0,
    }),
    rules: List.filled_by(rule_count, at => {
      action = name(at * action_count / rule_count)
      "if {name(at % input_count)} is {name(at % term_count)} then {action}"
    }),
    fallback: 0.0,
    response_delay: 1s,
    learning_rate: 1.0,
  }
}

// Takes the best of three, in case the machine is busy.
fn time_to_read(design: Design) -> Duration {
  var best = 1h
  for _ in 0..3 {
    started = Clock.monotonic()
    _ = Controller(design)
    best = min(best, Clock.monotonic() - started)
  }

  best
}

data TooSlow { kinds: List<Kind> }

fn main() {
  var kinds = List<Kind>()
  for kind in Kind.all {
    few = time_to_read(design_of(kind, side))
    many = time_to_read(design_of(kind, rule_count))
    Console.print("{side} {kind.name}s were read in {few}, and {rule_count} in {many}")
    if many > few * most_times_slower { kinds.push(kind) }
  }

  if not kinds.is_empty() { fail TooSlow { kinds } }
}
