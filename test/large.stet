// Runs a rule for every combination of five inputs with seven terms, which is 16,807 rules, and has
// them learn a function from errors that arrive 1,000 decisions late. Then locks them all.

import fuzzy { Action, Controller, Design, Input, Term }
import random

const input_names: List<Text> = ["a", "b", "c", "d", "e"]
const term_count = 7
const late_by = 1000
const steps = 20_000

fn sentence(combination: Int) -> Text {
  var clauses = List<Text>()
  for place, name in input_names {
    clauses.push("{name} is near {combination / term_count.pow(place) % term_count}")
  }

  "if {clauses.join(" and ")} then move"
}

fn grid() -> Design {
  terms = List.filled_by(term_count, peak => Term {
    name: "near {peak}",
    shape: :triangle(F64(peak - 1), F64(peak), F64(peak + 1)),
  })

  Design {
    inputs: input_names.map(name => Input { name, terms }),
    actions: [Action { name: "move", start: 0.0, low: -50.0, high: 50.0 }],
    rules: List.filled_by(term_count.pow(input_names.size), sentence),
    fallback: 0.0,
    response_delay: late_by * 1ms,
    learning_rate: 2.0,
  }
}

data Wrong { what: Text }

fn main() {
  started = Clock.monotonic()
  var controller = Controller(grid()), rng = random.new(1), errors = List<F64>()
  Console.print("{controller.rules.size} rules were read in {Clock.monotonic() - started}")

  running = Clock.monotonic()
  for step in 0..steps {
    if step >= late_by { controller.learn(errors[step - late_by], step * 1ms) }
    readings = input_names.map(name => (name[..], rng.float() * F64(term_count - 1)))
    wanted = readings[0].1 * readings[1].1 - readings.sum(reading => reading.1)
    errors.push(wanted - controller.decide(readings, step * 1ms).command)
  }

  Console.print("each step took {(Clock.monotonic() - running) / steps}")

  first = errors.first_items(late_by).sum(error => error.abs())
  last = errors.last_items(late_by).sum(error => error.abs())
  Console.print("the error fell from {first.round()} to {last.round()}")
  if last > first / 5.0 { fail Wrong { what: "it didn't learn" } }
  if controller.gap_count != 0 { fail Wrong { what: "a full grid had a gap" } }

  var restored = Controller(grid())
  restored.restore(controller.learned())
  if restored.rules != controller.rules { fail Wrong { what: "restoring lost an output" } }

  sentences = controller.rules.map(rule => rule.sentence)
  locking = Clock.monotonic()
  for each in sentences { controller.lock(each) }
  Console.print("each lock took {(Clock.monotonic() - locking) / sentences.size}")

  controller.learn(1.0, steps * 1ms)
  if controller.learned() != restored.learned() { fail Wrong { what: "a lock didn't hold" } }
}
