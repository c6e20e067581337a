// Finds the readings that the rules have nothing to say about.

import ./conditions { are_sound }
import ./design { Input }
import ./rules { Rule }

// `terms` has the input's terms that do fit the reading, which are the words for a rule that would
// cover it. If there are none, a term needs adding or widening.
pub data Uncovered { input: Text, reading: F64, terms: List<Text> }

// In a gap, that's all of the readings, since no rule covers them together even if each is covered
// by some rule. Otherwise it's those that meet no condition of any rule.
pub fn find_uncovered(
  inputs: [Input],
  readings: [F64],
  rules: [Rule],
  is_gap: Bool,
) -> List<Uncovered> {
  proved require readings.size == inputs.size and every reading in readings { reading.is_finite() }
  proved require every input in inputs { input.is_sound() }
  proved require every rule in rules { are_sound(rule.conditions, inputs.size) }

  var uncovered = List<Uncovered>()
  for position, input in inputs {
    reading = readings[position]
    if is_gap or not rules.any(rule => has_condition_for(rule, position, reading)) {
      uncovered.push(Uncovered { input: input.name, reading, terms: fitting_terms(input, reading) })
    }
  }

  uncovered
}

fn has_condition_for(rule: Rule, input: Size, reading: F64) -> Bool {
  proved require reading.is_finite()
  proved require every condition in rule.conditions { condition.shape.is_valid() }

  rule.conditions.any(condition => condition.input == input and condition.fit(reading) > 0.0)
}

fn fitting_terms(input: Input, reading: F64) -> List<Text> {
  proved require input.is_sound() and reading.is_finite()

  input.terms.filter(term => term.shape.fit(reading) > 0.0).map(term => term.name)
}
