// Finds the readings that the rules have nothing to say about.

import ./conditions { are_sound }
import ./design { Input }
import ./rules { Rule }

// `terms` has the input's terms that do fit the reading, which are the words for a rule that would
// cover it. If there are none, a term needs adding or widening.
pub data Uncovered { input: Text, reading: F64, terms: List<Text> }

// In a gap, that's all of the readings, since no rule covers them together even if each is covered
// by some rule. Otherwise it's those that meet no condition of any rule.
pub fn find_uncovered(
  inputs: [Input],
  readings: [F64],
  rules: [Rule],
  is_gap: Bool,
) -> List<Uncovered> {
  proved require readings.size == inputs.size and every reading in readings { reading.is_finite() }
  proved require every input in inputs { input.is_sound() }
  proved require every rule in rules { are_sound(rule.conditions, inputs.size) }

  claim are_uncovered(result, inputs, readings, rules, is_gap)

  var uncovered = List<Uncovered>()
  for position, input in inputs {
    reading = readings[position]
    if is_gap or not has_condition_for(position, readings, rules) {
      uncovered.push(Uncovered { input: input.name, reading, terms: fitting_terms(input, reading) })
    }
  }

  uncovered
}

// Whether the list has just the readings that nothing covers, each under its input's name.
pub spec fn are_uncovered(
  listed: [Uncovered],
  inputs: [Input],
  readings: [F64],
  rules: [Rule],
  is_gap: Bool,
) -> Bool {
  inputs.size <= readings.size
    and (every position, input in inputs {
      if is_gap or not is_covered(position, readings, rules) {
        any each in listed {
          each.input == input.name and identical(each.reading, readings[position])
        }
      }
    })
    and every each in listed {
      any position, input in inputs {
        each.input == input.name
          and identical(each.reading, readings[position])
          and (is_gap or not is_covered(position, readings, rules))
      }
    }
}

spec fn is_covered(input: Int, readings: [F64], rules: [Rule]) -> Bool {
  any rule in rules {
    any condition in rule.conditions { condition.input == input and condition.is_met(readings) }
  }
}

fn has_condition_for(input: Size, readings: [F64], rules: [Rule]) -> Bool {
  proved require input < readings.size and readings[input].is_finite()
  proved require every rule in rules { are_sound(rule.conditions, readings.size) }

  claim result == is_covered(input, readings, rules)

  reading = readings[input]
  for rule in rules {
    for condition in rule.conditions {
      if condition.input == input and condition.fit(reading) > 0.0 { return true }
    }
  }

  false
}

fn fitting_terms(input: Input, reading: F64) -> List<Text> {
  proved require input.is_sound() and reading.is_finite()

  input.terms.filter(term => term.shape.fit(reading) > 0.0).map(term => term.name)
}
