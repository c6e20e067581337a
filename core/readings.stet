// Checks the readings that a caller gives.

import ./design { Input }
import ./errors { Error }

// Returns each input's reading, in the order of the inputs.
pub fn arrange(readings: [(Str, F64)], inputs: [Input]) -> List<F64> fails Error {
  claim succeeds
    == (are_complete(readings, inputs) and are_in_range(values_of(readings, inputs), inputs))
  claim if succeeds { identical(result, values_of(readings, inputs)) }
  claim if succeeds {
    every value in result { value.is_finite() }
  }

  for (name, _) in readings {
    if not inputs.any(input => input.name == name) { fail :unknown_input(name) }
  }

  var values = List<F64>()
  for input in inputs { values.push(reading_of(input, readings)) }
  values
}

fn reading_of(input: Input, readings: [(Str, F64)]) -> F64 fails Error {
  (_, value) =
    readings.first_where(((name, _)) => name == input.name) else fail :missing_reading(input.name)
  if readings.count(((name, _)) => name == input.name) > 1 { fail :repeated_reading(input.name) }
  if not value.is_finite() { fail :reading_not_finite(input.name) }
  if input.range is some(range) and not (range.low <= value <= range.high) {
    fail :reading_out_of_range(input.name)
  }

  value
}

// Whether there's one finite reading for each input, and no others.
pub spec fn are_complete(readings: [(Str, F64)], inputs: [Input]) -> Bool {
  (every reading in readings {
    any input in inputs { input.name == reading.0 }
  })
    and every input in inputs {
      readings.count(((name, _)) => name == input.name) == 1
        and value_of(readings, input.name).is_finite()
    }
}

// Whether each input's value is in its range. The values are in the order of the inputs.
pub spec fn are_in_range(values: [F64], inputs: [Input]) -> Bool {
  values.size == inputs.size
    and every position, input in inputs { is_in_range(values[position], input) }
}

// Whether this names an input whose reading is finite, but isn't in its range.
pub spec fn has_reading_out_of_range(name: Str, readings: [(Str, F64)], inputs: [Input]) -> Bool {
  value = value_of(readings, name)
  value.is_finite() and any input in inputs { input.name == name and not is_in_range(value, input) }
}

// An input with no range allows any value.
spec fn is_in_range(value: F64, input: Input) -> Bool {
  if input.range is some(range) { range.low <= value <= range.high }
}

pub spec fn values_of(readings: [(Str, F64)], inputs: [Input]) -> [F64] {
  inputs.map(input => value_of(readings, input.name))
}

spec fn value_of(readings: [(Str, F64)], input: Str) -> F64 {
  if readings.first_where(((name, _)) => name == input) is some((_, value)) {
    value
  } else {
    F64.nan()
  }
}
