// Checks the readings that a caller gives.

import ./design { Input }
import ./errors { Error }

// Returns each input's reading, in the order of the inputs.
pub fn arrange(readings: [(Str, F64)], inputs: [Input]) -> List<F64> fails Error {
  claim if succeeds {
    result.size == inputs.size and every value in result { value.is_finite() }
  }

  for (name, _) in readings {
    if not inputs.any(input => input.name == name) { fail :unknown_input(name) }
  }

  var values = List<F64>()
  for input in inputs { values.push(reading_of(input.name, readings)) }
  values
}

fn reading_of(input: Str, readings: [(Str, F64)]) -> F64 fails Error {
  (_, value) = readings.first_where(((name, _)) => name == input) else fail :missing_reading(input)
  if readings.count(((name, _)) => name == input) > 1 { fail :repeated_reading(input) }
  if not value.is_finite() { fail :reading_not_finite(input) }
  value
}
