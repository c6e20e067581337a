// The "if" part of a rule, and how well readings meet it.

import ./shapes { Shape }

// A clause such as "room is not cold". The input is a position among the design's inputs.
pub data Condition { input: Size, shape: Shape, is_negated: Bool }

pub fn Condition.fit(self, reading: F64) -> F64 {
  proved require @shape.is_valid() and reading.is_finite()

  claim 0.0 <= result <= 1.0
  claim result == if @is_negated { 1.0 - @shape.fit(reading) } else { @shape.fit(reading) }

  fit = @shape.fit(reading)
  if @is_negated { 1.0 - fit } else { fit }
}

// Returns how well a rule applies, which is as well as its weakest condition.
pub fn fit_all(conditions: [Condition], readings: [F64]) -> F64 {
  proved require are_sound(conditions, readings.size)
  proved require every reading in readings { reading.is_finite() }

  claim 0.0 <= result <= 1.0
  claim (result > 0.0) == are_met(conditions, readings)
  claim is_weakest_fit(result, conditions, readings)

  var weakest = 1.0
  for condition in conditions {
    fit = condition.fit(readings[condition.input])
    if fit == 0.0 { return 0.0 }
    weakest = min(weakest, fit)
  }

  weakest
}

pub spec fn are_sound(conditions: [Condition], input_count: Int) -> Bool {
  every condition in conditions { condition.input < input_count and condition.shape.is_valid() }
}

// Whether every condition fits its reading at least a little, so that the rule applies.
pub spec fn are_met(conditions: [Condition], readings: [F64]) -> Bool {
  every condition in conditions { condition.is_met(readings) }
}

pub spec fn Condition.is_met(self, readings: [F64]) -> Bool { @fit_to(readings) > 0.0 }

// Whether no condition fits worse than this, and one fits just as well, unless it's a full fit.
pub spec fn is_weakest_fit(fit: F64, conditions: [Condition], readings: [F64]) -> Bool {
  (every condition in conditions { fit <= condition.fit_to(readings) })
    and (fit == 1.0 or any condition in conditions { fit == condition.fit_to(readings) })
}

spec fn Condition.fit_to(self, readings: [F64]) -> F64 {
  reading = readings.get(@input) else return 0.0
  if reading.is_finite() and @shape.is_valid() { @fit(reading) } else { 0.0 }
}
