// The "if" part of a rule, and how well readings meet it.

import ./shapes { Shape }

// A clause such as "room is not cold". The input is a position among the design's inputs.
pub data Condition { input: Size, shape: Shape, is_negated: Bool }

pub fn Condition.fit(self, reading: F64) -> F64 {
  proved require @shape.is_valid() and reading.is_finite()

  claim 0.0 <= result <= 1.0
  claim (result > 0.0)
    == if @is_negated { @shape.fit(reading) < 1.0 } else { @shape.fit(reading) > 0.0 }

  fit = @shape.fit(reading)
  if @is_negated { 1.0 - fit } else { fit }
}

// Returns how well a rule applies, which is as well as its weakest condition.
pub fn fit_all(conditions: [Condition], readings: [F64]) -> F64 {
  proved require are_sound(conditions, readings.size)
  proved require every reading in readings { reading.is_finite() }

  claim 0.0 <= result <= 1.0
  claim (result > 0.0) == are_met(conditions, readings)

  var weakest = 1.0
  for condition in conditions {
    fit = condition.fit(readings[condition.input])
    if fit == 0.0 { return 0.0 }
    weakest = min(weakest, fit)
  }

  weakest
}

pub spec fn are_sound(conditions: [Condition], input_count: Int) -> Bool {
  every condition in conditions { condition.input < input_count and condition.shape.is_valid() }
}

// Whether every condition fits its reading at least a little, so that the rule applies.
pub spec fn are_met(conditions: [Condition], readings: [F64]) -> Bool {
  every condition in conditions { condition.is_met(readings) }
}

pub spec fn Condition.is_met(self, readings: [F64]) -> Bool {
  readings.get(@input) is some(reading)
    and reading.is_finite()
    and @shape.is_valid()
    and @fit(reading) > 0.0
}
