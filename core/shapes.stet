// The overlapping ranges that give a term such as "rather cold" its meaning.

// A shape's points go from low to high, and the fit changes in a straight line between them. Equal
// points make a sharp edge, and a reading that's exactly on it fits fully.
pub type Shape =
  | low(full: F64, gone: F64)   // Fits fully up to `full`, and fades out by `gone`.
  | high(from: F64, full: F64)  // Fades in from `from`, and fits fully from `full` on.
  | triangle(from: F64, peak: F64, to: F64)
  | trapezoid(from: F64, first_full: F64, last_full: F64, to: F64)

internal fn Shape.is_valid(self) -> Bool {
  match self {
    :low(a, b) | :high(a, b) => is_span(a, b)
    :triangle(a, b, c) => is_span(a, b) and is_span(b, c)
    :trapezoid(a, b, c, d) => is_span(a, b) and is_span(b, c) and is_span(c, d)
  }
}

// The width has to be finite as well as the ends, since a slope is divided by it.
fn is_span(from: F64, to: F64) -> Bool { from <= to and (to - from).is_finite() }

// Returns how well a reading fits, from 0 (not at all) to 1 (fully).
internal fn Shape.fit(self, reading: F64) -> F64 {
  proved require @is_valid() and reading.is_finite()

  claim 0.0 <= result <= 1.0
  claim if @excludes(reading) { result == 0.0 }
  claim if @peaks_at(reading) { result == 1.0 }
  claim if @rise_at(reading) is some((foot, top)) { result == (reading - foot) / (top - foot) }
  claim if @fall_at(reading) is some((top, foot)) { result == (foot - reading) / (foot - top) }

  // That leaves just the foot of a slope.
  claim if not @peaks_at(reading) and @rise_at(reading) is none and @fall_at(reading) is none {
    result == 0.0
  }

  match self {
    :low(full, gone) => fade_out(reading, full, gone)
    :high(from, full) => fade_in(reading, from, full)
    :triangle(a, b, c) => min(fade_in(reading, a, b), fade_out(reading, b, c))
    :trapezoid(a, b, c, d) => min(fade_in(reading, a, b), fade_out(reading, c, d))
  }
}

spec fn Shape.excludes(self, reading: F64) -> Bool {
  match self {
    :low(_, gone) => reading > gone
    :high(from, _) => reading < from
    :triangle(from, _, to) | :trapezoid(from, _, _, to) => reading < from or reading > to
  }
}

spec fn Shape.peaks_at(self, reading: F64) -> Bool {
  match self {
    :low(full, _) => reading <= full
    :high(_, full) => reading >= full
    :triangle(_, peak, _) => reading == peak
    :trapezoid(_, first_full, last_full, _) => first_full <= reading <= last_full
  }
}

// The ends of the shape's rising slope, if the reading is strictly between them.
spec fn Shape.rise_at(self, reading: F64) -> (F64, F64)? {
  (:high(foot, top) | :triangle(foot, top, _) | :trapezoid(foot, top, _, _)) = self else return none
  if foot < reading < top { (foot, top) } else { none }
}

// The same for its falling slope.
spec fn Shape.fall_at(self, reading: F64) -> (F64, F64)? {
  (:low(top, foot) | :triangle(_, top, foot) | :trapezoid(_, _, top, foot)) = self else return none
  if top < reading < foot { (top, foot) } else { none }
}

fn fade_in(reading: F64, from: F64, full: F64) -> F64 {
  proved require is_span(from, full) and reading.is_finite()

  claim 0.0 <= result <= 1.0

  if reading >= full { return 1.0 }
  if reading <= from { return 0.0 }
  (reading - from) / (full - from)
}

fn fade_out(reading: F64, full: F64, gone: F64) -> F64 {
  proved require is_span(full, gone) and reading.is_finite()

  claim 0.0 <= result <= 1.0

  if reading <= full { return 1.0 }
  if reading >= gone { return 0.0 }
  (gone - reading) / (gone - full)
}
