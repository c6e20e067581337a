test "a triangle rises to its peak, and falls again" {
  mild = Shape.triangle(10.0, 14.0, 22.0)
  fits = [9.0, 10.0, 11.0, 14.0, 18.0, 22.0, 23.0].map(x => mild.fit(x))
  expect fits == [0.0, 0.0, 0.25, 1.0, 0.5, 0.0, 0.0]
}

test "a trapezoid fits fully all along its top" {
  mild = Shape.trapezoid(0.0, 4.0, 6.0, 8.0)
  fits = [0.0, 1.0, 4.0, 5.0, 6.0, 7.0, 8.0].map(x => mild.fit(x))
  expect fits == [0.0, 0.25, 1.0, 1.0, 1.0, 0.5, 0.0]
}

test "low and high go on for ever" {
  readings = [F64.min_value(), 0.0, 1.0, 4.0, F64.max_value()]
  expect readings.map(x => Shape.low(0.0, 4.0).fit(x)) == [1.0, 1.0, 0.75, 0.0, 0.0]
  expect readings.map(x => Shape.high(0.0, 4.0).fit(x)) == [0.0, 0.0, 0.25, 1.0, 1.0]
}

test "a reading on a sharp edge fits fully" {
  readings = [0.999, 1.0, 1.001]
  expect readings.map(x => Shape.low(1.0, 1.0).fit(x)) == [1.0, 1.0, 0.0]
  expect readings.map(x => Shape.high(1.0, 1.0).fit(x)) == [0.0, 1.0, 1.0]
  expect readings.map(x => Shape.triangle(1.0, 1.0, 1.0).fit(x)) == [0.0, 1.0, 0.0]
}

test "points have to be finite and in order" {
  expect not Shape.low(2.0, 1.0).is_valid()
  expect not Shape.high(0.0, F64.infinity()).is_valid()
  expect not Shape.triangle(0.0, F64.nan(), 2.0).is_valid()
  expect not Shape.triangle(0.0, 3.0, 2.0).is_valid()
  expect not Shape.trapezoid(0.0, 2.0, 1.0, 3.0).is_valid()
  expect not Shape.high(F64.min_value(), F64.max_value()).is_valid()
}
