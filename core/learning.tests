import ./controller { Controller }
import ./design { Design }
import ./heater { at, heating }
import ../tests/helpers { outputs }

// The rules are chilly, recovering, comfortable and overheated, which is locked.
const untouched: List<F64> = [80.0, 40.0, 40.0, 0.0]

test "an error is shared among the rules by their part in the command" {
  var heater = Controller(heating())
  _ = heater.decide(at(17.0, -2.0), 0s)
  heater.learn(4.0, 10s)
  expect outputs(heater) == [86.0, 40.0, 42.0, 0.0]
  expect heater.decide(at(17.0, -2.0), 10s).command == 75.0
}

test "credit goes to the rules of one delay ago, and not to earlier or later ones" {
  var heater = Controller(heating())
  _ = heater.decide(at(14.0, -2.0), 0s)
  _ = heater.decide(at(14.0, 1.0), 4s)
  _ = heater.decide(at(20.0, 0.0), 9s)
  heater.learn(-1.0, each(14s, 16s, 19s - 1us))
  expect outputs(heater) == [80.0, 38.0, 40.0, 0.0]
}

test "an error that comes before any command could have caused it changes nothing" {
  var heater = Controller(heating())
  heater.learn(5.0, 0s)
  _ = heater.decide(at(17.0, -2.0), 20s)
  heater.learn(5.0, 30s - 1us)
  expect outputs(heater) == untouched
}

test "an error that follows a gap isn't blamed on the rules before it" {
  var heater = Controller(heating())
  _ = heater.decide(at(17.0, -2.0), 0s)
  _ = heater.decide(at(5.0, -2.0), 1s)
  heater.learn(5.0, 11s)
  expect outputs(heater) == untouched
}

test "a locked rule stays as it is, and its share isn't passed on" {
  var heater = Controller(heating())
  _ = heater.decide(at(23.0, 0.0), 0s)
  heater.learn(4.0, 10s)
  expect outputs(heater) == [80.0, 40.0, 42.0, 0.0]
}

test "an output stops at its limits, and leaves them as soon as the error turns" {
  var heater = Controller(heating())
  _ = heater.decide(at(17.0, -2.0), 0s)
  huge = each(1000.0, F64.max_value())
  heater.learn(huge, 10s)
  expect outputs(heater) == [100.0, 40.0, 60.0, 0.0]
  heater.learn(-4.0, 11s)
  expect outputs(heater) == [94.0, 40.0, 58.0, 0.0]
  heater.learn(-huge, 12s)
  expect outputs(heater) == [60.0, 40.0, 10.0, 0.0]
}

test "a rate of zero turns learning off" {
  var heater = Controller(Design { ..heating(), learning_rate: 0.0 })
  _ = heater.decide(at(17.0, -2.0), 0s)
  heater.learn(F64.max_value(), 10s)
  expect outputs(heater) == untouched
}

test "a bad error or a time that goes back is refused, and changes nothing" {
  var heater = Controller(heating())
  _ = heater.decide(at(17.0, -2.0), 0s)
  heater.learn(1.0, 20s)
  before = heater
  expect heater.learn(each(F64.nan(), F64.infinity()), 30s) fails :error_not_finite
  expect heater.learn(1.0, 19s) fails :time_went_back
  expect heater.decide(at(5.0, 0.0), 19s) fails :time_went_back
  expect heater == before
}

test "errors from a pause are credited to nobody, but those from before and after it are" {
  var heater = Controller(heating())
  _ = heater.decide(at(14.0, -2.0), 0s)
  heater.pause(5s)
  heater.learn(1.0, 14s)
  expect outputs(heater) == [82.0, 40.0, 40.0, 0.0]

  _ = heater.decide(at(20.0, 0.0), 14s)
  heater.learn(1.0, 15s)
  heater.learn(1.0, 23s)
  expect outputs(heater) == [82.0, 40.0, 40.0, 0.0]

  heater.learn(1.0, 24s)
  expect outputs(heater) == [82.0, 40.0, 42.0, 0.0] and heater.gap_count == 0
  expect heater.pause(23s) fails :time_went_back
}
