import json
import ./controller { Controller }
import ./heater { at, chilly, comfortable, heating, overheated, recovering }
import ../tests/helpers { outputs }

test "what's been learned goes through JSON into a new controller" {
  var first = Controller(heating()), second = Controller(heating())
  _ = first.decide(at(17.3, -0.3), 0s)
  first.learn(0.7, 10s)
  expect first.rules != second.rules

  second.restore(json.decode<Map<Text, F64>>(json.encode(first.learned())))
  expect first.rules == second.rules
}

test "outputs that have learned their way to either end of their ranges can be restored" {
  (error, ends) = each((-1000.0, [60.0, 40.0, 10.0, 0.0]), (1000.0, [100.0, 40.0, 60.0, 0.0]))
  var first = Controller(heating()), second = Controller(heating())
  _ = first.decide(at(17.0, -2.0), 0s)
  first.learn(error, 10s)
  second.restore(first.learned())
  expect outputs(second) == ends
}

test "every free rule is saved, so restoring undoes all that was learned since" {
  var heater = Controller(heating())
  saved = heater.learned()
  expect saved == Map.of_pairs([(chilly, 80.0), (recovering, 40.0), (comfortable, 40.0)])

  _ = heater.decide(at(17.0, -2.0), 0s)
  heater.learn(4.0, 10s)
  heater.restore(saved)
  expect heater.rules == Controller(heating()).rules
}

test "restoring keeps the gap count, the time, and the decisions that await feedback" {
  var heater = Controller(heating())
  _ = heater.decide(at(5.0, 0.0), 0s)
  _ = heater.decide(at(20.0, 0.0), 1s)
  heater.restore(Map.of_pairs([(comfortable, 50.0)]))
  expect heater.gap_count == 1
  expect heater.pause(0s) fails :time_went_back

  heater.learn(1.0, 11s)
  expect heater.learned().get(comfortable) == 52.0
}

test "rules that aren't named keep their outputs" {
  var heater = Controller(heating())
  heater.restore(Map.of_pairs([(comfortable, 60.0)]))
  expect outputs(heater) == [80.0, 40.0, 60.0, 0.0]
}

test "one bad entry refuses them all" {
  var heater = Controller(heating())
  good = (chilly, 90.0)
  bad_output = each(9.9, 60.1, F64.nan())
  expect heater.restore(Map.of_pairs([good, (comfortable, bad_output)])) fails :out_of_range(_)
  expect heater.restore(Map.of_pairs([good, (overheated, 5.0)])) fails :locked_rule(_)
  expect heater.restore(Map.of_pairs([good, ("if", 5.0)])) fails :unknown_rule("if")
  expect heater == Controller(heating())
}
