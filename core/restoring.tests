import json
import ./controller { Controller }
import ./samples { at, chilly, comfortable, heating, overheated }

test "what's been learned goes through JSON into a new controller" {
  var first = Controller(heating()), second = Controller(heating())
  _ = first.decide(at(17.3, -0.3), 0s)
  first.learn(0.7, 10s)
  expect first.rules != second.rules

  second.restore(json.decode<Map<Text, F64>>(json.encode(first.learned())))
  expect first.rules == second.rules
}

test "rules that aren't named keep their outputs" {
  var heater = Controller(heating())
  heater.restore(Map.of_pairs([(comfortable, 60.0)]))
  expect heater.rules.map(rule => rule.output) == [80.0, 40.0, 60.0, 0.0]
}

test "one bad entry refuses them all" {
  var heater = Controller(heating())
  good = (chilly, 90.0)
  bad_output = each(9.9, 60.1, F64.nan())
  expect heater.restore(Map.of_pairs([good, (comfortable, bad_output)])) fails :out_of_range(_)
  expect heater.restore(Map.of_pairs([good, (overheated, 5.0)])) fails :locked_rule(_)
  expect heater.restore(Map.of_pairs([good, ("if", 5.0)])) fails :unknown_rule("if")
  expect heater == Controller(heating())
}
