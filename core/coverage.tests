import ./controller { Controller }
import ./design { Design }
import ./heater { at, chilly, comfortable, heating }

fn uncovered_by(rules: [Text], room: F64, trend: F64) -> List<Uncovered> {
  var heater = Controller(Design { ..heating(), rules, locked_rules: [] })
  heater.decide(at(room, trend), 0s).uncovered
}

test "nothing is uncovered when a rule has a condition for each reading" {
  expect uncovered_by([chilly], 14.0, -1.0).is_empty()
}

test "a gap returns every reading, with the words for the missing rule" {
  expect uncovered_by([chilly, comfortable], 14.0, 1.0) == [
    Uncovered { input: "room", reading: 14.0, terms: ["rather cold"] },
    Uncovered { input: "trend", reading: 1.0, terms: [] },
  ]
}

test "readings that are covered apart but not together are returned" {
  rules: List<Text> = [chilly, "if room is hot and trend is not cooling then stop heating"]
  expect uncovered_by(rules, 22.0, -1.0) == [
    Uncovered { input: "room", reading: 22.0, terms: ["fine", "hot"] },
    Uncovered { input: "trend", reading: -1.0, terms: ["cooling"] },
  ]
}

test "a reading that no condition meets is returned even though a rule applies" {
  expect uncovered_by([chilly, comfortable], 20.0, 1.0)
    == [Uncovered { input: "trend", reading: 1.0, terms: [] }]
}

test "a reading is covered by a condition of a rule that doesn't apply" {
  expect uncovered_by([chilly, comfortable], 20.0, -1.0).is_empty()
}

test "a `not` covers what's outside its term" {
  expect uncovered_by(["if room is fine and trend is not cooling then heat a lot"], 20.0, 9.0)
    .is_empty()
}
