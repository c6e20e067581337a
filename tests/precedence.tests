// Which mistake a refusal names, when a design or a set of readings has several.

import fuzzy { Controller, Design }
import ./dosing_plant { lab_plant, with_feed_range }
import ./helpers { feed }

fn refusal_of(design: Design) -> Text {
  _ = Controller(design) catch e { return "{e}" }
  "accepted"
}

fn refusal_at(edit doser: Controller, readings: [(Str, F64)], now: Duration) -> Text {
  _ = doser.decide(readings, now) catch e { return "{e}" }
  "accepted"
}

test "a repeated rule comes before a bad fallback, and that before a bad sentence" {
  var design = Design { ..lab_plant(), rules: ["dose"] }
  expect Controller(design) fails :bad_sentence("dose")
  design.fallback = F64.nan()
  expect Controller(design) fails :bad_fallback
  design.rules.push("dose")
  expect refusal_of(design) == "'dose' is declared twice"
}

test "a rule's twin is refused as a repeat, before either is found to have an unknown term" {
  var design = Design { ..lab_plant(), rules: ["if feed is wet and feed is thin then dose"] }
  expect Controller(design) fails :unknown_term(_, "wet")

  twin = "if feed is thin and feed is wet then dose"
  design.rules.push(twin)
  expect Controller(design) fails :duplicate(refused) and refused == twin
}

test "the time comes before an unknown input, and that or a repeat before an input's range" {
  var doser = Controller(with_feed_range(lab_plant(), -10.0, 40.0))
  feed(edit doser, 5.0, 10m)
  expect refusal_at(edit doser, [("feed", 9999.0), ("speed", 1.0)], 9m)
    == "the time is earlier than one that was given before"
  expect refusal_at(edit doser, [("feed", 9999.0), ("speed", 1.0)], 10m)
    == "there's no input 'speed'"
  expect refusal_at(edit doser, [("feed", 9999.0), ("feed", 5.0)], 10m)
    == "'feed' has more than one reading"
  expect refusal_at(edit doser, [], 10m) == "'feed' has no reading"
}
