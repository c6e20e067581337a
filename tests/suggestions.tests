// README.md's way of showing suggestions while a dosing plant is under manual control.

import fuzzy { Controller, Design }
import ./dosing_plant { lab_plant }
import ./helpers { feed, outputs, receipt }

fn suggest(edit doser: Controller, reading: F64, now: Duration) -> F64 {
  suggestion = doser.decide([("feed", reading)], now)
  doser.pause(now)
  suggestion.command
}

test "suggestions train no rule if each is followed by a pause at the same time" {
  var doser = Controller(Design { ..lab_plant(), response_delay: each(10m, 0m) })
  for minute in 0..=60 {
    expect suggest(edit doser, 5.0, minute * 1m) == 50.0
    doser.learn(1.0, minute * 1m)
  }

  expect doser.report(8.0, 10m, 70m, now: 70m) == receipt([], uncredited: 1.0)
  expect outputs(doser) == [50.0, 50.0]
}

test "one pause isn't enough, since the next decision ends it" {
  var doser = Controller(lab_plant())
  doser.pause(0m)
  for minute in 0..=60 {
    feed(edit doser, 5.0, minute * 1m)
    doser.learn(1.0, minute * 1m)
  }

  expect outputs(doser) == [100.0, 100.0]
}

test "commands that were followed before and after the suggestions still learn" {
  var doser = Controller(lab_plant())
  feed(edit doser, 0.0, 0m)
  for minute in 15..45 { _ = suggest(edit doser, 5.0, minute * 1m) }
  feed(edit doser, 10.0, 45m)
  expect doser.report(8.0, 10m, 70m, now: 70m).uncredited == 0.5
  expect outputs(doser) == [54.0, 54.0]
}

test "a suggestion that no rule covers is still counted as a gap" {
  var doser = Controller(lab_plant())
  expect suggest(edit doser, 30.0, 0m) == 25.0 and doser.gap_count == 1
}
