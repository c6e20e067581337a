// Numbers that a dosing plant's design says can't be true.

import fuzzy { Controller, Design, Input, Range, Uncovered }
import ./dosing_plant { lab_plant, thin, with_feed_range, with_largest_error }
import ./helpers { cut_short, feed, locked, moved, outputs, receipt }

test "a wild error is refused and changes nothing, but one of just the largest size is accepted" {
  var doser = Controller(with_largest_error(lab_plant(), 20.0))
  feed(edit doser, 5.0, 0m)
  before = doser
  expect doser.report(80.0, 10m, 10m, now: 60m) fails :error_too_large
  expect doser.report(-80.0, 10m, 10m, now: 60m) fails :error_too_large
  expect doser.learn(20.5, 60m) fails :error_too_large
  expect outputs(doser) == [50.0, 50.0] and doser == before

  _ = doser.report(20.0, 10m, 10m, now: 50m)
  expect outputs(doser) == [70.0, 70.0]
  doser.learn(-20.0, 50m)
  expect outputs(doser) == [50.0, 50.0]
}

test "too large comes after not finite, and before the reasons about a measurement's times" {
  var doser = Controller(with_largest_error(lab_plant(), 20.0))
  feed(edit doser, 5.0, 30m)
  expect doser.learn(80.0, 29m) fails :time_went_back
  expect doser.learn(80.0, 30m) fails :error_too_large  // It would be credited to nobody.
  expect doser.learn(F64.infinity(), 30m) fails :error_not_finite
  expect doser.report(80.0, 20m, 20m, now: 29m) fails :time_went_back
  expect doser.report(F64.infinity(), 40m, 40m, now: 60m) fails :error_not_finite
  expect doser.report(80.0, 50m, 40m, now: 60m) fails :error_too_large
  expect doser.report(80.0, 40m, 70m, now: 60m) fails :error_too_large
  expect doser.report(80.0, 40m, 40m, now: 200m) fails :error_too_large
  expect doser.report(8.0, 40m, 40m, now: 200m) fails :too_old
}

test "an impossible reading is refused, even where a rule would cover it, but the ends aren't" {
  var design = with_feed_range(lab_plant(), -10.0, 40.0)
  design.rules = ["if feed is not thick then dose"]
  var doser = Controller(design)
  for reading in [9999.0, 40.5, -10.5] {
    expect doser.decide([("feed", reading)], 0m) fails :reading_out_of_range("feed")
  }

  expect doser.decide([("feed", F64.infinity())], 0m) fails :reading_not_finite("feed")
  expect doser == Controller(design)
  expect doser.decide([("feed", 40.0)], 0m).command == 50.0
  expect doser.decide([("feed", -10.0)], 0m).command == 50.0
  expect doser.gap_count == 0
}

test "an impossible reading is neither a gap nor a pause" {
  var doser = Controller(with_feed_range(lab_plant(), -10.0, 40.0))
  feed(edit doser, 0.0, 0m)
  expect doser.decide([("feed", 9999.0)], 5m) fails :reading_out_of_range("feed")
  expect doser.gap_count == 0

  doser.learn(4.0, 15m)
  expect outputs(doser) == [58.0, 50.0]
  expect doser.decide([("feed", 30.0)], 15m).command == 25.0 and doser.gap_count == 1
}

test "a range may be a single reading, and terms may reach beyond it" {
  var doser = Controller(with_feed_range(lab_plant(), 5.0, 5.0))
  expect doser.decide([("feed", 5.0)], 0m).command == 50.0
  expect doser.decide([("feed", 6.0)], 0m) fails :reading_out_of_range("feed")
}

test "with no limits declared, any finite error or reading is believed" {
  var doser = Controller(lab_plant())
  feed(edit doser, 5.0, 0m)
  _ = doser.report(80.0, 10m, 10m, now: 60m)
  expect outputs(doser) == [100.0, 100.0]
  expect doser.decide([("feed", 9999.0)], 60m).command == 25.0 and doser.gap_count == 1
}

test "an input that no rule mentions keeps its range, and is uncovered without being a gap" {
  var design = lab_plant()
  design.inputs.push(Input { name: "speed", terms: [], range: Range { low: 0.0, high: 3.0 } })
  var doser = Controller(design)
  expect doser.decide([("feed", 5.0), ("speed", 4.0)], 0m) fails fuzzy.Error(e)
    and "{e}" == "the reading of 'speed' is outside its range"

  decision = doser.decide([("feed", 5.0), ("speed", 3.0)], 0m)
  expect decision.command == 50.0 and doser.gap_count == 0
  expect decision.uncovered == [Uncovered { input: "speed", reading: 3.0, terms: [] }]
}

test "an impossible reading doesn't end a sample's stretch, and a repeated result counts again" {
  var doser = Controller(with_feed_range(lab_plant(), -10.0, 40.0))
  feed(edit doser, 0.0, 0m)
  expect doser.decide([("feed", 9999.0)], 20m) fails :reading_out_of_range("feed")
  doser.pause(30m)
  expect doser.report(8.0, 10m, 50m, now: 60m)
    == receipt([moved(thin, 0.75, 50.0, 62.0)], uncredited: 0.25)
  expect doser.report(8.0, 10m, 50m, now: 60m)
    == receipt([moved(thin, 0.75, 62.0, 74.0)], uncredited: 0.25)
}

test "the largest error doesn't limit restoring, and still holds once the rule is locked" {
  var doser = Controller(with_largest_error(lab_plant(), 1.0))
  feed(edit doser, 0.0, 0m)
  doser.restore(Map.of_pairs([(thin, 98.0)]))
  expect doser.report(1.0, 10m, 10m, now: 10m).credits == [moved(thin, 1.0, 98.0, 100.0)]
  expect doser.report(1.0, 10m, 10m, now: 10m).credits == [cut_short(thin, 1.0, 100.0, 100.0)]

  doser.lock(thin)
  expect doser.report(1.0, 10m, 10m, now: 10m).credits == [locked(thin, 1.0, 100.0)]
  expect doser.report(2.0, 10m, 10m, now: 10m) fails :error_too_large
}
