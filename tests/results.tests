// Results that come back late from a dosing plant's lab.

import fuzzy { Controller, Design }
import random
import ./dosing_plant { lab_plant, lumpy, plant, thick, thin, with_lumpy_feed }
import ./helpers { cut_short, feed, locked, moved, outputs, receipt }

// Runs the design with lumpy feed added. The feed is thin at each of the first times.
fn after_a_shift(design: Design, first_times: [Duration] = [0m]) -> Controller {
  var doser = Controller(with_lumpy_feed(design))
  for time in first_times { feed(edit doser, 0.0, time) }
  feed(edit doser, 5.0, 20m)
  feed(edit doser, 40.0, 40m)
  feed(edit doser, 15.0, 50m)
  doser.pause(70m)
  feed(edit doser, 10.0, 80m)
  doser
}

test "spot samples go to the decision in force one delay earlier, in any order" {
  var doser = after_a_shift(lab_plant())
  expect doser.report(4.0, 30m, 30m, now: 100m)
    == receipt([moved(thin, 0.5, 50.0, 54.0), moved(thick, 0.5, 50.0, 54.0)])
  expect doser.report(4.0, 29m, 29m, now: 100m) == receipt([moved(thin, 1.0, 54.0, 62.0)])
  expect doser.report(4.0, 9m, 9m, now: 100m) == receipt([], uncredited: 1.0)
  expect outputs(doser) == [62.0, 54.0, 80.0]
}

test "a blended sample is shared by time, and not by the number of decisions" {
  times: List<Duration> = if each(false, true) { [0m] } else { [0m, 1m, 2m, 3m] }
  var doser = after_a_shift(lab_plant(), times)
  expect doser.report(8.0, 10m, 90m, now: 100m) == receipt(
    [moved(thin, 0.375, 50.0, 56.0), moved(thick, 0.25, 50.0, 54.0), locked(lumpy, 0.125, 80.0)],
    uncredited: 0.25,
  )

  expect outputs(doser) == [56.0, 54.0, 80.0] and doser.gap_count == 1
}

test "a blended sample goes by shares, and not by fits" {
  var doser = Controller(Design { ..lab_plant(), rules: [thin] })
  expect doser.decide([("feed", 5.0)], 0m).command == 50.0
  expect doser.decide([("feed", 10.0)], 20m).command == 25.0
  expect doser.report(8.0, 10m, 50m, now: 60m)
    == receipt([moved(thin, 0.5, 50.0, 58.0)], uncredited: 0.5)
}

test "a stretch may begin before the first decision, and leaves out one at its very end" {
  var doser = after_a_shift(lab_plant())
  expect doser.report(4.0, -10m, 30m, now: 100m)
    == receipt([moved(thin, 0.5, 50.0, 54.0)], uncredited: 0.5)
}

test "results stop at the limits, and mix with ordinary feedback" {
  var doser = after_a_shift(lab_plant())
  expect doser.report(100.0, 10m, 90m, now: 100m).credits == [
    cut_short(thin, 0.375, 50.0, 100.0),
    moved(thick, 0.25, 50.0, 100.0),
    locked(lumpy, 0.125, 80.0),
  ]
  doser.learn(-5.0, 100m)
  expect outputs(doser) == [100.0, 90.0, 80.0]
  expect doser.report(-4.0, 29m, 29m, now: 100m) == receipt([moved(thin, 1.0, 100.0, 92.0)])
}

test "a result can be reported until exactly the longest wait after it began" {
  var doser = after_a_shift(lab_plant())
  expect doser.report(1.0, 10m, 90m, now: 131m) fails :too_old
  expect doser.report(1.0, 10m, 10m, now: 130m + 1us) fails :too_old
  expect doser.report(1.0, 10m, 10m, now: 130m) == receipt([moved(thin, 1.0, 50.0, 52.0)])
  expect doser.decide([("feed", 0.0)], 129m) fails :time_went_back
}

test "a refusal gives the first reason that applies, and changes nothing" {
  var doser = after_a_shift(lab_plant())
  expect doser.report(F64.nan(), 60m, 50m, now: 79m) fails :time_went_back
  expect doser.report(F64.nan(), 60m, 50m, now: 100m) fails :error_not_finite
  expect doser.report(-F64.infinity(), 50m, 60m, now: 100m) fails :error_not_finite
  expect doser.report(1.0, 120m, 110m, now: 100m) fails :ends_before_it_begins
  expect doser.report(1.0, -30m, 101m, now: 100m) fails :ends_after_now
  expect doser == after_a_shift(lab_plant())
  feed(edit doser, 0.0, 80m)
  expect Controller(Design { ..lab_plant(), longest_wait: -1m }) fails :bad_longest_wait
}

test "with no wait declared, only a sample that's measured now is accepted" {
  var doser = after_a_shift(plant()), fed_back = after_a_shift(plant())
  expect doser.report(4.0, 100m, 100m, now: 100m) == receipt([moved(thick, 1.0, 50.0, 58.0)])
  fed_back.learn(4.0, 100m)
  expect doser == fed_back
  expect doser.report(4.0, 99m, 99m, now: 100m) fails :too_old
}

test "a rule that's already at its limit is listed, and cut short only if it's pushed further" {
  var doser = after_a_shift(lab_plant())
  expect doser.report(-F64.max_value(), 10m, 10m, 100m).credits == [cut_short(thin, 1.0, 50.0, 0.0)]
  expect doser.report(-1.0, 10m, 10m, 100m).credits == [cut_short(thin, 1.0, 0.0, 0.0)]
  expect doser.report(0.0, 10m, 10m, 100m).credits == [moved(thin, 1.0, 0.0, 0.0)]
}

test "a decision that was replaced at once isn't credited" {
  var doser = Controller(lab_plant())
  feed(edit doser, 0.0, 0m)
  feed(edit doser, 10.0, 5m)
  feed(edit doser, 0.0, 5m)
  expect doser.report(1.0, 10m, 20m, now: 20m) == receipt([moved(thin, 1.0, 50.0, 52.0)])
}

test "a result nudges restored outputs, but nobody from before a restart" {
  var doser = after_a_shift(lab_plant()), restarted = Controller(with_lumpy_feed(lab_plant()))
  doser.restore(Map.of_pairs([(thin, 20.0)]))
  expect doser.report(1.0, 10m, 20m, now: 100m) == receipt([moved(thin, 1.0, 20.0, 22.0)])

  restarted.restore(doser.learned())
  feed(edit restarted, 0.0, 100m)
  expect restarted.report(1.0, 80m, 120m, now: 120m)
    == receipt([moved(thin, 0.25, 22.0, 22.5)], uncredited: 0.75)
}

test "times at the ends of their range aren't clamped" {
  longest = Duration.from_seconds(Int.max_value())
  var doser = Controller(Design { ..lab_plant(), response_delay: longest, longest_wait: longest })
  feed(edit doser, 0.0, -longest)
  expect doser.report(1.0, -longest / 2, longest / 2, now: longest / 2)
    == receipt([moved(thin, 0.5, 50.0, 51.0)], uncredited: 0.5)
  expect doser.report(1.0, -1us, longest, now: longest) fails :too_old
}

// The feed changes every hour, and the lab takes one to six hours over each hour's blended sample.
// Returns how far off the doses were on the last of ten days.
fn run_plant(seed: u64, is_measured_time_given: Bool) -> F64 {
  var doser = Controller(Design { ..lab_plant(), learning_rate: 0.5, longest_wait: 8h })
  var rng = random.new(seed), at_lab = List<(Int, Int, F64)>(), errors = List<F64>()
  for hour in 0..240 {
    now = hour * 1h
    for (due, sampled, error) in at_lab {
      if due != hour { continue }
      if is_measured_time_given {
        _ = doser.report(error, sampled * 1h + 10m, sampled * 1h + 70m, now)
      } else {
        doser.learn(error, now)
      }
    }

    reading = rng.float() * 10.0
    error = 30.0 + 4.0 * reading - doser.decide([("feed", reading)], now).command
    errors.push(error.abs())
    at_lab.push((hour + 2 + rng.below(6), hour, error))
  }

  errors.last_items(24).sum() / 24.0
}

test "a plant learns from late results when it's told when they were measured" {
  // Blaming the wrong rules is a random walk, which now and then ends up near the right doses.
  seeds = List.filled_by(20, seed => u64(seed))
  expect seeds.all(seed => run_plant(seed, is_measured_time_given: true) < 0.5)
  expect seeds.sum(seed => run_plant(seed, is_measured_time_given: false)) / 20.0 > 5.0
}
