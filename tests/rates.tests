// README.md's guide to choosing a learning rate, on a dosing plant whose right dose is 55.

import fuzzy { Controller, Design }
import ./dosing_plant { lab_plant }

const right_dose = 55.0
const interval = 10m
const decisions_per_day = 144

// There's a decision and a spot sample in each interval. The times are whole numbers of intervals.
data Plant {
  delay: Duration = 10m,
  lab_wait: Duration,
  gain: F64 = 1.0,                 // The change in error that one unit of command makes.
  is_reported_first: Bool = true,  // Whether a result is reported before that minute's decision.
}

// Returns each command.
fn Plant.run(self, learning_rate: F64, days: Int) -> List<F64> {
  var doser = Controller(Design { ..lab_plant(), response_delay: @delay, learning_rate })
  var commands = List<F64>()
  for step in 0..days * decisions_per_day {
    now = step * interval
    if @is_reported_first { @report(edit doser, commands, now) }
    commands.push(doser.decide([("feed", 0.0)], now).command)
    if not @is_reported_first { @report(edit doser, commands, now) }
  }

  commands
}

// Reports the result that's due now, once there is one.
fn Plant.report(self, edit doser: Controller, commands: [F64], now: Duration) {
  sampled = now - @lab_wait
  command = commands.get((sampled - @delay).seconds() / interval.seconds()) else return
  _ = doser.report(@gain * (right_dose - command), sampled, sampled, now)
}

fn has_settled(commands: [F64]) -> Bool {
  commands.last_items(decisions_per_day).all(command => (command - right_dose).abs() <= 0.001)
}

fn swings_between(commands: [F64], low: F64, high: F64) -> Bool {
  last_day = commands.last_items(decisions_per_day)
  last_day.min() == low and last_day.max() == high
}

test "a rate of 0.5 settles if results take 20 minutes, but swings if they take 30" {
  expect has_settled(Plant { lab_wait: 20m }.run(0.5, days: 10))
  expect swings_between(Plant { lab_wait: 30m }.run(0.5, days: 10), 0.0, 100.0)
}

test "the guide's rate for a lab that takes 30 minutes barely overshoots, and settles in a day" {
  commands = Plant { lab_wait: 30m }.run(0.25, days: 2)
  expect commands.all(command => command <= 57.0) and has_settled(commands)
}

test "a product of 1 or less settles, for each of many delays, waits and plants" {
  plant = Plant {
    delay: each(10m, 30m),
    lab_wait: each(0m, 10m, 20m, 60m, 120m),
    gain: each(0.1, 1.0, 8.0),
  }

  error_count = F64((plant.delay + plant.lab_wait).seconds() / interval.seconds())
  commands = plant.run(each(0.5, 1.0) / (plant.gain * error_count), days: 4)
  expect commands.all(command => command <= 57.5) and has_settled(commands)
}

test "with no delay and no wait, one error still has to be counted" {
  plant = Plant { delay: 0m, lab_wait: 0m, is_reported_first: false }
  expect has_settled(plant.run(1.0, days: 2))
  expect swings_between(plant.run(2.0, days: 2), 50.0, 60.0)
}

test "a result that just misses a decision has to be counted as waiting for the next" {
  plant = Plant { lab_wait: 0m, is_reported_first: false }
  expect swings_between(plant.run(1.0, days: 10), 50.0, 60.0)
  expect has_settled(plant.run(0.5, days: 2))
}
