// Makes a decision each second for weeks, and checks what a long wait costs in time and memory.

import fuzzy { Controller, Design }
import random
import unix { Process }
import ../tests/dosing_plant { plant, with_lumpy_feed }

const day = 24h
const week = 7 * day
const sample_count = 100_000

// This is in bytes, and allows for one huge page. Keeping a month's decisions takes over 100 MB.
const most_growth = 3_000_000

data Wrong { what: Text }

fn doser_with(longest_wait: Duration) -> Controller {
  Controller(Design { ..with_lumpy_feed(plant()), longest_wait })
}

// Returns how long it took to make a decision and give feedback in each of these seconds.
fn run(edit doser: Controller, from: Duration, to: Duration) -> Duration {
  started = Clock.monotonic()
  for second in from.seconds()..to.seconds() {
    _ = doser.decide([("feed", F64(second % 20))], second * 1s)
    doser.learn(F64(second % 3 - 1), second * 1s)
  }

  Clock.monotonic() - started
}

fn peak_memory() -> Int {
  :ok(_, _, bytes) = Process.resource_usage() else fail Wrong { what: "memory can't be measured" }
  bytes
}

fn check_memory() {
  var doser = doser_with(120m)
  _ = run(edit doser, 0s, day)
  after_a_day = peak_memory()
  _ = run(edit doser, day, 30 * day)
  after_a_month = peak_memory()
  Console.print("memory was {after_a_day} bytes after a day, and {after_a_month} after a month")
  if after_a_month > after_a_day + most_growth { fail Wrong { what: "memory grew" } }
}

fn check_results() {
  started = Clock.monotonic()
  var doser = doser_with(week), rng = random.new(1)
  _ = run(edit doser, 0s, week)
  for _ in 0..sample_count {
    measured = rng.below(week.micros()) * 1us
    receipt = doser.report(rng.float() - 0.5, measured, measured, now: week)
    if receipt.credits.is_empty() != (measured < 10m) { fail Wrong { what: "a sample was lost" } }
  }

  taken = Clock.monotonic() - started
  Console.print("a week of decisions and {sample_count} spot samples took {taken}")
  if taken >= 10s { fail Wrong { what: "spot samples are slow" } }

  // A blended sample only has to look at the decisions in its own stretch.
  blending = Clock.monotonic()
  for _ in 0..sample_count {
    began = rng.below((week - 1m).micros()) * 1us
    _ = doser.report(rng.float() - 0.5, began, began + 1m, now: week)
  }

  whole = doser.report(1.0, 0s, week, now: week)
  blended = Clock.monotonic() - blending
  Console.print("{sample_count} samples of a minute and one of the whole week took {blended}")
  if blended >= 10s { fail Wrong { what: "blended samples are slow" } }
  if not (whole.credits.sum(each => each.share) + whole.uncredited).is_near(1.0, 1e-9) {
    fail Wrong { what: "a week's shares don't add up" }
  }
}

// Takes the best of seven days, after the history has filled, in case the machine is busy.
fn time_for_a_day(longest_wait: Duration) -> Duration {
  var doser = doser_with(longest_wait), best = 1h
  _ = run(edit doser, 0s, week)
  for days in 7..14 {
    best = min(best, run(edit doser, days * day, (days + 1) * day))
  }

  best
}

fn check_decisions() {
  short = time_for_a_day(0s)
  long = time_for_a_day(week)
  Console.print("a day of decisions and feedback took {short} with no wait, and {long} with a week")
  if long > short * 5 {
    fail Wrong { what: "a long wait slows decisions or feedback" }
  }
}

fn main() {
  check_memory()  // This comes first, since the peak never goes down.
  check_results()
  check_decisions()
}
