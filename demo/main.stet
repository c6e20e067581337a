// Heats a simulated room whose operator has guessed too low, once with learning and once without.

import fuzzy { Action, Controller, Decision, Design, Input, Term }
import math { tau }

const target = 20.0
const minutes_per_day = 24 * 60
const pipe_minutes = 10

fn heating(learning_rate: F64) -> Design {
  Design {
    inputs: [
      Input {
        name: "room",
        terms: [
          Term { name: "rather cold", shape: :trapezoid(8.0, 10.0, 17.0, 20.0) },
          Term { name: "fine", shape: :triangle(17.0, 20.0, 23.0) },
          Term { name: "warm", shape: :triangle(20.0, 23.0, 25.0) },
          Term { name: "hot", shape: :high(23.0, 25.0) },
        ],
      },
      // This is in degrees an hour.
      Input { name: "trend", terms: [Term { name: "cooling", shape: :low(-1.0, 0.0) }] },
    ],
    // These are percentages of the boiler's power.
    actions: [
      Action { name: "heat a lot", start: 70.0, low: 60.0, high: 100.0 },
      Action { name: "heat firmly", start: 45.0, low: 40.0, high: 80.0 },
      Action { name: "hold", start: 20.0, low: 10.0, high: 70.0 },
      Action { name: "ease off", start: 10.0, low: 0.0, high: 20.0 },
      Action { name: "stop", start: 0.0, low: 0.0, high: 0.0 },
    ],
    rules: [
      "if room is rather cold and trend is cooling then heat a lot",
      "if room is rather cold and trend is not cooling then heat firmly",
      "if room is fine then hold",
      "if room is warm then ease off",
    ],
    locked_rules: ["if room is hot then stop"],
    fallback: 60.0,
    response_delay: pipe_minutes * 1m,
    learning_rate,
  }
}

// The boiler's heat spends some minutes in the pipes before it reaches the room.
type Room {
  minute: Int = 0,
  degrees: F64 = 16.0,
  trend: F64 = 0.0,
  pipes: Deque<F64> = Deque.of(List.filled(pipe_minutes, 0.0)),
}

fn Room.pass_minute(edit self, power: F64) {
  @pipes.push_back(power)
  outside = 2.0 - 4.0 * (tau * F64(@minute) / F64(minutes_per_day)).cos()
  @trend = 0.18 * @pipes.remove(0) - 0.5 * (@degrees - outside)
  @degrees += @trend / 60.0
  @minute += 1
}

// Returns how far the room was from its target, on average.
fn run_day(edit heater: Controller, edit room: Room) -> F64 {
  var total_error = 0.0
  for _ in 0..minutes_per_day {
    now = room.minute * 1m
    error = target - room.degrees
    heater.learn(error, now)
    decision = heater.decide([("room", room.degrees), ("trend", room.trend)], now)
    room.pass_minute(decision.command)
    total_error += error.abs()
  }

  total_error / F64(minutes_per_day)
}

fn column(number: F64, places: Int) -> Text { number.to_fixed(places).pad_start(7) }

fn explain(decision: Decision) {
  for part in decision.contributions {
    Console.print(
      "{column(part.amount, 1)} = {part.share.to_fixed(2)} x {part.output.to_fixed(1)}  {part.rule}"
    )
  }

  for each in decision.uncovered {
    Console.print("  No rule covers {each.input} = {each.reading}.")
  }

  Console.print(
    "{column(decision.command, 1)} is the {if decision.is_gap() { "fallback" } else { "command" }}."
  )
}

fn main() {
  var fixed = Controller(heating(0.0)), fixed_room = Room {}
  var heater = Controller(heating(0.1)), room = Room {}

  Console.print("Mean degrees from {target}:\n  day  fixed  tuned")
  for day in 1..=4 {
    without = run_day(edit fixed, edit fixed_room)
    Console.print("    {day}{column(without, 2)}{column(run_day(edit heater, edit room), 2)}")
  }

  Console.print("\nWhat it learned:\n  start    now")
  for rule in heater.rules {
    note = if rule.is_locked { " (locked)" } else { "" }
    Console.print("{column(rule.action.start, 1)}{column(rule.output, 1)}  {rule.sentence}{note}")
  }

  Console.print("\nAt 18 degrees and cooling:")
  explain(heater.decide([("room", 18.0), ("trend", -0.8)], room.minute * 1m))

  Console.print("\nAt 5 degrees, which nobody wrote a rule for:")
  explain(heater.decide([("room", 5.0), ("trend", -0.8)], room.minute * 1m))
  Console.print("Gaps so far: {heater.gap_count}")
}
