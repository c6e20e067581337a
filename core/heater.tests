// The heater that core's tests share. Its numbers are chosen so that their sums are exact.

import ./design { Action, Design, Input, Term }

pub const chilly = "if room is rather cold and trend is cooling then heat a lot"
pub const recovering = "if room is rather cold and trend is not cooling then heat a little"
pub const comfortable = "if room is fine then heat a little"
pub const overheated = "if room is hot then stop heating"

// No term covers a room that's at 10 degrees or less.
pub fn heating() -> Design {
  Design {
    inputs: [
      Input {
        name: "room",
        terms: [
          Term { name: "rather cold", shape: :trapezoid(10.0, 12.0, 16.0, 20.0) },
          Term { name: "fine", shape: :triangle(16.0, 20.0, 24.0) },
          Term { name: "hot", shape: :high(20.0, 24.0) },
        ],
      },
      Input { name: "trend", terms: [Term { name: "cooling", shape: :low(-1.0, 0.0) }] },
    ],
    actions: [
      Action { name: "heat a lot", start: 80.0, low: 60.0, high: 100.0 },
      Action { name: "heat a little", start: 40.0, low: 10.0, high: 60.0 },
      Action { name: "stop heating", start: 0.0, low: 0.0, high: 10.0 },
    ],
    rules: [chilly, recovering, comfortable],
    locked_rules: [overheated],
    fallback: 25.0,
    response_delay: 10s,
    learning_rate: 2.0,
  }
}

pub fn at(room: F64, trend: F64) -> List<(Str, F64)> { [("room", room), ("trend", trend)] }
