// The dosing plant's design. It isn't a .tests file, so that the scripts in test/ can use it too.

import fuzzy { Action, Design, Input, Range, Term }

pub const thin = "if feed is thin then dose"
pub const thick = "if feed is thick then dose"
pub const lumpy = "if feed is lumpy then flush"

// Thin and thick feed each have a free rule, which starts at 50.
pub fn plant() -> Design {
  Design {
    inputs: [
      Input {
        name: "feed",
        terms: [
          Term { name: "thin", shape: :triangle(-10.0, 0.0, 10.0) },
          Term { name: "thick", shape: :triangle(0.0, 10.0, 20.0) },
        ],
      },
    ],
    actions: [Action { name: "dose", start: 50.0, low: 0.0, high: 100.0 }],
    rules: [thin, thick],
    fallback: 25.0,
    response_delay: 10m,
    learning_rate: 2.0,
  }
}

// The plant with a lab, whose results may take two hours.
pub fn lab_plant() -> Design { Design { ..plant(), longest_wait: 120m } }

// Adds a term for lumpy feed, and a rule for it that's locked at 80.
pub fn with_lumpy_feed(take design: Design) -> Design {
  design.inputs[0].terms.push(Term { name: "lumpy", shape: :triangle(10.0, 20.0, 30.0) })
  design.actions.push(Action { name: "flush", start: 80.0, low: 0.0, high: 100.0 })
  design.locked_rules.push(lumpy)
  design
}

pub fn with_feed_range(take design: Design, low: F64, high: F64) -> Design {
  design.inputs[0].range = Range { low, high }
  design
}

pub fn with_largest_error(take design: Design, largest_error: F64) -> Design {
  design.largest_error = largest_error
  design
}
