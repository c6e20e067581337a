// A dosing plant that several files of tests share.

import fuzzy { Action, Controller, Credit, Design, Input, Term }

pub const thin = "if feed is thin then dose"
pub const thick = "if feed is thick then dose"
pub const lumpy = "if feed is lumpy then flush"

// This leaves out the longest wait.
pub fn impatient() -> Design {
  Design {
    inputs: [
      Input {
        name: "feed",
        terms: [
          Term { name: "thin", shape: :triangle(-10.0, 0.0, 10.0) },
          Term { name: "thick", shape: :triangle(0.0, 10.0, 20.0) },
          Term { name: "lumpy", shape: :triangle(10.0, 20.0, 30.0) },
        ],
      },
    ],
    actions: [
      Action { name: "dose", start: 50.0, low: 0.0, high: 100.0 },
      Action { name: "flush", start: 80.0, low: 0.0, high: 100.0 },
    ],
    rules: [thin, thick],
    locked_rules: [lumpy],
    fallback: 25.0,
    response_delay: 10m,
    learning_rate: 2.0,
  }
}

pub fn dosing() -> Design { Design { ..impatient(), longest_wait: 120m } }

// This leaves out lumpy feed.
pub fn thin_or_thick() -> Design {
  var design = Design { ..dosing(), locked_rules: [] }
  design.inputs[0].terms.retain(term => term.name != "lumpy")
  design
}

pub fn feed(edit doser: Controller, reading: F64, now: Duration) {
  _ = doser.decide([("feed", reading)], now)
}

pub fn outputs(doser: Controller) -> List<F64> { doser.rules.map(rule => rule.output) }

pub fn moved(rule: Str, share: F64, before: F64, after: F64) -> Credit {
  Credit { rule, share, before, after, is_locked: false, is_cut_short: false }
}

pub fn cut_short(rule: Str, share: F64, before: F64, after: F64) -> Credit {
  Credit { ..moved(rule, share, before, after), is_cut_short: true }
}
