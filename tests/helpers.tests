// Short ways to run a controller and to say what it should have done.

import fuzzy { Controller, Credit, Receipt }

// Has the dosing plant's controller make a decision.
pub fn feed(edit doser: Controller, reading: F64, now: Duration) {
  _ = doser.decide([("feed", reading)], now)
}

pub fn outputs(controller: Controller) -> List<F64> { controller.rules.map(rule => rule.output) }

pub fn receipt(take credits: List<Credit>, uncredited: F64 = 0.0) -> Receipt {
  Receipt { credits, uncredited }
}

pub fn moved(rule: Str, share: F64, before: F64, after: F64) -> Credit {
  Credit { rule, share, before, after, is_locked: false, is_cut_short: false }
}

pub fn cut_short(rule: Str, share: F64, before: F64, after: F64) -> Credit {
  Credit { ..moved(rule, share, before, after), is_cut_short: true }
}

pub fn locked(rule: Str, share: F64, output: F64) -> Credit {
  Credit { ..moved(rule, share, output, output), is_locked: true }
}
