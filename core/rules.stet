// A rule and its output. Only this module can write an output.

import ./conditions { Condition }
import ./design { Action }

pub type Rule {
  pub readonly sentence: Text,
  internal readonly conditions: List<Condition>,
  pub readonly action: Action,
  pub readonly is_locked: Bool,
  pub readonly output: F64,
}
  claim @action.is_valid() and @action.low <= @output <= @action.high
  claim if @is_locked { identical(@output, @action.start) }

internal fn Rule.new(
  sentence: Str,
  take conditions: List<Condition>,
  take action: Action,
  is_locked: Bool,
) -> Rule {
  proved require action.is_valid()

  Rule { sentence, conditions, output: action.start, action, is_locked }
}
