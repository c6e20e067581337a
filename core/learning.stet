// Shares an error out among the rules that are credited with it.

import ./blending { ActiveRule, belong_to, includes }
import ./rules { Rule, are_declared_alike, are_locked_alike }

// Each rule moves in proportion to its share of the command, which is a step of gradient descent.
// A locked rule's share isn't passed on to the others.
pub fn credit(edit rules: List<Rule>, active: [ActiveRule], error: F64, rate: F64) {
  proved require belong_to(active, rules.size) and error.is_finite() and rate.is_finite()

  claim are_credited(old rules, rules, active, error, rate)
  claim if rate >= 0.0 { follow_the_error(old rules, rules, error) }

  for done, each in active {
    invariant are_credited(old rules, rules, active[..done], error, rate)

    rules[each.position].nudge(rate * each.share * error)
  }
}

// Whether the active rules have been nudged, and no others.
pub spec fn are_credited(
  before: [Rule],
  after: [Rule],
  active: [ActiveRule],
  error: F64,
  rate: F64,
) -> Bool {
  are_declared_alike(before, after)
    and are_locked_alike(before, after)
    and (every position, rule in after {
      includes(active, position) or identical(rule, before[position])
    })
    and every each in active {
      each.position < after.size
        and after[each.position].is_nudged(before[each.position], rate * each.share * error)
    }
}

// Whether no output has moved against the error.
pub spec fn follow_the_error(before: [Rule], after: [Rule], error: F64) -> Bool {
  after.size == before.size and every position, rule in after {
    (if error >= 0.0 { rule.output >= before[position].output })
      and if error <= 0.0 { rule.output <= before[position].output }
  }
}

// Whether no output has moved further than this, in either direction.
pub spec fn move_at_most(before: [Rule], after: [Rule], step: F64) -> Bool {
  after.size == before.size and every position, rule in after {
    before[position].output - step <= rule.output <= before[position].output + step
  }
}
