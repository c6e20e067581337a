// Shares an error out among the rules that are credited with it.

import ./blending { ActiveRule, belong_to, includes }
import ./errors { Error }
import ./rules { Rule, are_declared_alike, are_locked_alike }

// Refuses an error that can't be true.
pub fn check_error(error: F64, largest_error: F64?) fails Error {
  if not error.is_finite() { fail :error_not_finite }
  if largest_error is some(largest) and error.abs() > largest { fail :error_too_large }
}

// Moves a rule in proportion to its share of the command, which is a step of gradient descent.
// Returns whether its range cut the move short.
pub fn credit_rule(edit rule: Rule, share: F64, error: F64, rate: F64) -> Bool {
  proved require 0.0 <= share <= 1.0 and error.is_finite() and rate.is_finite()

  rule.nudge(rate * share * error)
}

// A locked rule's share isn't passed on to the others.
pub fn credit(edit rules: List<Rule>, active: [ActiveRule], error: F64, rate: F64) {
  proved require belong_to(active, rules.size) and error.is_finite() and rate.is_finite()

  claim are_credited(old rules, rules, active, error, rate)
  claim if rate >= 0.0 { follow_the_error(old rules, rules, error) }

  for done, each in active {
    invariant are_credited(old rules, rules, active[..done], error, rate)

    _ = credit_rule(edit rules[each.position], each.share, error, rate)
  }
}

// Whether the active rules have been nudged, and no others.
pub spec fn are_credited(
  before: [Rule],
  after: [Rule],
  active: [ActiveRule],
  error: F64,
  rate: F64,
) -> Bool {
  are_declared_alike(before, after)
    and are_locked_alike(before, after)
    and (every position, rule in after {
      includes(active, position) or identical(rule, before[position])
    })
    and every each in active {
      each.position < after.size
        and after[each.position].is_nudged(before[each.position], rate * each.share * error)
    }
}

// Whether no output has moved against the error.
pub spec fn follow_the_error(before: [Rule], after: [Rule], error: F64) -> Bool {
  after.size == before.size and every position, rule in after {
    (if error >= 0.0 { rule.output >= before[position].output })
      and if error <= 0.0 { rule.output <= before[position].output }
  }
}

// Whether no output has moved further than this, in either direction.
pub spec fn move_at_most(before: [Rule], after: [Rule], step: F64) -> Bool {
  after.size == before.size
    and every position, rule in after { is_within(rule.output, before[position].output, step) }
}

spec fn is_within(output: F64, start: F64, step: F64) -> Bool {
  start - step <= output <= start + step
}

// No share is above 1, and rounding never puts two products or sums in the opposite order.
pub proof fn moves_are_limited(
  before: [Rule],
  after: [Rule],
  active: [ActiveRule],
  error: F64,
  rate: F64,
  largest_error: F64?,
) {
  require belong_to(active, before.size) and are_credited(before, after, active, error, rate)
  require rate.is_finite() and rate >= 0.0
  require if largest_error is some(largest) { largest.is_finite() and -largest <= error <= largest }

  claim if largest_error is some(largest) { move_at_most(before, after, rate * largest) }

  if largest_error is some(largest) {
    prove every each in active {
      is_within(after[each.position].output, before[each.position].output, rate * largest)
    } by {
      step_is_limited(before[each.position].output, rate, each.share, error, largest)
    }
  }
}

proof fn step_is_limited(output: F64, rate: F64, share: F64, error: F64, largest: F64) {
  require output.is_finite(), rate.is_finite(), rate >= 0.0, 0.0 <= share <= 1.0
  require largest.is_finite(), -largest <= error <= largest

  claim is_within(output + rate * share * error, output, rate * largest)
  claim is_within(output, output, rate * largest)

  prove 0.0 <= rate * share <= rate
  prove rate * share * error <= rate * share * largest <= rate * largest
  prove rate * share * error >= rate * share * -largest >= rate * -largest
  prove -(rate * largest) <= rate * share * error
  prove output + -(rate * largest) <= output + rate * share * error
  prove output + -(rate * largest) == output - rate * largest
}
