// Proves that a command depends on the rules' conditions and outputs, and not on their locks.

import ./blending {
  Contribution, are_made_by, are_those_that_apply, are_weighted_by_fit, includes,
  is_between_outputs, is_clamped_sum,
}
import ./controller { Controller }
import ./sums { equal_terms }

// Two controllers of one design that have decided on the same readings found the same rules, and
// the same fits.
pub proof fn fits_agree(
  first: Controller,
  first_parts: [Contribution],
  second: Controller,
  second_parts: [Contribution],
  readings: [(Str, F64)],
  time: Int,
) {
  spec a = first.active_at(time)
  spec b = second.active_at(time)
  spec values = first.arranged(readings)

  require second.has_design_of(first)
  require are_those_that_apply(a, first.rules, values)
  require are_those_that_apply(b, second.rules, values)
  require are_made_by(first_parts, a, first.rules, values)
  require are_made_by(second_parts, b, second.rules, values)
  require are_weighted_by_fit(first_parts), are_weighted_by_fit(second_parts)

  claim a.size == b.size
  claim every at, each in a {
    each.position == b[at].position and first_parts[at].fit == second_parts[at].fit
  }

  // The second has all of the first's rules.
  prove every each in a { includes(b, each.position) }

  // The first has all of the second's too, and both are in order.
  prove every each in b { includes(a, each.position) }
  same_members_sorted(a.map(each => each.position), b.map(each => each.position), (x, y) => x < y)
}

// The same fits and outputs leave room for only one command.
pub proof fn commands_agree(a: [Contribution], b: [Contribution], a_command: F64, b_command: F64) {
  require a.size == b.size
  require every at, each in a {
    each.fit == b[at].fit and identical(each.output, b[at].output)
  }

  require are_weighted_by_fit(a), are_weighted_by_fit(b)
  require is_clamped_sum(a_command, a), is_between_outputs(a_command, a)
  require is_clamped_sum(b_command, b), is_between_outputs(b_command, b)

  claim a_command == b_command

  equal_terms(a, b, each => each.fit, each => each.fit)
  equal_terms(a, b, each => each.amount, each => each.amount)
}
