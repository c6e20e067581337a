// Proves that a command depends on the rules' conditions and outputs, and not on their locks.

import ./blending {
  ActiveRule, Contribution, are_made_by, are_weighted_by_fit, belong_to, includes,
  is_between_outputs, is_clamped_sum,
}
import ./conditions { are_met, is_weakest_fit }
import ./controller { Controller }
import ./rules { Rule }
import ./sums { equal_terms }

// Whether these are just the rules that apply to the readings, each with its fit.
spec fn are_found(active: [ActiveRule], rules: [Rule], readings: [F64]) -> Bool {
  belong_to(active, rules.size)
    and (every position, rule in rules {
      includes(active, position) == are_met(rule.conditions, readings)
    })
    and every each in active {
      is_weakest_fit(each.fit, rules[each.position].conditions, readings)
    }
}

// Two controllers of one design that have decided on the same readings found the same rules.
pub proof fn fits_agree(first: Controller, second: Controller, readings: [(Str, F64)], time: Int) {
  spec a = first.active_at(time)
  spec b = second.active_at(time)

  require second.has_design_of(first)
  require are_found(a, first.rules, first.arranged(readings))
  require are_found(b, second.rules, first.arranged(readings))

  claim a.size == b.size
  claim every at, each in a { each.position == b[at].position and each.fit == b[at].fit }

  // Each has the other's rules, and both are in order.
  prove every each in a { includes(b, each.position) }
  prove every each in b { includes(a, each.position) }
  same_members_sorted(a.map(each => each.position), b.map(each => each.position), (x, y) => x < y)
}

// The same fits and outputs leave room for only one command.
pub proof fn commands_agree(a: [Contribution], b: [Contribution], a_command: F64, b_command: F64) {
  require a.size == b.size
  require every at, each in a {
    each.fit == b[at].fit and identical(each.output, b[at].output)
  }

  require are_weighted_by_fit(a), are_weighted_by_fit(b)
  require is_clamped_sum(a_command, a), is_between_outputs(a_command, a)
  require is_clamped_sum(b_command, b), is_between_outputs(b_command, b)

  claim a_command == b_command

  equal_terms(a, b, each => each.fit, each => each.fit)
  equal_terms(a, b, each => each.amount, each => each.amount)
}
