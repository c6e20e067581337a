// Blends the rules that apply into one command, which is a weighted mean of their outputs.

import ./conditions { are_met, are_sound, fit_all, is_weakest_fit }
import ./rules { Rule }
import ./sums { equal_terms }

// A rule that applies, by its position. `share` is its part of the total fit of all such rules.
pub data ActiveRule { position: Size, share: F64 }

// What one rule put into a command.
pub data Contribution {
  rule: Text,
  fit: F64,     // How well the rule applies, which is above 0 and at most 1.
  share: F64,   // Its part of the total fit. A command's shares add up to 1.
  output: F64,  // What the rule asks for.
  amount: F64,  // share * output. A command is the sum of these.
}

// The rules that apply to some readings, as feedback will need them and as the caller sees them.
pub data Weighed { active: List<ActiveRule>, contributions: List<Contribution> }

// Unless this is inlined, a decision among a few rules takes about 5% longer.
pub inline fn weigh(rules: [Rule], readings: [F64]) -> Weighed {
  proved require every rule in rules { are_sound(rule.conditions, readings.size) }
  proved require every reading in readings { reading.is_finite() }

  claim are_those_that_apply(result.active, rules, readings)
  claim are_made_by(result.contributions, result.active, rules, readings)
  claim are_weighted_by_fit(result.contributions)

  var fits = List<(Size, F64)>(), total = 0.0
  for position, rule in rules {
    invariant total >= 0.0 and identical(total, fits.sum(each => each.1))
    invariant every later in 0..fits.size {
      every earlier in 0..later { fits[earlier].0 < fits[later].0 }
    }

    invariant every (at, fit) in fits { at < position and 0.0 < fit <= 1.0 and fit <= total }
    invariant every (at, fit) in fits { is_weakest_fit(fit, rules[at].conditions, readings) }
    invariant every at in 0..position {
      (any each in fits { each.0 == at }) == are_met(rules[at].conditions, readings)
    }

    fit = fit_all(rule.conditions, readings)
    if fit > 0.0 {
      fits.push((position, fit))
      total += fit
    }
  }

  // A search only just finds the range of a share, unless it's a step of its own.
  prove every (_, fit) in fits { 0.0 <= fit / total <= 1.0 }
  active = fits.map(((position, fit)) => ActiveRule { position, share: fit / total })
  contributions = fits.map(((position, fit)) => contribution(rules[position], fit, fit / total))
  proof equal_terms(contributions, fits, each => each.fit, each => each.1)
  Weighed { active, contributions }
}

fn contribution(rule: Rule, fit: F64, share: F64) -> Contribution {
  Contribution { rule: rule.sentence, fit, share, output: rule.output, amount: share * rule.output }
}

// Whether these are just the rules that apply to the readings, in order.
pub spec fn are_those_that_apply(active: [ActiveRule], rules: [Rule], readings: [F64]) -> Bool {
  belong_to(active, rules.size) and every position, rule in rules {
    includes(active, position) == are_met(rule.conditions, readings)
  }
}

// Whether these are among that many rules, with none twice.
pub spec fn belong_to(active: [ActiveRule], rule_count: Int) -> Bool {
  (every each in active { each.position < rule_count and 0.0 <= each.share <= 1.0 })
    and every later in 0..active.size {
      every earlier in 0..later { active[earlier].position < active[later].position }
    }
}

pub spec fn includes(active: [ActiveRule], position: Int) -> Bool {
  any each in active { each.position == position }
}

// Whether there's a contribution for each active rule, with its share, its output, and the fit of
// its weakest condition.
pub spec fn are_made_by(
  contributions: [Contribution],
  active: [ActiveRule],
  rules: [Rule],
  readings: [F64],
) -> Bool {
  contributions.size == active.size and every at, each in contributions {
    rules.get(active[at].position) is some(rule)
      and each.rule == rule.sentence
      and identical(each.output, rule.output)
      and is_weakest_fit(each.fit, rule.conditions, readings)
      and identical(each.share, active[at].share)
  }
}

// Whether each share is its fit's part of the total, and each amount is that part of its output.
pub spec fn are_weighted_by_fit(contributions: [Contribution]) -> Bool {
  every each in contributions {
    0.0 < each.fit <= 1.0
      and identical(each.share, each.fit / contributions.sum(other => other.fit))
      and identical(each.amount, each.share * each.output)
  }
}

// Returns none if no rule contributes.
pub fn blend(contributions: [Contribution]) -> F64? {
  proved require every each in contributions { each.output.is_finite() and each.amount.is_finite() }

  claim (result is none) == contributions.is_empty()
  claim if result is some(command) { is_between_outputs(command, contributions) }
  claim if result is some(command) { is_clamped_sum(command, contributions) }

  first = try contributions.first()
  var sum = 0.0, lowest = first.output, highest = first.output
  for done, each in contributions {
    invariant not sum.is_nan() and lowest <= highest
    invariant identical(sum, contributions[..done].sum(other => other.amount))
    invariant every other in contributions[..done] { lowest <= other.output <= highest }
    invariant any other in contributions { other.output == lowest }
    invariant any other in contributions { other.output == highest }

    sum += each.amount
    lowest = min(lowest, each.output)
    highest = max(highest, each.output)
  }

  // Rounding can take the sum just past every output, as when all of them are at the same limit.
  sum.clamp(lowest, highest)
}

pub spec fn is_between_outputs(command: F64, contributions: [Contribution]) -> Bool {
  (any each in contributions { each.output <= command })
    and any each in contributions { command <= each.output }
}

// Whether the command is the sum of the amounts, or else is an output at the end that the sum
// passed.
pub spec fn is_clamped_sum(command: F64, contributions: [Contribution]) -> Bool {
  sum = contributions.sum(each => each.amount)
  command == sum
    or (command < sum and every each in contributions { each.output <= command })
    or (command > sum and every each in contributions { each.output >= command })
}
