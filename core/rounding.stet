// Proves how little rounding can come between a command and the sum of its contributions. Nothing
// here runs.

import ./blending { Contribution, are_weighted_by_fit, is_between_outputs, is_clamped_sum }
import ./sums { last_term }

// The prover only follows rounding in numbers that are neither huge nor tiny, and these are the
// limits that it needs. They aren't limits on a design.
const most_rules = 1_000_000_000
const tiny = 1e-30
const huge = 1e30

// Whether the shares add up to 1, give or take 4e-15 for each.
pub spec fn shares_add_up(parts: [Contribution]) -> Bool {
  if is_in_reach(parts) { (share_sum(parts) - 1.0).abs() <= F64(parts.size) * 4e-15 }
}

// Whether the amounts add up to the command, give or take 1e-13 of `scale` for each, where `scale`
// is any number that no output exceeds in size.
pub spec fn amounts_add_up(parts: [Contribution], command: F64, scale: F64) -> Bool {
  if is_in_reach(parts) and is_scale_of(parts, scale) {
    (amount_sum(parts) - command).abs() <= F64(parts.size) * 1e-13 * scale
  }
}

spec fn is_in_reach(parts: [Contribution]) -> Bool {
  parts.size <= most_rules and any part in parts { part.fit >= tiny }
}

spec fn is_scale_of(parts: [Contribution], scale: F64) -> Bool {
  tiny <= scale <= huge and every part in parts { -scale <= part.output <= scale }
}

spec fn fit_sum(parts: [Contribution]) -> F64 { parts.sum(part => part.fit) }
spec fn share_sum(parts: [Contribution]) -> F64 { parts.sum(part => part.share) }
spec fn amount_sum(parts: [Contribution]) -> F64 { parts.sum(part => part.amount) }

// The shares so far stay close to the fits so far over their total, which ends at 1.
pub proof fn shares_make_one(parts: [Contribution]) {
  require are_weighted_by_fit(parts)

  claim shares_add_up(parts)

  if is_in_reach(parts) {
    fits_grow(parts, parts.size)
    shares_follow_fits(parts, parts.size)
    prove fit_sum(parts) / fit_sum(parts) == 1.0
  }
}

proof fn fits_grow(parts: [Contribution], done: Int) {
  require every part in parts { 0.0 < part.fit <= 1.0 }
  require 0 <= done <= parts.size <= most_rules
  decreases done

  claim 0.0 <= fit_sum(parts[..done]) <= 2.0 * F64(done)
  claim every part in parts[..done] { part.fit <= fit_sum(parts[..done]) }

  if done > 0 {
    fits_grow(parts, done - 1)
    last_term(parts, done - 1, part => part.fit)
  }
}

proof fn fits_stay_within_total(parts: [Contribution], done: Int) {
  require every part in parts { 0.0 < part.fit <= 1.0 }
  require 0 <= done <= parts.size <= most_rules
  decreases parts.size - done

  claim fit_sum(parts[..done]) <= fit_sum(parts)

  fits_grow(parts, done)
  if done < parts.size {
    fits_stay_within_total(parts, done + 1)
    last_term(parts, done, part => part.fit)
  } else {
    prove identical(parts[..done], parts)
  }
}

proof fn shares_follow_fits(parts: [Contribution], done: Int) {
  require are_weighted_by_fit(parts), 0 <= done <= parts.size <= most_rules
  require tiny <= fit_sum(parts) <= 2e9
  decreases done

  claim (share_sum(parts[..done]) - fit_sum(parts[..done]) / fit_sum(parts)).abs()
    <= F64(done) * 4e-15

  if done > 0 {
    at = done - 1
    shares_follow_fits(parts, at)
    fits_grow(parts, at)
    fits_stay_within_total(parts, at)
    fits_stay_within_total(parts, done)
    last_term(parts, at, part => part.fit)
    last_term(parts, at, part => part.share)
    one_more_share(share_sum(parts[..at]), fit_sum(parts[..at]), parts[at].fit, fit_sum(parts), at)
  }
}

proof fn one_more_share(shares: F64, fits: F64, fit: F64, total: F64, done: Int) {
  require 0.0 <= fits <= total, 0.0 < fit <= 1.0, fits + fit <= total, tiny <= total <= 2e9
  require 0 <= done <= most_rules, (shares - fits / total).abs() <= F64(done) * 4e-15

  claim (shares + fit / total - (fits + fit) / total).abs() <= F64(done + 1) * 4e-15

  prove 0.0 <= fits / total <= 1.0
  prove 0.0 <= fit / total <= 1.0
  prove 0.0 <= (fits + fit) / total <= 1.0
  prove ((fits + fit) / total - fits / total - fit / total).abs() <= 1e-15
  prove -1.0 <= shares <= 2.0
}

// A command only differs from the sum if it's the highest output or the lowest. The amounts so far
// then hardly pass the command times the shares so far, and those end close to 1.
pub proof fn amounts_make_command(parts: [Contribution], command: F64, scale: F64) {
  require are_weighted_by_fit(parts), every part in parts { 0.0 <= part.share <= 1.0 }
  require is_clamped_sum(command, parts), is_between_outputs(command, parts)

  claim amounts_add_up(parts, command, scale)

  if is_in_reach(parts) and is_scale_of(parts, scale) {
    shares_make_one(parts)
    amounts_follow_shares(parts, parts.size, command, scale)
    all_amounts(amount_sum(parts), share_sum(parts), command, scale, parts.size)
  }
}

proof fn shares_stay_small(parts: [Contribution], done: Int) {
  require are_weighted_by_fit(parts), every part in parts { 0.0 <= part.share <= 1.0 }
  require is_in_reach(parts), 0 <= done <= parts.size
  decreases done

  claim 0.0 <= share_sum(parts[..done]) <= 1.5

  fits_grow(parts, parts.size)
  prove identical(parts[..parts.size], parts)
  fits_grow(parts, done)
  fits_stay_within_total(parts, done)
  shares_follow_fits(parts, done)
  prove 0.0 <= fit_sum(parts[..done]) / fit_sum(parts) <= 1.0
  if done > 0 {
    shares_stay_small(parts, done - 1)
    last_term(parts, done - 1, part => part.share)
  }
}

// How far rounding can have taken a sum of that many amounts.
spec fn slack(count: Int, scale: F64) -> F64 { F64(count) * 4e-14 * scale }

proof fn amounts_follow_shares(parts: [Contribution], done: Int, limit: F64, scale: F64) {
  require are_weighted_by_fit(parts), every part in parts { 0.0 <= part.share <= 1.0 }
  require is_in_reach(parts), is_scale_of(parts, scale)
  require 0 <= done <= parts.size, -scale <= limit <= scale
  decreases done

  spec amounts = amount_sum(parts[..done])
  spec shares = share_sum(parts[..done])

  claim amounts.abs() <= 2.0 * scale
  claim amounts <= scale * shares + slack(done, scale)
  claim -scale * shares <= amounts + slack(done, scale)
  claim if every part in parts { part.output <= limit } {
    amounts <= limit * shares + slack(done, scale)
  }

  claim if every part in parts { part.output >= limit } {
    limit * shares <= amounts + slack(done, scale)
  }

  shares_stay_small(parts, done)
  if done > 0 {
    at = done - 1
    amounts_follow_shares(parts, at, limit, scale)
    shares_stay_small(parts, at)
    last_term(parts, at, part => part.share)
    last_term(parts, at, part => part.amount)
    one_more_amount(amount_sum(parts[..at]), share_sum(parts[..at]), parts[at], limit, scale, at)
    one_more_amount(amount_sum(parts[..at]), share_sum(parts[..at]), parts[at], scale, scale, at)
    one_more_amount(amount_sum(parts[..at]), share_sum(parts[..at]), parts[at], -scale, scale, at)
    amounts_stay_small(amounts, shares, scale, done)
  } else {
    prove amounts == 0.0 and shares == 0.0 and slack(done, scale) == 0.0
  }
}

proof fn amounts_stay_small(amounts: F64, shares: F64, scale: F64, done: Int) {
  require tiny <= scale <= huge, 0.0 <= shares <= 1.5, 0 <= done <= most_rules
  require amounts.abs() <= 4.0 * scale
  require amounts <= scale * shares + slack(done, scale)
  require -scale * shares <= amounts + slack(done, scale)

  claim amounts.abs() <= 2.0 * scale
}

proof fn one_more_amount(
  amounts: F64,
  shares: F64,
  part: Contribution,
  limit: F64,
  scale: F64,
  done: Int,
) {
  require tiny <= scale <= huge, -scale <= part.output <= scale, -scale <= limit <= scale
  require 0.0 <= part.share <= 1.0, identical(part.amount, part.share * part.output)
  require 0.0 <= shares <= 1.5, amounts.abs() <= 2.0 * scale, 0 <= done <= most_rules

  spec next = amounts + part.amount
  spec bound = limit * shares
  spec next_bound = limit * (shares + part.share)

  claim next.abs() <= 4.0 * scale
  claim if part.output <= limit and amounts <= bound + slack(done, scale) {
    next <= next_bound + slack(done + 1, scale)
  }

  claim if part.output >= limit and bound <= amounts + slack(done, scale) {
    next_bound <= next + slack(done + 1, scale)
  }

  step = part.share * limit
  product_is_small(part.output, part.share, scale, 1.0)
  product_is_small(limit, part.share, scale, 1.0)
  product_is_small(limit, shares, scale, 2.0)
  product_is_small(limit, shares + part.share, scale, 4.0)
  sum_is_small(amounts, part.amount, scale)
  distributes(limit, shares, part.share, scale)
  slack_grows(next, done, scale)
  slack_grows(next_bound, done, scale)
  if part.output <= limit and amounts <= bound + slack(done, scale) {
    prove part.amount <= step
    stays_below(amounts, part.amount, next, bound, step, next_bound, scale, slack(done, scale))
  }

  if part.output >= limit and bound <= amounts + slack(done, scale) {
    prove step <= part.amount
    stays_below(bound, step, next_bound, amounts, part.amount, next, scale, slack(done, scale))
  }
}

// One running total stays below another if it takes the smaller step.
proof fn stays_below(
  a: F64,
  a_step: F64,
  a_next: F64,
  b: F64,
  b_step: F64,
  b_next: F64,
  scale: F64,
  margin: F64,
) {
  require tiny <= scale <= huge, 0.0 <= margin <= scale
  require a.abs() <= 2.0 * scale, a_step.abs() <= scale, a_next.abs() <= 4.0 * scale
  require b.abs() <= 2.0 * scale, b_step.abs() <= scale, b_next.abs() <= 4.0 * scale
  require a_next <= a + a_step + 4e-15 * scale, b + b_step <= b_next + 4e-15 * scale
  require a_step <= b_step, a <= b + margin

  claim a_next <= b_next + (margin + 2e-14 * scale)
}

proof fn slack_grows(base: F64, done: Int, scale: F64) {
  require tiny <= scale <= huge, 0 <= done <= most_rules, base.abs() <= 4.0 * scale

  claim 0.0 <= slack(done, scale) <= scale
  claim base + (slack(done, scale) + 2e-14 * scale) <= base + slack(done + 1, scale)
}

proof fn sum_is_small(a: F64, b: F64, scale: F64) {
  require tiny <= scale <= huge, a.abs() <= 2.0 * scale, b.abs() <= scale

  claim (a + b).abs() <= 4.0 * scale
}

proof fn product_is_small(x: F64, y: F64, x_most: F64, y_most: F64) {
  require tiny <= x_most <= huge, 1.0 <= y_most <= 4.0, -x_most <= x <= x_most, 0.0 <= y <= y_most

  claim (x * y).abs() <= x_most * y_most

  prove -x_most * y <= x * y <= x_most * y
  prove x_most * y <= x_most * y_most
  prove -x_most * y == -(x_most * y)
}

proof fn distributes(x: F64, y: F64, z: F64, scale: F64) {
  require tiny <= scale <= huge, x.abs() <= scale, 0.0 <= y <= 1.5, 0.0 <= z <= 1.0

  claim x * y + z * x <= x * (y + z) + 4e-15 * scale
  claim x * (y + z) <= x * y + z * x + 4e-15 * scale
}

proof fn all_amounts(amounts: F64, shares: F64, command: F64, scale: F64, count: Int) {
  require tiny <= scale <= huge, command.abs() <= scale, amounts.abs() <= 2.0 * scale
  require 1 <= count <= most_rules, (shares - 1.0).abs() <= F64(count) * 4e-15
  require amounts == command
    or (command < amounts and amounts <= command * shares + slack(count, scale))
    or (amounts < command and command * shares <= amounts + slack(count, scale))

  claim (amounts - command).abs() <= F64(count) * 1e-13 * scale

  off = F64(count) * 4e-15
  prove 1e-15 <= off <= 0.1
  prove 0.5 <= shares <= 1.5
  product_is_small(command, shares, scale, 2.0)
  prove command * shares <= command + 3.0 * off * scale
  prove command <= command * shares + 3.0 * off * scale
  prove amounts - command <= F64(count) * 1e-13 * scale
  prove command - amounts <= F64(count) * 1e-13 * scale
}
