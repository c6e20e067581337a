// Credits a result, and says what that did.

import ./averaging { Shares }
import ./blending { ActiveRule, belong_to }
import ./learning { are_credited, credit_rule, follow_the_error }
import ./rules { Rule }

pub data Receipt {
  // There's one for each rule that was active, in the order of the controller's rules.
  credits: List<Credit>,

  // The part that was in a gap, in a pause or before the first decision, from 0 to 1.
  uncredited: F64,
}

// What a result did to one rule.
pub data Credit {
  rule: Text,
  share: F64,   // A receipt's shares and its uncredited part add up to 1.
  before: F64,  // The rule's output before the result.
  after: F64,
  is_locked: Bool,
  is_cut_short: Bool,  // Whether its range stopped the move. Landing just on a limit isn't that.
}

pub fn credit_with_receipt(
  edit rules: List<Rule>,
  shares: Shares,
  error: F64,
  rate: F64,
) -> Receipt {
  proved require belong_to(shares.active, rules.size) and error.is_finite() and rate.is_finite()

  claim are_credited(old rules, rules, shares.active, error, rate)
  claim if rate >= 0.0 { follow_the_error(old rules, rules, error) }
  claim are_listed(result.credits, shares.active, old rules, rules, error, rate)
  claim identical(result.uncredited, shares.uncredited)

  var credits = List<Credit>()
  for done, each in shares.active {
    invariant are_credited(old rules, rules, shares.active[..done], error, rate)
    invariant are_listed(credits, shares.active[..done], old rules, rules, error, rate)

    edit rule = rules[each.position]
    before = rule.output
    is_cut_short = credit_rule(edit rule, each.share, error, rate)
    credits.push(Credit {
      rule: rule.sentence,
      share: each.share,
      before,
      after: rule.output,
      is_locked: rule.is_locked,
      is_cut_short,
    })
  }

  Receipt { credits, uncredited: shares.uncredited }
}

// Whether there's a credit for each active rule, with its share and what became of it.
pub spec fn are_listed(
  credits: [Credit],
  active: [ActiveRule],
  before: [Rule],
  after: [Rule],
  error: F64,
  rate: F64,
) -> Bool {
  credits.size == active.size and every at, each in credits {
    identical(each.share, active[at].share)
      and before.get(active[at].position) is some(was)
      and after.get(active[at].position) is some(rule)
      and each.describes(was, rule, rate * each.share * error)
  }
}

// Whether this gives a rule's real outputs, before and after it was nudged by `amount`.
spec fn Credit.describes(self, before: Rule, after: Rule, amount: F64) -> Bool {
  @rule == after.sentence
    and identical(@before, before.output)
    and identical(@after, after.output)
    and after.is_nudged(before, amount)
    and @is_locked == after.is_locked
    and @is_cut_short == (not @is_locked and @after != @before + amount)
}

pub spec fn Receipt.lists(self, rule: Rule) -> Bool {
  any each in @credits { each.rule == rule.sentence }
}

// Whether each rule that's listed has moved once, by the share that's listed, and no other has
// changed.
internal spec fn Receipt.accounts_for(
  self,
  before: [Rule],
  after: [Rule],
  error: F64,
  rate: F64,
) -> Bool {
  after.size == before.size
    and @is_in_order_of(after)
    and 0.0 <= @uncredited <= 1.0
    and (every position, rule in after { @lists(rule) or identical(rule, before[position]) })
    and every each in @credits {
      0.0 <= each.share <= 1.0 and any position, rule in after {
        each.describes(before[position], rule, rate * each.share * error)
      }
    }
}

// Whether the credits come in the order of their rules, with none twice.
spec fn Receipt.is_in_order_of(self, rules: [Rule]) -> Bool {
  every at, first in @credits {
    every next in at + 1..@credits.size {
      every position, rule in rules {
        if rule.sentence == first.rule {
          every earlier in 0..=position { rules[earlier].sentence != @credits[next].rule }
        }
      }
    }
  }
}
