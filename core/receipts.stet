// Credits a result, and says what that did.

import ./averaging { Shares }
import ./blending { belong_to }
import ./learning { are_credited, credit }
import ./rules { Rule }

pub data Receipt {
  // There's one for each rule that was active, in the order of the controller's rules.
  credits: List<Credit>,

  // The part that was in a gap, in a pause or before the first decision, from 0 to 1.
  uncredited: F64,
}

// What a result did to one rule.
pub data Credit {
  rule: Text,
  share: F64,   // A receipt's shares and its uncredited part add up to 1.
  before: F64,  // The rule's output before the result.
  after: F64,
  is_locked: Bool,
  is_cut_short: Bool,  // Whether its range stopped the move. Landing just on a limit isn't that.
}

pub fn credit_with_receipt(
  edit rules: List<Rule>,
  shares: Shares,
  error: F64,
  rate: F64,
) -> Receipt {
  proved require belong_to(shares.active, rules.size) and error.is_finite() and rate.is_finite()

  claim are_credited(old rules, rules, shares.active, error, rate)

  outputs = shares.active.map(each => rules[each.position].output)
  credit(edit rules, shares.active, error, rate)
  var credits = List<Credit>()
  for at, each in shares.active {
    rule = rules[each.position]
    wanted = outputs[at] + rate * each.share * error
    credits.push(Credit {
      rule: rule.sentence,
      share: each.share,
      before: outputs[at],
      after: rule.output,
      is_locked: rule.is_locked,
      is_cut_short: not rule.is_locked and not rule.action.allows(wanted),
    })
  }

  Receipt { credits, uncredited: shares.uncredited }
}
