// What a controller answers to a set of readings.

import ./blending { Contribution, are_weighted_by_fit, blend, is_between_outputs, is_clamped_sum }
import ./conditions { are_sound }
import ./coverage { Uncovered, are_uncovered, find_uncovered }
import ./design { Input }
import ./rounding { amounts_add_up, amounts_make_command, shares_add_up, shares_make_one }
import ./rules { Rule }

pub data Decision {
  command: F64,

  // There's one for each rule that applies, in the order of the controller's rules.
  contributions: List<Contribution>,

  // Every reading if no rule applies, and otherwise each one that meets no condition of any rule.
  uncovered: List<Uncovered>,
}

// Whether no rule applied, so that the command is the fallback.
pub fn Decision.is_gap(self) -> Bool { @contributions.is_empty() }

pub fn make_decision(
  take contributions: List<Contribution>,
  fallback: F64,
  inputs: [Input],
  readings: [F64],
  rules: [Rule],
) -> Decision {
  proved require are_weighted_by_fit(contributions)
  proved require every each in contributions {
    0.0 <= each.share <= 1.0 and each.output.is_finite()
  }

  proved require readings.size == inputs.size and every reading in readings { reading.is_finite() }
  proved require every input in inputs { input.is_sound() }
  proved require every rule in rules { are_sound(rule.conditions, inputs.size) }

  claim identical(result.contributions, old contributions)
  claim if result.is_gap() { identical(result.command, fallback) } else { result.is_blended() }
  claim are_uncovered(result.uncovered, inputs, readings, rules, result.is_gap())

  blended = blend(contributions)
  proof shares_make_one(contributions)
  prove every scale: F64 { amounts_add_up(contributions, blended else fallback, scale) } by {
    if blended is some(command) { amounts_make_command(contributions, command, scale) }
  }

  uncovered = find_uncovered(inputs, readings, rules, is_gap: blended is none)
  Decision { command: blended else fallback, contributions, uncovered }
}

// Whether the command lies between the contributions' outputs, and their amounts add up to it and
// their shares to 1, apart from rounding.
internal spec fn Decision.is_blended(self) -> Bool {
  is_between_outputs(@command, @contributions)
    and is_clamped_sum(@command, @contributions)
    and shares_add_up(@contributions)
    and every scale: F64 { amounts_add_up(@contributions, @command, scale) }
}
