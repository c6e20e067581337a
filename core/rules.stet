// A rule and its output. Only this module can write an output or a lock.

import ./conditions { Condition }
import ./design { Action }

pub type Rule {
  pub readonly sentence: Text,
  internal readonly conditions: List<Condition>,
  pub readonly action: Action,
  internal readonly is_locked_by_design: Bool,
  pub readonly is_locked: Bool,  // By the design, or since.
  pub readonly output: F64,
}
  claim @action.is_valid() and @action.low <= @output <= @action.high
  claim if @is_locked_by_design { @is_locked and identical(@output, @action.start) }

internal fn Rule.new(
  sentence: Str,
  take conditions: List<Condition>,
  take action: Action,
  is_locked_by_design: Bool,
) -> Rule {
  proved require action.is_valid()

  Rule {
    sentence,
    conditions,
    output: action.start,
    action,
    is_locked_by_design,
    is_locked: is_locked_by_design,
  }
}

// Moves the output by `amount`, or as far as its range allows. Returns whether the range cut the
// move short.
internal fn Rule.nudge(edit self, amount: F64) -> Bool {
  proved require not amount.is_nan()

  claim @is_declared_as(old self) and @is_nudged(old self, amount)
  claim @is_locked == old @is_locked

  if @is_locked { return false }
  wanted = @output + amount
  @output = wanted.clamp(@action.low, @action.high)
  not @action.allows(wanted)
}

internal fn Rule.set_output(edit self, output: F64) {
  proved require not @is_locked and @action.allows(output)

  @output = output
}

internal fn Rule.lock(edit self) { @is_locked = true }

internal spec fn Rule.is_nudged(self, before: Rule, amount: F64) -> Bool {
  wanted = before.output + amount
  if before.is_locked { return identical(self, before) }
  if wanted > before.action.high { return identical(@output, before.action.high) }
  if wanted < before.action.low { return identical(@output, before.action.low) }
  identical(@output, wanted)
}

// Whether the two differ in nothing but their outputs, and a lock that was added while running.
internal spec fn Rule.is_declared_as(self, other: Rule) -> Bool {
  @sentence == other.sentence
    and identical(@conditions, other.conditions)
    and identical(@action, other.action)
    and @is_locked_by_design == other.is_locked_by_design
}

internal spec fn are_declared_alike(before: [Rule], after: [Rule]) -> Bool {
  after.size == before.size
    and every position, rule in after { rule.is_declared_as(before[position]) }
}

internal spec fn are_locked_alike(before: [Rule], after: [Rule]) -> Bool {
  after.size == before.size
    and every position, rule in after { rule.is_locked == before[position].is_locked }
}

internal spec fn have_same_outputs(before: [Rule], after: [Rule]) -> Bool {
  after.size == before.size
    and every position, rule in after { identical(rule.output, before[position].output) }
}
