// Carries learned outputs from one run to the next.

import ./errors { Error }
import ./rules { Rule, are_declared_alike }

pub fn free_outputs(rules: [Rule]) -> Map<Text, F64> {
  var outputs = Map<Text, F64>()
  for rule in rules {
    if not rule.is_locked { outputs[rule.sentence] = rule.output }
  }

  outputs
}

pub fn restore_outputs(edit rules: List<Rule>, outputs: Map<Text, F64>) fails Error {
  claim if fails { identical(rules, old rules) }
  claim are_declared_alike(old rules, rules)
  claim if succeeds { are_restored(old rules, rules, outputs) }

  sentences = Set.of(rules.map(rule => rule.sentence))
  for sentence, _ in outputs {
    if not sentences.has(sentence) { fail :unknown_rule(sentence) }
  }

  for rule in rules {
    output = outputs.get(rule.sentence) else continue
    if rule.is_locked { fail :locked_rule(rule.sentence) }
    if not rule.action.allows(output) { fail :out_of_range(rule.sentence) }
  }

  for edit rule in rules {
    if outputs.get(rule.sentence) is some(output) { rule.set_output(output) }
  }
}

pub spec fn are_restored(before: [Rule], after: [Rule], outputs: Map<Text, F64>) -> Bool {
  after.size == before.size and every position, rule in after {
    identical(rule.output, outputs.get(rule.sentence) else before[position].output)
  }
}
