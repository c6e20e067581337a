// Carries learned outputs from one run to the next.

import ./errors { Error }
import ./rules { Rule, are_declared_alike, are_locked_alike }

// A rule that was locked while running is included, since a new controller needs its output.
pub fn learned_outputs(rules: [Rule]) -> Map<Text, F64> {
  proved require rules.all_distinct(rule => rule.sentence)

  claim are_learned_outputs(result, rules)

  var outputs = Map<Text, F64>()
  for rule in rules {
    if not rule.is_locked_by_design { outputs[rule.sentence] = rule.output }
  }

  outputs
}

// Whether these are the outputs of all of the rules that the design left free, and nothing else.
pub spec fn are_learned_outputs(outputs: Map<Text, F64>, rules: [Rule]) -> Bool {
  (every rule in rules {
    rule.is_locked_by_design
      or (outputs.get(rule.sentence) is some(output) and identical(output, rule.output))
  })
    and every sentence, _ in outputs {
      any rule in rules { rule.sentence == sentence and not rule.is_locked_by_design }
    }
}

pub fn restore_outputs(edit rules: List<Rule>, outputs: Map<Text, F64>) fails Error {
  claim succeeds == can_restore(old rules, outputs)
  claim if fails { identical(rules, old rules) }
  claim are_declared_alike(old rules, rules) and are_locked_alike(old rules, rules)
  claim if succeeds { are_restored(old rules, rules, outputs) }

  sentences = Set.of(rules.map(rule => rule.sentence))
  for sentence, _ in outputs {
    if not sentences.has(sentence) { fail :unknown_rule(sentence) }
  }

  for rule in rules {
    output = outputs.get(rule.sentence) else continue
    if rule.is_locked { fail :locked_rule(rule.sentence) }
    if not rule.action.allows(output) { fail :out_of_range(rule.sentence) }
  }

  for edit rule in rules {
    if outputs.get(rule.sentence) is some(output) { rule.set_output(output) }
  }
}

// Whether each output is for a rule that isn't locked, and is in its range, ends included.
pub spec fn can_restore(rules: [Rule], outputs: Map<Text, F64>) -> Bool {
  (every sentence, _ in outputs {
    any rule in rules { rule.sentence == sentence }
  })
    and every rule in rules {
      if outputs.get(rule.sentence) is some(output) {
        not rule.is_locked and rule.action.low <= output <= rule.action.high
      }
    }
}

pub spec fn are_restored(before: [Rule], after: [Rule], outputs: Map<Text, F64>) -> Bool {
  after.size == before.size and every position, rule in after {
    identical(rule.output, outputs.get(rule.sentence) else before[position].output)
  }
}
