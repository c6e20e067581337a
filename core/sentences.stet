// Finds what a rule's sentence means, by looking up the names in each of its parts.

import ./conditions { Condition, are_sound }
import ./design { Action, DesignError, Input }
import ./grammar { cut_rule, single_spaced }
import ./vocabulary { Vocabulary }

pub data Meaning { conditions: List<Condition>, action: Action }

pub fn read_sentence(sentence: Str, vocabulary: Vocabulary) -> Meaning fails DesignError {
  proved require every input in vocabulary.inputs { input.is_sound() }

  claim if succeeds { are_sound(result.conditions, vocabulary.inputs.size) }
  claim if succeeds {
    any action in vocabulary.actions { identical(action, result.action) }
  }

  claim if succeeds {
    says(sentence, result.conditions, result.action, vocabulary.inputs)
  }

  words = single_spaced(sentence)
  parts = cut_rule(words) else fail :bad_sentence(sentence)

  var conditions = List<Condition>()
  for clause in parts.clauses { conditions.push(read_clause(clause, vocabulary, sentence)) }

  action = vocabulary.action(parts.action) else fail :unknown_action(sentence, parts.action)
  Meaning { conditions, action }
}

// Whether writing these conditions and this action out gives the sentence, apart from its spacing.
pub spec fn says(sentence: Str, conditions: [Condition], action: Action, inputs: [Input]) -> Bool {
  words = sentence.bytes.word_list().join(" ")
  end = words.size - " then ".size - action.name.size
  if end < "if ".size { return false }
  clauses = words["if ".size..end]
  words == "if " + clauses + " then " + action.name.bytes
    and are_spelled(conditions, clauses.text_parts(" and "), inputs)
}

spec fn are_spelled(conditions: [Condition], clauses: [[u8]], inputs: [Input]) -> Bool {
  conditions.size == clauses.size
    and every at, condition in conditions { is_spelled(condition, clauses[at], inputs) }
}

spec fn is_spelled(condition: Condition, clause: [u8], inputs: [Input]) -> Bool {
  input = inputs.get(condition.input) else return false
  any term in input.terms {
    identical(term.shape, condition.shape)
      and clause
        == input.name.bytes
          + " is "
          + (if condition.is_negated { "not " + term.name.bytes } else { term.name.bytes })
  }
}

fn read_clause(clause: Str, vocabulary: Vocabulary, sentence: Str) -> Condition fails DesignError {
  claim if succeeds { is_spelled(result, clause.bytes, vocabulary.inputs) }

  (subject, some(phrase)) = clause.cut_text(" is ") else fail :bad_sentence(sentence)
  input = vocabulary.find_input(subject) else fail :unknown_input(sentence, subject)

  // The author's own terms come first, so that one can be called "not too cold".
  if vocabulary.term(input, phrase) is some(term) {
    return Condition { input, shape: term.shape, is_negated: false }
  }

  name = phrase.strip_prefix("not ") else fail :unknown_term(sentence, phrase)
  term = vocabulary.term(input, name) else fail :unknown_term(sentence, name)
  Condition { input, shape: term.shape, is_negated: true }
}
