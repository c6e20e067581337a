// Reads a rule of the form "if INPUT is [not] TERM and ... then ACTION".

import ./conditions { Condition, are_sound }
import ./design { Action, Design, DesignError, Input, single_spaced }

pub data Meaning { conditions: List<Condition>, action: Action }

pub fn read_sentence(sentence: Str, design: Design) -> Meaning fails DesignError {
  proved require design.is_sound()

  claim if succeeds { are_sound(result.conditions, design.inputs.size) }
  claim if succeeds {
    any action in design.actions { identical(action, result.action) }
  }

  words = single_spaced(sentence)
  after_if = words.strip_prefix("if ") else fail :bad_sentence(sentence)
  (clauses, some(name)) = after_if.cut_text(" then ") else fail :bad_sentence(sentence)

  var conditions = List<Condition>()
  for clause in clauses.split_text(" and ") {
    conditions.push(read_clause(clause, design.inputs, sentence))
  }

  action = design.actions.first_where(action => action.name == name)
    else fail :unknown_action(sentence, name)

  Meaning { conditions, action }
}

fn read_clause(clause: Str, inputs: [Input], sentence: Str) -> Condition fails DesignError {
  (subject, some(phrase)) = clause.cut_text(" is ") else fail :bad_sentence(sentence)
  input =
    inputs.find_where(input => input.name == subject) else fail :unknown_input(sentence, subject)
  terms = inputs[input].terms

  // The author's own terms come first, so that one can be called "not too cold".
  if terms.first_where(term => term.name == phrase) is some(term) {
    return Condition { input, shape: term.shape, is_negated: false }
  }

  name = phrase.strip_prefix("not ") else fail :unknown_term(sentence, phrase)
  term = terms.first_where(term => term.name == name) else fail :unknown_term(sentence, name)
  Condition { input, shape: term.shape, is_negated: true }
}
