// What an author declares, and the mistakes that are refused before a controller runs.

import ./grammar { has_dividing_word, single_spaced, standard_form }
import ./shapes { Shape }

pub data Design {
  inputs: List<Input>,
  actions: List<Action>,

  // Each is a sentence, such as "if room is cold and trend is not warming then heat a lot".
  rules: List<Text>,

  // These are blended like any other rule, but their outputs never change.
  locked_rules: List<Text> = [],

  // The command when no rule applies.
  fallback: F64,

  // How long a command takes to show in the error.
  response_delay: Duration,

  // How far one error of 1 moves the output of a rule that acted alone.
  learning_rate: F64,

  // How long after a measurement begins its result can still be reported.
  longest_wait: Duration = 0s,

  // The size of the largest error that's believable, of either sign. A larger one is refused.
  largest_error: F64? = none,
}

// Something that's measured, and the words for describing it.
pub data Input {
  name: Text,
  terms: List<Term>,

  // A reading outside this is refused. Terms may reach beyond it.
  range: Range? = none,
}

// The lowest and highest readings that an input can really have.
pub data Range { low: F64, high: F64 }

pub data Term { name: Text, shape: Shape }

// What a rule can ask for. Each rule that names an action gets its own output, which begins at
// `start` and stays between `low` and `high`.
pub data Action { name: Text, start: F64, low: F64, high: F64 }

pub type DesignError =
  | bad_name(name: Text)
  | duplicate(name: Text)
  | bad_shape(input: Text, term: Text)
  | bad_range(action: Text)
  | bad_fallback
  | bad_response_delay
  | bad_learning_rate
  | bad_longest_wait
  | bad_sentence(rule: Text)
  | unknown_input(rule: Text, name: Text)
  | unknown_term(rule: Text, name: Text)
  | unknown_action(rule: Text, name: Text)
  | bad_largest_error
  | bad_input_range(input: Text)

pub DesignError is Shown {
  fn text(self) -> Text {
    match self {
      :bad_name(name) =>
        "'{name}' can't be used in a rule: a name is words with one space between, "
          + "and only an action's may include 'is', 'and' or 'then'"
      :duplicate(name) => "'{name}' is declared twice"
      :bad_shape(input, term) =>
        "'{input} is {term}' needs points that go from low to high, a finite distance apart"
      :bad_range(action) => "'{action}' needs finite numbers, with low <= start <= high"
      :bad_fallback => "the fallback has to be finite"
      :bad_response_delay => "the response delay can't be negative"
      :bad_learning_rate => "the learning rate has to be finite, and can't be negative"
      :bad_longest_wait => "the longest wait can't be negative"
      :bad_sentence(rule) => "'{rule}' isn't of the form 'if INPUT is TERM and ... then ACTION'"
      :unknown_input(rule, name) => "there's no input '{name}', in '{rule}'"
      :unknown_term(rule, name) => "its input has no term '{name}', in '{rule}'"
      :unknown_action(rule, name) => "there's no action '{name}', in '{rule}'"
      :bad_largest_error => "the largest error has to be finite and above zero"
      :bad_input_range(input) => "the range of '{input}' needs finite ends, with low <= high"
    }
  }
}

// Checks all but the wording of the rules, which is checked as they're read.
internal fn Design.check(self) fails DesignError {
  claim if succeeds { @is_sound() }
  claim if succeeds { are_worded_differently(@rules + @locked_rules) }

  for input in @inputs { input.check() }
  for action in @actions { action.check() }
  check_distinct(@inputs.map(input => input.name))
  check_distinct(@actions.map(action => action.name))
  check_distinct_rules(@rules + @locked_rules)
  if not @fallback.is_finite() { fail :bad_fallback }
  if @response_delay < 0s { fail :bad_response_delay }
  if not (@learning_rate.is_finite() and @learning_rate >= 0.0) { fail :bad_learning_rate }
  if @longest_wait < 0s { fail :bad_longest_wait }
  if @largest_error is some(largest) and not (largest.is_finite() and largest > 0.0) {
    fail :bad_largest_error
  }
}

internal spec fn Design.is_sound(self) -> Bool {
  @fallback.is_finite()
    and @response_delay >= 0s
    and @learning_rate.is_finite()
    and @learning_rate >= 0.0
    and @longest_wait >= 0s
    and (if @largest_error is some(largest) { largest.is_finite() and largest > 0.0 })
    and (every action in @actions { action.is_valid() })
    and every input in @inputs { input.is_sound() }
}

internal spec fn are_worded_differently(sentences: [Text]) -> Bool {
  sentences.all_distinct(sentence => sentence.bytes.word_list())
}

internal spec fn Input.is_sound(self) -> Bool {
  (every term in @terms { term.shape.is_valid() })
    and if @range is some(range) {
      range.low.is_finite() and range.high.is_finite() and range.low <= range.high
    }
}

fn Input.check(self) fails DesignError {
  claim if succeeds { @is_sound() }

  check_condition_name(@name)
  for term in @terms {
    check_condition_name(term.name)
    if not term.shape.is_valid() { fail :bad_shape(@name, term.name) }
  }

  check_distinct(@terms.map(term => term.name))
  if @range is some(range) and not range.is_valid() { fail :bad_input_range(@name) }
}

fn Range.is_valid(self) -> Bool { @low.is_finite() and @high.is_finite() and @low <= @high }

fn Action.check(self) fails DesignError {
  check_name(@name)
  if not @is_valid() { fail :bad_range(@name) }
}

internal fn Action.is_valid(self) -> Bool {
  @low.is_finite() and @high.is_finite() and @allows(@start)
}

internal fn Action.allows(self, output: F64) -> Bool { @low <= output <= @high }

// A rule is read word by word, so it could never match a name with any other spacing.
fn check_name(name: Str) fails DesignError {
  if name.is_empty() or single_spaced(name) != name { fail :bad_name(name) }
}

fn check_condition_name(name: Str) fails DesignError {
  check_name(name)
  if has_dividing_word(name) { fail :bad_name(name) }
}

fn check_distinct(names: [Text]) fails DesignError {
  claim succeeds == names.all_distinct(name => name)

  var seen = Set<Text>()
  for name in names {
    if not seen.add(name) { fail :duplicate(name) }
  }
}

fn check_distinct_rules(sentences: [Text]) fails DesignError {
  claim if succeeds { are_worded_differently(sentences) }

  var seen = Set<Text>()
  for done, sentence in sentences {
    invariant every earlier in sentences[..done] { seen.has(standard_form(single_spaced(earlier))) }
    invariant sentences[..done].all_distinct(earlier => single_spaced(earlier))

    words = single_spaced(sentence)
    if not seen.add(standard_form(words)) { fail :duplicate(words) }
  }
}
