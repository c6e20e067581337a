// Cuts up a rule of the form "if INPUT is [not] TERM and ... then ACTION", without looking up any
// of its names.

const opening = "if "
const between_clauses = " and "
const before_action = " then "

// Each clause should be of the form "INPUT is [not] TERM".
pub data Parts { clauses: List<Str>, action: Str }

// Returns the words with one space between them, which is how a sentence is read.
pub fn single_spaced(text: Str) -> Text { text.words().list().join(" ") }

// Returns none if these single-spaced words don't have the form of a rule.
pub fn cut_rule(words: Str) -> Parts? {
  rest = try words.strip_prefix(opening)
  (clauses, action) = rest.cut_text(before_action)
  Parts { clauses: clauses.split_text(between_clauses), action: try action }
}

// Sorts a rule's conditions and drops any repeats, since neither makes a difference to its fit.
// Words that aren't a rule are left as they are, and refused when they're read.
pub fn standard_form(words: Str) -> Text {
  var parts = cut_rule(words) else return words
  parts.clauses.sort()
  parts.clauses.dedup()
  "{opening}{parts.clauses.join(between_clauses)}{before_action}{parts.action}"
}

// These words divide a rule into its parts, so a name with one of them could be read two ways.
pub fn has_dividing_word(name: Str) -> Bool {
  name.words().any(word => word is "is" | "and" | "then")
}
