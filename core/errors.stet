// Why a running controller refuses a call.

pub type Error =
  | unknown_input(name: Text)
  | missing_reading(input: Text)
  | repeated_reading(input: Text)
  | reading_not_finite(input: Text)
  | error_not_finite
  | time_went_back
  | unknown_rule(rule: Text)
  | locked_rule(rule: Text)
  | out_of_range(rule: Text)
  | ends_before_it_begins
  | ends_after_now
  | too_old
  | error_too_large
  | reading_out_of_range(input: Text)

pub Error is Shown {
  fn text(self) -> Text {
    match self {
      :unknown_input(name) => "there's no input '{name}'"
      :missing_reading(input) => "'{input}' has no reading"
      :repeated_reading(input) => "'{input}' has more than one reading"
      :reading_not_finite(input) => "the reading of '{input}' isn't finite"
      :error_not_finite => "the error isn't finite"
      :time_went_back => "the time is earlier than one that was given before"
      :unknown_rule(rule) => "there's no rule '{rule}'"
      :locked_rule(rule) => "'{rule}' is locked"
      :out_of_range(rule) => "the output for '{rule}' is outside its action's range"
      :ends_before_it_begins => "the measurement ends before it begins"
      :ends_after_now => "the measurement ends after now"
      :too_old => "the measurement began more than the longest wait ago"
      :error_too_large => "the error is larger than the design's largest error"
      :reading_out_of_range(input) => "the reading of '{input}' is outside its range"
    }
  }
}
