import ./conditions { fit_all }
import ./design { Term }
import ./heater { chilly, heating, recovering }

fn fit_of(sentence: Str, room: F64, trend: F64) -> F64 {
  fit_all(read_sentence(sentence, Vocabulary(heating())).conditions, [room, trend])
}

test "a rule applies as well as its weakest condition" {
  expect fit_of(chilly, 17.0, -2.0) == 0.75
  expect fit_of(chilly, 17.0, -0.5) == 0.5
  expect fit_of(chilly, 17.0, 0.0) == 0.0
}

test "the weakest condition can be anywhere in a long rule" {
  weakest = each(0..6)
  conditions =
    List.filled_by(6, input => Condition { input, shape: :high(0.0, 4.0), is_negated: false })
  readings = List.filled_by(6, input => if input == weakest { 1.0 } else { 3.0 })
  expect fit_all(conditions, readings) == 0.25
}

test "`not` fits as well as the term doesn't" {
  expect fit_of(recovering, 14.0, -0.25) == 0.75
  expect fit_of(recovering, 14.0, -1.0) == 0.0
}

test "conditions can come in any order, and an input can have several" {
  expect fit_of("if trend is cooling and room is fine then heat a lot", 17.0, -0.5) == 0.25
  expect fit_of("if room is not hot and room is not fine then heat a lot", 23.0, 0.0) == 0.25
}

test "spacing doesn't matter" {
  meaning = read_sentence("  if room\tis rather  cold\n  then heat a  lot ", Vocabulary(heating()))
  expect meaning.action.name == "heat a lot" and meaning.conditions.size == 1
}

test "an action may have the words that divide a rule" {
  var design = heating()
  design.actions[0].name = "heat and then see how it is"
  meaning = read_sentence("if room is fine then heat and then see how it is", Vocabulary(design))
  expect meaning.action.start == 80.0 and meaning.conditions.size == 1
}

test "a term whose name begins with `not` has its own shape" {
  var design = heating()
  design.inputs[0].terms.push(Term { name: "not hot", shape: :low(0.0, 4.0) })
  meaning = read_sentence("if room is not hot then heat a lot", Vocabulary(design))
  expect fit_all(meaning.conditions, [3.0, 0.0]) == 0.25
}

test "a sentence with a part missing is refused" {
  sentence = each(
    "",
    "room is fine then heat a lot",
    "if room is fine",
    "if room is fine then",
    "if then heat a lot",
    "if room fine then heat a lot",
    "if room is fine and cooling then heat a lot",
  )

  expect read_sentence(sentence, Vocabulary(heating())) fails :bad_sentence(_)
}

test "an unknown word is named" {
  names = Vocabulary(heating())
  expect read_sentence("if attic is hot then heat a lot", names) fails :unknown_input(_, "attic")
  expect read_sentence("if trend is hot then heat a lot", names) fails :unknown_term(_, "hot")
  expect read_sentence("if room is not wet then heat a lot", names) fails :unknown_term(_, "wet")
  expect read_sentence("if room is hot then panic", names) fails :unknown_action(_, "panic")
}
