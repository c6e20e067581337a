import ./heater { chilly, heating }

test "a sound design is accepted" { heating().check() }

test "an input or a term needs a name that a rule can spell" {
  name = each("", " room", "the  room", "room\t", "warm and wet", "is", "now then")
  var design = heating()
  if each(true, false) {
    design.inputs[0].name = name
  } else {
    design.inputs[0].terms[1].name = name
  }

  expect design.check() fails :bad_name(refused) and refused == name
}

test "an action's name may have any words, but needs some" {
  var design = heating()
  design.actions[0].name = "heat and then see how it is"
  design.check()
  design.actions[0].name = ""
  expect design.check() fails :bad_name("")
}

test "nothing may be declared twice" {
  var inputs = heating(), terms = heating(), actions = heating()
  inputs.inputs[1].name = "room"
  terms.inputs[0].terms[2].name = "fine"
  actions.actions[1].name = "heat a lot"
  expect inputs.check() fails :duplicate("room")
  expect terms.check() fails :duplicate("fine")
  expect actions.check() fails :duplicate("heat a lot")
}

test "a rule can't be both locked and free" {
  expect Design { ..heating(), locked_rules: [chilly] }.check() fails :duplicate(_)
}

test "spacing doesn't make a sentence into another" {
  plain = "if room is hot then stop heating"
  spaced =
    each("{plain} ", " {plain}", "if room  is hot then stop heating", plain.replace(" ", "\t"))
  sentences: List<Text> = if each(true, false) { [plain, spaced] } else { [spaced, plain] }
  free = each(0..=2)
  design = Design { ..heating(), rules: sentences[..free], locked_rules: sentences[free..] }
  expect design.check() fails :duplicate(refused) and refused == plain
}

test "two inputs may use the same word" {
  var design = heating()
  design.inputs[1].terms[0].name = "fine"
  design.check()
}

test "a shape that's out of order is named" {
  var design = heating()
  design.inputs[0].terms[1].shape = :triangle(24.0, 20.0, 16.0)
  expect design.check() fails :bad_shape("room", "fine")
}

test "an input's range needs finite ends that are in order, and its refusal names the input" {
  (low, high) = each(
    (40.0, -10.0),
    (F64.nan(), 40.0),
    (0.0, F64.nan()),
    (0.0, F64.infinity()),
    (-F64.infinity(), 0.0),
  )

  var design = heating()
  position = each(0, 1)
  design.inputs[position].range = Range { low, high }
  expect design.check() fails :bad_input_range(refused) and refused == design.inputs[position].name
}

test "an action has to start inside a finite range" {
  (start, low, high) = each(
    (0.0, 1.0, 2.0),
    (3.0, 1.0, 2.0),
    (1.5, 2.0, 1.0),
    (F64.nan(), 1.0, 2.0),
    (1.0, -F64.infinity(), 2.0),
    (1.0, 1.0, F64.infinity()),
  )

  design = Design { ..heating(), actions: [Action { name: "go", start, low, high }] }
  expect design.check() fails :bad_range("go")
}

test "the fallback has to be finite" {
  design = Design { ..heating(), fallback: each(F64.nan(), F64.infinity()) }
  expect design.check() fails :bad_fallback
}

test "the response delay can be zero, but not negative" {
  Design { ..heating(), response_delay: 0s }.check()
  expect Design { ..heating(), response_delay: -1us }.check() fails :bad_response_delay
}

test "the learning rate can be zero, but not negative or infinite" {
  Design { ..heating(), learning_rate: 0.0 }.check()
  design = Design { ..heating(), learning_rate: each(-0.1, F64.nan(), F64.infinity()) }
  expect design.check() fails :bad_learning_rate
}

test "the longest wait is zero unless it's declared, and can't be negative" {
  expect heating().longest_wait == 0s
  Design { ..heating(), longest_wait: 2h }.check()
  expect Design { ..heating(), longest_wait: -1us }.check() fails :bad_longest_wait
}

test "a largest error is optional, and has to be finite and above zero" {
  expect heating().largest_error is none
  Design { ..heating(), largest_error: each(5e-324, 20.0, F64.max_value()) }.check()
  design = Design { ..heating(), largest_error: each(0.0, -1.0, F64.nan(), F64.infinity()) }
  expect design.check() fails :bad_largest_error
}
