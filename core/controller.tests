import ./design { Action, Range, Term }
import ./heater { at, chilly, comfortable, heating, overheated, recovering }

test "a rule that applies alone gives its own output, however weakly it fits" {
  var heater = Controller(heating())
  expect heater.decide(at(14.0, -2.0), 0s).command == 80.0
  expect heater.decide(at(10.001, -2.0), 0s).command == 80.0
}

test "overlapping rules are blended by how well they apply" {
  var heater = Controller(heating())
  decision = heater.decide(at(17.0, -2.0), 0s)
  expect decision.command == 70.0 and not decision.is_gap() and heater.gap_count == 0
  expect decision.contributions == [
    Contribution { rule: chilly, fit: 0.75, share: 0.75, output: 80.0, amount: 60.0 },
    Contribution { rule: comfortable, fit: 0.25, share: 0.25, output: 40.0, amount: 10.0 },
  ]
}

test "shares add up to 1 even when fits don't" {
  var heater = Controller(heating())
  decision = heater.decide(at(18.0, -0.5), 0s)
  expect decision.contributions.map(each => each.rule) == [chilly, recovering, comfortable]
  expect decision.contributions.all(each => each.fit == 0.5 and each.share == 1.0 / 3.0)
  expect decision.command.is_near(160.0 / 3.0, 1e-12)
}

test "a locked rule is blended like any other" {
  var heater = Controller(heating())
  decision = heater.decide(at(23.0, 0.0), 0s)
  expect decision.command == 10.0 and decision.contributions[1].rule == overheated
}

test "rounding never takes a command past the rules' outputs" {
  var design = heating()
  output = each(0.1, 100.0, F64.max_value())
  for edit action in design.actions {
    action = Action { ..action, start: output, high: output, low: 0.0 }
  }

  var heater = Controller(design)
  for step in 0..400 {
    expect heater.decide(at(16.0 + F64(step) / 100.0, -0.3), 0s).command == output
  }
}

// The proof of this stops at sizes of 1e-30 and 1e30.
test "contributions add up however tiny the fits, and however tiny or huge the outputs" {
  unit = each(1e-300, 1e-40, 1.0, 1e40, 1e300)
  faintness = each(1.0, 1e40, 1e300, 5e307)
  names: List<Text> = ["a", "b", "c"]
  terms =
    List.filled_by(3, at => Term { name: names[at], shape: :high(0.0, F64(at + 1) * faintness) })
  outputs = [7.0 * unit, -3.0 * unit, 5.0 * unit]
  var controller = Controller(Design {
    ..heating(),
    inputs: [Input { name: "x", terms }],
    actions: List.filled_by(3, at => Action {
      name: names[at],
      start: outputs[at],
      low: outputs[at],
      high: outputs[at],
    }),
    rules: names.map(name => "if x is {name} then {name}"),
    locked_rules: [],
  })

  // The fits are as 6 to 3 to 2.
  decision = controller.decide([("x", 1.0)], 0s)
  expect (decision.command / unit).is_near(43.0 / 11.0, 1e-13)
  expect (decision.contributions.sum(part => part.amount) / unit).is_near(43.0 / 11.0, 1e-13)
  expect decision.contributions.sum(part => part.share).is_near(1.0, 1e-14)
}

test "when no rule applies, the fallback is returned and the gap is counted" {
  var heater = Controller(heating())
  for gaps in 1..=3 {
    decision = heater.decide(at(10.0, -2.0), 0s)
    expect decision.is_gap() and decision.command == 25.0 and heater.gap_count == gaps
    expect heater.decide(at(20.0, 0.0), 0s).command == 40.0 and heater.gap_count == gaps
  }
}

test "with no rules, every decision is a gap" {
  var idle = Controller(Design { ..heating(), rules: [], locked_rules: [] })
  expect idle.decide(at(20.0, 0.0), 0s).command == 25.0 and idle.gap_count == 1
}

test "readings can come in any order" {
  var heater = Controller(heating())
  expect heater.decide([("trend", -2.0), ("room", 17.0)], 0s).command == 70.0
}

test "bad readings are refused, and aren't gaps" {
  var heater = Controller(heating())
  expect heater.decide([("room", 17.0)], 0s) fails :missing_reading("trend")
  expect heater.decide([("room", 17.0), ("trned", 0.0)], 0s) fails :unknown_input("trned")
  expect heater.decide(at(17.0, 0.0) + [("room", 18.0)], 0s) fails :repeated_reading("room")
  expect heater.decide(at(F64.nan(), 0.0), 0s) fails :reading_not_finite("room")
  expect heater.decide(at(17.0, F64.infinity()), 0s) fails :reading_not_finite("trend")
  expect heater == Controller(heating())
}

test "of several bad readings, the one for the design's first input is named" {
  var design = heating()
  for edit input in design.inputs { input.range = Range { low: -30.0, high: 60.0 } }
  var heater = Controller(design)
  expect heater.decide(at(17.0, -127.0), 0s) fails :reading_out_of_range("trend")
  expect heater.decide(at(-127.0, -127.0).reversed(), 0s) fails :reading_out_of_range("room")
  expect heater.decide(at(-127.0, F64.nan()), 0s) fails :reading_out_of_range("room")
  expect heater.decide(at(F64.nan(), -127.0), 0s) fails :reading_not_finite("room")
  expect heater == Controller(design)
}

test "a mistake in a design says what to mend" {
  design = Design { ..heating(), locked_rules: ["if room is wet then heat a lot"] }
  _ = Controller(design) catch e {
    expect "{e}" == "its input has no term 'wet', in 'if room is wet then heat a lot'"
    return
  }

  expect false
}

test "a locked rule can't have a free twin that learns" {
  twin = each(
    "if trend is not cooling and room is hot then stop heating",
    "if room is hot and trend is not cooling and room is hot then stop heating",
  )

  locked = "if room is hot and trend is not cooling then stop heating"
  design = Design { ..heating(), rules: [twin], locked_rules: [locked] }
  expect Controller(design) fails :duplicate(refused) and refused == locked
}
