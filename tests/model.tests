// Runs generated designs beside a plain model, which forgets nothing and works out its answers
// with none of the package's code.

import fuzzy { Action, Contribution, Controller, Credit, Design, Input, Range, Term, Uncovered }
import ./helpers { outputs }

// The inputs have the same terms, one of each shape, and none of those fits a reading of 12.
type Axis = w | x | y | z
type Word = small | medium | broad | large
type Reading = Int where 0 <= it <= 16
type Readings = [Reading; 4]

// The ranges are narrow enough for a few errors to reach their ends.
table Aim | start: F64 | low: F64 | high: F64 {
  down    | -4.0       | -6.0     | -1.0
  up      | 3.0        | 0.0      | 9.0
}

// These are all in seconds.
type Delay = Int where 0 <= it <= 3
type Wait = Int where 0 <= it <= 12
type Elapsed = Int where 0 <= it <= 3
type Length = Int where 0 <= it <= 12

type Position = Int where 0 <= it <= 3
type MeasuredError = Int where -8 <= it <= 8
type Output = Int where -7 <= it <= 10

data Clause { axis: Axis, is_negated: Bool, word: Word }
type Clauses = List<Clause> where 1 <= it.size <= 5
data Written { clauses: Clauses, aim: Aim, is_locked: Bool }

// A result from a lab. Its measurement ended `ago` seconds before it's reported.
data Sample { error: MeasuredError, ago: Elapsed, length: Length }

// The rarer calls share one case, so that they don't crowd out decisions and their feedback.
type Call = decide(Readings) | learn(MeasuredError) | report(Sample) | pause | rare(RareCall)

type RareCall =
  | save
  | restore
  | restore_edited(Position, Output)  // One entry is set by hand. Its rule may be locked or gone.
  | lock(Position, Readings)          // The rule may be locked already, or not be there.
  | restart
  | misuse(Readings)

data Step { seconds_later: Elapsed, call: Call }

type Largest = Int where 1 <= it <= 7

// How many readings a range leaves out at one end. Wider margins would refuse nearly all.
type Margin = Int where 0 <= it <= 3
data Margins { low: Margin, high: Margin }

// What a design says can be true.
data Limits { largest_error: Largest? = none, margins: [Margins?; 4] = [none; 4] }

// The first input whose reading is outside its range.
fn Limits.refused_axis(self, readings: Readings) -> Axis? {
  Axis.all.first_where(axis => {
    @margins[Int(axis)] is some(margins)
      and not (margins.low <= readings[Int(axis)] <= 16 - margins.high)
  })
}

fn Limits.refuse_error(self, error: MeasuredError) -> Bool {
  @largest_error is some(largest) and not (-largest <= error <= largest)
}

const fallback = 100.0
const rate = 0.5

fn Clause.words(self) -> Text {
  "{@axis.name} is {if @is_negated { "not " } else { "" }}{@word.name}"
}

fn Written.sentence(self) -> Text {
  "if {@clauses.map(clause => clause.words()).join(" and ")} then {@aim.name}"
}

fn Written.is_same_rule(self, other: Written) -> Bool {
  @aim == other.aim
    and @clauses.all(clause => other.clauses.has(clause))
    and other.clauses.all(clause => @clauses.has(clause))
}

fn design_of(rules: [Written], delay: Delay, wait: Wait, limits: Limits = Limits {}) -> Design {
  terms: List<Term> = [
    Term { name: "small", shape: :low(1.0, 5.0) },
    Term { name: "medium", shape: :triangle(1.0, 3.0, 7.0) },
    Term { name: "broad", shape: :trapezoid(0.0, 4.0, 8.0, 12.0) },
    Term { name: "large", shape: :high(12.0, 16.0) },
  ]

  Design {
    inputs: Axis.all.map(axis => Input {
      name: axis.name,
      terms,
      range: limits.margins[Int(axis)].map(margins => Range {
        low: F64(margins.low),
        high: F64(16 - margins.high),
      }),
    }),
    actions: Aim.all.map(aim => Action {
      name: aim.name,
      start: aim.start,
      low: aim.low,
      high: aim.high,
    }),
    rules: rules.filter(rule => not rule.is_locked).map(rule => rule.sentence()),
    locked_rules: rules.filter(rule => rule.is_locked).map(rule => rule.sentence()),
    fallback,
    response_delay: delay * 1s,
    learning_rate: rate,
    longest_wait: wait * 1s,
    largest_error: limits.largest_error.map(largest => F64(largest)),
  }
}

// How many quarters each reading fits the word by, worked out by hand.
table quarters(word: Word) -> [Int; 17] {
  :small  => [4, 4, 3, 2, 1, 0, 0, 0, 0, 0, 0, 0, 0, 0, 0, 0, 0]
  :medium => [0, 0, 2, 4, 3, 2, 1, 0, 0, 0, 0, 0, 0, 0, 0, 0, 0]
  :broad  => [0, 1, 2, 3, 4, 4, 4, 4, 4, 3, 2, 1, 0, 0, 0, 0, 0]
  :large  => [0, 0, 0, 0, 0, 0, 0, 0, 0, 0, 0, 0, 0, 1, 2, 3, 4]
}

fn Clause.fit(self, readings: Readings) -> Int {
  fit = quarters(@word)[readings[Int(@axis)]]
  if @is_negated { 4 - fit } else { fit }
}

fn Written.fit(self, readings: Readings) -> Int {
  @clauses.map(clause => clause.fit(readings)).sorted()[0]
}

fn shares_of(rules: [Written], readings: Readings) -> List<F64> {
  fits = rules.map(rule => rule.fit(readings))
  fits.map(fit => if fit == 0 { 0.0 } else { F64(fit) / F64(fits.sum()) })
}

fn is_covered(axis: Axis, rules: [Written], readings: Readings) -> Bool {
  rules.any(rule => rule.clauses.any(clause => clause.axis == axis and clause.fit(readings) > 0))
}

fn uncovered_of(axis: Axis, readings: Readings) -> Uncovered {
  reading = readings[Int(axis)]
  words = Word.all.filter(word => quarters(word)[reading] > 0)
  Uncovered { input: axis.name, reading: F64(reading), terms: words.map(word => "{word.name}") }
}

fn named(readings: Readings) -> List<(Str, F64)> {
  Axis.all.map(axis => (axis.name, F64(readings[Int(axis)])))
}

// Drops repeats, which a design refuses, and puts the locked rules last, as a controller does.
fn in_order(drawn: [Written]) -> List<Written> {
  var rules = List<Written>()
  for rule in drawn {
    if not rules.any(other => other.is_same_rule(rule)) { rules.push(rule) }
  }

  rules.sorted_by(rule => rule.is_locked)
}

// Each `check_` method makes a call on the controller, checks the answer or the refusal, and takes
// the same step in the model.
type Model {
  rules: List<Written>,
  delay: Delay,
  wait: Wait,
  limits: Limits,
  outputs: List<F64>,
  saved: Map<Text, F64> = Map(),
  now: Int = 0,
  latest: Int? = none,  // The time of the last call that was accepted.
  shares_by_second: List<(Int, List<F64>)> = [],
  gap_count: Int = 0,
  locked_since: Set<Int> = Set(),  // The positions that have been given to `lock`.
}

fn Model.new(rules: [Written], delay: Delay, wait: Wait, limits: Limits = Limits {}) -> Model {
  var model = Model { rules, delay, wait, limits, outputs: rules.map(rule => rule.aim.start) }
  model.saved = model.learned()
  model
}

fn Model.design(self) -> Design { design_of(@rules, @delay, @wait, @limits) }

fn Model.is_locked(self, position: Int) -> Bool {
  @rules[position].is_locked or @locked_since.has(position)
}

fn Model.learned(self) -> Map<Text, F64> {
  free = @rules.count(rule => not rule.is_locked)
  Map.of_pairs(List.filled_by(free, position => (@rules[position].sentence(), @outputs[position])))
}

// The shares that an error measured in this second is due to.
fn Model.shares_behind(self, measured: Int) -> List<F64> {
  found = @shares_by_second.last_where(((second, _)) => second + @delay <= measured)
  found?.1 else []
}

// Notes that these shares are in force from now on. A pause has none.
fn Model.record(edit self, take shares: List<F64>) {
  @shares_by_second.push((@now, shares))
  @latest = @now
}

fn Model.restore(edit self, entries: Map<Text, F64>) {
  for position, rule in @rules {
    if entries.get(rule.sentence()) is some(output) { @outputs[position] = output }
  }
}

fn Model.check_call(edit self, edit controller: Controller, call: Call) {
  match call {
    :decide(readings) => @check_decide(edit controller, readings)
    :learn(error) => @check_learn(edit controller, error)
    :report(sample) => {
      ended = @now - sample.ago
      @check_report(edit controller, sample.error, began: ended - sample.length, ended)
    }
    :pause => @check_pause(edit controller)
    :rare(:save) => @check_save(controller)
    :rare(:restore) => @check_restore(edit controller)
    :rare(:restore_edited(position, output)) =>
      @check_restore_edited(edit controller, position, F64(output))
    :rare(:lock(position, readings)) => @check_lock(edit controller, position, readings)
    :rare(:restart) => @check_restart(edit controller)
    :rare(:misuse(readings)) => @check_misuse(edit controller, readings)
  }
}

// Checks all that can be read from a controller between calls.
fn Model.expect_state(self, controller: Controller) {
  expect outputs(controller) == @outputs
  expect controller.rules.map(rule => rule.is_locked)
    == List.filled_by(@rules.size, position => @is_locked(position))
  expect controller.learned() == @learned()
  expect controller.gap_count == @gap_count
}

fn Model.check_decide(edit self, edit controller: Controller, readings: Readings) {
  if @limits.refused_axis(readings) is some(axis) {
    expect controller.decide(named(readings), @now * 1s) fails :reading_out_of_range(name)
      and name == axis.name
    return
  }

  decision = controller.decide(named(readings), @now * 1s)
  shares = shares_of(@rules, readings)
  @record(shares)

  var command = 0.0, active = List<Contribution>()
  for position, share in shares {
    rule = @rules[position]
    output = @outputs[position]
    command += share * output
    if share > 0.0 {
      fit = F64(rule.fit(readings)) / 4.0
      active.push(Contribution {
        rule: rule.sentence(),
        fit,
        share,
        output,
        amount: share * output,
      })
    }
  }

  expect decision.contributions == active
  if active.is_empty() {
    @gap_count += 1
    expect decision.command == fallback
  } else {
    expect decision.command.is_near(command, 1e-12)
    expect decision.command.is_near(decision.contributions.sum(part => part.amount), 1e-12)
  }

  uncovered = Axis.all.filter(axis => active.is_empty() or not is_covered(axis, @rules, readings))
  expect decision.uncovered == uncovered.map(axis => uncovered_of(axis, readings))
}

fn Model.check_learn(edit self, edit controller: Controller, error: MeasuredError) {
  if @limits.refuse_error(error) {
    expect controller.learn(F64(error), @now * 1s) fails :error_too_large
    return
  }

  controller.learn(F64(error), @now * 1s)
  @latest = @now
  for position, share in @shares_behind(@now) {
    rule = @rules[position]
    if share > 0.0 and not @is_locked(position) {
      @outputs[position] =
        max(rule.aim.low, min(rule.aim.high, @outputs[position] + rate * share * F64(error)))
    }
  }
}

fn Model.check_report(
  edit self,
  edit controller: Controller,
  error: MeasuredError,
  began: Int,
  ended: Int,
) {
  if @limits.refuse_error(error) {
    expect controller.report(F64(error), began * 1s, ended * 1s, @now * 1s) fails :error_too_large
  } else if @now - began > @wait {
    expect controller.report(F64(error), began * 1s, ended * 1s, @now * 1s) fails :too_old
  } else {
    receipt = controller.report(F64(error), began * 1s, ended * 1s, @now * 1s)
    @follow_receipt(receipt, F64(error), began, ended)
    @latest = @now
  }
}

// Looks at each second of the measurement in turn. That rounds differently, so once a share is
// seen to be near enough, the model goes on with the receipt's, and outputs still match exactly.
fn Model.follow_receipt(edit self, receipt: fuzzy.Receipt, error: F64, began: Int, ended: Int) {
  seconds = List.filled_by(max(ended - began, 1), second => @shares_behind(began + second))
  idle = seconds.count(shares => shares.all(share => share == 0.0))
  expect receipt.uncredited == F64(idle) / F64(seconds.size)
  expect (receipt.credits.sum(each => each.share) + receipt.uncredited).is_near(1.0, 1e-14)

  var credits = List<Credit>()
  for position, rule in @rules {
    mean = seconds.sum(shares => shares.get(position) else 0.0) / F64(seconds.size)
    if mean == 0.0 { continue }
    share = receipt.credits.get(credits.size)?.share else 0.0
    expect share.is_near(mean, 1e-14)

    before = @outputs[position]
    wanted = if @is_locked(position) { before } else { before + rate * share * error }
    @outputs[position] = max(rule.aim.low, min(rule.aim.high, wanted))
    credits.push(Credit {
      rule: rule.sentence(),
      share,
      before,
      after: @outputs[position],
      is_locked: @is_locked(position),
      is_cut_short: @outputs[position] != wanted,
    })
  }

  expect receipt.credits == credits
}

fn Model.check_pause(edit self, edit controller: Controller) {
  controller.pause(@now * 1s)
  @record([])
}

fn Model.check_lock(
  edit self,
  edit controller: Controller,
  position: Position,
  readings: Readings,
) {
  rule = @rules.get(position) else {
    expect controller.lock("gone") fails :unknown_rule("gone")
    return
  }

  var before = copy controller
  controller.lock(rule.sentence())
  @locked_since.add(position)

  var after = copy controller
  if @limits.refused_axis(readings) is none {
    expect after.decide(named(readings), 24h) == before.decide(named(readings), 24h)
  } else {
    expect after.decide(named(readings), 24h) fails :reading_out_of_range(_)
  }
}

fn Model.check_save(edit self, controller: Controller) {
  @saved = @learned()
  expect controller.learned() == @saved
}

fn Model.check_restore(edit self, edit controller: Controller) {
  entries = @drop_locked(edit controller)
  controller.restore(entries)
  @restore(entries)
}

fn Model.check_restore_edited(
  edit self,
  edit controller: Controller,
  position: Position,
  output: F64,
) {
  var edited = @drop_locked(edit controller)
  rule = @rules.get(position) else {
    edited["gone"] = output
    expect controller.restore(edited) fails :unknown_rule("gone")
    return
  }

  edited[rule.sentence()] = output
  if @is_locked(position) {
    expect controller.restore(edited) fails :locked_rule(name) and name == rule.sentence()
  } else if output < rule.aim.low or output > rule.aim.high {
    expect controller.restore(edited) fails :out_of_range(name) and name == rule.sentence()
  } else {
    controller.restore(edited)
    @restore(edited)
  }
}

// Checks that each rule that's been locked since the start refuses what was saved, and returns the
// entries that are left once those are dropped.
fn Model.drop_locked(self, edit controller: Controller) -> Map<Text, F64> {
  var rest = copy @saved
  for position, rule in @rules {
    if rule.is_locked or not @is_locked(position) { continue }
    expect controller.restore(rest) fails :locked_rule(name) and name == rule.sentence()
    _ = rest.swap_remove(rule.sentence())
  }

  rest
}

// Only the outputs are carried over, and the caller still has what it saved.
fn Model.check_restart(edit self, edit controller: Controller) {
  learned = controller.learned()
  controller = Controller(@design())
  controller.restore(learned)
  self = Model { ..Model(@rules, @delay, @wait, @limits), outputs: @outputs, saved: @saved }
}

// The model takes no notice of these calls, so any trace that they leave shows as a disagreement.
fn Model.check_misuse(self, edit controller: Controller, readings: Readings) {
  later = @now * 1s + 1h
  expect controller.decide(named(readings)[1..], later) fails :missing_reading("w")
  expect controller.learn(F64.nan(), later) fails :error_not_finite
  expect controller.report(F64.nan(), later, later, later) fails :error_not_finite
  expect controller.report(1.0, later, later - 1us, later) fails :ends_before_it_begins
  expect controller.report(1.0, later, later + 1us, later) fails :ends_after_now

  if @latest is some(second) {
    earlier = second * 1s - 1us
    expect controller.decide(named(readings), earlier) fails :time_went_back
    expect controller.learn(1.0, earlier) fails :time_went_back
    expect controller.report(1.0, earlier, earlier, earlier) fails :time_went_back
    expect controller.pause(earlier) fails :time_went_back
  }
}

test "a controller agrees with the model" (
  drawn: List<Written>,
  delay: Delay,
  wait: Wait,
  drawn_limits: Limits,
  steps: List<Step>,
) {
  // Limits refuse many of the calls, so the same steps are also run without any.
  limits = each(Limits {}, drawn_limits)
  var model = Model(in_order(drawn), delay, wait, limits)
  var controller = Controller(model.design())
  model.expect_state(controller)
  for step in steps {
    model.now += step.seconds_later
    model.check_call(edit controller, step.call)
    model.expect_state(controller)
  }
}

// Positions among a rule's clauses. With one more clause, they still fit in a rule.
type Picks = List<Position> where 1 <= it.size <= 4

// The second rule is made of the first one's clauses, so that the two often are or nearly are one.
test "a design is refused just when it has one rule twice" (
  first: Written,
  picks: Picks,
  added: Clause?,
  others: List<Written>,
) {
  var clauses = picks.map(pick => first.clauses[pick % first.clauses.size])
  if added is some(clause) { clauses.push(clause) }
  second = Written { clauses, aim: each(Aim.all), is_locked: each(false, true) }
  rules = [first] + others.first_items(3) + [second]
  design = design_of(rules, 0, 0)
  if in_order(rules).size < rules.size {
    expect Controller(design) fails :duplicate(_)
  } else {
    expect Controller(design).rules.size == rules.size
  }
}

// Few generated samples are both accepted and span several decisions, so this tries all of them.
test "every measurement within the wait agrees with the model" (
  drawn: List<Written>,
  delay: Delay,
  wait: Wait,
  decisions: List<(Elapsed, Readings?)>,
  locked: Position?,
  error: MeasuredError,
) {
  var model = Model(in_order(drawn), delay, wait)
  var controller = Controller(model.design())
  for (seconds_later, call) in decisions {
    model.now += seconds_later
    if call is some(readings) {
      model.check_decide(edit controller, readings)
    } else {
      model.check_pause(edit controller)
    }
  }

  if locked is some(position) { model.check_lock(edit controller, position, [4; 4]) }
  now = model.now
  for began in now - wait..=now {
    for ended in began..=now {
      model.check_report(edit controller, if ended % 2 == 0 { error } else { -error }, began, ended)
      expect outputs(controller) == model.outputs
    }
  }
}
