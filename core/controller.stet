// A running controller, which turns readings into commands and learns from errors.

part law_specs

import ./blending {
  ActiveRule, Contribution, Weighed, are_made_by, are_weighted_by_fit, belong_to, includes, weigh,
}
import ./conditions { are_met, are_sound }
import ./coverage { are_uncovered }
import ./decisions { Decision, make_decision }
import ./design { Design, DesignError, Input, are_worded_differently }
import ./errors { Error }
import ./history { History }
import ./learning {
  are_credited, check_error, credit, follow_the_error, move_at_most, moves_are_limited,
}
import ./readings { are_complete, are_in_range, arrange, has_reading_out_of_range, values_of }
import ./receipts { Receipt, are_listed, credit_with_receipt }
import ./restoring {
  are_learned_outputs, are_restored, can_restore, learned_outputs, restore_outputs,
}
import ./rules { Rule, are_declared_alike, are_locked_alike, have_same_outputs }
import ./sentences { read_sentence, says }
import ./vocabulary { Vocabulary }

pub type Controller {
  inputs: List<Input>,
  fallback: F64,
  learning_rate: F64,
  largest_error: F64?,
  history: History,

  // The design's rules, and then its locked ones. `lock` doesn't change the order.
  pub readonly rules: List<Rule>,

  // How many decisions have returned the fallback.
  pub readonly gap_count: Int = 0,
}
  claim every input in @inputs { input.is_sound() }
  claim every rule in @rules { are_sound(rule.conditions, @inputs.size) }
  claim @rules.all_distinct(rule => rule.sentence)
  claim @fallback.is_finite()
  claim @learning_rate.is_finite() and @learning_rate >= 0.0
  claim if @largest_error is some(largest) { largest.is_finite() and largest > 0.0 }
  claim every time: Int {
    if @history.recalls(time) { belong_to(@history.active_at(time), @rules.size) }
  }
  claim every pub method { @has_design_of(old self) }
  claim every pub method except [decide] { @gap_count == old @gap_count }
  claim every pub method except [lock] { are_locked_alike(old @rules, @rules) }
  claim every pub method {
    every position, rule in old @rules {
      if rule.is_locked { identical(@rules[position], rule) }
    }
  }

  // Whatever a call is told, it can do no more harm than the largest believable error would.
  claim every pub method except [restore] {
    if @largest_error is some(largest) {
      move_at_most(old @rules, @rules, @learning_rate * largest)
    }
  }

  // No call ever asks the rules about a reading that can't be true.
  claim every pub method {
    before weigh(_, values) { are_in_range(values, old @inputs) }
  }

pub fn Controller.new(design: Design) -> Controller fails DesignError {
  claim if succeeds { result.is_built_from(design) }
  claim if succeeds { are_worded_differently(design.rules + design.locked_rules) }

  design.check()
  vocabulary = Vocabulary(design)
  var rules = List<Rule>()
  for position, sentence in design.rules + design.locked_rules {
    meaning = read_sentence(sentence, vocabulary)
    is_locked_by_design = position >= design.rules.size
    rules.push(Rule(sentence, meaning.conditions, meaning.action, is_locked_by_design))
  }

  Controller {
    inputs: design.inputs,
    fallback: design.fallback,
    learning_rate: design.learning_rate,
    largest_error: design.largest_error,
    history: History(design.response_delay, design.longest_wait),
    rules,
  }
}

// Returns the command for these readings. Each input needs one, as in [("room", 17.5)]. The
// command is taken to be in force from `now` until the next one.
//
// `now` is the time since any fixed start, and can't go back from one call to the next.
pub fn Controller.decide(edit self, readings: [(Str, F64)], now: Duration) -> Decision fails Error {
  spec is_well_formed = are_complete(readings, old @inputs) and not (old @history).is_past(now)
  spec given = values_of(readings, old @inputs)
  spec time = now.micros()

  claim succeeds == (is_well_formed and are_in_range(given, @inputs))
  claim if is_well_formed and fails { fails :reading_out_of_range(_) }
  claim if fails :reading_out_of_range(name) { has_reading_out_of_range(name, readings, @inputs) }
  claim if fails { identical(self, old self) }
  claim identical(@rules, old @rules)

  // Later feedback will find just the rules that apply.
  claim if succeeds {
    @history.has_recorded(old @history, @history.active_at(time), now)
  }

  claim if succeeds {
    every position in 0..@rules.size { @was_active(position, time) == @applies(position, readings) }
  }

  // Each of those rules contributes by its fit, and feedback will go by the same shares.
  claim if succeeds {
    are_made_by(result.contributions, @history.active_at(time), @rules, given)
  }

  claim if succeeds { are_weighted_by_fit(result.contributions) }

  // The command is the blend of the contributions, or else the fallback, and then a gap is counted.
  claim if succeeds and not result.is_gap() { result.is_blended() and @gap_count == old @gap_count }
  claim if succeeds and result.is_gap() {
    identical(result.command, @fallback) and @gap_count == old @gap_count + 1
  }

  claim if succeeds {
    are_uncovered(result.uncovered, @inputs, given, @rules, result.is_gap())
  }

  if @history.is_past(now) { fail :time_went_back }
  values = arrange(readings, @inputs)
  Weighed { active, contributions } = take weigh(@rules, values)
  decision = make_decision(contributions, @fallback, @inputs, values, @rules)
  if decision.is_gap() { @gap_count += 1 }
  @history.record(active, now)
  decision
}

// Credits an error to the rules that were in force one response delay before `now`, and nudges
// their outputs. A positive error means that the command should have been higher.
pub fn Controller.learn(edit self, error: F64, now: Duration) fails Error {
  spec credited = (old @history).active_at(now.micros() - (old @history).delay.micros())

  claim if (old @history).is_past(now) {
    fails :time_went_back
  } else if not error.is_finite() {
    fails :error_not_finite
  } else if @largest_error is some(largest) and (error < -largest or error > largest) {
    fails :error_too_large
  } else {
    succeeds
  }

  claim if fails { identical(self, old self) }
  claim if succeeds {
    are_credited(old @rules, @rules, credited, error, @learning_rate)
  }

  // Time moves on, and no decision that could still be credited is forgotten.
  claim if succeeds { @history.has_advanced(old @history, now) }

  // No rule is ever pushed the wrong way.
  claim follow_the_error(old @rules, @rules, error)

  if @history.is_past(now) { fail :time_went_back }
  check_error(error, @largest_error)
  @history.advance(now)
  credit(edit @rules, @history.due(), error, @learning_rate)
  proof moves_are_limited(old @rules, @rules, credited, error, @learning_rate, @largest_error)
}

// Credits an error that was measured from `began` to `ended` to the rules that were in force one
// response delay earlier, and nudges their outputs. A spot sample begins and ends at one time.
// For a blended sample, each rule's share is its mean over that stretch of time.
pub fn Controller.report(
  edit self,
  error: F64,
  began: Duration,
  ended: Duration,
  now: Duration,
) -> Receipt fails Error {
  spec first = began.micros() - (old @history).delay.micros()
  spec end = first + max(ended.micros() - began.micros(), 1)

  claim if (old @history).is_past(now) {
    fails :time_went_back
  } else if not error.is_finite() {
    fails :error_not_finite
  } else if @largest_error is some(largest) and (error < -largest or error > largest) {
    fails :error_too_large
  } else if ended.micros() < began.micros() {
    fails :ends_before_it_begins
  } else if now.micros() < ended.micros() {
    fails :ends_after_now
  } else if began.micros() + @history.longest_wait.micros() < now.micros() {
    fails :too_old
  } else {
    succeeds
  }

  claim if fails { identical(self, old self) }
  claim if succeeds { @history.has_advanced(old @history, now) }

  // The receipt lists just the rules that were active, and tells the truth about every change.
  claim if succeeds {
    result.accounts_for(old @rules, @rules, error, @learning_rate)
  }

  claim if succeeds {
    every position, rule in @rules {
      result.lists(rule) == (old @history).was_active_in(position, first, end)
    }
  }

  // A spot sample goes by the shares of one decision, or else wholly to nobody.
  claim if succeeds and began == ended {
    are_listed(
      result.credits,
      (old @history).active_at(first),
      old @rules,
      @rules,
      error,
      @learning_rate,
    ) and result.uncredited == if result.credits.is_empty() { 1.0 } else { 0.0 }
  }

  // No rule is ever pushed the wrong way.
  claim follow_the_error(old @rules, @rules, error)

  if @history.is_past(now) { fail :time_went_back }
  check_error(error, @largest_error)
  if ended < began { fail :ends_before_it_begins }
  if ended > now { fail :ends_after_now }

  // These are in microseconds, since a difference of Durations is clamped.
  if now.micros() - began.micros() > @history.longest_wait.micros() { fail :too_old }
  from = began.micros() - @history.delay.micros()
  to = ended.micros() - @history.delay.micros()

  @history.advance(now)
  shares = if from == to {
    @history.shares_at(from)
  } else {
    @history.shares_over(from, to, @rules.size)
  }

  receipt = credit_with_receipt(edit @rules, shares, error, @learning_rate)
  proof moves_are_limited(old @rules, @rules, shares.active, error, @learning_rate, @largest_error)
  receipt
}

// Says that from `now` until the next decision, the controller's command isn't being followed, as
// under manual control or with a dead sensor. No rule is credited with errors from that stretch.
pub fn Controller.pause(edit self, now: Duration) fails Error {
  claim fails == (old @history).is_past(now)
  claim if fails { identical(self, old self) }
  claim identical(self, Controller { ..old self, history: @history })
  claim if succeeds { @history.has_recorded(old @history, [], now) }

  if @history.is_past(now) { fail :time_went_back }
  @history.record([], now)
}

// Locks a rule at its present output for as long as this controller lasts, even against errors and
// results that are still on their way. The sentence has to be exactly as the design wrote it.
pub fn Controller.lock(edit self, sentence: Str) fails Error {
  claim if (old @rules).any(rule => rule.sentence == sentence) {
    succeeds
  } else {
    fails :unknown_rule(refused) and refused == sentence
  }

  claim if fails { identical(self, old self) }
  claim identical(self, Controller { ..old self, rules: @rules })
  claim have_same_outputs(old @rules, @rules)
  claim every position, rule in @rules {
    rule.is_locked == (rule.sentence == sentence or (old @rules)[position].is_locked)
  }

  claim if (old @rules).any(rule => rule.sentence == sentence and rule.is_locked) {
    identical(self, old self)
  }

  position = @rules.find_where(rule => rule.sentence == sentence) else fail :unknown_rule(sentence)
  @rules[position].lock()
}

// Returns the output of each rule that the design left free, even if it's been locked since, by its
// sentence, for the caller to save.
pub fn Controller.learned(self) -> Map<Text, F64> {
  claim are_learned_outputs(result, @rules)

  learned_outputs(@rules)
}

// Sets the outputs of the rules that are named, and leaves the rest. If any is unknown, locked or
// out of range, as it may be when the design has been edited, then none is set.
pub fn Controller.restore(edit self, outputs: Map<Text, F64>) fails Error {
  claim succeeds == can_restore(old @rules, outputs)
  claim if fails { identical(self, old self) }
  claim identical(self, Controller { ..old self, rules: @rules })
  claim if succeeds { are_restored(old @rules, @rules, outputs) }

  restore_outputs(edit @rules, outputs)
}

// The claims above are written with these.

pub spec fn Controller.applies(self, position: Int, readings: [(Str, F64)]) -> Bool {
  @rules.get(position) is some(rule) and are_met(rule.conditions, values_of(readings, @inputs))
}

pub spec fn Controller.was_active(self, position: Int, time: Int) -> Bool {
  includes(@history.active_at(time), position)
}

pub spec fn Controller.has_design_of(self, other: Controller) -> Bool {
  identical(@inputs, other.inputs)
    and identical(@fallback, other.fallback)
    and identical(@learning_rate, other.learning_rate)
    and identical(@largest_error, other.largest_error)
    and @history.has_delay_and_wait_of(other.history)
    and are_declared_alike(other.rules, @rules)
}

spec fn Controller.is_built_from(self, design: Design) -> Bool {
  identical(@inputs, design.inputs)
    and identical(@fallback, design.fallback)
    and identical(@learning_rate, design.learning_rate)
    and identical(@largest_error, design.largest_error)
    and @history.delay == design.response_delay
    and @history.longest_wait == design.longest_wait
    and @gap_count == 0
    and @history.now is none
    and (every time: Int { @history.active_at(time).is_empty() })
    and @rules.map(rule => rule.sentence) == design.rules + design.locked_rules
    and every position, rule in @rules {
      rule.is_locked == (position >= design.rules.size)
        and rule.is_locked_by_design == rule.is_locked
        and identical(rule.output, rule.action.start)
        and says(rule.sentence, rule.conditions, rule.action, design.inputs)
        and any action in design.actions { identical(action, rule.action) }
    }
}
