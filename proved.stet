// Laws about several calls. This file is only here for its proofs, and users can't import it.

import ./core/agreement { commands_agree, fits_agree }
import ./core/controller { Controller }
import ./core/design { Design }

pub type Call =
  | decide(List<(Text, F64)>)
  | learn(F64)
  | report(error: F64, began: Duration, ended: Duration)
  | pause
  | lock(Text)
  | restore(Map<Text, F64>)

pub data TimedCall { call: Call, now: Duration }

// The feedback on a decision leaves alone each rule that didn't apply to its readings, and moves
// the others by the shares that it returned, whatever else was called while that was on its way.
pub fn feedback_follows_its_decision(
  edit controller: Controller,
  readings: [(Str, F64)],
  decided: Duration,
  meanwhile: [TimedCall],
  error: F64,
  now: Duration,
) -> ProofOnly<Bool> {
  spec earlier = now.micros() - (old controller).response_delay().micros()

  // The decision is the one that was in force one delay before the feedback.
  proved require decided.micros() <= earlier
  proved require every each in meanwhile {
    if each.call is :decide(_) | :pause { each.now.micros() > earlier }
  }

  claim if succeeds { result }

  decision = controller.decide(readings, decided)
  spec after_decision = controller
  for each in meanwhile {
    invariant if controller.recalls(earlier) { controller.recalls_as(after_decision, earlier) }

    make_call(edit controller, each) catch _ {}
  }

  spec before = controller.rules
  prove if controller.recalls(earlier) {
    every part in decision.contributions { controller.will_credit(part, earlier) }
  }

  controller.learn(error, now)
  spec spares_idle_rules = every position in 0..before.size {
    (old controller).applies(position, readings)
      or identical(controller.rules[position], before[position])
  }

  spec moves_by_shares = every part in decision.contributions {
    controller.has_credited(before, part, error)
  }

  prove spares_idle_rules
  proof_only(spares_idle_rules and moves_by_shares)
}

// After any calls at all, a result lists a rule just if it applied one delay before some moment of
// the measurement, and otherwise leaves it alone. That's judged by a log that forgets nothing.
pub fn a_result_follows_its_decisions(
  design: Design,
  calls: [TimedCall],
  position: Size,
  error: F64,
  began: Duration,
  ended: Duration,
  now: Duration,
) -> ProofOnly<Bool> {
  proved require position < design.rules.size + design.locked_rules.size

  claim if succeeds { result }

  var controller = Controller(design)
  spec var log: [Logged] = []
  for each in calls {
    invariant controller.response_delay() == design.response_delay
    invariant every time: Int {
      if controller.recalls(time) {
        controller.was_active(position, time) == applied_at(log, time)
      }
    }

    spec applies =
      each.call is :decide(readings) and controller.applies(position, borrowed(readings))
    make_call(edit controller, each) catch _ { continue }
    if each.call is :decide(_) | :pause {
      spec log = log + [Logged { since: each.now, applies }]
    }
  }

  spec before = controller.rules[position]
  receipt = controller.report(error, began, ended, now)
  spec after = controller.rules[position]
  spec first = began.micros() - design.response_delay.micros()
  spec end = ended.micros() - design.response_delay.micros()
  spec applied = applied_at(log, first) or any time in first..end { applied_at(log, time) }
  proof_only(receipt.lists(after) == applied and (applied or identical(after, before)))
}

// A decision or a pause that was accepted, and whether one rule applied in it.
data Logged { since: Duration, applies: Bool }

spec fn applied_at(log: [Logged], time: Int) -> Bool {
  last = log.last() else return false
  if last.since.micros() <= time { last.applies } else { applied_at(log[..log.size - 1], time) }
}

// A spot sample that's measured now is refused just when feedback is, and leaves the very same
// outputs, time and decisions.
pub fn a_sample_measured_now_is_feedback(
  controller: Controller,
  error: F64,
  now: Duration,
) -> ProofOnly<Bool> {
  claim result

  var reported = copy controller, fed_back = copy controller
  var is_report_refused = false, is_feedback_refused = false
  { _ = reported.report(error, now, now, now) } catch _ { is_report_refused = true }
  fed_back.learn(error, now) catch _ { is_feedback_refused = true }
  prove is_report_refused == is_feedback_refused
  prove every position, rule in reported.rules { rule.output == fed_back.rules[position].output }
  prove identical(reported.rules, fed_back.rules)
  proof_only(is_report_refused == is_feedback_refused and reported.is_in_state_of(fed_back))
}

// Whatever a controller has been through, a new one of the same design accepts all that it has
// learned, and then has the very same outputs, with only the design's locks. If no rule was
// locked on the way, it has the very same rules.
pub fn learning_survives_a_restart(design: Design, calls: [TimedCall]) -> ProofOnly<Bool> {
  claim result

  var restarted = Controller(design) catch _ { return proof_only(true) }
  var controller = copy restarted
  for done, each in calls {
    invariant controller.has_design_of(restarted)
    invariant has_lock(calls[..done]) or controller.has_locks_of(restarted)

    make_call(edit controller, each) catch _ {}
  }

  restarted.restore(controller.learned()) catch _ { return proof_only(false) }
  spec has_designed_locks = every position, rule in restarted.rules {
    rule.is_locked == (position >= design.rules.size)
  }

  proof_only(
    restarted.has_design_of(controller)
      and restarted.has_outputs_of(controller)
      and has_designed_locks
      and (has_lock(calls) or identical(restarted.rules, controller.rules)),
  )
}

spec fn has_lock(calls: [TimedCall]) -> Bool {
  any each in calls { each.call is :lock(_) }
}

// After any calls at all, a rule that was locked is still locked, at the output that it had then.
pub fn a_lock_holds_for_ever(
  edit controller: Controller,
  position: Size,
  calls: [TimedCall],
) -> ProofOnly<Bool> {
  proved require position < controller.rules.size

  claim succeeds and result

  spec output = controller.rules[position].output
  controller.lock(controller.rules[position].sentence)
  for each in calls {
    make_call(edit controller, each) catch _ {}
  }

  spec rule = controller.rules[position]
  proof_only(rule.is_locked and identical(rule.output, output))
}

// The same readings give the same command just before a lock and just after it.
pub fn a_lock_keeps_the_command(
  controller: Controller,
  sentence: Str,
  readings: [(Str, F64)],
  now: Duration,
) -> Bool {
  claim if succeeds { result }

  var before = copy controller, after = copy controller
  after.lock(sentence)
  expected = before.decide(readings, now)
  decision = after.decide(readings, now) catch _ { return false }
  proof fits_agree(
    before,
    expected.contributions,
    after,
    decision.contributions,
    readings,
    now.micros(),
  )

  prove if not expected.is_gap() { decision.command == expected.command } by {
    commands_agree(
      expected.contributions, decision.contributions, expected.command, decision.command,
    )
  }

  decision.command == expected.command
}

fn make_call(edit controller: Controller, each: TimedCall) {
  match each.call {
    :decide(readings) => _ = controller.decide(borrowed(readings), each.now)
    :learn(error) => controller.learn(error, each.now)
    :report(error, began, ended) => _ = controller.report(error, began, ended, each.now)
    :pause => controller.pause(each.now)
    :lock(sentence) => controller.lock(sentence)
    :restore(outputs) => controller.restore(outputs)
  }
}

fn borrowed(readings: [(Text, F64)]) -> List<(Str, F64)> {
  readings.map(reading => (reading.0[..], reading.1))
}
