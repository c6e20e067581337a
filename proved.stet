// Laws about several calls. This file is only here for its proofs, and users can't import it.

import ./core/controller { Controller }
import ./core/design { Design }

pub type Call = decide(List<(Text, F64)>) | learn(F64) | pause | restore(Map<Text, F64>)

pub data TimedCall { call: Call, now: Duration }

// The feedback on a decision leaves alone each rule that didn't apply to its readings, and moves
// the others by the shares that it returned, whatever else was called while that was on its way.
pub fn feedback_follows_its_decision(
  edit controller: Controller,
  readings: [(Str, F64)],
  decided: Duration,
  meanwhile: [TimedCall],
  error: F64,
  now: Duration,
) -> ProofOnly<Bool> {
  spec earlier = now.micros() - (old controller).response_delay().micros()

  // The decision is the one that was in force one delay before the feedback.
  proved require decided.micros() <= earlier
  proved require every each in meanwhile {
    if each.call is :decide(_) | :pause { each.now.micros() > earlier }
  }

  claim if succeeds { result }

  decision = controller.decide(readings, decided)
  spec after_decision = controller
  for each in meanwhile {
    invariant if controller.recalls(earlier) { controller.recalls_as(after_decision, earlier) }

    make_call(edit controller, each) catch _ {}
  }

  spec before = controller.rules
  prove if controller.recalls(earlier) {
    every part in decision.contributions { controller.will_credit(part, earlier) }
  }

  controller.learn(error, now)
  spec spares_idle_rules = every position in 0..before.size {
    (old controller).applies(position, readings)
      or identical(controller.rules[position], before[position])
  }

  spec moves_by_shares = every part in decision.contributions {
    controller.has_credited(before, part, error)
  }

  prove spares_idle_rules
  proof_only(spares_idle_rules and moves_by_shares)
}

// Whatever a controller has been through, a new one of the same design accepts all that it has
// learned, and then has the very same rules.
pub fn learning_survives_a_restart(design: Design, calls: [TimedCall]) -> ProofOnly<Bool> {
  claim result

  var restarted = Controller(design) catch _ { return proof_only(true) }
  var controller = copy restarted
  for each in calls {
    invariant controller.has_design_of(restarted)

    make_call(edit controller, each) catch _ {}
  }

  restarted.restore(controller.learned()) catch _ { return proof_only(false) }
  proof_only(identical(restarted.rules, controller.rules))
}

fn make_call(edit controller: Controller, each: TimedCall) {
  match each.call {
    :decide(readings) =>
      _ = controller.decide(readings.map(reading => (reading.0[..], reading.1)), each.now)
    :learn(error) => controller.learn(error, each.now)
    :pause => controller.pause(each.now)
    :restore(outputs) => controller.restore(outputs)
  }
}
