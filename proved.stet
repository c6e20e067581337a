// Laws about several calls. This file is only here for its proofs, and users can't import it.

import ./core/controller { Controller }
import ./core/design { Design }

pub type Call = decide(List<(Text, F64)>) | learn(F64) | pause | restore(Map<Text, F64>)

pub data TimedCall { call: Call, now: Duration }

// A rule that didn't apply to a decision's readings is untouched by the feedback on that decision,
// whatever else was called while the feedback was on its way.
pub fn feedback_spares_idle_rules(
  edit controller: Controller,
  readings: [(Str, F64)],
  decided: Duration,
  meanwhile: [TimedCall],
  error: F64,
  now: Duration,
) -> ProofOnly<Bool> {
  spec earlier = now.micros() - (old controller).response_delay().micros()

  // The decision is the one that was in force one delay before the feedback.
  proved require decided.micros() <= earlier
  proved require every each in meanwhile {
    if each.call is :decide(_) | :pause { each.now.micros() > earlier }
  }

  claim if succeeds { result }

  _ = controller.decide(readings, decided)
  spec after_decision = controller
  for each in meanwhile {
    invariant controller.has_design_of(after_decision)
    invariant if controller.recalls(earlier) {
      every position in 0..controller.rules.size {
        controller.was_active(position, earlier) == after_decision.was_active(position, earlier)
      }
    }

    make_call(edit controller, each) catch _ {}
  }

  spec before = controller.rules
  controller.learn(error, now)
  proof_only(
    every position in 0..before.size {
      (old controller).applies(position, readings)
        or identical(controller.rules[position], before[position])
    },
  )
}

// Whatever a controller has been through, a new one of the same design accepts all that it has
// learned, and then has the very same rules.
pub fn learning_survives_a_restart(design: Design, calls: [TimedCall]) -> ProofOnly<Bool> {
  claim result

  var restarted = Controller(design) catch _ { return proof_only(true) }
  var controller = copy restarted
  for each in calls {
    invariant controller.has_design_of(restarted)

    make_call(edit controller, each) catch _ {}
  }

  restarted.restore(controller.learned()) catch _ { return proof_only(false) }
  proof_only(identical(restarted.rules, controller.rules))
}

fn make_call(edit controller: Controller, each: TimedCall) {
  match each.call {
    :decide(readings) =>
      _ = controller.decide(readings.map(reading => (reading.0[..], reading.1)), each.now)
    :learn(error) => controller.learn(error, each.now)
    :pause => controller.pause(each.now)
    :restore(outputs) => controller.restore(outputs)
  }
}
