// What proved.stet and agreement.stet need to say about a controller, whose fields they can't see.

part of controller

pub spec fn Controller.response_delay(self) -> Duration { @history.delay }

pub spec fn Controller.recalls(self, time: Int) -> Bool { @history.recalls(time) }

internal spec fn Controller.active_at(self, time: Int) -> [ActiveRule] { @history.active_at(time) }

internal spec fn Controller.arranged(self, readings: [(Str, F64)]) -> [F64] {
  values_of(readings, @inputs)
}

pub spec fn Controller.recalls_as(self, other: Controller, time: Int) -> Bool {
  identical(@history.active_at(time), other.history.active_at(time))
}

// Whether feedback for this time will go by a contribution's share, for the rule that made it.
pub spec fn Controller.will_credit(self, part: Contribution, time: Int) -> Bool {
  any each in @history.active_at(time) {
    @rules.get(each.position) is some(rule)
      and rule.sentence == part.rule
      and identical(each.share, part.share)
  }
}

// Whether the rule that made a contribution has since been nudged by its share of an error.
pub spec fn Controller.has_credited(self, before: [Rule], part: Contribution, error: F64) -> Bool {
  before.size == @rules.size and any position, rule in @rules {
    rule.sentence == part.rule
      and rule.is_nudged(before[position], @learning_rate * part.share * error)
  }
}

pub spec fn Controller.has_locks_of(self, other: Controller) -> Bool {
  are_locked_alike(other.rules, @rules)
}

pub spec fn Controller.has_outputs_of(self, other: Controller) -> Bool {
  have_same_outputs(other.rules, @rules)
}

// Whether no later call could tell the two apart.
pub spec fn Controller.is_in_state_of(self, other: Controller) -> Bool {
  @has_design_of(other)
    and identical(@rules, other.rules)
    and @gap_count == other.gap_count
    and @history.now == other.history.now
    and every time: Int {
      if @recalls(time) { @recalls_as(other, time) }
    }
}
