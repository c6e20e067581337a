// Works out each rule's share of a stretch of time in which several decisions were in force.

import ./blending { ActiveRule, belong_to, includes }

// Who is credited with an error. `uncredited` is the part that goes to nobody.
pub data Shares { active: List<ActiveRule>, uncredited: F64 }

// The shares at a single time.
pub fn Shares.of(active: [ActiveRule]) -> Shares {
  Shares { active, uncredited: if active.is_empty() { 1.0 } else { 0.0 } }
}

pub type Tally {
  // Each rule's shares, multiplied by the microseconds that they lasted, by the rule's position.
  // It's none for a rule that hasn't been active.
  totals: List<F64?>,

  // The microseconds in which no rule was active.
  idle: F64 = 0.0,

  // All of the microseconds.
  length: F64 = 0.0,
}
  // Adding an Int to 1e40 is lost in rounding, so that's no limit on a stretch.
  claim 0.0 <= @idle <= @length <= 1e40
  claim every slot in @totals {
    if slot is some(total) { 0.0 <= total <= @length }
  }

pub fn Tally.new(rule_count: Size) -> Tally {
  claim result.rule_count() == rule_count
  claim every position in 0..rule_count { not result.has(position) }

  Tally { totals: List.filled(rule_count, none) }
}

// Notes that these rules were in force for that many microseconds.
pub fn Tally.add(edit self, active: [ActiveRule], micros: Int) {
  proved require belong_to(active, @rule_count()) and micros > 0

  claim @rule_count() == (old self).rule_count() and @has_length()
  claim every position in 0..@rule_count() {
    @has(position) == ((old self).has(position) or includes(active, position))
  }

  weight = F64(micros)
  @length += weight
  if active.is_empty() { @idle += weight }
  for each in active {
    total = @totals[each.position] else 0.0
    proof stays_within(total, old @length, each.share, weight)
    @totals[each.position] = total + each.share * weight
  }
}

// Dividing only at the end gives a rule that always acted alone a share of exactly 1.
pub fn Tally.mean(self) -> Shares {
  proved require @has_length()

  claim belong_to(result.active, @rule_count()) and 0.0 <= result.uncredited <= 1.0
  claim every position in 0..@rule_count() { includes(result.active, position) == @has(position) }

  var active = List<ActiveRule>()
  for position, slot in @totals {
    invariant belong_to(active, position)
    invariant every earlier in 0..position { includes(active, earlier) == @has(earlier) }

    total = slot else continue
    prove 0.0 <= total / @length <= 1.0
    active.push(ActiveRule { position, share: total / @length })
  }

  Shares { active, uncredited: @idle / @length }
}

pub spec fn Tally.rule_count(self) -> Int { @totals.size }

pub spec fn Tally.has_length(self) -> Bool { @length > 0.0 }

// Whether a rule has been active.
pub spec fn Tally.has(self, position: Int) -> Bool {
  @totals.get(position) is some(slot) and slot is not none
}

// Rounding never takes a total past the length, so a mean share is never above 1.
proof fn stays_within(total: F64, length: F64, share: F64, weight: F64) {
  require 0.0 <= total <= length <= 1e40, 0.0 <= share <= 1.0, 1.0 <= weight <= 1e19

  claim 0.0 <= total + share * weight <= length + weight
}
