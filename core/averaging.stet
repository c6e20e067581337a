// Works out each rule's share of a stretch of time in which several decisions were in force.

import ./blending { ActiveRule, belong_to, includes }

// Who is credited with an error. `uncredited` is the part that goes to nobody.
pub data Shares { active: List<ActiveRule>, uncredited: F64 }

// The shares at a single time.
pub fn Shares.of(active: [ActiveRule]) -> Shares {
  Shares { active, uncredited: if active.is_empty() { 1.0 } else { 0.0 } }
}

// A rule's fit and share, each multiplied by the microseconds that it lasted.
type Total { fit: F64 = 0.0, share: F64 = 0.0 }

pub type Tally {
  // By the rule's position, and none for one that hasn't been active.
  totals: List<Total?>,

  // The microseconds in which no rule was active.
  idle: F64 = 0.0,

  // All of the microseconds.
  length: F64 = 0.0,
}

pub fn Tally.new(rule_count: Size) -> Tally { Tally { totals: List.filled(rule_count, none) } }

// Notes that these rules were in force for that many microseconds.
pub fn Tally.add(edit self, active: [ActiveRule], micros: Int) {
  proved require belong_to(active, @totals.size) and micros > 0

  weight = F64(micros)
  @length += weight
  if active.is_empty() { @idle += weight }
  for each in active {
    total = @totals[each.position] else Total {}
    @totals[each.position] = Total {
      fit: total.fit + each.fit * weight,
      share: total.share + each.share * weight,
    }
  }
}

// Dividing only at the end gives a rule that always acted alone a share of exactly 1.
pub fn Tally.mean(self) -> Shares {
  proved require @length > 0.0

  var active = List<ActiveRule>()
  for position, slot in @totals {
    total = slot else continue
    active.push(ActiveRule { position, fit: total.fit / @length, share: total.share / @length })
  }

  Shares { active, uncredited: @idle / @length }
}
