// Remembers which rules were active for as long as feedback can still be credited to them.

import ./blending { ActiveRule }

// These rules were in force from `since` until the next entry's time.
type Entry { since: Duration, active: List<ActiveRule> }

pub type History {
  pub readonly delay: Duration,

  // The latest time that has been given.
  pub readonly now: Duration? = none,

  // The rules that were in force one delay before `now`.
  pub readonly due: List<ActiveRule> = [],

  // The entries since then, oldest first.
  waiting: Deque<Entry> = Deque(),
}
  claim @delay >= 0s
  claim every entry in @waiting { @now is some(now) and entry.since <= now }

  // No entry is kept unless feedback could yet reach it, so none is too old or has been replaced.
  claim every entry in @waiting { @recalls(entry.since.micros()) }
  claim are_in_order(@waiting.items())

pub fn History.new(delay: Duration) -> History {
  proved require delay >= 0s

  claim result.delay == delay and result.now is none
  claim every time: Int { result.active_at(time).is_empty() }

  History { delay }
}

pub fn History.is_past(self, time: Duration) -> Bool {
  // A time may be repeated, since a decision and some feedback often come together.
  claim result == (@now is some(now) and now.micros() - time.micros() >= 1)

  @now is some(now) and time < now
}

// Moves on to `now`, and forgets what's too old to be credited from then on.
pub fn History.advance(edit self, now: Duration) {
  proved require not @is_past(now)

  spec earlier = now.micros() - (old @delay).micros()

  claim @now == now and @delay == old @delay
  claim identical(@due, (old self).active_at(earlier))
  claim every time: Int {
    if time >= earlier { identical(@active_at(time), (old self).active_at(time)) }
  }

  @now = now
  while @waiting.first() is some(oldest)
      and oldest.since.micros() <= now.micros() - @delay.micros() {
    invariant every time: Int {
      if time >= earlier { identical(@active_at(time), (old self).active_at(time)) }
    }

    decreases @waiting.size

    @due = @waiting.remove(0).active
  }
}

// Notes that these rules are in force from `now` on.
pub fn History.record(edit self, take active: List<ActiveRule>, now: Duration) {
  proved require not @is_past(now)

  claim @has_recorded(old self, old active, now)

  @advance(now)
  spec advanced = self

  // Of two entries at one time, the earlier was never in force.
  if @waiting.last() is some(newest) and newest.since == now {
    spec replaced = newest
    @waiting.pop_back()
    prove every time: Int {
      if time < now.micros() { identical(@active_at(time), advanced.active_at(time)) }
    } by {
      newest_takes_over(@due, @waiting.items(), replaced, time)
    }
  }

  prove every time: Int {
    identical(
      in_force(@due, @waiting.items() + [Entry { since: now, active }], time),
      if time >= now.micros() { active } else { advanced.active_at(time) },
    )
  } by {
    // An entry at the end changes what's in force only from its own time on.
    newest_takes_over(@due, @waiting.items(), Entry { since: now, active }, time)
  }

  @waiting.push_back(Entry { since: now, active })
}

// Whether these rules are in force from `now` on, and the past is as it was.
pub spec fn History.has_recorded(
  self,
  before: History,
  active: [ActiveRule],
  now: Duration,
) -> Bool {
  @now == now and @delay == before.delay and every time: Int {
    if @recalls(time) {
      identical(
        @active_at(time),
        if time >= now.micros() { active } else { before.active_at(time) },
      )
    }
  }
}

// Whether a time, in microseconds, is recent enough that feedback may yet be credited to it.
pub spec fn History.recalls(self, time: Int) -> Bool {
  if @now is some(now) { time >= now.micros() - @delay.micros() } else { true }
}

// The rules in force at a time that the history recalls.
pub spec fn History.active_at(self, time: Int) -> [ActiveRule] {
  in_force(@due, @waiting.items(), time)
}

// Whether each is later than the one before, and so was in force for some time.
spec fn are_in_order(entries: [Entry]) -> Bool {
  every later in 0..entries.size {
    every earlier in 0..later { entries[earlier].since < entries[later].since }
  }
}

spec fn in_force(before: [ActiveRule], entries: [Entry], time: Int) -> [ActiveRule] {
  first = entries.first() else return before
  if first.since.micros() > time { before } else { in_force(first.active, entries[1..], time) }
}

proof fn newest_takes_over(before: [ActiveRule], entries: [Entry], newest: Entry, time: Int) {
  require every entry in entries { entry.since <= newest.since }

  claim identical(
    in_force(before, entries + [newest], time),
    if time >= newest.since.micros() { newest.active } else { in_force(before, entries, time) },
  )

  if entries.first() is some(first) { newest_takes_over(first.active, entries[1..], newest, time) }
}
