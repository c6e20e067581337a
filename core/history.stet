// Remembers which rules were active for as long as feedback or a result can be credited to them.

import ./averaging { Shares, Tally }
import ./blending { ActiveRule, belong_to, includes }

// These rules were in force from `since` until the next entry's time.
type Entry { since: Duration, active: List<ActiveRule> }

pub type History {
  pub readonly delay: Duration,
  pub readonly longest_wait: Duration,

  // The latest time that has been given.
  pub readonly now: Duration? = none,

  // Oldest first.
  entries: Deque<Entry> = Deque(),

  // How many entries had begun one delay before `now`. It saves ordinary feedback a search.
  due_count: Size = 0,
}
  claim @delay >= 0s and @longest_wait >= 0s
  claim every entry in @entries { @now is some(now) and entry.since <= now }
  claim @due_count <= @entries.size
  claim if @now is some(now) {
    have_begun(@entries.items(), @due_count, now.micros() - @delay.micros())
  }

  // No entry is kept unless it could yet be credited, so none ended too long ago or was replaced.
  claim every next in 1..@entries.size { @recalls(@entries[next].since.micros() - 1) }
  claim are_in_order(@entries.items())

pub fn History.new(delay: Duration, longest_wait: Duration) -> History {
  proved require delay >= 0s and longest_wait >= 0s

  claim result.delay == delay and result.longest_wait == longest_wait and result.now is none
  claim every time: Int { result.active_at(time).is_empty() }

  History { delay, longest_wait }
}

pub fn History.is_past(self, time: Duration) -> Bool {
  // A time may be repeated, since a decision and some feedback often come together.
  claim result == (@now is some(now) and now.micros() - time.micros() >= 1)

  @now is some(now) and time < now
}

// The rules that were in force one delay before `now`.
pub fn History.due(self) -> [ActiveRule] {
  claim if @now is some(now) {
    identical(result, @active_at(now.micros() - @delay.micros()))
  }

  @active_after(@due_count)
}

// The shares at a time, in microseconds.
pub fn History.shares_at(self, time: Int) -> Shares {
  claim identical(result.active, @active_at(time))
  claim result.uncredited == if result.active.is_empty() { 1.0 } else { 0.0 }

  Shares.of(@active_after(@count_begun(time)))
}

// The mean shares from one time up to, but not including, another.
pub fn History.shares_over(self, from: Int, to: Int, rule_count: Size) -> Shares {
  proved require from < to and to - from <= Int.max_value()
  proved require every time in from..to { belong_to(@active_at(time), rule_count) }

  claim belong_to(result.active, rule_count) and 0.0 <= result.uncredited <= 1.0
  claim every position in 0..rule_count {
    includes(result.active, position) == @was_active_in(position, from, to)
  }

  var tally = Tally(rule_count), count = @count_begun(from), reached = from
  while @entries.get(count) is some(next) and next.since.micros() < to {
    invariant from <= reached < to and have_begun(@entries.items(), count, reached)
    invariant every position in 0..rule_count {
      tally.has(position) == @was_active_in(position, from, reached)
    }

    decreases @entries.size - count

    proof stays_in_force(self, count, from, reached, next.since.micros())
    tally.add(@active_after(count), next.since.micros() - reached)
    reached = next.since.micros()
    count += 1
  }

  proof stays_in_force(self, count, from, reached, to)
  tally.add(@active_after(count), to - reached)
  tally.mean()
}

// How many entries had begun by this time. It's a binary search, which a Deque doesn't offer.
fn History.count_begun(self, time: Int) -> Size {
  claim have_begun(@entries.items(), result, time)

  var low = 0, high = @entries.size
  while low < high {
    decreases high - low

    middle = low + (high - low) / 2
    if @entries[middle].since.micros() <= time { low = middle + 1 } else { high = middle }
  }

  low
}

// The rules in force when that many entries have begun.
fn History.active_after(self, count: Size) -> [ActiveRule] {
  proved require count <= @entries.size

  if count == 0 { [] } else { @entries[count - 1].active }
}

// Moves on to `now`, and forgets what's too old to be credited from then on.
pub fn History.advance(edit self, now: Duration) {
  proved require not @is_past(now)

  claim @has_advanced(old self, now)

  @now = now
  catch_up(edit @entries, edit @due_count, now, @delay, @longest_wait)
}

// Notes that these rules are in force from `now` on.
pub fn History.record(edit self, take active: List<ActiveRule>, now: Duration) {
  proved require not @is_past(now)

  claim @has_recorded(old self, old active, now)

  // Of two entries at one time, the earlier was never in force.
  if @entries.last() is some(newest) and newest.since == now { @entries.pop_back() }
  @entries.push_back(Entry { since: now, active })
  @now = now
  catch_up(edit @entries, edit @due_count, now, @delay, @longest_wait)
}

// Counts on to the entry in force one delay before `now`, and drops those that had ended a whole
// wait before that. An entry is counted once and dropped once, so a long wait costs no more time.
inline fn catch_up(
  edit entries: Deque<Entry>,
  edit due_count: Size,
  now: Duration,
  delay: Duration,
  longest_wait: Duration,
) {
  spec oldest = now.micros() - delay.micros() - longest_wait.micros()

  proved require longest_wait >= 0s and are_in_order(entries.items()) and due_count <= entries.size
  proved require every at in 0..due_count {
    entries[at].since.micros() <= now.micros() - delay.micros()
  }

  proved require every entry in entries { entry.since <= now }

  claim are_in_order(entries.items()) and every entry in entries { entry.since <= now }
  claim have_begun(entries.items(), due_count, now.micros() - delay.micros())
  claim every next in 1..entries.size { entries[next].since.micros() > oldest }
  claim every time: Int {
    if time >= oldest {
      identical(in_force(entries.items(), time), in_force((old entries).items(), time))
    }
  }

  due = now.micros() - delay.micros()
  while entries.get(due_count) is some(next) and next.since.micros() <= due {
    decreases entries.size - due_count

    due_count += 1
  }

  while entries.get(1) is some(next) and next.since.micros() <= due - longest_wait.micros() {
    // Only entries that are already counted get dropped.
    invariant have_begun(entries.items(), due_count, due)
    decreases entries.size

    prove every time: Int {
      if time >= oldest {
        identical(in_force(entries.items()[1..], time), in_force(entries.items(), time))
      }
    } by {
      oldest_is_superseded(entries.items(), time)
    }

    entries.pop_front()
    due_count -= 1
  }
}

// Whether the time is now `now`, and all that can still be credited is as it was.
pub spec fn History.has_advanced(self, before: History, now: Duration) -> Bool {
  @now == now and @has_delay_and_wait_of(before) and every time: Int {
    if @recalls(time) { identical(@active_at(time), before.active_at(time)) }
  }
}

// Whether these rules are in force from `now` on, and the past is as it was.
pub spec fn History.has_recorded(
  self,
  before: History,
  active: [ActiveRule],
  now: Duration,
) -> Bool {
  @now == now and @has_delay_and_wait_of(before) and every time: Int {
    if @recalls(time) {
      identical(
        @active_at(time),
        if time >= now.micros() { active } else { before.active_at(time) },
      )
    }
  }
}

pub spec fn History.has_delay_and_wait_of(self, other: History) -> Bool {
  @delay == other.delay and @longest_wait == other.longest_wait
}

// Whether a time, in microseconds, is recent enough that an error may yet be credited to it.
pub spec fn History.recalls(self, time: Int) -> Bool {
  now = @now else return true
  time >= now.micros() - @delay.micros() - @longest_wait.micros()
}

// The rules in force at a time that the history recalls.
pub spec fn History.active_at(self, time: Int) -> [ActiveRule] { in_force(@entries.items(), time) }

// Whether a rule was in force at any time from one up to, but not including, another.
pub spec fn History.was_active_in(self, position: Int, from: Int, to: Int) -> Bool {
  any time in from..to { includes(@active_at(time), position) }
}

// Whether each is later than the one before, and so was in force for some time.
spec fn are_in_order(entries: [Entry]) -> Bool {
  every later in 0..entries.size {
    every earlier in 0..later { entries[earlier].since < entries[later].since }
  }
}

// Whether just the first `count` entries had begun by this time.
spec fn have_begun(entries: [Entry], count: Int, time: Int) -> Bool {
  0 <= count <= entries.size
    and every at, entry in entries { (at < count) == (entry.since.micros() <= time) }
}

spec fn in_force(entries: [Entry], time: Int) -> [ActiveRule] {
  last = entries.last() else return []
  if last.since.micros() <= time {
    last.active
  } else {
    in_force(entries[..entries.size - 1], time)
  }
}

proof fn last_begun_is_in_force(entries: [Entry], count: Int, time: Int) {
  require have_begun(entries, count, time)

  claim identical(in_force(entries, time), if count == 0 { [] } else { entries[count - 1].active })

  if count < entries.size {
    last_begun_is_in_force(entries[..entries.size - 1], count, time)
  }
}

proof fn oldest_is_superseded(entries: [Entry], time: Int) {
  require entries.size >= 2 and entries[1].since.micros() <= time

  claim identical(in_force(entries[1..], time), in_force(entries, time))

  if entries.size > 2 { oldest_is_superseded(entries[..entries.size - 1], time) }
}

// Until the next entry begins, a stretch gains just the rules of the last one that has.
proof fn stays_in_force(history: History, count: Int, from: Int, reached: Int, until: Int) {
  spec entries = history.entries.items()

  require from <= reached < until and have_begun(entries, count, reached)
  require count == entries.size or until <= entries[count].since.micros()

  claim identical(
    history.active_at(reached),
    if count == 0 { [] } else { entries[count - 1].active },
  )
  claim every position: Int {
    history.was_active_in(position, from, until)
      == (history.was_active_in(position, from, reached)
        or includes(history.active_at(reached), position))
  }

  last_begun_is_in_force(entries, count, reached)
  prove every time in reached..until {
    identical(history.active_at(time), history.active_at(reached))
  }
}
