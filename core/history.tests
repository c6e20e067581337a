fn only(position: Size) -> List<ActiveRule> { [ActiveRule { position, share: 1.0 }] }

fn History.due_at(edit self, now: Duration) -> List<Size> {
  require not @is_past(now)

  @advance(now)
  @due().map(each => each.position)
}

test "rules are due from exactly one delay after they were recorded" {
  var history = History(10s, each(0s, 1h))
  history.record(only(1), 0s)
  history.record(only(2), 3s)
  expect history.due_at(10s - 1us) == []
  expect history.due_at(10s) == [1]
  expect history.due_at(13s - 1us) == [1]
  expect history.due_at(13s) == [2]
  expect history.due_at(1000h) == [2]
}

test "of two records at one time, the later is the one in force" {
  var history = History(10s, each(0s, 1h))
  history.record(only(1), 5s)
  history.record(only(2), 5s)
  expect history.due_at(15s) == [2]
}

test "with no delay, rules are due at once" {
  var history = History(0s, each(0s, 1h))
  history.record(only(1), -5s)
  expect history.due_at(-5s) == [1]
}

test "times at the ends of their range are compared exactly" {
  longest = Duration.from_seconds(Int.max_value())
  var history = History(longest, each(0s, longest))
  history.record(only(1), -longest)
  history.record(only(2), longest)
  expect history.due_at(longest) == [1]
}

test "only one delay's worth is kept, even if there's never any feedback" {
  var history = History(10s, 0s)
  for second in 0..1000 { history.record(only(1), second * 1s) }
  expect history.entries.size == 11  // One is due, and ten are on their way.
}

test "an entry is kept for just as long as a result could reach it" {
  delay = each(0s, 10s)
  wait = each(0s, 60s)
  var history = History(delay, wait)
  history.record(only(1), 0s)
  history.record(only(2), 5s)
  if delay + wait > 0s {
    history.advance(5s + delay + wait - 1us)
    expect history.entries.size == 2
    history.advance(5s + delay + wait)
  }

  expect history.entries.map(entry => entry.since) == [5s]
}

test "only the last of many records at one time is kept" {
  var history = History(10s, each(0s, 1h))
  for position in 0..1000 { history.record(only(position), 5s) }
  expect history.entries.size == 1
  expect history.due_at(15s) == [999]
}

// Rule 2 is in force from 10 to 20 microseconds, then nobody, and then rule 0 from 30 on.
fn interrupted() -> History {
  var history = History(0s, 1s)
  history.record(only(2), 10us)
  history.record([], 20us)
  history.record(only(0), 30us)
  history
}

fn part(position: Size, share: F64) -> ActiveRule { ActiveRule { position, share } }

test "the shares at a time are those of the entry that was then in force" {
  history = interrupted()
  expect history.shares_at(each(9, 20, 29)) == Shares { active: [], uncredited: 1.0 }
  expect history.shares_at(each(10, 19)) == Shares { active: only(2), uncredited: 0.0 }
  expect history.shares_at(each(30, 1000)) == Shares { active: only(0), uncredited: 0.0 }
}

test "shares over a stretch are weighted by time, and come in the rules' order" {
  expect interrupted().shares_over(5, 45, 3)
    == Shares { active: [part(0, 0.375), part(2, 0.25)], uncredited: 0.375 }
}

test "a stretch includes its start, but not its end" {
  history = interrupted()
  expect history.shares_over(10, 20, 3) == Shares { active: only(2), uncredited: 0.0 }
  expect history.shares_over(20, 30, 3) == Shares { active: [], uncredited: 1.0 }
  expect history.shares_over(19, 21, 3) == Shares { active: [part(2, 0.5)], uncredited: 0.5 }
}

test "with no entries, a stretch is credited to nobody" {
  expect History(0s, 1s).shares_over(-5, 5, 3) == Shares { active: [], uncredited: 1.0 }
}

test "a rule that acts alone has a share of exactly 1, however the stretch is divided" {
  var history = History(0s, 1h)
  for step in 0..100 { history.record(only(1), step * step * 7us) }
  expect history.shares_over(3, 99_991, 2) == Shares { active: only(1), uncredited: 0.0 }
}
