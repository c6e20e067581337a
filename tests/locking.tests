// Locking a rule while a dosing plant's controller runs.

import fuzzy { Controller }
import ./dosing_plant { lab_plant, lumpy, thick, thin, with_lumpy_feed }
import ./helpers { cut_short, feed, locked, moved, outputs, receipt }

// Thin and thick have both learned their way to 54.
fn tuned() -> Controller {
  var doser = Controller(with_lumpy_feed(lab_plant()))
  feed(edit doser, 5.0, 0m)
  doser.learn(4.0, 10m)
  doser
}

fn with_thin_locked() -> Controller {
  var doser = tuned()
  doser.lock(thin)
  doser
}

fn locks(doser: Controller) -> List<Bool> { doser.rules.map(rule => rule.is_locked) }

test "a rule that's been locked keeps its place and is blended, but feedback doesn't move it" {
  var doser = with_thin_locked()
  expect doser.rules.map(rule => rule.sentence) == [thin, thick, lumpy]
  expect outputs(doser) == [54.0, 54.0, 80.0] and locks(doser) == [true, false, true]

  decision = doser.decide([("feed", 5.0)], 10m)
  expect decision.command == 54.0
  expect decision.contributions.map(each => each.rule) == [thin, thick]
  expect decision.contributions.map(each => each.amount) == [27.0, 27.0]

  doser.learn(4.0, 20m)
  expect outputs(doser) == [54.0, 58.0, 80.0]
  expect doser.decide([("feed", 5.0)], 20m).command == 56.0
}

test "results for decisions from before a lock move only the other rules" {
  var doser = with_thin_locked()
  expect doser.report(8.0, 10m, 10m, now: 60m)
    == receipt([locked(thin, 0.5, 54.0), moved(thick, 0.5, 54.0, 62.0)])
  expect doser.report(100.0, 10m, 40m, now: 60m)
    == receipt([locked(thin, 0.5, 54.0), cut_short(thick, 0.5, 62.0, 100.0)])
  expect outputs(doser) == [54.0, 100.0, 80.0]
}

test "with every rule locked, feedback is accepted and moves nothing" {
  var doser = with_thin_locked()
  gap = doser.decide([("feed", 40.0)], 10m)
  expect gap.is_gap() and gap.command == 25.0

  doser.lock(thick)
  doser.learn(4.0, 15m)
  expect outputs(doser) == [54.0, 54.0, 80.0]
  expect doser.decide([("feed", 15.0)], 15m).command == 67.0 and doser.gap_count == 1
}

test "locking a locked rule changes nothing" {
  var doser = with_thin_locked()
  doser.lock(thin)
  doser.lock(lumpy)
  expect doser == with_thin_locked() and outputs(doser) == [54.0, 54.0, 80.0]

  doser.learn(4.0, 10m)
  expect outputs(doser) == [54.0, 58.0, 80.0]
}

test "a sentence that isn't exactly a rule's is refused" {
  var doser = with_thin_locked()
  sentence = each("if feed is runny then dose", "if feed is  thick then dose", "if feed is", "")
  expect doser.lock(sentence) fails :unknown_rule(refused) and refused == sentence
  expect doser == with_thin_locked()

  doser.learn(-4.0, 10m)
  expect outputs(doser) == [54.0, 50.0, 80.0]
}

test "an oddly spaced rule is locked by its sentence as the design wrote it" {
  spaced = " if feed is  thin then dose"
  var design = with_lumpy_feed(lab_plant())
  design.rules = [spaced, thick]
  var doser = Controller(design)
  expect doser.lock(thin) fails :unknown_rule(_)
  doser.lock(spaced)
  expect locks(doser) == [true, false, true]
}

test "a rule that's been locked can't be restored, even to the output that it has" {
  var doser = with_thin_locked()
  both: Map<Text, F64> = Map.of_pairs([(thin, each(60.0, 54.0)), (thick, 60.0)])
  expect doser.restore(both) fails :locked_rule(refused) and refused == thin
  expect outputs(doser) == [54.0, 54.0, 80.0]

  doser.restore(Map.of_pairs([(thick, 60.0)]))
  expect doser.decide([("feed", 5.0)], 10m).command == 57.0
}

test "what a rule learned before its lock survives a restart, and the lock doesn't" {
  saved = with_thin_locked().learned()
  expect saved == Map.of_pairs([(thin, 54.0), (thick, 54.0)])

  var restarted = Controller(with_lumpy_feed(lab_plant()))
  restarted.restore(saved)
  expect outputs(restarted) == [54.0, 54.0, 80.0] and locks(restarted) == [false, false, true]
}
