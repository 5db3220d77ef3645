import random
import ./forecast
import ./landings { draft_of, expect_landing }
import ./model
import ./player
import ./recorder
import ./samples { arm, bear, hat, head, hit }
import ./schedule { Schedule }

test "a gesture that keeps a support out saves two of its strokes" {
  (stage, gestures) = (bear(), [hit(hat, 100), hit(hat, 150), hit(hat, 200)])
  recording =
    recorder.record(stage, script.Script { length: 300, gestures: [gestures[0], gestures[2]] })
  var draft = draft_of(stage, recording)
  draft.openings.insert(1, none)
  var table = Timetable.new(stage, gestures, draft)
  table.add(1)
  expect table.draft().trips[head] == [Trip { open: 60, land: 90, close: 210, home: 240 }]
  expect table.changes() == Map.of_pairs([
    (Stroke { limb: hat, is_out: true, start: 140, end: 150 }, 1),
    (Stroke { limb: hat, is_out: false, start: 150, end: 160 }, 1),
    (Stroke { limb: head, is_out: false, start: 110, end: 140 }, -1),
    (Stroke { limb: head, is_out: true, start: 160, end: 190 }, -1),
  ])
}

test "a trip that was timed for low pressure makes room, and keeps its far end" {
  (stage, gestures) = (bear(), [hit(arm, 100), hit(head, 153)])
  slow = Trip { open: 122, land: 152, close: 153, home: 190 }
  draft = Draft { openings: [none, 122], trips: [[], [slow], []] }
  var table = Timetable.new(stage, gestures, draft)
  expect table.in_the_way_of(0) == []
  table.add(0)
  expect table.draft().trips[head] == [Trip { ..slow, open: 123, land: 153 }]
  expect table.opening(0) == 87 and table.opening(1) == 123
}

// Puts random gestures on a tape, in place of those in their way, and takes some back.
fn shuffle(edit rng: random.Rng, edit table: Timetable, count: Size) {
  for _ in 0..count {
    at = rng.below(count)
    if table.has(at) { continue }
    before = table.draft().trips
    while table.in_the_way_of(at).first() is some(other) { table.remove(other) }
    table.add(at)
    if rng.chance(0.8) {
      table.keep()
    } else {
      table.undo()
      expect table.draft().trips == before and not table.has(at)
    }
  }
}

test "at working pressure, gestures make the same trips in whatever order they come" (seed: u32) {
  var rng = random.new(seed)
  stage = samples.random_stage(edit rng)
  show = samples.random_script(edit rng, stage.limbs.size)
  gestures = show.gestures
  var table = Timetable.new(stage, gestures, Draft.empty(stage, show))
  shuffle(edit rng, edit table, gestures.size)

  var in_order = Schedule.new(stage, forecast.working_pressure)
  for at, gesture in gestures {
    if table.has(at) { expect in_order.book(gesture) == :booked(table.opening(at)) }
  }

  expect table.draft().trips == in_order.trips()
}

test "among trips that were timed for low pressure, each limb is still out when it's needed" (
  seed: u32,
) {
  var rng = random.new(seed), twin = random.new(seed)
  weak = samples.random_stage(edit rng, "tank 1200ml compressor 100ml/s")
  strong = samples.random_stage(edit twin, samples.endless)
  show = samples.random_script(edit rng, weak.limbs.size)
  var table = Timetable.new(weak, show.gestures, draft_of(weak, recorder.record(weak, show)))
  shuffle(edit rng, edit table, show.gestures.size)

  planned = table.draft().trips
  _ = model.run(strong, player.tape_of(planned, show.length))
  for at, gesture in show.gestures {
    if table.has(at) { _ = expect_landing(planned, gesture, table.opening(at)) }
  }
}
