import random
import ./draft { TooLong }
import ./frames
import ./landings { landed }
import ./reasons
import ./samples { arm, bear, hat, head }
import ./script { Gesture }
import ./shortages

test "a show whose limbs wouldn't be home within a day is refused" {
  set_time_limit(120s)
  last = Gesture { limb: arm, beat: frames.max_show, release: frames.max_show, line: 1 }
  expect record(bear(), Script { length: frames.max_show, gestures: [last] }) fails TooLong {}
}

test "on any stage, a tape is safe with no interlock, and what's booked lands on time" (seed: u32) {
  var rng = random.new(seed)
  stage = samples.random_stage(edit rng)
  script = samples.random_script(edit rng, stage.limbs.size)
  recording = record(stage, script)
  _ = landed(stage, script, recording)
  reasons.expect_true_reasons(stage, script.gestures, recording.slots)
  shortages.expect_script_asks_too_much(stage, script, recording.slots)
}

test "with disabled limbs, each reason is true, and the rest is as if they'd been erased" (
  seed: u32,
) {
  var rng = random.new(seed)
  (whole, broken) = samples.random_breakdown(edit rng)
  song = samples.random_script(edit rng, whole.limbs.size)
  script = samples.with_random_ranks(edit rng, song)
  recording = record(broken, script)
  reasons.expect_true_reasons(broken, script.gestures, recording.slots)
  _ = landed(broken, script, recording)

  var rest = List<Gesture>(), slots = List<Slot>()
  for at, gesture in script.gestures {
    needed = [gesture.limb] + broken.supports[gesture.limb]
    if needed.any(limb => broken.limbs[limb].is_disabled) { continue }
    rest.push(gesture)
    slots.push(recording.slots[at])
  }

  expect record(whole, Script { ..script, gestures: rest }) == Recording { ..recording, slots }
}

test "a gesture is blocked by the nearest of its supports that's disabled" {
  (lines, culprit) =
    each(("disable head", head), ("disable hat", hat), ("disable head\ndisable hat", hat))
  stage = bear(more: """
    limb plume flat raised out 100ms back 100ms hose 0ms air 100ml
    clash plume raised hat on
    {lines}
    """)
  recording = record(stage, script.parse(stage, "part a 1/beat\nplume X\nplay 60bpm a"))
  expect recording.slots == [:refused(:blocked(culprit))]
  expect recording.tape.tracks.all(track => track.is_empty())
}
