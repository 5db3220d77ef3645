import random
import ./model
import ./reasons
import ./recorder { Recording }
import ./samples
import ./script { Script }

// Returns a script of just the gestures that were booked, all made plain.
fn just_kept(show: Script, slots: [Slot]) -> Script {
  var gestures = List<Gesture>()
  for at, gesture in show.gestures {
    if slots[at] is :booked(_) { gestures.push(Gesture { ..gesture, rank: :plain }) }
  }

  Script { ..show, gestures }
}

fn ranked_show(seed: Int) -> (Stage, Script) {
  var rng = random.new(seed)
  stage = samples.random_stage(edit rng, samples.endless)
  plain = samples.random_script(edit rng, stage.limbs.size)
  (stage, samples.with_random_ranks(edit rng, plain))
}

test "with enough air, the tape is that of the kept gestures, and each reason is true" (seed: u32) {
  (stage, show) = ranked_show(seed)
  Recording { tape, slots } = recorder.record(stage, show)
  expect not slots.has(:refused(:short_of_air))
  reasons.expect_true_reasons(stage, show.gestures, slots)
  _ = model.run(stage, tape)

  plain = recorder.record(stage, just_kept(show, slots))
  expect plain.tape == tape and plain.slots == slots.filter(slot => slot is :booked(_))
}

test "with enough air, no gesture is left out that would fit with those on the tape" (seed: u32) {
  (stage, show) = ranked_show(seed)
  slots = recorder.record(stage, show).slots
  for at, slot in slots {
    if slot is :booked(_) { continue }
    var schedule = Schedule.new(stage, working_pressure)
    with_it = just_kept(show, slots[..at] + [Slot.booked(0)] + slots[at + 1..])
    expect with_it.gestures.any(gesture => schedule.book(gesture) is :refused(_))
  }
}
