import random
import ./model
import ./recorder
import ./samples { arm, bear, hat, head }
import ./script

const lids = 3

const blinking =
  "limb lids open shut out 50ms back 50ms hose 0ms air 50ml\nidle lids every 1s hold 0s"

fn performed(stage: Stage, tape: Tape, seed: Int) -> Performance {
  var show = Performance.new(stage, tape, seed)
  while not show.is_finished() { show.step() }
  show
}

fn perform_script(stage: Stage, text: Str, seed: Int = 1) -> Performance {
  performed(stage, recorder.record(stage, script.parse(stage, text)).tape, seed)
}

test "a habit fills a pause, at uneven intervals that depend on the seed" {
  stage = bear(more: "idle arm every 4s hold 500ms")
  show = perform_script(stage, "pause 200s")
  trips = show.run.trips[arm]
  expect 35 <= trips.size <= 50 and show.idle_count() == trips.size
  expect trips.all(trip => trip.close - trip.land == 50)

  gaps = List.filled_by(trips.size - 1, at => trips[at + 1].open - trips[at].home)
  expect gaps.all(gap => 200 <= gap < 600) and Set.of(gaps).size > 20
  expect perform_script(stage, "pause 200s").run.trips[arm] == trips
  expect perform_script(stage, "pause 200s", seed: 2).run.trips[arm] != trips
}

test "a habit waits while its limb or a rival is busy" {
  stage = bear(more: "idle {each("arm", "head")} every 1s hold 0s")
  show = perform_script(stage, "part a 1/beat\narm x\nplay 70bpm a*70\npause 10s")
  opens = show.idler.opens.join([])
  expect opens.any(open => open > 6000) and not opens.any(open => 100 < open < 6000)
}

test "a habit that needs a support only happens while the script has it out" {
  stage = bear(more: "idle hat every 1s hold 0s")
  show = perform_script(stage, "part a 1/beat\nhead .....x-----.....\nplay 60bpm a")
  expect show.run.trips[hat].size >= 2 and show.run.trips[head].size == 1
  expect show.run.trips[hat].all(trip => 600 <= trip.open and trip.home <= 1100)
}

test "blinks stop before a passage that will need all the air, and resume after it" {
  stage = bear("tank 1000ml compressor 100ml/s", blinking)
  show = perform_script(stage, "part a 1/beat\narm x\npause 30s\nplay 60bpm a*6\npause 30s")
  opens = show.idler.opens[lids]
  expect opens.any(open => open < 2900) and opens.any(open => open > 3700)
  expect not opens.any(open => 3000 < open < 3700)
}

test "idle gestures are safe, and change the timing of nothing on the tape" (
  seed: u32,
  is_scripted: Bool,
) {
  var rng = random.new(seed)
  stage = samples.random_stage(edit rng)
  tape = if is_scripted {
    recorder.record(stage, samples.random_script(edit rng, stage.limbs.size)).tape
  } else {
    samples.random_tape(edit rng, stage.limbs.size)
  }

  var plain = Player.new(stage, tape)
  while not plain.is_finished() { _ = plain.step() }

  show = performed(stage, tape, seed)
  expect show.scripted_trips() == plain.trips and show.run.frame == plain.frame
  expect show.held_count() == Preview.new(stage, tape).held_at.size
  expect model.play_unguarded(stage, player.tape_of(show.run.trips, 0)) == show.run.trips
}

test "a stop sends idle limbs home too, and no more set off" (seed: u32) {
  var rng = random.new(seed)
  stage = samples.random_stage(edit rng)
  tape = recorder.record(stage, samples.random_script(edit rng, stage.limbs.size)).tape
  stop = rng.below(tape.length)
  var show = Performance.new(stage, tape, seed)
  for _ in 0..stop { show.step() }
  show.stop()
  while not show.is_finished() { show.step() }

  expect model.play_unguarded(stage, player.tape_of(show.run.trips, 0)) == show.run.trips
  expect show.run.trips.all(own => own.all(trip => trip.open < stop))
}

test "any tape plays as though it had no moves for the disabled limbs" (
  seed: u32,
  is_scripted: Bool,
) {
  var rng = random.new(seed)
  (whole, broken) = samples.random_breakdown(edit rng)
  tape = if is_scripted {
    recorder.record(whole, samples.random_script(edit rng, whole.limbs.size)).tape
  } else {
    samples.random_tape(edit rng, whole.limbs.size)
  }

  var tracks = copy tape.tracks
  for id, limb in broken.limbs {
    if limb.is_disabled { tracks[id].clear() }
  }

  erased = Tape { length: tape.length, tracks }
  var plain = Player.new(whole, erased)
  while not plain.is_finished() { _ = plain.step() }

  show = performed(broken, tape, seed)
  expect show.scripted_trips() == plain.trips and show.run.frame == plain.frame
  expect show.held_count() == Preview.new(whole, erased).held_at.size
  expect model.play_unguarded(broken, player.tape_of(show.run.trips, 0)) == show.run.trips
}

test "a move is held back once, if its valve didn't keep to its bit before the stop" (seed: u32) {
  var rng = random.new(seed)
  stage = samples.random_stage(edit rng)
  tape = samples.random_tape(edit rng, stage.limbs.size)
  stop = rng.below(2 * tape.length + 1)

  // A valve that's still open from an earlier move misses this one.
  var plain = Player.new(stage, tape), held = Set<(Int, Int)>()
  for frame in 0..min(stop, tape.length) {
    was_open = plain.rig.cylinders.map(cylinder => cylinder.valve)
    _ = plain.step()
    for limb, track in tape.tracks {
      is_open = plain.rig.cylinders[limb].valve
      for at, pulse in track {
        opens_late = frame == pulse.open and (was_open[limb] or not is_open)
        if opens_late or (frame == pulse.close and is_open) { _ = held.add((limb, at)) }
      }
    }
  }

  var show = Performance.new(stage, tape, seed)
  while not show.is_finished() { show.step_or_stop(stop) }
  expect show.held_count() <= tape.tracks.sum(track => track.size)
  expect show.held_count() == held.size
}
