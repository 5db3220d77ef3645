import random
import ./model
import ./preview { Preview }
import ./samples { arm, bear, hat, head }

fn played(stage: Stage, tape: Tape) -> Player {
  var player = Player.new(stage, tape)
  while not player.is_finished() { _ = player.step() }
  player
}

// Returns a tape for the bear, from each pulse's limb and its frames.
fn bear_tape(pulses: [(LimbId, Size, Size)]) -> Tape {
  var tracks = List.filled_by(3, _ => List<Pulse>())
  for (limb, open, close) in pulses { tracks[limb].push(Pulse { open, close }) }
  Tape { length: 300, tracks }
}

fn held_at(stage: Stage, tape: Tape) -> List<Size> { Preview.new(stage, tape).held_at }

test "a limb follows its bit" {
  tape = bear_tape([(arm, 10, 50)])
  player = played(bear(), tape)
  expect player.trips == [[Trip { open: 10, land: 23, close: 50, home: 73 }], [], []]
  expect held_at(bear(), tape) == [] and player.frame == 300
}

test "a move that would collide waits until the way is clear" {
  tape = bear_tape([(arm, 10, 50), (head, 60, 200)])
  expect played(bear(), tape).trips[head] == [Trip { open: 73, land: 103, close: 200, home: 230 }]
  expect held_at(bear(), tape) == [60]
}

test "a pulse that ends before the way is clear is missed" {
  tape = bear_tape([(hat, 10, 50)])
  expect played(bear(), tape).trips == [[], [], []] and held_at(bear(), tape) == [10]
}

test "a pulse that begins before the last one could end is missed" {
  tape = bear_tape([(arm, 10, 15), (arm, 20, 50)])
  expect played(bear(), tape).trips[arm] == [Trip { open: 10, land: 23, close: 50, home: 73 }]
  expect held_at(bear(), tape) == [15, 20]
}

test "the player goes on past the end of the tape until every limb is home" {
  player = played(bear(), bear_tape([(head, 0, 299), (hat, 100, 299)]))
  expect player.trips[hat][0].home == 309 and player.trips[head][0].home == 339
  expect player.frame == 339
}

test "whatever is on a tape, what the valves do is safe without the interlock" (seed: u32) {
  var rng = random.new(seed)
  stage = samples.random_stage(edit rng)
  tape = samples.random_tape(edit rng, stage.limbs.size)
  trips = played(stage, tape).trips
  as_played = tape_of(trips, tape.length)
  expect model.play_unguarded(stage, as_played) == trips

  again = played(stage, as_played)
  expect again.trips == trips and held_at(stage, as_played) == []
}

test "a stop at any frame gets every limb home safely, and starts nothing new" (seed: u32) {
  var rng = random.new(seed)
  stage = samples.random_stage(edit rng)
  tape = samples.random_tape(edit rng, stage.limbs.size)
  stop = rng.below(tape.length + 1)
  var player = Player.new(stage, tape)
  for _ in 0..stop { _ = player.step() }
  player.stop()
  while not player.is_finished() { _ = player.step() }

  expect model.play_unguarded(stage, tape_of(player.trips, 0)) == player.trips
  expect player.trips.all(own => own.all(trip => trip.open < stop))

  // It ends as soon as the last limb is home, and some limb is moving all the while.
  for frame in stop..player.frame {
    expect player.trips.any(own => own.any(trip => {
      trip.open <= frame < trip.land or trip.close <= frame < trip.home
    }))
  }
}

test "a stop finishes even if the tank is all but empty" {
  stage = bear("tank 600ml compressor 1ml/s")
  pulses = List.filled_by(2000, at => Pulse { open: 10 * at, close: 10 * at + 9 })
  held: List<Pulse> = [Pulse { open: 0, close: 19_999 }]
  var player = Player.new(stage, Tape { length: 20_000, tracks: [[], held, pulses] })
  for _ in 0..15_000 { _ = player.step() }
  expect player.rig.speed() < 10 and not player.rig.is_at_rest()

  player.stop()
  while not player.is_finished() { _ = player.step() }
  expect model.play_unguarded(stage, tape_of(player.trips, 0)) == player.trips
}
