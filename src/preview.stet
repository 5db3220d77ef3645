// What a tape does when it's played with no idle gestures, which shows where there's room for them.
part proofs/preview

import ./player { Player }
import ./rig { Rig }
import ./stage { LimbId, Pose, Stage }
import ./tape { Pulse, Tape }
import ./trip_log { Trip, is_log_of, phase_in, phase_of, resting }

pub type Preview {
  pub readonly length: Size,
  pub readonly trips: List<List<Trip>>,
  pub readonly held_at: List<Size>,  // When each move that was held back first had to wait.
  pub readonly needed: List<Int>,

  // The rig at the start of each frame and at the end, and in each frame once its valves switched.
  pub readonly starts: ProofOnly<List<Rig>>,
  pub readonly switched: ProofOnly<List<Rig>>,
}
  claim is_a_run(@starts, @switched) and @switched.size == @length
  claim @starts[0].is_at_rest() and @starts[@length].is_at_rest()
  claim @trips.size == @starts[0].cylinders.size and is_logged(@switched, @trips)
  claim every own in @trips { is_log_of(own, resting, @length) }
  claim @needed.size == @length + 1
  claim every level in @needed { level >= rig.working_level(@starts[0].stage) }
  claim every frame in 0..@length {
    @needed[frame] - drawn_in(@starts, @switched, frame) + rig.refill_per_frame(@starts[0].stage)
      >= @needed[frame + 1]
  }

spec fn is_a_run(starts: [Rig], switched: [Rig]) -> Bool {
  starts.size == switched.size + 1 and every frame, during in switched {
    during.stage == starts[0].stage
      and rig.only_switches(starts[frame], during)
      and rig.only_moves(during, starts[frame + 1], drawn_in(starts, switched, frame))
  }
}

pub spec fn Preview.stage(self) -> Stage { @starts[0].stage }

pub spec fn drawn_in(starts: [Rig], switched: [Rig], frame: Int) -> Int {
  require 0 <= frame < switched.size < starts.size

  rig.air_left(switched[frame].cylinders) - rig.air_left(starts[frame + 1].cylinders)
}

spec fn is_logged(switched: [Rig], trips: [List<Trip>]) -> Bool {
  every frame, during in switched {
    every limb, own in trips {
      during.cylinders.get(limb) is some(cylinder) and phase_in(own, frame) == phase_of(cylinder)
    }
  }
}

pub fn Preview.new(stage: Stage, tape: Tape) -> Preview {
  claim result.starts[0] == Rig.new(stage)

  // No more moves are held back than the tape has.
  claim result.held_at.size <= tape.tracks.sum(track => track.size)

  var run = Player.new(stage, tape), draws = List<Int>()
  spec var starts: List<Rig> = [run.rig]
  spec var switched: List<Rig> = []
  while not run.is_finished() {
    invariant is_a_run(starts, switched) and switched.size == run.frame and draws.size == run.frame
    invariant starts[0] == Rig.new(stage)
      and starts[run.frame] == run.rig
      and run.rig.stage == stage
    invariant is_logged(switched, run.trips)
    invariant every frame, draw in draws { draw == drawn_in(starts, switched, frame) }

    draws.push(run.step())
    spec starts = starts + [run.rig]
    spec switched = switched + [run.switched]
  }

  Preview {
    length: run.frame,
    trips: run.trips,
    held_at: first_waits(tape, run.trips),
    needed: air_needed(draws, rig.refill_per_frame(stage), rig.working_level(stage)),
    starts: proof_only(starts),
    switched: proof_only(switched),
  }
}

fn first_waits(tape: Tape, trips: [List<Trip>]) -> List<Size> {
  proved require every own in trips { opens_in_order(own) }
  claim result.size <= tape.tracks.sum(track => track.size)

  var frames = List<Size>()
  for limb, track in tape.tracks {
    frames.append(track.filter_map(pulse => first_wait(pulse, trips[limb])))
  }

  frames
}

// Returns the frame in which a limb's valve first failed to follow a pulse, if it did.
fn first_wait(pulse: Pulse, trips: [Trip]) -> Size? {
  proved require opens_in_order(trips)

  // A move is held back unless its valve opened and closed just when its bit did.
  claim (result is none) == trips.any(trip => trip.open == pulse.open and trip.close == pulse.close)

  next = trips.get(trips.partition_point(trip => trip.open < pulse.open))
  trip = next else return pulse.open
  if trip.open != pulse.open { return pulse.open }
  if trip.close != pulse.close { pulse.close } else { none }
}

spec fn opens_in_order(trips: [Trip]) -> Bool {
  every later, trip in trips {
    every at in 0..later { trips[at].open < trip.open }
  }
}

// Returns a tape of just the moves that the interlock let through.
pub fn Preview.as_played(self) -> Tape {
  claim result.length == @length and result.tracks.size == @trips.size
  claim every limb, track in result.tracks {
    every frame in 0..@length { @has_edges_of(track, limb, frame) }
  } by {
    edges_are_switches(self, track, limb, frame)
  }

  player.tape_of(@trips, @length)
}

// Whether the track has an edge in this frame just if the limb's valve switched that way.
pub spec fn Preview.has_edges_of(self, track: [Pulse], limb: Int, frame: Int) -> Bool {
  require 0 <= limb < @trips.size, 0 <= frame < @length

  (was, valve) = (@starts[frame].cylinders[limb].valve, @switched[frame].cylinders[limb].valve)
  tape.has_edge(track, frame, true) == (valve and not was)
    and tape.has_edge(track, frame, false) == (was and not valve)
}

// Returns the least that the tank can hold at the start of each frame, if it's to cover all the
// draws from then on and never fall below the working level.
fn air_needed(draws: [Int], refill: Int, working: Int) -> List<Int> {
  claim result.size == draws.size + 1
  claim every level in result { level >= working }
  claim every frame, draw in draws { result[frame] - draw + refill >= result[frame + 1] }

  var needed = List.filled(draws.size + 1, working)
  for frame in reverse 0..draws.size {
    needed[frame] = max(working, needed[frame + 1] + draws[frame] - refill)
  }

  needed
}

// The most air that the tape needs to have in the tank at any time from `from` to `to`.
pub fn Preview.air_reserved(self, from: Size, to: Size) -> Int {
  claim every frame in from..=to { @needed[frame] <= result }

  @needed[from..=to].max() else panic("the range has at least one frame")
}

// Whether a limb stays fully in its other pose, from the frame `from` until the frame `to`.
pub fn Preview.keeps_clear_of(self, pose: Pose, from: Int, to: Int) -> Bool {
  claim if result { @is_clear_of(pose, max(from, 0), min(to, @length)) }

  own = @trips[pose.limb]
  at = own.partition_point(trip => trip.home <= from)
  prove every frame in from..to { trip_log.is_told_by(own, at, frame) } by {
    trip_log.nearest_trips_tell(own, at, frame)
  }

  next = own.get(at) else return pose.is_out
  if pose.is_out { to <= next.open } else { next.land <= from and to <= next.close }
}

pub spec fn Preview.is_clear_of(self, pose: Pose, from: Int, to: Int) -> Bool {
  every frame in from..to {
    @switched.get(frame) is some(during) and rig.is_clear_of(during.cylinders, pose)
  }
}

test "air is set aside ahead of a heavy draw, as late as the compressor allows" {
  expect air_needed([0, 0, 0, 35, 0], 10, 100) == [100, 105, 115, 125, 100, 100]
}
