// A slow, plain model of the machinery, with no interlock: every valve does what its bit says. It
// shows what a tape would do to a real band, and calls none of the program's code.
import ./stage { Pose, Stage }
import ./tape { Pulse, Tape }
import ./trip_log { Trip }

// A piston's position is counted in steps from the start of its latest stroke.
data Piston { bit: Bool = false, switched_at: Int = 0, position: Int = 0, stroke: Int = 0 }

fn touches(pistons: [Piston], pose: Pose) -> Bool {
  piston = pistons[pose.limb]
  piston.position < piston.stroke or piston.bit == pose.is_out
}

// Each limb's trips, the nanoliters that the pistons drew in each frame, and what that left.
pub data Run { trips: List<List<Trip>>, draws: List<Int>, levels: List<Int> }

pub type Fault =
  | disabled_limb_moved
  | stroke_cut_short
  | collision
  | overdrawn
  | not_at_rest
  | ran_low

pub fn play_unguarded(stage: Stage, tape: Tape) -> List<List<Trip>> { run(stage, tape).trips }

// Fails with the first fault. `least` is what the tank has to have left after each frame.
pub fn run(stage: Stage, tape: Tape, least: [Int] = []) -> Run fails Fault {
  full = stage.air.tank * 1_000_000
  var tank = full, pistons = stage.limbs.map(_ => Piston {})
  var trips = stage.limbs.map(_ => List<Trip>()), draws = List<Int>(), levels = List<Int>()
  for frame in 0..tape.length {
    for id, limb in stage.limbs {
      pulse = tape.tracks[id].get(trips[id].size - Int(pistons[id].bit))
      bit = pulse is some(Pulse { open, close }) and open <= frame < close
      if bit == pistons[id].bit { continue }
      if limb.is_disabled { fail :disabled_limb_moved }
      if pistons[id].position != pistons[id].stroke { fail :stroke_cut_short }
      pistons[id] = Piston {
        bit,
        switched_at: frame,
        stroke: 1000 * if bit { limb.out } else { limb.back },
      }

      if bit {
        trips[id].push(Trip { open: frame })
      } else {
        trips[id][trips[id].size - 1].close = frame
      }
    }

    for clash in stage.clashes {
      if touches(pistons, clash.first) and touches(pistons, clash.second) { fail :collision }
    }

    speed = min(1000, 2000 * tank / full)
    var drawn = 0
    for id, limb in stage.limbs {
      edit piston = pistons[id]
      if piston.position == piston.stroke or frame < piston.switched_at + limb.hose { continue }
      position = min(piston.position + speed, piston.stroke)
      drawn += (position - piston.position) * (limb.air * 1_000_000 / piston.stroke)
      piston.position = position
      if piston.position == piston.stroke {
        edit trip = trips[id][trips[id].size - 1]
        if piston.bit { trip.land = frame + 1 } else { trip.home = frame + 1 }
      }
    }

    if drawn > tank { fail :overdrawn }
    tank = min(full, tank - drawn + stage.air.compressor * 10_000)
    if least.get(frame) is some(level) and tank < level { fail :ran_low }
    draws.push(drawn)
    levels.push(tank)
  }

  if pistons.any(piston => piston.bit or piston.position != piston.stroke) { fail :not_at_rest }
  Run { trips, draws, levels }
}
