// A slow, plain model of the machinery, with no interlock: every valve does what its bit says. It
// shows what a tape would do to a real band, and calls none of the program's code.
import ./stage { Pose, Stage }
import ./tape { Tape }
import ./trip_log { Trip }

// A piston's position is counted in steps from the start of its latest stroke.
data Piston { bit: Bool = false, switched_at: Int = 0, position: Int = 0, stroke: Int = 0 }

fn touches(pistons: [Piston], pose: Pose) -> Bool {
  piston = pistons[pose.limb]
  piston.position < piston.stroke or piston.bit == pose.is_out
}

// Each limb's trips, and the nanoliters that the pistons drew in each frame.
pub data Run { trips: List<List<Trip>>, draws: List<Int> }

pub fn play_unguarded(stage: Stage, tape: Tape) -> List<List<Trip>> { run(stage, tape).trips }

// The test fails if limbs collide, if a disabled one moves, if a stroke is cut short, if the tank
// is overdrawn, or if some limb isn't at rest when the tape ends.
pub fn run(stage: Stage, tape: Tape) -> Run {
  full = stage.air.tank * 1_000_000
  var tank = full, pistons = stage.limbs.map(_ => Piston {})
  var trips = stage.limbs.map(_ => List<Trip>()), draws = List<Int>()
  for frame in 0..tape.length {
    for id, limb in stage.limbs {
      bit = tape.tracks[id].any(pulse => pulse.open <= frame < pulse.close)
      if bit == pistons[id].bit { continue }
      expect not limb.is_disabled
      expect pistons[id].position == pistons[id].stroke
      pistons[id] = Piston {
        bit,
        switched_at: frame,
        stroke: 1000 * if bit { limb.out } else { limb.back },
      }

      if bit {
        trips[id].push(Trip { open: frame })
      } else {
        trips[id][trips[id].size - 1].close = frame
      }
    }

    expect not stage.clashes.any(
      clash => touches(pistons, clash.first) and touches(pistons, clash.second)
    )

    speed = min(1000, 2000 * tank / full)
    var drawn = 0
    for id, limb in stage.limbs {
      edit piston = pistons[id]
      if piston.position == piston.stroke or frame < piston.switched_at + limb.hose { continue }
      position = min(piston.position + speed, piston.stroke)
      drawn += (position - piston.position) * (limb.air * 1_000_000 / piston.stroke)
      piston.position = position
      if piston.position == piston.stroke {
        edit trip = trips[id][trips[id].size - 1]
        if piston.bit { trip.land = frame + 1 } else { trip.home = frame + 1 }
      }
    }

    expect drawn <= tank
    tank = min(full, tank - drawn + stage.air.compressor * 10_000)
    draws.push(drawn)
  }

  expect pistons.all(piston => not piston.bit and piston.position == piston.stroke)
  Run { trips, draws }
}
