// What a tape does when it's played with no idle gestures, which shows where there's room for them.
import ./forecast { Forecast }
import ./player { Player }
import ./rig
import ./stage { LimbId, Pose, Stage }
import ./tape { Tape }
import ./trip_log { Trip }

pub type Preview {
  pub readonly length: Size,
  pub readonly trips: List<List<Trip>>,
  pub readonly held_at: List<Size>,
  pub readonly forecast: Forecast,
  needed: List<Int>,
}

pub fn Preview.new(stage: Stage, tape: Tape) -> Preview {
  var run = Player.new(stage, tape), forecast = Forecast.new(), draws = List<Int>()
  while not run.is_finished() {
    forecast.add(run.rig.speed())
    draws.push(run.step())
  }

  needed = air_needed(draws, rig.refill_per_frame(stage), rig.working_level(stage))
  Preview { length: run.frame, trips: run.trips, held_at: run.held_at, forecast, needed }
}

// Returns the least that the tank can hold at the start of each frame, if it's to cover all the
// draws from then on and never fall below the working level.
fn air_needed(draws: [Int], refill: Int, working: Int) -> List<Int> {
  claim result.size == draws.size + 1
  claim every level in result { level >= working }
  claim every frame, draw in draws { result[frame] - draw + refill >= result[frame + 1] }

  var needed = List.filled(draws.size + 1, working)
  for frame in reverse 0..draws.size {
    needed[frame] = max(working, needed[frame + 1] + draws[frame] - refill)
  }

  needed
}

// The most air that the tape needs to have in the tank at any time from `from` to `to`.
pub fn Preview.air_reserved(self, from: Size, to: Size) -> Int {
  @needed[from..=to].max() else panic("the range has at least one frame")
}

// Whether a limb stays fully in its other pose, from the frame `from` until the frame `to`.
pub fn Preview.keeps_clear_of(self, pose: Pose, from: Int, to: Int) -> Bool {
  next = @next_trip(pose.limb, from) else return pose.is_out
  if pose.is_out { to <= next.open } else { next.land <= from and to <= next.close }
}

// Returns the limb's first trip that isn't over by this frame.
fn Preview.next_trip(self, limb: LimbId, frame: Int) -> Trip? {
  own = @trips[limb]
  own.get(own.partition_point(trip => trip.home <= frame))
}

test "air is set aside ahead of a heavy draw, as late as the compressor allows" {
  expect air_needed([0, 0, 0, 35, 0], 10, 100) == [100, 105, 115, 125, 100, 100]
}
