// A tape in the making. It says which gestures are on the tape, but not why the others aren't,
// since that depends on what else joins it.
import ./forecast { Forecast }
import ./frames
import ./player { Player }
import ./script { Script }
import ./stage { Stage }
import ./tape { Tape }
import ./trip_log { Trip }

// `openings` has an item for each of the script's gestures. If that one is on the tape, it's the
// frame in which its valve opens. `trips` has each limb's trips.
pub data Draft { openings: List<Size?>, trips: List<List<Trip>> }

// The positions of the gestures on the tape that missed their beats, and the pressure there was.
pub data Playback { off_beat: List<Size>, pressure: Forecast }

// The limbs wouldn't be home within a day.
pub data TooLong {}

pub fn Draft.empty(stage: Stage, script: Script) -> Draft {
  Draft {
    openings: List.filled(script.gestures.size, none),
    trips: stage.limbs.map(_ => List<Trip>()),
  }
}

pub fn Draft.has(self, at: Size) -> Bool { @openings.get(at) is some(some(_)) }

pub fn Draft.tape(self, script: Script) -> Tape { player.tape_of(@trips, script.length) }

// Plays the draft, and replaces its times with the real ones. Its tape then has what the interlock
// let through, so it's safe even if the plan wasn't.
pub fn Draft.play(edit self, stage: Stage, script: Script) -> Playback {
  claim @openings.size == old @openings.size
  claim every at in 0..@openings.size { @has(at) == (old self).has(at) }

  var run = Player.new(stage, @tape(script)), pressure = Forecast.new()
  while not run.is_finished() {
    if run.frame == frames.max_show { fail TooLong {} }
    pressure.add(run.rig.speed())
    _ = run.step()
  }

  @trips = run.trips
  var off_beat = List<Size>()
  for at, gesture in script.gestures {
    planned = @openings[at] else continue
    if gesture.find_trip(@trips[gesture.limb], planned) is some(trip) {
      @openings[at] = trip.open
      if gesture.is_on_beat(trip.land) { continue }
    }

    off_beat.push(at)
  }

  Playback { off_beat, pressure }
}
