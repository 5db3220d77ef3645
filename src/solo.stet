// Asks about a gesture as if it had the stage to itself, at working pressure. There, gestures that
// fit in pairs fit all together, so no question needs more than two.
import ./forecast { working_pressure }
import ./schedule { Schedule }
import ./script { Gesture }
import ./stage { LimbId, Stage }
import ./trip_log { Trip }

// `schedule` has just the gesture `booked`, which is kept since it's often asked about again.
pub type Solo { stage: read Stage, schedule: Schedule, booked: Gesture? = none }

pub fn Solo.new(stage: Stage) -> Solo {
  from stage

  Solo { stage, schedule: Schedule.new(stage, working_pressure) }
}

// Whether two gestures can both be played. `earlier` has to come first in the script.
pub fn Solo.both_fit(edit self, earlier: Gesture, later: Gesture) -> Bool {
  @book(earlier)
  @schedule.refusal(later) is none
}

// Returns the trips that a gesture calls for, with each support after its leaners.
pub fn Solo.trips_for(edit self, gesture: Gesture) -> List<(LimbId, Trip)> {
  @book(gesture)
  ([gesture.limb] + @stage.supports[gesture.limb]).map(limb => (limb, @schedule.last_trip(limb)))
}

fn Solo.book(edit self, gesture: Gesture) {
  if @booked == gesture { return }
  @schedule.clear()
  _ = @schedule.book(gesture)
  @booked = gesture
}
