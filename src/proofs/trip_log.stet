part of trip_log

// Whether every trip is over, and each ended before the next began.
pub spec fn is_complete(trips: [Trip]) -> Bool {
  every later, trip in trips {
    trip.open < trip.land <= trip.close < trip.home
      and every at in 0..later { trips[at].home <= trip.open }
  }
}

// Once the trips before `at` are over, the limb rests until that one begins, and then follows it.
pub spec fn is_told_by(trips: [Trip], at: Int, frame: Int) -> Bool {
  if trips.get(at - 1) is some(before) and frame < before.home { return true }
  next = trips.get(at) else return phase_in(trips, frame) == resting
  if frame < next.open { return phase_in(trips, frame) == resting }
  frame >= next.home or phase_in(trips, frame) == phase_on(next, frame)
}

pub proof fn nearest_trips_tell(trips: [Trip], at: Int, frame: Int) {
  require is_complete(trips), 0 <= at <= trips.size
  claim is_told_by(trips, at, frame)

  if at < trips.size { nearest_trips_tell(trips[..trips.size - 1], at, frame) }
}

// Whether a trip opens or closes in this frame just if the valve switches that way.
pub spec fn has_true_edges(trips: [Trip], frame: Int) -> Bool {
  (was, valve) = (phase_in(trips, frame - 1).valve, phase_in(trips, frame).valve)
  (any trip in trips { trip.open == frame }) == (valve and not was)
    and (any trip in trips { trip.close == frame }) == (was and not valve)
}

pub proof fn edges_are_true(trips: [Trip], frame: Int) {
  require is_complete(trips)
  claim has_true_edges(trips, frame)

  if trips.size > 0 { edges_are_true(trips[..trips.size - 1], frame) }
}
