// The log of what one limb has done, and what it says that the limb was doing in each frame.
part proofs/trip_log

import ./rig { Cylinder }
import ./stage { Limb }

// One round trip of a limb: its valve opens, it lands in its out pose, its valve closes, and it's
// home again. In a log, a time is 0 until it has happened.
pub data Trip { open: Size, land: Size = 0, close: Size = 0, home: Size = 0 }

// Returns the trip that has a limb fully out from `land` to `close`, at working pressure.
pub fn Trip.at_working_pressure(limb: Limb, land: Size, close: Size) -> Trip {
  Trip {
    open: land - limb.stroke_time(is_out: true),
    land,
    close,
    home: close + limb.stroke_time(is_out: false),
  }
}

pub data Phase { valve: Bool, is_moving: Bool }

pub const resting = Phase { valve: false, is_moving: false }

pub spec fn phase_of(cylinder: Cylinder) -> Phase {
  Phase { valve: cylinder.valve, is_moving: cylinder.steps_left > 0 }
}

pub spec fn phase_in(trips: [Trip], frame: Int) -> Phase {
  trip = trips.last() else return resting
  if frame < trip.open { phase_in(trips[..trips.size - 1], frame) } else { phase_on(trip, frame) }
}

spec fn phase_on(trip: Trip, frame: Int) -> Phase {
  valve = trip.close == 0 or frame < trip.close
  arrival = if valve { trip.land } else { trip.home }
  Phase { valve, is_moving: arrival == 0 or frame < arrival }
}

// Whether the log's times are in order, none is after `now`, and it leaves the limb in this phase.
pub spec fn is_log_of(trips: [Trip], phase: Phase, now: Int) -> Bool {
  phase == (if trips.last() is some(trip) { phase_on(trip, now) } else { resting })
    and every later, trip in trips {
      trip.open <= now
        and (trip.land == 0 or trip.open < trip.land <= now)
        and (trip.close == 0 or 0 < trip.land <= trip.close <= now)
        and (trip.home == 0 or 0 < trip.close < trip.home <= now)
        and every at in 0..later { 0 < trips[at].home <= trip.open }
    }
}

pub spec fn keeps_past(was: [Trip], trips: [Trip], now: Int) -> Bool {
  every frame in 0..now { phase_in(trips, frame) == phase_in(was, frame) }
}

// The valve has switched to `valve`, at the start of the frame `now`.
pub fn note_switch(edit trips: List<Trip>, valve: Bool, now: Size) {
  proved require is_log_of(trips, Phase { valve: not valve, is_moving: false }, now)
  claim is_log_of(trips, Phase { valve, is_moving: true }, now)
    and keeps_past(old trips, trips, now)

  if valve { trips.push(Trip { open: now }) } else { trips[trips.size - 1].close = now }
}

// The piston finished its stroke in the frame before `now`.
pub fn note_arrival(edit trips: List<Trip>, valve: Bool, now: Size) {
  proved require is_log_of(trips, Phase { valve, is_moving: true }, now - 1)
  claim is_log_of(trips, Phase { valve, is_moving: false }, now)
    and keeps_past(old trips, trips, now)

  edit trip = trips[trips.size - 1]
  if valve { trip.land = now } else { trip.home = now }
}
