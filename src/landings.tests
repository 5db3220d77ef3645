// Checks that what was booked really lands. It calls none of the program's code.
import ./draft { Draft }
import ./model
import ./recorder { Recording }
import ./script { Gesture, Script }
import ./stage { Stage }
import ./trip_log { Trip }

// Expects a limb to make a gesture with the trip that opens in the frame `open`, and returns that.
pub fn expect_landing(trips: [List<Trip>], gesture: Gesture, open: Size) -> Trip {
  trip = trips[gesture.limb].first_where(trip => trip.open == open)
    else panic("the valve doesn't open when it was booked to")
  expect gesture.beat - trip.land is 0 | 1 and trip.close >= gesture.release
  trip
}

// Returns the gestures that were booked. It plays the tape with no interlock, and expects each to
// land with a trip of its own.
pub fn landed(stage: Stage, script: Script, recording: Recording) -> List<Gesture> {
  trips = model.play_unguarded(stage, recording.tape)
  var found = List<Gesture>(), credited = Set<(Int, Int)>()
  for at, gesture in script.gestures {
    :booked(open) = recording.slots[at] else continue
    _ = expect_landing(trips, gesture, open)
    expect credited.add((gesture.limb, open))
    found.push(gesture)
  }

  found
}

// Returns the draft that a recording was made from, with its trips as the model plays them.
pub fn draft_of(stage: Stage, recording: Recording) -> Draft {
  Draft {
    openings: recording.slots.map(slot => if slot is :booked(open) { some(open) } else { none }),
    trips: model.play_unguarded(stage, recording.tape),
  }
}
