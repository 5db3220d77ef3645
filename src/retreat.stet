// The parts of a show in which an attempt to add gestures has been given up, because it cost a
// settled gesture its beat.
//
// The air that a gesture lacks may have been used at any time before it. So the retreat begins with
// the seconds around it, and goes twice as far each time that isn't enough.
import ./frames
import ./stage { LimbId }
import ./trip_log { Trip }

// `trips` is what each limb did before the attempt. The other lists have an item for each second of
// the show. `reach` is how far the retreat spreads from that second, counting the second itself.
pub type Retreat { trips: [List<Trip>], reach: List<Int>, is_covered: List<Bool> }

pub fn Retreat.new(length: Size, trips: [List<Trip>]) -> Retreat {
  seconds = length / frames.per_second + 1
  Retreat { trips, reach: List.filled(seconds, 0), is_covered: List.filled(seconds, false) }
}

pub fn Retreat.is_empty(self) -> Bool { not @is_covered.has(true) }

// The last second stands for the time after the show too, while the limbs go home.
pub fn Retreat.covers(self, frame: Size) -> Bool {
  @is_covered[min(frame / frames.per_second, @is_covered.size - 1)]
}

// If the retreat covers a frame, returns the trip that had a limb out in it.
pub fn Retreat.trip_at(self, limb: LimbId, frame: Size) -> Trip? {
  if not @covers(frame) { return none }
  trip = try @trips[limb].get(@trips[limb].partition_point(trip => trip.close < frame))
  if trip.land <= frame { trip } else { none }
}

// Retreats further around each of these beats.
pub fn Retreat.widen(edit self, beats: [Size]) {
  for second in Set.of(beats.map(beat => beat / frames.per_second)) {
    @reach[second] = 2 * max(@reach[second], 1)
  }

  var after = 0, before = 0
  for second, reach in @reach {
    after = max(after - 1, reach)
    if after > 0 { @is_covered[second] = true }
  }

  for second, reach in reverse @reach {
    before = max(before - 1, reach)
    if before > 0 { @is_covered[second] = true }
  }
}

test "a retreat goes twice as far each time that the same second is lost" {
  var retreat = Retreat.new(1950, []), pictures = List<Text>()
  expect retreat.is_empty()
  losses: List<List<Size>> = [[500, 599], [550], [500, 1950]]
  for beats in losses {
    retreat.widen(beats)
    pictures.push(
      List.filled_by(22, at => if retreat.covers(100 * at) { "#" } else { "." }).join("")
    )
  }

  expect pictures == ["....###...............", "..#######.............", "#############.....####"]
}
