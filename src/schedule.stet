// Works backward from each gesture's beat to the frame in which its valve has to open, and from
// there to the valves of its supports.
//
// Gestures are booked in order of their beats, and a later one never moves an earlier one's
// landing. One that doesn't fit is refused, since playing it late would make the next late too.
import ./forecast { Forecast }
import ./retreat { Retreat }
import ./script { Gesture }
import ./stage { LimbId, Stage }
import ./trip_log { Trip }

pub type Refusal =
  | too_quick(short_by: Int)  // Its cylinder needs this many more frames after its last gesture.
  | blocked(by: LimbId)  // This limb is in the way, with a gesture or as a disabled support.
  | gave_way(to: LimbId, beat: Size)  // It would cost a later gesture, of a higher rank, its beat.
  | short_of_air  // It would fit, if the pressure held up.
  | disabled  // Its own limb is disabled.

// What became of a gesture. If it's booked, this is the frame in which its valve opens.
pub type Slot = booked(open: Size) | refused(Refusal)

// `is_scripted` means that a gesture lands with this trip, which isn't just made for support.
// `holder` is the limb whose gesture keeps it going longest.
data Booking { trip: Trip, is_scripted: Bool, holder: LimbId }

// A booking that would replace all but the first `kept` of a limb's bookings.
data Change { limb: LimbId, kept: Size, booking: Booking }

pub type Schedule {
  stage: read Stage,
  forecast: read Forecast,
  retreat: read Retreat?,  // Its trips keep their timings, whatever the forecast says.
  rivals: List<List<LimbId>>,
  bookings: List<List<Booking>>,
  ready_at: List<Size>,        // When each limb would be home from its own latest gesture.
  changes: List<Change> = [],  // Scratch space.
}

pub fn Schedule.new(stage: Stage, forecast: Forecast, retreat: read Retreat? = none) -> Schedule {
  count = stage.limbs.size
  Schedule {
    stage,
    forecast,
    retreat,
    rivals: stage.rivals(),
    bookings: List.filled_by(count, _ => List<Booking>()),
    ready_at: List.filled(count, 0),
  }
}

// Forgets every booking.
pub fn Schedule.clear(edit self) {
  for edit own in @bookings { own.clear() }
  for edit frame in @ready_at { frame = 0 }
}

// Returns each limb's trips.
pub fn Schedule.trips(self) -> List<List<Trip>> {
  @bookings.map(own => own.map(booking => booking.trip))
}

pub fn Schedule.last_trip(self, limb: LimbId) -> Trip {
  @bookings[limb][@bookings[limb].size - 1].trip
}

// Returns why `book` would refuse a gesture, if it would.
pub fn Schedule.refusal(edit self, gesture: Gesture) -> Refusal? {
  _ = @propose(gesture) catch refusal { return refusal }
  none
}

// Books a gesture whose beat is no earlier than any before it. A refusal changes no booking.
pub fn Schedule.book(edit self, gesture: Gesture) -> Slot { @book_if(gesture, has_air: () => true) }

// The same, but once the gesture is known to fit, `has_air` has the last word.
pub fn Schedule.book_if(edit self, gesture: Gesture, has_air: fn() -> Bool) -> Slot {
  trip = @propose(gesture) catch refusal { return :refused(refusal) }
  if not has_air() { return :refused(:short_of_air) }
  for change in @changes {
    @bookings[change.limb].truncate(change.kept)
    @bookings[change.limb].push(change.booking)
  }

  @ready_at[gesture.limb] = trip.home
  :booked(trip.open)
}

fn Schedule.trip_for(self, limb: LimbId, land: Size, close: Size) -> Trip fails Refusal {
  hardware = @stage.limbs[limb]
  open = @earlier_trip(limb, land)?.open
    else (@forecast.latest_start(land, hardware.out) - hardware.hose)

  // The count-in leaves enough time at working pressure.
  if open < 0 { fail :short_of_air }
  if @earlier_trip(limb, close) is some(earlier) { return Trip { ..earlier, open, land } }
  Trip { open, land, close, home: @forecast.arrival(close + hardware.hose, hardware.back) }
}

fn Schedule.earlier_trip(self, limb: LimbId, frame: Size) -> Trip? {
  (try @retreat).trip_at(limb, frame)
}

// Returns a gesture's own trip, and fills `changes` with all that it calls for.
fn Schedule.propose(edit self, gesture: Gesture) -> Trip fails Refusal {
  limb = gesture.limb
  trip = @trip_for(limb, gesture.beat, gesture.release)
  if trip.open < @ready_at[limb] { fail :too_quick(@ready_at[limb] - trip.open) }
  @check_home(limb, trip.open)

  @changes.clear()
  booking = Booking { trip, is_scripted: true, holder: limb }
  @changes.push(Change { limb, kept: @bookings[limb].size, booking })
  for support in @stage.supports[limb] {
    change = @support_for_changes(support, limb)
    @changes.push(change)
  }

  for change in @changes {
    for rival in @rivals[change.limb] { @check_home(rival, change.booking.trip.open) }
  }

  trip
}

// Only a limb's last booking can be in the way, because every booking lands by the latest beat.
fn Schedule.check_home(self, limb: LimbId, frame: Size) fails Refusal {
  if @bookings[limb].last() is some(last) and last.trip.home > frame { fail :blocked(last.holder) }
}

// A support has to be out before any limb that leans on it sets off, and until they're all home.
// If it has no time to go home between that and its earlier trips, it stays out.
fn Schedule.support_for_changes(self, support: LimbId, mover: LimbId) -> Change fails Refusal {
  var land = Int.max_value(), close = 0
  for change in @changes {
    if @stage.supports[change.limb].has(support) {
      land = min(land, change.booking.trip.open)
      close = max(close, change.booking.trip.home)
    }
  }

  own = @bookings[support]
  var kept = own.size, holder = mover
  open = @trip_for(support, land, close).open
  while kept > 0 and own[kept - 1].trip.home > open {
    kept -= 1
    land = min(land, own[kept].trip.land)

    // In a tie the earlier holder stays, since `close` may have come from a trip of its own.
    if own[kept].trip.close >= close { (close, holder) = (own[kept].trip.close, own[kept].holder) }
  }

  // If the support were out already, its own gesture wouldn't land on its beat.
  merged = own[kept..]
  if merged.any(booking => booking.is_scripted and booking.trip.land > land) {
    fail :blocked(support)
  }

  is_scripted = merged.any(booking => booking.is_scripted)
  booking = Booking { trip: @trip_for(support, land, close), is_scripted, holder }
  Change { limb: support, kept, booking }
}
