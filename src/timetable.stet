// A finished tape's trips, among which one more gesture can be tried at any point in the show.
//
// Whatever is added or moved is timed for working pressure, and all else stays as it was. Whether
// there's air for that is for the caller to judge, from the strokes that have changed.
import sorted { SortedMap }
import ./draft { Draft }
import ./script { Gesture }
import ./solo { Solo }
import ./stage { LimbId, Stage }
import ./trip_log { Trip }

// A piston moves from the frame `start`, and has arrived by the frame `end`.
pub data Stroke { limb: LimbId, is_out: Bool, start: Size, end: Size }

type Entry = trip(LimbId, Trip) | gesture(at: Size)
data Edit { entry: Entry, is_added: Bool }

// A limb has to be fully out from `land` to `close`.
data Need { land: Size, close: Size }

pub type Timetable {
  stage: read Stage,
  gestures: [Gesture],
  rivals: List<List<LimbId>>,          // The limbs that can't be out while each limb is.
  leaners: List<List<LimbId>>,         // The limbs that each limb supports.
  neighbors: List<List<LimbId>>,       // The limbs whose gestures could be in each limb's way.
  booked: List<SortedMap<Int, Size>>,  // The positions of each limb's gestures, by their beats.
  trips: List<SortedMap<Int, Trip>>,   // Each limb's trips, by when they open.
  edits: List<Edit> = [],              // What's been done since the last `keep`.
  solo: Solo,
}

// The draft has to have been played.
pub fn Timetable.new(stage: Stage, gestures: [Gesture], draft: Draft) -> Timetable {
  from stage, gestures

  rivals = stage.rivals()
  var leaners = stage.limbs.map(_ => List<LimbId>())
  for limb, supports in stage.supports {
    for support in supports { leaners[support].push(limb) }
  }

  neighbors = List.filled_by(leaners.size, limb => {
    involved = ([limb] + stage.supports[limb]).flat_map(each => [each] + rivals[each])
    Set.of(involved.flat_map(each => [each] + leaners[each])).keys()
  })

  var booked = stage.limbs.map(_ => SortedMap<Int, Size>())
  for at, gesture in gestures {
    if draft.has(at) { _ = booked[gesture.limb].put(gesture.beat, at) }
  }

  var trips = stage.limbs.map(_ => SortedMap<Int, Trip>())
  for limb, own in draft.trips {
    for trip in own { _ = trips[limb].put(trip.open, trip) }
  }

  Timetable { stage, gestures, rivals, leaners, neighbors, booked, trips, solo: Solo.new(stage) }
}

pub fn Timetable.draft(self) -> Draft {
  Draft {
    openings: List.filled_by(@gestures.size, at => if @has(at) {
      some(@opening(at))
    } else {
      none
    }),
    trips: @trips.map(own => own.values()),
  }
}

// How many gestures are on the tape.
pub fn Timetable.gesture_count(self) -> Int { @booked.sum(own => own.size) }

pub fn Timetable.has(self, at: Size) -> Bool {
  @booked[@gestures[at].limb].get(@gestures[at].beat) == at
}

// Returns the frame in which the valve opens for a gesture that's on the tape.
pub fn Timetable.opening(self, at: Size) -> Size {
  last_before(@trips[@gestures[at].limb], @gestures[at].beat)
}

// Returns the first frame from this one on in which a limb's valve switches.
pub fn Timetable.next_switch(self, limb: LimbId, frame: Size) -> Size? {
  for (_, trip) in @trips[limb].iter().at_least(last_before(@trips[limb], frame)).pairs() {
    if trip.open >= frame { return trip.open }
    if trip.close >= frame { return trip.close }
  }

  none
}

// Whether a limb that's on its way out would be on the beat in this frame, if it has one to keep.
pub fn Timetable.may_land(self, limb: LimbId, frame: Size) -> Bool {
  open = last_before(@trips[limb], frame)
  at = @next_gesture(limb, open) else return true
  @opening(at) != open or @gestures[at].is_on_beat(frame)
}

// Returns the gestures on the tape that one more couldn't be played with, even at working pressure.
// Of each limb's earlier ones it only gives the last.
pub fn Timetable.in_the_way_of(edit self, at: Size) -> List<Size> {
  var found = List<Size>()
  for neighbor in @neighbors[@gestures[at].limb] {
    from = last_before(@booked[neighbor], @gestures[at].beat)
    for (_, other) in @booked[neighbor].iter().at_least(from).pairs() {
      if not @solo.both_fit(@gestures[min(at, other)], @gestures[max(at, other)]) {
        found.push(other)
      } else if other > at {
        break
      }
    }
  }

  found
}

// Adds a gesture that no other is in the way of.
pub fn Timetable.add(edit self, at: Size) {
  gesture = @gestures[at]
  moves = @solo.trips_for(gesture)

  // A trip that was timed for lower pressure may still have to make room. The rivals have to be at
  // rest throughout, and the gesture's own limb when it sets off. A limb that has a gesture of its
  // own to come has to get home first.
  for (limb, trip) in moves {
    for rival in copy @rivals[limb] { @send_home(rival, trip.open, trip.home) }
    if limb == gesture.limb { @send_home(limb, trip.open, trip.open) }
    if @next_gesture(limb, gesture.beat) is some(next) and @opening(next) < trip.home {
      @send_home(limb, trip.home, trip.home)
    }
  }

  @make(Edit { entry: :gesture(at), is_added: true })
  for (limb, trip) in moves { @merge(limb, trip) }
}

// Takes a gesture off the tape, with as much of its supports' trips as no other needs.
pub fn Timetable.remove(edit self, at: Size) {
  @make(Edit { entry: :gesture(at), is_added: false })
  for (limb, trip) in @solo.trips_for(@gestures[at]) { @retime(limb, trip.land, trip.close) }
}

// Returns the strokes that have changed since the last `keep`, with 1 if added and -1 if removed.
pub fn Timetable.changes(self) -> Map<Stroke, Int> {
  var signs = Map<Stroke, Int>()
  for change in @edits {
    :trip(limb, trip) = change.entry else continue
    for stroke in @strokes_of(limb, trip) {
      signs.get_or_insert(stroke, 0) += if change.is_added { 1 } else { -1 }
    }
  }

  signs.retain((_, sign) => sign != 0)
  signs
}

// Returns the changes that a gesture would make to an empty tape.
pub fn Timetable.strokes_alone(edit self, at: Size) -> Map<Stroke, Int> {
  var signs = Map<Stroke, Int>()
  for (limb, trip) in @solo.trips_for(@gestures[at]) {
    for stroke in @strokes_of(limb, trip) { signs[stroke] = 1 }
  }

  signs
}

fn Timetable.strokes_of(self, limb: LimbId, trip: Trip) -> [Stroke; 2] {
  hose = @stage.limbs[limb].hose
  [
    Stroke { limb, is_out: true, start: trip.open + hose, end: trip.land },
    Stroke { limb, is_out: false, start: trip.close + hose, end: trip.home },
  ]
}

// Returns when the valve switches for the first stroke that has changed, and when the last one
// ends.
pub fn Timetable.changed_frames(self) -> (Size, Size) {
  var from = Int.max_value(), to = 0
  for stroke, _ in @changes() {
    (from, to) = (min(from, stroke.start - @stage.limbs[stroke.limb].hose), max(to, stroke.end))
  }

  (min(from, to), to)
}

pub fn Timetable.keep(edit self) { @edits.clear() }

// Goes back to the last `keep`.
pub fn Timetable.undo(edit self) {
  while @edits.pop() is some(change) { @apply(Edit { ..change, is_added: not change.is_added }) }
}

fn Timetable.make(edit self, change: Edit) {
  @edits.push(change)
  @apply(change)
}

fn Timetable.apply(edit self, change: Edit) {
  match change.entry {
    :trip(limb, trip) if change.is_added => _ = @trips[limb].put(trip.open, trip)
    :trip(limb, trip) => _ = @trips[limb].remove(trip.open)
    :gesture(at) if change.is_added => _ = @booked[@gestures[at].limb].put(@gestures[at].beat, at)
    :gesture(at) => _ = @booked[@gestures[at].limb].remove(@gestures[at].beat)
  }
}

fn Timetable.next_gesture(self, limb: LimbId, frame: Size) -> Size? {
  for (_, at) in @booked[limb].iter().at_least(frame).pairs() { return at }
  none
}

// Returns the trips that keep a limb from being at rest from `from` to `to`.
fn Timetable.trips_during(self, limb: LimbId, from: Int, to: Int) -> List<Trip> {
  nearby = @trips[limb].iter().at_least(last_before(@trips[limb], from)).less_than(to)
  nearby.filter_map((_, trip) => if trip.home > from { trip } else { none })
}

// Adds a trip. A limb that has no time to go home between it and another stays out.
fn Timetable.merge(edit self, limb: LimbId, trip: Trip) {
  var merged = trip
  for other in @trips_during(limb, trip.open, trip.home) {
    @make(Edit { entry: :trip(limb, other), is_added: false })
    if other.land <= merged.land { (merged.open, merged.land) = (other.open, other.land) }
    if other.close >= merged.close { (merged.close, merged.home) = (other.close, other.home) }
  }

  @make(Edit { entry: :trip(limb, merged), is_added: true })
}

// Has a limb at rest from `from` to `to`, which its gestures and its leaners' have to allow.
fn Timetable.send_home(edit self, limb: LimbId, from: Int, to: Int) {
  if @trips_during(limb, from, to).is_empty() { return }

  // Its leaners have to be home before it sets off, and stay there until it's out again.
  leaves = from - @stage.limbs[limb].stroke_time(is_out: false)
  returns = to + @stage.limbs[limb].stroke_time(is_out: true)
  for leaner in copy @leaners[limb] { @send_home(leaner, leaves, returns) }

  @retime(limb, from, to)
}

// Has a limb out for no longer than it's needed, from `from` to `to`. The trips that reach outside
// that time keep their far ends.
fn Timetable.retime(edit self, limb: LimbId, from: Int, to: Int) {
  for trip in @trips_during(limb, from, to) {
    @make(Edit { entry: :trip(limb, trip), is_added: false })
    for Need { land, close } in @needs_around(limb, from, to) {
      if land < trip.land or close > trip.close { continue }
      var part = Trip.at_working_pressure(@stage.limbs[limb], land, close)
      if land < from { (part.open, part.land) = (trip.open, trip.land) }
      if close > to { (part.close, part.home) = (trip.close, trip.home) }
      @merge(limb, part)
    }
  }
}

// Returns when a limb's own gestures and each of its leaners need it, from the last time before
// `from` to the first after `to`.
fn Timetable.needs_around(self, limb: LimbId, from: Int, to: Int) -> List<Need> {
  var needs = List<Need>()
  for (beat, at) in @booked[limb].iter().at_least(last_before(@booked[limb], from)).pairs() {
    needs.push(Need { land: beat, close: @gestures[at].release })
    if @gestures[at].release > to { break }
  }

  for leaner in @leaners[limb] {
    for (_, trip) in @trips[leaner].iter().at_least(last_before(@trips[leaner], from)).pairs() {
      needs.push(Need { land: trip.open, close: trip.home })
      if trip.home > to { break }
    }
  }

  needs
}

// Returns the last key before a frame, or else that frame.
fn last_before<V>(by_frame: SortedMap<Int, V>, frame: Int) -> Int {
  for (key, _) in by_frame.iter().less_than(frame).descending().pairs() { return key }
  frame
}
