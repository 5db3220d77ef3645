// Makes a script's tape by rehearsing it.
//
// How early a valve has to open depends on the pressure, which depends on when the valves open. So
// the first schedule assumes working pressure, and each later one allows for the pressure that the
// last rehearsal really had, until every gesture that's booked lands on its beat.
//
// That drops too much of an overload, since each gesture is judged by a rehearsal that still had
// the others that were dropped with it. So those that the tape has air for are then brought back,
// and it's rehearsed again.
//
// All that is done for one rank at a time, from the highest, around the gestures that are settled.
import ./forecast { Forecast }
import ./frames
import ./player { Player }
import ./precedence
import ./retreat { Retreat }
import ./schedule { Refusal, Schedule, Slot }
import ./script { Gesture, Rank, Script }
import ./spare_air { Span, SpareAir }
import ./stage { LimbId, Stage }
import ./tape { Tape }
import ./trip_log { Trip }

// Deep in a shortage, the rehearsals can swing back and forth. The gestures that are still off the
// beat after this many are given up, so the rehearsals always end.
const default_patience = 8

// A gesture is brought back at most this often, so that ends too. Once is nearly always enough.
const max_returns: u8 = 8

// `slots` has an item for each of the script's gestures.
pub data Recording { tape: Tape, slots: List<Slot> }

// The limbs wouldn't be home within a day.
pub data TooLong {}

// A recording in which every gesture that's booked lands on its beat, each limb's trips when it's
// played, and the forecast that it was planned by.
data Draft { recording: Recording, trips: List<List<Trip>>, forecast: Forecast }

// The gestures that need a disabled limb are set aside, so the rest are settled as if they'd been
// erased.
pub fn record(stage: Stage, script: Script, patience: Int = default_patience) -> Recording {
  claim if succeeds {
    every at, gesture in script.gestures {
      if stage.limbs.get(gesture.limb) is some(limb) and limb.is_disabled {
        result.slots.get(at) == :refused(:disabled)
      }
    }
  }

  refusals = List.filled_by(stage.limbs.size, limb => why_immobile(stage, limb))
  if refusals.all(refusal => refusal is none) { return settle(stage, script, patience) }

  playable = script.gestures.filter(gesture => refusals[gesture.limb] is none)
  settled = settle(stage, Script { length: script.length, gestures: playable }, patience)

  var slots = List<Slot>(), next = 0
  for gesture in script.gestures {
    if refusals[gesture.limb] is some(refusal) {
      slots.push(:refused(refusal))
    } else {
      slots.push(settled.slots[next])
      next += 1
    }
  }

  Recording { tape: take settled.tape, slots }
}

// Returns why a limb can make no gesture at all, if it can't. A disabled support is stuck in the
// very pose that the limb would collide with.
fn why_immobile(stage: Stage, limb: LimbId) -> Refusal? {
  if stage.limbs[limb].is_disabled { return :disabled }
  support = try stage.supports[limb].first_where(support => stage.limbs[support].is_disabled)
  :blocked(support)
}

fn settle(stage: Stage, script: Script, patience: Int) -> Recording {
  trips = stage.limbs.map(_ => List<Trip>())
  silence = Recording {
    tape: player.tape_of(trips, script.length),
    slots: List.filled(script.gestures.size, :refused(:short_of_air)),
  }

  var draft = Draft { recording: silence, trips, forecast: Forecast.new() }
  ranks = Rank.all.filter(rank => script.gestures.any(gesture => gesture.rank == rank))
  for rank in ranks { add_rank(stage, script, rank, patience, edit draft) }

  // A plan's reasons come from all that's on the tape, which is only right if there's one rank.
  if ranks.size > 1 {
    for rank in ranks {
      precedence.explain(stage, script.gestures, rank, edit draft.recording.slots)
    }
  }

  draft.recording
}

// Fits the gestures of one rank around those that are in the draft already, which are settled.
fn add_rank(stage: Stage, script: Script, rank: Rank, patience: Int, edit draft: Draft) {
  gestures = script.gestures
  is_settled = draft.recording.slots.map(slot => slot is :booked(_))
  var is_starved =
    List.filled_by(gestures.size, at => not is_settled[at] and gestures[at].rank != rank)

  // A higher rank's gesture can still come back, since a lower one may save air by keeping a
  // support out. But a gesture is kept out altogether if its turn hasn't come, or it's in a settled
  // one's way.
  var returns_left =
    gestures.map(gesture => if rank.outranks(gesture.rank) { 0 } else { max_returns })
  for conflict in precedence.conflicts(stage, gestures, is_settled) {
    (is_starved[conflict.at], returns_left[conflict.at]) = (true, 0)
  }

  var forecast = Forecast.new(), patience_left = patience
  loop {
    draft =
      rehearse(stage, script, patience_left, is_settled, draft, edit forecast, edit is_starved)
    spans = bring_back(stage, script, draft.recording, edit is_starved, edit returns_left)
    if spans.is_empty() { return }

    // Spare air slows no piston, so the timings that worked can stay. New ones might swing, and
    // cost a settled gesture its beat.
    if is_settled.has(true) { forecast = corrected(draft.forecast, forecast, spans) }

    // With the same patience, a swing would end the same way, and drop the same gestures again.
    patience_left = max(patience_left - 1, 1)
  }
}

// Returns the forecast that a tape was planned by, with what really happened in these spans.
fn corrected(planned_by: Forecast, actual: Forecast, spans: [Span]) -> Forecast {
  var is_chosen = List<Bool>()
  for Span { open, home } in spans {
    is_chosen.grow_to(home, false)
    for frame in max(open, 0)..home { is_chosen[frame] = true }
  }

  planned_by.patched(actual, frame => is_chosen.get(frame) == true)
}

// Returns a draft with every settled gesture. Wherever one is lost, it retreats to the gestures and
// the timings of the last draft, which had them all. At worst it ends up with that draft again.
fn rehearse(
  stage: Stage,
  script: Script,
  patience: Int,
  is_settled: [Bool],
  last: Draft,
  edit forecast: Forecast,
  edit is_starved: [Bool],
) -> Draft {
  claim if succeeds {
    every at in 0..script.gestures.size {
      if is_settled.get(at) == true { result.recording.slots.get(at) is some(:booked(_)) }
    }
  }

  var rehearsals = 0, retreat = Retreat.new(script.length, last.trips)
  loop {
    Recording { tape, slots } = plan(stage, script, forecast, retreat, edit is_starved)
    var run = Player.new(stage, tape)
    planned_by = replace(edit forecast, Forecast.new())
    while not run.is_finished() {
      if run.frame == frames.max_show { fail TooLong {} }
      forecast.add(run.rig.speed())
      _ = run.step()
    }

    var lost = List<Size>()
    for at, gesture in script.gestures {
      if is_settled[at] and slots[at] is :refused(_) { lost.push(gesture.beat) }
    }

    missed = off_beat(script, slots, run.trips)
    if missed.is_empty() and lost.is_empty() {
      // The tape has what the interlock let through, so it's safe even if the plan wasn't.
      recording = Recording { tape: player.tape_of(run.trips, script.length), slots }
      return Draft { recording, trips: run.trips, forecast: planned_by }
    }

    rehearsals += 1
    for at in missed {
      beat = script.gestures[at].beat
      if retreat.covers(beat) {
        lost.push(beat)  // Its timing is fixed, so more rehearsals wouldn't help.
      } else if rehearsals % patience == 0 {
        if is_settled[at] { lost.push(beat) } else { is_starved[at] = true }
      }
    }

    retreat.widen(lost)
    if retreat.is_empty() { continue }
    for at, gesture in script.gestures {
      if retreat.covers(gesture.beat) { is_starved[at] = last.recording.slots[at] is :refused(_) }
    }
  }
}

// A gesture that's been short of air stays out, or the air that it saved would let it back in, and
// the rehearsals would go round in circles. Whether one is too quick or blocked is decided anew
// each time, at working pressure, since the gesture that was in its way may have been dropped.
fn plan(
  stage: Stage,
  script: Script,
  forecast: Forecast,
  retreat: Retreat,
  edit is_starved: [Bool],
) -> Recording {
  working_pressure = Forecast.new()
  var ideal = Schedule.new(stage, working_pressure), real = Schedule.new(stage, forecast, retreat)
  var slots = List<Slot>()
  for at, gesture in script.gestures {
    if ideal.refusal(gesture) is some(refusal) {
      slots.push(:refused(refusal))
    } else if not is_starved[at] and real.book(gesture) is :booked(open) {
      _ = ideal.book(gesture)
      slots.push(:booked(open))
    } else {
      is_starved[at] = true
      slots.push(:refused(:short_of_air))
    }
  }

  Recording { tape: player.tape_of(real.trips(), script.length), slots }
}

// Starves every gesture but those on the tape and those that its spare air covers. One that comes
// back wins over a later one that's in its way. Returns where each needs a true forecast.
fn bring_back(
  stage: Stage,
  script: Script,
  recording: Recording,
  edit is_starved: [Bool],
  edit returns_left: [u8],
) -> List<Span> {
  if not recording.slots.has(:refused(:short_of_air)) { return [] }
  working_pressure = Forecast.new()
  var ideal = Schedule.new(stage, working_pressure), spare = SpareAir.new(stage, recording.tape)
  var spans = List<Span>()
  for at, gesture in script.gestures {
    is_on_tape = recording.slots[at] is :booked(_)
    is_starved[at] = true
    if ideal.refusal(gesture) is not none {
      if is_on_tape { spare.refund(gesture) }
      continue
    }

    if not is_on_tape {
      if returns_left[at] == 0 or not spare.spend_on(gesture) { continue }

      // If it didn't stay last time, its neighbors may have been timed for a sag that's gone.
      margin = 10 * ((1 << Int(max_returns - returns_left[at])) - 1)
      Span { open, home } = spare.span_of(gesture)
      spans.push(Span { open: open - margin, home: home + margin })
      returns_left[at] -= 1
    }

    is_starved[at] = false
    _ = ideal.book(gesture)
  }

  spans
}

// Returns the positions of the gestures that were booked, and didn't land on their beats.
fn off_beat(script: Script, slots: [Slot], trips: [List<Trip>]) -> List<Size> {
  var missed = List<Size>()
  for at, gesture in script.gestures {
    :booked(open) = slots[at] else continue
    if find_trip(trips[gesture.limb], gesture, open) is some(trip) and is_on_beat(gesture, trip) {
      continue
    }

    missed.push(at)
  }

  missed
}

// Returns the trip that was made for a gesture whose bit went to 1 in the frame `open`.
pub fn find_trip(trips: [Trip], gesture: Gesture, open: Size) -> Trip? {
  trip = try trips.get(trips.partition_point(trip => trip.open < open))
  if trip.open < gesture.release { trip } else { none }
}

// While the pressure falls, starting a frame later can mean landing two frames later. So a limb may
// have to land one frame early.
pub fn is_on_beat(gesture: Gesture, trip: Trip) -> Bool {
  gesture.beat - 1 <= trip.land <= gesture.beat
}
