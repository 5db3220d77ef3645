// Makes a script's tape by rehearsing it.
//
// How early a valve has to open depends on the pressure, which depends on when the valves open. So
// the first schedule assumes working pressure, and each later one allows for the pressure that the
// last rehearsal really had, until every gesture that's booked lands on its beat.
//
// That drops too much of an overload, since each gesture is judged by a rehearsal that still had
// the others that were dropped with it. So the cheap ones are rehearsed again without the rest, and
// then each one that the tape has air for is added to it.
//
// All that is done for one rank at a time, from the highest, around the gestures that are settled.
import ./forecast { Forecast, working_pressure }
import ./frames
import ./player { Player }
import ./precedence
import ./retreat { Retreat }
import ./schedule { Refusal, Schedule, Slot }
import ./script { Gesture, Rank, Script }
import ./stage { LimbId, Stage }
import ./tape { Tape }
import ./timetable { Timetable }
import ./top_up { Saver, TopUp }
import ./trip_log { Trip }

// Deep in a shortage, the rehearsals can swing back and forth. The gestures that are still off the
// beat after this many are given up, so the rehearsals always end.
const default_patience = 8

// A gesture is cheap if another limb that ran short takes this many times as much air for a stroke.
const cheap_ratio = 20

// `slots` has an item for each of the script's gestures.
pub data Recording { tape: Tape, slots: List<Slot> }

// The limbs wouldn't be home within a day.
pub data TooLong {}

// A recording in which every gesture that's booked lands on its beat, and each limb's trips when
// it's played.
data Draft { recording: Recording, trips: List<List<Trip>> }

// The tape has what the interlock let through, so it's safe even if the plan wasn't.
fn Draft.new(script: Script, planned: [Slot], take trips: List<List<Trip>>) -> Draft {
  claim result.recording.slots.size == planned.size
  claim every at, slot in planned {
    if slot is :booked(_) { result.recording.slots[at] is :booked(_) }
  }

  slots = List.filled_by(planned.size, at => {
    gesture = script.gestures[at]
    if planned[at] is :booked(open) and gesture.find_trip(trips[gesture.limb], open) is some(trip) {
      Slot.booked(trip.open)
    } else {
      planned[at]
    }
  })

  Draft { recording: Recording { tape: player.tape_of(trips, script.length), slots }, trips }
}

fn Draft.is_booked(self) -> List<Bool> { @recording.slots.map(slot => slot is :booked(_)) }

// The gestures that need a disabled limb are set aside, so the rest are settled as if they'd been
// erased.
pub fn record(stage: Stage, script: Script, patience: Int = default_patience) -> Recording {
  claim if succeeds {
    every at, gesture in script.gestures {
      if stage.limbs.get(gesture.limb) is some(limb) and limb.is_disabled {
        result.slots.get(at) == :refused(:disabled)
      }
    }
  }

  refusals = List.filled_by(stage.limbs.size, limb => why_immobile(stage, limb))
  if refusals.all(refusal => refusal is none) { return settle(stage, script, patience) }

  playable = script.gestures.filter(gesture => refusals[gesture.limb] is none)
  settled = settle(stage, Script { length: script.length, gestures: playable }, patience)

  var slots = List<Slot>(), next = 0
  for gesture in script.gestures {
    if refusals[gesture.limb] is some(refusal) {
      slots.push(:refused(refusal))
    } else {
      slots.push(settled.slots[next])
      next += 1
    }
  }

  Recording { tape: take settled.tape, slots }
}

// Returns why a limb can make no gesture at all, if it can't. A disabled support is stuck in the
// very pose that the limb would collide with.
fn why_immobile(stage: Stage, limb: LimbId) -> Refusal? {
  if stage.limbs[limb].is_disabled { return :disabled }
  support = try stage.supports[limb].first_where(support => stage.limbs[support].is_disabled)
  :blocked(support)
}

fn settle(stage: Stage, script: Script, patience: Int) -> Recording {
  silence = List.filled(script.gestures.size, Slot.refused(:short_of_air))
  var draft = Draft.new(script, silence, stage.limbs.map(_ => List<Trip>()))
  ranks = Rank.all.filter(rank => script.gestures.any(gesture => gesture.rank == rank))
  for rank in ranks { add_rank(stage, script, rank, patience, edit draft) }

  // A plan's reasons come from all that's on the tape, which is only right if there's one rank and
  // nothing has been added since.
  if ranks.size > 1 or draft.recording.slots.has(:refused(:short_of_air)) {
    for rank in ranks {
      precedence.explain(stage, script.gestures, rank, edit draft.recording.slots)
    }
  }

  draft.recording
}

// Fits the gestures of one rank around those that are in the draft already, which are settled.
fn add_rank(stage: Stage, script: Script, rank: Rank, patience: Int, edit draft: Draft) {
  gestures = script.gestures
  var is_wanted = gestures.map(gesture => gesture.rank == rank)
  while is_wanted.has(true) {
    is_settled = draft.is_booked()
    var is_starved = List.filled_by(gestures.size, at => not is_settled[at] and not is_wanted[at])
    for conflict in precedence.conflicts(stage, gestures, is_settled) {
      is_starved[conflict.at] = true
    }

    draft = rehearse(stage, script, patience, is_settled, is_starved, draft)
    if not lacks_air(script, rank, draft) { return }
    precedence.explain(stage, gestures, rank, edit draft.recording.slots)
    keep_cheap(stage, gestures, draft.recording.slots, edit is_wanted)
  }

  use_spare_air(stage, script, rank, patience, edit draft)
}

// Narrows the gestures that were wanted to the cheap ones among those that are short of air.
fn keep_cheap(stage: Stage, gestures: [Gesture], slots: [Slot], edit is_wanted: [Bool]) {
  var most_air = 0
  for at, gesture in gestures {
    if slots[at] is not :refused(:short_of_air) { is_wanted[at] = false }
    if is_wanted[at] { most_air = max(most_air, stage.limbs[gesture.limb].air) }
  }

  for at, gesture in gestures {
    if cheap_ratio * stage.limbs[gesture.limb].air > most_air { is_wanted[at] = false }
  }
}

// Whether any gesture whose turn has come is short of air.
fn lacks_air(script: Script, rank: Rank, draft: Draft) -> Bool {
  for at, slot in draft.recording.slots {
    if slot is :refused(:short_of_air) and not rank.outranks(script.gestures[at].rank) {
      return true
    }
  }

  false
}

// Ends with a draft that no more gestures of this rank, or a higher one, can join.
fn use_spare_air(stage: Stage, script: Script, rank: Rank, patience: Int, edit draft: Draft) {
  if not lacks_air(script, rank, draft) { return }
  var worth_rehearsing = 0
  loop {
    var top_up = TopUp.new(stage, script, rank, draft.recording.slots, draft.trips)
    savers = top_up.fill()

    // The savers are rehearsed all at once, with new timings, for as long as the tape grows by a
    // thousandth each time. The rest are tried one at a time, and each may leave air for others.
    booked = top_up.table.slots().count(slot => slot is :booked(_))
    if booked >= worth_rehearsing and not savers.is_empty() {
      worth_rehearsing = booked + booked / 1000 + 1
      draft = rehearse_savers(stage, script, patience, savers, checked(stage, script, top_up.table))
    } else {
      has_gained = top_up.try_savers(savers)
      draft = checked(stage, script, top_up.table)
      if not has_gained { return }
    }
  }
}

fn rehearse_savers(
  stage: Stage,
  script: Script,
  patience: Int,
  savers: [Saver],
  last: Draft,
) -> Draft {
  var is_settled = last.is_booked()
  var is_starved = is_settled.map(each => not each)
  for saver in savers {
    is_starved[saver.at] = false
    for other in saver.displaced { is_settled[other] = false }
  }

  rehearse(stage, script, patience, is_settled, is_starved, last)
}

// Returns the draft that a timetable makes, once it's been played to be sure of it.
fn checked(stage: Stage, script: Script, table: Timetable) -> Draft {
  slots = table.slots()
  (played, _) = play(stage, player.tape_of(table.all_trips(), script.length))
  if not off_beat(script, slots, played).is_empty() { panic("a top-up cost a gesture its beat") }
  Draft.new(script, slots, played)
}

// Returns each limb's trips, and the pressure that there was.
fn play(stage: Stage, tape: Tape) -> (List<List<Trip>>, Forecast) {
  var run = Player.new(stage, tape), actual = Forecast.new()
  while not run.is_finished() {
    if run.frame == frames.max_show { fail TooLong {} }
    actual.add(run.rig.speed())
    _ = run.step()
  }

  (run.trips, actual)
}

// Returns a draft with every settled gesture. Wherever one is lost, it retreats to the gestures and
// the timings of the last draft, which had them all. At worst it ends up with that draft again.
fn rehearse(
  stage: Stage,
  script: Script,
  patience: Int,
  is_settled: [Bool],
  take is_starved: List<Bool>,
  last: Draft,
) -> Draft {
  claim if succeeds {
    every at in 0..script.gestures.size {
      if is_settled.get(at) == true { result.recording.slots.get(at) is some(:booked(_)) }
    }
  }

  var forecast = Forecast.new(), rehearsals = 0, retreat = Retreat.new(script.length, last.trips)
  loop {
    Recording { tape, slots } = plan(stage, script, forecast, retreat, edit is_starved)
    (trips, actual) = play(stage, tape)
    forecast = actual

    var lost = List<Size>()
    for at, gesture in script.gestures {
      invariant if lost.is_empty() {
        every other in 0..at {
          if is_settled.get(other) == true { slots.get(other) is some(:booked(_)) }
        }
      }

      if is_settled[at] and slots[at] is :refused(_) { lost.push(gesture.beat) }
    }

    missed = off_beat(script, slots, trips)
    if missed.is_empty() and lost.is_empty() { return Draft.new(script, slots, trips) }

    rehearsals += 1
    for at in missed {
      beat = script.gestures[at].beat
      if retreat.covers(beat) {
        lost.push(beat)  // Its timing is fixed, so more rehearsals wouldn't help.
      } else if rehearsals % patience == 0 {
        if is_settled[at] { lost.push(beat) } else { is_starved[at] = true }
      }
    }

    retreat.widen(lost)
    if retreat.is_empty() { continue }
    for at, gesture in script.gestures {
      if retreat.covers(gesture.beat) { is_starved[at] = last.recording.slots[at] is :refused(_) }
    }
  }
}

// A gesture that's been short of air stays out, or the air that it saved would let it back in, and
// the rehearsals would go round in circles. Whether one is too quick or blocked is decided anew
// each time, at working pressure, since the gesture that was in its way may have been dropped.
fn plan(
  stage: Stage,
  script: Script,
  forecast: Forecast,
  retreat: Retreat,
  edit is_starved: [Bool],
) -> Recording {
  var ideal = Schedule.new(stage, working_pressure), real = Schedule.new(stage, forecast, retreat)
  var slots = List<Slot>()
  for at, gesture in script.gestures {
    if ideal.refusal(gesture) is some(refusal) {
      slots.push(:refused(refusal))
    } else if not is_starved[at] and real.book(gesture) is :booked(open) {
      _ = ideal.book(gesture)
      slots.push(:booked(open))
    } else {
      is_starved[at] = true
      slots.push(:refused(:short_of_air))
    }
  }

  Recording { tape: player.tape_of(real.trips(), script.length), slots }
}

// Returns the positions of the gestures that were booked, and didn't land on their beats.
fn off_beat(script: Script, slots: [Slot], trips: [List<Trip>]) -> List<Size> {
  var missed = List<Size>()
  for at, gesture in script.gestures {
    :booked(open) = slots[at] else continue
    if gesture.find_trip(trips[gesture.limb], open) is some(trip)
        and gesture.is_on_beat(trip.land) {
      continue
    }

    missed.push(at)
  }

  missed
}
