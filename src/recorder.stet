// Makes a script's tape by rehearsing it.
//
// How early a valve has to open depends on the pressure, which depends on when the valves open. So
// the first schedule assumes working pressure, and each later one allows for the pressure that the
// last rehearsal really had, until every gesture that's booked lands on its beat.
//
// That drops too much of an overload, since each gesture is judged by a rehearsal that still had
// the others that were dropped with it. So the cheap ones are rehearsed again without the rest, and
// then each one that the tape has air for is added to it.
//
// All that is done for one rank at a time, from the highest, around the gestures that are settled.
import ./draft { Draft, Playback }
import ./forecast { Forecast, working_pressure }
import ./precedence
import ./retreat { Retreat }
import ./schedule { Refusal, Schedule, Slot }
import ./script { Gesture, Rank, Script }
import ./stage { LimbId, Stage }
import ./tape { Tape }
import ./timetable { Timetable }
import ./top_up { Saver, TopUp }

// Deep in a shortage, the rehearsals can swing back and forth. The gestures that are still off the
// beat after this many are given up, so the rehearsals always end.
const default_patience = 8

// A gesture is cheap if another limb that ran short takes this many times as much air for a stroke.
const cheap_ratio = 20

// `slots` has an item for each of the script's gestures.
pub data Recording { tape: Tape, slots: List<Slot> }

// The gestures that need a disabled limb are set aside, so the rest are settled as if they'd been
// erased.
pub fn record(stage: Stage, script: Script, patience: Int = default_patience) -> Recording {
  claim if succeeds {
    every at, gesture in script.gestures {
      if stage.limbs.get(gesture.limb) is some(limb) and limb.is_disabled {
        result.slots.get(at) == :refused(:disabled)
      }
    }
  }

  refusals = List.filled_by(stage.limbs.size, limb => why_immobile(stage, limb))
  if refusals.all(refusal => refusal is none) { return settle(stage, script, patience) }

  playable = script.gestures.filter(gesture => refusals[gesture.limb] is none)
  settled = settle(stage, Script { length: script.length, gestures: playable }, patience)

  var slots = List<Slot>(), next = 0
  for gesture in script.gestures {
    if refusals[gesture.limb] is some(refusal) {
      slots.push(:refused(refusal))
    } else {
      slots.push(settled.slots[next])
      next += 1
    }
  }

  Recording { tape: take settled.tape, slots }
}

// Returns why a limb can make no gesture at all, if it can't. A disabled support is stuck in the
// very pose that the limb would collide with.
fn why_immobile(stage: Stage, limb: LimbId) -> Refusal? {
  if stage.limbs[limb].is_disabled { return :disabled }
  support = try stage.supports[limb].first_where(support => stage.limbs[support].is_disabled)
  :blocked(support)
}

fn settle(stage: Stage, script: Script, patience: Int) -> Recording {
  var draft = Draft.empty(stage, script)
  for rank in script.ranks() { add_rank(stage, script, rank, patience, edit draft) }
  Recording { tape: draft.tape(script), slots: precedence.explain(stage, script, draft) }
}

// Fits the gestures of one rank around those that are in the draft already, which are settled.
fn add_rank(stage: Stage, script: Script, rank: Rank, patience: Int, edit draft: Draft) {
  gestures = script.gestures
  var is_wanted = gestures.map(gesture => gesture.rank == rank)
  while is_wanted.has(true) {
    is_settled = draft.openings.map(open => open is not none)
    var is_starved = List.filled_by(gestures.size, at => not is_settled[at] and not is_wanted[at])
    for conflict in precedence.conflicts(
      stage,
      gestures,
      at => is_settled[at],
      at => is_wanted[at],
    ) {
      is_starved[conflict.at] = true
    }

    draft = rehearse(stage, script, patience, is_settled, is_starved, draft)
    short = precedence.short_of_air(stage, gestures, draft, rank)
    if short.is_empty() { return }
    is_wanted = cheap_among(stage, gestures, short.filter(at => is_wanted[at]))
  }

  use_spare_air(stage, script, rank, patience, edit draft)
}

// Returns whether each gesture is one of the cheap ones among those that are short of air.
fn cheap_among(stage: Stage, gestures: [Gesture], short: [Size]) -> List<Bool> {
  var most_air = 0, is_cheap = List.filled(gestures.size, false)
  for at in short { most_air = max(most_air, stage.limbs[gestures[at].limb].air) }
  for at in short {
    is_cheap[at] = cheap_ratio * stage.limbs[gestures[at].limb].air <= most_air
  }

  is_cheap
}

// Ends with a draft that no more gestures of this rank, or a higher one, can join.
fn use_spare_air(stage: Stage, script: Script, rank: Rank, patience: Int, edit draft: Draft) {
  var worth_rehearsing = 0
  loop {
    var top_up = TopUp.new(stage, script, rank, draft)
    savers = top_up.fill()

    // The savers are rehearsed all at once, with new timings, for as long as the tape grows by a
    // thousandth each time. The rest are tried one at a time, and each may leave air for others.
    booked = top_up.table.gesture_count()
    if booked >= worth_rehearsing and not savers.is_empty() {
      worth_rehearsing = booked + booked / 1000 + 1
      draft = rehearse_savers(stage, script, patience, savers, checked(stage, script, top_up.table))
    } else {
      has_gained = top_up.try_savers(savers)
      draft = checked(stage, script, top_up.table)
      if not has_gained { return }
    }
  }
}

fn rehearse_savers(
  stage: Stage,
  script: Script,
  patience: Int,
  savers: [Saver],
  last: Draft,
) -> Draft {
  var is_settled = last.openings.map(open => open is not none)
  var is_starved = is_settled.map(each => not each)
  for saver in savers {
    is_starved[saver.at] = false
    for other in saver.displaced { is_settled[other] = false }
  }

  rehearse(stage, script, patience, is_settled, is_starved, last)
}

// Returns the draft that a timetable makes, once it's been played to be sure of it.
fn checked(stage: Stage, script: Script, table: Timetable) -> Draft {
  var draft = table.draft()
  if not draft.play(stage, script).off_beat.is_empty() { panic("a top-up cost a gesture its beat") }
  draft
}

// Returns a draft with every settled gesture. Wherever one is lost, it retreats to the gestures and
// the timings of the last draft, which had them all. At worst it ends up with that draft again.
fn rehearse(
  stage: Stage,
  script: Script,
  patience: Int,
  is_settled: [Bool],
  take is_starved: List<Bool>,
  last: Draft,
) -> Draft {
  claim if succeeds {
    every at in 0..script.gestures.size {
      if is_settled.get(at) == true { result.has(at) }
    }
  }

  var forecast = Forecast.new(), rehearsals = 0, retreat = Retreat.new(script.length, last.trips)
  loop {
    var draft = plan(stage, script, forecast, retreat, edit is_starved)
    Playback { off_beat, pressure } = draft.play(stage, script)
    forecast = pressure

    var lost = List<Size>()
    for at, gesture in script.gestures {
      invariant if lost.is_empty() {
        every other in 0..at {
          if is_settled.get(other) == true { draft.has(other) }
        }
      }

      if is_settled[at] and not draft.has(at) { lost.push(gesture.beat) }
    }

    if off_beat.is_empty() and lost.is_empty() { return draft }

    rehearsals += 1
    for at in off_beat {
      beat = script.gestures[at].beat
      if retreat.covers(beat) {
        lost.push(beat)  // Its timing is fixed, so more rehearsals wouldn't help.
      } else if rehearsals % patience == 0 {
        if is_settled[at] { lost.push(beat) } else { is_starved[at] = true }
      }
    }

    retreat.widen(lost)
    if retreat.is_empty() { continue }
    for at, gesture in script.gestures {
      if retreat.covers(gesture.beat) { is_starved[at] = not last.has(at) }
    }
  }
}

// A gesture that's been short of air stays out, or the air that it saved would let it back in, and
// the rehearsals would go round in circles. Whether one is too quick or blocked is decided anew
// each time, at working pressure, since the gesture that was in its way may have been dropped.
fn plan(
  stage: Stage,
  script: Script,
  forecast: Forecast,
  retreat: Retreat,
  edit is_starved: [Bool],
) -> Draft {
  var ideal = Schedule.new(stage, working_pressure), real = Schedule.new(stage, forecast, retreat)
  var openings: List<Size?> = List.filled(script.gestures.size, none)
  for at, gesture in script.gestures {
    if is_starved[at] or ideal.refusal(gesture) is not none { continue }
    if real.book(gesture) is :booked(open) {
      _ = ideal.book(gesture)
      openings[at] = open
    } else {
      is_starved[at] = true
    }
  }

  Draft { openings, trips: real.trips() }
}
