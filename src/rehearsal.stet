// Times some gestures by rehearsing them, around those that are settled.
//
// How early a valve has to open depends on the pressure, which depends on when the valves open. So
// the first plan assumes working pressure, and each later one allows for the pressure that the last
// rehearsal really had, until every gesture on the tape lands on its beat.
import ./draft { Draft, Playback }
import ./forecast { Forecast, working_pressure }
import ./retreat { Retreat }
import ./schedule { Schedule }
import ./script { Script }
import ./stage { Stage }

// Deep in a shortage, the rehearsals can swing back and forth. The gestures that are still off the
// beat after this many are given up, so the rehearsals always end.
pub const default_patience = 8

// Where a gesture stands in a rehearsal.
pub table Role | is_planned: Bool {
  settled      | true   // It's on the last draft, and has to stay.
  candidate    | true   // It's played if it fits, and there's air for it.
  starved      | false  // It was a candidate, and has been given up for lack of air.
  waiting      | false  // It isn't its turn.
  in_the_way   | false  // It would cost a settled gesture its beat, even at working pressure.
}

// Returns a draft with every settled gesture. Wherever one is lost, it retreats to the gestures and
// the timings of the last draft, which had them all. At worst it ends up with that draft again.
pub fn rehearse(
  stage: Stage,
  script: Script,
  patience: Int,
  edit roles: [Role],
  last: Draft,
) -> Draft {
  claim if succeeds {
    every at in 0..script.gestures.size {
      if (old roles).get(at) == :settled { result.has(at) }
    }
  }

  var forecast = Forecast.new(), rehearsals = 0, retreat = Retreat.new(script.length, last.trips)
  loop {
    invariant stay_settled(old roles, roles)

    var draft = plan(stage, script, forecast, retreat, edit roles)
    Playback { off_beat, pressure } = draft.play(stage, script)
    forecast = pressure

    var lost = List<Size>()
    for at, gesture in script.gestures {
      invariant if lost.is_empty() {
        every other in 0..at {
          if roles.get(other) == :settled { draft.has(other) }
        }
      }

      if roles[at] is :settled and not draft.has(at) { lost.push(gesture.beat) }
    }

    if off_beat.is_empty() and lost.is_empty() { return draft }

    rehearsals += 1
    for at in off_beat {
      beat = script.gestures[at].beat
      if retreat.covers(beat) {
        lost.push(beat)  // Its timing is fixed, so more rehearsals wouldn't help.
      } else if rehearsals % patience == 0 {
        if roles[at] is :settled { lost.push(beat) } else { roles[at] = :starved }
      }
    }

    retreat.widen(lost)
    if retreat.is_empty() { continue }
    for at, gesture in script.gestures {
      if roles[at] is :candidate | :starved and retreat.covers(gesture.beat) {
        roles[at] = if last.has(at) { :candidate } else { :starved }
      }
    }
  }
}

spec fn stay_settled(was: [Role], roles: [Role]) -> Bool {
  was.size == roles.size and every at, role in was {
    if role is :settled { roles[at] is :settled }
  }
}

// A candidate that's been short of air stays out, or the air that it saved would let it back in,
// and the rehearsals would go round in circles. Whether one fits is decided anew each time, at
// working pressure, since the gesture that was in its way may have been dropped.
fn plan(
  stage: Stage,
  script: Script,
  forecast: Forecast,
  retreat: Retreat,
  edit roles: [Role],
) -> Draft {
  claim stay_settled(old roles, roles)

  var ideal = Schedule.new(stage, working_pressure), real = Schedule.new(stage, forecast, retreat)
  var openings: List<Size?> = List.filled(script.gestures.size, none)
  for at, gesture in script.gestures {
    if not roles[at].is_planned { continue }
    slot = ideal.book_if(gesture, has_air: () => real.book(gesture) is :booked(_))
    if slot is :booked(_) {
      openings[at] = real.last_trip(gesture.limb).open
    } else if slot is :refused(:short_of_air) and roles[at] is :candidate {
      roles[at] = :starved
    }
  }

  Draft { openings, trips: real.trips() }
}

// Returns the roles in which a draft's gestures are settled, and all the others wait.
pub fn roles_keeping(draft: Draft) -> List<Role> {
  draft.openings.map(open => if open is none { Role.waiting } else { :settled })
}
