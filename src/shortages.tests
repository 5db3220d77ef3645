// Three plain checks of the gestures that are called short of air, one for each promise. They call
// none of the program's code.
//
// - `expect_script_asks_too_much`: the reason is true of the script (rule 2 in NOTES.md).
// - `expect_no_air_to_spare`: it's true of the tape that was made, too (rule 2).
// - `expect_none_could_join`: playing the gesture really would take the tank below half (rule 10).
import ./model { Run }
import ./reasons { Need, needs, needs_of, rules_out, turns }
import ./schedule { Slot }
import ./script { Gesture, Script }
import ./stage { Stage }
import ./tape { Pulse, Tape }

// ## The script asks too much

// Expects a gesture to be called short of air only where the script would take the tank below half.
// That's only so of a script without ranks, since a lower rank gives up air that's needed later.
//
// Each stroke that the script calls for is taken to draw all of its air as it sets off, and the
// compressor only begins to make that up once it has arrived.
pub fn expect_script_asks_too_much(stage: Stage, script: Script, slots: [Slot]) {
  // These are in hundredths of a milliliter, like the tank.
  var setting_off = List.filled(script.length, 0), arriving = List.filled(script.length, 0)
  is_wanted = played_with_endless_air(stage, script.gestures)
  for at, gesture in script.gestures {
    if not is_wanted[at] and slots[at] is not :booked(_) | :refused(:short_of_air) { continue }
    for need in needs(stage, gesture.limb, gesture.beat, gesture.release) {
      for (start, end) in [(need.open, need.land), (need.close, need.home)] {
        setting_off[start] += 100 * stage.limbs[need.limb].air
        arriving[end] += 100 * stage.limbs[need.limb].air
      }
    }
  }

  full = 100 * stage.air.tank
  var tank = full, under_way = 0, is_low = List<Bool>()
  for frame in 0..script.length {
    under_way += setting_off[frame]
    is_low.push(2 * (tank - under_way) < full)
    under_way -= arriving[frame]
    tank = min(full, tank - arriving[frame] + stage.air.compressor)
  }

  // A sag just before a gesture sets off can keep a limb from getting home in time for it.
  longest_return = stage.limbs.map(limb => limb.hose + limb.back).max() else 0
  for at, gesture in script.gestures {
    if slots[at] is not :refused(:short_of_air) { continue }
    own = needs(stage, gesture.limb, gesture.beat, gesture.release)
    expect own.any(need => is_low[max(need.open - longest_return, 0)..gesture.beat].has(true))
  }
}

// Returns whether each gesture would be played if the air never ran short.
fn played_with_endless_air(stage: Stage, gestures: [Gesture]) -> List<Bool> {
  all_needs = needs_of(stage, gestures)
  var kept = List<Size>()
  for at in turns(gestures) {
    if all_needs[at].any(need => stage.limbs[need.limb].is_disabled) { continue }
    if not kept.any(
      other => rules_out(stage, all_needs[min(at, other)], all_needs[max(at, other)])
    ) {
      kept.push(at)
    }
  }

  List.filled_by(gestures.size, at => kept.has(at))
}

// ## The tape has no air to spare

// Expects a gesture to be called short of air only if the tape that was made has none to spare for
// it. This overestimates the gesture's air, but unlike the exact check below, it covers one that
// would have to displace a later gesture.
pub fn expect_no_air_to_spare(stage: Stage, gestures: [Gesture], slots: [Slot], tape: Tape) {
  run = model.run(stage, tape)
  for at, gesture in gestures {
    if slots[at] is :refused(:short_of_air) and not has_lost_its_place(stage, gestures, slots, at) {
      own = needs(stage, gesture.limb, gesture.beat, gesture.release)

      // A support that's held out by a gesture that it would displace may have to come out again.
      var freed = List<Need>()
      for other in at + 1..gestures.size {
        if slots[other] is not :booked(_) { continue }
        theirs = needs(stage, gestures[other].limb, gestures[other].beat, gestures[other].release)
        if not rules_out(stage, own, theirs) { continue }
        freed.extend(theirs.filter(need => stage.supports.any(each => each.has(need.limb))))
      }

      expect would_run_low(stage, own + freed, run)
    }
  }
}

// Whether a gesture can't be added to a tape that has lower ranks, since another took its place.
// Its shortage then has to be true of the tape without them. That's the exception to rule 10.
fn has_lost_its_place(stage: Stage, gestures: [Gesture], slots: [Slot], at: Size) -> Bool {
  kept = turns(gestures).filter(other => slots[other] is :booked(_))
  kept.any(other => Int(gestures[other].rank) > Int(gestures[at].rank)) and kept.any(other => {
    pair = needs_of(stage, [gestures[min(at, other)], gestures[max(at, other)]])
    rules_out(stage, pair[0], pair[1])
  })
}

// Whether the tank would be below half while a gesture's air is missing from it, which is from when
// it sets off until the compressor has made that up. A limb that's still on its way home may be
// late because of a sag just before, or because it waited for one that was, so that counts too.
fn would_run_low(stage: Stage, own: [Need], run: Run) -> Bool {
  air = own.sum(need => 2_000_000 * stage.limbs[need.limb].air)
  open = own.map(need => need.open).min() else panic("a gesture needs its own limb")
  home = own.map(need => need.home).max() else panic("a gesture needs its own limb")
  returning = run.trips.join([]).filter(trip => trip.close < open < trip.home)
  var since = returning.map(trip => trip.close).min() else open
  while since < open
      and run.trips.join([]).filter(trip => trip.home == since).min_by(trip => trip.close)
        is some(trip) {
    since = trip.close
  }

  full = 1_000_000 * stage.air.tank
  refill = 10_000 * stage.air.compressor
  var as_played = full, with_gesture = full
  for frame, drawn in run.draws {
    if open <= frame <= home { with_gesture = as_played - air }
    matters = since <= frame <= home or with_gesture < as_played
    if matters and 2 * with_gesture < full { return true }
    as_played = min(full, as_played - drawn + refill)
    with_gesture = min(full, with_gesture - drawn + refill)
  }

  false
}

// ## No gesture could join the tape

// Expects that no gesture that's short of air could join the tape. Each that still has its place is
// really played: among the tape's own moves, and with them all timed for working pressure.
pub fn expect_none_could_join(stage: Stage, gestures: [Gesture], slots: [Slot], tape: Tape) {
  all_needs = needs_of(stage, gestures)
  kept = turns(gestures).filter(at => slots[at] is :booked(_))
  retimed = kept.flat_map(at => copy all_needs[at])

  run = model.run(stage, tape)
  var recorded = List<Need>()
  for limb, own in run.trips {
    recorded.append(own.map(trip => {
      Need { limb, open: trip.open, land: trip.land, close: trip.close, home: trip.home }
    }))
  }

  // Where the tape has the tank below half already, the gesture mustn't take it any lower.
  half = 500_000 * stage.air.tank
  (no_lower, never_low) = (run.levels.map(level => min(level, half)), run.levels.map(_ => half))
  var could_join = List<Text>()
  for at in 0..gestures.size {
    if slots[at] is not :refused(:short_of_air) { continue }
    if kept.any(other => rules_out(stage, all_needs[min(at, other)], all_needs[max(at, other)])) {
      continue
    }

    (own, others) = (all_needs[at], kept.map(other => gestures[other]))
    if all_land(stage, own, others, recorded, no_lower) {
      could_join.push("{at} as the tape is")
    } else if all_land(stage, own, others, retimed, never_low) {
      could_join.push("{at} retimed")
    }
  }

  expect could_join == []
}

// Whether a gesture and the others all land, on a tape that meets both their needs. It has to be
// safe, and leave `least` in the tank.
fn all_land(stage: Stage, own: [Need], others: [Gesture], theirs: [Need], least: [Int]) -> Bool {
  var tracks = stage.limbs.map(_ => List<Pulse>()), homes = stage.limbs.map(_ => 0)
  for need in (own + theirs).sorted_by(need => need.open) {
    // A limb that has no time to go home stays out.
    if need.open < homes[need.limb] {
      edit last = tracks[need.limb][tracks[need.limb].size - 1]
      last.close = max(last.close, need.close)
    } else {
      tracks[need.limb].push(Pulse { open: need.open, close: need.close })
    }

    homes[need.limb] = max(homes[need.limb], need.home)
  }

  length = max(least.size, homes.max() else 0)
  run = model.run(stage, Tape { length, tracks }, least) catch _ { return false }

  // The gesture needs strokes of its own, at working pressure, and can't borrow a support's.
  Need { limb, open, land, close, home } = own[0]
  run.trips[limb].any(
    trip => trip.open == open and trip.land == land and (trip.close > close or trip.home == home)
  ) and others.all(other => run.trips[other.limb].any(trip => other.beat - trip.land is 0 | 1))
}
