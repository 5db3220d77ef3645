// A plain model of when a gesture can't be played, even at working pressure. It compares gestures
// in pairs, keeps no bookings, and calls none of the program's code.
import ./model { Run }
import ./schedule { Slot }
import ./script { Gesture, Rank, Script }
import ./stage { LimbId, Stage }
import ./tape { Pulse, Tape }

// A gesture can't do without this limb being away from rest from `open` to `home`, and fully out
// from `land` to `close`.
data Need { limb: LimbId, open: Int, land: Int, close: Int, home: Int }

// The limb's own need comes first, and then those of its supports and theirs.
fn needs(stage: Stage, limb: LimbId, land: Int, close: Int) -> List<Need> {
  hardware = stage.limbs[limb]
  open = land - hardware.out - hardware.hose
  home = close + hardware.hose + hardware.back
  var found: List<Need> = [Need { limb, open, land, close, home }]
  for clash in stage.clashes {
    if clash.first.limb == limb and not clash.second.is_out {
      found.append(needs(stage, clash.second.limb, open, home))
    }
  }

  found
}

fn would_collide(stage: Stage, a: Need, b: Need) -> Bool {
  a.open < b.home and b.open < a.home and stage.clashes.any(clash => {
    pair = (clash.first.limb, clash.second.limb)
    clash.second.is_out and (pair == (a.limb, b.limb) or pair == (b.limb, a.limb))
  })
}

// Whether a need keeps a gesture's own limb from making the stroke that lands on its beat.
fn spoils(need: Need, own: Need) -> Bool {
  need.limb == own.limb and need.land < own.land and own.open < need.home
}

fn is_in_the_way(stage: Stage, earlier: [Need], later: [Need]) -> Bool {
  earlier.any(a => later.any(b => would_collide(stage, a, b)))
    or earlier.any(need => spoils(need, later[0]))
    or later.any(need => spoils(need, earlier[0]))
}

// Whether two gestures can't both be played.
fn rules_out(stage: Stage, earlier: [Need], later: [Need]) -> Bool {
  (earlier[0].limb == later[0].limb and earlier[0].home > later[0].open)
    or is_in_the_way(stage, earlier, later)
}

fn needs_of(stage: Stage, gestures: [Gesture]) -> List<List<Need>> {
  gestures.map(gesture => needs(stage, gesture.limb, gesture.beat, gesture.release))
}

// Returns the gestures' positions, in the order in which their turns come.
fn turns(gestures: [Gesture]) -> List<Size> {
  positions = List.filled_by(gestures.size, at => Size(at))
  [Rank.accent, :plain, :ornament].flat_map(
    rank => positions.filter(at => gestures[at].rank == rank)
  )
}

// Expects a gesture to be called too quick or blocked, or to give way, exactly when one that was
// kept before its turn makes it so, with the right shortfall, limb or beat. But one that needs a
// disabled limb is called disabled if that's its own, and otherwise blocked by it.
pub fn expect_true_reasons(stage: Stage, gestures: [Gesture], slots: [Slot]) {
  all_needs = needs_of(stage, gestures)
  var kept = List<Size>()
  for at in turns(gestures) {
    own = all_needs[at]
    before = kept.filter(other => other < at)
    last = before.filter(other => gestures[other].limb == gestures[at].limb).max()
    culprits = before.filter(other => is_in_the_way(stage, all_needs[other], own))
    victims = kept.filter(other => other > at and rules_out(stage, own, all_needs[other]))
    stuck = own.filter(need => stage.limbs[need.limb].is_disabled)
    if stage.limbs[gestures[at].limb].is_disabled {
      expect slots[at] == :refused(:disabled)
    } else if not stuck.is_empty() {
      expect stuck.any(need => slots[at] == :refused(:blocked(need.limb)))
    } else if last is some(other) and all_needs[other][0].home > own[0].open {
      expect slots[at] == :refused(:too_quick(all_needs[other][0].home - own[0].open))
    } else if not culprits.is_empty() {
      expect culprits.any(other => slots[at] == :refused(:blocked(gestures[other].limb)))
    } else if victims.min() is some(other) {
      expect slots[at] == :refused(:gave_way(gestures[other].limb, gestures[other].beat))
    } else {
      expect slots[at] is :booked(_) | :refused(:short_of_air)
    }

    if slots[at] is :booked(_) { kept.push(at) }
  }
}

// Returns whether each gesture would be played if the air never ran short.
fn played_with_endless_air(stage: Stage, gestures: [Gesture]) -> List<Bool> {
  all_needs = needs_of(stage, gestures)
  var kept = List<Size>()
  for at in turns(gestures) {
    if all_needs[at].any(need => stage.limbs[need.limb].is_disabled) { continue }
    if not kept.any(
      other => rules_out(stage, all_needs[min(at, other)], all_needs[max(at, other)])
    ) {
      kept.push(at)
    }
  }

  List.filled_by(gestures.size, at => kept.has(at))
}

// Expects a gesture to be called short of air only where the script would take the tank below half.
// Each stroke that the script calls for is taken to draw all of its air as it sets off, and the
// compressor only begins to make that up once it has arrived.
pub fn expect_true_shortages(stage: Stage, script: Script, slots: [Slot]) {
  // These are in hundredths of a milliliter, like the tank.
  var setting_off = List.filled(script.length, 0), arriving = List.filled(script.length, 0)
  is_wanted = played_with_endless_air(stage, script.gestures)
  for at, gesture in script.gestures {
    if not is_wanted[at] and slots[at] is not :booked(_) | :refused(:short_of_air) { continue }
    for need in needs(stage, gesture.limb, gesture.beat, gesture.release) {
      for (start, end) in [(need.open, need.land), (need.close, need.home)] {
        setting_off[start] += 100 * stage.limbs[need.limb].air
        arriving[end] += 100 * stage.limbs[need.limb].air
      }
    }
  }

  full = 100 * stage.air.tank
  var tank = full, under_way = 0, is_low = List<Bool>()
  for frame in 0..script.length {
    under_way += setting_off[frame]
    is_low.push(2 * (tank - under_way) < full)
    under_way -= arriving[frame]
    tank = min(full, tank - arriving[frame] + stage.air.compressor)
  }

  // A sag just before a gesture sets off can keep a limb from getting home in time for it.
  longest_return = stage.limbs.map(limb => limb.hose + limb.back).max() else 0
  for at, gesture in script.gestures {
    if slots[at] is not :refused(:short_of_air) { continue }
    own = needs(stage, gesture.limb, gesture.beat, gesture.release)
    expect own.any(need => is_low[max(need.open - longest_return, 0)..gesture.beat].has(true))
  }
}

// Expects a gesture to be called short of air only if the tape that was made has none to spare for
// it. `run` is what that tape does.
pub fn expect_no_air_to_spare(stage: Stage, gestures: [Gesture], slots: [Slot], run: Run) {
  for at, gesture in gestures {
    if slots[at] is :refused(:short_of_air) and not has_lost_its_place(stage, gestures, slots, at) {
      own = needs(stage, gesture.limb, gesture.beat, gesture.release)

      // A support that's held out by a gesture that it would displace may have to come out again.
      var freed = List<Need>()
      for other in at + 1..gestures.size {
        if slots[other] is not :booked(_) { continue }
        theirs = needs(stage, gestures[other].limb, gestures[other].beat, gestures[other].release)
        if not rules_out(stage, own, theirs) { continue }
        freed.extend(theirs.filter(need => stage.supports.any(each => each.has(need.limb))))
      }

      expect would_run_low(stage, own + freed, run)
    }
  }
}

// Whether a gesture can't be added to a tape that has lower ranks, since another took its place.
// Its shortage then has to be true of the tape without them. NOTES.md has the rule.
fn has_lost_its_place(stage: Stage, gestures: [Gesture], slots: [Slot], at: Size) -> Bool {
  kept = turns(gestures).filter(other => slots[other] is :booked(_))
  kept.any(other => Int(gestures[other].rank) > Int(gestures[at].rank)) and kept.any(other => {
    pair = needs_of(stage, [gestures[min(at, other)], gestures[max(at, other)]])
    rules_out(stage, pair[0], pair[1])
  })
}

// Whether the tank would be below half while a gesture's air is missing from it, which is from when
// it sets off until the compressor has made that up. A limb that's still on its way home may be
// late because of a sag just before, or because it waited for one that was, so that counts too.
fn would_run_low(stage: Stage, own: [Need], run: Run) -> Bool {
  air = own.sum(need => 2_000_000 * stage.limbs[need.limb].air)
  open = own.map(need => need.open).min() else panic("a gesture needs its own limb")
  home = own.map(need => need.home).max() else panic("a gesture needs its own limb")
  returning = run.trips.join([]).filter(trip => trip.close < open < trip.home)
  var since = returning.map(trip => trip.close).min() else open
  while since < open
      and run.trips.join([]).filter(trip => trip.home == since).min_by(trip => trip.close)
        is some(trip) {
    since = trip.close
  }

  full = 1_000_000 * stage.air.tank
  refill = 10_000 * stage.air.compressor
  var as_played = full, with_gesture = full
  for frame, drawn in run.draws {
    if open <= frame <= home { with_gesture = as_played - air }
    matters = since <= frame <= home or with_gesture < as_played
    if matters and 2 * with_gesture < full { return true }
    as_played = min(full, as_played - drawn + refill)
    with_gesture = min(full, with_gesture - drawn + refill)
  }

  false
}

// Returns the gestures that are short of air, and could join the tape. Each that still has its
// place is really played: among the tape's own moves, and with them all timed for working pressure.
pub fn could_join(stage: Stage, gestures: [Gesture], slots: [Slot], tape: Tape) -> List<Text> {
  all_needs = needs_of(stage, gestures)
  kept = turns(gestures).filter(at => slots[at] is :booked(_))
  retimed = kept.flat_map(at => copy all_needs[at])

  run = model.run(stage, tape)
  var recorded = List<Need>()
  for limb, own in run.trips {
    recorded.append(own.map(trip => {
      Need { limb, open: trip.open, land: trip.land, close: trip.close, home: trip.home }
    }))
  }

  // Where the tape has the tank below half already, the gesture mustn't take it any lower.
  half = 500_000 * stage.air.tank
  (no_lower, never_low) = (run.levels.map(level => min(level, half)), run.levels.map(_ => half))
  var found = List<Text>()
  for at in 0..gestures.size {
    if slots[at] is not :refused(:short_of_air) { continue }
    if kept.any(other => rules_out(stage, all_needs[min(at, other)], all_needs[max(at, other)])) {
      continue
    }

    (own, others) = (all_needs[at], kept.map(other => gestures[other]))
    if all_land(stage, own, others, recorded, no_lower) {
      found.push("{at} as the tape is")
    } else if all_land(stage, own, others, retimed, never_low) {
      found.push("{at} retimed")
    }
  }

  found
}

// Whether a gesture and the others all land, on a tape that meets both their needs. It has to be
// safe, and leave `least` in the tank.
fn all_land(stage: Stage, own: [Need], others: [Gesture], theirs: [Need], least: [Int]) -> Bool {
  var tracks = stage.limbs.map(_ => List<Pulse>()), homes = stage.limbs.map(_ => 0)
  for need in (own + theirs).sorted_by(need => need.open) {
    // A limb that has no time to go home stays out.
    if need.open < homes[need.limb] {
      edit last = tracks[need.limb][tracks[need.limb].size - 1]
      last.close = max(last.close, need.close)
    } else {
      tracks[need.limb].push(Pulse { open: need.open, close: need.close })
    }

    homes[need.limb] = max(homes[need.limb], need.home)
  }

  length = max(least.size, homes.max() else 0)
  run = model.run(stage, Tape { length, tracks }, least) catch _ { return false }

  // The gesture needs strokes of its own, at working pressure, and can't borrow a support's.
  Need { limb, open, land, close, home } = own[0]
  run.trips[limb].any(
    trip => trip.open == open and trip.land == land and (trip.close > close or trip.home == home)
  ) and others.all(other => run.trips[other.limb].any(trip => other.beat - trip.land is 0 | 1))
}
