// A plain model of when a gesture can't be played, even at working pressure. It compares gestures
// in pairs, keeps no bookings, and calls none of the program's code.
import ./schedule { Slot }
import ./script { Gesture, Rank }
import ./stage { LimbId, Stage }

// A gesture can't do without this limb being away from rest from `open` to `home`, and fully out
// from `land` to `close`.
pub data Need { limb: LimbId, open: Int, land: Int, close: Int, home: Int }

// The limb's own need comes first, and then those of its supports and theirs.
pub fn needs(stage: Stage, limb: LimbId, land: Int, close: Int) -> List<Need> {
  hardware = stage.limbs[limb]
  open = land - hardware.out - hardware.hose
  home = close + hardware.hose + hardware.back
  var found: List<Need> = [Need { limb, open, land, close, home }]
  for clash in stage.clashes {
    if clash.first.limb == limb and not clash.second.is_out {
      found.append(needs(stage, clash.second.limb, open, home))
    }
  }

  found
}

fn would_collide(stage: Stage, a: Need, b: Need) -> Bool {
  a.open < b.home and b.open < a.home and stage.clashes.any(clash => {
    pair = (clash.first.limb, clash.second.limb)
    clash.second.is_out and (pair == (a.limb, b.limb) or pair == (b.limb, a.limb))
  })
}

// Whether a need keeps a gesture's own limb from making the stroke that lands on its beat.
fn spoils(need: Need, own: Need) -> Bool {
  need.limb == own.limb and need.land < own.land and own.open < need.home
}

fn is_in_the_way(stage: Stage, earlier: [Need], later: [Need]) -> Bool {
  earlier.any(a => later.any(b => would_collide(stage, a, b)))
    or earlier.any(need => spoils(need, later[0]))
    or later.any(need => spoils(need, earlier[0]))
}

// Whether two gestures can't both be played.
pub fn rules_out(stage: Stage, earlier: [Need], later: [Need]) -> Bool {
  (earlier[0].limb == later[0].limb and earlier[0].home > later[0].open)
    or is_in_the_way(stage, earlier, later)
}

pub fn needs_of(stage: Stage, gestures: [Gesture]) -> List<List<Need>> {
  gestures.map(gesture => needs(stage, gesture.limb, gesture.beat, gesture.release))
}

// Returns the gestures' positions, in the order in which their turns come.
pub fn turns(gestures: [Gesture]) -> List<Size> {
  positions = List.filled_by(gestures.size, at => Size(at))
  [Rank.accent, :plain, :ornament].flat_map(
    rank => positions.filter(at => gestures[at].rank == rank)
  )
}

// Expects a gesture to be called too quick or blocked, or to give way, exactly when one that was
// kept before its turn makes it so, with the right shortfall, limb or beat. But one that needs a
// disabled limb is called disabled if that's its own, and otherwise blocked by it.
pub fn expect_true_reasons(stage: Stage, gestures: [Gesture], slots: [Slot]) {
  all_needs = needs_of(stage, gestures)
  var kept = List<Size>()
  for at in turns(gestures) {
    own = all_needs[at]
    before = kept.filter(other => other < at)
    last = before.filter(other => gestures[other].limb == gestures[at].limb).max()
    culprits = before.filter(other => is_in_the_way(stage, all_needs[other], own))
    victims = kept.filter(other => other > at and rules_out(stage, own, all_needs[other]))
    stuck = own.filter(need => stage.limbs[need.limb].is_disabled)
    if stage.limbs[gestures[at].limb].is_disabled {
      expect slots[at] == :refused(:disabled)
    } else if not stuck.is_empty() {
      expect stuck.any(need => slots[at] == :refused(:blocked(need.limb)))
    } else if last is some(other) and all_needs[other][0].home > own[0].open {
      expect slots[at] == :refused(:too_quick(all_needs[other][0].home - own[0].open))
    } else if not culprits.is_empty() {
      expect culprits.any(other => slots[at] == :refused(:blocked(gestures[other].limb)))
    } else if victims.min() is some(other) {
      expect slots[at] == :refused(:gave_way(gestures[other].limb, gestures[other].beat))
    } else {
      expect slots[at] is :booked(_) | :refused(:short_of_air)
    }

    if slots[at] is :booked(_) { kept.push(at) }
  }
}
