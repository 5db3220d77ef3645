// Looks ahead of a gesture, to those of higher ranks that were kept before its turn came. A
// Schedule only looks back, which is enough within one rank.
import ./forecast { working_pressure }
import ./schedule { Schedule, Slot }
import ./script { Gesture, Rank }
import ./solo { Solo }
import ./stage { Stage }

// The gesture in the position `at` would cost a later one its beat, even at working pressure.
// `victim` is the first that it would cost.
pub data Conflict { at: Size, victim: Gesture }

// Returns a conflict for each gesture that isn't kept, and is in the way of a later one that is.
pub fn conflicts(stage: Stage, gestures: [Gesture], is_kept: [Bool]) -> List<Conflict> {
  var solo = Solo.new(stage), found = List<Conflict>()

  // Each limb's next gesture that's kept, in order. If that one fits, so do those after it.
  var ahead = List<Gesture>()
  for at, gesture in reverse gestures {
    if is_kept[at] {
      ahead.retain(next => next.limb != gesture.limb)
      ahead.insert(0, gesture)
    } else if ahead.first_where(next => not solo.both_fit(gesture, next)) is some(victim) {
      found.push(Conflict { at, victim })
    }
  }

  found
}

// Gives each gesture of this rank that was left out its reason, from those that were kept when its
// turn came: all of the higher ranks, and the earlier ones of its own.
pub fn explain(stage: Stage, gestures: [Gesture], rank: Rank, edit slots: [Slot]) {
  var before = Schedule.new(stage, working_pressure)
  for at, gesture in gestures {
    if slots[at] is :booked(_) {
      if not rank.outranks(gesture.rank) { _ = before.book(gesture) }
    } else if gesture.rank == rank {
      slots[at] = :refused(before.refusal(gesture) else :short_of_air)
    }
  }

  is_higher =
    List.filled_by(slots.size, at => slots[at] is :booked(_) and gestures[at].rank.outranks(rank))
  for Conflict { at, victim } in conflicts(stage, gestures, is_higher) {
    if gestures[at].rank == rank and slots[at] is :refused(:short_of_air) {
      slots[at] = :refused(:gave_way(victim.limb, victim.beat))
    }
  }
}
