// Says why gestures are left out, from those that were kept before their turns came. That means
// looking ahead, to those of higher ranks. A Schedule only looks back, which is enough in one rank.
import ./draft { Draft }
import ./forecast { working_pressure }
import ./schedule { Refusal, Schedule, Slot }
import ./script { Gesture, Rank, Script }
import ./solo { Solo }
import ./stage { Stage }

// Returns what became of each gesture, once the draft is final.
pub fn explain(stage: Stage, script: Script, draft: Draft) -> List<Slot> {
  var judges = script.ranks().map(rank => Judge.new(stage, script.gestures, draft, rank))
  List.filled_by(script.gestures.size, at => {
    if draft.openings[at] is some(open) { return Slot.booked(open) }
    edit judge = judges.first_where(each => each.rank == script.gestures[at].rank)
      else panic("each rank in the script has a judge")
    :refused(judge.refusal(at))
  })
}

// Returns the positions of the gestures that only lack air, while `rank` has its turn. Those of
// higher ranks are included, if they'd still fit.
pub fn short_of_air(stage: Stage, gestures: [Gesture], draft: Draft, rank: Rank) -> List<Size> {
  var judge = Judge.new(stage, gestures, draft, rank), found = List<Size>()
  for at, gesture in gestures {
    if draft.has(at) or rank.outranks(gesture.rank) { continue }
    if judge.refusal(at) is :short_of_air { found.push(at) }
  }

  found
}

// The gesture in the position `at` would cost a later one its beat, even at working pressure.
// `victim` is the first that it would cost.
pub data Conflict { at: Size, victim: Gesture }

// Returns a conflict for each gesture that's asked about, and is in the way of a later one that's
// kept. The last comes first.
pub fn conflicts(
  stage: Stage,
  gestures: [Gesture],
  is_kept: fn(Size) -> Bool,
  is_asked: fn(Size) -> Bool,
) -> List<Conflict> {
  var solo = Solo.new(stage), found = List<Conflict>()

  // Each limb's next gesture that's kept, in order. If that one fits, so do those after it.
  var ahead = List<Gesture>()
  for at, gesture in reverse gestures {
    if is_kept(at) {
      ahead.retain(next => next.limb != gesture.limb)
      ahead.insert(0, gesture)
    } else if is_asked(at)
        and ahead.first_where(next => not solo.both_fit(gesture, next)) is some(victim) {
      found.push(Conflict { at, victim })
    }
  }

  found
}

// Goes through a script in order, and judges the gestures that are left out by those that are kept
// when a rank has its turn: all of the higher ranks, and the earlier ones of its own.
type Judge {
  gestures: [Gesture],
  draft: read Draft,
  rank: Rank,
  next: Size = 0,
  earlier: Schedule,          // The gestures that are kept, before the position `next`.
  conflicts: List<Conflict>,  // Those with the higher ranks, with the next one last.
}

fn Judge.new(stage: Stage, gestures: [Gesture], draft: Draft, rank: Rank) -> Judge {
  from stage, gestures, draft

  Judge {
    gestures,
    draft,
    rank,
    earlier: Schedule.new(stage, working_pressure),
    conflicts: conflicts(
      stage,
      gestures,
      is_kept: at => draft.has(at) and gestures[at].rank.outranks(rank),
      is_asked: at => not draft.has(at) and not rank.outranks(gestures[at].rank),
    ),
  }
}

fn Judge.refusal(edit self, at: Size) -> Refusal {
  require @next <= at

  for other in @next..at {
    if @draft.has(other) and not @rank.outranks(@gestures[other].rank) {
      _ = @earlier.book(@gestures[other])
    }
  }

  @next = at
  while @conflicts.last() is some(passed) and passed.at < at { _ = @conflicts.pop() }

  if @earlier.refusal(@gestures[at]) is some(refusal) { return refusal }
  if @conflicts.last() is some(conflict) and conflict.at == at {
    return :gave_way(conflict.victim.limb, conflict.victim.beat)
  }

  :short_of_air
}
