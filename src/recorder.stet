// Makes a script's tape by rehearsing it.
//
// A rehearsal drops too much of an overload, since each gesture is judged by one that still had
// the others that were dropped with it. So the cheap ones are rehearsed again without the rest, and
// then each one that the tape has air for is added to it.
//
// All that is done for one rank at a time, from the highest, around the gestures that are settled.
import ./draft { Draft }
import ./precedence
import ./rehearsal { default_patience }
import ./schedule { Refusal, Slot }
import ./script { Gesture, Rank, Script }
import ./stage { LimbId, Stage }
import ./tape { Tape }
import ./top_up

// A gesture is cheap if another limb that ran short takes this many times as much air for a stroke.
const cheap_ratio = 20

// `slots` has an item for each of the script's gestures.
pub data Recording { tape: Tape, slots: List<Slot> }

// The gestures that need a disabled limb are set aside, so the rest are settled as if they'd been
// erased.
pub fn record(stage: Stage, script: Script, patience: Int = default_patience) -> Recording {
  claim if succeeds {
    every at, gesture in script.gestures {
      if stage.limbs.get(gesture.limb) is some(limb) and limb.is_disabled {
        result.slots.get(at) == :refused(:disabled)
      }
    }
  }

  refusals = List.filled_by(stage.limbs.size, limb => why_immobile(stage, limb))
  if refusals.all(refusal => refusal is none) { return settle(stage, script, patience) }

  playable = script.gestures.filter(gesture => refusals[gesture.limb] is none)
  settled = settle(stage, Script { length: script.length, gestures: playable }, patience)

  var slots = List<Slot>(), next = 0
  for gesture in script.gestures {
    if refusals[gesture.limb] is some(refusal) {
      slots.push(:refused(refusal))
    } else {
      slots.push(settled.slots[next])
      next += 1
    }
  }

  Recording { tape: take settled.tape, slots }
}

// Returns why a limb can make no gesture at all, if it can't. A disabled support is stuck in the
// very pose that the limb would collide with.
fn why_immobile(stage: Stage, limb: LimbId) -> Refusal? {
  if stage.limbs[limb].is_disabled { return :disabled }
  support = try stage.supports[limb].first_where(support => stage.limbs[support].is_disabled)
  :blocked(support)
}

fn settle(stage: Stage, script: Script, patience: Int) -> Recording {
  var draft = Draft.empty(stage, script)
  for rank in script.ranks() { add_rank(stage, script, rank, patience, edit draft) }
  Recording { tape: draft.tape(script), slots: precedence.explain(stage, script, draft) }
}

// Fits the gestures of one rank around those that are in the draft already, which are settled.
fn add_rank(stage: Stage, script: Script, rank: Rank, patience: Int, edit draft: Draft) {
  gestures = script.gestures
  var is_wanted = gestures.map(gesture => gesture.rank == rank)
  while is_wanted.has(true) {
    var roles = rehearsal.roles_keeping(draft)
    for at in 0..gestures.size {
      if is_wanted[at] { roles[at] = :candidate }
    }

    conflicts = precedence.conflicts(stage, gestures, at => draft.has(at), at => is_wanted[at])
    for conflict in conflicts { roles[conflict.at] = :in_the_way }
    draft = rehearsal.rehearse(stage, script, patience, roles, draft)
    short = precedence.short_of_air(stage, gestures, draft, rank)
    if short.is_empty() { return }
    is_wanted = cheap_among(stage, gestures, short.filter(at => is_wanted[at]))
  }

  top_up.use_spare_air(stage, script, rank, patience, edit draft)
}

// Returns whether each gesture is one of the cheap ones among those that are short of air.
fn cheap_among(stage: Stage, gestures: [Gesture], short: [Size]) -> List<Bool> {
  var most_air = 0, is_cheap = List.filled(gestures.size, false)
  for at in short { most_air = max(most_air, stage.limbs[gestures[at].limb].air) }
  for at in short {
    is_cheap[at] = cheap_ratio * stage.limbs[gestures[at].limb].air <= most_air
  }

  is_cheap
}
