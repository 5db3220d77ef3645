// Makes a script's tape. It sets aside the gestures that need a disabled limb, adds the rest to a
// draft one rank at a time, from the highest, and then says what became of each.
import ./draft { Draft }
import ./precedence
import ./rehearsal { default_patience }
import ./schedule { Refusal, Slot }
import ./script { Script }
import ./stage { LimbId, Stage }
import ./tape { Tape }
import ./turns

// `slots` has an item for each of the script's gestures.
pub data Recording { tape: Tape, slots: List<Slot> }

// The gestures that need a disabled limb are set aside, so the rest are settled as if they'd been
// erased.
pub fn record(stage: Stage, script: Script, patience: Int = default_patience) -> Recording {
  claim if succeeds {
    every at, gesture in script.gestures {
      if stage.limbs.get(gesture.limb) is some(limb) and limb.is_disabled {
        result.slots.get(at) == :refused(:disabled)
      }
    }
  }

  refusals = List.filled_by(stage.limbs.size, limb => why_immobile(stage, limb))
  if refusals.all(refusal => refusal is none) { return settle(stage, script, patience) }

  playable = script.gestures.filter(gesture => refusals[gesture.limb] is none)
  settled = settle(stage, Script { length: script.length, gestures: playable }, patience)

  var slots = List<Slot>(), next = 0
  for gesture in script.gestures {
    if refusals[gesture.limb] is some(refusal) {
      slots.push(:refused(refusal))
    } else {
      slots.push(settled.slots[next])
      next += 1
    }
  }

  Recording { tape: take settled.tape, slots }
}

// Returns why a limb can make no gesture at all, if it can't. A disabled support is stuck in the
// very pose that the limb would collide with.
fn why_immobile(stage: Stage, limb: LimbId) -> Refusal? {
  if stage.limbs[limb].is_disabled { return :disabled }
  support = try stage.supports[limb].first_where(support => stage.limbs[support].is_disabled)
  :blocked(support)
}

fn settle(stage: Stage, script: Script, patience: Int) -> Recording {
  var draft = Draft.empty(stage, script)
  for rank in script.ranks() { turns.add_rank(stage, script, rank, patience, edit draft) }
  Recording { tape: draft.tape(script), slots: precedence.explain(stage, script, draft) }
}
