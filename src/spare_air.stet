// The air that a tape leaves unused, which more gestures could have without slowing any piston.
import ./player { Player }
import ./rig
import ./script { Gesture }
import ./stage { Stage }
import ./tape { Tape }

// A gesture keeps its limb and its supports busy from `lead` frames before its beat until `trail`
// frames after its release, at working pressure. They draw at most `air`.
data Demand { lead: Int = 0, trail: Int = 0, air: Int = 0 }

pub data Span { open: Int, home: Int }

pub type SpareAir {
  demands: List<Demand>,  // For each limb.
  spare: List<Int>,       // How much the tank could do without, at the start of each frame.
  wasted: List<Int>,      // What the compressor had no room for, in all, before each frame.

  // The air that's been spent. What would have been wasted makes it up, from the frame `drawn_by`.
  owed: Int = 0,
  drawn_by: Int = 0,
}

pub fn SpareAir.new(stage: Stage, tape: Tape) -> SpareAir {
  working = rig.working_level(stage)
  var run = Player.new(stage, tape)
  var spare = List.filled(tape.length + 1, run.rig.tank - working)
  var wasted = List.filled(tape.length + 1, 0)
  for frame in 0..tape.length {
    supply = run.rig.tank + rig.refill_per_frame(stage)
    drawn = run.step()
    spare[frame + 1] = max(run.rig.tank - working, 0)
    wasted[frame + 1] = wasted[frame] + supply - drawn - run.rig.tank
  }

  // Air that's taken stays missing until it's made up, so a later passage may need it.
  for frame in reverse 0..tape.length {
    spare[frame] = min(spare[frame], spare[frame + 1] + wasted[frame + 1] - wasted[frame])
  }

  SpareAir { demands: demands_of(stage), spare, wasted }
}

fn demands_of(stage: Stage) -> List<Demand> {
  var demands = List.filled(stage.limbs.size, Demand {})
  supports_first = List.filled_by(demands.size, id => id).sorted_by(id => stage.supports[id].size)
  for id in supports_first {
    limb = stage.limbs[id]
    supports = stage.supports[id]
    demands[id] = Demand {
      lead: limb.hose + limb.out + (supports.map(each => demands[each].lead).max() else 0),
      trail: limb.hose + limb.back + (supports.map(each => demands[each].trail).max() else 0),
      air: 2 * rig.per_milliliter * ([id] + supports).sum(each => Int(stage.limbs[each].air)),
    }
  }

  demands
}

// The frames in which a gesture draws its air. Once the tape is over, the tank only fills.
pub fn SpareAir.span_of(self, gesture: Gesture) -> Span {
  Demand { lead, trail, .. } = @demands[gesture.limb]
  Span { open: gesture.beat - lead, home: min(gesture.release + trail, @spare.size - 1) }
}

// Sets aside the air for one more gesture, and returns whether there was enough. Gestures have to
// come in order of their beats.
pub fn SpareAir.spend_on(edit self, gesture: Gesture) -> Bool {
  Span { open, home } = @span_of(gesture)
  air = @demands[gesture.limb].air
  made_up = max(@wasted[open] - @wasted[@drawn_by], 0)
  owed = max(@owed - made_up, 0) + air
  if @spare[open..=home].any(spare => spare < owed) { return false }
  (@owed, @drawn_by) = (owed, max(@drawn_by, home))
  true
}

// A gesture on the tape has lost its place to one that was added, and won't need its air.
pub fn SpareAir.refund(edit self, gesture: Gesture) {
  @owed = max(@owed - @demands[gesture.limb].air, 0)
}
