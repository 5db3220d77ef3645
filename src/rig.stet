// The simulated machinery: valves, hoses, cylinders and the tank that they share. Its interlock is
// the only way to switch a valve, and refuses any move that could end in a collision, or that's a
// disabled limb's.
//
// A regulator gives the cylinders working pressure while the tank is at least half full. Below
// that they slow down in proportion, so a busy passage makes every limb sluggish.
part proofs/rig

import ./frames
import ./stage { Clash, Limb, LimbId, Pose, Stage }

// A stroke is measured in steps. At working pressure, a piston makes this many in a frame.
pub const full_speed = 1000

pub type Speed = Int where 0 <= it <= full_speed

// The tank is measured in nanoliters, so that even one step draws a whole number of them.
pub const per_milliliter = 1_000_000

pub data Cylinder {
  valve: Bool = false,
  hose_left: Size = 0,   // The frames until the air gets to the cylinder.
  steps_left: Size = 0,  // The distance to the pose that the valve calls for.
  air_per_step: Size = 0,
}

pub type Rig {
  pub readonly stage: Stage,
  pub readonly cylinders: List<Cylinder>,
  pub readonly tank: Int,
  pub readonly moving: List<LimbId>,
  clashes_of: List<List<Clash>>,

  // For each limb, a timer that's set to its hose's delay and its travel time when its valve
  // switches, and counts down the frames. It lets rule 1 be stated without trusting `steps_left`.
  timers: ProofOnly<List<Int>>,
}
  claim @cylinders.size == @stage.limbs.size and @clashes_of.size == @cylinders.size
  claim every limb, own in @clashes_of { own == clashes_involving(@stage, limb) }

  // A limb is listed as moving, once, for as long as it has steps left.
  claim every limb in @moving { limb < @cylinders.size and @cylinders[limb].steps_left > 0 }
  claim every limb, cylinder in @cylinders {
    if cylinder.steps_left > 0 { @moving.has(limb) }
  }
  claim has_no_repeats(@moving)

  // The tank is never overdrawn.
  claim 0 <= @tank <= capacity(@stage)
  claim every limb, cylinder in @cylinders {
    cylinder.air_per_step * full_speed <= @stage.limbs[limb].air * per_milliliter
  }

  // No limb arrives before its timer runs out.
  claim @timers.size == @cylinders.size
  claim every limb, cylinder in @cylinders {
    0 <= @timers[limb] <= cylinder.hose_left + cylinder.steps_left.ceil_div(full_speed)
      and (cylinder.steps_left > 0 or cylinder.hose_left == 0)
  }

  // Rule 9. A disabled limb is always standing at rest, with its valve shut.
  claim every limb, cylinder in @cylinders {
    if @stage.limbs[limb].is_disabled { not cylinder.valve and cylinder.steps_left == 0 }
  }

  // No two limbs are ever in poses that clash, even partly.
  claim every clash in @stage.clashes {
    is_clear_of(@cylinders, clash.first) or is_clear_of(@cylinders, clash.second)
  }

  // Of two poses that clash, one limb's valve has called for its other pose for at least as long as
  // the stage says that its hose and its stroke take.
  claim every clash in @stage.clashes {
    has_had_time_to_leave(@cylinders, @timers, clash.first)
      or has_had_time_to_leave(@cylinders, @timers, clash.second)
  }

spec fn has_no_repeats(limbs: [LimbId]) -> Bool {
  every later in 0..limbs.size {
    every at in 0..later { limbs[at] != limbs[later] }
  }
}

// Whether the limb is standing still in its other pose.
pub spec fn is_clear_of(cylinders: [Cylinder], pose: Pose) -> Bool {
  cylinders.get(pose.limb) is some(found) and found.valve != pose.is_out and found.steps_left == 0
}

spec fn has_had_time_to_leave(cylinders: [Cylinder], timers: [Int], pose: Pose) -> Bool {
  cylinders.get(pose.limb) is some(found)
    and found.valve != pose.is_out
    and timers.get(pose.limb) == 0
}

fn clashes_involving(stage: Stage, limb: LimbId) -> List<Clash> {
  stage.clashes.filter(clash => clash.involves(limb))
}

// Every limb starts at rest, and the tank starts full.
pub fn Rig.new(stage: Stage) -> Rig {
  claim result.stage == stage and result.is_at_rest()

  Rig {
    stage,
    cylinders: List.filled(stage.limbs.size, Cylinder {}),
    tank: capacity(stage),
    moving: [],
    clashes_of: List.filled_by(stage.limbs.size, limb => clashes_involving(stage, limb)),
    timers: proof_only(stage.limbs.map(_ => 0)),
  }
}

pub fn capacity(stage: Stage) -> Int { stage.air.tank * per_milliliter }

// The least that the tank can hold and still give working pressure.
pub fn working_level(stage: Stage) -> Int { capacity(stage) / 2 }

pub fn refill_per_frame(stage: Stage) -> Int {
  stage.air.compressor * (per_milliliter / frames.per_second)
}

// What the tank holds after a frame that began with `level`, and in which the pistons drew `drawn`.
pub inline fn level_after(stage: Stage, level: Int, drawn: Int) -> Int {
  min(level - drawn + refill_per_frame(stage), capacity(stage))
}

pub fn Rig.speed(self) -> Speed {
  claim result == speed_at(@tank, @stage)

  working = working_level(@stage)
  if @tank >= working { full_speed } else { full_speed * @tank / working }
}

pub spec fn speed_at(tank: Int, stage: Stage) -> Int {
  min(full_speed, 2 * full_speed * tank / (stage.air.tank * per_milliliter))
}

// The air that the strokes under way have yet to draw.
pub spec fn air_left(cylinders: [Cylinder]) -> Int {
  cylinders.sum(cylinder => cylinder.steps_left * cylinder.air_per_step)
}

pub fn Rig.is_at_rest(self) -> Bool {
  @cylinders.all(cylinder => not cylinder.valve and cylinder.steps_left == 0)
}

// The frames of hose and the steps that the strokes under way have left.
pub spec fn work_left(cylinders: [Cylinder]) -> Int {
  cylinders.sum(cylinder => cylinder.hose_left + cylinder.steps_left)
}

pub spec fn open_valves(cylinders: [Cylinder]) -> Int {
  cylinders.count(cylinder => cylinder.valve)
}

// From the moment that its valve switches until it arrives, a limb takes up both of its poses.
fn Rig.takes_up(self, pose: Pose) -> Bool {
  cylinder = @cylinders[pose.limb]
  cylinder.valve == pose.is_out or cylinder.steps_left > 0
}

// A limb may set off if it isn't disabled, has finished its last stroke, and nothing is in its way.
pub fn Rig.may_switch(self, limb: LimbId) -> Bool {
  claim result == is_free(self, limb)

  if @stage.limbs[limb].is_disabled { return false }
  @cylinders[limb].steps_left == 0 and @clashes_of[limb].all(clash => {
    not @takes_up(if clash.first.limb == limb { clash.second } else { clash.first })
  })
}

pub spec fn is_free(rig: Rig, limb: Int) -> Bool {
  cylinder = rig.cylinders.get(limb) else return false
  if rig.stage.limbs[limb].is_disabled { return false }
  cylinder.steps_left == 0 and every clash in rig.stage.clashes {
    (if clash.first.limb == limb { is_clear_of(rig.cylinders, clash.second) })
      and (if clash.second.limb == limb { is_clear_of(rig.cylinders, clash.first) })
  }
}

// A stop can't get stuck. Once the strokes are over, if any limb is out then one may go home.
pub proof fn some_limb_may_go_home(rig: Rig) {
  require every cylinder in rig.cylinders { cylinder.steps_left == 0 }
  require any cylinder in rig.cylinders { cylinder.valve }
  claim any limb in 0..rig.cylinders.size { rig.cylinders[limb].valve and is_free(rig, limb) }

  // The limb that has the most supports can't be a support for any other that's out.
  top = most_supported(rig, rig.cylinders.size)
  prove rig.cylinders[top].valve and is_free(rig, top)
}

// Of the first `count` limbs, returns one that's out and has the most supports, or else -1.
spec fn most_supported(rig: Rig, count: Int) -> Int {
  require 0 <= count <= rig.cylinders.size
  claim result == -1 or (0 <= result < count and rig.cylinders[result].valve)
  claim every limb in 0..count {
    if rig.cylinders[limb].valve {
      result >= 0 and rig.stage.supports[limb].size <= rig.stage.supports[result].size
    }
  }

  if count == 0 { return -1 }
  best = most_supported(rig, count - 1)
  if not rig.cylinders[count - 1].valve { return best }
  if best >= 0 and rig.stage.supports[best].size > rig.stage.supports[count - 1].size {
    return best
  }

  count - 1
}

// Switches a limb's valve, unless the interlock forbids it, and returns whether it did.
pub fn Rig.switch(edit self, limb: LimbId) -> Bool {
  require limb < @cylinders.size
  claim result == is_free(old self, limb)
  claim @cylinders[limb].valve == ((old @cylinders)[limb].valve != result)

  // The limb has its whole hose and stroke ahead of it, and no other limb is touched.
  claim if result { is_setting_off(@cylinders[limb], @stage.limbs[limb]) }

  claim every other, was in old @cylinders {
    if other != limb or not result { @cylinders[other] == was }
  }

  claim @stage == old @stage and @tank == old @tank
  claim if not result { self == old self }
  claim open_valves(@cylinders)
    == open_valves(old @cylinders) + Int(@cylinders[limb].valve) - Int((old @cylinders)[limb].valve)

  if not @may_switch(limb) { return false }
  valve = not @cylinders[limb].valve
  hardware = @stage.limbs[limb]
  @cylinders[limb] = Cylinder.setting_off(hardware, valve)
  @moving.push(limb)
  @timers = proof_only(
    @timers.with_item_at(limb, hardware.hose + if valve { hardware.out } else { hardware.back })
  )
  true
}

// Whether the only change is that some limbs that were still have set off.
pub spec fn only_switches(was: Rig, now: Rig) -> Bool {
  now.stage == was.stage and now.tank == was.tank and every limb, before in was.cylinders {
    after = now.cylinders[limb]
    after == before
      or (before.steps_left == 0
        and after.valve != before.valve
        and is_setting_off(after, was.stage.limbs[limb]))
  }
}

spec fn is_setting_off(cylinder: Cylinder, hardware: Limb) -> Bool {
  steps = full_speed * if cylinder.valve { hardware.out } else { hardware.back }
  cylinder.hose_left == hardware.hose
    and cylinder.steps_left == steps
    and cylinder.air_per_step == hardware.air * per_milliliter / steps
}

// Runs for one frame. Sets `arrived` to the limbs that finish a stroke, and returns the air drawn.
pub fn Rig.advance(edit self, edit arrived: List<LimbId>) -> Int {
  claim only_moves(old self, self, result)
  claim 0 <= result <= old @tank
  claim never panics

  // A stroke can't stall. If there's too little pressure to move it, the tank fills.
  claim open_valves(@cylinders) == open_valves(old @cylinders)
  claim work_left(@cylinders) <= work_left(old @cylinders)
  claim (old @moving).is_empty()
    or work_left(@cylinders) < work_left(old @cylinders)
    or @tank > old @tank

  // It lists exactly the limbs that were moving and have no steps left.
  claim has_no_repeats(arrived)
  claim every limb in arrived {
    limb < @cylinders.size
      and (old @cylinders)[limb].steps_left > 0
      and @cylinders[limb].steps_left == 0
  }

  claim every limb, was in old @cylinders {
    if was.steps_left > 0 and @cylinders[limb].steps_left == 0 { arrived.has(limb) }
  }

  speed = @speed()
  var drawn = 0
  arrived.clear()
  for at, limb in @moving {
    invariant @cylinders.size == old @cylinders.size
    invariant every other, was in old @cylinders {
      if @moving[..at].has(other) {
        is_a_frame_on(was, @cylinders[other], speed)
      } else {
        @cylinders[other] == was
      }
    }

    invariant has_no_repeats(arrived)
    invariant every other in arrived {
      @moving[..at].has(other) and @cylinders[other].steps_left == 0
    }

    invariant every other in @moving[..at] {
      if @cylinders[other].steps_left == 0 { arrived.has(other) }
    }

    invariant drawn == air_left(old @cylinders) - air_left(@cylinders)
    invariant 0 <= drawn <= @tank and (speed > 0 or drawn == 0)
    invariant open_valves(@cylinders) == open_valves(old @cylinders)
    invariant work_left(@cylinders) + (if speed > 0 { at } else { 0 }) <= work_left(old @cylinders)

    draw = @cylinders[limb].advance(speed)
    proof tank_covers_a_frame(old @cylinders, @cylinders, @stage, @tank, speed)
    drawn += draw
    if @cylinders[limb].steps_left == 0 { arrived.push(limb) }
  }

  if not arrived.is_empty() { @moving.retain(limb => @cylinders[limb].steps_left > 0) }
  @tank = level_after(@stage, @tank, drawn)
  @timers = proof_only(@timers.map(timer => max(timer - 1, 0)))
  drawn
}

// Whether the only change is that a frame has passed. The tank loses just what the pistons draw,
// and gains what the compressor has room for.
pub spec fn only_moves(was: Rig, now: Rig, drawn: Int) -> Bool {
  now.stage == was.stage
    and drawn == air_left(was.cylinders) - air_left(now.cylinders)
    and now.tank == min(was.tank - drawn + refill_per_frame(was.stage), capacity(was.stage))
    and every limb, before in was.cylinders {
      is_a_frame_on(before, now.cylinders[limb], speed_at(was.tank, was.stage))
    }
}

// Time alone switches no valve. A frame is spent in the hose, if any of that is left, and otherwise
// the piston makes as many steps as the pressure allows.
pub spec fn is_a_frame_on(was: Cylinder, now: Cylinder, speed: Int) -> Bool {
  now.valve == was.valve
    and now.air_per_step == was.air_per_step
    and now.hose_left == max(was.hose_left - 1, 0)
    and now.steps_left
      == if was.hose_left > 0 { was.steps_left } else { max(was.steps_left - speed, 0) }
}

// Returns a limb's cylinder just as its valve has switched to `valve`.
pub fn Cylinder.setting_off(hardware: Limb, valve: Bool) -> Cylinder {
  steps = hardware.travel(valve) * full_speed
  Cylinder {
    valve,
    hose_left: hardware.hose,
    steps_left: steps,
    air_per_step: hardware.air * per_milliliter / steps,
  }
}

// Runs for one frame, and returns the air that it drew.
fn Cylinder.advance(edit self, speed: Speed) -> Int {
  if @hose_left > 0 {
    @hose_left -= 1
    return 0
  }

  @move_piston(speed)
}

// Runs for one frame once the air has come through the hose, and returns the air that it drew.
pub fn Cylinder.move_piston(edit self, speed: Speed) -> Int {
  steps = min(speed, @steps_left)
  @steps_left -= steps
  steps * @air_per_step
}
