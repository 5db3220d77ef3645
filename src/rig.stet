// The simulated machinery: valves, hoses, cylinders and the tank that they share. Its interlock is
// the only way to switch a valve, and refuses any move that could end in a collision.
//
// A regulator gives the cylinders working pressure while the tank is at least half full. Below
// that they slow down in proportion, so a busy passage makes every limb sluggish.
import ./frames
import ./stage { Clash, LimbId, Pose, Stage }

// A stroke is measured in steps. At working pressure, a piston makes this many in a frame.
pub const full_speed = 1000

pub type Speed = Int where 0 <= it <= full_speed

// The tank is measured in nanoliters, so that even one step draws a whole number of them.
pub const per_milliliter = 1_000_000

pub data Cylinder {
  valve: Bool = false,
  hose_left: Size = 0,   // The frames until the air gets to the cylinder.
  steps_left: Size = 0,  // The distance to the pose that the valve calls for.
  air_per_step: Size = 0,
}

pub type Rig {
  pub readonly stage: Stage,
  pub readonly cylinders: List<Cylinder>,
  pub readonly tank: Int,
  pub readonly moving: List<LimbId>,
  clashes_of: List<List<Clash>>,
}
  claim @cylinders.size == @stage.limbs.size and @clashes_of.size == @cylinders.size
  claim every limb, own in @clashes_of { own == clashes_involving(@stage, limb) }

  // No two limbs are ever in poses that clash, even partly.
  claim every clash in @stage.clashes {
    (is_fully_in(@cylinders, clash.first.limb, not clash.first.is_out)
      or is_fully_in(@cylinders, clash.second.limb, not clash.second.is_out))
  }

spec fn is_fully_in(cylinders: [Cylinder], limb: Int, is_out: Bool) -> Bool {
  cylinders.get(limb) is some(cylinder) and cylinder.valve == is_out and cylinder.steps_left == 0
}

fn clashes_involving(stage: Stage, limb: LimbId) -> List<Clash> {
  stage.clashes.filter(clash => clash.involves(limb))
}

// Every limb starts at rest, and the tank starts full.
pub fn Rig.new(stage: Stage) -> Rig {
  claim result.stage == stage

  Rig {
    stage,
    cylinders: List.filled(stage.limbs.size, Cylinder {}),
    tank: capacity(stage),
    moving: [],
    clashes_of: List.filled_by(stage.limbs.size, limb => clashes_involving(stage, limb)),
  }
}

pub fn capacity(stage: Stage) -> Int { stage.air.tank * per_milliliter }

// The least that the tank can hold and still give working pressure.
pub fn working_level(stage: Stage) -> Int { capacity(stage) / 2 }

pub fn refill_per_frame(stage: Stage) -> Int {
  stage.air.compressor * (per_milliliter / frames.per_second)
}

pub fn Rig.speed(self) -> Speed {
  working = working_level(@stage)
  if @tank >= working { full_speed } else { full_speed * @tank / working }
}

// From the moment that its valve switches until it arrives, a limb takes up both of its poses.
fn Rig.takes_up(self, pose: Pose) -> Bool {
  cylinder = @cylinders[pose.limb]
  cylinder.valve == pose.is_out or cylinder.steps_left > 0
}

// A limb may set off if it has finished its last stroke, and nothing is in its way.
pub fn Rig.may_switch(self, limb: LimbId) -> Bool {
  @cylinders[limb].steps_left == 0 and @clashes_of[limb].all(clash => {
    not @takes_up(if clash.first.limb == limb { clash.second } else { clash.first })
  })
}

// Switches a limb's valve, unless the interlock forbids it, and returns whether it did.
pub fn Rig.switch(edit self, limb: LimbId) -> Bool {
  claim result == (old self).may_switch(limb)
  claim @cylinders[limb].valve == ((old @cylinders)[limb].valve != result)
  claim @stage == old @stage

  if not @may_switch(limb) { return false }
  valve = not @cylinders[limb].valve
  hardware = @stage.limbs[limb]
  steps = hardware.travel(valve) * full_speed
  @cylinders[limb] = Cylinder {
    valve,
    hose_left: hardware.hose,
    steps_left: steps,
    air_per_step: hardware.air * per_milliliter / steps,
  }

  @moving.push(limb)
  true
}

// Runs for one frame. Adds the limbs that finish a stroke to `arrived`, and returns the air drawn.
pub fn Rig.advance(edit self, edit arrived: List<LimbId>) -> Int {
  claim @stage == old @stage

  speed = @speed()
  var drawn = 0, at = 0
  while at < @moving.size {
    limb = @moving[at]
    drawn += @cylinders[limb].advance(speed)
    if @cylinders[limb].steps_left == 0 { arrived.push(@moving.swap_remove(at)) } else { at += 1 }
  }

  @tank = min(@tank - drawn + refill_per_frame(@stage), capacity(@stage))
  drawn
}

// Returns the air that it drew.
fn Cylinder.advance(edit self, speed: Speed) -> Int {
  if @hose_left > 0 {
    @hose_left -= 1
    return 0
  }

  steps = min(speed, @steps_left)
  @steps_left -= steps
  steps * @air_per_step
}
