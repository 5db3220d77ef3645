part of rig

// The pistons slow down as the tank empties, so a frame never draws more than it holds.
proof fn tank_covers_a_frame(
  was: [Cylinder],
  now: [Cylinder],
  stage: Stage,
  tank: Int,
  speed: Int,
) {
  require 0 <= tank, speed == speed_at(tank, stage)
  require moved_at_most(was, now, stage.limbs, speed)
  claim 0 <= air_left(was) - air_left(now) <= tank
  claim if speed == 0 { air_left(was) == air_left(now) }

  draw_is_limited(was, now, stage.limbs, speed)

  // Below half a tank, the speed falls in proportion.
  prove speed * stage.air.tank * 500 <= tank

  // Half a tank holds a stroke of every limb.
  prove 2 * speed * stage.limbs.sum(limb => Int(limb.air)) <= speed * stage.air.tank
}

proof fn draw_is_limited(was: [Cylinder], now: [Cylinder], limbs: [Limb], speed: Int) {
  require 0 <= speed, moved_at_most(was, now, limbs, speed)
  claim 0 <= air_left(was) - air_left(now) <= 1000 * speed * limbs.sum(limb => Int(limb.air))

  if limbs.size > 0 {
    last = limbs.size - 1
    draw_is_limited(was[..last], now[..last], limbs[..last], speed)
    prove 0
      <= (was[last].steps_left - now[last].steps_left) * was[last].air_per_step
      <= speed * 1000 * limbs[last].air
  }
}

spec fn moved_at_most(was: [Cylinder], now: [Cylinder], limbs: [Limb], speed: Int) -> Bool {
  was.size == limbs.size and now.size == limbs.size and every at, limb in limbs {
    0 <= was[at].steps_left - now[at].steps_left <= speed
      and now[at].air_per_step == was[at].air_per_step
      and was[at].air_per_step <= 1000 * limb.air
  }
}
