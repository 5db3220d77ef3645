// The air that a tape leaves unused, which more strokes could have without changing any piston's
// speed. It follows the tank a frame at a time, with the rig's own arithmetic.
import ./player { Player }
import ./rig { Cylinder, Speed, full_speed }
import ./stage { Stage }
import ./tape { Tape }
import ./timetable { Stroke }

// What some changes to a tape would do. A sag is a time when the tank is below half.
pub type Effect =
  | harmless
  | runs_low  // There'd be a new sag, or a deeper one.
  // It saves air, so the pistons in a sag would arrive sooner than they were timed to.
  | eases_a_sag

// What the tank may hold at the start of a frame, if no piston is to change speed from then on.
data Bounds { least: Int = 0, most: Int = 0 }

// A change makes the later levels and the earlier bounds stale, and they're only worked out again
// as they're needed. So it's quick to try changes in order of time, forward or backward. A level
// that's in a sag is never stale, since no change is made that would alter it.
pub type SpareAir {
  stage: read Stage,
  speeds: List<Speed>,
  draws: List<Int>,
  levels: List<Int>,  // What the tank holds at the start of each frame, and at the end.
  bounds: List<Bounds>,
  last_fresh_level: Size,
  first_fresh_bounds: Size,
}

pub fn SpareAir.new(stage: Stage, tape: Tape) -> SpareAir {
  from stage

  // A gesture that's added may get home after the tape's present end.
  length = tape.length + stage.limbs.sum(limb => limb.stroke_time(is_out: false))
  var run = Player.new(stage, tape), speeds = List<Speed>(), draws = List<Int>()
  var levels: List<Int> = [run.rig.tank]
  for _ in 0..length {
    speeds.push(run.rig.speed())
    draws.push(run.step())
    levels.push(run.rig.tank)
  }

  least = min(run.rig.tank, rig.working_level(stage))
  bounds = List.filled(length + 1, Bounds { least, most: rig.capacity(stage) })
  SpareAir {
    stage,
    speeds,
    draws,
    levels,
    bounds,
    last_fresh_level: length,
    first_fresh_bounds: length,
  }
}

pub fn SpareAir.length(self) -> Size { @draws.size }

// Makes some changes if they're harmless. A stroke with a 1 is added, and one with -1 is removed.
pub fn SpareAir.try_changes(edit self, changes: Map<Stroke, Int>) -> Effect {
  effect = @effect_of(changes)
  if effect is :harmless and not changes.is_empty() {
    (from, draws) = @draws_with(changes)
    for at, draw in draws { @draws[from + at] = draw }
    (@last_fresh_level, @first_fresh_bounds) = (from, from + draws.size)
  }

  effect
}

pub fn SpareAir.effect_of(edit self, changes: Map<Stroke, Int>) -> Effect {
  if changes.is_empty() { return :harmless }
  (from, draws) = @draws_with(changes)
  to = from + draws.size
  @refresh(from, to)

  var level = @levels[from], eases_a_sag = false
  for frame in from..to {
    if level < @floor(frame) { return :runs_low }
    is_changed = level != @levels[frame] or draws[frame - from] != @draws[frame]
    if @is_in_sag(frame) and is_changed { eases_a_sag = true }
    level = rig.level_after(@stage, level, draws[frame - from])
  }

  if level < @bounds[to].least { return :runs_low }
  if eases_a_sag or level > @bounds[to].most { :eases_a_sag } else { :harmless }
}

// Returns the first frame that some changes touch, and the new draws from there to the last.
fn SpareAir.draws_with(self, changes: Map<Stroke, Int>) -> (Size, List<Int>) {
  var from = @draws.size, to = 0
  for stroke, _ in changes { (from, to) = (min(from, stroke.start), max(to, stroke.end)) }

  var draws = copy @draws[from..to]
  for stroke, sign in changes {
    var cylinder = Cylinder.setting_off(@stage.limbs[stroke.limb], stroke.is_out)
    for frame in stroke.start..stroke.end {
      // A stroke that's added is timed for working pressure. One that's removed had the tape's.
      speed = if sign > 0 { full_speed } else { @speeds[frame] }
      draws[frame - from] += sign * cylinder.move_piston(speed)
    }
  }

  (from, draws)
}

// Whether the rest of the tape would play as it did, if every limb stood still at the start of this
// frame, with this much in the tank.
pub fn SpareAir.is_back_in_step(edit self, frame: Size, level: Int) -> Bool {
  @refresh(0, frame)
  @draws.get(frame) is none | some(0) and @bounds[frame].least <= level <= @bounds[frame].most
}

fn SpareAir.is_in_sag(self, frame: Size) -> Bool { @speeds[frame] < full_speed }

// The least that a change may leave in the tank.
pub fn SpareAir.floor(self, frame: Size) -> Int { min(@levels[frame], rig.working_level(@stage)) }

// Brings the level in the frame `from` up to date, and the bounds in the frame `to`.
fn SpareAir.refresh(edit self, from: Size, to: Size) {
  while @last_fresh_level < from {
    frame = @last_fresh_level
    @levels[frame + 1] = rig.level_after(@stage, @levels[frame], @draws[frame])
    @last_fresh_level += 1
  }

  // Air that's taken stays missing, and air that's saved stays over, until the tank is full.
  full = rig.capacity(@stage)
  while @first_fresh_bounds > to {
    next = @bounds[@first_fresh_bounds]
    @first_fresh_bounds -= 1
    frame = @first_fresh_bounds
    loss = @draws[frame] - rig.refill_per_frame(@stage)
    @bounds[frame] = Bounds {
      least: max(next.least + loss, @floor(frame)),
      most: if @is_in_sag(frame) {
        @levels[frame]
      } else if next.most >= full {
        full
      } else {
        next.most + loss
      },
    }
  }
}
