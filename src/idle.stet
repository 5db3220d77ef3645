// Fills quiet moments with the stage's habits, such as blinks and glances.
part proofs/idle

import random
import ./frames
import ./player { Player }
import ./preview { Preview }
import ./rig
import ./stage { Habit, Limb, LimbId, Pose, Stage }
import ./trip_log { Trip }

// A limb stays still for this long on either side of a scripted move, so that the move stands out.
const stillness = frames.per_second / 2

// A habit that's due, but has no room, tries again after this long.
const retry_after = frames.per_second / 4

// An idle gesture that's under way.
pub data Fidget { limb: LimbId, trip: Trip }

pub type Idler {
  rng: random.Rng,
  obstacles: List<List<Pose>>,  // For each habit, what would collide with it.
  due_at: List<Size>,           // For each habit, when to try it next.
  pub readonly fidgets: List<Fidget> = [],
  pub readonly opens: List<List<Size>>,  // For each limb, when its idle gestures began.
}

pub spec fn Idler.is_for(self, stage: Stage) -> Bool {
  @obstacles.size == stage.habits.size
    and @due_at.size == stage.habits.size
    and @opens.size == stage.limbs.size
    and every at, habit in stage.habits { stage.lists_obstacles(habit.limb, @obstacles[at]) }
}

pub fn Idler.new(stage: Stage, seed: Int) -> Idler {
  claim result.is_for(stage) and result.fidgets.is_empty()

  var rng = random.new(seed), due_at = List<Size>()
  for habit in stage.habits { due_at.push(rng.below(habit.interval)) }
  Idler {
    rng,
    obstacles: stage.habits.map(habit => stage.obstacles(habit.limb)),
    due_at,
    opens: List.filled_by(stage.limbs.size, _ => List<Size>()),
  }
}

// Sets the idle limbs' bits for the frame that the player is about to play.
pub fn Idler.act(edit self, preview: Preview, edit run: Player) {
  proved require run.frame < preview.length
    and run.rig.stage == preview.stage()
    and @is_for(run.rig.stage)
  proved require have_room(@fidgets, preview)
    and have_air(@fidgets, preview, run.frame, run.rig.tank)
  proved require every fidget in @fidgets {
    fidget.trip.open < run.frame <= fidget.trip.home
      and run.bits[fidget.limb] == (run.frame <= fidget.trip.close)
  }

  claim never panics
  claim @is_for(run.rig.stage)
  claim have_room(@fidgets, preview) and have_air(@fidgets, preview, run.frame, run.rig.tank)
  claim carry_on(old @fidgets, @fidgets, run.frame)
    and sets_bits(@fidgets, run.frame, old run.bits, run.bits)

  now = run.frame
  if not @fidgets.is_empty() {
    proof fewer_owe_no_more(@fidgets, preview.stage(), now)
    @fidgets.retain(fidget => fidget.trip.home > now)
    let_go(@fidgets, edit run)
  }

  for at in 0..@due_at.size {
    invariant @is_for(run.rig.stage)
    invariant have_room(@fidgets, preview) and have_air(@fidgets, preview, now, run.rig.tank)
    invariant carry_on(old @fidgets, @fidgets, now)
      and sets_bits(@fidgets, now, old run.bits, run.bits)

    if @due_at[at] > now { continue }
    habit = run.rig.stage.habits[at]
    fidget = fidget_for(run.rig.stage, habit, now)
    if @has_room(preview, fidget, @obstacles[at]) and @has_air(preview, fidget, run.rig) {
      spec (earlier, bits) = (@fidgets, run.bits)
      run.set_bit(habit.limb, true)
      proof one_more_bit(earlier, fidget, now, old run.bits, bits, run.bits)
      @fidgets.push(fidget)
      @opens[habit.limb].push(now)
      @due_at[at] = fidget.trip.home + habit.interval / 2 + @rng.below(habit.interval)
    } else {
      @due_at[at] = now + retry_after
    }
  }
}

fn let_go(fidgets: [Fidget], edit run: Player) {
  proved require every later, fidget in fidgets {
    run.bits.get(fidget.limb) == (run.frame <= fidget.trip.close)
      and every at in 0..later { fidgets[at].limb != fidget.limb }
  }

  claim sets_bits(fidgets, run.frame, old run.bits, run.bits)
  claim never panics

  for fidget in fidgets {
    if fidget.trip.close == run.frame { run.set_bit(fidget.limb, false) }
  }
}

// An idle gesture only happens at working pressure, so its times are known.
fn fidget_for(stage: Stage, habit: Habit, open: Size) -> Fidget {
  claim is_timed(result, stage) and result.limb == habit.limb and result.trip.open == open

  limb = stage.limbs[habit.limb]
  land = open + limb.stroke_time(is_out: true)
  Fidget { limb: habit.limb, trip: Trip.at_working_pressure(limb, land, land + habit.hold) }
}

fn Idler.has_room(self, preview: Preview, fidget: Fidget, obstacles: [Pose]) -> Bool {
  proved require is_timed(fidget, preview.stage())
    and not preview.stage().limbs[fidget.limb].is_disabled
    and preview.stage().lists_obstacles(fidget.limb, obstacles)
  claim if result {
    fits(fidget, preview) and every other in @fidgets { are_apart(other, fidget, preview.stage()) }
  }

  Trip { open, home, .. } = fidget.trip
  own = Pose { limb: fidget.limb, is_out: true }
  home <= preview.length
    and preview.keeps_clear_of(own, open - stillness, home + stillness)
    and obstacles.all(pose => preview.keeps_clear_of(pose, open, home))
    and @fidgets.all(other => {
      other.limb != fidget.limb and not obstacles.has(Pose { limb: other.limb, is_out: true })
    })
}

// Even if no idle gesture that's under way had drawn its air yet, and the compressor made up none
// of it, the tank has to hold all that the tape has reserved until the last of them is over.
fn Idler.has_air(self, preview: Preview, fidget: Fidget, machinery: rig.Rig) -> Bool {
  proved require machinery.stage == preview.stage()
    and have_room(@fidgets, preview)
    and fits(fidget, preview)
  claim if result {
    are_covered(@fidgets + [fidget], preview, fidget.trip.open, machinery.tank)
  }

  under_way = @fidgets + [fidget]
  until = under_way.map(each => each.trip.home).max() else panic("it has at least one gesture")
  spec reserved = preview.air_reserved(fidget.trip.open, until)
  var spare = machinery.tank - preview.air_reserved(fidget.trip.open, until)
  for at, each in under_way {
    invariant reserved + owed(under_way[..at], machinery.stage, fidget.trip.open) + spare
      <= machinery.tank
    invariant at == 0 or spare >= 0

    both_strokes = 2 * machinery.stage.limbs[each.limb].air * rig.per_milliliter
    if both_strokes > spare { return false }
    spare -= both_strokes
  }

  true
}
