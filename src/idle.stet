// Fills quiet moments with the stage's habits, such as blinks and glances.
import random
import ./frames
import ./player { Player }
import ./preview { Preview }
import ./rig
import ./stage { Habit, LimbId, Pose, Stage }
import ./trip_log { Trip }

// A limb stays still for this long on either side of a scripted move, so that the move stands out.
const stillness = frames.per_second / 2

// A habit that's due, but has no room, tries again after this long.
const retry_after = frames.per_second / 4

// An idle gesture that's under way.
data Fidget { limb: LimbId, trip: Trip }

pub type Idler {
  rng: random.Rng,
  obstacles: List<List<Pose>>,  // For each habit, what would collide with it.
  due_at: List<Size>,           // For each habit, when to try it next.
  fidgets: List<Fidget> = [],
  pub readonly opens: List<List<Size>>,  // For each limb, when its idle gestures began.
}

pub fn Idler.new(stage: Stage, seed: Int) -> Idler {
  var rng = random.new(seed), due_at = List<Size>()
  for habit in stage.habits { due_at.push(rng.below(habit.interval)) }
  Idler {
    rng,
    obstacles: stage.habits.map(habit => stage.obstacles(habit.limb)),
    due_at,
    opens: List.filled_by(stage.limbs.size, _ => List<Size>()),
  }
}

// Sets the idle limbs' bits for the frame that the player is about to play.
pub fn Idler.act(edit self, preview: Preview, edit run: Player) {
  now = run.frame
  if not @fidgets.is_empty() {
    @fidgets.retain(fidget => fidget.trip.home > now)
    for fidget in @fidgets {
      if fidget.trip.close == now { run.set_bit(fidget.limb, false) }
    }
  }

  for at in 0..@due_at.size {
    if @due_at[at] > now { continue }
    habit = run.rig.stage.habits[at]
    fidget = fidget_for(run.rig.stage, habit, now)
    if @has_room(preview, fidget, @obstacles[at]) and @has_air(preview, fidget, run.rig) {
      run.set_bit(habit.limb, true)
      @fidgets.push(fidget)
      @opens[habit.limb].push(now)
      @due_at[at] = fidget.trip.home + habit.interval / 2 + @rng.below(habit.interval)
    } else {
      @due_at[at] = now + retry_after
    }
  }
}

// An idle gesture only happens at working pressure, so its times are known.
fn fidget_for(stage: Stage, habit: Habit, open: Size) -> Fidget {
  limb = stage.limbs[habit.limb]
  land = open + limb.hose + limb.out
  close = land + habit.hold
  Fidget { limb: habit.limb, trip: Trip { open, land, close, home: close + limb.hose + limb.back } }
}

fn Idler.has_room(self, preview: Preview, fidget: Fidget, obstacles: [Pose]) -> Bool {
  Trip { open, home, .. } = fidget.trip
  own = Pose { limb: fidget.limb, is_out: true }
  home <= preview.length
    and preview.keeps_clear_of(own, open - stillness, home + stillness)
    and obstacles.all(pose => preview.keeps_clear_of(pose, open, home))
    and @fidgets.all(other => {
      other.limb != fidget.limb and not obstacles.has(Pose { limb: other.limb, is_out: true })
    })
}

// Even if no idle gesture that's under way had drawn its air yet, and the compressor made up none
// of it, the tank has to hold all that the tape has reserved until the last of them is over.
fn Idler.has_air(self, preview: Preview, fidget: Fidget, machinery: rig.Rig) -> Bool {
  var milliliters = 0, until = 0
  for each in @fidgets + [fidget] {
    milliliters += 2 * machinery.stage.limbs[each.limb].air
    until = max(until, each.trip.home)
  }

  spare = machinery.tank - preview.air_reserved(fidget.trip.open, until)
  milliliters * rig.per_milliliter <= spare
}
