// The band's hardware, as a stage file describes it.
import graph
import ./frames
import ./syntax { Line, Mistake }

// A limb's position in the stage's list, which is also the number of its valve.
pub type LimbId = Size

pub type Travel = Int where 1 <= it <= 1000  // In frames.
pub type Delay = Int where 0 <= it <= 1000   // In frames.
pub type Interval = Int where 1 <= it <= frames.max_show
pub type Milliliters = Int where 1 <= it <= max_milliliters

const max_milliliters = 1_000_000

// A limb is one cylinder. It goes to its out pose while its valve's bit is 1, and else to rest.
pub data Limb {
  name: Text,
  rest_pose: Text,
  out_pose: Text,
  out: Travel,  // How long each stroke takes at working pressure.
  back: Travel,
  hose: Delay,                // How long after the valve switches the cylinder starts to move.
  air: Milliliters,           // What each stroke draws from the tank.
  is_disabled: Bool = false,  // It's broken, so it stays at rest with its valve shut.
}

// The compressor adds `compressor` to the tank each second, until it's full.
pub data Air { tank: Milliliters, compressor: Milliliters }

pub data Pose { limb: LimbId, is_out: Bool }

// Two poses that would collide. The first is always an out pose. If the second is a rest pose, the
// second limb *supports* the first: it has to be fully out for as long as the first isn't at rest.
pub data Clash { first: Pose, second: Pose }

// What a limb does in a quiet moment, such as a blink. It does it about once in each `interval`.
pub data Habit { limb: LimbId, interval: Interval, hold: Delay }

pub type Stage {
  pub readonly air: Air,
  pub readonly limbs: List<Limb>,
  pub readonly clashes: List<Clash>,
  pub readonly habits: List<Habit>,

  // For each limb, its supports and theirs in turn, with each one before those that support it.
  pub readonly supports: List<List<LimbId>>,
} where supports.size == limbs.size and every clash in clashes { is_sound(clash, supports) }
  claim every habit in @habits {
    habit.limb < @limbs.size and not @limbs[habit.limb].is_disabled
  }
  claim 2 * @limbs.sum(limb => Int(limb.air)) <= @air.tank

// A limb always has more supports than any of its supports has, so they can't form a circle.
fn is_sound(clash: Clash, supports: [List<LimbId>]) -> Bool {
  (first, second) = (clash.first.limb, clash.second.limb)
  if first >= supports.size or second >= supports.size or first == second { return false }
  clash.first.is_out and (clash.second.is_out or supports[second].size < supports[first].size)
}

pub fn Clash.involves(self, limb: LimbId) -> Bool { @first.limb == limb or @second.limb == limb }

// Returns the poses of other limbs that would collide with a limb's out pose.
pub fn Stage.obstacles(self, limb: LimbId) -> List<Pose> {
  claim @lists_obstacles(limb, result)

  out = Pose { limb, is_out: true }
  @clashes.filter_map(clash => {
    if clash.first == out { clash.second } else if clash.second == out { clash.first } else { none }
  })
}

// Returns, for each limb, the limbs that can't be out while it is.
pub fn Stage.rivals(self) -> List<List<LimbId>> {
  List.filled_by(@limbs.size, limb => {
    @obstacles(limb).filter(pose => pose.is_out).map(pose => pose.limb)
  })
}

pub spec fn Stage.lists_obstacles(self, limb: LimbId, poses: [Pose]) -> Bool {
  out = Pose { limb, is_out: true }
  (every pose in poses { pose.limb < @limbs.size }) and every clash in @clashes {
    (if clash.first == out { poses.has(clash.second) })
      and (if clash.second == out { poses.has(clash.first) })
  }
}

pub fn Limb.travel(self, is_out: Bool) -> Travel {
  if is_out { @out } else { @back }
}

// The frames from when a limb's valve switches until it arrives, at working pressure.
pub fn Limb.stroke_time(self, is_out: Bool) -> Int { @hose + @travel(is_out) }

pub fn Limb.pose(self, is_out: Bool) -> Str {
  if is_out { @out_pose } else { @rest_pose }
}

pub fn find_limb(limbs: [Limb], line: Line, name: Str) -> LimbId {
  claim if succeeds { result < limbs.size and limbs[result].name == name }

  limbs.find_where(limb => limb.name == name) else fail line.mistake("there's no limb {name}")
}

pub fn parse(text: Str) -> Stage {
  var air: Air? = none, limbs = List<Limb>(), clashes = List<Clash>(), habits = List<Habit>()
  for line in syntax.lines(text) {
    match line.words[0] {
      "air" if air is none => air = parse_air(line)
      "air" => fail line.mistake("there's already an air line")
      "limb" => limbs.push(parse_limb(line, limbs))
      "clash" => clashes.push(parse_clash(line, limbs))
      "idle" => habits.push(parse_habit(line, limbs))
      "disable" => disable(line, edit limbs)
      else => fail line.mistake("expected air, limb, clash, idle or disable")
    }
  }

  supply = air else fail Mistake { line: none, message: "there's no air line" }

  // This keeps the pistons from drawing more in one frame than the tank has.
  if 2 * limbs.sum(limb => Int(limb.air)) > supply.tank {
    fail Mistake { line: none, message: "the tank has to hold two strokes of every limb" }
  }

  habits.retain(habit => not limbs[habit.limb].is_disabled)
  supports = find_supports(limbs, clashes)
  Stage { air: supply, limbs, clashes, habits, supports }
}

fn parse_air(line: Line) -> Air {
  [_, "tank", tank, "compressor", compressor] =
    line.words else fail line.mistake("expected a line like: air tank 8000ml compressor 600ml/s")

  air = Air {
    tank: line.amount(tank, "ml", 1, max_milliliters),
    compressor: line.amount(compressor, "ml/s", 1, max_milliliters),
  }

  if air.tank > 3600 * air.compressor {
    fail line.mistake("the compressor has to fill the tank within an hour")
  }

  air
}

fn parse_limb(line: Line, earlier: [Limb]) -> Limb {
  [_, name, rest_pose, out_pose, "out", out, "back", back, "hose", hose, "air", air] = line.words
    else fail line.mistake(
      "expected a line like: limb bear.arm up down out 90ms back 120ms hose 20ms air 40ml"
    )

  for word in [name, rest_pose, out_pose] {
    if word.chars.any(c => c.is_unsafe_to_print()) {
      fail line.mistake("a name can't have a control character")
    }
  }

  if earlier.any(limb => limb.name == name) { fail line.mistake("there's already a limb {name}") }
  if rest_pose == out_pose { fail line.mistake("the two poses need different names") }

  Limb {
    name,
    rest_pose,
    out_pose,
    out: line.whole_frames(out, 1ms, 10s),
    back: line.whole_frames(back, 1ms, 10s),
    hose: line.whole_frames(hose, 0s, 10s),
    air: line.amount(air, "ml", 1, max_milliliters),
  }
}

fn parse_clash(line: Line, limbs: [Limb]) -> Clash {
  [_, limb_a, pose_a, limb_b, pose_b] =
    line.words else fail line.mistake("expected a line like: clash bear.arm down bear.head bowed")

  a = parse_pose(line, limbs, limb_a, pose_a)
  b = parse_pose(line, limbs, limb_b, pose_b)
  if a.limb == b.limb { fail line.mistake("a limb can't clash with itself") }
  if not a.is_out and not b.is_out { fail line.mistake("these limbs would collide at rest") }
  if a.is_out { Clash { first: a, second: b } } else { Clash { first: b, second: a } }
}

fn parse_pose(line: Line, limbs: [Limb], name: Str, pose: Str) -> Pose {
  limb = find_limb(limbs, line, name)
  if pose == limbs[limb].out_pose { return Pose { limb, is_out: true } }
  if pose == limbs[limb].rest_pose { return Pose { limb, is_out: false } }
  fail line.mistake("{name} has no pose {pose}")
}

fn parse_habit(line: Line, limbs: [Limb]) -> Habit {
  [_, name, "every", interval, "hold", hold] =
    line.words else fail line.mistake("expected a line like: idle bear.lids every 4s hold 60ms")

  Habit {
    limb: find_limb(limbs, line, name),
    interval: line.whole_frames(interval, 1s, 24h),
    hold: line.whole_frames(hold, 0s, 10s),
  }
}

fn disable(line: Line, edit limbs: [Limb]) {
  [_, name] = line.words else fail line.mistake("expected a line like: disable bear.cymbal")
  limb = find_limb(limbs, line, name)
  limbs[limb].is_disabled = true
}

// Fails if the clashes leave some limb with no way to move.
fn find_supports(limbs: [Limb], clashes: [Clash]) -> List<List<LimbId>> {
  var direct = List.filled_by(limbs.size, _ => List<Int>())
  for clash in clashes {
    if not clash.second.is_out { direct[clash.first.limb].push(clash.second.limb) }
  }

  needs = graph.Graph.of_lists(direct)
  var supports = List<List<LimbId>>()
  for id, limb in limbs {
    // allow(slow-guard): It only checks the limb's own short list of supports.
    is_support = needs.reached(direct[id])
    if is_support[id] {
      fail stuck(limb, "it would have to be out before it could go out")
    }

    for Clash { first, second } in clashes {
      if second.is_out and [first, second].all(pose => pose.limb == id or is_support[pose.limb]) {
        names = "{limbs[first.limb].name} and {limbs[second.limb].name}"
        fail stuck(limb, "{names} would both have to be out, and they clash")
      }
    }

    var found = List<LimbId>()
    for other in 0..limbs.size {
      if is_support[other] { found.push(other) }
    }

    supports.push(found)
  }

  supports.map(found => found.sorted_by(other => -supports[other].size))
}

fn stuck(limb: Limb, reason: Str) -> Mistake {
  Mistake { line: none, message: "{limb.name} can never move: {reason}" }
}
