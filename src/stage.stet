// The band's hardware, as a stage file describes it.
import ./syntax { Line, Mistake }

// A limb's position in the stage's list, which is also the number of its valve.
pub type LimbId = Size

pub type Travel = Int where 1 <= it <= 1000  // In frames.
pub type Delay = Int where 0 <= it <= 1000   // In frames.
pub type Milliliters = Int where 1 <= it <= max_milliliters

const max_milliliters = 1_000_000

// A limb is one cylinder. It goes to its out pose while its valve's bit is 1, and else to rest.
pub data Limb {
  name: Text,
  rest_pose: Text,
  out_pose: Text,
  out: Travel,  // How long each stroke takes at working pressure.
  back: Travel,
  hose: Delay,       // How long after the valve switches the cylinder starts to move.
  air: Milliliters,  // What each stroke draws from the tank.
}

// The compressor adds `compressor` to the tank each second, until it's full.
pub data Air { tank: Milliliters, compressor: Milliliters }

pub type Stage { pub readonly air: Air, pub readonly limbs: List<Limb> }

pub fn Limb.travel(self, is_out: Bool) -> Travel {
  if is_out { @out } else { @back }
}

pub fn Limb.pose(self, is_out: Bool) -> Str {
  if is_out { @out_pose } else { @rest_pose }
}

pub fn find_limb(limbs: [Limb], line: Line, name: Str) -> LimbId {
  claim if succeeds { result < limbs.size and limbs[result].name == name }

  limbs.find_where(limb => limb.name == name) else fail line.mistake("there's no limb {name}")
}

pub fn parse(text: Str) -> Stage {
  var air: Air? = none, limbs = List<Limb>()
  for line in syntax.lines(text) {
    match line.words[0] {
      "air" if air is none => air = parse_air(line)
      "air" => fail line.mistake("there's already an air line")
      "limb" => limbs.push(parse_limb(line, limbs))
      else => fail line.mistake("expected air or limb")
    }
  }

  supply = air else fail Mistake { line: none, message: "there's no air line" }

  // This keeps the pistons from drawing more in one frame than the tank has.
  if 2 * limbs.sum(limb => Int(limb.air)) > supply.tank {
    fail Mistake { line: none, message: "the tank has to hold two strokes of every limb" }
  }

  Stage { air: supply, limbs }
}

fn parse_air(line: Line) -> Air {
  [_, "tank", tank, "compressor", compressor] =
    line.words else fail line.mistake("expected a line like: air tank 8000ml compressor 600ml/s")

  air = Air {
    tank: line.amount(tank, "ml", 1, max_milliliters),
    compressor: line.amount(compressor, "ml/s", 1, max_milliliters),
  }

  if air.tank > 3600 * air.compressor {
    fail line.mistake("the compressor has to fill the tank within an hour")
  }

  air
}

fn parse_limb(line: Line, earlier: [Limb]) -> Limb {
  [_, name, rest_pose, out_pose, "out", out, "back", back, "hose", hose, "air", air] = line.words
    else fail line.mistake(
      "expected a line like: limb bear.arm up down out 90ms back 120ms hose 20ms air 40ml"
    )

  for word in [name, rest_pose, out_pose] {
    if word.chars.any(c => c.is_unsafe_to_print()) {
      fail line.mistake("a name can't have a control character")
    }
  }

  if earlier.any(limb => limb.name == name) { fail line.mistake("there's already a limb {name}") }
  if rest_pose == out_pose { fail line.mistake("the two poses need different names") }

  Limb {
    name,
    rest_pose,
    out_pose,
    out: line.duration(out, 1ms, 10s),
    back: line.duration(back, 1ms, 10s),
    hose: line.duration(hose, 0s, 10s),
    air: line.amount(air, "ml", 1, max_milliliters),
  }
}
