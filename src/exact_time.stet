// A time in a script, as an exact fraction of frames. Only the results are rounded, so no number of
// tempos and pauses can make a show drift.
import big { Division, Integer }

// A tick is short enough to divide every length that's been added. A few dozen tempos make that too
// short for any fixed size of number.
pub type ExactTime { ticks: Integer, ticks_per_frame: Integer }

pub fn ExactTime.new(frame: Size) -> ExactTime {
  ExactTime { ticks: Integer.from_int(frame), ticks_per_frame: Integer.from_int(1) }
}

// Adds `count` lengths of `frames / parts` frames each.
pub fn ExactTime.add(edit self, count: Size, frames: Size, parts: Size) {
  scale = parts / small(divide(@ticks_per_frame, Integer.from_int(parts)).remainder).gcd(parts)
  @ticks_per_frame = @ticks_per_frame.mul_int(scale)
  ticks_per_part = divide(@ticks_per_frame, Integer.from_int(parts)).quotient
  @ticks = @ticks.mul_int(scale).add(ticks_per_part.mul_int(frames).mul_int(count))
}

pub fn ExactTime.is_after(self, frame: Size) -> Bool {
  @ticks.compare(@ticks_per_frame.mul_int(frame)) > 0
}

// Returns the times that are a whole number of lengths later, each `frames / parts` frames long.
pub fn ExactTime.steps(self, frames: Size, parts: Size) -> Steps {
  Steps {
    start: small(divide(@ticks.mul_int(2 * parts), @ticks_per_frame).quotient),
    frames,
    parts,
  }
}

pub fn ExactTime.nearest_frame(self) -> Size { @steps(0, 1).nearest_frame(0) }

// `start` is in half parts of a frame. The fraction that it drops can't change how a step is
// rounded, since each step and half a frame are whole numbers of those too.
pub type Steps { start: Size, frames: Size, parts: Size }

// A time that's halfway between two frames goes to the later one.
pub fn Steps.nearest_frame(self, step: Size) -> Size {
  (@start + 2 * step * @frames + @parts) / (2 * @parts)
}

fn divide(number: Integer, divisor: Integer) -> Division {
  number.div_rem_floor(divisor) else panic("a frame has at least one part")
}

fn small(number: Integer) -> Size { number.to_int() else panic("a show lasts at most a day") }
