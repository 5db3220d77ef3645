// A time in a script, as an exact fraction of frames. Only the results are rounded, so no number of
// tempos and pauses can make a show drift.
import big { Division, Integer }
import ./frames

// A length of time, which is exactly `frames / parts` frames.
pub data Span { frames: Size, parts: Size }

// The time has to be a whole number of milliseconds, as all of a script's are.
pub fn Span.of_duration(time: Duration) -> Span {
  Span { frames: time.ms(), parts: frames.ms_each }
}

// A tick is short enough to divide every span that's been added. A few dozen tempos make that too
// short for any fixed size of number.
pub type ExactTime { ticks: Integer, ticks_per_frame: Integer }

pub fn ExactTime.new(frame: Size) -> ExactTime {
  ExactTime { ticks: Integer.from_int(frame), ticks_per_frame: Integer.from_int(1) }
}

pub fn ExactTime.add(edit self, span: Span, count: Size = 1) {
  parts = Integer.from_int(span.parts)
  scale = span.parts / small(divide(@ticks_per_frame, parts).remainder).gcd(span.parts)
  @ticks_per_frame = @ticks_per_frame.mul_int(scale)
  ticks_per_part = divide(@ticks_per_frame, parts).quotient
  @ticks = @ticks.mul_int(scale).add(ticks_per_part.mul_int(span.frames).mul_int(count))
}

pub fn ExactTime.is_after(self, frame: Size) -> Bool {
  @ticks.compare(@ticks_per_frame.mul_int(frame)) > 0
}

pub fn ExactTime.nearest_frame(self) -> Size { round(@in_half_parts(parts: 1), parts: 1) }

// Returns the times that are a whole number of spans later. Those need no big numbers.
pub fn ExactTime.steps(self, span: Span) -> Steps {
  Steps { start: @in_half_parts(span.parts), span }
}

// Counts the time in halves of `1 / parts` of a frame. The fraction that it drops can't change how
// a step is rounded, since each step and half a frame are whole numbers of those too.
fn ExactTime.in_half_parts(self, parts: Size) -> Size {
  small(divide(@ticks.mul_int(2 * parts), @ticks_per_frame).quotient)
}

// `start` is in half parts of a frame.
pub type Steps { start: Size, span: Span }

pub fn Steps.nearest_frame(self, step: Size) -> Size {
  round(@start + 2 * step * @span.frames, @span.parts)
}

// Returns the nearest frame. A time that's halfway between two goes to the later one.
fn round(half_parts: Size, parts: Size) -> Size { (half_parts + parts) / (2 * parts) }

fn divide(number: Integer, divisor: Integer) -> Division {
  number.div_rem_floor(divisor) else panic("a frame has at least one part")
}

fn small(number: Integer) -> Size { number.to_int() else panic("a show lasts at most a day") }
