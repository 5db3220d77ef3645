// How fast the pistons could move in each frame of a run, and so how long a stroke would take at
// any point in it.
import ./rig { Speed, full_speed }
import ./stage { Travel }

// `covered[frame]` is the steps that a piston would make before that frame, if it never stopped.
// Outside the frames that were added, the pistons are taken to move at full speed.
pub type Forecast { covered: List<Int> } where covered.size > 0

pub fn Forecast.new() -> Forecast { Forecast { covered: [0] } }

pub const working_pressure = Forecast.new()

pub fn Forecast.add(edit self, speed: Speed) { @covered.push(@covered[@covered.size - 1] + speed) }

fn Forecast.steps_before(self, frame: Int) -> Int {
  known = frame.clamp(0, @covered.size - 1)
  @covered[known] + (frame - known) * full_speed
}

// Returns when a piston that starts moving in the frame `start` arrives.
pub fn Forecast.arrival(self, start: Int, travel: Travel) -> Int {
  goal = @steps_before(start) + travel * full_speed
  start + least_frames(travel, count => @steps_before(start + count) >= goal)
}

// Returns the last frame in which a piston can start moving and arrive by `deadline`. It's negative
// if that's before the run began.
pub fn Forecast.latest_start(self, deadline: Int, travel: Travel) -> Int {
  goal = @steps_before(deadline) - travel * full_speed
  deadline - least_frames(travel, count => @steps_before(deadline - count) <= goal)
}

// Searches upward from the time at full speed, which is nearly always the answer.
fn least_frames(travel: Travel, is_enough: fn(Int) -> Bool) -> Int {
  var too_few = travel - 1, enough: Int = travel
  while not is_enough(enough) { (too_few, enough) = (enough, 2 * enough) }
  while enough - too_few > 1 {
    middle = (too_few + enough) / 2
    if is_enough(middle) { enough = middle } else { too_few = middle }
  }

  enough
}

test "matches counting one frame at a time" (speeds: List<Speed>, start: u8, short: u8) {
  travel = 1 + Int(short) % 8
  var forecast = Forecast.new()
  for speed in speeds { forecast.add(speed) }
  from = Int(start) % (speeds.size + 2)

  var frame = from, steps = 0
  while steps < travel * 1000 {
    steps += speeds.get(frame) else 1000
    frame += 1
  }

  expect forecast.arrival(from, travel) == frame
  latest = forecast.latest_start(from, travel)
  expect forecast.arrival(latest, travel) <= from < forecast.arrival(latest + 1, travel)
}
