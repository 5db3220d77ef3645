// Time on a tape, which is counted in frames of a hundredth of a second.

pub const per_second = 100
pub const ms_each = 10

// No show is longer than a day.
pub const max_show = 24 * 60 * 60 * per_second

// Writes a time as on a tape counter, such as 1:02:03.40.
pub fn clock(frame: Int) -> Text {
  seconds = frame / per_second
  minutes = (seconds / 60 % 60).zero_pad(2)
  "{seconds / 3600}:{minutes}:{(seconds % 60).zero_pad(2)}.{(frame % per_second).zero_pad(2)}"
}

// Returns the frame that's playing at a time.
pub fn at(time: Duration) -> Int { time.ms() / ms_each }

expect at(1.239s) == 123
expect clock(0) == "0:00:00.00" and clock(372_340) == "1:02:03.40"
expect clock(max_show) == "24:00:00.00"
