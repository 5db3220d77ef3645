import sim
import sockets { FakeSignals }
import unix { FakeTerminal }
import ./recorder
import ./samples { bear }
import ./script

// A reader that takes each of these times in turn over a picture.
type SlowReader { delays: List<Duration>, count: Size = 0 }

SlowReader is Stdout {
  fn write(edit self, _data: [u8]) {}
  fn flush(edit self) -> Stdout.flush { :done }

  fn write_unbuffered(edit self, _data: [u8], _more_ms: Int) -> Stdout.write_unbuffered {
    _ = tasks.sleep(@delays[@count % @delays.size])
    @count += 1
    :done
  }
}

with Signals = FakeSignals.new(), Terminal = FakeTerminal.new()

// The show lasts 8 s, and the hat is tipped from 4 s to 6 s.
fn bow() -> Performance {
  stage = bear()
  text = "part bow 1/beat\narm xx.....\nhat ...x--.\nplay 60bpm bow"
  Performance.new(stage, recorder.record(stage, script.parse(stage, text)).tape, 1)
}

test "a slow terminal doesn't slow the show" with Stdout = SlowReader { delays: [100ms] } {
  var show = bow()
  start = Clock.monotonic()
  watch(edit show, none)
  expect 8s <= Clock.monotonic() - start <= 8.2s
}

// A reader is given up on after 2 s.
type PictureMs = Int where 0 <= it <= 1900
type SignalMs = Int where 0 <= it <= 9000

test "whatever its reader and its signals do, a show keeps to the clock" (
  first: PictureMs,
  others: List<PictureMs>,
  signals: List<(SignalMs, u8)>,
) {
  sim.set_max_delay(0ms)
  delays = ([first] + others).map(ms => Duration.from_ms(ms))
  slowest = delays.max() else panic("it has the first")
  var times = List<Duration>()
  for (ms, repeats) in signals.first_items(3) {
    for again in 0..=Int(repeats) { times.push(Duration.from_ms(ms + again)) }
  }

  for time in times { Signals.after(time, :int) }
  var show = bow()
  start = Clock.monotonic()
  with Stdout = SlowReader { delays } { watch(edit show, none) }

  // It may end during a picture, and then has one more to draw.
  lag = Clock.monotonic() - start - Duration.from_ms(10 * show.run.frame)
  expect 0s <= lag <= 2 * slowest + 30ms

  // It stops at the picture that was being shown when the first signal came.
  if show.run.stopped_at is some(frame) {
    expect times.min() is some(time) and 0s <= time - Duration.from_ms(10 * frame) <= slowest + 30ms
  } else {
    expect show.run.frame == 800 and times.all(time => time >= 8s)
  }
}
