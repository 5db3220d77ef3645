import sockets { FakeSignals }
import unix { FakeTerminal }
import ./recorder
import ./samples { bear }
import ./script

// A reader that takes each of these times in turn over a picture.
type SlowReader { delays: List<Duration>, count: Size = 0 }

SlowReader is Stdout {
  fn write(edit self, _data: [u8]) {}
  fn flush(edit self) -> Stdout.flush { :done }

  fn write_unbuffered(edit self, _data: [u8], _more_ms: Int) -> Stdout.write_unbuffered {
    _ = tasks.sleep(@delays[@count % @delays.size])
    @count += 1
    :done
  }
}

with Signals = FakeSignals.new(), Terminal = FakeTerminal.new()

// The show lasts 8 s, and the hat is tipped from 4 s to 6 s.
fn bow() -> Performance {
  stage = bear()
  text = "part bow 1/beat\narm xx.....\nhat ...x--.\nplay 60bpm bow"
  Performance.new(stage, recorder.record(stage, script.parse(stage, text)).tape, 1)
}

test "a slow terminal doesn't slow the show" with Stdout = SlowReader { delays: [100ms] } {
  var show = bow()
  start = Clock.monotonic()
  watch(edit show, none)
  expect 8s <= Clock.monotonic() - start <= 8.2s
}
