// Plays a show in real time, and draws it as it goes.
import io
import sockets
import tasks
import unix
import ./display { Display }
import ./frames
import ./performance { Performance }

const frames_per_picture = 2

// The show stands still while a picture is written, so a reader that takes longer is given up on.
const patience = 2s

// The signals that would otherwise end or suspend the program with its limbs out.
const stop_signals: List<unix.SignalKind> =
  unix.SignalKind.all.filter(kind => kind.can_be_received and kind is not :winch | :chld | :cont)

// A signal, such as Ctrl-C, stops the show in a safe order, and the program then ends by it. So
// does a picture that can't be written, and this then fails.
pub fn watch(edit show: Performance, stop_frame: Int?) fails io.Error {
  // Even when it fails, it has played the show or its stop to the end, and every limb is home.
  claim show.is_finished() and show.run.rig.is_at_rest()

  var screen = Screen.new(show), received: unix.SignalKind? = none, lost: io.Error? = none
  start = Clock.monotonic()
  sockets.receive_signals(
    stop_signals,
    signals => loop {
      if lost is none {
        screen.draw(show) catch e {
          lost = e
          show.stop()
        }
      }

      if show.is_finished() { return }
      due = start + Duration.from_ms((show.run.frame + frames_per_picture) * frames.ms_each)
      if signals.next(wait: max(due - Clock.monotonic(), 0s)) is some(signal) {
        received = signal
        show.stop()
      }

      // The show follows the clock, so a slow reader gets fewer pictures.
      now = frames.at(Clock.monotonic() - start)
      while show.run.frame < now and not show.is_finished() { show.step_or_stop(stop_frame) }
    },
  )

  if received is some(signal) { Signals.exit_with_signal(signal) }
  if lost is some(e) { fail e }
}

// On a terminal, `rewind` goes back to the top of the last picture.
type Screen { display: Display, is_terminal: Bool, rewind: Text = "" }

fn Screen.new(show: Performance) -> Screen {
  columns = if Terminal.size(:output) is :ok(width, _) { width } else { 80 }
  Screen {
    display: Display.new(show.run.rig.stage, columns),
    is_terminal: Terminal.is_terminal(:output),
  }
}

fn Screen.draw(edit self, show: Performance) fails io.Error {
  picture = @display.draw(show.run.rig, show.run.frame, show.run.stopped_at is not none)
  text = if @is_terminal { @rewind + picture.replace("\n", "\u{1b}[K\n") } else { picture + "\n" }
  @rewind = "\u{1b}[{picture.count("\n")}F"
  tasks.limit_waits(patience, () => io.write_stdout(text))
}
