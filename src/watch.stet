// Plays a show in real time, and draws it as it goes.
import io
import sockets
import unix
import ./display { Display }
import ./frames
import ./performance { Performance }

const frames_per_picture = 2

// A signal, such as Ctrl-C, stops the show in a safe order, and the program then ends by it.
pub fn watch(edit show: Performance, stop_frame: Int?) {
  is_terminal = Terminal.is_terminal(:output)
  columns = if Terminal.size(:output) is :ok(width, _) { width } else { 80 }
  display = Display.new(show.run.rig.stage, columns)
  start = Clock.monotonic()

  received = sockets.receive_signals([:int, :term], signals => {
    var received: unix.SignalKind? = none, rewind = ""
    loop {
      picture = display.draw(show.run.rig, show.run.frame, show.run.stopped_at is not none)
      if is_terminal {
        io.write_stdout(rewind + picture.replace("\n", "\u{1b}[K\n"))
        rewind = "\u{1b}[{picture.count("\n")}F"
      } else {
        io.write_stdout(picture + "\n")
      }

      if show.is_finished() { return received }
      due = start + Duration.from_ms((show.run.frame + frames_per_picture) * frames.ms_each)
      if signals.next(wait: max(due - Clock.monotonic(), 0s)) is some(signal) {
        received = signal
        show.stop()
      }

      for _ in 0..frames_per_picture {
        if not show.is_finished() { show.step_or_stop(stop_frame) }
      }
    }
  })

  if received is some(signal) { Signals.exit_with_signal(signal) }
}
