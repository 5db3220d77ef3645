// The band command. Only this module reads files or prints.
import cli
import io
import system
import ./player { Player }
import ./recorder
import ./report { Report }
import ./script
import ./stage { Stage }
import ./syntax

// Makes show tapes for a band of air-powered animals, and plays them on a simulated stage.
type Command =
  // make a script's tape, play it, and report each gesture's timing
  | record(stage: cli.File, script: cli.File, Record)

data Record {
  problems: Bool,  // list only the gestures that didn't land on the beat
}

Command is cli.Cli
Record is cli.Cli

// A problem with the input, in words for the user.
data BadInput { message: Text }

fn read_stage(file: cli.File) -> Stage {
  stage.parse(read_text(file)) catch syntax.Mistake(mistake) { fail located(file, mistake) }
}

fn read_text(file: cli.File) -> Text {
  io.read_text(file.path()) catch e { fail BadInput { message: e.unquoted() } }
}

fn located(file: cli.File, mistake: syntax.Mistake) -> BadInput {
  line = if mistake.line is some(number) { ":{number}" } else { "" }
  BadInput { message: "{file.text()}{line}: {mistake.message}" }
}

// Returns the exit code.
fn record(stage_file: cli.File, script_file: cli.File, options: Record) -> u8 {
  band = read_stage(stage_file)
  show = script.parse(band, read_text(script_file)) catch syntax.Mistake(mistake) {
    fail located(script_file, mistake)
  }

  recording = recorder.record(band, show) catch recorder.TooLong {} {
    fail BadInput { message: "{script_file.text()}: the show would last more than a day" }
  }

  var run = Player.new(band, recording.tape)
  while not run.is_finished() { _ = run.step() }

  var timings = Report.new(band)
  io.with_stdout(add => {
    for at, gesture in show.gestures {
      outcome = report.outcome(gesture, recording.slots[at], run.trips[gesture.limb])
      timings.count(outcome)
      if not (options.problems and outcome is :on_beat(_)) { add(timings.line(gesture, outcome)) }
    }

    add(timings.totals())
  })

  if timings.problems > 0 { 1 } else { 0 }
}

fn dispatch(command: Command) -> u8 {
  match command {
    :record(stage_file, script_file, options) => record(stage_file, script_file, options)
  }
}

fn main() -> u8 {
  command = cli.read<Command>("band") catch e { return cli.report(e) }
  dispatch(command) catch e {
    match e {
      BadInput { message } => io.report(2, "band: {system.unquoted_line(message)}")
      io.Error(lost) => io.report(3, "band: the output is incomplete: {lost}")
    }
  }
}
