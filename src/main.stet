// The band command. It reads the files, and prints what the other modules work out.
import cli
import io
import system
import ./draft
import ./frames
import ./performance { Performance }
import ./recorder
import ./report { Report }
import ./script
import ./stage { Stage }
import ./syntax
import ./tape { Tape }
import ./tape_file
import ./watch

// Makes show tapes for a band of air-powered animals, and plays them on a simulated stage.
type Command =
  // make a script's tape, play it, and report each gesture's timing
  | record(stage: cli.File, script: cli.File, Record)
  // play a tape that was saved
  | play(stage: cli.File, tape: cli.File, Play)
  // print a tape's valve bits, with a row for each frame in which they change
  | bits(stage: cli.File, tape: cli.File)

data Record {
  out: cli.File?,  // save the tape in this file
  problems: Bool,  // list only the gestures that didn't land on the beat
  // play the tape on this stage, which has the same limbs but other timings or air
  worn: cli.File?,
}

data Play {
  watch: Bool,               // play in real time and draw the pistons, until Ctrl-C stops the show
  stop_at: Elapsed?,         // stop the show after this long, as in 12.5s
  seed: Int = default_seed,  // choose other blinks and glances
}

const default_seed = 1

type Elapsed = Duration where it >= 0s, "can't be negative"

Command is cli.Cli
Record is cli.Cli { out as "-o --out TAPE", worn as "--worn STAGE" }
Play is cli.Cli { stop_at as "--stop-at TIME", seed as "--seed N" }

// A problem with the input, in words for the user.
data BadInput { message: Text }

fn read_stage(file: cli.File) -> Stage {
  stage.parse(read_text(file)) catch syntax.Mistake(mistake) { fail located(file, mistake) }
}

fn read_tape(band: Stage, file: cli.File) -> Tape {
  bytes = io.read(file.path()) catch e { fail BadInput { message: e.unquoted() } }
  decode_tape(band, bytes, file)
}

fn decode_tape(band: Stage, bytes: [u8], at_fault: cli.File) -> Tape {
  tape_file.decode(band, bytes) catch reason {
    fail BadInput { message: "{at_fault.text()}: {reason.message}" }
  }
}

fn read_text(file: cli.File) -> Text {
  io.read_text(file.path()) catch e { fail BadInput { message: e.unquoted() } }
}

fn located(file: cli.File, mistake: syntax.Mistake) -> BadInput {
  line = if mistake.line is some(number) { ":{number}" } else { "" }
  BadInput { message: "{file.text()}{line}: {mistake.message}" }
}

// Returns the exit code.
fn record(stage_file: cli.File, script_file: cli.File, options: Record) -> u8 {
  band = read_stage(stage_file)
  show = script.parse(band, read_text(script_file)) catch syntax.Mistake(mistake) {
    fail located(script_file, mistake)
  }

  recording = recorder.record(band, show) catch draft.TooLong {} {
    fail BadInput { message: "{script_file.text()}: the show would last more than a day" }
  }

  // What's played is what the bytes hold, so the report is true of the saved tape.
  bytes = tape_file.encode(band, recording.tape)
  venue_file = options.worn else stage_file
  venue = if options.worn is some(worn) { read_stage(worn) } else { copy band }
  saved = decode_tape(venue, bytes, venue_file)
  if options.out is some(out) { save_tape(out, bytes, [stage_file, script_file, venue_file]) }

  var played = Performance.new(venue, saved, default_seed)
  while not played.is_finished() { played.step() }

  trips = played.scripted_trips()
  var timings = Report.new(band)
  io.with_stdout(add => {
    for at, gesture in show.gestures {
      outcome = report.outcome(gesture, recording.slots[at], trips[gesture.limb])
      timings.count(gesture.rank, outcome)
      if not (options.problems and outcome is :on_beat(_)) { add(timings.line(gesture, outcome)) }
    }

    add(timings.totals())
    add(report.tape_size(saved.length, bytes.size))
    add(report.summary(played))
  })

  is_too_big = tape_file.is_over_budget(saved.length, bytes.size)
  if timings.problems > 0 or is_too_big or played.held_count() > 0 { 1 } else { 0 }
}

fn save_tape(out: cli.File, bytes: [u8], inputs: [cli.File]) {
  for input in inputs {
    if io.is_same_file(out.path(), input.path()) {
      fail BadInput { message: "{out.text()}: the tape would overwrite an input" }
    }
  }

  io.save(out.path(), bytes)
}

// Returns the exit code.
fn play(stage_file: cli.File, tape_path: cli.File, options: Play) -> u8 {
  band = read_stage(stage_file)
  var played = Performance.new(band, read_tape(band, tape_path), options.seed)
  stop_frame = options.stop_at.map(time => frames.at(time))
  if options.watch {
    watch.watch(edit played, stop_frame) catch e {
      io.print_error(report.summary(played).trim_end())
      fail e
    }
  } else {
    while not played.is_finished() { played.step_or_stop(stop_frame) }
  }

  io.with_stdout(add => add(report.summary(played)))
  if played.held_count() > 0 { 1 } else { 0 }
}

// Returns the exit code.
fn print_bits(stage_file: cli.File, tape_path: cli.File) -> u8 {
  band = read_stage(stage_file)
  cues = read_tape(band, tape_path).cues()
  var row = List.filled(band.limbs.size, u8('0'))
  io.with_stdout(add => {
    add("# {band.limbs.map(limb => limb.name).join(" ")}\n")
    for changes in cues.chunks_by(cue => cue.frame) {
      for cue in changes {
        row[cue.limb] = if cue.bit { '1' } else { '0' }
      }

      add(concat([frames.clock(changes[0].frame), "  ", row, "\n"]))
    }
  })

  0
}

fn dispatch(command: Command) -> u8 {
  match command {
    :record(stage_file, script_file, options) => record(stage_file, script_file, options)
    :play(stage_file, tape_path, options) => play(stage_file, tape_path, options)
    :bits(stage_file, tape_path) => print_bits(stage_file, tape_path)
  }
}

fn main() -> u8 {
  command = cli.read<Command>("band") catch e { return cli.report(e) }
  dispatch(command) catch e {
    match e {
      BadInput { message } => io.report(2, "band: {system.unquoted_line(message)}")
      io.Error(lost) => io.report(3, "band: {lost}")
    }
  }
}
