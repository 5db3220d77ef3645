// The gestures that a show calls for. A script draws its parts as a drum machine would, with a row
// for each limb, and then plays them at a tempo.
import ./frames
import ./stage { LimbId, Stage, find_limb }
import ./syntax { Line }

// How much a gesture matters, from the most to the least.
pub table Rank | symbol: u8 {
  accent       | 'X'
  plain        | 'x'
  ornament     | 'o'
}

pub fn Rank.outranks(self, other: Rank) -> Bool { Int(self) < Int(other) }

// The limb should land in its out pose in the frame `beat`, and be let go in the frame `release`.
pub data Gesture { limb: LimbId, beat: Size, release: Size, line: Int, rank: Rank = :plain }
  where beat <= release

// The gestures are in order of their beats, and then of their lines.
pub data Script { length: Size, gestures: List<Gesture> }

// An X, an x or an o in a row, with the number of dashes that follow it.
data Mark { limb: LimbId, step: Size, hold: Size, line: Int, rank: Rank }

data Part { steps_per_beat: Int, steps: Size = 0, marks: List<Mark> = [] }

// Time is added up in nanoseconds, and each beat is rounded by itself, so that a tempo can't drift.
const nanos_per_frame = 1_000_000_000 / frames.per_second
const nanos_per_minute = 60_000_000_000
const max_nanos = frames.max_show * nanos_per_frame

type Reader {
  parts: Map<Text, Part> = Map(),
  open_part: Text? = none,
  nanos: Int,
  gestures: List<Gesture> = [],
}

pub fn parse(stage: Stage, text: Str) -> Script {
  var reader = Reader { nanos: count_in(stage) * nanos_per_frame }
  for line in syntax.lines(text) {
    match line.words[0] {
      "part" => reader.begin_part(line)
      "play" => reader.play(line)
      "pause" => reader.pause(line)
      else => reader.add_row(stage, line)
    }
  }

  reader.gestures.sort_by_int(gesture => gesture.beat)
  Script { length: nearest_frame(reader.nanos), gestures: take reader.gestures }
}

// The show begins after enough whole seconds for any limb to get to the very first beat.
fn count_in(stage: Stage) -> Size {
  var longest = 0
  for limb, supports in stage.supports {
    lead = ([limb] + supports).sum(each => stage.limbs[each].hose + stage.limbs[each].out)
    longest = max(longest, lead)
  }

  longest.round_up(frames.per_second)
}

fn nearest_frame(nanos: Int) -> Size { (nanos + nanos_per_frame / 2) / nanos_per_frame }

fn Reader.begin_part(edit self, line: Line) {
  [_, name, steps] = line.words else fail line.mistake("expected a line like: part verse 4/beat")
  if @parts.has(name) { fail line.mistake("there's already a part {name}") }
  if name.contains("*") { fail line.mistake("a part's name can't have a *") }
  @parts[name] = Part { steps_per_beat: line.amount(steps, "/beat", 1, 100) }
  @open_part = name
}

fn Reader.add_row(edit self, stage: Stage, line: Line) {
  name = @open_part else fail line.mistake("expected part, play or pause")
  edit part = @parts[name]
  limb = find_limb(stage.limbs, line, line.words[0])
  row = line.words[1..].join("").replace("|", "")
  if row.is_empty() { fail line.mistake("the row has no steps") }

  for step, symbol in row.bytes {
    match symbol {
      '-' if step > 0 and row[step - 1] != '.' => part.marks[part.marks.size - 1].hold += 1
      '-' => fail line.mistake("a - has to follow an x or another -")
      '.' => {}
      else => {
        rank = Rank.all.first_where(rank => rank.symbol == symbol)
          else fail line.mistake("a row can only have X, x, o, -, . and |")
        part.marks.push(Mark { limb, step, hold: 0, line: line.number, rank })
      }
    }
  }

  if part.steps > 0 and row.size != part.steps {
    fail line.mistake("the row has {row.size} steps, but the one above has {part.steps}")
  }

  part.steps = row.size
}

fn Reader.play(edit self, line: Line) {
  if line.words.size < 3 {
    fail line.mistake("expected a line like: play 120bpm intro verse*4")
  }

  tempo = line.amount(line.words[1], "bpm", 1, 1000)
  @open_part = none
  for word in line.words[2..] {
    (name, times) = word.cut('*')
    repeats = if times is some(digits) { line.amount(digits, "", 1, frames.max_show) } else { 1 }
    part = @parts.get(name) else fail line.mistake("there's no part {name}")
    if part.steps == 0 { fail line.mistake("the part {name} has no rows") }

    steps_per_minute = tempo * part.steps_per_beat
    if steps_per_minute > 60 * frames.per_second {
      fail line.mistake("at this tempo, the steps of {name} are shorter than a frame of tape")
    }

    length = i128(repeats) * part.steps * nanos_per_minute / steps_per_minute
    if length > max_nanos - @nanos { fail too_long(line) }

    for repeat in 0..repeats {
      for mark in part.marks {
        step = repeat * part.steps + mark.step
        @gestures.push(Gesture {
          limb: mark.limb,
          beat: frame_of_step(@nanos, step, steps_per_minute),
          release: frame_of_step(@nanos, step + mark.hold, steps_per_minute),
          line: mark.line,
          rank: mark.rank,
        })
      }
    }

    @nanos += Int(length)
  }
}

fn frame_of_step(start_nanos: Int, step: Int, steps_per_minute: Int) -> Size {
  nearest_frame(start_nanos + Int(i128(step) * nanos_per_minute / steps_per_minute))
}

fn Reader.pause(edit self, line: Line) {
  [_, time] = line.words else fail line.mistake("expected a line like: pause 90s")
  @open_part = none
  @nanos += line.duration(time, 0s, 24h) * nanos_per_frame
  if @nanos > max_nanos { fail too_long(line) }
}

fn too_long(line: Line) -> syntax.Mistake { line.mistake("the show would last more than a day") }
