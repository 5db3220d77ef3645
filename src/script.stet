// The gestures that a show calls for. A script draws its parts as a drum machine would, with a row
// for each limb, and then plays them at a tempo.
import ./exact_time { ExactTime, Span }
import ./frames
import ./stage { LimbId, Stage, find_limb }
import ./syntax { Line }
import ./trip_log { Trip }

// How much a gesture matters, from the most to the least.
pub table Rank | symbol: u8 {
  accent       | 'X'
  plain        | 'x'
  ornament     | 'o'
}

pub fn Rank.outranks(self, other: Rank) -> Bool { Int(self) < Int(other) }

// The limb should land in its out pose in the frame `beat`, and be let go in the frame `release`.
pub data Gesture { limb: LimbId, beat: Size, release: Size, line: Int, rank: Rank = :plain }
  where beat <= release

// While the pressure falls, starting a frame later can mean landing two frames later. So a limb may
// have to land one frame early.
pub fn Gesture.is_on_beat(self, land: Size) -> Bool { @beat - 1 <= land <= @beat }

// Returns the trip in its limb's log that was made for it, if its bit went to 1 in the frame
// `open`.
pub fn Gesture.find_trip(self, trips: [Trip], open: Size) -> Trip? {
  trip = try trips.get(trips.partition_point(trip => trip.open < open))
  if trip.open < @release { trip } else { none }
}

// The gestures are in order of their beats, and then of their lines.
pub data Script { length: Size, gestures: List<Gesture> }

// Returns the ranks that the script uses, from the highest.
pub fn Script.ranks(self) -> List<Rank> {
  Rank.all.filter(rank => @gestures.any(gesture => gesture.rank == rank))
}

// An X, an x or an o in a row, with the number of dashes that follow it.
data Mark { limb: LimbId, step: Size, hold: Size, line: Int, rank: Rank }

data Part { steps_per_beat: Int, steps: Size = 0, marks: List<Mark> = [] }

const frames_per_minute = 60 * frames.per_second

type Reader {
  parts: Map<Text, Part> = Map(),
  open_part: Text? = none,
  now: ExactTime,
  gestures: List<Gesture> = [],
}

pub fn parse(stage: Stage, text: Str) -> Script {
  var reader = Reader { now: ExactTime.new(count_in(stage)) }
  for line in syntax.lines(text) {
    match line.words[0] {
      "part" => reader.begin_part(line)
      "play" => reader.play(line)
      "pause" => reader.pause(line)
      else => reader.add_row(stage, line)
    }
  }

  reader.gestures.sort_by_int(gesture => gesture.beat)
  Script { length: reader.now.nearest_frame(), gestures: take reader.gestures }
}

// The show begins after enough whole seconds for any limb to get to the very first beat.
fn count_in(stage: Stage) -> Size {
  var longest = 0
  for limb, supports in stage.supports {
    lead = ([limb] + supports).sum(each => stage.limbs[each].stroke_time(is_out: true))
    longest = max(longest, lead)
  }

  longest.round_up(frames.per_second)
}

fn Reader.begin_part(edit self, line: Line) {
  [_, name, steps] = line.words else fail line.mistake("expected a line like: part verse 4/beat")
  if @parts.has(name) { fail line.mistake("there's already a part {name}") }
  if name.contains("*") { fail line.mistake("a part's name can't have a *") }
  @parts[name] = Part { steps_per_beat: line.amount(steps, "/beat", 1, 100) }
  @open_part = name
}

fn Reader.add_row(edit self, stage: Stage, line: Line) {
  name = @open_part else fail line.mistake("expected part, play or pause")
  edit part = @parts[name]
  limb = find_limb(stage.limbs, line, line.words[0])
  row = line.words[1..].join("").replace("|", "")
  if row.is_empty() { fail line.mistake("the row has no steps") }

  for step, symbol in row.bytes {
    match symbol {
      '-' if step > 0 and row[step - 1] != '.' => part.marks[part.marks.size - 1].hold += 1
      '-' => fail line.mistake("a - has to follow an x or another -")
      '.' => {}
      else => {
        rank = Rank.all.first_where(rank => rank.symbol == symbol)
          else fail line.mistake("a row can only have X, x, o, -, . and |")
        part.marks.push(Mark { limb, step, hold: 0, line: line.number, rank })
      }
    }
  }

  if part.steps > 0 and row.size != part.steps {
    fail line.mistake("the row has {row.size} steps, but the one above has {part.steps}")
  }

  part.steps = row.size
}

fn Reader.play(edit self, line: Line) {
  if line.words.size < 3 {
    fail line.mistake("expected a line like: play 120bpm intro verse*4")
  }

  tempo = line.amount(line.words[1], "bpm", 1, 1000)
  @open_part = none
  for word in line.words[2..] {
    (name, times) = word.cut('*')
    repeats = if times is some(digits) { line.amount(digits, "", 1, frames.max_show) } else { 1 }
    part = @parts.get(name) else fail line.mistake("there's no part {name}")
    if part.steps == 0 { fail line.mistake("the part {name} has no rows") }

    steps_per_minute = tempo * part.steps_per_beat
    if steps_per_minute > frames_per_minute {
      fail line.mistake("at this tempo, the steps of {name} are shorter than a frame of tape")
    }

    step_length = Span { frames: frames_per_minute, parts: steps_per_minute }
    steps = @now.steps(step_length)
    @now.add(step_length, count: repeats * part.steps)
    if @now.is_after(frames.max_show) { fail too_long(line) }

    for repeat in 0..repeats {
      for mark in part.marks {
        step = repeat * part.steps + mark.step
        @gestures.push(Gesture {
          limb: mark.limb,
          beat: steps.nearest_frame(step),
          release: steps.nearest_frame(step + mark.hold),
          line: mark.line,
          rank: mark.rank,
        })
      }
    }
  }
}

fn Reader.pause(edit self, line: Line) {
  [_, time] = line.words else fail line.mistake("expected a line like: pause 90s")
  @open_part = none
  @now.add(Span.of_duration(line.duration(time, 0s, 24h)))
  if @now.is_after(frames.max_show) { fail too_long(line) }
}

fn too_long(line: Line) -> syntax.Mistake { line.mistake("the show would last more than a day") }
