import ./samples { arm, bear, head }

// The bear's count-in is one second, so its first beat is in frame 100.
fn timings(text: Str) -> List<(LimbId, Int, Int)> {
  parse(bear(), text).gestures.map(gesture => (gesture.limb, gesture.beat, gesture.release))
}

fn refusal(text: Str) -> Text {
  _ = parse(bear(), text) catch e { return "{e.line else 0}: {e.message}" }
  "accepted"
}

test "an x lands on its step, and each dash holds it for another" {
  expect timings("part a 2/beat\nhead x--. | ..x-\narm x... | x...\nplay 120bpm a")
    == [(head, 100, 150), (arm, 100, 100), (arm, 200, 200), (head, 250, 275)]
}

test "an accent and an ornament land and are held as an x is" {
  text = "part a 2/beat\narm X-x. o--X\nplay 120bpm a"
  expect timings(text) == timings("part a 2/beat\narm x-x. x--x\nplay 120bpm a")
  expect parse(bear(), text).gestures.map(gesture => gesture.rank)
    == [:accent, :plain, :ornament, :accent]
}

test "parts, repeats and pauses follow one another" {
  text =
    "part a 1/beat\narm x.\npart b 3/beat\nhead .x.\nplay 60bpm a*2 b\npause 10s\nplay 120bpm a"
  expect timings(text) == [(arm, 100, 100), (arm, 300, 300), (head, 533, 533), (arm, 1600, 1600)]
  expect parse(bear(), text).length == 1700
}

test "a tempo that doesn't fit the frames doesn't drift" {
  script = parse(bear(), "part a 1/beat\narm x\nplay 113bpm a*13560\nplay 113bpm a")
  expect script.gestures[13_560].beat == 100 + 2 * 60 * 60 * 100
}

test "a minute at each of a thousand tempos, in two parts, doesn't drift" {
  firsts = List.filled_by(999, at => "play {at + 2}bpm a\n").join("")
  rests = List.filled_by(999, at => "play {at + 2}bpm a*{at + 1}\n").join("")
  expect parse(bear(), "part a 1/beat\narm .\n{firsts}{rests}pause 5ms").length == 101 + 999 * 6000
}

test "a hundred pauses that don't fit the frames don't drift" {
  text = "part a 4/beat\narm x...\nplay 120bpm a" + "\npause 125ms\nplay 120bpm a".repeat(100)
  expect parse(bear(), text).gestures[100].beat == 6350
}

type Tempo = Int where 1 <= it <= 10
type Item = play(tempo: Tempo, repeats: Tempo) | pause(ms: u16)

// Time is counted here in ticks of 1/7,560 ms, so that every step is a whole number of them.
test "every beat, release and length is the frame nearest to its exact time" (items: List<Item>) {
  ticks_per_frame = 75_600
  var text = "part a 3/beat\narm .x-.\n", now = 7560 * 1000, exact = List<Int>()
  for item in items {
    match item {
      :pause(ms) => {
        text += "pause {ms}ms\n"
        now += 7560 * Int(ms)
      }
      :play(tempo, repeats) => {
        text += "play {60 * tempo}bpm a*{repeats}\n"
        step = 2520 * 1000 / tempo
        for _ in 0..repeats {
          exact.append([now + step, now + 2 * step])
          now += 4 * step
        }
      }
    }
  }

  script = parse(bear(), text)
  found = script.gestures.map(gesture => [gesture.beat, gesture.release])
  for at, ticks in exact + [now] {
    frame = if at == exact.size { script.length } else { found[at / 2][at % 2] }

    // A time that's halfway goes to the later frame.
    expect -ticks_per_frame < 2 * (frame * ticks_per_frame - ticks) <= ticks_per_frame
  }
}

test "a time that's halfway between frames is rounded up, whatever was added up to reach it" {
  expect timings("part a 1/beat\narm x\nplay 180bpm a a a\npause 5ms\nplay 60bpm a")[3].1 == 201
  expect timings("part a 1/beat\narm x\nplay 180bpm a\nplay 90bpm a\nplay 480bpm a*2")[3].1 == 213
}

test "the count-in is long enough for the slowest limb and its supports" {
  slow =
    bear(more: "limb lift down up out 1900ms back 1s hose 0ms air 1ml\nclash head bowed lift down")
  expect parse(slow, "").length == 300
}

test "a mistake in a part is refused" {
  expect refusal("arm x") == "1: expected part, play or pause"
  expect refusal("part a") == "1: expected a line like: part verse 4/beat"
  expect refusal("part a 0/beat") == "1: expected 1/beat to 100/beat, but found \"0/beat\""
  expect refusal("part a*2 1/beat") == "1: a part's name can't have a *"
  expect refusal("part a 1/beat\npart a 1/beat") == "2: there's already a part a"
  expect refusal("part a 1/beat\nleg x") == "2: there's no limb leg"
  expect refusal("part a 1/beat\narm |") == "2: the row has no steps"
  expect refusal("part a 1/beat\narm x{each("O", "0", "y")}")
    == "2: a row can only have X, x, o, -, . and |"
  expect refusal("part a 1/beat\narm {each("-", "x.-")}")
    == "2: a - has to follow an x or another -"
  expect refusal("part a 1/beat\narm x.\nhat x")
    == "3: the row has 1 steps, but the one above has 2"
}

test "a mistake in the running order is refused" {
  part = "part a 1/beat\narm x\n"
  expect refusal(part + "play 60bpm").starts_with("3: expected a line like: play")
  expect refusal(part + "play 0bpm a") == "3: expected 1bpm to 1000bpm, but found \"0bpm\""
  expect refusal(part + "play 60bpm b") == "3: there's no part b"
  expect refusal(part + "play 60bpm a*0") == "3: expected 1 to 8640000, but found \"0\""
  expect refusal(part + "pause 1s\narm x") == "4: expected part, play or pause"
  expect refusal("part a 1/beat\nplay 60bpm a") == "2: the part a has no rows"
  expect refusal("part a 10/beat\narm x\nplay 600bpm a\nplay 601bpm a")
    == "4: at this tempo, the steps of a are shorter than a frame of tape"
}

test "a show can last a day, with its count-in" {
  expect refusal("pause 86399s") == "accepted"
  expect refusal("pause 86400s") == "1: the show would last more than a day"
  expect refusal("part a 1/beat\narm x\nplay 1bpm a*8640000")
    == "3: the show would last more than a day"
}
