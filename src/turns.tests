import random
import ./landings { landed }
import ./recorder { record }
import ./rehearsal { default_patience }
import ./samples { RankedStyle, bear, down_to }

test "a singer who needs little air isn't silenced by drum hits that were left out" {
  stage =
    bear("tank 1000ml compressor 25ml/s", "limb jaw shut open out 50ms back 50ms hose 0ms air 5ml")
  slots = record(stage, script.parse(stage, "part a 1/beat\narm x\njaw x\nplay 100bpm a*60")).slots

  // The drum has long since fallen silent, and the jaw uses only 17 ml a second.
  expect slots.last_items(20).map(slot => if slot is :booked(_) { "x" } else { "." }).join("")
    == ".x".repeat(10)
}

// Returns up to three drums that overload the compressor, and a singer who hardly uses it. She's
// the limb 0, and may have a support that has no time to go home. The drums may have accents.
fn drums_and_singer(seed: Int) -> (Stage, Script) {
  var rng = random.new(seed)
  var text = """
    air tank {rng.between(2500, 5000)}ml compressor {rng.between(100, 400)}ml/s
    limb jaw in out out {rng.between(20, 60)}ms back {rng.between(20, 60)}ms hose 0ms air {rng.between(1, 5)}ml

    """
  var rows: List<Text> = ["jaw xxxxxxxx"]
  marks = if rng.chance(0.5) { "xxx." } else { "xxX." }
  for drum in 0..rng.between(1, 3) {
    times = "out {rng.between(50, 150)}ms back {rng.between(50, 150)}ms hose {rng.below(30)}ms"
    text += "limb {drum} in out {times} air {rng.between(100, 300)}ml\n"
    rows.push("{drum} {List.filled_by(8, _ => marks.char_list()[rng.below(4)].text()).join("")}")
  }

  if rng.chance(0.5) {
    text += "limb neck in out out 300ms back 300ms hose 0ms air {rng.between(10, 200)}ml\n"
    text += "clash jaw out neck in\n"
  }

  rng.shuffle(edit rows)
  stage = stage.parse(text)
  order = "play {rng.between(100, 150)}bpm a*{rng.between(1, 6)}"
  (stage, script.parse(stage, "part a 1/beat\n{rows.join("\n")}\n{order}"))
}

fn is_silenced(seed: Int) -> Bool {
  (stage, show) = drums_and_singer(seed)
  played = landed(stage, show, record(stage, show))
  erased = Script {
    ..show,
    gestures: show.gestures.filter(gesture => gesture.limb == 0 or played.has(gesture)),
  }

  played != erased.gestures and landed(stage, erased, record(stage, erased)) == erased.gestures
}

test "a gesture is cheap if it takes at most a twentieth of the air" {
  air = each(15, 16)
  stage = stage.parse(samples.drum_and_jaw_text(jaw_ml: air))
  show = script.parse(stage, "part a 1/beat\ndrum x\njaw x\nplay 120bpm a*8")
  sung = landed(stage, show, record(stage, show)).count(gesture => gesture.limb == 1)
  expect (sung == 8) == (air == 15)
}

test "a singer keeps every beat, if she would with the drum hits that are left out erased" (
  seed: u32,
) {
  expect not is_silenced(seed)
}

test "with any air, what lands without the lower ranks lands with them" (
  seed: u32,
  style: RankedStyle,
) {
  (stage, script) = samples.random_overload(seed, style)
  patience = each(1, default_patience)
  var higher = List<script.Gesture>()
  for rank in Rank.all {
    show = down_to(rank, script)
    with_lower = landed(stage, show, record(stage, show, patience))
    expect higher.all(gesture => with_lower.has(gesture))
    higher = with_lower
  }
}

test "lower ranks are still played at low pressure, where that costs no accent its beat" {
  stage = bear("tank 1000ml compressor 200ml/s")
  sag = "part sag 1/beat\narm oxoxoxoX\nplay 100bpm sag"
  plain = "part sag 1/beat\narm xxxxxxxx\nplay 100bpm sag"
  expect record(stage, script.parse(stage, sag)) == record(stage, script.parse(stage, plain))

  // An overload that's over makes no difference.
  text = "part a 1/beat\narm oxX\nplay 100bpm a*30\npause 30s\n{sag}"
  slots = record(stage, script.parse(stage, text)).slots
  expect slots.has(:refused(:short_of_air)) and slots.last_items(8).all(slot => slot is :booked(_))
}

test "an ornament gives up air that an accent needs minutes later" {
  stage = bear("tank 1000ml compressor 1ml/s")
  text = "part a 1/beat\narm o\npart b 1/beat\narm XXXX\nplay 60bpm a\npause 100s\nplay 130bpm b"
  show = script.parse(stage, text)
  expect landed(stage, show, record(stage, show)) == show.gestures[1..]
}

test "an accent comes back if ornaments save air, by keeping its support out" {
  stage = bear(
    "tank 1000ml compressor 100ml/s",
    """
      limb ear up down out 100ms back 100ms hose 0ms air 5ml
      clash ear down head level
      """,
  )
  show = script.parse(stage, "part a 3/beat\near Xoo\nplay 60bpm a*20")
  expect record(stage, down_to(:accent, show)).slots.has(:refused(:short_of_air))
  expect landed(stage, show, record(stage, show)) == show.gestures
}
