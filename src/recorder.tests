import random
import ./draft { TooLong }
import ./frames
import ./landings { landed }
import ./reasons
import ./samples { RankedStyle, arm, bear, down_to, hat, head }
import ./shortages

test "a singer who needs little air isn't silenced by drum hits that were left out" {
  stage =
    bear("tank 1000ml compressor 25ml/s", "limb jaw shut open out 50ms back 50ms hose 0ms air 5ml")
  slots = record(stage, script.parse(stage, "part a 1/beat\narm x\njaw x\nplay 100bpm a*60")).slots

  // The drum has long since fallen silent, and the jaw uses only 17 ml a second.
  expect slots.last_items(20).map(slot => if slot is :booked(_) { "x" } else { "." }).join("")
    == ".x".repeat(10)
}

// Returns up to three drums that overload the compressor, and a singer who hardly uses it. She's
// the limb 0, and may have a support that has no time to go home. The drums may have accents.
fn drums_and_singer(seed: Int) -> (Stage, Script) {
  var rng = random.new(seed)
  var text = """
    air tank {rng.between(2500, 5000)}ml compressor {rng.between(100, 400)}ml/s
    limb jaw in out out {rng.between(20, 60)}ms back {rng.between(20, 60)}ms hose 0ms air {rng.between(1, 5)}ml

    """
  var rows: List<Text> = ["jaw xxxxxxxx"]
  marks = if rng.chance(0.5) { "xxx." } else { "xxX." }
  for drum in 0..rng.between(1, 3) {
    times = "out {rng.between(50, 150)}ms back {rng.between(50, 150)}ms hose {rng.below(30)}ms"
    text += "limb {drum} in out {times} air {rng.between(100, 300)}ml\n"
    rows.push("{drum} {List.filled_by(8, _ => marks.char_list()[rng.below(4)].text()).join("")}")
  }

  if rng.chance(0.5) {
    text += "limb neck in out out 300ms back 300ms hose 0ms air {rng.between(10, 200)}ml\n"
    text += "clash jaw out neck in\n"
  }

  rng.shuffle(edit rows)
  stage = stage.parse(text)
  order = "play {rng.between(100, 150)}bpm a*{rng.between(1, 6)}"
  (stage, script.parse(stage, "part a 1/beat\n{rows.join("\n")}\n{order}"))
}

fn is_silenced(seed: Int) -> Bool {
  (stage, show) = drums_and_singer(seed)
  played = landed(stage, show, record(stage, show))
  erased = Script {
    ..show,
    gestures: show.gestures.filter(gesture => gesture.limb == 0 or played.has(gesture)),
  }

  played != erased.gestures and landed(stage, erased, record(stage, erased)) == erased.gestures
}

test "a gesture is cheap if it takes at most a twentieth of the air" {
  air = each(15, 16)
  stage = stage.parse(samples.drum_and_jaw_text(jaw_ml: air))
  show = script.parse(stage, "part a 1/beat\ndrum x\njaw x\nplay 120bpm a*8")
  sung = landed(stage, show, record(stage, show)).count(gesture => gesture.limb == 1)
  expect (sung == 8) == (air == 15)
}

test "a singer keeps every beat, if she would with the drum hits that are left out erased" (
  seed: u32,
) {
  expect not is_silenced(seed)
}

test "a show whose limbs wouldn't be home within a day is refused" {
  set_time_limit(120s)
  last = Gesture { limb: arm, beat: frames.max_show, release: frames.max_show, line: 1 }
  expect record(bear(), Script { length: frames.max_show, gestures: [last] }) fails TooLong {}
}

test "on any stage, a tape is safe with no interlock, and what's booked lands on time" (seed: u32) {
  var rng = random.new(seed)
  stage = samples.random_stage(edit rng)
  script = samples.random_script(edit rng, stage.limbs.size)
  recording = record(stage, script)
  _ = landed(stage, script, recording)
  reasons.expect_true_reasons(stage, script.gestures, recording.slots)
  shortages.expect_script_asks_too_much(stage, script, recording.slots)
}

test "with any air, what lands without the lower ranks lands with them" (
  seed: u32,
  style: RankedStyle,
) {
  (stage, script) = samples.random_overload(seed, style)
  patience = each(1, default_patience)
  var higher = List<Gesture>()
  for rank in Rank.all {
    show = down_to(rank, script)
    with_lower = landed(stage, show, record(stage, show, patience))
    expect higher.all(gesture => with_lower.has(gesture))
    higher = with_lower
  }
}

test "lower ranks are still played at low pressure, where that costs no accent its beat" {
  stage = bear("tank 1000ml compressor 200ml/s")
  sag = "part sag 1/beat\narm oxoxoxoX\nplay 100bpm sag"
  plain = "part sag 1/beat\narm xxxxxxxx\nplay 100bpm sag"
  expect record(stage, script.parse(stage, sag)) == record(stage, script.parse(stage, plain))

  // An overload that's over makes no difference.
  text = "part a 1/beat\narm oxX\nplay 100bpm a*30\npause 30s\n{sag}"
  slots = record(stage, script.parse(stage, text)).slots
  expect slots.has(:refused(:short_of_air)) and slots.last_items(8).all(slot => slot is :booked(_))
}

test "an ornament gives up air that an accent needs minutes later" {
  stage = bear("tank 1000ml compressor 1ml/s")
  text = "part a 1/beat\narm o\npart b 1/beat\narm XXXX\nplay 60bpm a\npause 100s\nplay 130bpm b"
  show = script.parse(stage, text)
  expect landed(stage, show, record(stage, show)) == show.gestures[1..]
}

test "an accent comes back if ornaments save air, by keeping its support out" {
  stage = bear(
    "tank 1000ml compressor 100ml/s",
    """
      limb ear up down out 100ms back 100ms hose 0ms air 5ml
      clash ear down head level
      """,
  )
  show = script.parse(stage, "part a 3/beat\near Xoo\nplay 60bpm a*20")
  expect record(stage, down_to(:accent, show)).slots.has(:refused(:short_of_air))
  expect landed(stage, show, record(stage, show)) == show.gestures
}

test "with disabled limbs, each reason is true, and the rest is as if they'd been erased" (
  seed: u32,
) {
  var rng = random.new(seed)
  (whole, broken) = samples.random_breakdown(edit rng)
  song = samples.random_script(edit rng, whole.limbs.size)
  script = samples.with_random_ranks(edit rng, song)
  recording = record(broken, script)
  reasons.expect_true_reasons(broken, script.gestures, recording.slots)
  _ = landed(broken, script, recording)

  var rest = List<Gesture>(), slots = List<Slot>()
  for at, gesture in script.gestures {
    needed = [gesture.limb] + broken.supports[gesture.limb]
    if needed.any(limb => broken.limbs[limb].is_disabled) { continue }
    rest.push(gesture)
    slots.push(recording.slots[at])
  }

  expect record(whole, Script { ..script, gestures: rest }) == Recording { ..recording, slots }
}

test "a gesture is blocked by the nearest of its supports that's disabled" {
  (lines, culprit) =
    each(("disable head", head), ("disable hat", hat), ("disable head\ndisable hat", hat))
  stage = bear(more: """
    limb plume flat raised out 100ms back 100ms hose 0ms air 100ml
    clash plume raised hat on
    {lines}
    """)
  recording = record(stage, script.parse(stage, "part a 1/beat\nplume X\nplay 60bpm a"))
  expect recording.slots == [:refused(:blocked(culprit))]
  expect recording.tape.tracks.all(track => track.is_empty())
}
