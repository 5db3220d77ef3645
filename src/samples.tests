// Stages, scripts and tapes that several modules' tests share.
import random
import ./script { Gesture, Rank, Script }
import ./stage { LimbId, Stage }
import ./tape { Pulse, Tape }

pub const arm = 0
pub const head = 1
pub const hat = 2

pub const plenty = "tank 10000ml compressor 2000ml/s"
pub const endless = "tank 1000000ml compressor 1000000ml/s"

pub fn bear(air: Str = plenty, more: Str = "") -> Stage { stage.parse(bear_text(air) + more) }

// The head can't bow while the arm is down, and the hat only tips while the head is bowed.
pub fn bear_text(air: Str) -> Text {
  """
    air {air}
    limb arm up down out 100ms back 200ms hose 30ms air 100ml
    limb head level bowed out 300ms back 300ms hose 0ms air 100ml
    limb hat on tipped out 100ms back 100ms hose 0ms air 100ml
    clash arm down head bowed
    clash hat tipped head level

    """
}

// The drum takes far more air than the compressor can give at any brisk tempo.
pub fn drum_and_jaw_text(jaw_ml: Int = 5) -> Text {
  """
    air tank 2000ml compressor 200ml/s
    limb drum up down out 100ms back 100ms hose 0ms air 300ml
    limb jaw shut open out 40ms back 40ms hose 0ms air {jaw_ml}ml

    """
}

pub fn hit(limb: LimbId, beat: Size) -> Gesture { Gesture { limb, beat, release: beat, line: 1 } }

// Returns a stage of up to six limbs, named by number, with habits and both kinds of clash.
// Unless it's given `air`, it may well run short when it's busy.
pub fn random_stage(edit rng: random.Rng, air: Text? = none) -> Stage {
  stage.parse(random_stage_text(edit rng, air))
}

// Returns a random stage, and the same one with at least one limb disabled.
pub fn random_breakdown(edit rng: random.Rng) -> (Stage, Stage) {
  var text = random_stage_text(edit rng, none)
  whole = stage.parse(text)
  for _ in 0..rng.between(1, 2) { text += "disable {rng.below(whole.limbs.size)}\n" }
  (whole, stage.parse(text))
}

fn random_stage_text(edit rng: random.Rng, air: Text?) -> Text {
  count = rng.between(1, 6)
  compressor = if rng.chance(0.5) { rng.between(20, 400) } else { rng.between(400, 6000) }
  supply = air else "tank {count * rng.between(200, 600)}ml compressor {compressor}ml/s"
  var text = "air {supply}\n"
  for limb in 0..count {
    times = "out {rng.between(1, 200)}ms back {rng.between(1, 200)}ms hose {rng.below(40)}ms"
    text += "limb {limb} in out {times} air {rng.between(1, 100)}ml\n"
  }

  for _ in 0..rng.below(2 * count) {
    text += "idle {rng.below(count)} every {rng.between(1000, 2000)}ms hold {rng.below(600)}ms\n"
  }

  for _ in 0..rng.below(2 * count) {
    pose = if rng.chance(0.5) { "in" } else { "out" }
    longer = text + "clash {rng.below(count)} out {rng.below(count)} {pose}\n"
    _ = stage.parse(longer) catch _ { continue }  // This clash would pin a limb.
    text = longer
  }

  text
}

// Returns a tape that pays no heed to any stage.
pub fn random_tape(edit rng: random.Rng, valves: Size) -> Tape {
  length = rng.below(1500)
  var tracks = List<List<Pulse>>()
  for _ in 0..valves {
    longest = rng.between(1, 400)
    var track = List<Pulse>(), open = rng.below(longest)
    loop {
      close = open + rng.between(1, longest)
      if close >= length { break }
      track.push(Pulse { open, close })
      open = close + rng.between(1, longest)
    }

    tracks.push(track)
  }

  Tape { length, tracks }
}

// Returns a script with crowded passages, ties and quiet spells.
pub fn random_script(edit rng: random.Rng, limbs: Size) -> Script {
  var gestures = List<Gesture>(), beat = 200
  longest_gap = rng.between(1, 60)
  for line in 0..rng.below(60) {
    beat += if rng.chance(0.05) { 300 } else { rng.below(longest_gap) }
    hold = if rng.chance(0.7) { 0 } else { rng.below(100) }
    gestures.push(Gesture { limb: rng.below(limbs), beat, release: beat + hold, line })
  }

  Script { length: beat + 300, gestures }
}

// Returns several random scripts, one after another.
pub fn random_medley(edit rng: random.Rng, limbs: Size) -> Script {
  var gestures = List<Gesture>(), length = 0
  for _ in 0..rng.between(1, 6) {
    song = random_script(edit rng, limbs)
    gestures.append(song.gestures.map(gesture => {
      Gesture { ..gesture, beat: length + gesture.beat, release: length + gesture.release }
    }))

    length += song.length
  }

  Script { length, gestures }
}

// Gives each gesture a rank. Any of the ranks may be rare, or missing.
pub fn with_random_ranks(edit rng: random.Rng, script: Script) -> Script {
  ranks = List.filled_by(rng.between(2, 12), _ => Rank.all[rng.below(3)])
  gestures =
    script.gestures.map(gesture => Gesture { ..gesture, rank: ranks[rng.below(ranks.size)] })
  Script { ..script, gestures }
}

// Returns a bar with all the ranks that's played over and over, so that any shortage goes on.
pub fn random_groove(edit rng: random.Rng, limbs: Size) -> Script {
  (gap, steps, density) = (rng.between(5, 40), rng.between(1, 8), rng.between(2, 10))
  bar = List.filled_by(steps * limbs, _ => {
    if rng.below(10) < density { some(Rank.all[rng.below(3)]) } else { none }
  })

  var gestures = List<Gesture>(), beat = 200
  for step in 0..rng.between(10, 120) {
    beat += gap
    for limb in 0..limbs {
      rank = bar[step % steps * limbs + limb] else continue
      gestures.push(Gesture { limb, beat, release: beat, line: limb, rank })
    }
  }

  Script { length: beat + 300, gestures }
}

// A kind of show that's likely to run short of air.
pub type Style = plain | plain_with_any_air | ranked | groove

pub type RankedStyle = Style where it is :ranked | :groove

// overloads.tests keeps some seeds for the shows that they draw, so the draws have to stay the
// same.
pub fn random_overload(seed: Int, style: Style) -> (Stage, Script) {
  var rng = random.new(seed)
  air: Text? = match style {
    :plain => "tank 1200ml compressor {rng.between(10, 200)}ml/s"
    :plain_with_any_air => none
    :ranked | :groove => "tank 1200ml compressor {rng.between(10, 400)}ml/s"
  }

  stage = random_stage(edit rng, air)
  if style is :groove { return (stage, random_groove(edit rng, stage.limbs.size)) }
  medley = random_medley(edit rng, stage.limbs.size)
  (stage, if style is :ranked { with_random_ranks(edit rng, medley) } else { medley })
}

// Returns the script without the gestures of ranks below this one.
pub fn down_to(rank: Rank, script: Script) -> Script {
  Script { ..script, gestures: script.gestures.filter(gesture => Int(gesture.rank) <= Int(rank)) }
}
