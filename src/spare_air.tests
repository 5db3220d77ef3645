import ./recorder
import ./samples { arm, bear }
import ./script

// The upper half of the tank holds 500 ml. A trip takes 200, which the compressor makes up in 2 s.
fn weak() -> Stage { bear("tank 1000ml compressor 100ml/s") }

fn spare_of(stage: Stage, text: Str) -> SpareAir {
  from stage

  SpareAir.new(stage, recorder.record(stage, script.parse(stage, text)).tape)
}

fn hit(beat: Size, sign: Int = 1) -> Map<Stroke, Int> {
  Map.of_pairs([
    (Stroke { limb: arm, is_out: true, start: beat - 10, end: beat }, sign),
    (Stroke { limb: arm, is_out: false, start: beat + 3, end: beat + 23 }, sign),
  ])
}

test "the upper half of the tank can be spent, and then what the compressor makes up" {
  stage = weak()
  var spare = spare_of(stage, "pause 20s")

  // The first hit sets off in frame 90, so the compressor has made 100 ml by frame 190.
  expect [100, 136, 166, 167].map(beat => spare.try_changes(hit(beat)))
    == [:harmless, :harmless, :runs_low, :harmless]
}

test "air that's spent later is missed earlier, until that's refunded" {
  stage = weak()
  var spare = spare_of(stage, "pause 20s")
  expect [166, 136, 100].map(beat => spare.try_changes(hit(beat)))
    == [:harmless, :harmless, :runs_low]
  expect spare.try_changes(hit(166, -1)) == :harmless and spare.try_changes(hit(100)) == :harmless
}

// The passage begins in frame 1087, and leaves about 270 ml in frame 1350.
const passage = "part a 1/beat\narm x\npause 10s\nplay 100bpm a*5\npause 10s"

test "no air is spent that a later passage will need" {
  stage = weak()
  expect [800, 1000, 1500, 1850].map(beat => {
    var spare = spare_of(stage, passage)
    spare.try_changes(hit(beat))
  }) == [:harmless, :runs_low, :runs_low, :harmless]
}

test "air that's saved eases a sag, unless the tank fills first" {
  stage = weak()
  var spare = spare_of(stage, passage)
  expect spare.try_changes(hit(1100, -1)) == :eases_a_sag
  expect spare.try_changes(hit(800)) == :harmless and spare.try_changes(hit(800, -1)) == :harmless
}
