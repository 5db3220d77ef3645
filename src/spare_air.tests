import ./recorder
import ./samples { arm, bear, hat, head }
import ./script
import ./stage { LimbId }

// The upper half of the tank holds 500 ml. A trip takes 200, which the compressor makes up in 2 s.
fn spare_of(text: Str) -> SpareAir {
  stage = bear("tank 1000ml compressor 100ml/s")
  SpareAir.new(stage, recorder.record(stage, script.parse(stage, text)).tape)
}

fn hit(limb: LimbId, beat: Size) -> Gesture { Gesture { limb, beat, release: beat, line: 1 } }

test "the upper half of the tank can be spent, and then what the compressor makes up" {
  var spare = spare_of("pause 20s")

  // The second hit is home in frame 159, and the third sets off 13 frames before its beat.
  expect [100, 136, 172, 271, 272].map(beat => spare.spend_on(hit(arm, beat)))
    == [true, true, false, false, true]
}

test "a gesture needs air for its supports too, until that's refunded" {
  var spare = spare_of("pause 20s")
  expect spare.spend_on(hit(hat, 100)) and not spare.spend_on(hit(arm, 200))
  spare.refund(hit(head, 150))
  expect spare.spend_on(hit(arm, 200))
}

test "no air is spent that a later passage will need" {
  // The passage begins in frame 1087, and leaves about 270 ml in frame 1350.
  text = "part a 1/beat\narm x\npause 10s\nplay 100bpm a*5\npause 10s"
  expect [800, 1000, 1700, 1850].map(beat => {
    var spare = spare_of(text)
    spare.spend_on(hit(arm, beat))
  }) == [true, false, false, true]
}
