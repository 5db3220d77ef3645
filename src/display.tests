import random
import ./player { Player }
import ./samples { arm, bear }

const wolf = "limb wolf.jaw shut open out 50ms back 50ms hose 0ms air 5ml"

test "each figure has a column, and a piston's bar shows how far out it is" {
  stage = bear("tank 1000ml compressor 1ml/s", wolf)
  var machinery = Rig.new(stage), arrived = List<LimbId>()
  _ = machinery.switch(arm)
  for _ in 0..8 { _ = machinery.advance(edit arrived) }

  expect Display.new(stage, 80).draw(machinery, 8, true) == """
    0:00:00.08  air ███████████████████·  stopping

    BAND         WOLF
    ███··· arm   ······ jaw
    ······ head
    ······ hat

    """
}

test "figures that don't fit side by side go below" {
  stage = bear(more: wolf)
  expect Display.new(stage, 25)
    .draw(Rig.new(stage), 0, false)
    .ends_with("hat\n\nWOLF\n······ jaw\n")
}

// A crash here would end a show with its limbs out.
test "any moment of any show can be drawn, in the same number of lines" (seed: u32, columns: u8) {
  var rng = random.new(seed)
  stage = samples.random_stage(edit rng)
  var run = Player.new(stage, samples.random_tape(edit rng, stage.limbs.size))
  display = Display.new(stage, columns)
  height = display.draw(run.rig, 0, false).count("\n")
  while not run.is_finished() {
    _ = run.step()
    if rng.chance(0.05) {
      expect display.draw(run.rig, run.frame, true).count("\n") == height
    }
  }
}
