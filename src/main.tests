// Runs the real main on a simulated machine. The tests of each subject are in scenes/, and share
// the helpers, stages and scripts that are here.
import server/scenarios { CommandResult, run_command, start_command, write_file }
import ./samples

// The machine has two files, named stage and show.
pub fn with_show(stage_text: Str, show: Str, scene: fn()) {
  scenarios.run(main, autostart: false, files: [("stage", stage_text), ("show", show)], scene)
}

pub fn refused(message: Str) -> CommandResult {
  CommandResult { exit_code: 2, stderr: "band: {message}\n" }
}

pub const bear = samples.bear_text("tank 2000ml compressor 500ml/s")

pub const bow = """
  part bow 1/beat
    arm x x . . . . .
    hat . . . x - - .
  play 60bpm bow
  """

pub const rush = """
  part rush 4/beat
    arm  x x . .
    head . . x .
  play 60bpm rush
  """

pub const light_arm = """
  air tank 6000ml compressor 550ml/s
  limb arm up down out 70ms back 90ms hose 20ms air 25ml
  """

pub const drum_kit = """
  air tank 6000ml compressor 550ml/s
  limb bear.kick up down out 60ms back 80ms hose 10ms air 20ml
  limb bear.cymbal raised struck out 110ms back 130ms hose 20ms air 35ml
  limb bear.head level bowed out 300ms back 350ms hose 30ms air 60ml
  clash bear.head bowed bear.cymbal struck

  """

const guitarist = """
  limb wolf.guitar low high out 400ms back 450ms hose 30ms air 120ml
  limb wolf.head level back out 250ms back 280ms hose 40ms air 50ml
  clash wolf.guitar high wolf.head level

  """

pub const duo = drum_kit + guitarist

pub const blinking_wolf = """
  air tank 6000ml compressor 550ml/s
  {guitarist}
  limb wolf.lids open shut out 50ms back 60ms hose 40ms air 2ml
  idle wolf.lids every 5s hold 60ms
  """

pub const solo = "part solo 1/beat\nwolf.guitar x--.\nplay 60bpm solo\npause 60s"

// The head takes twenty times the ear's air, and has to be bowed for the ear to go down.
pub const ear_on_head = """
  air tank 1000ml compressor 100ml/s
  limb head level bowed out 300ms back 300ms hose 0ms air 100ml
  limb ear up down out 100ms back 100ms hose 0ms air 5ml
  clash ear down head level

  """

test "a mistake in a file is refused, with its place" with scenarios {
  with_show(bear, bow, () => {
    write_file("empty", "")
    expect run_command("record x show") == refused("x: no such file or folder")
    expect run_command("record empty show") == refused("empty: there's no air line")
    expect run_command("record stage stage") == refused("stage:1: expected part, play or pause")
    expect run_command("record stage empty").exit_code == 0
    expect run_command("record stage").exit_code == 2
  })
}

test "a stage whose limbs support each other is refused" with scenarios {
  with_show(ear_on_head + "clash head bowed ear up", "part a 1/beat\near x\nplay 60bpm a", () => {
    expect run_command("record stage show")
      == refused("stage: head can never move: it would have to be out before it could go out")
  })
}

test "a reader that goes away ends the tool with 141" with scenarios {
  with_show(bear, bow, () => {
    process = start_command("record stage show")
    process.close_output()
    expect process.wait_for_exit(1m) == 141
  })
}
