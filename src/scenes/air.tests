// Shows that ask for more air than the compressor can give.
import server/scenarios { CommandResult, run_command }
import ../main { with_show }
import ../samples

test "an ornament gives up its air to the gestures after it" with scenarios {
  stage_text = """
    air tank 460ml compressor 10ml/s
    limb bear.snare raised struck out 70ms back 90ms hose 20ms air 25ml
    limb gator.tail still swung out 300ms back 300ms hose 50ms air 200ml
    """
  show = """
    part a 4/beat
      gator.tail o... .... .... ....
      bear.snare .... ..X. X.x. x...
    play 120bpm a
    """
  with_show(stage_text, show, () => {
    expect run_command("record stage show") == CommandResult {
      stdout: """
        0:00:01.00  line 2     gator.tail swung   short of air: the compressor can't keep up
        0:00:01.75  line 3     bear.snare struck  on the beat: opened 90 ms ahead
        0:00:02.00  line 3     bear.snare struck  on the beat: opened 90 ms ahead
        0:00:02.25  line 3     bear.snare struck  on the beat: opened 90 ms ahead
        0:00:02.50  line 3     bear.snare struck  on the beat: opened 90 ms ahead
        Gestures: 1 short of air, 4 on the beat
        Accents: 2 of 2 on the beat
        Ornaments: 0 of 1 on the beat
        Tape: 0:00:03.00 long, in 28 bytes
        Played: 4 moves from the tape and 0 idle, all at rest by 0:00:03.00
        Air: the tank was 58% full at its lowest
        Interlock: 0 moves held back

        """,
    }
  })
}

test "a gesture is played if the tank has air for it between the accents" with scenarios {
  stage_text = """
    air tank 1000ml compressor 200ml/s
    limb arm up down out 400ms back 400ms hose 0ms air 200ml
    """
  with_show(stage_text, "part a 1/beat\narm xxXX\nplay 60bpm a", () => {
    expect run_command("record stage show") == CommandResult {
      exit_code: 1,
      stdout: """
        0:00:01.00  line 2     arm down  on the beat: opened 400 ms ahead
        0:00:02.00  line 2     arm down  short of air: the compressor can't keep up
        0:00:03.00  line 2     arm down  on the beat: opened 400 ms ahead
        0:00:04.00  line 2     arm down  on the beat: opened 400 ms ahead
        Gestures: 3 on the beat, 1 short of air
        Accents: 2 of 2 on the beat
        Tape: 0:00:05.00 long, in 29 bytes
        Played: 3 moves from the tape and 0 idle, all at rest by 0:00:05.00
        Air: the tank was 56% full at its lowest
        Interlock: 0 moves held back

        """,
    }
  })
}

const jaw_support = """
  limb neck down up out 300ms back 300ms hose 0ms air 200ml
  clash jaw open neck down
  """

test "drum hits that are left out don't silence the singer" with scenarios {
  (more, bars) = each(("", 1), (jaw_support, 5))
  show = "part a 1/beat\ndrum xxxxxxxx\njaw xxxxxxxx\nplay 120bpm a*{bars}"
  with_show(samples.drum_and_jaw_text() + more, show, () => {
    report = run_command("record stage show").stdout
    expect report.count("jaw open   on the beat") == 8 * bars
    expect report.count("drum down  on the beat") >= 3 and report.contains("short of air")
  })
}
