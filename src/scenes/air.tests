// Shows that ask for more air than the compressor can give.
import server/scenarios { CommandResult, run_command }
import ../main { ear_on_head, with_show }
import ../samples

test "an ornament gives up its air to the gestures after it" with scenarios {
  stage_text = """
    air tank 460ml compressor 10ml/s
    limb bear.snare raised struck out 70ms back 90ms hose 20ms air 25ml
    limb gator.tail still swung out 300ms back 300ms hose 50ms air 200ml
    """
  show = """
    part a 4/beat
      gator.tail o... .... .... ....
      bear.snare .... ..X. X.x. x...
    play 120bpm a
    """
  with_show(stage_text, show, () => {
    expect run_command("record stage show") == CommandResult {
      stdout: """
        0:00:01.00  line 2     gator.tail swung   short of air: the compressor can't keep up
        0:00:01.75  line 3     bear.snare struck  on the beat: opened 90 ms ahead
        0:00:02.00  line 3     bear.snare struck  on the beat: opened 90 ms ahead
        0:00:02.25  line 3     bear.snare struck  on the beat: opened 90 ms ahead
        0:00:02.50  line 3     bear.snare struck  on the beat: opened 90 ms ahead
        Gestures: 1 short of air, 4 on the beat
        Accents: 2 of 2 on the beat
        Ornaments: 0 of 1 on the beat
        Tape: 0:00:03.00 long, in 28 bytes
        Played: 4 moves from the tape and 0 idle, all at rest by 0:00:03.00
        Air: the tank was 58% full at its lowest
        Interlock: 0 moves held back

        """,
    }
  })
}

test "a gesture is played if the tank has air for it between the accents" with scenarios {
  stage_text = """
    air tank 1000ml compressor 200ml/s
    limb arm up down out 400ms back 400ms hose 0ms air 200ml
    """
  with_show(stage_text, "part a 1/beat\narm xxXX\nplay 60bpm a", () => {
    expect run_command("record stage show") == CommandResult {
      exit_code: 1,
      stdout: """
        0:00:01.00  line 2     arm down  on the beat: opened 400 ms ahead
        0:00:02.00  line 2     arm down  short of air: the compressor can't keep up
        0:00:03.00  line 2     arm down  on the beat: opened 400 ms ahead
        0:00:04.00  line 2     arm down  on the beat: opened 400 ms ahead
        Gestures: 3 on the beat, 1 short of air
        Accents: 2 of 2 on the beat
        Tape: 0:00:05.00 long, in 29 bytes
        Played: 3 moves from the tape and 0 idle, all at rest by 0:00:05.00
        Air: the tank was 56% full at its lowest
        Interlock: 0 moves held back

        """,
    }
  })
}

const jaw_support = """
  limb neck down up out 300ms back 300ms hose 0ms air 200ml
  clash jaw open neck down
  """

test "drum hits that are left out don't silence the singer" with scenarios {
  (more, bars) = each(("", 1), (jaw_support, 5))
  show = "part a 1/beat\ndrum xxxxxxxx\njaw xxxxxxxx\nplay 120bpm a*{bars}"
  with_show(samples.drum_and_jaw_text() + more, show, () => {
    report = run_command("record stage show").stdout
    expect report.count("jaw open   on the beat") == 8 * bars
    expect report.count("drum down  on the beat") >= 3 and report.contains("short of air")
  })
}

test "as the drum drains the tank, the singer's valve opens earlier" with scenarios {
  show = "part a 1/beat\ndrum xxxxxxxx\njaw xxxxxxxx\nplay 120bpm a"
  with_show(samples.drum_and_jaw_text(), show, () => {
    expect run_command("record stage show") == CommandResult {
      exit_code: 1,
      stdout: """
        0:00:01.00  line 2     drum down  on the beat: opened 100 ms ahead
        0:00:01.00  line 3     jaw open   on the beat: opened 40 ms ahead
        0:00:01.50  line 2     drum down  on the beat: opened 100 ms ahead
        0:00:01.50  line 3     jaw open   on the beat: opened 40 ms ahead
        0:00:02.00  line 2     drum down  on the beat: opened 120 ms ahead
        0:00:02.00  line 3     jaw open   on the beat: opened 60 ms ahead
        0:00:02.50  line 2     drum down  short of air: the compressor can't keep up
        0:00:02.50  line 3     jaw open   on the beat: opened 90 ms ahead
        0:00:03.00  line 2     drum down  short of air: the compressor can't keep up
        0:00:03.00  line 3     jaw open   on the beat: opened 80 ms ahead
        0:00:03.50  line 2     drum down  short of air: the compressor can't keep up
        0:00:03.50  line 3     jaw open   on the beat: opened 70 ms ahead
        0:00:04.00  line 2     drum down  short of air: the compressor can't keep up
        0:00:04.00  line 3     jaw open   on the beat: opened 60 ms ahead
        0:00:04.50  line 2     drum down  short of air: the compressor can't keep up
        0:00:04.50  line 3     jaw open   on the beat: opened 50 ms ahead
        Gestures: 11 on the beat, 5 short of air
        Tape: 0:00:05.00 long, in 40 bytes
        Played: 11 moves from the tape and 0 idle, all at rest by 0:00:05.00
        Air: the tank was 21% full at its lowest
        Interlock: 0 moves held back

        """,
    }
  })
}

test "accents run short of air if their support goes home between them" with scenarios {
  with_show(ear_on_head, "part a 3/beat\near X..\nplay 60bpm a*8", () => {
    expect run_command("record stage show --problems") == CommandResult {
      exit_code: 1,
      stdout: """
        0:00:07.00  line 2     ear down    short of air: the compressor can't keep up
        0:00:08.00  line 2     ear down    short of air: the compressor can't keep up
        Gestures: 6 on the beat, 2 short of air
        Accents: 6 of 8 on the beat
        Tape: 0:00:09.00 long, in 41 bytes
        Played: 12 moves from the tape and 0 idle, all at rest by 0:00:09.00
        Air: the tank was 33% full at its lowest
        Interlock: 0 moves held back

        """,
    }
  })
}

test "ornaments that keep the support out leave air for every accent" with scenarios {
  with_show(ear_on_head, "part a 3/beat\near Xoo\nplay 60bpm a*20", () => {
    expect run_command("record stage show --problems") == CommandResult {
      stdout: """
        Gestures: 60 on the beat
        Accents: 20 of 20 on the beat
        Ornaments: 40 of 40 on the beat
        Tape: 0:00:21.07 long, in 37 bytes
        Played: 61 moves from the tape and 0 idle, all at rest by 0:00:21.07
        Air: the tank was 93% full at its lowest
        Interlock: 0 moves held back

        """,
    }
  })
}
