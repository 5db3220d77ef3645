// Tapes that are played on a slower stage than they were recorded for.
import server/scenarios { CommandResult, read_file, run_command, write_file }
import ../main { bear, bow, light_arm, refused, with_show }

test "on a worn stage, the report shows what lands late" with scenarios {
  with_show(bear, bow, () => {
    write_file("slow", bear.replace("out 300ms", "out 400ms"))
    result = run_command("record stage show --worn slow --problems")
    expect result.exit_code == 1
      and result.stdout.lines()[..2] == [
        "0:00:04.00  line 3     hat tipped  off the beat: opened 0 ms ahead, landed 100 ms late",
        "Gestures: 2 on the beat, 1 off the beat",
      ]

    write_file("wolf", bear.replace("hat", "ear"))
    expect run_command("record stage show --worn wolf -o tape")
      == refused("wolf: the tape was made for a stage with other limbs")
    expect read_file("tape") is none
  })
}

test "on a worn stage, a late ornament isn't counted, and the exit code is 1" with scenarios {
  with_show(bear, "part a 1/beat\narm o- .\nhead .. X\nplay 60bpm a", () => {
    write_file("slow", bear.replace("out 100ms back 200ms", "out 120ms back 200ms"))
    result = run_command("record stage show --worn slow --problems")
    expect result.exit_code == 1 and result.stdout.contains("Interlock: 0 moves held back")
    expect result.stdout.lines()[1..4] == [
      "Gestures: 1 off the beat, 1 on the beat",
      "Accents: 1 of 1 on the beat",
      "Ornaments: 0 of 1 on the beat",
    ]
  })
}

test "the interlock protects a stage that has changed since its tape was made" with scenarios {
  with_show(bear, bow, () => {
    _ = run_command("record stage show -o tape")
    write_file("slow", bear.replace("out 300ms", "out 400ms"))
    played = run_command("play slow tape")
    expect played.exit_code == 1 and played.stdout.contains("Interlock: 1 move held back")
  })
}

test "a move counts once, though its opening and its closing both wait" with scenarios {
  with_show(light_arm, "part a 1/beat\narm xxxx\nplay 300bpm a", () => {
    write_file("worn", light_arm.replace("out 70ms", "out 80ms"))
    expect run_command("record stage show -o tape --worn worn") == CommandResult {
      exit_code: 1,
      stdout: """
        0:00:01.00  line 2     arm down  off the beat: opened 90 ms ahead, landed 10 ms late
        0:00:01.20  line 2     arm down  off the beat: opened 80 ms ahead, landed 20 ms late
        0:00:01.40  line 2     arm down  off the beat: opened 70 ms ahead, landed 30 ms late
        0:00:01.60  line 2     arm down  off the beat: opened 60 ms ahead, landed 40 ms late
        Gestures: 4 off the beat
        Tape: 0:00:01.80 long, in 27 bytes
        Played: 4 moves from the tape and 0 idle, all at rest by 0:00:01.80
        Air: the tank was 100% full at its lowest
        Interlock: 4 moves held back

        """,
    }

    expect run_command("play worn tape --stop-at 1.25s") == CommandResult {
      exit_code: 1,
      stdout: """
        Stopped at 0:00:01.25
          0:00:01.22 to 0:00:01.33  arm up
        Played: 2 moves from the tape and 0 idle, all at rest by 0:00:01.33
        Air: the tank was 100% full at its lowest
        Interlock: 2 moves held back

        """,
    }
  })
}

test "only the move that waits for a slow return is held back" with scenarios {
  with_show(light_arm, "part a 1/beat\narm x.xx\nplay 300bpm a", () => {
    write_file("worn", light_arm.replace("back 90ms", "back 100ms"))
    expect run_command("record stage show --worn worn") == CommandResult {
      exit_code: 1,
      stdout: """
        0:00:01.00  line 2     arm down  on the beat: opened 90 ms ahead
        0:00:01.40  line 2     arm down  on the beat: opened 90 ms ahead
        0:00:01.60  line 2     arm down  off the beat: opened 80 ms ahead, landed 10 ms late
        Gestures: 2 on the beat, 1 off the beat
        Tape: 0:00:01.80 long, in 27 bytes
        Played: 3 moves from the tape and 0 idle, all at rest by 0:00:01.80
        Air: the tank was 100% full at its lowest
        Interlock: 1 move held back

        """,
    }
  })
}
