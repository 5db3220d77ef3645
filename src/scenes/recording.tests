// What `record` reports, and when it has each gesture land.
import server/scenarios { CommandResult, read_file_bytes, run_command, write_file }
import ../main { bear, blinking_wolf, bow, light_arm, rush, solo, with_show }

test "record reports each gesture's timing" with scenarios {
  with_show(bear, bow, () => {
    expect run_command("record stage show") == CommandResult {
      stdout: """
        0:00:01.00  line 2     arm down    on the beat: opened 130 ms ahead
        0:00:02.00  line 2     arm down    on the beat: opened 130 ms ahead
        0:00:04.00  line 3     hat tipped  on the beat: opened 100 ms ahead
        Gestures: 3 on the beat
        Tape: 0:00:08.00 long, in 33 bytes
        Played: 4 moves from the tape and 0 idle, all at rest by 0:00:08.00
        Air: the tank was 97% full at its lowest
        Interlock: 0 moves held back

        """,
    }
  })
}

test "gestures that were left out are reported, and the exit code is 1" with scenarios {
  with_show(bear, rush, () => {
    expect run_command("record stage show --problems") == CommandResult {
      exit_code: 1,
      stdout: """
        0:00:01.25  line 2     arm down    too quick: its cylinder needs 110 ms more
        0:00:01.50  line 3     head bowed  blocked: arm is in the way
        Gestures: 1 on the beat, 1 too quick, 1 blocked
        Tape: 0:00:02.00 long, in 24 bytes
        Played: 1 move from the tape and 0 idle, all at rest by 0:00:02.00
        Air: the tank was 97% full at its lowest
        Interlock: 0 moves held back

        """,
    }
  })
}

test "a pause lasts exactly as long as it says" with scenarios {
  show = "part a 4/beat\narm x...\nplay 120bpm a" + "\npause 125ms\nplay 120bpm a".repeat(2)
  with_show(light_arm, show, () => {
    expect run_command("record stage show") == CommandResult {
      stdout: """
        0:00:01.00  line 2     arm down  on the beat: opened 90 ms ahead
        0:00:01.63  line 2     arm down  on the beat: opened 90 ms ahead
        0:00:02.25  line 2     arm down  on the beat: opened 90 ms ahead
        Gestures: 3 on the beat
        Tape: 0:00:02.75 long, in 27 bytes
        Played: 3 moves from the tape and 0 idle, all at rest by 0:00:02.75
        Air: the tank was 100% full at its lowest
        Interlock: 0 moves held back

        """,
    }
  })
}

test "each beat and the tape's length are rounded to the nearest frame" with scenarios {
  show = "part a 1/beat\narm x\n{"play 60bpm a\npause 333ms\n".repeat(3)}play 60bpm a\npause 3ms"
  with_show(light_arm, show, () => {
    expect run_command("record stage show") == CommandResult {
      stdout: """
        0:00:01.00  line 2     arm down  on the beat: opened 90 ms ahead
        0:00:02.33  line 2     arm down  on the beat: opened 90 ms ahead
        0:00:03.67  line 2     arm down  on the beat: opened 90 ms ahead
        0:00:05.00  line 2     arm down  on the beat: opened 90 ms ahead
        Gestures: 4 on the beat
        Tape: 0:00:06.00 long, in 28 bytes
        Played: 4 moves from the tape and 0 idle, all at rest by 0:00:06.00
        Air: the tank was 100% full at its lowest
        Interlock: 0 moves held back

        """,
    }
  })
}

test "idle gestures are played, but change neither the tape nor the timings" with scenarios {
  with_show(bear, bow, () => {
    write_file("lively", bear + "idle arm every 1s hold 0s")
    plain = run_command("record stage show -o plain").stdout.lines()[..5].join("\n")
    lively = run_command("record lively show -o tape").stdout
    expect lively.starts_with(plain) and not lively.contains(" 0 idle")
    expect read_file_bytes("tape") == read_file_bytes("plain")
  })
}

test "a support's move and the blinks are counted, but aren't listed" with scenarios {
  with_show(blinking_wolf, solo, () => {
    expect run_command("record stage show -o tape") == CommandResult {
      stdout: """
        0:00:01.00  line 2     wolf.guitar high  on the beat: opened 430 ms ahead
        Gestures: 1 on the beat
        Tape: 0:01:05.00 long, in 28 bytes
        Played: 2 moves from the tape and 12 idle, all at rest by 0:01:05.00
        Air: the tank was 100% full at its lowest
        Interlock: 0 moves held back

        """,
    }
  })
}
