// Accents, plain gestures and ornaments that don't all fit, though there's air for them.
import server/scenarios { CommandResult, run_command }
import ../main { bear, duo, refused, with_show }

test "an ornament that's left out is listed, but the exit code is 0" with scenarios {
  with_show(bear, "part a 4/beat\narm X o . .\nplay 60bpm a", () => {
    result = run_command("record stage show --problems")
    expect result.exit_code == 0
      and result.stdout.lines()[..4] == [
        "0:00:01.25  line 2     arm down    too quick: its cylinder needs 110 ms more",
        "Gestures: 1 on the beat, 1 too quick",
        "Accents: 1 of 1 on the beat",
        "Ornaments: 0 of 1 on the beat",
      ]
  })
}

test "a pickup gives way to the accent after it" with scenarios {
  show = """
    part a 4/beat
      bear.kick X... ...x | X... .x.x | X.x. ....
    play 100bpm a
    """
  with_show(duo, show, () => {
    expect run_command("record stage show -o tape") == CommandResult {
      exit_code: 1,
      stdout: """
        0:00:01.00  line 2     bear.kick down      on the beat: opened 70 ms ahead
        0:00:02.05  line 2     bear.kick down      gave way: to bear.kick at 0:00:02.20
        0:00:02.20  line 2     bear.kick down      on the beat: opened 70 ms ahead
        0:00:02.95  line 2     bear.kick down      on the beat: opened 70 ms ahead
        0:00:03.25  line 2     bear.kick down      gave way: to bear.kick at 0:00:03.40
        0:00:03.40  line 2     bear.kick down      on the beat: opened 70 ms ahead
        0:00:03.70  line 2     bear.kick down      on the beat: opened 70 ms ahead
        Gestures: 5 on the beat, 2 gave way
        Accents: 3 of 3 on the beat
        Tape: 0:00:04.60 long, in 31 bytes
        Played: 5 moves from the tape and 0 idle, all at rest by 0:00:04.60
        Air: the tank was 100% full at its lowest
        Interlock: 0 moves held back

        """,
    }

    expect run_command("bits stage tape") == CommandResult {
      stdout: """
        # bear.kick bear.cymbal bear.head wolf.guitar wolf.head
        0:00:00.93  10000
        0:00:01.00  00000
        0:00:02.13  10000
        0:00:02.20  00000
        0:00:02.88  10000
        0:00:02.95  00000
        0:00:03.33  10000
        0:00:03.40  00000
        0:00:03.63  10000
        0:00:03.70  00000

        """,
    }
  })
}

test "a gesture is too quick after one that was kept before its turn" with scenarios {
  show = """
    part a 4/beat
      bear.kick XX.. X-x. | oxX. ox..
    play 100bpm a
    """
  with_show(duo, show, () => {
    expect run_command("record stage show") == CommandResult {
      exit_code: 1,
      stdout: """
        0:00:01.00  line 2     bear.kick down      on the beat: opened 70 ms ahead
        0:00:01.15  line 2     bear.kick down      too quick: its cylinder needs 10 ms more
        0:00:01.60  line 2     bear.kick down      on the beat: opened 70 ms ahead
        0:00:01.90  line 2     bear.kick down      too quick: its cylinder needs 10 ms more
        0:00:02.20  line 2     bear.kick down      on the beat: opened 70 ms ahead
        0:00:02.35  line 2     bear.kick down      gave way: to bear.kick at 0:00:02.50
        0:00:02.50  line 2     bear.kick down      on the beat: opened 70 ms ahead
        0:00:02.80  line 2     bear.kick down      gave way: to bear.kick at 0:00:02.95
        0:00:02.95  line 2     bear.kick down      on the beat: opened 70 ms ahead
        Gestures: 5 on the beat, 2 too quick, 2 gave way
        Accents: 3 of 4 on the beat
        Ornaments: 1 of 2 on the beat
        Tape: 0:00:03.40 long, in 31 bytes
        Played: 5 moves from the tape and 0 idle, all at rest by 0:00:03.40
        Air: the tank was 100% full at its lowest
        Interlock: 0 moves held back

        """,
    }
  })
}

test "a gesture gives way to the first accent that it would collide with" with scenarios {
  show = """
    part a 2/beat
      bear.head   x--- .... .... x... .... .x..
      bear.cymbal ..X. X... .... X... .... X...
    play 120bpm a
    """
  with_show(duo, show, () => {
    expect run_command("record stage show") == CommandResult {
      exit_code: 1,
      stdout: """
        0:00:01.00  line 2     bear.head bowed     gave way: to bear.cymbal at 0:00:01.50
        0:00:01.50  line 3     bear.cymbal struck  on the beat: opened 130 ms ahead
        0:00:02.00  line 3     bear.cymbal struck  on the beat: opened 130 ms ahead
        0:00:04.00  line 2     bear.head bowed     gave way: to bear.cymbal at 0:00:04.00
        0:00:04.00  line 3     bear.cymbal struck  on the beat: opened 130 ms ahead
        0:00:06.00  line 3     bear.cymbal struck  on the beat: opened 130 ms ahead
        0:00:06.25  line 2     bear.head bowed     blocked: bear.cymbal is in the way
        Gestures: 2 gave way, 4 on the beat, 1 blocked
        Accents: 4 of 4 on the beat
        Tape: 0:00:07.00 long, in 30 bytes
        Played: 4 moves from the tape and 0 idle, all at rest by 0:00:07.00
        Air: the tank was 100% full at its lowest
        Interlock: 0 moves held back

        """,
    }
  })
}

test "an ornament gives way to its support's own gesture" with scenarios {
  show = """
    part a 2/beat
      wolf.guitar o-.. .... .... o... .... ....
      wolf.head   .... x... .... .... .... ...x
    play 120bpm a
    """
  with_show(duo, show, () => {
    expect run_command("record stage show --problems") == CommandResult {
      stdout: """
        0:00:01.00  line 2     wolf.guitar high    gave way: to wolf.head at 0:00:02.00
        Gestures: 1 gave way, 3 on the beat
        Ornaments: 1 of 2 on the beat
        Tape: 0:00:07.07 long, in 34 bytes
        Played: 4 moves from the tape and 0 idle, all at rest by 0:00:07.07
        Air: the tank was 100% full at its lowest
        Interlock: 0 moves held back

        """,
    }
  })
}

test "a hold that gave way is in nobody's way" with scenarios {
  show = """
    part a 4/beat
      bear.kick ..x- ---- | .... ....
      bear.kick ...x .... | .... ....
      bear.kick .... ..X. | .... o...
    play 100bpm a
    """
  with_show(duo, show, () => {
    expect run_command("record stage show") == CommandResult {
      exit_code: 1,
      stdout: """
        0:00:01.30  line 2     bear.kick down      gave way: to bear.kick at 0:00:01.90
        0:00:01.45  line 3     bear.kick down      on the beat: opened 70 ms ahead
        0:00:01.90  line 4     bear.kick down      on the beat: opened 70 ms ahead
        0:00:02.80  line 4     bear.kick down      on the beat: opened 70 ms ahead
        Gestures: 1 gave way, 3 on the beat
        Accents: 1 of 1 on the beat
        Ornaments: 1 of 1 on the beat
        Tape: 0:00:03.40 long, in 28 bytes
        Played: 3 moves from the tape and 0 idle, all at rest by 0:00:03.40
        Air: the tank was 100% full at its lowest
        Interlock: 0 moves held back

        """,
    }
  })
}

test "a capital O is refused" with scenarios {
  with_show(duo, "part a 4/beat\nbear.kick X-.. o-..\nbear.cymbal O... ....\nplay 100bpm a", () => {
    expect run_command("record stage show")
      == refused("show:3: a row can only have X, x, o, -, . and |")
  })
}
