// Stages with `disable` lines.
import server/scenarios { CommandResult, read_file_bytes, run_command, write_file }
import ../main { bear, bow, drum_kit, duo, refused, with_show }

const drummer = drum_kit + "limb bear.lids open shut out 50ms back 60ms hose 30ms air 2ml\n"

const no_cymbal = drummer + "disable bear.cymbal\n"

test "a disabled limb's gestures are reported, and left off the tape" with scenarios {
  show = """
    part a 2/beat
      bear.kick   X.x. X.x.
      bear.cymbal X... xx..
    play 120bpm a
    """
  with_show(no_cymbal, show, () => {
    expect run_command("record stage show -o tape") == CommandResult {
      exit_code: 1,
      stdout: """
        0:00:01.00  line 2     bear.kick down      on the beat: opened 70 ms ahead
        0:00:01.00  line 3     bear.cymbal struck  disabled: its valve stays shut
        0:00:01.50  line 2     bear.kick down      on the beat: opened 70 ms ahead
        0:00:02.00  line 2     bear.kick down      on the beat: opened 70 ms ahead
        0:00:02.00  line 3     bear.cymbal struck  disabled: its valve stays shut
        0:00:02.25  line 3     bear.cymbal struck  disabled: its valve stays shut
        0:00:02.50  line 2     bear.kick down      on the beat: opened 70 ms ahead
        Gestures: 4 on the beat, 3 disabled
        Accents: 2 of 3 on the beat
        Tape: 0:00:03.00 long, in 27 bytes
        Played: 4 moves from the tape and 0 idle, all at rest by 0:00:03.00
        Air: the tank was 100% full at its lowest
        Interlock: 0 moves held back

        """,
    }

    expect run_command("bits stage tape") == CommandResult {
      stdout: """
        # bear.kick bear.cymbal bear.head bear.lids
        0:00:00.93  1000
        0:00:01.00  0000
        0:00:01.43  1000
        0:00:01.50  0000
        0:00:01.93  1000
        0:00:02.00  0000
        0:00:02.43  1000
        0:00:02.50  0000

        """,
    }
  })
}

test "a disabled limb's accent is in nobody's way" with scenarios {
  show = """
    part bow 2/beat
      bear.cymbal X... ....
      bear.head   .x-- ....
    play 120bpm bow
    """
  with_show(no_cymbal, show, () => {
    expect run_command("record stage show") == CommandResult {
      exit_code: 1,
      stdout: """
        0:00:01.00  line 2     bear.cymbal struck  disabled: its valve stays shut
        0:00:01.25  line 3     bear.head bowed     on the beat: opened 330 ms ahead
        Gestures: 1 disabled, 1 on the beat
        Accents: 0 of 1 on the beat
        Tape: 0:00:03.00 long, in 25 bytes
        Played: 1 move from the tape and 0 idle, all at rest by 0:00:03.00
        Air: the tank was 100% full at its lowest
        Interlock: 0 moves held back

        """,
    }
  })
}

test "an unknown limb can't be disabled" with scenarios {
  show = """
    part a 2/beat
      bear.kick   x.x. x.x.
      bear.cymbal x... o...
    play 120bpm a
    """
  with_show(drummer + "disable bear.tail\n", show, () => {
    expect run_command("record stage show") == refused("stage:7: there's no limb bear.tail")
  })
}

test "a limb whose support is disabled is blocked, and is in nobody's way" with scenarios {
  with_show(bear + "disable head", "part a 4/beat\nhat X---\narm .x..\nplay 60bpm a", () => {
    result = run_command("record stage show")
    expect result.exit_code == 1
    expect result.stdout.lines()[..3] == [
      "0:00:01.00  line 2     hat tipped  blocked: head is in the way",
      "0:00:01.25  line 3     arm down    on the beat: opened 130 ms ahead",
      "Gestures: 1 blocked, 1 on the beat",
    ]
  })
}

test "a stage with a disabled support is accepted, and its leaner stays still" with scenarios {
  show = "part a 1/beat\nwolf.guitar x...\nplay 60bpm a"
  with_show(duo + "disable wolf.head", show, () => {
    result = run_command("record stage show")
    expect result.exit_code == 1 and result.stdout.contains("Played: 0 moves")
    expect result.stdout.starts_with(
      "0:00:01.00  line 2     wolf.guitar high    blocked: wolf.head is in the way\n"
    )
  })
}

test "disabling the slowest limb doesn't shorten the count-in" with scenarios {
  slow = bear.replace("out 300ms", "out 2500ms") + "disable head"
  with_show(slow, "part a 1/beat\narm x\nplay 60bpm a", () => {
    expect run_command("record stage show").stdout.starts_with("0:00:03.00  line 2     arm down")
  })
}

test "taking a disable line out brings back the same tape and report" with scenarios {
  with_show(bear, bow, () => {
    before = (run_command("record stage show -o tape"), read_file_bytes("tape"))
    write_file("stage", bear + "disable {each("arm", "head", "hat")}")
    expect run_command("record stage show -o tape").exit_code == 1
    expect read_file_bytes("tape") != before.1

    // The tape that was made meanwhile still plays after the repair.
    write_file("stage", bear)
    expect run_command("play stage tape").exit_code == 0
    expect (run_command("record stage show -o tape"), read_file_bytes("tape")) == before
  })
}

test "a disabled limb doesn't blink, and disabled ornaments leave the exit code 0" with scenarios {
  lines = """
    disable bear.lids
    idle bear.lids every 2s hold 60ms
    disable bear.cymbal
    disable bear.lids
    """
  show = """
    part a 1/beat
      bear.kick   x.x.
      bear.cymbal .o..
    play 60bpm a*3
    """
  with_show(drummer + lines, show, () => {
    expect run_command("record stage show --problems") == CommandResult {
      stdout: """
        0:00:02.00  line 3     bear.cymbal struck  disabled: its valve stays shut
        0:00:06.00  line 3     bear.cymbal struck  disabled: its valve stays shut
        0:00:10.00  line 3     bear.cymbal struck  disabled: its valve stays shut
        Gestures: 6 on the beat, 3 disabled
        Ornaments: 0 of 3 on the beat
        Tape: 0:00:13.00 long, in 29 bytes
        Played: 6 moves from the tape and 0 idle, all at rest by 0:00:13.00
        Air: the tank was 100% full at its lowest
        Interlock: 0 moves held back

        """,
    }
  })
}

test "an earlier tape plays without a disabled limb's moves, but still has them" with scenarios {
  show = """
    part a 2/beat
      bear.kick   x.x. x.x.
      bear.cymbal x... o...
    play 120bpm a
    """
  with_show(drummer, show, () => {
    write_file("broken", no_cymbal)
    expect run_command("record stage show -o tape --worn broken") == CommandResult {
      exit_code: 1,
      stdout: """
        0:00:01.00  line 2     bear.kick down      on the beat: opened 70 ms ahead
        0:00:01.00  line 3     bear.cymbal struck  missed: it couldn't set off in time
        0:00:01.50  line 2     bear.kick down      on the beat: opened 70 ms ahead
        0:00:02.00  line 2     bear.kick down      on the beat: opened 70 ms ahead
        0:00:02.00  line 3     bear.cymbal struck  missed: it couldn't set off in time
        0:00:02.50  line 2     bear.kick down      on the beat: opened 70 ms ahead
        Gestures: 4 on the beat, 2 missed
        Ornaments: 0 of 1 on the beat
        Tape: 0:00:03.00 long, in 32 bytes
        Played: 4 moves from the tape and 0 idle, all at rest by 0:00:03.00
        Air: the tank was 100% full at its lowest
        Interlock: 0 moves held back

        """,
    }

    expect run_command("play broken tape") == CommandResult {
      stdout: """
        Played: 4 moves from the tape and 0 idle, all at rest by 0:00:03.00
        Air: the tank was 100% full at its lowest
        Interlock: 0 moves held back

        """,
    }

    expect run_command("bits broken tape") == CommandResult {
      stdout: """
        # bear.kick bear.cymbal bear.head bear.lids
        0:00:00.87  0100
        0:00:00.93  1100
        0:00:01.00  0000
        0:00:01.43  1000
        0:00:01.50  0000
        0:00:01.87  0100
        0:00:01.93  1100
        0:00:02.00  0000
        0:00:02.43  1000
        0:00:02.50  0000

        """,
    }
  })
}

test "on an earlier tape, a limb whose support is disabled is held back" with scenarios {
  with_show(bear, bow, () => {
    write_file("broken", bear + "disable head")
    recorded = run_command("record stage show -o tape --worn broken --problems")
    expect recorded.stdout.starts_with(
      "0:00:04.00  line 3     hat tipped  missed: it couldn't set off in time\n"
    )

    expect run_command("play broken tape") == CommandResult {
      exit_code: 1,
      stdout: """
        Played: 2 moves from the tape and 0 idle, all at rest by 0:00:08.00
        Air: the tank was 97% full at its lowest
        Interlock: 1 move held back

        """,
    }
  })
}
