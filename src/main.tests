// These tests run the real main on a simulated machine.
import tasks
import unix
import server/scenarios {
  CommandResult, check_all_or_nothing, read_file, read_file_bytes, run_command, start_command,
  write_file,
}
import ./samples

fn with_show(stage_text: Str, show: Str, scene: fn()) {
  scenarios.run(main, autostart: false, files: [("stage", stage_text), ("show", show)], scene)
}

const bear = samples.bear_text("tank 2000ml compressor 500ml/s")

const drum_kit = """
  air tank 6000ml compressor 550ml/s
  limb bear.kick up down out 60ms back 80ms hose 10ms air 20ml
  limb bear.cymbal raised struck out 110ms back 130ms hose 20ms air 35ml
  limb bear.head level bowed out 300ms back 350ms hose 30ms air 60ml
  clash bear.head bowed bear.cymbal struck

  """

const guitarist = """
  limb wolf.guitar low high out 400ms back 450ms hose 30ms air 120ml
  limb wolf.head level back out 250ms back 280ms hose 40ms air 50ml
  clash wolf.guitar high wolf.head level

  """

const duo = drum_kit + guitarist

const drummer = drum_kit + "limb bear.lids open shut out 50ms back 60ms hose 30ms air 2ml\n"

const bow = """
  part bow 1/beat
    arm x x . . . . .
    hat . . . x - - .
  play 60bpm bow
  """

const rush = """
  part rush 4/beat
    arm  x x . .
    head . . x .
  play 60bpm rush
  """

fn refused(message: Str) -> CommandResult {
  CommandResult { exit_code: 2, stderr: "band: {message}\n" }
}

test "record reports each gesture's timing" with scenarios {
  with_show(bear, bow, () => {
    expect run_command("record stage show") == CommandResult {
      stdout: """
        0:00:01.00  line 2     arm down    on the beat: opened 130 ms ahead
        0:00:02.00  line 2     arm down    on the beat: opened 130 ms ahead
        0:00:04.00  line 3     hat tipped  on the beat: opened 100 ms ahead
        Gestures: 3 on the beat
        Tape: 0:00:08.00 long, in 33 bytes
        Played: 4 moves from the tape and 0 idle, all at rest by 0:00:08.00
        Air: the tank was 97% full at its lowest
        Interlock: 0 moves held back

        """,
    }
  })
}

test "gestures that were left out are reported, and the exit code is 1" with scenarios {
  with_show(bear, rush, () => {
    expect run_command("record stage show --problems") == CommandResult {
      exit_code: 1,
      stdout: """
        0:00:01.25  line 2     arm down    too quick: its cylinder needs 110 ms more
        0:00:01.50  line 3     head bowed  blocked: arm is in the way
        Gestures: 1 on the beat, 1 too quick, 1 blocked
        Tape: 0:00:02.00 long, in 24 bytes
        Played: 1 move from the tape and 0 idle, all at rest by 0:00:02.00
        Air: the tank was 97% full at its lowest
        Interlock: 0 moves held back

        """,
    }
  })
}

test "on a worn stage, the report shows what lands late" with scenarios {
  with_show(bear, bow, () => {
    write_file("slow", bear.replace("out 300ms", "out 400ms"))
    result = run_command("record stage show --worn slow --problems")
    expect result.exit_code == 1
      and result.stdout.lines()[..2] == [
        "0:00:04.00  line 3     hat tipped  off the beat: opened 0 ms ahead, landed 100 ms late",
        "Gestures: 2 on the beat, 1 off the beat",
      ]

    write_file("wolf", bear.replace("hat", "ear"))
    expect run_command("record stage show --worn wolf -o tape")
      == refused("wolf: the tape was made for a stage with other limbs")
    expect read_file("tape") is none
  })
}

test "an ornament that's left out is listed, but the exit code is 0" with scenarios {
  with_show(bear, "part a 4/beat\narm X o . .\nplay 60bpm a", () => {
    result = run_command("record stage show --problems")
    expect result.exit_code == 0
      and result.stdout.lines()[..4] == [
        "0:00:01.25  line 2     arm down    too quick: its cylinder needs 110 ms more",
        "Gestures: 1 on the beat, 1 too quick",
        "Accents: 1 of 1 on the beat",
        "Ornaments: 0 of 1 on the beat",
      ]
  })
}

test "on a worn stage, a late ornament isn't counted, and the exit code is 1" with scenarios {
  with_show(bear, "part a 1/beat\narm o- .\nhead .. X\nplay 60bpm a", () => {
    write_file("slow", bear.replace("out 100ms back 200ms", "out 120ms back 200ms"))
    result = run_command("record stage show --worn slow --problems")
    expect result.exit_code == 1 and result.stdout.contains("Interlock: 0 moves held back")
    expect result.stdout.lines()[1..4] == [
      "Gestures: 1 off the beat, 1 on the beat",
      "Accents: 1 of 1 on the beat",
      "Ornaments: 0 of 1 on the beat",
    ]
  })
}

test "a mistake in a file is refused, with its place" with scenarios {
  with_show(bear, bow, () => {
    write_file("empty", "")
    expect run_command("record x show") == refused("x: no such file or folder")
    expect run_command("record empty show") == refused("empty: there's no air line")
    expect run_command("record stage stage") == refused("stage:1: expected part, play or pause")
    expect run_command("record stage empty").exit_code == 0
    expect run_command("record stage").exit_code == 2
  })
}

test "a saved tape plays as it did when it was recorded" with scenarios {
  with_show(bear, bow, () => {
    recorded = run_command("record stage show -o tape")
    played = run_command("play stage tape")
    expect played.exit_code == 0 and played.stdout.starts_with("Played: 4 moves")
    expect recorded.stdout.ends_with(played.stdout)
  })
}

test "bits prints the tape, in which the head bows before the hat tips" with scenarios {
  with_show(bear, bow, () => {
    _ = run_command("record stage show -o tape")
    expect run_command("bits stage tape") == CommandResult {
      stdout: """
        # arm head hat
        0:00:00.87  100
        0:00:01.00  000
        0:00:01.87  100
        0:00:02.00  000
        0:00:03.60  010
        0:00:03.90  011
        0:00:06.00  010
        0:00:06.10  000

        """,
    }
  })
}

test "a stop sends the hat home before the head that supports it" with scenarios {
  with_show(bear, bow, () => {
    _ = run_command("record stage show -o tape")
    expect run_command("play stage tape --stop-at 3.95s") == CommandResult {
      stdout: """
        Stopped at 0:00:03.95
          0:00:04.00 to 0:00:04.10  hat on
          0:00:04.10 to 0:00:04.40  head level
        Played: 4 moves from the tape and 0 idle, all at rest by 0:00:04.40
        Air: the tank was 95% full at its lowest
        Interlock: 0 moves held back

        """,
    }

    expect run_command("play stage tape --stop-at 1h") == run_command("play stage tape")
    expect run_command("play stage tape --stop-at -1s").exit_code == 2
  })
}

test "watching takes as long as the show, and ends with the same summary" with scenarios {
  with_show(bear, bow, () => {
    _ = run_command("record stage show -o tape")
    summary = run_command("play stage tape").stdout
    start = Clock.monotonic()
    watched = run_command("play stage tape --watch")
    expect 8s <= Clock.monotonic() - start < 8.5s
    expect watched.stdout.contains("██████ head\n██████ hat") and watched.stdout.ends_with(summary)
  })
}

// Whether the output lists a stop from the middle of the bow, and ends with every limb at rest.
fn lists_safe_stop(output: Str) -> Bool {
  (_, some(ending)) = output.cut_text("Stopped at") else return false
  lines = ending.lines()
  lines[1].ends_with("hat on") and lines[2].ends_with("head level") and lines[3].contains("at rest")
}

test "a signal sends the limbs home in a safe order before the program ends" with scenarios {
  signal: unix.SignalKind = each(:int, :term, :hup, :quit, :tstp, :usr1, :alrm)
  with_show(bear, bow, () => {
    _ = run_command("record stage show -o tape")
    process = start_command("play stage tape --watch", has_terminal: true)
    _ = tasks.sleep(5s)
    process.signal(signal)

    // A second one doesn't cut the stop short.
    _ = tasks.sleep(250ms)
    process.signal(signal)
    expect process.wait_for_exit(1s) == 128 + signal.number
    expect lists_safe_stop(process.terminal_output())
  })
}

test "a flood of signals doesn't hurry the limbs home" with scenarios {
  with_show(bear, bow, () => {
    _ = run_command("record stage show -o tape")
    process = start_command("play stage tape --watch", has_terminal: true)
    _ = tasks.sleep(5s)

    // The hat and the head take 400 ms to get home.
    for _ in 0..300 {
      expect process.exit_code() is none
      process.signal(:int)
      _ = tasks.sleep(1ms)
    }

    expect process.wait_for_exit(1s) == 130 and lists_safe_stop(process.terminal_output())
  })
}

test "resizing the terminal doesn't stop the show" with scenarios {
  with_show(bear, bow, () => {
    _ = run_command("record stage show -o tape")
    process = start_command("play stage tape --watch", has_terminal: true)
    _ = tasks.sleep(5s)
    process.resize(100, 30)
    expect process.wait_for_exit(4s) == 0 and not process.terminal_output().contains("Stopped")
  })
}

test "a closed output sends the limbs home, and the stop is listed as an error" with scenarios {
  with_show(bear, bow, () => {
    _ = run_command("record stage show -o tape")
    process = start_command("play stage tape --watch")
    _ = tasks.sleep(5s)
    process.close_output()
    expect process.wait_for_exit(1s) == 3 and lists_safe_stop(process.stderr())
  })
}

test "idle gestures are played, but change neither the tape nor the timings" with scenarios {
  with_show(bear, bow, () => {
    write_file("lively", bear + "idle arm every 1s hold 0s")
    plain = run_command("record stage show -o plain").stdout.lines()[..5].join("\n")
    lively = run_command("record lively show -o tape").stdout
    expect lively.starts_with(plain) and not lively.contains(" 0 idle")
    expect read_file_bytes("tape") == read_file_bytes("plain")
  })
}

test "the interlock protects a stage that has changed since its tape was made" with scenarios {
  with_show(bear, bow, () => {
    _ = run_command("record stage show -o tape")
    write_file("slow", bear.replace("out 300ms", "out 400ms"))
    played = run_command("play slow tape")
    expect played.exit_code == 1 and played.stdout.contains("Interlock: 1 move held back")
  })
}

test "a file that isn't this stage's tape is refused" with scenarios {
  with_show(bear, bow, () => {
    _ = run_command("record stage show -o tape")
    write_file("wolf", bear.replace("hat", "ear"))
    expect run_command("play wolf tape")
      == refused("tape: the tape was made for a stage with other limbs")
    expect run_command("play stage show") == refused("show: this isn't a show tape")
  })
}

test "a tape is never saved over an input" with scenarios {
  with_show(bear, bow, () => {
    expect run_command("record stage show -o ./show")
      == refused("./show: the tape would overwrite an input")
    expect read_file("show") == bow
    expect run_command("record stage show -o no/tape").exit_code == 3
  })
}

test "whatever fails, the saved tape is the old one or the new one" with scenarios {
  with_show(bear, bow, () => {
    write_file("rush", rush)
    _ = run_command("record stage rush -o tape")
    check_all_or_nothing("record stage show -o tape", reads: ["play stage tape"])
  })
}

test "a reader that goes away ends the tool with 141" with scenarios {
  with_show(bear, bow, () => {
    process = start_command("record stage show")
    process.close_output()
    expect process.wait_for_exit(1m) == 141
  })
}

test "a pickup gives way to the accent after it" with scenarios {
  show = """
    part a 4/beat
      bear.kick X... ...x | X... .x.x | X.x. ....
    play 100bpm a
    """
  with_show(duo, show, () => {
    expect run_command("record stage show -o tape") == CommandResult {
      exit_code: 1,
      stdout: """
        0:00:01.00  line 2     bear.kick down      on the beat: opened 70 ms ahead
        0:00:02.05  line 2     bear.kick down      gave way: to bear.kick at 0:00:02.20
        0:00:02.20  line 2     bear.kick down      on the beat: opened 70 ms ahead
        0:00:02.95  line 2     bear.kick down      on the beat: opened 70 ms ahead
        0:00:03.25  line 2     bear.kick down      gave way: to bear.kick at 0:00:03.40
        0:00:03.40  line 2     bear.kick down      on the beat: opened 70 ms ahead
        0:00:03.70  line 2     bear.kick down      on the beat: opened 70 ms ahead
        Gestures: 5 on the beat, 2 gave way
        Accents: 3 of 3 on the beat
        Tape: 0:00:04.60 long, in 31 bytes
        Played: 5 moves from the tape and 0 idle, all at rest by 0:00:04.60
        Air: the tank was 100% full at its lowest
        Interlock: 0 moves held back

        """,
    }

    expect run_command("bits stage tape") == CommandResult {
      stdout: """
        # bear.kick bear.cymbal bear.head wolf.guitar wolf.head
        0:00:00.93  10000
        0:00:01.00  00000
        0:00:02.13  10000
        0:00:02.20  00000
        0:00:02.88  10000
        0:00:02.95  00000
        0:00:03.33  10000
        0:00:03.40  00000
        0:00:03.63  10000
        0:00:03.70  00000

        """,
    }
  })
}

test "a gesture is too quick after one that was kept before its turn" with scenarios {
  show = """
    part a 4/beat
      bear.kick XX.. X-x. | oxX. ox..
    play 100bpm a
    """
  with_show(duo, show, () => {
    expect run_command("record stage show") == CommandResult {
      exit_code: 1,
      stdout: """
        0:00:01.00  line 2     bear.kick down      on the beat: opened 70 ms ahead
        0:00:01.15  line 2     bear.kick down      too quick: its cylinder needs 10 ms more
        0:00:01.60  line 2     bear.kick down      on the beat: opened 70 ms ahead
        0:00:01.90  line 2     bear.kick down      too quick: its cylinder needs 10 ms more
        0:00:02.20  line 2     bear.kick down      on the beat: opened 70 ms ahead
        0:00:02.35  line 2     bear.kick down      gave way: to bear.kick at 0:00:02.50
        0:00:02.50  line 2     bear.kick down      on the beat: opened 70 ms ahead
        0:00:02.80  line 2     bear.kick down      gave way: to bear.kick at 0:00:02.95
        0:00:02.95  line 2     bear.kick down      on the beat: opened 70 ms ahead
        Gestures: 5 on the beat, 2 too quick, 2 gave way
        Accents: 3 of 4 on the beat
        Ornaments: 1 of 2 on the beat
        Tape: 0:00:03.40 long, in 31 bytes
        Played: 5 moves from the tape and 0 idle, all at rest by 0:00:03.40
        Air: the tank was 100% full at its lowest
        Interlock: 0 moves held back

        """,
    }
  })
}

test "a gesture gives way to the first accent that it would collide with" with scenarios {
  show = """
    part a 2/beat
      bear.head   x--- .... .... x... .... .x..
      bear.cymbal ..X. X... .... X... .... X...
    play 120bpm a
    """
  with_show(duo, show, () => {
    expect run_command("record stage show") == CommandResult {
      exit_code: 1,
      stdout: """
        0:00:01.00  line 2     bear.head bowed     gave way: to bear.cymbal at 0:00:01.50
        0:00:01.50  line 3     bear.cymbal struck  on the beat: opened 130 ms ahead
        0:00:02.00  line 3     bear.cymbal struck  on the beat: opened 130 ms ahead
        0:00:04.00  line 2     bear.head bowed     gave way: to bear.cymbal at 0:00:04.00
        0:00:04.00  line 3     bear.cymbal struck  on the beat: opened 130 ms ahead
        0:00:06.00  line 3     bear.cymbal struck  on the beat: opened 130 ms ahead
        0:00:06.25  line 2     bear.head bowed     blocked: bear.cymbal is in the way
        Gestures: 2 gave way, 4 on the beat, 1 blocked
        Accents: 4 of 4 on the beat
        Tape: 0:00:07.00 long, in 30 bytes
        Played: 4 moves from the tape and 0 idle, all at rest by 0:00:07.00
        Air: the tank was 100% full at its lowest
        Interlock: 0 moves held back

        """,
    }
  })
}

test "an ornament gives way to its support's own gesture" with scenarios {
  show = """
    part a 2/beat
      wolf.guitar o-.. .... .... o... .... ....
      wolf.head   .... x... .... .... .... ...x
    play 120bpm a
    """
  with_show(duo, show, () => {
    expect run_command("record stage show --problems") == CommandResult {
      stdout: """
        0:00:01.00  line 2     wolf.guitar high    gave way: to wolf.head at 0:00:02.00
        Gestures: 1 gave way, 3 on the beat
        Ornaments: 1 of 2 on the beat
        Tape: 0:00:07.07 long, in 34 bytes
        Played: 4 moves from the tape and 0 idle, all at rest by 0:00:07.07
        Air: the tank was 100% full at its lowest
        Interlock: 0 moves held back

        """,
    }
  })
}

test "a hold that gave way is in nobody's way" with scenarios {
  show = """
    part a 4/beat
      bear.kick ..x- ---- | .... ....
      bear.kick ...x .... | .... ....
      bear.kick .... ..X. | .... o...
    play 100bpm a
    """
  with_show(duo, show, () => {
    expect run_command("record stage show") == CommandResult {
      exit_code: 1,
      stdout: """
        0:00:01.30  line 2     bear.kick down      gave way: to bear.kick at 0:00:01.90
        0:00:01.45  line 3     bear.kick down      on the beat: opened 70 ms ahead
        0:00:01.90  line 4     bear.kick down      on the beat: opened 70 ms ahead
        0:00:02.80  line 4     bear.kick down      on the beat: opened 70 ms ahead
        Gestures: 1 gave way, 3 on the beat
        Accents: 1 of 1 on the beat
        Ornaments: 1 of 1 on the beat
        Tape: 0:00:03.40 long, in 28 bytes
        Played: 3 moves from the tape and 0 idle, all at rest by 0:00:03.40
        Air: the tank was 100% full at its lowest
        Interlock: 0 moves held back

        """,
    }
  })
}

test "a capital O is refused" with scenarios {
  with_show(duo, "part a 4/beat\nbear.kick X-.. o-..\nbear.cymbal O... ....\nplay 100bpm a", () => {
    expect run_command("record stage show")
      == refused("show:3: a row can only have X, x, o, -, . and |")
  })
}

test "an ornament gives up its air to the gestures after it" with scenarios {
  stage_text = """
    air tank 460ml compressor 10ml/s
    limb bear.snare raised struck out 70ms back 90ms hose 20ms air 25ml
    limb gator.tail still swung out 300ms back 300ms hose 50ms air 200ml
    """
  show = """
    part a 4/beat
      gator.tail o... .... .... ....
      bear.snare .... ..X. X.x. x...
    play 120bpm a
    """
  with_show(stage_text, show, () => {
    expect run_command("record stage show") == CommandResult {
      stdout: """
        0:00:01.00  line 2     gator.tail swung   short of air: the compressor can't keep up
        0:00:01.75  line 3     bear.snare struck  on the beat: opened 90 ms ahead
        0:00:02.00  line 3     bear.snare struck  on the beat: opened 90 ms ahead
        0:00:02.25  line 3     bear.snare struck  on the beat: opened 90 ms ahead
        0:00:02.50  line 3     bear.snare struck  on the beat: opened 90 ms ahead
        Gestures: 1 short of air, 4 on the beat
        Accents: 2 of 2 on the beat
        Ornaments: 0 of 1 on the beat
        Tape: 0:00:03.00 long, in 28 bytes
        Played: 4 moves from the tape and 0 idle, all at rest by 0:00:03.00
        Air: the tank was 58% full at its lowest
        Interlock: 0 moves held back

        """,
    }
  })
}

const no_cymbal = drummer + "disable bear.cymbal\n"

test "a disabled limb's gestures are reported, and left off the tape" with scenarios {
  show = """
    part a 2/beat
      bear.kick   X.x. X.x.
      bear.cymbal X... xx..
    play 120bpm a
    """
  with_show(no_cymbal, show, () => {
    expect run_command("record stage show -o tape") == CommandResult {
      exit_code: 1,
      stdout: """
        0:00:01.00  line 2     bear.kick down      on the beat: opened 70 ms ahead
        0:00:01.00  line 3     bear.cymbal struck  disabled: its valve stays shut
        0:00:01.50  line 2     bear.kick down      on the beat: opened 70 ms ahead
        0:00:02.00  line 2     bear.kick down      on the beat: opened 70 ms ahead
        0:00:02.00  line 3     bear.cymbal struck  disabled: its valve stays shut
        0:00:02.25  line 3     bear.cymbal struck  disabled: its valve stays shut
        0:00:02.50  line 2     bear.kick down      on the beat: opened 70 ms ahead
        Gestures: 4 on the beat, 3 disabled
        Accents: 2 of 3 on the beat
        Tape: 0:00:03.00 long, in 27 bytes
        Played: 4 moves from the tape and 0 idle, all at rest by 0:00:03.00
        Air: the tank was 100% full at its lowest
        Interlock: 0 moves held back

        """,
    }

    expect run_command("bits stage tape") == CommandResult {
      stdout: """
        # bear.kick bear.cymbal bear.head bear.lids
        0:00:00.93  1000
        0:00:01.00  0000
        0:00:01.43  1000
        0:00:01.50  0000
        0:00:01.93  1000
        0:00:02.00  0000
        0:00:02.43  1000
        0:00:02.50  0000

        """,
    }
  })
}

test "a disabled limb's accent is in nobody's way" with scenarios {
  show = """
    part bow 2/beat
      bear.cymbal X... ....
      bear.head   .x-- ....
    play 120bpm bow
    """
  with_show(no_cymbal, show, () => {
    expect run_command("record stage show") == CommandResult {
      exit_code: 1,
      stdout: """
        0:00:01.00  line 2     bear.cymbal struck  disabled: its valve stays shut
        0:00:01.25  line 3     bear.head bowed     on the beat: opened 330 ms ahead
        Gestures: 1 disabled, 1 on the beat
        Accents: 0 of 1 on the beat
        Tape: 0:00:03.00 long, in 25 bytes
        Played: 1 move from the tape and 0 idle, all at rest by 0:00:03.00
        Air: the tank was 100% full at its lowest
        Interlock: 0 moves held back

        """,
    }
  })
}

test "an unknown limb can't be disabled" with scenarios {
  show = """
    part a 2/beat
      bear.kick   x.x. x.x.
      bear.cymbal x... o...
    play 120bpm a
    """
  with_show(drummer + "disable bear.tail\n", show, () => {
    expect run_command("record stage show") == refused("stage:7: there's no limb bear.tail")
  })
}

test "a limb whose support is disabled is blocked, and is in nobody's way" with scenarios {
  with_show(bear + "disable head", "part a 4/beat\nhat X---\narm .x..\nplay 60bpm a", () => {
    result = run_command("record stage show")
    expect result.exit_code == 1
    expect result.stdout.lines()[..3] == [
      "0:00:01.00  line 2     hat tipped  blocked: head is in the way",
      "0:00:01.25  line 3     arm down    on the beat: opened 130 ms ahead",
      "Gestures: 1 blocked, 1 on the beat",
    ]
  })
}

test "a stage with a disabled support is accepted, and its leaner stays still" with scenarios {
  show = "part a 1/beat\nwolf.guitar x...\nplay 60bpm a"
  with_show(duo + "disable wolf.head", show, () => {
    result = run_command("record stage show")
    expect result.exit_code == 1 and result.stdout.contains("Played: 0 moves")
    expect result.stdout.starts_with(
      "0:00:01.00  line 2     wolf.guitar high    blocked: wolf.head is in the way\n"
    )
  })
}

test "disabling the slowest limb doesn't shorten the count-in" with scenarios {
  slow = bear.replace("out 300ms", "out 2500ms") + "disable head"
  with_show(slow, "part a 1/beat\narm x\nplay 60bpm a", () => {
    expect run_command("record stage show").stdout.starts_with("0:00:03.00  line 2     arm down")
  })
}

test "taking a disable line out brings back the same tape and report" with scenarios {
  with_show(bear, bow, () => {
    before = (run_command("record stage show -o tape"), read_file_bytes("tape"))
    write_file("stage", bear + "disable {each("arm", "head", "hat")}")
    expect run_command("record stage show -o tape").exit_code == 1
    expect read_file_bytes("tape") != before.1

    // The tape that was made meanwhile still plays after the repair.
    write_file("stage", bear)
    expect run_command("play stage tape").exit_code == 0
    expect (run_command("record stage show -o tape"), read_file_bytes("tape")) == before
  })
}

test "a disabled limb doesn't blink, and disabled ornaments leave the exit code 0" with scenarios {
  lines = """
    disable bear.lids
    idle bear.lids every 2s hold 60ms
    disable bear.cymbal
    disable bear.lids
    """
  show = """
    part a 1/beat
      bear.kick   x.x.
      bear.cymbal .o..
    play 60bpm a*3
    """
  with_show(drummer + lines, show, () => {
    expect run_command("record stage show --problems") == CommandResult {
      stdout: """
        0:00:02.00  line 3     bear.cymbal struck  disabled: its valve stays shut
        0:00:06.00  line 3     bear.cymbal struck  disabled: its valve stays shut
        0:00:10.00  line 3     bear.cymbal struck  disabled: its valve stays shut
        Gestures: 6 on the beat, 3 disabled
        Ornaments: 0 of 3 on the beat
        Tape: 0:00:13.00 long, in 29 bytes
        Played: 6 moves from the tape and 0 idle, all at rest by 0:00:13.00
        Air: the tank was 100% full at its lowest
        Interlock: 0 moves held back

        """,
    }
  })
}

test "an earlier tape plays without a disabled limb's moves, but still has them" with scenarios {
  show = """
    part a 2/beat
      bear.kick   x.x. x.x.
      bear.cymbal x... o...
    play 120bpm a
    """
  with_show(drummer, show, () => {
    write_file("broken", no_cymbal)
    expect run_command("record stage show -o tape --worn broken") == CommandResult {
      exit_code: 1,
      stdout: """
        0:00:01.00  line 2     bear.kick down      on the beat: opened 70 ms ahead
        0:00:01.00  line 3     bear.cymbal struck  missed: it couldn't set off in time
        0:00:01.50  line 2     bear.kick down      on the beat: opened 70 ms ahead
        0:00:02.00  line 2     bear.kick down      on the beat: opened 70 ms ahead
        0:00:02.00  line 3     bear.cymbal struck  missed: it couldn't set off in time
        0:00:02.50  line 2     bear.kick down      on the beat: opened 70 ms ahead
        Gestures: 4 on the beat, 2 missed
        Ornaments: 0 of 1 on the beat
        Tape: 0:00:03.00 long, in 32 bytes
        Played: 4 moves from the tape and 0 idle, all at rest by 0:00:03.00
        Air: the tank was 100% full at its lowest
        Interlock: 0 moves held back

        """,
    }

    expect run_command("play broken tape") == CommandResult {
      stdout: """
        Played: 4 moves from the tape and 0 idle, all at rest by 0:00:03.00
        Air: the tank was 100% full at its lowest
        Interlock: 0 moves held back

        """,
    }

    expect run_command("bits broken tape") == CommandResult {
      stdout: """
        # bear.kick bear.cymbal bear.head bear.lids
        0:00:00.87  0100
        0:00:00.93  1100
        0:00:01.00  0000
        0:00:01.43  1000
        0:00:01.50  0000
        0:00:01.87  0100
        0:00:01.93  1100
        0:00:02.00  0000
        0:00:02.43  1000
        0:00:02.50  0000

        """,
    }
  })
}

test "on an earlier tape, a limb whose support is disabled is held back" with scenarios {
  with_show(bear, bow, () => {
    write_file("broken", bear + "disable head")
    recorded = run_command("record stage show -o tape --worn broken --problems")
    expect recorded.stdout.starts_with(
      "0:00:04.00  line 3     hat tipped  missed: it couldn't set off in time\n"
    )

    expect run_command("play broken tape") == CommandResult {
      exit_code: 1,
      stdout: """
        Played: 2 moves from the tape and 0 idle, all at rest by 0:00:08.00
        Air: the tank was 97% full at its lowest
        Interlock: 1 move held back

        """,
    }
  })
}

const light_arm = """
  air tank 6000ml compressor 550ml/s
  limb arm up down out 70ms back 90ms hose 20ms air 25ml
  """

test "a move counts once, though its opening and its closing both wait" with scenarios {
  with_show(light_arm, "part a 1/beat\narm xxxx\nplay 300bpm a", () => {
    write_file("worn", light_arm.replace("out 70ms", "out 80ms"))
    expect run_command("record stage show -o tape --worn worn") == CommandResult {
      exit_code: 1,
      stdout: """
        0:00:01.00  line 2     arm down  off the beat: opened 90 ms ahead, landed 10 ms late
        0:00:01.20  line 2     arm down  off the beat: opened 80 ms ahead, landed 20 ms late
        0:00:01.40  line 2     arm down  off the beat: opened 70 ms ahead, landed 30 ms late
        0:00:01.60  line 2     arm down  off the beat: opened 60 ms ahead, landed 40 ms late
        Gestures: 4 off the beat
        Tape: 0:00:01.80 long, in 27 bytes
        Played: 4 moves from the tape and 0 idle, all at rest by 0:00:01.80
        Air: the tank was 100% full at its lowest
        Interlock: 4 moves held back

        """,
    }

    expect run_command("play worn tape --stop-at 1.25s") == CommandResult {
      exit_code: 1,
      stdout: """
        Stopped at 0:00:01.25
          0:00:01.22 to 0:00:01.33  arm up
        Played: 2 moves from the tape and 0 idle, all at rest by 0:00:01.33
        Air: the tank was 100% full at its lowest
        Interlock: 2 moves held back

        """,
    }
  })
}

test "only the move that waits for a slow return is held back" with scenarios {
  with_show(light_arm, "part a 1/beat\narm x.xx\nplay 300bpm a", () => {
    write_file("worn", light_arm.replace("back 90ms", "back 100ms"))
    expect run_command("record stage show --worn worn") == CommandResult {
      exit_code: 1,
      stdout: """
        0:00:01.00  line 2     arm down  on the beat: opened 90 ms ahead
        0:00:01.40  line 2     arm down  on the beat: opened 90 ms ahead
        0:00:01.60  line 2     arm down  off the beat: opened 80 ms ahead, landed 10 ms late
        Gestures: 2 on the beat, 1 off the beat
        Tape: 0:00:01.80 long, in 27 bytes
        Played: 3 moves from the tape and 0 idle, all at rest by 0:00:01.80
        Air: the tank was 100% full at its lowest
        Interlock: 1 move held back

        """,
    }
  })
}

test "a pause lasts exactly as long as it says" with scenarios {
  show = "part a 4/beat\narm x...\nplay 120bpm a" + "\npause 125ms\nplay 120bpm a".repeat(2)
  with_show(light_arm, show, () => {
    expect run_command("record stage show") == CommandResult {
      stdout: """
        0:00:01.00  line 2     arm down  on the beat: opened 90 ms ahead
        0:00:01.63  line 2     arm down  on the beat: opened 90 ms ahead
        0:00:02.25  line 2     arm down  on the beat: opened 90 ms ahead
        Gestures: 3 on the beat
        Tape: 0:00:02.75 long, in 27 bytes
        Played: 3 moves from the tape and 0 idle, all at rest by 0:00:02.75
        Air: the tank was 100% full at its lowest
        Interlock: 0 moves held back

        """,
    }
  })
}

test "each beat and the tape's length are rounded to the nearest frame" with scenarios {
  show = "part a 1/beat\narm x\n{"play 60bpm a\npause 333ms\n".repeat(3)}play 60bpm a\npause 3ms"
  with_show(light_arm, show, () => {
    expect run_command("record stage show") == CommandResult {
      stdout: """
        0:00:01.00  line 2     arm down  on the beat: opened 90 ms ahead
        0:00:02.33  line 2     arm down  on the beat: opened 90 ms ahead
        0:00:03.67  line 2     arm down  on the beat: opened 90 ms ahead
        0:00:05.00  line 2     arm down  on the beat: opened 90 ms ahead
        Gestures: 4 on the beat
        Tape: 0:00:06.00 long, in 28 bytes
        Played: 4 moves from the tape and 0 idle, all at rest by 0:00:06.00
        Air: the tank was 100% full at its lowest
        Interlock: 0 moves held back

        """,
    }
  })
}

test "a gesture is played if the tank has air for it between the accents" with scenarios {
  stage_text = """
    air tank 1000ml compressor 200ml/s
    limb arm up down out 400ms back 400ms hose 0ms air 200ml
    """
  with_show(stage_text, "part a 1/beat\narm xxXX\nplay 60bpm a", () => {
    expect run_command("record stage show") == CommandResult {
      exit_code: 1,
      stdout: """
        0:00:01.00  line 2     arm down  on the beat: opened 400 ms ahead
        0:00:02.00  line 2     arm down  short of air: the compressor can't keep up
        0:00:03.00  line 2     arm down  on the beat: opened 400 ms ahead
        0:00:04.00  line 2     arm down  on the beat: opened 400 ms ahead
        Gestures: 3 on the beat, 1 short of air
        Accents: 2 of 2 on the beat
        Tape: 0:00:05.00 long, in 29 bytes
        Played: 3 moves from the tape and 0 idle, all at rest by 0:00:05.00
        Air: the tank was 56% full at its lowest
        Interlock: 0 moves held back

        """,
    }
  })
}

const jaw_support = """
  limb neck down up out 300ms back 300ms hose 0ms air 200ml
  clash jaw open neck down
  """

test "drum hits that are left out don't silence the singer" with scenarios {
  (more, bars) = each(("", 1), (jaw_support, 5))
  show = "part a 1/beat\ndrum xxxxxxxx\njaw xxxxxxxx\nplay 120bpm a*{bars}"
  with_show(samples.drum_and_jaw_text() + more, show, () => {
    report = run_command("record stage show").stdout
    expect report.count("jaw open   on the beat") == 8 * bars
    expect report.count("drum down  on the beat") >= 3 and report.contains("short of air")
  })
}
