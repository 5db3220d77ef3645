// Saving a tape, and reading it back with `play` and `bits`.
import server/scenarios { CommandResult, check_all_or_nothing, read_file, run_command, write_file }
import ../main { bear, blinking_wolf, bow, refused, rush, solo, with_show }

test "a saved tape plays as it did when it was recorded" with scenarios {
  with_show(bear, bow, () => {
    recorded = run_command("record stage show -o tape")
    played = run_command("play stage tape")
    expect played.exit_code == 0 and played.stdout.starts_with("Played: 4 moves")
    expect recorded.stdout.ends_with(played.stdout)
  })
}

test "bits prints the tape, in which the head bows before the hat tips" with scenarios {
  with_show(bear, bow, () => {
    _ = run_command("record stage show -o tape")
    expect run_command("bits stage tape") == CommandResult {
      stdout: """
        # arm head hat
        0:00:00.87  100
        0:00:01.00  000
        0:00:01.87  100
        0:00:02.00  000
        0:00:03.60  010
        0:00:03.90  011
        0:00:06.00  010
        0:00:06.10  000

        """,
    }
  })
}

test "a file that isn't this stage's tape is refused" with scenarios {
  with_show(bear, bow, () => {
    _ = run_command("record stage show -o tape")
    write_file("wolf", bear.replace("hat", "ear"))
    expect run_command("play wolf tape")
      == refused("tape: the tape was made for a stage with other limbs")
    expect run_command("play stage show") == refused("show: this isn't a show tape")
  })
}

test "a tape is never saved over an input" with scenarios {
  with_show(bear, bow, () => {
    name = each("show", "./show")
    expect run_command("record stage show -o {name}")
      == refused("{name}: the tape would overwrite an input")
    expect read_file("show") == bow
    expect run_command("record stage show -o no/tape").exit_code == 3
  })
}

test "whatever fails, the saved tape is the old one or the new one" with scenarios {
  with_show(bear, bow, () => {
    write_file("rush", rush)
    _ = run_command("record stage rush -o tape")
    check_all_or_nothing("record stage show -o tape", reads: ["play stage tape"])
  })
}

test "a tape is refused even if the limb that was renamed has no moves on it" with scenarios {
  with_show(blinking_wolf, solo, () => {
    _ = run_command("record stage show -o tape")
    write_file("other", blinking_wolf.replace("lids", "eyes"))
    expect run_command("play other tape")
      == refused("tape: the tape was made for a stage with other limbs")
  })
}
