// Stopping a show, by `--stop-at`, a signal or a lost output.
import tasks
import unix
import server/scenarios { CommandResult, run_command, start_command }
import ../main { bear, blinking_wolf, bow, solo, with_show }

test "a stop sends the hat home before the head that supports it" with scenarios {
  with_show(bear, bow, () => {
    _ = run_command("record stage show -o tape")
    expect run_command("play stage tape --stop-at 3.95s") == CommandResult {
      stdout: """
        Stopped at 0:00:03.95
          0:00:04.00 to 0:00:04.10  hat on
          0:00:04.10 to 0:00:04.40  head level
        Played: 4 moves from the tape and 0 idle, all at rest by 0:00:04.40
        Air: the tank was 95% full at its lowest
        Interlock: 0 moves held back

        """,
    }

    expect run_command("play stage tape --stop-at 1h") == run_command("play stage tape")
    expect run_command("play stage tape --stop-at -1s").exit_code == 2
  })
}

// Whether the output lists a stop from the middle of the bow, and ends with every limb at rest.
fn lists_safe_stop(output: Str) -> Bool {
  (_, some(ending)) = output.cut_text("Stopped at") else return false
  lines = ending.lines()
  lines[1].ends_with("hat on") and lines[2].ends_with("head level") and lines[3].contains("at rest")
}

test "a signal sends the limbs home in a safe order before the program ends" with scenarios {
  signal: unix.SignalKind = each(:int, :term, :hup, :quit, :tstp, :usr1, :alrm)
  with_show(bear, bow, () => {
    _ = run_command("record stage show -o tape")
    process = start_command("play stage tape --watch", has_terminal: true)
    _ = tasks.sleep(5s)
    process.signal(signal)

    // A second one doesn't cut the stop short.
    _ = tasks.sleep(250ms)
    process.signal(signal)
    expect process.wait_for_exit(1s) == 128 + signal.number
    expect lists_safe_stop(process.terminal_output())
  })
}

test "a flood of signals doesn't hurry the limbs home" with scenarios {
  with_show(bear, bow, () => {
    _ = run_command("record stage show -o tape")
    process = start_command("play stage tape --watch", has_terminal: true)
    _ = tasks.sleep(5s)

    // The hat and the head take 400 ms to get home.
    for _ in 0..300 {
      expect process.exit_code() is none
      process.signal(:int)
      _ = tasks.sleep(1ms)
    }

    expect process.wait_for_exit(1s) == 130 and lists_safe_stop(process.terminal_output())
  })
}

test "a closed output sends the limbs home, and the stop is listed as an error" with scenarios {
  with_show(bear, bow, () => {
    _ = run_command("record stage show -o tape")
    process = start_command("play stage tape --watch")
    _ = tasks.sleep(5s)
    process.close_output()
    expect process.wait_for_exit(1s) == 3 and lists_safe_stop(process.stderr())
  })
}

test "a stop lets a stroke finish, and then sends its limb and its support home" with scenarios {
  with_show(blinking_wolf, solo, () => {
    _ = run_command("record stage show -o tape")
    expect run_command("play stage tape --stop-at 750ms") == CommandResult {
      stdout: """
        Stopped at 0:00:00.75
          0:00:01.00 to 0:00:01.48  wolf.guitar low
          0:00:01.48 to 0:00:01.80  wolf.head level
        Played: 2 moves from the tape and 0 idle, all at rest by 0:00:01.80
        Air: the tank was 100% full at its lowest
        Interlock: 0 moves held back

        """,
    }
  })
}
