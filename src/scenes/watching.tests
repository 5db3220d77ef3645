// Shows that are watched to their end.
import tasks
import server/scenarios { run_command, start_command }
import ../main { bear, bow, with_show }

test "watching takes as long as the show, and ends with the same summary" with scenarios {
  with_show(bear, bow, () => {
    _ = run_command("record stage show -o tape")
    summary = run_command("play stage tape").stdout
    start = Clock.monotonic()
    watched = run_command("play stage tape --watch")
    expect 8s <= Clock.monotonic() - start < 8.5s
    expect watched.stdout.contains("██████ head\n██████ hat") and watched.stdout.ends_with(summary)
  })
}

test "resizing the terminal doesn't stop the show" with scenarios {
  with_show(bear, bow, () => {
    _ = run_command("record stage show -o tape")
    process = start_command("play stage tape --watch", has_terminal: true)
    _ = tasks.sleep(5s)
    process.resize(100, 30)
    expect process.wait_for_exit(4s) == 0 and not process.terminal_output().contains("Stopped")
  })
}
