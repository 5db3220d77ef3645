#!/usr/bin/env python3
"""Takes a real terminal or pipe away from a show that's being watched, while two limbs are out."""
import fcntl
import os
import pty
import signal
import subprocess
import termios

PROGRAM = os.environ["PROGRAM"]

with open("stage", "w") as file:
    file.write("""air tank 2000ml compressor 500ml/s
limb head level bowed out 300ms back 300ms hose 0ms air 100ml
limb hat on tipped out 100ms back 100ms hose 0ms air 100ml
clash hat tipped head level
""")
with open("show", "w") as file:
    file.write("part a 1/beat\nhat x" + "-" * 300 + "\nplay 60bpm a\n")
subprocess.run([PROGRAM, "record", "stage", "show", "-o", "tape"], check=True, capture_output=True)


def watch(reader, writer, **options):
    """Starts the show, and returns once the hat is tipped."""
    command = [PROGRAM, "play", "stage", "tape", "--watch"]
    process = subprocess.Popen(command, stdout=writer, stderr=subprocess.PIPE, text=True, **options)
    os.close(writer)
    seen = b""
    while "██████ hat".encode() not in seen:
        more = os.read(reader, 4096)
        assert more, "the show ended before the hat was tipped"
        seen += more
    return process


def expect_safe_stop(process, exit_code):
    try:
        lines = process.communicate(timeout=60)[1].splitlines()
    finally:
        process.kill()
    assert process.returncode == exit_code, (process.returncode, lines)
    assert lines[0].startswith("Stopped at"), lines
    assert lines[1].endswith("hat on") and lines[2].endswith("head level"), lines


def adopt_terminal():
    signal.signal(signal.SIGHUP, signal.SIG_DFL)  # The tests may be running under nohup.
    fcntl.ioctl(1, termios.TIOCSCTTY, 0)


# Closing a terminal both hangs up and makes every write fail.
reader, writer = pty.openpty()
process = watch(reader, writer, start_new_session=True, preexec_fn=adopt_terminal)
os.close(reader)
expect_safe_stop(process, -signal.SIGHUP)

reader, writer = os.pipe()
process = watch(reader, writer)
os.close(reader)
expect_safe_stop(process, 3)

# This reader stays, but reads no more. A small pipe fills sooner.
reader, writer = os.pipe()
fcntl.fcntl(writer, fcntl.F_SETPIPE_SZ, 4096)
expect_safe_stop(watch(reader, writer), 3)

# Ctrl-S holds up a terminal's output.
reader, writer = pty.openpty()
process = watch(reader, writer)
os.write(reader, b"\x13")
expect_safe_stop(process, 3)
