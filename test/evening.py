#!/usr/bin/env python3
"""Runs the built program on shows that last for hours, to check its tapes' size, its speed, and
what it does with too little air, with ranks and with a disabled limb.

Each check stands alone, in a folder of its own. To run just some of them, name them:

    PROGRAM=tmp/band test/evening.py check_evening check_noise
"""
import collections
import functools
import os
import pathlib
import random
import re
import subprocess
import sys
import tempfile
import time

PROGRAM = os.path.abspath(os.environ["PROGRAM"])
EXAMPLES = pathlib.Path(__file__).resolve().parent.parent / "examples"
CRITTERS = (EXAMPLES / "critters.stage").read_text()

# This compressor is too small even for the ranked evening's accents.
TIRED = CRITTERS.replace("550ml/s", "200ml/s")

MAX_SECONDS = 30


def row(rng, steps, gap, density, longest_hold=0):
    """Returns a random row whose gestures are at least `gap` steps apart, and don't overrun it."""
    text = ""
    while len(text) + gap + longest_hold <= steps:
        if rng.random() < density:
            text += "x" + "-" * rng.randint(0, longest_hold) + "." * (gap - 1)
        else:
            text += ".."
    return text.ljust(steps, ".")


def part(rng, name, singer, dancer):
    """Eight bars, in which the instruments repeat a two-bar groove and the singer never repeats."""
    rows = {limb: row(rng, 32, 2, 0.4) * 4 for limb in ["bear.kick", "bear.snare", "wolf.strum"]}
    for limb in ["bear.cymbal", "gator.left", "gator.right"]:
        rows[limb] = row(rng, 32, 4, 0.5) * 4
    rows[singer] = row(rng, 128, 2, 0.7, longest_hold=2)
    rows[dancer] = row(rng, 128, 16, 0.1, longest_hold=8)
    return f"part {name} 4/beat\n" + "".join(f"{limb} {text}\n" for limb, text in rows.items())


def songs(rng):
    """Returns four hours of songs, none of which is played twice."""
    text, seconds, song = "", 0, 0
    while seconds < 4 * 3600:
        song += 1
        text += part(rng, f"verse{song}", "hen.beak", "gator.tail")
        text += part(rng, f"chorus{song}", "wolf.jaw", "hen.wings")
        text += part(rng, f"bridge{song}", "hen.beak", "wolf.guitar")
        order = "verse verse chorus verse chorus bridge chorus chorus".split()
        tempo, pause = rng.randint(88, 132), rng.randint(20, 90)
        text += f"play {tempo}bpm {' '.join(f'{name}{song}' for name in order)}\npause {pause}s\n"
        seconds += len(order) * 32 * 60 / tempo + pause
    return text


def with_marks(script, change):
    """Returns the script with `change` applied to each gesture in its rows, hold and all."""
    return re.sub(
        r"^( *\w+\.\w+ )(.*)",
        lambda row: row[1] + re.sub("[Xxo]-*", lambda mark: change(mark[0]), row[2]),
        script,
        flags=re.MULTILINE,
    )


Shows = collections.namedtuple("Shows", "evening noise_row ranked_evening")


@functools.cache
def random_shows():
    """Draws them all in one order, so that they're the same whichever checks are run."""
    rng = random.Random(1)
    evening = songs(rng)
    notes = ("x" + "-" * rng.randrange(8) + "." * rng.randrange(10, 18) for _ in range(80_000))
    noise_row = "".join(notes)
    ranked_evening = with_marks(evening, lambda mark: rng.choice("XXxo") + mark[1:])
    return Shows(evening, noise_row, ranked_evening)


def band(*arguments):
    run = subprocess.run([PROGRAM, *arguments], capture_output=True, text=True)
    assert run.stderr == "", run.stderr
    return run


class Recording:
    """Runs `record` on a stage's text and a script's, and leaves the files stage, show and tape."""

    def __init__(self, stage, show, *options):
        pathlib.Path("stage").write_text(stage)
        pathlib.Path("show").write_text(show)
        start = time.monotonic()
        run = band("record", "stage", "show", "-o", "tape", *options)
        self.seconds = time.monotonic() - start
        self.exit_code = run.returncode
        self.report = run.stdout
        self.tape = pathlib.Path("tape").read_bytes()

        # A gesture's line begins with its time. The summary's are kept by title, such as "Tape".
        lines = run.stdout.splitlines()
        self.gestures = [line for line in lines if line[0].isdigit()]
        self.summary = dict(line.split(": ", 1) for line in lines[len(self.gestures) :])

    def expect_quick(self):
        assert self.seconds < MAX_SECONDS, "an evening should be recorded in seconds"


def check_evening():
    """A four-hour evening fits in 36 KB, nearly all of it lands, and its tape plays the same."""
    recorded = Recording(CRITTERS, random_shows().evening)
    assert len(recorded.tape) <= 36 * 1024, f"the tape takes {len(recorded.tape)} bytes"

    # The fastest songs are a bit too much for the wolf's arm, and the busiest for the compressor.
    assert recorded.exit_code == 1
    kinds = re.findall(r"^\d.*  ([a-z ]+): ", recorded.report, re.MULTILINE)
    assert set(kinds) == {"on the beat", "too quick", "short of air"}, set(kinds)
    assert len(kinds) > 100_000 and len(kinds) - kinds.count("on the beat") < 50

    played = band("play", "stage", "tape")
    assert played.returncode == 0 and recorded.report.endswith(played.stdout), played.stdout


def check_endless_chorus():
    """Little is left out of four hours that ask a little more than the compressor can give."""
    parts = (EXAMPLES / "birthday.show").read_text().split("\nplay ")[0]
    show = with_marks(parts, lambda mark: "x" + mark[1:]) + "\nplay 120bpm chorus*3600\n"
    totals = Recording(CRITTERS, show, "--problems").summary["Gestures"]
    counts = re.fullmatch(r"(\d+) on the beat, (\d+) short of air", totals)
    assert counts and int(counts[2]) < int(counts[1]) / 10, totals


def check_singer():
    """The singer never stops in five hours, though the drum asks six times the air there is."""
    stage = """air tank 2000ml compressor 200ml/s
        limb drum up down out 100ms back 100ms hose 0ms air 300ml
        limb jaw shut open out 40ms back 40ms hose 0ms air 5ml
        limb neck down up out 300ms back 300ms hose 0ms air 200ml
        clash jaw open neck down"""
    recorded = Recording(stage, "part a 1/beat\ndrum x\njaw x\nplay 120bpm a*35998", "--problems")
    recorded.expect_quick()
    assert "jaw" not in recorded.report
    assert 30_000 < recorded.report.count("drum down  short of air") < 31_000


def noise():
    """Returns a script that can't be compressed. Each of its steps lasts 10 ms."""
    return f"part noise 100/beat\nhen.beak {random_shows().noise_row}\nplay 60bpm noise\n"


def check_noise():
    """A tape that's over its budget is reported, though every gesture lands."""
    recorded = Recording(CRITTERS, noise(), "--problems")
    assert recorded.report.startswith("Gestures: 80000 on the beat\n"), recorded.report
    assert "over its budget of 49,152" in recorded.summary["Tape"], recorded.report
    assert recorded.exit_code == 1


def check_five_hours_of_noise():
    """It's still too big if a pause makes the script five hours long, and the count-in longer."""
    pause_ms = 5 * 3600_000 - 10 * len(random_shows().noise_row)
    recorded = Recording(CRITTERS, noise() + f"pause {pause_ms}ms\n", "--problems")
    size = recorded.summary["Tape"]
    assert re.fullmatch("5:00:01.00 long, .* over its budget of 49,154", size), size
    assert recorded.exit_code == 1


def check_ranks():
    """In an evening with too little air, a lower rank never costs a higher one its beat."""
    ranked, higher = random_shows().ranked_evening, set()
    for ranks in ["X", "Xx", "Xxo"]:
        show = with_marks(ranked, lambda mark: mark if mark[0] in ranks else "." * len(mark))
        recorded = Recording(TIRED, show)
        recorded.expect_quick()
        assert " short of air" in recorded.report
        assert recorded.summary["Interlock"] == "0 moves held back"

        landed = set(re.findall(r"^(\S+ +line \d+) .* on the beat: ", recorded.report, re.M))
        assert higher < landed, sorted(higher - landed)[:10]
        higher = landed


def check_disabled_limb():
    """With the cymbal disabled, the ranked evening is recorded as if its rows were blank."""
    ranked = random_shows().ranked_evening
    no_cymbal = re.sub(r"(?<=^bear\.cymbal ).*", lambda row: "." * len(row[0]), ranked, flags=re.M)
    broken = Recording(TIRED + "disable bear.cymbal\n", ranked)
    blank = Recording(TIRED, no_cymbal)
    assert broken.tape == blank.tape

    disabled = "disabled: its valve stays shut"
    others = [line for line in broken.gestures if not line.endswith(disabled)]
    assert len(others) < len(broken.gestures) and others == blank.gestures
    for title in ["Tape", "Played", "Air", "Interlock"]:
        assert broken.summary[title] == blank.summary[title], title


CHECKS = {name: check for name, check in globals().items() if name.startswith("check_")}

for name in sys.argv[1:] or CHECKS:
    with tempfile.TemporaryDirectory() as folder:
        os.chdir(folder)
        CHECKS[name]()
