#!/usr/bin/env python3
"""Runs the built program on a four-hour evening, in which no song is played twice."""
import filecmp
import os
import random
import re
import subprocess
import time

HERE = os.path.dirname(os.path.abspath(__file__))
STAGE = os.path.join(HERE, "..", "examples", "critters.stage")
rng = random.Random(1)


def row(steps, gap, density, longest_hold=0):
    """Returns a random row whose gestures are at least `gap` steps apart, and don't overrun it."""
    text = ""
    while len(text) + gap + longest_hold <= steps:
        if rng.random() < density:
            text += "x" + "-" * rng.randint(0, longest_hold) + "." * (gap - 1)
        else:
            text += ".."
    return text.ljust(steps, ".")


def part(name, singer, dancer):
    """Eight bars, in which the instruments repeat a two-bar groove and the singer never repeats."""
    rows = {limb: row(32, 2, 0.4) * 4 for limb in ["bear.kick", "bear.snare", "wolf.strum"]}
    rows.update({limb: row(32, 4, 0.5) * 4 for limb in ["bear.cymbal", "gator.left", "gator.right"]})
    rows[singer] = row(128, 2, 0.7, longest_hold=2)
    rows[dancer] = row(128, 16, 0.1, longest_hold=8)
    return f"part {name} 4/beat\n" + "".join(f"{limb} {text}\n" for limb, text in rows.items())


def evening():
    text, seconds, song = "", 0, 0
    while seconds < 4 * 3600:
        song += 1
        text += part(f"verse{song}", "hen.beak", "gator.tail")
        text += part(f"chorus{song}", "wolf.jaw", "hen.wings")
        text += part(f"bridge{song}", "hen.beak", "wolf.guitar")
        order = "verse verse chorus verse chorus bridge chorus chorus".split()
        tempo, pause = rng.randint(88, 132), rng.randint(20, 90)
        text += f"play {tempo}bpm {' '.join(f'{name}{song}' for name in order)}\npause {pause}s\n"
        seconds += len(order) * 32 * 60 / tempo + pause
    return text


with open("evening.show", "w") as file:
    file.write(evening())


def band(*arguments):
    run = subprocess.run([os.environ["PROGRAM"], *arguments], capture_output=True, text=True)
    assert run.stderr == "", run.stderr
    return run


recorded = band("record", STAGE, "evening.show", "-o", "evening.tape")
size = os.path.getsize("evening.tape")
assert size <= 36 * 1024, f"the tape takes {size} bytes"

# The fastest songs are a little too much for the wolf's arm, and the busiest for the compressor.
assert recorded.returncode == 1
kinds = re.findall(r"^\d.*  ([a-z ]+): ", recorded.stdout, re.MULTILINE)
assert set(kinds) == {"on the beat", "too quick", "short of air"}, set(kinds)
assert len(kinds) > 100_000 and len(kinds) - kinds.count("on the beat") < 50

played = band("play", STAGE, "evening.tape")
assert played.returncode == 0 and recorded.stdout.endswith(played.stdout), played.stdout


def with_marks(script, change):
    """Returns the script with `change` applied to each gesture in its rows, hold and all."""
    return re.sub(
        r"^( *\w+\.\w+ )(.*)",
        lambda row: row[1] + re.sub("[Xxo]-*", lambda mark: change(mark[0]), row[2]),
        script,
        flags=re.MULTILINE,
    )


# For four hours without a pause, this chorus asks a little more than the compressor can give.
with open(os.path.join(HERE, "..", "examples", "birthday.show")) as file:
    parts = file.read().split("\nplay ")[0]
with open("chorus.show", "w") as file:
    file.write(with_marks(parts, lambda mark: "x" + mark[1:]) + "\nplay 120bpm chorus*3600\n")
totals = band("record", STAGE, "chorus.show", "--problems").stdout.splitlines()[-5]
counts = re.fullmatch(r"Gestures: (\d+) on the beat, (\d+) short of air", totals)
assert counts and int(counts[2]) < int(counts[1]) / 10, totals

# For five hours, the drum asks six times what the compressor can give, and the singer never stops.
with open("duo.stage", "w") as file:
    file.write("""air tank 2000ml compressor 200ml/s
        limb drum up down out 100ms back 100ms hose 0ms air 300ml
        limb jaw shut open out 40ms back 40ms hose 0ms air 5ml
        limb neck down up out 300ms back 300ms hose 0ms air 200ml
        clash jaw open neck down""")
with open("duo.show", "w") as file:
    file.write("part a 1/beat\ndrum x\njaw x\nplay 120bpm a*35998")
start = time.monotonic()
problems = band("record", "duo.stage", "duo.show", "--problems").stdout
assert time.monotonic() - start < 30, "an evening should be recorded in seconds"
assert "jaw" not in problems and 30_000 < problems.count("drum down  short of air") < 31_000

# Noise can't be compressed, so its tape is reported as too big.
with open("noise.show", "w") as file:
    notes = ("x" + "-" * rng.randrange(8) + "." * rng.randrange(10, 18) for _ in range(80_000))
    file.write(f"part noise 100/beat\nhen.beak {''.join(notes)}\nplay 60bpm noise\n")
noise = band("record", STAGE, "noise.show", "--problems")
assert noise.stdout.startswith("Gestures: 80000 on the beat\n"), noise.stdout
assert noise.returncode == 1 and "over its budget of 49,152" in noise.stdout, noise.stdout

# It's still too big if a pause makes the script five hours long, and the count-in takes it over.
with open("noise.show") as file:
    steps = len(file.read().split()[4])
with open("noise.show", "a") as file:
    file.write(f"pause {5 * 3600_000 - 10 * steps}ms\n")
noise = band("record", STAGE, "noise.show", "--problems")
assert re.search("Tape: 5:00:01.00 long, .* over its budget of 49,154", noise.stdout), noise.stdout
assert noise.returncode == 1

# The evening has all three ranks, and a compressor that's too small even for the accents.
with open(STAGE) as source, open("tired.stage", "w") as file:
    file.write(source.read().replace("550ml/s", "200ml/s"))
with open("evening.show") as file:
    ranked = with_marks(file.read(), lambda mark: rng.choice("XXxo") + mark[1:])

higher = set()
for ranks in ["X", "Xx", "Xxo"]:
    with open("ranked.show", "w") as file:
        file.write(with_marks(ranked, lambda mark: mark if mark[0] in ranks else "." * len(mark)))
    start = time.monotonic()
    report = band("record", "tired.stage", "ranked.show").stdout
    assert time.monotonic() - start < 30, "an evening should be recorded in seconds"
    assert " short of air" in report and "Interlock: 0 moves held back" in report

    # A lower rank never costs a higher one its beat.
    landed = set(re.findall(r"^(\S+ +line \d+) .* on the beat: ", report, re.MULTILINE))
    assert higher < landed, sorted(higher - landed)[:10]
    higher = landed

# With the cymbal disabled, that evening is recorded as if its rows were blank.
with open("tired.stage") as source, open("broken.stage", "w") as file:
    file.write(source.read() + "disable bear.cymbal\n")
with open("blank.show", "w") as file:
    file.write(re.sub(r"(?<=^bear\.cymbal ).*", lambda row: "." * len(row[0]), ranked, flags=re.M))

broken = band("record", "broken.stage", "ranked.show", "-o", "broken.tape").stdout.splitlines()
blank = band("record", "tired.stage", "blank.show", "-o", "blank.tape").stdout.splitlines()
assert filecmp.cmp("broken.tape", "blank.tape", shallow=False)

others = [line for line in broken[:-7] if not line.endswith("disabled: its valve stays shut")]
assert len(others) < len(broken) - 7 and others == blank[:-7] and broken[-4:] == blank[-4:]
