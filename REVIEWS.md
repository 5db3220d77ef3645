# Reviews

## 2027-01-07, at f6c7bab
One bug was found.

### Bug: gestures are left out as `short of air` when the tape has air for them
**Input.** This stage and script:

    air tank 1000ml compressor 200ml/s
    limb arm up down out 400ms back 400ms hose 0ms air 200ml

    part a 1/beat
      arm xxXX
    play 60bpm a

**Right answer.** The first gesture is played. NOTES.md says that a gesture is only called short of
air if it would take the finished tape's tank below half, and rule 2 asks for a true reason. This
one wouldn't: with the row `x.XX`, all three land, and the tank is 56% full at its lowest. Nothing
has taken its place either, so the exception in NOTES.md doesn't apply.

**What it did.** It left out both plain gestures as `short of air: the compressor can't keep up`.
The tank was 56% full at its lowest, just as it is with the first one played.

**It happens in README.md's own example.** Record examples/birthday.show on examples/critters.stage
with the compressor at `200ml/s`. The last cymbal (0:00:31.00, line 34) is called short of air. With
its pulse added to the finished tape's bits, a separate simulation never has less than 3,001 of the
6,000 ml, which is the same as without it. At `240ml/s`, the gator's bow (0:00:32.15, line 36) is
lost in the same way. Of the 16 compressors from 100 to 400 ml/s, in steps of 20, six lose such a
gesture. So did 6 of 3,359 generated shows, one of them with only plain gestures and no clashes.
README.md allowed for one in 100,000.

### For the owner to decide
- **An overload silences gestures that could be played.** NOTES.md allows this once the tank is
  below half, but it can cost most of a part. Take a 2000ml tank, a 200ml/s compressor, a 300ml drum
  and a 5ml jaw, whose 200ml support is held out all along. When both play 40 beats at 120bpm, 27 of
  the jaw's are `short of air`. Erase the drum hits that were left out anyway, and all 40 land, with
  the tank no lower.
- **The size budget doubles just after five hours, and the count-in is part of that.** A script of
  exactly five hours of random beak movements made a tape of 76,552 bytes, with no warning and exit
  code 0. Ten seconds shorter, it made 76,440, "over its budget of 49,152". Rule 6 doesn't say what
  a longer tape may take.
- **Some signals leave a watched show's limbs out,** as README.md warns. SIGTTIN and SIGTTOU freeze
  it, and SIGTRAP, SIGSYS and SIGSTKFLT end it. A terminal with `tostop` set sends SIGTTOU to a show
  that's in the background.
- **Disabling a support costs the limbs that lean on it too.** This is the open question in
  NOTES.md, and the program does as that says.

### What else was tried, with nothing wrong
- 3,359 generated stages and scripts, with clashes, supports, ranks and weak compressors. Each was
  recorded again without its lower ranks (rule 7), with a limb disabled, and with every limb idling
  (rule 3). Where the air was ample, each gesture that was left out was added back (rule 8).
- Disabled limbs and supports in the example, with `record`, `--worn` either way, and an old tape.
- An empty stage and script, a tape that's cut short, a tape given as a script, `-o` through a link
  and onto an input, a missing folder, a full output, and `--stop-at` from 0s to past the end.
- Signals 1 to 31 and SIGRTMIN during `--watch`, each sent twice.
- 54 five-hour overloads (at most 8 s each), a day of 8.6 million gestures (4 s), and four hours of
  200 limbs and 1.2 million gestures (27 s).

## 2027-01-07, at 26b4171
A second review of the same code, so the bug above still stands. Two smaller ones were found. Both
use this stage:

    air tank 6000ml compressor 550ml/s
    limb arm up down out 70ms back 90ms hose 20ms air 25ml

### Bug: pauses make the beats drift late, and they're still called on the beat
**Input.** A rest of one step at 120bpm, written as a pause:

    part a 4/beat
      arm x...
    play 120bpm a
    pause 125ms
    play 120bpm a
    pause 125ms
    play 120bpm a

**Right answer.** The third gesture lands at 0:00:02.25, after the count-in and twice 625 ms.
NOTES.md rounds beats to the nearest frame, and only a stage's times up. With the rest written as a
step (`arm x....`, `play 120bpm a*3`), that's where it lands.

**What it did.** It landed at 0:00:02.26, `on the beat`, with exit code 0. Each pause that isn't a
multiple of 10 ms adds up to 9 ms to all that follows. After 100 of these, the gesture lands at
0:01:04.00 and not 0:01:03.50, a whole beat late. That would show against recorded music.

### Bug: the interlock holds back more moves than the tape has
**Input.** Record this script, and play its tape on the same stage with `out 80ms`, by `play` or by
`--worn`:

    part a 1/beat
      arm xxxx
    play 300bpm a

**Right answer.** At most 4 moves are held back. The tape has four pulses, and the same summary
calls them 4 moves. TICKET.md also counts the same moves as played or held back.

**What it did.** It printed `Played: 4 moves from the tape`, and then `Interlock: 7 moves held
back`. So a technician is told of nearly twice the trouble that there is. The count was more than
the tape's moves for 147 of 4,779 generated shows on worn stages. The exit code is right.

### For the owner to decide
- **A weak compressor can put an evening over its budget, though fewer gestures are played.** The
  songs of test/evening.py, carried on for 4:55, take 41,896 bytes on examples/critters.stage. They
  take 56,498 at `400ml/s`, and 81,038 at `300ml/s`, where a fifth of them are left out. It's
  reported, as rule 6 says, but SPEC.md says that an evening must fit in a few dozen kilobytes.
- **`--watch` doesn't fit a tall band to the terminal.** With 8 figures of 12 limbs at 80 by 24, the
  clock, the air gauge and the top limbs are never in view, and each picture scrolls: about 1,700
  lines in 3 s. The example's clock and gauge were also gone at 40 columns, once it had stopped.

### What else was tried, with nothing wrong
- Those 4,779 shows, with strokes from 10 ms to 10 s, hoses up to 10 s, and the smallest tanks and
  compressors allowed. A separate simulation with no interlock played each tape's `bits`, and had no
  collision, no reversed stroke, and every landing that the report gave. Each was also stopped at
  three random times, with the order checked. `--worn` agreed with `play`, and saved the same tape.
- 7,361 songs, alone and followed by a busy one ten minutes later. Six changed, and each of those
  was short of air already.
- Signals during a `--watch` whose stop takes 12 s, once and repeated. A full or closed output, and
  a terminal that's resized.
- Pipes as inputs, `record` piped into `play`, `-o` onto a pipe or an input's hard link, and twelve
  runs saving one tape at once. Each kind of file twice over, Latin-1 text, and odd `--stop-at`
  times and seeds.
- About 200 five-hour evenings with tanks from 1.5 to 1,000 liters, and some 4,000 long generated
  shows. The slowest was the birthday song, repeated, with a 100-liter tank and `260ml/s`. That took
  15 s for five hours and 63 s for twenty.
