# Reviews

## 2027-01-07, at f6c7bab
One bug was found.

### Bug: gestures are left out as `short of air` when the tape has air for them
**Input.** This stage and script:

    air tank 1000ml compressor 200ml/s
    limb arm up down out 400ms back 400ms hose 0ms air 200ml

    part a 1/beat
      arm xxXX
    play 60bpm a

**Right answer.** The first gesture is played. NOTES.md says that a gesture is only called short of
air if it would take the finished tape's tank below half, and rule 2 asks for a true reason. This
one wouldn't: with the row `x.XX`, all three land, and the tank is 56% full at its lowest. Nothing
has taken its place either, so the exception in NOTES.md doesn't apply.

**What it did.** It left out both plain gestures as `short of air: the compressor can't keep up`.
The tank was 56% full at its lowest, just as it is with the first one played.

**It happens in README.md's own example.** Record examples/birthday.show on examples/critters.stage
with the compressor at `200ml/s`. The last cymbal (0:00:31.00, line 34) is called short of air. With
its pulse added to the finished tape's bits, a separate simulation never has less than 3,001 of the
6,000 ml, which is the same as without it. At `240ml/s`, the gator's bow (0:00:32.15, line 36) is
lost in the same way. Of the 16 compressors from 100 to 400 ml/s, in steps of 20, six lose such a
gesture. So did 6 of 3,359 generated shows, one of them with only plain gestures and no clashes.
README.md allowed for one in 100,000.

### For the owner to decide
- **An overload silences gestures that could be played.** NOTES.md allows this once the tank is
  below half, but it can cost most of a part. Take a 2000ml tank, a 200ml/s compressor, a 300ml drum
  and a 5ml jaw, whose 200ml support is held out all along. When both play 40 beats at 120bpm, 27 of
  the jaw's are `short of air`. Erase the drum hits that were left out anyway, and all 40 land, with
  the tank no lower.
- **The size budget doubles just after five hours, and the count-in is part of that.** A script of
  exactly five hours of random beak movements made a tape of 76,552 bytes, with no warning and exit
  code 0. Ten seconds shorter, it made 76,440, "over its budget of 49,152". Rule 6 doesn't say what
  a longer tape may take.
- **Some signals leave a watched show's limbs out,** as README.md warns. SIGTTIN and SIGTTOU freeze
  it, and SIGTRAP, SIGSYS and SIGSTKFLT end it. A terminal with `tostop` set sends SIGTTOU to a show
  that's in the background.
- **Disabling a support costs the limbs that lean on it too.** This is the open question in
  NOTES.md, and the program does as that says.

### What else was tried, with nothing wrong
- 3,359 generated stages and scripts, with clashes, supports, ranks and weak compressors. Each was
  recorded again without its lower ranks (rule 7), with a limb disabled, and with every limb idling
  (rule 3). Where the air was ample, each gesture that was left out was added back (rule 8).
- Disabled limbs and supports in the example, with `record`, `--worn` either way, and an old tape.
- An empty stage and script, a tape that's cut short, a tape given as a script, `-o` through a link
  and onto an input, a missing folder, a full output, and `--stop-at` from 0s to past the end.
- Signals 1 to 31 and SIGRTMIN during `--watch`, each sent twice.
- 54 five-hour overloads (at most 8 s each), a day of 8.6 million gestures (4 s), and four hours of
  200 limbs and 1.2 million gestures (27 s).
