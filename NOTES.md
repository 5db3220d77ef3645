# Notes

## Open questions
SPEC.md is a brief, so these were decided without the owner.

- **Should a gesture that can't make its beat be played late?** It's left out and reported. A late
  stroke looks wrong, and would make the strokes after it late too.
- **Must a gesture that's short of air be impossible to play?** Not today. One that's been left out
  is only brought back if that keeps the tank at least half full. On generated overloads about one
  in three of the rest would have fit, each by itself, at low pressure. Keeping them would take a
  scheduler that follows the tank as it books, and would mean more slow strokes.
- **Do blinks and glances belong on the tape?** The player adds them, so they take no room on it.
- **How big is "an evening", and "a few dozen kilobytes"?** Taken as up to five hours, and 48 KB.
  A script with no pattern in it can need more, and so can one that overloads the compressor all
  evening, since that makes its timing uneven. Its tape is still saved, but is reported as too big.
- **Should a gesture and its support's be able to land on the same beat?** Today the later line is
  blocked. The support could be brought out early instead, but its own gesture would be off the beat.

## Rules that must always hold
1. Two limbs are never in poses that collide, even while they travel.
2. A gesture lands on its beat, or the report says that it didn't, and why. One that's too quick
   for its cylinder is always reported.
3. A blink or a glance never delays a scripted gesture, by being in its way or by using its air.
4. Whenever the show is stopped, every limb gets back to rest, in an order that keeps rule 1.
5. A tape plays back exactly the bits that were recorded, and a damaged one is refused.
6. An evening's tape fits in a few dozen kilobytes.

## Other rules
- A frame of tape is 10 ms. A stage's times are rounded up to whole frames, and beats to the nearest.
- A stroke's air is rounded down, by less than 0.1 ml for each second that it takes.
- A gesture is on the beat if it lands in its frame or the one before. It's only early if its
  valve was timed for low pressure.
- A tape begins with a count-in of whole seconds, enough for any limb to make the first beat. All
  times, including `--stop-at`, are counted from the start of the tape.
- When two gestures don't both fit, the earlier beat wins, and in a tie the earlier line. That doesn't
  go for air: a gesture may be left out because a later one needs it.
- A support stays out between gestures if it has no time to go home, and its own gesture may be held
  longer than the script says. It's never brought out early for its own gesture, so a gesture and
  its support's can't land on the same beat.
- A gesture is only called too quick or blocked because of one that's on the tape, and only if it
  wouldn't fit at working pressure. If it's both, it's called too quick.
- During `--watch`, a signal that would end or suspend the program stops the show, even Ctrl-Z, apart
  from those that README.md lists. So does a picture that can't be written, or that isn't taken
  within 2 s, and the summary then goes to standard error. Without `--watch` nothing moves in real
  time, so a signal just ends the command.
- A watched show keeps to the clock, and so does its stop. A slow terminal gets fewer pictures.
- A stroke is never reversed halfway, even by a stop.
- An idle gesture comes at half to one and a half times its interval, or later if there's no room or
  no spare air. It keeps half a second away from its own limb's scripted moves, but the rest of the
  figure may be playing. One that needs a support only happens while the tape has that out.
- A tape plays on any stage that has the same limb names in the same order. If that stage is slower,
  each valve follows its bit as soon as it's safe, and a pulse that's over by then is missed.
- A stage is refused if two rest poses clash, if its clashes leave a limb no way to move, if its tank
  can't hold two strokes of every limb, or if its compressor can't fill the tank in an hour.
- A show lasts at most a day. Travel times, hose delays and idle holds are at most 10 s, amounts of
  air at most 1,000 liters, tempos at most 1,000 bpm, and a step is no shorter than a frame.
- A line of a stage or a script ends with LF, CR LF or CR.
- A limb is declared before any clash or idle line that names it, and a part before it's played.
  A limb named `part`, `play` or `pause` can't be scripted.
