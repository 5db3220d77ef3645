# Notes

## Open questions
None.

## Rules that must always hold
1. Two limbs are never in poses that collide, even while they travel.
2. A gesture lands on its beat, or the report says that it didn't, with a true reason. One that's
   too quick for its cylinder is always reported.
3. A blink or a glance never delays a scripted gesture of any rank, by being in its way or by using
   its air.
4. Whenever the show is stopped, every limb gets back to rest, in an order that keeps rule 1.
5. A tape plays back exactly the bits that were recorded, and a damaged one is refused.
6. An evening's tape fits in 48 KB, or else it's saved and reported as too big. An evening is up to
   five hours of tape, with the count-in. A longer tape's budget grows in proportion, rounded down.
7. A gesture that would land if every gesture of a lower rank were erased lands with them there too,
   on the stage that it's recorded for, with any air.
8. With enough air, no gesture is left out that would fit with those on the tape. One that needs a
   disabled limb to move never fits.
9. A disabled limb never moves, whatever the script or the tape says. Taking its `disable` line out
   again brings back the same tape and report as before.
10. No gesture is short of air that could join the finished tape without taking the tank below half.
    The one exception is a gesture that lacked air at its turn, and has lost its place since. That's
    still called short of air, even if a lower rank has saved air by keeping a support out.
11. Every beat is within half a frame of the script's exact time, however many pauses come first.
    Steps and pauses last exactly as long as they say. Only each resulting time, and the tape's
    length, is rounded to the nearest frame, or to the later one in a tie.
12. No more moves are held back than the tape has.

## Other rules

### Time
- A frame of tape is 10 ms. A stage's times are rounded up to whole frames, and a stroke's air is
  rounded down, by less than 0.1 ml for each second that it takes.
- A gesture is on the beat if it lands in its frame or the one before. It's only early if its
  valve was timed for low pressure.
- A tape begins with a count-in of whole seconds, enough for any limb, even a disabled one, to make
  the first beat. All times, including `--stop-at`, are counted from the start of the tape.

### Recording
- When two gestures don't both fit, the higher rank wins, then the earlier beat, and then the
  earlier line. The other is left out whole, and is in nobody's way. It's never played late or
  shortened.
- Unless a support is disabled, a gesture is only called too quick or blocked because of an earlier
  one that's on the tape, of its own rank or a higher one, and only if it wouldn't fit at working
  pressure. If it's both, it's called too quick. If it's neither, it gave way if it would cost a
  later one of a higher rank its beat at working pressure, and the first of those is named. Any
  other that's left out is short of air, which may be because a later one of its own rank needs it.
- A gesture would take the tank below half if, with it, the tank would be below half while it moves
  or while a limb makes way for it, or any lower in a later time that it spends below half. So one
  that's short of air needn't be impossible to play. A lower rank is still played at low pressure,
  where that costs no higher one its beat.
- A gesture that saves air, by keeping a support out, can only join if the gestures after it still
  land on their beats with the higher pressure, as they are or timed anew.
- A support stays out between gestures if it has no time to go home, and its own gesture may be held
  longer than the script says. It's never brought out early for its own gesture, so a gesture and
  its support's can't land on the same beat.
- A disabled limb's gestures are always called disabled. One whose support is disabled, or its
  support's support, is always blocked by the nearest such limb, and the rest are settled as if it
  had been erased too. A tape lasts just as long without a disabled limb's moves, and the others
  blink and glance as if that limb had no `idle` line. With `--worn`, the first stage's `disable`
  lines decide what's recorded, and the worn one's decide what moves.

### Playing
- A tape plays on any stage that has the same limb names in the same order. If that stage is slower,
  each valve follows its bit as soon as it's safe, and a pulse that's over by then is missed.
- A move is one pulse, out and back. It's held back once if its opening, its closing or both had to
  wait, or if it was missed, as it also is when its valve is still open from the move before or its
  support is disabled. After a stop, only waits that began before it count.
- A stroke is never reversed halfway, even by a stop.
- An idle gesture comes at half to one and a half times its interval, or later if there's no room or
  no spare air. It keeps half a second away from its own limb's scripted moves, but the rest of the
  figure may be playing. One that needs a support only happens while the tape has that out.
- A watched show keeps to the clock, and so does its stop. A slow terminal gets fewer pictures. If
  a picture can't be written, or isn't taken within 2 s, the show stops, and the summary goes to
  standard error. Even Ctrl-Z stops a watched show. Without `--watch` nothing moves in real time, so
  a signal just ends the command.

### Input
- A stage is refused if two rest poses clash, if its clashes leave a limb no way to move, if its
  tank can't hold two strokes of every limb, or if its compressor can't fill the tank in an hour.
- A show lasts at most a day. Travel times, hose delays and idle holds are at most 10 s, amounts of
  air at most 1,000 liters, tempos at most 1,000 bpm, and a step is no shorter than a frame.
- A line of a stage or a script ends with LF, CR LF or CR.
- A limb is declared before any clash, idle or disable line that names it, and a part before it's
  played. A disable line names one limb. A limb named `part`, `play` or `pause` can't be scripted.
