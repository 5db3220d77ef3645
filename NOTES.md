# Notes

## Open questions
SPEC.md is a brief, so these were decided without the owner.

- **Should a gesture that can't make its beat be played late?** It's left out and reported. A late
  stroke looks wrong, and would make the strokes after it late too.
- **Do blinks and glances belong on the tape?** The player adds them, so they take no room on it.
- **How big is "an evening", and "a few dozen kilobytes"?** Taken as up to five hours, and 48 KB.
  A script with no pattern in it can need more. Its tape is still saved, but is reported as too big.

## Rules that must always hold
1. Two limbs are never in poses that collide, even while they travel.
2. A gesture lands on its beat, or the report says that it didn't, and why. One that's too quick
   for its cylinder is always reported.
3. A blink or a glance never delays a scripted gesture, by being in its way or by using its air.
4. Whenever the show is stopped, every limb gets back to rest, in an order that keeps rule 1.
5. A tape plays back exactly the bits that were recorded, and a damaged one is refused.
6. An evening's tape fits in a few dozen kilobytes.
