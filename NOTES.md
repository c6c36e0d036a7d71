# Notes

## Open questions about the spec
- **Does "flat" put every orbit in the same plane?** We take it so. A direction is then one angle, and eclipses are commoner than in the real sky.
- **Is a "nearer" body one whose center is nearer, or one that's in front?** From a low orbit, a planet can hide a craft that's nearer than the planet's own center. We count both, since the audience can't see the target either way.
- **How small is "too small to see", and does it fail a cue?** We let each show say, with one arcminute as the default, and it fails the cue.
- **May a body circle a spacecraft?** We allow it, as for a probe and its mother ship.

## Rules that must always hold
1. At any moment, every body has exactly one chain of parents to the central body.
2. A body is always where its chain puts it: on its current orbit, around wherever its parent is.
3. The distance between two bodies is the same from either end.
4. A cue fails its check if a nearer body completely covers its target, or the target is too small to see.
5. A cue whose target can be seen never fails.
6. Only curators change the sky, and no presenter changes another's show.
7. A cue never names a body that's gone, or one from another system.
