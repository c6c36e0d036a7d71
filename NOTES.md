# Notes

There are no open questions about the spec.

## Rules that must always hold
1. At any moment, every body has exactly one chain of parents to the central body.
2. A body is always where its chain puts it: on its current orbit, around wherever its parent is.
3. The distance between two bodies is the same from either end.
4. A viewpoint on or above its parent's surface is never inside that parent, in a view, a timeline or a check. That's any body whose current orbit is at least as wide as the parent's radius. Where rounding would sink it, it's lifted by a meter. On a narrower orbit it's inside.
5. A cue passes just when its target can be seen at every second of its hold, as a cue without a hold would judge that second. So it fails if a nearer body ever completely covers the target, whatever the zoom, or if the target is ever too small.
6. Stretches have every judged moment exactly once, and never disagree with the view at that moment.
7. A cue never names a body that's gone, or one from another system.
8. A family is deleted whole or not at all. Every other body is still there afterwards, and is where it would have been, at every moment.
9. Only curators change the sky, and no presenter changes another's show.
10. Once a token has been replaced, nothing more is saved with it. Once `ADMIN_TOKEN` is changed and every other listed account has a new token, no earlier token works.
11. A request with a query name that its route doesn't take changes nothing.

## Other rules
These are the ones that neither SPEC.md nor README.md gives.

**Orbits**
- Every orbit is in the same plane, so a direction is one angle.
- A first orbit applies from the beginning of time, and its angle is the body's at the system's epoch. A transfer's angle is the craft's at the transfer.
- A transfer takes effect at its very moment. The craft jumps to its new orbit, with no flight between.
- Only spacecraft have transfers, and no two of a craft's are at the same moment. Otherwise a kind is just a label, so a moon may circle anything, even a spacecraft.
- A change is refused if it would make a loop of parents at any moment, past or future.
- Each link of a chain is rounded to the meter. On orbits near the widest allowed, it can be out by a few meters.

**Seeing**
- Bodies are spheres. The eye is at the center of the viewpoint's body, which doesn't block the view, and distances are from center to center.
- A body is nearer than a target if its center is, or its edge. So from a low orbit, a planet can hide a craft that's nearer than the planet's own center. From its surface, it hides what's wholly below the horizon.
- An apparent size is from edge to edge. A target of exactly the least size can be seen, and one that's exactly covered can't.
- A target that's only covered by several bodies together isn't hidden. Light and shadow play no part.
- If several bodies each hide a target, the one in front is named. Among bodies that overlap, that's the one with the nearest edge, and never one that's buried in another. A target can be both hidden and too small.
- Bodies may overlap. One hides whatever is wholly inside it. If the eye is inside it, it's 360 degrees across and hides everything else.
- A body at the very same place as the eye has a null direction.
- A fraction of a second in a timeline's `start` or a cue's `at` is in every moment that's judged.

**Systems and bodies**
- A system's name is unique, and so is a body's within its system. Names and titles have 1 to 100 characters, none of them NUL, and are compared exactly.
- The central body has the kind `central` and no orbit. It can be renamed and resized, and only goes with its system.
- A body can't be deleted by itself while anything ever circles it or a cue names it, nor a system while it has a show.
- When a craft or a cue stands in the way of deleting a body or a family, the refusal names one such body, or else one such show.
- No other program writes to the database.

**Shows**
- Everyone with an account can read every system and show. A show stays in its system, and keeps its author.
- A cue's target can't be its viewpoint. Cues keep the order they're given in, their times needn't rise, and their holds may overlap.
- A cue's own least size applies throughout its hold, whether it's larger or smaller than its show's. A cue without one follows the show's, also when that's changed.
- A hold that ends after the year 9999 is refused on its own field, even if it also takes the show's holds over their total.
- A show that fails its check can still be saved, and one with no cues passes. A check goes by the sky as it is when it's asked for.

**Requests and accounts**
- An unknown name in a query is refused after a 401 or a role's 403, and before a route looks at its ids, its body or an idempotency key. Names are compared exactly, once they're unescaped, and one without a value counts.
- A repeat of a family's deletion under the same idempotency key gets the first reply, with the names of the bodies that went.
- An account's writes take turns. A new token waits for those that are ahead of it, and the rest get 401.
- An account can't be demoted. Its access is ended by replacing its token.

**Sizes and quotas**
- A radius is from 1 m to 10^12 km, a period is from 1 to 10^12 whole seconds, and a time is in the years 0 to 9999, in UTC. A time outside them that an earlier build saved still works, until it's replaced.
- A system has up to 1,000 bodies and 2,000 transfers. A show has up to 1,000 cues, and an author up to 1,000 shows in each system.
- A timeline's limit counts every moment up to `end`, even if the answer would stop sooner.
- The ten seconds in README.md hold whatever was asked before, on a server that isn't otherwise busy.
- Saving or replacing a show takes about a second at most, in any role, however many other shows there are.
