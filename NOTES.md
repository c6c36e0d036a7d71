# Notes

## Open questions about the spec
1. Is a meter's rounding good enough on the surface of a very small parent? The eye may be up to a meter above the ground. So a parent of radius 1 km is 175 to 180 degrees across, and one of 10 m is 131 to 180, and rounding decides more than a few seconds of a slow sunset there. For now that's a limit, which README.md gives.

## Rules that must always hold
1. At any moment, every body has exactly one chain of parents to the central body.
2. A body is always where its chain puts it: on its current orbit, around wherever its parent is.
3. The distance between two bodies is the same from either end.
4. A cue fails its check if, at any moment that's judged, a nearer body completely covers its target, or the target is too small to see. No zoom uncovers a hidden target.
5. A cue whose target can be seen at every moment that's judged never fails.
6. Only curators change the sky, and no presenter changes another's show.
7. A cue never names a body that's gone, or one from another system.
8. Once a token has been replaced, nothing more is saved with it.
9. A held cue passes just when a cue without a hold, and otherwise the same, would pass at every second of it.
10. Stretches have every judged moment exactly once, and never disagree with the view at that moment.
11. A family is deleted whole or not at all.
12. Every body outside a deleted family is still there afterwards, and is where it would have been, at every moment.
13. A viewpoint on or above its parent's surface is never inside that parent, in a view, a timeline or a check.
14. Once `ADMIN_TOKEN` is changed and every other listed account has a new token, no earlier token works.
15. A request with a query name that its route doesn't take changes nothing.

## Other rules
**Orbits**
- Every orbit is in the same plane, so a direction is one angle.
- A first orbit applies from the beginning of time, and its angle is the body's at the system's epoch. A transfer's angle is the craft's at the transfer.
- A transfer takes effect at its very moment. The craft jumps to its new orbit, with no flight between.
- Only spacecraft have transfers, and no two of a craft's are at the same moment. Otherwise a kind is just a label, so a moon may circle anything, even a spacecraft.
- A change is refused if it would make a loop of parents at any moment, past or future.
- Each link of a chain is rounded to the meter. On orbits near the widest allowed, it can be out by a few meters.
- A body is on or above its parent's surface if its current orbit is at least as wide as that parent's radius. Where rounding would sink it into the parent, it's lifted by a meter. On a narrower orbit it's inside.

**Seeing**
- Bodies are spheres. The eye is at the center of the viewpoint's body, which doesn't block the view, and distances are from center to center.
- A body is nearer than a target if its center is, or its edge. So from a low orbit, a planet can hide a craft that's nearer than the planet's own center.
- From its surface, a parent is about 180 degrees across, and hides what's wholly below the horizon. Rounding may decide the seconds around a rising or a setting, and other exact ties.
- An apparent size is from edge to edge. A target of exactly the least size can be seen, and one that's exactly covered can't.
- A target that's only covered by several bodies together isn't hidden. Light and shadow play no part.
- If several bodies each hide a target, the one in front is named. Among bodies that overlap, that's the one with the nearest edge, and never one that's buried in another. A target can be both hidden and too small.
- Bodies may overlap. One hides whatever is wholly inside it. If the eye is inside it, it's 360 degrees across and hides everything else.
- A body at the very same place as the eye has a null direction.

**Timelines, holds and zooms**
- A timeline judges `start`, and every step after it that isn't past `end`. A cue is judged at `at`, and at each second after, up to and including the end of its hold. A fraction of a second in `start` or `at` is in every one of those moments.
- A stretch is a longest run of judged moments with the same hider and the same `is_too_small`. A timeline has up to 1,000, each one whole, and a cue's are never cut short.
- A cue's own least size replaces its show's, whether larger or smaller, throughout its hold. A cue without one follows the show's, also when that's changed.
- Holds may overlap. A cue that was saved before there were holds has no hold and no zoom.
- A hold that ends after the year 9999 is refused on its own field, even if it also takes the show's holds over their total.

**Requests**
- An unknown name in a query is refused after a 401 or a role's 403, and before a route looks at its ids, its body or an idempotency key. Names are compared exactly, once they're unescaped, and one without a value counts.

**Keeping**
- No other program writes to the database.
- A build from before holds ignores them, and mustn't be run on today's database.
- A system's name is unique, and so is a body's within its system. Names and titles have 1 to 100 characters, none of them NUL, and are compared exactly.
- The central body has the kind `central` and no orbit. It can be renamed and resized, and only goes with its system.
- A body can't be deleted by itself while anything ever circles it or a cue names it, nor a system while it has a show.
- A family can't be deleted while a body outside it ever circles one of its bodies, in the past or the future, or a cue names one. That's a 409 `in_use`, which names one such body or show.
- A repeat of a family's deletion under the same idempotency key gets the first reply, with the names of the bodies that went.
- An account's writes take turns. A new token waits for those that are ahead of it, and the rest get 401.
- Account 1 signs in with `ADMIN_TOKEN` alone. A token that an earlier build gave it gets 401.
- Accounts can't be demoted or removed. Access is ended by replacing a token.
- Everyone with an account can read every system and show. A show stays in its system, and keeps its author.
- A cue's target can't be its viewpoint. Cues keep the order they're given in, and their times needn't rise.
- A show that fails its check can still be saved, and one with no cues passes. A check goes by the sky as it is when it's asked for.

**Sizes and quotas**
- A radius is from 1 m to 10^12 km, a period is from 1 to 10^12 whole seconds, and a time is in the years 0 to 9999, in UTC. One outside them that an earlier build saved still works, until it's replaced.
- A system has up to 1,000 bodies and 2,000 transfers. A show has up to 1,000 cues, and an author up to 1,000 shows in each system.
- A show's holds add up to 7,200 seconds at most.
- A timeline's judged moments, times its system's bodies, are 10,000,000 at most. That counts all of them up to `end`, even if the answer would stop sooner.
- At the quotas, every timeline, check and deletion of a family answers within ten seconds, whatever was asked before. That's for a server that isn't otherwise busy.
- Saving or replacing a show takes about a second at most, in any role, however many other shows there are.
- Nothing limits an account's share of the server, or how many replies are kept for a day under its idempotency keys.
