# Reviews

## 2027-01-07, at 002e70b

Two bugs were found. Everything was run on `stet build`'s program, with Postgres 15 and four cores.

### Bugs

**1. From a planet's surface, the Sun overhead is reported as hidden about half of the time.**

- *Input.* The epoch is 2030-01-01T00:00:00Z, and the Sun's radius is 696,000 km. The Earth, of radius 6,371 km, circles it at 149,600,000 km in 31,558,150 s, from the angle 0. An observatory, of radius 0.01 km, stands on the Earth: it circles it at 6,371 km in 86,400 s, from the angle 180, which is noon. A show has one cue from the observatory to the Sun, at the epoch, with `hold_seconds` 60.
- *The right answer.* It passes, in one stretch. The eye is on the surface throughout, never inside the Earth, and the Sun is overhead. NOTES.md's rule 5 says that a cue whose target can be seen never fails. NOTES.md does say that places are rounded to the meter, but no owner would want the noon Sun to blink.
- *What it did.* The check fails, with 30 stretches, clear and "hidden by Earth" by turns. The view at 00:00:05 has the Sun clear, and the Earth 179.96 degrees across. At 00:00:06 the Sun is hidden and the Earth is 360 degrees across, though it's still 6371.000 km away. At 00:00:08 the Sun is clear again. Of 1,000 cues a second apart, 491 fail, and a timeline of that hour uses up its 1,000 stretches in 33 minutes. With the observatory at 6,371.001 km, none fails.

**2. Beside many cues, deleting a large family can take over ten seconds, or fail with 503.**

- *Input,* all through the API and within the quotas. A system has its central body and a craft, T. Two accounts each save 1,000 shows of 1,000 cues from the central body to T. Wait a minute or so, for Postgres to analyze the table by itself. Add 998 craft, the first around the central body and each of the rest around the one before. No cue names them. On a server that has just started, ask six times in a row to delete T's family, which is rightly refused. Then delete the first craft's family.
- *The right answer.* A 200 within ten seconds, as the ticket and NOTES.md promise at the quotas. Without the six earlier requests, it takes 0.1 to 0.2 s.
- *What it did.* It took 19.6 s. With one account's million cues it took 9.1 to 10.9 s. With three million it took 28.5 s once, and another time gave a 503 after 30 s, and deleted nothing. A presenter who saved a show in that system meanwhile waited 29.5 s.
- Six successful deletions of a family of one, in place of the refusals, did the same in two tries of three. Two million cues spread over 20 bodies took 17.4 s. On a server that had been up longer, one try of four was fast. A family in another system wasn't slowed.

### For the owner to decide

README.md or NOTES.md names each of these, and each was tried.

1. **Should an exact tie depend on rounding?** NOTES.md says that an exactly covered target can't be seen, and that one of exactly the least size can. That only holds of the places once they're rounded to the meter.
   - From the central body, a moon of radius 1,000 km at 400,000 km exactly covers a star of radius 400,000 km at 160,000,000 km. With both at the angle 0 and a period of 3,600 s, the star is hidden in just 8 of those seconds, and reported as visible in the rest.
   - A moon of radius 1,000 km, at 2,000 km with a period of 3,600 s, is always 60 degrees across. With that as the least size, 1,000 seconds of it have 484 stretches, too small and not by turns.
2. **Should several bodies together hide a target?** Two of radius 300 km, at 5,000 km and the angles 3 and 357, together cover one of radius 100 km, at 10,000 km and the angle 0. It's reported as visible, so a cue would pass on something that the audience can't see.
3. **Should an admin be able to list accounts?** Someone with an admin's stolen token can add another admin, whose token still works after the stolen one is replaced. No route lists that account, so the owner would have to guess its id, or look in the database.
4. **Should a new token for account 1 end `ADMIN_TOKEN`?** The request gets a 201, and `ADMIN_TOKEN` still works. An admin who's answering a leak could think that it was over.

The two questions at the top of NOTES.md are still open. Both cases give 409 `in_use`, as it says.

### What else was tried, with no bug found

- Times at both ends of the years 0 to 9999, with offsets, leap seconds and fractions. Odd names, numbers in odd forms and at their limits, huge holds, and bad queries and pages.
- Bodies at the same place or inside each other, an eclipse between two judged moments, and a loop written in SQL. Each did as the notes say.
- A stranger and a presenter on the routes that change a sky, an account or another's show, and ids from another system.
- Repeats under one idempotency key: in turn, eight at once, from another account, and after a deletion.
- About 9,000 random reads and writes on one system, by ten curators through two copies of the server. None gave a 5xx or left a body without its parent. Two admins replacing each other's tokens at once always left just one of them with access.
- Killing the server while it deleted a family of 999. It went whole or not at all, and a repeat gave all the names.
- A system and a show at their quotas, with 40 checks or 30 writes at once. slow/ten_seconds.py's slowest answer took 2.1 s.

### What README.md calls proved

Each sentence was read against its claims, and four things were corrected.
- The rules of sight are about rounded places, as bug 1 shows.
- It isn't proved that a family is picked from the system as it is once that's locked. In a scratch copy whose `catalog.lock` read the system before it locked it, src/catalog.stet's claims were still proved.
- All of an orbit's offset is only tested, and not just its trigonometry.
- A viewpoint needn't be buried in a body to be blinded by it, since its center is enough. And a target that's buried in the viewpoint's own body can pass.

## 2027-01-07, a second review, at 6a42149

This one looked where the review above didn't, and found one more bug. The code hasn't changed since that review, so its two bugs and four questions are still open. Everything was run on `stet build`'s program, with Postgres 15, its default `work_mem` and four cores.

### Bugs

**1. Once the service has about 300,000 shows, a curator's save of a long show takes over 20 seconds, and everyone else who writes in that system waits.**

- *Input,* all through the API and within the quotas. 300 presenters each save 50 shows of one cue in each of 20 systems. Wait a minute or so, for Postgres to analyze the table by itself. Another system has just a Sun and an Earth. There, a curator saves a show of 1,000 cues, a second apart, from the Earth to the Sun.
- *The right answer.* A 201 in well under a second. The same request takes 0.06 s from a presenter, and took 0.14 s from the curator when there were 250,000 shows. The other shows have nothing to do with this one, and no quota limits their total.
- *What it did.* It took 22.6 to 28.8 s, in four tries, one of them after a restart. A presenter who saved a show of one cue in that system meanwhile waited 22.1 s. A curator's `PUT` of a presenter's show of 1,000 cues took 25.0 s. A show of 100 cues took 2.5 s.
- With about 450,000 shows, the rest added in SQL, two tries of three gave a 503 after 30 s, and saved nothing. An admin's save took 25.4 s. It doesn't rise steadily: in another database, filled in SQL, it took 23 s with 300,000 shows and under a second with 600,000.

### For the owner to decide

Each was tried. NOTES.md names the first two.

1. **Should one account's share of the server be limited?** While one presenter kept 100 of the longest timelines going, another's timeline, which takes 1 s alone, took 18 to 22 s or got a 429. NOTES.md promises ten seconds. Views and a check without holds still took 0.03 s at most.
2. **Should the replies that are kept for an account be limited?** One presenter saved the same show of 1,000 cues over and over, one request at a time, with a new idempotency key for each. That stored 109 MB in a minute, which would be over 150 GB in the day that they're kept.
3. **Should a build from before holds refuse to start on today's database?** It starts and serves, as it might after a rollback, or beside a newer copy. In the README's system, a cue from the Earth to the Sun at 2029-12-31T23:50:00Z, held for 1,200 s, rightly fails. The build at 08e5794 says that it passes. Reading the show from that build and saving it under a new title erases the hold, and then it passes on today's build too.
4. **Should an unknown name in a query be refused, as one in a body is?** It's ignored. A timeline from the Earth to the Sun with `min_size=1`, a slip for `min_size_degrees=1`, says that the Sun can be seen, though it's under a degree across. `DELETE …/family?dry_run=true` deletes the family.
5. **Should changing `ADMIN_TOKEN` end account 1's other token?** This is the reverse of question 4 above. A token from `POST /accounts/1/token` still adds admins after a restart with a new `ADMIN_TOKEN`. So whoever had a leaked `ADMIN_TOKEN` can stay in, with no new account to give them away.

### What else was tried, with no bug found

- Upgrading a database from the first finished build, with three new copies starting at once beside the old one. Its tokens, its idempotency keys and its times outside the years 0 to 9999 still worked. Four copies also started at once on an empty database.
- A database whose defaults are another time zone, date style and isolation level, and one that was dumped and restored.
- Cutting the database's connections about every tenth of a second, while four presenters saved shows and retried under their keys. Each of 2,064 shows was saved once and whole, and the pages listed each once. With the database out of reach, requests got 503 at once, and worked again when it was back. `/healthz` gave 200 meanwhile.
- 19,800 reads of a show and a system while they were being replaced. None mixed two versions. Of two curators who would have made a loop between them, just one was refused, in each of 100 races.
- Replacing a curator's token while 300 writes at once were using it. That took under a second, and other callers weren't held up.
- The largest replies, with names that are long once they're escaped: a check of 8,200 stretches was 7 MB, and took 0.6 s. The largest show and spacecraft were accepted as indented JSON, and repeats got the same replies.
- Deleting a body or a whole system beside another system's million cues, and a family of 999 just after the million cues that named it had been deleted. Each took under half a second.
- Misspelled, repeated and null fields, broken JSON, a number with 900,000 digits, and odd paths and ids.
