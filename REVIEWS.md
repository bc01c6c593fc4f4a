# Reviews

## 2027-01-07, a second review, at 6bdbab0
One trivial bug was found, in the order of two refusals. Nothing was lost, no search gave a wrong
answer, and nothing private was given away. The first review's bug, below, is still there.

### What was tried
All of it was over HTTP, on a real Postgres, and went where the first review hadn't.
- Every list, page by page, against the database: 11,000 species on a life list, 47,000 checklists,
  and the reviewers' queue, also while a checklist in it was corrected. No row was missed.
- Odd queries, cursors and JSON, such as NUL, `NaN`, `1e-320` and repeated fields. One idempotency key
  on two checklists or two routes, and a repeat after a new role or token. Twelve sites in an exact tie.
- Up to 100 companions sending or joining one outing at once, and 16 with 1,000 species each. All were
  taken, within 4 s.
- 24 members, 4 reviewers and an admin at once, on a million checklists with 15 million sightings. Then
  the same with every database connection cut each 3 s. Requests got 503, and their retries were saved once.
- The limits on requests and searches across four cores, and a client that keeps hanging up on slow
  ones. Another member's requests never took over 0.1 s.
- A database with another date style, time zone and float precision. The replies were the same.
- 200,000 sites in one search, the reviewers' filters on the large database, and a reviewer who has
  47,000 checklists.

### Bugs
1. **Correcting someone else's checklist to a date that doesn't exist gets 400 in place of 404.** This
   is trivial. It changes nothing, and an id that doesn't exist gets the same reply.
   - Input: as another member or an admin, send `PUT /checklists/:id/visit` with a real `site_id` and
     the date 2026-02-30.
   - The right answer: 404. NOTES.md says that someone else's checklist gets 404, and only then does a
     date that a new checklist couldn't have get 400. The ticket's case 7 counts 2026-02-30 as such a date.
   - What it did: 400, "date: must be a date, such as 2026-01-02". With a date in the future, or in the
     year 0, it gave 404.

### For the owner to decide
Each of these was seen. None breaks a written rule, and none is in the first review's list.
1. **A rarity that's seen every day looks as if it has gone.** Each new report of it waits for a reviewer,
   and until then its outing counts as a miss. A rare Hoopoe was confirmed on January 1, at a site with
   five older outings. Complete checklists reported it again on the 4th, 5th and 6th. On the 7th, with
   `recent_days=7`, its `misses_since` had gone from 0 to 3, and its `chance` from 0.4545 to 0.1923.
   Rule 11 requires this, but README.md doesn't warn that a miss may be a report that's waiting.
2. **Renaming a species can lift its protection.** `PUT /species/:id` replaces both marks, and has nothing
   like a verdict's `was`. One admin protected a Harrier, and another then sent a new name with the marks
   that it had before. That got 200, and a member's next search gave the bird's site and date as news.
3. **Marking a species rare doesn't hold the sightings that it already has.** One that was accepted just
   before stayed in the suggestions and the news, with no review. NOTES.md says that this is decided when
   a sighting is sent. A reviewer can still find it under `status=accepted`.
4. **East of UTC, a search with no `date` can leave out this morning's birds.** At 08:28 on January 8 in
   New Zealand, a checklist for that day was accepted, but the search was for the 7th, and its bird
   wasn't in `news`. A client there has to send `date`.
5. **Anyone who has had an outing's code can block its correction.** A companion deleted their checklist
   and joined again, and the first member's correction got 409. That member can't see who has joined,
   remove them or end the code, so they have to delete their checklist and send it again.
6. **A wide search can take longer after many narrow ones.** With a million checklists at 20,000 sites,
   one with `recent_days` took under 4 s on new database connections, and 5 to 8 s after 200 narrow
   searches. Over 200,000 sites with no checklists, it went from 3 s to between 12 and 17 s.

## 2027-01-07, at 9e37854
One small bug was found. No search gave a wrong answer, and nothing private was given away.

### What was tried
All of it was over HTTP, on a real Postgres.
- About 7,000 random steps against a model written afresh from NOTES.md: sending, sharing, correcting,
  deleting, verdicts, new protections, and 1,200 searches with and without `recent_days`. They were
  around New Year and February 29, and at sites across the 180th meridian. Every answer agreed.
- The years 0, 1 and 9999, the poles, a radius of 0, odd text in names and notes, and the longest
  checklist.
- Strangers, repeats, a token replaced during a correction, and 40 members at once sending, correcting,
  joining and deleting. With two copies of the server, one killed three times while busy, 480
  checklists and their corrections were each saved once.
- 600,000 checklists at 2,000 sites. The widest search took 2 to 3 s, and up to 7 s with `recent_days`
  when Postgres hadn't yet analyzed the last three weeks. Sending the 300th checklist of one outing
  took 1.7 s, where the 50th took 0.1 s.

### Bugs
1. **With an empty `idempotency-key`, a correction can get 200 and not be made.** This is minor, since
   it takes a client that sends the header empty, as a script with an unset variable may.
   - Input: as the member of an unshared checklist, send `PUT /checklists/:id/visit` three times, with
     its own `site_id` and these dates: 2026-01-02, 2026-01-03, and 2026-01-02 again. Each has the
     header `idempotency-key:` with no value (`curl -H 'idempotency-key;'`). Before the third, correct
     the checklist to 2026-01-04 with no such header.
   - The right answer: 400 `odd_key` for all three, changing nothing. That's what sending, joining and
     deleting a checklist get with that header, and the test "an odd key means what it does on other
     routes" asks for the same here. That test passes, although it has an empty key among its cases.
   - What it did: the first got 200. The second got 409 `key_reused`. The third got 200, and the
     checklist stayed on 2026-01-04.

### For the owner to decide
Each of these was seen, and none breaks a written rule unless it says so.

New with corrections:
1. **A rejection that was meant for the old site lands on the corrected checklist.** A reviewer lists
   an accepted Diver at the wrong site. Its member corrects the site, and the Diver stays accepted.
   The reviewer sends `rejected` with `was: accepted`, and gets 204. The Diver leaves the member's
   list. Only sightings that are pending or rejected after a correction are shielded from such a verdict.
2. **A correction doesn't undo what the slip caused.** A common bird that was held only because the
   site was wrong stays pending at the right one, and one that was rejected stays rejected. Deleting
   the checklist and sending it again gets both accepted at once, so that's still the better cure.
3. **A bird that was moved away has still vouched for others.** A confirmed Gull at a well-watched site
   let another member's Gull be accepted there. After the first was corrected to a site 550 km away,
   the second still counted. NOTES.md settles this for a rejection, but not for a correction.
4. **A confirmed rarity drops out of the news if its date is corrected by a day,** until it's reviewed
   again. This is the open question in NOTES.md.

Older, and mostly recorded in NOTES.md as rules:

5. **A site can go unsuggested for a bird that was seen there yesterday.** If that was on an incomplete
   checklist, a bird that's a one-off stays one. The same reply has it in `news`.
6. **One member can steer everyone's suggestions.** Five checklists on one day made a new site known,
   with a rate of 1 for their bird. They can also undo a rejection of a bird that isn't unusual, by
   deleting the checklist and sending it again.
7. **A reviewer can get around rule 6.** They can confirm a companion's rarity by not joining the outing,
   or by deleting their own checklist first. They can also report a bird at a remote site, and move the
   site into a well-watched area, where the bird is then news.
8. **A repeat of `POST /checklists` doesn't always get a usable first reply.** After a correction it gets
   the old site, date and code. If the reply was over 1 MiB, or the checklist has been deleted, it gets
   409 `already_done`, although NOTES.md says that such repeats get the first reply. Nothing is saved twice.
