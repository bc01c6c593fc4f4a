# Reviews

## 2027-01-07, at 9e37854
One small bug was found. No search gave a wrong answer, and nothing private was given away.

### What was tried
All of it was over HTTP, on a real Postgres.
- About 7,000 random steps against a model written afresh from NOTES.md: sending, sharing, correcting,
  deleting, verdicts, new protections, and 1,200 searches with and without `recent_days`. They were
  around New Year and February 29, and at sites across the 180th meridian. Every answer agreed.
- The years 0, 1 and 9999, the poles, a radius of 0, odd text in names and notes, and the longest
  checklist.
- Strangers, repeats, a token replaced during a correction, and 40 members at once sending, correcting,
  joining and deleting. With two copies of the server, one killed three times while busy, 480
  checklists and their corrections were each saved once.
- 600,000 checklists at 2,000 sites. The widest search took 2 to 3 s, and up to 7 s with `recent_days`
  when Postgres hadn't yet analyzed the last three weeks. Sending the 300th checklist of one outing
  took 1.7 s, where the 50th took 0.1 s.

### Bugs
1. **With an empty `idempotency-key`, a correction can get 200 and not be made.** This is minor, since
   it takes a client that sends the header empty, as a script with an unset variable may.
   - Input: as the member of an unshared checklist, send `PUT /checklists/:id/visit` three times, with
     its own `site_id` and these dates: 2026-01-02, 2026-01-03, and 2026-01-02 again. Each has the
     header `idempotency-key:` with no value (`curl -H 'idempotency-key;'`). Before the third, correct
     the checklist to 2026-01-04 with no such header.
   - The right answer: 400 `odd_key` for all three, changing nothing. That's what sending, joining and
     deleting a checklist get with that header, and the test "an odd key means what it does on other
     routes" asks for the same here. That test passes, although it has an empty key among its cases.
   - What it did: the first got 200. The second got 409 `key_reused`. The third got 200, and the
     checklist stayed on 2026-01-04.

### For the owner to decide
Each of these was seen, and none breaks a written rule unless it says so.

New with corrections:
1. **A rejection that was meant for the old site lands on the corrected checklist.** A reviewer lists
   an accepted Diver at the wrong site. Its member corrects the site, and the Diver stays accepted.
   The reviewer sends `rejected` with `was: accepted`, and gets 204. The Diver leaves the member's
   list. Only sightings that are pending or rejected after a correction are shielded from such a verdict.
2. **A correction doesn't undo what the slip caused.** A common bird that was held only because the
   site was wrong stays pending at the right one, and one that was rejected stays rejected. Deleting
   the checklist and sending it again gets both accepted at once, so that's still the better cure.
3. **A bird that was moved away has still vouched for others.** A confirmed Gull at a well-watched site
   let another member's Gull be accepted there. After the first was corrected to a site 550 km away,
   the second still counted. NOTES.md settles this for a rejection, but not for a correction.
4. **A confirmed rarity drops out of the news if its date is corrected by a day,** until it's reviewed
   again. This is the open question in NOTES.md.

Older, and mostly recorded in NOTES.md as rules:

5. **A site can go unsuggested for a bird that was seen there yesterday.** If that was on an incomplete
   checklist, a bird that's a one-off stays one. The same reply has it in `news`.
6. **One member can steer everyone's suggestions.** Five checklists on one day made a new site known,
   with a rate of 1 for their bird. They can also undo a rejection of a bird that isn't unusual, by
   deleting the checklist and sending it again.
7. **A reviewer can get around rule 6.** They can confirm a companion's rarity by not joining the outing,
   or by deleting their own checklist first. They can also report a bird at a remote site, and move the
   site into a well-watched area, where the bird is then news.
8. **A repeat of `POST /checklists` doesn't always get a usable first reply.** After a correction it gets
   the old site, date and code. If the reply was over 1 MiB, or the checklist has been deleted, it gets
   409 `already_done`, although NOTES.md says that such repeats get the first reply. Nothing is saved twice.
