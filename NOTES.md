# Notes

## Open questions
None.

## Rules that must always hold
1. Nothing that an ordinary member is told depends on anyone else's sighting of a protected species.
2. Only complete checklists count toward a reporting rate, above the line or below it.
3. An outing counts once, however many people shared it.
4. A site with too few checklists is marked unknown. It's never given a rate, and never suggested,
   however recent they are.
5. I'm never sent after a bird that's already on my list, and each site that's suggested adds the
   most that any site could to the ones before it. With `recent_days`, that goes by chances.
6. An unusual sighting counts toward no rate until a reviewer who wasn't there has confirmed it.
7. No other member can read or change my checklists or my list.
8. A request is carried out under its caller's token and role as they are then, and not as they were
   when it arrived.
9. No one account can take all of the database's connections.
10. Recent outings never work backward. One more at a known site never lowers the chance there of a
    bird that it reports, and never raises the chance of one that it doesn't.
11. Nothing in a search's reply depends on anyone else's pending or rejected sighting.
12. A correction never changes which birds are on my checklist or on my list.
13. A corrected outing is never counted at both its old and its new site or date.
14. A correction that's refused changes nothing.
15. A species never loses its protection unless the request says to lift it.
16. A verdict never lands on a sighting whose checklist has changed its site or date since the reviewer
    listed it.
17. A correction that gets 200, and doesn't repeat an earlier one under its key, leaves the checklist
    at the site and date that were sent.

## Other rules
- A season is the 21 days on each side of the date's place in the calendar, in every year.
- A site has too few checklists if it has under 5 complete outings in that season. One member can
  make it known, by five checklists, even on one day.
- A species is unusual if it's marked rare or protected, or if no complete checklist has reported it
  within 50 km in that season, although there were 20 or more such outings.
- Reviewers and admins aren't ordinary members. Their suggestions and news include protected species.
- A complete checklist whose only bird is protected counts exactly as an empty one does. Leaving it
  out would change the counts that members see, and so give the bird away.
- A reviewer wasn't there if they have no checklist in that outing. One who never sends theirs, or
  deletes it, is taken to have been elsewhere, and may then confirm a companion's bird.
- Rejecting one sighting doesn't reopen any other. One that was accepted because the rejected one had
  made its species usual still counts, and can be news. Rule 11 doesn't reach back to that.
- A rejection doesn't outlast its checklist. A member who deletes the checklist and sends it again
  starts afresh, so a species that isn't unusual counts again at once.
- Moving a site doesn't reopen its sightings, and its history moves with it. So a reviewer can report
  a bird at a remote site, move the site, and have it count with no review.
- Two groups that each share a code can't become one outing in one step, since that would let one
  member move another's checklist. One group deletes its checklists and sends them again.
- A new protection doesn't take back what a member was told. Their own earlier sighting keeps its
  status, which may show that others had reported the species while it was public.
- An admin adds each account and hands out its token. There's no sign-up. Tokens outlast the admin
  who made them, so after demoting one, replace those that they've seen.
- A shared outing counts if any of its checklists is complete, and reports each species that's on
  any of its complete ones. Companions don't see each other's checklists, or gain each other's birds.
- Checklists are one outing only if their members say so, by its code, and they have to agree on the
  site and the date. Two visits to a site on one day are two outings.
- A checklist's birds and completeness can't be edited. Nor can it be taken out of an outing that it
  shares, even to join another (409). Its member deletes it and sends another, with the outing's code
  if it was shared. A code stops working when its outing has no checklist left.
- A join or a correction that's repeated under its idempotency key shows the checklist as it is now.
  A correction's key is only compared with other corrections', and its repeat gets 404 once the
  checklist has been deleted. A repeated `POST /checklists` gets 409 `already_done` if the checklist
  has been deleted, or its reply was over 1 MiB. Other repeats get the first reply.
- A complete checklist may have no birds. One with a pending or rejected sighting still counts, as if
  that species hadn't been reported.
- A checklist's date has to have begun somewhere on Earth.
- A member's list has every species on their checklists, complete or not, unless the sighting was
  rejected. Removing a species only undoes adding it by hand.
- Whether a sighting is unusual is decided when it's sent, and again when its own checklist is
  corrected. Protection applies to old sightings too.
- A reviewer may overrule any status, but not on an outing that they have a checklist in. If their
  checklist and the sighting come to share an outing later, the sighting goes back to pending.
- Seasons go by a leap year's calendar, so February 29 is one of the 21 days in every year.
- The radius is as the crow flies. Distance doesn't affect a site's rank, except to break a tie.
  That takes gains that are exactly equal. At equal distances too, the site that was added first wins.
- The rates for the whole radius include the outings at unknown sites.
- A member may keep 50,000 checklists, each of up to 1,000 species. Requests that arrive together may
  go past the first of those, by fewer than 8 for each copy of the server.
- A request's body may be up to 2 MB, which limits how many long notes a checklist can have (413).
- An account may have 8 requests open at once, on each copy of the server. Another gets 429.
- A member's searches run one at a time, and six run at once in all. One that waits 20 s gets 503.
  Those limits are for each copy of the server too.
- Species names are unique, whatever their case, as the database's locale has it. Species, sites and
  accounts can't be deleted.
- The first admin signs in only with ADMIN_TOKEN, and can't be demoted.

Correcting a checklist's site or date:
- It keeps its id, completeness, birds, counts and notes, and becomes a new outing with a new code.
  That doesn't count toward the 50,000.
- A body that can't be read, as with the date 2026-02-30, gets 400 even for someone else's checklist.
  Next, so does an idempotency key that a new checklist couldn't have (`odd_key`).
- Otherwise someone else's checklist gets 404, whatever the caller's role. Then a site or a date that
  a new checklist couldn't have gets 400, and then a shared checklist gets 409.
- Sending the site and the date that it has gets 200 and changes nothing, even if it's shared.
- An accepted or confirmed sighting goes to pending if it's unusual at the new site and date. The
  checklist itself is left out of that area's history. Every other status stays, so a pending
  sighting still waits where its species is usual, and a rejected one is still rejected.
- So a confirmation doesn't outlast a correction where the bird is unusual at the new site and date,
  even if it only moved by a day.
- Each of its sightings has a new id in the reviewers' lists, whatever its status. So a verdict from
  a reviewer who listed it earlier gets 404, even if the checklist has since been corrected back. A
  correction that changes nothing or is refused keeps the ids.

With `recent_days`:
- It's a whole number from 1 to 21, and any other value gets 400, even an empty one. The recent days
  are that many consecutive days, ending on the search's date.
- A species' chance at a site is (reports + 4 × recent reports) ÷ (outings + 4 × recent outings).
  Picks, gains and expected species go by chances. Counts, rates and `missing_species` don't.
- A run is one year's unbroken stretch of the season's days, and may span New Year. A species is a
  one-off at a site if all of its reports there are in one run, that run ended before the search's
  date, and the site has outings in two or more other runs. Its chance there is 0, and that
  suggestion leaves it out.
- Outings after the search's date aren't recent, and aren't news. They still count toward chances,
  runs and `last_reported`, as they do toward rates.
- News is each species that isn't on my list and has an accepted or confirmed sighting within the
  radius in the recent days, even on an incomplete checklist or at an unknown site. It gives the
  latest such day, the first of that day's sites in `sites`, and how many outings count there on
  later recent days. It never gives an observer, a number of birds or a note.
- An incomplete checklist changes no chance, one-off or `last_reported`, and is never a miss.
