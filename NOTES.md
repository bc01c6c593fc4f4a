# Notes

## Open questions
None.

## Rules that must always hold
1. Nothing that an ordinary member is told depends on anyone else's sighting of a protected species.
2. Only complete checklists count toward a reporting rate, above the line or below it.
3. An outing counts once, however many people shared it.
4. A site with too few checklists is marked unknown. It's never given a rate, and never suggested,
   however recent they are.
5. I'm never sent after a bird that's already on my list, and each site that's suggested adds the
   most that any site could to the ones before it. With `recent_days`, that goes by chances.
6. An unusual sighting counts toward no rate until a reviewer who wasn't there has confirmed it.
7. No other member can read or change my checklists or my list.
8. A request is carried out under its caller's token and role as they are then, and not as they were
   when it arrived.
9. No one account can take all of the database's connections.
10. Recent outings never work backward. One more at a known site never lowers the chance there of a
    bird that it reports, and never raises the chance of one that it doesn't.
11. Nothing in a search's reply depends on anyone else's pending or rejected sighting.
12. A correction never changes which birds are on my checklist or on my list.
13. A corrected outing is never counted at both its old and its new site or date.
14. A correction that's refused changes nothing.
15. A species never loses its protection unless the request says to lift it.
16. A verdict never lands on a sighting whose checklist has changed its site or date since the reviewer
    listed it.
17. A correction that gets 200, and doesn't repeat an earlier one under its key, leaves the checklist
    at the site and date that were sent.

## Other rules
These are the ones that neither SPEC.md nor README.md gives.

### Searches
- Seasons go by a leap year's calendar, so February 29 is one of the 21 days in every year.
- The radius is as the crow flies. Distance only affects a site's rank if gains are exactly equal. Of
  sites that are equally far, the one that was added first counts as nearer, in the news too.
- One member can make a site known, by five checklists, even on one day.
- A complete checklist still counts if a sighting on it is pending, rejected or hidden as protected,
  as if that species hadn't been reported. Leaving the checklist out could give the bird away.
- Outings after the search's date aren't recent, and aren't news. They still count toward rates,
  chances and runs.
- The news never gives an observer, a number of birds or a note.
- An empty `date` is the same as none. Any other empty value gets 400, as does one that's out of
  range, or a `max_sites` or `recent_days` that isn't a whole number.

### Checklists and outings
- A checklist's date has to have begun somewhere on Earth.
- Checklists are one outing only if their members say so, by its code, and they have to agree on the
  site and the date. Two visits to a site on one day are two outings. A code stops working when its
  outing has no checklist left.
- Companions don't gain each other's birds. Removing a species from a list only undoes adding it by
  hand.
- A checklist's birds and completeness can't be edited. Nor can it leave an outing that it shares, even
  to join another (409), so two groups can't merge. A member deletes their checklist and sends another,
  with the code of the outing that it belongs in.

### Corrections
- A correction is refused for the first of these that applies:
  - Its body can't be read, as with the date 2026-02-30 (400).
  - Its idempotency key is odd (400).
  - The checklist is someone else's, whatever the caller's role (404).
  - A new checklist couldn't have that site or date (400).
  - The outing is shared (409).
- Sending the site and the date that it has gets 200 and changes nothing, even if it's shared.
- A correction that moves a checklist gives each of its sightings a new id, and no other does. So a
  verdict from a reviewer who listed it earlier gets 404, even if it has since been corrected back.
- A correction's idempotency key is only compared with other corrections'. Its repeat gets 404 once
  the checklist has been deleted.

### Reviews
- Whether a sighting is unusual is only decided when it's sent, and when its own checklist is
  corrected. So none of these reopens it:
  - Its species is marked rare.
  - The sighting that had made its species usual is rejected or moved. Rule 11 doesn't reach back to
    that.
  - Its site is moved, which takes the site's history along. So a reviewer can report a bird at a
    remote site, move the site, and have it count with no review.
- A reviewer may overrule any status, unless they have a checklist in that outing. If their checklist
  and the sighting come to share an outing later, it goes back to pending. One who never sends theirs,
  or deletes it, is taken to have been elsewhere, and may confirm a companion's bird.
- A rejection doesn't outlast its checklist. A member who deletes the checklist and sends it again
  starts afresh, so a species that isn't unusual counts again at once.

### Species, sites and accounts
- A new protection hides old sightings too, but doesn't take back what a member was told. Their own
  earlier sighting keeps its status, which may show that others had reported the species while it was
  public.
- Species names are unique, whatever their case, as the database's locale has it. A site's or an
  account's name is kept as it was sent, with any white space. None of the three can be deleted.
- There's no sign-up. Tokens outlast the admin who made them, so after demoting one, replace those that
  they've seen.
- The first admin signs in only with ADMIN_TOKEN, and can't be demoted.

### Limits
- A member may keep 50,000 checklists, each of up to 1,000 species. Requests that arrive together may
  go past the first of those, by fewer than 8 for each copy of the server.
- A request's body may be up to 2 MB, which limits how many long notes a checklist can have (413).
- On each copy of the server, an account may have 8 requests open at once, and another gets 429.
- On each copy, a member's searches run one at a time, and six run at once in all. One that waits 20 s
  gets 503.
