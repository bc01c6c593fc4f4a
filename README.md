# Where to Find New Birds

An HTTP service on Postgres that compares a birdwatcher's list with local checklists, and picks a few
sites that together are likely to add the most new species. NOTES.md has the rules that it keeps,
and what was decided where SPEC.md is silent.

## Running it
It needs Postgres 14 or later to be installed.

    export ADMIN_TOKEN=$(openssl rand -hex 16)
    stet run    # builds it, and serves it at http://127.0.0.1:8080 on a development database

A release (`stet release`) uses the database that DATABASE_URL names. HOST and PORT say where it
listens, and HOSTS lists the names that it answers to.

In another shell with the same ADMIN_TOKEN, add a site with five outings, and ask as a new member:

    admin() { curl -s -H "Authorization: Bearer $ADMIN_TOKEN" "127.0.0.1:8080$@"; }
    admin /species --json '{"name": "Bittern", "is_rare": false, "is_protected": false}'
    admin /sites --json '{"name": "Minsmere", "latitude": 52.25, "longitude": 1.62}'
    for day in 1 2 3 4 5; do
      admin /checklists --json '{"site_id": 1, "date": "2026-05-0'$day'", "is_complete": true,
        "sightings": [{"species_id": 1}]}'
    done
    admin /accounts --json '{"name": "Ann", "role": "member"}'
    ann=$(admin /accounts/2/token -X POST | jq -r .token)
    curl -H "Authorization: Bearer $ann" \
      '127.0.0.1:8080/suggestions?latitude=52.06&longitude=1.15&radius_km=50&date=2027-05-10'

## Routes
Each takes a bearer token. A reviewer may do all that a member may, and an admin all that a reviewer
may. A `?` marks what can be left out.

| Who | Route | Takes |
|-|-|-|
| Member | `GET /suggestions` | `latitude`, `longitude`, `radius_km` (up to 500), `date?` (today in UTC), `max_sites?` (3, up to 10), `recent_days?` (1 to 21) |
| | `POST /checklists` | `site_id`, `date`, `is_complete`, `outing_code?`, and `sightings`, each with `species_id`, `count?` and `note?` |
| | `GET /checklists`, `GET` or `DELETE /checklists/:id` | |
| | `PUT /checklists/:id/outing` | `outing_code` |
| | `PUT /checklists/:id/visit` | `site_id`, `date` |
| | `GET /life-list` | |
| | `POST /life-list`, `DELETE /life-list/:species_id` | `species_ids`, for birds that are on no checklist |
| | `GET /species`, `GET /sites` | `name?`, which is any part of one |
| Reviewer | `GET /sightings` | `status?` (`pending`, or `accepted`, `confirmed` or `rejected`), `species_id?`, `site_id?` |
| | `POST /sightings/:id/review` | `verdict` (`confirmed` or `rejected`), and `was?`, the status to replace (`pending`) |
| | `POST /sites`, `PUT /sites/:id` | `name`, `latitude`, `longitude` |
| Admin | `POST /species` | `name`, `is_rare`, `is_protected` |
| | `PUT /species/:id` | The same, and `lift_protection?` (false) |
| | `GET /accounts`, `POST /accounts` | `name`, `role` (`member`, `reviewer` or `admin`) |
| | `PUT /accounts/:id/role`, `POST /accounts/:id/token` | `role`. A new token ends the last one |

A list comes in pages: pass its `next` as `after`. To retry a write safely, send an `idempotency-key`
header. One that's empty or sent twice gets 400 `odd_key`, except in a request for a new token, which
ignores it. To share an outing, one person gives the others their checklist's `outing_code`, which they
send with their own checklists, or afterward. A client that has over 8 requests open gets 429.

To correct a checklist's site or date, send both to `PUT /checklists/:id/visit`. It keeps its id and
its birds, and gets a new `outing_code`. One that shares its outing gets 409. A bird that's unusual at
the new site and date waits for a reviewer, even if it was confirmed at the old ones.

A change that would turn a species' `is_protected` from true to false gets 409 `protected_species` and
changes nothing, unless it has `lift_protection: true`. `is_rare` has no such check: it's replaced by
whatever is sent, even from an out-of-date copy.

Adding or changing a species gets 400 if its name begins or ends with a space, has two in a row, or has
any other white space, such as a tab, a line break or a no-break space. A species that already has such
a name works everywhere else, but to change its marks, you have to give it a name that's allowed. This
doesn't catch every look-alike: an invisible character, or an accent that's encoded another way, still
makes a different name, and so a species with marks of its own.

`GET /suggestions` answers 400 to any parameter but its six, even an empty one, and names the first
such in `field`. Other routes ignore a parameter that they don't know.

The answer to `GET /suggestions` has:
- `suggestions`: the sites to visit, best first. `added_species` is how many new species a site is
  expected to add to those before it. Each of its `species` has the `reports` and `outings` behind
  its `rate` there, and the `added_chance` of missing it at the earlier sites and finding it here.
- `expected_new_species`: the total for visiting all of them.
- `missing_species`: each species that was reported within the radius in that season and isn't on
  your list, with its counts and rate over all of the sites. The rate is null under 5 outings.
- `sites`: every site within the radius, nearest first. One with under 5 outings is `unknown`, and
  the others have the `expected_new_species` of a visit to that site alone.

With `recent_days`, outings in that many days up to the search's date weigh five times as much. A
species' `chance` at a site is (reports + 4 × recent reports) ÷ (outings + 4 × recent outings). The
picks, `added_chance`, `added_species` and each `expected_new_species` then go by chances, while the
counts, the rates, `missing_species` and which sites are unknown stay as they are. Also:
- Each suggestion has `recent_outings`. Each of its species has `recent_reports`, `chance` and
  `last_reported`, which is its latest report there in the season, even one after the search's date.
- A *one-off* has no chance at its site, and that suggestion leaves it out. It's a species that was
  only reported there in one past year's run of the season, although the site has outings in two or
  more other runs. That's a guess: a scarce regular can look the same, and is then left out too.
- `news` has each species that isn't on your list and was seen within the radius in the recent days,
  even on an incomplete checklist or at an unknown site. An item has `species_id`, `name`,
  `is_protected`, the latest `date`, the `site_id` of that day's nearest site, and `misses_since`,
  which is how many outings count there on later recent days. The latest comes first.

With a million checklists at 2,000 sites, a search took about 0.2 s for 50 km, and 2 s for all of
them. The list of a member with 50,000 checklists adds about 2 s. A search of 9,000 sites with 500
species each takes 10 to 20 s (slow/richest_region.py), and may stall its core for 0.3 s.
With `recent_days`, the three searches took about 0.5 s, 4 to 6 s and 14 to 21 s. The last needs
400 MB in place of 170 MB, and a search that would need over 640 MB gets 507.
In the region of a million checklists, a correction took about 0.3 s, or 1.3 s with 1,000 species.

## What's proved, and what's tested
The numbers in parentheses are those of the rules in NOTES.md.

The proofs start from what was read from the database: the sites' counts, your list, the recent
sightings, an area's history and a species. Reading those, passing them between the steps, saving a
result and writing the JSON are only tested. The proofs don't rule out a 500 either.

**Proved of a search:**
- It never suggests a site with under 5 outings or a site twice, and never names a bird on your
  list (4, 5).
- Each suggested site adds something to those before it, and no other known site would add more (5).
  A species is taken to be found unless every site misses it, and nothing is rounded (the formula is
  at the top of src/odds.stet). Of sites that add exactly as much, the nearest is picked. There are
  only fewer than `max_sites` when no site would add anything. Another set may still do better as
  a whole.
- The reply has those sites, in order. Each shows its own counts, for exactly the species there that
  you lack, apart from one-offs. What it's said to add follows that formula, and its rates are
  reports over outings, to four places.
- `missing_species` has exactly the species that you lack and some site reported, and its counts are
  the sums over all of the sites.
- A site is `unknown`, and a rate or a site's expected species is null, exactly when it would rest
  on under 5 outings (4).
- A season is the 21 calendar days on each side of a given one, even over the new year.

**Proved of a search with `recent_days`:**
- All of the above holds, with sites picked by chances. A species' chance at a known site is as given
  under Routes, or 0 for a one-off. The extra weight of recent outings never makes a site known (4).
- A bird isn't a one-off at a site that has outings in under three years' runs of the season. Nor is
  it one if it was reported there in the 21 days up to the search's date, or later in the season. That
  only goes by reports that count toward its rate, so a bird that's in the news from an incomplete
  checklist can still be one. The rest of what makes a one-off is only tested.
- One more recent outing at a known site never lowers the chance of a bird that it reports, or raises
  that of one that it doesn't (10). That it changes the counts as it should is only tested.
- `news` has exactly the recent birds that were read and aren't on your list, each with the date,
  site and misses that were read.

**Proved of a sighting's status.** A bird is *unusual* if it's rare or protected, or if its area has
had 20 or more outings in that season and none reported it.
- A new sighting waits for a reviewer exactly when it's unusual. That it counts toward no rate while
  it waits is only tested (6).
- When a correction changes the site or the date, an accepted or confirmed sighting goes back to
  waiting exactly when it's unusual at the new ones. Otherwise it keeps its status, with no review.
  A pending sighting stays pending, and a rejected one stays rejected (6, 12).

**Proved of a change to a species:** it's refused for its marks exactly when it would lift a protection
without `lift_protection: true` (15). Otherwise the row that's to be saved has the name and the marks
that were sent. Refusing a name, for its white space or because it's taken, is only tested.

**Checked at run time by the database,** whichever route or program writes:
- No verdict stands from someone who has a checklist in that sighting's outing, and a sighting that
  was held or judged never becomes `accepted` (6).
- No checklist moves out of an outing that it shares. A member has one checklist in an outing, and
  a species is on a checklist once (3).
- An outing's site, date and code never change, so a correction moves its checklist to a new outing.
  Nor does a checklist's member or completeness change, or a sighting's species, count, note or
  checklist.

The server checks the range of each input, and that a site has one tally for a species, with no more
reports than outings.

**Only tested:**
- The counting, which is SQL: that only complete checklists and accepted or confirmed sightings
  count, and that a shared outing counts once (2, 3, 6). A plain model predicts each call's status,
  a life list, each sighting's status, and the counts, order and gains of the suggestions. It's run
  on drawn actions, and on long stories that have to reach the rarer cases.
- Which outings are recent, which run a date is in, which birds are one-offs, and finding and ordering
  the news. The model predicts those too, and src/scenes/recent_days.tests has worked cases.
- That others' pending and rejected sightings make no difference to a search's reply (11).
- That protected species make no difference to what a member is sent (1). The same actions and
  stories run with and without others' protected sightings, and a member's replies have to match,
  with `recent_days` and without. Another test tries every route, including any that's added later.
  How long a reply takes isn't compared.
- That a search refuses a parameter that it doesn't know.
- That no other route lifts a protection, and that a protection outlasts a change that races it (15).
- That a correction keeps its birds and its member's list, counts at just one site and date, and
  changes nothing if it's refused (12, 13, 14). Also that its birds don't vouch for themselves (6).
  The model and the comparison of protected sightings make corrections, and
  src/scenes/corrections.tests has worked cases.
- That a correction that gets 200 is made, unless it's a repeat, and which keys it refuses (17).
- That a verdict misses if its reviewer only saw a checklist's old site and date (16).
- That a verdict is withdrawn, and the checklist taken, when its reviewer joins the outing (6).
- That no write is saved for a token or a role that was lost while it was being sent, and that a
  waiting search goes by the new role (8). The compiler refuses a route that goes by sign-in alone,
  outside src/suggestions.stet.
- That a flood of slow requests from one account, on any route, doesn't hold up another's (9),
  and that what a write keeps for a repeat is in proportion to its request.
- That members can't reach each other's records (7), and that racing or repeated writes stay correct.
- Distances, a date's calendar day, finding a member's list and an area's history, a reply's date, its
  species' names and marks of protection, their order, roles, the quota and the queue for searches.
