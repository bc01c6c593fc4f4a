# Where to Find New Birds

This service tells a birdwatcher where to go to see species that aren't on their list yet. Members
send checklists of what they saw, and volunteer reviewers confirm the unusual sightings. Given a
place, a radius and a date, the service works out how often each missing species is reported nearby
at that time of year. It then suggests a few sites that complement one another, and shows the counts
behind each choice. It's an HTTP service, written in Stet, and keeps its data in Postgres.

SPEC.md is the owner's brief. NOTES.md has the rules that must always hold, and the smaller rules
that this page leaves out. AGENTS.md shows a programmer around the code.

## The words that it uses
- A **checklist** is what one member saw at one site on one date. Each species on it is a
  **sighting**.
- A checklist is **complete** if its member recorded every species that they identified, even if
  there were none. Only a complete checklist shows that a bird was missed.
- An **outing** is one visit to a site. People who went together can put their checklists in one
  outing. It counts if any of them is complete, and it counts once. It **reports** each species on
  its complete checklists, unless that sighting is waiting for a reviewer or has been rejected.
  Wherever this page gives a number of outings, it means those that count.
- A date's **season** is its day of the calendar and the 21 days on each side, in every year. The
  season of May 6 is April 15 to May 27.
- A **run** is one year's unbroken stretch of a season, such as April 15 to May 27 of 2025. A run may
  span the new year.
- A species' **rate** at a site is the share of that site's outings in the season that report it.
- A site is **unknown** if it has under 5 outings in the season. It gets no rates, and is
  never suggested.
- Your **list** has every species on your checklists, complete or not, unless that sighting was
  rejected. It also has any that you add by hand.

## Trying it
You need Stet and Postgres 14 or later. The example also uses bash, openssl, jq and curl 7.82 or
later. Start the server from this folder:

```sh
export ADMIN_TOKEN=$(openssl rand -hex 16)
echo "export ADMIN_TOKEN=$ADMIN_TOKEN"
stet run
```

That builds it, and serves it at http://127.0.0.1:8080 on a development database. The ids below assume
that this database is new. Open another shell, and paste in the `export` line that was printed. Then
add a bird, two sites, six outings and a new member called Ann:

```sh
admin() { curl -s -H "Authorization: Bearer $ADMIN_TOKEN" "127.0.0.1:8080$@"; }
send() {  # This takes a site's id, a day in May, and the sightings.
  admin /checklists --json '{"site_id": '$1', "date": "2026-05-0'$2'", "is_complete": true,
    "sightings": ['"$3"']}'
}

admin /species --json '{"name": "Bittern", "is_rare": false, "is_protected": false}'
admin /sites --json '{"name": "Minsmere", "latitude": 52.25, "longitude": 1.62}'
admin /sites --json '{"name": "Landguard", "latitude": 51.94, "longitude": 1.32}'
for day in 1 2; do send 1 $day ''; done
for day in 3 4 5; do send 1 $day '{"species_id": 1}'; done
send 2 1 ''
admin /accounts --json '{"name": "Ann", "role": "member"}'
ann=$(admin /accounts/2/token -X POST | jq -r .token)
```

Now ask where Ann should go on May 6:

```sh
curl -s -H "Authorization: Bearer $ann" \
  '127.0.0.1:8080/suggestions?latitude=52.06&longitude=1.15&radius_km=50&date=2026-05-06'
```

This is the answer, with spaces and line breaks added:

```json
{
  "date": "2026-05-06",
  "expected_new_species": 0.6,
  "suggestions": [
    {"site_id": 1, "name": "Minsmere", "distance_km": 38.4, "outings": 5, "added_species": 0.6,
     "species": [
       {"species_id": 1, "name": "Bittern", "is_protected": false, "reports": 3, "outings": 5,
        "rate": 0.6, "added_chance": 0.6}]}],
  "missing_species": [
    {"species_id": 1, "name": "Bittern", "is_protected": false, "reports": 3, "outings": 6,
     "rate": 0.5}],
  "sites": [
    {"site_id": 2, "name": "Landguard", "distance_km": 17.7, "outings": 1, "status": "unknown",
     "expected_new_species": null},
    {"site_id": 1, "name": "Minsmere", "distance_km": 38.4, "outings": 5, "status": "known",
     "expected_new_species": 0.6}]
}
```

It says that Ann should go to Minsmere. She has never seen a Bittern, and three of the five outings
there reported one, so she can expect 0.6 new species. Landguard is nearer, but one outing is too few
to judge it by, so it's unknown.

A release (`stet release`) uses the database that DATABASE_URL names. HOST and PORT say where it
listens, and HOSTS lists the names that it answers to.

## Reading a search's answer
- `suggestions` has the sites to visit, best first. A site's `added_species` is how many new species
  it's expected to add to the sites before it. Each of its `species` has the `reports` and `outings`
  behind its `rate` there. Its `added_chance` is that of missing it at the earlier sites and finding
  it here.
- `expected_new_species` is the total for visiting all of the suggested sites.
- `missing_species` has each species that was reported within the radius in that season and isn't on
  your list. Its counts and rate are over all of the sites, including the unknown ones. The rate is
  null if there are under 5 outings in all.
- `sites` has every site within the radius, nearest first. A known site has the
  `expected_new_species` of a visit to it alone.

An ordinary member's search leaves out protected species. A reviewer's or an admin's includes them.

### Asking what's about this week
Add `recent_days` to favor what has been seen lately. The **recent days** are that many days, ending on
the search's date, and an outing in them weighs five times as much. A species' **chance** at a site is
(reports + 4 × recent reports) ÷ (outings + 4 × recent outings). With `&recent_days=3` in the example,
the outings of May 4 and 5 are recent, so the Bittern's chance is 11 ÷ 13, or 0.8462.

The choice of sites, `added_chance`, `added_species` and each `expected_new_species` then go by
chances. The counts, the rates, `missing_species` and which sites are unknown stay as they are.

- Each suggestion also has `recent_outings`. Each of its species has `recent_reports`, `chance` and
  `last_reported`, which is its latest report there in the season, even one after the search's date.
- A **one-off** has no chance at its site, and that suggestion leaves it out. A species is a one-off
  if all of its reports there are in one run, that run ended before the search's date, and the site
  has outings in two or more other runs. That's a guess, since a scarce regular can look the same.
- `news` has each species that isn't on your list and has an accepted or confirmed sighting within the
  radius in the recent days, even on an incomplete checklist or at an unknown site. The latest comes
  first. An item has `species_id`, `name`, `is_protected`, the latest `date` and the `site_id` of that
  day's nearest site. Its `misses_since` is how many outings count there on later recent days.

**A miss in `misses_since` may be a report that's waiting for a reviewer.** Every new report of a
rarity waits. So one that's seen every day can look as if it has gone, and its chance falls, until
those reports are confirmed.

## Routes
Each route takes a bearer token, which an admin hands out. A reviewer may do all that a member may, and
an admin all that a reviewer may. A `?` marks what can be left out.

| Who | Route | Takes |
|-|-|-|
| Member | `GET /suggestions` | `latitude`, `longitude`, `radius_km` (up to 500), `date?` (today in UTC), `max_sites?` (3, up to 10), `recent_days?` (1 to 21) |
| | `POST /checklists` | `site_id`, `date`, `is_complete`, `outing_code?`, and `sightings`, each with `species_id`, `count?` and `note?` |
| | `GET /checklists`, `GET` or `DELETE /checklists/:id` | |
| | `PUT /checklists/:id/outing` | `outing_code` |
| | `PUT /checklists/:id/visit` | `site_id`, `date` |
| | `GET /life-list` | |
| | `POST /life-list`, `DELETE /life-list/:species_id` | `species_ids`, for birds that are on no checklist |
| | `GET /species`, `GET /sites` | `name?`, which is any part of one |
| Reviewer | `GET /sightings` | `status?` (`pending`, or `accepted`, `confirmed` or `rejected`), `species_id?`, `site_id?` |
| | `POST /sightings/:id/review` | `verdict` (`confirmed` or `rejected`), and `was?`, the status to replace (`pending`) |
| | `POST /sites`, `PUT /sites/:id` | `name`, `latitude`, `longitude` |
| Admin | `POST /species` | `name`, `is_rare`, `is_protected` |
| | `PUT /species/:id` | The same, and `lift_protection?` (false) |
| | `GET /accounts`, `POST /accounts` | `name`, `role` (`member`, `reviewer` or `admin`) |
| | `PUT /accounts/:id/role`, `POST /accounts/:id/token` | `role`. A new token ends the last one |

A route that lists things answers in pages. To get the next page, pass this one's `next` as `after`.

A search answers 400 to any parameter but its six, even an empty one, and names the first such in
`field`. Other routes ignore a parameter that they don't know.

### Sharing an outing
One person gives the others their checklist's `outing_code`. They send it with their own checklists,
or afterward to `PUT /checklists/:id/outing`.

**Anyone who has an outing's code can join it, and so block its correction.** You can't see who has
joined, remove them or end the code. The way out is to delete your checklist and send it again.

### Reviewing sightings
A sighting is **unusual** if its species is marked rare or protected. It's also unusual if there have
been 20 or more outings within 50 km in that season, and none reported the species. An unusual
sighting is `pending` until a reviewer makes it `confirmed` or `rejected`. Any other is `accepted` at
once.

### Correcting a checklist
To correct a checklist's site or date, send both to `PUT /checklists/:id/visit`. It keeps its id, its
completeness and its birds, with their counts and notes, and gets a new `outing_code`. A checklist that
shares its outing gets 409 `shared_outing`.

An accepted or confirmed sighting goes back to `pending` if it's unusual at the new site and date, even
if it only moved by a day. The checklist itself is left out in deciding that, so its birds can't vouch
for themselves. Every other sighting keeps its status.

### Keeping the list of species
A change that would turn a species' `is_protected` from true to false gets 409 `protected_species` and
changes nothing, unless it has `lift_protection: true`. `is_rare` has no such check. It's replaced by
whatever is sent, even from an out-of-date copy.

Adding or changing a species gets 400 if its name begins or ends with a space, has two in a row, or has
any other white space, such as a tab, a line break or a no-break space. A species that already has such
a name works everywhere else, but to change its marks, you have to give it a name that's allowed. This
doesn't catch every look-alike. An invisible character, or an accent that's encoded another way, still
makes a different name, and so a species with marks of its own.

### Retrying a write
To retry a write safely, send the same `idempotency-key` header each time. The write is then only made
once. A key that's empty, or a request with two, gets 400 `odd_key`. A request for a new token ignores
its key.

A repeated join or correction shows the checklist as it is now. Other repeats get the first reply, so a
repeated `POST /checklists` shows the site, date and code from before any correction. **It gets 409
`already_done` instead if the checklist has been deleted, or if its reply was over 1 MiB.**

## What's proved, and what's only tested
`stet prove` checks the proofs, which cover every input. `stet test --scripts` runs the tests, which
cover only the inputs that they try. The numbers in parentheses are those of the rules in NOTES.md.

In short, the arithmetic and the choice of sites are proved, while the counting and the privacy are
only tested. Each proof starts from what was read from the database, such as the sites' counts and your
list. Reading those, passing them between the steps, saving a result and writing the JSON are only
tested. The proofs don't rule out a 500 either.

### Proved
**Which sites a search suggests**
- It never suggests an unknown site or the same site twice, and never names a bird on your list (4, 5).
- Each suggested site adds something to those before it, and no other known site would add more (5).
  The formula is at the top of src/odds.stet. Another set of sites may still do better as a whole.
- Of sites that add exactly as much, the nearest is picked.
- It only suggests fewer than `max_sites` when no other site would add anything.

**The numbers in its answer**
- The answer has those sites, in order. Each shows its own counts, for exactly the species there that
  you lack, apart from one-offs. Its rates, and what it's said to add, are right to four places.
- `missing_species` has exactly the species that you lack and some site reported, and its counts are
  the sums over all of the sites.
- A site is unknown, and a rate or a site's expected species is null, exactly when it would rest on
  under 5 outings (4).
- A season has the 21 calendar days on each side of a given one, even over the new year.

**A search with `recent_days`**
- All of the above holds, with sites picked by their chances. A chance at a known site follows the
  formula given earlier, or is 0 for a one-off. The extra weight never makes a site known (4).
- One more recent outing at a known site never lowers the chance of a bird that it reports, or raises
  the chance of one that it doesn't (10). That it changes the counts as it should is only tested.
- No bird is a one-off at a site that has outings in under three runs. Nor is a bird that an outing
  reported there in the 21 days up to the search's date, or later. An incomplete checklist reports
  nothing, so a bird in the news can still be a one-off. The rest of that rule is only tested.
- `news` has exactly the recent birds that were read and aren't on your list, each with the date,
  site and misses that were read.

**Sightings and species**
- A new sighting waits for a reviewer exactly when it's unusual (6).
- A correction to another site or date sends an accepted or confirmed sighting back to wait exactly
  when it's unusual there. It changes no other status (6, 12).
- A change to a species is refused for its marks exactly when it would lift a protection without
  `lift_protection: true` (15). Otherwise what's to be saved has the name and marks that were sent.

### Checked as it runs
The database refuses any write that would break these, whichever route or program it comes from:
- No verdict stands from someone who has a checklist in that sighting's outing, and a sighting that
  was held or judged never becomes `accepted` (6).
- No checklist moves out of an outing that it shares. A member has one checklist in an outing, and
  a species is on a checklist once (3).
- An outing's site, date and code never change, so a correction moves its checklist to a new outing.
  Nor does a checklist's member or completeness change, or a sighting's species, count, note or
  checklist.

The server checks the range of each input. It also checks that a site has one count for each species,
with no more reports than outings.

### Only tested
- **The counting** is done in SQL. That covers which outings and sightings count (2, 3, 6), which are
  recent, and the news. A plain model predicts the server's answers, including its runs and one-offs,
  through random actions and long stories. Another test checks that others' pending and rejected
  sightings make no difference to a search (11).
- **Protected species** make no difference to what a member is sent (1). The same actions are run with
  and without others' protected sightings, and a member's replies have to match. Another test tries
  every route. How long a reply takes isn't compared. No other route lifts a protection, and one
  outlasts a change that races it (15).
- **A correction** keeps its birds, counts at just one site and date, and changes nothing if it's
  refused (12, 13, 14). One that gets 200 is made, unless it's a repeat (17). Its birds don't vouch for
  themselves (6).
- **A verdict** misses if its reviewer only saw the checklist's old site and date (16), and is withdrawn
  if they join the outing (6).
- **Members** can't reach each other's records (7), or use a token or a role that they lost while their
  request was waiting (8). The compiler also refuses a route that goes by sign-in alone, outside
  src/suggestions.stet.
- **A flood** of slow requests from one account doesn't hold up another's (9). Racing and repeated
  writes stay correct, and what a write stores for a repeat is in proportion to its request.
- **The rest** is only tested too. That includes distances, a date's calendar day, finding your list and
  an area's history, and an answer's date, species' names and marks, and their order. It also includes
  roles, the quota, the queue for searches, and which names, keys and parameters are refused.

## How long it takes
These were measured on 2027-01-07, with the server and Postgres sharing four cores.

| Search | Plain | With `recent_days=21` |
|-|-|-|
| Within 50 km, among a million checklists at 2,000 sites | 0.1 to 0.2 s | 0.2 to 0.3 s |
| All of those sites | 1 to 2 s | 1.5 to 2.5 s |
| 9,000 sites with 500 species each | 3 to 5 s, and 150 MB | 5 to 9 s, and 370 MB |

Among the million checklists, the list of a member who has 50,000 of them added under 1 s to a search.
A correction took about 0.2 s, even with 1,000 species. A search that would need over 640 MB gets 507.

Two figures are older, and weren't measured again. The search of 9,000 sites could stall its core for
0.3 s, and one of 20,000 sites took up to twice as long after many narrow searches.

test/busy_region.py builds the first region if you set `CHECKLISTS=1000000`, and slow/richest_region.py
builds the second.
