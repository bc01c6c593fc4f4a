#!/usr/bin/env python3
"""Runs the built server on a busy region, with the largest requests and many members at once.

CHECKLISTS sets how much history the region has. Each run draws a new region, and prints the SEED
that draws it again.
"""
import json
import os
import random
import subprocess
import time
import urllib.error
import urllib.request
from concurrent.futures import ThreadPoolExecutor

ADMIN = "the-admin-token-of-this-script"
CHECKLISTS = int(os.environ.get("CHECKLISTS", 20_000))
SEED = float(os.environ.get("SEED", random.random()))
SPECIES, SITES, MEMBERS, QUOTA = 11_000, 2_000, 16, 50_000
WIDEST = "/suggestions?latitude=52&longitude=1&radius_km=500&max_sites=10&date=2025-05-15"
RECENT = WIDEST.replace("2025", "2024") + "&recent_days=21"


def call(token, method, path, body=None, expect=200, key=None):
    request = urllib.request.Request(
        os.environ["URL"] + path,
        method=method,
        data=None if body is None else json.dumps(body, separators=(",", ":")).encode(),
        headers={"Authorization": f"Bearer {token}", "Content-Type": "application/json"},
    )
    if key is not None:
        request.add_header("Idempotency-Key", key)
    try:
        reply = urllib.request.urlopen(request, timeout=60)
    except urllib.error.HTTPError as refusal:
        reply = refusal
    text = reply.read()
    assert reply.status == expect, (method, path, reply.status, text[:300])
    return json.loads(text) if text else None


def timed(label, work):
    start = time.monotonic()
    result = work()
    print(f"{label}: {time.monotonic() - start:.2f} s", flush=True)
    return result


def sql(statements):
    command = ["psql", "-qAt", "-v", "ON_ERROR_STOP=1", os.environ["DATABASE_URL"]]
    return subprocess.run(command, input=statements, stdout=subprocess.PIPE, text=True, check=True).stdout


def wait_for_server():
    for _ in range(300):
        try:
            return urllib.request.urlopen(os.environ["URL"] + "/healthz")
        except OSError:
            time.sleep(0.1)
    raise SystemExit("the server didn't start")


def add_member(number):
    account = call(ADMIN, "POST", "/accounts", {"name": f"m{number}", "role": "member"}, 201)
    return call(ADMIN, "POST", f"/accounts/{account['id']}/token", expect=201)["token"]


def fill_region():
    # The sites are within about 300 km, and each checklist has some 15 of 400 local species. The
    # first member has sent the history, up to as much of it as they may keep.
    print(f"SEED={SEED}", flush=True)
    sql(f"""
        select setseed({SEED});
        insert into species (name, is_rare, is_protected)
          select 'Species ' || n, false, n % 50 = 0 from generate_series(1, {SPECIES}) n;
        insert into site (name, latitude, longitude)
          select 'Site ' || n, 50 + 4 * random(), -2 + 6 * random() from generate_series(1, {SITES}) n;
        insert into outing (code, site_id, date, calendar_day)
          select gen_random_uuid(), 1 + floor({SITES} * random() ^ 3),
            date '2024-01-01' + n % 366, 1 + n % 366
          from generate_series(1, {CHECKLISTS}) n;
        insert into account (id, name, role) values (1000, 'everyone else', 'member');
        insert into checklist (member_id, outing_id, is_complete)
          select case when id <= {QUOTA} then 2 else 1000 end, id, id % 5 > 0 from outing;
        insert into sighting (checklist_id, species_id, status)
          select distinct id, 1 + floor(400 * random() ^ 2), 'accepted'
          from checklist, generate_series(1, 16) order by 1;
        analyze species, site, outing, checklist, sighting;
    """)


def checklist(species_ids, **more):
    sightings = [{"species_id": each} for each in species_ids]
    return {"site_id": 1, "date": "2025-05-15", "is_complete": True, "sightings": sightings, **more}


def longest_checklist():
    longest = checklist(range(1, 1001))
    for sighting in longest["sightings"]:
        sighting["note"] = "n" * 1000
    return longest


def correct(member, checklist_id, site_id=1, date="2025-05-16"):
    visit = {"site_id": site_id, "date": date}
    corrected = call(member, "PUT", f"/checklists/{checklist_id}/visit", visit)
    assert (corrected["site_id"], corrected["date"]) == (site_id, date)
    return corrected


def reported_near_site_1(first_day, last_day, without_checklist):
    """Returns the species with a report that counts within 50 km, between those days of any year."""
    rows = sql(f"""
        select distinct species_id
        from sighting join checklist on checklist.id = checklist_id
        join outing on outing.id = outing_id join site on site.id = site_id
        join site center on center.id = 1
        where is_complete and status in ('accepted', 'confirmed') and checklist.id <> {without_checklist}
          and to_char(date, 'MM-DD') between '{first_day}' and '{last_day}'
          and sind(site.latitude) * sind(center.latitude)
            + cosd(site.latitude) * cosd(center.latitude) * cosd(site.longitude - center.longitude)
            >= cos(50 / 6371.0);
    """)
    return {int(row) for row in rows.split()}


def time_searches(newcomer):
    advice = timed("widest suggestions", lambda: call(newcomer, "GET", WIDEST))
    assert len(advice["suggestions"]) == 10 and len(advice["sites"]) == SITES
    assert all(species["species_id"] % 50 for species in advice["missing_species"])
    lately = timed("with 21 recent days", lambda: call(newcomer, "GET", RECENT))
    assert len(lately["suggestions"]) == 10 and lately["missing_species"] == advice["missing_species"]
    assert lately["news"] and all(item["species_id"] % 50 for item in lately["news"])
    timed("suggestions within 50 km", lambda: call(newcomer, "GET", WIDEST.replace("500", "50")))


def time_a_veterans_requests(veteran):
    assert timed("a veteran's suggestions", lambda: call(veteran, "GET", WIDEST))["suggestions"] == []
    timed("a veteran's life list", lambda: call(veteran, "GET", "/life-list"))
    timed("a veteran's checklists", lambda: call(veteran, "GET", "/checklists"))
    call(veteran, "POST", "/checklists", checklist([1]), 409 if CHECKLISTS >= QUOTA else 201)
    timed("a veteran's correction", lambda: correct(veteran, 1, date="2025-11-01"))


def time_the_longest_checklist(member):
    longest = longest_checklist()
    sent = timed("longest checklist", lambda: call(member, "POST", "/checklists", longest, 201))
    assert len(sent["sightings"]) == 1000
    call(member, "POST", "/checklists", checklist(range(1, 1002)), 400)
    timed("correcting it", lambda: correct(member, sent["id"]))
    for status in ["pending", "accepted"]:
        timed(f"{status} sightings", lambda: call(ADMIN, "GET", f"/sightings?status={status}"))
    timed("deleting it", lambda: call(member, "DELETE", f"/checklists/{sent['id']}", expect=204))


def time_the_longest_list(member):
    everything = {"species_ids": list(range(1, SPECIES + 1))}
    timed("listing every species", lambda: call(member, "POST", "/life-list", everything, 204))
    assert call(member, "GET", WIDEST)["missing_species"] == []
    assert call(member, "GET", RECENT)["news"] == []


def try_corrected_statuses(member, other):
    # This bird's only report is on the first day of May 15's season, which isn't in May 16's.
    early_bird = 999
    call(other, "POST", "/checklists", checklist([early_bird], date="2024-04-24"), 201)
    [report] = call(ADMIN, "GET", f"/sightings?species_id={early_bird}")["items"]
    call(ADMIN, "POST", f"/sightings/{report['id']}/review", {"verdict": "confirmed"}, 204)

    sent = call(member, "POST", "/checklists", longest_checklist(), 201)
    assert sent["sightings"][early_bird - 1]["status"] == "accepted"
    corrected = correct(member, sent["id"])
    usual = reported_near_site_1("04-25", "06-06", without_checklist=sent["id"])
    assert early_bird not in usual
    assert corrected["sightings"] == [
        each if each["species_id"] in usual else {**each, "status": "pending"} for each in sent["sightings"]
    ]


def try_a_late_verdict(member):
    # Nothing is unusual so far away, so the longest checklist is accepted whole.
    remote = call(ADMIN, "POST", "/sites", {"name": "Remote", "latitude": 0, "longitude": 0}, 201)["id"]
    unprotected = [each for each in range(1, SPECIES) if each % 50][:1000]
    sent = call(member, "POST", "/checklists", checklist(unprotected, site_id=remote), 201)
    [listed] = call(ADMIN, "GET", f"/sightings?status=accepted&site_id={remote}&species_id=1")["items"]
    timed("correcting 1,000 accepted birds", lambda: correct(member, sent["id"], remote))
    verdict = {"verdict": "rejected", "was": "accepted"}
    call(ADMIN, "POST", f"/sightings/{listed['id']}/review", verdict, 404)


def try_an_odd_key(member):
    sent = call(member, "POST", "/checklists", checklist([1]), 201)
    visit = {"site_id": 1, "date": "2025-05-16"}
    refusal = call(member, "PUT", f"/checklists/{sent['id']}/visit", visit, 400, key="")
    assert refusal["code"] == "odd_key"


def try_repeating_a_large_reply(member):
    # Its reply is over 1 MiB, so it isn't kept.
    sent = call(member, "POST", "/checklists", longest_checklist(), 201, key="large")
    refusal = call(member, "POST", "/checklists", longest_checklist(), 409, key="large")
    assert refusal["code"] == "already_done"
    assert call(member, "GET", "/checklists")["items"][0]["id"] == sent["id"]


def try_a_crowd(members):
    def outings():
        sites = call(ADMIN, "GET", WIDEST)["sites"]
        return next(site["outings"] for site in sites if site["site_id"] == 1)

    def send(member):
        call(member, "POST", "/checklists", checklist(range(1, 31), outing_code=code), 201)
        for _ in range(5):
            call(member, "POST", "/checklists", checklist(range(1, 31)), 201)

    # Each correction reads the history of the area that the others are writing to.
    def send_and_correct(member):
        for _ in range(3):
            sent = call(member, "POST", "/checklists", checklist(range(1, 31), site_id=2), 201)
            correct(member, sent["id"])

    before = outings()
    code = call(ADMIN, "POST", "/checklists", checklist([1]), 201)["outing_code"]
    with ThreadPoolExecutor(len(members)) as pool:
        timed("checklists from a crowd", lambda: list(pool.map(send, members)))
        timed("corrections from a crowd", lambda: list(pool.map(send_and_correct, members)))
        ask = lambda member: call(member, "GET", WIDEST)
        timed("widest suggestions for a crowd", lambda: list(pool.map(ask, members)))
        ask = lambda member: call(member, "GET", RECENT)
        timed("six with recent days at once", lambda: list(pool.map(ask, members[:6])))
    assert outings() == before + 1 + (5 + 3) * len(members)


def try_the_quota():
    # A new member is brought to one checklist short of it.
    member = add_member(MEMBERS)
    sql(f"""
        with added as (
          insert into outing (code, site_id, date, calendar_day)
          select gen_random_uuid(), 2, date '2024-01-01', 1 from generate_series(2, {QUOTA})
          returning id)
        insert into checklist (member_id, outing_id, is_complete)
          select (select id from account where name = 'm{MEMBERS}'), id, false from added;
    """)
    last = call(member, "POST", "/checklists", checklist([1]), 201)
    assert "quota" in json.dumps(call(member, "POST", "/checklists", checklist([1]), 409))
    correct(member, last["id"])
    call(member, "DELETE", f"/checklists/{last['id']}", expect=204)
    call(member, "POST", "/checklists", checklist([1]), 201)


server = subprocess.Popen([os.environ["PROGRAM"]], env={**os.environ, "ADMIN_TOKEN": ADMIN})
try:
    wait_for_server()
    members = [add_member(number) for number in range(MEMBERS)]
    timed("filling the region", fill_region)
    veteran, newcomer, collector = members[:3]
    time_searches(newcomer)
    time_a_veterans_requests(veteran)
    time_the_longest_checklist(collector)
    time_the_longest_list(collector)

    try_corrected_statuses(collector, newcomer)
    try_a_late_verdict(collector)
    try_an_odd_key(collector)
    try_repeating_a_large_reply(collector)
    try_a_crowd(members[1:])
    timed("reaching the quota", try_the_quota)
finally:
    server.terminate()
    server.wait()
