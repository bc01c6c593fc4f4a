#!/usr/bin/env python3
"""Searches 9,000 sites that have each had 500 species, which is millions of counts to add up.

It takes minutes, so the gate doesn't run it. After `stet build`, give it an empty database:

    PROGRAM=tmp/main PORT=8090 DATABASE_URL=postgres://... slow/richest_region.py
"""
import json
import os
import subprocess
import time
import urllib.request
from concurrent.futures import ThreadPoolExecutor

ADMIN = "the-admin-token-of-this-script"
URL = f"http://127.0.0.1:{os.environ['PORT']}"
SITES, SPECIES, SPECIES_EACH = 9_000, 1_500, 500


def call(token, method, path, body=None):
    headers = {"Authorization": f"Bearer {token}", "Content-Type": "application/json"}
    data = None if body is None else json.dumps(body).encode()
    request = urllib.request.Request(URL + path, data, headers, method=method)
    return json.load(urllib.request.urlopen(request, timeout=60))


def add_member():
    for _ in range(300):
        try:
            account = call(ADMIN, "POST", "/accounts", {"name": "m", "role": "member"})
            return call(ADMIN, "POST", f"/accounts/{account['id']}/token")["token"]
        except OSError:
            time.sleep(0.1)
    raise SystemExit("the server didn't start")


def fill_region():
    # Each site has five outings, and the first of them has all of its species. There are no
    # verdicts, so the rules' triggers would only slow this down.
    command = ["psql", "-q", "-v", "ON_ERROR_STOP=1", os.environ["DATABASE_URL"]]
    subprocess.run(command, text=True, check=True, input=f"""
        insert into species (name, is_rare, is_protected)
          select 'Species ' || n, false, false from generate_series(1, {SPECIES}) n;
        insert into site (name, latitude, longitude)
          select 'Site ' || n, 4 * random(), 4 * random() from generate_series(1, {SITES}) n;
        insert into outing (code, site_id, date, calendar_day)
          select gen_random_uuid(), 1 + n % {SITES}, date '2024-01-01', 1
          from generate_series(0, {5 * SITES - 1}) n;
        insert into checklist (member_id, outing_id, is_complete) select 1, id, true from outing;
        alter table sighting disable trigger user;
        insert into sighting (checklist_id, species_id, status)
          select id, 1 + (id + n) % {SPECIES}, 'accepted'
          from checklist, generate_series(1, {SPECIES_EACH}) n where outing_id <= {SITES};
        alter table sighting enable trigger user;
        analyze species, site, outing, checklist, sighting;
    """)


def search(member, is_recent):
    start = time.monotonic()
    trip = "latitude=2&longitude=2&radius_km=500&max_sites=10&date=2024-01-01"
    option = "&recent_days=21" if is_recent else ""
    advice = call(member, "GET", f"/suggestions?{trip}{option}")
    print(f"a search{' of recent days' if is_recent else ''}: {time.monotonic() - start:.1f} s", flush=True)
    assert len(advice["suggestions"]) == 10 and len(advice["sites"]) == SITES
    assert sum(species["reports"] for species in advice["missing_species"]) == SITES * SPECIES_EACH
    assert len(advice.get("news", [])) == (SPECIES if is_recent else 0)


server = subprocess.Popen([os.environ["PROGRAM"]], env={**os.environ, "ADMIN_TOKEN": ADMIN})
try:
    members = [add_member() for _ in range(3)]
    fill_region()
    for is_recent in [False, True]:
        search(members[0], is_recent)
        with ThreadPoolExecutor(len(members)) as pool:
            list(pool.map(lambda member: search(member, is_recent), members))
finally:
    server.terminate()
    server.wait()
