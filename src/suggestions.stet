// Tells a member where to go, and shows the counts behind each choice.
import error
import format
import json { Json }
import time { Date }
import server/db { Tx }
import server/http { MaybeStaff }
import server/slots
import server/verbs { Verbs }
import ./access { Species }
import ./counts { Counts, Tally, pool }
import ./geo { Latitude, Longitude, Point }
import ./life_list
import ./odds
import ./planner { Stop }
import ./rates { NearbySite }

pub fn add_routes(edit router: http.Router<Text>) { router.read("GET /suggestions", suggest) }

type Radius = F64 where 0.0 <= it <= 500.0
type StopCount = Int where 1 <= it <= 10

data Trip is http.Query {
  latitude: Latitude,
  longitude: Longitude,
  radius_km: Radius,
  date: Date? = none,
  max_sites: StopCount = 3,
}

data Advice is Json {
  date: Date,
  expected_new_species: F64,
  suggestions: List<Suggestion>,
  missing_species: List<SpeciesRate>,
  sites: List<SiteSummary>,
}

data Suggestion {
  site_id: Int,
  name: Text,
  distance_km: F64,
  outings: Int,
  added_species: F64,
  species: List<Prospect>,
}

data Prospect { rate: format.Flat<SpeciesRate>, added_chance: F64 }

data SpeciesRate {
  species_id: Int,
  name: Text,
  is_protected: Bool,
  reports: Int,
  outings: Int,
  rate: F64?,
}

type Knowledge = known | unknown

data SiteSummary {
  site_id: Int,
  name: Text,
  distance_km: F64,
  outings: Int,
  status: Knowledge,
  expected_new_species: F64?,
}

// What's unknown is sent as null.
SpeciesRate is Json { writes_null = true }
SiteSummary is Json { writes_null = true }

fn suggest(user: MaybeStaff<Text>, request: http.Request, trip: Trip) -> Advice {
  in_turn("suggestions for {user.caller.id}", 1, () => in_turn("suggestions", most_at_once, () => {
    facts = db.snapshot(tx => gather(edit tx, user, trip))
    request.compute(() => advise(facts, trip.max_sites))
  }))
}

// A wide search of a busy region holds a database connection for seconds. This leaves most of the
// connections for other routes, and each member's searches run one at a time.
const most_at_once = 6

fn in_turn(queue: Str, size: Int, work: fn() -> Advice fails error.Error) -> Advice {
  slots.run_when_free(queue, () => size, 20s, work)
    else fail error.unavailable("Too many searches are waiting.")
}

// `counts` has an item for each of `nearby`, and `catalog` has each species that's in them.
data Facts {
  date: Date,
  nearby: List<NearbySite>,
  counts: List<Counts>,
  seen: Set<Int>,
  catalog: Map<Int, Species>,
}

fn gather(edit tx: Tx, user: MaybeStaff<Text>, trip: Trip) -> Facts {
  date = trip.date else time.date(Clock.now())
  center = Point { latitude: trip.latitude, longitude: trip.longitude }
  nearby = rates.sites_near(edit tx, center, trip.radius_km)
  counts = rates.count(edit tx, user, nearby, date)
  seen = life_list.species_ids(edit tx, user.caller)
  Facts { date, nearby, counts, seen, catalog: reported_species(edit tx, counts) }
}

fn reported_species(edit tx: Tx, counts: [Counts]) -> Map<Int, Species> {
  var ids = Set<Int>()
  for site in counts { ids.extend(site.tallies.map(tally => tally.species_id)) }
  found = tx.all<Species>("select * from {access.species()} where id = any({ids.keys()})")
  Map.of(found, species => (species.id.value, species))
}

fn advise(facts: Facts, max_sites: StopCount) -> Advice {
  Facts { date, nearby, counts, seen, catalog } = facts
  stops = planner.plan(counts, seen, max_sites)
  missing = pool(counts, seen)
  Advice {
    date,
    expected_new_species: from_billionths(stops.sum(stop => stop.gain)),
    suggestions: stops.map(stop => describe_stop(stop, nearby[stop.at], counts[stop.at], catalog)),
    missing_species: missing.tallies
      .sorted_by(tally => (-tally.reports, tally.species_id))
      .map(tally => describe_tally(tally, missing, catalog)),
    sites: List.filled_by(nearby.size, at => {
      summarize(nearby[at], counts[at], planner.gain_alone(counts[at], seen))
    }),
  }
}

fn describe_stop(
  stop: Stop,
  nearby: NearbySite,
  counts: Counts,
  catalog: Map<Int, Species>,
) -> Suggestion {
  Suggestion {
    site_id: nearby.site.id.value,
    name: nearby.site.name,
    distance_km: rounded(nearby.distance_km, 1),
    outings: counts.outings,
    added_species: from_billionths(stop.gain),
    species: stop.prospects
      .sorted_by(prospect => (-prospect.added_chance, prospect.tally.species_id))
      .map(prospect => Prospect {
        rate: format.Flat(describe_tally(prospect.tally, counts, catalog)),
        added_chance: from_billionths(prospect.added_chance),
      }),
  }
}

fn describe_tally(tally: Tally, among: Counts, catalog: Map<Int, Species>) -> SpeciesRate {
  claim (result.rate is none) == (among.outings < 5)

  species = catalog.get(tally.species_id) else panic("a sighting's species is in the same snapshot")
  SpeciesRate {
    species_id: tally.species_id,
    name: species.name,
    is_protected: species.is_protected,
    reports: tally.reports,
    outings: among.outings,
    rate: if among.is_known() { rounded(F64(tally.reports) / F64(among.outings), 4) } else { none },
  }
}

fn summarize(nearby: NearbySite, counts: Counts, gain: Int?) -> SiteSummary {
  SiteSummary {
    site_id: nearby.site.id.value,
    name: nearby.site.name,
    distance_km: rounded(nearby.distance_km, 1),
    outings: counts.outings,
    status: if counts.is_known() { :known } else { :unknown },
    expected_new_species: gain.map(billionths => from_billionths(billionths)),
  }
}

fn from_billionths(n: Int) -> F64 { rounded(F64(n) / F64(odds.certain), 4) }

fn rounded(x: F64, places: Int) -> F64 {
  scale = F64(10.pow(places))
  (x * scale).round() / scale
}
