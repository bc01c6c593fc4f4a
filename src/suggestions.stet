// Tells a member where to go, and shows the counts behind each choice.
import error
import format
import json { Json }
import time { Date }
import server/db { Tx }
import server/http { SignedIn }
import server/slots
import server/verbs { Verbs }
import ./access { Bearer, Member, Site, Species }
import ./counts { Counts, Tally, pool, reports_in }
import ./life_list
import ./odds
import ./planner { Prospect, Stop }
import ./rates { LastSeen, NearbySite }
import ./recency { RecentDays, Timeline }
import ./search { Search, StopCount, read_search }

pub fn add_routes(edit router: http.Router<Bearer>) {
  // Reading millions of tallies can take more than the usual 250 ms, and can't go in `compute`.
  // With their dates they take about 2.5 times the memory, so this has that much more than usual.
  router.with(
    http.Options { cpu: 2s, memory: 640 << 20 },
    group => group.read("GET /suggestions", suggest),
  )
}

// An optional field is only sent with `recent_days`, unless its record writes null.
data Advice is Json {
  date: Date,
  expected_new_species: F64,
  suggestions: List<Suggestion>,
  missing_species: List<SpeciesRate>,
  sites: List<SiteSummary>,
  news: List<NewsItem>?,
}

data Suggestion {
  site_id: Int,
  name: Text,
  distance_km: F64,
  outings: Int,
  recent_outings: Int?,
  added_species: F64,
  species: List<SuggestedSpecies>,
}

data SuggestedSpecies {
  rate: format.Flat<SpeciesRate>,
  added_chance: F64,
  recent_reports: Int?,
  chance: F64?,
  last_reported: Date?,
}

data SpeciesRate {
  species_id: Int,
  name: Text,
  is_protected: Bool,
  reports: Int,
  outings: Int,
  rate: F64?,
}

type Knowledge = known | unknown

data SiteSummary {
  site_id: Int,
  name: Text,
  distance_km: F64,
  outings: Int,
  status: Knowledge,
  expected_new_species: F64?,
}

data NewsItem {
  species_id: Int,
  name: Text,
  is_protected: Bool,
  date: Date,
  site_id: Int,
  misses_since: Int,
}

// What's unknown is sent as null.
SpeciesRate is Json { writes_null = true }
SiteSummary is Json { writes_null = true }

// A wide search of a busy region holds a database connection for seconds. This leaves most of the
// connections for other routes.
const most_at_once = 6

// The caller is only admitted when their turn comes, since their role may have changed by then.
fn suggest(by: SignedIn<Bearer>, request: http.Request, sent: http.Later<Search>) -> Advice {
  search = read_search(request, sent)
  slots.run_when_free("suggestions", () => most_at_once, 20s, max_per_tenant: 1, () => {
    facts = db.snapshot(tx => {
      member = access.admit_member(by, edit tx)
      gather(edit tx, member, search)
    })

    request.compute(() => advise(facts, search.max_sites))
  }) else fail error.unavailable("Too many searches are waiting.")
}

// What's only read for a search with recent days.
data Recent { timelines: List<Timeline>, last_seen: List<LastSeen> }

// `counts` and any timelines have an item for each of `nearby`. `seen` is the member's list, and
// `catalog` has each species that's in the counts or was last seen in the recent days.
type Facts {
  date: Date,
  nearby: List<NearbySite>,
  counts: List<Counts>,
  recent: Recent?,
  seen: Set<Int>,
  catalog: Map<Int, Species>,
} where counts.size == nearby.size
  claim if @recent is some(recent) {
    recent.timelines.size == @counts.size
      and every at, site in recent.timelines { recency.has_same_counts(site, @counts[at]) }
  }

// Returns counts whose rates are each site's chances, or none if the search goes by plain rates.
fn Facts.weighed(self) -> List<Counts>? {
  claim match @recent {
    some(recent) => result is some(weighed)
      and weighed.size == recent.timelines.size
      and every at, site in recent.timelines {
        if site.outings >= 5 {
          recency.has_chances(site, weighed[at], @date)
        } else {
          weighed[at].outings < 5
        }
      }
    none => result is none
  }

  @recent.map(recent => recent.timelines.map(site => site.weighed(@date)))
}

fn gather(edit tx: Tx, member: Member, search: Search) -> Facts {
  // The planner gives a tie to the site that's listed first.
  claim if succeeds { rates.is_nearest_first(result.nearby) }

  date = search.date_or_today(Clock.now())
  nearby = rates.sites_near(edit tx, search.center(), search.radius_km)
  recent = search.recent_days.map(count => {
    days = RecentDays { count, last: date }
    Recent {
      timelines: rates.timelines(edit tx, member, nearby, days),
      last_seen: rates.last_seen(edit tx, member, nearby, days),
    }
  })

  counts = match recent {
    some(dated) => dated.timelines.map(site => site.counts())
    none => rates.count(edit tx, member, nearby, date)
  }

  seen = life_list.species_ids(edit tx, member)
  catalog = reported_species(edit tx, counts, recent?.last_seen else [])
  Facts { date, nearby, counts, recent, seen, catalog }
}

fn reported_species(edit tx: Tx, counts: [Counts], last_seen: [LastSeen]) -> Map<Int, Species> {
  var ids = Set.of(last_seen.map(last => last.species_id))
  for site in counts { ids.extend(site.tallies.map(tally => tally.species_id)) }
  found = tx.all<Species>("select * from {access.species()} where id = any({ids.keys()})")
  Map.of(found, species => (species.id.value, species))
}

// ## What the reply has to show, for claims

spec fn shows_tally(shown: SpeciesRate, tally: Tally, outings: Int) -> Bool {
  shows_rate(shown, tally.species_id, tally.reports, outings)
}

spec fn shows_rate(shown: SpeciesRate, species_id: Int, reports: Int, outings: Int) -> Bool {
  shown.species_id == species_id
    and shown.reports == reports
    and shown.outings == outings
    and match shown.rate {
      some(rate) => outings >= 5 and identical(rate, to_four_places(F64(reports) / F64(outings)))
      none => outings < 5
    }
}

spec fn shows_prospect(
  shown: SuggestedSpecies,
  prospect: Prospect,
  stop: Stop,
  facts: Facts,
) -> Bool {
  species_id = prospect.tally.species_id
  counts = facts.counts.get(stop.at) else return false
  shows_rate(shown.rate.value, species_id, reports_in(counts.tallies, species_id), counts.outings)
    and identical(shown.added_chance, from_billionths(prospect.added_chance))
    and match facts.recent {
      some(recent) => identical(
        shown.chance,
        some(to_four_places(F64(prospect.tally.reports) / F64(stop.weights.outings))),
      )
        and any tally in recent.timelines[stop.at].tallies {
          tally.species_id == species_id
            and shown.recent_reports == tally.recent_reports
            and shown.last_reported?.day_number() == tally.last_reported
        }
      none => shown.chance is none and shown.recent_reports is none and shown.last_reported is none
    }
}

spec fn shows_stop(shown: Suggestion, stop: Stop, facts: Facts) -> Bool {
  nearby = facts.nearby.get(stop.at) else return false
  shown.site_id == nearby.site.id.value
    and shown.name == nearby.site.name
    and shown.outings == facts.counts[stop.at].outings
    and shown.recent_outings == facts.recent.map(recent => recent.timelines[stop.at].recent_outings)
    and identical(shown.added_species, from_billionths(stop.gain))
    and shown.species.size == stop.prospects.size
    and (every line in shown.species {
      any prospect in stop.prospects { shows_prospect(line, prospect, stop, facts) }
    })
    and every prospect in stop.prospects {
      any line in shown.species { shows_prospect(line, prospect, stop, facts) }
    }
}

spec fn shows_totals(shown: [SpeciesRate], totals: Counts) -> Bool {
  shown.size == totals.tallies.size
    and (every line in shown {
      any tally in totals.tallies { shows_tally(line, tally, totals.outings) }
    })
    and every tally in totals.tallies {
      any line in shown { shows_tally(line, tally, totals.outings) }
    }
}

spec fn shows_site(shown: SiteSummary, site: Site, counts: Counts, gain: Int?) -> Bool {
  shown.site_id == site.id.value
    and shown.name == site.name
    and shown.outings == counts.outings
    and (shown.status == :unknown) == (counts.outings < 5)
    and match gain {
      some(billionths) => identical(shown.expected_new_species, some(from_billionths(billionths)))
      none => shown.expected_new_species is none
    }
}

spec fn shows_last_seen(shown: NewsItem, last: LastSeen) -> Bool {
  shown.species_id == last.species_id
    and shown.date == last.date
    and shown.site_id == last.site_id
    and shown.misses_since == last.misses_since
}

spec fn shows_news(shown: [NewsItem], all: [LastSeen], seen: Set<Int>) -> Bool {
  shown.size == all.count(last => not seen.has(last.species_id))
    and (every item in shown {
      not seen.has(item.species_id) and any last in all { shows_last_seen(item, last) }
    })
    and every last in all {
      seen.has(last.species_id) or any item in shown { shows_last_seen(item, last) }
    }
}

// ## The reply

fn advise(facts: Facts, max_sites: StopCount) -> Advice {
  spec by_chance = facts.weighed() else facts.counts
  spec planned = planner.plan(by_chance, facts.seen, max_sites)
  claim result.suggestions.size == planned.size
    and every turn, stop in planned { shows_stop(result.suggestions[turn], stop, facts) }

  claim identical(result.expected_new_species, from_billionths(planned.sum(stop => stop.gain)))
  claim shows_totals(result.missing_species, pool(facts.counts, facts.seen))
  claim result.sites.size == facts.nearby.size and every at, shown in result.sites {
    gain = planner.gain_alone(by_chance[at], facts.seen)
    shows_site(shown, facts.nearby[at].site, facts.counts[at], gain)
  }

  claim match facts.recent {
    some(recent) => result.news is some(news) and shows_news(news, recent.last_seen, facts.seen)
    none => result.news is none
  }

  // Nothing in the reply names a bird that's on the list, or sends anyone to an unknown site.
  claim every line in result.missing_species { not facts.seen.has(line.species_id) }
  claim every suggestion in result.suggestions {
    suggestion.outings >= 5
      and every line in suggestion.species { not facts.seen.has(line.rate.value.species_id) }
  }

  claim every site in result.sites { (site.expected_new_species is none) == (site.outings < 5) }

  Facts { date, nearby, counts, seen, catalog, .. } = facts
  weighed = facts.weighed()
  chances = if weighed is some(sites) { sites[..] } else { counts[..] }
  stops = planner.plan(chances, seen, max_sites)
  missing = pool(counts, seen)
  Advice {
    date,
    expected_new_species: from_billionths(stops.sum(stop => stop.gain)),
    suggestions: stops.map(stop => describe_stop(stop, facts)),
    missing_species: missing.tallies
      .sorted_by(tally => (-tally.reports, tally.species_id))
      .map(tally => describe_tally(tally, missing, catalog)),
    sites: List.filled_by(nearby.size, at => {
      summarize(nearby[at], counts[at], planner.gain_alone(chances[at], seen))
    }),
    news: facts.recent.map(recent => describe_news(recent.last_seen, seen, catalog)),
  }
}

// The stop only has weights, so the counts that are shown come from the facts.
fn describe_stop(stop: Stop, facts: Facts) -> Suggestion {
  claim shows_stop(result, stop, facts)

  nearby = facts.nearby[stop.at]
  Suggestion {
    site_id: nearby.site.id.value,
    name: nearby.site.name,
    distance_km: to_one_place(nearby.distance_km),
    outings: facts.counts[stop.at].outings,
    recent_outings: facts.recent.map(recent => recent.timelines[stop.at].recent_outings),
    added_species: from_billionths(stop.gain),
    species: stop.prospects
      .sorted_by(prospect => (-prospect.added_chance, prospect.tally.species_id))
      .map(prospect => describe_prospect(prospect, stop, facts)),
  }
}

fn describe_prospect(prospect: Prospect, stop: Stop, facts: Facts) -> SuggestedSpecies {
  claim shows_prospect(result, prospect, stop, facts)

  (species_id, counts) = (prospect.tally.species_id, facts.counts[stop.at])
  tally = Tally { species_id, reports: counts.reports(species_id) }
  dated = facts.recent.map(
    recent => recent.timelines[stop.at].tally(species_id) else panic("it was reported there")
  )
  SuggestedSpecies {
    rate: format.Flat(describe_tally(tally, counts, facts.catalog)),
    added_chance: from_billionths(prospect.added_chance),
    recent_reports: dated?.recent_reports,
    chance: dated.map(_ => to_four_places(stop.chance_of(prospect))),
    last_reported: dated.map(each => Date.from_day_number(each.last_reported)),
  }
}

fn describe_tally(tally: Tally, among: Counts, catalog: Map<Int, Species>) -> SpeciesRate {
  claim (result.rate is none) == (among.outings < 5)
  claim shows_tally(result, tally, among.outings)

  species = catalog.get(tally.species_id) else panic("a sighting's species is in the same snapshot")
  SpeciesRate {
    species_id: tally.species_id,
    name: species.name,
    is_protected: species.is_protected,
    reports: tally.reports,
    outings: among.outings,
    rate: if among.is_known() {
      to_four_places(F64(tally.reports) / F64(among.outings))
    } else {
      none
    },
  }
}

fn summarize(nearby: NearbySite, counts: Counts, gain: Int?) -> SiteSummary {
  SiteSummary {
    site_id: nearby.site.id.value,
    name: nearby.site.name,
    distance_km: to_one_place(nearby.distance_km),
    outings: counts.outings,
    status: if counts.is_known() { :known } else { :unknown },
    expected_new_species: gain.map(billionths => from_billionths(billionths)),
  }
}

fn describe_news(all: [LastSeen], seen: Set<Int>, catalog: Map<Int, Species>) -> List<NewsItem> {
  claim shows_news(result, all, seen)

  all
    .filter(last => not seen.has(last.species_id))
    .sorted_by(last => (-last.date.day_number(), last.species_id))
    .map(last => {
      LastSeen { species_id, date, site_id, misses_since } = last
      species = catalog.get(species_id) else panic("a sighting's species is in the same snapshot")
      NewsItem {
        species_id,
        name: species.name,
        is_protected: species.is_protected,
        date,
        site_id,
        misses_since,
      }
    })
}

fn from_billionths(n: Int) -> F64 {
  claim if 0 <= n <= 100_000_000_000_000 { (result - F64(n) / 1e9).abs() <= 0.00005001 }

  to_four_places(F64(n) / F64(odds.certain))
}

fn to_four_places(x: F64) -> F64 {
  claim if 0.0 <= x <= 1e6 { (result - x).abs() <= 0.00005001 }

  (x * 10_000.0).round() / 10_000.0
}

fn to_one_place(x: F64) -> F64 { (x * 10.0).round() / 10.0 }
