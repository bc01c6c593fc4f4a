// The reply to a search: where to go, and the counts behind each choice. It's worked out from the
// facts alone, with no database.
part advice_spec

import format
import json { Json }
import time { Date }
import ./access { Site, Species }
import ./counts { Counts, Tally, pool, reports_in }
import ./facts { Facts }
import ./odds
import ./planner { Prospect, Stop }
import ./rates { LastSeen, NearbySite }
import ./search { StopCount }

// ## What's sent

// An optional field is only sent with `recent_days`, unless its record writes null.
pub data Advice is Json {
  date: Date,
  expected_new_species: F64,
  suggestions: List<Suggestion>,
  missing_species: List<SpeciesRate>,
  sites: List<SiteSummary>,
  news: List<NewsItem>?,
}

data Suggestion {
  site_id: Int,
  name: Text,
  distance_km: F64,
  outings: Int,
  recent_outings: Int?,
  added_species: F64,
  species: List<SuggestedSpecies>,
}

data SuggestedSpecies {
  rate: format.Flat<SpeciesRate>,
  added_chance: F64,
  recent_reports: Int?,
  chance: F64?,
  last_reported: Date?,
}

data SpeciesRate {
  species_id: Int,
  name: Text,
  is_protected: Bool,
  reports: Int,
  outings: Int,
  rate: F64?,
}

type Knowledge = known | unknown

data SiteSummary {
  site_id: Int,
  name: Text,
  distance_km: F64,
  outings: Int,
  status: Knowledge,
  expected_new_species: F64?,
}

data NewsItem {
  species_id: Int,
  name: Text,
  is_protected: Bool,
  date: Date,
  site_id: Int,
  misses_since: Int,
}

// What's unknown is sent as null.
SpeciesRate is Json { writes_null = true }
SiteSummary is Json { writes_null = true }

// ## Working it out

pub fn advise(facts: Facts, max_sites: StopCount) -> Advice {
  spec by_chance = facts.weighed() else facts.counts
  spec planned = planner.plan(by_chance, facts.seen, max_sites)
  claim result.suggestions.size == planned.size
    and every turn, stop in planned { shows_stop(result.suggestions[turn], stop, facts) }

  claim identical(result.expected_new_species, from_billionths(planned.sum(stop => stop.gain)))
  claim shows_totals(result.missing_species, pool(facts.counts, facts.seen))
  claim result.sites.size == facts.nearby.size and every at, shown in result.sites {
    gain = planner.gain_alone(by_chance[at], facts.seen)
    shows_site(shown, facts.nearby[at].site, facts.counts[at], gain)
  }

  claim match facts.recent {
    some(recent) => result.news is some(news) and shows_news(news, recent.last_seen, facts.seen)
    none => result.news is none
  }

  // Nothing in the reply names a bird that's on the list, or sends anyone to an unknown site.
  claim every line in result.missing_species { not facts.seen.has(line.species_id) }
  claim every suggestion in result.suggestions {
    suggestion.outings >= 5
      and every line in suggestion.species { not facts.seen.has(line.rate.value.species_id) }
  }

  claim every site in result.sites { (site.expected_new_species is none) == (site.outings < 5) }

  Facts { date, nearby, counts, seen, catalog, .. } = facts
  weighed = facts.weighed()
  chances = if weighed is some(sites) { sites[..] } else { counts[..] }
  stops = planner.plan(chances, seen, max_sites)
  missing = pool(counts, seen)
  Advice {
    date,
    expected_new_species: from_billionths(stops.sum(stop => stop.gain)),
    suggestions: stops.map(stop => describe_stop(stop, facts)),
    missing_species: missing.tallies
      .sorted_by(tally => (-tally.reports, tally.species_id))
      .map(tally => describe_tally(tally, missing, catalog)),
    sites: List.filled_by(nearby.size, at => {
      summarize(nearby[at], counts[at], planner.gain_alone(chances[at], seen))
    }),
    news: facts.recent.map(recent => describe_news(recent.last_seen, seen, catalog)),
  }
}

// The stop only has weights, so the counts that are shown come from the facts.
fn describe_stop(stop: Stop, facts: Facts) -> Suggestion {
  claim shows_stop(result, stop, facts)

  nearby = facts.nearby[stop.at]
  Suggestion {
    site_id: nearby.site.id.value,
    name: nearby.site.name,
    distance_km: to_one_place(nearby.distance_km),
    outings: facts.counts[stop.at].outings,
    recent_outings: facts.recent.map(recent => recent.timelines[stop.at].recent_outings),
    added_species: from_billionths(stop.gain),
    species: stop.prospects
      .sorted_by(prospect => (-prospect.added_chance, prospect.tally.species_id))
      .map(prospect => describe_prospect(prospect, stop, facts)),
  }
}

fn describe_prospect(prospect: Prospect, stop: Stop, facts: Facts) -> SuggestedSpecies {
  claim shows_prospect(result, prospect, stop, facts)

  (species_id, counts) = (prospect.tally.species_id, facts.counts[stop.at])
  tally = Tally { species_id, reports: counts.reports(species_id) }
  dated = facts.recent.map(
    recent => recent.timelines[stop.at].tally(species_id) else panic("it was reported there")
  )
  SuggestedSpecies {
    rate: format.Flat(describe_tally(tally, counts, facts.catalog)),
    added_chance: from_billionths(prospect.added_chance),
    recent_reports: dated?.recent_reports,
    chance: dated.map(_ => to_four_places(stop.chance_of(prospect))),
    last_reported: dated.map(each => Date.from_day_number(each.last_reported)),
  }
}

fn describe_tally(tally: Tally, among: Counts, catalog: Map<Int, Species>) -> SpeciesRate {
  claim (result.rate is none) == (among.outings < 5)
  claim shows_tally(result, tally, among.outings)

  species = catalog.get(tally.species_id) else panic("a sighting's species is in the same snapshot")
  SpeciesRate {
    species_id: tally.species_id,
    name: species.name,
    is_protected: species.is_protected,
    reports: tally.reports,
    outings: among.outings,
    rate: if among.is_known() {
      to_four_places(F64(tally.reports) / F64(among.outings))
    } else {
      none
    },
  }
}

fn summarize(nearby: NearbySite, counts: Counts, gain: Int?) -> SiteSummary {
  SiteSummary {
    site_id: nearby.site.id.value,
    name: nearby.site.name,
    distance_km: to_one_place(nearby.distance_km),
    outings: counts.outings,
    status: if counts.is_known() { :known } else { :unknown },
    expected_new_species: gain.map(billionths => from_billionths(billionths)),
  }
}

fn describe_news(all: [LastSeen], seen: Set<Int>, catalog: Map<Int, Species>) -> List<NewsItem> {
  claim shows_news(result, all, seen)

  all
    .filter(last => not seen.has(last.species_id))
    .sorted_by(last => (-last.date.day_number(), last.species_id))
    .map(last => {
      LastSeen { species_id, date, site_id, misses_since } = last
      species = catalog.get(species_id) else panic("a sighting's species is in the same snapshot")
      NewsItem {
        species_id,
        name: species.name,
        is_protected: species.is_protected,
        date,
        site_id,
        misses_since,
      }
    })
}

fn from_billionths(n: Int) -> F64 {
  claim if 0 <= n <= 100_000_000_000_000 { (result - F64(n) / 1e9).abs() <= 0.00005001 }

  to_four_places(F64(n) / F64(odds.certain))
}

fn to_four_places(x: F64) -> F64 {
  claim if 0.0 <= x <= 1e6 { (result - x).abs() <= 0.00005001 }

  (x * 10_000.0).round() / 10_000.0
}

fn to_one_place(x: F64) -> F64 { (x * 10.0).round() / 10.0 }
