// What a search's reply has to show. Only the claims in advice.stet use these.
part of advice

spec fn shows_tally(shown: SpeciesRate, tally: Tally, outings: Int) -> Bool {
  shows_rate(shown, tally.species_id, tally.reports, outings)
}

spec fn shows_rate(shown: SpeciesRate, species_id: Int, reports: Int, outings: Int) -> Bool {
  shown.species_id == species_id
    and shown.reports == reports
    and shown.outings == outings
    and match shown.rate {
      some(rate) => outings >= 5 and identical(rate, to_four_places(F64(reports) / F64(outings)))
      none => outings < 5
    }
}

spec fn shows_prospect(
  shown: SuggestedSpecies,
  prospect: Prospect,
  stop: Stop,
  facts: Facts,
) -> Bool {
  species_id = prospect.tally.species_id
  counts = facts.counts.get(stop.at) else return false
  shows_rate(shown.rate.value, species_id, reports_in(counts.tallies, species_id), counts.outings)
    and identical(shown.added_chance, from_billionths(prospect.added_chance))
    and match facts.recent {
      some(recent) => identical(
        shown.chance,
        some(to_four_places(F64(prospect.tally.reports) / F64(stop.weights.outings))),
      )
        and any tally in recent.timelines[stop.at].tallies {
          tally.species_id == species_id
            and shown.recent_reports == tally.recent_reports
            and shown.last_reported?.day_number() == tally.last_reported
        }
      none => shown.chance is none and shown.recent_reports is none and shown.last_reported is none
    }
}

spec fn shows_stop(shown: Suggestion, stop: Stop, facts: Facts) -> Bool {
  nearby = facts.nearby.get(stop.at) else return false
  shown.site_id == nearby.site.id.value
    and shown.name == nearby.site.name
    and shown.outings == facts.counts[stop.at].outings
    and shown.recent_outings == facts.recent.map(recent => recent.timelines[stop.at].recent_outings)
    and identical(shown.added_species, from_billionths(stop.gain))
    and shown.species.size == stop.prospects.size
    and (every line in shown.species {
      any prospect in stop.prospects { shows_prospect(line, prospect, stop, facts) }
    })
    and every prospect in stop.prospects {
      any line in shown.species { shows_prospect(line, prospect, stop, facts) }
    }
}

spec fn shows_totals(shown: [SpeciesRate], totals: Counts) -> Bool {
  shown.size == totals.tallies.size
    and (every line in shown {
      any tally in totals.tallies { shows_tally(line, tally, totals.outings) }
    })
    and every tally in totals.tallies {
      any line in shown { shows_tally(line, tally, totals.outings) }
    }
}

spec fn shows_site(shown: SiteSummary, site: Site, counts: Counts, gain: Int?) -> Bool {
  shown.site_id == site.id.value
    and shown.name == site.name
    and shown.outings == counts.outings
    and (shown.status == :unknown) == (counts.outings < 5)
    and match gain {
      some(billionths) => identical(shown.expected_new_species, some(from_billionths(billionths)))
      none => shown.expected_new_species is none
    }
}

spec fn shows_last_seen(shown: NewsItem, last: LastSeen) -> Bool {
  shown.species_id == last.species_id
    and shown.date == last.date
    and shown.site_id == last.site_id
    and shown.misses_since == last.misses_since
}

spec fn shows_news(shown: [NewsItem], all: [LastSeen], seen: Set<Int>) -> Bool {
  shown.size == all.count(last => not seen.has(last.species_id))
    and (every item in shown {
      not seen.has(item.species_id) and any last in all { shows_last_seen(item, last) }
    })
    and every last in all {
      seen.has(last.species_id) or any item in shown { shows_last_seen(item, last) }
    }
}
