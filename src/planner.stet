// Picks sites that complement one another.
//
// The chance of finding a species at a site is taken to be its reporting rate there, and sites are
// taken to be independent. A site's gain is how many new species it's expected to add to those
// before it, so a bird that an earlier site all but promises is worth little at a later one. Each
// round takes the site with the greatest gain. That's quick, and easy to explain, though another
// set of sites can now and then do better as a whole.
import ./counts { Counts, Tally }

// Chances and gains are in billionths, so that their sums don't depend on the order.
pub const certain = 1_000_000_000

// A species to look for at a stop. `added_chance` is that of missing it at every earlier stop, and
// then finding it here.
pub data Prospect { tally: Tally, added_chance: Int }

// `at` is the site's position among those that were given.
pub data Stop { at: Int, prospects: List<Prospect> }

pub fn Stop.gain(self) -> Int { @prospects.sum(prospect => prospect.added_chance) }

// The chance that some stops have found each species. It's 0 for one that isn't in the map.
fn chances_found(stops: [Stop]) -> Map<Int, Int> {
  var found = Map<Int, Int>()
  for stop in stops {
    for prospect in stop.prospects {
      found.get_or_insert(prospect.tally.species_id, 0) += prospect.added_chance
    }
  }

  found
}

// The stop shows the site's own tallies, for all of the species that aren't yet seen and no others.
spec fn lists_what_is_missing(stop: Stop, site: Counts, seen: Set<Int>) -> Bool {
  stop.prospects.map(prospect => prospect.tally)
    == site.tallies.filter(tally => not seen.has(tally.species_id))
}

spec fn may_come_next(sites: [Counts], at: Int, earlier: [Stop]) -> Bool {
  0 <= at < sites.size and sites[at].outings >= 5 and every stop in earlier { stop.at != at }
}

fn stop_at(sites: [Counts], at: Int, seen: Set<Int>, found: Map<Int, Int>) -> Stop {
  claim result.at == at and lists_what_is_missing(result, sites[at], seen)

  site = sites[at]
  prospects = site.tallies.filter(tally => not seen.has(tally.species_id)).map(tally => {
    missed = certain - (found.get(tally.species_id) else 0)
    Prospect { tally, added_chance: missed * tally.reports / site.outings }
  })

  Stop { at, prospects }
}

// Returns none if no site has anything to add.
fn next_stop(sites: [Counts], seen: Set<Int>, earlier: [Stop]) -> Stop? {
  claim if result is some(chosen) {
    may_come_next(sites, chosen.at, earlier)
      and chosen == stop_at(sites, chosen.at, seen, chances_found(earlier))
      and chosen.gain() > 0
  }

  // No other site would add more. If none is chosen, none would add anything.
  claim every at in 0..sites.size {
    if may_come_next(sites, at, earlier) {
      stop_at(sites, at, seen, chances_found(earlier)).gain() <= (result?.gain() else 0)
    }
  }

  found = chances_found(earlier)
  var best: Stop? = none, best_gain = 0
  for at, site in sites {
    invariant best_gain == (best?.gain() else 0)
    invariant every other in 0..at {
      if may_come_next(sites, other, earlier) {
        stop_at(sites, other, seen, found).gain() <= best_gain
      }
    }

    if not site.is_known() or earlier.any(stop => stop.at == at) { continue }
    stop = stop_at(sites, at, seen, found)
    gain = stop.gain()
    if gain > best_gain {
      best = stop
      best_gain = gain
    }
  }

  best
}

// Returns the stops, best first, for someone who has `seen` some species. Of sites that tie, the
// first is taken.
pub fn plan(sites: [Counts], seen: Set<Int>, most: Size) -> List<Stop> {
  claim every turn, stop in result { next_stop(sites, seen, result[..turn]) == stop }
  claim result.size == most or (result.size < most and next_stop(sites, seen, result) is none)

  // Nobody is sent to an unknown site, to one site twice, or after a bird that they've seen.
  claim every turn, stop in result { may_come_next(sites, stop.at, result[..turn]) }
  claim every stop in result {
    every prospect in stop.prospects { not seen.has(prospect.tally.species_id) }
  }

  var stops = List<Stop>()
  while stops.size < most { stops.push(next_stop(sites, seen, stops) else break) }
  stops
}

// Returns the gain of a visit to this site alone, or none if it's unknown.
pub fn gain_alone(sites: [Counts], at: Int, seen: Set<Int>) -> Int? {
  claim (result is none) == (sites[at].outings < 5)

  if sites[at].is_known() { stop_at(sites, at, seen, Map()).gain() } else { none }
}
