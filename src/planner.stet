// Picks sites that complement one another.
//
// A site's gain is how many new species it's expected to add to those before it, so a bird that an
// earlier site all but promises is worth little at a later one. Each round takes the site with the
// greatest gain. That's quick, and easy to explain, though another set of sites can now and then do
// better as a whole. odds.stet has the formula for a gain.
import big { Integer }
import ./counts { Counts, Tally }
import ./odds { Odds, certain, is_share, new_finds, trips_without }

// A species to look for at a stop. Its tally is from the stop's `weights`. `added_chance` is that
// of missing it at every earlier stop, and then finding it here.
pub data Prospect { tally: Tally, added_chance: Int }

// `at` is the site's position among those that were given, and `weights` are the counts given for
// it. A recent outing may be in those several times, so they give chances, and not numbers of
// outings.
pub data Stop { at: Int, weights: Counts, gain: Int, prospects: List<Prospect> }

// The chance of finding a species here, whatever the earlier stops had.
pub fn Stop.chance_of(self, prospect: Prospect) -> F64 {
  F64(prospect.tally.reports) / F64(@weights.outings)
}

// ## What a plan has to be, for claims

spec fn route_of(stops: [Stop]) -> [Counts] { stops.map(stop => stop.weights) }

spec fn may_come_next(sites: [Counts], at: Int, earlier: [Stop]) -> Bool {
  0 <= at < sites.size and sites[at].outings >= 5 and every stop in earlier { stop.at != at }
}

// Compares two gains by the formula, multiplied out so that nothing is rounded.
spec fn adds_more(a: Counts, b: Counts, route: [Counts], seen: Set<Int>) -> Bool {
  new_finds(route, a.tallies, seen) * b.outings > new_finds(route, b.tallies, seen) * a.outings
}

// The site adds something, no other would add more, and each that's listed before it would add
// less.
spec fn is_best_next(sites: [Counts], at: Int, earlier: [Stop], seen: Set<Int>) -> Bool {
  route = route_of(earlier)
  may_come_next(sites, at, earlier)
    and new_finds(route, sites[at].tallies, seen) > 0
    and every other in 0..sites.size {
      if may_come_next(sites, other, earlier) {
        not adds_more(sites[other], sites[at], route, seen)
          and (other >= at or adds_more(sites[at], sites[other], route, seen))
      }
    }
}

spec fn has_nothing_to_add(sites: [Counts], earlier: [Stop], seen: Set<Int>) -> Bool {
  every at in 0..sites.size {
    if may_come_next(sites, at, earlier) {
      new_finds(route_of(earlier), sites[at].tallies, seen) <= 0
    }
  }
}

// The stop shows the site's own tallies, for all of the species that aren't yet seen and no others.
spec fn lists_what_is_missing(stop: Stop, seen: Set<Int>) -> Bool {
  stop.prospects.map(prospect => prospect.tally)
    == stop.weights.tallies.filter(tally => not seen.has(tally.species_id))
}

spec fn has_formulas_numbers(stop: Stop, route: [Counts], seen: Set<Int>) -> Bool {
  is_share(stop.gain, new_finds(route, stop.weights.tallies, seen), route, stop.weights)
    and every prospect in stop.prospects {
      finds = trips_without(route, prospect.tally.species_id) * prospect.tally.reports
      is_share(prospect.added_chance, finds, route, stop.weights)
    }
}

// ## Planning

// Returns the stops, best first, for someone who has `seen` some species. Of sites that tie, the
// first is taken.
pub fn plan(sites: [Counts], seen: Set<Int>, most: Size) -> List<Stop> {
  claim every turn, stop in result { is_best_next(sites, stop.at, result[..turn], seen) }
  claim result.size == most or (result.size < most and has_nothing_to_add(sites, result, seen))
  claim every turn, stop in result { has_formulas_numbers(stop, route_of(result[..turn]), seen) }
  claim every stop in result {
    stop.weights == sites[stop.at] and lists_what_is_missing(stop, seen)
  }

  // Nobody is sent to an unknown site, to one site twice, or after a bird that they've seen.
  claim every turn, stop in result { may_come_next(sites, stop.at, result[..turn]) }
  claim every stop in result {
    every prospect in stop.prospects { not seen.has(prospect.tally.species_id) }
  }

  wanted = counts.pool(sites, seen).tallies
  var stops = List<Stop>()
  while stops.size < most { stops.push(next_stop(sites, seen, stops, wanted) else break) }
  stops
}

fn next_stop(sites: [Counts], seen: Set<Int>, earlier: [Stop], wanted: [Tally]) -> Stop? {
  claim match result {
    some(stop) => is_best_next(sites, stop.at, earlier, seen)
      and stop.weights == sites[stop.at]
      and lists_what_is_missing(stop, seen)
      and has_formulas_numbers(stop, route_of(earlier), seen)
    none => has_nothing_to_add(sites, earlier, seen)
  }

  chances = odds.after(earlier.map(stop => stop.weights), wanted)
  at = try best_site(sites, seen, earlier, chances)
  site = sites[at]
  prospects = site.tallies
    .filter(tally => not seen.has(tally.species_id))
    .map(tally => Prospect { tally, added_chance: chances.added_chance(site, tally) })
  Stop { at, weights: site, gain: chances.gain(site, seen), prospects }
}

// Within a round, a site's gain is in proportion to `finds / outings`.
data Score { finds: Integer, outings: Int }

fn Score.beats(self, other: Score) -> Bool {
  @finds.mul_int(other.outings).compare(other.finds.mul_int(@outings)) > 0
}

fn best_site(sites: [Counts], seen: Set<Int>, earlier: [Stop], chances: Odds) -> Int? {
  proved require chances.route == route_of(earlier)
  claim match result {
    some(at) => is_best_next(sites, at, earlier, seen)
    none => has_nothing_to_add(sites, earlier, seen)
  }

  var best: Int? = none, best_score = Score { finds: Integer.from_int(0), outings: 1 }
  for at, site in sites {
    invariant match best {
      some(chosen) => is_best_next(sites[..at], chosen, earlier, seen)
        and best_score.finds.value() == new_finds(chances.route, sites[chosen].tallies, seen)
        and best_score.outings == sites[chosen].outings
      none => has_nothing_to_add(sites[..at], earlier, seen)
        and best_score.finds.value() == 0
        and best_score.outings == 1
    }

    if not site.is_known() or earlier.any(stop => stop.at == at) { continue }
    ceiling = Score { finds: chances.finds_at_most(site, seen), outings: site.outings }
    if not ceiling.beats(best_score) { continue }
    score = Score { finds: chances.count_finds(site, seen), outings: site.outings }
    if score.beats(best_score) {
      best = at
      best_score = score
    }
  }

  best
}

// Returns the gain of a visit to this site alone, or none if it's unknown.
pub fn gain_alone(site: Counts, seen: Set<Int>) -> Int? {
  claim (result is none) == (site.outings < 5)
  claim if result is some(gain) { is_share(gain, new_finds([], site.tallies, seen), [], site) }

  if not site.is_known() { return none }
  finds = site.tallies.sum(tally => if seen.has(tally.species_id) { 0 } else { tally.reports })
  finds * certain / site.outings
}
