// How likely a site is to add each species, after some others have been visited.
//
// The chance of finding a species at a site is taken to be its reporting rate there, and sites are
// taken to be independent. Rounding would break ties between sites at random, so chances are kept
// exact by counting *trips*. A trip is one way to pick a past outing at each site on a route.
import big { Integer }
import ./counts { Counts, Tally, reports_in }

// Chances and gains are reported in billionths, rounded down.
pub const certain = 1_000_000_000

// ## The formula, for claims
// The chance of missing a species at every site is `trips_without / all_trips`. So one more site
// is expected to add `new_finds / (all_trips * outings)` species.

pub spec fn all_trips(route: [Counts]) -> Int {
  claim result >= 0

  last = route.last() else return 1
  all_trips(route[..route.size - 1]) * last.outings
}

pub spec fn trips_without(route: [Counts], species_id: Int) -> Int {
  last = route.last() else return 1
  trips_without(route[..route.size - 1], species_id)
    * (last.outings - reports_in(last.tallies, species_id))
}

pub spec fn new_finds(route: [Counts], tallies: [Tally], seen: Set<Int>) -> Int {
  tallies.sum(tally => {
    if seen.has(tally.species_id) {
      0
    } else {
      trips_without(route, tally.species_id) * tally.reports
    }
  })
}

// `billionths` is the share of the trips along the route and on to the site that `finds` makes up.
pub spec fn is_share(billionths: Int, finds: Int, route: [Counts], site: Counts) -> Bool {
  trips = all_trips(route) * site.outings
  billionths * trips <= finds * 1_000_000_000 < (billionths + 1) * trips
}

// ## Working it out

// How many trips miss a species. `units` is that number in an Odds' `unit`, rounded up.
data Misses { trips: Integer, units: Int }

pub type Odds {
  pub readonly route: List<Counts>,
  trips: Integer,
  unit: Integer,
  misses: Map<Int, Misses>,
}
  claim @trips.value() == all_trips(@route)
  claim every species_id, misses in @misses {
    misses.trips.value() == trips_without(@route, species_id)
      and misses.trips.value() <= misses.units * @unit.value()
  }

// `wanted` has to have each species that will be asked about and hasn't been seen.
pub fn after(take route: List<Counts>, wanted: [Tally]) -> Odds {
  claim result.route == route

  trips = count_trips(route)
  unit = quotient(trips, Integer.from_int(1 << 20)).add_int(1)
  misses = Map.of(wanted, tally => (tally.species_id, count_misses(route, tally.species_id, unit)))
  Odds { route, trips, unit, misses }
}

fn count_trips(route: [Counts]) -> Integer {
  claim result.value() == all_trips(route)

  var trips = Integer.from_int(1)
  for site in route { trips = trips.mul_int(site.outings) }

  trips
}

fn count_misses(route: [Counts], species_id: Int, unit: Integer) -> Misses {
  claim result.trips.value() == trips_without(route, species_id)
  claim result.trips.value() <= result.units * unit.value()

  var trips = Integer.from_int(1)
  for site in route {
    trips = trips.mul_int(site.outings - site.reports(species_id))
  }

  Misses { trips, units: small(quotient(trips, unit)) + 1 }
}

pub fn Odds.count_finds(self, site: Counts, seen: Set<Int>) -> Integer {
  claim result.value() == new_finds(@route, site.tallies, seen)

  var finds = Integer.from_int(0)
  for at, tally in site.tallies {
    invariant finds.value() == new_finds(@route, site.tallies[..at], seen)

    if seen.has(tally.species_id) { continue }
    finds = finds.add(@misses[tally.species_id].trips.mul_int(tally.reports))
  }

  finds
}

// This is much quicker than `count_finds`, since it adds up plain Ints.
pub fn Odds.finds_at_most(self, site: Counts, seen: Set<Int>) -> Integer {
  claim result.value() >= new_finds(@route, site.tallies, seen)

  var units = 0
  for at, tally in site.tallies {
    invariant units * @unit.value() >= new_finds(@route, site.tallies[..at], seen)

    if seen.has(tally.species_id) { continue }
    units += @misses[tally.species_id].units * tally.reports
  }

  @unit.mul_int(units)
}

// How many new species the site is expected to add.
pub fn Odds.gain(self, site: Counts, seen: Set<Int>) -> Int {
  claim is_share(result, new_finds(@route, site.tallies, seen), @route, site)

  @share(@count_finds(site, seen), site)
}

// The chance of missing a species all along the route, and then finding it at the site.
pub fn Odds.added_chance(self, site: Counts, tally: Tally) -> Int {
  claim is_share(result, trips_without(@route, tally.species_id) * tally.reports, @route, site)

  @share(@misses[tally.species_id].trips.mul_int(tally.reports), site)
}

fn Odds.share(self, finds: Integer, site: Counts) -> Int {
  claim is_share(result, finds.value(), @route, site)

  small(quotient(finds.mul_int(certain), @trips.mul_int(site.outings)))
}

fn quotient(dividend: Integer, divisor: Integer) -> Integer {
  require divisor.compare(Integer.from_int(0)) > 0
  claim result.value() * divisor.value()
    <= dividend.value()
    < (result.value() + 1) * divisor.value()

  (dividend.div_rem_floor(divisor) else panic("the divisor isn't 0")).quotient
}

fn small(n: Integer) -> Int { n.to_int() else panic("no chance is over 1") }
