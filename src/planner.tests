import ./counts { site_with }

fn route(sites: [Counts], seen: [Int] = [], most: Size = 3) -> List<Int> {
  plan(sites, Set.of(seen), most).map(stop => stop.at)
}

test "a poorer site with other birds beats a second rich one with the same birds" {
  sites = [site_with(10, [9, 9, 0]), site_with(10, [8, 8, 0]), site_with(10, [0, 0, 5])]
  stops = plan(sites, Set(), 3)
  expect stops.map(stop => (stop.at, stop.gain))
    == [(0, 1_800_000_000), (2, 500_000_000), (1, 160_000_000)]
  expect route(sites, most: 1) == [0]
  expect route(sites, seen: [0, 1]) == [2]
}

test "a site with too few outings, or nothing to add, is left out" {
  expect route([site_with(4, [4, 4]), site_with(5, [1])]) == [1]
  expect route([site_with(5, [5]), site_with(5, [5]), site_with(9, [])]) == [0]
  expect route([]).is_empty()
}

test "of sites that tie the first is taken, however their gains are made up" {
  (two_birds, one_bird) = (site_with(6, [1, 1, 0]), site_with(6, [0, 0, 2]))
  expect route([two_birds, one_bird], most: 1) == [0]
  expect route([one_bird, two_birds], most: 1) == [0]

  // After the rich site, each of the others adds 1/3: one as 2/3 of 1/2, and one as 2/6.
  rich = site_with(6, [2, 0, 6])
  (same_bird, other_bird) = (site_with(6, [3]), site_with(6, [0, 2]))
  expect route([same_bird, other_bird, rich]) == [2, 0, 1]
  expect route([other_bird, same_bird, rich]) == [2, 0, 1]
}

test "a lead of under a billionth is no tie, even at the tenth of some very busy sites" {
  var sites = List.filled_by(9, _ => site_with(1_000_003, [900_000]))
  sites += [site_with(1_000_001, [500_000]), site_with(1_000_003, [500_001])]
  expect route(sites, most: 10) == [0, 1, 2, 3, 4, 5, 6, 7, 8, 10]
}

type Few = Int where 0 <= it <= 4
data Drawn { reports: [Few; 4], spare_outings: Few }

fn Drawn.counts(self) -> Counts {
  reports = @reports.map(n => Int(n))
  site_with((reports.max() else 0) + @spare_outings, reports)
}

// The textbook formula: each species is found unless every site misses it.
fn expected_species(visited: [Counts], seen: [Few]) -> F64 {
  var total = 0.0
  for species_id in 0..4 {
    if seen.any(id => id == species_id) { continue }
    var missed = 1.0
    for site in visited {
      tally = site.tallies.first_where(each => each.species_id == species_id) else continue
      missed *= 1.0 - F64(tally.reports) / F64(site.outings)
    }

    total += 1.0 - missed
  }

  total
}

test "each stop adds what the formula says, and no known site adds more" (
  drawn: [Drawn],
  seen: [Few],
) {
  sites = drawn.map(site => site.counts())
  stops = plan(sites, Set.of(seen.map(id => Int(id))), 3)
  var visited = List<Counts>()
  for turn in 0..3 {
    before = expected_species(visited, seen)
    gain = if turn < stops.size { F64(stops[turn].gain) / 1e9 } else { 0.0 }
    for at, site in sites {
      if site.outings < 5 or stops[..turn].any(stop => stop.at == at) { continue }
      expect expected_species(visited + [site], seen) - before < gain + 1e-7
    }

    if turn == stops.size { break }
    visited.push(sites[stops[turn].at])
    expect (expected_species(visited, seen) - before - gain).abs() < 1e-7
  }
}
