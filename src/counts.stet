// What has been reported at a site in one season, and the totals over several sites.

// With fewer complete outings than this, a rate is unknown.
pub const min_outings = 5

// `reports` is how many complete outings reported the species.
pub data Tally { species_id: Int, reports: Int }

// There's one tally for each species that was reported, in order of their ids.
pub data Counts { outings: Size, tallies: List<Tally> }
  where tallies.all(tally => 1 <= tally.reports <= outings)
    and every i in 1..tallies.size { tallies[i - 1].species_id < tallies[i].species_id }

pub fn Counts.is_known(self) -> Bool { @outings >= min_outings }

pub spec fn reports_in(tallies: [Tally], species_id: Int) -> Int {
  tallies.sum(tally => if tally.species_id == species_id { tally.reports } else { 0 })
}

pub fn Counts.reports(self, species_id: Int) -> Int {
  claim result == reports_in(@tallies, species_id)

  at = @tallies.partition_point(tally => tally.species_id < species_id)
  if @tallies.get(at) is some(tally) and tally.species_id == species_id { tally.reports } else { 0 }
}

// Adds up the sites' counts of the species that aren't yet `seen`.
pub fn pool(sites: [Counts], seen: Set<Int>) -> Counts {
  claim result.outings == sites.sum(site => site.outings)
  claim every tally in result.tallies {
    not seen.has(tally.species_id)
      and tally.reports == sites.sum(site => reports_in(site.tallies, tally.species_id))
  }

  // No species is left out.
  claim every site in sites {
    every tally in site.tallies {
      seen.has(tally.species_id)
        or result.tallies.any(total => total.species_id == tally.species_id)
    }
  }

  var reports = Map<Int, Int>()
  for at, site in sites {
    invariant every id: Int {
      (reports.get(id) else 0)
        == if seen.has(id) { 0 } else { sites[..at].sum(done => reports_in(done.tallies, id)) }
    }

    for i, tally in site.tallies {
      invariant every id: Int {
        (reports.get(id) else 0)
          == if seen.has(id) {
            0
          } else {
            sites[..at].sum(done => reports_in(done.tallies, id))
              + reports_in(site.tallies[..i], id)
          }
      }

      if not seen.has(tally.species_id) {
        reports.get_or_insert(tally.species_id, 0) += tally.reports
      }
    }
  }

  Counts {
    outings: sites.sum(site => site.outings),
    tallies: reports
      .map((species_id, n) => Tally { species_id, reports: n })
      .sorted_by(tally => tally.species_id),
  }
}
