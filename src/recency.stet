// A species' chance at a site, which is like its rate but leans toward what's been seen lately.
import time { Date, DayNumber }
import ./counts { Counts, Tally }
import ./season

// With no more than this, the recent days are all in the season of the last of them.
pub type DayCount = Int where 1 <= it <= 21

// Consecutive days that end on `last`, which is the search's date.
pub data RecentDays { count: DayCount, last: Date }

// A recent outing weighs five times as much, so it's counted this many more times.
const extra_weight = 4

// `recent_reports` are among the `reports`. A search may hold millions of these, and a day's number
// takes a third of the memory of a Date.
pub data DatedTally {
  species_id: Int,
  reports: Int,
  recent_reports: Int,
  first_reported: DayNumber,
  last_reported: DayNumber,
}

// A site's counts in one season, with what a chance needs to know of their dates. It has outings in
// `runs` of the season's runs. There's one tally for each species that was reported, in order of
// their ids.
pub data Timeline { outings: Size, recent_outings: Size, runs: Size, tallies: List<DatedTally> }
  where recent_outings <= outings
    and tallies.all(tally => {
      1 <= tally.reports <= outings
        and 0 <= tally.recent_reports <= min(tally.reports, recent_outings)
    })
    and every i in 1..tallies.size { tallies[i - 1].species_id < tallies[i].species_id }

pub fn Timeline.tally(self, species_id: Int) -> DatedTally? {
  claim if result is some(found) { found.species_id == species_id and @tallies.has(found) }

  at = @tallies.partition_point(tally => tally.species_id < species_id)
  if @tallies.get(at) is some(tally) and tally.species_id == species_id { tally } else { none }
}

pub spec fn has_same_counts(dated: Timeline, plain: Counts) -> Bool {
  plain.outings == dated.outings
    and plain.tallies.size == dated.tallies.size
    and every at, tally in dated.tallies {
      plain.tallies[at].species_id == tally.species_id
        and plain.tallies[at].reports == tally.reports
    }
}

pub fn Timeline.counts(self) -> Counts {
  claim has_same_counts(self, result)

  Counts {
    outings: @outings,
    tallies: @tallies.map(tally => Tally { species_id: tally.species_id, reports: tally.reports }),
  }
}

// This is a guess, since a scarce regular can look the same. The species' own run is one of `runs`.
fn is_one_off(tally: DatedTally, runs: Int, searched: Date) -> Bool {
  // A bird that's been reported lately is never written off, and nor is one at a site with little
  // history.
  claim if result {
    tally.last_reported <= searched.day_number() - 21 and runs >= 3
  }

  run = season.run_of(Date.from_day_number(tally.last_reported), searched)
  first_run = season.run_of(Date.from_day_number(tally.first_reported), searched)
  run == first_run and run < searched.year and runs >= 3
}

// Returns counts whose rates are the site's chances, for the planner to go by. An unknown site has
// no chances, and isn't weighed, since that could make it look known.
pub fn Timeline.weighed(self, searched: Date) -> Counts {
  claim if @outings >= 5 {
    has_chances(self, result, searched)
  } else {
    has_same_counts(self, result)
  }

  if @outings < counts.min_outings { return @counts() }
  Counts {
    outings: @outings + extra_weight * @recent_outings,
    tallies: @tallies.filter(tally => not is_one_off(tally, @runs, searched)).map(tally => Tally {
      species_id: tally.species_id,
      reports: tally.reports + extra_weight * tally.recent_reports,
    }),
  }
}

// ## The formula, for claims
// A species' chance at a site is `weight_of / total_weight`.

spec fn total_weight(site: Timeline) -> Int { site.outings + 4 * site.recent_outings }

spec fn weight_of(tally: DatedTally, site: Timeline, searched: Date) -> Int {
  if is_one_off(tally, site.runs, searched) { 0 } else { tally.reports + 4 * tally.recent_reports }
}

// `weighed` has each species that has a chance, and no other.
pub spec fn has_chances(site: Timeline, weighed: Counts, searched: Date) -> Bool {
  weighed.outings == total_weight(site)
    and (every line in weighed.tallies {
      any tally in site.tallies {
        line.species_id == tally.species_id and line.reports == weight_of(tally, site, searched)
      }
    })
    and every tally in site.tallies {
      weight_of(tally, site, searched) == 0
        or any line in weighed.tallies { line.species_id == tally.species_id }
    }
}

// A site gets one more recent outing, and a species' tally goes from `was` to `now`. A species that
// had no tally had no chance to lose, and only gets one by being reported.
pub proof fn recent_outings_never_work_backward(
  before: Timeline,
  after: Timeline,
  was: DatedTally,
  now: DatedTally,
  searched: Date,
) {
  require after.outings == before.outings + 1 and after.recent_outings == before.recent_outings + 1
  require after.runs >= before.runs and before.tallies.has(was)

  // The two chances, over one denominator.
  spec chance_before = weight_of(was, before, searched) * total_weight(after)
  spec chance_after = weight_of(now, after, searched) * total_weight(before)
  spec is_reported = now.reports == was.reports + 1
    and now.recent_reports == was.recent_reports + 1
    and now.last_reported > searched.day_number() - 21
  claim if is_reported { chance_after >= chance_before }
  claim if now == was { chance_after <= chance_before }
}
