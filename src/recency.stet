// A species' chance at a site, which is like its rate but leans toward what's been seen lately.
import time { Date, DayNumber }
import ./counts { Counts, Tally }
import ./season

// With no more than this, the recent days are all in the season of the last of them.
pub type DayCount = Int where 1 <= it <= 21

// Consecutive days that end on `last`, which is the search's date.
pub data RecentDays { count: DayCount, last: Date }

// A recent outing weighs five times as much, so it's counted this many more times.
const extra_weight = 4

// `recent_reports` are among the `reports`. A search may hold millions of these, and a day's number
// takes a third of the memory of a Date.
pub data DatedTally {
  species_id: Int,
  reports: Int,
  recent_reports: Int,
  first_reported: DayNumber,
  last_reported: DayNumber,
}

// A site's counts in one season, with what a chance needs to know of their dates. It has outings in
// `runs` of the season's runs. There's one tally for each species that was reported, in order of
// their ids.
pub data Timeline { outings: Size, recent_outings: Size, runs: Size, tallies: List<DatedTally> }
  where recent_outings <= outings
    and tallies.all(tally => 1 <= tally.reports and 0 <= tally.recent_reports <= tally.reports)
    and every i in 1..tallies.size { tallies[i - 1].species_id < tallies[i].species_id }

pub fn Timeline.tally(self, species_id: Int) -> DatedTally? {
  at = @tallies.partition_point(tally => tally.species_id < species_id)
  if @tallies.get(at) is some(tally) and tally.species_id == species_id { tally } else { none }
}

pub fn Timeline.counts(self) -> Counts {
  Counts {
    outings: @outings,
    tallies: @tallies.map(tally => Tally { species_id: tally.species_id, reports: tally.reports }),
  }
}

// This is a guess, since a scarce regular can look the same. The species' own run is one of `runs`.
fn is_one_off(tally: DatedTally, runs: Int, searched: Date) -> Bool {
  run = season.run_of(Date.from_day_number(tally.last_reported), searched)
  first_run = season.run_of(Date.from_day_number(tally.first_reported), searched)
  run == first_run and run < searched.year and runs >= 3
}

// Returns counts whose rates are the site's chances, for the planner to go by. An unknown site has
// no chances, and isn't weighed, since that could make it look known.
pub fn Timeline.weighed(self, searched: Date) -> Counts {
  if @outings < counts.min_outings { return @counts() }
  Counts {
    outings: @outings + extra_weight * @recent_outings,
    tallies: @tallies.filter(tally => not is_one_off(tally, @runs, searched)).map(tally => Tally {
      species_id: tally.species_id,
      reports: tally.reports + extra_weight * tally.recent_reports,
    }),
  }
}
