// Finds the sites near a place, and reads what everyone has reported at them: the counts behind a
// search, its news, and the history that says whether a sighting is unusual. All three go by
// `counted` and `reports`, which say what counts.
import sql { Row }
import time { Date, DayNumber }
import server/db { Tx }
import server/row
import ./access { DatedOuting, Member, Site }
import ./counts { Counts, Tally }
import ./geo { Point }
import ./recency { DatedTally, RecentDays, Timeline }
import ./season
import ./unusual { History }

// ## Finding sites

pub data NearbySite { site: Site, distance_km: F64 }

pub spec fn is_nearest_first(sites: [NearbySite]) -> Bool {
  every later in 0..sites.size {
    every at in 0..later { sites[at].distance_km <= sites[later].distance_km }
  }
}

// Returns the sites within the radius, nearest first.
pub fn sites_near(edit tx: Tx, center: Point, radius_km: F64) -> List<NearbySite> {
  claim if succeeds { is_nearest_first(result) }
  claim if succeeds {
    every nearby in result { nearby.distance_km <= radius_km }
  }

  (south, north) = geo.latitude_band(center, radius_km)
  tx.all<Site>("select * from {access.sites()} where latitude between {south} and {north}")
    .map(site => NearbySite { site, distance_km: geo.distance_km(center, site.point()) })
    .filter(nearby => nearby.distance_km <= radius_km)
    .sorted_by(nearby => (nearby.distance_km, nearby.site.id.value))
}

// ## What counts

fn outings_in_season(site_ids: [Int], date: Date) -> sql.Rows<DatedOuting> {
  days = season.days_around(season.calendar_day(date))
  access.dated_outings().where("site_id = any({site_ids}) and calendar_day = any({days}::int[])")
}

// The days are sent as numbers, since they may reach back to the year 0, which Postgres can't read.
// The column stands alone, so that Postgres can tell how many rows will match.
fn is_recent(days: RecentDays) -> sql.Fragment<DatedOuting> {
  last = days.last.day_number()
  first = last - days.count + 1
  "date between date '1970-01-01' + {first}::int and date '1970-01-01' + {last}::int"
}

// An outing counts if it has a complete checklist (rule 2). It has one row here, however many
// people shared it (rule 3).
fn counted(outings: sql.Rows<DatedOuting>) -> sql.Rows<DatedOuting> {
  outings.where("id in (select outing_id from {access.complete_checklists()} checklist)")
}

data Report is Row { outing_id: Int, site_id: Int, date: Date, species_id: Int }

// An outing reports each species that has a trusted sighting on any of its complete checklists.
// Companions who both list a species each have a row here, so take distinct ones (rule 3).
fn reports(member: Member, outings: sql.Rows<DatedOuting>) -> sql.Rows<Report> {
  """
    select outing.id as outing_id, site_id, date, species_id
    from {outings} outing
    join {access.complete_checklists()} checklist on outing_id = outing.id
    join {access.trusted_sightings(member)} sighting on checklist_id = checklist.id
    """
}

// ## A search's counts

// Returns each site's counts, in the order given.
pub fn count(edit tx: Tx, member: Member, sites: [NearbySite], date: Date) -> List<Counts> {
  read_sites(edit tx, member, sites, date, none, (total, reported) => Counts {
    outings: total.outings,
    tallies: reported.by_species(at => Tally {
      species_id: reported.species_ids[at],
      reports: reported.reports[at],
    }),
  })
}

// Returns the same counts with their dates, which take more time and memory.
pub fn timelines(
  edit tx: Tx,
  member: Member,
  sites: [NearbySite],
  days: RecentDays,
) -> List<Timeline> {
  read_sites(edit tx, member, sites, days.last, days, (total, reported) => Timeline {
    outings: total.outings,
    recent_outings: total.recent_outings,
    runs: Set.of(total.dates.map(date => season.run_of(date, days.last))).size,
    tallies: reported.by_species(at => DatedTally {
      species_id: reported.species_ids[at],
      reports: reported.reports[at],
      recent_reports: reported.recent_reports[at],
      first_reported: reported.first_reported[at],
      last_reported: reported.last_reported[at],
    }),
  })
}

// The fields after `outings` are only read for a search with recent days.
data SiteOutings is Row {
  site_id: Int,
  outings: Size = 0,
  recent_outings: Size = 0,
  dates: List<Date> = [],
}

// Each list has an item for each species, since a row for each would be much slower to read. The
// lists after `reports` are only read for a search with recent days.
data SiteReports is Row {
  site_id: Int,
  species_ids: List<Int> = [],
  reports: List<Int> = [],
  recent_reports: List<Int> = [],
  first_reported: List<DayNumber> = [],
  last_reported: List<DayNumber> = [],
}

// Makes a tally from each position in the lists, in order of the species' ids.
fn SiteReports.by_species<T: Owned>(self, tally_at: fn(Int) -> T) -> List<T> {
  List
    .filled_by(@species_ids.size, at => at)
    .sorted_by(at => @species_ids[at])
    .map(at => tally_at(at))
}

// Counts at each site in the season of `date`, and returns what `build` makes of its two rows.
fn read_sites<T: Owned>(
  edit tx: Tx,
  member: Member,
  sites: [NearbySite],
  date: Date,
  recent: RecentDays?,
  build: fn(SiteOutings, SiteReports) -> T,
) -> List<T> {
  site_ids = sites.map(nearby => nearby.site.id.value)
  outings = outings_in_season(site_ids, date)
  var totals = Map<Int, SiteOutings>(), reported = Map<Int, SiteReports>()
  for site in take tx.all<SiteOutings>(outings_by_site(outings, recent)) {
    totals[site.site_id] = site
  }

  for site in take tx.all<SiteReports>(reports_by_site(member, outings, recent)) {
    reported[site.site_id] = site
  }

  // A site has no row where it has nothing to count.
  site_ids.map(site_id => {
    total = totals.swap_remove(site_id) else SiteOutings { site_id }
    build(total, reported.swap_remove(site_id) else SiteReports { site_id })
  })
}

fn outings_by_site(
  outings: sql.Rows<DatedOuting>,
  recent: RecentDays?,
) -> sql.Statement<SiteOutings> {
  dates: sql.Fragment<SiteOutings> = match recent {
    some(days) => """
      count(*) filter (where {is_recent(days)}) as recent_outings, array_agg(distinct date) as dates
      """
    none => "0 as recent_outings, array[]::date[] as dates"
  }

  "select site_id, count(*) as outings, {dates} from {counted(outings)} outing group by site_id"
}

// Both statements count each outing once. `count(distinct …)` is the quicker way without dates, and
// `distinct on` with them, by a second or more in slow/richest_region.py.
fn reports_by_site(
  member: Member,
  outings: sql.Rows<DatedOuting>,
  recent: RecentDays?,
) -> sql.Statement<SiteReports> {
  match recent {
    none => """
      select site_id, array_agg(species_id) as species_ids, array_agg(reports) as reports,
        array[]::int[] as recent_reports,
        array[]::int[] as first_reported, array[]::int[] as last_reported
      from (
        select site_id, species_id, count(distinct outing_id) as reports
        from {reports(member, outings)} report
        group by site_id, species_id
      ) tally
      group by site_id
      """
    some(days) => """
      select site_id, array_agg(species_id) as species_ids, array_agg(reports) as reports,
        array_agg(recent_reports) as recent_reports,
        array_agg(first_reported) as first_reported, array_agg(last_reported) as last_reported
      from (
        select site_id, species_id, count(*) as reports,
          count(*) filter (where {is_recent(days)}) as recent_reports,
          min(date) - date '1970-01-01' as first_reported,
          max(date) - date '1970-01-01' as last_reported
        from (
          select distinct on (site_id, species_id, outing_id) site_id, species_id, date
          from {reports(member, outings)} report
        ) report
        group by site_id, species_id
      ) tally
      group by site_id
      """
  }
}

// ## The news

// `misses_since` is how many outings count at the site on later recent days.
pub data LastSeen is Row { species_id: Int, date: Date, site_id: Int, misses_since: Int }

// Finds where each species was last seen in the recent days, on a checklist that's complete or not.
// If that day it was at several sites, this takes the first of those given.
pub fn last_seen(
  edit tx: Tx,
  member: Member,
  sites: [NearbySite],
  days: RecentDays,
) -> List<LastSeen> {
  // After a few searches Postgres would reuse a plan that expects ten sites, and is far too slow
  // for thousands. This lasts until the snapshot ends.
  _ = tx.one<Text>("select set_config('plan_cache_mode', 'force_custom_plan', true)")

  site_ids = sites.map(nearby => nearby.site.id.value)
  outings = outings_in_season(site_ids, days.last).where("{is_recent(days)}")
  tx.all<LastSeen>("""
    select species_id, latest.date, latest.site_id, coalesce(sum(later.outings), 0)::bigint as misses_since
    from (
      select distinct on (species_id) species_id, date, ({site_ids}::bigint[])[min(place)] as site_id
      from {outings} outing
      join unnest({site_ids}::bigint[]) with ordinality given (site_id, place) using (site_id)
      join {access.checklists_for_news()} checklist on outing_id = outing.id
      join {access.trusted_sightings(member)} sighting on checklist_id = checklist.id
      group by species_id, date
      order by species_id, date desc
    ) latest
    left join (
      select site_id, date, count(*) as outings
      from {counted(outings)} outing
      group by site_id, date
    ) later on later.site_id = latest.site_id and later.date > latest.date
    group by species_id, latest.date, latest.site_id
    """)
}

// ## An area's history

// Finds which of some species have been reported around a site, in the season of `date`. It stops
// counting outings once the area is known to be well watched. An outing that's being corrected
// is left out, or its birds would vouch for themselves.
pub fn history(
  edit tx: Tx,
  member: Member,
  site: Site,
  date: Date,
  species_ids: [Int],
  without_outing: Int? = none,
) -> History {
  area = sites_near(edit tx, site.point(), unusual.area_radius_km)
  var outings = outings_in_season(area.map(nearby => nearby.site.id.value), date)
  if without_outing is some(id) { outings = outings.where("id <> {id}") }
  total = row.required(tx.one<Int>("""
    select count(*) from (select 1 from {counted(outings)} outing limit {unusual.well_watched}) enough
    """))
  reported = tx.all<Int>("""
    select distinct species_id from {reports(member, outings)} report
    where species_id = any({species_ids})
    """)
  History { outings: total, reported: Set.of(reported) }
}
