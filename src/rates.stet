// Finds the sites near a place, and reads what everyone has reported at them: the counts behind a
// search, its news, and the history that says whether a sighting is unusual. All three go by
// `counted` and `reports`, which say what counts.
import sql { Row }
import time { Date, DayNumber }
import server/db { Tx }
import server/row
import ./access { DatedOuting, Member, Site }
import ./counts { Counts, Tally }
import ./geo { Point }
import ./recency { DatedTally, RecentDays, Timeline }
import ./season
import ./unusual { History }

// ## Finding sites

pub data NearbySite { site: Site, distance_km: F64 }

pub spec fn is_nearest_first(sites: [NearbySite]) -> Bool {
  every later in 0..sites.size {
    every at in 0..later { sites[at].distance_km <= sites[later].distance_km }
  }
}

// Returns the sites within the radius, nearest first.
pub fn sites_near(edit tx: Tx, center: Point, radius_km: F64) -> List<NearbySite> {
  claim if succeeds { is_nearest_first(result) }
  claim if succeeds {
    every nearby in result { nearby.distance_km <= radius_km }
  }

  (south, north) = geo.latitude_band(center, radius_km)
  tx.all<Site>("select * from {access.sites()} where latitude between {south} and {north}")
    .map(site => NearbySite { site, distance_km: geo.distance_km(center, site.point()) })
    .filter(nearby => nearby.distance_km <= radius_km)
    .sorted_by(nearby => (nearby.distance_km, nearby.site.id.value))
}

// ## What counts

fn outings_in_season(site_ids: [Int], date: Date) -> sql.Rows<DatedOuting> {
  days = season.days_around(season.calendar_day(date))
  access.dated_outings().where("site_id = any({site_ids}) and calendar_day = any({days}::int[])")
}

// The days are sent as numbers, since they may reach back to the year 0, which Postgres can't read.
// The column stands alone, so that Postgres can tell how many rows will match.
fn is_recent(days: RecentDays) -> sql.Fragment<DatedOuting> {
  last = days.last.day_number()
  first = last - days.count + 1
  "date between date '1970-01-01' + {first}::int and date '1970-01-01' + {last}::int"
}

// An outing counts if it has a complete checklist, and only once however many it has (rules 2 and
// 3).
fn counted(outings: sql.Rows<DatedOuting>) -> sql.Rows<DatedOuting> {
  outings.where("id in (select outing_id from {access.complete_checklists()} checklist)")
}

data Report is Row { outing_id: Int, site_id: Int, date: Date, species_id: Int }

// An outing reports each species that has a trusted sighting on any of its complete checklists.
// Companions who both list a species each have a row here, so take distinct ones (rule 3).
fn reports(member: Member, outings: sql.Rows<DatedOuting>) -> sql.Rows<Report> {
  """
    select outing.id as outing_id, site_id, date, species_id
    from {outings} outing
    join {access.complete_checklists()} checklist on outing_id = outing.id
    join {access.trusted_sightings(member)} sighting on checklist_id = checklist.id
    """
}

// ## A search's counts

data SiteOutings is Row { site_id: Int, outings: Size }

// A row for each site is much quicker to read than one for each species there.
data SiteReports is Row { site_id: Int, species_ids: List<Int>, reports: List<Int> }

fn SiteReports.tallies(self) -> List<Tally> {
  List
    .filled_by(@reports.size, i => Tally { species_id: @species_ids[i], reports: @reports[i] })
    .sorted_by(tally => tally.species_id)
}

// Returns each site's counts, in the order given. An outing counts if it has a complete checklist,
// and it reports each species that's on any of its complete checklists.
pub fn count(edit tx: Tx, member: Member, sites: [NearbySite], date: Date) -> List<Counts> {
  site_ids = sites.map(nearby => nearby.site.id.value)
  outings = outings_in_season(site_ids, date)
  totals = tx.all<SiteOutings>("""
    select site_id, count(*) as outings from {counted(outings)} outing group by site_id
    """)
  reported = tx.all<SiteReports>("""
    select site_id, array_agg(species_id) as species_ids, array_agg(reports) as reports
    from (
      select site_id, species_id, count(distinct outing_id) as reports
      from {reports(member, outings)} report
      group by site_id, species_id
    ) tally
    group by site_id
    """)

  // A site that's in neither result has had no complete outing.
  outings_at = Map.of(totals, total => (total.site_id, total.outings))
  var tallies_at = Map.of(reported, site => (site.site_id, site.tallies()))
  site_ids.map(id => Counts {
    outings: outings_at.get(id) else 0,
    tallies: tallies_at.swap_remove(id) else [],
  })
}

data DatedOutings is Row { site_id: Int, outings: Size, recent_outings: Size, dates: List<Date> }

data DatedReports is Row {
  site_id: Int,
  species_ids: List<Int>,
  reports: List<Int>,
  recent_reports: List<Int>,
  first_reported: List<DayNumber>,
  last_reported: List<DayNumber>,
}

fn DatedReports.tallies(self) -> List<DatedTally> {
  List
    .filled_by(@reports.size, i => DatedTally {
      species_id: @species_ids[i],
      reports: @reports[i],
      recent_reports: @recent_reports[i],
      first_reported: @first_reported[i],
      last_reported: @last_reported[i],
    })
    .sorted_by(tally => tally.species_id)
}

// Counts as `count` does, and also reads the dates, which takes longer.
pub fn timelines(
  edit tx: Tx,
  member: Member,
  sites: [NearbySite],
  days: RecentDays,
) -> List<Timeline> {
  site_ids = sites.map(nearby => nearby.site.id.value)
  outings = outings_in_season(site_ids, days.last)
  totals = tx.all<DatedOutings>("""
    select site_id, count(*) as outings,
      count(*) filter (where {is_recent(days)}) as recent_outings,
      array_agg(distinct date) as dates
    from {counted(outings)} outing
    group by site_id
    """)
  reported = tx.all<DatedReports>("""
    select site_id, array_agg(species_id) as species_ids, array_agg(reports) as reports,
      array_agg(recent_reports) as recent_reports,
      array_agg(first_reported) as first_reported, array_agg(last_reported) as last_reported
    from (
      select site_id, species_id, count(*) as reports,
        count(*) filter (where {is_recent(days)}) as recent_reports,
        min(date) - date '1970-01-01' as first_reported,
        max(date) - date '1970-01-01' as last_reported
      from (
        select distinct on (site_id, species_id, outing_id) site_id, species_id, date
        from {reports(member, outings)} report
      ) report
      group by site_id, species_id
    ) tally
    group by site_id
    """)

  totals_at = Map.of(totals, total => (total.site_id, total))
  var tallies_at = Map.of(reported, site => (site.site_id, site.tallies()))
  site_ids.map(id => {
    total = totals_at.get(id)
      else return Timeline { outings: 0, recent_outings: 0, runs: 0, tallies: [] }
    Timeline {
      outings: total.outings,
      recent_outings: total.recent_outings,
      runs: Set.of(total.dates.map(date => season.run_of(date, days.last))).size,
      tallies: tallies_at.swap_remove(id) else [],
    }
  })
}

// ## The news

// `misses_since` is how many outings count at the site on later recent days.
pub data LastSeen is Row { species_id: Int, date: Date, site_id: Int, misses_since: Int }

// Finds where each species was last seen in the recent days, on a checklist that's complete or not.
// If that day it was at several sites, this takes the first of those given.
pub fn last_seen(
  edit tx: Tx,
  member: Member,
  sites: [NearbySite],
  days: RecentDays,
) -> List<LastSeen> {
  // After a few searches Postgres would reuse a plan that expects ten sites, and is far too slow
  // for thousands. This lasts until the snapshot ends.
  _ = tx.one<Text>("select set_config('plan_cache_mode', 'force_custom_plan', true)")

  site_ids = sites.map(nearby => nearby.site.id.value)
  outings = outings_in_season(site_ids, days.last).where("{is_recent(days)}")
  tx.all<LastSeen>("""
    select species_id, latest.date, latest.site_id, coalesce(sum(later.outings), 0)::bigint as misses_since
    from (
      select distinct on (species_id) species_id, date, ({site_ids}::bigint[])[min(place)] as site_id
      from {outings} outing
      join unnest({site_ids}::bigint[]) with ordinality given (site_id, place) using (site_id)
      join {access.checklists_for_news()} checklist on outing_id = outing.id
      join {access.trusted_sightings(member)} sighting on checklist_id = checklist.id
      group by species_id, date
      order by species_id, date desc
    ) latest
    left join (
      select site_id, date, count(*) as outings
      from {counted(outings)} outing
      group by site_id, date
    ) later on later.site_id = latest.site_id and later.date > latest.date
    group by species_id, latest.date, latest.site_id
    """)
}

// ## An area's history

// Finds which of some species have been reported around a site, in the season of `date`. It stops
// counting outings once the area is known to be well watched. An outing that's being corrected
// is left out, or its birds would vouch for themselves.
pub fn history(
  edit tx: Tx,
  member: Member,
  site: Site,
  date: Date,
  species_ids: [Int],
  without_outing: Int? = none,
) -> History {
  area = sites_near(edit tx, site.point(), unusual.area_radius_km)
  var outings = outings_in_season(area.map(nearby => nearby.site.id.value), date)
  if without_outing is some(id) { outings = outings.where("id <> {id}") }
  total = row.required(tx.one<Int>("""
    select count(*) from (select 1 from {counted(outings)} outing limit {unusual.well_watched}) enough
    """))
  reported = tx.all<Int>("""
    select distinct species_id from {reports(member, outings)} report
    where species_id = any({species_ids})
    """)
  History { outings: total, reported: Set.of(reported) }
}
