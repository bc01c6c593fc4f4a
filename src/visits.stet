// A visit is a site and a date. These are the checks that one gets, whether it's on a new checklist
// or in a correction.
import error
import json { Json }
import sql { Row }
import time { Date }
import server/db { Tx }
import ./access { Member, Site }
import ./rates
import ./unusual { History }

pub data Visit is Json, Row { site_id: Int, date: Date }

// The date is the site's own, and the earliest time zone is 14 hours ahead of UTC.
pub fn Visit.check_date(self, now: Moment) {
  if @date.is_after(time.date(now + 14h)) {
    fail error.bad_request("That date hasn't come yet.", code: "future_date")
  }

  if @date.year == 0 {
    fail error.bad_request("There was no year 0.", code: "no_such_date")
  }
}

// Returns the history that says which of these species are unusual on this visit, or fails if
// there's no such site. Read it ahead of the change, which would otherwise conflict with every
// other checklist that's being sent from the area. So it may miss those.
pub fn Visit.history(
  self,
  edit tx: Tx,
  member: Member,
  species_ids: [Int],
  without_outing: Int? = none,
) -> History {
  site = error.check_field("site_id", tx.find<Site>(access.sites(), @site_id), "isn't a site")
  rates.history(edit tx, member, site, @date, species_ids, without_outing)
}
