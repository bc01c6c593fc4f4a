// An outing is one visit to a site. Reporting rates count outings, and not checklists. People who
// went together put their checklists in one outing, by passing its code among themselves.
import error
import sql { Row }
import time { Date }
import uuid { Uuid }
import server/db { Tx }
import server/row
import ./access
import ./season

// Returns the id of a new outing.
pub fn start(edit tx: Tx, site_id: Int, date: Date) -> Int {
  code = uuid.v4(Random.bytes(16))
  row.required(tx.execute_one<Int>("""
    insert into {access.empty_outings()} (code, site_id, date, calendar_day)
    values ({code}, {site_id}, {date}, {season.calendar_day(date)}) returning id
    """))
}

data Outing is Row { id: Int, site_id: Int, date: Date }

// Returns the id of the outing with this code, if a checklist for this site and date may join it.
pub fn find_to_join(edit tx: Tx, code: Uuid, site_id: Int, date: Date) -> Int {
  outing = tx.one<Outing>("select id, site_id, date from {access.outing_with_code(code)}")
    else fail error.bad_request("No outing has that code.", code: "unknown_outing")
  if outing.site_id != site_id or outing.date != date {
    fail error.conflict("That outing was at another site or on another date.", code: "other_outing")
  }

  outing.id
}

// Call this after adding a checklist to an outing. If that shows a sighting's reviewer to have been
// there, the sighting waits for another. Refusing the checklist would leave the verdict standing,
// and could tell a former reviewer that a protected sighting is still there.
pub fn withdraw_companions_verdicts(edit tx: Tx, id: Int) {
  tx.execute("update {access.judged_by_companions(id)} set status = 'pending', reviewer_id = null")
}

pub fn delete_if_empty(edit tx: Tx, id: Int) {
  tx.execute("delete from {access.empty_outings()} where id = {id}")
}

// Call this after a correction has taken a checklist out of an outing. If it left a companion
// there, this fails, which undoes the correction.
pub fn delete_unless_shared(edit tx: Tx, id: Int) {
  deleted = tx.execute_one<Int>("delete from {access.empty_outings()} where id = {id} returning id")
  if deleted is none {
    fail error.conflict("A shared outing can't be corrected.", code: "shared_outing")
  }
}
