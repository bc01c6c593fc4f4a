// An outing is one visit to a site. Reporting rates count outings, and not checklists. People who
// went together put their checklists in one outing, by passing its code among themselves.
import error
import sql { Row }
import uuid { Uuid }
import server/db { Tx }
import server/row
import ./access { Member }
import ./season
import ./visits { Visit }

// Returns the id of a new outing.
pub fn start(edit tx: Tx, visit: Visit) -> Int {
  code = uuid.v4(Random.bytes(16))
  row.required(tx.execute_one<Int>("""
    insert into {access.empty_outings()} (code, site_id, date, calendar_day)
    values ({code}, {visit.site_id}, {visit.date}, {season.calendar_day(visit.date)}) returning id
    """))
}

data Outing is Row { id: Int, visit: Visit }

// Returns the id of the outing with this code, if a checklist for this site and date may join it.
pub fn find_to_join(edit tx: Tx, code: Uuid, visit: Visit) -> Int {
  outing = tx.one<Outing>("select id, site_id, date from {access.outing_with_code(code)}")
    else fail error.bad_request("No outing has that code.", code: "unknown_outing")
  if outing.visit != visit {
    fail error.conflict("That outing was at another site or on another date.", code: "other_outing")
  }

  outing.id
}

// Which outing a checklist is in. `id` is the checklist's.
pub data Placement is Row { id: Int, outing_id: Int, visit: Visit }

// Fails with 404 unless the checklist is the member's own.
pub fn placement(edit tx: Tx, member: Member, checklist_id: Int) -> Placement {
  error.found(tx.one<Placement>("""
    select checklist.id, outing_id, site_id, date
    from {access.own_checklists(member)} join {access.own_outings(member)} on outing.id = outing_id
    where checklist.id = {checklist_id}
    """))
}

pub type LeftBehind = nobody | companions

// Moves a checklist to the outing `to`, unless it's there. An outing that's left empty is deleted.
pub fn move_checklist(edit tx: Tx, member: Member, from: Placement, to: Int) -> LeftBehind {
  if to == from.outing_id { return :nobody }
  tx.must_change("update {access.own_checklists(member)} set outing_id = {to} where id = {from.id}")
  deleted = tx.execute_one<Int>(
    "delete from {access.empty_outings()} where id = {from.outing_id} returning id"
  )
  if deleted is none { :companions } else { :nobody }
}

// Call this after adding a checklist to an outing. If that shows a sighting's reviewer to have been
// there, the sighting waits for another. Refusing the checklist would leave the verdict standing,
// and could tell a former reviewer that a protected sighting is still there.
pub fn withdraw_companions_verdicts(edit tx: Tx, id: Int) {
  tx.execute("update {access.judged_by_companions(id)} set status = 'pending', reviewer_id = null")
}

pub fn delete_if_empty(edit tx: Tx, id: Int) {
  tx.execute("delete from {access.empty_outings()} where id = {id}")
}
