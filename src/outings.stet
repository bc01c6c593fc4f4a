// An outing is one visit to a site. Reporting rates count outings, and not checklists.
import time { Date }
import uuid
import server/db { Tx }
import server/row
import ./access
import ./season

// Returns the id of a new outing.
pub fn start(edit tx: Tx, site_id: Int, date: Date) -> Int {
  code = uuid.v4(Random.bytes(16))
  row.required(tx.execute_one<Int>("""
    insert into {access.empty_outings()} (code, site_id, date, calendar_day)
    values ({code}, {site_id}, {date}, {season.calendar_day(date)}) returning id
    """))
}

pub fn delete_if_empty(edit tx: Tx, id: Int) {
  tx.execute("delete from {access.empty_outings()} where id = {id}")
}
