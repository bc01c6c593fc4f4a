// Reviewers confirm or reject unusual sightings. They may also overrule any other.
import error
import json { Json }
import sql { Row }
import time { Date }
import server/db { Page, Tx }
import server/http
import server/owned
import server/verbs { Verbs }
import ./access { Bearer, Reviewer }
import ./unusual { Status }

pub fn add_routes(edit router: http.Router<Bearer>) {
  router.query("GET /sightings", list_sightings)
  router.change("POST /sightings/:id/review", review)
}

data Report is Json, Row {
  id: Int,
  member_id: Int,
  site_id: Int,
  site: Text,
  date: Date,
  species_id: Int,
  species: Text,
  count: Int?,
  note: Text?,
  status: Status,
  reviewer_id: Int?,
}

data Filter is http.Query {
  status: Status = :pending,
  species_id: Int? = none,
  site_id: Int? = none,
}

fn list_sightings(
  reviewer: Reviewer,
  edit tx: Tx,
  filter: Filter,
  paging: owned.Wanted<100>,
) -> Page<Report> {
  var rows: sql.Rows<Report> = """
    select sighting.id, member_id, site_id, site.name as site, date, species_id,
      species.name as species, count, note, status, reviewer_id
    from {access.all_sightings(reviewer)}
    join {access.all_checklists(reviewer)} on checklist.id = checklist_id
    join {access.all_outings(reviewer)} on outing.id = outing_id
    join {access.sites()} on site.id = site_id
    join {access.species()} on species.id = species_id
    where status = {filter.status}
    """
  if filter.species_id is some(id) { rows = rows.where("species_id = {id}") }
  if filter.site_id is some(id) { rows = rows.where("site_id = {id}") }
  tx.page<Report>(rows, "id", paging.page())
}

type Verdict = confirmed | rejected
Verdict is Row

// `was` is the status that the reviewer saw, so that nobody overrules another without knowing.
data Review is Json { verdict: Verdict, was: Status = :pending }

data UnderReview is Row { status: Status, is_own_outing: Bool }

fn review(reviewer: Reviewer, edit tx: Tx, id: Int, given: Review) {
  me = reviewer.member
  sighting = error.found(tx.one<UnderReview>("""
    select status,
      exists (select 1 from {access.own_outings(me)} where outing.id = checklist.outing_id)
        as is_own_outing
    from {access.all_sightings(reviewer)}
    join {access.all_checklists(reviewer)} on checklist.id = checklist_id
    where sighting.id = {id}
    """))
  if sighting.is_own_outing {
    fail error.forbidden(
      "You were on that outing, so someone else has to review it.",
      code: "own_outing",
    )
  }

  if sighting.status != given.was {
    fail error.conflict("That sighting has another status now.", code: "status_changed")
  }

  tx.must_change("""
    update {access.all_sightings(reviewer)}
    set status = {given.verdict}, reviewer_id = {me.id()} where id = {id}
    """)
}
