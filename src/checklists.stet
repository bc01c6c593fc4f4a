// A checklist is what one member saw on one outing. Its birds can't be edited, so to change those,
// they delete it and send another. corrections.stet changes its site and date.
import error
import format
import json { Json }
import sql { Row }
import time { Date }
import uuid { Uuid }
import server/db { Page, Tx }
import server/http { Created }
import server/owned
import server/row
import server/row_ids { Id }
import server/verbs { Verbs }
import ./access { Bearer, Checklists, Member, Species }
import ./outings
import ./unusual { History, Status }
import ./visits { Visit }

pub fn add_routes(edit router: http.Router<Bearer>) {
  router.change_after("POST /checklists", prepare_submission, submit)
  router.query("GET /checklists", list_checklists)
  router.query("GET /checklists/:id", show_checklist)
  router.change("DELETE /checklists/:id", delete_checklist)

  // The reply may be thousands of times the size of the request, so it isn't kept for a repeat.
  router.change_then("PUT /checklists/:id/outing", join_outing, find_checklist)
}

// ## Reading

pub data Summary is Json, Row {
  id: Id<Checklists>,
  site_id: Int,
  date: Date,
  is_complete: Bool,
  outing_code: Uuid,
}

pub data Sighting is Json, Row {
  species_id: Int,
  name: Text,
  count: Int?,
  note: Text?,
  status: Status,
}

pub data Checklist is Json { summary: format.Flat<Summary>, sightings: List<Sighting> }

// The sightings are deleted with their checklist, so its id covers their text.
Checklist is row_ids.Searchable { skip sightings }

fn summaries(member: Member) -> sql.Rows<Summary> {
  """
    select checklist.id, site_id, date, is_complete, code as outing_code
    from {access.own_checklists(member)}
    join {access.own_outings(member)} on outing.id = checklist.outing_id
    """
}

fn list_checklists(member: Member, edit tx: Tx, paging: owned.Wanted<100>) -> Page<Summary> {
  tx.page<Summary>(summaries(member), "id desc", paging.page())
}

pub fn show_checklist(member: Member, edit tx: Tx, id: Int) -> Checklist {
  error.found(find_checklist(member, edit tx, id))
}

fn find_checklist(member: Member, edit tx: Tx, id: Int) -> Checklist? {
  summary = try tx.find<Summary>(summaries(member), id)
  sightings = tx.all<Sighting>("""
    select species_id, species.name, count, note, status
    from {access.own_sightings(member)} join {access.species()} on species.id = species_id
    where checklist_id = {id} order by species_id
    """)
  Checklist { summary: format.Flat(summary), sightings }
}

// ## Sending

const max_checklists_each = 50_000

type Count = Int where 1 <= it <= 100_000_000
type Note = Text where it.char_count() <= 1000

data NewSighting is Json { species_id: Int, count: Count? = none, note: Note? = none }
type NewSightings = List<NewSighting> where it.size <= 1000

// `is_complete` has no default, since only the member knows whether they recorded everything.
data NewChecklist is Json {
  site_id: Int,
  date: Date,
  is_complete: Bool,
  sightings: NewSightings,
  outing_code: Uuid? = none,
}

fn NewChecklist.visit(self) -> Visit { Visit { site_id: @site_id, date: @date } }

data SightingToAdd is Row { species_id: Int, count: Int?, note: Text?, status: Status }

data Submission { new: NewChecklist, history: History }

// The quota is checked ahead of the change too, so a member may just overshoot it.
fn prepare_submission(member: Member, take _key: http.CallKey, new: NewChecklist) -> Submission {
  new.visit().check_date(Clock.now())
  history = db.snapshot(tx => {
    check_quota(edit tx, member)
    new.visit().history(edit tx, member, new.sightings.map(sighting => sighting.species_id))
  })

  Submission { new, history }
}

fn submit(member: Member, edit tx: Tx, submission: Submission) -> Created<Checklist> {
  new = submission.new
  sightings = with_statuses(edit tx, new.sightings, submission.history)
  outing_id = match new.outing_code {
    some(code) => outings.find_to_join(edit tx, code, new.visit())
    none => outings.start(edit tx, new.visit())
  }

  // A member's second checklist for one outing gets 409, from the unique key.
  id = row.required(tx.execute_one<Int>("""
    insert into {access.own_checklists(member)} (outing_id, is_complete)
    values ({outing_id}, {new.is_complete}) returning id
    """))
  _ = tx.insert_all(access.own_sightings(member).under_parent(id), sightings)
  if new.outing_code is not none { outings.withdraw_companions_verdicts(edit tx, outing_id) }
  Created(show_checklist(member, edit tx, id))
}

fn check_quota(edit tx: Tx, member: Member) {
  stored = row.required(tx.one<Int>("select count(*) from {access.own_checklists(member)}"))
  if stored >= max_checklists_each {
    fail error.conflict("You have as many checklists as a member may keep.", code: "quota")
  }
}

// Fails unless each sighting is of a different, known species.
fn with_statuses(edit tx: Tx, sightings: [NewSighting], history: History) -> List<SightingToAdd> {
  ids = sightings.map(sighting => sighting.species_id)
  if Set.of(ids).size < ids.size {
    fail error.bad_request("A species is listed twice.", code: "repeated_species")
  }

  found = tx.all<Species>("select * from {access.species()} where id = any({ids})")
  known = Map.of(found, species => (species.id.value, species))
  sightings.map(sighting => {
    species = known.get(sighting.species_id)
      else fail error.bad_request("A species_id isn't a species.", code: "unknown_species")
    SightingToAdd {
      species_id: sighting.species_id,
      count: sighting.count,
      note: sighting.note,
      status: unusual.first_status(species, history),
    }
  })
}

// ## Joining an outing

data Joining is Json { outing_code: Uuid }

// This is for companions who each sent a checklist before they swapped a code. If the
// checklist would leave a companion behind, a rule in database.stet refuses with 409.
fn join_outing(
  member: Member,
  edit tx: Tx,
  id: Int,
  joining: Joining,
) -> http.Noted<db.NoNote, Int> {
  before = outings.placement(edit tx, member, id)
  outing_id = outings.find_to_join(edit tx, joining.outing_code, before.visit)
  _ = outings.move_checklist(edit tx, member, before, outing_id)
  outings.withdraw_companions_verdicts(edit tx, outing_id)
  http.Noted { note: (), reply: id }
}

// ## Deleting

fn delete_checklist(member: Member, edit tx: Tx, id: Int) {
  outing_id = error.found(
    tx.execute_one<Int>(
      "delete from {access.own_checklists(member)} where id = {id} returning outing_id"
    )
  )
  outings.delete_if_empty(edit tx, outing_id)
}
