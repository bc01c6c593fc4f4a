// A checklist is what one member saw on one outing. They may correct its site and date. Its birds
// can't be edited, so to change those, they delete it and send another.
import error
import format
import json { Json }
import sql { Row }
import time { Date }
import uuid { Uuid }
import server/db { Page, Tx }
import server/http { Created }
import server/owned
import server/repeats
import server/row
import server/row_ids { Id }
import server/verbs { Verbs }
import ./access { Bearer, Checklists, Member, Species }
import ./outings
import ./unusual { History, Status }
import ./visits { Visit }

pub fn add_routes(edit router: http.Router<Bearer>) {
  router.change_after("POST /checklists", prepare_submission, submit)
  router.query("GET /checklists", list_checklists)
  router.query("GET /checklists/:id", show_checklist)

  // The reply may be thousands of times the size of the request, so it isn't kept for a repeat.
  router.change_then("PUT /checklists/:id/outing", join_outing, find_checklist)

  // So may this one, but `change_then` can't read ahead. So `correct` keeps the key itself.
  router.change_after("PUT /checklists/:id/visit", prepare_correction, correct, key: :ignored)
  router.change("DELETE /checklists/:id", delete_checklist)
}

// ## Reading

data Summary is Json, Row {
  id: Id<Checklists>,
  site_id: Int,
  date: Date,
  is_complete: Bool,
  outing_code: Uuid,
}

data Sighting is Json, Row { species_id: Int, name: Text, count: Int?, note: Text?, status: Status }

data Checklist is Json { summary: format.Flat<Summary>, sightings: List<Sighting> }

// The sightings are deleted with their checklist, so its id covers their text.
Checklist is row_ids.Searchable { skip sightings }

fn summaries(member: Member) -> sql.Rows<Summary> {
  """
    select checklist.id, site_id, date, is_complete, code as outing_code
    from {access.own_checklists(member)}
    join {access.own_outings(member)} on outing.id = checklist.outing_id
    """
}

fn list_checklists(member: Member, edit tx: Tx, paging: owned.Wanted<100>) -> Page<Summary> {
  tx.page<Summary>(summaries(member), "id desc", paging.page())
}

fn show_checklist(member: Member, edit tx: Tx, id: Int) -> Checklist {
  error.found(find_checklist(member, edit tx, id))
}

fn find_checklist(member: Member, edit tx: Tx, id: Int) -> Checklist? {
  summary = try tx.find<Summary>(summaries(member), id)
  sightings = tx.all<Sighting>("""
    select species_id, species.name, count, note, status
    from {access.own_sightings(member)} join {access.species()} on species.id = species_id
    where checklist_id = {id} order by species_id
    """)
  Checklist { summary: format.Flat(summary), sightings }
}

// ## Writing

const max_checklists_each = 50_000

type Count = Int where 1 <= it <= 100_000_000
type Note = Text where it.char_count() <= 1000

data NewSighting is Json { species_id: Int, count: Count? = none, note: Note? = none }
type NewSightings = List<NewSighting> where it.size <= 1000

// `is_complete` has no default, since only the member knows whether they recorded everything.
data NewChecklist is Json {
  site_id: Int,
  date: Date,
  is_complete: Bool,
  sightings: NewSightings,
  outing_code: Uuid? = none,
}

fn NewChecklist.visit(self) -> Visit { Visit { site_id: @site_id, date: @date } }

data SightingToAdd is Row { species_id: Int, count: Int?, note: Text?, status: Status }

data Submission { new: NewChecklist, history: History }

// The quota is checked ahead of the change too, so a member may just overshoot it.
fn prepare_submission(member: Member, take _key: http.CallKey, new: NewChecklist) -> Submission {
  new.visit().check_date(Clock.now())
  history = db.snapshot(tx => {
    check_quota(edit tx, member)
    new.visit().history(edit tx, member, new.sightings.map(sighting => sighting.species_id))
  })

  Submission { new, history }
}

fn submit(member: Member, edit tx: Tx, submission: Submission) -> Created<Checklist> {
  new = submission.new
  sightings = with_statuses(edit tx, new.sightings, submission.history)
  outing_id = match new.outing_code {
    some(code) => outings.find_to_join(edit tx, code, new.visit())
    none => outings.start(edit tx, new.visit())
  }

  // A member's second checklist for one outing gets 409, from the unique key.
  id = row.required(tx.execute_one<Int>("""
    insert into {access.own_checklists(member)} (outing_id, is_complete)
    values ({outing_id}, {new.is_complete}) returning id
    """))
  _ = tx.insert_all(access.own_sightings(member).under_parent(id), sightings)
  if new.outing_code is not none { outings.withdraw_companions_verdicts(edit tx, outing_id) }
  Created(show_checklist(member, edit tx, id))
}

fn check_quota(edit tx: Tx, member: Member) {
  stored = row.required(tx.one<Int>("select count(*) from {access.own_checklists(member)}"))
  if stored >= max_checklists_each {
    fail error.conflict("You have as many checklists as a member may keep.", code: "quota")
  }
}

// Fails unless each sighting is of a different, known species.
fn with_statuses(edit tx: Tx, sightings: [NewSighting], history: History) -> List<SightingToAdd> {
  ids = sightings.map(sighting => sighting.species_id)
  if Set.of(ids).size < ids.size {
    fail error.bad_request("A species is listed twice.", code: "repeated_species")
  }

  found = tx.all<Species>("select * from {access.species()} where id = any({ids})")
  known = Map.of(found, species => (species.id.value, species))
  sightings.map(sighting => {
    species = known.get(sighting.species_id)
      else fail error.bad_request("A species_id isn't a species.", code: "unknown_species")
    SightingToAdd {
      species_id: sighting.species_id,
      count: sighting.count,
      note: sighting.note,
      status: unusual.first_status(species, history),
    }
  })
}

data Joining is Json { outing_code: Uuid }

// This is for companions who each sent a checklist before they swapped a code. If the
// checklist would leave a companion behind, a rule in database.stet refuses with 409.
fn join_outing(
  member: Member,
  edit tx: Tx,
  id: Int,
  joining: Joining,
) -> http.Noted<db.NoNote, Int> {
  before = outings.placement(edit tx, member, id)
  outing_id = outings.find_to_join(edit tx, joining.outing_code, before.visit)
  _ = outings.move_checklist(edit tx, member, before, outing_id)
  outings.withdraw_companions_verdicts(edit tx, outing_id)
  http.Noted { note: (), reply: id }
}

fn delete_checklist(member: Member, edit tx: Tx, id: Int) {
  outing_id = error.found(
    tx.execute_one<Int>(
      "delete from {access.own_checklists(member)} where id = {id} returning outing_id"
    )
  )
  outings.delete_if_empty(edit tx, outing_id)
}

// ## Correcting

data Correction { id: Int, visit: Visit, history: History, key: repeats.Key? }

fn prepare_correction(
  member: Member,
  take _key: http.CallKey,
  request: http.Request,
  id: Int,
  visit: Visit,
) -> Correction {
  key = correction_key(member, request, visit)
  history = db.snapshot(tx => {
    own = outings.placement(edit tx, member, id)
    visit.check_date(Clock.now())
    species_ids =
      tx.all<Int>("select species_id from {access.own_sightings(member)} where checklist_id = {id}")
    visit.history(edit tx, member, species_ids, without_outing: own.outing_id)
  })

  Correction { id, visit, history, key }
}

fn correction_key(member: Member, request: http.Request, visit: Visit) -> repeats.Key? {
  // This is the library's check, so it refuses the keys that other routes do. Having none is fine.
  repeats.require_key(request) catch e {
    if e.client_code() != "key_required" { fail e }
  }

  request.header("idempotency-key")
    .map(text => repeats.key(request, "{member.id()}", text, compared: visit))
}

fn correct(member: Member, edit tx: Tx, correction: Correction) -> Checklist {
  match tx.once(correction.key, same => apply(member, edit same, correction)) {
    :first(id) | :repeat(id) => show_checklist(member, edit tx, id)
    :different => fail error.conflict("That key was for another request.", code: "key_reused")
    :running => fail repeats.still_running()
  }
}

// An outing never changes, so the checklist moves to a new one, and the old one goes with its code.
// Returns the checklist's id.
fn apply(member: Member, edit tx: Tx, correction: Correction) -> Int {
  (id, visit) = (correction.id, correction.visit)
  before = outings.placement(edit tx, member, id)
  if visit == before.visit { return id }

  left = outings.move_checklist(edit tx, member, before, outings.start(edit tx, visit))
  if left == :companions {
    // This undoes the move.
    fail error.conflict("A shared outing can't be corrected.", code: "shared_outing")
  }

  judge_again(edit tx, member, id, correction.history)

  // A reviewer may be about to judge what they saw at the old site and date. New ids make that
  // miss.
  tx.execute("update {access.own_sightings(member)} set id = default where checklist_id = {id}")
  id
}

data Standing is Row { status: Status, species: Species }

// A sighting was accepted or confirmed for one site and date, and may be unusual at another.
fn judge_again(edit tx: Tx, member: Member, checklist_id: Int, history: History) {
  sightings = tx.all<Standing>("""
    select status, species.*
    from {access.own_sightings(member)} join {access.species()} on species.id = species_id
    where checklist_id = {checklist_id}
    """)
  held = sightings
    .filter(each => unusual.corrected_status(each.status, each.species, history) == :pending)
    .map(each => each.species.id.value)
  tx.execute("""
    update {access.own_sightings(member)} set status = 'pending', reviewer_id = null
    where checklist_id = {checklist_id} and species_id = any({held})
    """)
}
