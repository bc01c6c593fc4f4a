// A member may correct the site and date of a checklist that has its outing to itself.
import error
import sql { Row }
import server/db { Tx }
import server/http
import server/repeats
import server/verbs { Verbs }
import ./access { Bearer, Member, Species }
import ./checklists { Checklist }
import ./outings
import ./unusual { History, Status }
import ./visits { Visit }

pub fn add_routes(edit router: http.Router<Bearer>) {
  router.change_after(
    "PUT /checklists/:id/visit",
    prepare_correction,
    correct,
    key: kept_by_handler,
  )
}

data Correction { id: Int, visit: Visit, history: History, key: repeats.Key? }

fn prepare_correction(
  member: Member,
  take _key: http.CallKey,
  request: http.Request,
  id: Int,
  visit: Visit,
) -> Correction {
  key = read_key(member, request, visit)
  history = db.snapshot(tx => {
    own = outings.placement(edit tx, member, id)
    visit.check_date(Clock.now())
    species_ids =
      tx.all<Int>("select species_id from {access.own_sightings(member)} where checklist_id = {id}")
    visit.history(edit tx, member, species_ids, without_outing: own.outing_id)
  })

  Correction { id, visit, history, key }
}

fn correct(member: Member, edit tx: Tx, correction: Correction) -> Checklist {
  apply_once(member, edit tx, correction)
  checklists.show_checklist(member, edit tx, correction.id)
}

// ## Idempotency keys
// A correction honors keys, but not through the router. `change_after` would store the whole reply
// for a repeat, which may be thousands of times the size of the request. `change_then` stores just
// an id, but can't read the history ahead of the change. So the router is told to ignore the key,
// and these functions check it, and store only the checklist's id under it.

const kept_by_handler: repeats.Use = :ignored

fn read_key(member: Member, request: http.Request, visit: Visit) -> repeats.Key? {
  // This is the library's check, so it refuses the keys that other routes do. Having none is fine.
  repeats.require_key(request) catch e {
    if e.client_code() != "key_required" { fail e }
  }

  request.header("idempotency-key")
    .map(text => repeats.key(request, "{member.id()}", text, compared: visit))
}

fn apply_once(member: Member, edit tx: Tx, correction: Correction) {
  outcome = tx.once(correction.key, same => {
    apply(member, edit same, correction)
    correction.id
  })

  match outcome {
    :first(_) | :repeat(_) => {}
    :different => fail error.conflict("That key was for another request.", code: "key_reused")
    :running => fail repeats.still_running()
  }
}

// ## The change

// An outing never changes, so the checklist moves to a new one, and the old one goes with its code.
fn apply(member: Member, edit tx: Tx, correction: Correction) {
  (id, visit) = (correction.id, correction.visit)
  before = outings.placement(edit tx, member, id)
  if visit == before.visit { return }

  left = outings.move_checklist(edit tx, member, before, outings.start(edit tx, visit))
  if left == :companions {
    // This undoes the move.
    fail error.conflict("A shared outing can't be corrected.", code: "shared_outing")
  }

  judge_again(edit tx, member, id, correction.history)

  // A reviewer may be about to judge what they saw at the old site and date. New ids make that
  // miss.
  tx.execute("update {access.own_sightings(member)} set id = default where checklist_id = {id}")
}

data Standing is Row { status: Status, species: Species }

// A sighting was accepted or confirmed for one site and date, and may be unusual at another.
fn judge_again(edit tx: Tx, member: Member, checklist_id: Int, history: History) {
  sightings = tx.all<Standing>("""
    select status, species.*
    from {access.own_sightings(member)} join {access.species()} on species.id = species_id
    where checklist_id = {checklist_id}
    """)
  held = sightings
    .filter(each => unusual.corrected_status(each.status, each.species, history) == :pending)
    .map(each => each.species.id.value)
  tx.execute("""
    update {access.own_sightings(member)} set status = 'pending', reviewer_id = null
    where checklist_id = {checklist_id} and species_id = any({held})
    """)
}
