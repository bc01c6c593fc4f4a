// A member's own list: every species on their checklists, and those that they add by hand, such as
// the birds that they saw before they joined.
import error
import json { Json }
import sql { Row }
import server/db { Page, Tx }
import server/http
import server/owned
import server/verbs { Verbs }
import ./access { Bearer, Member }

pub fn add_routes(edit router: http.Router<Bearer>) {
  router.query("GET /life-list", show_list)
  router.change("POST /life-list", add_by_hand)
  router.change("DELETE /life-list/:species_id", remove_by_hand)
}

data Entry is Json, Row { species_id: Int, name: Text, is_on_checklist: Bool }

// A sighting that awaits review is on the list, since its member believes that they saw the bird.
fn entries(member: Member) -> sql.Rows<Entry> {
  """
    select species_id, species.name, bool_or(is_on_checklist) is true as is_on_checklist
    from (
      select species_id, true as is_on_checklist
      from {access.own_sightings(member)} where status <> 'rejected'
      union
      select species_id, false from {access.own_listed_species(member)}
    ) seen
    join {access.species()} on species.id = species_id
    group by species_id, species.name
    """
}

pub fn species_ids(edit tx: Tx, member: Member) -> Set<Int> {
  Set.of(tx.all<Int>("select species_id from {entries(member)}"))
}

fn show_list(member: Member, edit tx: Tx, paging: owned.Wanted<500>) -> Page<Entry> {
  tx.page<Entry>(entries(member), "species_id", paging.page())
}

// The world has about 11,000 species of bird.
type SpeciesIds = List<Int> where it.size <= 20_000

data Additions is Json { species_ids: SpeciesIds }
data Listed is Row { species_id: Int }

fn add_by_hand(member: Member, edit tx: Tx, new: Additions) {
  // With `= any`, Postgres would compare each species with each id.
  ids = tx.all<Int>(
    "select id from {access.species()} where id in (select unnest({new.species_ids}::bigint[]))"
  )
  if ids.size < Set.of(new.species_ids).size {
    fail error.bad_request("A species_id isn't a species.", code: "unknown_species")
  }

  listed = ids.map(species_id => Listed { species_id })
  _ = tx.insert_all_new(access.own_listed_species(member), "member_id, species_id", listed)
}

// The species stays on the list if it's also on a checklist.
fn remove_by_hand(member: Member, edit tx: Tx, species_id: Int) {
  tx.must_change("delete from {access.own_listed_species(member)} where species_id = {species_id}")
}
