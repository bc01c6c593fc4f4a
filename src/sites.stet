// The places where people watch birds. Reviewers keep the list, so that everyone's checklists for
// one place add up, and nobody publishes a nest by naming a site after it.
import error
import json { Json }
import server/db { Page, Tx }
import server/http { Created }
import server/owned
import server/row
import server/verbs { Verbs }
import ./access { Bearer, Member, Reviewer, Site }
import ./geo { Latitude, Longitude }

pub fn add_routes(edit router: http.Router<Bearer>) {
  router.query("GET /sites", list_sites)
  router.change("POST /sites", add_site)
  router.change("PUT /sites/:id", replace_site)
}

type Name = Text where 1 <= it.char_count() <= 100
data Search is http.Query { name: Name? = none }

fn list_sites(_: Member, edit tx: Tx, search: Search, paging: owned.Wanted<500>) -> Page<Site> {
  var rows = access.sites()
  if search.name is some(part) {
    rows = rows.where("name ilike '%' || {db.escape_like(part)} || '%'")
  }

  tx.page<Site>(rows, "id", paging.page())
}

data Details is Json { name: Name, latitude: Latitude, longitude: Longitude }

fn add_site(reviewer: Reviewer, edit tx: Tx, new: Details) -> Created<Site> {
  Created(row.required(tx.execute_one<Site>("""
    insert into {access.editable_sites(reviewer)} (name, latitude, longitude)
    values ({new.name}, {new.latitude}, {new.longitude}) returning *
    """)))
}

fn replace_site(reviewer: Reviewer, edit tx: Tx, id: Int, new: Details) -> Site {
  error.found(tx.execute_one<Site>("""
    update {access.editable_sites(reviewer)}
    set name = {new.name}, latitude = {new.latitude}, longitude = {new.longitude}
    where id = {id} returning *
    """))
}
