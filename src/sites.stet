// The places where people watch birds. Reviewers keep the list, so that everyone's checklists for
// one place add up, and nobody publishes a nest by naming a site after it.
import error
import json { Json }
import server/db { Page, Tx }
import server/http { Created }
import server/owned
import server/row
import server/verbs { Verbs }
import ./access { Bearer, Member, Reviewer, Site }
import ./geo { Latitude, Longitude }
import ./names { Name }

pub fn add_routes(edit router: http.Router<Bearer>) {
  router.query("GET /sites", list_sites)
  router.change("POST /sites", add_site)
  router.change("PUT /sites/:id", replace_site)
}

fn list_sites(
  _: Member,
  edit tx: Tx,
  filter: names.Filter,
  paging: owned.Wanted<500>,
) -> Page<Site> {
  tx.page<Site>(filter.apply(access.sites()), "id", paging.page())
}

data Details is Json { name: Name, latitude: Latitude, longitude: Longitude }

fn add_site(reviewer: Reviewer, edit tx: Tx, new: Details) -> Created<Site> {
  Created(row.required(tx.execute_one<Site>("""
    insert into {access.editable_sites(reviewer)} (name, latitude, longitude)
    values ({new.name}, {new.latitude}, {new.longitude}) returning *
    """)))
}

fn replace_site(reviewer: Reviewer, edit tx: Tx, id: Int, new: Details) -> Site {
  error.found(tx.execute_one<Site>("""
    update {access.editable_sites(reviewer)}
    set name = {new.name}, latitude = {new.latitude}, longitude = {new.longitude}
    where id = {id} returning *
    """))
}
