// Helpers for the tests that run the real server beside an empty database, on a simulated network
// and clock. The clock starts on 2027-03-01, at 09:00 UTC.
import json { Json }
import keys { FakeKeys }
import sql
import server/db { Schema }
import server/scenarios { Reply, TestClient, as_user, wait }
import server/test_db
import /src/database
import /src/main

const admin_token: Str = "the admin's token for tests"

// The test database accepts any client, so its password is empty.
pub fn test_keys() -> FakeKeys {
  FakeKeys.with_keys([("DATABASE_URL", "".bytes), ("ADMIN_TOKEN", admin_token.bytes)])
}

pub fn with_server(scene: fn()) { test_db.run(main.main, database.Migrations.steps, scene) }

fn with_token(name: Str, token: Str) -> TestClient {
  as_user(name).with_header("authorization", "Bearer {token}")
}

// Send every idempotency key by this, since `with_header` silently drops one that's empty or
// repeated. It takes up to two. To get those through, it adds a space and varies the case of the
// header's name, both of which HTTP ignores.
pub fn with_keys(client: TestClient, sent: [Text]) -> TestClient {
  var keyed = copy client
  names = ["idempotency-key", "Idempotency-Key"]
  for at, key in sent { keyed.headers.push((names[at], " {key}")) }
  keyed
}

pub fn admin() -> TestClient { with_token("admin", admin_token) }

pub fn add_account(name: Str, role: Str) -> TestClient {
  body = json.object().put("name", name).put("role", role).finish()
  id = admin().post("/accounts", body).int_at("id")
  with_token(name, admin().post("/accounts/{id}/token", "").text_at("token"))
}

pub fn add_member(name: Str) -> TestClient { add_account(name, "member") }
pub fn add_reviewer(name: Str) -> TestClient { add_account(name, "reviewer") }

pub fn add_species(name: Str, is_rare: Bool = false, is_protected: Bool = false) -> Int {
  admin().post("/species", species_body(name, is_rare, is_protected)).int_at("id")
}

data SpeciesBody is Json { name: Text, is_rare: Bool, is_protected: Bool, lift_protection: Bool? }

pub fn species_body(
  name: Str,
  is_rare: Bool = false,
  is_protected: Bool = false,
  lift_protection: Bool? = none,
) -> Text {
  json.encode(SpeciesBody { name, is_rare, is_protected, lift_protection })
}

pub fn add_site(name: Str, latitude: F64 = 52.0, longitude: F64 = 1.0) -> Int {
  body = json.object().put("name", name).put("latitude", latitude).put("longitude", longitude)
  admin().post("/sites", body.finish()).int_at("id")
}

data Seen is Json { species_id: Int, count: Int?, note: Text? }

pub data NewChecklist {
  site_id: Int,
  species: List<Int> = [],
  date: Text = "2027-03-01",
  is_complete: Bool = true,
  outing_code: Text? = none,
  count_of_each: Int? = none,
  note_on_each: Text? = none,
}

pub fn NewChecklist.body(self) -> Text {
  sightings =
    @species.map(species_id => Seen { species_id, count: @count_of_each, note: @note_on_each })
  json.object()
    .put("site_id", @site_id)
    .put("date", @date)
    .put("is_complete", @is_complete)
    .put("outing_code", @outing_code)
    .put("sightings", sightings)
    .finish()
}

pub fn try_submit(client: TestClient, checklist: NewChecklist) -> Reply {
  client.post("/checklists", checklist.body())
}

pub fn submit(client: TestClient, checklist: NewChecklist) -> Reply {
  reply = try_submit(client, checklist)
  expect reply.status() == 201
  reply
}

pub fn join(client: TestClient, checklist_id: Int, outing_code: Str) -> Reply {
  body = json.object().put("outing_code", outing_code).finish()
  client.put("/checklists/{checklist_id}/outing", body)
}

pub fn correct(client: TestClient, checklist_id: Int, site_id: Int, date: Str) -> Reply {
  body = json.object().put("site_id", site_id).put("date", date).finish()
  client.put("/checklists/{checklist_id}/visit", body)
}

pub fn review(client: TestClient, id: Int, verdict: Str, was: Str = "pending") -> Reply {
  body = json.object().put("verdict", verdict).put("was", was).finish()
  client.post("/sightings/{id}/review", body)
}

// Sends `outings` checklists, each for an outing of its own.
pub fn submit_many(client: TestClient, outings: Int, checklist: NewChecklist) {
  for _ in 0..outings { _ = submit(client, checklist) }
}

// Asks from where `add_site` puts a site by default.
pub fn suggestions(client: TestClient, query: Str = "radius_km=50") -> Reply {
  client.get("/suggestions?latitude=52&longitude=1&{query}")
}

// Returns the items of a list in a reply. Each is read as a reply is, as in `item.text_at("name")`.
pub fn list_at(reply: Reply, path: Str) -> List<Reply> {
  List.filled_by(reply.int_at("{path}.size"), at => {
    Reply { end: reply.end, body: reply.json_at("{path}.{at}") }
  })
}

// Lists the statuses of a checklist's sightings, as "accepted pending".
pub fn statuses(checklist: Reply) -> Text {
  list_at(checklist, "sightings").map(sighting => sighting.text_at("status")).join(" ")
}

// Returns the id of the species' first sighting that has this status.
pub fn sighting_id(species_id: Int, status: Str = "pending") -> Int {
  admin().get("/sightings?status={status}&species_id={species_id}").int_at("items.0.id")
}

// All that's stored of anyone's checklists.
pub fn stored_checklists() -> List<List<Text?>> {
  test_db.rows("""
    select outing::text from outing union all select checklist::text from checklist
    union all select sighting::text from sighting order by 1
    """)
}

// A statement takes none of a test's time, so this stands in for slow ones. For a while, every
// statement on members' records has to wait.
pub fn hold_up_records(span: Duration) {
  lock: sql.Statement = "lock table outing, checklist, sighting, listed_species"
  var connection = test_db.of_scene()
  connection.idle_transaction_timeout = none
  with db.Pool = db.new_pool(), db.Db = take connection {
    db.transaction_no_retry(tx => {
      tx.execute(lock)
      _ = tx.one<Int>("select 1")
      wait(span)
    })
  }
}
