// A request that works for each of the server's routes, for tests of what has to hold on all of
// them.
import json { Json }
import server/scenarios { Call, TestClient }
import server/test_db
import ./helpers {
  NewChecklist, add_member, add_site, add_species, species_body, submit, with_keys,
}

// Call this first. Bo is account 2, and his sighting, which is number 1, waits for a reviewer.
pub fn add_sample_rows() {
  (bo, site_id) = (add_member("bo"), add_site("Wood"))
  _ = submit(bo, NewChecklist { site_id, species: [add_species("Hoopoe", is_rare: true)] })
}

// The client has to be an admin. This gives them the records that the request needs, and
// their checklist is far longer than any of the requests. Only the request itself has the `keys`.
pub fn sample_request(client: TestClient, method: Str, pattern: Str, keys: [Text] = []) -> Call {
  long = NewChecklist { site_id: 1, species: [1], note_on_each: "🐦".repeat(1000) }
  own_checklist = submit(client, long).int_at("id")
  expect client.post("/life-list", `{"species_ids":[1]}`).status() == 204
  id = if pattern.starts_with("/checklists") {
    own_checklist
  } else if pattern.starts_with("/accounts") {
    2
  } else {
    1
  }

  path = pattern
    .replace(":id", "{id}")
    .replace(":species_id", "1")
    .replace("/suggestions", "/suggestions?latitude=52&longitude=1&radius_km=50")
  with_keys(client, keys)
    .new_request(method, path, if method == "GET" { "" } else { body_for("{method} {pattern}") })
}

fn body_for(route: Str) -> Text {
  match route {
    "POST /accounts" => `{"name":"mole","role":"admin"}`
    "PUT /accounts/:id/role" => `{"role":"reviewer"}`
    "POST /species" => species_body("Dodo")
    "PUT /species/:id" => species_body("Roller", is_rare: true)
    "POST /sites" | "PUT /sites/:id" => `{"name":"Nest","latitude":52,"longitude":1}`
    "POST /sightings/:id/review" => `{"verdict":"confirmed"}`
    "POST /checklists" => NewChecklist { site_id: 1 }.body()
    "PUT /checklists/:id/outing" => {
      bos_code = test_db.rows("select code from outing where id = 1")[0][0]
      json.object().put("outing_code", bos_code).finish()
    }
    "PUT /checklists/:id/visit" => `{"site_id":1,"date":"2027-02-28"}`
    "POST /life-list" => `{"species_ids":[1]}`
    "POST /accounts/:id/token" | "DELETE /checklists/:id" | "DELETE /life-list/:species_id" => "\{}"
    else => panic("add a body for {route}")
  }
}
