// A species only loses its protection if the request says to lift it.
import keys { KeyChecks }
import server/scenarios { Reply, served_routes }
import ./every_route { add_sample_rows, sample_request }
import ./helpers { admin, species_body, test_keys, with_server }
import ./two_sites { with_history }

with scenarios
with Keys, KeyChecks = test_keys()

// These are about the first species, which is the only one.
fn change(body: Str) -> Reply { admin().put("/species/1", body) }
fn stored() -> Text { admin().get("/species").json_at("items.0") }

fn is_protected() -> Bool {
  admin().get("/species").json_at("items.0.is_protected") == "true"
}

fn is_empty(advice: Reply) -> Bool {
  advice.json_at("suggestions") == "[]" and advice.json_at("news") == "[]"
}

test "a new name that's sent with out-of-date marks doesn't lift a protection" {
  with_history(bird: "Harrier", region => {
    protected = change(species_body("Harrier", is_protected: true))
    expect protected.json_at("is_protected") == "true"

    expect change(species_body("Hen Harrier")).status() == 409
    expect stored() == protected.body and is_empty(region.search())

    expect change(species_body("Hen Harrier", is_protected: true)).status() == 200
    expect is_empty(region.search())
  })
}

test "no route lifts a protection unasked" {
  with_server(() => {
    add_sample_rows()
    expect change(species_body("Hoopoe", is_protected: true)).status() == 200
    for (method, pattern) in served_routes() {
      _ = sample_request(admin(), method, pattern).send()
      expect (method, pattern, is_protected()) == (method, pattern, true)
    }
  })
}
