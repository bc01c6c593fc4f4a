// A species only loses its protection if the request says to lift it.
import keys { KeyChecks }
import tasks
import server/scenarios { Reply, served_routes }
import ./every_route { add_sample_rows, sample_request }
import ./helpers { add_species, admin, species_body, test_keys, with_keys, with_server }
import ./two_sites { has_nothing_to_offer, with_anns_checklist }

with scenarios
with Keys, KeyChecks = test_keys()

// These are about the first species, which is the only one.
fn change(body: Str) -> Reply { admin().put("/species/1", body) }
fn stored() -> Text { admin().get("/species").json_at("items.0") }

fn is_protected() -> Bool {
  admin().get("/species").json_at("items.0.is_protected") == "true"
}

test "a new name that's sent with out-of-date marks doesn't lift a protection" {
  with_anns_checklist(bird: "Harrier", region => {
    protected = change(species_body("Harrier", is_protected: true))
    expect protected.json_at("is_protected") == "true"

    for lift_protection in [none, some(false)] {
      refusal = change(species_body("Hen Harrier", each(false, true), false, lift_protection))
      expect refusal.status() == 409 and refusal.text_at("code") == "protected_species"
      expect stored() == protected.body and has_nothing_to_offer(region.search())
    }

    expect change(species_body("Hen Harrier", is_protected: true)).status() == 200
    expect has_nothing_to_offer(region.search())
  })
}

test "a protection is lifted on request, and that field makes no other difference" {
  with_anns_checklist(bird: "Harrier", region => {
    at_first = region.search()
    expect at_first.text_at("news.0.name") == "Harrier"
    expect change(species_body("Harrier", is_protected: true)).status() == 200
    for lift_protection in [some(true), some(true), none] {
      expect change(species_body("Harrier", false, false, lift_protection)).status() == 200
      expect region.search().body == at_first.body
    }

    for _ in 0..2 {
      kept = change(species_body("Harrier", is_protected: true, lift_protection: true))
      expect kept.status() == 200 and is_protected() and has_nothing_to_offer(region.search())
    }

    new = species_body("Dodo", lift_protection: each(true, false))
    expect admin().post("/species", new).status() == 400
  })
}

test "a lift that's repeated under its key doesn't undo a later protection" {
  with_server(() => {
    _ = add_species("Harrier", is_protected: each(true, false))
    lift = with_keys(admin(), ["k"])
      .new_request("PUT", "/species/1", species_body("Harrier", lift_protection: true))
    expect lift.send().status() == 200 and not is_protected()
    expect change(species_body("Harrier", is_protected: true)).status() == 200
    expect lift.send().status() == 200 and is_protected()
  })
}

test "a mark of rarity is replaced by whatever is sent" {
  with_server(() => {
    _ = add_species("Harrier", is_rare: true, is_protected: true)
    expect change(species_body("Harrier", is_protected: true)).status() == 200
    expect stored() == `{"id":1,"name":"Harrier","is_rare":false,"is_protected":true}`
  })
}

test "a request that's refused for its name lifts nothing" {
  with_server(() => {
    _ = (add_species("Harrier", is_protected: true), add_species("Wren"))
    expect change(species_body("wren", lift_protection: true)).status() == 409
    expect change(species_body("Har\u{0}rier", lift_protection: true)).status() == 400
    expect is_protected()
  })
}

test "a protection outlasts a new name that races it" {
  with_server(() => {
    _ = add_species("Harrier")
    bodies = [species_body("Harrier", is_protected: true), species_body("Hen Harrier")]
    statuses = simulate(only: [], () => tasks.map_index(2, i => change(bodies[i]).status()))
    expect statuses == [200, 200] or statuses == [200, 409]
    expect stored() == `{"id":1,"name":"Harrier","is_rare":false,"is_protected":true}`
  })
}

test "no route lifts a protection unasked" {
  with_server(() => {
    add_sample_rows()
    expect change(species_body("Hoopoe", is_protected: true)).status() == 200
    for (method, pattern) in served_routes() {
      _ = sample_request(admin(), method, pattern).send()
      expect (method, pattern, is_protected()) == (method, pattern, true)
    }
  })
}
