import keys { KeyChecks }
import server/access_test { Customer }
import server/request_search
import server/scenarios { TestClient }
import server/two_worlds
import ./helpers {
  NewChecklist, add_member, add_reviewer, add_site, add_species, admin, correct, join, review,
  species_body, submit, submit_many, suggestions, test_keys, with_server,
}

with scenarios
with Keys, KeyChecks = test_keys()

// Returns what a member is told when they probe for the species at the site.
fn probe(member: TestClient, site_id: Int, species_id: Int) -> List<Text> {
  sent = submit(member, NewChecklist { site_id, species: [species_id] })
  expect member.delete("/checklists/{sent.int_at("id")}").status() == 204
  reads = ["/species", "/sites", "/life-list", "/checklists"].map(path => member.get(path).body)
  reads + [sent.json_at("sightings"), suggestions(member).body]
}

test "a member can't tell whether someone else has seen a protected species" {
  with_server(() => {
    (ann, bo) = (add_member("ann"), add_member("bo"))
    (wren, owl) = (add_species("Wren"), add_species("Owl", is_protected: true))
    (marsh, wood) = (add_site("Marsh"), add_site("Wood", 52.1))
    submit_many(bo, 15, NewChecklist { site_id: marsh, species: [wren] })
    submit_many(bo, 4, NewChecklist { site_id: wood })

    // This is the wood's fifth outing and the area's twentieth, so it tips both over their limits.
    without_owl = submit(bo, NewChecklist { site_id: wood }).int_at("id")
    expected = probe(ann, wood, owl)
    expect bo.delete("/checklists/{without_owl}").status() == 204
    expect probe(ann, wood, owl) != expected

    _ = submit(bo, NewChecklist { site_id: wood, species: [owl] })
    id = admin().get("/sightings").int_at("items.0.id")
    expect probe(ann, wood, owl) == expected
    for (was, verdict) in [("pending", "rejected"), ("rejected", "confirmed")] {
      expect review(admin(), id, verdict, was).status() == 204
      expect probe(ann, wood, owl) == expected
    }

    expect suggestions(admin()).contains("Owl")
  })
}

// This finds each route by itself, including any that's added later. It tries each id and word of
// the scene in each input, so a larger scene would take much longer.
test "no route tells a member of a protected sighting" {
  set_time_limit(10m)
  two_worlds.run(with_server, worlds => {
    (ann, bo) = (add_member("ann"), add_member("bo"))
    (site_id, owl) = (add_site("Wood"), add_species("Owl", is_protected: true))
    submit_many(bo, 3, NewChecklist { site_id })
    with_owl = worlds.secretly_either(
      owner: bo,
      outsiders: [ann],
      () => {
        sent = submit(bo, NewChecklist { site_id, species: [owl] })
        expect review(admin(), 1, "confirmed").status() == 204
        sent
      },
      () => submit(bo, NewChecklist { site_id }),
    )

    // Ann's is the fifth outing, so the site is known until she joins Bo's.
    id = submit(ann, NewChecklist { site_id }).int_at("id")
    expect suggestions(ann).text_at("sites.0.status") == "known"
    expect suggestions(ann, "radius_km=50&recent_days=7").json_at("news") == "[]"
    expect join(ann, id, with_owl.text_at("outing_code")).status() == 200
    _ = submit(ann, NewChecklist { site_id })
  })
}

test "a new protection hides old sightings from members, but not from reviewers" {
  with_server(() => {
    (ann, bo, rae) = (add_member("ann"), add_member("bo"), add_reviewer("rae"))
    (site_id, owl) = (add_site("Wood"), add_species("Owl"))
    submit_many(bo, 5, NewChecklist { site_id, species: [owl] })
    expect suggestions(ann).text_at("suggestions.0.species.0.name") == "Owl"

    expect admin().put("/species/{owl}", species_body("Owl", is_protected: true)).status() == 200
    expect suggestions(ann).int_at("suggestions.size") == 0 and not suggestions(ann).contains("Owl")
    expect suggestions(ann).json_at("sites.0.expected_new_species") == "0"
    expect suggestions(rae).json_at("suggestions.0.species.0.is_protected") == "true"

    expect admin().put("/accounts/4/role", `{"role":"member"}`).status() == 204
    expect suggestions(rae).body == suggestions(ann).body
  })
}

fn with_catalog(scene: fn()) {
  with_server(() => {
    _ = (add_site("Marsh"), add_species("Hoopoe", is_rare: true), add_species("Wren"))
    scene()
  })
}

// Each customer is one member, who has used each of a member's routes.
fn set_up_member(name: Str) -> Customer {
  (member, reviewer) = (add_member(name), add_reviewer("reviewer"))
  for is_complete in [true, false] {
    sent = submit(member, NewChecklist {
      site_id: 1,
      species: [1],
      is_complete,
      count_of_each: 2,
      note_on_each: "{name}'s note",
    })

    expect join(member, sent.int_at("id"), sent.text_at("outing_code")).status() == 200
    expect correct(member, sent.int_at("id"), 1, "2027-02-28").status() == 200
  }

  id = reviewer.get("/sightings").int_at("items.0.id")
  _ = review(reviewer, id, "rejected")
  _ = review(reviewer, id, "confirmed", was: "rejected")
  _ = member.post("/life-list", `{"species_ids":[1]}`)
  _ = member.get("/checklists?after={member.get("/checklists?limit=1").text_at("next")}")
  _ = suggestions(member)
  _ = admin().put("/species/2", species_body("Wren", lift_protection: true))
  Customer {
    people: [member],
    staff: [admin(), reviewer],
    staff_only: [
      "/accounts/*", "/sightings/*", "POST /species", "PUT /species/:id", "POST /sites",
      "PUT /sites/:id",
    ],
    refused: [(reviewer, "/accounts/*"), (reviewer, "POST PUT PATCH DELETE /species/*")],
  }
}

// This finds each route by itself, including any that's added later.
test "each route keeps members apart" {
  set_time_limit(5m)
  access_test.run(with_catalog, set_up_member, [
    :shared("GET /species"),
    :shared("GET /sites"),
    :shared_input("POST /checklists", "outing_code"),  // Whoever is given a code may use it.
    :shared_input("PUT /checklists/:id/outing", "outing_code"),
    :shared_reply("GET /suggestions"),  // It counts everyone's checklists.
  ])
}

test "no sequence of requests gets a 500" (seed: request_search.Seed) {
  set_time_limit(5m)
  request_search.run(with_catalog, seed, set_up_member)
}
