import keys { KeyChecks }
import server/scenarios { TestClient }
import ./helpers {
  NewChecklist, add_member, add_site, add_species, admin, list_at, review, submit, test_keys,
  with_server,
}

with scenarios
with Keys, KeyChecks = test_keys()

fn names(client: TestClient) -> Text {
  list_at(client.get("/life-list"), "items").map(entry => entry.text_at("name")).join(" ")
}

test "the list follows a member's own checklists, complete or not" {
  with_server(() => {
    (ann, bo, site_id) = (add_member("ann"), add_member("bo"), add_site("Marsh"))
    (wren, teal, hoopoe) = (add_species("Wren"), add_species("Teal"), add_species("Hoopoe", true))
    code = submit(ann, NewChecklist { site_id, species: [hoopoe] }).text_at("outing_code")
    _ = submit(ann, NewChecklist { site_id, species: [wren], is_complete: false })
    _ = submit(bo, NewChecklist { site_id, species: [teal], outing_code: code })
    expect names(ann) == "Wren Hoopoe" and names(bo) == "Teal"

    expect review(admin(), 1, "rejected").status() == 204
    expect names(ann) == "Wren"
    expect ann.delete("/checklists/2").status() == 204
    expect names(ann) == ""
  })
}

test "species can be added and removed by hand" {
  with_server(() => {
    (ann, bo, site_id) = (add_member("ann"), add_member("bo"), add_site("Marsh"))
    (wren, _) = (add_species("Wren"), add_species("Teal"))
    expect ann.post("/life-list", `{"species_ids":[1,99]}`).status() == 400
    expect ann.post("/life-list", `{"species_ids":[]}`).status() == 204
    expect names(ann) == ""

    for _ in 0..2 {
      expect ann.post("/life-list", `{"species_ids":[2,1,2]}`).status() == 204
    }

    _ = submit(ann, NewChecklist { site_id, species: [wren] })
    expect names(ann) == "Wren Teal" and names(bo) == ""
    expect ann.get("/life-list").json_at("items.0.is_on_checklist") == "true"
    expect ann.get("/life-list").json_at("items.1.is_on_checklist") == "false"

    expect bo.delete("/life-list/1").status() == 404
    for id in [1, 2] { expect ann.delete("/life-list/{id}").status() == 204 }
    expect names(ann) == "Wren"
  })
}
