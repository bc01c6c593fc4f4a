import keys { KeyChecks }
import server/scenarios
import ./helpers {
  add_member, add_reviewer, add_site, add_species, admin, species_body, test_keys, with_server,
}

with scenarios
with Keys, KeyChecks = test_keys()

test "only admins change species, and members can search them" {
  with_server(() => {
    (ann, rae) = (add_member("ann"), add_reviewer("rae"))
    (_, owl) = (add_species("Wren"), add_species("Barn Owl", is_protected: true))
    for client in [ann, rae] {
      expect client.post("/species", species_body("Dodo")).status() == 403
      expect client.put("/species/{owl}", species_body("Barn Owl")).status() == 403
    }

    expect admin().post("/species", species_body("wren")).status() == 409
    expect admin().put("/species/{owl}", `{"name":"Owl","is_rare":false}`).status() == 400
    expect admin().put("/species/99", species_body("Dodo")).status() == 404
    expect admin().put("/species/{owl}", species_body("Owl", true, true)).status() == 200
    expect ann.get("/species?name=OW").json_at("items")
      == `[{"id":2,"name":"Owl","is_rare":true,"is_protected":true}]`
  })
}

test "only reviewers change sites, which have to be on the globe" {
  with_server(() => {
    (ann, rae) = (add_member("ann"), add_reviewer("rae"))
    (_, id) = (add_site("Wood"), add_site("Marsh"))
    moved = `{"name":"Salt Marsh","latitude":-33.5,"longitude":151.25}`
    expect ann.post("/sites", moved).status() == 403
    expect ann.put("/sites/{id}", moved).status() == 403
    expect rae.post("/sites", moved.replace("-33.5", "-90.1")).status() == 400
    expect rae.post("/sites", moved.replace("151.25", "180.1")).status() == 400
    expect rae.put("/sites/{id}", moved).status() == 200
    expect ann.get("/sites?name=marsh").json_at("items")
      == `[{"id":2,"name":"Salt Marsh","latitude":-33.5,"longitude":151.25}]`
  })
}
