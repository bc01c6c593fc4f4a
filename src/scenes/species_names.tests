// The white space that a species' name may have.
import keys { KeyChecks }
import server/scenarios
import ./helpers { add_species, admin, species_body, test_keys, with_server }

with scenarios
with Keys, KeyChecks = test_keys()

test "a stray space doesn't make an unprotected twin of a protected bird" {
  with_server(() => {
    (harrier, _) = (add_species("Harrier"), add_species("Barn Owl", is_protected: true))
    before = admin().get("/species").body
    for name in [
      "Barn Owl ",
      " Barn Owl",
      "Barn Owl\n",
      "Barn  Owl",
      "Barn\tOwl",
      "Barn\u{a0}Owl",
      " ",
    ] {
      expect admin().post("/species", species_body(name)).status() == 400
      expect admin().put("/species/{harrier}", species_body(name)).status() == 400
    }

    expect admin().post("/species", species_body("barn owl")).status() == 409
    expect admin().put("/species/{harrier}", species_body("barn owl")).status() == 409
    expect admin().get("/species").body == before
    for name in ["Rüppell's Warbler", "Black-tailed Godwit"] {
      expect admin().post("/species", species_body(name)).status() == 201
    }
  })
}
