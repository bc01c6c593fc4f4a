// The history that worked cases start from. Sites A and B each have five old outings with no birds,
// and Ann has one recent checklist at A, with the only species.
import server/scenarios { Reply, TestClient }
import ./helpers {
  NewChecklist, add_member, add_site, add_species, correct, submit, submit_many, suggestions,
  with_server,
}

pub const site_a = 1
pub const site_b = 2

// Ann's checklist is `id`. Bo sent the others, and Cy's list is empty.
pub data Region { ann: TestClient, bo: TestClient, cy: TestClient, id: Int, first_code: Text }

pub fn with_history(is_complete: Bool = true, bird: Str = "Diver", scene: fn(Region)) {
  with_server(() => {
    (ann, bo, cy) = (add_member("ann"), add_member("bo"), add_member("cy"))
    species = [add_species(bird)]
    _ = (add_site("A", 52.1), add_site("B", 52.2))
    for site_id in [site_a, site_b] {
      submit_many(bo, 5, NewChecklist { site_id, date: "2025-01-02" })
    }

    sent = submit(ann, NewChecklist {
      site_id: site_a,
      species,
      date: "2026-01-05",
      is_complete,
      count_of_each: 2,
      note_on_each: "off the point",
    })

    scene(Region { ann, bo, cy, id: sent.int_at("id"), first_code: sent.text_at("outing_code") })
  })
}

pub fn Region.correct(self, site_id: Int, date: Str) -> Reply { correct(@ann, @id, site_id, date) }
pub fn Region.checklist(self) -> Reply { @ann.get("/checklists/{@id}") }

pub fn Region.search(self) -> Reply {
  suggestions(@cy, "radius_km=50&date=2026-01-07&recent_days=7")
}
