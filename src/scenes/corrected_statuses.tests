// What a correction does to the statuses of its checklist's sightings.
import keys { KeyChecks }
import server/scenarios
import ./helpers {
  NewChecklist, add_site, add_species, admin, correct, review, sighting_id, species_body, statuses,
  submit, submit_many, test_keys,
}
import ./two_sites { Region, anns_bird, site_a, site_b, with_anns_checklist }

with scenarios
with Keys, KeyChecks = test_keys()

// B's area then has this many complete outings in January, apart from Ann's.
fn Region.watch(self, outings: Int) {
  submit_many(@bo, outings - 10, NewChecklist { site_id: site_b, date: "2025-01-03" })
}

test "a bird that's new to a well-watched area waits for a reviewer, and can't vouch for itself" {
  with_anns_checklist(region => {
    region.watch(19)
    expect statuses(region.correct(site_b, "2026-01-06")) == "accepted"

    _ = submit(region.bo, NewChecklist { site_id: site_b, date: "2025-01-03" })
    expect statuses(region.correct(site_b, "2026-01-06")) == "accepted"
    expect statuses(region.correct(site_a, "2026-01-06")) == "pending"
    advice = region.search()
    expect advice.json_at("missing_species") == "[]" and advice.json_at("news") == "[]"
    expect region.outings() == (6, 15)

    expect review(admin(), sighting_id(anns_bird), "confirmed").status() == 204
    expect region.search().int_at("missing_species.0.reports") == 1
  })
}

test "a bird can't be brought in from a place or a season where nothing is unusual" {
  with_anns_checklist(region => {
    region.watch(20)
    (teal, remote) = (add_species("Teal"), add_site("Remote", 58.0))
    for (site_id, date) in [(remote, "2026-01-06"), (site_b, "2026-07-01")] {
      sent = submit(region.bo, NewChecklist {
        site_id,
        date,
        species: [anns_bird, teal],
        is_complete: each(true, false),
      })

      expect statuses(sent) == "accepted accepted"

      // Ann's diver has made that one usual.
      expect statuses(correct(region.bo, sent.int_at("id"), site_b, "2026-01-06"))
        == "accepted pending"
      expect not region.search().contains("Teal")
    }
  })
}

test "a correction reopens a confirmed rarity, and neither lifts a rejection nor ends a wait" {
  with_anns_checklist(region => {
    region.watch(20)
    (hoopoe, owl) = (add_species("Hoopoe", is_rare: true), add_species("Owl", is_protected: true))
    (roller, teal, jay) =
      (add_species("Roller", is_rare: true), add_species("Teal"), add_species("Jay"))
    species = [hoopoe, owl, roller, teal, jay]
    id = submit(region.bo, NewChecklist { site_id: site_a, date: "2026-01-05", species })
      .int_at("id")
    for bird in [hoopoe, owl, teal] {
      expect review(admin(), sighting_id(bird), "confirmed").status() == 204
    }

    expect review(admin(), sighting_id(roller), "rejected").status() == 204
    listed = region.bo.get("/life-list").body
    expect statuses(correct(region.bo, id, site_a, "2026-01-05"))
      == "confirmed confirmed rejected confirmed pending"

    // Nobody has watched in July, so the teal and the jay aren't unusual then.
    expect statuses(correct(region.bo, id, site_a, "2026-07-01"))
      == "pending pending rejected confirmed pending"
    expect statuses(correct(region.bo, id, site_b, "2026-01-06"))
      == "pending pending rejected pending pending"
    expect region.bo.get("/life-list").body == listed
    expect admin().get("/sightings?site_id={site_b}").int_at("items.size") == 4
    expect admin().get("/sightings?site_id={site_a}").int_at("items.size") == 0
  })
}

test "a correction goes by how its species are marked now" {
  with_anns_checklist(region => {
    is_rare = each(true, false)
    marked = species_body("Diver", is_rare, is_protected: not is_rare)
    expect admin().put("/species/{anns_bird}", marked).status() == 200
    expect statuses(region.correct(site_b, "2026-01-06")) == "pending"
  })
}
