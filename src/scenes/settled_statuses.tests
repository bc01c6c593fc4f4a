// A sighting's status is decided when it's sent. These changes don't reach back to it.
import keys { KeyChecks }
import server/scenarios
import ./helpers {
  NewChecklist, add_reviewer, admin, list_at, review, sighting_id, species_body, statuses, submit,
  test_keys,
}
import ./two_sites {
  Region, anns_bird, anns_checklist, chances, has_nothing_to_offer, news, site_a, site_b,
  with_anns_checklist,
}

with scenarios
with Keys, KeyChecks = test_keys()

// Gives the scene the body of the search that it starts with.
fn with_harrier(scene: fn(Region, Str)) {
  with_anns_checklist(bird: "Harrier", region => {
    advice = region.search()
    expect chances(advice) == ["A Harrier 0.5"] and news(advice) == ["Harrier 2026-01-05 A 0"]
    scene(region, advice.body)
  })
}

test "marking a species rare only holds the sightings that are sent afterward" {
  with_harrier((region, at_first) => {
    marked = species_body("Harrier", is_rare: true)
    expect admin().put("/species/{anns_bird}", marked).status() == 200
    expect statuses(region.checklist()) == "accepted" and region.search().body == at_first

    later = NewChecklist { site_id: site_b, date: "2026-01-06", species: [anns_bird] }
    expect statuses(submit(region.bo, later)) == "pending"
    expect news(region.search()) == ["Harrier 2026-01-05 A 0"]
  })
}

test "a rejection doesn't outlast its checklist" {
  with_harrier((region, at_first) => {
    id = sighting_id(anns_bird, "accepted")
    expect review(add_reviewer("rae"), id, "rejected", was: "accepted").status() == 204
    expect region.ann.get("/life-list").json_at("items") == "[]"
    expect has_nothing_to_offer(region.search())

    expect region.ann.delete("/checklists/{anns_checklist}").status() == 204
    again = NewChecklist { site_id: site_a, date: "2026-01-05", species: [anns_bird] }
    expect statuses(submit(region.ann, again)) == "accepted" and region.search().body == at_first
  })
}

test "a site's history moves with it, and none of its sightings is reopened" {
  with_harrier((region, at_first) => {
    (rae, checklist) = (add_reviewer("rae"), region.checklist().body)
    expect rae.put("/sites/{site_a}", `{"name":"A","latitude":58,"longitude":1}`).status() == 200
    advice = region.search()
    expect list_at(advice, "sites").map(site => site.text_at("name")) == ["B"]
    expect has_nothing_to_offer(advice) and region.checklist().body == checklist

    expect rae.put("/sites/{site_a}", `{"name":"A","latitude":52.1,"longitude":1}`).status() == 200
    expect region.search().body == at_first
  })
}
