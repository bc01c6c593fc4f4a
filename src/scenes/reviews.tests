import keys { KeyChecks }
import tasks
import server/scenarios
import ./helpers {
  Visit, add_member, add_reviewer, add_site, add_species, admin, review, submit, test_keys,
  with_server,
}

with scenarios
with Keys, KeyChecks = test_keys()

test "rare and protected species wait for a reviewer" {
  with_server(() => {
    (ann, rae, site_id) = (add_member("ann"), add_reviewer("rae"), add_site("Marsh"))
    species = [
      add_species("Wren"),
      add_species("Hoopoe", is_rare: true),
      add_species("Owl", is_protected: true),
    ]
    _ = submit(ann, Visit { site_id, species })
    expect rae.get("/sightings").int_at("items.size") == 2
    expect rae.get("/sightings?species_id=3").text_at("items.0.species") == "Owl"
    expect rae.get("/sightings?site_id=9").int_at("items.size") == 0

    expect ann.get("/sightings").status() == 403 and review(ann, 2, "confirmed").status() == 403
    expect review(rae, 2, "confirmed").status() == 204
      and review(rae, 3, "rejected").status() == 204
    expect review(rae, 9, "confirmed").status() == 404

    checklist = ann.get("/checklists/1")
    for at, status in ["accepted", "confirmed", "rejected"] {
      expect checklist.text_at("sightings.{at}.status") == status
    }

    expect rae.get("/sightings").int_at("items.size") == 0
    expect rae.get("/sightings?status=confirmed").int_at("items.0.reviewer_id") == 3
  })
}

test "nobody reviews a sighting from an outing that they were on" {
  with_server(() => {
    (rae, sam, site_id) = (add_reviewer("rae"), add_reviewer("sam"), add_site("Marsh"))
    sent = submit(rae, Visit { site_id, species: [add_species("Hoopoe", is_rare: true)] })
    _ = submit(sam, Visit { site_id, outing_code: sent.text_at("outing_code") })
    for client in [rae, sam] { expect review(client, 1, "confirmed").contains("own_outing") }
    expect review(admin(), 1, "confirmed").status() == 204
  })
}

test "of two verdicts at once only one is saved, and it can be overruled knowingly" {
  with_server(() => {
    reviewers = [add_reviewer("rae"), add_reviewer("sam")]
    (ann, verdicts) = (add_member("ann"), ["confirmed", "rejected"])
    _ = submit(ann, Visit { site_id: add_site("Marsh"), species: [add_species("Hoopoe", true)] })
    statuses = tasks.map_index(2, i => review(reviewers[i], 1, verdicts[i]).status())
    expect statuses.sorted() == [204, 409]

    (winner, loser) = if statuses[0] == 204 { (0, 1) } else { (1, 0) }
    expect ann.get("/checklists/1").text_at("sightings.0.status") == verdicts[winner]
    expect review(reviewers[loser], 1, verdicts[loser], was: verdicts[winner]).status() == 204
    expect ann.get("/checklists/1").text_at("sightings.0.status") == verdicts[loser]
  })
}
