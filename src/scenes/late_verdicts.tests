// A verdict misses if its reviewer only saw the checklist's old site and date.
import keys { KeyChecks }
import tasks
import server/scenarios
import ./helpers {
  NewChecklist, add_member, add_reviewer, add_site, add_species, admin, correct, review,
  sighting_id, statuses, stored_checklists, submit, test_keys, with_server,
}
import ./two_sites { Target, anns_bird, news_at_b, site_a, site_b, with_anns_checklist }

with scenarios
with Keys, KeyChecks = test_keys()

test "a reviewer who only saw a sighting at its old site can't make it count at the new one" {
  with_anns_checklist(region => {
    (rae, hoopoe) = (add_reviewer("rae"), add_species("Hoopoe", is_rare: true))
    checklist = NewChecklist { site_id: site_a, date: "2026-01-05", species: [hoopoe] }
    id = submit(region.bo, checklist).int_at("id")
    (seen, was) = (sighting_id(hoopoe), each("pending", "rejected"))
    if was == "rejected" { expect review(rae, seen, "rejected").status() == 204 }

    expect statuses(correct(region.bo, id, site_b, "2026-01-06")) == was
    expect review(rae, seen, "confirmed", was).status() == 404
    expect not region.search().contains("Hoopoe")

    expect review(rae, sighting_id(hoopoe, was), "confirmed", was).status() == 204
    expect region.search().text_at("news.0.name") == "Hoopoe"
  })
}

test "a rejection that was meant for the old site doesn't take an accepted bird off my list" {
  with_anns_checklist(region => {
    (rae, seen) = (add_reviewer("rae"), sighting_id(anns_bird, "accepted"))
    expect region.correct(site_b, "2026-01-06").status() == 200
    for verdict in ["rejected", "confirmed"] {
      expect review(rae, seen, verdict, "accepted").status() == 404
    }

    expect statuses(region.checklist()) == "accepted"
    expect region.ann.get("/life-list").text_at("items.0.name") == "Diver"
    expect region.search().json_at("news") == news_at_b
    expect review(rae, sighting_id(anns_bird, "accepted"), "rejected", "accepted").status() == 204
  })
}

test "a verdict on a confirmed bird misses after a new date, but not after the same one" {
  with_anns_checklist(region => {
    rae = add_reviewer("rae")
    expect review(rae, sighting_id(anns_bird, "accepted"), "confirmed", "accepted").status() == 204
    seen = sighting_id(anns_bird, "confirmed")
    expect statuses(region.correct(site_a, "2026-01-04")) == "confirmed"
    expect review(rae, seen, "rejected", "confirmed").status() == 404

    seen_again = sighting_id(anns_bird, "confirmed")
    expect region.correct(site_a, "2026-01-04").status() == 200
    expect region.correct(99, "2026-01-04").status() == 400
    expect review(rae, seen_again, "rejected", "confirmed").status() == 204
  })
}

test "a verdict lands exactly if its checklist hasn't moved since it was listed" {
  // Each says whether the checklist has a companion then. The second may take it back where it was.
  attempts = [(each(Target.all), each(false, true)), (each(Target.all), false)]
  verdict = each("confirmed", "rejected")
  with_anns_checklist(region => {
    all_statuses = ["accepted", "pending", "confirmed", "rejected"]
    species = all_statuses.map(status => add_species(status, is_rare: status == "pending"))
    var at = Target.as_sent, has_moved = false
    id = submit(region.bo, NewChecklist { site_id: at.site_id, date: at.date, species })
      .int_at("id")
    for i in 2..4 {
      _ = review(admin(), sighting_id(species[i], "accepted"), all_statuses[i], "accepted")
    }

    listed = List.filled_by(4, i => sighting_id(species[i], all_statuses[i]))
    for (target, is_shared) in attempts {
      outing_code = region.bo.get("/checklists/{id}").text_at("outing_code")
      along = NewChecklist { site_id: at.site_id, date: at.date, outing_code }
      companion = if is_shared { some(submit(region.cy, along).int_at("id")) } else { none }
      if correct(region.bo, id, target.site_id, target.date).status() == 200 and target != at {
        at = target
        has_moved = true
      }

      if companion is some(other) {
        expect region.cy.delete("/checklists/{other}").status() == 204
      }
    }

    for i, was in all_statuses {
      before = stored_checklists()
      expect review(admin(), listed[i], verdict, was).status() == if has_moved { 404 } else { 204 }
      if has_moved {
        expect stored_checklists() == before
        expect review(admin(), sighting_id(species[i], was), verdict, was).status() == 204
      }
    }
  })
}

// ## Races

test "a verdict that races a correction doesn't count at the new site" {
  with_anns_checklist(region => {
    (rae, hoopoe) = (add_reviewer("rae"), add_species("Hoopoe", is_rare: true))
    id = submit(region.bo, NewChecklist { site_id: site_a, species: [hoopoe] }).int_at("id")
    seen = sighting_id(hoopoe)
    answers = simulate(only: [], () => tasks.map_index(2, i => {
      if i == 0 {
        review(rae, seen, "confirmed").status()
      } else {
        correct(region.bo, id, site_b, "2026-01-06").status()
      }
    }))

    expect answers == [204, 200] or answers == [404, 200]
    expect statuses(region.bo.get("/checklists/{id}")) == "pending"
  })
}

test "a rejection that races a correction either comes first or misses" {
  with_server(() => {
    (ann, site_id) = (add_member("ann"), add_site("A"))
    id = submit(ann, NewChecklist { site_id, species: [add_species("Diver")] }).int_at("id")
    seen = sighting_id(anns_bird, "accepted")
    replies = simulate(only: [], () => tasks.map_index(2, i => {
      if i == 0 {
        review(admin(), seen, "rejected", "accepted")
      } else {
        correct(ann, id, site_id, "2026-01-06")
      }
    }))

    outcome = (replies[0].status(), statuses(replies[1]))
    expect outcome == (204, "rejected") or outcome == (404, "accepted")
    expect ann.get("/checklists/{id}").body == replies[1].body
  })
}
