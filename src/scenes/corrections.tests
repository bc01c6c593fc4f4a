// Where a correction leaves a checklist and its outing, and which corrections are refused.
import keys { KeyChecks }
import tasks
import server/scenarios
import server/test_db
import ./helpers {
  NewChecklist, add_reviewer, admin, correct, join, stored_checklists, submit, test_keys,
  try_submit, with_keys,
}
import ./two_sites { anns_checklist, news_at_b, site_a, site_b, with_anns_checklist }

with scenarios
with Keys, KeyChecks = test_keys()

test "a corrected checklist belongs to its new site and date alone" {
  with_anns_checklist(region => {
    (at_first, first_code) = (region.search(), region.outing_code())
    expect at_first.int_at("suggestions.size") == 1 and region.outings() == (6, 5)
    expect at_first.text_at("suggestions.0.name") == "A"
    expect at_first.json_at("suggestions.0.species.0.chance") == "0.5"

    reply = region.correct(site_b, "2026-01-06")
    code = reply.text_at("outing_code")
    summary = `{"id":11,"site_id":2,"date":"2026-01-06","is_complete":true,"outing_code":"` + code
    expect reply.status() == 200 and code != first_code
    expect reply.body
      == summary
        + `","sightings":[{"species_id":1,"name":"Diver","count":2,"note":"off the point",`
        + `"status":"accepted"}]}`
    expect region.checklist().body == reply.body
    expect region.ann.get("/checklists").json_at("items") == "[" + summary + `"}]`

    advice = region.search()
    expect advice.int_at("suggestions.size") == 1 and region.outings() == (5, 6)
    expect advice.text_at("suggestions.0.name") == "B" and advice.json_at("news") == news_at_b
    expect advice.json_at("suggestions.0.species.0.rate") == "0.1667"
    expect advice.json_at("suggestions.0.species.0.chance") == "0.5"

    accepted = add_reviewer("rae").get("/sightings?status=accepted")
    expect accepted.int_at("items.size") == 1
    expect ["species", "site", "date"].map(field => accepted.text_at("items.0.{field}"))
      == ["Diver", "B", "2026-01-06"]
  })
}

test "the old code stops working, and the new one can be shared" {
  with_anns_checklist(region => {
    as_it_was = region.along_with_ann()
    code = region.correct(site_b, "2026-01-06").text_at("outing_code")
    expect try_submit(region.bo, as_it_was).status() == 400
    _ = submit(region.bo, NewChecklist { site_id: site_b, date: "2026-01-06", outing_code: code })
    expect region.outings() == (5, 6)
  })
}

test "a new date may be in another year, or another season" {
  with_anns_checklist(region => {
    listed = region.ann.get("/life-list")
    expect listed.text_at("items.0.name") == "Diver"

    expect region.correct(site_a, "2025-01-05").status() == 200
    advice = region.search()
    expect region.outings() == (6, 5) and advice.json_at("news") == "[]"
    expect advice.json_at("suggestions.0.species.0.chance") == "0.1667"
    expect advice.text_at("suggestions.0.species.0.last_reported") == "2025-01-05"
    expect region.ann.get("/life-list").body == listed.body

    expect region.correct(site_a, "2025-06-05").status() == 200
    expect region.outings() == (5, 5) and region.search().json_at("suggestions") == "[]"
    expect region.ann.get("/life-list").body == listed.body
  })
}

test "a corrected checklist can join its companion's outing" {
  with_anns_checklist(region => {
    code =
      submit(region.bo, NewChecklist { site_id: site_a, date: "2026-01-04" }).text_at("outing_code")
    expect join(region.ann, anns_checklist, code).status() == 409
    expect region.correct(site_a, "2026-01-04").status() == 200 and region.outings() == (7, 5)
    expect join(region.ann, anns_checklist, code).status() == 200 and region.outings() == (6, 5)
  })
}

test "a shared checklist can't be corrected, except to what it is" {
  with_anns_checklist(region => {
    along = region.along_with_ann()
    bos = submit(region.bo, NewChecklist { ..along, is_complete: each(true, false) }).int_at("id")
    (before, first_code) = (stored_checklists(), region.outing_code())
    for (member, id) in [(region.ann, anns_checklist), (region.bo, bos)] {
      refusal = correct(member, id, site_b, "2026-01-06")
      expect refusal.status() == 409 and refusal.contains("shared_outing")
      expect correct(member, id, site_a, "2026-01-05").text_at("outing_code") == first_code
      expect stored_checklists() == before
    }

    // Once its companion has gone, it leaves nobody behind.
    expect region.bo.delete("/checklists/{bos}").status() == 204
    expect region.correct(site_b, "2026-01-06").status() == 200
  })
}

test "an incomplete checklist stays incomplete, and its news moves" {
  with_anns_checklist(false, region => {
    expect region.correct(site_b, "2026-01-06").json_at("is_complete") == "false"
    expect region.outings() == (5, 5) and region.search().json_at("suggestions") == "[]"
    expect region.search().json_at("news") == news_at_b
  })
}

test "a correction that's refused changes nothing" {
  with_anns_checklist(region => {
    (before, checklist, advice) =
      (stored_checklists(), region.checklist().body, region.search().body)
    for (site_id, date) in [
      (99, "2026-01-06"),
      (site_b, "2027-03-04"),
      (site_b, "2026-02-30"),
      (site_b, "0000-01-01"),
      (99, "2027-03-04"),
    ] {
      refusal = region.correct(site_id, date)
      expect refusal.status() == 400
      expect refusal.body == try_submit(region.ann, NewChecklist { site_id, date }).body
    }

    for body in [`{"site_id":2}`, `{"date":"2026-01-06"}`] {
      expect region.ann.put("/checklists/{anns_checklist}/visit", body).status() == 400
    }

    for other in [region.bo, add_reviewer("rae"), admin()] {
      expect correct(other, anns_checklist, site_b, "2026-01-06").status() == 404
      expect correct(other, anns_checklist, site_a, "2026-01-05").status() == 404
      expect correct(other, anns_checklist, site_a, "2026-02-30").status() == 400
    }

    expect correct(region.ann, 99, site_b, "2026-01-06").status() == 404
    expect stored_checklists() == before
    expect region.checklist().body == checklist and region.search().body == advice
  })
}

test "a correction is refused for its body, then its key, its member, its date and its companions" {
  with_anns_checklist(region => {
    at_first = region.checklist().body
    _ = submit(region.bo, region.along_with_ann())
    with_empty_key = with_keys(region.bo, [""])
    unreadable = correct(with_empty_key, anns_checklist, site_b, "2026-02-30")
    expect unreadable.status() == 400 and unreadable.text_at("field") == "date"
    odd = correct(with_empty_key, anns_checklist, site_b, "2099-01-01")
    expect odd.status() == 400 and odd.text_at("code") == "odd_key"
    expect correct(region.bo, anns_checklist, site_b, "2099-01-01").status() == 404

    early = region.correct(site_b, "2099-01-01")
    expect early.status() == 400 and early.text_at("code") == "future_date"
    shared = region.correct(site_b, "2026-01-06")
    expect shared.status() == 409 and shared.text_at("code") == "shared_outing"
    expect region.checklist().body == at_first
  })
}

test "the site and the date that a checklist has change nothing, but a new site alone does" {
  with_anns_checklist(region => {
    (before, first_code) = (stored_checklists(), region.outing_code())
    same = region.correct(site_a, "2026-01-05")
    expect same.status() == 200
      and same.body == region.checklist().body
      and stored_checklists() == before

    expect region.correct(site_b, "2026-01-05").text_at("outing_code") != first_code
    expect region.outings() == (5, 6)
  })
}

// ## Races

test "a companion who arrives during a correction is neither moved nor left behind" {
  with_anns_checklist(region => {
    along = region.along_with_ann()
    answers = simulate(only: [], () => tasks.map_index(2, i => {
      if i == 0 {
        region.correct(site_b, "2026-01-06").status()
      } else {
        try_submit(region.bo, along).status()
      }
    }))

    expect (answers, region.outings()) == ([200, 400], (5, 6))
      or (answers, region.outings()) == ([409, 201], (6, 5))
  })
}

test "an outing counts once while two corrections of it race a search" {
  with_anns_checklist(region => {
    replies = simulate(only: [], () => tasks.map_index(3, i => match i {
      0 => region.correct(site_b, "2026-01-06")
      1 => region.correct(site_a, "2026-01-04")
      else => region.search()
    }))

    expect replies[0].int_at("site_id") == site_b and replies[1].text_at("date") == "2026-01-04"
    for advice in [replies[2], region.search()] {
      expect advice.int_at("missing_species.0.outings") == 11
      expect advice.int_at("missing_species.0.reports") == 1
    }

    expect test_db.rows("select id from outing").size == 11
  })
}
