// The news in a search with `recent_days`.
import keys { KeyChecks }
import server/scenarios
import ./helpers {
  NewChecklist, add_reviewer, add_site, add_species, admin, list_at, review, sighting_id, submit,
  submit_many, suggestions, test_keys,
}
import ./two_sites {
  chances, diver, news, site_a, site_b, vagrant, with_anns_checklist, with_old_vagrant,
}

with scenarios
with Keys, KeyChecks = test_keys()

test "an incomplete checklist is news, and changes no chance or one-off" {
  with_old_vagrant(region => {
    partial = NewChecklist {
      site_id: site_a,
      date: "2026-01-03",
      species: [vagrant],
      is_complete: false,
    }

    _ = submit(region.bo, partial)
    region.outing(site_a, "2026-01-03")
    shared = NewChecklist { site_id: site_a, date: "2026-01-04" }
    code = submit(region.bo, shared).text_at("outing_code")
    _ = submit(admin(), NewChecklist { ..shared, outing_code: code })

    // Neither of these is a miss.
    _ = submit(region.bo, NewChecklist { ..shared, is_complete: false })
    region.outing(site_a, "2026-01-08")

    expect chances(region.search()) == ["B Diver 0.7143"]
    expect news(region.search()) == ["Diver 2026-01-06 B 0", "Vagrant 2026-01-03 A 1"]
  })
}

test "news may be of an unknown site, and names the nearest on the latest day" {
  with_old_vagrant(region => {
    submit_many(region.bo, 2, NewChecklist {
      site_id: add_site("C"),
      date: "2026-01-06",
      species: [diver],
    })

    advice = region.search()
    expect advice.text_at("sites.0.name") == "C" and advice.text_at("sites.0.status") == "unknown"
    expect chances(advice) == ["B Diver 0.7143"]
    expect news(advice) == ["Diver 2026-01-06 C 0"]

    region.outing(site_b, "2026-01-07", [diver])
    expect news(region.search()) == ["Diver 2026-01-07 B 0"]
    expect news(suggestions(region.cy, "radius_km=20&date=2026-01-07&recent_days=7"))
      == ["Diver 2026-01-06 C 0"]
  })
}

test "a pending bird is news to nobody, and a protected one only to reviewers" {
  with_old_vagrant(region => {
    (rare, owl) = (add_species("Hoopoe", is_rare: true), add_species("Owl", is_protected: true))
    region.outing(site_b, "2026-01-07", [rare, owl])
    rae = add_reviewer("rae")
    owl_sighting = rae.get("/sightings?species_id={owl}").int_at("items.0.id")
    expect review(rae, owl_sighting, "confirmed").status() == 204

    advice = region.search()
    expect chances(advice) == ["B Diver 0.5263"] and news(advice) == ["Diver 2026-01-06 B 1"]
    expect not advice.contains("Hoopoe") and not advice.contains("Owl")

    raes = suggestions(rae, "radius_km=50&date=2026-01-07&recent_days=7")
    expect chances(raes) == ["B Diver 0.5263", "B Owl 0.2632"]
    expect news(raes) == ["Owl 2026-01-07 B 0", "Diver 2026-01-06 B 1"]
    expect raes.json_at("news.0.is_protected") == "true" and not raes.contains("Hoopoe")
  })
}

test "a report that's waiting for a reviewer is a miss, until it's confirmed" {
  with_anns_checklist(bird: "Harrier", region => {
    (rae, hoopoe) = (add_reviewer("rae"), add_species("Hoopoe", is_rare: true))
    region.outing(site_b, "2026-01-01", [hoopoe])
    expect review(rae, sighting_id(hoopoe), "confirmed").status() == 204
    for day in 4..=6 { region.outing(site_b, "2026-01-0{day}", [hoopoe]) }
    expect chances(region.search()) == ["A Harrier 0.5", "B Hoopoe 0.2"]
    expect news(region.search()) == ["Harrier 2026-01-05 A 0", "Hoopoe 2026-01-01 B 3"]

    latest = list_at(rae.get("/sightings"), "items")[2]
    expect latest.text_at("date") == "2026-01-06"
    expect review(rae, latest.int_at("id"), "confirmed").status() == 204
    expect chances(region.search()) == ["A Harrier 0.5", "B Hoopoe 0.4"]
    expect news(region.search()) == ["Hoopoe 2026-01-06 B 0", "Harrier 2026-01-05 A 0"]
  })
}
