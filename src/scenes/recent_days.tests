// How a search with `recent_days` weighs outings, and what its reply mustn't depend on.
import keys { KeyChecks }
import server/scenarios
import ./helpers {
  NewChecklist, add_reviewer, add_site, add_species, list_at, review, submit, submit_many,
  suggestions, test_keys,
}
import ./two_sites { Region, chances, diver, news, site_a, site_b, vagrant, with_old_vagrant }

with scenarios
with Keys, KeyChecks = test_keys()

test "this week's bird beats an old one-off, and the counts stay as they were" {
  with_old_vagrant(region => {
    advice = region.search()
    expect advice.int_at("suggestions.size") == 1
    expect advice.json_at("suggestions.0")
      == `{"site_id":2,"name":"B","distance_km":22.2,"outings":6,"recent_outings":2,`
        + `"added_species":0.7143,"species":[{"species_id":2,"name":"Diver","is_protected":false,`
        + `"reports":2,"outings":6,"rate":0.3333,"added_chance":0.7143,"recent_reports":2,`
        + `"chance":0.7143,"last_reported":"2026-01-06"}]}`
    expect advice.json_at("sites.0")
      == `{"site_id":1,"name":"A","distance_km":11.1,"outings":8,"status":"known",`
        + `"expected_new_species":0}`
    expect advice.json_at("sites.1.expected_new_species") == "0.7143"
    expect advice.int_at("sites.1.outings") == 6
    expect advice.json_at("news")
      == `[{"species_id":2,"name":"Diver","is_protected":false,"date":"2026-01-06","site_id":2,`
        + `"misses_since":0}]`

    plain = suggestions(region.cy, "radius_km=50&date=2026-01-07")
    expect advice.json_at("missing_species") == plain.json_at("missing_species")
    expect advice.json_at("missing_species.0")
      == `{"species_id":1,"name":"Vagrant","is_protected":false,"reports":6,"outings":14,"rate":0.4286}`
    for at, (name, added) in [("A", "0.75"), ("B", "0.3333")] {
      expect plain.text_at("suggestions.{at}.name") == name
      expect plain.json_at("suggestions.{at}.added_species") == added
    }

    for field in ["recent_outings", "recent_reports", "chance", "last_reported", "news"] {
      expect not plain.contains("\"{field}\"")
    }
  })
}

test "the recent days end on the search's date" {
  with_old_vagrant(region => {
    expect chances(region.search(2)) == ["B Diver 0.6"]
    expect chances(region.search(1)) == ["B Diver 0.3333"]
    expect region.search(1).json_at("news") == "[]"

    earlier = region.search(7, "2026-01-05")
    expect chances(earlier) == ["B Diver 0.6"]
    expect earlier.text_at("suggestions.0.species.0.last_reported") == "2026-01-06"
    expect news(earlier) == ["Diver 2026-01-05 B 0"]
  })
}

test "a later pick adds its chance of what the earlier one may miss" {
  with_old_vagrant(region => {
    site_d = add_site("D", 52.3)
    for year in 2020..=2024 {
      region.outing(site_d, "{year}-01-05", if year is 2022 | 2024 { [diver] } else { [] })
    }

    advice = region.search()
    expect chances(advice) == ["B Diver 0.7143", "D Diver 0.4"]
    expect advice.json_at("suggestions.1.species.0.added_chance") == "0.1143"
    expect advice.json_at("expected_new_species") == "0.8286"

    expect region.cy.post("/life-list", `{"species_ids":[2]}`).status() == 204
    expect region.search().json_at("suggestions") == "[]"
    expect region.search().json_at("news") == "[]"
  })
}

test "a site with four outings is unknown, however recent they are" {
  with_old_vagrant(region => {
    checklist = NewChecklist { site_id: add_site("C"), date: "2026-01-07", species: [diver] }
    submit_many(region.bo, 4, checklist)
    expect region.search().json_at("sites.0")
      == `{"site_id":3,"name":"C","distance_km":0,"outings":4,"status":"unknown",`
        + `"expected_new_species":null}`
    expect chances(region.search()) == ["B Diver 0.7143"]

    _ = submit(region.bo, checklist)
    expect chances(region.search()) == ["C Diver 1"]
  })
}

test "all 21 recent days count, over the new year and with or without a February 29" {
  for (too_early, first, searched) in [
    ("2025-12-17", "2025-12-18", "2026-01-07"),
    ("2025-02-16", "2025-02-17", "2025-03-09"),
    ("2024-02-17", "2024-02-18", "2024-03-09"),
  ] {
    with_old_vagrant(region => {
      (site_c, wren, teal) = (add_site("C"), add_species("Wren"), add_species("Teal"))
      submit_many(region.bo, 5, NewChecklist { site_id: site_c, date: too_early, species: [wren] })
      submit_many(region.bo, 5, NewChecklist { site_id: site_c, date: first, species: [teal] })
      advice = suggestions(region.cy, "radius_km=1&date={searched}&recent_days=21")
      expect advice.int_at("suggestions.0.recent_outings") == 5
      expect news(advice) == ["Teal {first} C 0"]
    })
  }
}

// Returns what a member and a reviewer are told, after some more checklists of each kind. They may
// report a rare bird, which waits, and a vagrant, which is rejected.
fn replies_after_checklists(has_doubtful_birds: Bool) -> List<Text> {
  var replies = List<Text>()
  with_old_vagrant(region => {
    (rae, rare) = (add_reviewer("rae"), add_species("Hoopoe", is_rare: true))
    species: List<Int> = if has_doubtful_birds { [vagrant, rare] } else { [] }
    for date in ["2021-01-05", "2026-01-04", "2026-01-07"] {
      for (site_id, is_complete) in [(site_a, true), (site_b, true), (site_a, false)] {
        _ = submit(region.bo, NewChecklist { site_id, date, species, is_complete })
      }
    }

    // The history has the first six.
    vagrants = rae.get("/sightings?status=accepted&species_id={vagrant}")
    ids = list_at(vagrants, "items").map(sighting => sighting.int_at("id"))
    expect ids.size == if has_doubtful_birds { 15 } else { 6 }
    for id in ids.sorted()[6..] {
      expect review(rae, id, "rejected", was: "accepted").status() == 204
    }

    replies = [
      region.search().body,
      suggestions(rae, "radius_km=50&date=2026-01-07&recent_days=7").body,
    ]
  })

  replies
}

test "nothing in the reply depends on others' pending or rejected sightings" {
  expect replies_after_checklists(true) == replies_after_checklists(false)
}

// Returns the chance of a species at A, which is the only site in this radius.
fn Region.chance_at_a(self, species_id: Int) -> F64 {
  advice = suggestions(@cy, "radius_km=15&date=2026-01-07&recent_days=21")
  lines = list_at(advice, "suggestions").flat_map(pick => list_at(pick, "species"))
  line = lines.first_where(each => each.int_at("species_id") == species_id) else return 0.0
  line.json_at("chance").to_float() else panic("a chance is a number")
}

// The vagrant is a one-off already, or becomes one when A has a third run.
test "one more recent outing never works backward" {
  reports: List<List<Int>> = [[], [diver], [], [vagrant], [vagrant, diver], []]
  first = each(0..reports.size)
  with_old_vagrant(each("2024-01-05", "2022-12-20"), region => {
    for turn, date in ["2025-12-18", "2026-01-07", "2025-12-31", "2026-01-01"] {
      species = reports[(first + turn) % reports.size]
      before = [vagrant, diver].map(id => (id, region.chance_at_a(id)))
      region.outing(site_a, date, species)
      for (id, was) in before {
        expect if species.has(id) {
          region.chance_at_a(id) >= was
        } else {
          region.chance_at_a(id) <= was
        }
      }
    }
  })
}
