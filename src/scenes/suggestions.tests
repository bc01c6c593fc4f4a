// What a search counts and suggests, and how searches take turns.
import keys { KeyChecks }
import tasks
import server/scenarios { Reply, set_peer, wait }
import ./helpers {
  NewChecklist, add_member, add_site, add_species, admin, hold_up_records, join, list_at, review,
  submit, submit_many, suggestions, test_keys, with_server,
}

with scenarios
with Keys, KeyChecks = test_keys()

// Lists the missing species as "Wren 2/5".
fn missing(advice: Reply) -> Text {
  list_at(advice, "missing_species")
    .map(line => "{line.text_at("name")} {line.int_at("reports")}/{line.int_at("outings")}")
    .join(", ")
}

test "suggestions complement one another, and show their counts" {
  with_server(() => {
    (ann, bo) = (add_member("ann"), add_member("bo"))
    (wren, teal, jay) = (add_species("Wren"), add_species("Teal"), add_species("Jay"))
    (marsh, pool) = (add_site("Marsh"), add_site("Pool", 52.1))
    (wood, hill) = (add_site("Wood", 52.2), add_site("Hill", 52.3))
    submit_many(bo, 4, NewChecklist { site_id: marsh, species: [wren, teal] })
    submit_many(bo, 1, NewChecklist { site_id: marsh })
    submit_many(bo, 3, NewChecklist { site_id: pool, species: [teal] })
    submit_many(bo, 2, NewChecklist { site_id: pool })
    submit_many(bo, 2, NewChecklist { site_id: wood, species: [jay] })
    submit_many(bo, 3, NewChecklist { site_id: wood, species: [wren] })
    submit_many(bo, 4, NewChecklist { site_id: hill, species: [teal, jay] })
    expect ann.post("/life-list", `{"species_ids":[1]}`).status() == 204

    advice = suggestions(ann)
    expect advice.text_at("date") == "2027-03-01"
      and advice.json_at("expected_new_species") == "1.32"
    expect missing(advice) == "Teal 11/19, Jay 6/19"
    for i, name in ["Marsh", "Wood", "Pool"] {
      expect advice.text_at("suggestions.{i}.name") == name
    }

    expect advice.json_at("suggestions.2")
      == `{"site_id":2,"name":"Pool","distance_km":11.1,"outings":5,"added_species":0.12,"species":[`
        + `{"species_id":2,"name":"Teal","is_protected":false,"reports":3,"outings":5,"rate":0.6,`
        + `"added_chance":0.12}]}`
    expect advice.json_at("sites.1.expected_new_species") == "0.6"
    expect advice.json_at("sites.3")
      == `{"site_id":4,"name":"Hill","distance_km":33.4,"outings":4,"status":"unknown",`
        + `"expected_new_species":null}`

    expect suggestions(ann, "radius_km=50&max_sites=1").int_at("suggestions.size") == 1
    expect suggestions(ann, "radius_km=22.2").int_at("sites.size") == 2
    expect suggestions(ann, "radius_km=22.3").int_at("sites.size") == 3
    expect suggestions(bo).int_at("suggestions.size") == 0 and missing(suggestions(bo)) == ""
  })
}

test "a tie goes to the nearer site" {
  with_server(() => {
    (ann, bo) = (add_member("ann"), add_member("bo"))
    (wren, teal, jay) = (add_species("Wren"), add_species("Teal"), add_species("Jay"))
    (north, south) = (add_site("North", 52.2), add_site("South", 51.9))
    submit_many(bo, 1, NewChecklist { site_id: south, species: [wren, teal] })
    submit_many(bo, 5, NewChecklist { site_id: south })
    submit_many(bo, 2, NewChecklist { site_id: north, species: [jay] })
    submit_many(bo, 4, NewChecklist { site_id: north })

    for (latitude, nearer) in [(52.0, "South"), (52.1, "North")] {
      advice = ann.get("/suggestions?latitude={latitude}&longitude=1&radius_km=50&max_sites=1")
      expect advice.text_at("suggestions.0.name") == nearer
      for at in 0..2 {
        expect advice.json_at("sites.{at}.expected_new_species") == "0.3333"
      }
    }
  })
}

test "only complete checklists count, and a shared outing counts once" {
  with_server(() => {
    (ann, bo, cy, di) = (add_member("ann"), add_member("bo"), add_member("cy"), add_member("di"))
    (wren, teal, jay) = (add_species("Wren"), add_species("Teal"), add_species("Jay"))
    site_id = add_site("Marsh")
    partial = NewChecklist { site_id, species: [wren, jay], is_complete: false }
    code = submit(bo, partial).text_at("outing_code")
    expect missing(suggestions(ann)) == "" and suggestions(ann).int_at("sites.0.outings") == 0

    _ = submit(cy, NewChecklist { site_id, species: [wren], outing_code: code })
    late = submit(di, NewChecklist { site_id, species: [wren, teal] }).int_at("id")
    expect missing(suggestions(ann)) == "Wren 2/2, Teal 1/2"
    expect join(di, late, code).status() == 200
    expect missing(suggestions(ann)) == "Wren 1/1, Teal 1/1"
    expect suggestions(ann).json_at("missing_species.0.rate") == "null"
  })
}

test "an unusual sighting counts only while it stands confirmed" {
  with_server(() => {
    (ann, bo, site_id) = (add_member("ann"), add_member("bo"), add_site("Marsh"))
    _ = submit(bo, NewChecklist {
      site_id,
      species: [add_species("Wren"), add_species("Hoopoe", true)],
    })

    expect missing(suggestions(ann)) == "Wren 1/1"
    expect review(admin(), 2, "confirmed").status() == 204
    expect missing(suggestions(ann)) == "Wren 1/1, Hoopoe 1/1"
    expect review(admin(), 2, "rejected", was: "confirmed").status() == 204
    expect missing(suggestions(ann)) == "Wren 1/1"
  })
}

test "a season takes in every year, and runs over the new year" {
  with_server(() => {
    (ann, bo, site_id) = (add_member("ann"), add_member("bo"), add_site("Marsh"))
    for date in ["2019-12-16", "2019-12-17", "2026-01-28", "2026-01-29"] {
      _ = submit(bo, NewChecklist { site_id, date, species: [add_species(date)] })
    }

    expect missing(suggestions(ann, "radius_km=1&date=2028-01-07"))
      == "2019-12-17 1/2, 2026-01-28 1/2"
  })
}

test "searches that arrive together are all answered" {
  with_server(() => {
    members = List.filled_by(8, i => add_member("member {i}"))
    submit_many(admin(), 5, NewChecklist {
      site_id: add_site("Marsh"),
      species: [add_species("Wren")],
    })

    answers = tasks.map_index(16, i => missing(suggestions(members[i % 8])))
    expect answers.all(answer => answer == "Wren 5/5")
  })
}

test "a member's searches take turns, and one that waits 20 s gives up" {
  with_server(() => {
    // Each turn lasts 10 s, as the database is stalled. Three searches arrive halfway through the
    // first, so the last of them would have to wait 25 s.
    set_peer("sql", :stall)
    start = Clock.now()
    seconds = tasks.map_index(4, i => {
      if i > 0 { wait(5s) }
      expect suggestions(admin()).status() == 503
      (Clock.now() - start).seconds()
    })

    expect seconds.sorted() == [10, 20, 25, 30]
  })
}

test "a search waits 20 s in all, behind its member's own and everyone else's" {
  with_server(() => {
    members = List.filled_by(7, i => add_member("member {i}"))
    _ = add_site("Marsh")

    // Six slow searches take every turn. The seventh member then sends two.
    _ = tasks.map_index(9, i => {
      if i == 0 { return hold_up_records(28s) }
      wait(500ms * i)
      start = Clock.now()
      status = suggestions(members[min(i - 1, 6)]).status()
      if i <= 6 {
        expect status == 200
      } else {
        expect (Clock.now() - start).seconds() == 20
        expect status == 503
      }
    })
  })
}
