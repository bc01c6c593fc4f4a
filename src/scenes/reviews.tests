import keys { KeyChecks }
import tasks
import server/scenarios { TestClient }
import ./helpers {
  NewChecklist, add_member, add_reviewer, add_site, add_species, admin, join, review, submit,
  submit_many, suggestions, try_submit, test_keys, with_server,
}

with scenarios
with Keys, KeyChecks = test_keys()

test "rare and protected species wait for a reviewer" {
  with_server(() => {
    (ann, rae, site_id) = (add_member("ann"), add_reviewer("rae"), add_site("Marsh"))
    species = [
      add_species("Wren"),
      add_species("Hoopoe", is_rare: true),
      add_species("Owl", is_protected: true),
    ]
    _ = submit(ann, NewChecklist { site_id, species })
    expect rae.get("/sightings").int_at("items.size") == 2
    expect rae.get("/sightings?species_id=3").text_at("items.0.species") == "Owl"
    expect rae.get("/sightings?site_id=9").int_at("items.size") == 0

    expect ann.get("/sightings").status() == 403 and review(ann, 2, "confirmed").status() == 403
    expect review(rae, 2, "confirmed").status() == 204
      and review(rae, 3, "rejected").status() == 204
    expect review(rae, 9, "confirmed").status() == 404

    checklist = ann.get("/checklists/1")
    for at, status in ["accepted", "confirmed", "rejected"] {
      expect checklist.text_at("sightings.{at}.status") == status
    }

    expect rae.get("/sightings").int_at("items.size") == 0
    expect rae.get("/sightings?status=confirmed").int_at("items.0.reviewer_id") == 3
  })
}

test "nobody reviews a sighting from an outing that they were on" {
  with_server(() => {
    (rae, sam, site_id) = (add_reviewer("rae"), add_reviewer("sam"), add_site("Marsh"))
    sent = submit(rae, NewChecklist { site_id, species: [add_species("Hoopoe", is_rare: true)] })
    _ = submit(sam, NewChecklist { site_id, outing_code: sent.text_at("outing_code") })
    for client in [rae, sam] { expect review(client, 1, "confirmed").contains("own_outing") }
    expect review(admin(), 1, "confirmed").status() == 204
  })
}

fn status_of(member: TestClient, checklist_id: Int, at: Int = 0) -> Text {
  member.get("/checklists/{checklist_id}").text_at("sightings.{at}.status")
}

type Meeting = reviewer_sends_with_code | reviewer_joins | member_joins

test "a verdict is withdrawn when its reviewer turns out to have been there" {
  meeting = each(Meeting.all)
  with_server(() => {
    (ann, rae, site_id) = (add_member("ann"), add_reviewer("rae"), add_site("Marsh"))
    species = ["Hoopoe", "Roller", "Wryneck"].map(name => add_species(name, is_rare: true))
    anns_code = submit(ann, NewChecklist { site_id, species }).text_at("outing_code")
    _ = submit(ann, NewChecklist { site_id, species: [species[0]] })
    verdicts = [(rae, "confirmed"), (rae, "rejected"), (admin(), "confirmed"), (rae, "confirmed")]
    for at, (reviewer, verdict) in verdicts {
      expect review(reviewer, at + 1, verdict).status() == 204
    }

    expect suggestions(admin()).int_at("missing_species.0.reports") == 2
    match meeting {
      :reviewer_sends_with_code => _ = submit(rae, NewChecklist { site_id, outing_code: anns_code })
      :reviewer_joins => expect join(
        rae,
        submit(rae, NewChecklist { site_id }).int_at("id"),
        anns_code,
      ).status() == 200
      :member_joins => {
        joined = join(ann, 1, submit(rae, NewChecklist { site_id }).text_at("outing_code"))
        expect joined.text_at("sightings.0.status") == "pending"
      }
    }

    // Another reviewer's verdict stands, and so does Rae's on another outing.
    expect [0, 1, 2].map(at => status_of(ann, 1, at)).join(" ") == "pending pending confirmed"
    expect status_of(ann, 2) == "confirmed"
    expect suggestions(admin()).int_at("missing_species.0.reports") == 1

    expect review(rae, 1, "confirmed").contains("own_outing")
    expect review(admin(), 1, "confirmed").status() == 204
    expect suggestions(admin()).int_at("missing_species.0.reports") == 2
  })
}

test "a reviewer who confirms and joins at once leaves no verdict" {
  with_server(() => {
    (ann, rae, site_id) = (add_member("ann"), add_reviewer("rae"), add_site("Marsh"))
    sent = submit(ann, NewChecklist { site_id, species: [add_species("Hoopoe", is_rare: true)] })
    along = NewChecklist { site_id, outing_code: sent.text_at("outing_code") }
    statuses = simulate(only: [], () => tasks.map_index(2, i => {
      if i == 0 { review(rae, 1, "confirmed").status() } else { try_submit(rae, along).status() }
    }))

    expect statuses == [204, 201] or statuses == [403, 201]
    expect status_of(ann, 1) == "pending"
  })
}

test "of two verdicts at once only one is saved, and it can be overruled knowingly" {
  with_server(() => {
    reviewers = [add_reviewer("rae"), add_reviewer("sam")]
    (ann, verdicts) = (add_member("ann"), ["confirmed", "rejected"])
    _ = submit(ann, NewChecklist {
      site_id: add_site("Marsh"),
      species: [add_species("Hoopoe", true)],
    })

    statuses = tasks.map_index(2, i => review(reviewers[i], 1, verdicts[i]).status())
    expect statuses.sorted() == [204, 409]

    (winner, loser) = if statuses[0] == 204 { (0, 1) } else { (1, 0) }
    expect ann.get("/checklists/1").text_at("sightings.0.status") == verdicts[winner]
    expect review(reviewers[loser], 1, verdicts[loser], was: verdicts[winner]).status() == 204
    expect ann.get("/checklists/1").text_at("sightings.0.status") == verdicts[loser]
  })
}

fn first_status(client: TestClient, checklist: NewChecklist) -> Text {
  sent = submit(client, checklist)
  expect client.delete("/checklists/{sent.int_at("id")}").status() == 204
  sent.text_at("sightings.0.status")
}

test "a species that's new to a well-watched area and season waits for a reviewer" {
  with_server(() => {
    (ann, bo, wren, teal) =
      (add_member("ann"), add_member("bo"), add_species("Wren"), add_species("Teal"))
    (marsh, near, far) = (add_site("Marsh"), add_site("Near", 52.44), add_site("Far", 52.46))
    usual = NewChecklist { site_id: marsh, species: [wren] }
    surprise = NewChecklist { site_id: near, species: [teal] }

    // These are 19 complete outings, though there are 21 checklists.
    submit_many(bo, 18, usual)
    _ = submit(ann, NewChecklist { ..usual, outing_code: submit(bo, usual).text_at("outing_code") })
    _ = submit(bo, NewChecklist { ..usual, is_complete: false })
    expect first_status(ann, surprise) == "accepted"

    _ = submit(bo, usual)
    expect first_status(ann, surprise) == "pending"
    expect first_status(ann, NewChecklist { ..surprise, species: [wren] }) == "accepted"
    expect first_status(ann, NewChecklist { ..surprise, site_id: far }) == "accepted"
    expect first_status(ann, NewChecklist { ..surprise, date: "2026-07-01" }) == "accepted"

    // One sighting makes the next usual, but only once it's confirmed.
    _ = submit(bo, surprise)
    expect first_status(ann, surprise) == "pending"
    expect review(admin(), admin().get("/sightings").int_at("items.0.id"), "confirmed").status()
      == 204
    expect first_status(ann, surprise) == "accepted"
  })
}
