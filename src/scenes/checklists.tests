// Sending, reading and deleting a checklist.
import keys { KeyChecks }
import server/scenarios { wait }
import server/test_db
import ./helpers {
  NewChecklist, add_member, add_site, add_species, test_keys, try_submit, with_server,
}

with scenarios
with Keys, KeyChecks = test_keys()

test "a checklist is kept as it was sent, and only its member can reach it" {
  with_server(() => {
    (ann, bo) = (add_member("ann"), add_member("bo"))
    _ = (add_site("Marsh"), add_species("Wren"), add_species("Teal"))
    sent = ann.post(
      "/checklists",
      """
        \{"site_id":1,"date":"2024-02-29","is_complete":false,
        "sightings":[\{"species_id":2,"count":12,"note":"On the pool"},\{"species_id":1}]}
        """,
    )
    expect sent.status() == 201 and ann.get("/checklists/1").body == sent.body
    expect sent.text_at("date") == "2024-02-29" and sent.json_at("is_complete") == "false"
    expect sent.int_at("sightings.size") == 2
    expect sent.json_at("sightings.0") == `{"species_id":1,"name":"Wren","status":"accepted"}`
    expect sent.json_at("sightings.1")
      == `{"species_id":2,"name":"Teal","count":12,"note":"On the pool","status":"accepted"}`
    expect ann.get("/checklists").int_at("items.size") == 1

    expect bo.get("/checklists").int_at("items.size") == 0
    expect bo.get("/checklists/1").status() == 404 and bo.delete("/checklists/1").status() == 404

    expect ann.delete("/checklists/1").status() == 204 and ann.get("/checklists/1").status() == 404
    expect test_db.rows("select id from outing union all select id from sighting").is_empty()
  })
}

test "a checklist that makes no sense is refused whole" {
  with_server(() => {
    (ann, site_id, wren) = (add_member("ann"), add_site("Marsh"), add_species("Wren"))
    expect try_submit(ann, NewChecklist { site_id: 99 }).status() == 400
    expect try_submit(ann, NewChecklist { site_id, species: [wren, 99] })
      .contains("unknown_species")
    expect try_submit(ann, NewChecklist { site_id, species: [wren, wren] })
      .contains("repeated_species")
    expect try_submit(ann, NewChecklist { site_id, date: "2027-02-29" }).status() == 400
    expect try_submit(ann, NewChecklist { site_id, date: "0000-01-01" }).contains("no_such_date")
    expect ann.post("/checklists", `{"site_id":1,"date":"2027-03-01","sightings":[]}`).status()
      == 400
    expect test_db.rows("select id from outing").is_empty()
  })
}

test "a date is accepted once it has begun somewhere" {
  with_server(() => {
    (ann, tomorrow) =
      (add_member("ann"), NewChecklist { site_id: add_site("Marsh"), date: "2027-03-02" })
    wait(55m)
    expect try_submit(ann, tomorrow).contains("future_date")
    wait(10m)
    expect try_submit(ann, tomorrow).status() == 201
  })
}
