import keys { KeyChecks }
import tasks
import server/scenarios
import server/test_db
import ./helpers {
  NewChecklist, add_member, add_site, add_species, join, submit, test_keys, try_submit, with_server,
}

with scenarios
with Keys, KeyChecks = test_keys()

fn count_outings() -> Int { test_db.rows("select id from outing").size }

test "companions share an outing by its code, and keep their own checklists" {
  with_server(() => {
    (ann, bo, cy) = (add_member("ann"), add_member("bo"), add_member("cy"))
    site_id = add_site("Marsh")
    code =
      submit(ann, NewChecklist { site_id, species: [add_species("Wren")] }).text_at("outing_code")
    shared = submit(bo, NewChecklist { site_id, outing_code: code })
    expect shared.text_at("outing_code") == code and shared.int_at("sightings.size") == 0
    expect bo.get("/checklists/1").status() == 404

    late = submit(cy, NewChecklist { site_id }).int_at("id")
    expect count_outings() == 2
    expect join(bo, late, code).status() == 404
    for _ in 0..2 { expect join(cy, late, code).text_at("outing_code") == code }
    expect count_outings() == 1

    // The outing outlasts the checklist that began it.
    expect ann.delete("/checklists/1").status() == 204
    expect cy.get("/checklists/{late}").text_at("outing_code") == code
  })
}

test "an outing has one site, one date, and one checklist from each member" {
  with_server(() => {
    (ann, bo, site_id) = (add_member("ann"), add_member("bo"), add_site("Marsh"))
    code = submit(ann, NewChecklist { site_id }).text_at("outing_code")
    expect try_submit(ann, NewChecklist { site_id, outing_code: code }).status() == 409
    expect join(ann, submit(ann, NewChecklist { site_id }).int_at("id"), code).status() == 409

    for other in [
      NewChecklist { site_id: add_site("Wood") },
      NewChecklist { site_id, date: "2026-03-01" },
    ] {
      expect try_submit(bo, NewChecklist { ..other, outing_code: code }).contains("other_outing")
      expect join(bo, submit(bo, other).int_at("id"), code).contains("other_outing")
    }

    guess = NewChecklist { site_id, outing_code: "00000000-0000-4000-8000-000000000000" }
    expect try_submit(bo, guess).contains("unknown_outing")
  })
}

test "two members who join each other at once end up in one outing" {
  with_server(() => {
    (members, site_id) = ([add_member("ann"), add_member("bo")], add_site("Marsh"))
    sent = members.map(member => submit(member, NewChecklist { site_id }))
    statuses = tasks.map_index(2, i => {
      join(members[i], sent[i].int_at("id"), sent[1 - i].text_at("outing_code")).status()
    })

    expect statuses.sorted() == [200, 400]
    expect count_outings() == 1
  })
}

test "a checklist can't leave its companions for another outing" {
  with_server(() => {
    (ann, bo, cy) = (add_member("ann"), add_member("bo"), add_member("cy"))
    site_id = add_site("Marsh")
    together = submit(ann, NewChecklist { site_id }).text_at("outing_code")
    _ = submit(bo, NewChecklist { site_id, outing_code: together })
    apart = submit(cy, NewChecklist { site_id }).text_at("outing_code")

    for (member, id) in [(ann, 1), (bo, 2)] {
      refusal = join(member, id, apart)
      expect refusal.status() == 409 and refusal.contains("in a shared outing already")
      expect member.get("/checklists/{id}").text_at("outing_code") == together
    }

    // Once its companion has gone, it leaves nobody behind.
    expect bo.delete("/checklists/2").status() == 204
    expect join(ann, 1, apart).text_at("outing_code") == apart
    expect count_outings() == 1
  })
}

test "a member who leaves as a companion arrives doesn't leave them behind" {
  with_server(() => {
    (ann, bo, cy) = (add_member("ann"), add_member("bo"), add_member("cy"))
    site_id = add_site("Marsh")
    codes =
      [ann, bo, cy].map(member => submit(member, NewChecklist { site_id }).text_at("outing_code"))
    statuses = simulate(only: [], () => tasks.map_index(2, i => {
      if i == 0 { join(ann, 1, codes[2]).status() } else { join(bo, 2, codes[0]).status() }
    }))

    // Either Ann's outing was gone when Bo came, or she had to stay in it.
    expect statuses == [200, 400] or statuses == [409, 200]
    companion = if statuses[0] == 200 { cy.get("/checklists/3") } else { bo.get("/checklists/2") }
    expect ann.get("/checklists/1").text_at("outing_code") == companion.text_at("outing_code")
  })
}
