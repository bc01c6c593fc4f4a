// A request can arrive long before it's carried out. Whoever loses a role or a token in between
// gets nothing by it.
import json
import keys { KeyChecks }
import tasks
import server/scenarios { Reply, served_routes, wait }
import ./helpers {
  Visit, add_account, add_member, add_reviewer, add_site, add_species, admin, hold_up_records,
  review, species_body, submit, suggestions, test_keys, with_server,
}

with scenarios
with Keys, KeyChecks = test_keys()

// Makes a change half a second after a request began, and returns that request's reply.
fn overtake(request: concurrent fn() -> Reply, change: concurrent fn() -> Reply) -> Reply {
  replies = tasks.map_index(2, i => {
    if i == 0 { return request() }
    wait(500ms)
    change()
  })

  expect replies[1].status() < 300
  replies[0]
}

test "a demoted admin can't undo it by a request that they had begun" {
  with_server(() => {
    eve = add_account("eve", "admin")
    reply = overtake(
      () => eve.with_slow_body(1s).put("/accounts/2/role", `{"role":"admin"}`),
      () => admin().put("/accounts/2/role", `{"role":"member"}`),
    )

    expect reply.status() == 403
    expect eve.get("/accounts").status() == 403
  })
}

test "a search that waits for its turn while its reviewer is demoted has no protected species" {
  with_server(() => {
    (rae, bo) = (add_reviewer("rae"), add_member("bo"))
    _ = submit(bo, Visit { site_id: add_site("Wood"), species: [add_species("Owl", true, true)] })
    expect review(rae, 1, "confirmed").status() == 204 and suggestions(rae).contains("Owl")

    // Rae's first search is slow, so her second has to wait.
    _ = tasks.map_index(3, i => {
      wait(1s * i)
      match i {
        0 => hold_up_records(10s)
        1 => expect suggestions(rae).status() == 200
        else => {
          reply = overtake(
            () => suggestions(rae),
            () => admin().put("/accounts/2/role", `{"role":"member"}`),
          )
          expect reply.status() == 200 and not reply.contains("Owl")
        }
      }
    })
  })
}

type Loss = token | role

// Each is a request that would work for an admin, on the rows that the test below sets up.
fn body_for(route: Str, outing_code: Str) -> Text {
  match route {
    "POST /accounts" => `{"name":"mole","role":"admin"}`
    "PUT /accounts/:id/role" => `{"role":"reviewer"}`
    "POST /species" | "PUT /species/:id" => species_body("Dodo")
    "POST /sites" | "PUT /sites/:id" => `{"name":"Nest","latitude":1,"longitude":1}`
    "POST /sightings/:id/review" => `{"verdict":"confirmed"}`
    "POST /checklists" => Visit { site_id: 1 }.body()
    "PUT /checklists/:id/outing" => json.object().put("outing_code", outing_code).finish()
    "POST /life-list" => `{"species_ids":[1]}`
    "POST /accounts/:id/token" | "DELETE /checklists/:id" | "DELETE /life-list/:species_id" => "\{}"
    else => panic("add a body for {route}")
  }
}

test "no write is saved once its caller has lost the right to make it" {
  loss = each(Loss.all)
  with_server(() => {
    (bo, site_id) = (add_member("bo"), add_site("Wood"))
    species = [add_species("Hoopoe", is_rare: true)]
    code = submit(bo, Visit { site_id, species }).text_at("outing_code")
    for (method, pattern) in served_routes().filter(route => route.0 is not ("GET" | "HEAD")) {
      is_for_members = pattern.starts_with("/checklists") or pattern.starts_with("/life-list")
      if loss == :role and is_for_members { continue }
      eve = add_account("eve", "admin")
      eves_id = admin().get("/accounts").int_at("items.size")
      own_checklist = submit(eve, Visit { site_id }).int_at("id")
      expect eve.post("/life-list", `{"species_ids":[1]}`).status() == 204
      id = if pattern.starts_with("/checklists") {
        own_checklist
      } else if pattern.starts_with("/accounts") {
        2
      } else {
        1
      }

      path = pattern.replace(":id", "{id}").replace(":species_id", "1")
      reply = overtake(
        () => eve.with_slow_body(1s).call(method, path, body_for("{method} {pattern}", code)),
        () => match loss {
          :token => admin().post("/accounts/{eves_id}/token", "")
          :role => admin().put("/accounts/{eves_id}/role", `{"role":"member"}`)
        },
      )

      expect (method, pattern, reply.status())
        == (method, pattern, if loss == :token { 401 } else { 403 })
    }
  })
}

test "of two admins who demote each other at once, one is still an admin" {
  with_server(() => {
    admins = [add_account("ann", "admin"), add_account("bo", "admin")]
    statuses = simulate(only: [], () => tasks.map_index(2, i => {
      admins[i].put("/accounts/{3 - i}/role", `{"role":"member"}`).status()
    }))

    expect statuses.sorted() == [204, 403]
  })
}
