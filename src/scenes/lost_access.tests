// A request can arrive long before it's carried out. Whoever loses a role or a token in between
// gets nothing by it.
import keys { KeyChecks }
import tasks
import server/scenarios { Reply, served_routes, wait }
import ./every_route { add_sample_rows, sample_request }
import ./helpers {
  NewChecklist, add_account, add_member, add_reviewer, add_site, add_species, admin,
  hold_up_records, review, submit, suggestions, test_keys, with_server,
}

with scenarios
with Keys, KeyChecks = test_keys()

// Makes a change half a second after a request began, and returns that request's reply.
fn overtake(request: concurrent fn() -> Reply, change: concurrent fn() -> Reply) -> Reply {
  replies = tasks.map_index(2, i => {
    if i == 0 { return request() }
    wait(500ms)
    change()
  })

  expect replies[1].status() < 300
  replies[0]
}

test "a demoted admin can't undo it by a request that they had begun" {
  with_server(() => {
    eve = add_account("eve", "admin")
    reply = overtake(
      () => eve.with_slow_body(1s).put("/accounts/2/role", `{"role":"admin"}`),
      () => admin().put("/accounts/2/role", `{"role":"member"}`),
    )

    expect reply.status() == 403
    expect eve.get("/accounts").status() == 403
  })
}

test "a search that waits for its turn while its reviewer is demoted has no protected species" {
  with_server(() => {
    (rae, bo) = (add_reviewer("rae"), add_member("bo"))
    _ = submit(bo, NewChecklist {
      site_id: add_site("Wood"),
      species: [add_species("Owl", true, true)],
    })

    expect review(rae, 1, "confirmed").status() == 204 and suggestions(rae).contains("Owl")

    // Rae's first search is slow, so her second has to wait.
    _ = tasks.map_index(3, i => {
      wait(1s * i)
      match i {
        0 => hold_up_records(10s)
        1 => expect suggestions(rae).status() == 200
        else => {
          reply = overtake(
            () => suggestions(rae),
            () => admin().put("/accounts/2/role", `{"role":"member"}`),
          )
          expect reply.status() == 200 and not reply.contains("Owl")
        }
      }
    })
  })
}

type Loss = token | role

test "no write is saved once its caller has lost the right to make it" {
  loss = each(Loss.all)
  with_server(() => {
    add_sample_rows()
    for (method, pattern) in served_routes().filter(route => route.0 is not ("GET" | "HEAD")) {
      is_for_members = pattern.starts_with("/checklists") or pattern.starts_with("/life-list")
      if loss == :role and is_for_members { continue }
      eve = add_account("eve", "admin")
      eves_id = admin().get("/accounts").int_at("items.size")
      request = sample_request(eve.with_slow_body(1s), method, pattern)
      reply = overtake(
        () => request.send(),
        () => match loss {
          :token => admin().post("/accounts/{eves_id}/token", "")
          :role => admin().put("/accounts/{eves_id}/role", `{"role":"member"}`)
        },
      )

      expect reply.status() == if loss == :token { 401 } else { 403 }
    }
  })
}

test "of two admins who demote each other at once, one is still an admin" {
  with_server(() => {
    admins = [add_account("ann", "admin"), add_account("bo", "admin")]
    statuses = simulate(only: [], () => tasks.map_index(2, i => {
      admins[i].put("/accounts/{3 - i}/role", `{"role":"member"}`).status()
    }))

    expect statuses.sorted() == [204, 403]
  })
}
