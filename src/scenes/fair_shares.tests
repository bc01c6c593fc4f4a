// What one member can cost the others.
import keys { KeyChecks }
import tasks
import server/scenarios { served_routes, wait }
import server/test_db
import ./every_route { add_sample_rows, sample_request }
import ./helpers {
  NewChecklist, add_site, add_species, join, submit, add_account, add_member, hold_up_records,
  test_keys, with_keys, with_server,
}

with scenarios
with Keys, KeyChecks = test_keys()

// Sends many copies of a request that's slow for 10 s. Returns how long a bystander then waits.
fn delay_from_flood(request: concurrent fn() -> Int) -> Duration {
  bystander = add_member("bystander")
  delays = tasks.map_index(42, i => {
    if i == 0 {
      hold_up_records(10s)
    } else if i > 1 {
      wait(1s)
      _ = request()
    } else {
      wait(2s)
      start = Clock.now()
      expect bystander.get("/sites").status() == 200
      return Clock.now() - start
    }

    0s
  })

  delays[1]
}

test "a member who asks for a long list many times at once holds nobody else up" {
  with_server(() => {
    ann = add_member("ann")
    expect delay_from_flood(() => ann.get("/life-list").status()) < 1s
  })
}

test "a member may have eight requests open at once" {
  with_server(() => {
    ann = add_member("ann")
    _ = tasks.map_index(10, i => {
      if i == 0 { return hold_up_records(10s) }
      wait(100ms * i)
      expect ann.get("/life-list").status() == if i <= 8 { 200 } else { 429 }
    })

    expect ann.get("/life-list").status() == 200
  })
}

test "no route lets one caller hold the others up" {
  with_server(() => {
    add_sample_rows()
    var open_to_floods = List<Text>()
    for (method, pattern) in served_routes() {
      request = sample_request(add_account("eve", "admin"), method, pattern)
      if delay_from_flood(() => request.send().status()) >= 1s {
        open_to_floods.push("{method} {pattern}")
      }
    }

    expect open_to_floods == []
  })
}

// How much is stored so that writes can be repeated under their idempotency keys.
fn bytes_kept() -> Int {
  test_db.rows("select coalesce(length(response), 0) + coalesce(length(body), 0) from acted_once")
    .sum(row => row[0]?.to_int() else panic("a length is a number"))
}

test "joining an outing again and again doesn't store a copy of the checklist each time" {
  with_server(() => {
    (ann, species) = (add_member("ann"), List.filled_by(20, i => add_species("Bird {i}")))
    sent = submit(ann, NewChecklist {
      site_id: add_site("Wood"),
      species,
      note_on_each: "n".repeat(1000),
    })

    for key in ["a", "b", "c", "a"] {
      joined = join(with_keys(ann, [key]), 1, sent.text_at("outing_code"))
      expect joined.body == sent.body
    }

    expect bytes_kept() < 1000
  })
}

test "what's kept for a repeat is in proportion to the request, on every route" {
  with_server(() => {
    add_sample_rows()
    var costly = List<Text>()
    for (method, pattern) in served_routes() {
      request = sample_request(add_account("eve", "admin"), method, pattern, keys: ["k"])
      before = bytes_kept()
      expect request.send().status() < 300
      if bytes_kept() - before > 500 + 10 * request.body.size { costly.push("{method} {pattern}") }
    }

    expect costly == []
  })
}
