import keys { KeyChecks }
import server/scenarios { anonymous }
import ./helpers { add_account, add_member, add_reviewer, admin, test_keys, with_server }

with scenarios
with Keys, KeyChecks = test_keys()

test "only admins manage accounts" {
  with_server(() => {
    for client in [add_member("ann"), add_reviewer("rae")] {
      expect client.get("/accounts").status() == 403
      expect client.post("/accounts", `{"name":"eve","role":"admin"}`).status() == 403
      expect client.put("/accounts/2/role", `{"role":"admin"}`).status() == 403
      expect client.post("/accounts/2/token", "").status() == 403
    }

    expect anonymous().get("/accounts").status() == 401
    expect admin().get("/accounts").json_at("items.2") == `{"id":3,"name":"rae","role":"reviewer"}`
  })
}

test "a new role applies at once, and a new token ends the last one" {
  with_server(() => {
    ann = add_account("ann", "admin")
    expect ann.get("/accounts").status() == 200
    expect admin().put("/accounts/2/role", `{"role":"member"}`).status() == 204
    expect ann.get("/accounts").status() == 403
    expect admin().post("/accounts/2/token", "").status() == 201
    expect ann.get("/accounts").status() == 401
    expect admin().post("/accounts/9/token", "").status() == 404
  })
}

test "nobody can demote the first admin, or get a token for them" {
  with_server(() => {
    ann = add_account("ann", "admin")
    expect ann.put("/accounts/1/role", `{"role":"member"}`).status() == 409
    expect ann.post("/accounts/1/token", "").status() == 409
  })
}
