// Admins add accounts, set their roles and hand out their tokens.
import error
import json { Json }
import sql { Row }
import server/auth
import server/db { Page, Tx }
import server/http { Created }
import server/owned
import server/row
import server/verbs { Verbs }
import ./access { Admin, Bearer, Role }
import ./names { Name }

pub fn add_routes(edit router: http.Router<Bearer>) {
  router.query("GET /accounts", list_accounts)
  router.change("POST /accounts", add_account)
  router.change("PUT /accounts/:id/role", set_role)

  // A token is never stored, so a retry can't be sent the same one. It gets a new one.
  router.change("POST /accounts/:id/token", replace_token, key: :ignored)
}

data Account is Json, Row { id: Int, name: Text, role: Role }

fn list_accounts(admin: Admin, edit tx: Tx, paging: owned.Wanted<100>) -> Page<Account> {
  tx.page<Account>(access.accounts(admin), "id", paging.page())
}

data NewAccount is Json { name: Name, role: Role }
data Added is Json, Row { id: Int }

fn add_account(admin: Admin, edit tx: Tx, new: NewAccount) -> Created<Added> {
  Created(row.required(tx.execute_one<Added>("""
    insert into {access.accounts(admin)} (name, role) values ({new.name}, {new.role}) returning id
    """)))
}

data NewRole is Json { role: Role }

fn set_role(admin: Admin, edit tx: Tx, id: Int, new: NewRole) {
  refuse_first_admin(id)
  tx.must_change("update {access.accounts(admin)} set role = {new.role} where id = {id}")
}

// The account's last token stops working.
fn replace_token(admin: Admin, edit tx: Tx, id: Int) -> http.Response {
  refuse_first_admin(id)
  token = auth.new_token()
  tx.must_change("update {access.accounts(admin)} set token_hash = {token.hash} where id = {id}")
  http.json_with_token(201, "token", token)
}

// Otherwise another admin could keep a way in as that account after being demoted.
fn refuse_first_admin(id: Int) {
  if id == access.first_admin_id {
    fail error.conflict("The first admin is set by ADMIN_TOKEN.", code: "first_admin")
  }
}
