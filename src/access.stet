// Who is calling, and which rows they may reach. A statement takes each table from one of these
// functions, so a handler can't forget a rule that's stated here.

import json { Json }
import keys
import sql { Row }
import server/auth
import server/http { Staff }
import server/row_ids { Id }
import server/tables
import server/verbs
import ./geo { Latitude, Longitude }

// ## Callers
// A `Staff` is a reviewer or an admin.

// In order of rank, since the library knows a role by its number.
pub type Role = member | reviewer | admin
pub Role is Json
pub Role is Row

pub check Admin { staff: Staff<Text> }

pub Admin is verbs.Caller<Text> {
  checks = ["admin"]
  role = Int(Role.admin)

  fn admit(take by: Staff<Text>, _given: (), edit _tx: verbs.NoDatabase) -> Admin {
    Admin { staff: by }
  }
}

// The first migration adds this account, whose token is the setting ADMIN_TOKEN.
pub const first_admin_id = 1

data TokenOwner is Row { id: Int, role: Role }

// Every token but the first admin's is stored, as its hash.
pub fn sign_in(request: http.SignInRequest, admin_token: keys.Key) -> auth.SignIn<Text> {
  proof = auth.verify_key("ADMIN_TOKEN", request.bearer(), admin_token) catch e {
    return auth.key_unavailable(e)
  }

  if proof is not none {
    return auth.by_proof_lookup(proof, _ => :found("{first_admin_id}", Int(Role.admin)))
  }

  auth.by_hash(request.bearer(), hash => {
    owner = Accounts.whole().find_by_token<TokenOwner>("token_hash", hash) else return :unknown
    :found("{owner.id}", Int(owner.role))
  })
}

// ## Accounts

pub type Accounts {}

Accounts is tables.OfMember {
  name = "account"
  member_column = "id"
}

pub fn accounts(admin: Admin) -> sql.Writable<Accounts, sql.Everyone> {
  Accounts.whole().for_staff(admin.staff)
}

// ## Species and sites
// Anyone who's signed in may read these.

pub type SpeciesTable {}

pub data Species is Json, Row {
  id: Id<SpeciesTable>,
  name: Text,
  is_rare: Bool,
  is_protected: Bool,
}

SpeciesTable is tables.Unowned {
  name = "species"
  Public = Species
}

pub SpeciesTable is row_ids.Table {
  Key = Int
  fn column() -> row_ids.Column { SpeciesTable.whole().ids_in("id") }
}

pub fn species() -> sql.Rows<Species> { SpeciesTable.readable() }

pub fn editable_species(admin: Admin) -> sql.Writable<SpeciesTable, sql.Everyone> {
  SpeciesTable.whole().for_staff(admin.staff)
}

pub type Sites {}
pub data Site is Json, Row { id: Id<Sites>, name: Text, latitude: Latitude, longitude: Longitude }

Sites is tables.Unowned {
  name = "site"
  Public = Site
}

pub Sites is row_ids.Table {
  Key = Int
  fn column() -> row_ids.Column { Sites.whole().ids_in("id") }
}

pub fn sites() -> sql.Rows<Site> { Sites.readable() }

pub fn editable_sites(reviewer: Staff<Text>) -> sql.Writable<Sites, sql.Everyone> {
  Sites.whole().for_staff(reviewer)
}
