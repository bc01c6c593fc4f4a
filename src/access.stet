// Who is calling, and which rows they may reach. A statement takes each table from one of these
// functions, so a handler can't forget a rule that's stated here.

import error
import json { Json }
import keys
import sql { Row }
import time { Date }
import uuid { Uuid }
import server/auth
import server/db { Tx }
import server/http { SignedIn, Staff }
import server/row_ids { Id }
import server/tables
import server/verbs
import ./geo { Latitude, Longitude, Point }

// ## Signing in

// In order of rank, since the library knows a role by its number.
pub type Role = member | reviewer | admin
pub Role is Json
pub Role is Row

// The first migration adds this account, whose token is the setting ADMIN_TOKEN.
pub const first_admin_id = 1

// Whose token a request has. Every token but the first admin's is stored, as its hash.
pub type Bearer { account_id: Int, token_hash: [u8; 32]? }

fn Bearer.account(self) -> Text { "{@account_id}" }

data TokenOwner is Row { id: Int, role: Role }

pub fn sign_in(request: http.SignInRequest, admin_token: keys.Key) -> auth.SignIn<Bearer> {
  proof = auth.verify_key("ADMIN_TOKEN", request.bearer(), admin_token) catch e {
    return auth.key_unavailable(e)
  }

  if proof is not none {
    return auth.by_proof_lookup_with_id(
      proof,
      _ => :found(Bearer { account_id: first_admin_id, token_hash: none }, Int(Role.admin)),
      bearer => bearer.account(),
    )
  }

  auth.by_hash_with_id(
    request.bearer(),
    hash => {
      owner = Accounts.whole().find_by_token<TokenOwner>("token_hash", hash) else return :unknown
      :found(Bearer { account_id: owner.id, token_hash: hash }, Int(owner.role))
    },
    bearer => bearer.account(),
  )
}

// ## Callers
// A token or a role can be lost after sign-in, while a request's body arrives or it waits its turn.
// So these callers are checked again, in the transaction that acts for them.

// Anyone who has an account, whatever their role.
pub check Member { by: SignedIn<Bearer>, role: Role }

pub fn Member.id(self) -> Int { @by.id.account_id }

pub fn admit_member(take by: SignedIn<Bearer>, edit tx: Tx, least: Role = :member) -> Member {
  role = tx.one<Role>("""
    select role from {Accounts.readable(by.owner())}
    where token_hash is not distinct from {by.id.token_hash}
    """)
    else fail error.new(401, code: "token_replaced")
  if Int(role) < Int(least) { fail error.forbidden() }
  Member { by, role }
}

pub Member is verbs.Caller<Bearer> {
  checks = ["member"]

  fn admit(take by: SignedIn<Bearer>, _given: (), edit tx: Tx) -> Member {
    admit_member(by, edit tx)
  }
}

// A reviewer or an admin.
pub check Reviewer { pub readonly member: Member, staff: Staff<Bearer> }

pub Reviewer is verbs.Caller<Bearer> {
  checks = ["reviewer"]

  fn admit(take by: Staff<Bearer>, _given: (), edit tx: Tx) -> Reviewer {
    Reviewer { member: admit_member(http.caller_of_staff(by), edit tx, :reviewer), staff: by }
  }
}

pub check Admin { staff: Staff<Bearer> }

pub Admin is verbs.Caller<Bearer> {
  checks = ["admin"]
  role = Int(Role.admin)

  fn admit(take by: Staff<Bearer>, _given: (), edit tx: Tx) -> Admin {
    _ = admit_member(http.caller_of_staff(by), edit tx, :admin)
    Admin { staff: by }
  }
}

// ## Accounts

pub type Accounts {}

Accounts is tables.OfMember {
  name = "account"
  member_column = "id"
}

pub fn accounts(admin: Admin) -> sql.Writable<Accounts, sql.Everyone> {
  Accounts.whole().for_staff(admin.staff)
}

// ## Species and sites
// Anyone who's signed in may read these.

pub type SpeciesTable {}

pub data Species is Json, Row {
  id: Id<SpeciesTable>,
  name: Text,
  is_rare: Bool,
  is_protected: Bool,
}

SpeciesTable is tables.Unowned {
  name = "species"
  Public = Species
}

pub SpeciesTable is row_ids.Table {
  Key = Int
  fn column() -> row_ids.Column { SpeciesTable.whole().ids_in("id") }
}

pub fn species() -> sql.Rows<Species> { SpeciesTable.readable() }

pub fn editable_species(admin: Admin) -> sql.Writable<SpeciesTable, sql.Everyone> {
  SpeciesTable.whole().for_staff(admin.staff)
}

pub type Sites {}
pub data Site is Json, Row { id: Id<Sites>, name: Text, latitude: Latitude, longitude: Longitude }

pub fn Site.point(self) -> Point { Point { latitude: @latitude, longitude: @longitude } }

Sites is tables.Unowned {
  name = "site"
  Public = Site
}

pub Sites is row_ids.Table {
  Key = Int
  fn column() -> row_ids.Column { Sites.whole().ids_in("id") }
}

pub fn sites() -> sql.Rows<Site> { Sites.readable() }

pub fn editable_sites(reviewer: Reviewer) -> sql.Writable<Sites, sql.Everyone> {
  Sites.whole().for_staff(reviewer.staff)
}

// ## A member's own records

pub type Checklists {}

Checklists is tables.OfMember {
  name = "checklist"
  member_column = "member_id"
}

pub Checklists is row_ids.Table {
  Key = Int
  fn column() -> row_ids.Column { Checklists.whole().ids_in("id") }
}

pub fn own_checklists(member: Member) -> sql.Writable<Checklists> {
  Checklists.writable(member.by.owner())
}

pub type Sightings {}

Sightings is tables.OfParent {
  Parent = Checklists
  name = "sighting"
  parent_column = "checklist_id"
  may_cross = ["reviewer_id"]
}

pub fn own_sightings(member: Member) -> sql.Writable<Sightings, sql.Children> {
  Sightings.under(own_checklists(member).as_parents()).writable()
}

// The species that a member has put on their list by hand.
pub type ListedSpecies {}

ListedSpecies is tables.OfMember {
  name = "listed_species"
  member_column = "member_id"
}

pub fn own_listed_species(member: Member) -> sql.Writable<ListedSpecies> {
  ListedSpecies.writable(member.by.owner())
}

// ## Outings
// An outing is one visit to a site, and has a checklist from each person who was on it.

pub type Outings {}

Outings is tables.Shared {
  name = "outing"
  fixed = ["code", "site_id", "date", "calendar_day"]
}

pub fn own_outings(member: Member) -> sql.Rows<Outings> {
  Outings.rows().where("id in (select outing_id from {own_checklists(member)})").read_only()
}

// Whoever has been given an outing's code may find it.
pub fn outing_with_code(code: Uuid) -> sql.Rows<Outings> {
  Outings.rows().where("code = {code}").read_only()
}

data OutingInUse is Row { outing_id: Int }

// The outings that have no checklist yet, or none any longer. Anyone may add or delete these.
pub fn empty_outings() -> sql.Writable<Outings, sql.Everyone> {
  in_use = Checklists.whole().any_owner_read<OutingInUse>("true")
  Outings.rows().where("not exists (select 1 from {in_use} used where used.outing_id = outing.id)")
}

data Attendance is Row { id: Int, member_id: Int, outing_id: Int }

// The sightings on an outing whose verdict came from someone who has a checklist in it. There are
// none at any commit, so only a transaction that has just added to that outing can reach any.
pub fn judged_by_companions(outing_id: Int) -> sql.Writable<Sightings, sql.Everyone> {
  party = Checklists.whole().any_owner_read<Attendance>("outing_id = {outing_id}")
  Sightings.whole(Checklists.whole()).shared().where("""
    checklist_id in (select id from {party} reported)
      and reviewer_id in (select member_id from {party} companion)
    """)
}

// ## What rates and news are made of
// These are everyone's rows, without the columns that say whose they are. package.stet lets only
// rates.stet use them.

pub data DatedOuting is Row { id: Int, site_id: Int, date: Date, calendar_day: Int }

pub fn dated_outings() -> sql.Rows<DatedOuting> {
  "select id, site_id, date, calendar_day from {Outings.rows()}"
}

pub data CompleteChecklist is Row { id: Int, outing_id: Int }

pub fn complete_checklists() -> sql.Rows<CompleteChecklist> {
  Checklists.whole().any_owner_read<CompleteChecklist>("is_complete")
}

pub data AnyChecklist is Row { id: Int, outing_id: Int }

// These include the incomplete ones, so no rate or chance may be counted from them.
pub fn checklists_for_news() -> sql.Rows<AnyChecklist> {
  Checklists.whole().any_owner_read<AnyChecklist>("true")
}

pub data TrustedSighting is Row { checklist_id: Int, species_id: Int }

// For an ordinary member, protected species are left out here, before anything is counted. That
// goes by the species as it's marked now, so a new protection covers old sightings too.
pub fn trusted_sightings(member: Member) -> sql.Rows<TrustedSighting> {
  trusted = Sightings.whole(Checklists.whole()).any_owner_read<TrustedSighting>(
    "status in ('accepted', 'confirmed')"
  )
  if member.role is :reviewer | :admin { return trusted }
  trusted.where("species_id in (select id from {species()} where not is_protected)")
}

// ## What reviewers reach

pub fn all_sightings(reviewer: Reviewer) -> sql.Writable<Sightings, sql.Everyone> {
  tables.any_owner_references<Sightings>()  // A verdict names its reviewer.
  Sightings.whole(Checklists.whole()).for_staff(reviewer.staff)
}

pub fn all_checklists(reviewer: Reviewer) -> sql.Rows<Checklists> {
  Checklists.whole().for_staff(reviewer.staff).read_only()
}

pub fn all_outings(_: Reviewer) -> sql.Rows<Outings> { Outings.rows().read_only() }
