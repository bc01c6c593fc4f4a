// Who is calling, and which rows they may reach. A statement takes each table from one of these
// functions, so a handler can't forget a rule that's stated here.

import json { Json }
import keys
import sql { Row }
import uuid { Uuid }
import server/auth
import server/http { MaybeStaff, SignedIn, Staff }
import server/row_ids { Id }
import server/tables
import server/verbs
import ./geo { Latitude, Longitude, Point }

// ## Callers
// A `Staff` is a reviewer or an admin.

// In order of rank, since the library knows a role by its number.
pub type Role = member | reviewer | admin
pub Role is Json
pub Role is Row

pub check Admin { staff: Staff<Text> }

pub Admin is verbs.Caller<Text> {
  checks = ["admin"]
  role = Int(Role.admin)

  fn admit(take by: Staff<Text>, _given: (), edit _tx: verbs.NoDatabase) -> Admin {
    Admin { staff: by }
  }
}

// The first migration adds this account, whose token is the setting ADMIN_TOKEN.
pub const first_admin_id = 1

data TokenOwner is Row { id: Int, role: Role }

// Every token but the first admin's is stored, as its hash.
pub fn sign_in(request: http.SignInRequest, admin_token: keys.Key) -> auth.SignIn<Text> {
  proof = auth.verify_key("ADMIN_TOKEN", request.bearer(), admin_token) catch e {
    return auth.key_unavailable(e)
  }

  if proof is not none {
    return auth.by_proof_lookup(proof, _ => :found("{first_admin_id}", Int(Role.admin)))
  }

  auth.by_hash(request.bearer(), hash => {
    owner = Accounts.whole().find_by_token<TokenOwner>("token_hash", hash) else return :unknown
    :found("{owner.id}", Int(owner.role))
  })
}

// ## Accounts

pub type Accounts {}

Accounts is tables.OfMember {
  name = "account"
  member_column = "id"
}

pub fn accounts(admin: Admin) -> sql.Writable<Accounts, sql.Everyone> {
  Accounts.whole().for_staff(admin.staff)
}

// ## Species and sites
// Anyone who's signed in may read these.

pub type SpeciesTable {}

pub data Species is Json, Row {
  id: Id<SpeciesTable>,
  name: Text,
  is_rare: Bool,
  is_protected: Bool,
}

SpeciesTable is tables.Unowned {
  name = "species"
  Public = Species
}

pub SpeciesTable is row_ids.Table {
  Key = Int
  fn column() -> row_ids.Column { SpeciesTable.whole().ids_in("id") }
}

pub fn species() -> sql.Rows<Species> { SpeciesTable.readable() }

pub fn editable_species(admin: Admin) -> sql.Writable<SpeciesTable, sql.Everyone> {
  SpeciesTable.whole().for_staff(admin.staff)
}

pub type Sites {}
pub data Site is Json, Row { id: Id<Sites>, name: Text, latitude: Latitude, longitude: Longitude }

pub fn Site.point(self) -> Point { Point { latitude: @latitude, longitude: @longitude } }

Sites is tables.Unowned {
  name = "site"
  Public = Site
}

pub Sites is row_ids.Table {
  Key = Int
  fn column() -> row_ids.Column { Sites.whole().ids_in("id") }
}

pub fn sites() -> sql.Rows<Site> { Sites.readable() }

pub fn editable_sites(reviewer: Staff<Text>) -> sql.Writable<Sites, sql.Everyone> {
  Sites.whole().for_staff(reviewer)
}

// ## A member's own records

pub type Checklists {}

Checklists is tables.OfMember {
  name = "checklist"
  member_column = "member_id"
}

pub Checklists is row_ids.Table {
  Key = Int
  fn column() -> row_ids.Column { Checklists.whole().ids_in("id") }
}

pub fn own_checklists(member: SignedIn<Text>) -> sql.Writable<Checklists> {
  Checklists.writable(member.owner())
}

pub type Sightings {}

Sightings is tables.OfParent {
  Parent = Checklists
  name = "sighting"
  parent_column = "checklist_id"
  may_cross = ["reviewer_id"]
}

pub fn own_sightings(member: SignedIn<Text>) -> sql.Writable<Sightings, sql.Children> {
  Sightings.under(own_checklists(member).as_parents()).writable()
}

// The species that a member has put on their list by hand.
pub type ListedSpecies {}

ListedSpecies is tables.OfMember {
  name = "listed_species"
  member_column = "member_id"
}

pub fn own_listed_species(member: SignedIn<Text>) -> sql.Writable<ListedSpecies> {
  ListedSpecies.writable(member.owner())
}

// ## Outings
// An outing is one visit to a site, and has a checklist from each person who was on it.

pub type Outings {}

Outings is tables.Shared {
  name = "outing"
  fixed = ["code", "site_id", "date", "calendar_day"]
}

pub fn own_outings(member: SignedIn<Text>) -> sql.Rows<Outings> {
  Outings.rows().where("id in (select outing_id from {own_checklists(member)})").read_only()
}

// Whoever has been given an outing's code may find it.
pub fn outing_with_code(code: Uuid) -> sql.Rows<Outings> {
  Outings.rows().where("code = {code}").read_only()
}

data OutingInUse is Row { outing_id: Int }

// The outings that have no checklist yet, or none any longer. Anyone may add or delete these.
pub fn empty_outings() -> sql.Writable<Outings, sql.Everyone> {
  in_use = Checklists.whole().any_owner_read<OutingInUse>("true")
  Outings.rows().where("not exists (select 1 from {in_use} used where used.outing_id = outing.id)")
}

data Attendance is Row { id: Int, member_id: Int, outing_id: Int }

// The sightings on an outing whose verdict came from someone who has a checklist in it. There are
// none at any commit, so only a transaction that has just added to that outing can reach any.
pub fn judged_by_companions(outing_id: Int) -> sql.Writable<Sightings, sql.Everyone> {
  party = Checklists.whole().any_owner_read<Attendance>("outing_id = {outing_id}")
  Sightings.whole(Checklists.whole()).shared().where("""
    checklist_id in (select id from {party} reported)
      and reviewer_id in (select member_id from {party} companion)
    """)
}

// ## What rates are made of
// These are everyone's rows, without the columns that say whose they are. package.stet lets only
// rates.stet use them.

pub data DatedOuting is Row { id: Int, site_id: Int, calendar_day: Int }

pub fn dated_outings() -> sql.Rows<DatedOuting> {
  "select id, site_id, calendar_day from {Outings.rows()}"
}

pub data CompleteChecklist is Row { id: Int, outing_id: Int }

pub fn complete_checklists() -> sql.Rows<CompleteChecklist> {
  Checklists.whole().any_owner_read<CompleteChecklist>("is_complete")
}

pub data TrustedSighting is Row { checklist_id: Int, species_id: Int }

// For an ordinary member, protected species are left out here, before anything is counted. That
// goes by the species as it's marked now, so a new protection covers old sightings too.
pub fn trusted_sightings(user: MaybeStaff<Text>) -> sql.Rows<TrustedSighting> {
  trusted = Sightings.whole(Checklists.whole()).any_owner_read<TrustedSighting>(
    "status in ('accepted', 'confirmed')"
  )
  if user.staff is not none { return trusted }
  trusted.where("species_id in (select id from {species()} where not is_protected)")
}

// ## What reviewers reach

pub fn all_sightings(reviewer: Staff<Text>) -> sql.Writable<Sightings, sql.Everyone> {
  tables.any_owner_references<Sightings>()  // A verdict names its reviewer.
  Sightings.whole(Checklists.whole()).for_staff(reviewer)
}

pub fn all_checklists(reviewer: Staff<Text>) -> sql.Rows<Checklists> {
  Checklists.whole().for_staff(reviewer).read_only()
}

pub fn all_outings(_: Staff<Text>) -> sql.Rows<Outings> { Outings.rows().read_only() }
