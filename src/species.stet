// The species that can be reported. Admins keep the list, and say which are rare or protected.
import error
import json { Json }
import server/db { Page, Tx }
import server/http { Created }
import server/owned
import server/row
import server/verbs { Verbs }
import ./access { Admin, Bearer, Member, Species }
import ./names { Name }

pub fn add_routes(edit router: http.Router<Bearer>) {
  router.query("GET /species", list_species)
  router.change("POST /species", add_species)
  router.change("PUT /species/:id", replace_species)
}

fn list_species(
  _: Member,
  edit tx: Tx,
  filter: names.Filter,
  paging: owned.Wanted<500>,
) -> Page<Species> {
  tx.page<Species>(filter.apply(access.species()), "id", paging.page())
}

// Stray white space would let a protected bird have an unprotected twin. Older names may have some,
// and so may the part of one that's searched for.
type NewName = Name
  where is_plainly_spaced(it), "can have no white space but one space between words"

fn is_plainly_spaced(name: Str) -> Bool {
  name.split(' ').all(word => not word.is_empty() and not word.chars.any(c => c.is_space()))
}

// The marks have no defaults, so that a bird isn't left unprotected by an oversight.
data NewSpecies is Json { name: NewName, is_rare: Bool, is_protected: Bool }

// A name that's taken gets 409, from the unique index.
fn add_species(admin: Admin, edit tx: Tx, new: NewSpecies) -> Created<Species> {
  Created(row.required(tx.execute_one<Species>("""
    insert into {access.editable_species(admin)} (name, is_rare, is_protected)
    values ({new.name}, {new.is_rare}, {new.is_protected}) returning *
    """)))
}

data Replacement is Json {
  name: NewName,
  is_rare: Bool,
  is_protected: Bool,
  lift_protection: Bool = false,
}

fn replace_species(admin: Admin, edit tx: Tx, id: Int, sent: Replacement) -> Species {
  before = error.found(tx.find<Species>(access.species(), id))
  after = replaced(before, sent)
  tx.save(access.editable_species(admin), before, after)
  after
}

fn replaced(was: Species, sent: Replacement) -> Species {
  // Together, these say that no protection is lifted by a request that doesn't ask for that.
  claim fails == (was.is_protected and not sent.is_protected and not sent.lift_protection)
  claim if succeeds {
    (result.id, result.name, result.is_rare, result.is_protected)
      == (was.id, sent.name, sent.is_rare, sent.is_protected)
  }

  // The admin may have read the marks before someone else protected it.
  if was.is_protected and not sent.is_protected and not sent.lift_protection {
    fail error.conflict(
      "That species is protected. To lift that, send lift_protection: true.",
      code: "protected_species",
    )
  }

  Species { id: was.id, name: sent.name, is_rare: sent.is_rare, is_protected: sent.is_protected }
}
