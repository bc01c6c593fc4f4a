// The white space that a species' name may have.
import keys { KeyChecks }
import sql
import server/db { Schema }
import server/scenarios
import server/test_db
import /src/database { Migrations }
import /src/main
import ./helpers {
  NewChecklist, add_member, add_site, add_species, admin, correct, species_body, submit,
  suggestions, test_keys, with_server,
}

with scenarios
with Keys, KeyChecks = test_keys()

test "a stray space doesn't make an unprotected twin of a protected bird" {
  with_server(() => {
    (harrier, _) = (add_species("Harrier"), add_species("Barn Owl", is_protected: true))
    before = admin().get("/species").body
    for name in [
      "Barn Owl ",
      " Barn Owl",
      "Barn Owl\n",
      "Barn  Owl",
      "Barn\tOwl",
      "Barn\u{a0}Owl",
      " ",
    ] {
      expect admin().post("/species", species_body(name)).status() == 400
      expect admin().put("/species/{harrier}", species_body(name)).status() == 400
    }

    expect admin().post("/species", species_body("barn owl")).status() == 409
    expect admin().put("/species/{harrier}", species_body("barn owl")).status() == 409
    expect admin().get("/species").body == before
    for name in ["Rüppell's Warbler", "Black-tailed Godwit"] {
      expect admin().post("/species", species_body(name)).status() == 201
    }
  })
}

test "a site or an account keeps a name with stray spaces, which a species can't have" {
  with_server(() => {
    name = "Salt  Marsh "
    _ = (add_site(name), add_member(name))
    expect admin().get("/sites").text_at("items.0.name") == name
    expect admin().get("/accounts").text_at("items.1.name") == name
    expect admin().post("/species", species_body(name)).status() == 400
  })
}

// Unicode's White_Space, apart from the plain space.
const other_spaces: Text =
  "\t\n\u{b}\u{c}\r\u{85}\u{a0}\u{1680}\u{2028}\u{2029}\u{202f}\u{205f}\u{3000}"
    + "\u{2000}\u{2001}\u{2002}\u{2003}\u{2004}\u{2005}\u{2006}\u{2007}\u{2008}\u{2009}\u{200a}"

// A name is taken exactly when it's some words, with one plain space between each and the next.
fn try_name(name: Str) {
  spaced =
    name.char_list().map(c => if other_spaces.contains("{c}") { " " } else { "{c}" }).join("")
  words = spaced.split(' ').filter(word => not word.is_empty())
  is_plain = not words.is_empty() and name == words.join(" ")
  with_server(() => {
    path = "/species/{add_species("Harrier")}"
    renamed = admin().put(path, species_body(name))
    expect admin().put(path, species_body("Harrier")).status() == 200
    added = admin().post("/species", species_body(name))
    expect (renamed.status(), added.status()) == if is_plain { (200, 201) } else { (400, 400) }
    for reply in [renamed, added] {
      expect if is_plain { reply.text_at("name") == name } else { reply.text_at("field") == "name" }
    }
  })
}

// In UTF-8, the letters Å and à end in the bytes 0x85 and 0xA0, which aren't white space there.
table Piece      | text: Str {
  word           | "Owl"
  accents        | "Åà"
  two_words      | "Little Owl"
  space          | " "
  no_break_space | "\u{a0}"
}

type Pieces = List<Piece> where it.size <= 8

test "a name is words with one space between them" (pieces: Pieces) {
  try_name(pieces.map(piece => piece.text).join(""))
}

test "no other white space is taken anywhere in a name" {
  space = each(other_spaces.char_list())
  try_name(each("{space}Owl", "Barn{space}Owl", "Owl{space}"))
}

test "a species that already has such a name works everywhere else" {
  old_row: Sql =
    "insert into species (name, is_rare, is_protected) values ('Barn Owl ', false, false)"
  test_db.run(main.main, Migrations.steps, inserts: [old_row], () => {
    (ann, site_id) = (add_member("ann"), add_site("Wood"))
    for shown in [
      submit(ann, NewChecklist { site_id, species: [1] }).text_at("sightings.0.name"),
      correct(ann, 1, site_id, "2027-02-28").text_at("sightings.0.name"),
      ann.get("/life-list").text_at("items.0.name"),
      ann.get("/species?name=%20owl%20").text_at("items.0.name"),
      admin().get("/sightings?status=accepted").text_at("items.0.species"),
      suggestions(admin(), "radius_km=50&recent_days=7").text_at("news.0.name"),
    ] {
      expect shown == "Barn Owl "
    }

    expect admin().put("/species/1", species_body("Barn Owl ", is_protected: true)).status() == 400
    expect admin().put("/species/1", species_body("Barn Owl", is_protected: true)).status() == 200
  })
}
