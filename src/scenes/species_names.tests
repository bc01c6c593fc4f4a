// The white space that a species' name may have.
import keys { KeyChecks }
import server/scenarios
import ./helpers { add_species, admin, species_body, test_keys, with_server }

with scenarios
with Keys, KeyChecks = test_keys()

test "a stray space doesn't make an unprotected twin of a protected bird" {
  with_server(() => {
    (harrier, _) = (add_species("Harrier"), add_species("Barn Owl", is_protected: true))
    before = admin().get("/species").body
    for name in [
      "Barn Owl ",
      " Barn Owl",
      "Barn Owl\n",
      "Barn  Owl",
      "Barn\tOwl",
      "Barn\u{a0}Owl",
      " ",
    ] {
      expect admin().post("/species", species_body(name)).status() == 400
      expect admin().put("/species/{harrier}", species_body(name)).status() == 400
    }

    expect admin().post("/species", species_body("barn owl")).status() == 409
    expect admin().put("/species/{harrier}", species_body("barn owl")).status() == 409
    expect admin().get("/species").body == before
    for name in ["Rüppell's Warbler", "Black-tailed Godwit"] {
      expect admin().post("/species", species_body(name)).status() == 201
    }
  })
}

// Unicode's White_Space, apart from the plain space.
const other_spaces: Text =
  "\t\n\u{b}\u{c}\r\u{85}\u{a0}\u{1680}\u{2028}\u{2029}\u{202f}\u{205f}\u{3000}"
    + "\u{2000}\u{2001}\u{2002}\u{2003}\u{2004}\u{2005}\u{2006}\u{2007}\u{2008}\u{2009}\u{200a}"

// A name is taken exactly when it's some words, with one plain space between each and the next.
fn try_name(name: Str) {
  spaced =
    name.char_list().map(c => if other_spaces.contains("{c}") { " " } else { "{c}" }).join("")
  words = spaced.split(' ').filter(word => not word.is_empty())
  is_plain = not words.is_empty() and name == words.join(" ")
  with_server(() => {
    path = "/species/{add_species("Harrier")}"
    renamed = admin().put(path, species_body(name))
    expect admin().put(path, species_body("Harrier")).status() == 200
    added = admin().post("/species", species_body(name))
    expect (renamed.status(), added.status()) == if is_plain { (200, 201) } else { (400, 400) }
    for reply in [renamed, added] {
      expect if is_plain { reply.text_at("name") == name } else { reply.text_at("field") == "name" }
    }
  })
}

// In UTF-8, the letters Å and à end in the bytes 0x85 and 0xA0, which aren't white space there.
table Piece      | text: Str {
  word           | "Owl"
  accents        | "Åà"
  two_words      | "Little Owl"
  space          | " "
  no_break_space | "\u{a0}"
}

type Pieces = List<Piece> where it.size <= 8

test "a name is words with one space between them" (pieces: Pieces) {
  try_name(pieces.map(piece => piece.text).join(""))
}

test "no other white space is taken anywhere in a name" {
  space = each(other_spaces.char_list())
  try_name(each("{space}Owl", "Barn{space}Owl", "Owl{space}"))
}
