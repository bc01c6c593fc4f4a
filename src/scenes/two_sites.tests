// The region that worked cases are set in, and the two histories that they start from. Its sites
// are A and B, and A is nearer.
import server/scenarios { Reply, TestClient }
import ./helpers {
  NewChecklist, add_member, add_site, add_species, correct, list_at, submit, suggestions,
  with_server,
}

pub const site_a = 1
pub const site_b = 2

// Bo sends most of the checklists. Cy searches, and has an empty list.
pub data Region { ann: TestClient, bo: TestClient, cy: TestClient }

fn with_region(scene: fn(Region)) {
  with_server(() => {
    _ = (add_site("A", 52.1), add_site("B", 52.2))
    scene(Region { ann: add_member("ann"), bo: add_member("bo"), cy: add_member("cy") })
  })
}

// Sends a complete checklist of Bo's.
pub fn Region.outing(self, site_id: Int, date: Str, species: [Int] = []) {
  _ = submit(@bo, NewChecklist { site_id, date, species })
}

pub fn Region.search(self, recent_days: Int = 7, date: Str = "2026-01-07") -> Reply {
  suggestions(@cy, "radius_km=50&date={date}&recent_days={recent_days}")
}

// ## An old vagrant

pub const vagrant = 1
pub const diver = 2

// A had a vagrant in 2019, and B has had a diver for the past two days.
pub fn with_old_vagrant(last_visit_to_a: Str = "2024-01-05", scene: fn(Region)) {
  with_region(region => {
    _ = (add_species("Vagrant"), add_species("Diver"))
    for _ in 0..6 { region.outing(site_a, "2019-01-05", [vagrant]) }
    for date in ["2023-01-05", last_visit_to_a] { region.outing(site_a, date) }
    for year in 2020..=2023 { region.outing(site_b, "{year}-01-05") }
    for date in ["2026-01-05", "2026-01-06"] { region.outing(site_b, date, [diver]) }
    scene(region)
  })
}

// ## Ann's checklist

pub const anns_checklist = 11
pub const anns_bird = 1

// Each site has five old outings with no birds. Ann has one recent checklist at A, with the only
// species.
pub fn with_anns_checklist(is_complete: Bool = true, bird: Str = "Diver", scene: fn(Region)) {
  with_region(region => {
    for site_id in [site_a, site_b] {
      for _ in 0..5 { region.outing(site_id, "2025-01-02") }
    }

    sent = submit(region.ann, NewChecklist {
      site_id: site_a,
      species: [add_species(bird)],
      date: "2026-01-05",
      is_complete,
      count_of_each: 2,
      note_on_each: "off the point",
    })

    expect sent.int_at("id") == anns_checklist
    scene(region)
  })
}

pub fn Region.checklist(self) -> Reply { @ann.get("/checklists/{anns_checklist}") }
pub fn Region.outing_code(self) -> Text { @checklist().text_at("outing_code") }

pub fn Region.correct(self, site_id: Int, date: Str) -> Reply {
  correct(@ann, anns_checklist, site_id, date)
}

// Returns a checklist that a companion could send, for the outing that Ann's is in now.
pub fn Region.along_with_ann(self) -> NewChecklist {
  anns = @checklist()
  NewChecklist {
    site_id: anns.int_at("site_id"),
    date: anns.text_at("date"),
    outing_code: anns.text_at("outing_code"),
  }
}

// Where a correction takes a checklist.
pub table Target | site_id: Int | date: Str {
  as_sent        | site_a       | "2026-01-05"
  other_site     | site_b       | "2026-01-05"
  other_date     | site_a       | "2026-01-04"
  no_such_site   | 99           | "2026-01-04"
}

// The news once Ann's checklist has been corrected to B, on January 6.
pub const news_at_b: Str = `[{"species_id":1,"name":"Diver","is_protected":false,"date":"2026-01-06","site_id":2,"misses_since":0}]`

// ## Reading a search

// Returns the outings at A and at B.
pub fn Region.outings(self) -> (Int, Int) {
  advice = @search()
  (advice.int_at("sites.0.outings"), advice.int_at("sites.1.outings"))
}

// Lists each suggestion's species, as "B Diver 0.7143".
pub fn chances(advice: Reply) -> List<Text> {
  list_at(advice, "suggestions").flat_map(pick => {
    site = pick.text_at("name")
    list_at(pick, "species").map(line => "{site} {line.text_at("name")} {line.json_at("chance")}")
  })
}

// Lists the news, as "Diver 2026-01-06 B 0". The last number is the misses since.
pub fn news(advice: Reply) -> List<Text> {
  list_at(advice, "news").map(item => {
    site = ["A", "B", "C"][item.int_at("site_id") - 1]
    "{item.text_at("name")} {item.text_at("date")} {site} {item.int_at("misses_since")}"
  })
}

pub fn has_nothing_to_offer(advice: Reply) -> Bool {
  advice.json_at("suggestions") == "[]" and advice.json_at("news") == "[]"
}
