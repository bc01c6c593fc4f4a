// Correcting a checklist's site or date. The numbered cases are those of the ticket that asked for
// it.
import keys { KeyChecks }
import random
import tasks
import server/scenarios { Reply, served_routes }
import server/test_db
import ./every_route { add_sample_rows, sample_request }
import ./helpers {
  NewChecklist, add_member, add_reviewer, add_site, add_species, admin, correct, join, review,
  sighting_id, species_body, statuses, submit, submit_many, suggestions, test_keys, try_submit,
  with_keys, with_server,
}
import ./two_sites { Region, anns_bird, anns_checklist, site_a, site_b, with_anns_checklist }

with scenarios
with Keys, KeyChecks = test_keys()

// All that's stored of anyone's checklists.
fn stored() -> List<List<Text?>> {
  test_db.rows("""
    select outing::text from outing union all select checklist::text from checklist
    union all select sighting::text from sighting order by 1
    """)
}

const news_at_b: Str = `[{"species_id":1,"name":"Diver","is_protected":false,"date":"2026-01-06","site_id":2,"misses_since":0}]`

test "case 1: a corrected checklist belongs to its new site and date alone" {
  with_anns_checklist(region => {
    (at_first, first_code) = (region.search(), region.outing_code())
    expect at_first.int_at("suggestions.size") == 1 and region.outings() == (6, 5)
    expect at_first.text_at("suggestions.0.name") == "A"
    expect at_first.json_at("suggestions.0.species.0.chance") == "0.5"

    reply = region.correct(site_b, "2026-01-06")
    code = reply.text_at("outing_code")
    summary = `{"id":11,"site_id":2,"date":"2026-01-06","is_complete":true,"outing_code":"` + code
    expect reply.status() == 200 and code != first_code
    expect reply.body
      == summary
        + `","sightings":[{"species_id":1,"name":"Diver","count":2,"note":"off the point",`
        + `"status":"accepted"}]}`
    expect region.checklist().body == reply.body
    expect region.ann.get("/checklists").json_at("items") == "[" + summary + `"}]`

    advice = region.search()
    expect advice.int_at("suggestions.size") == 1 and region.outings() == (5, 6)
    expect advice.text_at("suggestions.0.name") == "B" and advice.json_at("news") == news_at_b
    expect advice.json_at("suggestions.0.species.0.rate") == "0.1667"
    expect advice.json_at("suggestions.0.species.0.chance") == "0.5"

    accepted = add_reviewer("rae").get("/sightings?status=accepted")
    expect accepted.int_at("items.size") == 1
    expect ["species", "site", "date"].map(field => accepted.text_at("items.0.{field}"))
      == ["Diver", "B", "2026-01-06"]
  })
}

test "case 2: the old code stops working, and the new one can be shared" {
  with_anns_checklist(region => {
    as_it_was = region.along_with_ann()
    code = region.correct(site_b, "2026-01-06").text_at("outing_code")
    expect try_submit(region.bo, as_it_was).status() == 400
    _ = submit(region.bo, NewChecklist { site_id: site_b, date: "2026-01-06", outing_code: code })
    expect region.outings() == (5, 6)
  })
}

test "case 3: a new date may be in another year, or another season" {
  with_anns_checklist(region => {
    listed = region.ann.get("/life-list")
    expect listed.text_at("items.0.name") == "Diver"

    expect region.correct(site_a, "2025-01-05").status() == 200
    advice = region.search()
    expect region.outings() == (6, 5) and advice.json_at("news") == "[]"
    expect advice.json_at("suggestions.0.species.0.chance") == "0.1667"
    expect advice.text_at("suggestions.0.species.0.last_reported") == "2025-01-05"
    expect region.ann.get("/life-list").body == listed.body

    expect region.correct(site_a, "2025-06-05").status() == 200
    expect region.outings() == (5, 5) and region.search().json_at("suggestions") == "[]"
    expect region.ann.get("/life-list").body == listed.body
  })
}

test "case 4: a corrected checklist can join its companion's outing" {
  with_anns_checklist(region => {
    code =
      submit(region.bo, NewChecklist { site_id: site_a, date: "2026-01-04" }).text_at("outing_code")
    expect join(region.ann, anns_checklist, code).status() == 409
    expect region.correct(site_a, "2026-01-04").status() == 200 and region.outings() == (7, 5)
    expect join(region.ann, anns_checklist, code).status() == 200 and region.outings() == (6, 5)
  })
}

test "case 5: a shared checklist can't be corrected, except to what it is" {
  with_anns_checklist(region => {
    along = region.along_with_ann()
    bos = submit(region.bo, NewChecklist { ..along, is_complete: each(true, false) }).int_at("id")
    (before, first_code) = (stored(), region.outing_code())
    for (member, id) in [(region.ann, anns_checklist), (region.bo, bos)] {
      refusal = correct(member, id, site_b, "2026-01-06")
      expect refusal.status() == 409 and refusal.contains("shared_outing")
      expect correct(member, id, site_a, "2026-01-05").text_at("outing_code") == first_code
      expect stored() == before
    }

    // Once its companion has gone, it leaves nobody behind.
    expect region.bo.delete("/checklists/{bos}").status() == 204
    expect region.correct(site_b, "2026-01-06").status() == 200
  })
}

test "case 6: an incomplete checklist stays incomplete, and its news moves" {
  with_anns_checklist(false, region => {
    expect region.correct(site_b, "2026-01-06").json_at("is_complete") == "false"
    expect region.outings() == (5, 5) and region.search().json_at("suggestions") == "[]"
    expect region.search().json_at("news") == news_at_b
  })
}

test "case 7: a correction that's refused changes nothing" {
  with_anns_checklist(region => {
    (before, checklist, advice) = (stored(), region.checklist().body, region.search().body)
    for (site_id, date) in [
      (99, "2026-01-06"),
      (site_b, "2027-03-04"),
      (site_b, "2026-02-30"),
      (site_b, "0000-01-01"),
      (99, "2027-03-04"),
    ] {
      refusal = region.correct(site_id, date)
      expect refusal.status() == 400
      expect refusal.body == try_submit(region.ann, NewChecklist { site_id, date }).body
    }

    for body in [`{"site_id":2}`, `{"date":"2026-01-06"}`] {
      expect region.ann.put("/checklists/{anns_checklist}/visit", body).status() == 400
    }

    for other in [region.bo, add_reviewer("rae"), admin()] {
      expect correct(other, anns_checklist, site_b, "2026-01-06").status() == 404
      expect correct(other, anns_checklist, site_a, "2026-01-05").status() == 404
      expect correct(other, anns_checklist, site_a, "2026-02-30").status() == 400
    }

    expect correct(region.ann, 99, site_b, "2026-01-06").status() == 404
    expect stored() == before
    expect region.checklist().body == checklist and region.search().body == advice
  })
}

test "the site and the date that a checklist has change nothing, but a new site alone does" {
  with_anns_checklist(region => {
    (before, first_code) = (stored(), region.outing_code())
    same = region.correct(site_a, "2026-01-05")
    expect same.status() == 200 and same.body == region.checklist().body and stored() == before

    expect region.correct(site_b, "2026-01-05").text_at("outing_code") != first_code
    expect region.outings() == (5, 6)
  })
}

// ## Reviews

// B's area then has this many complete outings in January, apart from Ann's.
fn Region.watch(self, outings: Int) {
  submit_many(@bo, outings - 10, NewChecklist { site_id: site_b, date: "2025-01-03" })
}

test "a bird that's new to a well-watched area waits for a reviewer, and can't vouch for itself" {
  with_anns_checklist(region => {
    region.watch(19)
    expect statuses(region.correct(site_b, "2026-01-06")) == "accepted"

    _ = submit(region.bo, NewChecklist { site_id: site_b, date: "2025-01-03" })
    expect statuses(region.correct(site_b, "2026-01-06")) == "accepted"
    expect statuses(region.correct(site_a, "2026-01-06")) == "pending"
    advice = region.search()
    expect advice.json_at("missing_species") == "[]" and advice.json_at("news") == "[]"
    expect region.outings() == (6, 15)

    expect review(admin(), sighting_id(anns_bird), "confirmed").status() == 204
    expect region.search().int_at("missing_species.0.reports") == 1
  })
}

test "a bird can't be brought in from a place or a season where nothing is unusual" {
  with_anns_checklist(region => {
    region.watch(20)
    (teal, remote) = (add_species("Teal"), add_site("Remote", 58.0))
    for (site_id, date) in [(remote, "2026-01-06"), (site_b, "2026-07-01")] {
      sent = submit(region.bo, NewChecklist {
        site_id,
        date,
        species: [anns_bird, teal],
        is_complete: each(true, false),
      })

      expect statuses(sent) == "accepted accepted"

      // Ann's diver has made that one usual.
      expect statuses(correct(region.bo, sent.int_at("id"), site_b, "2026-01-06"))
        == "accepted pending"
      expect not region.search().contains("Teal")
    }
  })
}

test "a correction reopens a confirmed rarity, and neither lifts a rejection nor ends a wait" {
  with_anns_checklist(region => {
    region.watch(20)
    (hoopoe, owl) = (add_species("Hoopoe", is_rare: true), add_species("Owl", is_protected: true))
    (roller, teal, jay) =
      (add_species("Roller", is_rare: true), add_species("Teal"), add_species("Jay"))
    species = [hoopoe, owl, roller, teal, jay]
    id = submit(region.bo, NewChecklist { site_id: site_a, date: "2026-01-05", species })
      .int_at("id")
    for bird in [hoopoe, owl, teal] {
      expect review(admin(), sighting_id(bird), "confirmed").status() == 204
    }

    expect review(admin(), sighting_id(roller), "rejected").status() == 204
    listed = region.bo.get("/life-list").body
    expect statuses(correct(region.bo, id, site_a, "2026-01-05"))
      == "confirmed confirmed rejected confirmed pending"

    // Nobody has watched in July, so the teal and the jay aren't unusual then.
    expect statuses(correct(region.bo, id, site_a, "2026-07-01"))
      == "pending pending rejected confirmed pending"
    expect statuses(correct(region.bo, id, site_b, "2026-01-06"))
      == "pending pending rejected pending pending"
    expect region.bo.get("/life-list").body == listed
    expect admin().get("/sightings?site_id={site_b}").int_at("items.size") == 4
    expect admin().get("/sightings?site_id={site_a}").int_at("items.size") == 0
  })
}

test "a correction goes by how its species are marked now" {
  with_anns_checklist(region => {
    is_rare = each(true, false)
    marked = species_body("Diver", is_rare, is_protected: not is_rare)
    expect admin().put("/species/{anns_bird}", marked).status() == 200
    expect statuses(region.correct(site_b, "2026-01-06")) == "pending"
  })
}

test "a reviewer who only saw a sighting at its old site can't make it count at the new one" {
  with_anns_checklist(region => {
    (rae, hoopoe) = (add_reviewer("rae"), add_species("Hoopoe", is_rare: true))
    checklist = NewChecklist { site_id: site_a, date: "2026-01-05", species: [hoopoe] }
    id = submit(region.bo, checklist).int_at("id")
    (seen, was) = (sighting_id(hoopoe), each("pending", "rejected"))
    if was == "rejected" { expect review(rae, seen, "rejected").status() == 204 }

    expect statuses(correct(region.bo, id, site_b, "2026-01-06")) == was
    expect review(rae, seen, "confirmed", was).status() == 404
    expect not region.search().contains("Hoopoe")

    expect review(rae, sighting_id(hoopoe, was), "confirmed", was).status() == 204
    expect region.search().text_at("news.0.name") == "Hoopoe"
  })
}

test "a rejection that was meant for the old site doesn't take an accepted bird off my list" {
  with_anns_checklist(region => {
    (rae, seen) = (add_reviewer("rae"), sighting_id(anns_bird, "accepted"))
    expect region.correct(site_b, "2026-01-06").status() == 200
    for verdict in ["rejected", "confirmed"] {
      expect review(rae, seen, verdict, "accepted").status() == 404
    }

    expect statuses(region.checklist()) == "accepted"
    expect region.ann.get("/life-list").text_at("items.0.name") == "Diver"
    expect region.search().json_at("news") == news_at_b
    expect review(rae, sighting_id(anns_bird, "accepted"), "rejected", "accepted").status() == 204
  })
}

test "a verdict on a confirmed bird misses after a new date, but not after the same one" {
  with_anns_checklist(region => {
    rae = add_reviewer("rae")
    expect review(rae, sighting_id(anns_bird, "accepted"), "confirmed", "accepted").status() == 204
    seen = sighting_id(anns_bird, "confirmed")
    expect statuses(region.correct(site_a, "2026-01-04")) == "confirmed"
    expect review(rae, seen, "rejected", "confirmed").status() == 404

    seen_again = sighting_id(anns_bird, "confirmed")
    expect region.correct(site_a, "2026-01-04").status() == 200
    expect region.correct(99, "2026-01-04").status() == 400
    expect review(rae, seen_again, "rejected", "confirmed").status() == 204
  })
}

// Where a correction takes a checklist.
table Target   | site_id: Int | date: Str {
  as_sent      | site_a       | "2026-01-05"
  other_site   | site_b       | "2026-01-05"
  other_date   | site_a       | "2026-01-04"
  no_such_site | 99           | "2026-01-04"
}

test "a verdict lands exactly if its checklist hasn't moved since it was listed" {
  // Each says whether the checklist has a companion then. The second may take it back where it was.
  attempts = [(each(Target.all), each(false, true)), (each(Target.all), false)]
  verdict = each("confirmed", "rejected")
  with_anns_checklist(region => {
    all_statuses = ["accepted", "pending", "confirmed", "rejected"]
    species = all_statuses.map(status => add_species(status, is_rare: status == "pending"))
    var at = Target.as_sent, has_moved = false
    id = submit(region.bo, NewChecklist { site_id: at.site_id, date: at.date, species })
      .int_at("id")
    for i in 2..4 {
      _ = review(admin(), sighting_id(species[i], "accepted"), all_statuses[i], "accepted")
    }

    listed = List.filled_by(4, i => sighting_id(species[i], all_statuses[i]))
    for (target, is_shared) in attempts {
      outing_code = region.bo.get("/checklists/{id}").text_at("outing_code")
      along = NewChecklist { site_id: at.site_id, date: at.date, outing_code }
      companion = if is_shared { some(submit(region.cy, along).int_at("id")) } else { none }
      if correct(region.bo, id, target.site_id, target.date).status() == 200 and target != at {
        at = target
        has_moved = true
      }

      if companion is some(other) {
        expect region.cy.delete("/checklists/{other}").status() == 204
      }
    }

    for i, was in all_statuses {
      before = stored()
      expect review(admin(), listed[i], verdict, was).status() == if has_moved { 404 } else { 204 }
      if has_moved {
        expect stored() == before
        expect review(admin(), sighting_id(species[i], was), verdict, was).status() == 204
      }
    }
  })
}

// ## Repeats and races

test "a repeat doesn't undo a later correction, even if the first reply was lost" {
  with_server(() => {
    (ann, site_id) = (add_member("ann"), add_site("A"))
    (keyed, id) = (with_keys(ann, ["k"]), submit(ann, NewChecklist { site_id }).int_at("id"))
    _ = simulate(only: [:lost_reply], () => correct(keyed, id, site_id, "2026-01-06"))
    expect correct(keyed, id, site_id, "2026-01-06").text_at("date") == "2026-01-06"

    later = correct(ann, id, site_id, "2026-01-04")
    expect correct(keyed, id, site_id, "2026-01-06").body == later.body
    expect ann.get("/checklists/{id}").body == later.body

    expect ann.delete("/checklists/{id}").status() == 204
    expect correct(keyed, id, site_id, "2026-01-06").status() == 404
  })
}

test "a key is for one request, and is its member's own" {
  with_anns_checklist(region => {
    keyed = with_keys(region.ann, ["k"])
    other = submit(region.ann, NewChecklist { site_id: site_a }).int_at("id")
    expect correct(keyed, anns_checklist, site_b, "2026-01-06").status() == 200
    before = stored()
    for refusal in [
      correct(keyed, anns_checklist, site_b, "2026-01-07"),
      correct(keyed, other, site_b, "2026-01-06"),
    ] {
      expect refusal.status() == 409 and refusal.contains("key_reused")
    }

    expect stored() == before
    expect correct(with_keys(region.bo, ["k"]), 1, site_b, "2026-01-06").status() == 200
  })
}

test "a correction with an empty key, or two keys, is refused and changes nothing" {
  with_anns_checklist(region => {
    before = stored()
    odd = with_keys(region.ann, if each(true, false) { [""] } else { ["k1", "k2"] })
    for date in ["2026-01-02", "2026-01-03"] {
      refusal = correct(odd, anns_checklist, site_a, date)
      expect refusal.status() == 400 and refusal.text_at("code") == "odd_key"
    }

    expect stored() == before
    keyed = with_keys(region.ann, ["k1"])
    for _ in 0..2 {
      expect correct(keyed, anns_checklist, site_a, "2026-01-02").status() == 200
      expect region.checklist().text_at("date") == "2026-01-02"
    }

    expect correct(keyed, anns_checklist, site_a, "2026-01-03").status() == 409
  })
}

test "an odd key means what it does on other routes" {
  with_anns_checklist(region => {
    key = each("", `""`, `"k"`, "a b", "a,b", "é", "k".repeat(20_000))
    keyed = with_keys(region.ann, List.filled(each(1, 2), key))
    for date in ["2026-01-03", "2026-01-04"] {
      sent = try_submit(keyed, NewChecklist { site_id: site_b, date })
      corrected = correct(keyed, anns_checklist, site_b, date)
      expect corrected.status() == if sent.status() == 201 { 200 } else { sent.status() }
      if sent.status() == 400 { expect corrected.body == sent.body }
    }
  })
}

test "every route that goes by keys refuses an odd one" {
  odd: List<Text> = if each(true, false) { [""] } else { ["k1", "k2"] }
  with_server(() => {
    add_sample_rows()
    var lax = List<Text>()
    for (method, pattern) in served_routes().filter(route => route.0 is not ("GET" | "HEAD")) {
      request = sample_request(admin(), method, pattern, keys: odd)
      if not request.send().contains("odd_key") { lax.push("{method} {pattern}") }
    }

    // This one ignores keys, so it never takes a request for a repeat.
    expect lax == ["POST /accounts/:id/token"]
  })
}

test "a correction that gets 200 is made, unless it repeats one under its key" {
  with_anns_checklist(region => {
    var rng = random.new(u64(each(0..3))), at = Target.as_sent, used = Set<(Text, Target)>()
    for turn in 0..60 {
      choices: List<List<Text>> = [[], [""], ["k{turn / 10}"], ["k{turn / 20}"]]
      (sent, target) = (choices[rng.below(choices.size)], Target.all[rng.below(Target.all.size)])
      reply = correct(with_keys(region.ann, sent), anns_checklist, target.site_id, target.date)
      if reply.status() == 200 and not sent.any(key => used.has((key, target))) {
        at = target
        if sent is [key] and key != "" { used.add((key, target)) }
      }

      shown = region.checklist()
      expect (shown.int_at("site_id"), shown.text_at("date")) == (at.site_id, at.date)
    }
  })
}

test "a verdict that races a correction doesn't count at the new site" {
  with_anns_checklist(region => {
    (rae, hoopoe) = (add_reviewer("rae"), add_species("Hoopoe", is_rare: true))
    id = submit(region.bo, NewChecklist { site_id: site_a, species: [hoopoe] }).int_at("id")
    seen = sighting_id(hoopoe)
    answers = simulate(only: [], () => tasks.map_index(2, i => {
      if i == 0 {
        review(rae, seen, "confirmed").status()
      } else {
        correct(region.bo, id, site_b, "2026-01-06").status()
      }
    }))

    expect answers == [204, 200] or answers == [404, 200]
    expect statuses(region.bo.get("/checklists/{id}")) == "pending"
  })
}

test "a rejection that races a correction either comes first or misses" {
  with_server(() => {
    (ann, site_id) = (add_member("ann"), add_site("A"))
    id = submit(ann, NewChecklist { site_id, species: [add_species("Diver")] }).int_at("id")
    seen = sighting_id(anns_bird, "accepted")
    replies = simulate(only: [], () => tasks.map_index(2, i => {
      if i == 0 {
        review(admin(), seen, "rejected", "accepted")
      } else {
        correct(ann, id, site_id, "2026-01-06")
      }
    }))

    outcome = (replies[0].status(), statuses(replies[1]))
    expect outcome == (204, "rejected") or outcome == (404, "accepted")
    expect ann.get("/checklists/{id}").body == replies[1].body
  })
}

test "a companion who arrives during a correction is neither moved nor left behind" {
  with_anns_checklist(region => {
    along = region.along_with_ann()
    answers = simulate(only: [], () => tasks.map_index(2, i => {
      if i == 0 {
        region.correct(site_b, "2026-01-06").status()
      } else {
        try_submit(region.bo, along).status()
      }
    }))

    expect (answers, region.outings()) == ([200, 400], (5, 6))
      or (answers, region.outings()) == ([409, 201], (6, 5))
  })
}

test "an outing counts once while two corrections of it race a search" {
  with_anns_checklist(region => {
    replies = simulate(only: [], () => tasks.map_index(3, i => match i {
      0 => region.correct(site_b, "2026-01-06")
      1 => region.correct(site_a, "2026-01-04")
      else => region.search()
    }))

    expect replies[0].int_at("site_id") == site_b and replies[1].text_at("date") == "2026-01-04"
    for advice in [replies[2], region.search()] {
      expect advice.int_at("missing_species.0.outings") == 11
      expect advice.int_at("missing_species.0.reports") == 1
    }

    expect test_db.rows("select id from outing").size == 11
  })
}
