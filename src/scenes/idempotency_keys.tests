// Writes that are repeated under an idempotency key, and the keys that are refused.
import keys { KeyChecks }
import random
import server/scenarios { served_routes }
import ./every_route { add_sample_rows, sample_request }
import ./helpers {
  NewChecklist, add_member, add_site, add_species, admin, correct, list_at, stored_checklists,
  submit, test_keys, try_submit, with_keys, with_server,
}
import ./two_sites { Target, anns_checklist, site_a, site_b, with_anns_checklist }

with scenarios
with Keys, KeyChecks = test_keys()

test "every route that goes by keys refuses an odd one" {
  odd: List<Text> = if each(true, false) { [""] } else { ["k1", "k2"] }
  with_server(() => {
    add_sample_rows()
    var lax = List<Text>()
    for (method, pattern) in served_routes().filter(route => route.0 is not ("GET" | "HEAD")) {
      request = sample_request(admin(), method, pattern, keys: odd)
      if not request.send().contains("odd_key") { lax.push("{method} {pattern}") }
    }

    // This one ignores keys, so it never takes a request for a repeat.
    expect lax == ["POST /accounts/:id/token"]
  })
}

// ## Sending a checklist

test "a retry doesn't add a second checklist, even if a reply is lost" {
  with_server(() => {
    ann = with_keys(add_member("ann"), ["k"])
    checklist = NewChecklist { site_id: add_site("Marsh"), species: [add_species("Wren")] }
    _ = simulate(only: [:lost_reply], () => try_submit(ann, checklist))
    _ = submit(ann, checklist)
    expect ann.get("/checklists").int_at("items.size") == 1
  })
}

test "a repeat gets its first reply after a correction, and 409 once its checklist is deleted" {
  with_anns_checklist(region => {
    keyed = with_keys(region.ann, ["k"])
    checklist = NewChecklist { site_id: site_b, date: "2026-01-03" }
    first = submit(keyed, checklist)
    id = first.int_at("id")
    expect correct(keyed, id, site_b, "2026-01-04").status() == 200
    expect submit(keyed, checklist).body == first.body
    expect region.ann.get("/checklists/{id}").text_at("date") == "2026-01-04"

    expect region.ann.delete("/checklists/{id}").status() == 204
    refusal = try_submit(keyed, checklist)
    expect refusal.status() == 409 and refusal.text_at("code") == "already_done"
    kept = list_at(region.ann.get("/checklists"), "items")
    expect kept.map(summary => summary.int_at("id")) == [anns_checklist]
  })
}

// ## Correcting one, whose route handles its own keys

test "a repeat doesn't undo a later correction, even if the first reply was lost" {
  with_server(() => {
    (ann, site_id) = (add_member("ann"), add_site("A"))
    (keyed, id) = (with_keys(ann, ["k"]), submit(ann, NewChecklist { site_id }).int_at("id"))
    _ = simulate(only: [:lost_reply], () => correct(keyed, id, site_id, "2026-01-06"))
    expect correct(keyed, id, site_id, "2026-01-06").text_at("date") == "2026-01-06"

    later = correct(ann, id, site_id, "2026-01-04")
    expect correct(keyed, id, site_id, "2026-01-06").body == later.body
    expect ann.get("/checklists/{id}").body == later.body

    expect ann.delete("/checklists/{id}").status() == 204
    expect correct(keyed, id, site_id, "2026-01-06").status() == 404
  })
}

test "a key is for one request, and is its member's own" {
  with_anns_checklist(region => {
    keyed = with_keys(region.ann, ["k"])
    other = submit(region.ann, NewChecklist { site_id: site_a }).int_at("id")
    expect correct(keyed, anns_checklist, site_b, "2026-01-06").status() == 200
    before = stored_checklists()
    for refusal in [
      correct(keyed, anns_checklist, site_b, "2026-01-07"),
      correct(keyed, other, site_b, "2026-01-06"),
    ] {
      expect refusal.status() == 409 and refusal.contains("key_reused")
    }

    expect stored_checklists() == before
    expect correct(with_keys(region.bo, ["k"]), 1, site_b, "2026-01-06").status() == 200
  })
}

test "a correction with an empty key, or two keys, is refused and changes nothing" {
  with_anns_checklist(region => {
    before = stored_checklists()
    odd = with_keys(region.ann, if each(true, false) { [""] } else { ["k1", "k2"] })
    for date in ["2026-01-02", "2026-01-03"] {
      refusal = correct(odd, anns_checklist, site_a, date)
      expect refusal.status() == 400 and refusal.text_at("code") == "odd_key"
    }

    expect stored_checklists() == before
    keyed = with_keys(region.ann, ["k1"])
    for _ in 0..2 {
      expect correct(keyed, anns_checklist, site_a, "2026-01-02").status() == 200
      expect region.checklist().text_at("date") == "2026-01-02"
    }

    expect correct(keyed, anns_checklist, site_a, "2026-01-03").status() == 409
  })
}

test "an odd key means what it does on other routes" {
  with_anns_checklist(region => {
    key = each("", `""`, `"k"`, "a b", "a,b", "é", "k".repeat(20_000))
    keyed = with_keys(region.ann, List.filled(each(1, 2), key))
    for date in ["2026-01-03", "2026-01-04"] {
      sent = try_submit(keyed, NewChecklist { site_id: site_b, date })
      corrected = correct(keyed, anns_checklist, site_b, date)
      expect corrected.status() == if sent.status() == 201 { 200 } else { sent.status() }
      if sent.status() == 400 { expect corrected.body == sent.body }
    }
  })
}

test "a correction that gets 200 is made, unless it repeats one under its key" {
  with_anns_checklist(region => {
    var rng = random.new(u64(each(0..3))), at = Target.as_sent, used = Set<(Text, Target)>()
    for turn in 0..60 {
      choices: List<List<Text>> = [[], [""], ["k{turn / 10}"], ["k{turn / 20}"]]
      (sent, target) = (choices[rng.below(choices.size)], Target.all[rng.below(Target.all.size)])
      reply = correct(with_keys(region.ann, sent), anns_checklist, target.site_id, target.date)
      if reply.status() == 200 and not sent.any(key => used.has((key, target))) {
        at = target
        if sent is [key] and key != "" { used.add((key, target)) }
      }

      shown = region.checklist()
      expect (shown.int_at("site_id"), shown.text_at("date")) == (at.site_id, at.date)
    }
  })
}
