// Which parameters a search takes, and how it refuses the rest.
import keys { KeyChecks }
import server/scenarios { Reply, served_routes }
import ./helpers { add_member, admin, suggestions, test_keys, with_server }
import ./two_sites { with_anns_checklist, with_old_vagrant }

with scenarios
with Keys, KeyChecks = test_keys()

test "a trip has to make sense, though there may be nowhere to go" {
  with_server(() => {
    ann = add_member("ann")
    for query in ["", "radius_km=-1", "radius_km=501", "radius_km=NaN", "radius_km=5&max_sites=0"] {
      expect suggestions(ann, query).status() == 400
    }

    expect suggestions(ann).body
      == `{"date":"2027-03-01","expected_new_species":0,"suggestions":[],"missing_species":[],"sites":[]}`
  })
}

test "recent_days is a whole number from 1 to 21, on any date" {
  with_old_vagrant(region => {
    for days in ["0", "22", "1.5", "-1", "", "week", "7&recent_days=0"] {
      expect suggestions(region.cy, "radius_km=50&recent_days={days}").status() == 400
    }

    for date in ["0000-01-01", "0001-01-05", "9999-12-31", ""] {
      expect region.search(21, date).status() == 200
    }
  })
}

fn refuses(reply: Reply, parameter: Str) -> Bool {
  reply.status() == 400 and reply.text_at("field") == parameter
}

test "a misspelt search is refused, and told which parameter is wrong" {
  with_anns_checklist(bird: "Harrier", region => {
    for (query, wrong) in [
      ("data=2026-01-07&recent_days=7", "data"),
      ("date=2026-01-07&recent_day=7", "recent_day"),
      ("date=2026-01-07&recent_days=7&x=", "x"),
    ] {
      expect refuses(suggestions(region.cy, "radius_km=50&{query}"), wrong)
    }

    with_all_six = suggestions(region.cy, "radius_km=50&date=2026-01-07&recent_days=7&max_sites=1")
    expect with_all_six.status() == 200 and with_all_six.body == region.search().body
  })
}

test "an empty date is the same as none, but no other parameter may be empty" {
  with_anns_checklist(region => {
    undated = suggestions(region.cy, "radius_km=50&recent_days=7")
    expect undated.status() == 200 and region.search(date: "").body == undated.body
    for name in ["max_sites", "recent_days"] {
      expect refuses(suggestions(region.cy, "radius_km=50&{name}="), name)
    }

    expect refuses(suggestions(region.cy, "radius_km="), "radius_km")
  })
}

test "a search with several slips names an unknown parameter first, and recent_days last" {
  with_server(() => {
    for (query, wrong) in [
      ("radius_km=50&recent_days=0&y=1&x=1", "y"),
      ("recent_days=0", "radius_km"),
      ("recent_days=0&radius_km=50&date=soon", "date"),
      ("recent_days=0&radius_km=50&max_sites=0", "max_sites"),
      ("recent_days=%ff&radius_km=50&max_sites=0", "max_sites"),
      ("recent_days=%ff&radius_km=50", "recent_days"),
    ] {
      expect refuses(suggestions(admin(), query), wrong)
    }
  })
}

test "a search takes its six parameters and names any other, though a list ignores it" {
  six: List<Text> = [
    "latitude=52", "longitude=1", "radius_km=50", "date=2026-01-07", "max_sites=1", "recent_days=7",
  ]
  at = each(0..6)
  with_server(() => {
    (name, value) = six[at].cut('=')
    others = "/suggestions?" + six.filter(pair => pair != six[at]).join("&")
    right = admin().get("{others}&{six[at]}")
    expect right.status() == 200
    expect admin().get("{others}&&%{Int(name[0]).hex(2)}{six[at][1..]}&").body == right.body

    var slips: List<Text> = [name.upper_ascii(), "{name}s"]
    for left_out in 0..name.size { slips.push("{name[..left_out]}{name[left_out + 1..]}") }
    for slip in slips {
      for sent in ["{slip}={value else ""}", "{slip}=", slip] {
        expect refuses(admin().get("{others}&{sent}"), slip)
        expect refuses(admin().get("{others}&{sent}&{six[at]}"), slip)
      }
    }

    for (method, path) in served_routes() {
      if method != "GET" or path == "/suggestions" or path.contains(":") { continue }
      expect admin().get("{path}?{slips[0]}=1").status() == 200
    }
  })
}
