// Which birds a search with `recent_days` takes for one-offs, and so gives no chance.
import keys { KeyChecks }
import server/scenarios
import ./helpers { test_keys }
import ./two_sites { chances, diver, site_a, site_b, vagrant, with_old_vagrant }

with scenarios
with Keys, KeyChecks = test_keys()

test "a one-off takes outings in two other runs, and a run may span the new year" {
  with_old_vagrant("2022-12-20", region => {
    advice = region.search()
    expect chances(advice) == ["A Vagrant 0.75", "B Diver 0.7143"]
    expect advice.text_at("suggestions.0.species.0.last_reported") == "2019-01-05"
  })
}

test "a one-off's reports are all in one run" {
  with_old_vagrant(region => {
    region.outing(site_a, "2018-12-28", [vagrant])
    expect chances(region.search()) == ["B Diver 0.7143"]
  })

  with_old_vagrant(region => {
    region.outing(site_a, "2017-12-28", [vagrant])
    expect chances(region.search()) == ["A Vagrant 0.7778", "B Diver 0.7143"]
  })
}

test "a one-off's run has ended, and the site's other runs may come after the search" {
  with_old_vagrant(region => {
    for date in ["2018-01-07", "2018-12-20", "2019-01-26"] {
      expect chances(region.search(1, date))[0] == "A Vagrant 0.75"
    }

    expect chances(region.search(1, "2019-12-20")) == ["B Diver 0.3333"]
  })
}

test "a one-off is left out at its own site alone, where other birds still count" {
  with_old_vagrant(region => {
    for year in [2023, 2024] {
      region.outing(site_a, "{year}-01-06", [diver])
      region.outing(site_b, "{year}-01-06", [vagrant])
    }

    expect chances(region.search()) == ["B Diver 0.625", "B Vagrant 0.125", "A Diver 0.2"]
  })
}
