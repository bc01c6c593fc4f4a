fn day_of(text: Str) -> CalendarDay { calendar_day(Date.parse(text) else panic("not a date")) }

test "a date has its place in a leap year, whatever its own year" {
  for date in Date { year: 2027, month: 1, day: 1 }.through(Date {
    year: 2028,
    month: 12,
    day: 31,
  }) {
    expect calendar_day(date) == Date { ..date, year: 2000 }.day_of_year()
  }
}

test "a season runs over the new year" {
  days = days_around(day_of("2027-01-07"))
  expect days.size == 43
  expect days.has(day_of("2019-12-17")) and not days.has(day_of("2019-12-16"))
  expect days.has(day_of("2024-01-28")) and not days.has(day_of("2024-01-29"))
}

test "each unbroken stretch of a season is one run, and the search is in its own year's" {
  dates = Date { year: 2021, month: 1, day: 1 }.through(Date { year: 2026, month: 12, day: 31 })
  for searched in dates.filter(date => date.year is 2023 | 2024) {
    days = Set.of(days_around(calendar_day(searched)))
    in_season = dates.filter(date => days.has(calendar_day(date)))
    expect run_of(searched, searched) == searched.year
    for at in 1..in_season.size {
      (earlier, later) = (in_season[at - 1], in_season[at])
      breaks = if earlier.plus_days(1) == later { 0 } else { 1 }
      expect run_of(later, searched) == run_of(earlier, searched) + breaks
    }
  }
}
