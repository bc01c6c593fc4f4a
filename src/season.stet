// A season is the same stretch of the calendar in every year.
import time { Date }

// A date's place in the calendar of a leap year, so that March 1 is day 61 in every year. Outings
// are stored with this number, so changing it takes a migration.
pub type CalendarDay = Int where 1 <= it <= 366

pub const days_each_side = 21

const days_before_month = [0, 31, 60, 91, 121, 152, 182, 213, 244, 274, 305, 335]

pub fn calendar_day(date: Date) -> CalendarDay { days_before_month[date.month - 1] + date.day }

// Returns the days of the season around `middle`, which may run over the new year.
pub fn days_around(middle: CalendarDay) -> List<Int> {
  claim every day in 1..=366 {
    result.has(day) == ((day - middle).abs() <= 21 or (day - middle).abs() >= 366 - 21)
  }

  var days = List<Int>()
  for day in 1..367 {
    apart = (day - middle).abs()
    if min(apart, 366 - apart) <= days_each_side { days.push(day) }
  }

  days
}

// A run is one year's unbroken stretch of a season's days. It goes by the year of its middle day,
// since it may span the new year. Returns the run that has `date`, in the season of `searched`.
pub fn run_of(date: Date, searched: Date) -> Int {
  // No day from three weeks before the search onward is in a run that had ended by then.
  claim if date.day_number() > searched.day_number() - 21 { result >= searched.year }

  ahead = calendar_day(date) - calendar_day(searched)
  if ahead > days_each_side {
    date.year + 1
  } else if ahead < -days_each_side {
    date.year - 1
  } else {
    date.year
  }
}
