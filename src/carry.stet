// Works out which days a forecast is carried over to, when they have none of their own.
must not panic

import time { Date }

pub const max_days = 3

// Returns those from today on. `with_forecast` has the days that have their own, in any order.
pub fn days_from(source: Date, with_forecast: [Date], today: Date) -> List<Date> {
  claim every day: Date {
    result.has(day)
      == (day.day_number() >= today.day_number() and is_source(source, day, with_forecast))
  }

  // No day's own forecast is replaced by another day's.
  claim every day in result { day != source and not with_forecast.has(day) }

  List
    .filled_by(max_days, at => at + 1)
    .filter_map(gap => source.plus_days(gap))
    .filter(day => day >= today and not with_forecast.any(other => source < other <= day))
}

// The rule as it's worded: the day has no forecast, and `source` is the latest earlier day that has
// one, and is at most three days before it.
spec fn is_source(source: Date, day: Date, with_forecast: [Date]) -> Bool {
  not with_forecast.has(day)
    and day.day_number() - 3 <= source.day_number() < day.day_number()
    and every other in with_forecast {
      if other.day_number() < day.day_number() { other.day_number() <= source.day_number() }
    }
}
