fn march(day: Int) -> Date { Date { year: 2027, month: 3, day } }

// The forecast is for March 10, and all of the days are in that month.
fn carried(with_forecast: [Int], today: Int = 10) -> List<Int> {
  days_from(march(10), with_forecast.map(day => march(day)), march(today)).map(day => Int(day.day))
}

test "a forecast is carried over for three days, or until the next one" {
  expect carried([]) == [11, 12, 13]
  expect carried([14, 9, 10]) == [11, 12, 13]
  expect carried([13]) == [11, 12]
  expect carried([13, 12]) == [11]
  expect carried([11]) == []
}

test "it isn't carried over to a past day, nor past a later forecast for one" {
  expect carried([], today: 13) == [13]
  expect carried([], today: 14) == []
  expect carried([11], today: 13) == []
}

test "it's carried over a leap day, and stops at the end of the calendar" {
  leap_day = Date { year: 2028, month: 2, day: 29 }
  expect days_from(leap_day, [], leap_day).map(day => "{day}")
    == ["2028-03-01", "2028-03-02", "2028-03-03"]
  expect days_from(Date { year: 9999, month: 12, day: 30 }, [], leap_day).size == 1
}
