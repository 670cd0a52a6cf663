fn march(day: Int) -> Day { Date.of(2027, 3, day) else panic("not a day of March") }

fn closing(first: Int, last: Int?, start_hour: Hour, hours: HourCount) -> Closure {
  Closure {
    channel_khz: 7120,
    first_day: march(first),
    last_day: last.map(day => march(day)),
    start_hour,
    hours,
    reason: "Broadcaster",
  }
}

fn hours_closed(closure: Closure, day: Date) -> List<Int> {
  List.filled_by(24, hour => hour).filter(hour => closure.covers(day, hour))
}

test "a closure runs on past midnight, after each of its days and not before the first" {
  evenings = closing(2, 3, 22, 4)
  expect hours_closed(evenings, march(1)) == []
  expect hours_closed(evenings, march(2)) == [22, 23]
  expect hours_closed(evenings, march(3)) == [0, 1, 22, 23]
  expect hours_closed(evenings, march(4)) == [0, 1]
  expect hours_closed(evenings, march(5)) == []
}

test "a closure affects just the days that it has hours in, and is current until the last is over" {
  closure = closing(2, each(some(2), some(3), none), each(0..24), each(1, 2, 23, 24))
  days = march(1).through(march(7))
  for at, day in days[..6] {
    expect closure.affects(day) == not hours_closed(closure, day).is_empty()
    expect closure.is_current(day) == days[at..].any(later => closure.affects(later))
  }
}

test "a closure can reach either end of the calendar" {
  (first_day, last_day) =
    (Date { year: 1, month: 1, day: 1 }, Date { year: 9999, month: 12, day: 31 })
  closure = Closure { ..closing(1, none, 23, 2), first_day, last_day }
  expect hours_closed(closure, first_day) == [23]
  expect hours_closed(closure, last_day) == [0, 23] and closure.is_current(last_day)
}

test "a channel is open unless one of its own closures covers the hour" {
  closures = [
    closing(1, 1, 6, 2),
    closing(1, 1, 7, 2),
    Closure { ..closing(1, 1, 8, 1), channel_khz: 3600 },
  ]
  open = List.filled_by(5, at => open_channels([3600, 7120], closures, march(1), 5 + at))
  expect open == [[3600, 7120], [3600], [3600], [], [3600, 7120]]
}
