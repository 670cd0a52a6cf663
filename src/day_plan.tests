const some_day = Date { year: 2027, month: 3, day: 1 }

// The MUF climbs by 500 kHz an hour from 3000, and the LUF is half of it.
fn rising_day() -> List<Prediction> {
  List.filled_by(24, hour => Prediction {
    hour,
    luf_khz: 1500 + 250 * hour,
    muf_khz: 3000 + 500 * hour,
  })
}

test "each hour gets its own channel" {
  channels =
    plan_hours([3600, 7100], [], some_day, rising_day()).map(planned => planned.channel_khz)
  expect channels[..2].all(channel => channel is none)
  expect channels[2..9].all(channel => channel == 3600)
  expect channels[9..23].all(channel => channel == 7100)
  expect channels[23] is none
}

test "an hour has an alternate only if two channels are eligible in it" {
  alternates =
    plan_hours([4000, 7100], [], some_day, rising_day()).map(planned => planned.alternate_khz)
  expect alternates[..9].all(alternate => alternate is none)
  expect alternates[9..11].all(alternate => alternate == 4000)
  expect alternates[11..].all(alternate => alternate is none)
}

test "a closed channel is neither the first nor the alternate, in just the hours that it's closed" {
  radar = Closure {
    channel_khz: 7100,
    first_day: some_day,
    last_day: none,
    start_hour: 9,
    hours: 2,
    reason: "Radar",
  }

  hours = plan_hours([4000, 6000, 7100], [radar], some_day, rising_day())[9..12]
  expect hours.map(planned => (planned.channel_khz else 0, planned.alternate_khz else 0))
    == [(6000, 4000), (6000, 4000), (7100, 6000)]
}

test "a forecast's hours may be in any order" {
  expect Forecast.of(rising_day().reversed()) is not none
}

test "a forecast can't lack an hour, or repeat one" {
  day = rising_day()
  expect Forecast.of([]) is none
  expect Forecast.of(copy day[1..]) is none
  expect Forecast.of(day + [day[5]]) is none
  expect Forecast.of(day[..23] + [day[5]]) is none
}
