// The MUF climbs by 500 kHz an hour from 3000, and the LUF is half of it.
fn rising_day() -> List<Prediction> {
  List.filled_by(24, hour => Prediction {
    hour,
    luf_khz: 1500 + 250 * hour,
    muf_khz: 3000 + 500 * hour,
  })
}

test "each hour gets its own channel" {
  channels = plan_hours([3600, 7100], rising_day()).map(planned => planned.channel_khz)
  expect channels[..2].all(channel => channel is none)
  expect channels[2..9].all(channel => channel == 3600)
  expect channels[9..23].all(channel => channel == 7100)
  expect channels[23] is none
}

test "an hour has an alternate only if two channels are eligible in it" {
  alternates = plan_hours([4000, 7100], rising_day()).map(planned => planned.alternate_khz)
  expect alternates[..9].all(alternate => alternate is none)
  expect alternates[9..11].all(alternate => alternate == 4000)
  expect alternates[11..].all(alternate => alternate is none)
}

test "a forecast's hours may be in any order" {
  expect Forecast.of(rising_day().reversed()) is not none
}

test "a forecast can't lack an hour, or repeat one" {
  day = rising_day()
  expect Forecast.of([]) is none
  expect Forecast.of(copy day[1..]) is none
  expect Forecast.of(day + [day[5]]) is none
  expect Forecast.of(day[..23] + [day[5]]) is none
}
