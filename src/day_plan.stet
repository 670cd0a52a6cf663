// A day's forecast, and the plan that follows from it. Hours are in UTC.
must not panic

import json { Json }
import sql { Row }
import time { Date, Hour }
import ./choice { Channel, Khz, Window }
import ./closure { Closure, is_open, open_channels }

pub data Prediction { hour: Hour, luf_khz: Khz, muf_khz: Khz }
pub Prediction is Json
pub Prediction is Row

pub fn Prediction.window(self) -> Window { Window { luf_khz: @luf_khz, muf_khz: @muf_khz } }

// The hours may be in any order.
pub type Forecast = List<Prediction>
  where has_each_hour_once(it), "must have each hour from 0 to 23 exactly once"

fn has_each_hour_once(predictions: [Prediction]) -> Bool {
  // A forecast is accepted if no hour is missing or repeated, and only then.
  claim result == every hour in 0..24 { count_at(predictions, hour) == 1 }

  proof hours_add_up(predictions, 24)
  prove count_before(predictions, 24) == predictions.size
  predictions.size == 24
    and every hour in 0..24 { predictions.any(prediction => prediction.hour == hour) }
}

spec fn count_at(predictions: [Prediction], hour: Int) -> Int {
  predictions.count(prediction => prediction.hour == hour)
}

spec fn count_before(predictions: [Prediction], end: Int) -> Int {
  predictions.count(prediction => prediction.hour < end)
}

// If no hour before `end` is missing, they have at least `end` predictions, and just that many if
// none is repeated.
proof fn hours_add_up(predictions: [Prediction], end: Int) {
  require end >= 0
  claim if every hour in 0..end { count_at(predictions, hour) >= 1 } {
    count_before(predictions, end) >= end
      and (count_before(predictions, end) == end)
        == every hour in 0..end { count_at(predictions, hour) == 1 }
  }

  if end > 0 {
    hours_add_up(predictions, end - 1)
    next_hour_adds(predictions, end - 1)
  }
}

proof fn next_hour_adds(predictions: [Prediction], hour: Int) {
  claim count_before(predictions, hour + 1)
    == count_before(predictions, hour) + count_at(predictions, hour)

  if predictions.size > 0 { next_hour_adds(predictions[..predictions.size - 1], hour) }
}

// A forecast that may be saved now. One that's already saved needn't be like this.
pub type NewForecast = Forecast
  where not seems_in_megahertz(it), "has a highest MUF under 100, but frequencies are in kilohertz"

// A MUF of 0 all day is a blackout.
fn seems_in_megahertz(predictions: [Prediction]) -> Bool {
  claim result
    == (predictions.any(given => given.muf_khz >= 1)
      and predictions.all(given => given.muf_khz <= 99))

  predictions.map(given => given.muf_khz).max() is some(1..=99)
}

// The channel is none if no channel is eligible, and the alternate is none unless two are.
pub data PlannedHour { prediction: Prediction, channel_khz: Channel?, alternate_khz: Channel? }
pub PlannedHour is Row

pub fn plan_hours(
  licensed: [Channel],
  closures: [Closure],
  day: Date,
  forecast: Forecast,
) -> List<PlannedHour> {
  // Every hour of the forecast is planned, by its own prediction and the channels that are then
  // open.
  claim result.size == forecast.size
  claim every at, given in forecast {
    result[at] == plan_hour(open_channels(licensed, closures, day, given.hour), given)
  }

  // The plan has exactly one line for each hour of the day.
  claim every hour in 0..24 {
    result.count(planned => planned.prediction.hour == hour) == 1
  }

  // No line of the plan names a channel that's unlicensed, or closed or unusable in that line's
  // hour.
  claim every planned in result {
    every channel: Channel {
      if planned.channel_khz == channel or planned.alternate_khz == channel {
        is_eligible(licensed, closures, day, planned.prediction, channel)
      }
    }
  }

  // A line lacks a channel or an alternate only when too few are eligible, and never repeats one.
  claim every planned in result {
    every channel: Channel {
      if is_eligible(licensed, closures, day, planned.prediction, channel) {
        planned.channel_khz is not none
          and (planned.channel_khz == channel or planned.alternate_khz is not none)
          and planned.alternate_khz != planned.channel_khz
      }
    }
  }

  forecast.map(
    prediction => plan_hour(open_channels(licensed, closures, day, prediction.hour), prediction)
  )
}

// Adding or lifting a closure only rebuilds the days that it affects, which is enough because it
// makes no difference to any other.
pub proof fn other_days_stay(
  licensed: [Channel],
  with_it: [Closure],
  without: [Closure],
  changed: Closure,
  day: Date,
  forecast: Forecast,
) {
  require every other: Closure { other == changed or with_it.has(other) == without.has(other) }
  require not changed.affects(day)
  claim plan_hours(licensed, with_it, day, forecast) == plan_hours(licensed, without, day, forecast)

  prove every given in forecast {
    open_channels(licensed, with_it, day, given.hour)
      == open_channels(licensed, without, day, given.hour)
  } by {
    same_channels_open(licensed, with_it, without, changed, day, given.hour)
  }
}

proof fn same_channels_open(
  licensed: [Channel],
  with_it: [Closure],
  without: [Closure],
  changed: Closure,
  day: Date,
  hour: Hour,
) {
  require every other: Closure { other == changed or with_it.has(other) == without.has(other) }
  require not changed.covers(day, hour)
  claim open_channels(licensed, with_it, day, hour) == open_channels(licensed, without, day, hour)

  prove every channel in licensed {
    is_open(licensed, with_it, channel, day.day_number(), hour)
      == is_open(licensed, without, channel, day.day_number(), hour)
  }
}

spec fn is_eligible(
  licensed: [Channel],
  closures: [Closure],
  day: Date,
  prediction: Prediction,
  channel: Channel,
) -> Bool {
  is_open(licensed, closures, channel, day.day_number(), prediction.hour)
    and prediction.luf_khz <= channel <= prediction.muf_khz
}

fn plan_hour(open: [Channel], prediction: Prediction) -> PlannedHour {
  spec given = Window { luf_khz: prediction.luf_khz, muf_khz: prediction.muf_khz }
  claim result.prediction == prediction and result.channel_khz == choice.choose(open, given)
  claim match result.channel_khz {
    some(first) => result.alternate_khz == choice.choose_alternate(open, given, first)
    none => result.alternate_khz is none
  }

  window = prediction.window()
  first = choice.choose(open, window)
    else return PlannedHour { prediction, channel_khz: none, alternate_khz: none }
  alternate_khz = choice.choose_alternate(open, window, first)
  PlannedHour { prediction, channel_khz: first, alternate_khz }
}
