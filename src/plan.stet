// A day's plan and the forecast that it goes by, as plain values. In both, `carried_from` is the
// earlier day whose forecast it is, or none if it's the day's own.
import json { Json }
import time { Date, Hour }
import ./choice { Channel }
import ./closure { Closure }
import ./day_plan { Forecast, PlannedHour }

pub data DayForecast { day: Date, carried_from: Date?, forecast: Forecast }
pub data Plan { day: Date, carried_from: Date?, hours: List<PlannedHour> }

// Returns the day's own forecast as each of the later days would go by it.
pub fn carried_over(day: Date, forecast: Forecast, later: [Date]) -> List<DayForecast> {
  later.map(other => DayForecast { day: other, carried_from: day, forecast })
}

pub fn DayForecast.plan(self, licensed: [Channel], closures: [Closure]) -> Plan {
  // It's the plan that those channels and closures give, and is carried over if the forecast is.
  claim result.day == @day and result.carried_from == @carried_from
  claim result.hours == day_plan.plan_hours(licensed, closures, @day, @forecast)

  // No hour is left out or planned twice.
  claim every hour in 0..24 {
    result.hours.count(planned => planned.prediction.hour == hour) == 1
  }

  hours = day_plan.plan_hours(licensed, closures, @day, @forecast)
  Plan { day: @day, carried_from: @carried_from, hours }
}

pub fn Plan.day_forecast(self) -> DayForecast {
  // Building a plan again changes neither its predictions nor where they came from.
  claim result.day == @day and result.carried_from == @carried_from
  claim result.forecast == @hours.map(planned => planned.prediction)

  forecast = Forecast.of(@hours.map(planned => planned.prediction))
    else panic("a plan is saved with all of its hours")
  DayForecast { day: @day, carried_from: @carried_from, forecast }
}

pub data DayHour { day: Date, hour: Hour }
pub DayHour is Json

// Returns the hours that have a channel in the plans `from` and none in the plans `to`, in time
// order.
pub fn hours_lost(from: [Plan], to: [Plan]) -> List<DayHour> {
  claim every lost: DayHour {
    result.has(lost)
      == (has_hour(from, lost, with_channel: true) and has_hour(to, lost, with_channel: false))
  }

  had_channel = Set.of(hours_of(from, with_channel: true))
  hours_of(to, with_channel: false)
    .filter(lost => had_channel.has(lost))
    .sorted_by(lost => (lost.day.day_number(), lost.hour))
}

fn hours_of(plans: [Plan], with_channel: Bool) -> List<DayHour> {
  claim every time: DayHour { result.has(time) == has_hour(plans, time, with_channel) }

  plans.flat_map(
    plan => plan.hours
      .filter(planned => (planned.channel_khz is not none) == with_channel)
      .map(planned => DayHour { day: plan.day, hour: planned.prediction.hour })
  )
}

spec fn has_hour(plans: [Plan], time: DayHour, with_channel: Bool) -> Bool {
  any plan in plans {
    plan.day == time.day and any planned in plan.hours {
      planned.prediction.hour == time.hour and (planned.channel_khz is not none) == with_channel
    }
  }
}
