// The route by which the forecasting station uploads a day's predictions, which are planned for
// that day and carried over to the days that follow.
import error
import json { Json }
import time { Date }
import server/db { Tx }
import server/http
import server/verbs { Verbs }
import ./access { Station }
import ./carry
import ./database { Day }
import ./day_plan { Forecast, NewForecast }
import ./db_clock
import ./outdated_plans
import ./plan { DayForecast, carried_over }
import ./plans
import ./saved_plans

pub fn add_routes(edit router: http.Router<Text>) {
  // After the clock is set back, an upload may be the first to rebuild a year of plans.
  router.with(http.Options { cpu: 1s }, group => group.change("PUT /forecasts/:day", upload))
}

// This bounds the plans that one change of channels has to rebuild.
const max_days_ahead = 366

data Upload is Json { hours: NewForecast }

fn upload(station: Station, edit tx: Tx, day: Day, new: Upload) {
  claim before save_forecast { outdated_plans.catch_up returned _ }
  claim if succeeds { save_forecast(day: day, forecast: new.hours) returned _ }

  if time.days_between(db_clock.today(edit tx), day) > max_days_ahead {
    fail error.bad_request("that day is more than {max_days_ahead} days ahead")
  }

  outdated_plans.catch_up(edit tx)
  save_forecast(station, edit tx, day, new.hours)
}

// Replaces any earlier forecast for the day, and carries it over to the days that follow.
fn save_forecast(_: Station, edit tx: Tx, day: Date, forecast: NewForecast) {
  // The day, unless it's past and already has this forecast, and those that it's carried over to
  // are planned from this forecast. Just those later days are marked as carried over from it.
  claim before plans.build(_, days) {
    last is_past_repeat(_, checked, sent) returned is_repeat
      and checked == day
      and sent == forecast
      and (last days_carried_to(_, asked) returned later
        and asked == day
        and days
          == (if is_repeat { [] } else { [DayForecast { day, carried_from: none, forecast }] })
            + later.map(other => DayForecast { day: other, carried_from: day, forecast }))
  }

  claim if succeeds { plans.build returned _ }

  own = DayForecast { day, carried_from: none, forecast }
  carried = carried_over(day, forecast, days_carried_to(edit tx, day))
  days = if is_past_repeat(edit tx, day, forecast) { carried } else { [own] + carried }
  _ = plans.build(edit tx, days)
}

// The day has passed, and this is already its own forecast. Planning it again would rewrite its
// record with today's channels.
fn is_past_repeat(edit tx: Tx, day: Date, forecast: Forecast) -> Bool {
  if day >= db_clock.today(edit tx) { return false }
  [saved] = saved_plans.between(edit tx, day, day) else return false
  saved.plan.carried_from is none
    and saved.plan.day_forecast().forecast == forecast.sorted_by(given => given.hour)
}

fn days_carried_to(edit tx: Tx, source: Date) -> List<Date> {
  claim if succeeds {
    last saved_plans.forecast_days_after(_, asked) returned found
      and asked == source
      and (last db_clock.today returned today and result == carry.days_from(source, found, today))
  }

  with_forecast = saved_plans.forecast_days_after(edit tx, source)
  carry.days_from(source, with_forecast, db_clock.today(edit tx))
}
