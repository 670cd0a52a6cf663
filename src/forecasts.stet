// The route by which the forecasting station uploads a day's predictions.
import error
import json { Json }
import time
import server/db { Tx }
import server/http
import server/verbs { Verbs }
import ./access { Station }
import ./database { Day }
import ./day_plan { NewForecast }
import ./db_clock
import ./plans

pub fn add_routes(edit router: http.Router<Text>) {
  // After the clock is set back, an upload may be the first to rebuild a year of plans.
  router.with(http.Options { cpu: 1s }, group => group.change("PUT /forecasts/:day", upload))
}

// This bounds the plans that one change of channels has to rebuild.
const max_days_ahead = 366

data Upload is Json { hours: NewForecast }

fn upload(station: Station, edit tx: Tx, day: Day, new: Upload) {
  claim before plans.save_forecast { plans.catch_up returned _ }

  if time.days_between(db_clock.today(edit tx), day) > max_days_ahead {
    fail error.bad_request("that day is more than {max_days_ahead} days ahead")
  }

  plans.catch_up(edit tx)
  plans.save_forecast(station, edit tx, day, new.hours)
}
