// Mends the plans after the clock is set back over midnight. A change leaves past days alone, and
// one of those can then become today again. So each change begins with `catch_up`, and a reader is
// refused a plan that still needs it.
import time { Date }
import server/db { Tx }
import ./carry
import ./plan { DayForecast, carried_over }
import ./plans
import ./saved_channels
import ./saved_closures
import ./saved_plans { Freshness, SavedPlan }

// Call this before any change. It rebuilds the plans that missed a change while they were past, and
// no longer are. It also records that the days before today may miss this one.
pub fn catch_up(edit tx: Tx) {
  claim before plans.build(_, days) {
    last saved_plans.freshness returned known
      and (last between(_, first, final) returned found
        and first == known.today
        and final == known.up_to_date_from
        and days == found)
  }

  claim if succeeds {
    last saved_plans.freshness returned known
      and (if known.today < known.up_to_date_from { plans.build returned _ })
  }

  Freshness { today, up_to_date_from } = saved_plans.freshness(edit tx)
  if today < up_to_date_from {
    days = between(edit tx, today, up_to_date_from)
    _ = plans.build(edit tx, days)
  }

  if today != up_to_date_from { saved_plans.mark_up_to_date(edit tx, today) }
}

// Returns the days whose plans are missing, or aren't what the saved channels, closures and
// forecasts give. Each comes with the forecast that it should go by.
pub fn between(edit tx: Tx, first: Date, last: Date) -> List<DayForecast> {
  earliest_source = first.plus_days(-carry.max_days) else panic("the calendar hasn't begun")
  saved = saved_plans.between(edit tx, earliest_source, last)
  due = forecasts_due(saved, first).filter(given => first <= given.day <= last)
  licensed = saved_channels.licensed(edit tx)
  closures = saved_closures.near(edit tx, due.map(given => given.day))
  due.filter(given => {
    found = saved.first_where(other => other.plan.day == given.day) else return true
    not found.has_alternates or found.plan != given.plan(licensed, closures)
  })
}

// Returns each day's own forecast, and the days from `first` on that it's carried over to.
fn forecasts_due(saved: [SavedPlan], first: Date) -> List<DayForecast> {
  all_own =
    saved.filter(each => each.plan.carried_from is none).map(each => each.plan.day_forecast())
  with_forecast = all_own.map(own => own.day)
  all_own.flat_map(own => {
    [own] + carried_over(own.day, own.forecast, carry.days_from(own.day, with_forecast, first))
  })
}
