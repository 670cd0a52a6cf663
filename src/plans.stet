// The saved plans. A plan is built in the same transaction as each change to what it depends on, so
// a reader never sees one that's out of date. A plan that's carried over is saved too, ahead of the
// days on which it's shown, so nothing has to happen at midnight.
//
// A change leaves past days alone. If the clock is then set back, one of those can become today
// again, so each change begins with `catch_up`, and a reader is refused a plan that still needs it.
import error
import time { Date, Hour }
import server/db { Tx }
import ./access { Station }
import ./carry
import ./closure { Closure }
import ./day_plan { Forecast, NewForecast, PlannedHour, Prediction }
import ./db_clock
import ./plan { DayForecast, DayHour, Plan, carried_over, hours_lost }
import ./saved_channels
import ./saved_closures
import ./saved_plans { Freshness, SavedPlan }

// Returns none if the day has no forecast, unless it's carried over and is no later than tomorrow.
pub fn find(edit tx: Tx, day: Date) -> SavedPlan? {
  // A day that has missed a change, and is no longer past, is only shown if it's still right.
  claim if succeeds {
    last saved_plans.freshness returned known
      and (if known.today <= day < known.up_to_date_from {
        last outdated(_, first, final) returned found
          and first == day
          and final == day
          and found.is_empty()
      })
  }

  Freshness { today, up_to_date_from } = saved_plans.freshness(edit tx)
  if today <= day < up_to_date_from and not outdated(edit tx, day, day).is_empty() {
    fail error.unavailable("the clock was set back, and this plan hasn't caught up yet")
  }

  saved = try saved_plans.between(edit tx, day, day).first()
  is_waiting = saved.plan.carried_from is not none and time.days_between(today, day) > 1
  if is_waiting { none } else { copy saved }
}

// Call this before any change. It rebuilds the plans that missed a change while they were past, and
// no longer are. It also records that the days before today may miss this one.
pub fn catch_up(edit tx: Tx) {
  claim before build(_, days) {
    last saved_plans.freshness returned known
      and (last outdated(_, first, final) returned found
        and first == known.today
        and final == known.up_to_date_from
        and days == found)
  }

  claim if succeeds {
    last saved_plans.freshness returned known
      and (if known.today < known.up_to_date_from { build returned _ })
  }

  Freshness { today, up_to_date_from } = saved_plans.freshness(edit tx)
  if today < up_to_date_from {
    days = outdated(edit tx, today, up_to_date_from)
    _ = build(edit tx, days)
  }

  if today != up_to_date_from { saved_plans.mark_up_to_date(edit tx, today) }
}

// Returns the days whose plans are missing, or aren't what the saved channels, closures and
// forecasts give. Each comes with the forecast that it should go by.
fn outdated(edit tx: Tx, first: Date, last: Date) -> List<DayForecast> {
  earliest_source = first.plus_days(-carry.max_days) else panic("the calendar hasn't begun")
  saved = saved_plans.between(edit tx, earliest_source, last)
  due = forecasts_due(saved, first).filter(given => first <= given.day <= last)
  licensed = saved_channels.licensed(edit tx)
  closures = saved_closures.near(edit tx, due.map(given => given.day))
  due.filter(given => {
    found = saved.first_where(other => other.plan.day == given.day) else return true
    not found.has_alternates or found.plan != given.plan(licensed, closures)
  })
}

// Returns each day's own forecast, and the days from `first` on that it's carried over to.
fn forecasts_due(saved: [SavedPlan], first: Date) -> List<DayForecast> {
  all_own =
    saved.filter(each => each.plan.carried_from is none).map(each => each.plan.day_forecast())
  with_forecast = all_own.map(own => own.day)
  all_own.flat_map(own => {
    [own] + carried_over(own.day, own.forecast, carry.days_from(own.day, with_forecast, first))
  })
}

// Replaces any earlier forecast for the day, and carries it over to the days that follow.
pub fn save_forecast(_: Station, edit tx: Tx, day: Date, forecast: NewForecast) {
  // The day, unless it's past and already has this forecast, and those that it's carried over to
  // are planned from this forecast. Just those later days are marked as carried over from it.
  claim before build(_, days) {
    last is_past_repeat(_, checked, sent) returned is_repeat
      and checked == day
      and sent == forecast
      and (last days_carried_to(_, asked) returned later
        and asked == day
        and days
          == (if is_repeat { [] } else { [DayForecast { day, carried_from: none, forecast }] })
            + later.map(other => DayForecast { day: other, carried_from: day, forecast }))
  }

  claim if succeeds { build returned _ }

  own = DayForecast { day, carried_from: none, forecast }
  carried = carried_over(day, forecast, days_carried_to(edit tx, day))
  days = if is_past_repeat(edit tx, day, forecast) { carried } else { [own] + carried }
  _ = build(edit tx, days)
}

// The day has passed, and this is already its own forecast. Planning it again would rewrite its
// record with today's channels.
fn is_past_repeat(edit tx: Tx, day: Date, forecast: Forecast) -> Bool {
  if day >= db_clock.today(edit tx) { return false }
  [saved] = saved_plans.between(edit tx, day, day) else return false
  saved.plan.carried_from is none
    and saved.plan.day_forecast().forecast == forecast.sorted_by(given => given.hour)
}

fn days_carried_to(edit tx: Tx, source: Date) -> List<Date> {
  claim if succeeds {
    last saved_plans.forecast_days_after(_, asked) returned found
      and asked == source
      and (last db_clock.today returned today and result == carry.days_from(source, found, today))
  }

  with_forecast = saved_plans.forecast_days_after(edit tx, source)
  carry.days_from(source, with_forecast, db_clock.today(edit tx))
}

// The saved plans that a change reaches. `affected_by` is those from today on in which the closure
// has an hour, and includes any that isn't shown yet.
pub type Scope = from_today | affected_by(Closure) | one_day(Date)

// Plans those days again from their saved forecasts. Every other plan keeps the time of its build.
// Returns the hours that had a channel and now have none.
pub fn rebuild(edit tx: Tx, scope: Scope) -> List<DayHour> {
  // It builds the days that it finds and no others, each from the predictions that it had. One that
  // was carried over still is, and from the same day, and one that had its own forecast still does.
  claim before build(_, days) {
    last plans_in_scope(_, asked) returned found
      and asked == scope
      and days.size == found.size
      and every at, plan in found {
        days[at].day == plan.day
          and days[at].carried_from == plan.carried_from
          and days[at].forecast == plan.hours.map(planned => planned.prediction)
      }
  }

  // It only succeeds if they're built, and no hour that loses its channel goes unreported.
  claim if succeeds {
    last plans_in_scope returned found
      and (last build returned built and result == hours_lost(found, built))
  }

  earlier = plans_in_scope(edit tx, scope)
  rebuilt = build(edit tx, earlier.map(plan => plan.day_forecast()))
  hours_lost(from: earlier, to: rebuilt)
}

fn plans_in_scope(edit tx: Tx, scope: Scope) -> List<Plan> {
  claim if succeeds {
    match scope {
      :from_today =>
        last saved_plans.from_today returned found and result == found.map(saved => saved.plan)
      :affected_by(closure) => last saved_plans.from_today returned found
        and result
          == found.filter(saved => closure.affects(saved.plan.day)).map(saved => saved.plan)
      :one_day(day) => last saved_plans.between(_, first, final) returned found
        and first == day
        and final == day
        and result == found.map(saved => saved.plan)
    }
  }

  wanted = match scope {
    :from_today => saved_plans.from_today(edit tx)
    :affected_by(closure) =>
      saved_plans.from_today(edit tx).filter(saved => closure.affects(saved.plan.day))
    :one_day(day) => saved_plans.between(edit tx, day, day)
  }

  wanted.map(saved => saved.plan)
}

// Returns the hours from today on that have no channel, and would have one without this closure,
// which is saved. If it has a twin, there are none.
pub fn hours_lost_to(edit tx: Tx, closure: Closure) -> List<DayHour> {
  with_it = plans_in_scope(edit tx, :affected_by(closure))
  if with_it.is_empty() { return [] }

  licensed = saved_channels.licensed(edit tx)
  var others = saved_closures.near(edit tx, with_it.map(plan => plan.day))
  _ = others.remove(others.find(closure) else panic("a closure is near the days that it affects"))
  without_it = with_it.map(plan => plan.day_forecast().plan(licensed, others))
  hours_lost(from: without_it, to: with_it)
}

// Returns the plans that it saved.
fn build(edit tx: Tx, days: [DayForecast]) -> List<Plan> {
  // What it saves is each day's plan, under the channels and the closures that are saved.
  claim before saved_plans.save(_, built) {
    last saved_channels.licensed returned licensed
      and (last saved_closures.near(_, asked) returned closures
        and asked == days.map(given => given.day)
        and built == days.map(given => given.plan(licensed, closures)))
  }

  claim if succeeds { saved_plans.save(_, result) returned _ }

  licensed = saved_channels.licensed(edit tx)
  closures = saved_closures.near(edit tx, days.map(given => given.day))
  built = days.map(given => given.plan(licensed, closures))
  saved_plans.save(edit tx, built)
  built
}
