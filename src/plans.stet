// Builds the plans. A plan is built in the same transaction as each change to what it depends on,
// so a reader never sees one that's out of date. A plan that's carried over is saved too, ahead of
// the days on which it's shown, so nothing has to happen at midnight.
import time { Date }
import server/db { Tx }
import ./closure { Closure }
import ./plan { DayForecast, DayHour, Plan, hours_lost }
import ./saved_channels
import ./saved_closures
import ./saved_plans

// Plans each day from its forecast, and saves that over any plan that it had. Returns the new
// plans.
pub fn build(edit tx: Tx, days: [DayForecast]) -> List<Plan> {
  // What it saves is each day's plan, under the channels and the closures that are saved.
  claim before saved_plans.save(_, built) {
    last saved_channels.licensed returned licensed
      and (last saved_closures.near(_, asked) returned closures
        and asked == days.map(given => given.day)
        and built == days.map(given => given.plan(licensed, closures)))
  }

  claim if succeeds { saved_plans.save(_, result) returned _ }

  licensed = saved_channels.licensed(edit tx)
  closures = saved_closures.near(edit tx, days.map(given => given.day))
  built = days.map(given => given.plan(licensed, closures))
  saved_plans.save(edit tx, built)
  built
}

// The saved plans that a change reaches. `affected_by` is those from today on in which the closure
// has an hour, and includes any that isn't shown yet.
pub type Scope = from_today | affected_by(Closure) | one_day(Date)

// Plans those days again from their saved forecasts. Every other plan keeps the time of its build.
// Returns the hours that had a channel and now have none.
pub fn rebuild(edit tx: Tx, scope: Scope) -> List<DayHour> {
  // It builds the days that it finds and no others, each from the predictions that it had. One that
  // was carried over still is, and from the same day, and one that had its own forecast still does.
  claim before build(_, days) {
    last plans_in_scope(_, asked) returned found
      and asked == scope
      and days.size == found.size
      and every at, plan in found {
        days[at].day == plan.day
          and days[at].carried_from == plan.carried_from
          and days[at].forecast == plan.hours.map(planned => planned.prediction)
      }
  }

  // It only succeeds if they're built, and no hour that loses its channel goes unreported.
  claim if succeeds {
    last plans_in_scope returned found
      and (last build returned built and result == hours_lost(found, built))
  }

  earlier = plans_in_scope(edit tx, scope)
  rebuilt = build(edit tx, earlier.map(plan => plan.day_forecast()))
  hours_lost(from: earlier, to: rebuilt)
}

fn plans_in_scope(edit tx: Tx, scope: Scope) -> List<Plan> {
  claim if succeeds {
    match scope {
      :from_today =>
        last saved_plans.from_today returned found and result == found.map(saved => saved.plan)
      :affected_by(closure) => last saved_plans.current_between(_, first, final) returned found
        and (every day: Date {
          if closure.affects(day) {
            first <= day and (if final is some(end) { day <= end })
          }
        })
        and result
          == found.filter(saved => closure.affects(saved.plan.day)).map(saved => saved.plan)
      :one_day(day) => last saved_plans.between(_, first, final) returned found
        and first == day
        and final == day
        and result == found.map(saved => saved.plan)
    }
  }

  wanted = match scope {
    :from_today => saved_plans.from_today(edit tx)
    :affected_by(closure) => {
      day_after = closure.last_day?.plus_days(1)  // It may run on past midnight.
      saved_plans.current_between(edit tx, closure.first_day, day_after)
        .filter(saved => closure.affects(saved.plan.day))
    }
    :one_day(day) => saved_plans.between(edit tx, day, day)
  }

  wanted.map(saved => saved.plan)
}

// Returns the hours from today on that have no channel, and would have one without this closure,
// which is saved. If it has a twin, there are none.
pub fn hours_lost_to(edit tx: Tx, closure: Closure) -> List<DayHour> {
  // A day that has a channel in every hour has lost none, so it needn't be planned again.
  with_it = plans_in_scope(edit tx, :affected_by(closure))
    .filter(plan => plan.hours.any(planned => planned.channel_khz is none))
  if with_it.is_empty() { return [] }

  licensed = saved_channels.licensed(edit tx)
  var others = saved_closures.near(edit tx, with_it.map(plan => plan.day))
  _ = others.remove(others.find(closure) else panic("a closure is near the days that it affects"))
  without_it = with_it.map(plan => plan.day_forecast().plan(licensed, others))
  hours_lost(from: without_it, to: with_it)
}
