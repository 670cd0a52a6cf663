// The saved plans. A plan is built in the same transaction as each change to what it depends on, so
// a reader never sees one that's out of date. A plan that's carried over is saved too, ahead of the
// days on which it's shown, so nothing has to happen at midnight.
//
// A change leaves past days alone. If the clock is then set back, one of those can become today
// again, so each change begins with `catch_up`, and a reader is refused a plan that still needs it.
import error
import sql { Row }
import time { Date, Hour }
import server/db { Tx }
import server/row as server_row
import ./access { Station }
import ./carry
import ./closure { Closure }
import ./day_plan { Forecast, NewForecast, PlannedHour, Prediction }
import ./db_clock
import ./plan { DayForecast, DayHour, Plan, carried_over, hours_lost }
import ./saved_channels
import ./saved_closures

// The hours are in order. A day that had passed before alternates were introduced has none
// recorded.
pub data SavedPlan { plan: Plan, built_at: Moment, has_alternates: Bool }

// Returns none if the day has no forecast, unless it's carried over and is no later than tomorrow.
pub fn find(edit tx: Tx, day: Date) -> SavedPlan? {
  // A day that has missed a change, and is no longer past, is only shown if it's still right.
  claim if succeeds {
    last freshness returned known
      and (if known.today <= day < known.up_to_date_from {
        last outdated(_, first, final) returned found
          and first == day
          and final == day
          and found.is_empty()
      })
  }

  Freshness { today, up_to_date_from } = freshness(edit tx)
  if today <= day < up_to_date_from and not outdated(edit tx, day, day).is_empty() {
    fail error.unavailable("the clock was set back, and this plan hasn't caught up yet")
  }

  saved = try saved_between(edit tx, day, day).first()
  is_waiting = saved.plan.carried_from is not none and time.days_between(today, day) > 1
  if is_waiting { none } else { copy saved }
}

data PlanRow is Row {
  day: Date,
  built_at: Moment,
  has_alternates: Bool,
  carried_from: Date?,
  planned: PlannedHour,
}

fn saved_between(edit tx: Tx, first: Date, last: Date) -> List<SavedPlan> {
  saved_where(edit tx, "day between {first} and {last}")
}

fn saved_from_today(edit tx: Tx) -> List<SavedPlan> {
  saved_where(edit tx, "day >= {db_clock.today_sql}")
}

// Both tables get the condition, since Postgres doesn't pass a range of days across a join.
fn saved_where(edit tx: Tx, is_wanted: sql.Fragment<SavedPlan>) -> List<SavedPlan> {
  claim if succeeds {
    last Tx.all<PlanRow> returned rows and result == plans_in(rows)
  }

  plans_in(tx.all<PlanRow>("""
    select * from (select * from {access.plans()} where {is_wanted}) plan
      join (select * from {access.plan_hours()} where {is_wanted}) plan_hour using (day)
    order by day, hour
    """))
}

fn plans_in(rows: [PlanRow]) -> List<SavedPlan> {
  // Each day is there once, with its own hours, and is marked as carried over just as it was saved.
  claim every row in rows { result.count(saved => saved.plan.day == row.day) == 1 }
  claim every saved in result {
    saved.plan.hours == rows.filter(row => row.day == saved.plan.day).map(row => row.planned)
      and rows.any(row => row.day == saved.plan.day and row.carried_from == saved.plan.carried_from)
  }

  rows.group_by(row => row.day).map((day, hours) => {
    PlanRow { built_at, has_alternates, carried_from, .. } = hours[0]
    plan = Plan { day, carried_from, hours: hours.map(row => row.planned) }
    SavedPlan { plan, built_at, has_alternates }
  })
}

// A change leaves past days alone, so only the plans from `up_to_date_from` on are known to have
// had every change. It's the date of the latest change, and so is later than today if the clock has
// been set back since. The days in between are no longer past, and may be out of date.
data Freshness is Row { today: Date, up_to_date_from: Date }

fn freshness(edit tx: Tx) -> Freshness {
  server_row.required(
    tx.one<Freshness>(
      "select {db_clock.today_sql} as today, since as up_to_date_from from {access.freshness()}"
    )
  )
}

// This is one statement with no transaction, since it's asked every few seconds.
pub fn was_clock_set_back() -> Bool {
  server_row.required(db.one<Bool>("select {db_clock.today_sql} < since from {access.freshness()}"))
}

fn mark_up_to_date(edit tx: Tx, from: Date) {
  tx.execute("update {access.freshness()} set since = {from}")
}

// Call this before any change. It rebuilds the plans that missed a change while they were past, and
// no longer are. It also records that the days before today may miss this one.
pub fn catch_up(edit tx: Tx) {
  claim before build(_, days) {
    last freshness returned known
      and (last outdated(_, first, final) returned found
        and first == known.today
        and final == known.up_to_date_from
        and days == found)
  }

  claim if succeeds {
    last freshness returned known and (if known.today < known.up_to_date_from { build returned _ })
  }

  Freshness { today, up_to_date_from } = freshness(edit tx)
  if today < up_to_date_from {
    days = outdated(edit tx, today, up_to_date_from)
    _ = build(edit tx, days)
  }

  if today != up_to_date_from { mark_up_to_date(edit tx, today) }
}

// Returns the days whose plans are missing, or aren't what the saved channels, closures and
// forecasts give. Each comes with the forecast that it should go by.
fn outdated(edit tx: Tx, first: Date, last: Date) -> List<DayForecast> {
  earliest_source = first.plus_days(-carry.max_days) else panic("the calendar hasn't begun")
  saved = saved_between(edit tx, earliest_source, last)
  due = forecasts_due(saved, first).filter(given => first <= given.day <= last)
  licensed = saved_channels.licensed(edit tx)
  closures = saved_closures.near(edit tx, due.map(given => given.day))
  due.filter(given => {
    found = saved.first_where(other => other.plan.day == given.day) else return true
    not found.has_alternates or found.plan != given.plan(licensed, closures)
  })
}

// Returns each day's own forecast, and the days from `first` on that it's carried over to.
fn forecasts_due(saved: [SavedPlan], first: Date) -> List<DayForecast> {
  all_own =
    saved.filter(each => each.plan.carried_from is none).map(each => each.plan.day_forecast())
  with_forecast = all_own.map(own => own.day)
  all_own.flat_map(own => {
    [own] + carried_over(own.day, own.forecast, carry.days_from(own.day, with_forecast, first))
  })
}

// Replaces any earlier forecast for the day, and carries it over to the days that follow.
pub fn save_forecast(_: Station, edit tx: Tx, day: Date, forecast: NewForecast) {
  // The day, unless it's past and already has this forecast, and those that it's carried over to
  // are planned from this forecast. Just those later days are marked as carried over from it.
  claim before build(_, days) {
    last is_past_repeat(_, checked, sent) returned is_repeat
      and checked == day
      and sent == forecast
      and (last days_carried_to(_, asked) returned later
        and asked == day
        and days
          == (if is_repeat { [] } else { [DayForecast { day, carried_from: none, forecast }] })
            + later.map(other => DayForecast { day: other, carried_from: day, forecast }))
  }

  claim if succeeds { build returned _ }

  own = DayForecast { day, carried_from: none, forecast }
  carried = carried_over(day, forecast, days_carried_to(edit tx, day))
  days = if is_past_repeat(edit tx, day, forecast) { carried } else { [own] + carried }
  _ = build(edit tx, days)
}

// The day has passed, and this is already its own forecast. Planning it again would rewrite its
// record with today's channels.
fn is_past_repeat(edit tx: Tx, day: Date, forecast: Forecast) -> Bool {
  if day >= db_clock.today(edit tx) { return false }
  [saved] = saved_between(edit tx, day, day) else return false
  saved.plan.carried_from is none
    and saved.plan.day_forecast().forecast == forecast.sorted_by(given => given.hour)
}

fn days_carried_to(edit tx: Tx, source: Date) -> List<Date> {
  claim if succeeds {
    last forecast_days_after(_, asked) returned found
      and asked == source
      and (last db_clock.today returned today and result == carry.days_from(source, found, today))
  }

  with_forecast = forecast_days_after(edit tx, source)
  carry.days_from(source, with_forecast, db_clock.today(edit tx))
}

// Returns the days with a forecast of their own, among those that this day's could reach.
fn forecast_days_after(edit tx: Tx, day: Date) -> List<Date> {
  tx.all<Date>("""
    select day from {access.plans()}
    where day > {day} and day <= {day}::date + {carry.max_days}::int and carried_from is null
    """)
}

// The saved plans that a change reaches. `affected_by` is those from today on in which the closure
// has an hour, and includes any that isn't shown yet.
pub type Scope = from_today | affected_by(Closure) | one_day(Date)

// Plans those days again from their saved forecasts. Every other plan keeps the time of its build.
// Returns the hours that had a channel and now have none.
pub fn rebuild(edit tx: Tx, scope: Scope) -> List<DayHour> {
  // It builds the days that it finds and no others, each from the predictions that it had. One that
  // was carried over still is, and from the same day, and one that had its own forecast still does.
  claim before build(_, days) {
    last plans_in_scope(_, asked) returned found
      and asked == scope
      and days.size == found.size
      and every at, plan in found {
        days[at].day == plan.day
          and days[at].carried_from == plan.carried_from
          and days[at].forecast == plan.hours.map(planned => planned.prediction)
      }
  }

  // It only succeeds if they're built, and no hour that loses its channel goes unreported.
  claim if succeeds {
    last plans_in_scope returned found
      and (last build returned built and result == hours_lost(found, built))
  }

  earlier = plans_in_scope(edit tx, scope)
  rebuilt = build(edit tx, earlier.map(plan => plan.day_forecast()))
  hours_lost(from: earlier, to: rebuilt)
}

fn plans_in_scope(edit tx: Tx, scope: Scope) -> List<Plan> {
  claim if succeeds {
    match scope {
      :from_today =>
        last saved_from_today returned found and result == found.map(saved => saved.plan)
      :affected_by(closure) => last saved_from_today returned found
        and result
          == found.filter(saved => closure.affects(saved.plan.day)).map(saved => saved.plan)
      :one_day(day) => last saved_between(_, first, final) returned found
        and first == day
        and final == day
        and result == found.map(saved => saved.plan)
    }
  }

  wanted = match scope {
    :from_today => saved_from_today(edit tx)
    :affected_by(closure) =>
      saved_from_today(edit tx).filter(saved => closure.affects(saved.plan.day))
    :one_day(day) => saved_between(edit tx, day, day)
  }

  wanted.map(saved => saved.plan)
}

// Returns the hours from today on that have no channel, and would have one without this closure,
// which is saved. If it has a twin, there are none.
pub fn hours_lost_to(edit tx: Tx, closure: Closure) -> List<DayHour> {
  with_it = plans_in_scope(edit tx, :affected_by(closure))
  if with_it.is_empty() { return [] }

  licensed = saved_channels.licensed(edit tx)
  var others = saved_closures.near(edit tx, with_it.map(plan => plan.day))
  _ = others.remove(others.find(closure) else panic("a closure is near the days that it affects"))
  without_it = with_it.map(plan => plan.day_forecast().plan(licensed, others))
  hours_lost(from: without_it, to: with_it)
}

data HourRow is Row { day: Date, planned: PlannedHour }

// Returns the plans that it saved.
fn build(edit tx: Tx, days: [DayForecast]) -> List<Plan> {
  // What it saves is each day's plan, under the channels and the closures that are saved.
  claim before save(_, built) {
    last saved_channels.licensed returned licensed
      and (last saved_closures.near(_, asked) returned closures
        and asked == days.map(given => given.day)
        and built == days.map(given => given.plan(licensed, closures)))
  }

  claim if succeeds { save(_, result) returned _ }

  licensed = saved_channels.licensed(edit tx)
  closures = saved_closures.near(edit tx, days.map(given => given.day))
  built = days.map(given => given.plan(licensed, closures))
  save(edit tx, built)
  built
}

// Saves all of the days together. With a trip to the database for each, a change of channels would
// take long enough to lose to every upload.
fn save(edit tx: Tx, plans: [Plan]) {
  // The rows that it sends are those of each plan in turn.
  claim before Tx.insert_all<access.PlanHours, sql.Everyone, HourRow>(_, _, sent, _) {
    sent == plans.flat_map(plan => rows_of(plan))
  }

  claim if succeeds {
    Tx.insert_all<access.PlanHours, sql.Everyone, HourRow> returned _
  }

  save_headings(edit tx, plans)
  tx.execute("delete from {access.plan_hours()} where day = any({plans.map(plan => plan.day)})")
  _ = tx.insert_all(access.plan_hours(), plans.flat_map(plan => rows_of(plan)))
}

// Saves all but the hours. A sheet shows whole seconds, so the time of a build is now, or the
// second after that of the plan it replaces if that's later. That only matters if someone may have
// seen the old plan, and otherwise `seen.built_at` is null, which `greatest` ignores. It may have
// been seen if:
// - it had its own forecast, since only a carried plan is ever hidden,
// - its day had become tomorrow by the date of the latest change, which is `since`, or
// - its time is in the future, as it is if it was built by a clock that has since been set back.
fn save_headings(edit tx: Tx, plans: [Plan]) {
  days = plans.map(plan => plan.day)
  carried_from = plans.map(plan => plan.carried_from)
  tx.execute("""
    insert into {access.plans()} (day, carried_from, built_at)
    select day, carried_from, greatest(now(), date_trunc('second', seen.built_at) + {1s})
    from unnest({days}::date[], {carried_from}::date[]) given (day, carried_from)
      left join (
        select day, built_at from {access.plans()}
        where carried_from is null
          or day <= (select since + 1 from {access.freshness()})
          or built_at > now()
      ) seen using (day)
    on conflict (day) do update
      set carried_from = excluded.carried_from, built_at = excluded.built_at, has_alternates = true
    """)
}

fn rows_of(plan: Plan) -> List<HourRow> {
  claim result.map(row => row.planned) == plan.hours
  claim every row in result { row.day == plan.day }

  plan.hours.map(planned => HourRow { day: plan.day, planned })
}
