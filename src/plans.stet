// The saved plans. A plan is built in the same transaction as each change to what it depends on, so
// a reader never sees one that's out of date. A plan that's carried over is saved too, ahead of the
// days on which it's shown, so nothing has to happen at midnight.
//
// A change leaves past days alone. If the clock is then set back, one of those can become today
// again, so each change begins with `catch_up`, and a reader is refused a plan that still needs it.
import error
import json { Json }
import sql { Row }
import time { Date, Hour }
import zone
import server/db { Tx }
import server/row as server_row
import ./access { Station }
import ./carry
import ./choice { Channel }
import ./closure { Closure }
import ./database
import ./day_plan { Forecast, NewForecast, PlannedHour, Prediction }
import ./saved_channels
import ./saved_closures

// The hours are in order. A day that had passed before alternates were introduced has none
// recorded. `carried_from` is none if the day has its own forecast.
pub data Plan {
  day: Date,
  built_at: Moment,
  has_alternates: Bool,
  carried_from: Date?,
  hours: List<PlannedHour>,
}

pub fn Plan.built_text(self) -> Text { zone.format("%Y-%m-%d %H:%M:%S", @built_at) }

pub fn Plan.no_alternate_text(self) -> Str {
  if @has_alternates { "No alternate" } else { "Not recorded" }
}

fn Plan.forecast(self) -> Forecast { forecast_in(@hours) }

// Returns none if the day has no forecast, unless it's carried over and is no later than tomorrow.
pub fn find(edit tx: Tx, day: Date) -> Plan? {
  // A day that has missed a change, and is no longer past, is only shown if it's still right.
  claim if succeeds {
    last in_step returned known
      and (if known.today <= day < known.since {
        last outdated(_, first, final) returned found
          and first == day
          and final == day
          and found.is_empty()
      })
  }

  InStep { today, since } = in_step(edit tx)
  if today <= day < since and not outdated(edit tx, day, day).is_empty() {
    fail error.unavailable("the clock was set back, and this plan hasn't caught up yet")
  }

  plan = try saved_plans(edit tx, day, day).first()
  is_waiting = plan.carried_from is not none and time.days_between(today, day) > 1
  if is_waiting { none } else { copy plan }
}

data PlanRow is Row {
  day: Date,
  built_at: Moment,
  has_alternates: Bool,
  carried_from: Date?,
  planned: PlannedHour,
}

fn saved_plans(edit tx: Tx, first: Date, last: Date) -> List<Plan> {
  tx.all<PlanRow>("""
    select * from {access.plans()} join {access.plan_hours()} using (day)
    where plan.day between {first} and {last} and plan_hour.day between {first} and {last}
    order by day, hour
    """)
    .group_by(row => row.day)
    .map((day, rows) => {
      PlanRow { built_at, has_alternates, carried_from, .. } = rows[0]
      Plan { day, built_at, has_alternates, carried_from, hours: rows.map(row => row.planned) }
    })
}

// `source` is the day that the forecast was uploaded for. Without it, a plan that was carried over
// still is, and from the same day.
data DayForecast { day: Date, forecast: Forecast, source: Date? = none }

// The plans from `since` on have had every change. It's later than today if the clock was set back.
data InStep is Row { today: Date, since: Date }

const utc_today: Sql = "(now() at time zone 'UTC')::date"

fn in_step(edit tx: Tx) -> InStep {
  server_row.required(tx.one<InStep>("select {utc_today} as today, since from {access.in_step()}"))
}

pub fn is_behind() -> Bool {
  server_row.required(db.one<Bool>("select {utc_today} < since from {access.in_step()}"))
}

// Call this before any change. It rebuilds the plans that missed a change while they were past, and
// no longer are. It also records that the days before today may miss this one.
pub fn catch_up(edit tx: Tx) {
  claim before build(_, used, days) {
    (last saved_channels.licensed returned saved and used == saved)
      and (last in_step returned known
        and (last outdated(_, first, final) returned found
          and first == known.today
          and final == known.since
          and days == found))
  }

  claim if succeeds {
    last in_step returned known and (if known.today < known.since { build returned _ })
  }

  InStep { today, since } = in_step(edit tx)
  if today < since {
    days = outdated(edit tx, today, since)
    licensed = saved_channels.licensed(edit tx)
    _ = build(edit tx, licensed, days)
  }

  if today != since { write_in_step(edit tx, today) }
}

fn write_in_step(edit tx: Tx, since: Date) {
  tx.execute("update {access.in_step()} set since = {since}")
}

// Returns the days whose plans are missing, or aren't what the saved channels, closures and
// forecasts give. Each comes with the forecast that it should go by.
fn outdated(edit tx: Tx, first: Date, last: Date) -> List<DayForecast> {
  earliest_source = first.plus_days(-carry.max_days) else panic("the calendar hasn't begun")
  saved = saved_plans(edit tx, earliest_source, last)
  due = forecasts_due(saved, first).filter(given => first <= given.day <= last)
  licensed = saved_channels.licensed(edit tx)
  closures = saved_closures.near(edit tx, due.map(given => given.day))
  due.filter(given => not saved.any(plan => plan.follows(licensed, closures, given)))
}

// Returns each day's own forecast, and the days from `first` on that it's carried over to.
fn forecasts_due(saved: [Plan], first: Date) -> List<DayForecast> {
  own = saved.filter(plan => plan.carried_from is none)
  with_forecast = own.map(plan => plan.day)
  own.flat_map(plan => {
    days = [plan.day] + carry.days_from(plan.day, with_forecast, first)
    days.map(day => DayForecast { day, forecast: plan.forecast(), source: plan.day })
  })
}

fn Plan.follows(self, licensed: [Channel], closures: [Closure], given: DayForecast) -> Bool {
  @day == given.day
    and given.source == (@carried_from else @day)
    and @has_alternates
    and @hours == day_plan.plan_hours(licensed, closures, given.day, given.forecast)
}

// Replaces any earlier forecast for the day, and carries it over to the days that follow.
pub fn save_forecast(_: Station, edit tx: Tx, day: Date, forecast: NewForecast) {
  // The day, unless it's past and already has this forecast, and those that it's carried over to
  // are planned from this forecast, and from the channels that are saved.
  claim before build(_, used, days) {
    (last saved_channels.licensed returned saved and used == saved)
      and (last is_past_repeat(_, checked, sent) returned is_repeat
        and checked == day
        and sent == forecast
        and (last days_carried_to(_, asked) returned later
          and asked == day
          and days == (if is_repeat { later } else { [day] + later }).map(planned => DayForecast {
            day: planned,
            forecast,
            source: day,
          })))
  }

  claim if succeeds { build returned _ }

  licensed = saved_channels.licensed(edit tx)
  later = days_carried_to(edit tx, day)
  days = if is_past_repeat(edit tx, day, forecast) { later } else { [day] + later }
  _ = build(edit tx, licensed, days.map(planned => DayForecast {
    day: planned,
    forecast,
    source: day,
  }))
}

// The day has passed, and this is already its own forecast. Planning it again would rewrite its
// record with today's channels.
fn is_past_repeat(edit tx: Tx, day: Date, forecast: Forecast) -> Bool {
  if day >= database.today(edit tx) { return false }
  [saved] = saved_plans(edit tx, day, day) else return false
  saved.carried_from is none and saved.forecast() == forecast.sorted_by(given => given.hour)
}

fn days_carried_to(edit tx: Tx, source: Date) -> List<Date> {
  claim if succeeds {
    last forecast_days_after(_, asked) returned found
      and asked == source
      and (last database.today returned today and result == carry.days_from(source, found, today))
  }

  with_forecast = forecast_days_after(edit tx, source)
  carry.days_from(source, with_forecast, database.today(edit tx))
}

// Returns the days with a forecast of their own, among those that this day's could reach.
fn forecast_days_after(edit tx: Tx, day: Date) -> List<Date> {
  tx.all<Date>("""
    select day from {access.plans()}
    where day > {day} and day <= {day}::date + {carry.max_days}::int and carried_from is null
    """)
}

// Call this when the channels change. A past day keeps the plan that it had.
pub fn rebuild_from_today(edit tx: Tx) {
  // It builds the days that it finds, and no others, from what's saved.
  claim before build(_, used, days) {
    (last saved_channels.licensed returned saved and used == saved)
      and (last forecasts_from_today returned found and days == found)
  }

  claim if succeeds { build returned _ }

  licensed = saved_channels.licensed(edit tx)
  days = forecasts_from_today(edit tx)
  _ = build(edit tx, licensed, days)
}

pub data DayHour { day: Date, hour: Hour }
pub DayHour is Json

// Call this when a closure is added or lifted. Every other plan keeps the time of its build.
// Returns the hours that had a channel and now have none, even in a plan that isn't shown yet.
pub fn rebuild_affected(edit tx: Tx, closure: Closure) -> List<DayHour> {
  // Of the days that it finds, it builds just those in which the closure has an hour.
  claim before build(_, used, days) {
    (last saved_channels.licensed returned saved and used == saved)
      and (last hours_from_today returned found
        and days == forecasts_by_day(found.filter(row => closure.affects(row.day))))
  }

  // No hour that loses its channel in those builds goes unreported.
  claim if succeeds {
    last hours_from_today returned found
      and (last build returned saved
        and result == hours_lost(found.filter(row => closure.affects(row.day)), saved))
  }

  claim if succeeds { build returned _ }

  licensed = saved_channels.licensed(edit tx)
  earlier = hours_from_today(edit tx).filter(row => closure.affects(row.day))
  rebuilt = build(edit tx, licensed, forecasts_by_day(earlier))
  hours_lost(earlier, rebuilt)
}

// Returns the hours from today on that have no channel, and would have one without this closure,
// which is saved. If it has a twin, there are none.
pub fn hours_lost_to(edit tx: Tx, closure: Closure) -> List<DayHour> {
  saved = hours_from_today(edit tx).filter(row => closure.affects(row.day))
  if saved.is_empty() { return [] }

  licensed = saved_channels.licensed(edit tx)
  days = forecasts_by_day(saved)
  var others = saved_closures.near(edit tx, days.map(given => given.day))
  _ = others.remove(others.find(closure) else panic("a closure is near the days that it affects"))
  hours_lost(days.flat_map(given => rows_for(licensed, others, given)), saved)
}

fn hours_lost(earlier: [HourRow], rebuilt: [HourRow]) -> List<DayHour> {
  // It lists an hour if that had a channel and now has none, and only then.
  claim every lost: DayHour {
    result.has(lost)
      == (earlier.any(
        row => row.day == lost.day
          and row.planned.prediction.hour == lost.hour
          and row.planned.channel_khz is not none
      )
        and rebuilt.any(
          row => row.day == lost.day
            and row.planned.prediction.hour == lost.hour
            and row.planned.channel_khz is none
        ))
  }

  had_channel =
    Set.of(earlier.filter(row => row.planned.channel_khz is not none).map(row => row.time()))
  rebuilt
    .filter(row => row.planned.channel_khz is none and had_channel.has(row.time()))
    .map(row => row.time())
    .sorted_by(lost => (lost.day.day_number(), lost.hour))
}

// Plans a day again from its saved forecast, which it has to have.
pub fn rebuild(edit tx: Tx, day: Date) {
  claim before build(_, used, days) {
    (last saved_channels.licensed returned saved and used == saved)
      and (last saved_forecast(_, read_day) returned forecast
        and read_day == day
        and days == [DayForecast { day, forecast }])
  }

  claim if succeeds { build returned _ }

  licensed = saved_channels.licensed(edit tx)
  forecast = saved_forecast(edit tx, day)
  _ = build(edit tx, licensed, [DayForecast { day, forecast }])
}

data HourRow is Row { day: Date, planned: PlannedHour }

fn HourRow.time(self) -> DayHour { DayHour { day: @day, hour: @planned.prediction.hour } }

fn forecasts_from_today(edit tx: Tx) -> List<DayForecast> {
  claim if succeeds {
    last hours_from_today returned rows and result == forecasts_by_day(rows)
  }

  forecasts_by_day(hours_from_today(edit tx))
}

fn hours_from_today(edit tx: Tx) -> List<HourRow> {
  tx.all<HourRow>("select * from {access.plan_hours()} where day >= {utc_today} order by day")
}

fn forecasts_by_day(rows: [HourRow]) -> List<DayForecast> {
  // Each day is there once, with its own predictions.
  claim every row in rows { result.count(found => found.day == row.day) == 1 }
  claim every found in result {
    found.forecast == rows.filter(row => row.day == found.day).map(row => row.planned.prediction)
  }

  rows
    .group_by(row => row.day)
    .map((day, hours) => DayForecast { day, forecast: forecast_in(hours.map(row => row.planned)) })
}

fn saved_forecast(edit tx: Tx, day: Date) -> Forecast {
  forecast_in(tx.all<PlannedHour>("select * from {access.plan_hours()} where day = {day}"))
}

fn forecast_in(hours: [PlannedHour]) -> Forecast {
  Forecast.of(hours.map(planned => planned.prediction))
    else panic("a plan is saved with all of its hours")
}

// Saves all of the days together. With a trip to the database for each, a change of channels would
// take long enough to lose to every upload. Returns the rows that it saved.
fn build(edit tx: Tx, licensed: [Channel], days: [DayForecast]) -> List<HourRow> {
  // The rows that it saves are those of each day's plan in turn, under the closures that are saved.
  claim before Tx.insert_all<access.PlanHours, sql.Everyone, HourRow>(_, _, saved, _) {
    last saved_closures.near(_, asked) returned found
      and asked == days.map(given => given.day)
      and saved == days.flat_map(given => rows_for(licensed, found, given))
  }

  claim if succeeds {
    Tx.insert_all<access.PlanHours, sql.Everyone, HourRow> returned _
  }

  dates = days.map(given => given.day)
  closures = saved_closures.near(edit tx, dates)
  rows = days.flat_map(given => rows_for(licensed, closures, given))

  // A sheet shows whole seconds, so each build of a day needs a later second than the last that
  // could be seen. A carried plan isn't seen until the day before its own. That may have come by a
  // clock that was since set back, and then the last change or build seems to be in the future.
  sources = days.map(given => given.source)
  tx.execute("""
    insert into {access.plans()} (day, built_at, carried_from)
    select day,
      case when carried_from is not null and built_at <= now()
          and day > (select since + 1 from {access.in_step()}) then now()
        else greatest(now(), date_trunc('second', built_at) + {1s}) end,
      nullif(coalesce(source, carried_from), day)
    from unnest({dates}::date[], {sources}::date[]) given (day, source)
      left join {access.plans()} using (day)
    on conflict (day) do update
      set built_at = excluded.built_at, carried_from = excluded.carried_from, has_alternates = true
    """)
  tx.execute("delete from {access.plan_hours()} where day = any({dates})")
  _ = tx.insert_all(access.plan_hours(), rows)
  rows
}

fn rows_for(licensed: [Channel], closures: [Closure], given: DayForecast) -> List<HourRow> {
  // The rows are that day's, and are the plan that those channels and closures and its forecast
  // give.
  claim result.map(row => row.planned)
    == day_plan.plan_hours(licensed, closures, given.day, given.forecast)
  claim every row in result { row.day == given.day }

  // No hour is left out or saved twice.
  claim every hour in 0..24 {
    result.count(row => row.planned.prediction.hour == hour) == 1
  }

  day_plan.plan_hours(licensed, closures, given.day, given.forecast)
    .map(planned => HourRow { day: given.day, planned })
}
