// The saved plans. A plan is built in the same transaction as each change to what it depends on, so
// a reader never sees one that's out of date. A plan that's carried over is saved too, ahead of the
// days on which it's shown, so nothing has to happen at midnight.
import json { Json }
import sql { Row }
import time { Date, Hour }
import zone
import server/db { Tx }
import ./access { Station }
import ./carry
import ./choice { Channel }
import ./closure { Closure }
import ./database
import ./day_plan { Forecast, PlannedHour, Prediction }

// The hours are in order. A day that had passed before alternates were introduced has none
// recorded. `carried_from` is none if the day has its own forecast.
pub data Plan {
  day: Date,
  built_at: Moment,
  has_alternates: Bool,
  carried_from: Date?,
  hours: List<PlannedHour>,
}

pub fn Plan.built_text(self) -> Text { zone.format("%Y-%m-%d %H:%M:%S", @built_at) }

pub fn Plan.no_alternate_text(self) -> Str {
  if @has_alternates { "No alternate" } else { "Not recorded" }
}

fn Plan.has_forecast(self, forecast: Forecast) -> Bool {
  @hours.map(planned => planned.prediction) == forecast.sorted_by(given => given.hour)
}

data PlanRow is Row { built_at: Moment, has_alternates: Bool, carried_from: Date? }

const days_ahead: Sql = "(plan.day - (now() at time zone 'UTC')::date)"

// It's carried over to a day after tomorrow, so nobody has seen it yet.
const is_waiting: Sql = "(plan.carried_from is not null and {days_ahead} > 1)"

// Returns none if the day has no plan, or none that's shown yet.
pub fn find(edit tx: Tx, day: Date) -> Plan? {
  saved =
    try tx.one<PlanRow>("select * from {access.plans()} where day = {day} and not ({is_waiting})")
  hours = tx.all<PlannedHour>("select * from {access.plan_hours()} where day = {day} order by hour")
  PlanRow { built_at, has_alternates, carried_from } = saved
  Plan { day, built_at, has_alternates, carried_from, hours }
}

data DayForecast { day: Date, forecast: Forecast }

// Replaces any earlier forecast for the day, and carries it over to the days that follow.
pub fn save_forecast(_: Station, edit tx: Tx, day: Date, forecast: Forecast) {
  // The day, unless it's past and already has this forecast, and those that it's carried over to
  // are planned from this forecast, and from the channels that are saved.
  claim before build(_, used, days, source) {
    source == day
      and (last licensed_channels returned saved and used == saved)
      and (last is_past_repeat(_, checked, sent) returned is_repeat
        and checked == day
        and sent == forecast
        and (last days_carried_to(_, asked) returned later
          and asked == day
          and days == (if is_repeat { later } else { [day] + later }).map(planned => DayForecast {
            day: planned,
            forecast,
          })))
  }

  claim if succeeds { build returned _ }

  licensed = licensed_channels(edit tx)
  later = days_carried_to(edit tx, day)
  days = if is_past_repeat(edit tx, day, forecast) { later } else { [day] + later }
  _ = build(edit tx, licensed, days.map(planned => DayForecast { day: planned, forecast }), day)
}

// The day has passed, and this is already its own forecast. Planning it again would rewrite its
// record with today's channels.
fn is_past_repeat(edit tx: Tx, day: Date, forecast: Forecast) -> Bool {
  if day >= database.today(edit tx) { return false }
  saved = find(edit tx, day) else return false
  saved.carried_from is none and saved.has_forecast(forecast)
}

fn days_carried_to(edit tx: Tx, source: Date) -> List<Date> {
  claim if succeeds {
    last forecast_days_after(_, asked) returned found
      and asked == source
      and (last database.today returned today and result == carry.days_from(source, found, today))
  }

  with_forecast = forecast_days_after(edit tx, source)
  carry.days_from(source, with_forecast, database.today(edit tx))
}

// Returns the days with a forecast of their own, among those that this day's could reach.
fn forecast_days_after(edit tx: Tx, day: Date) -> List<Date> {
  tx.all<Date>("""
    select day from {access.plans()}
    where day > {day} and day <= {day}::date + {carry.max_days}::int and carried_from is null
    """)
}

// Call this when the channels change. A past day keeps the plan that it had.
pub fn rebuild_from_today(edit tx: Tx) {
  // It builds the days that it finds, and no others, from what's saved.
  claim before build(_, used, days, source) {
    source is none
      and (last licensed_channels returned saved and used == saved)
      and (last forecasts_from_today returned found and days == found)
  }

  claim if succeeds { build returned _ }

  licensed = licensed_channels(edit tx)
  days = forecasts_from_today(edit tx)
  _ = build(edit tx, licensed, days)
}

pub data DayHour { day: Date, hour: Hour }
pub DayHour is Json

// Call this when a closure is added or lifted. Every other plan keeps the time of its build.
// Returns the hours that showed a channel and now have none.
pub fn rebuild_affected(edit tx: Tx, closure: Closure) -> List<DayHour> {
  // Of the days that it finds, it builds just those in which the closure has an hour.
  claim before build(_, used, days, source) {
    source is none
      and (last licensed_channels returned saved and used == saved)
      and (last hours_from_today returned found
        and days == forecasts_by_day(found.filter(row => closure.affects(row.day))))
  }

  claim if succeeds { build returned _ }

  licensed = licensed_channels(edit tx)
  earlier = hours_from_today(edit tx).filter(row => closure.affects(row.day))
  rebuilt = build(edit tx, licensed, forecasts_by_day(earlier))
  waiting = tx.all<Date>("select day from {access.plans()} where {is_waiting}")
  hours_lost(earlier, rebuilt).filter(lost => not waiting.has(lost.day))
}

fn hours_lost(earlier: [HourRow], rebuilt: [HourRow]) -> List<DayHour> {
  // It lists an hour if that had a channel and now has none, and only then.
  claim every lost: DayHour {
    result.has(lost)
      == (earlier.any(
        row => row.day == lost.day
          and row.planned.prediction.hour == lost.hour
          and row.planned.channel_khz is not none
      )
        and rebuilt.any(
          row => row.day == lost.day
            and row.planned.prediction.hour == lost.hour
            and row.planned.channel_khz is none
        ))
  }

  had_channel =
    Set.of(earlier.filter(row => row.planned.channel_khz is not none).map(row => row.time()))
  rebuilt
    .filter(row => row.planned.channel_khz is none and had_channel.has(row.time()))
    .map(row => row.time())
    .sorted_by(lost => (lost.day.day_number(), lost.hour))
}

// Plans a day again from its saved forecast, which it has to have.
pub fn rebuild(edit tx: Tx, day: Date) {
  claim before build(_, used, days, source) {
    source is none
      and (last licensed_channels returned saved and used == saved)
      and (last saved_forecast(_, read_day) returned forecast
        and read_day == day
        and days == [DayForecast { day, forecast }])
  }

  claim if succeeds { build returned _ }

  licensed = licensed_channels(edit tx)
  forecast = saved_forecast(edit tx, day)
  _ = build(edit tx, licensed, [DayForecast { day, forecast }])
}

pub fn licensed_channels(edit tx: Tx) -> List<Channel> {
  tx.all<Channel>("select khz from {access.channels()}")
}

// Returns every closure that affects any of the days, oldest first, and maybe some that don't.
pub fn closures_near(edit tx: Tx, days: [Date]) -> List<Closure> {
  first = days.min_by(day => day.day_number()) else return []
  tx.all<Closure>("""
    select * from {access.closures()}
    where coalesce(last_day, 'infinity') >= {first}::date - 1 and first_day <= any({days}) order by id
    """)
}

data HourRow is Row { day: Date, planned: PlannedHour }

fn HourRow.time(self) -> DayHour { DayHour { day: @day, hour: @planned.prediction.hour } }

fn forecasts_from_today(edit tx: Tx) -> List<DayForecast> {
  claim if succeeds {
    last hours_from_today returned rows and result == forecasts_by_day(rows)
  }

  forecasts_by_day(hours_from_today(edit tx))
}

fn hours_from_today(edit tx: Tx) -> List<HourRow> {
  today = database.today(edit tx)
  tx.all<HourRow>("select * from {access.plan_hours()} where day >= {today} order by day")
}

fn forecasts_by_day(rows: [HourRow]) -> List<DayForecast> {
  // Each day is there once, with its own predictions.
  claim every row in rows { result.count(found => found.day == row.day) == 1 }
  claim every found in result {
    found.forecast == rows.filter(row => row.day == found.day).map(row => row.planned.prediction)
  }

  rows
    .group_by(row => row.day)
    .map((day, hours) => DayForecast { day, forecast: forecast_in(hours) })
}

fn saved_forecast(edit tx: Tx, day: Date) -> Forecast {
  forecast_in(tx.all<HourRow>("select * from {access.plan_hours()} where day = {day}"))
}

fn forecast_in(rows: [HourRow]) -> Forecast {
  Forecast.of(rows.map(row => row.planned.prediction))
    else panic("a plan is saved with all of its hours")
}

// Saves all of the days together. With a trip to the database for each, a change of channels would
// take long enough to lose to every upload. Returns the rows that it saved.
//
// `source` is the day whose new forecast they all have. Without it, a plan that was carried over
// still is, and from the same day.
fn build(
  edit tx: Tx,
  licensed: [Channel],
  days: [DayForecast],
  source: Date? = none,
) -> List<HourRow> {
  // The rows that it saves are those of each day's plan in turn, under the closures that are saved.
  claim before Tx.insert_all<access.PlanHours, sql.Everyone, HourRow>(_, _, saved, _) {
    last closures_near(_, asked) returned found
      and asked == days.map(given => given.day)
      and saved == days.flat_map(given => rows_for(licensed, found, given))
  }

  claim if succeeds {
    Tx.insert_all<access.PlanHours, sql.Everyone, HourRow> returned _
  }

  dates = days.map(given => given.day)
  closures = closures_near(edit tx, dates)
  rows = days.flat_map(given => rows_for(licensed, closures, given))

  // A sheet shows whole seconds, so each build of a day needs a later second than the last that
  // could be seen.
  tx.execute("""
    insert into {access.plans()} (day, built_at, carried_from)
    select day, now(), nullif({source}::date, day) from unnest({dates}::date[]) day
    on conflict (day) do update
      set built_at = case when {is_waiting} then excluded.built_at
          else greatest(excluded.built_at, date_trunc('second', plan.built_at) + {1s}) end,
        carried_from = nullif(coalesce({source}::date, plan.carried_from), plan.day),
        has_alternates = true
    """)
  tx.execute("delete from {access.plan_hours()} where day = any({dates})")
  _ = tx.insert_all(access.plan_hours(), rows)
  rows
}

fn rows_for(licensed: [Channel], closures: [Closure], given: DayForecast) -> List<HourRow> {
  // The rows are that day's, and are the plan that those channels and closures and its forecast
  // give.
  claim result.map(row => row.planned)
    == day_plan.plan_hours(licensed, closures, given.day, given.forecast)
  claim every row in result { row.day == given.day }

  // No hour is left out or saved twice.
  claim every hour in 0..24 {
    result.count(row => row.planned.prediction.hour == hour) == 1
  }

  day_plan.plan_hours(licensed, closures, given.day, given.forecast)
    .map(planned => HourRow { day: given.day, planned })
}
