// The saved plans. A plan is built in the same transaction as each change to what it depends on, so
// a reader never sees one that's out of date.
import sql { Row }
import time { Date }
import zone
import server/db { Tx }
import ./access { Station }
import ./choice { Channel }
import ./database
import ./day_plan { Forecast, PlannedHour, Prediction }

// The hours are in order.
pub data Plan { day: Date, built_at: Moment, hours: List<PlannedHour> }

pub fn Plan.built_text(self) -> Text { zone.format("%Y-%m-%d %H:%M:%S", @built_at) }

// Returns none if no forecast has been uploaded for the day.
pub fn find(edit tx: Tx, day: Date) -> Plan? {
  built_at = try tx.one<Moment>("select built_at from {access.plans()} where day = {day}")
  hours = tx.all<PlannedHour>("select * from {access.plan_hours()} where day = {day} order by hour")
  Plan { day, built_at, hours }
}

// Replaces any earlier forecast for the day.
pub fn save_forecast(_: Station, edit tx: Tx, day: Date, forecast: Forecast) {
  // The day is planned from this forecast, and from the channels that are saved.
  claim before build(_, built, used, hours) {
    built == day and hours == forecast and last licensed_channels returned saved and used == saved
  }

  claim if succeeds { build returned _ }

  licensed = licensed_channels(edit tx)
  build(edit tx, day, licensed, forecast)
}

// Call this when the channels change. A past day keeps the plan that it had.
pub fn rebuild_from_today(edit tx: Tx) {
  claim before build(_, day, licensed, forecast) { is_as_saved(day, licensed, forecast) }

  // It builds the days that it finds, and no others.
  claim before build(_, day, _, _) { last days_from_today returned days and days.has(day) }
  claim if succeeds {
    last days_from_today returned days and every each in days { build(day: each) returned _ }
  }

  licensed = licensed_channels(edit tx)
  for day in days_from_today(edit tx) {
    forecast = saved_forecast(edit tx, day)
    build(edit tx, day, licensed, forecast)
  }
}

// Plans a day again from its saved forecast, which it has to have.
pub fn rebuild(edit tx: Tx, day: Date) {
  claim before build(_, built, used, hours) { built == day and is_as_saved(day, used, hours) }
  claim if succeeds { build returned _ }

  licensed = licensed_channels(edit tx)
  forecast = saved_forecast(edit tx, day)
  build(edit tx, day, licensed, forecast)
}

// These are what the latest reads returned for the channels, and for that day's forecast.
spec fn is_as_saved(day: Date, licensed: [Channel], forecast: [Prediction]) -> Bool {
  (last licensed_channels returned channels and licensed == channels)
    and (last saved_forecast(_, read_day) returned saved and read_day == day and forecast == saved)
}

fn licensed_channels(edit tx: Tx) -> List<Channel> {
  tx.all<Channel>("select khz from {access.channels()}")
}

// These are the days that have a plan.
fn days_from_today(edit tx: Tx) -> List<Date> {
  today = database.today(edit tx)
  tx.all<Date>("select day from {access.plans()} where day >= {today} order by day")
}

fn saved_forecast(edit tx: Tx, day: Date) -> Forecast {
  saved = tx.all<Prediction>("select * from {access.plan_hours()} where day = {day}")
  Forecast.of(saved) else panic("a plan is saved with all of its hours")
}

data HourRow is Row { day: Date, planned: PlannedHour }

fn build(edit tx: Tx, day: Date, licensed: [Channel], forecast: Forecast) {
  // The rows that it saves are that day's, and are the plan that those channels and forecast give.
  claim before Tx.insert_all<access.PlanHours, sql.Everyone, HourRow>(_, _, saved, _) {
    saved.map(row => row.planned) == day_plan.plan_hours(licensed, forecast)
      and every row in saved { row.day == day }
  }

  // No hour is left out or saved twice.
  claim before Tx.insert_all<access.PlanHours, sql.Everyone, HourRow>(_, _, saved, _) {
    every hour in 0..24 { saved.count(row => row.planned.prediction.hour == hour) == 1 }
  }

  claim if succeeds {
    Tx.insert_all<access.PlanHours, sql.Everyone, HourRow> returned _
  }

  rows = day_plan.plan_hours(licensed, forecast).map(planned => HourRow { day, planned })

  // A sheet shows whole seconds, so each build of a day needs a later second than the last.
  tx.execute("""
    insert into {access.plans()} (day, built_at) values ({day}, now())
    on conflict (day) do update
      set built_at = greatest(excluded.built_at, date_trunc('second', plan.built_at) + {1s})
    """)
  tx.execute("delete from {access.plan_hours()} where day = {day}")
  _ = tx.insert_all(access.plan_hours(), rows)
}
