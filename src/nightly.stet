// The job that rebuilds the next day's plan every night. One copy of the server takes each turn.
import settings
import time { Hour }
import zone
import server/db { Tx }
import server/jobs_sql
import ./db_clock
import ./outdated_plans
import ./plans
import ./shown_plans

// The hour is in UTC, so which one is night depends on the net's region.
pub fn read_hour() -> Hour { settings.int("REBUILD_HOUR", 0, 23) else 22 }

pub fn run(hour: Hour) {
  jobs_sql.daily("rebuild the next day's plan", zone.Zone.new_utc(), rebuild_next_day, hour)
}

fn rebuild_next_day(edit tx: Tx) {
  outdated_plans.catch_up(edit tx)
  day = db_clock.today(edit tx).plus_days(1) else panic("the calendar has ended")
  saved = shown_plans.find(edit tx, day)
    else return tx.log_after_commit("warning: there is no plan for {day}, since it has no forecast")

  _ = plans.rebuild(edit tx, :one_day(day))
  tx.log_after_commit("rebuilt the plan for {day}")
  if saved.plan.carried_from is some(source) {
    tx.log_after_commit("warning: {day} has no forecast, so its plan is carried over from {source}")
  }
}
