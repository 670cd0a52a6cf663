// The tables of plans. This reads and writes them, and plans.stet decides what goes in them.
import sql { Row }
import time { Date }
import server/db { Tx }
import server/row as server_row
import ./access
import ./carry
import ./day_plan { PlannedHour }
import ./db_clock
import ./plan { Plan }

// ## Reading

// The hours are in order. A day that had passed before alternates were introduced has none
// recorded.
pub data SavedPlan { plan: Plan, built_at: Moment, has_alternates: Bool }

data PlanRow is Row {
  day: Date,
  built_at: Moment,
  has_alternates: Bool,
  carried_from: Date?,
  planned: PlannedHour,
}

pub fn between(edit tx: Tx, first: Date, last: Date) -> List<SavedPlan> {
  read_where(edit tx, "day between {first} and {last}")
}

pub fn from_today(edit tx: Tx) -> List<SavedPlan> {
  read_where(edit tx, "day >= {db_clock.today_sql}")
}

// Leaves out any day that has passed. With no last day, it goes on to the last plan.
pub fn current_between(edit tx: Tx, first: Date, last: Date?) -> List<SavedPlan> {
  read_where(
    edit tx,
    "day between greatest({first}, {db_clock.today_sql}) and coalesce({last}::date, 'infinity')",
  )
}

// Both tables get the condition, since Postgres doesn't pass a range of days across a join.
fn read_where(edit tx: Tx, is_wanted: sql.Fragment<SavedPlan>) -> List<SavedPlan> {
  claim if succeeds {
    last Tx.all<PlanRow> returned rows and result == plans_in(rows)
  }

  plans_in(tx.all<PlanRow>("""
    select * from (select * from {access.plans()} where {is_wanted}) plan
      join (select * from {access.plan_hours()} where {is_wanted}) plan_hour using (day)
    order by day, hour
    """))
}

fn plans_in(rows: [PlanRow]) -> List<SavedPlan> {
  // Each day is there once, with its own hours, and is marked as carried over just as it was saved.
  claim every row in rows { result.count(saved => saved.plan.day == row.day) == 1 }
  claim every saved in result {
    saved.plan.hours == rows.filter(row => row.day == saved.plan.day).map(row => row.planned)
      and rows.any(row => row.day == saved.plan.day and row.carried_from == saved.plan.carried_from)
  }

  rows.group_by(row => row.day).map((day, hours) => {
    PlanRow { built_at, has_alternates, carried_from, .. } = hours[0]
    plan = Plan { day, carried_from, hours: hours.map(row => row.planned) }
    SavedPlan { plan, built_at, has_alternates }
  })
}

// Returns the days with a forecast of their own, among those that this day's could reach.
pub fn forecast_days_after(edit tx: Tx, day: Date) -> List<Date> {
  tx.all<Date>("""
    select day from {access.plans()}
    where day > {day} and day <= {day}::date + {carry.max_days}::int and carried_from is null
    """)
}

// ## Writing

data HourRow is Row { day: Date, planned: PlannedHour }

// Saves all of the days together. With a trip to the database for each, a change of channels would
// take long enough to lose to every upload.
pub fn save(edit tx: Tx, plans: [Plan]) {
  // The rows that it sends are those of each plan in turn.
  claim before Tx.insert_all<access.PlanHours, sql.Everyone, HourRow>(_, _, sent, _) {
    sent == plans.flat_map(plan => rows_of(plan))
  }

  claim if succeeds {
    Tx.insert_all<access.PlanHours, sql.Everyone, HourRow> returned _
  }

  save_headings(edit tx, plans)
  tx.execute("delete from {access.plan_hours()} where day = any({plans.map(plan => plan.day)})")
  _ = tx.insert_all(access.plan_hours(), plans.flat_map(plan => rows_of(plan)))
}

// Saves all but the hours. A sheet shows whole seconds, so the time of a build is now, or the
// second after that of the plan it replaces if that's later. That only matters if someone may have
// seen the old plan, and otherwise `seen.built_at` is null, which `greatest` ignores. It may have
// been seen if:
// - it had its own forecast, since only a carried plan is ever hidden,
// - its day had become tomorrow by the date of the latest change, which is `since`, or
// - its time is in the future, as it is if it was built by a clock that has since been set back.
fn save_headings(edit tx: Tx, plans: [Plan]) {
  days = plans.map(plan => plan.day)
  carried_from = plans.map(plan => plan.carried_from)
  tx.execute("""
    insert into {access.plans()} (day, carried_from, built_at)
    select day, carried_from, greatest(now(), date_trunc('second', seen.built_at) + {1s})
    from unnest({days}::date[], {carried_from}::date[]) given (day, carried_from)
      left join (
        select day, built_at from {access.plans()}
        where carried_from is null
          or day <= (select since + 1 from {access.freshness()})
          or built_at > now()
      ) seen using (day)
    on conflict (day) do update
      set carried_from = excluded.carried_from, built_at = excluded.built_at, has_alternates = true
    """)
}

fn rows_of(plan: Plan) -> List<HourRow> {
  claim result.map(row => row.planned) == plan.hours
  claim every row in result { row.day == plan.day }

  plan.hours.map(planned => HourRow { day: plan.day, planned })
}

// ## Which plans are up to date

// A change leaves past days alone, so only the plans from `up_to_date_from` on are known to have
// had every change. It's the date of the latest change, and so is later than today if the clock has
// been set back since. The days in between are no longer past, and may be out of date.
pub data Freshness is Row { today: Date, up_to_date_from: Date }

pub fn freshness(edit tx: Tx) -> Freshness {
  server_row.required(
    tx.one<Freshness>(
      "select {db_clock.today_sql} as today, since as up_to_date_from from {access.freshness()}"
    )
  )
}

// This is one statement with no transaction, since it's asked every few seconds.
pub fn was_clock_set_back() -> Bool {
  server_row.required(db.one<Bool>("select {db_clock.today_sql} < since from {access.freshness()}"))
}

pub fn mark_up_to_date(edit tx: Tx, from: Date) {
  tx.execute("update {access.freshness()} set since = {from}")
}
