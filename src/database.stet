// The tables. Frequencies are in whole kilohertz. Later steps replace parts of earlier ones, so see
// DATABASE-CHECKS.md for the checks that are in force.
import sql
import time { Date }
import server/db
import server/jobs_sql

const plan_rules: Sql = embed "plan_rules.sql"
const stale_hour: Sql = embed "stale_hour.sql"
const check_together: Sql = embed "check_together.sql"
const alternates: Sql = embed "alternates.sql"
const closures: Sql = embed "closures.sql"
const carried: Sql = embed "carried.sql"

pub type Migrations {}

// At startup the server runs any of these that it hasn't run before. To change a table, add a step
// at the end, and never edit one that has run.
pub Migrations is db.Schema {
  steps = [
    // Another app has another id, so neither starts on the other's database.
    db.app_id("244479ca46dedcbc"),
    db.step("create_channel", "create table channel (khz integer primary key check (khz > 0))"),
    // An hour's prediction and its channel share a row, so the database can compare them.
    db.step(
      "create_plan",
      """
        create table plan (day date primary key, built_at timestamptz not null);
        create table plan_hour (
          day date not null references plan,
          hour integer not null check (hour between 0 and 23),
          luf_khz integer not null,
          muf_khz integer not null,
          channel_khz integer,
          primary key (day, hour),
          constraint channel_is_usable check (channel_khz between luf_khz and muf_khz))
        """,
    ),
    jobs_sql.create_calls_table,
    // The builds before this step keep its rules too, so it's safe to go back to one.
    db.step("plan_rules", plan_rules).ignorable(),
    // Moving a plan to another day writes it too. No build of the server does that.
    db.step(
      "check_moved_plan",
      """
        create constraint trigger plan_moved after update of day on plan
          initially deferred for each row execute function check_written_plan()
        """,
    ).ignorable(),
    db.step("stale_hour_reads_channels_once", stale_hour).ignorable(),
    db.step("check_plans_together", check_together).ignorable(),
    db.step(
      "add_has_alternates",
      "alter table plan add column has_alternates boolean not null default true",
    ).ignorable(),
    db.step(
      "add_alternate",
      """
        alter table plan_hour add column alternate_khz integer,
          add constraint alternate_is_usable check (alternate_khz between luf_khz and muf_khz)
        """,
    ).ignorable(),
    // From here on, the database refuses the plans that an older build makes.
    db.step("fill_alternates", alternates).block_rollback(),
    db.step("create_closure", closures).block_rollback(),
    // An older build would show a plan that's carried over as the day's own.
    db.step(
      "add_carried_from",
      """
        alter table plan add column carried_from date,
          add constraint carried_from_is_recent check (day - carried_from between 1 and 3)
        """,
    ).block_rollback(),
    db.step("fill_carried_plans", carried).block_rollback(),
    // Its one row has the first day whose plan has had every change. An older build doesn't keep
    // that, so no plan is taken on trust at first.
    db.step(
      "create_in_step",
      "create table in_step (since date not null); insert into in_step values ('9999-12-31')",
    ).block_rollback(),
  ]
}

// A date that the database can hold. Its calendar has no year 0.
pub type Day = Date where it.year >= 1
