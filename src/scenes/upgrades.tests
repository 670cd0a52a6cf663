// Starts the server on a database that an earlier version left.
import sql
import server/scenarios { kill, move_clock, start, wait }
import server/test_db
import ../main { with_old_database }
import ./helpers {
  all_day, built, carried_from, day_3, day_4, days_from_today, forecast_a, has_no_plan,
  must_license, must_upload, narrowing_day, pairs, rule_broken_by, saved_channels, sheet_rows,
  today, tomorrow, usual_except, yesterday,
}

with main

// Each earlier version is named for the first step in database.stet that it didn't have.
table Version                 | steps_run: Int {
  before_plan_rules           | 4  // Postgres didn't check the plans at each commit.
  before_check_plans_together | 7  // It did, but there were no alternates or closures.
  before_add_carried_from     | 12  // There were both, but no forecast was carried over.
  before_create_in_step       | 14  // One was, but no plan caught up with a clock that was set back.
}

fn with_upgrade(version: Version, inserts: [Sql], scene: fn()) {
  with_old_database(version.steps_run, inserts, scene)
}

test "a database from before its checks of the plans gets them, and keeps its past plans" {
  inserts: List<Sql> = [
    "insert into channel values (3600)",
    "insert into plan values ('2027-02-28', now()), ('2027-03-01', now())",
    """
      insert into plan_hour select day, hour, 2000, 9000, case day when '2027-02-28' then 7100 else 3600 end
      from plan, generate_series(0, 23) hour
      """,
  ]
  with_upgrade(:before_plan_rules, inserts, () => {
    expect rule_broken_by(["delete from channel"]) == "plan_follows_channels"
    must_license([5357])
    expect saved_channels(today) == all_day("5357")
    expect saved_channels(yesterday) == all_day("7100")
  })
}

test "the upgrade adds alternates to a year of plans, and not to a past one" {
  inserts: List<Sql> = [
    "insert into channel values (3600), (5357), (7100), (7120), (10130)",
    """
      with added as (
        insert into plan select '2027-02-28'::date + n, now() from generate_series(0, 367) n returning day)
      insert into plan_hour select day, hour, 3000, 9000, 7120 from added, generate_series(0, 23) hour
      """,
  ]
  with_upgrade(:before_check_plans_together, inserts, () => {
    // The last day is carried over to three more.
    expect test_db.rows("""
      select concat_ws(' ', min(day), count(*), channel_khz, alternate_khz, has_alternates)
      from plan join plan_hour using (day) group by channel_khz, alternate_khz, has_alternates order by 1
      """)
      == [[some("{yesterday} 24 7120 f")], [some("{today} 8880 7120 5357 t")]]
    expect rule_broken_by(["update plan_hour set alternate_khz = null where day = '2027-03-01'"])
      == "plan_follows_channels"

    // A sheet that has gained alternates is a newer one. The old ones were built an hour ago.
    for day in days_from_today {
      expect pairs(day) == all_day("7120/5357") and built(day).starts_with("{today} 09:00")
    }

    expect pairs(yesterday) == all_day("7120/Not recorded")
    expect built(yesterday).starts_with("{today} 08:00")

    sheets = [sheet_rows(yesterday), sheet_rows(today)]
    kill()
    start([])
    expect [sheet_rows(yesterday), sheet_rows(today)] == sheets

    must_upload(yesterday, forecast_a())
    expect sheet_rows(yesterday) == sheets[0]

    must_upload(yesterday, narrowing_day())
    expect pairs(yesterday)[..2] == ["7120/7100", "7120/No alternate"]
  })
}

// Yesterday's plan is from before alternates, and names a channel that has since been withdrawn.
test "the upgrade carries over the forecasts that are already saved" {
  inserts: List<Sql> = [
    "insert into channel values (7650)",
    """
      with added as (insert into plan values ('2027-02-27', now(), false), ('2027-02-28', now(), false) returning day)
      insert into plan_hour select day, hour, case day when '2027-02-28' then 3000 else 7200 end, 9000, 7650
      from added, generate_series(0, 23) hour
      """,
    "delete from channel",
    "insert into channel values (3600), (5357), (7100), (7120), (10130)",
    "insert into closure values (default, 7120, '2027-03-02', '2027-03-02', 22, 4, 'Radar')",
    """
      with added as (insert into plan values ('2027-03-04', now()) returning day)
      insert into plan_hour select day, hour, 3000, 6000, 5357, 3600 from added, generate_series(0, 23) hour
      """,
  ]
  with_upgrade(:before_add_carried_from, inserts, () => {
    expect pairs(today) == usual_except([]) and pairs(tomorrow) == usual_except([22, 23])
    for day in [today, tomorrow] { expect carried_from(day) == yesterday }
    expect has_no_plan(day_3)
    expect pairs(yesterday) == all_day("7650/Not recorded")
    for day in [yesterday, day_4] {
      expect carried_from(day) == "" and built(day).starts_with("{today} 08:00")
    }

    expect rule_broken_by(["update plan_hour set alternate_khz = null where day = '2027-03-01'"])
      == "plan_follows_channels"

    move_clock(24h)
    expect pairs(day_3) == usual_except([0, 1]) and carried_from(day_3) == yesterday
    move_clock(48h)
    expect pairs("2027-03-05") == all_day("5357/3600") and carried_from("2027-03-05") == day_4
  })
}

// The clock was set back before the upgrade, so today's plan has no alternates and tomorrow's names
// a channel that was withdrawn.
test "the upgrade mends the plans that a clock left out of date, and keeps the others as they are" {
  inserts: List<Sql> = [
    "insert into channel values (7100)",
    "alter table plan disable trigger user; alter table plan_hour disable trigger user",
    "insert into plan select '2027-02-28'::date + n, now(), n <> 1 from generate_series(0, 3) n",
    """
      insert into plan_hour
      select day, hour, 3000, 9000, case when day in ('2027-02-28', '2027-03-02') then 7120 else 7100 end
      from plan, generate_series(0, 23) hour
      """,
    "alter table plan enable trigger user; alter table plan_hour enable trigger user",
  ]
  with_upgrade(:before_create_in_step, inserts, () => {
    right = sheet_rows(day_3)
    wait(1m)
    for day in [today, tomorrow] {
      expect pairs(day) == all_day("7100/No alternate") and built(day).starts_with("{today} 09:00")
    }

    expect sheet_rows(day_3) == right and built(day_3).starts_with("{today} 08:00")
    expect pairs(yesterday) == all_day("7120/No alternate")
  })
}
