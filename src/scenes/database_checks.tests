// What Postgres refuses to commit, whichever program writes it.
import error
import sql
import time
import server/db
import server/test_db
import ../choice
import ../closure { Closure }
import ../day_plan
import ../plan { Plan }
import ../shown_plans
import ../main { with_server }
import ./helpers {
  all_day, commit, day_3, forecast_a, listed_channels, move_clock_to, must_license, must_upload,
  pairs, rule_broken_by, saved_channels, steady, today, tomorrow, with_usual_channels,
  with_usual_plans, yesterday,
}

with main

// ## Checks of one row

test "the database itself refuses a channel outside its hour's usable frequencies" {
  with_server(() => {
    must_upload(today, steady(2000, 9000))
    with db.Pool = db.new_pool(), db.Db = test_db.of_scene() {
      for khz in [1999, 9001] {
        expect db.transaction(
          tx => tx.execute("update plan_hour set channel_khz = {khz}")
        ) fails error.Error { cause: :constraint("channel_is_usable"), .. }
        expect db.transaction(
          tx => tx.execute("update plan_hour set alternate_khz = {khz}")
        ) fails error.Error { cause: :constraint("alternate_is_usable"), .. }
      }
    }
  })
}

test "the database refuses a plan that's carried over from its own day, or from four days before" {
  with_usual_plans(() => {
    for gap in [0, 4] {
      expect commit(["update plan set carried_from = day - {gap}::int"]) fails error.Error {
        cause: :constraint("carried_from_is_recent"),
        ..,
      }
    }
  })
}

// ## Checks at each commit

// Leaves the day's plan as the only one, so that a refusal can't be on account of another.
fn upload_alone(day: Str) {
  must_upload(day, steady(2000, 9000))
  commit([
    "delete from plan_hour where day::text <> {day}",
    "delete from plan where day::text <> {day}",
  ])
}

test "the database refuses a change of channels that leaves a plan for today or later stale" {
  day = each(today, "2028-03-01")
  with_server(() => {
    must_license([3600, 7700])
    upload_alone(day)  // The target is 7650.

    stale: List<List<sql.Statement>> = [
      ["delete from channel where khz = 7700"],
      ["update channel set khz = 7701 where khz = 7700"],
      ["insert into channel values (7699)"],  // nearer
      ["insert into channel values (7600)"],  // as near, and lower
      ["insert into channel values (4000)"],  // a nearer alternate
      ["delete from channel where khz = 3600"],
      ["insert into channel values (3000)", "set constraints all immediate", "delete from channel"],
    ]
    for statements in stale { expect rule_broken_by(statements) == "plan_follows_channels" }
    expect listed_channels() == "[3600,7700]"

    // These leave the plan right.
    commit(["insert into channel values (7701)"])
    commit(["delete from channel where khz = 7700", "update plan_hour set channel_khz = 7701"])
    expect saved_channels(day) == all_day("7701")
  })
}

test "the database refuses a closure, or the lifting of one, that leaves a plan stale" {
  with_usual_channels(() => {
    commit([
      "insert into closure values (default, 7120, '2027-03-02', '2027-03-02', 22, 4, 'Radar')",
    ])
    must_upload(day_3, forecast_a())
    expect pairs(day_3)[..3] == ["7100/5357", "7100/5357", "7120/5357"]

    stale: List<sql.Statement> = [
      "delete from closure",
      "update closure set hours = 5",
      "insert into closure values (default, 5357, '2027-03-03', null, 6, 1, 'Radar')",
      "update plan_hour set channel_khz = 7120 where hour = 0",
    ]
    for statement in stale {
      expect rule_broken_by([statement]) == "plan_follows_channels"
    }
  })
}

test "the database lets a plan go stale once midnight UTC has made it a past one" {
  with_server(() => {
    must_license([7100])
    upload_alone(today)

    move_clock_to("{today}T23:59:59Z")
    expect rule_broken_by(["delete from channel"]) == "plan_follows_channels"
    move_clock_to("{tomorrow}T00:00:00Z")
    expect rule_broken_by(["delete from channel"]) is none
  })
}

test "the database refuses a plan that has a wrong channel, or lacks an hour" {
  with_server(() => {
    must_license([3600, 7100, 8200])
    upload_alone(today)

    wrong: List<List<sql.Statement>> = [
      ["update plan_hour set channel_khz = 7650 where hour = 5"],  // unlicensed
      ["update plan_hour set channel_khz = 3600 where hour = 5"],
      ["update plan_hour set channel_khz = null where hour = 5"],
      ["update plan_hour set alternate_khz = 7650 where hour = 5"],
      ["update plan_hour set alternate_khz = 7100 where hour = 5"],
      ["update plan_hour set alternate_khz = 3600 where hour = 5"],
      ["update plan_hour set alternate_khz = null where hour = 5"],
      ["update plan_hour set muf_khz = 9600 where hour = 5"],  // This forecast gives 8200.
      [
        "delete from plan_hour where hour = 5",
        "insert into plan_hour values ('2027-03-01', 5, 2000, 9000, 3600, 8200)",
      ],
    ]
    for statements in wrong { expect rule_broken_by(statements) == "plan_follows_channels" }

    partial: List<List<sql.Statement>> = [
      ["delete from plan_hour where hour = 23"],
      ["delete from plan_hour"],
      ["insert into plan values ('2027-03-02', now())"],
      ["insert into plan values ('2027-03-02', now())", "update plan_hour set day = '2027-03-02'"],
    ]
    for statements in partial { expect rule_broken_by(statements) == "plan_has_every_hour" }
    expect commit(["update plan_hour set hour = 6 where hour = 5"]) fails error.Error {
      cause: :duplicate("plan_hour_pkey"),
      ..,
    }

    expect commit(["update plan_hour set hour = 24 where hour = 5"]) fails error.Error {
      cause: :constraint("plan_hour_hour_check"),
      ..,
    }

    expect saved_channels(today) == all_day("7100")
  })
}

test "the database finds a bad day among good ones that are written with it" {
  with_server(() => {
    must_license([3600, 7100])
    for day in [yesterday, today, tomorrow] { must_upload(day, steady(2000, 9000)) }

    for bad in [yesterday, today, tomorrow] {
      expect rule_broken_by([
        "insert into channel values (1000)",
        """
          with removed as (delete from plan_hour where hour = 5 returning *) insert into plan_hour
          select day, 5, 2000, 9000, case day::text when {bad} then null else 7100 end, 3600 from removed
          """,
      ]) == "plan_follows_channels"
    }
  })
}

test "the database refuses to move a plan to another day without its hours" {
  with_server(() => {
    must_license([8200, 3600, 7100])
    upload_alone(today)
    expect rule_broken_by(["delete from plan_hour", "update plan set day = '2027-03-02'"])
      == "plan_has_every_hour"
    must_license([3600])
  })
}

// There's an insert, an update and a delete for each table, and a way to check the rules early.
fn stray_writes() -> List<sql.Statement> {
  [
    "insert into channel values (7600)",
    "update channel set khz = 7200 where khz = 7100",
    "delete from channel where khz = 7100",
    "insert into plan values ('2027-03-02', now())",
    "update plan set day = day + 1",
    "delete from plan",
    "insert into plan_hour select max(day), generate_series(0, 23), 2000, 9000, 7100, 3600 from plan",
    "update plan_hour set day = day + 1",
    "update plan_hour set channel_khz = 7600, alternate_khz = 7100",
    "delete from plan_hour",
    "insert into closure values (default, 3600, '2027-03-01', null, 22, 4, 'Radar')",
    "update closure set hours = 5",
    "delete from closure",
    "set constraints all immediate",
  ]
}

// Returns the channels, the closures and the plans that the writes would commit, or none if they're
// refused.
fn outcome_of(writes: [sql.Statement]) -> (List<choice.Channel>, List<Closure>, List<Plan>)? {
  db.transaction(tx => {
    for write in writes { tx.execute(write) }
    tx.execute("set constraints all immediate")
    licensed = tx.all<choice.Channel>("select khz from channel")
    closures = tx.all<Closure>("select * from closure")
    saved = tx.all<time.Date>("select day from plan")
      .map(day => (shown_plans.find(edit tx, day) else panic("a plan has no hours")).plan)
    tx.rollback()
    some((licensed, closures, saved))
  }) catch error.Error {
    cause: :rejected | :duplicate(_) | :foreign_key(_) | :constraint("day"),
    ..,
  } {
    none
  }
}

test "whichever three writes another program makes, the plans that it can commit are whole and right" {
  set_time_limit(2m)
  writes = stray_writes()
  with_server(() => with db.Pool = db.new_pool(), db.Db = test_db.of_scene() {
    must_license([3600, 7100])
    upload_alone(today)
    expect outcome_of([]) is not none

    for first in writes {
      for second in writes {
        for third in writes {
          (licensed, closures, saved) = outcome_of([first, second, third]) else continue
          for plan in saved {
            expect plan.hours.size == 24
            forecast = plan.hours.map(planned => planned.prediction)
            expect plan.hours == day_plan.plan_hours(licensed, closures, plan.day, forecast)
          }
        }
      }
    }
  })
}

// A rule that was too strict would refuse good uploads, and one too loose would let bad plans in.
test "the database accepts just the channels that the proved code chooses, in every small case" {
  // The first pool has every gap near the target, and the second has those around 50 kHz.
  (pool, limits): (List<choice.Channel>, List<Int>) = each(
    ([3, 5, 6, 7, 9], List.filled_by(11, khz => khz)),
    ([120, 121, 170, 219, 220], [0, 120, 121, 122, 170, 171, 200, 219, 220, 230, 260]),
  )

  // A channel is left out by withdrawing it, or by closing it.
  are_others_closed = each(false, true)

  with_server(() => with db.Pool = db.new_pool(), db.Db = test_db.of_scene() {
    for subset in 0..32 {
      open = pool.filter(khz => (subset >> (pool.find(khz) else 0)) % 2 == 1)
      accepted = db.transaction(tx => {
        // Compiling these would take far longer than running them.
        tx.execute("set local jit = off")
        listed = if are_others_closed { copy pool } else { copy open }
        tx.execute("insert into channel select unnest({listed}::int[])")
        tx.execute("""
          insert into closure (channel_khz, first_day, start_hour, hours, reason)
          select khz, '2000-01-01', 0, 24, 'Radar' from channel where khz <> all({open})
          """)

        // There's a day for each window. Its hours try each channel in it, and none, with the
        // expected alternate, and then each alternate with the expected channel.
        tx.execute(
          "insert into plan select '2000-01-01'::date + n, now() from generate_series(0, 120) n"
        )
        tx.execute("""
          insert into plan_hour
          select '2000-01-01'::date + n, hour, limits[n / 11 + 1], limits[n % 11 + 1]
          from generate_series(0, 120) n, generate_series(0, 23) hour, (select {limits}::int[] limits) l
          """)
        tx.execute("""
          update plan_hour saved set
            channel_khz = case when saved.hour < 12 then tried else first_khz end,
            alternate_khz = case when saved.hour < 12 then second_khz else tried end
          from (
            select day, hour, first_khz, second_khz, ({pool}::int[] || array[1, 2, 4, 8, 10])[hour % 12] tried
            from expected_hour
          ) trial
          where (saved.day, saved.hour) = (trial.day, trial.hour)
            and (tried between luf_khz and muf_khz) is not false
          """)
        rows = tx.all<day_plan.PlannedHour>("""
          select distinct on (day, channel_khz, alternate_khz) * from plan_hour
          where (day, hour) not in (select * from stale_hour) order by day
          """)
        tx.rollback()
        rows
      })

      expect accepted.size == 121
      for at, row in accepted {
        window = choice.Window { luf_khz: limits[at / 11], muf_khz: limits[at % 11] }
        expect row.prediction.window() == window
        expect row.channel_khz == choice.choose(open, window)
        expect row.alternate_khz == match row.channel_khz {
          some(first) => choice.choose_alternate(open, window, first)
          none => none
        }
      }
    }
  })
}
