// These tests run the real server beside an empty database, on a simulated network and clock.
import json
import sql
import server/db { Schema }
import server/scenarios { Reply, anonymous, becomes_true, kill, move_clock, set_peer, start, wait }
import server/test_db
import ./scenes/helpers {
  SentClosure, SentHour, all_day, all_sheets, built, carried_from, close, commit, coordinator,
  day_3, day_4, days_from_today, endless, evening, evening_number, forecast_a, forecast_b,
  forecast_c, has_no_plan, lift, listed_channels, listed_closures, listed_ids, move_clock_to,
  must_close, must_license, must_upload, narrowing_day, now_notice, page_rows, pairs, put_channels,
  radar, reply_type, saved_channels, sheet_lines, sheet_rows, shown_closures, station, steady,
  today, tomorrow, upload, upload_varied_day, usual_channels, usual_except, with_usual_channels,
  with_usual_plans, without_7120, yesterday,
}

with main

const tokens: List<Str> = [
  "COORDINATOR_TOKEN=test-token-of-the-coordinator", "STATION_TOKEN=test-token-of-the-station",
]

pub fn with_settings(others: List<Str>, scene: fn()) {
  test_db.run(main, database.Migrations.steps, settings: tokens + others, scene)
}

pub fn with_server(scene: fn()) { with_settings([], scene) }

// The database has had just its first steps, and then the inserts. The server runs the other steps.
pub fn with_old_database(steps_run: Int, inserts: [Sql], scene: fn()) {
  steps = database.Migrations.steps[..steps_run]
  test_db.run(main, steps, settings: tokens, inserts: inserts, scene)
}

test "the server doesn't start if the station has the coordinator's token" {
  same: List<Str> = [
    "COORDINATOR_TOKEN=one-token-for-both-of-them", "STATION_TOKEN=one-token-for-both-of-them",
  ]
  test_db.run(main, database.Migrations.steps, autostart: false, settings: same, () => {
    result = scenarios.run_command("")
    expect result.exit_code == 2 and result.stderr.contains("same as COORDINATOR_TOKEN")
  })
}

test "a bad or missing setting stops the server before it creates a table" {
  (settings, name): (List<Str>, Str) = each(
    (tokens + ["REBUILD_HOUR=24"], "REBUILD_HOUR"),
    (["COORDINATOR_TOKEN=test-token-of-the-coordinator"], "STATION_TOKEN"),
  )
  test_db.run(main, [], autostart: false, settings: settings, () => {
    result = scenarios.run_command("")
    expect result.exit_code == 2 and result.stderr.contains(name)
    expect test_db.rows("select tablename from pg_tables where schemaname = 'public'") == []
  })
}

// ## Channels

test "the coordinator replaces the channels, and anyone can list them, lowest first" {
  with_server(() => {
    expect listed_channels() == "[]"
    expect put_channels([7100, 3600, 7100]).json_at("channels_khz") == "[3600,7100]"
    must_license([7100, 5357])
    expect listed_channels() == "[5357,7100]"
    must_license([])
    expect listed_channels() == "[]"
  })
}

test "a bad list of channels is refused, and changes nothing" {
  with_server(() => {
    must_license([7100])
    for bad in [0, -3600, 1_000_001] { expect put_channels([3600, bad]).status() == 400 }
    expect put_channels(List.filled_by(1001, i => 3000 + i)).status() == 400
    for body in [`{}`, `{"channels_khz":null}`, `{"channels_khz":[3600.5]}`] {
      expect coordinator().put("/channels", body).status() == 400
    }

    expect listed_channels() == "[7100]"
  })
}

// ## Forecasts

test "an upload builds its own day's plan, and a second one replaces it" {
  with_server(() => {
    must_license([3600, 7100])
    for day in [today, tomorrow] { must_upload(day, steady(2000, 9000)) }
    expect saved_channels(today) == all_day("7100")

    must_upload(today, steady(2000, 5000))
    expect saved_channels(today) == all_day("3600")
    expect saved_channels(tomorrow) == all_day("7100")

    must_upload(today, steady(9000, 2000))  // a blackout
    expect saved_channels(today) == all_day("none")
  })
}

test "a bad forecast is refused, and the earlier plan stays" {
  with_server(() => {
    must_license([3600, 7100])
    must_upload(today, steady(2000, 9000))

    others = copy steady(2000, 5000)[..23]
    expect upload(today, others).status() == 400
    for (hour, luf_khz, muf_khz) in [
      (22, 2000, 5000),
      (24, 2000, 5000),
      (23, -1, 5000),
      (23, 2000, 1_000_001),
    ] {
      expect upload(today, others + [SentHour { hour, luf_khz, muf_khz }]).status() == 400
    }

    expect saved_channels(today) == all_day("7100")
  })
}

test "a forecast is for a real day, at most 366 days ahead" {
  with_server(() => {
    expect upload("2027-02-29", steady(2000, 9000)).status() == 404
    expect upload("0000-01-01", steady(2000, 9000)).status() == 404
    must_upload("2027-02-28", steady(2000, 9000))
    must_upload("2028-03-01", steady(2000, 9000))
    expect upload("2028-03-02", steady(2000, 9000)).status() == 400
  })
}

// ## Changes of channels

test "a change of channels reaches today's plan and every later one, but not a past one" {
  with_server(() => {
    current_days = [today, tomorrow, "2027-06-01"]
    must_license([3600, 7100])
    must_upload(yesterday, steady(2000, 9000))
    for day in current_days { must_upload(day, steady(2000, 9000)) }

    must_license([3600])
    for day in current_days { expect saved_channels(day) == all_day("3600") }

    must_license([])
    for day in current_days { expect saved_channels(day) == all_day("none") }

    must_license([3600, 7600])
    for day in current_days { expect saved_channels(day) == all_day("7600") }
    expect saved_channels(yesterday) == all_day("7100")
  })
}

// ## Pages

test "a day's page shows every hour in order, and says when one has no channel" {
  with_server(() => {
    upload_varied_day(tomorrow)
    rows = page_rows("/plans/{tomorrow}")
    expect rows.size == 24
    for hour, row in rows {
      expect row.join("|") == match hour {
        0 => "00:00|No eligible channel|No alternate|2000|3059|3599"
        9 => "09:00|7100 kHz|8200 kHz|2000|7650|9000"
        10 => "10:00|8200 kHz|No alternate|7101|6970|8201"
        23 => "23:00|No eligible channel|No alternate|9000|4250|5000"
        else => "{hour.zero_pad(2)}:00|3600 kHz|No alternate|2000|4250|5000"
      }
    }

    reply = anonymous().get("/plans/{tomorrow}")
    expect reply.status() == 200 and reply.header("content-type").starts_with("text/html")
    expect reply.header("cache-control").contains("no-store")
    expect reply.contains("/plans/2027-03-01") and reply.contains("/plans/2027-03-03")
    expect not reply.contains("Now, in") and not reply.contains("has passed")
  })
}

test "the front page follows the hour and the day" {
  with_server(() => {
    upload_varied_day(today)
    must_upload(tomorrow, steady(2000, 9600))
    expect anonymous().get("/").body.contains("09:00 UTC hour: <strong>7100 kHz")

    move_clock(14h)
    expect anonymous().get("/").body.contains("23:00 UTC hour: <strong>No eligible channel")

    move_clock(1h)
    expect anonymous().get("/").body.contains("00:00 UTC hour: <strong>8200 kHz")
    expect page_rows("/") == page_rows("/plans/{tomorrow}")
    expect anonymous().get("/plans/{today}").contains("This day has passed")
  })
}

// Returns the hour of each row that the page marks.
fn marked_hours(path: Str) -> List<Text> {
  parts = anonymous().get(path).body.split_text(`<tr class="now">`).list()
  parts[1..].map(row => copy row.cut_text("</th>").0.last_bytes(5))
}

test "today's page marks the current hour's row, and no other row or day is marked" {
  with_server(() => {
    for day in [yesterday, today, tomorrow] { upload_varied_day(day) }
    expect anonymous().get("/").body.contains("tr.now \{ background:")

    for hour in 9..24 {
      for path in ["/", "/plans/{today}"] { expect marked_hours(path) == ["{hour.zero_pad(2)}:00"] }
      for day in [yesterday, tomorrow] { expect marked_hours("/plans/{day}").is_empty() }
      move_clock(1h)
    }

    for path in ["/", "/plans/{tomorrow}"] { expect marked_hours(path) == ["00:00"] }
    expect marked_hours("/plans/{today}").is_empty()
  })
}

test "every page reloads itself once a minute, even one that has no plan yet" {
  with_server(() => {
    for day in [yesterday, today, tomorrow] { upload_varied_day(day) }
    for path in ["/", "/plans/{yesterday}", "/plans/{tomorrow}", "/plans/2027-06-01"] {
      reply = anonymous().get(path)
      expect reply.body.count(`<meta http-equiv="refresh" content="60">`) == 1
      expect reply.header("cache-control").contains("no-store")
    }
  })
}

test "a page that reloads while the database is down says so, and goes on reloading" {
  with_server(() => {
    upload_varied_day(today)
    set_peer("sql", :down)
    reply = anonymous().get("/")
    expect reply.status() == 503
    expect reply.body.contains(`<meta http-equiv="refresh" content="60">`)
    expect reply.contains("The plan can't be shown just now")

    set_peer("sql", :ok)
    wait(1m)
    expect anonymous().get("/").body.contains("09:00 UTC hour: <strong>7100 kHz")
  })
}

// This finds the pages among the routes, so it covers any that's added later.
test "however the database fails, a page is still a page that reloads, and other errors are JSON" {
  fault: scenarios.PeerResponse = each(:down, :drop, :stall)
  with_server(() => {
    upload_varied_day(today)
    paths = scenarios.served_routes()
      .filter(((method, pattern)) => method == "GET" and pattern != "/healthz")
      .flat_map(((_, pattern)) => scenarios.fill_in_path(pattern, [copy today, copy tomorrow]))
    page_paths = paths.filter(path => reply_type(anonymous().get(path)) == "text/html")
    expect page_paths.has("/") and page_paths.has("/plans/{tomorrow}")

    set_peer("sql", fault)
    for path in paths {
      reply = anonymous().get(path)
      expect reply.status() >= 500
      if page_paths.has(path) {
        expect reply_type(reply) == "text/html"
        expect reply.body.count(`<meta http-equiv="refresh" content="60">`) == 1
        expect reply.header("cache-control").contains("no-store")
      } else {
        expect reply_type(reply) == "application/json"
      }
    }
  })
}

test "a day with no forecast says so, and doesn't borrow a plan that's over three days old" {
  with_server(() => {
    upload_varied_day("2027-02-25")
    for path in ["/", "/plans/{tomorrow}", "/plans/0001-01-01", "/plans/9999-12-31"] {
      reply = anonymous().get(path)
      expect reply.status() == 404 and reply.contains("no forecast has been uploaded")
    }
  })
}

test "a day that isn't in the calendar has no page" {
  with_server(() => {
    for day in ["0000-01-01", "2027-02-29", "soon"] {
      expect anonymous().get("/plans/{day}").status() == 404
    }

    expect not anonymous().get("/plans/0001-01-01").contains("Previous day")
    expect not anonymous().get("/plans/9999-12-31").contains("Next day")
  })
}

// ## Sheets

test "the sheet has the same plan as the page" {
  with_server(() => {
    upload_varied_day(today)
    rows = sheet_rows(today)
    expect rows[0].join("|")
      == "Day|Hour (UTC)|Channel (kHz)|Alternate (kHz)|LUF (kHz)|Target (kHz)|MUF (kHz)|Built (UTC)"
        + "|Carried over from"
    expect rows[1][..7].join("|")
      == "2027-03-01|00:00|No eligible channel|No alternate|2000|3059|3599"
    expect rows[10][..7].join("|") == "2027-03-01|09:00|7100|8200|2000|7650|9000"
    expect rows[10][7].starts_with("2027-03-01 09:00:")
    expect rows[1..].map(row => row[1..7].join("|"))
      == page_rows("/").map(row => row.join("|").replace(" kHz", ""))
  })
}

test "the page links to the sheet, which downloads as a file named for its day" {
  with_server(() => {
    path = "/plans/{today}/sheet.csv"
    expect anonymous().get(path).status() == 404

    upload_varied_day(today)
    expect anonymous().get("/").contains(path)
    reply = anonymous().get(path)
    expect reply.header("content-type").starts_with("text/csv")
    expect reply.header("content-disposition").contains("channel-plan-2027-03-01.csv")
    expect reply.header("cache-control").contains("no-store")
  })
}

// ## Alternates

test "an alternate is the best channel that's at least 50 kHz from the first" {
  with_usual_plans(() => {
    for day in [yesterday] + days_from_today { expect pairs(day) == all_day("7120/5357") }

    cases: List<(List<Int>, Text)> = [
      (usual_channels + [7070], "7120/7070"),
      (usual_channels + [7071], "7120/5357"),
      ([7550, 7650, 7750], "7650/7550"),
    ]
    for (channels, expected) in cases {
      must_license(channels)
      for day in days_from_today { expect pairs(day) == all_day(expected) }
    }

    expect pairs(yesterday) == all_day("7120/5357")
  })
}

test "an hour falls back on a close alternate, and says when it has none" {
  with_usual_plans(() => {
    must_upload(tomorrow, narrowing_day())
    expect pairs(tomorrow)[..4]
      == ["7120/7100", "7120/No alternate", "No eligible channel/No alternate", "7120/5357"]
    expect anonymous().get("/").body.contains("Channel</th>\n    <th scope=\"col\">Alternate</th>")
  })
}

test "the notice for the current hour gives its alternate" {
  with_usual_plans(() => {
    must_upload(tomorrow, narrowing_day())
    expect now_notice() == "09:00 UTC hour: 7120 kHz. Alternate: 5357 kHz."
    move_clock(16h)
    expect now_notice() == "01:00 UTC hour: 7120 kHz. No alternate."
    move_clock(1h)
    expect now_notice() == "02:00 UTC hour: No eligible channel. No alternate."
  })
}

// ## Closures

test "a closure moves the hours that it covers, and rebuilds no other day" {
  with_usual_plans(() => {
    move_clock_to("{today}T10:00:00Z")
    reply = close(evening())
    fields = `"channel_khz":7120,"first_day":"2027-03-02","last_day":"2027-03-02","start_hour":22,`
      + `"hours":4,"reason":"Broadcaster"`
    expect reply.status() == 201 and reply.body == `{"id":1,` + fields + `,"hours_lost":[]}`

    for _ in 0..2 {
      expect pairs(tomorrow) == usual_except([22, 23]) and pairs(day_3) == usual_except([0, 1])
      for day in [tomorrow, day_3] { expect built(day) == "{today} 10:00:00" }
      for day in [yesterday, today, day_4] {
        expect pairs(day) == usual_except([]) and built(day).starts_with("{today} 09:00")
      }

      expect listed_closures() == `[{"id":1,` + fields + `}]`
      kill()
      start([])
    }
  })
}

test "a closure with no last day outlasts its license, and holds whatever builds a plan" {
  with_usual_plans(() => {
    _ = must_close(SentClosure { channel_khz: 5357, last_day: none, start_hour: 6, hours: 1 })
    expect not listed_closures().contains("last_day")
    must_license([3600, 7100, 7120, 10_130])
    expect listed_ids() == [1]
    must_license(usual_channels)
    must_upload("2027-04-01", forecast_a())

    for day in [tomorrow, day_3, day_4, "2027-04-01"] {
      expect pairs(day) == usual_except([6], "7120/3600")
    }

    expect pairs(today) == usual_except([])
    move_clock(13h)
    expect becomes_true(30s, () => built(tomorrow).starts_with("{today} 22:0"))
    expect pairs(tomorrow) == usual_except([6], "7120/3600")
  })
}

test "a closure's reply gives the hours that lost their last channel, in time order" {
  with_usual_plans(() => {
    var hours = forecast_a()
    hours[22].luf_khz = 9500
    hours[23].luf_khz = 7110
    must_upload(tomorrow, hours)
    expect close(evening()).json_at("hours_lost") == `[{"day":"2027-03-02","hour":23}]`
    expect pairs(tomorrow)[23] == "No eligible channel/No alternate"
    expect close(evening_number(2)).json_at("hours_lost") == "[]"

    for day in [day_4, today, yesterday] { must_upload(day, forecast_c().reversed()) }

    daily = SentClosure { first_day: yesterday, last_day: none, start_hour: 23, hours: 2 }
    expect close(daily).json_at("hours_lost")
      == `[{"day":"2027-03-01","hour":0},{"day":"2027-03-01","hour":23},`
        + `{"day":"2027-03-04","hour":0},{"day":"2027-03-04","hour":23},`
        + `{"day":"2027-03-05","hour":0},{"day":"2027-03-05","hour":23},`
        + `{"day":"2027-03-06","hour":0},{"day":"2027-03-06","hour":23},`
        + `{"day":"2027-03-07","hour":0},{"day":"2027-03-07","hour":23}]`
  })
}

test "yesterday's closure is current while it runs into today, and leaves yesterday's plan alone" {
  with_usual_plans(() => {
    record = sheet_rows(yesterday)
    last_night = SentClosure { first_day: yesterday, last_day: yesterday }
    expect close(SentClosure { ..copy last_night, hours: 2 }).status() == 400
    id = must_close(last_night)
    expect pairs(today) == usual_except([0, 1]) and sheet_rows(yesterday) == record

    move_clock_to("{today}T23:59:59Z")
    expect listed_ids() == [id]
    move_clock_to("{tomorrow}T00:00:00Z")
    expect listed_ids() == [] and close(last_night).status() == 400

    // It still holds for a plan that's built after it has run out.
    for day in [yesterday, today] { must_upload(day, steady(3001, 9000)) }
    expect pairs(yesterday) == usual_except([22, 23]) and pairs(today) == usual_except([0, 1])
  })
}

test "a bad closure is refused with the reason, and changes nothing" {
  with_usual_plans(() => {
    before = all_sheets()
    bad: List<(SentClosure, Str)> = [
      (SentClosure { ..evening(), channel_khz: 7121 }, "isn't licensed"),
      (SentClosure { ..evening(), channel_khz: 0 }, "channel_khz"),
      (SentClosure { ..evening(), hours: 0 }, "hours"),
      (SentClosure { ..evening(), hours: 25 }, "hours"),
      (SentClosure { ..evening(), start_hour: -1 }, "start_hour"),
      (SentClosure { ..evening(), start_hour: 24 }, "start_hour"),
      (SentClosure { ..evening(), first_day: "2027-02-29" }, "first_day"),
      (SentClosure { ..evening(), first_day: "0000-01-01" }, "first_day"),
      (SentClosure { ..evening(), reason: "" }, "1 to 200 characters"),
      (SentClosure { ..evening(), reason: "a".repeat(201) }, "1 to 200 characters"),
      (SentClosure { ..evening(), reason: "a\0" }, "NUL"),
      (SentClosure { last_day: "" }, "last_day"),
      (SentClosure { last_day: today }, "last_day before its first_day"),
      (SentClosure { first_day: "2027-02-01", last_day: "2027-02-27" }, "covers no hour of today"),
    ]
    for (sent, why) in bad {
      reply = close(sent)
      expect reply.status() == 400 and reply.contains(why)
    }

    // A misspelled last day mustn't close the channel for good.
    body = json.encode(evening())
    for malformed in [`{}`, body.replace("last_day", "lastday"), body.replace(":4,", ":4.5,")] {
      expect coordinator().post("/closures", malformed).status() == 400
    }

    expect station().post("/closures", body).status() == 403
    expect anonymous().post("/closures", body).status() == 401
    expect all_sheets() == before and listed_closures() == "[]"
  })
}

test "a closure can have the longest reason, the whole calendar, a null last day, or no plan yet" {
  with_usual_plans(() => {
    reason = "📻".repeat(200)
    _ = must_close(SentClosure {
      first_day: "0001-01-01",
      last_day: "9999-12-31",
      start_hour: 23,
      hours: 24,
      reason,
    })

    for day in days_from_today { expect pairs(day) == all_day("7100/5357") }
    expect anonymous().get("/closures").text_at("closures.0.reason") == reason

    before = all_sheets()
    far_off =
      json.encode(SentClosure { last_day: "x", first_day: "9999-12-31" }).replace(`"x"`, "null")
    expect coordinator().post("/closures", far_off).status() == 201
    expect all_sheets() == before
  })
}

test "lifting one of two closures that overlap leaves the other in force" {
  with_usual_plans(() => {
    first = must_close(evening())
    second = must_close(SentClosure { ..evening(), start_hour: 23, hours: 1 })

    move_clock_to("{today}T10:00:00Z")
    expect lift(first).status() == 204
    expect pairs(tomorrow) == usual_except([23]) and listed_ids() == [second]
    for day in [today, day_3, day_4] { expect pairs(day) == usual_except([]) }
    expect lift(first).status() == 404

    move_clock_to("{today}T11:00:00Z")
    expect lift(second).status() == 204
    for day in days_from_today { expect pairs(day) == usual_except([]) }
    expect days_from_today.map(day => copy built(day)[11..16])
      == ["09:00", "11:00", "10:00", "09:00"]

    kill()
    start([])
    expect listed_ids() == [] and must_close(evening()) > second
  })
}

test "lifting leaves a past plan alone, even for a closure that has run out" {
  with_usual_plans(() => {
    ids = [must_close(evening()), must_close(SentClosure { ..evening(), start_hour: 6 })]
    move_clock(48h)
    record = sheet_rows(tomorrow)
    expect listed_ids() == [ids[0]]
    for id in ids { expect lift(id).status() == 204 }
    expect sheet_rows(tomorrow) == record and pairs(day_3) == usual_except([])
  })
}

test "a page lists the closures of its own hours, and shows a reason's markup as text" {
  with_usual_plans(() => {
    first = must_close(SentClosure { ..evening(), reason: "<b>Radar</b> & noise" })
    escaped = "&lt;b&gt;Radar&lt;/b&gt; &amp; noise"
    for _ in 0..2 {
      expect shown_closures(tomorrow) == ["7120|22:00, 23:00|{escaped}"]
      expect shown_closures(day_3) == ["7120|00:00, 01:00|{escaped}"]
      for day in [today, day_4] {
        expect not anonymous().get("/plans/{day}").contains("Closures")
      }

      kill()
      start([])
    }

    _ = must_close(SentClosure { ..evening(), start_hour: 23, hours: 1, reason: " Two  spaces\n" })
    expect shown_closures(tomorrow) == ["7120|22:00, 23:00|{escaped}", "7120|23:00| Two  spaces\n"]
    expect lift(first).status() == 204
    expect shown_closures(tomorrow) == ["7120|23:00| Two  spaces\n"] and shown_closures(day_3) == []
  })
}

test "today's page lists a closure of a withdrawn channel, and a past day's lists none" {
  with_usual_plans(() => {
    _ = must_close(SentClosure { first_day: yesterday, last_day: none, start_hour: 23, hours: 2 })
    must_license([3600])
    expect shown_closures(today) == ["7120|00:00, 23:00|Broadcaster"]
    expect anonymous().get("/").contains("Broadcaster") and shown_closures(yesterday) == []

    move_clock(24h)
    expect shown_closures(today) == []
  })
}

// ## Carrying over

test "today and tomorrow are carried over from yesterday, in their usual form" {
  with_usual_channels(() => {
    must_upload(yesterday, forecast_a())
    for _ in 0..2 {
      for day in [today, tomorrow] {
        expect pairs(day) == all_day("7120/5357") and carried_from(day) == yesterday
        expect anonymous().get("/plans/{day}/sheet.csv").status() == 200
        expect sheet_rows(day)[1..].map(row => "{row[0]}|{row[4..7].join("|")}")
          == all_day("{day}|3000|7650|9000")
      }

      front = anonymous().get("/")
      expect front.status() == 200 and front.body == anonymous().get("/plans/{today}").body
      expect now_notice() == "09:00 UTC hour: 7120 kHz. Alternate: 5357 kHz."
      expect carried_from(yesterday) == "" and has_no_plan(day_3)
      kill()
      start([])
    }
  })
}

test "a plan is carried over from the latest earlier day, and not the latest upload" {
  with_usual_channels(() => {
    must_upload(yesterday, forecast_b())
    for day in ["2027-02-27", day_3] { must_upload(day, forecast_a()) }
    for day in [today, tomorrow] {
      expect pairs(day) == all_day("5357/3600") and carried_from(day) == yesterday
    }

    expect pairs(day_3) == all_day("7120/5357") and carried_from(day_3) == ""
  })
}

test "a forecast is carried over for three days at most, and never to a past day" {
  with_usual_channels(() => {
    must_upload("2027-02-25", forecast_a())
    for day in [today, tomorrow] { expect has_no_plan(day) }

    must_upload("2027-02-26", forecast_a())
    expect carried_from(today) == "2027-02-26"
    for day in [tomorrow, yesterday, "2027-02-27"] { expect has_no_plan(day) }

    // This is for a day between them.
    must_upload(yesterday, forecast_b())
    for day in [today, tomorrow] {
      expect pairs(day) == all_day("5357/3600") and carried_from(day) == yesterday
    }
  })
}

test "a day's own forecast takes over at once, and an earlier day's never replaces it" {
  with_usual_channels(() => {
    must_upload(yesterday, forecast_a())
    must_upload(today, forecast_b())
    for _ in 0..2 {
      expect pairs(today) == all_day("5357/3600") and carried_from(today) == ""
      expect pairs(tomorrow) == all_day("5357/3600") and carried_from(tomorrow) == today
      must_upload(yesterday, forecast_a())
    }
  })
}

test "a plan is carried over hour for hour, and follows a corrected forecast but not a refused one" {
  with_usual_channels(() => {
    var hours = forecast_a()
    hours[5].luf_khz = 9500
    hours[6].muf_khz = 6000
    must_upload(yesterday, hours)
    var expected = all_day("7120/5357")
    expected[5] = "No eligible channel/No alternate"
    expected[6] = "5357/3600"
    expect pairs(today) == expected

    must_upload(yesterday, forecast_b())
    expect pairs(today) == all_day("5357/3600") and carried_from(today) == yesterday

    before = sheet_rows(today)
    expect upload(today, forecast_a()[..23]).status() == 400 and sheet_rows(today) == before
  })
}

test "a plan that's carried over follows a change of channels, though the past day's doesn't" {
  with_usual_channels(() => {
    must_upload(yesterday, forecast_a())
    must_license([3600, 7100, 7600])
    for day in [today, tomorrow] {
      expect pairs(day) == all_day("7600/7100") and carried_from(day) == yesterday
    }

    expect pairs(yesterday) == all_day("7120/5357")
    move_clock(24h)
    expect pairs(day_3) == all_day("7600/7100") and carried_from(day_3) == yesterday
  })
}

test "a plan that's carried over obeys and lists its own day's closures, and not the earlier day's" {
  with_usual_channels(() => {
    _ = must_close(SentClosure { first_day: yesterday, last_day: yesterday })
    must_upload(yesterday, forecast_a())
    id = must_close(evening())
    expect pairs(yesterday) == usual_except([22, 23]) and pairs(today) == usual_except([0, 1])
    expect pairs(tomorrow) == usual_except([22, 23]) and carried_from(tomorrow) == yesterday
    expect shown_closures(today) == ["7120|00:00, 01:00|Broadcaster"]
    expect shown_closures(tomorrow) == ["7120|22:00, 23:00|Broadcaster"]

    move_clock(24h)
    expect pairs(day_3) == usual_except([0, 1])
    expect lift(id).status() == 204
    for day in [tomorrow, day_3] {
      expect pairs(day) == usual_except([]) and carried_from(day) == yesterday
    }
  })
}

test "whichever days have forecasts, each shows its own, or the right day's and says so, or none" {
  set_time_limit(2m)
  days: List<Str> = ["2027-02-26", "2027-02-27", yesterday, today, tomorrow, day_3, day_4]
  subset = each(0..32)
  uploaded = List.filled_by(5, at => at).filter(at => (subset >> at) % 2 == 1)
  order = each(copy uploaded, uploaded.reversed())

  with_server(() => {
    // A day's LUF tells its forecast from the others.
    for at in order { must_upload(days[at], steady(at, 9000)) }
    for now in 3..=5 {
      for at, day in days {
        reach = if 3 <= at <= now + 1 { 3 } else { 0 }
        if uploaded.filter(other => at - reach <= other <= at).max() is some(source) {
          expect sheet_rows(day)[1..].map(row => copy row[4]) == all_day("{source}")
          expect carried_from(day) == if source == at { "" } else { days[source] }
        } else {
          expect has_no_plan(day)
        }
      }

      move_clock(24h)
    }
  })
}

test "a closure's reply counts the hours of a plan that's carried over" {
  with_usual_channels(() => {
    must_upload(yesterday, forecast_c())
    expect close(SentClosure { ..endless(7120), hours: 1 }).json_at("hours_lost")
      == `[{"day":"2027-03-01","hour":22},{"day":"2027-03-02","hour":22},`
        + `{"day":"2027-03-03","hour":22}]`
  })
}

test "a closure's reply counts the days after tomorrow that a forecast will be carried over to" {
  with_usual_channels(() => {
    must_upload(today, forecast_c())
    sent = SentClosure { first_day: day_3, last_day: none, start_hour: 5, hours: 1 }
    reply = close(sent)
    expect reply.json_at("hours_lost")
      == `[{"day":"2027-03-03","hour":5},{"day":"2027-03-04","hour":5}]`
    expect has_no_plan(day_3) and has_no_plan(day_4)

    expect lift(reply.int_at("id")).status() == 204
    must_upload(day_4, forecast_a())
    expect close(sent).json_at("hours_lost") == `[{"day":"2027-03-03","hour":5}]`
  })
}

// ## A closure that's sent again

test "a closure that's sent again gets the same reply and changes nothing, so one lifting ends it" {
  with_usual_channels(() => {
    must_upload(today, forecast_c())
    first = close(radar())
    expect first.status() == 201
    expect first.json_at("hours_lost")
      == `[{"day":"2027-03-01","hour":10},{"day":"2027-03-01","hour":11}]`
    (id, sheet) = (first.int_at("id"), sheet_rows(today))

    kill()
    start([])
    again = close(radar())
    expect again.status() == 200 and again.body == first.body
    expect reply_type(again) == "application/json"
    expect listed_ids() == [id] and sheet_rows(today) == sheet

    expect lift(id).status() == 204 and pairs(today) == all_day("7120/No alternate")
    second = must_close(radar())
    other = close(SentClosure { ..radar(), reason: "radar" })
    expect other.status() == 201 and id < second < other.int_at("id")
    expect other.json_at("hours_lost") == "[]"

    // Those hours would now have no channel even without it.
    expect close(radar()).json_at("hours_lost") == "[]"
  })
}

test "a closure that's sent again reports the hours that it costs now, and not when it was made" {
  with_usual_channels(() => {
    must_upload(today, forecast_a())
    first = close(radar())
    expect first.status() == 201 and first.json_at("hours_lost") == "[]"

    must_upload(today, forecast_c())
    second = close(radar())
    expect second.status() == 200 and second.int_at("id") == first.int_at("id")
    expect second.json_at("hours_lost")
      == `[{"day":"2027-03-01","hour":10},{"day":"2027-03-01","hour":11}]`

    must_license(without_7120)
    third = close(radar())
    expect third.status() == 200 and third.int_at("id") == first.int_at("id")
    expect third.json_at("hours_lost") == "[]"
  })
}

test "a closure that differs in any one field is another closure" {
  with_usual_channels(() => {
    for sent in [
      radar(),
      SentClosure { ..radar(), channel_khz: 7100 },
      SentClosure { ..radar(), first_day: yesterday },
      SentClosure { ..radar(), last_day: tomorrow },
      SentClosure { ..radar(), last_day: none },
      SentClosure { ..radar(), start_hour: 11 },
      SentClosure { ..radar(), hours: 3 },
      SentClosure { ..radar(), reason: "Radar " },
    ] {
      _ = must_close(sent)
    }
  })
}

test "two different closures with the same idempotency key are both saved" {
  with_usual_channels(() => {
    client = coordinator().with_header("Idempotency-Key", "retry-0123456789abcdef")
    for sent in [radar(), SentClosure { ..radar(), channel_khz: 7100 }] {
      expect client.post("/closures", json.encode(sent)).status() == 201
    }

    expect listed_ids().size == 2
  })
}

test "twins that are already saved stay, and the oldest answers" {
  with_usual_channels(() => {
    for _ in 0..2 {
      commit([
        "insert into closure values (default, 7120, '2027-03-01', '2027-03-01', 10, 2, 'Radar')",
      ])
    }

    must_upload(today, forecast_c())
    oldest = close(radar())
    expect oldest.status() == 200 and oldest.int_at("id") == 1 and listed_ids() == [1, 2]
    expect oldest.json_at("hours_lost") == "[]"

    expect lift(1).status() == 204
    twin = close(radar())
    expect twin.status() == 200 and twin.int_at("id") == 2 and twin.int_at("hours_lost.size") == 2
  })
}

// ## Forecasts in megahertz

fn peaking_at_noon(muf_khz: Int) -> List<SentHour> {
  var hours = steady(0, 0)
  hours[12].muf_khz = muf_khz
  hours
}

fn is_refused_as_megahertz(reply: Reply) -> Bool {
  reply.status() == 400 and reply.contains("frequencies are in kilohertz")
}

test "a forecast whose highest MUF is from 1 to 99 is refused, and a blackout isn't" {
  with_usual_channels(() => {
    must_upload(yesterday, forecast_a())
    before = [sheet_rows(today), sheet_rows(tomorrow)]
    for hours in [steady(3, 9), peaking_at_noon(99), peaking_at_noon(1), steady(3000, 9)] {
      expect is_refused_as_megahertz(upload(today, hours))
      expect [sheet_rows(today), sheet_rows(tomorrow)] == before
    }

    for hours in [peaking_at_noon(100), steady(0, 0), steady(3, 0)] {
      must_upload(today, hours)
      expect pairs(today) == all_day("No eligible channel/No alternate")
    }
  })
}

test "a forecast in megahertz that's already saved stays, and is still rebuilt" {
  with_server(() => {
    commit([
      "insert into plan values ('2027-03-01', now())",
      "insert into plan_hour select '2027-03-01', generate_series(0, 23), 3, 9",
    ])
    must_license([7])
    expect sheet_lines(today)[0] == "00:00|7|No alternate|3|7|9"
  })
}

// ## The ends of the ranges

test "the lowest and the highest frequencies are accepted, and shown on the page and the sheet" {
  // Each has a LUF, a MUF, the target, the channel and the alternate.
  cases: List<(Int, Int, Int, Int?, Int?)> = [
    (0, 0, 0, none, none),
    (0, 1_000_000, 850_000, 1_000_000, 1),
    (1_000_000, 1_000_000, 850_000, 1_000_000, none),
    (1_000_000, 0, 0, none, none),
    (0, 999_999, 849_999, 1, none),
  ]

  with_server(() => {
    expect put_channels([1_000_000, 1]).json_at("channels_khz") == "[1,1000000]"
    expect listed_channels() == "[1,1000000]"

    for (luf_khz, muf_khz, target_khz, channel, alternate) in cases {
      must_upload(today, steady(luf_khz, muf_khz))
      window = "{luf_khz}|{target_khz}|{muf_khz}"
      on_page = "{channel.map(khz => "{khz} kHz") else "No eligible channel"}|"
        + (alternate.map(khz => "{khz} kHz") else "No alternate")
      on_sheet = on_page.replace(" kHz", "")
      expect page_rows("/").map(row => row[1..].join("|")) == all_day("{on_page}|{window}")
      expect sheet_rows(today)[1..].map(row => row[2..7].join("|"))
        == all_day("{on_sheet}|{window}")
    }

    // A MUF of 1 needs a higher one in another hour.
    var hours = steady(0, 1)
    hours[23].muf_khz = 100
    must_upload(today, hours)
    expect pairs(today) == all_day("1/No alternate")
    expect page_rows("/")[..23].all(row => row[3..].join("|") == "0|0|1")
    expect sheet_rows(today)[1..24].all(row => row[4..7].join("|") == "0|0|1")
  })
}

test "1,000 channels of the most digits are accepted" {
  with_server(() => {
    channels = List.filled_by(1000, i => 999_001 + i)
    must_license(channels)
    expect listed_channels() == json.encode(channels)
  })
}

test "a channel that's listed twice counts once toward the 1,000" {
  with_server(() => {
    channels = List.filled_by(1000, i => 3000 + i)
    must_license(channels + [3000])
    expect listed_channels() == json.encode(channels)
  })
}

test "a body can have 65,536 bytes, and no more" {
  with_usual_channels(() => {
    body = `{"channels_khz": [7100]}`
    expect coordinator().put("/channels", body.pad_end(65_537)).status() == 413
    expect listed_channels() == json.encode(usual_channels)
    expect coordinator().put("/channels", body.pad_end(65_536)).status() == 200
    expect listed_channels() == "[7100]"
  })
}
