// These tests run the real server beside an empty database, on a simulated network and clock.
import json
import sql
import server/db { Schema }
import server/scenarios { Reply, anonymous, move_clock, set_peer, wait }
import server/test_db
import ./scenes/helpers {
  SentHour, all_day, commit, coordinator, days_from_today, forecast_a, listed_channels,
  must_license, must_upload, narrowing_day, now_notice, page_rows, pairs, put_channels, reply_type,
  saved_channels, sheet_lines, sheet_rows, steady, today, tomorrow, upload, upload_varied_day,
  usual_channels, with_usual_channels, with_usual_plans, yesterday,
}

with main

const tokens: List<Str> = [
  "COORDINATOR_TOKEN=[REDACTED]coordinator", "STATION_TOKEN=[REDACTED]station",
]

pub fn with_settings(others: List<Str>, scene: fn()) {
  test_db.run(main, database.Migrations.steps, settings: tokens + others, scene)
}

pub fn with_server(scene: fn()) { with_settings([], scene) }

// The database has had just its first steps, and then the inserts. The server runs the other steps.
pub fn with_old_database(steps_run: Int, inserts: [Sql], scene: fn()) {
  steps = database.Migrations.steps[..steps_run]
  test_db.run(main, steps, settings: tokens, inserts: inserts, scene)
}

test "the server doesn't start if the station has the coordinator's token" {
  same: List<Str> = [
    "COORDINATOR_TOKEN=one-token-for-both-of-them", "STATION_TOKEN=one-token-for-both-of-them",
  ]
  test_db.run(main, database.Migrations.steps, autostart: false, settings: same, () => {
    result = scenarios.run_command("")
    expect result.exit_code == 2 and result.stderr.contains("same as COORDINATOR_TOKEN")
  })
}

test "a bad or missing setting stops the server before it creates a table" {
  (settings, name): (List<Str>, Str) = each(
    (tokens + ["REBUILD_HOUR=24"], "REBUILD_HOUR"),
    (["COORDINATOR_TOKEN=[REDACTED]coordinator"], "STATION_TOKEN"),
  )
  test_db.run(main, [], autostart: false, settings: settings, () => {
    result = scenarios.run_command("")
    expect result.exit_code == 2 and result.stderr.contains(name)
    expect test_db.rows("select tablename from pg_tables where schemaname = 'public'") == []
  })
}

// ## Channels

test "the coordinator replaces the channels, and anyone can list them, lowest first" {
  with_server(() => {
    expect listed_channels() == "[]"
    expect put_channels([7100, 3600, 7100]).json_at("channels_khz") == "[3600,7100]"
    must_license([7100, 5357])
    expect listed_channels() == "[5357,7100]"
    must_license([])
    expect listed_channels() == "[]"
  })
}

test "a bad list of channels is refused, and changes nothing" {
  with_server(() => {
    must_license([7100])
    for bad in [0, -3600, 1_000_001] { expect put_channels([3600, bad]).status() == 400 }
    expect put_channels(List.filled_by(1001, i => 3000 + i)).status() == 400
    for body in [`{}`, `{"channels_khz":null}`, `{"channels_khz":[3600.5]}`] {
      expect coordinator().put("/channels", body).status() == 400
    }

    expect listed_channels() == "[7100]"
  })
}

// ## Forecasts

test "an upload builds its own day's plan, and a second one replaces it" {
  with_server(() => {
    must_license([3600, 7100])
    for day in [today, tomorrow] { must_upload(day, steady(2000, 9000)) }
    expect saved_channels(today) == all_day("7100")

    must_upload(today, steady(2000, 5000))
    expect saved_channels(today) == all_day("3600")
    expect saved_channels(tomorrow) == all_day("7100")

    must_upload(today, steady(9000, 2000))  // a blackout
    expect saved_channels(today) == all_day("none")
  })
}

test "a bad forecast is refused, and the earlier plan stays" {
  with_server(() => {
    must_license([3600, 7100])
    must_upload(today, steady(2000, 9000))

    others = copy steady(2000, 5000)[..23]
    expect upload(today, others).status() == 400
    for (hour, luf_khz, muf_khz) in [
      (22, 2000, 5000),
      (24, 2000, 5000),
      (23, -1, 5000),
      (23, 2000, 1_000_001),
    ] {
      expect upload(today, others + [SentHour { hour, luf_khz, muf_khz }]).status() == 400
    }

    expect saved_channels(today) == all_day("7100")
  })
}

test "a forecast is for a real day, at most 366 days ahead" {
  with_server(() => {
    expect upload("2027-02-29", steady(2000, 9000)).status() == 404
    expect upload("0000-01-01", steady(2000, 9000)).status() == 404
    must_upload("2027-02-28", steady(2000, 9000))
    must_upload("2028-03-01", steady(2000, 9000))
    expect upload("2028-03-02", steady(2000, 9000)).status() == 400
  })
}

// ## Changes of channels

test "a change of channels reaches today's plan and every later one, but not a past one" {
  with_server(() => {
    current_days = [today, tomorrow, "2027-06-01"]
    must_license([3600, 7100])
    must_upload(yesterday, steady(2000, 9000))
    for day in current_days { must_upload(day, steady(2000, 9000)) }

    must_license([3600])
    for day in current_days { expect saved_channels(day) == all_day("3600") }

    must_license([])
    for day in current_days { expect saved_channels(day) == all_day("none") }

    must_license([3600, 7600])
    for day in current_days { expect saved_channels(day) == all_day("7600") }
    expect saved_channels(yesterday) == all_day("7100")
  })
}

// ## Pages

test "a day's page shows every hour in order, and says when one has no channel" {
  with_server(() => {
    upload_varied_day(tomorrow)
    rows = page_rows("/plans/{tomorrow}")
    expect rows.size == 24
    for hour, row in rows {
      expect row.join("|") == match hour {
        0 => "00:00|No eligible channel|No alternate|2000|3059|3599"
        9 => "09:00|7100 kHz|8200 kHz|2000|7650|9000"
        10 => "10:00|8200 kHz|No alternate|7101|6970|8201"
        23 => "23:00|No eligible channel|No alternate|9000|4250|5000"
        else => "{hour.zero_pad(2)}:00|3600 kHz|No alternate|2000|4250|5000"
      }
    }

    reply = anonymous().get("/plans/{tomorrow}")
    expect reply.status() == 200 and reply.header("content-type").starts_with("text/html")
    expect reply.header("cache-control").contains("no-store")
    expect reply.contains("/plans/2027-03-01") and reply.contains("/plans/2027-03-03")
    expect not reply.contains("Now, in") and not reply.contains("has passed")
  })
}

test "the front page follows the hour and the day" {
  with_server(() => {
    upload_varied_day(today)
    must_upload(tomorrow, steady(2000, 9600))
    expect anonymous().get("/").body.contains("09:00 UTC hour: <strong>7100 kHz")

    move_clock(14h)
    expect anonymous().get("/").body.contains("23:00 UTC hour: <strong>No eligible channel")

    move_clock(1h)
    expect anonymous().get("/").body.contains("00:00 UTC hour: <strong>8200 kHz")
    expect page_rows("/") == page_rows("/plans/{tomorrow}")
    expect anonymous().get("/plans/{today}").contains("This day has passed")
  })
}

// Returns the hour of each row that the page marks.
fn marked_hours(path: Str) -> List<Text> {
  parts = anonymous().get(path).body.split_text(`<tr class="now">`).list()
  parts[1..].map(row => copy row.cut_text("</th>").0.last_bytes(5))
}

test "today's page marks the current hour's row, and no other row or day is marked" {
  with_server(() => {
    for day in [yesterday, today, tomorrow] { upload_varied_day(day) }
    expect anonymous().get("/").body.contains("tr.now \{ background:")

    for hour in 9..24 {
      for path in ["/", "/plans/{today}"] { expect marked_hours(path) == ["{hour.zero_pad(2)}:00"] }
      for day in [yesterday, tomorrow] { expect marked_hours("/plans/{day}").is_empty() }
      move_clock(1h)
    }

    for path in ["/", "/plans/{tomorrow}"] { expect marked_hours(path) == ["00:00"] }
    expect marked_hours("/plans/{today}").is_empty()
  })
}

test "every page reloads itself once a minute, even one that has no plan yet" {
  with_server(() => {
    for day in [yesterday, today, tomorrow] { upload_varied_day(day) }
    for path in ["/", "/plans/{yesterday}", "/plans/{tomorrow}", "/plans/2027-06-01"] {
      reply = anonymous().get(path)
      expect reply.body.count(`<meta http-equiv="refresh" content="60">`) == 1
      expect reply.header("cache-control").contains("no-store")
    }
  })
}

test "a page that reloads while the database is down says so, and goes on reloading" {
  with_server(() => {
    upload_varied_day(today)
    set_peer("sql", :down)
    reply = anonymous().get("/")
    expect reply.status() == 503
    expect reply.body.contains(`<meta http-equiv="refresh" content="60">`)
    expect reply.contains("The plan can't be shown just now")

    set_peer("sql", :ok)
    wait(1m)
    expect anonymous().get("/").body.contains("09:00 UTC hour: <strong>7100 kHz")
  })
}

// This finds the pages among the routes, so it covers any that's added later.
test "however the database fails, a page is still a page that reloads, and other errors are JSON" {
  fault: scenarios.PeerResponse = each(:down, :drop, :stall)
  with_server(() => {
    upload_varied_day(today)
    paths = scenarios.served_routes()
      .filter(((method, pattern)) => method == "GET" and pattern != "/healthz")
      .flat_map(((_, pattern)) => scenarios.fill_in_path(pattern, [copy today, copy tomorrow]))
    page_paths = paths.filter(path => reply_type(anonymous().get(path)) == "text/html")
    expect page_paths.has("/") and page_paths.has("/plans/{tomorrow}")

    set_peer("sql", fault)
    for path in paths {
      reply = anonymous().get(path)
      expect reply.status() >= 500
      if page_paths.has(path) {
        expect reply_type(reply) == "text/html"
        expect reply.body.count(`<meta http-equiv="refresh" content="60">`) == 1
        expect reply.header("cache-control").contains("no-store")
      } else {
        expect reply_type(reply) == "application/json"
      }
    }
  })
}

test "a day with no forecast says so, and doesn't borrow a plan that's over three days old" {
  with_server(() => {
    upload_varied_day("2027-02-25")
    for path in ["/", "/plans/{tomorrow}", "/plans/0001-01-01", "/plans/9999-12-31"] {
      reply = anonymous().get(path)
      expect reply.status() == 404 and reply.contains("no forecast has been uploaded")
    }
  })
}

test "a day that isn't in the calendar has no page" {
  with_server(() => {
    for day in ["0000-01-01", "2027-02-29", "soon"] {
      expect anonymous().get("/plans/{day}").status() == 404
    }

    expect not anonymous().get("/plans/0001-01-01").contains("Previous day")
    expect not anonymous().get("/plans/9999-12-31").contains("Next day")
  })
}

// ## Sheets

test "the sheet has the same plan as the page" {
  with_server(() => {
    upload_varied_day(today)
    rows = sheet_rows(today)
    expect rows[0].join("|")
      == "Day|Hour (UTC)|Channel (kHz)|Alternate (kHz)|LUF (kHz)|Target (kHz)|MUF (kHz)|Built (UTC)"
        + "|Carried over from"
    expect rows[1][..7].join("|")
      == "2027-03-01|00:00|No eligible channel|No alternate|2000|3059|3599"
    expect rows[10][..7].join("|") == "2027-03-01|09:00|7100|8200|2000|7650|9000"
    expect rows[10][7].starts_with("2027-03-01 09:00:")
    expect rows[1..].map(row => row[1..7].join("|"))
      == page_rows("/").map(row => row.join("|").replace(" kHz", ""))
  })
}

test "the page links to the sheet, which downloads as a file named for its day" {
  with_server(() => {
    path = "/plans/{today}/sheet.csv"
    expect anonymous().get(path).status() == 404

    upload_varied_day(today)
    expect anonymous().get("/").contains(path)
    reply = anonymous().get(path)
    expect reply.header("content-type").starts_with("text/csv")
    expect reply.header("content-disposition").contains("channel-plan-2027-03-01.csv")
    expect reply.header("cache-control").contains("no-store")
  })
}

// ## Alternates

test "an alternate is the best channel that's at least 50 kHz from the first" {
  with_usual_plans(() => {
    for day in [yesterday] + days_from_today { expect pairs(day) == all_day("7120/5357") }

    cases: List<(List<Int>, Text)> = [
      (usual_channels + [7070], "7120/7070"),
      (usual_channels + [7071], "7120/5357"),
      ([7550, 7650, 7750], "7650/7550"),
    ]
    for (channels, expected) in cases {
      must_license(channels)
      for day in days_from_today { expect pairs(day) == all_day(expected) }
    }

    expect pairs(yesterday) == all_day("7120/5357")
  })
}

test "an hour falls back on a close alternate, and says when it has none" {
  with_usual_plans(() => {
    must_upload(tomorrow, narrowing_day())
    expect pairs(tomorrow)[..4]
      == ["7120/7100", "7120/No alternate", "No eligible channel/No alternate", "7120/5357"]
    expect anonymous().get("/").body.contains("Channel</th>\n    <th scope=\"col\">Alternate</th>")
  })
}

test "the notice for the current hour gives its alternate" {
  with_usual_plans(() => {
    must_upload(tomorrow, narrowing_day())
    expect now_notice() == "09:00 UTC hour: 7120 kHz. Alternate: 5357 kHz."
    move_clock(16h)
    expect now_notice() == "01:00 UTC hour: 7120 kHz. No alternate."
    move_clock(1h)
    expect now_notice() == "02:00 UTC hour: No eligible channel. No alternate."
  })
}

// ## Forecasts in megahertz

fn peaking_at_noon(muf_khz: Int) -> List<SentHour> {
  var hours = steady(0, 0)
  hours[12].muf_khz = muf_khz
  hours
}

fn is_refused_as_megahertz(reply: Reply) -> Bool {
  reply.status() == 400 and reply.contains("frequencies are in kilohertz")
}

test "a forecast whose highest MUF is from 1 to 99 is refused, and a blackout isn't" {
  with_usual_channels(() => {
    must_upload(yesterday, forecast_a())
    before = [sheet_rows(today), sheet_rows(tomorrow)]
    for hours in [steady(3, 9), peaking_at_noon(99), peaking_at_noon(1), steady(3000, 9)] {
      expect is_refused_as_megahertz(upload(today, hours))
      expect [sheet_rows(today), sheet_rows(tomorrow)] == before
    }

    for hours in [peaking_at_noon(100), steady(0, 0), steady(3, 0)] {
      must_upload(today, hours)
      expect pairs(today) == all_day("No eligible channel/No alternate")
    }
  })
}

test "a forecast in megahertz that's already saved stays, and is still rebuilt" {
  with_server(() => {
    commit([
      "insert into plan values ('2027-03-01', now())",
      "insert into plan_hour select '2027-03-01', generate_series(0, 23), 3, 9",
    ])
    must_license([7])
    expect sheet_lines(today)[0] == "00:00|7|No alternate|3|7|9"
  })
}

// ## The ends of the ranges

test "the lowest and the highest frequencies are accepted, and shown on the page and the sheet" {
  // Each has a LUF, a MUF, the target, the channel and the alternate.
  cases: List<(Int, Int, Int, Int?, Int?)> = [
    (0, 0, 0, none, none),
    (0, 1_000_000, 850_000, 1_000_000, 1),
    (1_000_000, 1_000_000, 850_000, 1_000_000, none),
    (1_000_000, 0, 0, none, none),
    (0, 999_999, 849_999, 1, none),
  ]

  with_server(() => {
    expect put_channels([1_000_000, 1]).json_at("channels_khz") == "[1,1000000]"
    expect listed_channels() == "[1,1000000]"

    for (luf_khz, muf_khz, target_khz, channel, alternate) in cases {
      must_upload(today, steady(luf_khz, muf_khz))
      window = "{luf_khz}|{target_khz}|{muf_khz}"
      on_page = "{channel.map(khz => "{khz} kHz") else "No eligible channel"}|"
        + (alternate.map(khz => "{khz} kHz") else "No alternate")
      on_sheet = on_page.replace(" kHz", "")
      expect page_rows("/").map(row => row[1..].join("|")) == all_day("{on_page}|{window}")
      expect sheet_rows(today)[1..].map(row => row[2..7].join("|"))
        == all_day("{on_sheet}|{window}")
    }

    // A MUF of 1 needs a higher one in another hour.
    var hours = steady(0, 1)
    hours[23].muf_khz = 100
    must_upload(today, hours)
    expect pairs(today) == all_day("1/No alternate")
    expect page_rows("/")[..23].all(row => row[3..].join("|") == "0|0|1")
    expect sheet_rows(today)[1..24].all(row => row[4..7].join("|") == "0|0|1")
  })
}

test "1,000 channels of the most digits are accepted" {
  with_server(() => {
    channels = List.filled_by(1000, i => 999_001 + i)
    must_license(channels)
    expect listed_channels() == json.encode(channels)
  })
}

test "a channel that's listed twice counts once toward the 1,000" {
  with_server(() => {
    channels = List.filled_by(1000, i => 3000 + i)
    must_license(channels + [3000])
    expect listed_channels() == json.encode(channels)
  })
}

test "a body can have 65,536 bytes, and no more" {
  with_usual_channels(() => {
    body = `{"channels_khz": [7100]}`
    expect coordinator().put("/channels", body.pad_end(65_537)).status() == 413
    expect listed_channels() == json.encode(usual_channels)
    expect coordinator().put("/channels", body.pad_end(65_536)).status() == 200
    expect listed_channels() == "[7100]"
  })
}
