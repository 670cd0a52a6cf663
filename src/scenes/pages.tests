// What members read on the page, and net control on the sheet.
import server/scenarios { anonymous, move_clock, set_peer, wait }
import ../main { with_server }
import ./helpers {
  all_day, days_from_today, must_license, must_upload, narrowing_day, now_notice, page_rows, pairs,
  reply_type, sheet_rows, steady, today, tomorrow, upload_varied_day, usual_channels,
  with_usual_plans, yesterday,
}

with main

// ## Pages

test "a day's page shows every hour in order, and says when one has no channel" {
  with_server(() => {
    upload_varied_day(tomorrow)
    rows = page_rows("/plans/{tomorrow}")
    expect rows.size == 24
    for hour, row in rows {
      expect row.join("|") == match hour {
        0 => "00:00|No eligible channel|No alternate|2000|3059|3599"
        9 => "09:00|7100 kHz|8200 kHz|2000|7650|9000"
        10 => "10:00|8200 kHz|No alternate|7101|6970|8201"
        23 => "23:00|No eligible channel|No alternate|9000|4250|5000"
        else => "{hour.zero_pad(2)}:00|3600 kHz|No alternate|2000|4250|5000"
      }
    }

    reply = anonymous().get("/plans/{tomorrow}")
    expect reply.status() == 200 and reply.header("content-type").starts_with("text/html")
    expect reply.header("cache-control").contains("no-store")
    expect reply.contains("/plans/2027-03-01") and reply.contains("/plans/2027-03-03")
    expect not reply.contains("Now, in") and not reply.contains("has passed")
  })
}

test "the front page follows the hour and the day" {
  with_server(() => {
    upload_varied_day(today)
    must_upload(tomorrow, steady(2000, 9600))
    expect anonymous().get("/").body.contains("09:00 UTC hour: <strong>7100 kHz")

    move_clock(14h)
    expect anonymous().get("/").body.contains("23:00 UTC hour: <strong>No eligible channel")

    move_clock(1h)
    expect anonymous().get("/").body.contains("00:00 UTC hour: <strong>8200 kHz")
    expect page_rows("/") == page_rows("/plans/{tomorrow}")
    expect anonymous().get("/plans/{today}").contains("This day has passed")
  })
}

// Returns the hour of each row that the page marks.
fn marked_hours(path: Str) -> List<Text> {
  parts = anonymous().get(path).body.split_text(`<tr class="now">`).list()
  parts[1..].map(row => copy row.cut_text("</th>").0.last_bytes(5))
}

test "today's page marks the current hour's row, and no other row or day is marked" {
  with_server(() => {
    for day in [yesterday, today, tomorrow] { upload_varied_day(day) }
    expect anonymous().get("/").body.contains("tr.now \{ background:")

    for hour in 9..24 {
      for path in ["/", "/plans/{today}"] { expect marked_hours(path) == ["{hour.zero_pad(2)}:00"] }
      for day in [yesterday, tomorrow] { expect marked_hours("/plans/{day}").is_empty() }
      move_clock(1h)
    }

    for path in ["/", "/plans/{tomorrow}"] { expect marked_hours(path) == ["00:00"] }
    expect marked_hours("/plans/{today}").is_empty()
  })
}

test "every page reloads itself once a minute, even one that has no plan yet" {
  with_server(() => {
    for day in [yesterday, today, tomorrow] { upload_varied_day(day) }
    for path in ["/", "/plans/{yesterday}", "/plans/{tomorrow}", "/plans/2027-06-01"] {
      reply = anonymous().get(path)
      expect reply.body.count(`<meta http-equiv="refresh" content="60">`) == 1
      expect reply.header("cache-control").contains("no-store")
    }
  })
}

test "a page that reloads while the database is down says so, and goes on reloading" {
  with_server(() => {
    upload_varied_day(today)
    set_peer("sql", :down)
    reply = anonymous().get("/")
    expect reply.status() == 503
    expect reply.body.contains(`<meta http-equiv="refresh" content="60">`)
    expect reply.contains("The plan can't be shown just now")

    set_peer("sql", :ok)
    wait(1m)
    expect anonymous().get("/").body.contains("09:00 UTC hour: <strong>7100 kHz")
  })
}

// This finds the pages among the routes, so it covers any that's added later.
test "however the database fails, a page is still a page that reloads, and other errors are JSON" {
  fault: scenarios.PeerResponse = each(:down, :drop, :stall)
  with_server(() => {
    upload_varied_day(today)
    paths = scenarios.served_routes()
      .filter(((method, pattern)) => method == "GET" and pattern != "/healthz")
      .flat_map(((_, pattern)) => scenarios.fill_in_path(pattern, [copy today, copy tomorrow]))
    page_paths = paths.filter(path => reply_type(anonymous().get(path)) == "text/html")
    expect page_paths.has("/") and page_paths.has("/plans/{tomorrow}")

    set_peer("sql", fault)
    for path in paths {
      reply = anonymous().get(path)
      expect reply.status() >= 500
      if page_paths.has(path) {
        expect reply_type(reply) == "text/html"
        expect reply.body.count(`<meta http-equiv="refresh" content="60">`) == 1
        expect reply.header("cache-control").contains("no-store")
      } else {
        expect reply_type(reply) == "application/json"
      }
    }
  })
}

test "a day with no forecast says so, and doesn't borrow a plan that's over three days old" {
  with_server(() => {
    upload_varied_day("2027-02-25")
    for path in ["/", "/plans/{tomorrow}", "/plans/0001-01-01", "/plans/9999-12-31"] {
      reply = anonymous().get(path)
      expect reply.status() == 404 and reply.contains("no forecast has been uploaded")
    }
  })
}

test "a day that isn't in the calendar has no page" {
  with_server(() => {
    for day in ["0000-01-01", "2027-02-29", "soon"] {
      expect anonymous().get("/plans/{day}").status() == 404
    }

    expect not anonymous().get("/plans/0001-01-01").contains("Previous day")
    expect not anonymous().get("/plans/9999-12-31").contains("Next day")
  })
}

// ## Sheets

test "the sheet has the same plan as the page" {
  with_server(() => {
    upload_varied_day(today)
    rows = sheet_rows(today)
    expect rows[0].join("|")
      == "Day|Hour (UTC)|Channel (kHz)|Alternate (kHz)|LUF (kHz)|Target (kHz)|MUF (kHz)|Built (UTC)"
        + "|Carried over from"
    expect rows[1][..7].join("|")
      == "2027-03-01|00:00|No eligible channel|No alternate|2000|3059|3599"
    expect rows[10][..7].join("|") == "2027-03-01|09:00|7100|8200|2000|7650|9000"
    expect rows[10][7].starts_with("2027-03-01 09:00:")
    expect rows[1..].map(row => row[1..7].join("|"))
      == page_rows("/").map(row => row.join("|").replace(" kHz", ""))
  })
}

test "the page links to the sheet, which downloads as a file named for its day" {
  with_server(() => {
    path = "/plans/{today}/sheet.csv"
    expect anonymous().get(path).status() == 404

    upload_varied_day(today)
    expect anonymous().get("/").contains(path)
    reply = anonymous().get(path)
    expect reply.header("content-type").starts_with("text/csv")
    expect reply.header("content-disposition").contains("channel-plan-2027-03-01.csv")
    expect reply.header("cache-control").contains("no-store")
  })
}

// ## Alternates

test "an alternate is the best channel that's at least 50 kHz from the first" {
  with_usual_plans(() => {
    for day in [yesterday] + days_from_today { expect pairs(day) == all_day("7120/5357") }

    cases: List<(List<Int>, Text)> = [
      (usual_channels + [7070], "7120/7070"),
      (usual_channels + [7071], "7120/5357"),
      ([7550, 7650, 7750], "7650/7550"),
    ]
    for (channels, expected) in cases {
      must_license(channels)
      for day in days_from_today { expect pairs(day) == all_day(expected) }
    }

    expect pairs(yesterday) == all_day("7120/5357")
  })
}

test "an hour falls back on a close alternate, and says when it has none" {
  with_usual_plans(() => {
    must_upload(tomorrow, narrowing_day())
    expect pairs(tomorrow)[..4]
      == ["7120/7100", "7120/No alternate", "No eligible channel/No alternate", "7120/5357"]
    expect anonymous().get("/").body.contains("Channel</th>\n    <th scope=\"col\">Alternate</th>")
  })
}

test "the notice for the current hour gives its alternate" {
  with_usual_plans(() => {
    must_upload(tomorrow, narrowing_day())
    expect now_notice() == "09:00 UTC hour: 7120 kHz. Alternate: 5357 kHz."
    move_clock(16h)
    expect now_notice() == "01:00 UTC hour: 7120 kHz. No alternate."
    move_clock(1h)
    expect now_notice() == "02:00 UTC hour: No eligible channel. No alternate."
  })
}
