// What the scenes of more than one subject share. Each helper comes before any that uses it.
import csv
import error
import json { Json }
import sql
import time
import server/db
import server/scenarios { Reply, TestClient, anonymous, as_user, move_clock, wait }
import server/test_db
import ../main { with_server }

// ## Days

// A scene begins on this day, just after 09:00 UTC.
pub const today: Str = "2027-03-01"
pub const tomorrow: Str = "2027-03-02"
pub const yesterday: Str = "2027-02-28"
pub const day_3: Str = "2027-03-03"
pub const day_4: Str = "2027-03-04"

pub const days_from_today: List<Str> = [today, tomorrow, day_3, day_4]

// These run to the last day that tomorrow's forecast can be carried over to.
pub const nearby_days: List<Str> = [yesterday, today, tomorrow, day_3, day_4, "2027-03-05"]

// ## Callers

pub fn with_token(name: Str) -> TestClient {
  as_user(name).with_header("authorization", "Bearer [REDACTED]{name}")
}

pub fn coordinator() -> TestClient { with_token("coordinator") }
pub fn station() -> TestClient { with_token("station") }

// ## Channels

pub const usual_channels: List<Int> = [3600, 5357, 7100, 7120, 10_130]
pub const without_7120: List<Int> = [3600, 5357, 7100, 10_130]

pub fn channels_body(channels: [Int]) -> Text {
  json.object().put("channels_khz", channels).finish()
}

pub fn put_channels(channels: [Int]) -> Reply {
  coordinator().put("/channels", channels_body(channels))
}

pub fn must_license(channels: [Int]) { expect put_channels(channels).status() == 200 }

pub fn listed_channels() -> Text { anonymous().get("/channels").json_at("channels_khz") }

// ## Forecasts

// This has plain Ints, so that a test can send what the server should refuse.
pub data SentHour is Json { hour: Int, luf_khz: Int, muf_khz: Int }

pub fn steady(luf_khz: Int, muf_khz: Int) -> List<SentHour> {
  List.filled_by(24, hour => SentHour { hour, luf_khz, muf_khz })
}

pub fn forecast_a() -> List<SentHour> { steady(3000, 9000) }  // 7120/5357
pub fn forecast_b() -> List<SentHour> { steady(3000, 6000) }  // 5357/3600
pub fn forecast_c() -> List<SentHour> { steady(7110, 9000) }  // 7120/No alternate

// The first hours have two eligible channels that are close together, then one, and then none.
pub fn narrowing_day() -> List<SentHour> {
  var hours = forecast_a()
  for hour, luf_khz in [7000, 7110, 9500] { hours[hour].luf_khz = luf_khz }
  hours
}

// With the channels 3600, 7100 and 8200, this has a different case in each of a few hours.
pub fn varied_day() -> List<SentHour> {
  var hours = steady(2000, 5000)
  hours[0] = SentHour { hour: 0, luf_khz: 2000, muf_khz: 3599 }    // The MUF is below them all.
  hours[9] = SentHour { hour: 9, luf_khz: 2000, muf_khz: 9000 }    // a tie
  hours[10] = SentHour { hour: 10, luf_khz: 7101, muf_khz: 8201 }  // The nearest is absorbed.
  hours[23] = SentHour { hour: 23, luf_khz: 9000, muf_khz: 5000 }  // a blackout
  hours
}

pub fn forecast_body(hours: [SentHour]) -> Text { json.object().put("hours", hours).finish() }

pub fn upload(day: Str, hours: [SentHour]) -> Reply {
  station().put("/forecasts/{day}", forecast_body(hours))
}

pub fn must_upload(day: Str, hours: [SentHour]) { expect upload(day, hours).status() == 204 }

pub fn upload_varied_day(day: Str) {
  must_license([8200, 3600, 7100])
  must_upload(day, varied_day().reversed())
}

// ## Closures

// This has plain types, so that a test can send what the server should refuse. As it stands, it's
// the evening closure that most tests make.
pub data SentClosure is Json {
  channel_khz: Int = 7120,
  first_day: Text = "2027-03-02",
  last_day: Text?,
  start_hour: Int = 22,
  hours: Int = 4,
  reason: Text = "Broadcaster",
}

pub fn evening() -> SentClosure { SentClosure { last_day: tomorrow } }

// Each number gives another closure of the same hours.
pub fn evening_number(number: Int) -> SentClosure {
  SentClosure { ..evening(), reason: "Station {number}" }
}

pub fn radar() -> SentClosure {
  SentClosure { first_day: today, last_day: today, start_hour: 10, hours: 2, reason: "Radar" }
}

pub fn endless(channel_khz: Int) -> SentClosure {
  SentClosure { channel_khz, first_day: today, last_day: none }
}

pub fn closed_all_day(channel_khz: Int) -> SentClosure {
  SentClosure { ..endless(channel_khz), start_hour: 0, hours: 24 }
}

pub fn close(sent: SentClosure) -> Reply { coordinator().post("/closures", json.encode(sent)) }

// Returns the new closure's id.
pub fn must_close(sent: SentClosure) -> Int {
  reply = close(sent)
  expect reply.status() == 201
  reply.int_at("id")
}

pub fn lift(id: Int) -> Reply { coordinator().delete("/closures/{id}") }

pub fn listed_closures() -> Text { anonymous().get("/closures").json_at("closures") }

pub fn listed_ids() -> List<Int> {
  reply = anonymous().get("/closures")
  List.filled_by(reply.int_at("closures.size"), at => reply.int_at("closures.{at}.id"))
}

// ## Reading a plan

pub fn all_day(channel: Text) -> List<Text> { List.filled(24, channel) }

// Returns the usual plan's pairs, with another in the given hours.
pub fn usual_except(hours: [Int], pair: Text = "7100/5357") -> List<Text> {
  List.filled_by(24, hour => if hours.has(hour) { copy pair } else { "7120/5357" })
}

pub fn reply_type(reply: Reply) -> Text { copy reply.header("content-type").cut(';').0 }

// Returns the text of each cell, for each row in the body of the page's table.
pub fn page_rows(path: Str) -> List<List<Text>> {
  body = anonymous().get(path).body.cut_text("<tbody").1 else return []
  rows = body.cut_text("</tbody>").0.split_text("<tr").list()
  rows[1..].map(row => row.split('<').filter_map(piece => {
    text = (try piece.cut('>').1).trim()
    if text.is_empty() { none } else { some(copy text) }
  }))
}

pub fn sheet_rows(day: Str) -> List<List<Text>> {
  csv.rows(anonymous().get("/plans/{day}/sheet.csv").body, ',')
}

pub fn all_sheets() -> List<List<List<Text>>> {
  ([yesterday] + days_from_today).map(day => sheet_rows(day))
}

pub fn sheet_lines(day: Str) -> List<Text> { sheet_rows(day)[1..].map(row => row[1..7].join("|")) }

// Returns each hour's channel and alternate, as in "7120/5357". The page and the sheet have to
// agree.
pub fn pairs(day: Str) -> List<Text> {
  on_sheet = sheet_rows(day)[1..].map(row => "{row[2]}/{row[3]}")
  expect page_rows("/plans/{day}").map(row => "{row[1]}/{row[2]}".replace(" kHz", "")) == on_sheet
  on_sheet
}

// Returns the time of the build. The page and every row of the sheet have to give the same one.
pub fn built(day: Str) -> Text {
  rows = sheet_rows(day)
  shown = rows[1][7]
  expect rows[1..].map(row => row[7]) == all_day(shown)
  expect anonymous().get("/plans/{day}").contains("Built {shown} UTC")
  shown
}

// Returns the day that the plan is carried over from, or "" if it isn't. The page has to say the
// same above its table as the sheet does in every row.
pub fn carried_from(day: Str) -> Text {
  (page, rows) = (anonymous().get("/plans/{day}"), sheet_rows(day)[1..].map(row => copy row[8]))
  source = rows[0]
  expect page.status() == 200 and rows == all_day(source)
  if source == "" {
    expect not page.body.lower_ascii().contains("carried")
  } else {
    notice = "No forecast for this day. Carried over from {source}."
    expect page.body.cut_text("<table").0.contains(notice)
  }

  source
}

pub fn has_no_plan(day: Str) -> Bool {
  ["/plans/{day}", "/plans/{day}/sheet.csv"].all(path => {
    reply = anonymous().get(path)
    reply.status() == 404 and reply.contains("no forecast has been uploaded")
  })
}

pub fn now_notice() -> Text {
  notice = anonymous().get("/").body.cut_text("Now, in the").1 else panic("there's no notice")
  notice.cut_text("</p>").0
    .replace("<strong>", "")
    .replace("</strong>", "")
    .words()
    .list()
    .join(" ")
}

// Returns each closure on the day's page as its channel, its hours and its reason, which is still
// HTML.
pub fn shown_closures(day: Str) -> List<Text> {
  items = anonymous().get("/plans/{day}").body.split_text("<li>").list()
  items[1..].map(item => {
    parts = [("<strong>", " kHz"), ("(UTC): ", "."), (`<div class="reason">`, "</div>")]
    parts
      .map(
        ((start, end)) => copy (item.cut_text(start).1 else panic("a part is missing")).cut_text(
          end
        ).0
      )
      .join("|")
  })
}

// ## Going around the server

pub fn saved_channels(day: Str) -> List<Text> {
  test_db.rows("select channel_khz from plan_hour where day::text = {day} order by hour")
    .map(row => row[0] else "none")
}

// Runs the statements in one transaction, as a faulty route or another program might.
pub fn commit(statements: [sql.Statement]) {
  with db.Pool = db.new_pool(), db.Db = test_db.of_scene() {
    db.transaction(tx => for statement in statements { tx.execute(statement) })
  }
}

// Returns the name of the database's rule that stops the commit, if one does.
pub fn rule_broken_by(statements: [sql.Statement]) -> Text? {
  commit(statements) catch error.Error { status: 500, cause: :rejected, reason, .. } {
    return copy reason.trim_prefix("it broke the rule ")
  }

  none
}

// ## The clock

// The server goes by the database's clock.
pub fn move_clock_to(utc: Str) {
  with db.Pool = db.new_pool(), db.Db = test_db.of_scene() {
    now = db.one<Moment>("select now()") else panic("there's always a row")
    move_clock((time.parse(utc) else panic("not a time")) - now)
  }
}

// Sets the clock back, and lets a minute pass. A reply at the start of that is either a 503, or the
// same as at its end.
pub fn set_clock_back(by: Duration) {
  wait(30s)  // A nightly rebuild may be due.
  move_clock(-by)
  paths = nearby_days.flat_map(day => ["/plans/{day}", "/plans/{day}/sheet.csv"]) + ["/"]
  early = paths.map(path => anonymous().get(path))
  wait(1m)
  for at, path in paths {
    settled = anonymous().get(path)
    expect settled.status() != 503 and (early[at].status() == 503 or early[at].body == settled.body)
  }
}

// ## Scenes that begin with data

pub fn with_usual_channels(scene: fn()) {
  with_server(() => {
    must_license(usual_channels)
    scene()
  })
}

// The target is 7650 in every hour, from yesterday to three days ahead.
pub fn with_usual_plans(scene: fn()) {
  with_usual_channels(() => {
    for day in [yesterday] + days_from_today { must_upload(day, forecast_a()) }
    scene()
  })
}

// Saves a plan for every day that can be forecast, which is quicker than uploading them.
pub fn plan_a_year_on_7100() {
  must_license([3600, 7100])
  commit([
    "insert into plan select '2027-03-01'::date + n, now() from generate_series(0, 366) n",
    "insert into plan_hour select day, hour, 2000, 9000, 7100, 3600 from plan, generate_series(0, 23) hour order by day",
  ])
}

// Leaves the clock at 00:05 tomorrow. Today's plan is then a past one, and still names both.
pub fn withdraw_7120_and_close_5357_after_midnight() {
  must_upload(today, forecast_a())
  move_clock_to("{tomorrow}T00:05:00Z")
  must_license(without_7120)
  _ = must_close(closed_all_day(5357))
  expect pairs(today) == all_day("7120/5357")
}

// ## Every route

// Returns a method, a path and each kind of body for each route, including any that's added later.
pub fn every_request() -> List<(Text, Text, Text)> {
  var requests = List<(Text, Text, Text)>()
  for (method, pattern) in scenarios.served_routes() {
    bodies: List<Text> = if method == "GET" {
      [""]
    } else {
      [
        channels_body([4000]),
        forecast_body(steady(0, 5000)),
        json.encode(endless(3600)),
        json.encode(endless(4000)),
        "",
      ]
    }

    for path in scenarios.fill_in_path(pattern, [copy today, copy tomorrow, "4000", "1"]) {
      for body in bodies { requests.push((method, path, body)) }
    }
  }

  requests
}
