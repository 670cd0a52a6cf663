// The clock passes midnight, or is set back over it.
import server/scenarios { anonymous, kill, move_clock, set_peer, start, wait }
import ../main { with_server }
import ./helpers {
  all_day, built, carried_from, close, closed_all_day, day_3, forecast_a, forecast_b, has_no_plan,
  lift, listed_ids, move_clock_to, must_close, must_license, must_upload, now_notice, pairs, radar,
  saved_channels, set_clock_back, sheet_rows, steady, today, tomorrow, upload, usual_channels,
  usual_except, with_usual_channels, with_usual_plans, withdraw_7120_and_close_5357_after_midnight,
  yesterday,
}

with main

// ## Midnight

test "a change of channels reaches a day's plan up to midnight UTC, and not after it" {
  with_server(() => {
    must_license([7100])
    for day in [today, tomorrow] { must_upload(day, steady(2000, 9000)) }

    move_clock_to("{today}T23:59:59Z")
    must_license([3600])
    for day in [today, tomorrow] { expect saved_channels(day) == all_day("3600") }
    expect anonymous().get("/").body.contains("23:00 UTC hour: <strong>3600 kHz")
    expect not anonymous().get("/plans/{today}").contains("has passed")
    last_sheet = sheet_rows(today)

    move_clock_to("{tomorrow}T00:00:00Z")
    must_license([5357])
    expect saved_channels(tomorrow) == all_day("5357")
    expect anonymous().get("/").body.contains("00:00 UTC hour: <strong>5357 kHz")
    expect sheet_rows(today) == last_sheet
    expect anonymous().get("/plans/{today}").contains("This day has passed")
  })
}

test "the furthest day that can be forecast moves on at midnight UTC" {
  with_server(() => {
    move_clock_to("{today}T23:59:59Z")
    expect upload("2028-03-02", steady(2000, 9000)).status() == 400

    move_clock_to("{tomorrow}T00:00:00Z")
    must_upload("2028-03-02", steady(2000, 9000))
    expect upload("2028-03-03", steady(2000, 9000)).status() == 400
  })
}

// ## A clock that's set back

test "a day that stops being past follows the channels and the closures, and ends with that plan" {
  with_usual_channels(() => {
    withdraw_7120_and_close_5357_after_midnight()
    earlier = built(today)

    set_clock_back(1h)
    expect pairs(today) == all_day("7100/3600") and built(today) > earlier
    expect now_notice() == "23:00 UTC hour: 7100 kHz. Alternate: 3600 kHz."

    record = sheet_rows(today)
    move_clock(1h)
    expect sheet_rows(today) == record
  })
}

test "it does so with nobody asking, even if the server or the database was down at the time" {
  is_server_down = each(false, true)
  with_usual_channels(() => {
    withdraw_7120_and_close_5357_after_midnight()
    if is_server_down { kill() } else { set_peer("sql", :down) }
    move_clock(-1h)
    wait(5m)
    if is_server_down { start([]) } else { set_peer("sql", :ok) }
    wait(30s)
    expect saved_channels(today) == all_day("7100")
  })
}

test "a carried day that stops being past follows a lifting, and the forecast that it now goes by" {
  with_usual_channels(() => {
    must_upload(yesterday, forecast_a())
    id = must_close(closed_all_day(5357))
    expect pairs(today) == all_day("7120/3600")

    move_clock_to("{tomorrow}T00:05:00Z")
    expect lift(id).status() == 204
    must_upload(yesterday, forecast_b())
    expect pairs(today) == all_day("7120/3600")

    set_clock_back(1h)
    expect pairs(today) == all_day("5357/3600") and carried_from(today) == yesterday
  })
}

test "a day that stops being past is carried over from a forecast that came meanwhile" {
  had_plan = each(false, true)
  with_usual_channels(() => {
    if had_plan { must_upload("2027-02-27", forecast_a()) }
    move_clock_to("{tomorrow}T00:05:00Z")
    must_upload(yesterday, forecast_a())
    expect if had_plan { carried_from(today) == "2027-02-27" } else { has_no_plan(today) }

    set_clock_back(1h)
    expect pairs(today) == all_day("7120/5357") and carried_from(today) == yesterday
  })
}

test "a day that stops being past keeps its time if its plan is still right" {
  with_usual_plans(() => {
    record = sheet_rows(today)
    move_clock_to("{tomorrow}T00:05:00Z")
    must_license(usual_channels + [20_000])
    set_clock_back(1h)
    expect sheet_rows(today) == record
  })
}

test "a closure that has run out is current again when the clock is set back to its day" {
  with_usual_channels(() => {
    must_upload(today, forecast_a())
    id = must_close(radar())
    move_clock_to("{tomorrow}T00:05:00Z")
    expect listed_ids() == [] and close(radar()).status() == 400

    move_clock_to("{today}T23:05:00Z")
    expect listed_ids() == [id]
    again = close(radar())
    expect again.status() == 200 and again.int_at("id") == id
    expect pairs(today) == usual_except([10, 11])
  })
}

test "a carried plan that was seen by a fast clock has a later time when it's next seen changed" {
  // By that clock, the day was either tomorrow or past.
  ahead = each(24h, 96h)
  with_usual_channels(() => {
    must_upload(today, forecast_a())
    move_clock(ahead)
    must_license([3600, 7120])
    seen = built(day_3)

    move_clock(-ahead)
    must_license([3600, 7100])
    move_clock(24h)
    expect pairs(day_3) == all_day("7100/3600") and built(day_3) > seen
  })
}
