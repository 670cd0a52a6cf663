// What a past day keeps.
import server/scenarios { anonymous, move_clock }
import ../main
import ./helpers {
  SentClosure, all_day, built, carried_from, closed_all_day, day_3, day_4, forecast_a, forecast_b,
  has_no_plan, move_clock_to, must_close, must_license, must_upload, pairs, sheet_rows,
  shown_closures, today, tomorrow, with_usual_channels, without_7120, yesterday,
}

with main

test "a day that was carried over keeps the plan that it ended with, until it gets its own" {
  with_usual_channels(() => {
    must_upload(yesterday, forecast_a())
    record = sheet_rows(today)
    move_clock_to("{tomorrow}T00:00:00Z")
    expect sheet_rows(today) == record
    expect pairs(today) == all_day("7120/5357") and carried_from(today) == yesterday
    expect anonymous().get("/plans/{today}").contains("This day has passed")

    must_license(without_7120)
    must_upload(yesterday, forecast_b())
    expect sheet_rows(today) == record and built(today) == record[1][7]
    for day in [tomorrow, day_3] {
      expect pairs(day) == all_day("5357/3600") and carried_from(day) == yesterday
    }

    move_clock(24h)
    expect has_no_plan(day_4)
    must_upload(today, forecast_b())
    expect pairs(today) == all_day("5357/3600") and carried_from(today) == ""
  })
}

test "a past day's forecast can be sent again without changing its sheet, and another replaces it" {
  with_usual_channels(() => {
    day = "2027-02-27"
    must_upload(day, forecast_a())
    record = sheet_rows(day)
    must_license(without_7120)

    must_upload(day, forecast_a().reversed())
    expect sheet_rows(day) == record and pairs(day) == all_day("7120/5357")
    expect has_no_plan(yesterday)
    expect pairs(today) == all_day("7100/5357") and carried_from(today) == day

    must_upload(day, forecast_b())
    expect pairs(day) == all_day("5357/3600") and built(day) > record[1][7]
  })
}

test "a past day's first forecast is its own, even if it's the same as the one carried over" {
  with_usual_channels(() => {
    must_upload(yesterday, forecast_a())
    move_clock(24h)
    must_license(without_7120)
    must_upload(today, forecast_a())
    expect pairs(today) == all_day("7100/5357") and carried_from(today) == ""
  })
}

test "a past day that was carried over ignores a later forecast and a closure, until it gets its own" {
  with_usual_channels(() => {
    must_upload("2027-02-27", forecast_a())
    move_clock_to("{tomorrow}T00:05:00Z")
    must_upload(yesterday, forecast_b())
    expect pairs(today) == all_day("7120/5357") and carried_from(today) == "2027-02-27"
    for day in [tomorrow, day_3] {
      expect pairs(day) == all_day("5357/3600") and carried_from(day) == yesterday
    }

    record = sheet_rows(today)
    _ = must_close(SentClosure { ..closed_all_day(7120), first_day: "2027-02-27" })
    expect sheet_rows(today) == record and shown_closures(today) == []

    must_upload(today, forecast_a())
    expect pairs(today) == all_day("7100/5357") and carried_from(today) == ""
  })
}
