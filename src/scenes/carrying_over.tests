// A day with no forecast goes by an earlier day's.
import server/scenarios { anonymous, kill, move_clock, start }
import ../main { with_server }
import ./helpers {
  SentClosure, all_day, carried_from, day_3, day_4, evening, forecast_a, forecast_b, has_no_plan,
  lift, must_close, must_license, must_upload, now_notice, pairs, sheet_rows, shown_closures,
  steady, today, tomorrow, upload, usual_except, with_usual_channels, yesterday,
}

with main

test "today and tomorrow are carried over from yesterday, in their usual form" {
  with_usual_channels(() => {
    must_upload(yesterday, forecast_a())
    for _ in 0..2 {
      for day in [today, tomorrow] {
        expect pairs(day) == all_day("7120/5357") and carried_from(day) == yesterday
        expect anonymous().get("/plans/{day}/sheet.csv").status() == 200
        expect sheet_rows(day)[1..].map(row => "{row[0]}|{row[4..7].join("|")}")
          == all_day("{day}|3000|7650|9000")
      }

      front = anonymous().get("/")
      expect front.status() == 200 and front.body == anonymous().get("/plans/{today}").body
      expect now_notice() == "09:00 UTC hour: 7120 kHz. Alternate: 5357 kHz."
      expect carried_from(yesterday) == "" and has_no_plan(day_3)
      kill()
      start([])
    }
  })
}

test "a plan is carried over from the latest earlier day, and not the latest upload" {
  with_usual_channels(() => {
    must_upload(yesterday, forecast_b())
    for day in ["2027-02-27", day_3] { must_upload(day, forecast_a()) }
    for day in [today, tomorrow] {
      expect pairs(day) == all_day("5357/3600") and carried_from(day) == yesterday
    }

    expect pairs(day_3) == all_day("7120/5357") and carried_from(day_3) == ""
  })
}

test "a forecast is carried over for three days at most, and never to a past day" {
  with_usual_channels(() => {
    must_upload("2027-02-25", forecast_a())
    for day in [today, tomorrow] { expect has_no_plan(day) }

    must_upload("2027-02-26", forecast_a())
    expect carried_from(today) == "2027-02-26"
    for day in [tomorrow, yesterday, "2027-02-27"] { expect has_no_plan(day) }

    // This is for a day between them.
    must_upload(yesterday, forecast_b())
    for day in [today, tomorrow] {
      expect pairs(day) == all_day("5357/3600") and carried_from(day) == yesterday
    }
  })
}

test "a day's own forecast takes over at once, and an earlier day's never replaces it" {
  with_usual_channels(() => {
    must_upload(yesterday, forecast_a())
    must_upload(today, forecast_b())
    for _ in 0..2 {
      expect pairs(today) == all_day("5357/3600") and carried_from(today) == ""
      expect pairs(tomorrow) == all_day("5357/3600") and carried_from(tomorrow) == today
      must_upload(yesterday, forecast_a())
    }
  })
}

test "a plan is carried over hour for hour, and follows a corrected forecast but not a refused one" {
  with_usual_channels(() => {
    var hours = forecast_a()
    hours[5].luf_khz = 9500
    hours[6].muf_khz = 6000
    must_upload(yesterday, hours)
    var expected = all_day("7120/5357")
    expected[5] = "No eligible channel/No alternate"
    expected[6] = "5357/3600"
    expect pairs(today) == expected

    must_upload(yesterday, forecast_b())
    expect pairs(today) == all_day("5357/3600") and carried_from(today) == yesterday

    before = sheet_rows(today)
    expect upload(today, forecast_a()[..23]).status() == 400 and sheet_rows(today) == before
  })
}

test "a plan that's carried over follows a change of channels, though the past day's doesn't" {
  with_usual_channels(() => {
    must_upload(yesterday, forecast_a())
    must_license([3600, 7100, 7600])
    for day in [today, tomorrow] {
      expect pairs(day) == all_day("7600/7100") and carried_from(day) == yesterday
    }

    expect pairs(yesterday) == all_day("7120/5357")
    move_clock(24h)
    expect pairs(day_3) == all_day("7600/7100") and carried_from(day_3) == yesterday
  })
}

test "a plan that's carried over obeys and lists its own day's closures, and not the earlier day's" {
  with_usual_channels(() => {
    _ = must_close(SentClosure { first_day: yesterday, last_day: yesterday })
    must_upload(yesterday, forecast_a())
    id = must_close(evening())
    expect pairs(yesterday) == usual_except([22, 23]) and pairs(today) == usual_except([0, 1])
    expect pairs(tomorrow) == usual_except([22, 23]) and carried_from(tomorrow) == yesterday
    expect shown_closures(today) == ["7120|00:00, 01:00|Broadcaster"]
    expect shown_closures(tomorrow) == ["7120|22:00, 23:00|Broadcaster"]

    move_clock(24h)
    expect pairs(day_3) == usual_except([0, 1])
    expect lift(id).status() == 204
    for day in [tomorrow, day_3] {
      expect pairs(day) == usual_except([]) and carried_from(day) == yesterday
    }
  })
}

test "whichever days have forecasts, each shows its own, or the right day's and says so, or none" {
  set_time_limit(2m)
  days: List<Str> = ["2027-02-26", "2027-02-27", yesterday, today, tomorrow, day_3, day_4]
  subset = each(0..32)
  uploaded = List.filled_by(5, at => at).filter(at => (subset >> at) % 2 == 1)
  order = each(copy uploaded, uploaded.reversed())

  with_server(() => {
    // A day's LUF tells its forecast from the others.
    for at in order { must_upload(days[at], steady(at, 9000)) }
    for now in 3..=5 {
      for at, day in days {
        reach = if 3 <= at <= now + 1 { 3 } else { 0 }
        if uploaded.filter(other => at - reach <= other <= at).max() is some(source) {
          expect sheet_rows(day)[1..].map(row => copy row[4]) == all_day("{source}")
          expect carried_from(day) == if source == at { "" } else { days[source] }
        } else {
          expect has_no_plan(day)
        }
      }

      move_clock(24h)
    }
  })
}
