// The coordinator closes a channel for some hours of each day, and lifts that.
import json
import server/scenarios { anonymous, becomes_true, kill, move_clock, start }
import ../main
import ./helpers {
  SentClosure, all_day, all_sheets, built, close, commit, coordinator, day_3, day_4,
  days_from_today, endless, evening, evening_number, forecast_a, forecast_c, has_no_plan, lift,
  listed_closures, listed_ids, move_clock_to, must_close, must_license, must_upload, pairs, radar,
  reply_type, sheet_rows, shown_closures, station, steady, today, tomorrow, usual_channels,
  usual_except, with_usual_channels, with_usual_plans, without_7120, yesterday,
}

with main

// ## Closing

test "a closure moves the hours that it covers, and rebuilds no other day" {
  with_usual_plans(() => {
    move_clock_to("{today}T10:00:00Z")
    reply = close(evening())
    fields = `"channel_khz":7120,"first_day":"2027-03-02","last_day":"2027-03-02","start_hour":22,`
      + `"hours":4,"reason":"Broadcaster"`
    expect reply.status() == 201 and reply.body == `{"id":1,` + fields + `,"hours_lost":[]}`

    for _ in 0..2 {
      expect pairs(tomorrow) == usual_except([22, 23]) and pairs(day_3) == usual_except([0, 1])
      for day in [tomorrow, day_3] { expect built(day) == "{today} 10:00:00" }
      for day in [yesterday, today, day_4] {
        expect pairs(day) == usual_except([]) and built(day).starts_with("{today} 09:00")
      }

      expect listed_closures() == `[{"id":1,` + fields + `}]`
      kill()
      start([])
    }
  })
}

test "a closure with no last day outlasts its license, and holds whatever builds a plan" {
  with_usual_plans(() => {
    _ = must_close(SentClosure { channel_khz: 5357, last_day: none, start_hour: 6, hours: 1 })
    expect not listed_closures().contains("last_day")
    must_license([3600, 7100, 7120, 10_130])
    expect listed_ids() == [1]
    must_license(usual_channels)
    must_upload("2027-04-01", forecast_a())

    for day in [tomorrow, day_3, day_4, "2027-04-01"] {
      expect pairs(day) == usual_except([6], "7120/3600")
    }

    expect pairs(today) == usual_except([])
    move_clock(13h)
    expect becomes_true(30s, () => built(tomorrow).starts_with("{today} 22:0"))
    expect pairs(tomorrow) == usual_except([6], "7120/3600")
  })
}

test "yesterday's closure is current while it runs into today, and leaves yesterday's plan alone" {
  with_usual_plans(() => {
    record = sheet_rows(yesterday)
    last_night = SentClosure { first_day: yesterday, last_day: yesterday }
    expect close(SentClosure { ..copy last_night, hours: 2 }).status() == 400
    id = must_close(last_night)
    expect pairs(today) == usual_except([0, 1]) and sheet_rows(yesterday) == record

    move_clock_to("{today}T23:59:59Z")
    expect listed_ids() == [id]
    move_clock_to("{tomorrow}T00:00:00Z")
    expect listed_ids() == [] and close(last_night).status() == 400

    // It still holds for a plan that's built after it has run out.
    for day in [yesterday, today] { must_upload(day, steady(3001, 9000)) }
    expect pairs(yesterday) == usual_except([22, 23]) and pairs(today) == usual_except([0, 1])
  })
}

test "a bad closure is refused with the reason, and changes nothing" {
  with_usual_plans(() => {
    before = all_sheets()
    bad: List<(SentClosure, Str)> = [
      (SentClosure { ..evening(), channel_khz: 7121 }, "isn't licensed"),
      (SentClosure { ..evening(), channel_khz: 0 }, "channel_khz"),
      (SentClosure { ..evening(), hours: 0 }, "hours"),
      (SentClosure { ..evening(), hours: 25 }, "hours"),
      (SentClosure { ..evening(), start_hour: -1 }, "start_hour"),
      (SentClosure { ..evening(), start_hour: 24 }, "start_hour"),
      (SentClosure { ..evening(), first_day: "2027-02-29" }, "first_day"),
      (SentClosure { ..evening(), first_day: "0000-01-01" }, "first_day"),
      (SentClosure { ..evening(), reason: "" }, "1 to 200 characters"),
      (SentClosure { ..evening(), reason: "a".repeat(201) }, "1 to 200 characters"),
      (SentClosure { ..evening(), reason: "a\0" }, "NUL"),
      (SentClosure { last_day: "" }, "last_day"),
      (SentClosure { last_day: today }, "last_day before its first_day"),
      (SentClosure { first_day: "2027-02-01", last_day: "2027-02-27" }, "covers no hour of today"),
    ]
    for (sent, why) in bad {
      reply = close(sent)
      expect reply.status() == 400 and reply.contains(why)
    }

    // A misspelled last day mustn't close the channel for good.
    body = json.encode(evening())
    for malformed in [`{}`, body.replace("last_day", "lastday"), body.replace(":4,", ":4.5,")] {
      expect coordinator().post("/closures", malformed).status() == 400
    }

    expect station().post("/closures", body).status() == 403
    expect anonymous().post("/closures", body).status() == 401
    expect all_sheets() == before and listed_closures() == "[]"
  })
}

test "a closure can have the longest reason, the whole calendar, a null last day, or no plan yet" {
  with_usual_plans(() => {
    reason = "📻".repeat(200)
    _ = must_close(SentClosure {
      first_day: "0001-01-01",
      last_day: "9999-12-31",
      start_hour: 23,
      hours: 24,
      reason,
    })

    for day in days_from_today { expect pairs(day) == all_day("7100/5357") }
    expect anonymous().get("/closures").text_at("closures.0.reason") == reason

    before = all_sheets()
    far_off =
      json.encode(SentClosure { last_day: "x", first_day: "9999-12-31" }).replace(`"x"`, "null")
    expect coordinator().post("/closures", far_off).status() == 201
    expect all_sheets() == before
  })
}

// ## The hours that are lost

test "a closure's reply gives the hours that lost their last channel, in time order" {
  with_usual_plans(() => {
    var hours = forecast_a()
    hours[22].luf_khz = 9500
    hours[23].luf_khz = 7110
    must_upload(tomorrow, hours)
    expect close(evening()).json_at("hours_lost") == `[{"day":"2027-03-02","hour":23}]`
    expect pairs(tomorrow)[23] == "No eligible channel/No alternate"
    expect close(evening_number(2)).json_at("hours_lost") == "[]"

    for day in [day_4, today, yesterday] { must_upload(day, forecast_c().reversed()) }

    daily = SentClosure { first_day: yesterday, last_day: none, start_hour: 23, hours: 2 }
    expect close(daily).json_at("hours_lost")
      == `[{"day":"2027-03-01","hour":0},{"day":"2027-03-01","hour":23},`
        + `{"day":"2027-03-04","hour":0},{"day":"2027-03-04","hour":23},`
        + `{"day":"2027-03-05","hour":0},{"day":"2027-03-05","hour":23},`
        + `{"day":"2027-03-06","hour":0},{"day":"2027-03-06","hour":23},`
        + `{"day":"2027-03-07","hour":0},{"day":"2027-03-07","hour":23}]`
  })
}

test "a closure's reply counts the hours of a plan that's carried over" {
  with_usual_channels(() => {
    must_upload(yesterday, forecast_c())
    expect close(SentClosure { ..endless(7120), hours: 1 }).json_at("hours_lost")
      == `[{"day":"2027-03-01","hour":22},{"day":"2027-03-02","hour":22},`
        + `{"day":"2027-03-03","hour":22}]`
  })
}

test "a closure's reply counts the days after tomorrow that a forecast will be carried over to" {
  with_usual_channels(() => {
    must_upload(today, forecast_c())
    sent = SentClosure { first_day: day_3, last_day: none, start_hour: 5, hours: 1 }
    reply = close(sent)
    expect reply.json_at("hours_lost")
      == `[{"day":"2027-03-03","hour":5},{"day":"2027-03-04","hour":5}]`
    expect has_no_plan(day_3) and has_no_plan(day_4)

    expect lift(reply.int_at("id")).status() == 204
    must_upload(day_4, forecast_a())
    expect close(sent).json_at("hours_lost") == `[{"day":"2027-03-03","hour":5}]`
  })
}

// ## Sending one again

test "a closure that's sent again gets the same reply and changes nothing, so one lifting ends it" {
  with_usual_channels(() => {
    must_upload(today, forecast_c())
    first = close(radar())
    expect first.status() == 201
    expect first.json_at("hours_lost")
      == `[{"day":"2027-03-01","hour":10},{"day":"2027-03-01","hour":11}]`
    (id, sheet) = (first.int_at("id"), sheet_rows(today))

    kill()
    start([])
    again = close(radar())
    expect again.status() == 200 and again.body == first.body
    expect reply_type(again) == "application/json"
    expect listed_ids() == [id] and sheet_rows(today) == sheet

    expect lift(id).status() == 204 and pairs(today) == all_day("7120/No alternate")
    second = must_close(radar())
    other = close(SentClosure { ..radar(), reason: "radar" })
    expect other.status() == 201 and id < second < other.int_at("id")
    expect other.json_at("hours_lost") == "[]"

    // Those hours would now have no channel even without it.
    expect close(radar()).json_at("hours_lost") == "[]"
  })
}

test "a closure that's sent again reports the hours that it costs now, and not when it was made" {
  with_usual_channels(() => {
    must_upload(today, forecast_a())
    first = close(radar())
    expect first.status() == 201 and first.json_at("hours_lost") == "[]"

    must_upload(today, forecast_c())
    second = close(radar())
    expect second.status() == 200 and second.int_at("id") == first.int_at("id")
    expect second.json_at("hours_lost")
      == `[{"day":"2027-03-01","hour":10},{"day":"2027-03-01","hour":11}]`

    must_license(without_7120)
    third = close(radar())
    expect third.status() == 200 and third.int_at("id") == first.int_at("id")
    expect third.json_at("hours_lost") == "[]"
  })
}

test "a closure that differs in any one field is another closure" {
  with_usual_channels(() => {
    for sent in [
      radar(),
      SentClosure { ..radar(), channel_khz: 7100 },
      SentClosure { ..radar(), first_day: yesterday },
      SentClosure { ..radar(), last_day: tomorrow },
      SentClosure { ..radar(), last_day: none },
      SentClosure { ..radar(), start_hour: 11 },
      SentClosure { ..radar(), hours: 3 },
      SentClosure { ..radar(), reason: "Radar " },
    ] {
      _ = must_close(sent)
    }
  })
}

test "two different closures with the same idempotency key are both saved" {
  with_usual_channels(() => {
    client = coordinator().with_header("Idempotency-Key", "retry-0123456789abcdef")
    for sent in [radar(), SentClosure { ..radar(), channel_khz: 7100 }] {
      expect client.post("/closures", json.encode(sent)).status() == 201
    }

    expect listed_ids().size == 2
  })
}

test "twins that are already saved stay, and the oldest answers" {
  with_usual_channels(() => {
    for _ in 0..2 {
      commit([
        "insert into closure values (default, 7120, '2027-03-01', '2027-03-01', 10, 2, 'Radar')",
      ])
    }

    must_upload(today, forecast_c())
    oldest = close(radar())
    expect oldest.status() == 200 and oldest.int_at("id") == 1 and listed_ids() == [1, 2]
    expect oldest.json_at("hours_lost") == "[]"

    expect lift(1).status() == 204
    twin = close(radar())
    expect twin.status() == 200 and twin.int_at("id") == 2 and twin.int_at("hours_lost.size") == 2
  })
}

// ## Lifting

test "lifting one of two closures that overlap leaves the other in force" {
  with_usual_plans(() => {
    first = must_close(evening())
    second = must_close(SentClosure { ..evening(), start_hour: 23, hours: 1 })

    move_clock_to("{today}T10:00:00Z")
    expect lift(first).status() == 204
    expect pairs(tomorrow) == usual_except([23]) and listed_ids() == [second]
    for day in [today, day_3, day_4] { expect pairs(day) == usual_except([]) }
    expect lift(first).status() == 404

    move_clock_to("{today}T11:00:00Z")
    expect lift(second).status() == 204
    for day in days_from_today { expect pairs(day) == usual_except([]) }
    expect days_from_today.map(day => copy built(day)[11..16])
      == ["09:00", "11:00", "10:00", "09:00"]

    kill()
    start([])
    expect listed_ids() == [] and must_close(evening()) > second
  })
}

test "lifting leaves a past plan alone, even for a closure that has run out" {
  with_usual_plans(() => {
    ids = [must_close(evening()), must_close(SentClosure { ..evening(), start_hour: 6 })]
    move_clock(48h)
    record = sheet_rows(tomorrow)
    expect listed_ids() == [ids[0]]
    for id in ids { expect lift(id).status() == 204 }
    expect sheet_rows(tomorrow) == record and pairs(day_3) == usual_except([])
  })
}

// ## On the page

test "a page lists the closures of its own hours, and shows a reason's markup as text" {
  with_usual_plans(() => {
    first = must_close(SentClosure { ..evening(), reason: "<b>Radar</b> & noise" })
    escaped = "&lt;b&gt;Radar&lt;/b&gt; &amp; noise"
    for _ in 0..2 {
      expect shown_closures(tomorrow) == ["7120|22:00, 23:00|{escaped}"]
      expect shown_closures(day_3) == ["7120|00:00, 01:00|{escaped}"]
      for day in [today, day_4] {
        expect not anonymous().get("/plans/{day}").contains("Closures")
      }

      kill()
      start([])
    }

    _ = must_close(SentClosure { ..evening(), start_hour: 23, hours: 1, reason: " Two  spaces\n" })
    expect shown_closures(tomorrow) == ["7120|22:00, 23:00|{escaped}", "7120|23:00| Two  spaces\n"]
    expect lift(first).status() == 204
    expect shown_closures(tomorrow) == ["7120|23:00| Two  spaces\n"] and shown_closures(day_3) == []
  })
}

test "today's page lists a closure of a withdrawn channel, and a past day's lists none" {
  with_usual_plans(() => {
    _ = must_close(SentClosure { first_day: yesterday, last_day: none, start_hour: 23, hours: 2 })
    must_license([3600])
    expect shown_closures(today) == ["7120|00:00, 23:00|Broadcaster"]
    expect anonymous().get("/").contains("Broadcaster") and shown_closures(yesterday) == []

    move_clock(24h)
    expect shown_closures(today) == []
  })
}
