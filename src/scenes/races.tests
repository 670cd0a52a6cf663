// Requests that overlap, and requests that are cut short by a fault.
import csv
import json
import tasks
import server/scenarios { anonymous, move_clock, set_peer, wait }
import server/test_db
import ../main { with_server }
import ./helpers {
  SentClosure, all_day, carried_from, close, coordinator, day_3, endless, evening, evening_number,
  forecast_a, forecast_b, lift, listed_channels, listed_ids, must_close, must_license, must_upload,
  pairs, plan_a_year_on_7100, put_channels, saved_channels, sheet_lines, sheet_rows, steady, today,
  tomorrow, upload, usual_channels, usual_except, with_usual_channels,
  withdraw_7120_and_close_5357_after_midnight, without_7120, yesterday,
}
import ./model { model_plan }

with main

// ## Changes at once

test "a channel that's withdrawn during two uploads is in neither plan" {
  with_server(() => {
    must_license([3600, 7100])
    statuses = tasks.map_index(3, caller => match caller {
      0 => put_channels([3600]).status()
      1 => upload(today, steady(2000, 9000)).status()
      else => upload(tomorrow, steady(2000, 9000)).status()
    })

    expect statuses == [200, 204, 204]
    for day in [today, tomorrow] { expect saved_channels(day) == all_day("3600") }
  })
}

// This is short, so that it's tried in more orders. Neither write can see the other's new rows.
test "a channel that's closed during a day's first upload is closed in its plan" {
  set_time_limit(2m)
  with_usual_channels(() => {
    statuses = simulate(only: [], () => tasks.map_index(2, caller => {
      if caller == 0 { close(evening()).status() } else { upload(tomorrow, forecast_a()).status() }
    }))

    expect statuses == [201, 204] and saved_channels(tomorrow)[21..] == ["7120", "7100", "7100"]
  })
}

test "a closure, a lifting, an upload and a change of channels can all happen at once" {
  set_time_limit(2m)
  with_usual_channels(() => {
    must_upload(tomorrow, forecast_a())
    id = must_close(SentClosure { ..evening(), start_hour: 6 })

    replies = simulate(only: [], () => tasks.map_index(4, caller => match caller {
      0 => close(evening())
      1 => lift(id)
      2 => upload(day_3, forecast_a())
      else => put_channels(usual_channels + [7090])
    }))

    expect replies.map(reply => reply.status()) == [201, 204, 204, 200]
    expect pairs(tomorrow) == usual_except([22, 23]) and pairs(day_3) == usual_except([0, 1])
    expect listed_ids() == [replies[0].int_at("id")]
  })
}

// Neither write can see the other's new rows.
test "a day's first upload isn't replaced by the day before's, even if they arrive at once" {
  set_time_limit(2m)
  with_usual_channels(() => {
    _ = simulate(only: [], () => tasks.map_index(2, caller => {
      if caller == 0 {
        must_upload(yesterday, forecast_a())
      } else {
        must_upload(today, forecast_b())
      }
    }))

    expect pairs(today) == all_day("5357/3600") and carried_from(today) == ""
    expect carried_from(tomorrow) == today
  })
}

test "there can be 200 current closures, even if several race for the last place" {
  set_time_limit(2m)
  with_usual_channels(() => {
    var ids: List<Int> = [must_close(SentClosure { first_day: today, last_day: today, hours: 2 })]
    for number in 1..199 { ids.push(must_close(evening_number(number))) }
    expect listed_ids() == ids

    expect tasks.map_index(3, at => close(evening_number(199 + at)).status()).sorted()
      == [201, 400, 400]
    expect close(evening()).contains("more than 200 current")
    expect listed_ids().size == 200

    // One that has run out doesn't count.
    move_clock(24h)
    expect close(evening()).status() == 201 and close(evening_number(0)).status() == 400
  })
}

test "a closure that's sent eight times at once is saved once, and is known even at the limit" {
  set_time_limit(2m)
  with_usual_channels(() => {
    replies = tasks.map_index(8, _ => close(endless(7120)))
    [id] = listed_ids() else panic("there isn't just one closure")
    expect replies.map(reply => reply.status()).sorted() == List.filled(7, 200) + [201]
    expect replies.all(reply => reply.int_at("id") == id)

    with_null = json.encode(SentClosure { ..endless(7120), last_day: "x" }).replace(`"x"`, "null")
    expect coordinator().post("/closures", with_null).status() == 200

    for n in 0..199 { _ = must_close(evening_number(n)) }

    for channels in [usual_channels, without_7120] {
      must_license(channels)
      again = close(endless(7120))
      expect again.status() == 200 and again.int_at("id") == id
      expect close(endless(7100)).status() == 400
    }
  })
}

// ## A reader amid changes

test "a reader gets one whole plan while the channels change twice and a forecast arrives" {
  set_time_limit(2m)
  lists: List<List<Int>> = [[70, 150], [80, 160], [90, 170]]
  forecasts = [steady(20, 100), steady(20, 200)]
  with_server(() => {
    must_license([70, 150])
    must_upload(today, forecasts[0])

    replies = simulate(only: [], () => tasks.map_index(4, caller => match caller {
      0 => put_channels([80, 160])
      1 => put_channels([90, 170])
      2 => upload(today, forecasts[1])
      else => anonymous().get("/plans/{today}/sheet.csv")
    }))

    expect replies.map(reply => reply.status()) == [200, 200, 204, 200]
    seen = csv.rows(replies[3].body, ',')[1..].map(row => row[1..7].join("|"))
    expect lists.any(list => forecasts.any(hours => seen == model_plan(list, hours)))

    // One list wins whole, and the plan follows it and the new forecast.
    listed = listed_channels()
    expect listed == "[80,160]" or listed == "[90,170]"
    expect sheet_lines(today)
      == model_plan(lists[if listed == "[80,160]" { 1 } else { 2 }], forecasts[1])
  })
}

test "if two days' forecasts arrive at once, the later day's wins, and a reader gets a whole plan" {
  set_time_limit(2m)
  with_usual_channels(() => {
    must_upload("2027-02-27", steady(3000, 4000))
    replies = simulate(only: [], () => tasks.map_index(3, caller => match caller {
      0 => upload(yesterday, forecast_a())
      1 => upload(today, forecast_b())
      else => anonymous().get("/plans/{tomorrow}/sheet.csv")
    }))

    expect replies.map(reply => reply.status()) == [204, 204, 200]
    seen = csv.rows(replies[2].body, ',')[1..].map(row => "{row[2]} {row[8]}")
    whole: List<Text> = ["3600 2027-02-27", "7120 {yesterday}", "5357 {today}"]
    expect whole.any(line => seen == all_day(line))

    for day in [today, tomorrow] { expect pairs(day) == all_day("5357/3600") }
    expect carried_from(today) == "" and carried_from(tomorrow) == today
  })
}

test "changes that come at once as the clock is set back all go through, and a reader isn't misled" {
  set_time_limit(2m)
  with_usual_channels(() => {
    withdraw_7120_and_close_5357_after_midnight()
    move_clock(-1h)
    replies = simulate(only: [], () => tasks.map_index(3, caller => match caller {
      0 => close(SentClosure { ..evening(), channel_khz: 3600, start_hour: 6 })
      1 => upload(day_3, forecast_b())
      else => anonymous().get("/plans/{today}/sheet.csv")
    }))

    expect replies[0].status() == 201 and replies[1].status() == 204
    expect pairs(today) == all_day("7100/3600")
    expect replies[2].status() == 503 or csv.rows(replies[2].body, ',') == sheet_rows(today)
  })
}

// ## A long change amid uploads

test "a channel is withdrawn from a year of plans in a distant database, while the station uploads" {
  set_time_limit(2m)
  with_server(() => {
    plan_a_year_on_7100()
    set_peer("sql", :slow(10ms))
    _ = tasks.map_index(2, caller => if caller == 0 {
      must_license([3600])
    } else {
      for date in 10..=30 {
        must_upload("2028-01-{date}", steady(2000, 9500))
        wait(1s)
      }
    })

    expect test_db.rows("select distinct channel_khz from plan_hour") == [[some("3600")]]
  })
}

test "a year's closure is made and lifted in a distant database, while the station uploads" {
  set_time_limit(2m)
  with_server(() => {
    plan_a_year_on_7100()
    set_peer("sql", :slow(10ms))
    _ = tasks.map_index(2, caller => if caller == 0 {
      id = must_close(endless(7100))
      _ = must_close(SentClosure { ..endless(7100), start_hour: 0, hours: 1 })
      expect lift(id).status() == 204
    } else {
      for date in 10..=30 {
        must_upload("2028-01-{date}", steady(2000, 9500))
        wait(1s)
      }
    })

    expect test_db.rows("select distinct concat(hour = 0, channel_khz) from plan_hour order by 1")
      == [[some("f7100")], [some("t3600")]]
  })
}

// ## Crashes and lost replies

// Each pair of a saved list and a saved MUF has its own channel, so a stale or torn plan shows.
test "whatever fails, the plan agrees with the channels and the forecast that were saved" {
  set_time_limit(5m)
  with_server(() => {
    must_license([3600, 7100])
    must_upload(today, steady(2000, 9000))

    replies = simulate(() => tasks.map_index(2, caller => {
      if caller == 0 { put_channels([4000, 7600]) } else { upload(today, steady(2000, 5000)) }
    }))

    // A write whose client was cut off may still be running, so one statement reads everything.
    saved = test_db.rows("""
      select concat_ws(' ', (select array_agg(khz order by khz) from channel), muf_khz, channel_khz)
      from plan_hour
      """)
      .map(row => row[0] else panic("concat_ws is never null"))

    (has_new_channels, has_new_forecast) =
      (saved[0].contains("4000,7600"), saved[0].contains("5000"))
    if replies[0].end is :status(200) { expect has_new_channels }
    if replies[1].end is :status(204) { expect has_new_forecast }

    // These are today's hours, and those of the three days that it's carried over to.
    expect saved == List.filled(4 * 24, match (has_new_channels, has_new_forecast) {
      (false, false) => `{3600,7100} 9000 7100`
      (false, true) => `{3600,7100} 5000 3600`
      (true, false) => `{4000,7600} 9000 7600`
      (true, true) => `{4000,7600} 5000 4000`
    })
  })
}

test "whatever fails, a closure is saved or lifted along with its plans, and at most once" {
  set_time_limit(5m)
  is_lifting = each(false, true)
  with_usual_channels(() => {
    must_upload(tomorrow, forecast_a())
    if is_lifting { expect must_close(evening()) == 1 }
    reply = simulate(() => if is_lifting { lift(1) } else { close(evening()) })

    // A write whose client was cut off may still be running, so one statement reads everything.
    // Hours 0 and 1 are those of the next day, which is carried over.
    saved = test_db.rows("""
      select concat((select count(*) from closure), array(select hour from plan_hour where channel_khz <> 7120 order by hour))
      """)[0][0]
      else panic("concat is never null")
    expect saved == `0{}` or saved == `1{0,1,22,23}`
    if reply.end is :status(201) { expect saved == `1{0,1,22,23}` }
    if reply.end is :status(204) { expect saved == `0{}` }
  })
}
