// Who may change what.
import tasks
import server/scenarios { Reply, TestClient, anonymous, checkpoint, kill, start }
import server/test_db
import ../main { with_server }
import ./helpers {
  all_sheets, channels_body, coordinator, endless, evening, every_request, forecast_body, lift,
  listed_channels, listed_closures, listed_ids, must_close, must_license, saved_channels,
  sheet_rows, station, steady, today, upload_varied_day, with_token, with_usual_plans,
}

with main

test "only the coordinator changes the channels" {
  with_server(() => {
    expect anonymous().put("/channels", channels_body([3600])).status() == 401
    expect with_token("stranger").put("/channels", channels_body([3600])).status() == 401
    expect station().put("/channels", channels_body([3600])).status() == 403
    expect listed_channels() == "[]"
  })
}

test "only the station uploads forecasts" {
  with_server(() => {
    body = forecast_body(steady(2000, 9000))
    expect anonymous().put("/forecasts/{today}", body).status() == 401
    expect with_token("stranger").put("/forecasts/{today}", body).status() == 401
    expect coordinator().put("/forecasts/{today}", body).status() == 403
    expect saved_channels(today).is_empty()
  })
}

test "only the coordinator lifts a closure, and only one that's there" {
  with_usual_plans(() => {
    id = must_close(evening())
    before = all_sheets()
    expect anonymous().delete("/closures/{id}").status() == 401
    expect station().delete("/closures/{id}").status() == 403
    for unknown in ["2", "0", "-1", "9223372036854775807", "99999999999999999999", "soon"] {
      expect coordinator().delete("/closures/{unknown}").status() == 404
    }

    expect all_sheets() == before and listed_ids() == [id]
    expect tasks.map_index(2, _ => lift(id).status()).sorted() == [204, 404]
  })
}

// ## Every route

fn call_every_route(client: TestClient) -> List<Reply> {
  every_request().map(((method, path, body)) => client.call(method, path, body))
}

fn saved_forecasts() -> List<List<Text?>> {
  test_db.rows("select day, hour, luf_khz, muf_khz from plan_hour order by day, hour")
}

test "by no route does a stranger change anything, or either writer change the other's data" {
  with_server(() => {
    upload_varied_day(today)
    expect must_close(endless(3600)) == 1
    (channels, forecasts, sheet) = (listed_channels(), saved_forecasts(), sheet_rows(today))

    // The last two have a real token that's cut short, or that has more after it.
    for stranger in [
      anonymous(),
      with_token("stranger"),
      with_token("statio"),
      with_token("coordinators"),
    ] {
      _ = call_every_route(stranger)
      expect (listed_channels(), saved_forecasts(), sheet_rows(today))
        == (channels, forecasts, sheet)
      expect listed_ids() == [1]
    }

    _ = call_every_route(coordinator())
    expect listed_channels() == "[4000]" and saved_forecasts() == forecasts

    must_license([3600])
    closures = listed_closures()
    _ = call_every_route(station())
    expect listed_channels() == "[3600]" and saved_forecasts() != forecasts
    expect listed_closures() == closures
  })
}

test "no reply, log line or statement has a token in it" {
  with_server(() => {
    upload_varied_day(today)
    kill()
    since = checkpoint()
    start([])

    for client in [anonymous(), with_token("stranger"), coordinator(), station()] {
      expect call_every_route(client).all(reply => not reply.contains("test-token"))
    }

    expect since.places_reached("test-token").is_empty()
  })
}
