// The coordinator replaces the licensed channels.
import json
import ../main { with_server }
import ./helpers {
  all_day, coordinator, listed_channels, must_license, must_upload, put_channels, saved_channels,
  steady, today, tomorrow, usual_channels, with_usual_channels, yesterday,
}

with main

test "the coordinator replaces the channels, and anyone can list them, lowest first" {
  with_server(() => {
    expect listed_channels() == "[]"
    expect put_channels([7100, 3600, 7100]).json_at("channels_khz") == "[3600,7100]"
    must_license([7100, 5357])
    expect listed_channels() == "[5357,7100]"
    must_license([])
    expect listed_channels() == "[]"
  })
}

test "a bad list of channels is refused, and changes nothing" {
  with_server(() => {
    must_license([7100])
    for bad in [0, -3600, 1_000_001] { expect put_channels([3600, bad]).status() == 400 }
    expect put_channels(List.filled_by(1001, i => 3000 + i)).status() == 400
    for body in [`{}`, `{"channels_khz":null}`, `{"channels_khz":[3600.5]}`] {
      expect coordinator().put("/channels", body).status() == 400
    }

    expect listed_channels() == "[7100]"
  })
}

test "a change of channels reaches today's plan and every later one, but not a past one" {
  with_server(() => {
    current_days = [today, tomorrow, "2027-06-01"]
    must_license([3600, 7100])
    must_upload(yesterday, steady(2000, 9000))
    for day in current_days { must_upload(day, steady(2000, 9000)) }

    must_license([3600])
    for day in current_days { expect saved_channels(day) == all_day("3600") }

    must_license([])
    for day in current_days { expect saved_channels(day) == all_day("none") }

    must_license([3600, 7600])
    for day in current_days { expect saved_channels(day) == all_day("7600") }
    expect saved_channels(yesterday) == all_day("7100")
  })
}

test "1,000 channels of the most digits are accepted" {
  with_server(() => {
    channels = List.filled_by(1000, i => 999_001 + i)
    must_license(channels)
    expect listed_channels() == json.encode(channels)
  })
}

test "a channel that's listed twice counts once toward the 1,000" {
  with_server(() => {
    channels = List.filled_by(1000, i => 3000 + i)
    must_license(channels + [3000])
    expect listed_channels() == json.encode(channels)
  })
}

test "a body can have 65,536 bytes, and no more" {
  with_usual_channels(() => {
    body = `{"channels_khz": [7100]}`
    expect coordinator().put("/channels", body.pad_end(65_537)).status() == 413
    expect listed_channels() == json.encode(usual_channels)
    expect coordinator().put("/channels", body.pad_end(65_536)).status() == 200
    expect listed_channels() == "[7100]"
  })
}
