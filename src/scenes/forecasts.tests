// The station uploads a day's forecast.
import server/scenarios { Reply }
import ../main { with_server }
import ./helpers {
  SentHour, all_day, commit, forecast_a, listed_channels, must_license, must_upload, page_rows,
  pairs, put_channels, saved_channels, sheet_lines, sheet_rows, steady, today, tomorrow, upload,
  with_usual_channels, yesterday,
}

with main

test "an upload builds its own day's plan, and a second one replaces it" {
  with_server(() => {
    must_license([3600, 7100])
    for day in [today, tomorrow] { must_upload(day, steady(2000, 9000)) }
    expect saved_channels(today) == all_day("7100")

    must_upload(today, steady(2000, 5000))
    expect saved_channels(today) == all_day("3600")
    expect saved_channels(tomorrow) == all_day("7100")

    must_upload(today, steady(9000, 2000))  // a blackout
    expect saved_channels(today) == all_day("none")
  })
}

test "a bad forecast is refused, and the earlier plan stays" {
  with_server(() => {
    must_license([3600, 7100])
    must_upload(today, steady(2000, 9000))

    others = copy steady(2000, 5000)[..23]
    expect upload(today, others).status() == 400
    for (hour, luf_khz, muf_khz) in [
      (22, 2000, 5000),
      (24, 2000, 5000),
      (23, -1, 5000),
      (23, 2000, 1_000_001),
    ] {
      expect upload(today, others + [SentHour { hour, luf_khz, muf_khz }]).status() == 400
    }

    expect saved_channels(today) == all_day("7100")
  })
}

test "a forecast is for a real day, at most 366 days ahead" {
  with_server(() => {
    expect upload("2027-02-29", steady(2000, 9000)).status() == 404
    expect upload("0000-01-01", steady(2000, 9000)).status() == 404
    must_upload("2027-02-28", steady(2000, 9000))
    must_upload("2028-03-01", steady(2000, 9000))
    expect upload("2028-03-02", steady(2000, 9000)).status() == 400
  })
}

test "the lowest and the highest frequencies are accepted, and shown on the page and the sheet" {
  // Each has a LUF, a MUF, the target, the channel and the alternate.
  cases: List<(Int, Int, Int, Int?, Int?)> = [
    (0, 0, 0, none, none),
    (0, 1_000_000, 850_000, 1_000_000, 1),
    (1_000_000, 1_000_000, 850_000, 1_000_000, none),
    (1_000_000, 0, 0, none, none),
    (0, 999_999, 849_999, 1, none),
  ]

  with_server(() => {
    expect put_channels([1_000_000, 1]).json_at("channels_khz") == "[1,1000000]"
    expect listed_channels() == "[1,1000000]"

    for (luf_khz, muf_khz, target_khz, channel, alternate) in cases {
      must_upload(today, steady(luf_khz, muf_khz))
      window = "{luf_khz}|{target_khz}|{muf_khz}"
      on_page = "{channel.map(khz => "{khz} kHz") else "No eligible channel"}|"
        + (alternate.map(khz => "{khz} kHz") else "No alternate")
      on_sheet = on_page.replace(" kHz", "")
      expect page_rows("/").map(row => row[1..].join("|")) == all_day("{on_page}|{window}")
      expect sheet_rows(today)[1..].map(row => row[2..7].join("|"))
        == all_day("{on_sheet}|{window}")
    }

    // A MUF of 1 needs a higher one in another hour.
    var hours = steady(0, 1)
    hours[23].muf_khz = 100
    must_upload(today, hours)
    expect pairs(today) == all_day("1/No alternate")
    expect page_rows("/")[..23].all(row => row[3..].join("|") == "0|0|1")
    expect sheet_rows(today)[1..24].all(row => row[4..7].join("|") == "0|0|1")
  })
}

// ## Forecasts in megahertz

fn peaking_at_noon(muf_khz: Int) -> List<SentHour> {
  var hours = steady(0, 0)
  hours[12].muf_khz = muf_khz
  hours
}

fn is_refused_as_megahertz(reply: Reply) -> Bool {
  reply.status() == 400 and reply.contains("frequencies are in kilohertz")
}

test "a forecast whose highest MUF is from 1 to 99 is refused, and a blackout isn't" {
  with_usual_channels(() => {
    must_upload(yesterday, forecast_a())
    before = [sheet_rows(today), sheet_rows(tomorrow)]
    for hours in [steady(3, 9), peaking_at_noon(99), peaking_at_noon(1), steady(3000, 9)] {
      expect is_refused_as_megahertz(upload(today, hours))
      expect [sheet_rows(today), sheet_rows(tomorrow)] == before
    }

    for hours in [peaking_at_noon(100), steady(0, 0), steady(3, 0)] {
      must_upload(today, hours)
      expect pairs(today) == all_day("No eligible channel/No alternate")
    }
  })
}

test "a forecast in megahertz that's already saved stays, and is still rebuilt" {
  with_server(() => {
    commit([
      "insert into plan values ('2027-03-01', now())",
      "insert into plan_hour select '2027-03-01', generate_series(0, 23), 3, 9",
    ])
    must_license([7])
    expect sheet_lines(today)[0] == "00:00|7|No alternate|3|7|9"
  })
}
