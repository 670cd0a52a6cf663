// The "Built" time on the page and the sheet.
import ../main { with_server }
import ./helpers {
  all_day, built, carried_from, day_3, day_4, evening, forecast_a, forecast_b, move_clock_to,
  must_close, must_license, must_upload, pairs, put_channels, steady, today, tomorrow, upload,
  usual_channels, with_usual_channels, yesterday,
}

with main

test "an upload or a change of channels moves the time of each plan that it rebuilds" {
  with_server(() => {
    days = [yesterday, today, tomorrow]
    move_clock_to("{today}T10:00:00Z")
    for day in reverse days { must_upload(day, steady(2000, 9000)) }
    for day in days { expect built(day) == "{today} 10:00:00" }

    move_clock_to("{today}T11:22:33Z")
    must_upload(today, steady(2000, 5000))
    expect built(today) == "{today} 11:22:33"
    for day in [yesterday, tomorrow] { expect built(day) == "{today} 10:00:00" }

    move_clock_to("{today}T13:14:15Z")
    must_license([3600])
    for day in [today, tomorrow] { expect built(day) == "{today} 13:14:15" }
    expect built(yesterday) == "{today} 10:00:00"

    move_clock_to("{today}T14:00:00Z")
    expect upload(today, []).status() == 400 and put_channels([0]).status() == 400
    expect built(today) == "{today} 13:14:15"
  })
}

test "a newer sheet has a later time, even within a second or if the clock is set back" {
  with_server(() => {
    move_clock_to("{today}T10:00:00Z")
    must_upload(today, steady(2000, 9000))
    expect built(today) == "{today} 10:00:00"
    must_license([3600, 7100])
    expect built(today) == "{today} 10:00:01"
    must_upload(today, steady(2000, 5000))
    expect built(today) == "{today} 10:00:02"

    move_clock_to("{today}T09:59:00Z")
    must_license([4000])
    expect built(today) == "{today} 10:00:03"
  })
}

test "a plan that's carried over has its own time, which moves on with each change to it" {
  with_usual_channels(() => {
    move_clock_to("{today}T10:00:00Z")
    must_upload("2027-02-27", forecast_a())
    expect built(today) == "{today} 10:00:00"
    must_upload(yesterday, forecast_b())
    expect built(today) == "{today} 10:00:01"
    must_license([3600, 7120])
    expect built(today) == "{today} 10:00:02"

    _ = must_close(evening())
    expect built(today) == "{today} 10:00:02" and built(tomorrow) == "{today} 10:00:03"
    must_upload(today, forecast_a())
    expect built(today) == "{today} 10:00:03" and built(tomorrow) == "{today} 10:00:04"
    expect built(yesterday) == "{today} 10:00:00"
  })
}

test "a run of uploads doesn't put the time of a past or a later day ahead of the clock" {
  with_server(() => {
    move_clock_to("{today}T10:00:00Z")
    days: List<Str> = ["2027-02-27", yesterday, day_3, day_4, "2027-03-05"]
    for day in days { must_upload(day, forecast_a()) }
    for day in days { expect built(day) == "{today} 10:00:00" }
  })
}

// Returns the days from yesterday to the day after tomorrow to which the change gives a later time.
fn days_rebuilt_by(change: fn()) -> List<Str> {
  days: List<Str> = [yesterday, today, tomorrow, day_3]
  earlier = days.map(day => built(day))
  change()
  var rebuilt = List<Str>()
  for at, day in days {
    expect built(day) >= earlier[at]
    if built(day) > earlier[at] { rebuilt.push(day) }
  }

  rebuilt
}

test "a forecast or a list of channels that's sent again rebuilds its plans from today on" {
  with_usual_channels(() => {
    for day in [yesterday, day_3] { must_upload(day, forecast_a()) }
    expect days_rebuilt_by(() => must_upload(yesterday, forecast_a())) == [today, tomorrow]
    expect days_rebuilt_by(() => must_upload(day_3, forecast_a())) == [day_3]
    expect days_rebuilt_by(() => must_license(usual_channels)) == [today, tomorrow, day_3]

    for day in [yesterday, today, tomorrow, day_3] { expect pairs(day) == all_day("7120/5357") }
    for day in [today, tomorrow] { expect carried_from(day) == yesterday }
  })
}
