// The nightly rebuild of the next day's plan.
import server/scenarios {
  anonymous, becomes_true, checkpoint, consistently, kill, move_clock, start, wait,
}
import ../main { with_server, with_settings }
import ./helpers {
  all_day, built, carried_from, commit, day_3, day_4, forecast_a, has_no_plan, move_clock_to,
  must_upload, saved_channels, steady, today, tomorrow, upload_varied_day, with_usual_channels,
  yesterday,
}

with main

// This goes around the routes and the database's rules, so that nothing but the nightly job can
// bring it into a plan.
fn license_in_database(khz: Int) {
  commit([
    "alter table channel disable trigger channels_changed",
    "insert into channel values ({khz})",
    "alter table channel enable trigger channels_changed",
  ])
}

test "each night, the next day's plan is rebuilt, and no other" {
  with_server(() => {
    for day in [today, tomorrow, day_3] { must_upload(day, steady(2000, 9000)) }

    license_in_database(7100)

    move_clock(12h + 58m)
    expect consistently(30s, () => saved_channels(tomorrow) == all_day("none"))

    move_clock(2m)
    expect becomes_true(30s, () => saved_channels(tomorrow) == all_day("7100"))
    expect anonymous().get("/plans/{tomorrow}").contains("Built 2027-03-01 22:0")
    for day in [today, day_3] { expect saved_channels(day) == all_day("none") }

    move_clock(24h)
    expect becomes_true(30s, () => saved_channels(day_3) == all_day("7100"))
  })
}

test "a night that the server missed is made up when it starts" {
  with_server(() => {
    must_upload(tomorrow, steady(2000, 9000))
    license_in_database(7100)
    wait(30s)
    kill()
    wait(14h)
    start([])
    expect becomes_true(30s, () => saved_channels(tomorrow) == all_day("7100"))
  })
}

test "at REBUILD_HOUR, a next day with no forecast to go by is logged, and gets no plan" {
  with_settings(["REBUILD_HOUR=10"], () => {
    upload_varied_day("2027-02-26")
    wait(30s)
    since = checkpoint()
    move_clock(1h)
    expect becomes_true(30s, () => since.was_logged("there is no plan for 2027-03-02"))
    expect anonymous().get("/plans/{tomorrow}").status() == 404
  })
}

test "the nightly warning names the day that's carried over from, and midnight moves the days on" {
  with_usual_channels(() => {
    must_upload(yesterday, forecast_a())
    wait(30s)
    since = checkpoint()
    move_clock(13h)
    warning = "warning: {tomorrow} has no forecast, so its plan is carried over from {yesterday}"
    expect becomes_true(30s, () => since.was_logged(warning))
    expect built(tomorrow).starts_with("{today} 22:0") and carried_from(tomorrow) == yesterday

    move_clock_to("{today}T23:59:59Z")
    expect carried_from(today) == yesterday and has_no_plan(day_3)

    move_clock_to("{tomorrow}T00:00:00Z")
    for day in [today, tomorrow, day_3] { expect carried_from(day) == yesterday }

    move_clock_to("{day_3}T00:00:00Z")
    expect carried_from(day_3) == yesterday and has_no_plan(day_4)
  })
}
