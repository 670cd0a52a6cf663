// A scene runs the real server beside its own database, on a simulated network and clock. This file
// starts one, and tests the settings. The other scenes are in scenes/, a file for each subject.
import sql
import server/db { Schema }
import server/scenarios
import server/test_db

with main

const tokens: List<Str> = [
  "COORDINATOR_TOKEN=test-token-of-the-coordinator", "STATION_TOKEN=test-token-of-the-station",
]

pub fn with_settings(others: List<Str>, scene: fn()) {
  test_db.run(main, database.Migrations.steps, settings: tokens + others, scene)
}

pub fn with_server(scene: fn()) { with_settings([], scene) }

// The database has had just its first steps, and then the inserts. The server runs the other steps.
pub fn with_old_database(steps_run: Int, inserts: [Sql], scene: fn()) {
  steps = database.Migrations.steps[..steps_run]
  test_db.run(main, steps, settings: tokens, inserts: inserts, scene)
}

test "the server doesn't start if the station has the coordinator's token" {
  same: List<Str> = [
    "COORDINATOR_TOKEN=one-token-for-both-of-them", "STATION_TOKEN=one-token-for-both-of-them",
  ]
  test_db.run(main, database.Migrations.steps, autostart: false, settings: same, () => {
    result = scenarios.run_command("")
    expect result.exit_code == 2 and result.stderr.contains("same as COORDINATOR_TOKEN")
  })
}

test "a bad or missing setting stops the server before it creates a table" {
  (settings, name): (List<Str>, Str) = each(
    (tokens + ["REBUILD_HOUR=24"], "REBUILD_HOUR"),
    (["COORDINATOR_TOKEN=test-token-of-the-coordinator"], "STATION_TOKEN"),
  )
  test_db.run(main, [], autostart: false, settings: settings, () => {
    result = scenarios.run_command("")
    expect result.exit_code == 2 and result.stderr.contains(name)
    expect test_db.rows("select tablename from pg_tables where schemaname = 'public'") == []
  })
}
