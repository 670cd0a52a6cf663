// These tests run the real server beside an empty database, on a simulated network and clock.
import json
import keys { FakeKeys }
import server/db { Schema }
import server/scenarios { Reply, TestClient, anonymous, as_user }
import server/test_db

with scenarios

// The test database accepts any client, so its password is empty.
with Keys, KeyChecks = FakeKeys.with_keys([("DATABASE_URL", "".bytes)])

const tokens: List<Str> = ["COORDINATOR_TOKEN=[REDACTED]coordinator"]

fn with_server(scene: fn()) {
  test_db.run(main, database.Migrations.steps, settings: tokens, scene)
}

fn with_token(name: Str) -> TestClient {
  as_user(name).with_header("authorization", "Bearer [REDACTED]{name}")
}

fn coordinator() -> TestClient { with_token("coordinator") }

// ## Channels

fn channels_body(channels: [Int]) -> Text { json.object().put("channels_khz", channels).finish() }

fn put_channels(channels: [Int]) -> Reply {
  coordinator().put("/channels", channels_body(channels))
}

fn listed_channels() -> Text { anonymous().get("/channels").json_at("channels_khz") }

test "the coordinator replaces the channels, and anyone can list them, lowest first" {
  with_server(() => {
    expect listed_channels() == "[]"
    expect put_channels([7100, 3600, 7100]).json_at("channels_khz") == "[3600,7100]"
    expect put_channels([7100, 5357]).status() == 200
    expect listed_channels() == "[5357,7100]"
    expect put_channels([]).status() == 200
    expect listed_channels() == "[]"
  })
}

test "a bad list of channels is refused, and changes nothing" {
  with_server(() => {
    expect put_channels([7100]).status() == 200
    for bad in [0, -3600, 1_000_001] { expect put_channels([3600, bad]).status() == 400 }
    expect put_channels(List.filled_by(1001, i => 3000 + i)).status() == 400
    for body in [`{}`, `{"channels_khz":null}`, `{"channels_khz":[3600.5]}`] {
      expect coordinator().put("/channels", body).status() == 400
    }

    expect listed_channels() == "[7100]"
  })
}

test "only the coordinator changes the channels" {
  with_server(() => {
    expect anonymous().put("/channels", channels_body([3600])).status() == 401
    expect with_token("stranger").put("/channels", channels_body([3600])).status() == 401
    expect listed_channels() == "[]"
  })
}
