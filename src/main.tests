// These tests run the real server beside an empty database, on a simulated network and clock.
import keys { FakeKeys }
import server/db { Schema }
import server/scenarios { TestClient, anonymous, as_user }
import server/test_db

with scenarios

const secretary_token: Str = "the secretary's token for tests"

// The test database accepts any client, so its password is empty.
with Keys, KeyChecks =
  FakeKeys.with_keys([("DATABASE_URL", "".bytes), ("SECRETARY_TOKEN", secretary_token.bytes)])

fn with_server(scene: fn()) { test_db.run(main, database.Migrations.steps, scene) }

fn with_token(name: Str, token: Str) -> TestClient {
  as_user(name).with_header("authorization", "Bearer {token}")
}

fn secretary() -> TestClient { with_token("secretary", secretary_token) }

// ## Seasons

test "the secretary opens a season, with the usual rules unless it has its own" {
  with_server(() => {
    expect anonymous().post("/seasons", `{"name":"Spring"}`).status() == 401
    expect secretary().post("/seasons", `{"name":"Spring"}`).body
      == `{"id":1,"name":"Spring","percent_to_stand":50,"win_points":3,"draw_points":1}`

    own = secretary().post("/seasons", `{"name":"Fall","percent_to_stand":75,"win_points":2}`)
    expect own.int_at("percent_to_stand") == 75 and own.int_at("win_points") == 2

    expect secretary().post("/seasons", `{"name":"SPRING"}`).text_at("code") == "name_taken"
    for body in [
      `{"name":" "}`,
      `{"name":"A","percent_to_stand":101}`,
      `{"name":"A","draw_points":4}`,
    ] {
      expect secretary().post("/seasons", body).status() == 400
    }
  })
}
