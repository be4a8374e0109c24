// Helpers for tests that run the real server beside an empty database, on a simulated network and
// clock.
import json
import keys { FakeKeys }
import server/db { Schema }
import server/scenarios { Reply, TestClient, as_user }
import server/test_db
import ./database
import ./main

const secretary_token: Str = "the secretary's token for tests"

// The test database accepts any client, so its password is empty.
pub fn fake_keys() -> FakeKeys {
  FakeKeys.with_keys([("DATABASE_URL", "".bytes), ("SECRETARY_TOKEN", secretary_token.bytes)])
}

pub fn with_server(scene: fn()) { test_db.run(main.main, database.Migrations.steps, scene) }

fn with_token(name: Str, token: Str) -> TestClient {
  as_user(name).with_header("authorization", "Bearer {token}")
}

pub fn secretary() -> TestClient { with_token("secretary", secretary_token) }

pub data Person { id: Int, client: TestClient }

pub fn add_person(name: Str, role: Str) -> Person {
  body = json.object().put("name", name).put("role", role).finish()
  id = secretary().post("/accounts", body).int_at("id")
  token = secretary().post("/accounts/{id}/token", "").text_at("token")
  Person { id, client: with_token(name, token) }
}

pub fn add_season(name: Str) -> Int {
  secretary().post("/seasons", json.object().put("name", name).finish()).int_at("id")
}

pub fn enter_team(season: Int, name: Str, captain: Person) -> Reply {
  body = json.object().put("name", name).put("captain_id", captain.id).finish()
  secretary().post("/seasons/{season}/teams", body)
}

pub fn register(by: TestClient, team: Int, name: Str, shirt: Int) -> Reply {
  by.post("/teams/{team}/players", json.object().put("name", name).put("shirt", shirt).finish())
}
