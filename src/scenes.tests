// Helpers for tests that run the real server beside an empty database, on a simulated network.
import json
import keys { FakeKeys }
import server/db { Schema }
import server/scenarios { Reply, TestClient, as_user }
import server/test_db
import ./database
import ./main

pub const admin_token: Str = "the admin's token for tests"

// The test database accepts any client, so its password is empty.
pub fn server_keys() -> FakeKeys {
  FakeKeys.with_keys([("DATABASE_URL", "".bytes), ("ADMIN_TOKEN", admin_token.bytes)])
}

pub fn with_server(scene: fn()) { test_db.run(main.main, database.Migrations.steps, scene) }

pub fn with_token(name: Str, token: Str) -> TestClient {
  as_user(name).with_header("authorization", "Bearer {token}")
}

pub fn admin() -> TestClient { with_token("admin", admin_token) }

pub fn add_volunteer(name: Str) -> TestClient {
  body = json.object().put("name", name).put("role", "volunteer").finish()
  id = admin().post("/accounts", body).int_at("id")
  with_token(name, admin().post("/accounts/{id}/token", "").text_at("token"))
}

// In an empty database, their ids count from 1.
pub fn add_junctions(names: [Str]) {
  for name in names {
    expect admin().post("/junctions", json.object().put("name", name).finish()).status() == 201
  }
}

pub fn add_walkway(from_id: Int, to_id: Int, metres: Str, bearing: Int) {
  walkway =
    "\{\"from_id\":{from_id},\"to_id\":{to_id},\"metres\":{metres},\"from_bearing\":{bearing}}"
  expect admin().post("/walkways", walkway).status() == 201
}
