// Helpers for tests that run the real server beside an empty database, on a simulated network.
import json
import keys { FakeKeys }
import server/db { Schema }
import server/scenarios { Reply, TestClient, as_user }
import server/test_db
import ./database
import ./main

pub const admin_token: Str = "the admin's token for tests"

// The test database accepts any client, so its password is empty.
pub fn server_keys() -> FakeKeys {
  FakeKeys.with_keys([("DATABASE_URL", "".bytes), ("ADMIN_TOKEN", admin_token.bytes)])
}

pub fn with_server(scene: fn()) { test_db.run(main.main, database.Migrations.steps, scene) }

pub fn with_token(name: Str, token: Str) -> TestClient {
  as_user(name).with_header("authorization", "Bearer {token}")
}

pub fn admin() -> TestClient { with_token("admin", admin_token) }

pub fn add_volunteer(name: Str) -> TestClient {
  body = json.object().put("name", name).put("role", "volunteer").finish()
  id = admin().post("/accounts", body).int_at("id")
  with_token(name, admin().post("/accounts/{id}/token", "").text_at("token"))
}

// In an empty database, their ids count from 1.
pub fn add_junctions(names: [Str]) {
  for name in names {
    expect admin().post("/junctions", json.object().put("name", name).finish()).status() == 201
  }
}

pub fn add_walkway(from_id: Int, to_id: Int, metres: Str, bearing: Int) {
  walkway =
    "\{\"from_id\":{from_id},\"to_id\":{to_id},\"metres\":{metres},\"from_bearing\":{bearing}}"
  expect admin().post("/walkways", walkway).status() == 201
}

// The numbers in brackets are the walkways. Visitors start at the station. Destination 1 is the
// castle, and 2 is the quay. There are no posts.
//
//                  6 Park ---(6)--- 5 Castle
//                     |                |
//                    (5)              (4)
//                     |                |
// 1 Station --(1)-- 2 Market --(2)-- 3 Bridge --(3)-- 4 Quay
pub fn add_old_town() {
  expect admin().post("/junctions", `{"name":"Station","is_start":true}`).status() == 201
  add_junctions(["Market", "Bridge", "Quay", "Castle", "Park"])
  for walkway in [
    `{"from_id":1,"to_id":2,"metres":100.1,"from_bearing":90}`,
    `{"from_id":2,"to_id":3,"metres":200.2,"from_bearing":90}`,
    `{"from_id":4,"to_id":3,"metres":50,"from_bearing":270}`,
    `{"from_id":3,"to_id":5,"metres":80.05,"from_bearing":0}`,
    `{"from_id":2,"to_id":6,"metres":300,"from_bearing":0}`,
    `{"from_id":6,"to_id":5,"metres":400,"from_bearing":90}`,
  ] {
    expect admin().post("/walkways", walkway).status() == 201
  }

  expect admin().post("/destinations", `{"name":"Castle","junction_id":5}`).status() == 201
  expect admin().post("/destinations", `{"name":"Quay","junction_id":4}`).status() == 201
}

// Visitors start at the station. Destination 1 is the keep, 2 is the museum, which is at the
// castle, and 3 is the ferry, at the pier. There are no posts.
//
//                  6 Park
//                     |
//                    (5)
//                     |
//                  5 Castle --(6)-- 7 Keep
//                     |
//                    (3)
//                     |
// 1 Station --(1)-- 2 Bridge --(2)-- 3 Quay --(4)-- 4 Pier
pub fn add_castle_hill() {
  expect admin().post("/junctions", `{"name":"Station","is_start":true}`).status() == 201
  add_junctions(["Bridge", "Quay", "Pier", "Castle", "Park", "Keep"])
  add_walkway(1, 2, "300.3", 90)
  add_walkway(2, 3, "50", 90)
  add_walkway(2, 5, "80.05", 0)
  add_walkway(3, 4, "40", 90)
  add_walkway(5, 6, "60", 0)
  add_walkway(5, 7, "40", 90)
  for (name, junction_id) in [("Keep", 7), ("Museum", 5), ("Ferry", 4)] {
    destination = json.object().put("name", name).put("junction_id", junction_id)
    expect admin().post("/destinations", destination.finish()).status() == 201
  }
}

pub fn arm_json(junction_id: Int, destination_id: Int, walkway_id: Int) -> Text {
  json.object()
    .put("junction_id", junction_id)
    .put("destination_id", destination_id)
    .put("walkway_id", walkway_id)
    .finish()
}
