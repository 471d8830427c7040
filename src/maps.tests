// The maps that the example tests share. In an empty database, each kind of id counts from 1.
import json
import ./client { ArrowIds, add_post, arrow }
import ./scenes { add_junctions, add_volunteer, add_walkway, admin }

pub fn add_destination(name: Str, junction_id: Int) {
  destination = json.object().put("name", name).put("junction_id", junction_id)
  expect admin().post("/destinations", destination.finish()).status() == 201
}

// The station, 1, is the only start, and `names` follow it. Each walkway is its ends, its metres
// and its bearing.
pub fn add_streets(names: [Str], walkways: [(Int, Int, Str, Int)]) {
  expect admin().post("/junctions", `{"name":"Station","is_start":true}`).status() == 201
  add_junctions(names)
  for (from_id, to_id, metres, bearing) in walkways { add_walkway(from_id, to_id, metres, bearing) }
}

// The same, with one destination, which is at the last of `names`.
pub fn add_town(names: [Str], walkways: [(Int, Int, Str, Int)]) {
  add_streets(names, walkways)
  add_destination(names[names.size - 1], names.size + 1)
}

pub fn metres_from_station(destination_id: Int = 1) -> Text {
  admin().get("/destinations/{destination_id}/trails/1").json_at("trail.metres")
}

// ## The old town

// The numbers in brackets are the walkways. Visitors start at the station. Destination 1 is the
// castle, and 2 is the quay. There are no posts.
//
//                  6 Park ---(6)--- 5 Castle
//                     |                |
//                    (5)              (4)
//                     |                |
// 1 Station --(1)-- 2 Market --(2)-- 3 Bridge --(3)-- 4 Quay
pub fn add_old_town() {
  expect admin().post("/junctions", `{"name":"Station","is_start":true}`).status() == 201
  add_junctions(["Market", "Bridge", "Quay", "Castle", "Park"])
  for walkway in [
    `{"from_id":1,"to_id":2,"metres":100.1,"from_bearing":90}`,
    `{"from_id":2,"to_id":3,"metres":200.2,"from_bearing":90}`,
    `{"from_id":4,"to_id":3,"metres":50,"from_bearing":270}`,
    `{"from_id":3,"to_id":5,"metres":80.05,"from_bearing":0}`,
    `{"from_id":2,"to_id":6,"metres":300,"from_bearing":0}`,
    `{"from_id":6,"to_id":5,"metres":400,"from_bearing":90}`,
  ] {
    expect admin().post("/walkways", walkway).status() == 201
  }

  add_destination("Castle", 5)
  add_destination("Quay", 4)
}

// ## The castle hill

// Visitors start at the station. Destination 1 is the keep, 2 is the museum, which is at the
// castle, and 3 is the ferry, at the pier. There are no posts. With `keep_at: castle`, the keep and
// the museum each need just one arm, at the bridge.
//
//                  6 Park
//                     |
//                    (5)
//                     |
//                  5 Castle --(6)-- 7 Keep
//                     |
//                    (3)
//                     |
// 1 Station --(1)-- 2 Bridge --(2)-- 3 Quay --(4)-- 4 Pier
pub fn add_castle_hill(keep_at: Int = 7) {
  add_streets(
    ["Bridge", "Quay", "Pier", "Castle", "Park", "Keep"],
    [
      (1, 2, "300.3", 90),
      (2, 3, "50", 90),
      (2, 5, "80.05", 0),
      (3, 4, "40", 90),
      (5, 6, "60", 0),
      (5, 7, "40", 90),
    ],
  )
  add_destination("Keep", keep_at)
  add_destination("Museum", castle)
  add_destination("Ferry", 4)
}

pub const bridge = 2
pub const castle = 5

// Each of these points the right way.
pub const keep_first = ArrowIds { junction_id: bridge, destination_id: 1, walkway_id: 3 }
pub const keep_second = ArrowIds { junction_id: castle, destination_id: 1, walkway_id: 6 }
pub const for_museum = ArrowIds { junction_id: bridge, destination_id: 2, walkway_id: 3 }
pub const for_ferry = ArrowIds { junction_id: bridge, destination_id: 3, walkway_id: 2 }
pub const ferry_at_castle = ArrowIds { junction_id: castle, destination_id: 3, walkway_id: 3 }

// The bridge's post has just this arm, which report 1 says is missing.
pub fn add_reported_arm(arm: ArrowIds, capacity: Int) {
  add_post(bridge, capacity, [arm])
  expect add_volunteer("ann").post("/reports", `{"arm_id":1}`).status() == 201
}

// The `rescued` of a reply that rescues just the station, for a destination at the castle.
pub fn station_rescued_for(destination_id: Int) -> Text {
  "[\{\"destination_id\":{destination_id},\"start_id\":1,\"metres\":380.35,\"shortest_metres\":380.35}]"
}

// ## Circles

// The arms at the bridge, 2, the market, 3, and the church, 4, lead round in a circle.
pub fn add_circle() {
  add_town(
    ["Bridge", "Market", "Church", "Castle"],
    [(1, 2, "100", 90), (2, 3, "30", 90), (3, 4, "40", 0), (4, 2, "50", 217), (4, 5, "60", 90)],
  )
  for junction_id in 2..=4 {
    add_post(junction_id, 1, [arrow(junction_id, 1, junction_id)])
  }
}

// People on this street keep straight on past 2 and 3, and either end bends round to the tower. So
// an arm at 2 may point to 3, or one at 3 to 2, but together they would make a circle.
pub fn add_street_with_tower() {
  add_junctions(["West", "Inn", "Bank", "East", "Tower"])
  for (from, bearing, to) in [(1, 90, 2), (2, 90, 3), (3, 90, 4), (1, 45, 5), (4, 315, 5)] {
    add_walkway(from, to, "10", bearing)
  }

  add_destination("Tower", 5)
  for junction_id in [2, 3] { add_post(junction_id, 1) }
}
