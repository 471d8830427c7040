import keys
import tasks
import server/scenarios { Reply }
import ./client { arrow, is_refused, record_arm, record_post, rescues }
import ./maps { add_old_town, add_street_with_tower, add_town, metres_from_station }
import ./scenes { add_volunteer, add_walkway, admin, arm_json, server_keys, with_server }

with scenarios
with Keys, keys.KeyChecks = server_keys()

fn accept_arms(list: Str) -> Reply { admin().post("/proposal/accept", "\{\"arms\":{list}}") }

const nothing_to_do: Str = `{"arms":[],"turns":[],"posts":[],"rescued":[],"is_best_possible":true}`

fn arm_count() -> Int { admin().get("/arms").int_at("items.size") }

test "a proposal rescues the station by the short way, and staff accept it" {
  with_server(() => {
    add_old_town()
    expect admin().get("/proposal").body == nothing_to_do

    for junction_id in [2, 3] { _ = client.record_post(junction_id, 1) }
    proposal = admin().get("/proposal")
    expect proposal.json_at("arms") == "[{arm_json(3, 1, 4)}]"
    expect proposal.json_at("rescued")
      == `[{"destination_id":1,"start_id":1,"metres":380.35,"shortest_metres":380.35}]`
    expect admin().get("/proposal?destination_id=2").int_at("arms.size") == 0
    expect arm_count() == 0

    accepted = accept_arms(proposal.json_at("arms"))
    expect accepted.status() == 201 and accepted.json_at("rescued") == proposal.json_at("rescued")
    expect admin().get("/survey").int_at("destinations.0.stops") == 0
    expect admin().get("/proposal").int_at("arms.size") == 0
  })
}

test "a proposal goes round a post that another destination has filled" {
  with_server(() => {
    add_old_town()
    for junction_id in [2, 3] { _ = client.record_post(junction_id, 1) }
    _ = record_arm(arrow(3, 2, 3))
    expect admin().get("/proposal?destination_id=1").json_at("arms") == "[{arm_json(2, 1, 5)}]"
  })
}

test "arms that would do harm are refused, and none of them is saved" {
  with_server(() => {
    add_old_town()
    for junction_id in [2, 3] { _ = client.record_post(junction_id, 1) }
    good = arm_json(3, 1, 4)
    expect accept_arms("[{good},{arm_json(3, 2, 3)}]").contains("overfills_post")
    expect accept_arms("[{good},{arm_json(2, 2, 5)}]").contains("breaks_trail")
    expect accept_arms("[{arm_json(2, 1, 2)}]").contains("leads_nowhere")
    expect accept_arms("[{good},{good}]").contains("already_signed")
    expect accept_arms("[{good},{arm_json(9, 1, 4)}]").status() == 404
    expect accept_arms("[]").status() == 400 and arm_count() == 0
  })
}

test "when staff race to accept arms that are only safe apart, one is refused" {
  with_server(() => {
    add_street_with_tower()
    statuses = simulate(only: [], () => {
      tasks.map_index(2, i => accept_arms("[{arm_json(2 + i, 1, 2)}]").status())
    })

    expect statuses.sorted() == [201, 409] and arm_count() == 1
  })
}

test "proposals are for staff, and have from 1 to 100 arms" {
  with_server(() => {
    expect add_volunteer("ann").get("/proposal").status() == 403
    expect admin().get("/proposal?max_arms=0").status() == 400
    expect admin().get("/proposal?max_arms=101").status() == 400
    expect admin().get("/proposal?destination_id=1").status() == 404
  })
}

test "when one accepts arms as another takes a post's last place, the loser saves nothing" {
  with_server(() => {
    add_old_town()
    for junction_id in [2, 3] { _ = client.record_post(junction_id, 1) }
    statuses = simulate(only: [], () => tasks.map_index(2, i => {
      if i == 0 { return record_arm(arrow(3, 2, 3)).status() }
      accept_arms("[{arm_json(2, 1, 2)},{arm_json(3, 1, 4)}]").status()
    }))

    expect statuses.sorted() == [201, 409] and arm_count() == if statuses[0] == 201 { 1 } else { 2 }
  })
}

test "a proposed arm is refused once its destination has moved to that very junction" {
  with_server(() => {
    add_old_town()
    _ = client.record_post(3, 1)
    proposed = admin().get("/proposal").json_at("arms")
    expect proposed == "[{arm_json(3, 1, 4)}]"

    expect admin().put("/destinations/1", `{"name":"Castle","junction_id":3}`).status() == 200
    refused = accept_arms(proposed)
    expect refused.status() == 409 and refused.contains("leads_nowhere") and arm_count() == 0
  })
}

// From the station, 1, people keep straight on over the bridge, 2, to the castle, 3, which is 200
// m. Walkway 3 leaves the bridge for the park, 4, and the way on from there leads to the castle
// too.
fn add_town_with_park(is_station_marked: Bool, to_park: Str, from_park: Str) {
  station = json.object().put("name", "Station").put("is_start", is_station_marked)
  expect admin().post("/junctions", station.finish()).status() == 201
  scenes.add_junctions(["Bridge", "Castle", "Park"])
  add_walkway(1, 2, "100", 90)
  add_walkway(2, 3, "100", 90)
  add_walkway(2, 4, to_park, 0)
  add_walkway(4, 3, from_park, 135)
  expect admin().post("/destinations", `{"name":"Castle","junction_id":3}`).status() == 201
  _ = client.record_post(2, 1)
}

test "an arm that lengthens a working trail isn't accepted, but can be recorded by itself" {
  with_server(() => {
    add_town_with_park(is_station_marked: true, "2000", "2000")
    refused = accept_arms("[{arm_json(2, 1, 3)}]")
    expect refused.status() == 409 and refused.contains("lengthens_trail")
    expect arm_count() == 0 and metres_from_station() == "200.00"
    expect record_arm(arrow(2, 1, 3)).status() == 201 and metres_from_station() == "4100.00"
  })
}

test "a centimetre more from any junction is refused, and an equal or shorter walk isn't" {
  (from_park, status) = each(("50.01", 409), ("50", 201), ("49.99", 201))
  with_server(() => {
    add_town_with_park(is_station_marked: false, "50", from_park)
    reply = accept_arms("[{arm_json(2, 1, 3)}]")
    expect reply.status() == status and reply.contains("lengthens_trail") == (status == 409)
  })
}

// From the station, 1, people keep straight on over the bridge, 2, to the quay, 3. Walkway 3 turns
// off to the castle, 4. Destination 1 is the castle, and 2 is the quay. The bridge's post is filled
// by one arm, which report 1 says is missing.
fn add_town_with_reported_arm(destination_id: Int, walkway_id: Int) {
  expect admin().post("/junctions", `{"name":"Station","is_start":true}`).status() == 201
  scenes.add_junctions(["Bridge", "Quay", "Castle"])
  add_walkway(1, 2, "300.3", 90)
  add_walkway(2, 3, "50", 90)
  add_walkway(2, 4, "80.05", 0)
  expect admin().post("/destinations", `{"name":"Castle","junction_id":4}`).status() == 201
  expect admin().post("/destinations", `{"name":"Quay","junction_id":3}`).status() == 201
  _ = client.record_post(2, 1)
  expect record_arm(arrow(2, destination_id, walkway_id)).status() == 201
  expect add_volunteer("ann").post("/reports", `{"arm_id":1}`).status() == 201
}

// Only a proposal that trusts the report has the castle's arm, which is refused with `code` until
// the report is confirmed.
fn expect_arm_waits_for_report(query: Str, code: Str) {
  castle_arm = "[{arm_json(2, 1, 3)}]"
  expect admin().get("/proposal?{query}").json_at("arms") == "[]"
  expect admin().get("/proposal?trust_reports=false&{query}").json_at("arms") == "[]"

  trusting = admin().get("/proposal?trust_reports=true&{query}")
  expect trusting.json_at("arms") == castle_arm
  expect trusting.json_at("rescued")
    == `[{"destination_id":1,"start_id":1,"metres":380.35,"shortest_metres":380.35}]`
  expect admin().get("/reports").text_at("items.0.status") == "open" and arm_count() == 1

  refused = accept_arms(castle_arm)
  expect refused.status() == 409 and refused.contains(code)
  expect admin().post("/reports/1/confirm", "").status() == 204
  expect accept_arms(castle_arm).status() == 201
}

test "a proposal that trusts reports replaces an arm that's reported missing" {
  with_server(() => {
    add_town_with_reported_arm(1, 3)
    expect_arm_waits_for_report("max_arms=10", "already_signed")
  })
}

test "a reported arm's place is free, even if it's for a destination that wasn't asked about" {
  with_server(() => {
    add_town_with_reported_arm(2, 2)
    expect_arm_waits_for_report("destination_id=1", "overfills_post")
  })
}

test "a dismissed report changes no proposal" {
  with_server(() => {
    add_town_with_reported_arm(1, 3)
    expect admin().post("/reports/1/dismiss", "").status() == 204
    expect admin().get("/proposal").json_at("arms") == "[]"
    expect admin().get("/proposal?trust_reports=true").json_at("arms") == "[]"
  })
}

test "a bad trust_reports is refused as it is on the survey" {
  with_server(() => {
    for value in ["maybe", "2", ""] {
      refused = admin().get("/proposal?trust_reports={value}")
      expect refused.status() == 400
      expect refused.body == admin().get("/survey?trust_reports={value}").body
    }
  })
}

// ## Turns and new posts

// A post for one arm, and that arm, which is for the castle.
fn add_full_post(junction_id: Int, walkway_id: Int) {
  _ = client.record_post(junction_id, 1)
  expect record_arm(arrow(junction_id, 1, walkway_id)).status() == 201
}

// Walkway 2 goes straight on from the bridge, 2, to the quay, and walkway 3 turns off to the
// castle.
fn add_fork() {
  add_town(
    ["Bridge", "Quay", "Castle"],
    [(1, 2, "300.3", 90), (2, 3, "50", 90), (2, 4, "80.05", 0)],
  )
}

// The arms at the bridge, 2, the market, 3, and the church, 4, lead round in a circle.
fn add_circle() {
  add_town(
    ["Bridge", "Market", "Church", "Castle"],
    [(1, 2, "100", 90), (2, 3, "30", 90), (3, 4, "40", 0), (4, 2, "50", 217), (4, 5, "60", 90)],
  )
  for junction_id in 2..=4 { add_full_post(junction_id, junction_id) }
}

fn accept_turns(list: Str) -> Reply { admin().post("/proposal/accept", "\{\"turns\":{list}}") }

// The bridge's arm, 1, points to the quay.
fn expect_bridge_is_turned() {
  expect admin().get("/proposal").body == nothing_to_do
  turn = "[{arm_json(2, 1, 3)}]"
  proposal = admin().get("/proposal?turn_arms=true&max_arms=1")
  expect proposal.json_at("turns") == turn and proposal.json_at("arms") == "[]"
  expect rescues(proposal) == "1 at 380.35, 2 at 80.05"
  expect proposal.json_at("is_best_possible") == "true"

  accepted = accept_turns(turn)
  turned = `[{"id":1,"junction_id":2,"destination_id":1,"walkway_id":3}]`
  expect accepted.status() == 201 and accepted.json_at("rescued") == proposal.json_at("rescued")
  expect accepted.json_at("turns") == turned and accepted.json_at("arms") == "[]"
  expect admin().get("/arms").json_at("items") == turned
  expect is_refused(accept_turns(turn), "already_turned")
}

test "a wrong arm on a full post is turned, and keeps its id" {
  with_server(() => {
    add_fork()
    add_full_post(2, 2)
    expect_bridge_is_turned()
  })
}

test "a reported arm is only turned once the report is dismissed, and keeps that report" {
  with_server(() => {
    add_fork()
    add_full_post(2, 2)
    expect add_volunteer("ann").post("/reports", `{"arm_id":1}`).status() == 201
    to_castle = "[{arm_json(2, 1, 3)}]"
    expect admin().get("/proposal?turn_arms=true").body == nothing_to_do
    expect is_refused(accept_turns(to_castle), "arm_is_reported")

    trusting = admin().get("/proposal?turn_arms=true&trust_reports=true")
    expect trusting.json_at("arms") == to_castle and trusting.json_at("turns") == "[]"
    expect rescues(trusting) == "1 at 380.35"

    expect admin().post("/reports/1/dismiss", "").status() == 204
    expect_bridge_is_turned()
    report = admin().get("/reports")
    expect report.int_at("items.0.arm_id") == 1 and report.text_at("items.0.status") == "dismissed"
  })
}

test "one turn mends a circle, and staff may then turn a working arm if that does no harm" {
  with_server(() => {
    add_circle()
    proposal = admin().get("/proposal?turn_arms=true")
    expect proposal.json_at("turns") == "[{arm_json(4, 1, 5)}]" and proposal.json_at("arms") == "[]"
    expect rescues(proposal) == "1 at 230.00, 2 at 130.00, 3 at 100.00, 4 at 60.00"
    expect accept_turns(proposal.json_at("turns")).status() == 201

    expect is_refused(accept_turns("[{arm_json(2, 1, 1)}]"), "breaks_trail")
    expect is_refused(accept_turns("[{arm_json(2, 1, 5)}]"), "wrong_walkway")

    shortcut = accept_turns("[{arm_json(2, 1, 4)}]")
    expect shortcut.status() == 201 and rescues(shortcut) == ""
    expect is_refused(accept_turns("[{arm_json(2, 1, 2)}]"), "lengthens_trail")
    expect metres_from_station() == "210.00"
    expect accept_turns("[{arm_json(1, 1, 1)}]").status() == 404
    expect admin().post("/proposal/accept", `{}`).status() == 400
  })
}

test "a request can't turn an arm twice, or turn one that it adds, or add one that it turns" {
  with_server(() => {
    add_fork()
    _ = client.record_post(2, 2)
    both = "\{\"arms\":[{arm_json(2, 1, 2)}],\"turns\":[{arm_json(2, 1, 3)}]}"
    expect admin().post("/proposal/accept", both).status() == 404

    expect record_arm(arrow(2, 1, 2)).status() == 201
    expect is_refused(admin().post("/proposal/accept", both), "already_signed")
    for (first, second) in [(3, 3), (1, 3), (3, 2)] {
      twice = accept_turns("[{arm_json(2, 1, first)},{arm_json(2, 1, second)}]")
      expect is_refused(twice, "already_turned")
    }

    expect accept_turns("[{arm_json(2, 1, 9)}]").status() == 404
    expect accept_turns("[{arm_json(2, 9, 3)}]").status() == 404
    expect admin().get("/arms").int_at("items.0.walkway_id") == 2
  })
}

test "when staff race to turn an arm along a long way and a short one, it ends up on the short one" {
  with_server(() => {
    add_town(["Inn", "Castle"], [(1, 2, "10", 90), (2, 3, "30", 0), (2, 3, "20", 180)])
    add_full_post(2, 1)
    replies = simulate(only: [], () => {
      tasks.map_index(2, i => accept_turns("[{arm_json(2, 1, 2 + i)}]"))
    })

    expect replies[0].status() == 201 or is_refused(replies[0], "lengthens_trail")
    expect replies[1].status() == 201 and metres_from_station() == "30.00"
    expect replies.count(reply => reply.status() == 201 and rescues(reply) != "") == 1
  })
}

fn post_json(junction_id: Int, capacity: Int) -> Text {
  json.object().put("junction_id", junction_id).put("capacity", capacity).finish()
}

fn accept_all(added: Str, turned: Str, new_posts: Str) -> Reply {
  admin().post("/proposal/accept", "\{\"arms\":{added},\"turns\":{turned},\"posts\":{new_posts}}")
}

fn post_count() -> Int { admin().get("/posts").int_at("items.size") }

// The museum, 2, is at the castle too.
fn add_fork_with_museum() {
  add_fork()
  expect admin().post("/destinations", `{"name":"Museum","junction_id":4}`).status() == 201
}

test "arms at a bare fork are only saved with one new post that holds them all" {
  with_server(() => {
    add_fork_with_museum()
    both = "[{arm_json(2, 1, 3)},{arm_json(2, 2, 3)}]"
    post = post_json(2, 2)
    expect accept_arms(both).status() == 404
    expect is_refused(accept_all(both, "[]", "[{post_json(2, 1)}]"), "overfills_post")
    expect is_refused(accept_all(both, "[]", "[{post},{post_json(3, 2)}]"), "empty_post")
    expect is_refused(accept_all(both, "[]", "[{post},{post}]"), "already_has_post")
    expect accept_all(both, "[]", "[{post},{post_json(9, 2)}]").status() == 404
    expect post_count() == 0 and arm_count() == 0

    accepted = accept_all(both, "[]", "[{post}]")
    expect accepted.status() == 201 and accepted.json_at("posts") == "[{post}]"
    expect admin().get("/posts").json_at("items") == "[{post}]" and arm_count() == 2
  })
}

fn repeated(item: Text, count: Size) -> Text { "[{List.filled(count, item).join(",")}]" }

test "accepting takes 1 to 100 arms and turns together, and up to 100 posts" {
  with_server(() => {
    (arm, post) = (arm_json(1, 1, 1), post_json(1, 1))

    // The map is empty, so a request of the right size gets 404.
    for (added, turned, new_posts, status) in [
      (0, 0, 1, 400),
      (50, 51, 0, 400),
      (1, 0, 101, 400),
      (50, 50, 100, 404),
      (0, 100, 0, 404),
    ] {
      reply = accept_all(repeated(arm, added), repeated(arm, turned), repeated(post, new_posts))
      expect reply.status() == status
    }

    for capacity in [0, 1001] {
      expect accept_all("[{arm}]", "[]", "[{post_json(1, capacity)}]").status() == 400
    }
  })
}

test "when staff race to put up a post at one junction, the loser saves nothing" {
  with_server(() => {
    add_fork_with_museum()
    replies = simulate(only: [], () => tasks.map_index(2, i => {
      accept_all("[{arm_json(2, 1 + i, 3)}]", "[]", "[{post_json(2, 1 + i)}]")
    }))

    winner = if replies[0].status() == 201 { 0 } else { 1 }
    expect replies[winner].status() == 201 and is_refused(replies[1 - winner], "already_has_post")
    expect admin().get("/posts").json_at("items") == replies[winner].json_at("posts")
    expect admin().get("/arms").json_at("items") == replies[winner].json_at("arms")
  })
}

test "destinations share a new post, as far as it has room" {
  with_server(() => {
    add_fork_with_museum()
    expect admin().get("/proposal").body == nothing_to_do

    proposal = admin().get("/proposal?max_posts=1")
    expect proposal.json_at("posts") == "[{post_json(2, 4)}]"
    expect proposal.json_at("arms") == "[{arm_json(2, 1, 3)},{arm_json(2, 2, 3)}]"
    expect rescues(proposal) == "1 at 380.35, 1 at 380.35"
    expect admin().get("/proposal?max_posts=2").body == proposal.body

    small = admin().get("/proposal?max_posts=1&post_capacity=1")
    expect small.json_at("posts") == "[{post_json(2, 1)}]"
    expect small.int_at("arms.size") == 1 and rescues(small) == "1 at 380.35"
  })
}

test "a bad turn_arms, max_posts or post_capacity is refused" {
  with_server(() => {
    for query in [
      "turn_arms=maybe", "max_posts=-1", "max_posts=101", "post_capacity=0", "post_capacity=1001",
    ] {
      expect admin().get("/proposal?{query}").status() == 400
    }

    expect admin().get("/proposal?max_posts=100&post_capacity=1000").body == nothing_to_do
  })
}

// The arm at the bridge, 2, points to the quay and not to the gate, 4, which has no post.
fn add_two_forks() {
  add_town(
    ["Bridge", "Quay", "Gate", "Park", "Castle"],
    [(1, 2, "100", 90), (2, 3, "50", 90), (2, 4, "80", 0), (4, 5, "60", 0), (4, 6, "40", 90)],
  )
  add_full_post(2, 2)
}

test "a trail that needs both a turn and a new post gets both or neither" {
  with_server(() => {
    add_two_forks()
    for query in ["turn_arms=true", "max_posts=1", "turn_arms=true&max_posts=1&max_arms=1"] {
      expect admin().get("/proposal?{query}").body == nothing_to_do
    }

    (arm, turn, post) = ("[{arm_json(4, 1, 5)}]", "[{arm_json(2, 1, 3)}]", "[{post_json(4, 4)}]")
    proposal = admin().get("/proposal?turn_arms=true&max_posts=1&max_arms=2")
    expect proposal.json_at("arms") == arm and proposal.json_at("turns") == turn
    expect proposal.json_at("posts") == post and rescues(proposal) == "1 at 220.00, 2 at 120.00"
    expect is_refused(accept_turns(turn), "leads_nowhere")
    expect accept_all(arm, turn, post).status() == 201
  })
}

test "when one accepts a turn as another deletes its arm, the rest is saved only with the turn" {
  with_server(() => {
    add_two_forks()
    statuses = simulate(only: [], () => tasks.map_index(2, i => {
      if i == 0 { return admin().delete("/arms/1").status() }
      accept_all("[{arm_json(4, 1, 5)}]", "[{arm_json(2, 1, 3)}]", "[{post_json(4, 4)}]").status()
    }))

    expect statuses == [204, 201] or statuses == [204, 404]
    saved = if statuses[1] == 201 { 1 } else { 0 }
    expect arm_count() == saved and post_count() == 1 + saved
  })
}

test "a post that's there is used, though a new one would give a shorter walk" {
  with_server(() => {
    add_town(
      ["Bridge", "Quay", "Pier", "Castle"],
      [
        (1, 2, "100", 90),
        (2, 3, "20", 90),
        (3, 4, "100", 90),
        (2, 5, "100", 0),
        (3, 5, "102", 349),
      ],
    )
    _ = client.record_post(3, 1)

    proposal = admin().get("/proposal?max_posts=1")
    expect proposal.json_at("arms") == "[{arm_json(3, 1, 5)}]" and proposal.json_at("posts") == "[]"
    expect rescues(proposal) == "1 at 222.00"
    expect proposal.json_at("rescued.0.shortest_metres") == "200.00"
    expect proposal.json_at("is_best_possible") == "true"
  })
}
