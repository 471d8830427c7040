// Proposing, by examples.
import keys
import server/scenarios { Reply }
import ./client { add_post, arrow, is_refused, new_post, recorded_arms, rescued_metres, try_accept }
import ./maps {
  add_castle_hill, add_circle, add_old_town, add_reported_arm, add_town, bridge, castle, for_ferry,
  for_museum, keep_first, keep_second, station_rescued_for,
}
import ./scenes { add_volunteer, admin, server_keys, with_server }

with scenarios
with Keys, keys.KeyChecks = server_keys()

const nothing_to_do: Str = `{"arms":[],"turns":[],"posts":[],"rescued":[],"is_best_possible":true}`

// Asks for a proposal, which has to have just these changes.
fn expect_proposal(
  query: Str,
  take added: List<client.ArrowIds> = [],
  take turns: List<client.ArrowIds> = [],
  take new_posts: List<client.PostIds> = [],
) -> Reply {
  proposal = admin().get("/proposal{query}")
  expect proposal.json_at("arms") == json.encode(added)
  expect proposal.json_at("turns") == json.encode(turns)
  expect proposal.json_at("posts") == json.encode(new_posts)
  proposal
}

// ## Options

test "proposals are for staff, and have from 1 to 100 arms" {
  with_server(() => {
    expect add_volunteer("ann").get("/proposal").status() == 403
    expect admin().get("/proposal?max_arms=0").status() == 400
    expect admin().get("/proposal?max_arms=101").status() == 400
    expect admin().get("/proposal?destination_id=1").status() == 404
  })
}

test "a bad turn_arms, max_posts or post_capacity is refused" {
  with_server(() => {
    for query in [
      "turn_arms=maybe", "max_posts=-1", "max_posts=101", "post_capacity=0", "post_capacity=1001",
    ] {
      expect admin().get("/proposal?{query}").status() == 400
    }

    expect admin().get("/proposal?max_posts=100&post_capacity=1000").body == nothing_to_do
  })
}

test "a bad trust_reports is refused as it is on the survey" {
  with_server(() => {
    for value in ["maybe", "2", ""] {
      refused = admin().get("/proposal?trust_reports={value}")
      expect refused.status() == 400
      expect refused.body == admin().get("/survey?trust_reports={value}").body
    }
  })
}

test "an unknown option is ignored, and one that's given twice is refused" {
  with_server(() => {
    add_castle_hill()
    add_post(bridge, 2)
    add_post(castle, 1)
    usual = expect_proposal("", [keep_first, keep_second, for_museum])
    expect admin().get("/proposal?max_arm=1").body == usual.body
    _ = expect_proposal("?max_arms=1", [for_museum])
    expect admin().get("/proposal?max_arms=1&max_arms=2").status() == 400
  })
}

// ## New arms

test "a proposal rescues the station by the short way, and staff accept it" {
  with_server(() => {
    add_old_town()
    expect admin().get("/proposal").body == nothing_to_do

    for junction_id in [2, 3] { add_post(junction_id, 1) }
    proposal = expect_proposal("", [arrow(3, 1, 4)])
    expect proposal.json_at("rescued") == station_rescued_for(1)
    _ = expect_proposal("?destination_id=2", [])
    expect recorded_arms().is_empty()

    accepted = try_accept([arrow(3, 1, 4)])
    expect accepted.status() == 201 and accepted.json_at("rescued") == proposal.json_at("rescued")
    expect admin().get("/survey").int_at("destinations.0.stops") == 0
    _ = expect_proposal("", [])
  })
}

test "a proposal goes round a post that another destination has filled" {
  with_server(() => {
    add_old_town()
    add_post(2, 1)
    add_post(3, 1, [arrow(3, 2, 3)])
    _ = expect_proposal("?destination_id=1", [arrow(2, 1, 5)])
  })
}

// ## Trusting reports

// Only a proposal that trusts the report has the museum's arm, which is refused with `code` until
// the report is confirmed.
fn expect_arm_waits_for_report(query: Str, code: Str) {
  _ = expect_proposal("?{query}", [])
  _ = expect_proposal("?trust_reports=false&{query}", [])

  trusting = expect_proposal("?trust_reports=true&{query}", [for_museum])
  expect trusting.json_at("rescued") == station_rescued_for(2)
  expect admin().get("/reports").text_at("items.0.status") == "open" and recorded_arms().size == 1

  expect is_refused(try_accept([for_museum]), code)
  expect admin().post("/reports/1/confirm", "").status() == 204
  expect try_accept([for_museum]).status() == 201
}

test "a proposal that trusts reports replaces an arm that's reported missing" {
  with_server(() => {
    add_castle_hill()
    add_reported_arm(for_museum, 1)
    expect_arm_waits_for_report("max_arms=10", "already_signed")
  })
}

test "a reported arm's place is free, even if it's for a destination that wasn't asked about" {
  with_server(() => {
    add_castle_hill()
    add_reported_arm(for_ferry, 1)
    expect_arm_waits_for_report("destination_id=2", "overfills_post")
  })
}

test "a dismissed report changes no proposal" {
  with_server(() => {
    add_castle_hill()
    add_reported_arm(for_museum, 1)
    expect admin().post("/reports/1/dismiss", "").status() == 204
    for query in ["", "?trust_reports=true"] { _ = expect_proposal(query, []) }
  })
}

// ## Turns

// Arm 1 is the museum's, at the bridge, and points to the quay.
fn expect_bridge_is_turned() {
  expect admin().get("/proposal").body == nothing_to_do
  proposal = expect_proposal("?turn_arms=true&max_arms=1", turns: [for_museum])
  expect rescued_metres(proposal) == "1 at 380.35, 2 at 80.05"
  expect proposal.json_at("is_best_possible") == "true"

  accepted = try_accept(turns: [for_museum])
  turned = `[{"id":1,"junction_id":2,"destination_id":2,"walkway_id":3}]`
  expect accepted.status() == 201 and accepted.json_at("rescued") == proposal.json_at("rescued")
  expect accepted.json_at("turns") == turned and accepted.json_at("arms") == "[]"
  expect admin().get("/arms").json_at("items") == turned
  expect is_refused(try_accept(turns: [for_museum]), "already_turned")
}

test "a wrong arm on a full post is turned, and keeps its id" {
  with_server(() => {
    add_castle_hill()
    add_post(bridge, 1, [for_museum.along(2)])
    expect_bridge_is_turned()
  })
}

test "a reported arm is only turned once the report is dismissed, and keeps that report" {
  with_server(() => {
    add_castle_hill()
    add_reported_arm(for_museum.along(2), 1)
    expect admin().get("/proposal?turn_arms=true").body == nothing_to_do
    expect is_refused(try_accept(turns: [for_museum]), "arm_is_reported")

    trusting = expect_proposal("?turn_arms=true&trust_reports=true", [for_museum])
    expect rescued_metres(trusting) == "1 at 380.35"

    expect admin().post("/reports/1/dismiss", "").status() == 204
    expect_bridge_is_turned()
    report = admin().get("/reports")
    expect report.int_at("items.0.arm_id") == 1 and report.text_at("items.0.status") == "dismissed"
  })
}

test "one turn mends a circle" {
  with_server(() => {
    add_circle()
    proposal = expect_proposal("?turn_arms=true", turns: [arrow(4, 1, 5)])
    expect rescued_metres(proposal) == "1 at 230.00, 2 at 130.00, 3 at 100.00, 4 at 60.00"
  })
}

// ## New posts

test "destinations share a new post, as far as it has room" {
  with_server(() => {
    add_castle_hill(keep_at: castle)
    expect admin().get("/proposal").body == nothing_to_do

    proposal =
      expect_proposal("?max_posts=1", [keep_first, for_museum], new_posts: [new_post(bridge, 4)])
    expect rescued_metres(proposal) == "1 at 380.35, 1 at 380.35"
    expect admin().get("/proposal?max_posts=2").body == proposal.body

    small = admin().get("/proposal?max_posts=1&post_capacity=1")
    expect small.json_at("posts") == "[{json.encode(new_post(bridge, 1))}]"
    expect small.int_at("arms.size") == 1 and rescued_metres(small) == "1 at 380.35"
  })
}

test "a post that's there is used, though a new one would give a shorter walk" {
  with_server(() => {
    add_town(
      ["Bridge", "Quay", "Pier", "Castle"],
      [
        (1, 2, "100", 90),
        (2, 3, "20", 90),
        (3, 4, "100", 90),
        (2, 5, "100", 0),
        (3, 5, "102", 349),
      ],
    )
    add_post(3, 1)

    proposal = expect_proposal("?max_posts=1", [arrow(3, 1, 5)])
    expect rescued_metres(proposal) == "1 at 222.00"
    expect proposal.json_at("rescued.0.shortest_metres") == "200.00"
    expect proposal.json_at("is_best_possible") == "true"
  })
}

test "a trail that needs both a turn and a new post gets both or neither" {
  with_server(() => {
    add_castle_hill()
    add_post(bridge, 1, [keep_first.along(2)])
    for query in ["turn_arms=true", "max_posts=1", "turn_arms=true&max_posts=1&max_arms=1"] {
      expect admin().get("/proposal?{query}").body == nothing_to_do
    }

    post = new_post(castle, 4)
    query = "?turn_arms=true&max_posts=1&max_arms=2"
    proposal = expect_proposal(query, [keep_second], [keep_first], [post])
    expect rescued_metres(proposal) == "1 at 420.35, 2 at 120.05"
    expect is_refused(try_accept(turns: [keep_first]), "leads_nowhere")
    expect try_accept([keep_second], [keep_first], [post]).status() == 201
  })
}
