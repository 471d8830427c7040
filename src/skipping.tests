// Accepting with `skip_unfit`, by examples.
import keys
import tasks
import server/scenarios
import ./client {
  acceptance, add_post, arrow, arrows_at, expect_accepted, is_refused, new_post, record_arm,
  recorded_arms, recorded_posts, rescued_metres, try_accept,
}
import ./maps {
  add_destination, add_reported_arm, add_street_with_tower, add_town, bridge, castle,
  ferry_at_castle, for_ferry, for_museum, keep_first, keep_second, metres_from_station,
  station_rescued_for,
}
import ./maps { add_castle_hill, metres_from_station }
import ./scenes { add_walkway, admin, server_keys, with_server }

with scenarios
with Keys, keys.KeyChecks = server_keys()

// ## Arms that don't fit

test "a proposal that no longer fits is refused, unless staff ask to skip what doesn't" {
  with_server(() => {
    add_castle_hill(keep_at: castle)
    add_post(bridge, 2)
    proposed = arrows_at(admin().get("/proposal"), "arms")
    expect proposed == [keep_first, for_museum]
    expect record_arm(for_ferry).status() == 201

    not_skipping = json.object().put("arms", proposed).put("skip_unfit", false).finish()
    expect is_refused(try_accept(proposed), "overfills_post")
    expect is_refused(admin().post("/proposal/accept", not_skipping), "overfills_post")
    expect recorded_arms() == [for_ferry]

    reply = try_accept(proposed, skip_unfit: true)
    expect reply.status() == 201 and arrows_at(reply, "arms") == [keep_first]
    expect reply.json_at("skipped")
      == `[{"junction_id":2,"destination_id":2,"walkway_id":3,"reason":"overfills_post"}]`
    expect reply.json_at("rescued") == station_rescued_for(1)
    expect recorded_arms() == [for_ferry, keep_first]
  })
}

test "when every arm fits, none is skipped, with or without skip_unfit" {
  skip_unfit = each(true, false)
  with_server(() => {
    add_castle_hill(keep_at: castle)
    add_post(bridge, 2)
    both = [keep_first, for_museum]
    expect_accepted(try_accept(both, skip_unfit: skip_unfit), both)
    expect recorded_arms() == both
  })
}

test "a post's last place goes to the arm that's sent first" {
  with_server(() => {
    add_castle_hill(keep_at: castle)
    add_post(bridge, 2, [for_ferry])
    reply = try_accept([for_museum, keep_first], skip_unfit: true)
    expect_accepted(reply, [for_museum], skipped: [(keep_first, "overfills_post")])
    expect recorded_arms() == [for_ferry, for_museum]
  })
}

test "an arm that's recorded already is skipped for that reason, even if its post is full too" {
  with_server(() => {
    add_castle_hill(keep_at: castle)
    add_post(bridge, 2, [keep_first])
    recorded = admin().get("/arms").json_at("items.0")
    both = [keep_first, for_museum]

    first = try_accept(both, skip_unfit: true)
    expect_accepted(first, [for_museum], skipped: [(keep_first, "already_signed")])
    expect first.json_at("rescued") == station_rescued_for(2)

    again = try_accept(both, skip_unfit: true)
    expect_accepted(again, skipped: [
      (keep_first, "already_signed"),
      (for_museum, "already_signed"),
    ])
    expect again.json_at("rescued") == "[]"
    expect admin().get("/arms").json_at("items.0") == recorded and recorded_arms() == both
  })
}

test "a new post takes the arms that it has room for, each once" {
  with_server(() => {
    add_castle_hill(keep_at: castle)
    post = new_post(bridge, 1)
    expect_accepted(
      try_accept([keep_first, keep_first, for_museum], posts: [post], skip_unfit: true),
      [keep_first],
      posts: [post],
      skipped: [(keep_first, "already_signed"), (for_museum, "overfills_post")],
    )
    expect recorded_posts() == [post] and recorded_arms() == [keep_first]
  })
}

test "an arm that's skipped takes no place on a new post" {
  with_server(() => {
    add_castle_hill(keep_at: castle)
    (post, astray) = (new_post(bridge, 2), keep_first.along(2))
    expect_accepted(
      try_accept([keep_first, astray, for_museum, for_ferry], posts: [post], skip_unfit: true),
      [keep_first, for_museum],
      posts: [post],
      skipped: [(astray, "already_signed"), (for_ferry, "overfills_post")],
    )
  })
}

test "a turn is saved although every new arm is skipped" {
  with_server(() => {
    add_castle_hill(keep_at: castle)
    add_post(bridge, 1, [keep_first.along(2)])
    reply = try_accept([for_museum], turns: [keep_first], skip_unfit: true)
    expect_accepted(reply, turns: [keep_first], skipped: [(for_museum, "overfills_post")])
    expect recorded_arms() == [keep_first] and rescued_metres(reply) == "1 at 380.35, 2 at 80.05"
    for at in 0..2 { expect reply.int_at("rescued.{at}.destination_id") == 1 }
  })
}

// ## Reported arms, and work that's been done already

test "a missing arm's replacement is skipped as reported, until the report is confirmed" {
  with_server(() => {
    add_castle_hill()
    add_reported_arm(for_museum, 2)
    both = [for_museum, for_ferry]
    first = try_accept(both, skip_unfit: true)
    expect_accepted(first, [for_ferry], skipped: [(for_museum, "arm_is_reported")])
    expect admin().get("/reports").text_at("items.0.status") == "open"

    expect admin().post("/reports/1/confirm", "").status() == 204
    again = try_accept(both, skip_unfit: true)
    expect_accepted(again, [for_museum], skipped: [(for_ferry, "already_signed")])
  })
}

test "a turn of a reported arm is skipped, whichever way it points, unless it's a mistake" {
  with_server(() => {
    add_castle_hill()
    add_reported_arm(for_museum, 2)
    for walkway_id in 1..=3 {
      turn = for_museum.along(walkway_id)
      reply = try_accept(turns: [turn], skip_unfit: true)
      expect_accepted(reply, skipped_turns: [(turn, "arm_is_reported")])
      expect is_refused(try_accept(turns: [turn, for_museum], skip_unfit: true), "already_turned")
    }

    expect is_refused(try_accept(turns: [for_museum.along(4)], skip_unfit: true), "wrong_walkway")
    expect recorded_arms() == [for_museum]
    expect admin().get("/reports").text_at("items.0.status") == "open"
  })
}

test "a post that's up already is skipped, and its arms fit the recorded one's free places" {
  capacity = each(2, 1)
  with_server(() => {
    add_castle_hill()
    add_post(bridge, capacity, [for_museum])
    post = new_post(bridge, 4)
    reply = try_accept([for_museum, for_ferry], posts: [post], skip_unfit: true)

    signed = (for_museum, "already_signed")
    skipped_posts = [(post, "already_has_post")]
    if capacity == 2 {
      expect_accepted(reply, [for_ferry], skipped: [signed], skipped_posts: skipped_posts)
    } else {
      skipped = [signed, (for_ferry, "overfills_post")]
      expect_accepted(reply, skipped: skipped, skipped_posts: skipped_posts)
    }

    expect recorded_posts() == [new_post(bridge, capacity)]
  })
}

test "a turn that's been made already is skipped, but a turn or a post that's sent twice is refused" {
  with_server(() => {
    add_castle_hill()
    add_post(bridge, 2, [for_museum])
    post = new_post(bridge, 4)
    two_posts = try_accept([for_ferry], posts: [post, post], skip_unfit: true)
    two_turns = try_accept([for_ferry], turns: [for_museum, for_museum], skip_unfit: true)
    expect is_refused(two_posts, "already_has_post") and is_refused(two_turns, "already_turned")
    expect recorded_arms() == [for_museum]

    reply = try_accept([for_ferry], turns: [for_museum], skip_unfit: true)
    expect_accepted(reply, [for_ferry], skipped_turns: [(for_museum, "already_turned")])
  })
}

// ## What would do harm

test "an arm that needs one whose post is full is skipped too, and the rest is saved" {
  with_server(() => {
    add_castle_hill()
    add_post(bridge, 2)
    add_post(castle, 1)
    proposed = arrows_at(admin().get("/proposal"), "arms")
    expect proposed == [keep_first, keep_second, for_museum]
    expect record_arm(ferry_at_castle).status() == 201
    expect is_refused(try_accept(proposed), "overfills_post")

    reply = try_accept(proposed, skip_unfit: true)
    skipped = [(keep_first, "leads_nowhere"), (keep_second, "overfills_post")]
    expect_accepted(reply, [for_museum], skipped: skipped)
    expect reply.json_at("rescued") == station_rescued_for(2)
    expect recorded_arms() == [ferry_at_castle, for_museum]
  })
}

test "a turn that needs an arm whose post is full is skipped too, and the rest is saved" {
  with_server(() => {
    add_castle_hill()
    add_post(castle, 1, [ferry_at_castle])
    add_post(bridge, 2, [keep_first.along(2)])
    expect_accepted(
      try_accept([keep_second, for_museum], turns: [keep_first], skip_unfit: true),
      [for_museum],
      skipped: [(keep_second, "overfills_post")],
      skipped_turns: [(keep_first, "leads_nowhere")],
    )
    expect recorded_arms() == [ferry_at_castle, keep_first.along(2), for_museum]
  })
}

test "a turn that only leads there by a skipped arm is skipped too" {
  with_server(() => {
    add_castle_hill()
    add_post(bridge, 1, [keep_first.along(2)])
    add_post(castle, 1, [keep_second.along(5)])
    before = recorded_arms()
    expect_accepted(
      try_accept([keep_second], turns: [keep_first], skip_unfit: true),
      skipped: [(keep_second, "already_signed")],
      skipped_turns: [(keep_first, "leads_nowhere")],
    )
    expect recorded_arms() == before
  })
}

test "a new post whose arms are all skipped is skipped too" {
  with_server(() => {
    add_castle_hill()
    add_post(castle, 1, [ferry_at_castle])
    post = new_post(bridge, 2)
    reply = try_accept([keep_first, keep_second], posts: [post], skip_unfit: true)
    expect_accepted(
      reply,
      skipped: [(keep_first, "leads_nowhere"), (keep_second, "overfills_post")],
      skipped_posts: [(post, "empty_post")],
    )
    expect reply.json_at("rescued") == "[]"
    expect recorded_arms() == [ferry_at_castle] and recorded_posts().size == 1
  })
}

// People keep straight on from the bridge, 2, to the castle, 5. There's a short cut by the gate, 3,
// but without an arm there they go on to the park, 4, where the way ends or leads a long way round.
test "half of a short cut is skipped, so that a working trail isn't broken or lengthened" {
  (has_way_round, reason) = each((false, "leads_nowhere"), (true, "lengthens_trail"))
  needs_post = each(true, false)
  with_server(() => {
    add_town(
      ["Bridge", "Gate", "Park", "Castle"],
      [(1, 2, "100", 90), (2, 5, "100", 90), (2, 3, "20", 0), (3, 4, "50", 0), (3, 5, "60", 90)],
    )
    if has_way_round { add_walkway(4, 5, "500", 135) }
    add_destination("Park", 4)
    for_park = arrow(3, 2, 4)
    add_post(3, 1, [for_park])

    var posts = List<client.PostIds>()
    if needs_post { posts.push(new_post(2, 1)) } else { add_post(2, 1) }
    posts_before = recorded_posts()
    short_cut = [arrow(2, 1, 3), arrow(3, 1, 5)]
    expect_accepted(
      try_accept(short_cut, posts: posts, skip_unfit: true),
      skipped: [(short_cut[0], reason), (short_cut[1], "overfills_post")],
      skipped_posts: posts.map(post => (post, "empty_post")),
    )
    expect recorded_arms() == [for_park] and recorded_posts() == posts_before
    expect metres_from_station() == "200.00"

    add_post(3, 2)
    expect_accepted(try_accept(short_cut, posts: posts, skip_unfit: true), short_cut, posts: posts)
    expect metres_from_station() == "180.00"
  })
}

test "a place that a harmful arm frees stays free, and earlier reasons stand" {
  with_server(() => {
    add_castle_hill()
    add_post(bridge, 1)
    astray = for_museum.along(2)
    expect_accepted(try_accept([astray, for_museum, for_ferry], skip_unfit: true), skipped: [
      (astray, "leads_nowhere"),
      (for_museum, "already_signed"),
      (for_ferry, "overfills_post"),
    ])
  })
}

test "a turn and arms that would lengthen a trail together are all skipped, but not by themselves" {
  with_server(() => {
    add_castle_hill()
    add_walkway(3, castle, "200", 330)
    add_post(bridge, 2, [for_museum])
    for junction_id in [3, castle] { add_post(junction_id, 1) }

    (turn, post) = (for_museum.along(2), new_post(6, 1))
    (at_quay, at_park) = (arrow(3, 2, 7), arrow(6, 2, 5))
    reply = try_accept([at_quay, at_park, keep_second], [turn], [post], skip_unfit: true)
    expect_accepted(
      reply,
      [keep_second],
      skipped: [(at_quay, "lengthens_trail"), (at_park, "lengthens_trail")],
      skipped_turns: [(turn, "lengthens_trail")],
      skipped_posts: [(post, "empty_post")],
    )
    expect rescued_metres(reply) == "" and metres_from_station(2) == "380.35"
    expect recorded_arms() == [for_museum, keep_second]

    expect_accepted(try_accept([at_park], posts: [post], skip_unfit: true), [at_park], posts: [
      post,
    ])
  })
}

test "an arm at its own destination is skipped, but can be recorded, and then takes a place" {
  with_server(() => {
    add_castle_hill()
    add_post(bridge, 2)
    add_post(castle, 1)
    at_museum = arrow(castle, 2, 5)
    reply = try_accept([at_museum], skip_unfit: true)
    expect_accepted(reply, skipped: [(at_museum, "leads_nowhere")])

    expect record_arm(at_museum).status() == 201
    trails = admin().get("/destinations/2/trails")
    expect trails.int_at("trails.size") == 1 and trails.int_at("trails.0.start_id") == 1

    proposal = admin().get("/proposal")
    expect arrows_at(proposal, "arms") == [for_museum] and rescued_metres(proposal) == "1 at 380.35"
    full = try_accept([keep_second], skip_unfit: true)
    expect_accepted(full, skipped: [(keep_second, "overfills_post")])
  })
}

// ## Retries

test "a retry with the same key gets the first reply, and one without finds its arm saved" {
  with_server(() => {
    add_castle_hill()
    add_post(bridge, 1)
    with_key = admin().with_header("idempotency-key", "k")
    body = acceptance([for_museum, for_ferry], skip_unfit: true)
    first = with_key.post("/proposal/accept", body)
    expect_accepted(first, [for_museum], skipped: [(for_ferry, "overfills_post")])

    retry = with_key.post("/proposal/accept", body)
    expect retry.status() == 201 and retry.body == first.body
    expect_accepted(admin().post("/proposal/accept", body), skipped: [
      (for_museum, "already_signed"),
      (for_ferry, "overfills_post"),
    ])

    another = with_key.post("/proposal/accept", acceptance([for_ferry], skip_unfit: true))
    expect is_refused(another, "key_reused") and recorded_arms() == [for_museum]
  })
}

// ## Races

// Two of the staff send one arm each at the same time, and just one of those is saved.
fn expect_loser_is_skipped(sent: [client.ArrowIds], reason: Str) {
  replies =
    simulate(only: [], () => tasks.map_index(2, i => try_accept([sent[i]], skip_unfit: true)))
  winner = if replies[0].int_at("arms.size") == 1 { 0 } else { 1 }
  expect_accepted(replies[winner], [sent[winner]])
  expect_accepted(replies[1 - winner], skipped: [(sent[1 - winner], reason)])
  expect recorded_arms() == [sent[winner]]
}

test "when staff race for a post's last place and both would skip, both get 201" {
  with_server(() => {
    add_castle_hill(keep_at: castle)
    add_post(bridge, 1)
    expect_loser_is_skipped([keep_first, for_museum], "overfills_post")
  })
}

test "when staff race to accept arms that are only safe apart, and both would skip, one is skipped" {
  with_server(() => {
    add_street_with_tower()
    expect_loser_is_skipped([arrow(2, 1, 2), arrow(3, 1, 2)], "leads_nowhere")
  })
}

test "when staff race to put up one post and both would skip, the loser's arm fits the winner's" {
  with_server(() => {
    add_castle_hill()
    sent = [for_museum, for_ferry]
    posts = [new_post(bridge, 1), new_post(bridge, 4)]
    replies = simulate(only: [], () => {
      tasks.map_index(2, i => try_accept([sent[i]], posts: [posts[i]], skip_unfit: true))
    })

    winner = if replies[0].int_at("posts.size") == 1 { 0 } else { 1 }
    expect_accepted(replies[winner], [sent[winner]], posts: [posts[winner]])
    expect recorded_posts() == [posts[winner]]

    (loser, skipped_posts) = (replies[1 - winner], [(posts[1 - winner], "already_has_post")])
    if winner == 0 {
      expect_accepted(loser, skipped: [(for_ferry, "overfills_post")], skipped_posts: skipped_posts)
    } else {
      expect_accepted(loser, [for_museum], skipped_posts: skipped_posts)
    }
  })
}
