// Accepting without `skip_unfit`, by examples.
import json
import keys
import tasks
import server/scenarios
import ./client {
  add_post, arrow, arrows_at, expect_accepted, is_refused, new_post, record_arm, recorded_arms,
  recorded_posts, rescued_metres, try_accept,
}
import ./maps {
  add_castle_hill, add_circle, add_old_town, add_street_with_tower, add_town, bridge, castle,
  for_ferry, for_museum, keep_first, keep_second, metres_from_station,
}
import ./scenes { admin, server_keys, with_server }

with scenarios
with Keys, keys.KeyChecks = server_keys()

// ## What may be sent

test "accepting takes 1 to 100 arms and turns together, and up to 100 posts" {
  with_server(() => {
    (arm, post) = (arrow(1, 1, 1), new_post(1, 1))

    // The map is empty, so a request of the right size gets 404.
    for (added, turned, posted, status) in [
      (0, 0, 0, 400),
      (0, 0, 1, 400),
      (50, 51, 0, 400),
      (1, 0, 101, 400),
      (50, 50, 100, 404),
      (0, 100, 0, 404),
    ] {
      reply =
        try_accept(List.filled(added, arm), List.filled(turned, arm), List.filled(posted, post))
      expect reply.status() == status
    }

    for capacity in [0, 1001] {
      expect try_accept([arm], posts: [new_post(1, capacity)]).status() == 400
    }

    for body in [`{}`, `{"arms":[]}`] {
      expect admin().post("/proposal/accept", body).status() == 400
    }
  })
}

test "a list that's left out is empty" {
  with_server(() => {
    add_castle_hill()
    add_post(bridge, 2, [for_museum.along(2)])
    turning = json.object().put("turns", [for_museum]).finish()
    expect_accepted(admin().post("/proposal/accept", turning), turns: [for_museum])

    adding = json.object().put("arms", [for_ferry]).finish()
    expect_accepted(admin().post("/proposal/accept", adding), [for_ferry])
  })
}

// ## New arms

test "arms that would do harm are refused, and none of them is saved" {
  with_server(() => {
    add_old_town()
    for junction_id in [2, 3] { add_post(junction_id, 1) }
    good = arrow(3, 1, 4)
    expect is_refused(try_accept([good, arrow(3, 2, 3)]), "overfills_post")
    expect is_refused(try_accept([good, arrow(2, 2, 5)]), "breaks_trail")
    expect is_refused(try_accept([arrow(2, 1, 2)]), "leads_nowhere")
    expect is_refused(try_accept([good, good]), "already_signed")
    expect try_accept([good, arrow(9, 1, 4)]).status() == 404
    expect recorded_arms().is_empty()
  })
}

test "a proposed arm is refused once its destination has moved to that very junction" {
  with_server(() => {
    add_old_town()
    add_post(3, 1)
    proposed = arrows_at(admin().get("/proposal"), "arms")
    expect proposed == [arrow(3, 1, 4)]

    expect admin().put("/destinations/1", `{"name":"Castle","junction_id":3}`).status() == 200
    expect is_refused(try_accept(proposed), "leads_nowhere") and recorded_arms().is_empty()
  })
}

// From the station, 1, people keep straight on over the bridge, 2, to the castle, 4, which is 200
// m. Walkway 3 leaves the bridge for the park, 3, and the way on from there leads to the castle
// too.
fn add_town_with_park(to_park: Str, from_park: Str) {
  add_town(
    ["Bridge", "Park", "Castle"],
    [(1, 2, "100", 90), (2, 4, "100", 90), (2, 3, to_park, 0), (3, 4, from_park, 135)],
  )
  add_post(2, 1)
}

test "an arm that lengthens a working trail isn't accepted, but can be recorded by itself" {
  with_server(() => {
    add_town_with_park("2000", "2000")
    expect is_refused(try_accept([arrow(2, 1, 3)]), "lengthens_trail")
    expect recorded_arms().is_empty() and metres_from_station() == "200.00"
    expect record_arm(arrow(2, 1, 3)).status() == 201 and metres_from_station() == "4100.00"
  })
}

test "a centimetre more from any junction is refused, and an equal or shorter walk isn't" {
  (from_park, status) = each(("50.01", 409), ("50", 201), ("49.99", 201))
  with_server(() => {
    add_town_with_park("50", from_park)
    expect admin().put("/junctions/1", `{"name":"Station","is_start":false}`).status() == 200
    reply = try_accept([arrow(2, 1, 3)])
    expect reply.status() == status and reply.contains("lengthens_trail") == (status == 409)
  })
}

// ## Turns

test "staff may turn a working arm, if that does no harm" {
  with_server(() => {
    add_circle()
    expect try_accept(turns: [arrow(4, 1, 5)]).status() == 201

    expect is_refused(try_accept(turns: [arrow(2, 1, 1)]), "breaks_trail")
    expect is_refused(try_accept(turns: [arrow(2, 1, 5)]), "wrong_walkway")

    short_cut = try_accept(turns: [arrow(2, 1, 4)])
    expect short_cut.status() == 201 and rescued_metres(short_cut) == ""
    expect is_refused(try_accept(turns: [arrow(2, 1, 2)]), "lengthens_trail")
    expect metres_from_station() == "210.00"
    expect try_accept(turns: [arrow(1, 1, 1)]).status() == 404
  })
}

test "a request can't turn an arm twice, or turn one that it adds, or add one that it turns" {
  with_server(() => {
    add_castle_hill()
    add_post(bridge, 2)
    astray = for_museum.along(2)
    expect try_accept([astray], turns: [for_museum]).status() == 404

    expect record_arm(astray).status() == 201
    expect is_refused(try_accept([astray], turns: [for_museum]), "already_signed")
    for (first, second) in [(3, 3), (1, 3), (3, 2)] {
      twice = try_accept(turns: [for_museum.along(first), for_museum.along(second)])
      expect is_refused(twice, "already_turned")
    }

    expect try_accept(turns: [for_museum.along(9)]).status() == 404
    expect try_accept(turns: [arrow(bridge, 9, 3)]).status() == 404
    expect recorded_arms() == [astray]
  })
}

// ## New posts

test "arms at a bare fork are only saved with one new post that holds them all" {
  with_server(() => {
    add_castle_hill(keep_at: castle)
    both = [keep_first, for_museum]
    post = new_post(bridge, 2)
    expect try_accept(both).status() == 404
    expect is_refused(try_accept(both, posts: [new_post(bridge, 1)]), "overfills_post")
    expect is_refused(try_accept(both, posts: [post, new_post(3, 2)]), "empty_post")
    expect is_refused(try_accept(both, posts: [post, post]), "already_has_post")
    expect try_accept(both, posts: [post, new_post(9, 2)]).status() == 404
    expect recorded_posts().is_empty() and recorded_arms().is_empty()

    expect_accepted(try_accept(both, posts: [post]), both, posts: [post])
    expect recorded_posts() == [post] and recorded_arms() == both
  })
}

// ## Races

test "when staff race to accept arms that are only safe apart, one is refused" {
  with_server(() => {
    add_street_with_tower()
    statuses = simulate(only: [], () => {
      tasks.map_index(2, i => try_accept([arrow(2 + i, 1, 2)]).status())
    })

    expect statuses.sorted() == [201, 409] and recorded_arms().size == 1
  })
}

test "when one accepts arms as another takes a post's last place, the loser saves nothing" {
  with_server(() => {
    add_old_town()
    for junction_id in [2, 3] { add_post(junction_id, 1) }
    statuses = simulate(only: [], () => tasks.map_index(2, i => {
      if i == 0 { return record_arm(arrow(3, 2, 3)).status() }
      try_accept([arrow(2, 1, 2), arrow(3, 1, 4)]).status()
    }))

    expect statuses.sorted() == [201, 409]
    expect recorded_arms().size == if statuses[0] == 201 { 1 } else { 2 }
  })
}

test "when staff race to turn an arm along a long way and a short one, it ends up on the short one" {
  with_server(() => {
    add_town(["Inn", "Castle"], [(1, 2, "10", 90), (2, 3, "30", 0), (2, 3, "20", 180)])
    add_post(2, 1, [arrow(2, 1, 1)])
    replies = simulate(only: [], () => {
      tasks.map_index(2, i => try_accept(turns: [arrow(2, 1, 2 + i)]))
    })

    expect replies[0].status() == 201 or is_refused(replies[0], "lengthens_trail")
    expect replies[1].status() == 201 and metres_from_station() == "30.00"
    expect replies.count(reply => reply.status() == 201 and rescued_metres(reply) != "") == 1
  })
}

test "when one accepts a turn as another deletes its arm, the rest is saved only with the turn" {
  with_server(() => {
    add_castle_hill()
    add_post(bridge, 1, [keep_first.along(2)])
    statuses = simulate(only: [], () => tasks.map_index(2, i => {
      if i == 0 { return admin().delete("/arms/1").status() }
      try_accept([keep_second], [keep_first], [new_post(castle, 4)]).status()
    }))

    expect statuses == [204, 201] or statuses == [204, 404]
    saved = if statuses[1] == 201 { 1 } else { 0 }
    expect recorded_arms().size == saved and recorded_posts().size == 1 + saved
  })
}

test "when staff race to put up a post at one junction, the loser saves nothing" {
  with_server(() => {
    add_castle_hill(keep_at: castle)
    sent = [keep_first, for_museum]
    replies = simulate(only: [], () => {
      tasks.map_index(2, i => try_accept([sent[i]], posts: [new_post(bridge, 1 + i)]))
    })

    winner = if replies[0].status() == 201 { 0 } else { 1 }
    expect replies[winner].status() == 201 and is_refused(replies[1 - winner], "already_has_post")
    expect admin().get("/posts").json_at("items") == replies[winner].json_at("posts")
    expect admin().get("/arms").json_at("items") == replies[winner].json_at("arms")
  })
}
