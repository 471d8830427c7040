// Which mistake refuses a request to accept, by examples.
import json
import keys
import server/scenarios
import ./client { add_post, arrow, is_refused, new_post, recorded_arms, recorded_posts, try_accept }
import ./maps { add_castle_hill, bridge, castle, for_ferry, for_museum, keep_first }
import ./scenes { admin, server_keys, with_server }

with scenarios
with Keys, keys.KeyChecks = server_keys()

test "a mistake refuses the whole request, even in an arm that would be skipped" {
  with_server(() => {
    add_castle_hill(keep_at: castle)
    add_post(bridge, 1, [for_ferry])
    for arm in [keep_first, for_ferry] {
      expect is_refused(try_accept([arm.along(4)], skip_unfit: true), "wrong_walkway")
      expect try_accept([arm.along(9)], skip_unfit: true).status() == 404
    }

    expect try_accept([arrow(3, 1, 2)], skip_unfit: true).status() == 404
    expect try_accept([arrow(bridge, 9, 3)], skip_unfit: true).status() == 404

    expect try_accept(List.filled(100, keep_first), skip_unfit: true).int_at("skipped.size") == 100
    expect try_accept(List.filled(101, keep_first), skip_unfit: true).status() == 400
    for value in [`"maybe"`, `"true"`, "1", "null"] {
      body = "\{\"arms\":[{json.encode(keep_first)}],\"skip_unfit\":{value}}"
      expect admin().post("/proposal/accept", body).status() == 400
    }

    expect recorded_arms() == [for_ferry]
  })
}

test "work that's been done already only hides a later mistake without skip_unfit" {
  skip_unfit = each(false, true)
  with_server(() => {
    add_castle_hill()
    add_post(bridge, 2, [for_museum])
    stray = for_ferry.along(4)

    after_arm = try_accept([for_museum, stray], skip_unfit: skip_unfit)
    expect is_refused(after_arm, if skip_unfit { "wrong_walkway" } else { "already_signed" })
    expect is_refused(try_accept([stray, for_museum], skip_unfit: skip_unfit), "wrong_walkway")

    after_post = try_accept([stray], posts: [new_post(bridge, 4)], skip_unfit: skip_unfit)
    expect is_refused(after_post, if skip_unfit { "wrong_walkway" } else { "already_has_post" })

    expect try_accept([stray], turns: [keep_first], skip_unfit: skip_unfit).status() == 404
    expect recorded_arms() == [for_museum] and recorded_posts() == [new_post(bridge, 2)]
  })
}

test "an arm that's turned one way and then another only hides a later mistake with skip_unfit" {
  (skip_unfit, code) = each((true, "already_turned"), (false, "wrong_walkway"))
  with_server(() => {
    add_castle_hill()
    add_post(bridge, 2, [for_museum])
    turns = [for_museum.along(1), for_museum.along(2)]
    expect is_refused(try_accept([for_ferry.along(4)], turns, skip_unfit: skip_unfit), code)
  })
}
