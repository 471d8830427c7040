import keys
import tasks
import server/scenarios
import ./client { arrow, record_arm }
import ./maps { add_old_town }
import ./scenes { admin, server_keys, with_server }

with scenarios
with Keys, keys.KeyChecks = server_keys()

test "an arm needs a post, a destination and a walkway that leaves its junction" {
  with_server(() => {
    add_old_town()
    expect record_arm(arrow(3, 1, 4)).status() == 404
    expect client.record_post(3, 2).status() == 200
    expect record_arm(arrow(3, 9, 4)).status() == 404 and record_arm(arrow(3, 1, 9)).status() == 404
    expect record_arm(arrow(3, 1, 1)).contains("wrong_walkway")
    expect record_arm(arrow(3, 1, 4)).status() == 201
    expect record_arm(arrow(3, 1, 3)).contains("already_signed")
    expect record_arm(arrow(3, 2, 3)).status() == 201

    expect admin().get("/arms?destination_id=1").json_at("items")
      == `[{"id":1,"junction_id":3,"destination_id":1,"walkway_id":4}]`
    expect admin().get("/arms?junction_id=3").int_at("items.size") == 2
    expect admin().get("/arms?junction_id=2").int_at("items.size") == 0
  })
}

test "a post can't be overfilled, or shrunk below its arms" {
  with_server(() => {
    add_old_town()
    _ = client.record_post(3, 1)
    expect record_arm(arrow(3, 1, 4)).status() == 201
    refused = record_arm(arrow(3, 2, 3))
    expect refused.status() == 409 and refused.contains("more arms than it can hold")

    _ = client.record_post(3, 2)
    expect record_arm(arrow(3, 2, 3)).status() == 201 and client.record_post(3, 1).status() == 409
    expect admin().delete("/arms/1").status() == 204 and client.record_post(3, 1).status() == 200
  })
}

test "an arm's post, destination and walkway stay while it does" {
  with_server(() => {
    add_old_town()
    _ = client.record_post(3, 1)
    _ = record_arm(arrow(3, 1, 4))
    for path in ["/junctions/3/post", "/destinations/1", "/walkways/4"] {
      expect admin().delete(path).status() == 409
    }

    moved = `{"from_id":4,"to_id":5,"metres":90,"from_bearing":315}`
    expect admin().put("/walkways/4", moved).status() == 409
  })
}

test "when staff race for a post's last place, only one gets it" {
  with_server(() => {
    add_old_town()
    _ = client.record_post(3, 1)
    statuses =
      simulate(only: [], () => tasks.map_index(2, i => record_arm(arrow(3, 1 + i, 4)).status()))
    expect statuses.sorted() == [201, 409] and admin().get("/arms").int_at("items.size") == 1
  })
}

test "when one shrinks a post as another fills it, only one succeeds" {
  with_server(() => {
    add_old_town()
    _ = client.record_post(3, 2)
    _ = record_arm(arrow(3, 1, 4))
    statuses = simulate(only: [], () => tasks.map_index(2, i => {
      if i == 0 { record_arm(arrow(3, 2, 3)).status() } else { client.record_post(3, 1).status() }
    }))

    expect statuses == [201, 409] or statuses == [409, 200]
  })
}

test "when one moves a walkway as another points an arm along it, only one succeeds" {
  with_server(() => {
    add_old_town()
    _ = client.record_post(3, 1)
    moved = `{"from_id":4,"to_id":5,"metres":90,"from_bearing":315}`
    statuses = simulate(only: [], () => tasks.map_index(2, i => {
      if i == 0 {
        record_arm(arrow(3, 1, 4)).status()
      } else {
        admin().put("/walkways/4", moved).status()
      }
    }))

    expect statuses == [201, 409] or statuses == [409, 200]
    expect admin().get("/survey").status() == 200
  })
}
