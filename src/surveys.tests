import keys
import server/scenarios
import ./client { arrow, record_arm }
import ./maps { add_old_town }
import ./scenes { admin, server_keys, with_server }

with scenarios
with Keys, keys.KeyChecks = server_keys()

fn sign(junction_id: Int, destination_id: Int, walkway_id: Int) {
  _ = client.record_post(junction_id, 2)
  expect record_arm(arrow(junction_id, destination_id, walkway_id)).status() == 201
}

test "a trail stops at the quay until the bridge has an arm" {
  with_server(() => {
    add_old_town()
    expect admin().get("/destinations/1/trails").json_at("trails")
      == `[{"start_id":1,"outcome":"stops","shortest_metres":380.35,"is_long_detour":false,"trouble_id":4}]`

    sign(3, 1, 4)
    found = admin().get("/destinations/1/trails")
    expect found.json_at("trails.0")
      == `{"start_id":1,"outcome":"complete","metres":380.35,"shortest_metres":380.35,"is_long_detour":false}`
    expect found.int_at("trails.size") == 2 and found.int_at("trails.1.start_id") == 3
    expect admin().get("/destinations/1/trails?only_problems=true").int_at("trails.size") == 0
    expect admin().get("/destinations/3/trails").status() == 404
  })
}

test "a trail through the park is complete, but a long detour" {
  with_server(() => {
    add_old_town()
    sign(2, 1, 5)
    found = admin().get("/destinations/1/trails?only_problems=true")
    expect found.int_at("trails.size") == 2
    expect found.json_at("trails.0")
      == `{"start_id":1,"outcome":"complete","metres":800.10,"shortest_metres":380.35,"is_long_detour":true}`

    lenient = admin().get("/destinations/1/trails?only_problems=true&detour_percent=211")
    expect lenient.int_at("trails.size") == 1 and lenient.int_at("trails.0.start_id") == 2
  })
}

test "arms that point at each other circle, for their own destination alone" {
  with_server(() => {
    add_old_town()
    sign(2, 1, 2)
    sign(3, 1, 2)
    found = admin().get("/destinations/1/trails")
    expect found.text_at("trails.0.outcome") == "circles"
      and found.int_at("trails.0.trouble_id") == 2
    expect admin().get("/destinations/2/trails").text_at("trails.0.outcome") == "complete"
  })
}

test "a start with no walkways stops where it is, and has no shortest walk" {
  with_server(() => {
    add_old_town()
    _ = admin().post("/junctions", `{"name":"Island","is_start":true}`)
    expect admin().get("/destinations/1/trails").json_at("trails.1")
      == `{"start_id":7,"outcome":"stops","is_long_detour":false,"trouble_id":7}`
  })
}

test "a detour is only long once it's over the percentage" {
  expect not Trail([1], 0, :arrives(1500), 1000, 150).is_long_detour
  expect Trail([1], 0, :arrives(1501), 1000, 150).is_long_detour
}

test "detour_percent is from 100 to 100,000" {
  with_server(() => {
    add_old_town()
    for (percent, status) in [(99, 400), (100, 200), (100_000, 200), (100_001, 400)] {
      expect admin().get("/survey?detour_percent={percent}").status() == status
    }
  })
}

test "a trail's steps add up to its length, and say which arms were followed" {
  with_server(() => {
    add_old_town()
    sign(3, 1, 4)
    found = admin().get("/destinations/1/trails/1")
    expect found.json_at("trail.metres") == "380.35" and found.int_at("steps.size") == 3
    for at, step in [
      `{"from_id":1,"to_id":2,"walkway_id":1,"metres":100.10,"by_arm":false}`,
      `{"from_id":2,"to_id":3,"walkway_id":2,"metres":200.20,"by_arm":false}`,
      `{"from_id":3,"to_id":5,"walkway_id":4,"metres":80.05,"by_arm":true}`,
    ] {
      expect found.json_at("steps.{at}") == step
    }

    expect admin().get("/destinations/1/trails/2").int_at("trail.trouble_id") == 2
    expect admin().get("/destinations/1/trails/5").json_at("trail.metres") == "0.00"
    expect admin().get("/destinations/1/trails/7").status() == 404
  })
}

test "the survey counts each destination's trails" {
  with_server(() => {
    expect admin().get("/survey").body == `{"destinations":[]}`
    add_old_town()
    sign(2, 1, 5)
    sign(3, 1, 3)
    sign(4, 1, 3)
    sign(6, 2, 5)
    found = admin().get("/survey")
    expect found.json_at("destinations.0")
      == `{"id":1,"name":"Castle","complete":2,"stops":0,"circles":2,"long_detours":2}`
    expect found.json_at("destinations.1")
      == `{"id":2,"name":"Quay","complete":1,"stops":1,"circles":0,"long_detours":0}`
  })
}
