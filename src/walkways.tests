import keys
import tasks
import server/scenarios
import ./maps { add_castle_hill, metres_from_station }
import ./scenes { add_junctions, admin, server_keys, with_server }

with scenarios
with Keys, keys.KeyChecks = server_keys()

const straight: Str = `{"from_id":1,"to_id":2,"metres":12.5,"from_bearing":270}`

test "staff record a walkway, correct it and delete it" {
  with_server(() => {
    add_junctions(["Station", "Square"])
    added = admin().post("/walkways", straight)
    expect added.status() == 201 and added.int_at("to_bearing") == 90

    curved = `{"from_id":1,"to_id":2,"metres":14.25,"from_bearing":270,"to_bearing":0}`
    expect admin().put("/walkways/1", curved).status() == 200
    expect admin().get("/walkways").json_at("items.0")
      == `{"id":1,"from_id":1,"to_id":2,"metres":14.25,"from_bearing":270,"to_bearing":0}`

    expect admin().delete("/junctions/2").status() == 409
    expect admin().delete("/walkways/1").status() == 204
    expect admin().put("/walkways/1", curved).status() == 404
    expect admin().delete("/junctions/2").status() == 204
  })
}

test "a walkway needs two junctions, a length in whole centimetres and a bearing" {
  with_server(() => {
    add_junctions(["Station", "Square"])
    for metres in ["0", "-1", "12.505", "100000.01"] {
      expect admin().post("/walkways", straight.replace("12.5", metres)).status() == 400
    }

    expect admin().post("/walkways", straight.replace("270", "360")).status() == 400
    expect admin().post("/walkways", straight.replace(`"to_id":2`, `"to_id":1`)).status() == 400
    expect admin().post("/walkways", straight.replace(`"to_id":2`, `"to_id":3`)).status() == 404
    expect admin().get("/walkways").int_at("items.size") == 0
  })
}

test "the shortest and longest walkways are kept exactly, and add up exactly" {
  with_server(() => {
    add_junctions(["Station", "Square", "Quay"])
    shortest = `{"from_id":1,"to_id":2,"metres":0.01,"from_bearing":359}`
    longest = `{"from_id":2,"to_id":3,"metres":100000,"from_bearing":0}`
    for walkway in [shortest, longest] { expect admin().post("/walkways", walkway).status() == 201 }
    _ = admin().post("/destinations", `{"name":"Quay","junction_id":3}`)
    expect admin().get("/destinations/1/trails/1").json_at("trail.metres") == "100000.01"
  })
}

test "a corrected walkway stays curved or straight, unless staff give its far bearing" {
  left_out = each("", `,"to_bearing":null`)
  with_server(() => {
    add_castle_hill()
    curved = `{"from_id":1,"to_id":2,"metres":300.3,"from_bearing":90,"to_bearing":180}`
    expect admin().put("/walkways/1", curved).status() == 200 and metres_from_station(2) == "380.35"

    longer = "\{\"from_id\":1,\"to_id\":2,\"metres\":310,\"from_bearing\":90{left_out}}"
    expect admin().put("/walkways/1", longer).int_at("to_bearing") == 180
    expect metres_from_station(2) == "390.05"

    before = admin().get("/walkways").body
    swapped = longer.replace(`"from_id":1,"to_id":2`, `"from_id":2,"to_id":1`)
    expect admin().put("/walkways/1", swapped).status() == 400
    expect admin().get("/walkways").body == before

    to_pier = "\{\"from_id\":3,\"to_id\":4,\"metres\":40,\"from_bearing\":100{left_out}}"
    expect admin().put("/walkways/4", to_pier).int_at("to_bearing") == 280
  })
}

test "a curved walkway whose bearings come to be 180° apart is then straight" {
  with_server(() => {
    add_castle_hill()
    curved = `{"from_id":1,"to_id":2,"metres":300.3,"from_bearing":90,"to_bearing":180}`
    expect admin().put("/walkways/1", curved).status() == 200

    swapped = `{"from_id":2,"to_id":1,"metres":300.3,"from_bearing":90,"to_bearing":null}`
    refused = admin().put("/walkways/1", swapped)
    expect refused.status() == 400 and refused.contains("needs_to_bearing")

    north = `{"from_id":1,"to_id":2,"metres":300.3,"from_bearing":0,"to_bearing":null}`
    expect admin().put("/walkways/1", north).int_at("to_bearing") == 180
    veering = `{"from_id":1,"to_id":2,"metres":300.3,"from_bearing":10}`
    expect admin().put("/walkways/1", veering).int_at("to_bearing") == 190
  })
}

test "when one curves a walkway as another corrects its length, the curve isn't lost" {
  with_server(() => {
    add_junctions(["Station", "Square"])
    expect admin().post("/walkways", straight).status() == 201
    bodies = [straight.replace("}", `,"to_bearing":0}`), straight.replace("12.5", "14")]
    statuses = simulate(only: [], () => {
      tasks.map_index(2, i => admin().put("/walkways/1", bodies[i]).status())
    })

    expect statuses == [200, 200] and admin().get("/walkways").int_at("items.0.to_bearing") == 0
  })
}
