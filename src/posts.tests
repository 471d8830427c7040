import keys
import server/scenarios
import ./scenes { add_junctions, admin, server_keys, with_server }

with scenarios
with Keys, keys.KeyChecks = server_keys()

test "staff put up a post, enlarge it and take it down" {
  with_server(() => {
    add_junctions(["Square"])
    expect admin().put("/junctions/2/post", `{"capacity":2}`).status() == 404
    expect admin().put("/junctions/1/post", `{"capacity":0}`).status() == 400
    expect admin().put("/junctions/1/post", `{"capacity":2}`).status() == 200
    expect admin().put("/junctions/1/post", `{"capacity":3}`).status() == 200
    expect admin().get("/posts").json_at("items") == `[{"junction_id":1,"capacity":3}]`
    expect admin().delete("/junctions/1/post").status() == 204
    expect admin().delete("/junctions/1/post").status() == 404
  })
}

test "a post holds up to 1,000 arms, and keeps its junction on the map" {
  with_server(() => {
    add_junctions(["Square"])
    expect admin().put("/junctions/1/post", `{"capacity":1001}`).status() == 400
    expect admin().put("/junctions/1/post", `{"capacity":1000}`).status() == 200
    expect admin().delete("/junctions/1").status() == 409
  })
}
