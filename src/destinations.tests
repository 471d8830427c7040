import keys
import server/scenarios
import ./maps { add_castle_hill }
import ./scenes { add_junctions, admin, server_keys, with_server }

with scenarios
with Keys, keys.KeyChecks = server_keys()

test "staff record a destination, move it and delete it" {
  with_server(() => {
    add_junctions(["Square", "Bridge"])
    expect admin().post("/destinations", `{"name":"Castle","junction_id":3}`).status() == 404
    expect admin().post("/destinations", `{"name":"Castle","junction_id":1}`).status() == 201
    expect admin().post("/destinations", `{"name":"Castle","junction_id":2}`).status() == 409

    expect admin().put("/destinations/1", `{"name":"Keep","junction_id":2}`).status() == 200
    expect admin().get("/destinations").json_at("items")
      == `[{"id":1,"name":"Keep","junction_id":2}]`
    expect admin().delete("/junctions/2").status() == 409
    expect admin().delete("/destinations/1").status() == 204
    expect admin().get("/destinations").int_at("items.size") == 0
  })
}

test "a destination can't be renamed to another's name" {
  with_server(() => {
    add_castle_hill()
    expect admin().put("/destinations/1", `{"name":"Museum","junction_id":7}`).status() == 409
  })
}
