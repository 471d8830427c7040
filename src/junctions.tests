import keys
import server/scenarios
import ./scenes { add_volunteer, admin, server_keys, with_server }

with scenarios
with Keys, keys.KeyChecks = server_keys()

test "staff record a junction" {
  with_server(() => {
    added = admin().post("/junctions", `{"name":"Station","is_start":true}`)
    expect added.status() == 201 and added.body == `{"id":1,"name":"Station","is_start":true}`
    expect admin().post("/junctions", `{"name":""}`).status() == 400
    expect add_volunteer("ann").post("/junctions", `{"name":"Mine"}`).status() == 403
  })
}
