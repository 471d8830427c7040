import keys
import server/scenarios
import ./maps { add_castle_hill }
import ./scenes { add_junctions, add_volunteer, admin, server_keys, with_server }

with scenarios
with Keys, keys.KeyChecks = server_keys()

test "staff record a junction" {
  with_server(() => {
    added = admin().post("/junctions", `{"name":"Station","is_start":true}`)
    expect added.status() == 201 and added.body == `{"id":1,"name":"Station","is_start":true}`
    expect admin().post("/junctions", `{"name":""}`).status() == 400
    expect add_volunteer("ann").post("/junctions", `{"name":"Mine"}`).status() == 403
  })
}

test "staff correct and delete junctions, and a volunteer lists them" {
  with_server(() => {
    add_junctions(["Sation", "Square", "Bridge"])
    expect admin().put("/junctions/1", `{"name":"Station","is_start":true}`).status() == 200
    expect admin().delete("/junctions/2").status() == 204
    expect admin().delete("/junctions/2").status() == 404

    ann = add_volunteer("ann")
    first = ann.get("/junctions?limit=1")
    expect first.json_at("items") == `[{"id":1,"name":"Station","is_start":true}]`
    expect ann.get("/junctions?after={first.text_at("next")}").text_at("items.0.name") == "Bridge"
  })
}

test "a name that Postgres can't store is the caller's mistake" {
  with_server(() => {
    expect admin().post("/junctions", `{"name":"a\u0000b"}`).status() == 400
  })
}

test "a name has up to 100 characters, and an unknown field is refused" {
  with_server(() => {
    add_castle_hill()
    for (size, status) in [(100, 200), (101, 400)] {
      renamed = json.object().put("name", "é".repeat(size)).finish()
      expect admin().put("/junctions/1", renamed).status() == status
    }

    expect admin().put("/junctions/1", `{"name":"Station","start":true}`).status() == 400
  })
}

fn stopped_trails() -> List<Int> {
  survey = admin().get("/survey")
  List.filled_by(2, at => survey.int_at("destinations.{at}.stops"))
}

test "a renamed start is still a start, until staff unmark it" {
  with_server(() => {
    add_castle_hill()
    renamed = admin().put("/junctions/1", `{"name":"Main Station"}`)
    expect renamed.body == `{"id":1,"name":"Main Station","is_start":true}`
    expect stopped_trails() == [1, 1]

    expect admin().put("/junctions/1", `{"name":"Station","is_start":null}`).status() == 400
    unmarked = admin().put("/junctions/1", `{"name":"Main Station","is_start":false}`)
    expect unmarked.json_at("is_start") == "false" and stopped_trails() == [0, 0]
    expect admin().post("/junctions", `{"name":"Square"}`).json_at("is_start") == "false"
  })
}
