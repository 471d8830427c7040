import keys
import tasks
import server/scenarios { Reply, TestClient, anonymous }
import server/two_worlds
import ./client { arrow, record_arm }
import ./maps { add_old_town }
import ./scenes { add_volunteer, admin, server_keys, with_server }

with scenarios
with Keys, keys.KeyChecks = server_keys()

// Arm 1, on the bridge, completes the trail from the station to the castle.
fn with_signed_bridge(scene: fn()) {
  with_server(() => {
    add_old_town()
    _ = client.record_post(3, 1)
    _ = record_arm(arrow(3, 1, 4))
    scene()
  })
}

fn report(volunteer: TestClient) -> Reply {
  volunteer.post("/reports", `{"arm_id":1,"note":"Only the bracket is left."}`)
}

fn outcome(query: Str = "") -> Text {
  admin().get("/destinations/1/trails{query}").text_at("trails.0.outcome")
}

test "a confirmed report takes the arm off the map, and settles the others about it" {
  with_signed_bridge(() => {
    (ann, bo) = (add_volunteer("ann"), add_volunteer("bo"))
    expect report(ann).status() == 201 and report(bo).status() == 201
    expect outcome() == "complete" and outcome("?trust_reports=true") == "stops"

    expect ann.post("/reports/1/confirm", "").status() == 403
    expect admin().post("/reports/1/confirm", "").status() == 204
    expect outcome() == "stops" and report(ann).status() == 404
    expect bo.get("/reports").text_at("items.0.status") == "confirmed"
    expect admin().post("/reports/2/dismiss", "").contains("already_settled")
    expect record_arm(arrow(3, 2, 3)).status() == 201
  })
}

test "a dismissed report leaves the arm up, and it can be reported again" {
  with_signed_bridge(() => {
    ann = add_volunteer("ann")
    expect report(ann).status() == 201 and report(ann).contains("already_reported")
    expect admin().post("/reports/1/dismiss", "").status() == 204
    expect admin().post("/reports/1/confirm", "").status() == 409
    expect outcome("?trust_reports=true") == "complete" and report(ann).status() == 201

    expect admin().delete("/arms/1").status() == 204
    expect admin().get("/reports?status=dismissed").int_at("items.size") == 1
    expect admin().get("/reports?status=confirmed").int_at("items.size") == 1
  })
}

test "a note has up to 1,000 characters" {
  with_signed_bridge(() => {
    for (size, status) in [(1001, 400), (1000, 201)] {
      body = json.object().put("arm_id", 1).put("note", "é".repeat(size)).finish()
      expect admin().post("/reports", body).status() == status
    }
  })
}

test "staff see every report, and a volunteer only their own" {
  with_signed_bridge(() => {
    (ann, bo) = (add_volunteer("ann"), add_volunteer("bo"))
    _ = report(ann)
    expect ann.get("/reports").text_at("items.0.note") == "Only the bracket is left."
    expect admin().get("/reports").int_at("items.size") == 1
    expect bo.get("/reports").int_at("items.size") == 0
  })
}

test "when a report is confirmed and dismissed at once, only one happens" {
  with_signed_bridge(() => {
    _ = report(add_volunteer("ann"))
    actions = ["confirm", "dismiss"]
    statuses = simulate(only: [], () => {
      tasks.map_index(2, i => admin().post("/reports/1/{actions[i]}", "").status())
    })

    expect statuses.sorted() == [204, 409]
    expect outcome() == if statuses[0] == 204 { "stops" } else { "complete" }
  })
}

test "when someone reports an arm twice at once, only one report is opened" {
  with_signed_bridge(() => {
    ann = add_volunteer("ann")
    statuses = simulate(only: [], () => tasks.map_index(2, _ => report(ann).status()))
    expect statuses.sorted() == [201, 409] and ann.get("/reports").int_at("items.size") == 1
  })
}

test "when an arm is reported as it's taken down, no report stays open" {
  with_signed_bridge(() => {
    ann = add_volunteer("ann")
    statuses = simulate(only: [], () => tasks.map_index(2, i => {
      if i == 0 { report(ann).status() } else { admin().delete("/arms/1").status() }
    }))

    expect statuses == [201, 204] or statuses == [404, 204]
    expect admin().get("/reports?status=open").int_at("items.size") == 0
    expect admin().get("/reports?status=confirmed").int_at("items.size") == Int(statuses[0] == 201)
  })
}

test "a settled report goes with its destination or its junction" {
  with_server(() => {
    scenes.add_junctions(["Square", "Gate"])
    _ = admin().post("/walkways", `{"from_id":1,"to_id":2,"metres":10,"from_bearing":0}`)
    _ = client.record_post(1, 2)
    for id, name in ["Keep", "Moat"] {
      _ = admin()
        .post("/destinations", json.object().put("name", name).put("junction_id", 2).finish())
      _ = record_arm(arrow(1, id + 1, 1))
      expect admin().post("/reports", json.object().put("arm_id", id + 1).finish()).status() == 201
      expect admin().post("/reports/{id + 1}/confirm", "").status() == 204
    }

    expect admin().delete("/destinations/1").status() == 204
    expect admin().get("/reports").int_at("items.size") == 1
    for path in ["/junctions/1/post", "/walkways/1", "/junctions/1"] {
      expect admin().delete(path).status() == 204
    }

    expect admin().get("/reports").int_at("items.size") == 0
  })
}

// That an arm was reported isn't secret, since `trust_reports` shows it.
test "nothing that another volunteer is sent depends on a report's note" {
  set_time_limit(5m)
  two_worlds.run(with_signed_bridge, worlds => {
    (ann, bo) = (add_volunteer("ann"), add_volunteer("bo"))
    _ = worlds.secretly_either(
      owner: ann,
      outsiders: [bo, anonymous()],
      () => ann.post("/reports", `{"arm_id":1,"note":"My neighbour took it."}`),
      () => ann.post("/reports", `{"arm_id":1}`),
    )
    _ = report(bo)
    worlds.also_get(["/reports?status=open&limit=1", "/survey?trust_reports=true"])
  })
}
