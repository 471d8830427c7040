import json
import server/access_test { Customer }
import server/scenarios { TestClient, anonymous, kill, start }
import ./client { acceptance, arrow, new_post, record_arm, try_accept }
import ./maps { add_old_town }
import ./scenes { add_volunteer, admin, server_keys, with_server }

with scenarios
with Keys, KeyChecks = server_keys()

test "only staff hand out tokens, and a new token ends the last one" {
  with_server(() => {
    ann = add_volunteer("ann")
    expect anonymous().post("/accounts/2/token", "").status() == 401
    expect ann.post("/accounts/2/token", "").status() == 403
    expect admin().post("/accounts/2/token", "").status() == 201
    expect ann.post("/accounts/2/token", "").status() == 401
  })
}

test "a retry doesn't accept arms twice, even if a reply is lost, and they outlast a restart" {
  with_server(() => {
    add_old_town()
    _ = client.record_post(3, 2)
    staff = admin().with_header("idempotency-key", "k")
    body = acceptance([arrow(3, 1, 4), arrow(3, 2, 3)])
    _ = simulate(only: [:lost_reply], () => staff.post("/proposal/accept", body))
    expect staff.post("/proposal/accept", body).status() == 201

    kill()
    start([])
    expect admin().get("/arms").int_at("items.size") == 2
  })
}

fn with_signed_town(scene: fn()) {
  with_server(() => {
    add_old_town()
    for junction_id in [2, 3] { _ = client.record_post(junction_id, 9) }
    _ = record_arm(arrow(3, 1, 4))
    scene()
  })
}

// The search for a working request can't guess these, so the set-up sends one of each.
fn use_staff_routes(name: Str, volunteer: TestClient) {
  landmark = json.object().put("name", name).put("junction_id", 5).finish()
  id = admin().post("/destinations", landmark).int_at("id")
  arms = [arrow(2, id, 2), arrow(3, id, 4)]
  not_skipping = json.object().put("arms", arms).put("skip_unfit", false).finish()
  arm_id = admin().post("/proposal/accept", not_skipping).int_at("arms.0.id")
  expect try_accept(arms, skip_unfit: true).status() == 201

  report = volunteer.post("/reports", json.object().put("arm_id", arm_id).finish())
  expect admin().post("/reports/{report.int_at("id")}/confirm", "").status() == 204

  _ = record_arm(arrow(2, id, 1))
  expect try_accept(turns: [arrow(2, id, 2)]).status() == 201

  posted = try_accept([arrow(6, id, 6)], posts: [new_post(6, 1)])
  expect admin().delete("/arms/{posted.int_at("arms.0.id")}").status() == 204
  expect admin().delete("/junctions/6/post").status() == 204

  walkway = admin().post("/walkways", `{"from_id":4,"to_id":5,"metres":95,"from_bearing":315}`)
  expect admin().delete("/walkways/{walkway.int_at("id")}").status() == 204
}

fn set_up_volunteer(name: Str) -> Customer {
  volunteer = add_volunteer(name)
  use_staff_routes(name, volunteer)
  report = json.object().put("arm_id", 1).put("note", "seen by {name}").finish()
  _ = volunteer.post("/reports", report)
  Customer {
    people: [volunteer],
    staff: [admin()],
    staff_only: ["/accounts/*", "/proposal/*", "POST /reports/:id/*"],
    refused: [(volunteer, "POST PUT DELETE /* except /reports")],
  }
}

// This finds each route by itself, including any that are added later.
test "volunteers change nothing but their own reports, and don't see each other's" {
  set_time_limit(5m)
  access_test.run(with_signed_town, set_up_volunteer, [
    :shared("/junctions/*"),
    :shared("/walkways/*"),
    :shared("/destinations/*"),
    :shared("/posts"),
    :shared("/arms/*"),
    :shared("/survey"),
    :shared_input("POST /reports", "arm_id"),
  ])
}

test "a staff account that isn't the admin's may change the map" {
  with_server(() => {
    id = admin().post("/accounts", `{"name":"Cy","role":"staff"}`).int_at("id")
    token = admin().post("/accounts/{id}/token", "").text_at("token")
    cy = scenes.with_token("cy", token)
    expect cy.post("/junctions", `{"name":"Station"}`).status() == 201
    expect cy.get("/proposal").status() == 200
  })
}
