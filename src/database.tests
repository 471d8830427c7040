// The database keeps these rules itself, so they hold for any route that's added later.
import keys
import sql { Sql }
import server/db
import server/scenarios
import server/test_db
import ./client { arrow, record_arm }
import ./maps { add_old_town }
import ./scenes { server_keys, with_server }

with scenarios
with Keys, keys.KeyChecks = server_keys()

fn is_refused(statement: Sql, why: Str) -> Bool {
  with db.Pool = db.new_pool(), db.Db = test_db.of_scene() {
    _ = db.execute(db.unchecked(statement)) catch e { return "{e.detail()}".contains(why) }
  }

  false
}

test "no statement overfills a post, or leaves an arm off its walkway" {
  with_server(() => {
    add_old_town()
    for junction_id in [2, 3] { _ = client.record_post(junction_id, 1) }
    expect record_arm(arrow(2, 1, 2)).status() == 201 and record_arm(arrow(3, 2, 2)).status() == 201

    full = "more arms than it can hold"
    expect is_refused(
      "insert into arm (junction_id, destination_id, walkway_id) values (3, 1, 4)",
      full,
    )
    expect is_refused("update arm set junction_id = 3 where id = 1", full)

    astray = "doesn't leave its junction"
    expect is_refused("update arm set walkway_id = 4 where id = 1", astray)
    expect is_refused("update walkway set from_id = 1 where id = 2", astray)
  })
}

// `City.new` relies on these.
test "no statement makes a walkway a loop, or gives a post two arms for one destination" {
  with_server(() => {
    add_old_town()
    _ = client.record_post(3, 9)
    expect record_arm(arrow(3, 1, 4)).status() == 201
    expect is_refused("update walkway set to_id = from_id where id = 1", "walkway_check")
    expect is_refused(
      "insert into arm (junction_id, destination_id, walkway_id) values (3, 1, 3)",
      "arm_destination_id_junction_id_key",
    )
  })
}

test "no statement stores a token for the admin" {
  with_server(() => {
    expect is_refused("update account set token_hash = 'x'", "admin_has_no_stored_token")
  })
}
