// Whichever record staff correct, a field that they leave out is never silently reset.
import json { Json }
import keys
import random
import server/scenarios
import ./client { Metres }
import ./maps { add_castle_hill }
import ./scenes { add_junctions, admin, server_keys, with_server }

with scenarios
with Keys, keys.KeyChecks = server_keys()

// The fields come from the record as it's listed, so this covers any that are added later.
test "sending back any of a record's fields, as they are, changes nothing" {
  (list, key, path) = each(
    ("/junctions", "id", "/junctions/1"),
    ("/walkways", "id", "/walkways/1"),
    ("/destinations", "id", "/destinations/1"),
    ("/posts", "junction_id", "/junctions/1/post"),
  )

  with_server(() => {
    add_castle_hill()
    curved = `{"from_id":1,"to_id":2,"metres":300.3,"from_bearing":90,"to_bearing":180}`
    expect admin().put("/walkways/1", curved).status() == 200
      and client.record_post(1, 7).status() == 200

    before = admin().get(list)
    var fields = json.decode<Map<Text, json.RawJson>>(before.json_at("items.0"))
    _ = fields.swap_remove(key)
    for subset in 0..1 << fields.size {
      var sent = copy fields
      for at, name in fields.keys() {
        if (subset >> at) % 2 == 1 { _ = sent.swap_remove(name) }
      }

      status = admin().put(path, json.encode(sent)).status()
      expect status == 200 or (status == 400 and sent.size < fields.size)
      expect admin().get(list).body == before.body
    }
  })
}

data Way is Json { from_id: Int, to_id: Int, metres: Metres, from_bearing: Int, to_bearing: Int }

// Half of them are straight.
fn random_way(edit rng: random.Rng) -> Way {
  from_id = 1 + rng.below(3)
  from_bearing = 90 * rng.below(4)
  Way {
    from_id,
    to_id: 1 + (from_id + rng.below(2)) % 3,
    metres: Metres.units(1 + rng.below(500)),
    from_bearing,
    to_bearing: (from_bearing + [180, 180, 180, 180, 0, 90, 179, 181][rng.below(8)]) % 360,
  }
}

test "a walkway's far bearing is the one that's sent, or else it keeps its shape" (seed: u64) {
  with_server(() => {
    var rng = random.new(seed), recorded = random_way(edit rng)
    add_junctions(["Station", "Bridge", "Quay"])
    expect admin().post("/walkways", json.encode(recorded)).status() == 201

    for _ in 0..12 {
      var sent = random_way(edit rng)
      if rng.below(2) == 0 {
        sent = Way { ..sent, from_id: recorded.from_id, to_id: recorded.to_id }
      }

      given = ",\"to_bearing\":{sent.to_bearing}"
      far_bearing = [given, "", `,"to_bearing":null`][rng.below(3)]
      reply = admin().put("/walkways/1", json.encode(sent).replace(given, far_bearing))

      expected: Way? = if far_bearing == given {
        sent
      } else if [180, -180].has(recorded.from_bearing - recorded.to_bearing) {
        Way { ..sent, to_bearing: (sent.from_bearing - 180).floor_mod(360) }
      } else if (sent.from_id, sent.to_id) == (recorded.from_id, recorded.to_id) {
        Way { ..sent, to_bearing: recorded.to_bearing }
      } else {
        none
      }

      expect reply.status() == if expected is none { 400 } else { 200 }
      recorded = expected else recorded
      expect json.decode<Way>(admin().get("/walkways").json_at("items.0")) == recorded
    }
  })
}
