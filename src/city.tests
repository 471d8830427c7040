// Drawn towns go in through the routes, and every answer is compared with the plain model's.
import json
import keys
import random
import server/scenarios
import ./drawn { Recorded, Step, Trail }
import ./puzzles { random_puzzle }
import ./trails { Signs }
import ./scenes { add_volunteer, admin, server_keys, with_server }

with scenarios
with Keys, keys.KeyChecks = server_keys()

fn get_trails(path: Str) -> List<Trail> {
  json.decode<List<Trail>>(admin().get(path).json_at("trails"))
}

// `all_signs` is what a stranger would see, under the assumptions in `query`.
fn expect_surveys(
  edit rng: random.Rng,
  town: Recorded,
  all_signs: [Signs],
  query: Str,
  percent: Int,
) {
  survey = admin().get("/survey?{query}")
  expect survey.int_at("destinations.size") == all_signs.size

  for destination, signs in all_signs {
    id = town.destination_ids[destination]
    found = get_trails("/destinations/{id}/trails?{query}")
    starts = town.starts(signs)
    expect found.size == starts.size
    for at, trail in found { town.expect_trail(trail, signs, starts[at], percent) }

    expect get_trails("/destinations/{id}/trails?only_problems=true&{query}")
      == found.filter(trail => trail.metres is none or trail.is_long_detour)

    tally = json.object()
      .put("id", id)
      .put("name", "D{destination}")
      .put("complete", found.count(trail => trail.outcome == "complete"))
      .put("stops", found.count(trail => trail.outcome == "stops"))
      .put("circles", found.count(trail => trail.outcome == "circles"))
      .put("long_detours", found.count(trail => trail.is_long_detour))
    expect survey.json_at("destinations.{destination}") == tally.finish()

    start = rng.below(town.junction_ids.size)
    walk = admin().get("/destinations/{id}/trails/{town.junction_ids[start]}?{query}")
    town.expect_trail(json.decode<Trail>(walk.json_at("trail")), signs, start, percent)
    expect json.decode<List<Step>>(walk.json_at("steps")) == town.steps(signs, start)
  }
}

test "a drawn town's trails are the model's, with and without its reported arms" (seed: u64) {
  set_time_limit(5m)
  with_server(() => {
    var rng = random.new(seed +% 1)
    town = drawn.record(edit rng, random_puzzle(seed, 8, 3))

    ann = add_volunteer("ann")
    var unreported = copy town.puzzle.signs
    for (destination, junction), arm_id in town.arm_ids {
      if rng.below(2) == 0 { continue }
      report_id = drawn.id_of(ann.post("/reports", json.object().put("arm_id", arm_id).finish()))
      if rng.below(3) == 0 {
        expect admin().post("/reports/{report_id}/dismiss", "").status() == 204
      } else {
        _ = unreported[destination].arms.swap_remove(junction)
      }
    }

    expect_surveys(edit rng, town, town.puzzle.signs, "", 150)
    percent = 100 + 50 * rng.below(4)
    expect_surveys(
      edit rng,
      town,
      unreported,
      "trust_reports=true&detour_percent={percent}",
      percent,
    )
  })
}
