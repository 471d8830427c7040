import random
import ./towns { link, random_signs, random_town }

//     3
//     |
// 0 - 1 - 2
//     |
//     4
fn crossroads() -> Streets {
  Streets(5, [link(0, 90, 1, 10), link(1, 90, 2, 20), link(1, 0, 3, 40), link(1, 180, 4, 80)])
}

test "each starting point is listed once, and the goal isn't one" {
  signs = Signs { goal: 3, arms: Map.of_pairs([(1, 4), (3, 5), (4, 7)]) }
  expect starting_points(signs, [4, 0, 3]) == [0, 1, 4]
}

test "with no advice, a stranger crosses straight over" {
  expect fates(crossroads(), Signs { goal: 2, arms: Map() }, [0, 1, 2, 3])
    == [:arrives(30), :stops(1), :arrives(0), :stops(4)]
}

test "an arm turns everyone who passes it, and one at the goal is ignored" {
  signs = Signs { goal: 3, arms: Map.of_pairs([(1, 4), (3, 5)]) }
  expect fates(crossroads(), signs, [0, 4, 3]) == [:arrives(50), :arrives(120), :arrives(0)]
  expect route(crossroads(), signs, 4) == [7, 4]
}

test "two arms that point at each other make a circle" {
  signs = Signs { goal: 3, arms: Map.of_pairs([(1, 2), (2, 3)]) }
  expect fates(crossroads(), signs, [0, 2]) == [:circles(1), :circles(1)]
  expect route(crossroads(), signs, 0) == [0, 2, 3]
}

test "a trail that passes a junction twice, by different walkways, isn't a circle" {
  streets =
    Streets(5, [link(0, 90, 1), link(1, 90, 2), link(2, 315, 3), link(3, 180, 1), link(1, 180, 4)])
  expect fates(streets, Signs { goal: 4, arms: Map() }, [0]) == [:arrives(500)]
}

test "trails agree with a stranger who walks each one" (seed: u64) {
  var rng = random.new(seed)
  town = random_town(edit rng, 12)
  signs = random_signs(edit rng, town)
  streets = Streets(town.junction_count, town.links)
  var starts = List<Size>.filled_by(town.junction_count, junction => junction)
  rng.shuffle(edit starts)

  for at, fate in fates(streets, signs, starts) {
    walk = town.walk(signs, starts[at])
    expect route(streets, signs, starts[at]) == Set.of(walk.ways.map(way => way.leg)).keys()
    match fate {
      :arrives(length) => expect town.distance(signs, starts[at]) == length
      :stops(junction) =>
        expect junction == walk.end and junction != signs.goal and not walk.gave_up
      :circles(junction) => {
        on_loop = walk.ways.last_items(2 * town.links.size).map(way => way.near.junction)
        expect walk.gave_up and on_loop.has(junction)
      }
    }
  }
}
