import random
import ./towns { link, random_signs, random_town }

test turn {
  180, 0   => 0
  0, 180   => 0
  180, 90  => 90
  180, 350 => 10
  170, 10  => 20
  350, 160 => 10
  90, 90   => 180
}

test straightest {
  []           => none
  [170]        => 0
  [90, 45]     => 1
  [90, 46]     => none
  [30, 90, 30] => none
  [31, 90, 30] => 2
}

test "people cross a T-junction along its top, and stop if they come up its stem" {
  streets = Streets(4, [link(0, 90, 1), link(1, 90, 2), link(3, 0, 1)])
  expect streets.legs.map(leg => leg.straight_on) == [2, none, none, 1, none, none]
  expect streets.only_exit(3) == 4 and streets.only_exit(1) is none
  expect streets.exit_by(1, 2) == 5 and streets.exit_by(0, 2) is none
}

test "straight on goes by the end of a curved walkway, and not by its start" {
  curve = Link { ..link(0, 0, 1), to: End { junction: 1, bearing: 270 } }
  streets = Streets(4, [curve, link(1, 0, 2), link(1, 90, 3)])
  expect streets.legs[0].straight_on == 4
}

test "the shortest walk may take more walkways, and there's none from an island" {
  streets = Streets(4, [link(0, 90, 2, 500), link(0, 45, 1, 200), link(2, 315, 1, 299)])
  expect streets.shortest_walks(2) == [499, 299, 0, none]
}

test "shortest walks agree with a plain search, and no trail beats them" (seed: u64) {
  var rng = random.new(seed)
  town = random_town(edit rng, 12)
  signs = random_signs(edit rng, town)
  walks = Streets(town.junction_count, town.links).shortest_walks(signs.goal)
  expect walks == town.shortest_walks(signs.goal)
  for start, shortest in walks {
    if town.distance(signs, start) is some(walked) {
      expect shortest is some(least) and least <= walked
    }
  }
}

test "a walk along the longest walkways doesn't overflow 32 bits" {
  links = List.filled_by(500, at => link(at, 90, at + 1, 10_000_000))
  expect Streets(501, links).shortest_walks(500)[0] == 5_000_000_000
}
