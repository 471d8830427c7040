import random
import ./towns { Town, link, random_signs, random_town }

// 0 - 1 - 2
//     |   |
//     3 - 4 - 5
//         |
//         6
fn ladder() -> Streets {
  Streets(7, [
    link(0, 90, 1),
    link(1, 90, 2),
    link(1, 180, 3),
    link(2, 180, 4, 500),
    link(3, 90, 4),
    link(4, 90, 5),
    link(4, 180, 6),
  ])
}

test "a way with fewer new arms beats a shorter one" {
  ways = Ways(ladder(), Signs { goal: 6, arms: Map() }, List.filled(7, Slot.open))
  expect ways.by_leg[0] == Way { leg: 0, arms: 0, length: 800, last_arm: none }
  expect ways.by_new_arm[3] == Way { leg: 8, arms: 2, length: 200, last_arm: 4 }
}

// Tries every way to put up or turn at most `most` arms, at the open junctions from `junction` on.
fn can_arrive(
  town: Town,
  signs: Signs,
  slots: [Slot],
  start: Size,
  most: Int,
  junction: Size = 0,
) -> Bool {
  if most == 0 or junction == town.junction_count { return town.distance(signs, start) is not none }
  if can_arrive(town, signs, slots, start, most, junction + 1) { return true }
  if slots[junction] != :open { return false }
  town.ways_from(junction).any(way => {
    var more = copy signs
    more.arms[junction] = way.leg
    can_arrive(town, more, slots, start, most - 1, junction + 1)
  })
}

test "the arms needed are the fewest that trying every choice finds" (seed: u64) {
  var rng = random.new(seed)
  town = random_town(edit rng, 7)
  signs = random_signs(edit rng, town)
  slots =
    List<Slot>.filled_by(town.junction_count, _ => if rng.below(4) == 0 { :closed } else { :open })
  map = Streets(town.junction_count, town.links)
  ways = Ways(map, signs, slots)
  for start in 0..town.junction_count {
    needed = ways.arms_needed(map, signs, start)
    for most in 0..=3 {
      expect can_arrive(town, signs, slots, start, most) == (needed is some(arms) and arms <= most)
    }
  }
}
