import random
import ./harm_model { score }
import ./planning_model { best_rank, can_rescue, candidates, changes_for, is_within, rank }
import ./puzzles { Puzzle, random_city_centre, random_puzzle }
import ./towns { Town, link }
import ./trails { Signs }
import ./streets

fn random_limits(edit rng: random.Rng, max_arms: Size, max_posts: Size) -> Limits {
  turn_arms = max_posts == 0 or rng.below(2) == 0
  Limits { max_arms, turn_arms, max_posts, post_capacity: 1 + rng.below(2) }
}

fn expect_best(puzzle: Puzzle, limits: Limits) {
  found = plan(puzzle.signage(), puzzle.inventory(), limits)
  var arms = List<Arrow>()
  expect found.is_best_possible and is_within(found.changes, limits)
  expect rank(puzzle, found.changes)
    == best_rank(puzzle, edit arms, candidates(puzzle, limits), limits)
  expect can_rescue(puzzle, limits) == (found.changes != Changes {})
}

test "in a small town, no other set of arms rescues more" (seed: u64) {
  for max_arms in 0..=3 { expect_best(random_puzzle(seed, 7), Limits { max_arms }) }
}

test "in a small town, no other changes of any kind do better" (seed: u64) {
  set_time_limit(120s)
  var rng = random.new(seed +% 1)
  puzzle = random_puzzle(seed, 7).with_fewer_posts(edit rng).with_reports(edit rng)
  for max_arms in 0..=3 {
    for max_posts in 0..=2 {
      expect_best(puzzle, random_limits(edit rng, max_arms, max_posts))
    }
  }
}

// The changes rescue whom the check says, lengthen no trail, and are each needed.
fn expect_sound(puzzle: Puzzle, found: Changes) {
  rescues = assessment.assess(puzzle.signage(), puzzle.inventory(), found)
  expect score(puzzle, found) == rescues.size

  for destination, before in puzzle.signs {
    after = assessment.with_arrows(before, destination, found.arrows())
    for start in 0..puzzle.town.junction_count {
      if puzzle.town.distance(before, start) is some(was) {
        expect puzzle.town.distance(after, start) is some(now) and now <= was
      }
    }

    for rescue in rescues.filter(rescue => rescue.destination == destination) {
      expect puzzle.town.distance(after, rescue.start) == rescue.length
    }
  }

  for arm in found.arrows() {
    fewer = changes_for(puzzle, found.arrows().filter(other => other != arm), puzzle.signs.size)
    expect (score(puzzle, fewer) else 0) < rescues.size
  }
}

test "a plan rescues whom it says, lengthens no trail and has no needless arm" (
  seed: u64,
  is_hurried: Bool,
) {
  puzzle = random_puzzle(seed, 30)
  found = plan(
    puzzle.signage(),
    puzzle.inventory(),
    Limits { max_arms: 6 },
    if is_hurried { 0 } else { 100_000 },
  ).changes
  expect_sound(puzzle, found)
}

test "a hurried plan only says that it's the best if a full search agrees" (seed: u64) {
  puzzle = random_puzzle(seed, 14)
  hurried = plan(puzzle.signage(), puzzle.inventory(), Limits { max_arms: 3 }, allowance: 0)
  full = plan(puzzle.signage(), puzzle.inventory(), Limits { max_arms: 3 })
  expect full.is_best_possible
  if hurried.is_best_possible {
    expect score(puzzle, hurried.changes) == score(puzzle, full.changes)
  }
}

test "a hurried plan only says that it has the fewest posts if a full search agrees" (seed: u64) {
  var rng = random.new(seed +% 1)
  puzzle = random_puzzle(seed, 14).with_fewer_posts(edit rng)
  limits = random_limits(edit rng, 5, 3)
  hurried = plan(puzzle.signage(), puzzle.inventory(), limits, allowance: 0)
  full = plan(puzzle.signage(), puzzle.inventory(), limits)
  expect full.is_best_possible
  if hurried.is_best_possible {
    expect rank(puzzle, hurried.changes) == rank(puzzle, full.changes)
  }
}

// Visitors start at 0 and 3. The post at 1 has one place, which would help either destination. But
// the one at 5 can also be reached from the post at 2, by a longer walk.
//
//     4
//     |
// 0 - 1 - 2 - 3
//       \ |
//         5
fn contested_post() -> Puzzle {
  links: List<streets.Link> = [
    link(0, 90, 1),
    link(1, 90, 2),
    link(2, 90, 3),
    link(1, 0, 4, 50),
    link(1, 120, 5, 10),
    link(2, 180, 5, 500),
  ]
  Puzzle {
    town: Town { junction_count: 6, links },
    marked: [0, 3],
    signs: [Signs { goal: 5, arms: Map() }, Signs { goal: 4, arms: Map() }],
    room: [0, 1, 1, 0, 0, 0],
  }
}

test "the search gives up a greedy choice that took another destination's only place" {
  puzzle = contested_post()
  hurried = plan(puzzle.signage(), puzzle.inventory(), Limits { max_arms: 2 }, allowance: 0)
  expect score(puzzle, hurried.changes) == 2 and not hurried.is_best_possible

  full = plan(puzzle.signage(), puzzle.inventory(), Limits { max_arms: 2 })
  expect score(puzzle, full.changes) == 4 and full.is_best_possible
}

test "of two arms that rescue the same trails, only one is kept" {
  puzzle = contested_post()
  (signage, inventory) = (puzzle.signage(), puzzle.inventory())
  broken: List<List<Size>> = [[0, 3], [0, 3]]
  search = Search { signage, inventory, limits: Limits { max_arms: 2 }, broken }
  sites = [Site { destination: 0, junction: 1 }, Site { destination: 0, junction: 2 }]
  expect search.aim(0, sites) == [Arrow { destination: 0, junction: 1, leg: 8 }]
}

// Adds junctions with no walkways, and destinations there that nobody can reach.
fn with_outskirts(take puzzle: Puzzle, junctions: Size, destinations: Size) -> Puzzle {
  for _ in 0..destinations {
    puzzle.signs.push(Signs { goal: puzzle.town.junction_count, arms: Map() })
  }

  puzzle.town.junction_count += junctions
  puzzle.room.grow_by(junctions, 0)
  puzzle
}

test "the search gives up a greedy choice in a city of the size that README.md describes" {
  widened = with_outskirts(contested_post(), 62_500, 98)
  found = plan(widened.signage(), widened.inventory(), Limits { max_arms: 2 })
  expect score(contested_post(), found.changes) == 4
}

// It takes more than the allowance just to look at each destination once.
test "a town gets its best plan, however much it takes to look at the city around it" (seed: u64) {
  puzzle = random_puzzle(seed, 7)
  widened = with_outskirts(puzzle, 500, 500)
  limits = Limits { max_arms: 2 }
  found = plan(widened.signage(), widened.inventory(), limits, allowance: 350_000)

  var arms = List<Arrow>()
  expect rank(puzzle, found.changes)
    == best_rank(puzzle, edit arms, candidates(puzzle, limits), limits)
  expect found.is_best_possible
}

// Every destination is at the square, 5. Arms at the market, 1, and the church, 3, rescue four of
// its five starts, and make one at the corner, 2, needless. The pier, 6, needs one there and one at
// the gate, 7.
fn market_town(destination_count: Size) -> Puzzle {
  links: List<streets.Link> = [
    link(0, 90, 1, 100_00),
    link(1, 90, 2, 100_00),
    link(4, 180, 3, 100_00),
    link(3, 180, 2, 100_00),
    link(2, 315, 5, 100_00),
    link(1, 0, 5, 150_00),
    link(3, 270, 5, 150_00),
    link(7, 0, 5, 100_00),
    link(6, 90, 7, 100_00),
    link(6, 90, 7, 120_00),
  ]
  Puzzle {
    town: Town { junction_count: 8, links },
    marked: [0, 1, 3, 4, 6],
    signs: List.filled(destination_count, Signs { goal: 5, arms: Map() }),
    room: [0, 10, 10, 10, 0, 0, 10, 10],
  }
}

test "a plan spends the arms that it saves by leaving out needless ones" {
  set_time_limit(120s)
  puzzle = market_town(10)
  found = plan(puzzle.signage(), puzzle.inventory(), Limits { max_arms: 30 }).changes
  expect (found.arms.size, score(puzzle, found)) == (30, some(45))
}

// Returns how many the plan rescues.
fn expect_well_spent(puzzle: Puzzle, limits: Limits, allowance: Size) -> Int {
  found = plan(puzzle.signage(), puzzle.inventory(), limits, allowance)
  expect is_within(found.changes, limits) and score(puzzle, found.changes) == found.rescued
  expect_sound(puzzle, found.changes)

  var accepted = copy puzzle
  accepted.make(found.changes)
  spare = Limits {
    ..limits,
    max_arms: limits.max_arms - found.changes.arrows().size,
    max_posts: limits.max_posts - found.changes.posts.size,
  }

  expect not can_rescue(accepted, spare)
  expect plan(accepted.signage(), accepted.inventory(), spare).changes == Changes {}
  found.rescued
}

test "however soon the search stops, its spare arms are of no use and the others are needed" (
  seed: u64,
  is_hurried: Bool,
) {
  set_time_limit(120s)
  puzzle = random_city_centre(seed, 7, 4)
  for max_arms in [3, 5, 8, 12, 16, 20, 30] {
    _ = expect_well_spent(puzzle, Limits { max_arms }, if is_hurried { 0 } else { 20_000 })
  }
}

test "however soon the search stops, more kinds of work are well spent and never rescue fewer" (
  seed: u64,
  is_hurried: Bool,
) {
  set_time_limit(120s)
  var rng = random.new(seed +% 1)
  puzzle = random_city_centre(seed, 6, 3).with_fewer_posts(edit rng).with_reports(edit rng)
  allowance = if is_hurried { 0 } else { 20_000 }
  for max_arms in [3, 6, 12, 30] {
    plain = plan(puzzle.signage(), puzzle.inventory(), Limits { max_arms }, allowance)
    least = score(puzzle, plain.changes) else panic("a plan does no harm")
    for max_posts in [0, 1, 2 + rng.below(4)] {
      limits = random_limits(edit rng, max_arms, max_posts)
      expect expect_well_spent(puzzle, limits, allowance) >= least
    }
  }
}

// Every walkway is doubled, so nobody moves without an arm. The start, 0, has no post. From 1, the
// way by 2 needs a second post, and the way by 3 and 4 needs one more arm instead.
test "a trail takes more arms, where the way with the fewest would run out of posts" {
  var links = List<streets.Link>()
  for (from, to) in [(0, 6), (6, 1), (1, 2), (2, 5), (1, 3), (3, 4), (4, 5)] {
    links.extend([link(from, 90, to), link(from, 90, to)])
  }

  puzzle = Puzzle {
    town: Town { junction_count: 7, links },
    marked: [0],
    signs: [Signs { goal: 5, arms: Map() }],
    room: [0, 1, 0, 1, 1, 0, 1],
  }

  found = plan(puzzle.signage(), puzzle.inventory(), Limits { max_arms: 5, max_posts: 1 }, 0)
  expect found.changes.arms.map(arm => arm.junction) == [0, 1, 3, 4, 6]
  expect expect_well_spent(puzzle, Limits { max_arms: 4, max_posts: 1 }, 0) == 0
  expect expect_well_spent(puzzle, Limits { max_arms: 4, max_posts: 2 }, 0) == 1
}

// The goal is 0. Arms at both 1 and 2 rescue three starts. A turn or a new post at 5 rescues two
// for just one arm, but then the other arm is of no use.
test "a hurried plan isn't tempted by a turn or a post into rescuing fewer" {
  var links: List<streets.Link> = [link(5, 270, 6), link(2, 270, 3), link(2, 270, 4)]
  for (from, to) in [(2, 1), (1, 0), (5, 0)] {
    links.extend([link(from, 90, to), link(from, 90, to)])
  }

  var puzzle = Puzzle {
    town: Town { junction_count: 7, links },
    marked: [2, 3, 4, 5, 6],
    signs: [Signs { goal: 0, arms: Map() }],
    room: [0, 1, 1, 0, 0, 0, 0],
  }

  (turn_arms, max_posts) = each((true, 0), (false, 1), (true, 1))
  if turn_arms { puzzle.signs[0].arms[5] = 0 }
  expect expect_well_spent(puzzle, Limits { max_arms: 2 }, 0) == 3
  expect expect_well_spent(puzzle, Limits { max_arms: 1, turn_arms, max_posts }, 0) == 2
  expect expect_well_spent(puzzle, Limits { max_arms: 2, turn_arms, max_posts }, 0) == 3
}

// The goals are 3 and 4, and there's no post. A post at 1 gives the shorter walk to 3, but only one
// at 2 serves both.
//
//     3   4
//     | \ |
// 0 - 1 - 2 - 5
test "a plan gives up a post, where one that's shared rescues as many" {
  links: List<streets.Link> = [
    link(0, 90, 1),
    link(1, 90, 2),
    link(2, 90, 5),
    link(1, 0, 3, 10),
    link(2, 315, 3),
    link(2, 0, 4),
  ]
  puzzle = Puzzle {
    town: Town { junction_count: 6, links },
    marked: [0],
    signs: [Signs { goal: 3, arms: Map() }, Signs { goal: 4, arms: Map() }],
    room: [0, 0, 0, 0, 0, 0],
  }

  limits = Limits { max_arms: 2, max_posts: 2, post_capacity: 2 }
  found = plan(puzzle.signage(), puzzle.inventory(), limits)
  expect found.changes.posts == [NewPost { junction: 2, capacity: 2 }]
  expect_best(puzzle, limits)

  hurried = plan(puzzle.signage(), puzzle.inventory(), limits, allowance: 0)
  expect hurried.changes.posts.size == 2 and not hurried.is_best_possible
}
