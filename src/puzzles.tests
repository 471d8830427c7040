// A puzzle is a town with its signs and free places. This draws puzzles, and changes to try on
// them.
import random
import ./assessment { Arrow, Changes, Inventory, NewPost }
import ./streets { Streets }
import ./towns { Town, random_grid, random_signs, random_town }
import ./trails { Signage, Signs }

pub data Puzzle {
  town: Town,
  marked: List<Size>,
  signs: List<Signs>,
  room: List<Size>,
  reported: Set<(Size, Size)> = Set(),
}

pub fn Puzzle.inventory(self) -> Inventory {
  room = List<Size?>.filled_by(@room.size, at => if @has_post(at) { @room[at] } else { none })
  Inventory { room, reported: @reported }
}

pub fn Puzzle.signage(self) -> Signage {
  Signage {
    streets: Streets(@town.junction_count, @town.links),
    marked_starts: @marked,
    signs: @signs,
  }
}

pub fn Puzzle.make(edit self, changes: Changes) {
  for post in changes.posts { @room[post.junction] = post.capacity }
  for turn in changes.turns { @signs[turn.destination].arms[turn.junction] = turn.leg }
  for arm in changes.arms {
    @signs[arm.destination].arms[arm.junction] = arm.leg
    @room[arm.junction] -= 1
  }
}

pub fn Puzzle.has_post(self, junction: Size) -> Bool {
  @room[junction] > 0 or @signs.any(signs => signs.arms.has(junction))
}

// Whether it points along one of the ways that leave its junction.
pub fn Puzzle.is_along_a_way(self, arrow: Arrow) -> Bool {
  @town.ways_from(arrow.junction).any(way => way.leg == arrow.leg)
}

// ## Drawing puzzles

pub fn random_puzzle(seed: u64, max_junctions: Size, destination_count: Size = 2) -> Puzzle {
  var rng = random.new(seed)
  town = random_town(edit rng, max_junctions)
  with_random_signs(edit rng, town, destination_count)
}

pub fn random_city_centre(seed: u64, side: Size, destination_count: Size) -> Puzzle {
  var rng = random.new(seed)
  town = random_grid(edit rng, side)
  with_random_signs(edit rng, town, destination_count)
}

fn with_random_signs(edit rng: random.Rng, take town: Town, destination_count: Size) -> Puzzle {
  var marked = List<Size>(), room = List<Size>()
  for junction in 0..town.junction_count {
    if rng.below(3) > 0 { marked.push(junction) }
    room.push([0, 1, 1, 1, 2][rng.below(5)])
  }

  var signs = List<Signs>()
  for _ in 0..destination_count { signs.push(random_signs(edit rng, town)) }
  Puzzle { town, marked, signs, room }
}

// Two junctions in three lose their free places, and with those their post if it has no arm.
pub fn Puzzle.with_fewer_posts(take self, edit rng: random.Rng) -> Puzzle {
  for edit free in @room {
    if rng.below(3) > 0 { free = 0 }
  }

  self
}

// One arm in five gets an open report.
pub fn Puzzle.with_reports(take self, edit rng: random.Rng) -> Puzzle {
  for destination, signs in @signs {
    for junction, _ in signs.arms {
      if rng.below(5) == 0 { @reported.add((destination, junction)) }
    }
  }

  self
}

// ## Drawing changes

// A few arms that may well do harm. Now and then, one is for a walkway that's somewhere else.
pub fn Puzzle.random_arms(self, edit rng: random.Rng) -> List<Arrow> {
  var arms = List<Arrow>()
  for _ in 0..=rng.below(3) {
    leg = rng.below(2 * @town.links.size)
    link = @town.links[leg / 2]
    (near, far) = if leg % 2 == 0 { (link.from, link.to) } else { (link.to, link.from) }
    stray = rng.below(@town.junction_count)
    junction = if rng.below(10) == 0 and stray != far.junction { stray } else { near.junction }
    arms.push(Arrow { destination: rng.below(@signs.size), junction, leg })
  }

  arms
}

// Most of the turns are of arms that are there, and most of the new arms are where there's none.
// Most of the posts are where an arm needs one.
pub fn Puzzle.random_changes(self, edit rng: random.Rng) -> Changes {
  var changes = Changes {}
  for arm in @random_arms(edit rng) {
    is_turn = @signs[arm.destination].arms.has(arm.junction) != (rng.below(10) == 0)
    if is_turn { changes.turns.push(arm) } else { changes.arms.push(arm) }
    if @has_post(arm.junction) == (rng.below(10) == 0) {
      junction = if rng.below(10) == 0 { rng.below(@room.size) } else { arm.junction }
      changes.posts.push(NewPost { junction, capacity: 1 + rng.below(2) })
    }
  }

  changes
}
