// Small towns for tests, and a plain model of a stranger who walks in them. The model is written
// from the spec, README.md and NOTES.md, and calls none of the program's functions.
import random
import ./streets { Bearing, Centimetres, End, Link }
import ./trails { Signs }

pub data Town { junction_count: Size, links: List<Link> }

// A straight walkway.
pub fn link(from: Size, bearing: Bearing, to: Size, length: Centimetres = 100) -> Link {
  Link {
    from: End { junction: from, bearing },
    to: End { junction: to, bearing: (bearing + 180) % 360 },
    length,
  }
}

// Bearings are multiples of 45°, so turns often tie, or are just at the limit of straight on.
pub fn random_town(edit rng: random.Rng, max_junctions: Size) -> Town {
  junction_count = 2 + rng.below(max_junctions - 1)
  var links = List<Link>()
  for _ in 0..junction_count + rng.below(junction_count) {
    from = rng.below(junction_count)
    to = (from + 1 + rng.below(junction_count - 1)) % junction_count
    links.push(Link {
      from: End { junction: from, bearing: 45 * rng.below(8) },
      to: End { junction: to, bearing: 45 * rng.below(8) },
      length: 1 + rng.below(500),
    })
  }

  Town { junction_count, links }
}

// Long straight streets, where many trails share the same few arms. One walkway in six is left out.
pub fn random_grid(edit rng: random.Rng, side: Size) -> Town {
  var links = List<Link>()
  for here in 0..side * side {
    if here % side < side - 1 and rng.below(6) > 0 {
      links.push(link(here, 90, here + 1, 1 + rng.below(500)))
    }

    if here / side < side - 1 and rng.below(6) > 0 {
      links.push(link(here, 180, here + side, 1 + rng.below(500)))
    }
  }

  Town { junction_count: side * side, links }
}

// About one junction in three has an arm, which points any way at all.
pub fn random_signs(edit rng: random.Rng, town: Town) -> Signs {
  var arms = Map<Size, Size>()
  for junction in 0..town.junction_count {
    ways = town.ways_from(junction)
    if not ways.is_empty() and rng.below(3) == 0 { arms[junction] = ways[rng.below(ways.size)].leg }
  }

  Signs { goal: rng.below(town.junction_count), arms }
}

pub data Way { leg: Size, walkway: Size, near: End, far: End, length: Int }

pub fn Town.ways_from(self, junction: Size) -> List<Way> {
  var ways = List<Way>()
  for walkway, each in @links {
    if each.from.junction != junction and each.to.junction != junction { continue }
    length = each.length
    ways.push(Way { leg: 2 * walkway, walkway, near: each.from, far: each.to, length })
    ways.push(Way { leg: 2 * walkway + 1, walkway, near: each.to, far: each.from, length })
  }

  ways.filter(way => way.near.junction == junction)
}

fn Town.choose(self, signs: Signs, junction: Size, came: Way?) -> Way? {
  ways = @ways_from(junction)
  if signs.arms.get(junction) is some(arm) { return ways.first_where(way => way.leg == arm) }

  onward = ways.filter(way => way.walkway != came?.walkway)
  if onward.size == 1 { return onward[0] }

  heading = (try came).far.bearing + 180
  for degrees in 0..=45 {
    bearings = [(heading + degrees) % 360, (heading - degrees) % 360]
    ahead = onward.filter(way => bearings.has(way.near.bearing))
    if ahead.size > 0 {
      return if ahead.size == 1 { ahead[0] } else { none }
    }
  }

  none
}

pub data Walk { ways: List<Way>, end: Size, gave_up: Bool }

// The stranger gives up once they could have walked every walkway both ways, twice.
pub fn Town.walk(self, signs: Signs, start: Size) -> Walk {
  var walk = Walk { ways: [], end: start, gave_up: false }
  while walk.end != signs.goal and not walk.gave_up {
    way = @choose(signs, walk.end, walk.ways.last()) else break
    walk.ways.push(way)
    walk.end = way.far.junction
    walk.gave_up = walk.ways.size > 4 * @links.size
  }

  walk
}

// How far the stranger walks to the goal, or none if they never get there.
pub fn Town.distance(self, signs: Signs, start: Size) -> Int? {
  walk = @walk(signs, start)
  if walk.end == signs.goal { walk.ways.sum(way => way.length) } else { none }
}

// The shortest walk from each junction, found by trying every way again until it must have settled.
pub fn Town.shortest_walks(self, goal: Size) -> List<Int?> {
  var best = List<Int?>.filled(@junction_count, none)
  best[goal] = 0
  for _ in 0..@junction_count {
    for each in @links {
      for (near, far) in [(each.from, each.to), (each.to, each.from)] {
        whole = each.length + (best[far.junction] else continue)
        best[near.junction] = min(whole, best[near.junction] else whole)
      }
    }
  }

  best
}
