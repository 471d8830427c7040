// The walkways as a stranger meets them. Junctions and walkways are numbered from 0 here.
import graph

pub type Centimetres = Int where 1 <= it <= 10_000_000

// Degrees clockwise from north.
pub type Bearing = Int where 0 <= it < 360

// At a fork, a way that turns more than this many degrees doesn't look like straight on.
const max_straight_turn = 45

// One end of a walkway, and the way that someone faces as they leave it along the walkway.
pub data End { junction: Size, bearing: Bearing }

pub data Link { from: End, to: End, length: Centimetres }

// A walkway, walked in one direction. Walkway n has the legs 2n and 2n + 1.
pub data Leg {
  from: Size,
  to: Size,
  length: Centimetres,
  straight_on: Size?,  // The leg that people take next, if there's no advice.
}

// `exits` has the legs that leave each junction.
pub type Streets { pub readonly legs: List<Leg>, pub readonly exits: List<List<Size>> }

pub fn walkway_of(leg: Size) -> Size { leg / 2 }

// The same walkway, in the other direction.
pub fn opposite(leg: Size) -> Size {
  if leg % 2 == 0 { leg + 1 } else { leg - 1 }
}

pub fn Streets.new(junction_count: Size, links: [Link]) -> Streets {
  // Each walkway is there in both directions, with its own length.
  claim result.legs.size == 2 * links.size
  claim every number, leg in result.legs {
    link = links[number / 2]
    (near, far) = if number % 2 == 0 { (link.from, link.to) } else { (link.to, link.from) }
    leg.from == near.junction and leg.to == far.junction and leg.length == link.length
  }

  // Nobody jumps: each way on begins at the junction where they are.
  claim every leg in result.legs {
    if leg.straight_on is some(next) {
      next < result.legs.size and result.legs[next].from == leg.to
    }
  }

  claim every junction, exits in result.exits {
    every exit in exits {
      exit < result.legs.size and result.legs[exit].from == junction
    }
  }

  var ends = List<End>()  // where each leg begins
  for link in links { ends.extend([link.from, link.to]) }

  var exits = List.filled(junction_count, List<Size>())
  for leg, end in ends {
    invariant every junction, found in exits {
      every exit in found { exit < ends.size and ends[exit].junction == junction }
    }

    exits[end.junction].push(leg)
  }

  var legs = List<Leg>()
  for leg, end in ends {
    invariant every done in legs {
      if done.straight_on is some(next) { next < ends.size and ends[next].junction == done.to }
    }

    back = opposite(leg)
    to = ends[back].junction
    onward = exits[to].filter(exit => exit != back)
    turns = onward.map(exit => turn(ends[back].bearing, ends[exit].bearing))
    legs.push(Leg {
      from: end.junction,
      to,
      length: links[walkway_of(leg)].length,
      straight_on: straightest(turns).map(choice => onward[choice]),
    })
  }

  Streets { legs, exits }
}

// How many degrees someone turns, if they come in by one of a junction's ways and leave by another.
fn turn(came_by: Bearing, leaves_by: Bearing) -> Int { ((came_by - leaves_by).abs() - 180).abs() }

// Which way onward people take with no advice, given how far each turns.
fn straightest(turns: [Int]) -> Size? {
  if turns.size == 1 { return 0 }
  best = try turns.find_min_by(degrees => degrees)
  is_tied = turns.count(degrees => degrees == turns[best]) > 1
  if turns[best] > max_straight_turn or is_tied { none } else { best }
}

pub fn Streets.junction_count(self) -> Size { @exits.size }

// Someone who sets out from a junction has no heading yet, so they only know a way if it's the
// only one.
pub fn Streets.only_exit(self, junction: Size) -> Size? {
  if @exits[junction] is [only] { only } else { none }
}

// The leg that leaves a junction by a walkway, or none if that walkway doesn't end there.
pub fn Streets.exit_by(self, junction: Size, walkway: Size) -> Size? {
  claim if result is some(leg) { leg / 2 == walkway and @legs[leg].from == junction }

  [2 * walkway, 2 * walkway + 1].first_where(leg => @legs[leg].from == junction)
}

// The shortest walk from each junction to the goal, in centimetres, or none if there's no way.
pub fn Streets.shortest_walks(self, goal: Size) -> List<Int?> {
  network = graph.Network.from_edges(@junction_count(), @legs.map(leg => (leg.from, leg.to)))
    else panic("legs join the streets' own junctions")

  // allow(slow-guard): there is only one start to check.
  paths = network.shortest_paths([goal], @legs.map(leg => u32(leg.length)))
  List.filled_by(@junction_count(), junction => paths.cost(junction))
}
