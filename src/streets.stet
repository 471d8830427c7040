// The walkways as a stranger meets them. Junctions and walkways are numbered from 0 here.
part proofs/streets

import graph

pub type Centimetres = Int where 1 <= it <= 10_000_000

// Degrees clockwise from north.
pub type Bearing = Int where 0 <= it < 360

// At a fork, a way that turns more than this many degrees doesn't look like straight on.
const max_straight_turn = 45

// One end of a walkway, and the way that someone faces as they leave it along the walkway.
pub data End { junction: Size, bearing: Bearing }

pub data Link { from: End, to: End, length: Centimetres } where from.junction != to.junction

// A walkway, walked in one direction. Walkway n has the legs 2n and 2n + 1.
pub data Leg {
  from: Size,
  to: Size,
  length: Centimetres,
  straight_on: Size?,  // The leg that people take next, if there's no advice.
}

// `exits` has the legs that leave each junction.
pub type Streets { pub readonly legs: List<Leg>, pub readonly exits: List<List<Size>> }

pub fn walkway_of(leg: Size) -> Size { leg / 2 }

// The same walkway, in the other direction.
pub fn opposite(leg: Size) -> Size {
  if leg % 2 == 0 { leg + 1 } else { leg - 1 }
}

// ## What straight on is, for the claims
// These follow README.md, and share no code with `Streets.new`.

// The end of its walkway where a leg begins, and the one where it finishes.
pub spec fn near_end(link: Link, leg: Int) -> End {
  if leg % 2 == 0 { link.from } else { link.to }
}

pub spec fn far_end(link: Link, leg: Int) -> End {
  if leg % 2 == 0 { link.to } else { link.from }
}

// Whether `next` leaves the junction that `leg` comes to, by another walkway.
spec fn is_onward(links: [Link], leg: Int, next: Int) -> Bool {
  0 <= leg < 2 * links.size
    and 0 <= next < 2 * links.size
    and next / 2 != leg / 2
    and near_end(links[next / 2], next).junction == far_end(links[leg / 2], leg).junction
}

// The angle between the way that someone faces as they finish `leg`, and as they begin `next`.
spec fn degrees_turned(links: [Link], leg: Int, next: Int) -> Int {
  if not (0 <= leg < 2 * links.size and 0 <= next < 2 * links.size) { return 0 }
  heading = far_end(links[leg / 2], leg).bearing + 180
  leftward = (heading - near_end(links[next / 2], next).bearing).floor_mod(360)
  min(leftward, 360 - leftward)
}

// It's the only way onward, or else it turns at most 45°, and less than each of the others.
spec fn is_straight_on(links: [Link], leg: Int, next: Int) -> Bool {
  is_onward(links, leg, next) and every other in 0..2 * links.size {
    if other != next and is_onward(links, leg, other) {
      degrees_turned(links, leg, next) <= 45
        and degrees_turned(links, leg, next) < degrees_turned(links, leg, other)
    }
  }
}

// ## The streets

pub fn Streets.new(junction_count: Size, links: [Link]) -> Streets {
  // Each walkway is there in both directions, with its own length.
  claim result.legs.size == 2 * links.size
  claim every number, leg in result.legs {
    link = links[number / 2]
    (near, far) = if number % 2 == 0 { (link.from, link.to) } else { (link.to, link.from) }
    leg.from == near.junction and leg.to == far.junction and leg.length == link.length
  }

  // Nobody jumps or turns back: each way on begins where they are, and is another walkway.
  claim every number, leg in result.legs {
    if leg.straight_on is some(next) {
      next < result.legs.size and result.legs[next].from == leg.to and next / 2 != number / 2
    }
  }

  // A junction's exits are all the legs that begin there, each once.
  claim result.exits.size == junction_count
  claim every junction, exits in result.exits {
    every exit in exits {
      exit < result.legs.size and result.legs[exit].from == junction
    }
  }

  claim every number, leg in result.legs {
    leg.from < junction_count and result.exits[leg.from].has(number)
  }

  claim every exits in result.exits { is_rising(exits) }

  // A stranger with no advice takes a way exactly when it's straight on.
  claim every number, leg in result.legs {
    every next in 0..result.legs.size {
      (leg.straight_on == next) == is_straight_on(links, number, next)
    }
  }

  ends = List.filled_by(2 * links.size, leg => {
    link = links[walkway_of(leg)]
    if leg % 2 == 0 { link.from } else { link.to }
  })

  exits = exits_of(junction_count, ends)
  legs = List.filled_by(ends.size, leg => {
    to = ends[opposite(leg)].junction
    Leg {
      from: ends[leg].junction,
      to,
      length: links[walkway_of(leg)].length,
      straight_on: way_on(links, ends, leg, exits[to]),
    }
  })

  Streets { legs, exits }
}

// So none is there twice.
pub spec fn is_rising(numbers: [Size]) -> Bool {
  every later in 0..numbers.size {
    every earlier in 0..later { numbers[earlier] < numbers[later] }
  }
}

// `ends` has where each leg begins.
spec fn are_exits(exits: [Size], ends: [End], junction: Int) -> Bool {
  is_rising(exits)
    and every exit in exits { exit < ends.size and ends[exit].junction == junction }
    and every leg, end in ends {
      if end.junction == junction { exits.has(leg) }
    }
}

fn exits_of(junction_count: Size, ends: [End]) -> List<List<Size>> {
  claim result.size == junction_count, every end in ends { end.junction < junction_count }
  claim every junction, exits in result { are_exits(exits, ends, junction) }

  var exits = List.filled(junction_count, List<Size>())
  for leg, end in ends {
    invariant every junction, found in exits {
      is_rising(found) and every exit in found { exit < leg and ends[exit].junction == junction }
    }

    invariant every done in 0..leg {
      ends[done].junction < junction_count and exits[ends[done].junction].has(done)
    }

    exits[end.junction].push(leg)
  }

  exits
}

// The leg that's straight on from this one, among the exits of the junction that it comes to.
// Only the claims read `links`.
fn way_on(links: [Link], ends: [End], leg: Size, exits: [Size]) -> Size? {
  proved require ends.size == 2 * links.size, leg < ends.size
  proved require every number, end in ends { end == near_end(links[number / 2], number) }
  proved require are_exits(exits, ends, far_end(links[leg / 2], leg).junction)
  claim if result is some(next) { is_straight_on(links, leg, next) }
  claim every next in 0..ends.size {
    if is_straight_on(links, leg, next) { result == next }
  }

  back = opposite(leg)
  onward = exits.filter(exit => exit != back)
  turns = onward.map(exit => turn(ends[back].bearing, ends[exit].bearing))
  prove is_rising(onward)
  prove every exit in onward { is_onward(links, leg, exit) }
  prove every next in 0..ends.size {
    if is_onward(links, leg, next) { onward.has(next) }
  }

  prove every at, exit in onward { turns[at] == degrees_turned(links, leg, exit) }
  straightest(turns).map(choice => onward[choice])
}

// How many degrees someone turns, if they come in by one of a junction's ways and leave by another.
fn turn(came_by: Bearing, leaves_by: Bearing) -> Int { ((came_by - leaves_by).abs() - 180).abs() }

// Which way onward people take with no advice, given how far each turns.
fn straightest(turns: [Int]) -> Size? {
  claim if result is some(choice) { choice < turns.size }
  claim every choice in 0..turns.size {
    (result == choice) == every other in 0..turns.size {
      other == choice or (turns[choice] <= 45 and turns[choice] < turns[other])
    }
  }

  if turns.size == 1 { return 0 }
  best = try turns.find_min_by(degrees => degrees)
  is_tied = turns.count(degrees => degrees == turns[best]) > 1
  if turns[best] > max_straight_turn or is_tied { none } else { best }
}

pub fn Streets.junction_count(self) -> Size { @exits.size }

// Someone who sets out from a junction has no heading yet, so they only know a way if it's the
// only one.
pub fn Streets.only_exit(self, junction: Size) -> Size? {
  if @exits[junction] is [only] { only } else { none }
}

// The leg that leaves a junction by a walkway, or none if that walkway doesn't end there.
pub fn Streets.exit_by(self, junction: Size, walkway: Size) -> Size? {
  claim if result is some(leg) { leg / 2 == walkway and @legs[leg].from == junction }
  claim if result is none {
    every number, leg in @legs { number / 2 != walkway or leg.from != junction }
  }

  [2 * walkway, 2 * walkway + 1].first_where(leg => @legs[leg].from == junction)
}

// ## Shortest walks

// Whether some walk of exactly this length leads from a junction to the goal, whatever the signs
// say.
pub spec fn can_walk(legs: [Leg], start: Int, goal: Int, length: Int) -> Bool {
  decreases length

  if length <= 0 { return length == 0 and start == goal }
  any leg in legs {
    leg.from == start and can_walk(legs, leg.to, goal, length - leg.length)
  }
}

// There's a walk of that length and none that's shorter. Or if it's none, there's no walk at all.
pub spec fn is_shortest(legs: [Leg], start: Int, goal: Int, shortest: Int?) -> Bool {
  match shortest {
    some(least) => can_walk(legs, start, goal, least) and every length: Int {
      if can_walk(legs, start, goal, length) { least <= length }
    }
    none => every length: Int { not can_walk(legs, start, goal, length) }
  }
}

// The shortest walk from each junction to the goal, in centimetres, or none if there's no way.
pub fn Streets.shortest_walks(self, goal: Size) -> List<Int?> {
  claim result.size == @exits.size
  claim every start, shortest in result { is_shortest(@legs, start, goal, shortest) }

  // The search spreads out from the goal, so it takes each leg backward.
  edges: List<(Int, Int)> = @legs.map(leg => (leg.to, leg.from))
  network = graph.Network.from_edges(@junction_count(), edges)
    else panic("legs join the streets' own junctions")

  // allow(slow-guard): there is only one start to check.
  paths = network.shortest_paths([goal], @legs.map(leg => u32(leg.length)))
  walks = List.filled_by(@junction_count(), junction => paths.cost(junction))

  prove has_first_legs(@legs, goal, walks)

  // So no length is anywhere near the one that the library takes to mean "no way".
  prove every start, walk in walks {
    if walk is some(whole) { whole <= 10_000_000 * walks.size }
  } by {
    each_walk_is_real(@legs, goal, walks, start, walk else 0)
  }

  // The search leaves no leg that would shorten a walk.
  prove has_no_shortcut(@legs, walks)
  prove every start, shortest in walks { is_shortest(@legs, start, goal, shortest) } by {
    settled_walks_are_shortest(@legs, goal, walks, start)
  }

  walks
}
