// Follows the signs for one destination, as a stranger would.
part proofs/trails

import ./streets { Streets }

// The destination's junction, and the leg that its arm points along at each junction that has one.
pub data Signs { goal: Size, arms: Map<Size, Size> }

// The streets, the junctions that staff have marked as starts, and each destination's signs.
pub data Signage { streets: Streets, marked_starts: List<Size>, signs: List<Signs> }

// How a trail ends. One that arrives has its length in centimetres. The others have the junction
// where the stranger stops, or one on the loop that they walk forever.
pub type Fate = arrives(Int) | stops(Size) | circles(Size)

// What a trail is, for the claims: the sum of the walkways that take a stranger from `leg` to the
// goal, or none if they aren't there after `limit` legs.
pub spec fn distance_by(streets: Streets, signs: Signs, leg: Int, limit: Int) -> Int? {
  if limit <= 0 { return none }
  walked = try streets.legs.get(leg)
  if walked.to == signs.goal { return walked.length }
  next = try (signs.arms.get(walked.to) else walked.straight_on)
  walked.length + try distance_by(streets, signs, next, limit - 1)
}

// The same, for someone who sets out from a junction.
pub spec fn distance_from(streets: Streets, signs: Signs, start: Int, limit: Int) -> Int? {
  if start == signs.goal { return 0 }
  if signs.arms.get(start) is some(leg) { return distance_by(streets, signs, leg, limit) }
  exits = try streets.exits.get(start)
  if exits.size == 1 { distance_by(streets, signs, exits[0], limit) } else { none }
}

// A trail of n centimetres has at most n legs, so that limit is enough.
pub spec fn arrives_after(streets: Streets, signs: Signs, start: Int, length: Int) -> Bool {
  distance_from(streets, signs, start, length) == length
}

pub spec fn never_arrives(streets: Streets, signs: Signs, start: Int) -> Bool {
  every limit: Int { distance_from(streets, signs, start, limit) is none }
}

pub spec fn is_true_fate(streets: Streets, signs: Signs, start: Int, fate: Fate) -> Bool {
  match fate {
    :arrives(length) => arrives_after(streets, signs, start, length)
    :stops(_) | :circles(_) => never_arrives(streets, signs, start)
  }
}

pub spec fn total_length(streets: Streets, legs: [Size]) -> Int {
  legs.sum(leg => streets.legs.get(leg)?.length else 0)
}

// Where visitors set out for the destination: the marked starts, and each junction with an arm.
pub fn starting_points(signs: Signs, marked: [Size]) -> List<Size> {
  claim every junction: Size {
    result.has(junction)
      == (junction != signs.goal and (marked.has(junction) or signs.arms.has(junction)))
  }

  claim streets.is_rising(result)

  var starts = Set.of(marked)
  starts.extend(signs.arms.keys())
  prove every junction: Size {
    starts.has(junction) == (marked.has(junction) or signs.arms.has(junction))
  }

  starts.keys().filter(junction => junction != signs.goal).sorted()
}

// The leg that a stranger takes when they set out from a junction, if they take any.
pub fn first_leg(streets: Streets, signs: Signs, start: Size) -> Size? {
  if start == signs.goal { return none }
  signs.arms.get(start) else streets.only_exit(start)
}

// The leg that they take after this one, if they take any.
pub fn next_leg(streets: Streets, signs: Signs, leg: Size) -> Size? {
  junction = streets.legs[leg].to
  if junction == signs.goal { return none }
  signs.arms.get(junction) else streets.legs[leg].straight_on
}

// The legs of the trail from a junction. One that circles ends before it would repeat a leg.
pub fn route(streets: Streets, signs: Signs, start: Size) -> List<Size> {
  claim every length: Int {
    if arrives_after(streets, signs, start, length) { total_length(streets, result) == length }
  }

  var walked = Set<Size>(), next = first_leg(streets, signs, start)
  while next is some(leg) and not walked.has(leg) {
    invariant is_route_so_far(streets, signs, start, walked.keys(), next)

    walked.add(leg)
    next = next_leg(streets, signs, leg)
  }

  prove every length: Int {
    if arrives_after(streets, signs, start, length) {
      total_length(streets, walked.keys()) == length
    }
  } by {
    route_adds_up(streets, signs, start, walked.keys(), next, length)
  }

  walked.keys()
}

// The fate of the trail from each start. Trails that meet share the rest of the way, so no leg is
// walked twice.
pub fn fates(streets: Streets, signs: Signs, starts: [Size]) -> List<Fate> {
  claim result.size == starts.size
  claim every at, fate in result { is_true_fate(streets, signs, starts[at], fate) }

  var known = List<Fate?>.filled(streets.legs.size, none), found = List<Fate>()
  for start in starts {
    found.push(match first_leg(streets, signs, start) {
      some(leg) => follow(streets, signs, leg, edit known)
      none => halt(signs, start)
    })
  }

  found
}

// The fate of someone who goes no further than this junction.
fn halt(signs: Signs, junction: Size) -> Fate {
  if junction == signs.goal { :arrives(0) } else { :stops(junction) }
}

// Returns the fate of someone who walks `first`, and records it for each leg on their way.
fn follow(streets: Streets, signs: Signs, first: Size, edit known: List<Fate?>) -> Fate {
  proved require is_right_except(streets, signs, known, [])
  claim is_right_except(streets, signs, known, []), is_right(streets, signs, first, result)

  (path, end) = walk_new_legs(streets, signs, first, edit known)
  var fate = end
  for at, leg in reverse path {
    invariant is_right_except(streets, signs, known, path[..at])
    invariant if at > 0 { is_right_after(streets, signs, path[at - 1], fate) }
    invariant if at == 0 { is_right(streets, signs, first, fate) }

    spec rest_of_it = fate
    if fate is :arrives(rest) { fate = :arrives(streets.legs[leg].length + rest) }
    proof step_back(streets, signs, leg, rest_of_it, fate)
    known[leg] = fate
  }

  fate
}

// Walks until the trail ends or meets a known leg. Returns the legs walked, and the fate after
// them.
fn walk_new_legs(
  streets: Streets,
  signs: Signs,
  first: Size,
  edit known: List<Fate?>,
) -> (List<Size>, Fate) {
  proved require is_right_except(streets, signs, known, [])
  claim is_right_except(streets, signs, known, result.0), is_path(streets, signs, first, result.0)
  claim match result.0.last() {
    some(last) => is_right_after(streets, signs, last, result.1)
    none => is_right(streets, signs, first, result.1)
  }

  var path = List<Size>(), leg = first
  loop {
    // Only the marks on this path are provisional. Every other known fate is true.
    invariant is_right_except(streets, signs, known, path), is_path(streets, signs, first, path)
    invariant every walked in path { walked < known.size and known[walked] is some(:circles(_)) }
    invariant if path.size == 0 {
      leg == first
    } else {
      leads_to(streets, signs, path[path.size - 1], leg)
    }

    if known[leg] is some(fate) {
      prove if path.has(leg) { is_right(streets, signs, leg, fate) } by {
        prove every limit: Int { distance_by(streets, signs, leg, limit) is none } by {
          loop_never_arrives(streets, signs, first, path, leg, leg, limit)
        }
      }

      return (path, fate)
    }

    // This is only read if the walk comes round to the leg again, and then it's true.
    known[leg] = :circles(streets.legs[leg].from)
    path.push(leg)
    leg = next_leg(streets, signs, leg) else return (path, halt(signs, streets.legs[leg].to))
  }
}
