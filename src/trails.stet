// Follows the signs for one destination, as a stranger would.
import ./streets { Streets }

// The destination's junction, and the leg that its arm points along at each junction that has one.
pub data Signs { goal: Size, arms: Map<Size, Size> }

// The streets, the junctions that staff have marked as starts, and each destination's signs.
pub data Signage { streets: Streets, marked_starts: List<Size>, signs: List<Signs> }

// How a trail ends. One that arrives has its length in centimetres. The others have the junction
// where the stranger stops, or one on the loop that they walk forever.
pub type Fate = arrives(Int) | stops(Size) | circles(Size)

// Where visitors set out for the destination: the marked starts, and each junction with an arm.
pub fn starting_points(signs: Signs, marked: [Size]) -> List<Size> {
  var starts = Set.of(marked)
  for junction, _ in signs.arms { starts.add(junction) }
  starts.keys().filter(junction => junction != signs.goal).sorted()
}

// The leg that a stranger takes when they set out from a junction, if they take any.
pub fn first_leg(streets: Streets, signs: Signs, start: Size) -> Size? {
  if start == signs.goal { return none }
  signs.arms.get(start) else streets.only_exit(start)
}

// The leg that they take after this one, if they take any.
pub fn next_leg(streets: Streets, signs: Signs, leg: Size) -> Size? {
  junction = streets.legs[leg].to
  if junction == signs.goal { return none }
  signs.arms.get(junction) else streets.legs[leg].straight_on
}

// The legs of the trail from a junction. One that circles ends before it would repeat a leg.
pub fn route(streets: Streets, signs: Signs, start: Size) -> List<Size> {
  var walked = Set<Size>(), next = first_leg(streets, signs, start)
  while next is some(leg) and not walked.has(leg) {
    walked.add(leg)
    next = next_leg(streets, signs, leg)
  }

  walked.keys()
}

// The fate of the trail from each start. Trails that meet share the rest of the way, so no leg is
// walked twice.
pub fn fates(streets: Streets, signs: Signs, starts: [Size]) -> List<Fate> {
  var known = List<Fate?>.filled(streets.legs.size, none), found = List<Fate>()
  for start in starts {
    found.push(match first_leg(streets, signs, start) {
      some(leg) => follow(streets, signs, leg, edit known)
      none => halt(signs, start)
    })
  }

  found
}

// The fate of someone who goes no further than this junction.
fn halt(signs: Signs, junction: Size) -> Fate {
  if junction == signs.goal { :arrives(0) } else { :stops(junction) }
}

// Returns the fate of someone who walks `first`, and records it for each leg on their way.
fn follow(streets: Streets, signs: Signs, first: Size, edit known: List<Fate?>) -> Fate {
  (path, end) = walk_new_legs(streets, signs, first, edit known)
  var fate = end
  for leg in reverse path {
    if fate is :arrives(rest) { fate = :arrives(streets.legs[leg].length + rest) }
    known[leg] = fate
  }

  fate
}

// Walks until the trail ends or meets a known leg. Returns the legs walked, and the fate after
// them.
fn walk_new_legs(
  streets: Streets,
  signs: Signs,
  first: Size,
  edit known: List<Fate?>,
) -> (List<Size>, Fate) {
  var path = List<Size>(), leg = first
  loop {
    if known[leg] is some(fate) { return (path, fate) }

    // This is only read if the walk comes round to the leg again, and then it's true.
    known[leg] = :circles(streets.legs[leg].from)
    path.push(leg)
    leg = next_leg(streets, signs, leg) else return (path, halt(signs, streets.legs[leg].to))
  }
}
