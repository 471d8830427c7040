// Why `fates` is right: each fate that it records for a leg is true, apart from those on the path
// that it's still walking.
part of trails

spec fn leads_to(streets: Streets, signs: Signs, leg: Int, next: Int) -> Bool {
  streets.legs.get(leg) is some(walked)
    and walked.to != signs.goal
    and (signs.arms.get(walked.to) else walked.straight_on) == next
}

spec fn is_path(streets: Streets, signs: Signs, first: Int, path: [Size]) -> Bool {
  (path.size == 0 or path[0] == first)
    and every at in 1..path.size { leads_to(streets, signs, path[at - 1], path[at]) }
}

// Whether this is the fate of someone who is about to walk the leg.
spec fn is_right(streets: Streets, signs: Signs, leg: Int, fate: Fate) -> Bool {
  if fate is :arrives(length) {
    length > 0 and every limit: Int {
      if limit >= length { distance_by(streets, signs, leg, limit) == length }
    }
  } else {
    every limit: Int { distance_by(streets, signs, leg, limit) is none }
  }
}

// Whether it's the fate of someone who has just walked it.
spec fn is_right_after(streets: Streets, signs: Signs, leg: Int, fate: Fate) -> Bool {
  walked = streets.legs.get(leg) else return false
  if walked.to == signs.goal { return fate is :arrives(0) }
  next = (signs.arms.get(walked.to) else walked.straight_on) else return fate is not :arrives(_)
  is_right(streets, signs, next, fate)
}

spec fn is_right_except(streets: Streets, signs: Signs, known: [Fate?], path: [Size]) -> Bool {
  every leg, entry in known {
    if entry is some(fate) and not path.has(leg) { is_right(streets, signs, leg, fate) }
  }
}

proof fn step_back(streets: Streets, signs: Signs, leg: Size, after: Fate, before: Fate) {
  require leg < streets.legs.size, is_right_after(streets, signs, leg, after)
  require if after is :arrives(rest) {
    before is :arrives(length) and length == streets.legs[leg].length + rest
  } else {
    before == after
  }

  claim is_right(streets, signs, leg, before)
}

// If a path's last leg leads back to one of its own, nobody who is on it ever leaves it.
proof fn loop_never_arrives(
  streets: Streets,
  signs: Signs,
  first: Size,
  path: [Size],
  again: Size,
  leg: Size,
  limit: Int,
) {
  require is_path(streets, signs, first, path), path.has(again), path.has(leg)
  require leads_to(streets, signs, path[path.size - 1], again)
  claim distance_by(streets, signs, leg, limit) is none
  decreases limit

  if limit > 0 and path.find(leg) is some(at) {
    next = if at + 1 < path.size { path[at + 1] } else { again }
    loop_never_arrives(streets, signs, first, path, again, next, limit - 1)
  }
}

// If a trail that arrives has no leg after this path, then the path is all of it.
proof fn path_adds_up(streets: Streets, signs: Signs, path: [Size], limit: Int, length: Int) {
  require path.size > 0, is_path(streets, signs, path[0], path)
  require every leg in path { leg < streets.legs.size }

  spec last = streets.legs[path[path.size - 1]]

  require last.to == signs.goal or (signs.arms.get(last.to) else last.straight_on) is none
  require distance_by(streets, signs, path[0], limit) == length

  claim total_length(streets, path) == length

  decreases path.size

  if path.size > 1 {
    path_adds_up(streets, signs, path[1..], limit - 1, length - streets.legs[path[0]].length)
  }
}

spec fn sets_out_by(streets: Streets, signs: Signs, start: Size, first: Size?) -> Bool {
  if start == signs.goal { return first is none }
  if signs.arms.get(start) is some(arm) { return first == arm }
  if streets.exits.get(start) is some([only]) { first == only } else { first is none }
}

// Whether someone who sets out from `start` walks this path, and then `next` if it isn't none.
spec fn is_route_so_far(
  streets: Streets,
  signs: Signs,
  start: Size,
  path: [Size],
  next: Size?,
) -> Bool {
  last = path.last() else return sets_out_by(streets, signs, start, next)
  sets_out_by(streets, signs, start, path[0])
    and is_path(streets, signs, path[0], path)
    and every leg in path { leg < streets.legs.size }
    and streets.legs.get(last) is some(walked)
    and next
      == if walked.to == signs.goal {
        none
      } else {
        signs.arms.get(walked.to) else walked.straight_on
      }
}

proof fn route_adds_up(
  streets: Streets,
  signs: Signs,
  start: Size,
  path: [Size],
  next: Size?,
  length: Int,
) {
  require is_route_so_far(streets, signs, start, path, next),
    arrives_after(streets, signs, start, length)
  require if next is some(again) { path.has(again) }
  claim total_length(streets, path) == length

  if next is some(again) {
    loop_never_arrives(streets, signs, path[0], path, again, path[0], length)
  } else if path.size > 0 {
    path_adds_up(streets, signs, path, length, length)
  }
}

// The limit only decides whether a distance is found, and not what it is.
proof fn limits_agree(streets: Streets, signs: Signs, leg: Int, limit: Int, other: Int) {
  claim if distance_by(streets, signs, leg, limit) is some(first)
      and distance_by(streets, signs, leg, other) is some(second) {
    first == second
  }

  decreases limit

  if limit > 0
      and streets.legs.get(leg) is some(walked)
      and (signs.arms.get(walked.to) else walked.straight_on) is some(next) {
    limits_agree(streets, signs, next, limit - 1, other - 1)
  }
}

pub proof fn has_one_length(streets: Streets, signs: Signs, start: Int, length: Int, other: Int) {
  claim if arrives_after(streets, signs, start, length)
      and arrives_after(streets, signs, start, other) {
    length == other
  }

  if signs.arms.get(start) is some(leg) {
    limits_agree(streets, signs, leg, length, other)
  } else if streets.exits.get(start) is some([only]) {
    limits_agree(streets, signs, only, length, other)
  }
}
