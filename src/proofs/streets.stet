// Why `shortest_walks` is right: no leg offers a shortcut on the lengths that it found, and each of
// those is a leg longer than another, all the way down to the goal.
part of streets

spec fn has_no_shortcut(legs: [Leg], walks: [Int?]) -> Bool {
  every leg in legs {
    leg.from < walks.size
      and leg.to < walks.size
      and if walks[leg.to] is some(rest) {
        walks[leg.from] is some(whole) and whole <= leg.length + rest
      }
  }
}

spec fn is_first_leg(leg: Leg, walks: [Int?], start: Int, whole: Int) -> Bool {
  leg.from == start
    and leg.to < walks.size
    and walks[leg.to] is some(rest)
    and whole == leg.length + rest
}

spec fn has_first_legs(legs: [Leg], goal: Int, walks: [Int?]) -> Bool {
  every start, walk in walks {
    if start != goal and walk is some(whole) {
      any leg in legs { is_first_leg(leg, walks, start, whole) }
    }
  }
}

proof fn no_walk_is_shorter(legs: [Leg], goal: Size, walks: [Int?], start: Size, length: Int) {
  require goal < walks.size, walks[goal] == 0, has_no_shortcut(legs, walks)
  require start < walks.size, can_walk(legs, start, goal, length)
  claim walks[start] is some(least) and least <= length
  decreases length

  if length > 0
      and legs.first_where(
        leg => leg.from == start and can_walk(legs, leg.to, goal, length - leg.length)
      ) is some(leg) {
    no_walk_is_shorter(legs, goal, walks, leg.to, length - leg.length)
  }
}

spec fn count_nearer(walks: [Int?], limit: Int) -> Int {
  walks.count(walk => walk is some(length) and length < limit)
}

proof fn fewer_are_nearer(walks: [Int?], at: Int, near: Int, far: Int) {
  require near < far
  claim count_nearer(walks, near) <= count_nearer(walks, far)
  claim if 0 <= at < walks.size and walks[at] == near {
    count_nearer(walks, near) < count_nearer(walks, far)
  }
}

proof fn each_walk_is_real(legs: [Leg], goal: Size, walks: [Int?], start: Size, whole: Int) {
  require goal < walks.size, walks[goal] == 0, has_first_legs(legs, goal, walks)
  require start < walks.size, walks[start] == whole
  claim can_walk(legs, start, goal, whole), whole <= 10_000_000 * count_nearer(walks, whole)
  decreases count_nearer(walks, whole)

  if start != goal
      and legs.first_where(leg => is_first_leg(leg, walks, start, whole)) is some(leg) {
    fewer_are_nearer(walks, leg.to, whole - leg.length, whole)
    each_walk_is_real(legs, goal, walks, leg.to, whole - leg.length)
  }
}

proof fn settled_walks_are_shortest(legs: [Leg], goal: Size, walks: [Int?], start: Size) {
  require goal < walks.size, walks[goal] == 0, start < walks.size
  require has_no_shortcut(legs, walks), has_first_legs(legs, goal, walks)
  claim is_shortest(legs, start, goal, walks[start])

  if walks[start] is some(whole) { each_walk_is_real(legs, goal, walks, start, whole) }
  prove every length: Int {
    if can_walk(legs, start, goal, length) { walks[start] is some(least) and least <= length }
  } by {
    no_walk_is_shorter(legs, goal, walks, start, length)
  }
}
