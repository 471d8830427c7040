// A plain model of planning, which tries every plan.
import ./assessment { Arrow, Changes, NewPost }
import ./harm_model { score }
import ./planner { Limits }
import ./puzzles { Puzzle }

// What it takes to have these arms: a turn where there's an arm, and a post where there's none.
pub fn changes_for(puzzle: Puzzle, arms: [Arrow], capacity: Size) -> Changes {
  var changes = Changes {}
  for arm in arms {
    is_turn = puzzle.signs[arm.destination].arms.has(arm.junction)
    if is_turn { changes.turns.push(arm) } else { changes.arms.push(arm) }
    if not puzzle.has_post(arm.junction) {
      changes.posts.push_unique(NewPost { junction: arm.junction, capacity })
    }
  }

  changes
}

// A plan is better if it rescues more, or as many with fewer new posts.
pub fn rank(puzzle: Puzzle, changes: Changes) -> (Int, Int)? {
  (try score(puzzle, changes), -changes.posts.size)
}

// The best rank of `arms` together with any of those allowed, within the limits.
pub fn best_rank(
  puzzle: Puzzle,
  edit arms: List<Arrow>,
  allowed: [Arrow],
  limits: Limits,
) -> (Int, Int) {
  changes = changes_for(puzzle, arms, limits.post_capacity)
  if changes.posts.size > limits.max_posts { return (0, 0) }
  var best = rank(puzzle, changes) else (0, 0)
  if arms.size == limits.max_arms { return best }
  for at, arm in allowed {
    arms.push(arm)
    best = max(best, best_rank(puzzle, edit arms, allowed[at + 1..], limits))
    _ = arms.pop()
  }

  best
}

// Whether a plan may decide which way the destination's arm points at this junction.
fn can_point(puzzle: Puzzle, destination: Size, junction: Size, limits: Limits) -> Bool {
  if not puzzle.has_post(junction) { return limits.max_posts > 0 }
  if not puzzle.signs[destination].arms.has(junction) { return puzzle.room[junction] > 0 }
  limits.turn_arms and not puzzle.reported.has((destination, junction))
}

pub fn candidates(puzzle: Puzzle, limits: Limits) -> List<Arrow> {
  var found = List<Arrow>()
  for destination in 0..puzzle.signs.size {
    for junction in 0..puzzle.room.size {
      if not can_point(puzzle, destination, junction, limits) { continue }
      for way in puzzle.town.ways_from(junction) {
        found.push(Arrow { destination, junction, leg: way.leg })
      }
    }
  }

  found
}

pub fn is_within(changes: Changes, limits: Limits) -> Bool {
  changes.arms.size + changes.turns.size <= limits.max_arms
    and (limits.turn_arms or changes.turns.is_empty())
    and changes.posts.size <= limits.max_posts
    and changes.posts.all(post => post.capacity == limits.post_capacity)
}

// Whether any changes within the limits could complete the trail from a starting point that's
// broken.
pub fn can_rescue(puzzle: Puzzle, limits: Limits) -> Bool {
  for destination, signs in puzzle.signs {
    // Where a stranger on a broken trail can be led by the arms so far, and with how many posts.
    var passed = Set<(Size, Int)>()
    for start in puzzle.marked + signs.arms.keys() {
      if puzzle.town.distance(signs, start) is not none { continue }
      passed.add((start, 0))
      for way in puzzle.town.walk(signs, start).ways { passed.add((way.far.junction, 0)) }
    }

    var tried = Set<(Size, Int)>()
    for _ in 0..limits.max_arms {
      for (junction, posts_before) in passed.difference(tried) {
        tried.add((junction, posts_before))
        posts = posts_before + if puzzle.has_post(junction) { 0 } else { 1 }
        if posts > limits.max_posts or not can_point(puzzle, destination, junction, limits) {
          continue
        }

        for way in puzzle.town.ways_from(junction) {
          var more = copy signs
          more.arms[junction] = way.leg
          for next in puzzle.town.walk(more, junction).ways {
            passed.add((next.far.junction, posts))
          }
        }
      }
    }

    if passed.any(((junction, _)) => junction == signs.goal) { return true }
  }

  false
}
