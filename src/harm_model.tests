// A plain model of the final check: what some changes would do to a puzzle's trails.
import ./assessment { Changes }
import ./puzzles { Puzzle }

// How many starting points the changes rescue, or none if they can't be made, break a
// trail or lead nowhere. They may lengthen one.
pub fn score(puzzle: Puzzle, changes: Changes) -> Int? {
  var after = copy puzzle.signs, room = copy puzzle.room, rescued = 0
  for post in changes.posts {
    if puzzle.has_post(post.junction) or room[post.junction] > 0 { return none }
    if changes.arms.all(arm => arm.junction != post.junction) { return none }
    room[post.junction] = post.capacity
  }

  for turn in changes.turns {
    was = try puzzle.signs[turn.destination].arms.get(turn.junction)
    if was == turn.leg or after[turn.destination].arms[turn.junction] != was { return none }
    if puzzle.reported.has((turn.destination, turn.junction)) { return none }
    after[turn.destination].arms[turn.junction] = turn.leg
  }

  for arm in changes.arms {
    if room[arm.junction] == 0 or after[arm.destination].arms.has(arm.junction) { return none }
    if not puzzle.is_along_a_way(arm) { return none }
    room[arm.junction] -= 1
    after[arm.destination].arms[arm.junction] = arm.leg
  }

  for arm in changes.arms + changes.turns {
    walk = puzzle.town.walk(after[arm.destination], arm.junction)
    if walk.ways.first()?.leg != arm.leg or walk.end != after[arm.destination].goal { return none }
  }

  for destination, before in puzzle.signs {
    for start in 0..puzzle.town.junction_count {
      worked = puzzle.town.distance(before, start) is not none
      works = puzzle.town.distance(after[destination], start) is not none
      if worked and not works { return none }
      if works and not worked and (puzzle.marked.has(start) or before.arms.has(start)) {
        rescued += 1
      }
    }
  }

  rescued
}

// Whether the trail from some junction is complete, and would be longer with the changes.
pub fn is_lengthened_by(puzzle: Puzzle, changes: Changes) -> Bool {
  var after = copy puzzle
  after.make(changes)
  for destination, before in puzzle.signs {
    for start in 0..puzzle.town.junction_count {
      was = puzzle.town.distance(before, start) else continue
      if puzzle.town.distance(after.signs[destination], start) is some(now) and now > was {
        return true
      }
    }
  }

  false
}
