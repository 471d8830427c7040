// A plain model of accepting: which mistake comes first, and what `skip_unfit` leaves out.
import ./assessment { Arrow, Changes }
import ./harm_model { is_lengthened_by }
import ./puzzles { Puzzle }

// The status of the first mistake, if there's one. Without `skip_unfit`, a change that's been made
// already counts as one, but turning an arm twice doesn't yet, unless both turns are the same.
pub fn status_of_mistake(puzzle: Puzzle, sent: Changes, skip_unfit: Bool) -> Int? {
  var after = copy puzzle.signs, turned = Set<(Size, Size)>(), posted = Set<Size>()
  for turn in sent.turns {
    site = (turn.destination, turn.junction)
    was = after[turn.destination].arms.get(turn.junction) else return 404
    is_repeat = if skip_unfit { turned.has(site) } else { was == turn.leg }
    if not puzzle.is_along_a_way(turn) or is_repeat { return 409 }
    turned.add(site)
    after[turn.destination].arms[turn.junction] = turn.leg
  }

  for post in sent.posts {
    if posted.has(post.junction) or (not skip_unfit and puzzle.has_post(post.junction)) {
      return 409
    }

    posted.add(post.junction)
  }

  for arm in sent.arms {
    if not puzzle.has_post(arm.junction) and not posted.has(arm.junction) { return 404 }
    if not puzzle.is_along_a_way(arm) { return 409 }
    if not skip_unfit and after[arm.destination].arms.has(arm.junction) { return 409 }
    after[arm.destination].arms[arm.junction] = arm.leg
  }

  none
}

// Why each arm, turn and post that was sent is skipped, or none if it's saved.
pub data Reasons { arms: List<Text?>, turns: List<Text?>, posts: List<Text?> }

pub fn no_reasons(sent: Changes) -> Reasons {
  Reasons {
    arms: List<Text?>.filled(sent.arms.size, none),
    turns: List<Text?>.filled(sent.turns.size, none),
    posts: List<Text?>.filled(sent.posts.size, none),
  }
}

// What's left of the changes.
pub fn Reasons.rest(self, sent: Changes) -> Changes {
  Changes {
    arms: unskipped(sent.arms, @arms),
    turns: unskipped(sent.turns, @turns),
    posts: unskipped(sent.posts, @posts),
  }
}

fn unskipped<T: Copy>(sent: [T], reasons: [Text?]) -> List<T> {
  var left = List<T>()
  for at, item in sent {
    if reasons[at] is none { left.push(item) }
  }

  left
}

// Gives a reason to each new or turned arm that has none yet, and is among `arms`.
fn Reasons.skip(edit self, sent: Changes, arms: [Arrow], reason: Text) {
  for at, arm in sent.arms {
    if @arms[at] is none and arms.has(arm) { @arms[at] = reason }
  }

  for at, turn in sent.turns {
    if @turns[at] is none and arms.has(turn) { @turns[at] = reason }
  }
}

// What `skip_unfit` does with changes that have no mistake.
pub fn reasons_to_skip(puzzle: Puzzle, sent: Changes) -> Reasons {
  var reasons = reasons_not_to_fit(puzzle, sent), after = copy puzzle
  fitting = reasons.rest(sent)
  after.make(fitting)
  astray = (fitting.arms + fitting.turns).filter(
    arm => (puzzle.town.distance(after.signs[arm.destination], arm.junction) else 0) == 0
  )
  reasons.skip(sent, astray, "leads_nowhere")

  for destination in 0..puzzle.signs.size {
    left = reasons.rest(sent)
    own = (left.arms + left.turns).filter(arm => arm.destination == destination)
    if is_lengthened_by(puzzle, Changes { turns: own }) {
      reasons.skip(sent, own, "lengthens_trail")
    }
  }

  saved = reasons.rest(sent).arms
  for at, post in sent.posts {
    if reasons.posts[at] is none and saved.all(arm => arm.junction != post.junction) {
      reasons.posts[at] = "empty_post"
    }
  }

  reasons
}

fn reasons_not_to_fit(puzzle: Puzzle, sent: Changes) -> Reasons {
  var reasons = no_reasons(sent), after = copy puzzle
  for at, post in sent.posts {
    if puzzle.has_post(post.junction) {
      reasons.posts[at] = "already_has_post"
    } else {
      after.make(Changes { posts: [post] })
    }
  }

  for at, turn in sent.turns {
    if puzzle.reported.has((turn.destination, turn.junction)) {
      reasons.turns[at] = "arm_is_reported"
    } else if puzzle.signs[turn.destination].arms[turn.junction] == turn.leg {
      reasons.turns[at] = "already_turned"
    }
  }

  for at, arm in sent.arms {
    if puzzle.reported.has((arm.destination, arm.junction)) {
      reasons.arms[at] = "arm_is_reported"
    } else if after.signs[arm.destination].arms.has(arm.junction) {
      reasons.arms[at] = "already_signed"
    } else if after.room[arm.junction] == 0 {
      reasons.arms[at] = "overfills_post"
    } else {
      after.make(Changes { arms: [arm] })
    }
  }

  reasons
}
