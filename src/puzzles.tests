// A town with its signs and free places, and a plain model of what changes would do there.
import random
import ./assessment { Arrow, Changes, Inventory, NewPost }
import ./planner { Limits }
import ./streets { Streets }
import ./towns { Town, random_grid, random_signs, random_town }
import ./trails { Signage, Signs }

pub data Puzzle {
  town: Town,
  marked: List<Size>,
  signs: List<Signs>,
  room: List<Size>,
  reported: Set<(Size, Size)> = Set(),
}

pub fn Puzzle.inventory(self) -> Inventory {
  room = List<Size?>.filled_by(@room.size, at => if @has_post(at) { @room[at] } else { none })
  Inventory { room, reported: @reported }
}

pub fn Puzzle.signage(self) -> Signage {
  Signage {
    streets: Streets(@town.junction_count, @town.links),
    marked_starts: @marked,
    signs: @signs,
  }
}

pub fn random_puzzle(seed: u64, max_junctions: Size, destination_count: Size = 2) -> Puzzle {
  var rng = random.new(seed)
  town = random_town(edit rng, max_junctions)
  with_random_signs(edit rng, town, destination_count)
}

pub fn random_city_centre(seed: u64, side: Size, destination_count: Size) -> Puzzle {
  var rng = random.new(seed)
  town = random_grid(edit rng, side)
  with_random_signs(edit rng, town, destination_count)
}

fn with_random_signs(edit rng: random.Rng, take town: Town, destination_count: Size) -> Puzzle {
  var marked = List<Size>(), room = List<Size>()
  for junction in 0..town.junction_count {
    if rng.below(3) > 0 { marked.push(junction) }
    room.push([0, 1, 1, 1, 2][rng.below(5)])
  }

  var signs = List<Signs>()
  for _ in 0..destination_count { signs.push(random_signs(edit rng, town)) }
  Puzzle { town, marked, signs, room }
}

// Two junctions in three lose their free places, and with those their post if it has no arm.
pub fn Puzzle.with_fewer_posts(take self, edit rng: random.Rng) -> Puzzle {
  for edit free in @room {
    if rng.below(3) > 0 { free = 0 }
  }

  self
}

// One arm in five gets an open report.
pub fn Puzzle.with_reports(take self, edit rng: random.Rng) -> Puzzle {
  for destination, signs in @signs {
    for junction, _ in signs.arms {
      if rng.below(5) == 0 { @reported.add((destination, junction)) }
    }
  }

  self
}

// By the model: how many starting points the changes rescue, or none if they can't be made, break a
// trail or lead nowhere. They may lengthen one.
pub fn Puzzle.score(self, changes: Changes) -> Int? {
  var after = copy @signs, room = copy @room, rescued = 0
  for post in changes.posts {
    if @has_post(post.junction) or room[post.junction] > 0 { return none }
    if changes.arms.all(arm => arm.junction != post.junction) { return none }
    room[post.junction] = post.capacity
  }

  for turn in changes.turns {
    was = try @signs[turn.destination].arms.get(turn.junction)
    if was == turn.leg or after[turn.destination].arms[turn.junction] != was { return none }
    if @reported.has((turn.destination, turn.junction)) { return none }
    after[turn.destination].arms[turn.junction] = turn.leg
  }

  for arm in changes.arms {
    if room[arm.junction] == 0 or after[arm.destination].arms.has(arm.junction) { return none }
    if not @is_along_a_way(arm) { return none }
    room[arm.junction] -= 1
    after[arm.destination].arms[arm.junction] = arm.leg
  }

  for arm in changes.arms + changes.turns {
    walk = @town.walk(after[arm.destination], arm.junction)
    if walk.ways.first()?.leg != arm.leg or walk.end != after[arm.destination].goal { return none }
  }

  for destination, before in @signs {
    for start in 0..@town.junction_count {
      worked = @town.distance(before, start) is not none
      works = @town.distance(after[destination], start) is not none
      if worked and not works { return none }
      if works and not worked and (@marked.has(start) or before.arms.has(start)) { rescued += 1 }
    }
  }

  rescued
}

// Whether the trail from some junction is complete, and would be longer with the changes.
pub fn Puzzle.is_lengthened_by(self, changes: Changes) -> Bool {
  var after = copy self
  after.make(changes)
  for destination, before in @signs {
    for start in 0..@town.junction_count {
      was = @town.distance(before, start) else continue
      if @town.distance(after.signs[destination], start) is some(now) and now > was { return true }
    }
  }

  false
}

// What it takes to have these arms: a turn where there's an arm, and a post where there's none.
pub fn Puzzle.changes_for(self, arms: [Arrow], capacity: Size) -> Changes {
  var changes = Changes {}
  for arm in arms {
    is_turn = @signs[arm.destination].arms.has(arm.junction)
    if is_turn { changes.turns.push(arm) } else { changes.arms.push(arm) }
    if not @has_post(arm.junction) {
      changes.posts.push_unique(NewPost { junction: arm.junction, capacity })
    }
  }

  changes
}

// A plan is better if it rescues more, or as many with fewer new posts.
pub fn Puzzle.rank(self, changes: Changes) -> (Int, Int)? {
  (try @score(changes), -changes.posts.size)
}

// The best rank of `arms` together with any of the candidates, within the limits.
pub fn Puzzle.best_rank(
  self,
  edit arms: List<Arrow>,
  candidates: [Arrow],
  limits: Limits,
) -> (Int, Int) {
  changes = @changes_for(arms, limits.post_capacity)
  if changes.posts.size > limits.max_posts { return (0, 0) }
  var best = @rank(changes) else (0, 0)
  if arms.size == limits.max_arms { return best }
  for at, arm in candidates {
    arms.push(arm)
    best = max(best, @best_rank(edit arms, candidates[at + 1..], limits))
    _ = arms.pop()
  }

  best
}

// Whether a plan may decide which way the destination's arm points at this junction.
fn Puzzle.can_point(self, destination: Size, junction: Size, limits: Limits) -> Bool {
  if not @has_post(junction) { return limits.max_posts > 0 }
  if not @signs[destination].arms.has(junction) { return @room[junction] > 0 }
  limits.turn_arms and not @reported.has((destination, junction))
}

pub fn Puzzle.candidates(self, limits: Limits) -> List<Arrow> {
  var found = List<Arrow>()
  for destination in 0..@signs.size {
    for junction in 0..@room.size {
      if not @can_point(destination, junction, limits) { continue }
      for way in @town.ways_from(junction) {
        found.push(Arrow { destination, junction, leg: way.leg })
      }
    }
  }

  found
}

pub fn is_within(changes: Changes, limits: Limits) -> Bool {
  changes.arms.size + changes.turns.size <= limits.max_arms
    and (limits.turn_arms or changes.turns.is_empty())
    and changes.posts.size <= limits.max_posts
    and changes.posts.all(post => post.capacity == limits.post_capacity)
}

// Whether any changes within the limits could complete the trail from a starting point that's
// broken.
pub fn Puzzle.can_rescue(self, limits: Limits) -> Bool {
  for destination, signs in @signs {
    // Where a stranger on a broken trail can be led by the arms so far, and with how many posts.
    var passed = Set<(Size, Int)>()
    for start in @marked + signs.arms.keys() {
      if @town.distance(signs, start) is not none { continue }
      passed.add((start, 0))
      for way in @town.walk(signs, start).ways { passed.add((way.far.junction, 0)) }
    }

    var tried = Set<(Size, Int)>()
    for _ in 0..limits.max_arms {
      for (junction, posts_before) in passed.difference(tried) {
        tried.add((junction, posts_before))
        posts = posts_before + if @has_post(junction) { 0 } else { 1 }
        if posts > limits.max_posts or not @can_point(destination, junction, limits) { continue }
        for way in @town.ways_from(junction) {
          var more = copy signs
          more.arms[junction] = way.leg
          for next in @town.walk(more, junction).ways { passed.add((next.far.junction, posts)) }
        }
      }
    }

    if passed.any(((junction, _)) => junction == signs.goal) { return true }
  }

  false
}

// A few arms that may well do harm. Now and then, one is for a walkway that's somewhere else.
pub fn Puzzle.random_arms(self, edit rng: random.Rng) -> List<Arrow> {
  var arms = List<Arrow>()
  for _ in 0..=rng.below(3) {
    leg = rng.below(2 * @town.links.size)
    link = @town.links[leg / 2]
    (near, far) = if leg % 2 == 0 { (link.from, link.to) } else { (link.to, link.from) }
    stray = rng.below(@town.junction_count)
    junction = if rng.below(10) == 0 and stray != far.junction { stray } else { near.junction }
    arms.push(Arrow { destination: rng.below(@signs.size), junction, leg })
  }

  arms
}

// Most of the turns are of arms that are there, and most of the new arms are where there's none.
// Most of the posts are where an arm needs one.
pub fn Puzzle.random_changes(self, edit rng: random.Rng) -> Changes {
  var changes = Changes {}
  for arm in @random_arms(edit rng) {
    is_turn = @signs[arm.destination].arms.has(arm.junction) != (rng.below(10) == 0)
    if is_turn { changes.turns.push(arm) } else { changes.arms.push(arm) }
    if @has_post(arm.junction) == (rng.below(10) == 0) {
      junction = if rng.below(10) == 0 { rng.below(@room.size) } else { arm.junction }
      changes.posts.push(NewPost { junction, capacity: 1 + rng.below(2) })
    }
  }

  changes
}

pub fn Puzzle.make(edit self, changes: Changes) {
  for post in changes.posts { @room[post.junction] = post.capacity }
  for turn in changes.turns { @signs[turn.destination].arms[turn.junction] = turn.leg }
  for arm in changes.arms {
    @signs[arm.destination].arms[arm.junction] = arm.leg
    @room[arm.junction] -= 1
  }
}

pub fn Puzzle.has_post(self, junction: Size) -> Bool {
  @room[junction] > 0 or @signs.any(signs => signs.arms.has(junction))
}

// Whether it points along one of the ways that leave its junction.
pub fn Puzzle.is_along_a_way(self, arrow: Arrow) -> Bool {
  @town.ways_from(arrow.junction).any(way => way.leg == arrow.leg)
}

// The status of the first mistake, if there's one. Without `skip_unfit`, a change that's been made
// already counts as one, but turning an arm twice doesn't yet, unless both turns are the same.
pub fn Puzzle.status_of_mistake(self, sent: Changes, skip_unfit: Bool) -> Int? {
  var after = copy @signs, turned = Set<(Size, Size)>(), posted = Set<Size>()
  for turn in sent.turns {
    site = (turn.destination, turn.junction)
    was = after[turn.destination].arms.get(turn.junction) else return 404
    is_repeat = if skip_unfit { turned.has(site) } else { was == turn.leg }
    if not @is_along_a_way(turn) or is_repeat { return 409 }
    turned.add(site)
    after[turn.destination].arms[turn.junction] = turn.leg
  }

  for post in sent.posts {
    if posted.has(post.junction) or (not skip_unfit and @has_post(post.junction)) { return 409 }
    posted.add(post.junction)
  }

  for arm in sent.arms {
    if not @has_post(arm.junction) and not posted.has(arm.junction) { return 404 }
    if not @is_along_a_way(arm) { return 409 }
    if not skip_unfit and after[arm.destination].arms.has(arm.junction) { return 409 }
    after[arm.destination].arms[arm.junction] = arm.leg
  }

  none
}

// Why each arm, turn and post that was sent is skipped, or none if it's saved.
pub data Reasons { arms: List<Text?>, turns: List<Text?>, posts: List<Text?> }

pub fn no_reasons(sent: Changes) -> Reasons {
  Reasons {
    arms: List<Text?>.filled(sent.arms.size, none),
    turns: List<Text?>.filled(sent.turns.size, none),
    posts: List<Text?>.filled(sent.posts.size, none),
  }
}

// What's left of the changes.
pub fn Reasons.rest(self, sent: Changes) -> Changes {
  Changes {
    arms: unskipped(sent.arms, @arms),
    turns: unskipped(sent.turns, @turns),
    posts: unskipped(sent.posts, @posts),
  }
}

fn unskipped<T: Copy>(sent: [T], reasons: [Text?]) -> List<T> {
  var left = List<T>()
  for at, item in sent {
    if reasons[at] is none { left.push(item) }
  }

  left
}

// Gives a reason to each new or turned arm that has none yet, and is among `arms`.
fn Reasons.skip(edit self, sent: Changes, arms: [Arrow], reason: Text) {
  for at, arm in sent.arms {
    if @arms[at] is none and arms.has(arm) { @arms[at] = reason }
  }

  for at, turn in sent.turns {
    if @turns[at] is none and arms.has(turn) { @turns[at] = reason }
  }
}

// What `skip_unfit` does with changes that have no mistake.
pub fn Puzzle.reasons_to_skip(self, sent: Changes) -> Reasons {
  var reasons = @reasons_not_to_fit(sent), after = copy self
  fitting = reasons.rest(sent)
  after.make(fitting)
  astray = (fitting.arms + fitting.turns).filter(
    arm => (@town.distance(after.signs[arm.destination], arm.junction) else 0) == 0
  )
  reasons.skip(sent, astray, "leads_nowhere")

  for destination in 0..@signs.size {
    left = reasons.rest(sent)
    own = (left.arms + left.turns).filter(arm => arm.destination == destination)
    if @is_lengthened_by(Changes { turns: own }) { reasons.skip(sent, own, "lengthens_trail") }
  }

  saved = reasons.rest(sent).arms
  for at, post in sent.posts {
    if reasons.posts[at] is none and saved.all(arm => arm.junction != post.junction) {
      reasons.posts[at] = "empty_post"
    }
  }

  reasons
}

fn Puzzle.reasons_not_to_fit(self, sent: Changes) -> Reasons {
  var reasons = no_reasons(sent), after = copy self
  for at, post in sent.posts {
    if @has_post(post.junction) {
      reasons.posts[at] = "already_has_post"
    } else {
      after.make(Changes { posts: [post] })
    }
  }

  for at, turn in sent.turns {
    if @reported.has((turn.destination, turn.junction)) {
      reasons.turns[at] = "arm_is_reported"
    } else if @signs[turn.destination].arms[turn.junction] == turn.leg {
      reasons.turns[at] = "already_turned"
    }
  }

  for at, arm in sent.arms {
    if @reported.has((arm.destination, arm.junction)) {
      reasons.arms[at] = "arm_is_reported"
    } else if after.signs[arm.destination].arms.has(arm.junction) {
      reasons.arms[at] = "already_signed"
    } else if after.room[arm.junction] == 0 {
      reasons.arms[at] = "overfills_post"
    } else {
      after.make(Changes { arms: [arm] })
    }
  }

  reasons
}
