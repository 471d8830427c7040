// Decides whether some changes to the signs are safe to make, and whom they would rescue. Nothing
// here depends on how they were chosen.
part proofs/assessment

import ./streets { Streets }
import ./trails { Signage, Signs }

// What an arm tells a stranger: for this destination, leave this junction by this leg. A new arm
// and a turn are each given as the arrow that they should show.
pub data Arrow { destination: Size, junction: Size, leg: Size }

pub data NewPost { junction: Size, capacity: Size }

// Each of `turns` is a recorded arm, with the leg that it should now point along.
pub data Changes { arms: List<Arrow> = [], turns: List<Arrow> = [], posts: List<NewPost> = [] }

// A stranger can't tell a turned arm from a new one.
pub fn Changes.arrows(self) -> List<Arrow> {
  claim every arrow: Arrow { result.has(arrow) == (@arms.has(arrow) or @turns.has(arrow)) }

  @arms + @turns
}

// What decides where a change can be made.
pub data Inventory {
  room: List<Size?>,                    // the free places on each junction's post, if it has one
  reported: Set<(Size, Size)> = Set(),  // arms with an open report, by destination and junction
}

// A starting point whose broken trail would be complete, and how long it would then be.
pub data Rescue { destination: Size, start: Size, length: Int }

pub type Harm =
  | wrong_walkway
  | no_such_arm
  | already_turned
  | arm_is_reported
  | already_has_post
  | empty_post
  | already_signed
  | overfills_post
  | breaks_trail
  | leads_nowhere
  | lengthens_trail

// Each arrow points along a leg that leaves its own junction.
pub spec fn point_along_exits(map: Streets, arrows: [Arrow]) -> Bool {
  every arrow in arrows {
    map.legs.get(arrow.leg) is some(leg) and leg.from == arrow.junction
  }
}

// No arm takes the place of one that's up, or of another new one.
pub spec fn replace_nothing(all_signs: [Signs], arms: [Arrow]) -> Bool {
  every at, arm in arms {
    all_signs.get(arm.destination) is some(signs)
      and not signs.arms.has(arm.junction)
      and every other in arms[..at] {
        other.destination != arm.destination or other.junction != arm.junction
      }
  }
}

pub spec fn are_recorded(all_signs: [Signs], turns: [Arrow]) -> Bool {
  every turn in turns {
    all_signs.get(turn.destination) is some(signs) and signs.arms.has(turn.junction)
  }
}

// Each arm is turned once, and then points another way.
pub spec fn turn_once(all_signs: [Signs], turns: [Arrow]) -> Bool {
  every at, turn in turns {
    all_signs.get(turn.destination) is some(signs)
      and signs.arms.get(turn.junction) != turn.leg
      and every other in turns[..at] {
        other.destination != turn.destination or other.junction != turn.junction
      }
  }
}

pub spec fn are_unreported(inventory: Inventory, turns: [Arrow]) -> Bool {
  every turn in turns {
    not inventory.reported.has((turn.destination, turn.junction))
  }
}

// Each post goes where there's none, and no two go to one junction.
pub spec fn stand_alone(room: [Size?], posts: [NewPost]) -> Bool {
  every at, post in posts {
    room.get(post.junction) is some(none)
      and every other in posts[..at] { other.junction != post.junction }
  }
}

// A junction's new arms fit the free places on its post, or if it has none, on a new one.
pub spec fn fit(room: [Size?], changes: Changes) -> Bool {
  every junction, places in room {
    added = changes.arms.count(arm => arm.junction == junction)
    match places {
      some(free) => added <= free
      none => added == 0
        or any post in changes.posts { post.junction == junction and added <= post.capacity }
    }
  }
}

pub spec fn use_each_post(changes: Changes) -> Bool {
  every post in changes.posts {
    any arm in changes.arms { arm.junction == post.junction }
  }
}

// Whoever reached the goal by the old signs, from any junction, also does by the new ones.
pub spec fn breaks_nothing(map: Streets, before: Signs, after: Signs) -> Bool {
  every start in 0..map.exits.size {
    if trails.never_arrives(map, after, start) { trails.never_arrives(map, before, start) }
  }
}

// Nobody who reached the goal by the old signs, from any junction, walks further by the new ones.
pub spec fn lengthens_nothing(map: Streets, before: Signs, after: Signs) -> Bool {
  every start in 0..map.exits.size {
    every was: Int, now: Int {
      if trails.arrives_after(map, before, start, was)
          and trails.arrives_after(map, after, start, now) {
        now <= was
      }
    }
  }
}

pub spec fn is_real(rescue: Rescue, map: Streets, before: Signs, after: Signs) -> Bool {
  trails.never_arrives(map, before, rescue.start)
    and trails.arrives_after(map, after, rescue.start, rescue.length)
}

// A stranger who sets out from any of the destination's arrows walks somewhere, and gets there.
pub spec fn lead_there(map: Streets, after: Signs, destination: Int, arrows: [Arrow]) -> Bool {
  every arrow in arrows {
    if arrow.destination == destination {
      not trails.never_arrives(map, after, arrow.junction)
        and not trails.arrives_after(map, after, arrow.junction, 0)
    }
  }
}

// Whether it's a starting point whose trail was broken, and now isn't.
pub spec fn is_rescued(signage: Signage, before: Signs, after: Signs, start: Int) -> Bool {
  (signage.marked_starts.has(start) or before.arms.has(start))
    and trails.never_arrives(signage.streets, before, start)
    and not trails.never_arrives(signage.streets, after, start)
}

// The rescues that are listed for a destination are all of its real ones, and no others.
pub spec fn lists_its_rescues(
  rescues: [Rescue],
  signage: Signage,
  destination: Int,
  before: Signs,
  after: Signs,
) -> Bool {
  every rescue in rescues {
    if rescue.destination == destination {
      is_rescued(signage, before, after, rescue.start)
        and is_real(rescue, signage.streets, before, after)
    }
  }
    and every start: Size {
      if is_rescued(signage, before, after, start) {
        any rescue in rescues { rescue.destination == destination and rescue.start == start }
      }
    }
}

// So none is listed twice.
pub spec fn are_in_order(rescues: [Rescue]) -> Bool {
  every later, second in rescues {
    every first in rescues[..later] {
      first.destination < second.destination
        or (first.destination == second.destination and first.start < second.start)
    }
  }
}

pub fn assess(signage: Signage, inventory: Inventory, changes: Changes) -> List<Rescue> {
  spec map = signage.streets
  spec arrows = changes.arrows()

  // Changes that pass do no harm, and a longer trail is only the reason if they do no other.
  claim if succeeds or fails Harm.lengthens_trail {
    point_along_exits(map, arrows)
      and are_recorded(signage.signs, changes.turns)
      and turn_once(signage.signs, changes.turns)
      and are_unreported(inventory, changes.turns)
      and stand_alone(inventory.room, changes.posts)
      and use_each_post(changes)
      and replace_nothing(signage.signs, changes.arms)
      and fit(inventory.room, changes)
  }

  claim if succeeds or fails Harm.lengthens_trail {
    every destination, signs in signage.signs {
      if with_arrows(signs, destination, arrows) returns after {
        breaks_nothing(map, signs, after) and lead_there(map, after, destination, arrows)
      }
    }
  }

  claim if succeeds {
    every destination, signs in signage.signs {
      if with_arrows(signs, destination, arrows) returns after {
        lengthens_nothing(map, signs, after)
      }
    }
  }

  // Changes are only refused for a harm that they would really do.
  claim if fails harm {
    match harm {
      :wrong_walkway => not point_along_exits(map, arrows)
      :no_such_arm => not are_recorded(signage.signs, changes.turns)
      :already_turned => not turn_once(signage.signs, changes.turns)
      :arm_is_reported => not are_unreported(inventory, changes.turns)
      :already_has_post => not stand_alone(inventory.room, changes.posts)
      :empty_post => not use_each_post(changes)
      :already_signed => not replace_nothing(signage.signs, changes.arms)
      :overfills_post => not fit(inventory.room, changes)
      :breaks_trail => any destination, signs in signage.signs {
        not breaks_nothing(map, signs, with_arrows(signs, destination, arrows))
      }
      :leads_nowhere => any destination, signs in signage.signs {
        not lead_there(map, with_arrows(signs, destination, arrows), destination, arrows)
      }
      :lengthens_trail => any destination, signs in signage.signs {
        not lengthens_nothing(map, signs, with_arrows(signs, destination, arrows))
      }
    }
  }

  // Each starting point that they rescue is listed once, with its exact length, and no other is.
  claim if succeeds {
    are_in_order(result) and every rescue in result { rescue.destination < signage.signs.size }
  }

  claim if succeeds {
    every destination, signs in signage.signs {
      if with_arrows(signs, destination, arrows) returns after {
        lists_its_rescues(result, signage, destination, signs, after)
      }
    }
  }

  pointed = changes.arrows()
  if pointed.any(arrow => signage.streets.legs[arrow.leg].from != arrow.junction) {
    fail Harm.wrong_walkway
  }

  check_turns(signage.signs, inventory, changes.turns)
  check_posts(inventory.room, changes)
  check_places(signage.signs, inventory.room, changes)

  var rescues = List<Rescue>(), lengthens_a_trail = false
  for destination in 0..signage.signs.size {
    invariant are_in_order(rescues), every rescue in rescues { rescue.destination < destination }

    // The destinations so far have come to no harm.
    invariant every done in 0..destination {
      if with_arrows(signage.signs[done], done, arrows) returns after {
        breaks_nothing(map, signage.signs[done], after) and lead_there(map, after, done, arrows)
      }
    }

    // A later destination's rescues leave an earlier one's as they were.
    invariant every done in 0..destination {
      if with_arrows(signage.signs[done], done, arrows) returns after {
        lists_its_rescues(rescues, signage, done, signage.signs[done], after)
      }
    }

    invariant every done in 0..destination {
      if with_arrows(signage.signs[done], done, arrows) returns after {
        lengthens_a_trail or lengthens_nothing(map, signage.signs[done], after)
      }
    }

    proof same_signs_lengthen_nothing(map, signage.signs[destination])
    if pointed.any(arrow => arrow.destination == destination) {
      effect = assess_destination(signage, destination, pointed)
      rescues.append(effect.rescues)
      if effect.lengthens_a_trail { lengthens_a_trail = true }
    }
  }

  // This comes last, so that it never hides a worse harm to a later destination.
  if lengthens_a_trail { fail Harm.lengthens_trail }
  rescues
}

// Whether an earlier arrow has the same destination and junction.
fn is_repeat(arrows: [Arrow], at: Size) -> Bool {
  arrows[..at].any(
    other => other.destination == arrows[at].destination and other.junction == arrows[at].junction
  )
}

// Fails unless each arm could be turned, wherever its trail would lead.
fn check_turns(all_signs: [Signs], inventory: Inventory, turns: [Arrow]) fails Harm {
  claim if succeeds {
    are_recorded(all_signs, turns)
      and turn_once(all_signs, turns)
      and are_unreported(inventory, turns)
  }

  claim if fails harm {
    match harm {
      :no_such_arm => not are_recorded(all_signs, turns)
      :already_turned => not turn_once(all_signs, turns)
      :arm_is_reported => not are_unreported(inventory, turns)
      else => false
    }
  }

  for at, turn in turns {
    leg = all_signs[turn.destination].arms.get(turn.junction) else fail Harm.no_such_arm
    if leg == turn.leg or is_repeat(turns, at) { fail Harm.already_turned }
  }

  if turns.any(turn => inventory.reported.has((turn.destination, turn.junction))) {
    fail Harm.arm_is_reported
  }
}

// Fails unless each new post could go up, and would carry an arm.
fn check_posts(room: [Size?], changes: Changes) fails Harm {
  claim if succeeds { stand_alone(room, changes.posts) and use_each_post(changes) }
  claim if fails harm {
    match harm {
      :already_has_post => not stand_alone(room, changes.posts)
      :empty_post => not use_each_post(changes)
      else => false
    }
  }

  for at, post in changes.posts {
    is_second = changes.posts[..at].any(other => other.junction == post.junction)
    if is_second or room[post.junction] is not none { fail Harm.already_has_post }
  }

  if changes.posts.any(post => not changes.arms.any(arm => arm.junction == post.junction)) {
    fail Harm.empty_post
  }
}

// Fails unless each new arm could go up, wherever its trail would lead.
fn check_places(all_signs: [Signs], room: [Size?], changes: Changes) fails Harm {
  claim if succeeds {
    replace_nothing(all_signs, changes.arms) and fit(room, changes)
  }

  claim if fails harm {
    match harm {
      :already_signed => not replace_nothing(all_signs, changes.arms)
      :overfills_post => not fit(room, changes)
      else => false
    }
  }

  for at, arm in changes.arms {
    if is_repeat(changes.arms, at) or all_signs[arm.destination].arms.has(arm.junction) {
      fail Harm.already_signed
    }
  }

  for arm in changes.arms {
    added = changes.arms.count(other => other.junction == arm.junction)
    has_room = match room[arm.junction] {
      some(free) => added <= free
      none => changes.posts.any(post => post.junction == arm.junction and added <= post.capacity)
    }

    if not has_room { fail Harm.overfills_post }
  }
}

// A destination's signs, once the arrows are in place.
pub fn with_arrows(signs: Signs, destination: Size, arrows: [Arrow]) -> Signs {
  claim result.goal == signs.goal
  claim if not arrows.any(arrow => arrow.destination == destination) { identical(result, signs) }
  claim every junction: Size {
    here = arrows.filter(arrow => arrow.destination == destination and arrow.junction == junction)
    result.arms.get(junction)
      == if here.last() is some(arrow) { some(arrow.leg) } else { signs.arms.get(junction) }
  }

  var after = signs
  for arrow in arrows {
    if arrow.destination == destination { after.arms[arrow.junction] = arrow.leg }
  }

  after
}

// What new and turned arms would do to one destination's trails.
pub data Effect { rescues: List<Rescue>, lengthens_a_trail: Bool }

// This protects the trail from every junction, and not only those from starting points.
pub fn assess_destination(signage: Signage, destination: Size, arrows: [Arrow]) -> Effect {
  require destination < signage.signs.size
  spec map = signage.streets
  spec old_signs = signage.signs[destination]
  spec new_signs = with_arrows(old_signs, destination, arrows)
  claim if succeeds {
    breaks_nothing(map, old_signs, new_signs) and lead_there(map, new_signs, destination, arrows)
  }

  claim if fails Harm.breaks_trail { not breaks_nothing(map, old_signs, new_signs) }
  claim if fails Harm.leads_nowhere { not lead_there(map, new_signs, destination, arrows) }
  claim succeeds or fails Harm.breaks_trail or fails Harm.leads_nowhere
  claim if succeeds {
    are_in_order(result.rescues)
      and every rescue in result.rescues { rescue.destination == destination }
  }

  claim if succeeds {
    lists_its_rescues(result.rescues, signage, destination, old_signs, new_signs)
  }

  claim if succeeds {
    result.lengthens_a_trail == not lengthens_nothing(map, old_signs, new_signs)
  }

  signs = signage.signs[destination]
  everywhere = List<Size>.filled_by(signage.streets.junction_count(), junction => junction)
  before = trails.fates(signage.streets, signs, everywhere)
  after = trails.fates(signage.streets, with_arrows(signs, destination, arrows), everywhere)

  if everywhere.any(start => before[start] is :arrives(_) and after[start] is not :arrives(_)) {
    fail Harm.breaks_trail
  }

  // A new arm is a new starting point, and visitors will trust it. One that's at the goal can only
  // point away from it.
  if arrows.any(
    arrow => arrow.destination == destination
      and (arrow.junction == signs.goal or after[arrow.junction] is not :arrives(_))
  ) {
    fail Harm.leads_nowhere
  }

  var rescues = List<Rescue>()
  starts = trails.starting_points(signs, signage.marked_starts)
  for at, start in starts {
    invariant every rescue in rescues {
      rescue.destination == destination
        and starts[..at].has(rescue.start)
        and is_rescued(signage, old_signs, new_signs, rescue.start)
        and is_real(rescue, map, old_signs, new_signs)
    }

    invariant every done in starts[..at] {
      if is_rescued(signage, old_signs, new_signs, done) {
        any rescue in rescues { rescue.start == done }
      }
    }

    if before[start] is not :arrives(_) and after[start] is :arrives(length) {
      rescues.push(Rescue { destination, start, length })
    }
  }

  lengthens_a_trail = everywhere.any(
    start => before[start] is :arrives(was) and after[start] is :arrives(now) and now > was
  )
  prove if not lengthens_a_trail { lengthens_nothing(map, old_signs, new_signs) } by {
    fates_show_lengths(map, old_signs, before)
    fates_show_lengths(map, new_signs, after)
  }

  Effect { rescues, lengthens_a_trail }
}
