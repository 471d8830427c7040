// Decides whether some new arms are safe to put up, and whom they would rescue. Nothing here
// depends on how they were chosen.
import ./streets { Streets }
import ./trails { Signage, Signs }

// A new arm, at a junction, which points along one of the legs that leave it.
pub data Addition { destination: Size, junction: Size, leg: Size }

// A starting point whose broken trail would be complete, and how long it would then be.
pub data Rescue { destination: Size, start: Size, length: Int }

pub type Harm = overfills_post | breaks_trail | leads_nowhere

// Whoever reached the goal by the old signs, from any junction, also does by the new ones.
pub spec fn breaks_nothing(map: Streets, before: Signs, after: Signs) -> Bool {
  every start in 0..map.exits.size {
    if trails.never_arrives(map, after, start) { trails.never_arrives(map, before, start) }
  }
}

pub spec fn is_real(rescue: Rescue, map: Streets, before: Signs, after: Signs) -> Bool {
  trails.never_arrives(map, before, rescue.start)
    and trails.arrives_after(map, after, rescue.start, rescue.length)
}

// `room` has the free places on each junction's post, which is 0 where there's no post.
pub fn assess(signage: Signage, room: [Size], additions: [Addition]) -> List<Rescue> {
  claim if succeeds {
    every junction, free in room { additions.count(arm => arm.junction == junction) <= free }
  }

  claim if succeeds {
    every destination, signs in signage.signs {
      if with_additions(signs, destination, additions) returns after {
        breaks_nothing(signage.streets, signs, after)
      }
    }
  }

  claim if succeeds {
    every rescue in result {
      rescue.destination < signage.signs.size
        and is_real(
          rescue,
          signage.streets,
          signage.signs[rescue.destination],
          with_additions(signage.signs[rescue.destination], rescue.destination, additions),
        )
    }
  }

  if additions.any(
    arm => additions.count(other => other.junction == arm.junction) > room[arm.junction]
  ) {
    fail Harm.overfills_post
  }

  var rescues = List<Rescue>()
  for destination in 0..signage.signs.size {
    if additions.any(arm => arm.destination == destination) {
      rescues.append(assess_destination(signage, destination, additions))
    }
  }

  rescues
}

// A destination's signs, once the additions are up.
pub fn with_additions(signs: Signs, destination: Size, additions: [Addition]) -> Signs {
  claim result.goal == signs.goal
  claim if not additions.any(arm => arm.destination == destination) { identical(result, signs) }
  claim every junction: Size {
    here = additions.filter(arm => arm.destination == destination and arm.junction == junction)
    result.arms.get(junction)
      == if here.last() is some(arm) { some(arm.leg) } else { signs.arms.get(junction) }
  }

  var after = signs
  for arm in additions {
    if arm.destination == destination { after.arms[arm.junction] = arm.leg }
  }

  after
}

// This protects the trail from every junction, and not only those from starting points.
fn assess_destination(signage: Signage, destination: Size, additions: [Addition]) -> List<Rescue> {
  require destination < signage.signs.size
  spec old_signs = signage.signs[destination]
  claim if succeeds {
    breaks_nothing(signage.streets, old_signs, with_additions(old_signs, destination, additions))
  }

  claim if succeeds {
    every rescue in result {
      rescue.destination == destination
        and is_real(
          rescue,
          signage.streets,
          old_signs,
          with_additions(old_signs, destination, additions),
        )
    }
  }

  signs = signage.signs[destination]
  everywhere = List<Size>.filled_by(signage.streets.junction_count(), junction => junction)
  before = trails.fates(signage.streets, signs, everywhere)
  after = trails.fates(signage.streets, with_additions(signs, destination, additions), everywhere)

  if everywhere.any(start => before[start] is :arrives(_) and after[start] is not :arrives(_)) {
    fail Harm.breaks_trail
  }

  // A new arm is a new starting point, and visitors will trust it.
  if additions.any(
    arm => arm.destination == destination and after[arm.junction] is not :arrives(_)
  ) {
    fail Harm.leads_nowhere
  }

  var rescues = List<Rescue>()
  for start in trails.starting_points(signs, signage.marked_starts) {
    if before[start] is not :arrives(_) and after[start] is :arrives(length) {
      rescues.push(Rescue { destination, start, length })
    }
  }

  rescues
}
