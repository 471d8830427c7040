// Decides whether some new arms are safe to put up, and whom they would rescue. Nothing here
// depends on how they were chosen.
import ./trails { Signage, Signs }

// A new arm, at a junction, which points along one of the legs that leave it.
pub data Addition { destination: Size, junction: Size, leg: Size }

// A starting point whose broken trail would be complete, and how long it would then be.
pub data Rescue { destination: Size, start: Size, length: Int }

pub type Harm = overfills_post | breaks_trail | leads_nowhere

// `room` has the free places on each junction's post, which is 0 where there's no post.
pub fn assess(signage: Signage, room: [Size], additions: [Addition]) -> List<Rescue> {
  if additions.any(
    arm => additions.count(other => other.junction == arm.junction) > room[arm.junction]
  ) {
    fail Harm.overfills_post
  }

  var rescues = List<Rescue>()
  for destination in 0..signage.signs.size {
    if additions.any(arm => arm.destination == destination) {
      rescues.append(assess_destination(signage, destination, additions))
    }
  }

  rescues
}

// A destination's signs, once the additions are up.
pub fn with_additions(signs: Signs, destination: Size, additions: [Addition]) -> Signs {
  var after = signs
  for arm in additions {
    if arm.destination == destination { after.arms[arm.junction] = arm.leg }
  }

  after
}

// This protects the trail from every junction, and not only those from starting points.
fn assess_destination(signage: Signage, destination: Size, additions: [Addition]) -> List<Rescue> {
  signs = signage.signs[destination]
  everywhere = List<Size>.filled_by(signage.streets.junction_count(), junction => junction)
  before = trails.fates(signage.streets, signs, everywhere)
  after = trails.fates(signage.streets, with_additions(signs, destination, additions), everywhere)

  if everywhere.any(start => before[start] is :arrives(_) and after[start] is not :arrives(_)) {
    fail Harm.breaks_trail
  }

  // A new arm is a new starting point, and visitors will trust it.
  if additions.any(
    arm => arm.destination == destination and after[arm.junction] is not :arrives(_)
  ) {
    fail Harm.leads_nowhere
  }

  var rescues = List<Rescue>()
  for start in trails.starting_points(signs, signage.marked_starts) {
    if before[start] is not :arrives(_) and after[start] is :arrives(length) {
      rescues.push(Rescue { destination, start, length })
    }
  }

  rescues
}
