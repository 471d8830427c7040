// Decides which of the new arms that staff accept no longer fit, so that the rest can go up.
import json { Json }
import ./arms { Arm, NewArm }
import ./posts { Post, Room }

pub type Reason = already_signed | overfills_post

pub data Skipped is Json { junction_id: Int, destination_id: Int, walkway_id: Int, reason: Reason }

spec fn Skipped.arm(self) -> NewArm {
  NewArm { junction_id: @junction_id, destination_id: @destination_id, walkway_id: @walkway_id }
}

// Both lists are in the order sent.
pub data Sifted { kept: List<NewArm>, skipped: List<Skipped> = [] }

// Whether one of the arms is at that junction, for that destination.
spec fn signs(some_arms: [NewArm], junction_id: Int, destination_id: Int) -> Bool {
  any arm in some_arms {
    arm.junction_id == junction_id and arm.destination_id == destination_id
  }
}

spec fn is_recorded(recorded: [Arm], junction_id: Int, destination_id: Int) -> Bool {
  any arm in recorded {
    arm.junction_id == junction_id and arm.destination_id == destination_id
  }
}

// `recorded` and `rooms` are from before the request, which also puts up `new_posts`.
pub fn sift(sent: [NewArm], recorded: [Arm], rooms: [Room], new_posts: [Post]) -> Sifted {
  // Each arm that was sent is either kept or skipped, and never both.
  claim result.kept.size + result.skipped.size == sent.size
  claim every arm: NewArm {
    sent.count(each => each == arm)
      == result.kept.count(each => each == arm) + result.skipped.count(each => each.arm() == arm)
  }

  // The kept arms overfill no post, and take the place of no other arm.
  claim every junction_id: Int {
    result.kept.count(arm => arm.junction_id == junction_id)
      <= free_places(rooms, new_posts, junction_id)
  }

  claim every at, arm in result.kept {
    not is_recorded(recorded, arm.junction_id, arm.destination_id)
      and not signs(result.kept[..at], arm.junction_id, arm.destination_id)
  }

  // No arm is skipped that could have gone up as well, and the reason that's given is true.
  claim every arm in result.skipped {
    is_signed = is_recorded(recorded, arm.junction_id, arm.destination_id)
      or signs(result.kept, arm.junction_id, arm.destination_id)
    match arm.reason {
      :already_signed => is_signed
      :overfills_post => not is_signed
        and result.kept.count(other => other.junction_id == arm.junction_id)
          == free_places(rooms, new_posts, arm.junction_id)
    }
  }

  var kept = List<NewArm>(), skipped = List<Skipped>()
  for arm in sent {
    NewArm { junction_id, destination_id, walkway_id } = arm
    kept_here = kept.filter(other => other.junction_id == junction_id)
    is_signed = kept_here.any(other => other.destination_id == destination_id)
      or recorded.any(
        other => other.junction_id == junction_id and other.destination_id == destination_id
      )

    if is_signed or kept_here.size >= free_places(rooms, new_posts, junction_id) {
      reason: Reason = if is_signed { :already_signed } else { :overfills_post }
      skipped.push(Skipped { junction_id, destination_id, walkway_id, reason })
    } else {
      kept.push(arm)
    }
  }

  Sifted { kept, skipped }
}

// How many arms a request may add at a junction.
fn free_places(rooms: [Room], new_posts: [Post], junction_id: Int) -> Size {
  // A junction has one post at most, so these are its free places, or 0 if it has none.
  claim (any room in rooms { room.junction_id == junction_id and room.free == result })
    or (any post in new_posts { post.junction_id == junction_id and post.capacity == result })
    or (result == 0
      and every room in rooms { room.junction_id != junction_id }
      and every post in new_posts { post.junction_id != junction_id })

  if rooms.first_where(room => room.junction_id == junction_id) is some(room) { return room.free }
  if new_posts.first_where(post => post.junction_id == junction_id) is some(post) {
    return post.capacity
  }

  0
}
