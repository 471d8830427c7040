// Decides which of the new arms that staff accept no longer fit, so that the rest can go up.
import json { Json }
import ./arms { Arm, NewArm }
import ./posts { Post, Room }

pub type Reason = already_signed | overfills_post

pub data Skipped is Json { junction_id: Int, destination_id: Int, walkway_id: Int, reason: Reason }

// Both lists are in the order sent.
pub data Sifted { kept: List<NewArm>, skipped: List<Skipped> = [] }

// `recorded` and `rooms` are from before the request, which also puts up `new_posts`.
pub fn sift(sent: [NewArm], recorded: [Arm], rooms: [Room], new_posts: [Post]) -> Sifted {
  var kept = List<NewArm>(), skipped = List<Skipped>()
  for arm in sent {
    NewArm { junction_id, destination_id, walkway_id } = arm
    kept_here = kept.filter(other => other.junction_id == junction_id)
    is_signed = kept_here.any(other => other.destination_id == destination_id)
      or recorded.any(
        other => other.junction_id == junction_id and other.destination_id == destination_id
      )

    if is_signed or kept_here.size >= free_places(rooms, new_posts, junction_id) {
      reason: Reason = if is_signed { :already_signed } else { :overfills_post }
      skipped.push(Skipped { junction_id, destination_id, walkway_id, reason })
    } else {
      kept.push(arm)
    }
  }

  Sifted { kept, skipped }
}

// How many arms a request may add at a junction.
fn free_places(rooms: [Room], new_posts: [Post], junction_id: Int) -> Size {
  if rooms.first_where(room => room.junction_id == junction_id) is some(room) { return room.free }
  if new_posts.first_where(post => post.junction_id == junction_id) is some(post) {
    return post.capacity
  }

  0
}
