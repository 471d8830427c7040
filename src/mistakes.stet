// Finds the mistakes in a request to accept.
import server/db { Tx }
import ./arms
import ./city { ChangeIds }
import ./junctions
import ./posts
import ./refusals

// A mistake refuses the request, even in something that would be skipped, and so never written.
pub fn check_all(edit tx: Tx, sent: ChangeIds) {
  for at, turn in sent.turns {
    _ = arms.find_to_turn(edit tx, turn)
    if sent.turns[..at].any(other => other.has_same_site(turn)) {
      fail refusals.of(:already_turned)
    }
  }

  var posted = Set<Int>()
  for post in sent.posts {
    _ = junctions.find(edit tx, post.junction_id)
    if posted.has(post.junction_id) { fail refusals.of(:already_has_post) }
    posted.add(post.junction_id)
  }

  for arm in sent.arms {
    if not posted.has(arm.junction_id) { _ = posts.find(edit tx, arm.junction_id) }
    arms.check_walkway(edit tx, arm)
  }
}
