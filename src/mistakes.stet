// Finds the mistakes in a request to accept, which refuse it with or without `skip_unfit`. Its
// destinations have been looked up already.
//
// Each change is checked here just before it's saved. Without `skip_unfit` that covers them all,
// and since saving refuses a change that's been made already, that can hide a later mistake. With
// `skip_unfit` some are never saved, so `check_all` goes through them first.
import server/db { Tx }
import ./arms { Arm, ArrowIds }
import ./city { ChangeIds }
import ./junctions
import ./posts { Post }
import ./refusals

// Returns the arm that would be turned.
pub fn check_turn(edit tx: Tx, turn: ArrowIds) -> Arm {
  arm = arms.find_at_site(edit tx, turn)
  arms.check_walkway(edit tx, turn)
  arm
}

pub fn check_post(edit tx: Tx, post: Post) { _ = junctions.find(edit tx, post.junction_id) }

pub fn check_arm(edit tx: Tx, arm: ArrowIds, new_posts: [Post]) {
  if not has_post_at(new_posts, arm.junction_id) { _ = posts.find(edit tx, arm.junction_id) }
  arms.check_walkway(edit tx, arm)
}

// This also refuses a turn or a post that's sent twice, which is otherwise left to saving and the
// final check.
pub fn check_all(edit tx: Tx, sent: ChangeIds) {
  for at, turn in sent.turns {
    _ = check_turn(edit tx, turn)
    is_second = sent.turns[..at].any(other => other.has_same_site(turn))
    if is_second { fail refusals.of(:already_turned) }
  }

  for at, post in sent.posts {
    check_post(edit tx, post)
    if has_post_at(sent.posts[..at], post.junction_id) { fail refusals.of(:already_has_post) }
  }

  for arm in sent.arms { check_arm(edit tx, arm, sent.posts) }
}

fn has_post_at(new_posts: [Post], junction_id: Int) -> Bool {
  new_posts.any(post => post.junction_id == junction_id)
}
