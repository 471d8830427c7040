// Decides which of the changes that staff accept have to be left out, so that the rest can go up.
import format { Flat }
import json { Json }
import ./assessment { with_arrows }
import ./arms { Arm, ArrowIds }
import ./city { ChangeIds, City, OnRecord }
import ./posts { Post, Room }

pub type Reason =
  | arm_is_reported
  | already_signed
  | already_turned
  | already_has_post
  | overfills_post
  | leads_nowhere
  | lengthens_trail
  | empty_post

// An arm, a turn or a post is skipped if it has a reason, and is otherwise kept. So it's never
// both.
pub data Verdict<T> { sent: T, reason: Reason? = none }

// Each list is in the order sent.
pub data Verdicts {
  arms: List<Verdict<ArrowIds>>,
  turns: List<Verdict<ArrowIds>>,
  posts: List<Verdict<Post>>,
}

pub spec fn Verdicts.is_about(self, sent: ChangeIds) -> Bool {
  @arms.map(arm => arm.sent) == sent.arms
    and @turns.map(turn => turn.sent) == sent.turns
    and @posts.map(post => post.sent) == sent.posts
}

// Parts what's kept from what's skipped.
pub fn Verdicts.split(self) -> (ChangeIds, Skips) {
  (
    ChangeIds { arms: kept(@arms), turns: kept(@turns), posts: kept(@posts) },
    Skips { arms: skipped(@arms), turns: skipped(@turns), posts: skipped(@posts) },
  )
}

fn kept<T: Copy + Equal>(verdicts: [Verdict<T>]) -> List<T> {
  claim result.size + skipped(verdicts).size == verdicts.size
  claim every item: T {
    result.count(each => each == item)
      == verdicts.count(verdict => verdict.sent == item and verdict.reason is none)
  }

  verdicts.filter(verdict => verdict.reason is none).map(verdict => verdict.sent)
}

pub data Skipped<T> { sent: Flat<T>, reason: Reason }

pub Skipped<T: Json> is Json

pub data Skips {
  arms: List<Skipped<ArrowIds>> = [],
  turns: List<Skipped<ArrowIds>> = [],
  posts: List<Skipped<Post>> = [],
}

pub fn skipped<T: Copy + Equal>(verdicts: [Verdict<T>]) -> List<Skipped<T>> {
  claim every item: T, reason: Reason {
    result.count(entry => entry.sent.value == item and entry.reason == reason)
      == verdicts.count(verdict => verdict.sent == item and verdict.reason == reason)
  }

  verdicts.filter_map(verdict => Skipped { sent: Flat(verdict.sent), reason: try verdict.reason })
}

// `sent` has no mistakes. Fit isn't judged again, so a place that a harmful arm frees stays free.
pub fn sift(city: City, on_record: OnRecord, sent: ChangeIds) -> Verdicts {
  claim result.is_about(sent)

  // New and turned arms are judged together, and whatever doesn't fit is skipped for that reason.
  claim result.arms + result.turns == skip_harmful(
    city,
    fit_arms(sent.arms, on_record, sent.posts) + sent.turns.map(turn => fit_turn(turn, on_record)),
  )
  claim every at, fitted in fit_arms(sent.arms, on_record, sent.posts) {
    if fitted.reason is not none { result.arms[at].reason == fitted.reason }
  }

  // Staff are never told anything else about an arm that's reported missing.
  claim every arm in result.arms + result.turns {
    (arm.reason == :arm_is_reported) == is_recorded(on_record.reported, arm.sent)
  }

  claim every turn in result.turns {
    (turn.reason == :already_turned)
      == (not is_recorded(on_record.reported, turn.sent)
        and any arm in on_record.arms { arm.arrow() == turn.sent })
  }

  claim every post in result.posts {
    if any room in on_record.rooms { room.junction_id == post.sent.junction_id } {
      post.reason == :already_has_post
    } else if places_taken(result.arms, post.sent.junction_id) == 0 {
      post.reason == :empty_post
    } else {
      post.reason is none
    }
  }

  new_arms = fit_arms(sent.arms, on_record, sent.posts)
  judged = skip_harmful(city, new_arms + sent.turns.map(turn => fit_turn(turn, on_record)))
  Verdicts {
    arms: judged[..new_arms.size],
    turns: judged[new_arms.size..],
    posts: sent.posts.map(post => judge_post(post, on_record, judged[..new_arms.size])),
  }
}

// Judges the new and turned arms that fit, together.
fn skip_harmful(city: City, fitted: [Verdict<ArrowIds>]) -> List<Verdict<ArrowIds>> {
  spec map = city.signage.streets
  spec all_that_fit = city.all_numbered(kept(fitted))
  spec rest = assessment.leading_there(city.signage, all_that_fit)
  claim result.size == fitted.size
  claim every at, verdict in result {
    verdict.sent == fitted[at].sent
      and if fitted[at].reason is not none { verdict.reason == fitted[at].reason }
  }

  claim every at, verdict in result {
    if fitted[at].reason is none
        and city.numbered(verdict.sent) returns arm
        and city.signage.signs.get(arm.destination) is some(signs)
        and with_arrows(signs, arm.destination, all_that_fit) returns with_all
        and with_arrows(signs, arm.destination, rest) returns with_rest {
      if not assessment.lead_there(map, with_all, arm.destination, [arm]) {
        verdict.reason == :leads_nowhere
      } else if not assessment.lengthens_nothing(map, signs, with_rest) {
        verdict.reason == :lengthens_trail
      } else {
        verdict.reason is none
      }
    }
  }

  leading = assessment.leading_there(city.signage, city.all_numbered(kept(fitted)))
  lengthened = assessment.lengthened(city.signage, leading)
  fitted.map(verdict => {
    if verdict.reason is not none { return verdict }
    arm = city.numbered(verdict.sent)
    if not leading.has(arm) { return Verdict { ..verdict, reason: :leads_nowhere } }
    if lengthened.has(arm.destination) { return Verdict { ..verdict, reason: :lengthens_trail } }
    verdict
  })
}

fn judge_post(post: Post, on_record: OnRecord, new_arms: [Verdict<ArrowIds>]) -> Verdict<Post> {
  is_done = on_record.rooms.any(room => room.junction_id == post.junction_id)
  is_used = new_arms.any(arm => arm.reason is none and arm.sent.junction_id == post.junction_id)
  Verdict {
    sent: post,
    reason: if is_done { :already_has_post } else if is_used { none } else { :empty_post },
  }
}

fn fit_turn(turn: ArrowIds, on_record: OnRecord) -> Verdict<ArrowIds> {
  if has_one_for(on_record.reported, turn) {
    return Verdict { sent: turn, reason: :arm_is_reported }
  }

  is_done = on_record.arms.any(arm => arm.arrow() == turn)
  Verdict { sent: turn, reason: if is_done { :already_turned } else { none } }
}

// Whether one of the arms is at the same junction as `new`, for the same destination.
spec fn is_recorded(recorded: [Arm], new: ArrowIds) -> Bool {
  any arm in recorded {
    arm.junction_id == new.junction_id and arm.destination_id == new.destination_id
  }
}

spec fn is_kept(verdicts: [Verdict<ArrowIds>], new: ArrowIds) -> Bool {
  any arm in verdicts {
    arm.reason is none
      and arm.sent.junction_id == new.junction_id
      and arm.sent.destination_id == new.destination_id
  }
}

spec fn places_taken(verdicts: [Verdict<ArrowIds>], junction_id: Int) -> Int {
  verdicts.count(arm => arm.reason is none and arm.sent.junction_id == junction_id)
}

fn fit_arms(sent: [ArrowIds], on_record: OnRecord, new_posts: [Post]) -> List<Verdict<ArrowIds>> {
  claim result.map(arm => arm.sent) == sent

  // The kept arms overfill no post, and take the place of no other arm.
  claim every junction_id: Int {
    places_taken(result, junction_id) <= free_places(on_record.rooms, new_posts, junction_id)
  }

  claim every at, arm in result {
    if arm.reason is none {
      not is_recorded(on_record.arms, arm.sent) and not is_kept(result[..at], arm.sent)
    }
  }

  // Staff are never told anything else about an arm that's reported missing.
  claim every arm in result {
    (arm.reason == :arm_is_reported) == is_recorded(on_record.reported, arm.sent)
  }

  // No other arm is skipped that could have gone up as well, and the reason that's given is true.
  claim every arm in result {
    is_signed = is_recorded(on_record.arms, arm.sent) or is_kept(result, arm.sent)
    match arm.reason {
      none | some(:arm_is_reported) => true
      some(:already_signed) => is_signed
      some(:overfills_post) => not is_signed
        and places_taken(result, arm.sent.junction_id)
          == free_places(on_record.rooms, new_posts, arm.sent.junction_id)
      else => false
    }
  }

  var verdicts = List<Verdict<ArrowIds>>()
  for arm in sent {
    kept_here =
      verdicts.filter(other => other.reason is none and other.sent.junction_id == arm.junction_id)
    is_signed = kept_here.any(other => other.sent.destination_id == arm.destination_id)
      or has_one_for(on_record.arms, arm)

    reason: Reason? = if has_one_for(on_record.reported, arm) {
      :arm_is_reported
    } else if is_signed {
      :already_signed
    } else if kept_here.size >= free_places(on_record.rooms, new_posts, arm.junction_id) {
      :overfills_post
    } else {
      none
    }

    verdicts.push(Verdict { sent: arm, reason })
  }

  verdicts
}

fn has_one_for(recorded: [Arm], new: ArrowIds) -> Bool {
  recorded.any(arm => arm.arrow().has_same_site(new))
}

// How many arms a request may add at a junction.
fn free_places(rooms: [Room], new_posts: [Post], junction_id: Int) -> Size {
  // These are its recorded post's free places, or else its new post's, or 0 if it has neither.
  claim if any room in rooms { room.junction_id == junction_id } {
    any room in rooms { room.junction_id == junction_id and room.free == result }
  } else {
    (any post in new_posts { post.junction_id == junction_id and post.capacity == result })
      or (result == 0 and every post in new_posts { post.junction_id != junction_id })
  }

  if rooms.first_where(room => room.junction_id == junction_id) is some(room) { return room.free }
  if new_posts.first_where(post => post.junction_id == junction_id) is some(post) {
    return post.capacity
  }

  0
}
