// Decides which of the changes that staff accept have to be left out, so that the rest can go up.
// The three steps of `sift` follow it, in the order that they run.
import format { Flat }
import json { Json }
import ./arms { Arm, ArrowIds }
import ./assessment { Arrow, lead_there, lengthens_nothing, with_arrows }
import ./city { ChangeIds, City, OnRecord }
import ./posts { Post, Room }
import ./trails { Signage }

pub type Reason =
  | arm_is_reported
  | already_signed
  | already_turned
  | already_has_post
  | overfills_post
  | leads_nowhere
  | lengthens_trail
  | empty_post

// An arm, a turn or a post is skipped if it has a reason, and is otherwise kept. So it's never
// both.
pub data Verdict<T> { sent: T, reason: Reason? = none }

// Each list is in the order sent.
pub data Verdicts {
  arms: List<Verdict<ArrowIds>>,
  turns: List<Verdict<ArrowIds>>,
  posts: List<Verdict<Post>>,
}

// `sent` has no mistakes. Fit isn't judged again, so a place that a harmful arm frees stays free.
pub fn sift(city: City, on_record: OnRecord, sent: ChangeIds) -> Verdicts {
  spec arms_by_fit = fit_arms(sent.arms, on_record, sent.posts)
  spec turns_by_fit = sent.turns.map(turn => fit_turn(turn, on_record))
  spec all_that_fit = city.all_numbered(kept(arms_by_fit) + kept(turns_by_fit))
  claim result.is_about(sent)

  // Whatever doesn't fit is skipped for that reason.
  claim every at, arm in arms_by_fit {
    if arm.reason is not none { result.arms[at].reason == arm.reason }
  }

  claim every at, turn in turns_by_fit {
    if turn.reason is not none { result.turns[at].reason == turn.reason }
  }

  // What fits is skipped exactly if it would do harm, with the other new and turned arms in place.
  claim every at, arm in result.arms {
    if arms_by_fit[at].reason is none { tells_its_harm(city, all_that_fit, arm) }
  }

  claim every at, turn in result.turns {
    if turns_by_fit[at].reason is none { tells_its_harm(city, all_that_fit, turn) }
  }

  // Staff are never told anything else about an arm that's reported missing.
  claim every arm in result.arms + result.turns {
    (arm.reason == :arm_is_reported) == is_recorded(on_record.reported, arm.sent)
  }

  claim every turn in result.turns {
    (turn.reason == :already_turned)
      == (not is_recorded(on_record.reported, turn.sent)
        and any arm in on_record.arms { arm.arrow() == turn.sent })
  }

  claim every post in result.posts {
    if any room in on_record.rooms { room.junction_id == post.sent.junction_id } {
      post.reason == :already_has_post
    } else if places_taken(result.arms, post.sent.junction_id) == 0 {
      post.reason == :empty_post
    } else {
      post.reason is none
    }
  }

  fitted_arms = fit_arms(sent.arms, on_record, sent.posts)
  fitted_turns = sent.turns.map(turn => fit_turn(turn, on_record))

  trial = Trial(city.signage, city.all_numbered(kept(fitted_arms) + kept(fitted_turns)))
  new_arms = fitted_arms.map(arm => skip_if_harmful(city, trial, arm))
  turns = fitted_turns.map(turn => skip_if_harmful(city, trial, turn))

  new_posts = sent.posts.map(post => judge_post(post, on_record, new_arms))
  Verdicts { arms: new_arms, turns, posts: new_posts }
}

// ## Step 1: which new and turned arms fit

fn fit_arms(sent: [ArrowIds], on_record: OnRecord, new_posts: [Post]) -> List<Verdict<ArrowIds>> {
  claim result.map(arm => arm.sent) == sent

  // The kept arms overfill no post, and take the place of no other arm.
  claim every junction_id: Int {
    places_taken(result, junction_id) <= free_places(on_record.rooms, new_posts, junction_id)
  }

  claim every at, arm in result {
    if arm.reason is none {
      not is_recorded(on_record.arms, arm.sent) and not is_kept(result[..at], arm.sent)
    }
  }

  // Staff are never told anything else about an arm that's reported missing.
  claim every arm in result {
    (arm.reason == :arm_is_reported) == is_recorded(on_record.reported, arm.sent)
  }

  // No other arm is skipped that could have gone up as well, and the reason that's given is true.
  claim every arm in result {
    is_signed = is_recorded(on_record.arms, arm.sent) or is_kept(result, arm.sent)
    match arm.reason {
      none | some(:arm_is_reported) => true
      some(:already_signed) => is_signed
      some(:overfills_post) => not is_signed
        and places_taken(result, arm.sent.junction_id)
          == free_places(on_record.rooms, new_posts, arm.sent.junction_id)
      else => false
    }
  }

  var verdicts = List<Verdict<ArrowIds>>()
  for arm in sent {
    kept_here =
      verdicts.filter(other => other.reason is none and other.sent.junction_id == arm.junction_id)
    is_signed = kept_here.any(other => other.sent.destination_id == arm.destination_id)
      or has_one_for(on_record.arms, arm)

    reason: Reason? = if has_one_for(on_record.reported, arm) {
      :arm_is_reported
    } else if is_signed {
      :already_signed
    } else if kept_here.size >= free_places(on_record.rooms, new_posts, arm.junction_id) {
      :overfills_post
    } else {
      none
    }

    verdicts.push(Verdict { sent: arm, reason })
  }

  verdicts
}

fn fit_turn(turn: ArrowIds, on_record: OnRecord) -> Verdict<ArrowIds> {
  if has_one_for(on_record.reported, turn) {
    return Verdict { sent: turn, reason: :arm_is_reported }
  }

  is_done = on_record.arms.any(arm => arm.arrow() == turn)
  Verdict { sent: turn, reason: if is_done { :already_turned } else { none } }
}

fn has_one_for(recorded: [Arm], arrow: ArrowIds) -> Bool {
  recorded.any(arm => arm.arrow().has_same_site(arrow))
}

// How many arms a request may add at a junction.
fn free_places(rooms: [Room], new_posts: [Post], junction_id: Int) -> Size {
  // These are its recorded post's free places, or else its new post's, or 0 if it has neither.
  claim if any room in rooms { room.junction_id == junction_id } {
    any room in rooms { room.junction_id == junction_id and room.free == result }
  } else {
    (any post in new_posts { post.junction_id == junction_id and post.capacity == result })
      or (result == 0 and every post in new_posts { post.junction_id != junction_id })
  }

  if rooms.first_where(room => room.junction_id == junction_id) is some(room) { return room.free }
  if new_posts.first_where(post => post.junction_id == junction_id) is some(post) {
    return post.capacity
  }

  0
}

// ## Step 2: which of those would do harm

// What happens when all the arrows that fit are tried together.
data Trial {
  leading: List<Arrow>,   // those that lead to their destinations
  lengthened: Set<Size>,  // the destinations with a working trail that those would make longer
}

fn Trial.new(signage: Signage, arrows: [Arrow]) -> Trial {
  leading = leading_there(signage, arrows)
  Trial { leading, lengthened: lengthened(signage, leading) }
}

// The new and turned arms that lead to their destinations, with all of them in place.
fn leading_there(signage: Signage, arrows: [Arrow]) -> List<Arrow> {
  claim every arrow in result { arrows.has(arrow) }
  claim every arrow in arrows {
    after = with_arrows(signage.signs[arrow.destination], arrow.destination, arrows)
    result.has(arrow) == lead_there(signage.streets, after, arrow.destination, [arrow])
  }

  arrows.filter(arrow => leads_there(signage, arrows, arrow))
}

fn leads_there(signage: Signage, arrows: [Arrow], arrow: Arrow) -> Bool {
  after = with_arrows(signage.signs[arrow.destination], arrow.destination, arrows)
  arrow.junction != after.goal
    and trails.fates(signage.streets, after, [arrow.junction]) is [:arrives(_)]
}

// The destinations with a working trail that would be longer. `leading` comes from `leading_there`.
fn lengthened(signage: Signage, leading: [Arrow]) -> Set<Size> {
  claim every destination, signs in signage.signs {
    if with_arrows(signs, destination, leading) returns after {
      result.has(destination) == not lengthens_nothing(signage.streets, signs, after)
    }
  }

  var found = Set<Size>()
  for destination in 0..signage.signs.size {
    invariant every done in found { done < destination }
    invariant every done in 0..destination {
      if with_arrows(signage.signs[done], done, leading) returns after {
        found.has(done) == not lengthens_nothing(signage.streets, signage.signs[done], after)
      }
    }

    proof assessment.same_signs_lengthen_nothing(signage.streets, signage.signs[destination])
    if not leading.any(arrow => arrow.destination == destination) { continue }

    // The trail from an arm that leads there meets none that doesn't, so it's still complete
    // without those. And a working trail either meets one that leads there, or is as it was.
    effect = assessment.assess_destination(signage, destination, leading) catch _ {
      panic("arms that lead to their destination break no trail")
    }

    if effect.lengthens_a_trail { found.add(destination) }
  }

  found
}

fn skip_if_harmful(city: City, trial: Trial, fitted: Verdict<ArrowIds>) -> Verdict<ArrowIds> {
  if fitted.reason is not none { return fitted }
  arrow = city.numbered(fitted.sent)
  if not trial.leading.has(arrow) { return Verdict { ..fitted, reason: :leads_nowhere } }
  if trial.lengthened.has(arrow.destination) {
    return Verdict { ..fitted, reason: :lengthens_trail }
  }

  fitted
}

// ## Step 3: which new posts are needed

fn judge_post(post: Post, on_record: OnRecord, new_arms: [Verdict<ArrowIds>]) -> Verdict<Post> {
  is_done = on_record.rooms.any(room => room.junction_id == post.junction_id)
  is_used = new_arms.any(arm => arm.reason is none and arm.sent.junction_id == post.junction_id)
  Verdict {
    sent: post,
    reason: if is_done { :already_has_post } else if is_used { none } else { :empty_post },
  }
}

// ## Listing the verdicts

// Parts what's kept from what's skipped.
pub fn Verdicts.split(self) -> (ChangeIds, Skips) {
  (
    ChangeIds { arms: kept(@arms), turns: kept(@turns), posts: kept(@posts) },
    Skips { arms: skipped(@arms), turns: skipped(@turns), posts: skipped(@posts) },
  )
}

fn kept<T: Copy + Equal>(verdicts: [Verdict<T>]) -> List<T> {
  claim result.size + skipped(verdicts).size == verdicts.size
  claim every item: T {
    result.count(each => each == item)
      == verdicts.count(verdict => verdict.sent == item and verdict.reason is none)
  }

  verdicts.filter(verdict => verdict.reason is none).map(verdict => verdict.sent)
}

pub data Skipped<T> { sent: Flat<T>, reason: Reason }

pub Skipped<T: Json> is Json

pub data Skips {
  arms: List<Skipped<ArrowIds>> = [],
  turns: List<Skipped<ArrowIds>> = [],
  posts: List<Skipped<Post>> = [],
}

pub fn skipped<T: Copy + Equal>(verdicts: [Verdict<T>]) -> List<Skipped<T>> {
  claim every item: T, reason: Reason {
    result.count(entry => entry.sent.value == item and entry.reason == reason)
      == verdicts.count(verdict => verdict.sent == item and verdict.reason == reason)
  }

  verdicts.filter_map(verdict => Skipped { sent: Flat(verdict.sent), reason: try verdict.reason })
}

// ## Terms for the claims
// The steps above never use these.

spec fn Verdicts.is_about(self, sent: ChangeIds) -> Bool {
  @arms.map(arm => arm.sent) == sent.arms
    and @turns.map(turn => turn.sent) == sent.turns
    and @posts.map(post => post.sent) == sent.posts
}

// Whether one of the arms is at the same junction as `arrow`, for the same destination.
spec fn is_recorded(recorded: [Arm], arrow: ArrowIds) -> Bool {
  any arm in recorded {
    arm.junction_id == arrow.junction_id and arm.destination_id == arrow.destination_id
  }
}

spec fn is_kept(verdicts: [Verdict<ArrowIds>], arrow: ArrowIds) -> Bool {
  any arm in verdicts {
    arm.reason is none
      and arm.sent.junction_id == arrow.junction_id
      and arm.sent.destination_id == arrow.destination_id
  }
}

spec fn places_taken(verdicts: [Verdict<ArrowIds>], junction_id: Int) -> Int {
  verdicts.count(arm => arm.reason is none and arm.sent.junction_id == junction_id)
}

// The verdict is `leads_nowhere` if the arrow doesn't lead to its destination with all that fit in
// place. Otherwise it's `lengthens_trail` if those that do would lengthen a trail there, or else
// the arrow is kept.
spec fn tells_its_harm(city: City, all_that_fit: [Arrow], verdict: Verdict<ArrowIds>) -> Bool {
  if city.numbered(verdict.sent) returns arrow
      and city.signage.signs.get(arrow.destination) is some(signs)
      and leading_there(city.signage, all_that_fit) returns rest
      and with_arrows(signs, arrow.destination, all_that_fit) returns with_all
      and with_arrows(signs, arrow.destination, rest) returns with_rest {
    if not lead_there(city.signage.streets, with_all, arrow.destination, [arrow]) {
      verdict.reason == :leads_nowhere
    } else if not lengthens_nothing(city.signage.streets, signs, with_rest) {
      verdict.reason == :lengthens_trail
    } else {
      verdict.reason is none
    }
  }
}
