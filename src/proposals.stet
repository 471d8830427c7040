// Proposes changes to the signs to staff, and records the ones that they accept.
import json { Json }
import server/db { Tx }
import server/http { Created, Staff }
import server/verbs { Verbs }
import ./arms { Arm, ArrowIds }
import ./city { ChangeIds, City, read_records }
import ./destinations
import ./junctions
import ./planner
import ./posts { Post }
import ./refusals
import ./rescues { Rescued }
import ./skipping { Skipped, OnRecord }

// How long a request to propose or accept may take.
pub const time_limit = 5m

pub fn add_routes(edit router: http.Router<Text>) {
  // The search takes seconds in a large city, but shares its core with other requests.
  router.with(http.Options { time_limit }, group => group.read("GET /proposal", propose))

  // This walks inside its transaction, where it can't share its core.
  router.with(
    http.Options { time_limit, cpu: 60s },
    group => group.change("POST /proposal/accept", accept),
  )
}

const most_arms = 100
const most_posts = 100
type ArmCount = Int where 1 <= it <= most_arms
type PostCount = Int where 0 <= it <= most_posts

data Wanted is http.Query {
  max_arms: ArmCount = 10,
  destination_id: Int? = none,
  trust_reports: Bool = false,  // Plans as if staff had confirmed every open report.
  turn_arms: Bool = false,
  max_posts: PostCount = 0,
  post_capacity: posts.Capacity = 4,
}

data Proposal is Json {
  arms: List<ArrowIds>,
  turns: List<ArrowIds>,
  posts: List<Post>,
  rescued: List<Rescued>,
  is_best_possible: Bool,
}

fn propose(staff: Staff<Text>, request: http.Request, wanted: Wanted) -> Proposal {
  // What's sent is what passed the check.
  claim if succeeds {
    any rescues.assess_ids(_, _, _, checked) returned rescued {
      checked.arms == result.arms
        and checked.turns == result.turns
        and checked.posts == result.posts
        and rescued == result.rescued
    }
  }

  claim if succeeds {
    result.arms.size + result.turns.size <= wanted.max_arms
      and result.posts.size <= wanted.max_posts
  }

  (records, rooms, reported) = db.snapshot(tx => {
    chosen: List<destinations.Destination> = match wanted.destination_id {
      some(id) => [destinations.find(edit tx, id)]
      none => destinations.all(edit tx)
    }

    // With `trust_reports`, no arm that's left has a report.
    heeds_reports = wanted.turn_arms and not wanted.trust_reports
    (
      read_records(edit tx, chosen, wanted.trust_reports),
      posts.rooms(edit tx, wanted.trust_reports),
      if heeds_reports { arms.reported(staff, edit tx, chosen) } else { List<Arm>() },
    )
  })

  request.compute(() => {
    city = City(records)
    limits = planner.Limits {
      max_arms: wanted.max_arms,
      turn_arms: wanted.turn_arms,
      max_posts: wanted.max_posts,
      post_capacity: wanted.post_capacity,
    }

    plan = planner.plan(city.signage, city.inventory(rooms, reported), limits)
    change_ids = city.changes_with_ids(plan.changes)
    if change_ids.arms.size + change_ids.turns.size > wanted.max_arms
        or change_ids.posts.size > wanted.max_posts {
      panic("the planner keeps to its limits")
    }

    rescued = rescues.assess_ids(city, rooms, reported, change_ids) catch _ {
      panic("the planner only proposes changes that are safe")
    }

    Proposal {
      arms: change_ids.arms,
      turns: change_ids.turns,
      posts: change_ids.posts,
      rescued,
      is_best_possible: plan.is_best_possible,
    }
  })
}

type NewPosts = List<Post> where it.size <= most_posts

data Acceptance is Json {
  arms: List<ArrowIds> = [],
  turns: List<ArrowIds> = [],
  posts: NewPosts = [],
  skip_unfit: Bool = false,
} where 1 <= arms.size + turns.size <= most_arms, "needs 1 to 100 arms and turns together"

fn Acceptance.change_ids(self) -> ChangeIds {
  ChangeIds { arms: @arms, turns: @turns, posts: @posts }
}

data Accepted is Json {
  arms: List<Arm>,
  turns: List<Arm>,
  posts: List<Post>,
  rescued: List<Rescued>,
  skipped: List<Skipped<ArrowIds>>,
  skipped_turns: List<Skipped<ArrowIds>>,
  skipped_posts: List<Skipped<Post>>,
}

// The map may have changed since the proposal was made, or staff may have left some of it out. So
// it's assessed again, in the transaction that saves it.
fn accept(staff: Staff<Text>, edit tx: Tx, accepted: Acceptance) -> Created<Accepted> {
  // Every change that it saves is among those that passed the check, or else it fails and rolls
  // back.
  claim if succeeds {
    any rescues.assess_ids(_, _, _, checked) returned rescued {
      checked.arms == result.value.arms.map(arm => arm.arrow())
        and checked.turns == result.value.turns.map(arm => arm.arrow())
        and checked.posts == result.value.posts
        and rescued == result.value.rescued
    }
  }

  claim if succeeds {
    every arms.put_up(_, _, _) returned arm { result.value.arms.has(arm) }
  }

  claim if succeeds {
    every arms.turn(_, _, _) returned arm { result.value.turns.has(arm) }
  }

  claim if succeeds {
    every posts.put_up(_, _, _) returned post { result.value.posts.has(post) }
  }

  // The reply accounts for as much as was sent, and lists the very ones that were skipped.
  claim if succeeds {
    reply = result.value
    reply.arms.size + reply.skipped.size == accepted.arms.size
      and reply.turns.size + reply.skipped_turns.size == accepted.turns.size
      and reply.posts.size + reply.skipped_posts.size == accepted.posts.size
  }

  claim if succeeds and not accepted.skip_unfit {
    reply = result.value
    reply.skipped.is_empty() and reply.skipped_turns.is_empty() and reply.skipped_posts.is_empty()
  }

  claim if succeeds and accepted.skip_unfit {
    any skipping.sift(_, _, given) returned sifted {
      given == accepted.change_ids()
        and result.value.skipped == skipping.skipped(sifted.arms)
        and result.value.skipped_turns == skipping.skipped(sifted.turns)
        and result.value.skipped_posts == skipping.skipped(sifted.posts)
    }
  }

  sent = accepted.change_ids()
  ids = Set.of((sent.arms + sent.turns).map(arm => arm.destination_id)).keys().sorted()
  chosen = ids.map(id => destinations.find(edit tx, id))
  heeds_reports = accepted.skip_unfit or not sent.turns.is_empty()
  reported = if heeds_reports { arms.reported(staff, edit tx, chosen) } else { List<Arm>() }
  records = read_records(edit tx, chosen)
  city = City(records)
  rooms = posts.rooms(edit tx)

  sifted = if accepted.skip_unfit {
    refuse_mistakes(edit tx, sent)
    skipping.sift(city, OnRecord { arms: records.arms, reported, rooms }, sent)
  } else {
    skipping.keep_all(sent)
  }

  // These check their ids too, and a refusal below rolls them back. Turns come first, so that they
  // only find the arms that were recorded before.
  turned = skipping.kept(sifted.turns).map(arm => arms.turn(staff, edit tx, arm))
  new_posts = skipping.kept(sifted.posts).map(post => posts.put_up(staff, edit tx, post))
  added = skipping.kept(sifted.arms).map(arm => arms.put_up(staff, edit tx, arm))

  // Skipping should leave nothing to refuse, but what's saved is checked either way.
  change_ids = ChangeIds {
    arms: added.map(arm => arm.arrow()),
    turns: turned.map(arm => arm.arrow()),
    posts: new_posts,
  }

  rescued = rescues.assess_ids(city, rooms, reported, change_ids) catch harm {
    fail refusals.of(harm)
  }

  Created(Accepted {
    arms: added,
    turns: turned,
    posts: new_posts,
    rescued,
    skipped: skipping.skipped(sifted.arms),
    skipped_turns: skipping.skipped(sifted.turns),
    skipped_posts: skipping.skipped(sifted.posts),
  })
}

// A mistake refuses the request, even in something that would be skipped, and so never written.
fn refuse_mistakes(edit tx: Tx, sent: ChangeIds) {
  for at, turn in sent.turns {
    _ = arms.find_to_turn(edit tx, turn)
    if sent.turns[..at].any(other => other.has_same_site(turn)) {
      fail refusals.of(:already_turned)
    }
  }

  var posted = Set<Int>()
  for post in sent.posts {
    _ = junctions.find(edit tx, post.junction_id)
    if posted.has(post.junction_id) { fail refusals.of(:already_has_post) }
    posted.add(post.junction_id)
  }

  for arm in sent.arms {
    if not posted.has(arm.junction_id) { _ = posts.find(edit tx, arm.junction_id) }
    arms.check_walkway(edit tx, arm)
  }
}
