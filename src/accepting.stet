// Records the changes to the signs that staff accept.
import json { Json }
import server/db { Tx }
import server/http { Created, Staff }
import server/verbs { Verbs }
import ./arms { Arm, ArrowIds }
import ./city { ChangeIds, City, OnRecord, read_records }
import ./destinations
import ./mistakes
import ./posts { Post }
import ./proposals { most_arms, most_posts }
import ./refusals
import ./rescues { Rescued }
import ./skipping { Skipped, Skips }

pub const time_limit = 5m

pub fn add_routes(edit router: http.Router<Text>) {
  // This walks inside its transaction, where it can't share its core.
  router.with(
    http.Options { time_limit, cpu: 60s },
    group => group.change("POST /proposal/accept", accept),
  )
}

type NewPosts = List<Post> where it.size <= most_posts

data Acceptance is Json {
  arms: List<ArrowIds> = [],
  turns: List<ArrowIds> = [],
  posts: NewPosts = [],
  skip_unfit: Bool = false,
} where 1 <= arms.size + turns.size <= most_arms, "needs 1 to 100 arms and turns together"

fn Acceptance.change_ids(self) -> ChangeIds {
  ChangeIds { arms: @arms, turns: @turns, posts: @posts }
}

data Accepted is Json {
  arms: List<Arm>,
  turns: List<Arm>,
  posts: List<Post>,
  rescued: List<Rescued>,
  skipped: List<Skipped<ArrowIds>>,
  skipped_turns: List<Skipped<ArrowIds>>,
  skipped_posts: List<Skipped<Post>>,
}

// The map may have changed since the proposal was made, or staff may have left some of it out. So
// it's assessed again, in the transaction that saves it. Any refusal rolls that back.
fn accept(staff: Staff<Text>, edit tx: Tx, accepted: Acceptance) -> Created<Accepted> {
  // Every change that it saves is among those that passed the check, or else it fails and rolls
  // back.
  claim if succeeds {
    any rescues.assess_ids(_, _, _, checked) returned rescued {
      checked.arms == result.value.arms.map(arm => arm.arrow())
        and checked.turns == result.value.turns.map(arm => arm.arrow())
        and checked.posts == result.value.posts
        and rescued == result.value.rescued
    }
  }

  claim if succeeds {
    every arms.put_up(_, _, _) returned arm { result.value.arms.has(arm) }
  }

  claim if succeeds {
    every arms.turn(_, _, _, _) returned arm { result.value.turns.has(arm) }
  }

  claim if succeeds {
    every posts.put_up(_, _, _) returned post { result.value.posts.has(post) }
  }

  // The reply accounts for as much as was sent, and lists the very ones that were skipped.
  claim if succeeds {
    reply = result.value
    reply.arms.size + reply.skipped.size == accepted.arms.size
      and reply.turns.size + reply.skipped_turns.size == accepted.turns.size
      and reply.posts.size + reply.skipped_posts.size == accepted.posts.size
  }

  claim if succeeds and not accepted.skip_unfit {
    reply = result.value
    reply.skipped.is_empty() and reply.skipped_turns.is_empty() and reply.skipped_posts.is_empty()
  }

  claim if succeeds and accepted.skip_unfit {
    any skipping.sift(_, _, given) returned verdicts {
      given == accepted.change_ids()
        and result.value.skipped == skipping.skipped(verdicts.arms)
        and result.value.skipped_turns == skipping.skipped(verdicts.turns)
        and result.value.skipped_posts == skipping.skipped(verdicts.posts)
    }
  }

  sent = accepted.change_ids()
  (city, on_record) = read_before(staff, edit tx, accepted)

  (kept, skips) = if accepted.skip_unfit {
    mistakes.check_all(edit tx, sent)
    skipping.sift(city, on_record, sent).split()
  } else {
    (sent, Skips {})
  }

  saved = save(staff, edit tx, kept)

  // Skipping should leave nothing to refuse, but what's saved is checked either way.
  rescued = rescues.assess_ids(
    city,
    on_record.rooms,
    on_record.reported,
    saved.change_ids(),
  ) catch harm {
    fail refusals.of(harm)
  }

  Created(Accepted {
    arms: saved.arms,
    turns: saved.turns,
    posts: saved.posts,
    rescued,
    skipped: skips.arms,
    skipped_turns: skips.turns,
    skipped_posts: skips.posts,
  })
}

// The map as it is before the changes, with just their destinations. An unknown one gets 404.
fn read_before(staff: Staff<Text>, edit tx: Tx, accepted: Acceptance) -> (City, OnRecord) {
  ids = Set.of((accepted.arms + accepted.turns).map(arrow => arrow.destination_id)).keys().sorted()
  chosen = ids.map(id => destinations.find(edit tx, id))
  heeds_reports = accepted.skip_unfit or not accepted.turns.is_empty()
  reported = if heeds_reports { arms.reported(staff, edit tx, chosen) } else { List<Arm>() }
  records = read_records(edit tx, chosen)
  city = City(records)
  (city, OnRecord { arms: records.arms, reported, rooms: posts.rooms(edit tx) })
}

data Saved { arms: List<Arm>, turns: List<Arm>, posts: List<Post> }

fn Saved.change_ids(self) -> ChangeIds {
  ChangeIds {
    arms: @arms.map(arm => arm.arrow()),
    turns: @turns.map(arm => arm.arrow()),
    posts: @posts,
  }
}

// Fails at the first change that's a mistake, or has been made already. Turns come first, so that
// they only find the arms that were recorded before.
fn save(staff: Staff<Text>, edit tx: Tx, changes: ChangeIds) -> Saved {
  turned = changes.turns.map(turn => {
    arm = mistakes.check_turn(edit tx, turn)
    arms.turn(staff, edit tx, arm, turn.walkway_id)
  })

  new_posts = changes.posts.map(post => {
    mistakes.check_post(edit tx, post)
    posts.put_up(staff, edit tx, post)
  })

  added = changes.arms.map(arm => {
    mistakes.check_arm(edit tx, arm, new_posts)
    arms.put_up(staff, edit tx, arm)
  })

  Saved { arms: added, turns: turned, posts: new_posts }
}
