// Proposes changes to the signs to staff. It saves nothing.
import json { Json }
import server/db
import server/http { Staff }
import server/verbs { Verbs }
import ./arms { Arm, ArrowIds }
import ./city { City, read_records }
import ./destinations
import ./planner
import ./posts { Post }
import ./rescues { Rescued }

pub fn add_routes(edit router: http.Router<Text>) {
  // The search takes seconds in a large city, but shares its core with other requests.
  router.with(http.Options { time_limit: 5m }, group => group.read("GET /proposal", propose))
}

// The most that a proposal may have, and so the most that staff may accept at once.
pub const most_arms = 100
pub const most_posts = 100

type ArmCount = Int where 1 <= it <= most_arms
type PostCount = Int where 0 <= it <= most_posts

data Wanted is http.Query {
  max_arms: ArmCount = 10,
  destination_id: Int? = none,
  trust_reports: Bool = false,  // Plans as if staff had confirmed every open report.
  turn_arms: Bool = false,
  max_posts: PostCount = 0,
  post_capacity: posts.Capacity = 4,
}

data Proposal is Json {
  arms: List<ArrowIds>,
  turns: List<ArrowIds>,
  posts: List<Post>,
  rescued: List<Rescued>,
  is_best_possible: Bool,
}

fn propose(staff: Staff<Text>, request: http.Request, wanted: Wanted) -> Proposal {
  // What's sent is what passed the check.
  claim if succeeds {
    any rescues.assess_ids(_, _, _, checked) returned rescued {
      checked.arms == result.arms
        and checked.turns == result.turns
        and checked.posts == result.posts
        and rescued == result.rescued
    }
  }

  claim if succeeds {
    result.arms.size + result.turns.size <= wanted.max_arms
      and result.posts.size <= wanted.max_posts
  }

  (records, rooms, reported) = db.snapshot(tx => {
    chosen: List<destinations.Destination> = match wanted.destination_id {
      some(id) => [destinations.find(edit tx, id)]
      none => destinations.all(edit tx)
    }

    // With `trust_reports`, no arm that's left has a report.
    heeds_reports = wanted.turn_arms and not wanted.trust_reports
    (
      read_records(edit tx, chosen, wanted.trust_reports),
      posts.rooms(edit tx, wanted.trust_reports),
      if heeds_reports { arms.reported(staff, edit tx, chosen) } else { List<Arm>() },
    )
  })

  request.compute(() => {
    city = City(records)
    limits = planner.Limits {
      max_arms: wanted.max_arms,
      turn_arms: wanted.turn_arms,
      max_posts: wanted.max_posts,
      post_capacity: wanted.post_capacity,
    }

    plan = planner.plan(city.signage, city.inventory(rooms, reported), limits)
    proposed = city.changes_with_ids(plan.changes)
    if proposed.arms.size + proposed.turns.size > wanted.max_arms
        or proposed.posts.size > wanted.max_posts {
      panic("the planner keeps to its limits")
    }

    rescued = rescues.assess_ids(city, rooms, reported, proposed) catch _ {
      panic("the planner only proposes changes that are safe")
    }

    Proposal {
      arms: proposed.arms,
      turns: proposed.turns,
      posts: proposed.posts,
      rescued,
      is_best_possible: plan.is_best_possible,
    }
  })
}
