// Proposes new arms to staff, and records the ones that they accept.
import error
import json { Json }
import server/db { Tx }
import server/http { Created, Staff }
import server/verbs { Verbs }
import ./additions { Harm, Rescue }
import ./arms { Arm, NewArm }
import ./city { City }
import ./destinations
import ./planner
import ./posts { Room }
import ./streets
import ./trails { Signage }
import ./walkways { Metres }

pub fn add_routes(edit router: http.Router<Text>) {
  // The search takes seconds in a large city, but shares its core with other requests.
  router.with(http.Options { time_limit: 5m }, group => group.read("GET /proposal", propose))

  // This walks inside its transaction, where it can't share its core.
  router.with(http.Options { cpu: 10s }, group => group.change("POST /proposal/accept", accept))
}

const most_arms = 100
type ArmCount = Int where 1 <= it <= most_arms

data Wanted is http.Query {
  max_arms: ArmCount = 10,
  destination_id: Int? = none,
  trust_reports: Bool = false,  // Plans as if staff had confirmed every open report.
}

data Rescued is Json { destination_id: Int, start_id: Int, metres: Metres, shortest_metres: Metres }
data Proposal is Json { arms: List<NewArm>, rescued: List<Rescued>, is_best_possible: Bool }

fn propose(_: Staff<Text>, request: http.Request, wanted: Wanted) -> Proposal {
  // What's sent is what passed the check.
  claim if succeeds {
    any assess_arms(_, _, checked) returned rescued {
      checked == result.arms and rescued == result.rescued
    }
  }

  (records, rooms) = db.snapshot(tx => {
    chosen: List<destinations.Destination> = match wanted.destination_id {
      some(id) => [destinations.find(edit tx, id)]
      none => destinations.all(edit tx)
    }

    (
      city.read_records(edit tx, chosen, wanted.trust_reports),
      posts.rooms(edit tx, wanted.trust_reports),
    )
  })

  request.compute(() => {
    town = City(records)
    plan = planner.plan(town.signage, room_by_junction(town, rooms), wanted.max_arms)
    proposed = plan.additions.map(arm => town.with_ids(arm))
    rescued = assess_arms(town, rooms, proposed) catch _ {
      panic("the planner only proposes arms that are safe")
    }

    Proposal { arms: proposed, rescued, is_best_possible: plan.is_best_possible }
  })
}

// This takes the very ids that are sent or saved, so that a slip in making them can't get past it.
fn assess_arms(town: City, rooms: [Room], new_arms: [NewArm]) -> List<Rescued> {
  spec room = room_by_junction(town, rooms)
  spec numbered = town.all_numbered(new_arms)
  claim if succeeds {
    result == describe(town, additions.assess(town.signage, room, numbered))
  }

  claim if fails harm {
    additions.assess(town.signage, room, numbered) fails same and same == harm
  }

  describe(
    town,
    additions.assess(town.signage, room_by_junction(town, rooms), town.all_numbered(new_arms)),
  )
}

fn room_by_junction(town: City, rooms: [Room]) -> List<Size> {
  claim result.size == town.junctions.ids.size
  claim every junction, free in result {
    posts = rooms.filter(post => post.junction_id == town.junctions.ids[junction])
    free == if posts.last() is some(post) { post.free } else { 0 }
  }

  var room = List<Size>.filled(town.junctions.ids.size, 0)
  for post in rooms { room[town.junctions.number(post.junction_id)] = post.free }
  room
}

fn describe(town: City, rescues: [Rescue]) -> List<Rescued> {
  claim result.size == rescues.size
  claim every at, rescued in result {
    town.destinations.ids.get(rescues[at].destination) == rescued.destination_id
      and town.junctions.ids.get(rescues[at].start) == rescued.start_id
      and rescued.metres.units == rescues[at].length
  }

  claim every at, rescued in result {
    (map, goal) = (town.signage.streets, town.signage.signs[rescues[at].destination].goal)
    streets.is_shortest(map.legs, rescues[at].start, goal, rescued.shortest_metres.units)
  }

  shortest = shortest_walks(town.signage, rescues)
  List.filled_by(rescues.size, at => Rescued {
    destination_id: town.destinations.ids[rescues[at].destination],
    start_id: town.junctions.ids[rescues[at].start],
    metres: Metres.units(rescues[at].length),
    shortest_metres: Metres.units(shortest[at] else panic("a rescued trail is itself a walk")),
  })
}

// A destination's rescues come together, so this searches the map once for each destination.
fn shortest_walks(signage: Signage, rescues: [Rescue]) -> List<Int?> {
  claim result.size == rescues.size
  claim every at, shortest in result {
    goal = signage.signs[rescues[at].destination].goal
    streets.is_shortest(signage.streets.legs, rescues[at].start, goal, shortest)
  }

  var found = List<Int?>(), walks = List<Int?>(), searched_from: Size? = none
  for rescue in rescues {
    goal = signage.signs[rescue.destination].goal
    if searched_from != goal {
      walks = signage.streets.shortest_walks(goal)
      searched_from = goal
    }

    found.push(walks[rescue.start])
  }

  found
}

type NewArms = List<NewArm> where 1 <= it.size <= most_arms
data Acceptance is Json { arms: NewArms }
data Accepted is Json { arms: List<Arm>, rescued: List<Rescued> }

// The map may have changed since the proposal was made, or staff may have left some of its arms
// out. So the arms are assessed again, in the transaction that saves them.
fn accept(staff: Staff<Text>, edit tx: Tx, accepted: Acceptance) -> Created<Accepted> {
  // Every arm that it puts up is among those that passed the check, or else it fails and rolls
  // back.
  claim if succeeds {
    any assess_arms(_, _, checked) returned rescued {
      checked == result.value.arms.map(arm => arm.place()) and rescued == result.value.rescued
    }
  }

  claim if succeeds {
    every arms.put_up(_, _, _) returned arm { result.value.arms.has(arm) }
  }

  ids = Set.of(accepted.arms.map(arm => arm.destination_id)).keys().sorted()
  chosen = ids.map(id => destinations.find(edit tx, id))
  town = City(city.read_records(edit tx, chosen))
  rooms = posts.rooms(edit tx)

  // This checks their ids too. A refusal below rolls it back.
  saved = accepted.arms.map(arm => arms.put_up(staff, edit tx, arm))
  rescued = assess_arms(town, rooms, saved.map(arm => arm.place())) catch harm {
    fail refusal(harm)
  }

  Created(Accepted { arms: saved, rescued })
}

fn refusal(harm: Harm) -> error.Error {
  match harm {
    :wrong_walkway => arms.wrong_walkway()
    :already_signed => arms.already_signed()
    :overfills_post => error.conflict("A post has no room for these arms.", code: "overfills_post")
    :breaks_trail => error.conflict("These arms would break a trail.", code: "breaks_trail")
    :leads_nowhere =>
      error.conflict("An arm wouldn't lead to its destination.", code: "leads_nowhere")
    :lengthens_trail =>
      error.conflict("These arms would make a working trail longer.", code: "lengthens_trail")
  }
}
