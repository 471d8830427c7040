// Proposes new arms to staff, and records the ones that they accept.
import error
import json { Json }
import server/db { Tx }
import server/http { Created, Staff }
import server/verbs { Verbs }
import ./additions { Addition, Harm, Rescue }
import ./arms { Arm, NewArm }
import ./city { City }
import ./destinations
import ./planner
import ./posts { Room }
import ./walkways { Metres }

pub fn add_routes(edit router: http.Router<Text>) {
  // The search takes seconds in a large city, but shares its core with other requests.
  router.with(http.Options { time_limit: 5m }, group => group.read("GET /proposal", propose))

  // This walks inside its transaction, where it can't share its core.
  router.with(http.Options { cpu: 10s }, group => group.change("POST /proposal/accept", accept))
}

const most_arms = 100
type ArmCount = Int where 1 <= it <= most_arms

data Wanted is http.Query { max_arms: ArmCount = 10, destination_id: Int? = none }

data Rescued is Json { destination_id: Int, start_id: Int, metres: Metres }
data Proposal is Json { arms: List<NewArm>, rescued: List<Rescued>, is_best_possible: Bool }

fn propose(_: Staff<Text>, request: http.Request, wanted: Wanted) -> Proposal {
  (records, rooms) = db.snapshot(tx => {
    chosen: List<destinations.Destination> = match wanted.destination_id {
      some(id) => [destinations.find(edit tx, id)]
      none => destinations.all(edit tx)
    }

    (city.read_records(edit tx, chosen), posts.rooms(edit tx))
  })

  request.compute(() => {
    town = City(records)
    room = room_by_junction(town, rooms)
    plan = planner.plan(town.signage, room, wanted.max_arms)
    rescues = additions.assess(town.signage, room, plan.additions) catch _ {
      panic("the planner only proposes arms that are safe")
    }

    Proposal {
      arms: plan.additions.map(arm => NewArm {
        junction_id: town.junctions.ids[arm.junction],
        destination_id: town.destinations.ids[arm.destination],
        walkway_id: town.walkway_id(arm.leg),
      }),
      rescued: describe(town, rescues),
      is_best_possible: plan.is_best_possible,
    }
  })
}

fn room_by_junction(town: City, rooms: [Room]) -> List<Size> {
  var room = List<Size>.filled(town.junctions.ids.size, 0)
  for post in rooms { room[town.junctions.number(post.junction_id)] = post.free }
  room
}

fn describe(town: City, rescues: [Rescue]) -> List<Rescued> {
  rescues.map(rescue => Rescued {
    destination_id: town.destinations.ids[rescue.destination],
    start_id: town.junctions.ids[rescue.start],
    metres: Metres.units(rescue.length),
  })
}

type NewArms = List<NewArm> where 1 <= it.size <= most_arms
data Acceptance is Json { arms: NewArms }
data Accepted is Json { arms: List<Arm>, rescued: List<Rescued> }

// The map may have changed since the proposal was made, or staff may have left some of its arms
// out. So the arms are assessed again, in the transaction that saves them.
fn accept(staff: Staff<Text>, edit tx: Tx, accepted: Acceptance) -> Created<Accepted> {
  ids = Set.of(accepted.arms.map(arm => arm.destination_id)).keys().sorted()
  chosen = ids.map(id => destinations.find(edit tx, id))
  town = City(city.read_records(edit tx, chosen))
  room = room_by_junction(town, posts.rooms(edit tx))

  // This checks their ids too. A refusal below rolls it back.
  saved = accepted.arms.map(arm => arms.put_up(staff, edit tx, arm))
  new_arms = saved.map(arm => town.numbered(arm.place()))
  rescues = additions.assess(town.signage, room, new_arms) catch harm { fail refusal(harm) }
  Created(Accepted { arms: saved, rescued: describe(town, rescues) })
}

fn refusal(harm: Harm) -> error.Error {
  match harm {
    :wrong_walkway => arms.wrong_walkway()
    :already_signed => arms.already_signed()
    :overfills_post => error.conflict("A post has no room for these arms.", code: "overfills_post")
    :breaks_trail => error.conflict("These arms would break a trail.", code: "breaks_trail")
    :leads_nowhere =>
      error.conflict("An arm wouldn't lead to its destination.", code: "leads_nowhere")
  }
}
