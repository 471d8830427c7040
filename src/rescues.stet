// Puts changes through the final check, and says whom they rescue. Both proposing and accepting end
// with this.
import json { Json }
import ./arms { Arm }
import ./assessment { Rescue }
import ./city { ChangeIds, City }
import ./posts { Room }
import ./streets
import ./trails { Signage }
import ./walkways { Metres }

pub data Rescued is Json {
  destination_id: Int,
  start_id: Int,
  metres: Metres,
  shortest_metres: Metres,
}

// This takes the very ids that are sent or saved, so that a slip in making them can't get past it.
pub fn assess_ids(city: City, rooms: [Room], reported: [Arm], ids: ChangeIds) -> List<Rescued> {
  spec inventory = city.inventory(rooms, reported)
  spec changes = city.changes_numbered(ids)
  claim if succeeds {
    result == describe(city, assessment.assess(city.signage, inventory, changes))
  }

  claim if fails harm {
    assessment.assess(city.signage, inventory, changes) fails same and same == harm
  }

  describe(
    city,
    assessment.assess(city.signage, city.inventory(rooms, reported), city.changes_numbered(ids)),
  )
}

fn describe(city: City, rescues: [Rescue]) -> List<Rescued> {
  claim result.size == rescues.size
  claim every at, rescued in result {
    city.destinations.ids.get(rescues[at].destination) == rescued.destination_id
      and city.junctions.ids.get(rescues[at].start) == rescued.start_id
      and rescued.metres.units == rescues[at].length
  }

  claim every at, rescued in result {
    (map, goal) = (city.signage.streets, city.signage.signs[rescues[at].destination].goal)
    streets.is_shortest(map.legs, rescues[at].start, goal, rescued.shortest_metres.units)
  }

  shortest = shortest_walks(city.signage, rescues)
  List.filled_by(rescues.size, at => Rescued {
    destination_id: city.destinations.ids[rescues[at].destination],
    start_id: city.junctions.ids[rescues[at].start],
    metres: Metres.units(rescues[at].length),
    shortest_metres: Metres.units(shortest[at] else panic("a rescued trail is itself a walk")),
  })
}

// A destination's rescues come together, so this searches the map once for each destination.
fn shortest_walks(signage: Signage, rescues: [Rescue]) -> List<Int?> {
  claim result.size == rescues.size
  claim every at, shortest in result {
    goal = signage.signs[rescues[at].destination].goal
    streets.is_shortest(signage.streets.legs, rescues[at].start, goal, shortest)
  }

  var found = List<Int?>(), walks = List<Int?>(), searched_from: Size? = none
  for done, rescue in rescues {
    invariant found.size == done,
      every at, shortest in found {
        goal = signage.signs[rescues[at].destination].goal
        streets.is_shortest(signage.streets.legs, rescues[at].start, goal, shortest)
      }

    invariant if searched_from is some(goal) {
      every start, walk in walks { streets.is_shortest(signage.streets.legs, start, goal, walk) }
    }

    goal = signage.signs[rescue.destination].goal
    if searched_from != goal {
      walks = signage.streets.shortest_walks(goal)
      searched_from = goal
    }

    found.push(walks[rescue.start])
  }

  found
}
