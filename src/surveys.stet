// Reports where each trail leads: which are broken, and which are long detours.
import json { Json }
import server/db
import server/http { SignedIn }
import server/verbs { Verbs }
import ./city { City, read_records }
import ./destinations
import ./junctions
import ./streets
import ./trails { Fate }
import ./walkways { Metres }

// These read the rows first and walk afterward, so that a long walk holds no connection.
pub fn add_routes(edit router: http.Router<Text>) {
  router.read("GET /destinations/:id/trails", list_trails)
  router.read("GET /destinations/:id/trails/:start_id", show_trail)
  router.with(http.Options { slow: :cut }, group => group.read("GET /survey", survey_city))
}

type DetourPercent = Int where 100 <= it <= 100_000

data Assumptions is http.Query {
  detour_percent: DetourPercent = 150,  // A long detour is more than this of the shortest walk.
  trust_reports: Bool = false,          // Takes each arm with an open report to be missing.
}

type Outcome = complete | stops | circles

data Trail is Json {
  start_id: Int,
  outcome: Outcome,
  metres: Metres?,           // if it's complete
  shortest_metres: Metres?,  // if the walkways lead there at all
  is_long_detour: Bool,
  trouble_id: Int?,  // the junction where it stops, or one on its loop
}

fn Trail.new(
  junction_ids: [Int],
  start: Size,
  fate: Fate,
  shortest: Int?,
  percent: DetourPercent,
) -> Trail {
  claim (result.outcome == :complete) == (fate is :arrives(_))
  claim if fate is :arrives(length) { result.metres is some(metres) and metres.units == length }

  (outcome, length, trouble): (Outcome, Int?, Size?) = match fate {
    :arrives(length) => (:complete, length, none)
    :stops(junction) => (:stops, none, junction)
    :circles(junction) => (:circles, none, junction)
  }

  Trail {
    start_id: junction_ids[start],
    outcome,
    metres: length.map(centimetres => Metres.units(centimetres)),
    shortest_metres: shortest.map(centimetres => Metres.units(centimetres)),
    is_long_detour: length is some(walked)
      and shortest is some(least)
      and walked * 100 > least * percent,
    trouble_id: trouble.map(junction => junction_ids[junction]),
  }
}

fn follow(city: City, destination: Size, starts: [Size], assumed: Assumptions) -> List<Trail> {
  claim result.size == starts.size
  claim every at, trail in result {
    (map, signs, start) = (city.signage.streets, city.signage.signs[destination], starts[at])
    trail.start_id == city.junctions.ids[start]
      and if trail.outcome == :complete {
        trail.metres is some(metres) and trails.arrives_after(map, signs, start, metres.units)
      } else {
        trails.never_arrives(map, signs, start)
      }
  }

  claim every at, trail in result {
    (map, goal) = (city.signage.streets, city.signage.signs[destination].goal)
    streets.is_shortest(map.legs, starts[at], goal, trail.shortest_metres?.units)
  }

  claim every trail in result {
    trail.is_long_detour
      == (trail.outcome == :complete
        and trail.metres is some(walked)
        and trail.shortest_metres is some(least)
        and 100 * walked.units > assumed.detour_percent * least.units)
  }

  // Staff are never sent to shorten a trail that's already as short as it can be.
  claim every trail in result {
    if trail.is_long_detour {
      trail.metres is some(walked) and trail.shortest_metres is some(least) and least < walked
    }
  }

  signs = city.signage.signs[destination]
  fates = trails.fates(city.signage.streets, signs, starts)
  shortest = city.signage.streets.shortest_walks(signs.goal)
  List.filled_by(starts.size, at => {
    Trail(city.junctions.ids, starts[at], fates[at], shortest[starts[at]], assumed.detour_percent)
  })
}

fn follow_all(city: City, destination: Size, assumed: Assumptions) -> List<Trail> {
  starts = trails.starting_points(city.signage.signs[destination], city.signage.marked_starts)
  follow(city, destination, starts, assumed)
}

data Filter is http.Query { only_problems: Bool = false }
data Trails is Json { trails: List<Trail> }

fn list_trails(
  _: SignedIn<Text>,
  request: http.Request,
  id: Int,
  assumed: Assumptions,
  filter: Filter,
) -> Trails {
  records = db.snapshot(
    tx => read_records(edit tx, [destinations.find(edit tx, id)], assumed.trust_reports)
  )
  request.compute(() => {
    var found = follow_all(City(records), 0, assumed)
    if filter.only_problems {
      found.retain(trail => trail.outcome != :complete or trail.is_long_detour)
    }

    Trails { trails: found }
  })
}

// `by_arm` says whether an arm sent the stranger this way, or they just kept going.
data Step is Json { from_id: Int, to_id: Int, walkway_id: Int, metres: Metres, by_arm: Bool }
data Walk is Json { trail: Trail, steps: List<Step> }

// This sets out from any junction, even one that isn't a starting point.
fn show_trail(
  _: SignedIn<Text>,
  request: http.Request,
  id: Int,
  start_id: Int,
  assumed: Assumptions,
) -> Walk {
  records = db.snapshot(tx => {
    _ = junctions.find(edit tx, start_id)
    read_records(edit tx, [destinations.find(edit tx, id)], assumed.trust_reports)
  })

  request.compute(() => {
    city = City(records)
    walk_from(city, city.junctions.number(start_id), assumed)
  })
}

// The trail to the city's first destination.
fn walk_from(city: City, start: Size, assumed: Assumptions) -> Walk {
  claim result.trail == follow(city, 0, [start], assumed)[0]
  claim if result.trail.outcome == :complete {
    result.trail.metres is some(metres)
      and metres.units == result.steps.sum(step => step.metres.units)
  }

  steps = trails.route(city.signage.streets, city.signage.signs[0], start).map(number => {
    leg = city.signage.streets.legs[number]
    Step {
      from_id: city.junctions.ids[leg.from],
      to_id: city.junctions.ids[leg.to],
      walkway_id: city.walkway_id(number),
      metres: Metres.units(leg.length),
      by_arm: city.signage.signs[0].arms.has(leg.from),
    }
  })

  Walk { trail: follow(city, 0, [start], assumed)[0], steps }
}

// How many of a destination's trails end each way. The long detours are among the complete ones.
data Tally is Json {
  id: Int,
  name: Text,
  complete: Int,
  stops: Int,
  circles: Int,
  long_detours: Int,
}

data Survey is Json { destinations: List<Tally> }

fn survey_city(_: SignedIn<Text>, request: http.Request, assumed: Assumptions) -> Survey {
  records =
    db.snapshot(tx => read_records(edit tx, destinations.all(edit tx), assumed.trust_reports))
  request.compute(() => {
    city = City(records)
    var tallies = List<Tally>()
    for number, destination in records.destinations {
      found = follow_all(city, number, assumed)
      tallies.push(Tally {
        id: destination.id.value,
        name: destination.name,
        complete: found.count(trail => trail.outcome == :complete),
        stops: found.count(trail => trail.outcome == :stops),
        circles: found.count(trail => trail.outcome == :circles),
        long_detours: found.count(trail => trail.is_long_detour),
      })
    }

    Survey { destinations: tallies }
  })
}
