// Turns the database's rows, which have ids, into streets and signs, which are numbered from 0.
import server/db { Tx }
import ./access
import ./arms { Arm }
import ./destinations { Destination }
import ./junctions { Junction }
import ./streets { End, Link, Streets }
import ./trails { Signage, Signs }
import ./walkways { Walkway }

// The whole map, with some of the destinations and their arms, as they were at one moment.
pub data Records {
  junctions: List<Junction>,
  walkways: List<Walkway>,
  destinations: List<Destination>,
  arms: List<Arm>,
}

// With `trust_reports`, this leaves out the arms that have an open report.
pub fn read_records(
  edit tx: Tx,
  take chosen: List<Destination>,
  trust_reports: Bool = false,
) -> Records {
  standing = if trust_reports { access.unreported_arms() } else { access.all_arms() }
  ids = chosen.map(destination => destination.id.value)
  Records {
    junctions: tx.all<Junction>("select * from {access.all_junctions()} order by id"),
    walkways: tx.all<Walkway>("select * from {access.all_walkways()} order by id"),
    destinations: chosen,
    arms: tx.all<Arm>("select * from {standing} where destination_id = any({ids})"),
  }
}

// Numbers some rows in order.
pub type Numbering { pub readonly ids: List<Int>, numbers: Map<Int, Size> }

fn Numbering.new(take ids: List<Int>) -> Numbering {
  var numbers = Map<Int, Size>()
  for number, id in ids { numbers[id] = number }
  Numbering { ids, numbers }
}

pub fn Numbering.number(self, id: Int) -> Size {
  @numbers.get(id)
    else panic("an id is checked, by a foreign key or its route, before it's numbered")
}

pub data City {
  junctions: Numbering,
  walkways: Numbering,
  destinations: Numbering,
  signage: Signage,
}

pub fn City.new(records: Records) -> City {
  junctions = Numbering(records.junctions.map(junction => junction.id.value))
  links = records.walkways.map(walkway => Link {
    from: End { junction: junctions.number(walkway.from_id), bearing: walkway.from_bearing },
    to: End { junction: junctions.number(walkway.to_id), bearing: walkway.to_bearing },
    length: walkway.metres.units,
  })

  signage = Signage {
    streets: Streets(records.junctions.size, links),
    marked_starts: records.junctions
      .filter(junction => junction.is_start)
      .map(junction => junctions.number(junction.id.value)),
    signs: records.destinations.map(destination => Signs {
      goal: junctions.number(destination.junction_id),
      arms: Map(),
    }),
  }

  var city = City {
    signage,
    junctions,
    walkways: Numbering(records.walkways.map(walkway => walkway.id)),
    destinations: Numbering(records.destinations.map(destination => destination.id.value)),
  }

  for arm in records.arms {
    junction = city.junctions.number(arm.junction_id)
    leg = city.leg_from(junction, arm.walkway_id)
    city.signage.signs[city.destinations.number(arm.destination_id)].arms[junction] = leg
  }

  city
}

pub fn City.leg_from(self, junction: Size, walkway_id: Int) -> Size {
  @signage.streets.exit_by(junction, @walkways.number(walkway_id))
    else panic("an arm is at an end of its walkway")
}

pub fn City.walkway_id(self, leg: Size) -> Int { @walkways.ids[streets.walkway_of(leg)] }
