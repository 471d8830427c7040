// Translates between the database's rows, which have ids, and the streets, signs and changes that
// trails are worked out from, which are numbered from 0.
import server/db { Tx }
import ./access
import ./assessment { Arrow, Changes, Inventory, NewPost }
import ./arms { Arm, ArrowIds }
import ./destinations { Destination }
import ./junctions { Junction }
import ./posts { Post, Room }
import ./streets { End, Link, Streets }
import ./trails { Signage, Signs }
import ./walkways { Walkway }

// The whole map, with some of the destinations and their arms, as they were at one moment.
pub data Records {
  junctions: List<Junction>,
  walkways: List<Walkway>,
  destinations: List<Destination>,
  arms: List<Arm>,
}

// With `trust_reports`, this leaves out the arms that have an open report.
pub fn read_records(
  edit tx: Tx,
  take chosen: List<Destination>,
  trust_reports: Bool = false,
) -> Records {
  standing = access.standing_arms(trust_reports)
  ids = chosen.map(destination => destination.id.value)
  Records {
    junctions: tx.all<Junction>("select * from {access.all_junctions()} order by id"),
    walkways: tx.all<Walkway>("select * from {access.all_walkways()} order by id"),
    destinations: chosen,
    arms: tx.all<Arm>("select * from {standing} where destination_id = any({ids})"),
  }
}

// What some changes have to fit: their destinations' arms, those of them that have an open report,
// and each post's free places.
pub data OnRecord { arms: List<Arm>, reported: List<Arm>, rooms: List<Room> }

// Numbers some rows in order.
pub type Numbering { pub readonly ids: List<Int>, numbers: Map<Int, Size> }
  claim every number, id in @ids { @numbers.get(id) == number }
  claim every id, number in @numbers { @ids.get(number) == id }

fn Numbering.new(take ids: List<Int>) -> Numbering {
  claim result.ids == old ids

  var numbers = Map<Int, Size>()
  for number, id in ids {
    invariant every done in 0..number { numbers.get(ids[done]) == done }
    invariant every known, at in numbers { ids.get(at) == known }

    if numbers.has(id) { panic("an id is a primary key") }
    numbers[id] = number
  }

  Numbering { ids, numbers }
}

pub fn Numbering.number(self, id: Int) -> Size {
  claim every number, each in @ids { (each == id) == (number == result) }
  claim result < @ids.size

  @numbers.get(id)
    else panic("an id is checked, by a foreign key or its route, before it's numbered")
}

pub data City {
  junctions: Numbering,
  walkways: Numbering,
  destinations: Numbering,
  signage: Signage,
}

// Whether an arrow with these ids is that destination's, at that junction, and points along that
// leg.
pub spec fn City.is_arrow(self, ids: ArrowIds, destination: Int, junction: Int, leg: Int) -> Bool {
  @destinations.ids.get(destination) == ids.destination_id
    and @junctions.ids.get(junction) == ids.junction_id
    and @walkways.ids.get(leg / 2) == ids.walkway_id
    and @signage.streets.legs.get(leg) is some(way)
    and way.from == junction
}

spec fn City.is_signed(self, destination_id: Int, junction_id: Int) -> Bool {
  @destinations.numbers.get(destination_id) is some(destination)
    and @junctions.numbers.get(junction_id) is some(junction)
    and @signage.signs.get(destination) is some(signs)
    and signs.arms.has(junction)
}

pub fn City.new(records: Records) -> City {
  // Each row's number is its place in the records.
  claim result.junctions.ids == records.junctions.map(junction => junction.id.value)
  claim result.walkways.ids == records.walkways.map(walkway => walkway.id)
  claim result.destinations.ids == records.destinations.map(destination => destination.id.value)

  claim identical(
    result.signage.streets,
    Streets(records.junctions.size, links_of(result.junctions, records.walkways)),
  )

  claim every junction: Size {
    result.signage.marked_starts.has(junction)
      == (records.junctions.get(junction) is some(row) and row.is_start)
  }

  claim result.signage.signs.size == records.destinations.size
  claim every destination, signs in result.signage.signs {
    result.junctions.ids.get(signs.goal) == records.destinations[destination].junction_id
  }

  // No arm is made up, and none is lost.
  claim every destination, signs in result.signage.signs {
    every junction, leg in signs.arms {
      any arm in records.arms { result.is_arrow(arm.arrow(), destination, junction, leg) }
    }
  }

  claim every arm in records.arms { result.is_signed(arm.destination_id, arm.junction_id) }

  junctions = Numbering(records.junctions.map(junction => junction.id.value))
  signage = Signage {
    streets: Streets(records.junctions.size, links_of(junctions, records.walkways)),
    marked_starts: marked_starts(records.junctions),
    signs: records.destinations.map(destination => Signs {
      goal: junctions.number(destination.junction_id),
      arms: Map(),
    }),
  }

  var city = City {
    signage,
    junctions,
    walkways: Numbering(records.walkways.map(walkway => walkway.id)),
    destinations: Numbering(records.destinations.map(destination => destination.id.value)),
  }

  arrows = city.all_numbered(records.arms.map(arm => arm.arrow()))
  hang(edit city.signage.signs, arrows)
  city
}

fn hang(edit all_signs: [Signs], arrows: [Arrow]) {
  proved require every signs in all_signs { signs.arms.is_empty() }
  claim every destination, signs in all_signs { signs.goal == (old all_signs)[destination].goal }
  claim every arrow in arrows {
    all_signs.get(arrow.destination) is some(signs) and signs.arms.has(arrow.junction)
  }

  claim every destination, signs in all_signs {
    every junction, leg in signs.arms {
      any arrow in arrows {
        arrow.destination == destination and arrow.junction == junction and arrow.leg == leg
      }
    }
  }

  for arrow in arrows {
    all_signs[arrow.destination].arms[arrow.junction] = arrow.leg
  }
}

fn links_of(junctions: Numbering, rows: [Walkway]) -> List<Link> {
  claim result.size == rows.size
  claim every number, link in result {
    row = rows[number]
    junctions.ids.get(link.from.junction) == row.from_id
      and junctions.ids.get(link.to.junction) == row.to_id
      and link.from.bearing == row.from_bearing
      and link.to.bearing == row.to_bearing
      and link.length == row.metres.units
  }

  rows.map(walkway => Link {
    from: End { junction: junctions.number(walkway.from_id), bearing: walkway.from_bearing },
    to: End { junction: junctions.number(walkway.to_id), bearing: walkway.to_bearing },
    length: walkway.metres.units,
  })
}

fn marked_starts(rows: [Junction]) -> List<Size> {
  var starts = List<Size>()
  for junction, row in rows {
    if row.is_start { starts.push(junction) }
  }

  starts
}

// ## Arrows

pub fn City.all_numbered(self, all_ids: [ArrowIds]) -> List<Arrow> {
  claim result.size == all_ids.size
  claim every at, arrow in result {
    @is_arrow(all_ids[at], arrow.destination, arrow.junction, arrow.leg)
  }

  all_ids.map(ids => @numbered(ids))
}

pub fn City.numbered(self, ids: ArrowIds) -> Arrow {
  claim @is_arrow(ids, result.destination, result.junction, result.leg)

  junction = @junctions.number(ids.junction_id)
  leg = @signage.streets.exit_by(junction, @walkways.number(ids.walkway_id))
    else panic("an arm is at an end of its walkway")
  Arrow { destination: @destinations.number(ids.destination_id), junction, leg }
}

pub fn City.with_ids(self, arrow: Arrow) -> ArrowIds {
  claim if @signage.streets.legs.get(arrow.leg) is some(leg) and leg.from == arrow.junction {
    @is_arrow(result, arrow.destination, arrow.junction, arrow.leg)
  }

  ArrowIds {
    junction_id: @junctions.ids[arrow.junction],
    destination_id: @destinations.ids[arrow.destination],
    walkway_id: @walkway_id(arrow.leg),
  }
}

pub fn City.walkway_id(self, leg: Size) -> Int { @walkways.ids[streets.walkway_of(leg)] }

// ## Changes

pub data ChangeIds { arms: List<ArrowIds>, turns: List<ArrowIds>, posts: List<Post> }

pub fn City.changes_with_ids(self, changes: Changes) -> ChangeIds {
  ChangeIds {
    arms: changes.arms.map(arm => @with_ids(arm)),
    turns: changes.turns.map(turn => @with_ids(turn)),
    posts: changes.posts.map(post => Post {
      junction_id: @junctions.ids[post.junction],
      capacity: post.capacity,
    }),
  }
}

pub fn City.changes_numbered(self, ids: ChangeIds) -> Changes {
  claim result.arms == @all_numbered(ids.arms), result.turns == @all_numbered(ids.turns)
  claim result.posts.size == ids.posts.size
  claim every at, post in result.posts {
    @junctions.ids.get(post.junction) == ids.posts[at].junction_id
      and post.capacity == ids.posts[at].capacity
  }

  Changes {
    arms: @all_numbered(ids.arms),
    turns: @all_numbered(ids.turns),
    posts: ids.posts.map(post => NewPost {
      junction: @junctions.number(post.junction_id),
      capacity: post.capacity,
    }),
  }
}

// ## Free places and reports

pub fn City.inventory(self, rooms: [Room], reported: [Arm]) -> Inventory {
  claim result.room == @room_by_junction(rooms)
  claim every destination, destination_id in @destinations.ids {
    every junction, junction_id in @junctions.ids {
      result.reported.has((destination, junction)) == reported.any(
        arm => arm.destination_id == destination_id and arm.junction_id == junction_id
      )
    }
  }

  numbered = @all_numbered(reported.map(arm => arm.arrow()))
  Inventory {
    room: @room_by_junction(rooms),
    reported: Set.of(numbered.map(arm => (arm.destination, arm.junction))),
  }
}

fn City.room_by_junction(self, rooms: [Room]) -> List<Size?> {
  claim result.size == @junctions.ids.size
  claim every junction, free in result {
    posts = rooms.filter(post => post.junction_id == @junctions.ids[junction])
    free == posts.last()?.free
  }

  var room = List<Size?>.filled(@junctions.ids.size, none)
  for post in rooms { room[@junctions.number(post.junction_id)] = post.free }
  room
}
