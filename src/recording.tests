// Records a drawn town through the routes, and says what the plain model expects them to answer.
// The records here are the API as a client sees it, and share nothing with the program's own.
import json { Json }
import random
import server/scenarios { Reply }
import ./assessment { Arrow, Changes, NewPost }
import ./client { ArrowIds, Metres, PostIds, Rescued, record_arm }
import ./puzzles { Puzzle }
import ./scenes { admin }
import ./trails { Signs }

// A puzzle, and the ids that the server gave its rows. The arms' are by destination and junction.
pub data Recorded {
  puzzle: Puzzle,
  junction_ids: List<Int>,
  walkway_ids: List<Int>,
  destination_ids: List<Int>,
  arm_ids: Map<(Size, Size), Int>,
}

pub fn id_of(reply: Reply) -> Int {
  expect reply.status() == 201
  reply.int_at("id")
}

// Deleted rows leave gaps in the ids. Some rows are then written again, so that Postgres doesn't
// keep them in the order of their ids.
fn add_rows(edit rng: random.Rng, path: Str, bodies: [Text]) -> List<Int> {
  var ids = List<Int>()
  for body in bodies {
    while rng.below(3) == 0 {
      expect admin().delete("{path}/{id_of(admin().post(path, body))}").status() == 204
    }

    ids.push(id_of(admin().post(path, body)))
  }

  at = rng.below(ids.size)
  expect admin().put("{path}/{ids[at]}", bodies[at]).status() == 200
  ids
}

pub fn record(edit rng: random.Rng, take puzzle: Puzzle) -> Recorded {
  junction_ids = add_rows(edit rng, "/junctions", List.filled_by(puzzle.room.size, junction => {
    json.object().put("name", "J{junction}").put("is_start", puzzle.marked.has(junction)).finish()
  }))

  walkway_ids = add_rows(edit rng, "/walkways", puzzle.town.links.map(link => {
    json.object()
      .put("from_id", junction_ids[link.from.junction])
      .put("to_id", junction_ids[link.to.junction])
      .put("metres", Metres.units(link.length))
      .put("from_bearing", link.from.bearing)
      .put("to_bearing", link.to.bearing)
      .finish()
  }))

  destination_ids = add_rows(edit rng, "/destinations", List.filled_by(puzzle.signs.size, at => {
    json.object()
      .put("name", "D{at}")
      .put("junction_id", junction_ids[puzzle.signs[at].goal])
      .finish()
  }))

  var arm_ids = Map<(Size, Size), Int>()
  for junction, free in reverse puzzle.room {
    capacity = free + puzzle.signs.count(signs => signs.arms.has(junction))
    if capacity > 0 {
      expect client.record_post(junction_ids[junction], capacity).status() == 200
    }

    for destination, signs in puzzle.signs {
      leg = signs.arms.get(junction) else continue
      arm = client.arrow(junction_ids[junction], destination_ids[destination], walkway_ids[leg / 2])
      arm_ids[(destination, junction)] = id_of(record_arm(arm))
    }
  }

  for site in puzzle.reported {
    _ = id_of(admin().post("/reports", json.object().put("arm_id", arm_ids[site]).finish()))
  }

  Recorded { puzzle, junction_ids, walkway_ids, destination_ids, arm_ids }
}

// A colleague records a post, if the junction has none.
pub fn Recorded.put_up_post(edit self, post: NewPost) {
  if @puzzle.has_post(post.junction) { return }
  expect client.record_post(@junction_ids[post.junction], post.capacity).status() == 200
  @puzzle.make(Changes { posts: [post] })
}

// A colleague records an arm, in place of any for its destination, if the post has room.
pub fn Recorded.put_up_arm(edit self, arm: Arrow) {
  site = (arm.destination, arm.junction)
  if @arm_ids.get(site) is some(id) {
    expect admin().delete("/arms/{id}").status() == 204
    _ = @puzzle.reported.swap_remove(site)
    @puzzle.room[arm.junction] += 1
  }

  if @puzzle.room[arm.junction] == 0 { return }
  @arm_ids[site] = id_of(record_arm(@arrow_with_ids(arm)))
  @puzzle.make(Changes { arms: [arm] })
}

pub data Trail is Json {
  start_id: Int,
  outcome: Text,
  metres: Metres?,
  shortest_metres: Metres?,
  is_long_detour: Bool,
  trouble_id: Int?,
}

pub data Step is Json { from_id: Int, to_id: Int, walkway_id: Int, metres: Metres, by_arm: Bool }

pub fn Recorded.starts(self, signs: Signs) -> List<Size> {
  List<Size>
    .filled_by(@junction_ids.size, junction => junction)
    .filter(start => start != signs.goal and (@puzzle.marked.has(start) or signs.arms.has(start)))
}

pub fn Recorded.expect_trail(self, found: Trail, signs: Signs, start: Size, percent: Int) {
  town = @puzzle.town
  walk = town.walk(signs, start)
  length = town.distance(signs, start)
  shortest = town.shortest_walks(signs.goal)[start]

  expect found.start_id == @junction_ids[start]
  expect found.metres?.units == length and found.shortest_metres?.units == shortest
  if length is some(walked) {
    expect found.outcome == "complete" and found.trouble_id is none
    expect shortest is some(least) and found.is_long_detour == (100 * walked > percent * least)
  } else if walk.gave_up {
    on_loop = walk.ways.last_items(2 * town.links.size).map(way => @junction_ids[way.near.junction])
    expect found.outcome == "circles" and not found.is_long_detour
    expect found.trouble_id is some(id) and on_loop.has(id)
  } else {
    expect found.outcome == "stops" and not found.is_long_detour
    expect found.trouble_id == @junction_ids[walk.end]
  }
}

// A trail that circles is shown until it would repeat a step.
pub fn Recorded.steps(self, signs: Signs, start: Size) -> List<Step> {
  var steps = List<Step>()
  for way in @puzzle.town.walk(signs, start).ways {
    steps.push_unique(Step {
      from_id: @junction_ids[way.near.junction],
      to_id: @junction_ids[way.far.junction],
      walkway_id: @walkway_ids[way.walkway],
      metres: Metres.units(way.length),
      by_arm: signs.arms.has(way.near.junction),
    })
  }

  steps
}

pub fn Recorded.arrow_with_ids(self, arrow: Arrow) -> ArrowIds {
  ArrowIds {
    junction_id: @junction_ids[arrow.junction],
    destination_id: @destination_ids[arrow.destination],
    walkway_id: @walkway_ids[arrow.leg / 2],
  }
}

pub fn Recorded.post_with_id(self, post: NewPost) -> PostIds {
  PostIds { junction_id: @junction_ids[post.junction], capacity: post.capacity }
}

// Every post that should be on record.
pub fn Recorded.expected_posts(self) -> List<PostIds> {
  var found = List<PostIds>()
  for junction, free in @puzzle.room {
    capacity = free + @puzzle.signs.count(signs => signs.arms.has(junction))
    if capacity > 0 { found.push(@post_with_id(NewPost { junction, capacity })) }
  }

  found
}

// Every arm that should be on record, by destination and then junction.
pub fn Recorded.expected_arms(self) -> List<ArrowIds> {
  var found = List<ArrowIds>()
  for destination, signs in @puzzle.signs {
    for junction in signs.arms.keys().sorted() {
      found.push(@arrow_with_ids(Arrow { destination, junction, leg: signs.arms[junction] }))
    }
  }

  found
}

pub fn Recorded.rescued_by(self, changes: Changes) -> List<Rescued> {
  var after = copy @puzzle, found = List<Rescued>()
  after.make(changes)
  for destination, before in @puzzle.signs {
    for start in @starts(before) {
      if @puzzle.town.distance(before, start) is not none { continue }
      length = @puzzle.town.distance(after.signs[destination], start) else continue
      shortest = @puzzle.town.shortest_walks(before.goal)[start] else panic("it was just walked")
      found.push(Rescued {
        destination_id: @destination_ids[destination],
        start_id: @junction_ids[start],
        metres: Metres.units(length),
        shortest_metres: Metres.units(shortest),
      })
    }
  }

  found
}
