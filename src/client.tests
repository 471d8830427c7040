// How tests write arms and posts, accept them, and check the replies. These records are the API as
// a client sees it, and share nothing with the program's own.
import json { Json }
import server/scenarios { Reply }
import ./scenes { admin }

pub type Metres = Decimal(2)

// What a new arm or a turn is sent as.
pub data ArrowIds is Json { junction_id: Int, destination_id: Int, walkway_id: Int }

pub data PostIds is Json { junction_id: Int, capacity: Int }

pub data Rescued is Json {
  destination_id: Int,
  start_id: Int,
  metres: Metres,
  shortest_metres: Metres,
}

pub fn arrow(junction_id: Int, destination_id: Int, walkway_id: Int) -> ArrowIds {
  ArrowIds { junction_id, destination_id, walkway_id }
}

pub fn ArrowIds.along(self, walkway_id: Int) -> ArrowIds { ArrowIds { ..self, walkway_id } }

pub fn new_post(junction_id: Int, capacity: Int) -> PostIds { PostIds { junction_id, capacity } }

// ## What's on record

pub fn record_post(junction_id: Int, capacity: Int) -> Reply {
  admin().put("/junctions/{junction_id}/post", json.object().put("capacity", capacity).finish())
}

pub fn record_arm(arm: ArrowIds) -> Reply { admin().post("/arms", json.encode(arm)) }

pub fn add_post(junction_id: Int, capacity: Int, arms: [ArrowIds] = []) {
  expect record_post(junction_id, capacity).status() == 200
  for arm in arms { expect record_arm(arm).status() == 201 }
}

pub fn recorded_arms() -> List<ArrowIds> { arrows_at(admin().get("/arms?limit=1000"), "items") }

pub fn recorded_posts() -> List<PostIds> {
  json.decode<List<PostIds>>(admin().get("/posts").json_at("items"))
}

// ## Accepting

pub fn acceptance(
  take arms: List<ArrowIds> = [],
  take turns: List<ArrowIds> = [],
  take posts: List<PostIds> = [],
  skip_unfit: Bool = false,
) -> Text {
  var body = json.object().put("arms", arms).put("turns", turns).put("posts", posts)
  if skip_unfit { body = body.put("skip_unfit", true) }
  body.finish()
}

pub fn try_accept(
  arms: [ArrowIds] = [],
  turns: [ArrowIds] = [],
  posts: [PostIds] = [],
  skip_unfit: Bool = false,
) -> Reply {
  admin().post("/proposal/accept", acceptance(arms, turns, posts, skip_unfit))
}

// ## Replies

pub fn arrows_at(reply: Reply, path: Str) -> List<ArrowIds> {
  json.decode<List<ArrowIds>>(reply.json_at(path))
}

// Each rescued starting point's id and metres.
pub fn rescued_metres(reply: Reply) -> Text {
  json.decode<List<Rescued>>(reply.json_at("rescued"))
    .map(rescued => "{rescued.start_id} at {rescued.metres}")
    .join(", ")
}

pub fn is_refused(reply: Reply, code: Str) -> Bool {
  reply.status() == 409 and reply.contains(code)
}

// The reply is a 201 that lists just these as saved, and just those as skipped, with their reasons.
pub fn expect_accepted(
  reply: Reply,
  arms: [ArrowIds] = [],
  turns: [ArrowIds] = [],
  posts: [PostIds] = [],
  skipped: [(ArrowIds, Str)] = [],
  skipped_turns: [(ArrowIds, Str)] = [],
  skipped_posts: [(PostIds, Str)] = [],
) {
  expect reply.status() == 201
  expect arrows_at(reply, "arms") == arms and arrows_at(reply, "turns") == turns
  expect reply.json_at("posts") == json.encode(copy posts)
  expect reply.json_at("skipped") == skipped_json(skipped)
  expect reply.json_at("skipped_turns") == skipped_json(skipped_turns)
  expect reply.json_at("skipped_posts") == skipped_json(skipped_posts)
}

// Each has the fields that were sent, and then its reason.
fn skipped_json<T: Json>(skipped: [(T, Str)]) -> Text {
  entries = skipped.map(((sent, why)) => json.encode(sent).replace("}", ",\"reason\":\"{why}\"}"))
  "[{entries.join(",")}]"
}
