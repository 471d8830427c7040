// Staff record the arms that are on each post. This is a record of the street, so an arm is
// accepted even if it points the wrong way.
import json { Json }
import sql { Row }
import server/db { Page, Tx }
import server/http { Created, SignedIn, Staff }
import server/row
import server/verbs { Verbs }
import ./access
import ./destinations
import ./inputs { Paging }
import ./posts
import ./refusals
import ./walkways

pub fn add_routes(edit router: http.Router<Text>) {
  router.read("GET /arms", list_arms)
  router.change("POST /arms", add_arm)
  router.change("DELETE /arms/:id", take_down)
}

// An arm on the post at a junction, which sends visitors to a destination along a walkway.
pub data Arm is Json, Row { id: Int, junction_id: Int, destination_id: Int, walkway_id: Int }

// An `assessment.Arrow` by its ids: what a new arm should show, or a turned one.
pub data ArrowIds is Json { junction_id: Int, destination_id: Int, walkway_id: Int }

pub fn Arm.arrow(self) -> ArrowIds {
  claim result.junction_id == @junction_id
    and result.destination_id == @destination_id
    and result.walkway_id == @walkway_id

  ArrowIds { junction_id: @junction_id, destination_id: @destination_id, walkway_id: @walkway_id }
}

// A site is one junction for one destination. It has room for one arm, whichever way that points.
pub fn ArrowIds.has_same_site(self, other: ArrowIds) -> Bool {
  @junction_id == other.junction_id and @destination_id == other.destination_id
}

pub fn find(edit tx: Tx, id: Int) -> Arm {
  tx.find<Arm>(access.all_arms(), id) else fail refusals.of(:no_such_arm)
}

// The arm at the arrow's site, whichever way it points.
pub fn find_at_site(edit tx: Tx, arrow: ArrowIds) -> Arm {
  tx.one<Arm>("""
    select * from {access.all_arms()}
    where junction_id = {arrow.junction_id} and destination_id = {arrow.destination_id}
    """)
    else fail refusals.of(:no_such_arm)
}

// These destinations' arms that have an open report.
pub fn reported(staff: Staff<Text>, edit tx: Tx, chosen: [destinations.Destination]) -> List<Arm> {
  ids = chosen.map(destination => destination.id.value)
  tx.all<Arm>("select * from {access.reported_arms(staff)} where destination_id = any({ids})")
}

data Filter is http.Query { junction_id: Int? = none, destination_id: Int? = none }

fn list_arms(_: SignedIn<Text>, filter: Filter, paging: Paging) -> Page<Arm> {
  var rows = access.all_arms()
  if filter.junction_id is some(id) { rows = rows.where("junction_id = {id}") }
  if filter.destination_id is some(id) { rows = rows.where("destination_id = {id}") }
  db.page<Arm>(rows, "id", paging.page())
}

fn add_arm(staff: Staff<Text>, edit tx: Tx, arrow: ArrowIds) -> Created<Arm> {
  _ = posts.find(edit tx, arrow.junction_id)
  _ = destinations.find(edit tx, arrow.destination_id)
  check_walkway(edit tx, arrow)
  Created(put_up(staff, edit tx, arrow))
}

pub fn check_walkway(edit tx: Tx, arrow: ArrowIds) {
  walkway = walkways.find(edit tx, arrow.walkway_id)
  if arrow.junction_id != walkway.from_id and arrow.junction_id != walkway.to_id {
    fail refusals.of(:wrong_walkway)
  }
}

// The database itself refuses, with 409, an arm that overfills its post.
pub fn put_up(staff: Staff<Text>, edit tx: Tx, arrow: ArrowIds) -> Arm {
  tx.execute_one<Arm>("""
    insert into {access.arms_for_staff(staff)} (junction_id, destination_id, walkway_id)
    values ({arrow.junction_id}, {arrow.destination_id}, {arrow.walkway_id})
    on conflict (destination_id, junction_id) do nothing returning *
    """)
    else fail refusals.of(:already_signed)
}

pub fn turn(staff: Staff<Text>, edit tx: Tx, arm: Arm, walkway_id: Int) -> Arm {
  if arm.walkway_id == walkway_id { fail refusals.of(:already_turned) }

  row.required(tx.execute_one<Arm>("""
    update {access.arms_for_staff(staff)} set walkway_id = {walkway_id}
    where id = {arm.id} returning *
    """))
}

// The arm is gone, so each open report that says so is right.
pub fn take_down(staff: Staff<Text>, edit tx: Tx, id: Int) {
  tx.execute("""
    update {access.reports_for_staff(staff)} set status = 'confirmed'
    where arm_id = {id} and status = 'open'
    """)
  tx.must_change("delete from {access.arms_for_staff(staff)} where id = {id}")
}
